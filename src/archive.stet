// The last answer that a server gave for each rule, for days when it can't be reached.
import codec
import io
import json { Json }
import sha256
import time { Date }
import ./catalog { Listing }
import ./rules { RuleName }

// That a rule isn't listed is saved too, so that a withdrawn rule doesn't come back in an outage.
pub data Saved { checked_on: Date, listing: Listing }

Saved is Json { is_saved = true }

pub type Archive { folder: Path }

// Each address has its own folder, so one center's rules are never taken for another's.
pub fn for_server(root: Path, url: Url) -> Archive {
  key = codec.hex(sha256.sha256(url)[..16])
  Archive { folder: "{root}/{key}" }
}

pub fn Archive.load(self, name: RuleName) -> Saved? {
  bytes = io.read("{@folder}/{name}.json") catch io.Error { reason: :missing, .. } { return none }
  json.decode_strict<Saved>(bytes)
}

pub fn Archive.save(self, name: RuleName, saved: Saved) {
  io.make_folders(@folder)
  io.save("{@folder}/{name}.json", json.encode(saved))
}
