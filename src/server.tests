import system { FakeDisk }
import ./catalog { BrokenChain, Chain }
import ./samples { day }

with Fs, Disk, FileInfo, FileControl = FakeDisk.new()

const base = "https://rules.example"

fn serving(documents: [(Str, Str)]) -> web.FakeHttp {
  web.FakeHttp {
    by_url: Map.of(documents, ((name, body)) => ("{base}/{name}.json", web.reply(200, body))),
  }
}

fn catalog_of(names: [RuleName]) -> Catalog {
  at("https://rules.example", "saved").catalog(names, day("2027-01-01"))
}

fn chain_from(edit http: web.FakeHttp, name: RuleName) -> Chain {
  with Http = edit http { catalog_of([name]).chain(name) }
}

test "inherited rules are followed, and each is fetched once" {
  var http = serving([("a", `{"inherits": "b"}`), ("b", `{"inherits": "c"}`), ("c", `{}`)])
  with Http = edit http {
    found = catalog_of(["a", "b", "a"])
    expect found.chain("a").names == ["a", "b", "c"]
    expect found.chain("b").names == ["b", "c"]
  }

  expect http.sent.size == 3
}

test "an application may be missing, but not a rule that it inherits from" {
  var http = serving([("a", `{"inherits": "b"}`)])
  expect chain_from(edit http, "other") == Chain {}
  expect chain_from(edit http, "a") fails BrokenChain {
    reason: "a inherits from b, which isn't listed",
  }
}

test "a circle of rules is refused" {
  var http = serving([("a", `{"inherits": "b"}`), ("b", `{"inherits": "a"}`)])
  expect chain_from(edit http, "a") fails BrokenChain { reason: "a inherits from itself" }
}

test "a chain may have a hundred rules, and no more" {
  var http = serving([("r100", `{}`)])
  for n in 0..100 {
    http.by_url["{base}/r{n}.json"] = web.reply(200, "\{\"inherits\": \"r{n + 1}\"}")
  }

  expect chain_from(edit http, "r1").rules.size == 100
  expect chain_from(edit http, "r0") fails BrokenChain {
    reason: "r0 inherits through more than 100 rules",
  }
}

test "only a 404 or a 410 means that a rule isn't listed" {
  status = each(200..600)
  var http = web.FakeHttp { by_url: Map.of_pairs([("{base}/a.json", web.reply(u16(status)))]) }
  with Http = edit http {
    lookup = catalog_of(["a"]).lookups["a"]
    if status is 404 | 410 {
      expect lookup == :current(:not_listed)
    } else {
      expect lookup is :failed(_)
    }
  }
}

test "an error or an unreadable rule isn't taken for a missing one" {
  reply = each(web.reply(403), web.reply(500), web.reply(204), web.reply(200, `{"requires": {`))
  var http = web.FakeHttp { replies: [reply] }
  expect chain_from(edit http, "a") fails BrokenChain { .. }
}
