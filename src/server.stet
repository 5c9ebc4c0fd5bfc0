// Fetches rules from a server. Both sources publish them in the same way.
import tasks
import time { Date }
import web
import ./archive { Archive, Saved }
import ./catalog { Catalog, Listing, Lookup, Unchecked }
import ./rules { RuleName }

pub type Server { api: web.Client, archive: Archive }

type NoListing { reason: Text }

// A customer is waiting, so a server gets one short second chance.
pub fn at(url: Url, saved_rules: Path) -> Server {
  retry = web.Retry { max_attempts: 2, time_limit: 12s }
  Server {
    api: web.Client { site: web.site(url), timeout: 5s, retry },
    archive: archive.for_server(saved_rules, url),
  }
}

fn Server.ask(self, name: RuleName) -> Listing {
  // The header stops a proxy from passing off an old copy as current.
  call = web.Request { headers: [("cache-control", "no-cache")], max_redirects: 5 }
  sent = @api.send("/{name}.json", call)
  :response(response) = sent else fail NoListing { reason: sent.describe() }
  match response.status {
    200 => :listed(rules.parse(response.body) catch e {
      place = if e.path.is_empty() { "" } else { " at {e.path}" }
      fail NoListing { reason: "the rule can't be read{place}: {e.reason}" }
    })
    404 | 410 => :not_listed
    else => fail NoListing { reason: "the server answered {response.status}" }
  }
}

fn Server.fall_back(self, name: RuleName, why: Str) -> Lookup {
  claim result is not :current(_)
  claim if result is :saved(listing, unchecked) {
    last Archive.load(name: name) returned some(loaded)
      and listing == loaded.listing
      and unchecked.checked_on == loaded.checked_on
  }

  found = @archive.load(name) catch e {
    return :failed("{why}, and the saved copy can't be read: {e}")
  }

  saved = found else return :failed("{why}, and there's no saved copy")
  :saved(saved.listing, Unchecked { name, checked_on: saved.checked_on, why })
}

fn Server.look_up(self, name: RuleName, today: Date) -> Lookup {
  // A rule is only called current if the server has just given it.
  claim if result is :current(current) { Server.ask(name: name) returned current }

  // Only such an answer is saved, so falling back on a rule never renews its date.
  claim before Archive.save(_, saved_as, saved) {
    saved_as == name
      and saved.checked_on == today
      and last Server.ask(name: name) returned answer
      and answer == saved.listing
  }

  listing = @ask(name) catch e { return @fall_back(name, e.reason) }
  @archive.save(name, Saved { checked_on: today, listing }) catch e {
    Log.line("sitting: couldn't save the rule {name}: {e}")
  }

  :current(listing)
}

// Looks up the applications and all that they inherit from, a generation at a time. Each name is
// looked up once, so applications with a common ancestor get the same version of it.
pub fn Server.catalog(self, applications: [RuleName], today: Date) -> Catalog {
  var found = Catalog {}, wanted = Set.of(applications)
  for _ in 0..catalog.max_chain {
    names = wanted.keys().filter(name => not found.lookups.has(name))
    lookups = tasks.map(names, max_tasks: 4, name => @look_up(name, today))
    wanted = Set.of(lookups.filter_map(lookup => lookup.parent()))
    for at, lookup in take lookups { found.lookups[names[at]] = lookup }
  }

  found
}
