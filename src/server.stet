// Fetches rules from a server. Both sources publish them in the same way.
import tasks
import web
import ./catalog { Catalog, Listing, Lookup }
import ./rules { RuleName }

pub type Server { api: web.Client }

type NoListing { reason: Text }

// A customer is waiting, so a server gets one short second chance.
pub fn at(url: Url) -> Server {
  retry = web.Retry { max_attempts: 2, time_limit: 12s }
  Server { api: web.Client { site: web.site(url), timeout: 5s, retry } }
}

fn Server.ask(self, name: RuleName) -> Listing {
  // The header stops a proxy from passing off an old copy as current.
  call = web.Request { headers: [("cache-control", "no-cache")], max_redirects: 5 }
  sent = @api.send("/{name}.json", call)
  :response(response) = sent else fail NoListing { reason: sent.describe() }
  match response.status {
    200 => :listed(rules.parse(response.body) catch e {
      fail NoListing { reason: "the rule can't be read: {e.text()}" }
    })
    404 | 410 => :not_listed
    else => fail NoListing { reason: "the server answered {response.status}" }
  }
}

fn Server.look_up(self, name: RuleName) -> Lookup {
  :current(@ask(name) catch e { return :failed(e.reason) })
}

// Looks up the applications and all that they inherit from, a generation at a time. Each name is
// looked up once, so applications with a common ancestor get the same version of it.
pub fn Server.catalog(self, applications: [RuleName]) -> Catalog {
  var found = Catalog {}, wanted = Set.of(applications)
  for _ in 0..catalog.max_chain {
    names = wanted.keys().filter(name => not found.lookups.has(name))
    lookups = tasks.map(names, max_tasks: 4, name => @look_up(name))
    wanted = Set.of(lookups.filter_map(lookup => lookup.parent()))
    for at, lookup in take lookups { found.lookups[names[at]] = lookup }
  }

  found
}
