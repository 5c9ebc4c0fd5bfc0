// What one run has learned from one server, and the chains of inherited rules in it.
import ./rules { Rule, RuleName }

// This only stops a server that makes up ancestors forever.
pub const max_chain = 100

pub type Listing = listed(Rule) | not_listed

pub type Lookup = current(Listing) | failed(Text)

pub data Catalog { lookups: Map<Text, Lookup> = Map() }

// An application's own rule comes first. It's empty if the server doesn't list the application.
pub data Chain { names: List<Text> = [], rules: List<Rule> = [] }

pub data BrokenChain { reason: Text }

pub fn Lookup.parent(self) -> RuleName? {
  if self is :current(:listed(rule)) { rule.inherits } else { none }
}

pub fn Catalog.chain(self, application: RuleName) -> Chain {
  var chain = Chain {}, name = application
  loop {
    if chain.names.has(name) { fail BrokenChain { reason: "{name} inherits from itself" } }
    if chain.names.size == max_chain {
      fail BrokenChain { reason: "{application} inherits through more than {max_chain} rules" }
    }

    lookup = @lookups.get(name) else panic("every rule in a chain was looked up")
    listing = match lookup {
      :current(current) => current
      :failed(why) => fail BrokenChain { reason: "couldn't get {name}: {why}" }
    }

    :listed(rule) = listing else {
      heir = chain.names.last() else return chain
      fail BrokenChain { reason: "{heir} inherits from {name}, which isn't listed" }
    }

    chain.names.push(name)
    chain.rules.push(rule)
    name = rule.inherits else return chain
  }
}
