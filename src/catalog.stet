// What one run has learned from one server, and the chains of inherited rules in it.
import json { Json }
import time { Date }
import ./rules { Rule, RuleName }

// This only stops a server that makes up ancestors forever.
pub const max_chain = 100

pub type Listing = listed(Rule) | not_listed

pub Listing is Json

// A saved listing that stands in for one that couldn't be fetched.
pub data Unchecked { name: Text, checked_on: Date, why: Text }

pub type Lookup = current(Listing) | saved(Listing, Unchecked) | failed(Text)

pub data Catalog { lookups: Map<Text, Lookup> = Map() }

// An application's own rule comes first. It's empty if the server doesn't list the application.
pub data Chain { names: List<Text> = [], rules: List<Rule> = [], unchecked: List<Unchecked> = [] }

pub data BrokenChain { reason: Text }

pub fn Lookup.parent(self) -> RuleName? {
  match self {
    :current(:listed(rule)) | :saved(:listed(rule), _) => rule.inherits
    else => none
  }
}

// Returns the words that follow a name or a message if it rests on saved rules.
pub fn dated_note(unchecked: [Unchecked]) -> Text {
  oldest = unchecked.min_by(saved => saved.checked_on) else return ""
  " (rules saved on {oldest.checked_on})"
}

fn Chain.broken(self, reason: Str) -> BrokenChain {
  BrokenChain { reason: "{reason}{dated_note(@unchecked)}" }
}

pub spec fn Catalog.is_dated(self, name: Str, dates: [Unchecked]) -> Bool {
  if @lookups.get(name) is some(:saved(_, unchecked)) { dates.has(unchecked) }
}

pub fn Catalog.chain(self, application: RuleName) -> Chain {
  // No saved listing is used without its date, not even one that says "not listed".
  claim if succeeds {
    @is_dated(application, result.unchecked)
      and every name in result.names { @is_dated(name, result.unchecked) }
  }

  var chain = Chain {}, name = application
  loop {
    invariant if chain.names.is_empty() {
      name == application
    } else {
      chain.names.has(application)
    }

    invariant every seen in chain.names { @is_dated(seen, chain.unchecked) }

    if chain.names.has(name) { fail chain.broken("{name} inherits from itself") }
    if chain.names.size == max_chain {
      fail chain.broken("{application} inherits through more than {max_chain} rules")
    }

    lookup = @lookups.get(name) else panic("every rule in a chain was looked up")
    listing = match lookup {
      :current(current) => current
      :saved(saved, unchecked) => {
        chain.unchecked.push(unchecked)
        saved
      }
      :failed(why) => fail chain.broken("couldn't get {name}: {why}")
    }

    :listed(rule) = listing else {
      heir = chain.names.last() else return chain
      fail chain.broken("{heir} inherits from {name}, which isn't listed")
    }

    chain.names.push(name)
    chain.rules.push(rule)
    name = rule.inherits else return chain
  }
}
