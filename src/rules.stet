// The rules that a server publishes, and what they require on a given day.
import json { Json }
import time { Date }
import ./terms { Terms }

const name_bytes = ascii_set_where(c => c is 'a'..='z' | '0'..='9' | '-')

// A name goes into an address and a file's name, so it has just one spelling in both.
pub type RuleName = Text
  where 1 <= it.size <= 200 and it.bytes.all(byte => name_bytes.has(byte)),
    "must be 1 to 200 lower-case letters, digits and hyphens"

pub data Exception is Json {
  from: Date? = none,
  until: Date? = none,  // This is the last day on which it applies.
  reason: Text? = none,
  requires: Terms,
} where is_in_order(from, until), "ends before it begins"

pub data Rule is Json {
  inherits: RuleName? = none,
  requires: Terms = Terms {},
  exceptions: List<Exception> = [],
}

// A field that isn't known may be a requirement, so such a rule is refused and not read in part.
pub fn parse(body: [u8]) -> Rule { json.decode_strict<Rule>(body) }

fn is_in_order(first: Date?, last: Date?) -> Bool {
  (some(start), some(end)) = (first, last) else return true
  start <= end
}

fn Exception.applies_on(self, day: Date) -> Bool {
  is_in_order(@from, day) and is_in_order(day, @until)
}

fn Exception.begins_before(self, other: Exception) -> Bool {
  other_start = other.from else return false
  start = @from else return true
  start < other_start
}

// Returns the exceptions that apply, weakest first. The one that began last is the strongest, and
// after that the one that's listed last.
pub fn Rule.exceptions_on(self, day: Date) -> List<Exception> {
  var active = @exceptions.filter(exception => exception.applies_on(day))
  active.sort_with((a, b) => a.begins_before(b))
  active
}

// `chain` is a rule, then the one that it inherits from, and so on.
pub fn terms_on(chain: [Rule], day: Date) -> Terms {
  var terms = Terms {}
  for _, rule in reverse chain {
    terms = rule.requires.over(terms)
    for exception in rule.exceptions_on(day) { terms = exception.requires.over(terms) }
  }

  terms
}
