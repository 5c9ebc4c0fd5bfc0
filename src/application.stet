// One application: what each source says of it, and the prints that it calls for.
import time { Date }
import ./catalog { Catalog, Chain }
import ./framing { Proportions }
import ./plan { Order }
import ./reconcile { Reading, Needs, Source }
import ./rules { RuleName }
import ./terms { Terms }

// It's written as NAME, or as NAME@DATE if it has a day of its own for handing it in.
pub data Application { name: RuleName, day: Date? = none }

pub Application is Shown {
  fn text(self) -> Text {
    if @day is some(day) { "{@name}@{day}" } else { @name }
  }
}

pub Application is FromText {
  misfit = "must be a name in lower case, such as us-visa or us-visa@2027-03-15"

  fn read(text: Str) -> Application? {
    (name, day_text) = text.cut('@')
    var application = Application { name: try RuleName.of(name) }
    if day_text is some(written) { application.day = try Date.read(written) }
    application
  }
}

// What one source says.
pub data Statement { source: Source, chain: Chain, terms: Terms }

pub type Outcome = agreed(Needs) | disputed(List<Reading>) | unanswered(reasons: List<Text>)

// A source whose rules couldn't be had has no statement.
pub data Assessment {
  application: Application,
  day: Date,
  statements: List<Statement>,
  outcome: Outcome,
}

// Says whether a statement is what the source's catalog requires of the application on that day.
spec fn is_from(
  statement: Statement,
  source: Source,
  found: Catalog,
  name: RuleName,
  day: Date,
) -> Bool {
  statement.source == source
    and found.chain(name) returns chain
    and statement.chain == chain
    and statement.terms == rules.terms_on(chain.rules, day)
}

spec fn is_verdict(outcome: Outcome, verdict: reconcile.Verdict) -> Bool {
  match verdict {
    :agreed(needs) => outcome == :agreed(needs)
    :disputed(readings) => outcome == :disputed(readings)
    :no_size | :impossible(_) => outcome is :unanswered(_)
  }
}

fn outcome_of(general: Statement, center: Statement, sitter: Proportions) -> Outcome {
  if general.chain.rules.is_empty() and center.chain.rules.is_empty() {
    return :unanswered(["neither source lists it"])
  }

  match reconcile.reconcile(general.terms, center.terms, sitter) {
    :agreed(needs) => :agreed(needs)
    :disputed(readings) => :disputed(readings)
    :no_size => :unanswered(["neither source gives the size of the print"])
    :impossible(source) => :unanswered(["{source.title}: no face could meet these measurements"])
  }
}

pub fn Application.assess(
  self,
  default_day: Date,
  general: Catalog,
  center: Catalog,
  sitter: Proportions,
) -> Assessment {
  claim result.application == self and result.day == (@day else default_day)

  // An answer rests on both sources, and keeps what each says.
  claim if result.outcome is not :unanswered(_) {
    result.statements is [first, second]
      and is_from(first, :general, general, @name, result.day)
      and is_from(second, :center, center, @name, result.day)
      and is_verdict(result.outcome, reconcile.reconcile(first.terms, second.terms, sitter))
  }

  // If both sources' rules could be had, only their verdict can leave it without an answer.
  claim if general.chain(@name) returns ours and center.chain(@name) returns theirs {
    is_verdict(
      result.outcome,
      reconcile.reconcile(
        rules.terms_on(ours.rules, result.day),
        rules.terms_on(theirs.rules, result.day),
        sitter,
      ),
    )
  }

  day = @day else default_day
  var statements = List<Statement>(), failures = List<Text>()
  for source in Source.all {
    found = if source == :general { general } else { center }
    chain = found.chain(@name) catch e {
      failures.push("{source.title}: {e.reason}")
      continue
    }

    statements.push(Statement { source, terms: rules.terms_on(chain.rules, day), chain })
  }

  // One source isn't enough, since the other may be stricter.
  outcome: Outcome = if statements is [first, second] {
    outcome_of(first, second, sitter)
  } else {
    :unanswered(failures)
  }

  Assessment { application: self, day, statements, outcome }
}

// Returns the words that mark its answer, whatever that is, if saved rules stood in for a source.
pub fn Assessment.dated_note(self) -> Text {
  catalog.dated_note(@statements.flat_map(statement => statement.chain.unchecked))
}

pub fn Assessment.orders(self) -> List<Order> {
  claim if @outcome is :agreed(needs) { result is [order] and order.needs == needs }
  claim if @outcome is :disputed(readings) {
    result.map(order => order.needs) == readings.map(reading => reading.needs)
  }

  claim if @outcome is :unanswered(_) { result.is_empty() }

  note = @dated_note()
  match @outcome {
    :agreed(needs) => [Order { label: "{@application}{note}", needs }]
    :disputed(readings) => readings.map(reading => Order {
      label: "{@application} (by the {reading.source.title}){note}",
      needs: reading.needs,
    })
    :unanswered(_) => []
  }
}
