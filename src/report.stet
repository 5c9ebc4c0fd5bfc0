// Words the answer for the person at the counter.
import printf
import time { Date }
import ./application { Assessment, Statement }
import ./crop { Crop, Photo }
import ./framing { Measure, PrintSize }
import ./plan { Plan, Refusal, Retake, SharedCrop, Sitting }
import ./reconcile { Reading, Topic }
import ./terms { Background, Limits, Terms }
import ./units { exact_mm, nanometers_per_inch }

fn size_text(print: PrintSize) -> Text { "{exact_mm(print.width)} x {exact_mm(print.height)} mm" }

fn colors_text(colors: [Background]) -> Text { colors.map(color => "{color}").join(" or ") }

fn pixels_of(measure: Measure, area: Crop, photo: Photo) -> Int {
  match measure {
    :head => photo.chin - photo.crown
    :eye_height => area.top + area.height - photo.eyes
    :top_margin => photo.crown - area.top
    :chin_margin => area.top + area.height - photo.chin
  }
}

type PrintedMm = Decimal(2)

// What a ruler would show on the print.
fn measurements(area: Crop, photo: Photo, print: PrintSize) -> Text {
  lengths = Measure.all.map(measure => {
    scaled = pixels_of(measure, area, photo) * print.height
    length = PrintedMm.from_ratio(scaled, area.height * 1_000_000, :half_up)
      else panic("it's within the print")
    "{measure.title} {length.text().without_trailing_zeros()} mm"
  })

  "{lengths.join(", ")}, {area.height * nanometers_per_inch / print.height} dpi"
}

fn crop_section(number: Int, shared: SharedCrop, photo: Photo) -> List<Text> {
  area = shared.crop
  var lines: List<Text> = [
    "Crop {number}: left {area.left}, top {area.top}, {area.width} x {area.height} px",
  ]
  for print, orders in shared.orders.group_by(order => order.needs.framing.print) {
    lines.push("  Prints of {size_text(print)}: {orders.map(order => order.label).join(", ")}")
    lines.push("    {measurements(area, photo, print)}")
  }

  lines
}

fn refusal_text(refusal: Refusal, sitting: Sitting) -> Text {
  needs = refusal.order.needs
  var reasons = List<Text>()
  if needs.backgrounds is some(allowed) and not needs.accepts(sitting.background) {
    reasons.push("the background must be {colors_text(allowed)}")
  }

  for flaw in refusal.flaws {
    reasons.push(match flaw {
      :too_tight(edges) => "leave more room {edges.map(edge => edge.place).join(" and ")}"
      :too_few_pixels => "the face has too few pixels for {needs.framing.min_dpi} dpi"
      :between_pixels => "the limits fall between whole pixels, so retake with more pixels on the "
        + "face, or from a slightly different distance"
      :proportions => "no whole-pixel crop fits the head, eyes and margins at once, so check the "
        + "measurements, and retake with the head level"
    })
  }

  "{refusal.order.label}: {reasons.join("; ")}"
}

fn retake_section(again: Retake, sitting: Sitting) -> List<Text> {
  var lines: List<Text> = [
    if again.background.is_among([sitting.background]) {
      "Retake against the same background:"
    } else {
      "Retake against a different background, {again.background}:"
    },
  ]
  for refusal in again.refusals { lines.push("  {refusal_text(refusal, sitting)}") }
  lines
}

fn limits_text(limits: Limits) -> Text? {
  match (limits.min, limits.max) {
    (some(low), some(high)) => "{low} to {high}"
    (some(low), none) => "at least {low}"
    (none, some(high)) => "at most {high}"
    (none, none) => none
  }
}

fn terms_text(terms: Terms) -> Text {
  var parts = List<Text>()
  if terms.size is some(size) { parts.push("size {size_text(size.print_size())}") }
  for measure in Measure.all {
    if limits_text(terms.limits(measure)) is some(range) { parts.push("{measure.title} {range}") }
  }

  if terms.backgrounds is some(allowed) { parts.push("background {colors_text(allowed)}") }
  if terms.min_dpi is some(dpi) { parts.push("at least {dpi} dpi") }
  if parts.is_empty() { "no requirements" } else { parts.join(", ") }
}

fn topic_title(topic: Topic) -> Str {
  match topic {
    :size => "size"
    :measure(measure) => measure.title
    :background => "background"
  }
}

// Names what's in dispute. What each source says follows in the application's own section.
fn contradiction_line(readings: [Reading]) -> Text {
  var titles = List<Text>()
  for reading in readings {
    for topic in reading.overruled { titles.push_unique(topic_title(topic)) }
  }

  "  CONTRADICTION on {titles.join(", ")}. Ask the center which applies."
}

fn statement_lines(statement: Statement, day: Date) -> List<Text> {
  chain = statement.chain
  summary = if chain.rules.is_empty() { "not listed" } else { terms_text(statement.terms) }
  var lines: List<Text> = ["  {statement.source.title}: {summary}"]
  for saved in chain.unchecked {
    lines.push("    NOT RECHECKED: {saved.name} as saved on {saved.checked_on} ({saved.why})")
  }

  if chain.names.size > 1 {
    lines.push("    inherits from {chain.names[1..].join(", then ")}")
  }

  for at, rule in chain.rules {
    for exception in rule.exceptions_on(day) {
      var line = "    exception in {chain.names[at]}"
      if exception.from is some(first) { line += " from {first}" }
      if exception.until is some(last) { line += " until {last}" }
      if exception.reason is some(reason) { line += ": {reason}" }
      lines.push(line)
    }
  }

  lines
}

fn rules_section(assessment: Assessment) -> List<Text> {
  var lines: List<Text> = ["Rules for {assessment.application.name} on {assessment.day}:"]
  if assessment.outcome is :disputed(readings) { lines.push(contradiction_line(readings)) }
  for statement in assessment.statements {
    lines.append(statement_lines(statement, assessment.day))
  }

  lines
}

fn unanswered_section(assessment: Assessment, reasons: [Text]) -> List<Text> {
  var lines: List<Text> = ["No answer for {assessment.application}{assessment.dated_note()}:"]
  for reason in reasons { lines.push("  {reason}") }
  lines
}

pub fn text(sitting: Sitting, assessments: [Assessment], plan: Plan) -> Text {
  var sections = List<List<Text>>()
  for at, shared in plan.crops { sections.push(crop_section(at + 1, shared, sitting.photo)) }
  for again in plan.retakes { sections.push(retake_section(again, sitting)) }
  for assessment in assessments {
    if assessment.outcome is :unanswered(reasons) {
      sections.push(unanswered_section(assessment, reasons))
    }
  }

  for assessment in assessments {
    if not assessment.statements.is_empty() { sections.push(rules_section(assessment)) }
  }

  // Some of the words are a server's, and mustn't be able to forge a line.
  sections
    .map(lines => lines.map(line => printf.replace_control_chars(line) + "\n").join(""))
    .join("\n")
}
