// Combines what the two sources require of one application, or finds where they contradict.
part proofs/reconcile

import ./crop
import ./framing { Face, Framing, Measure, PrintSize, Proportions, Range }
import ./prints { Print }
import ./terms { Background, Backgrounds, Limits, Terms }
import ./units { ticks_per_nanometer }

pub table Source | title: Str {
  general        | "general rules"
  center         | "application center"
}

// With no `backgrounds`, any will do.
pub data Needs { framing: Framing, backgrounds: Backgrounds? = none }

pub fn Needs.accepts(self, background: Background) -> Bool {
  if @backgrounds is some(allowed) { background.is_among(allowed) } else { true }
}

pub type Topic = size | measure(Measure) | background

// All that one source requires, with as much of the other's as can be met too. `overruled` is the
// rest of the other's.
pub data Reading { source: Source, needs: Needs, overruled: List<Topic> }

pub type Verdict =
  | agreed(Needs)
  | disputed(List<Reading>)
  | no_size
  | impossible(Source)  // That source contradicts itself.

// ## What it means to follow a source

spec fn is_within(range: Range, limits: Limits, print_height: Int) -> Bool {
  (if limits.min is some(:fixed(length)) { range.min >= length * ticks_per_nanometer })
    and (if limits.max is some(:fixed(length)) { range.max <= length * ticks_per_nanometer })
    and (if limits.min is some(:share(share)) { range.min >= share * print_height })
    and (if limits.max is some(:share(share)) { range.max <= share * print_height })
}

spec fn follows(needs: Needs, terms: Terms) -> Bool {
  print = needs.framing.print
  layout = needs.framing.layout
  allows_size(terms, print)
    and is_within(layout.head, terms.head, print.height)
    and is_within(layout.eye_height, terms.eye_height, print.height)
    and is_within(layout.top_margin, terms.top_margin, print.height)
    and is_within(layout.chin_margin, terms.chin_margin, print.height)
    and (if terms.min_dpi is some(dpi) { needs.framing.min_dpi >= dpi })
    and (if terms.backgrounds is some(allowed) {
      needs.backgrounds is some(chosen) and every color in chosen { color.is_among(allowed) }
    })
}

pub spec fn Needs.are_met_by(self, print: Print) -> Bool {
  print.size == @framing.print
    and print.area.height > 0
    and crop.meets(print.area, print.photo, @framing)
    and (if @backgrounds is some(allowed) { print.background.is_among(allowed) })
}

// ## What it means for sources to contradict each other

// `length` is in ticks.
spec fn allows(limits: Limits, length: Int, print_height: Int) -> Bool {
  0 <= length <= print_height * ticks_per_nanometer
    and (if limits.min is some(:fixed(least)) { length >= least * ticks_per_nanometer })
    and (if limits.max is some(:fixed(most)) { length <= most * ticks_per_nanometer })
    and (if limits.min is some(:share(least)) { length >= least * print_height })
    and (if limits.max is some(:share(most)) { length <= most * print_height })
}

spec fn allows_size(terms: Terms, print: PrintSize) -> Bool {
  if terms.size is some(size) {
    size.width == :fixed(print.width) and size.height == :fixed(print.height)
  }
}

spec fn allows_face(terms: Terms, print: PrintSize, face: Face) -> Bool {
  allows_size(terms, print)
    and face.chin <= face.eyes <= face.crown
    and allows(terms.head, face.crown - face.chin, print.height)
    and allows(terms.eye_height, face.eyes, print.height)
    and allows(terms.top_margin, print.height * ticks_per_nanometer - face.crown, print.height)
    and allows(terms.chin_margin, face.chin, print.height)
}

spec fn share_a_background(a: Terms, b: Terms) -> Bool {
  if a.backgrounds is some(ours) and b.backgrounds is some(theirs) {
    any color in theirs { color.is_among(ours) }
  }
}

spec fn both_allow(a: Terms, b: Terms, print: PrintSize, face: Face) -> Bool {
  allows_face(a, print, face) and allows_face(b, print, face) and share_a_background(a, b)
}

// A source that gives no size has to be met on the other's.
spec fn allows_side(own: Terms, other: Terms, print: PrintSize, face: Face) -> Bool {
  allows_face(own, print, face) and (if own.size is none { allows_size(other, print) })
}

// What's left of a source's requirements when these are set aside.
pub spec fn without(terms: Terms, overruled: [Topic]) -> Terms {
  Terms {
    size: if overruled.has(:size) { none } else { terms.size },
    head: if overruled.has(:measure(:head)) { Limits {} } else { terms.head },
    eye_height: if overruled.has(:measure(:eye_height)) { Limits {} } else { terms.eye_height },
    top_margin: if overruled.has(:measure(:top_margin)) { Limits {} } else { terms.top_margin },
    chin_margin: if overruled.has(:measure(:chin_margin)) { Limits {} } else { terms.chin_margin },
    backgrounds: if overruled.has(:background) { none } else { terms.backgrounds },
    min_dpi: terms.min_dpi,
  }
}

spec fn keeps_suiting(needs: Needs, own: Terms, sitter: Proportions) -> Bool {
  paper = needs.framing.print.height
  if own.layout(paper).suits(sitter, paper) { needs.framing.layout.suits(sitter, paper) }
}

// ## Combining them

// Adds the other source's limits on one measure, unless no face could then meet the framing, or the
// sitter's could until now and then couldn't.
fn add_measure(
  edit framing: Framing,
  measure: Measure,
  other: Terms,
  sitter: Proportions?,
) -> Bool {
  paper = framing.print.height
  var layout = framing.layout
  layout.narrow(measure, other.layout(paper))
  if not layout.is_possible(paper) { return false }
  if sitter is some(face) and framing.layout.suits(face, paper) and not layout.suits(face, paper) {
    return false
  }

  framing.layout = layout
  true
}

fn add_backgrounds(edit needs: Needs, other: Terms) -> Bool {
  allowed = other.backgrounds else return true
  shared = allowed.filter(color => needs.accepts(color))
  if shared.is_empty() { return false }
  needs.backgrounds = shared
  true
}

// Returns none if `own` can't be met on a print of this size.
fn reading_of(
  source: Source,
  own: Terms,
  other: Terms,
  print: PrintSize,
  sitter: Proportions?,
) -> Reading? {
  require (own.size else other.size)?.print_size() == print
  claim if result is some(reading) {
    adds_nothing(reading.needs, own, without(other, reading.overruled))
  }

  claim if result is some(reading) { reading.source == source and follows(reading.needs, own) }
  claim if result is some(reading) and reading.overruled.is_empty() {
    follows(reading.needs, other)
  }

  claim every face: Face {
    if allows_face(own, print, face) { result is not none }
  }

  claim every face: Face {
    if sitter is none and both_allow(own, other, print, face) {
      result is some(reading) and reading.overruled.is_empty()
    }
  }

  claim if result is some(reading) and reading.overruled.is_empty() {
    reading.needs.framing.print == print
      and both_allow(own, other, print, reading.needs.framing.layout.lowest_face(print.height))
  }

  claim if result is some(reading) {
    reading.needs.framing.print == print and reading.needs.framing.layout.is_possible(print.height)
  }

  claim if result is some(reading) and sitter is some(face) {
    keeps_suiting(reading.needs, own, face)
  }

  layout = own.layout(print.height)
  if not layout.is_possible(print.height) { return none }

  min_dpi = max(own.min_dpi else 0, other.min_dpi else 0)
  var needs = Needs { framing: Framing { print, layout, min_dpi }, backgrounds: own.backgrounds }
  var overruled = List<Topic>()

  is_other_print = other.size is some(size) and size.print_size() != print
  if is_other_print { overruled.push(:size) }

  // Measurements that were written for another print are only better than having no head size.
  if not is_other_print or own.head == Limits {} {
    for measure in Measure.all {
      if not add_measure(edit needs.framing, measure, other, sitter) {
        overruled.push(:measure(measure))
      }
    }
  }

  if not add_backgrounds(edit needs, other) { overruled.push(:background) }

  Reading { source, needs, overruled }
}

// Whether the sources agree doesn't depend on the sitter, but what each side can keep does.
pub fn reconcile(general: Terms, center: Terms, sitter: Proportions) -> Verdict {
  claim if result is :agreed(needs) { follows(needs, general) and follows(needs, center) }
  claim if result is :disputed(readings) {
    readings.size > 0 and every reading in readings {
      follows(reading.needs, if reading.source == :general { general } else { center })
    }
  }

  claim if result is :agreed(needs) { adds_nothing(needs, general, center) }
  claim if result is :disputed(readings) {
    every reading in readings {
      if reading.source == :general {
        adds_nothing(reading.needs, general, without(center, reading.overruled))
      } else {
        adds_nothing(reading.needs, center, without(general, reading.overruled))
      }
    }
  }

  // No contradiction is made up, and none is missed.
  claim every print: PrintSize, face: Face {
    if both_allow(general, center, print, face) { result is :agreed(_) | :no_size }
  }

  claim if result is :agreed(needs) {
    any face: Face { both_allow(general, center, needs.framing.print, face) }
  }

  // A contradiction has a side for each source that some face could meet.
  claim every source: Source, print: PrintSize, face: Face {
    if result is :disputed(readings)
        and allows_side(
          if source == :general { general } else { center },
          if source == :general { center } else { general },
          print,
          face,
        ) {
      any reading in readings { reading.source == source }
    }
  }

  // What a side takes from the other never rules out every face, nor the sitter's.
  claim if result is :disputed(readings) {
    every reading in readings {
      reading.needs.framing.layout.is_possible(reading.needs.framing.print.height)
        and keeps_suiting(
          reading.needs,
          if reading.source == :general { general } else { center },
          sitter,
        )
    }
  }

  // No application is turned away without cause.
  claim (result is :no_size) == (general.size is none and center.size is none)
  claim if result is :impossible(source) {
    every print: PrintSize, face: Face {
      not allows_face(if source == :general { general } else { center }, print, face)
    }
  }

  general_size = (general.size else center.size) else return :no_size
  center_size = center.size else general_size
  for_anyone = reading_of(:general, general, center, general_size.print_size(), none)
  if for_anyone is some(reading) and reading.overruled.is_empty() { return :agreed(reading.needs) }

  by_general = reading_of(:general, general, center, general_size.print_size(), sitter)
  by_center = reading_of(:center, center, general, center_size.print_size(), sitter)
  if by_general is none and general.size is not none { return :impossible(:general) }
  if by_center is none and center.size is not none { return :impossible(:center) }

  var readings = List<Reading>()
  if by_general is some(reading) { readings.push(reading) }
  if by_center is some(reading) { readings.push(reading) }
  :disputed(readings)
}

// Where the sources agree, their combined needs pass just the prints that obey them both. So a crop
// is never accepted wrongly, and a photograph is never refused for a limit that neither has set.
pub proof fn agreed_needs_are_exact(general: Terms, center: Terms, needs: Needs, print: Print) {
  require reconcile(general, center, print.photo.proportions()) == :agreed(needs)
  claim needs.are_met_by(print) == (print.obeys(general) and print.obeys(center))

  // The same lemma serves for each source.
  if needs.are_met_by(print) {
    met_needs_obey(print, needs, general)
    met_needs_obey(print, needs, center)
  }

  if print.obeys(general) and print.obeys(center) {
    obeying_meets_needs(print, needs, general, center)
  }
}

// A side of a contradiction asks all that its own source does, and nothing more but what the other
// asks and isn't in dispute.
pub proof fn each_side_is_fair(general: Terms, center: Terms, reading: Reading, print: Print) {
  require reconcile(general, center, print.photo.proportions()) is :disputed(readings)
    and readings.has(reading)

  spec own = if reading.source == :general { general } else { center }
  spec undisputed =
    without(if reading.source == :general { center } else { general }, reading.overruled)
  claim if reading.needs.are_met_by(print) { print.obeys(own) }
  claim if print.obeys(own) and print.obeys(undisputed) { reading.needs.are_met_by(print) }

  // If its own source accepts a print of this face, the side doesn't rule out the pose.
  claim if print.obeys(own) and print.size == reading.needs.framing.print {
    reading.needs.framing.layout.suits(print.photo.proportions(), print.size.height)
  }

  if reading.needs.are_met_by(print) { met_needs_obey(print, reading.needs, own) }
  if print.obeys(own) { obeying_face_suits(print, own) }
  if print.obeys(own) and print.obeys(undisputed) {
    obeying_meets_needs(print, reading.needs, own, undisputed)
  }
}
