part of reconcile

spec fn lowest(limits: Limits, print_height: Int) -> Int {
  match limits.min {
    some(:fixed(length)) => length * ticks_per_nanometer
    some(:share(share)) => share * print_height
    none => 0
  }
}

spec fn highest(limits: Limits, print_height: Int) -> Int {
  match limits.max {
    some(:fixed(length)) => length * ticks_per_nanometer
    some(:share(share)) => share * print_height
    none => print_height * ticks_per_nanometer
  }
}

// Each end of the range is as wide as one of the two sources makes it.
spec fn is_as_wide(range: Range, a: Limits, b: Limits, print_height: Int) -> Bool {
  range.min <= max(lowest(a, print_height), lowest(b, print_height))
    and range.max >= min(highest(a, print_height), highest(b, print_height))
}

spec fn adds_nothing(needs: Needs, a: Terms, b: Terms) -> Bool {
  print = needs.framing.print
  layout = needs.framing.layout
  (a.size is not none or b.size is not none)
    and allows_size(a, print)
    and (if a.size is none { allows_size(b, print) })
    and is_as_wide(layout.head, a.head, b.head, print.height)
    and is_as_wide(layout.eye_height, a.eye_height, b.eye_height, print.height)
    and is_as_wide(layout.top_margin, a.top_margin, b.top_margin, print.height)
    and is_as_wide(layout.chin_margin, a.chin_margin, b.chin_margin, print.height)
    and needs.framing.min_dpi <= max(a.min_dpi else 0, b.min_dpi else 0)
    and every color: Background {
      if (if a.backgrounds is some(allowed) { color.is_among(allowed) })
          and (if b.backgrounds is some(allowed) { color.is_among(allowed) }) {
        if needs.backgrounds is some(chosen) { color.is_among(chosen) }
      }
    }
}

// This lemma and the next two say for one measure what the last two say for a whole print.
proof fn within_range(print: Print, pixels: Int, range: Range, limits: Limits) {
  require is_within(range, limits, print.size.height), print.area.height > 0
  claim if 0 <= pixels <= print.area.height
      and crop.prints_within(pixels, print.area.height, print.size.height, range) {
    print.keeps_within(pixels, limits)
  }
}

proof fn within_ends(print: Print, pixels: Int, limits: Limits) {
  require print.keeps_within(pixels, limits)
  claim lowest(limits, print.size.height) * print.area.height
    <= pixels * print.size.height * ticks_per_nanometer
    <= highest(limits, print.size.height) * print.area.height
}

proof fn within_limits(print: Print, pixels: Int, range: Range, a: Limits, b: Limits) {
  require is_as_wide(range, a, b, print.size.height)
  require print.keeps_within(pixels, a), print.keeps_within(pixels, b)
  claim crop.prints_within(pixels, print.area.height, print.size.height, range)

  // Each end of the range comes from one source or the other.
  within_ends(print, pixels, a)
  within_ends(print, pixels, b)  // The same holds for the second.
}

proof fn met_needs_obey(print: Print, needs: Needs, terms: Terms) {
  require follows(needs, terms), needs.are_met_by(print)
  claim print.obeys(terms)

  layout = needs.framing.layout
  bottom = print.area.top + print.area.height
  within_range(print, print.photo.chin - print.photo.crown, layout.head, terms.head)
  within_range(print, bottom - print.photo.eyes, layout.eye_height, terms.eye_height)
  within_range(print, print.photo.crown - print.area.top, layout.top_margin, terms.top_margin)
  within_range(print, bottom - print.photo.chin, layout.chin_margin, terms.chin_margin)
}

proof fn obeying_meets_needs(print: Print, needs: Needs, a: Terms, b: Terms) {
  require adds_nothing(needs, a, b), print.obeys(a), print.obeys(b)
  claim needs.are_met_by(print)

  layout = needs.framing.layout
  bottom = print.area.top + print.area.height
  within_limits(print, print.photo.chin - print.photo.crown, layout.head, a.head, b.head)
  within_limits(print, bottom - print.photo.eyes, layout.eye_height, a.eye_height, b.eye_height)
  within_limits(
    print,
    print.photo.crown - print.area.top,
    layout.top_margin,
    a.top_margin,
    b.top_margin,
  )
  within_limits(print, bottom - print.photo.chin, layout.chin_margin, a.chin_margin, b.chin_margin)
}

proof fn obeying_face_suits(print: Print, terms: Terms) {
  require print.obeys(terms)
  claim terms.layout(print.size.height).suits(print.photo.proportions(), print.size.height)

  layout = terms.layout(print.size.height)
  bottom = print.area.top + print.area.height
  within_ends(print, print.photo.chin - print.photo.crown, terms.head)
  within_ends(print, bottom - print.photo.eyes, terms.eye_height)
  within_ends(print, print.photo.crown - print.area.top, terms.top_margin)
  within_ends(print, bottom - print.photo.chin, terms.chin_margin)
  crop.cropped_face_suits(print.area, print.photo, Framing { print: print.size, layout })
}
