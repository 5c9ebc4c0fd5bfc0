import ./samples { color, mm, portrait, print_of, stated }

fn passport(rest: Str) -> Terms {
  stated(`{"size": {"width": "35 mm", "height": "45 mm"}}`).over(stated(rest))
}

fn verdict(general: Terms, center: Terms) -> Verdict {
  reconcile(general, center, portrait.proportions())
}

fn disputed(general: Terms, center: Terms) -> List<Reading> {
  :disputed(readings) = verdict(general, center) else panic("expected a contradiction")
  readings
}

test "sources that overlap are intersected, whatever their units" {
  general = passport(`{"head": {"min": "60%", "max": "80%"}, "backgrounds": ["white", "grey"]}`)
  center = stated(`{"head": {"min": "3.2 cm", "max": "1.5 in"}, "backgrounds": ["Gray", "blue"]}`)
  expect verdict(general, center)
    == :agreed(Needs { framing: print_of(35, 45, mm(32, 36)), backgrounds: [color("grey")] })
}

test "the higher resolution is kept, and a size in other units is the same size" {
  general = stated(`{"size": {"width": "2 in", "height": "2 in"}, "min_dpi": 300}`)
  center = stated(`{"size": {"width": "50.8 mm", "height": "5.08 cm"}, "min_dpi": 600}`)
  expect verdict(general, center) is :agreed(needs) and needs.framing.min_dpi == 600
}

test "each side of a contradiction keeps its own limit, and what isn't in dispute" {
  readings = disputed(
    passport(`{"head": {"min": "32 mm", "max": "36 mm"}, "top_margin": {"min": "2 mm"}}`),
    passport(`{"head": {"min": "25 mm", "max": "30 mm"}, "top_margin": {"max": "5 mm"}}`),
  )
  expect readings.map(reading => reading.needs.framing.layout.head) == [mm(32, 36), mm(25, 30)]
  for reading in readings {
    expect reading.overruled == [:measure(:head)]
    expect reading.needs.framing.layout.top_margin == mm(2, 5)
  }
}

test "different measures contradict each other if they can't both fit on the print" {
  general = passport(`{"head": {"min": "36 mm"}}`)
  expect verdict(general, stated(`{"top_margin": {"min": "9 mm"}}`)) is :agreed(_)

  readings = disputed(general, stated(`{"top_margin": {"min": "10 mm"}}`))
  expect readings.map(reading => reading.overruled) == [[:measure(:top_margin)], [:measure(:head)]]
}

test "backgrounds with no color in common contradict each other" {
  readings = disputed(passport(`{"backgrounds": ["white"]}`), stated(`{"backgrounds": ["blue"]}`))
  expect readings.map(reading => reading.needs.accepts(color("white"))) == [true, false]
  expect readings.all(reading => reading.overruled == [:background])
}

test "measurements for another size of print are used only by a source with no head size" {
  general = passport(`{"head": {"min": "32 mm", "max": "36 mm"}}`)
  square = stated(`{"size": {"width": "50 mm", "height": "50 mm"}}`)
  expect disputed(general, square)[1].needs.framing == print_of(50, 50, mm(32, 36))

  with_head = square.over(stated(`{"head": {"min": "25 mm", "max": "35 mm"}}`))
  expect disputed(general, with_head).map(reading => reading.needs.framing)
    == [print_of(35, 45, mm(32, 36)), print_of(50, 50, mm(25, 35))]
}

test "a head that's too big for the other source's print leaves one reading" {
  readings = disputed(passport("\{}"), stated(`{"head": {"min": "50 mm"}}`))
  expect readings.map(reading => reading.source) == [:general]
}

test "rules with no size, or that contradict themselves, give nothing to crop by" {
  expect verdict(Terms {}, stated(`{"head": {"min": "30 mm"}}`)) == :no_size

  backward = passport(`{"head": {"min": "36 mm", "max": "70%"}}`)
  expect verdict(backward, Terms {}) == :impossible(:general)
  expect verdict(passport("\{}"), backward) == :impossible(:center)
}

test "a source never contradicts itself or one that says nothing" (terms: Terms) {
  expect verdict(terms, each(terms, Terms {})) is not :disputed(_)
  expect verdict(Terms {}, terms) is not :disputed(_)
}
