import ./samples { mm, portrait, print_of }

test "a tight photograph is told where it lacks room" {
  var framing = print_of(35, 45, mm(34, 34))
  framing.layout.top_margin = mm(3, 5)
  expect flaw(Photo { ..portrait, crown: 100, eyes: 900, chin: 1800 }, framing)
    == :too_tight([:top])
  expect flaw(Photo { ..portrait, height: 3300 }, framing) == :too_tight([:bottom])
  expect flaw(Photo { ..portrait, center: 800 }, framing) == :too_tight([:left])
  expect flaw(Photo { ..portrait, width: 1600, center: 800 }, framing)
    == :too_tight([:left, :right])
}

test "a close-up is told to leave room all around, even for a print with a small head" {
  close_up = Photo { width: 1200, height: 1800, center: 600, crown: 50, eyes: 850, chin: 1750 }
  expect flaw(close_up, print_of(35, 45, mm(10, 10))) == :too_tight(Edge.all)
}

test "a small face has too few pixels" {
  expect flaw(portrait, Framing { ..print_of(35, 45, mm(34, 34)), min_dpi: 2000 })
    == :too_few_pixels
}

test "eyes that can't be at their height are a matter of proportions" {
  var framing = print_of(35, 45, mm(34, 34))
  framing.layout.top_margin = mm(3, 3)
  framing.layout.eye_height = mm(30, 35)
  expect flaw(portrait, framing) == :proportions
}
