import ./samples { mm, portrait, print_of }

test "a crop is in the middle of what's allowed" {
  // A head of 1700 px is 34 mm of 45 when the crop is 2250 px high.
  expect find(portrait, [print_of(35, 45, mm(34, 34))])
    == Crop { left: 1125, top: 1225, width: 1750, height: 2250 }
}

test "ranges that only touch can share a crop, and ranges a tick apart can't" {
  small = print_of(35, 45, mm(29, 34))
  var large = print_of(35, 45, mm(34, 36))
  expect find(portrait, [small, large])?.height == 2250

  large.layout.head.min += 1
  expect find(portrait, [small, large]) is none
}

test "prints of different sizes share a crop only if they have the same shape" {
  square = print_of(50, 50, mm(25, 35))
  expect find(portrait, [square, print_of(35, 35, mm(20, 25))]) is not none
  expect find(portrait, [square, print_of(50, 51, mm(25, 35))]) is none
}

test "a crop may touch the photograph's edges, but not cross them" {
  framing = print_of(35, 45, mm(34, 34))
  tight = Photo { width: 1750, height: 2250, center: 875, crown: 200, eyes: 1000, chin: 1900 }
  expect find(tight, [framing]) == Crop { left: 0, top: 0, width: 1750, height: 2250 }
  expect find(Photo { ..tight, center: 874 }, [framing]) is none
  expect find(Photo { ..tight, height: 2249 }, [framing]) is none
}

test "the largest limits and crops don't overflow" {
  expect in_pixels(mm(1000, 1000), 10_000_000, 1).last == 10_000_000_000_000_000
}

test "a crop has enough pixels for the print" {
  framing = print_of(35, 45, mm(34, 34))  // 2250 px over 45 mm is 1270 dpi.
  expect find(portrait, [Framing { ..framing, min_dpi: 1270 }]) is not none
  expect find(portrait, [Framing { ..framing, min_dpi: 1271 }]) is none
}

test "the eye height and the margins each place the crop" {
  base = print_of(35, 45, mm(34, 34))  // 50 px to a millimeter.
  var by_eyes = copy base, by_top = copy base, by_chin = copy base
  by_eyes.layout.eye_height = mm(25, 25)
  by_top.layout.top_margin = mm(3, 3)
  by_chin.layout.chin_margin = mm(10, 10)
  expect find(portrait, [by_eyes])?.top == 1300
  expect find(portrait, [by_top])?.top == 1350
  expect find(portrait, [by_chin])?.top == 1450
  expect find(portrait, [by_eyes, by_top]) is none
}
