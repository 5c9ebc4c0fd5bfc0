import ./samples { Band, Snapshot, mm, portrait, print_of }

test "a tight photograph is told where it lacks room" {
  var framing = print_of(35, 45, mm(34, 34))
  framing.layout.top_margin = mm(3, 5)
  expect flaws(Photo { ..portrait, crown: 100, eyes: 900, chin: 1800 }, framing)
    == [:too_tight([:top])]
  expect flaws(Photo { ..portrait, height: 3300 }, framing) == [:too_tight([:bottom])]
  expect flaws(Photo { ..portrait, center: 800 }, framing) == [:too_tight([:left])]
  expect flaws(Photo { ..portrait, width: 1600, center: 800 }, framing)
    == [:too_tight([:left, :right])]
}

test "a close-up is told to leave room all around, even for a print with a small head" {
  close_up = Photo { width: 1200, height: 1800, center: 600, crown: 50, eyes: 850, chin: 1750 }
  expect flaws(close_up, print_of(35, 45, mm(10, 10))) == [:too_tight(Edge.all)]
}

test "a small face has too few pixels" {
  expect flaws(portrait, Framing { ..print_of(35, 45, mm(34, 34)), min_dpi: 2000 })
    == [:too_few_pixels]
}

test "eyes that can't be at their height are a matter of proportions" {
  var framing = print_of(35, 45, mm(34, 34))
  framing.layout.top_margin = mm(3, 3)
  framing.layout.eye_height = mm(30, 35)
  expect flaws(portrait, framing) == [:proportions]
}

type LowDpi = Int where 0 <= it <= 60
data Demand { is_tall: Bool, head: Band, eye_height: Band?, top_margin: Band?, min_dpi: LowDpi }

fn Demand.framing(self) -> Framing {
  (width, height) = if @is_tall { (33, 48) } else { (35, 45) }
  var framing = Framing { ..print_of(width, height, @head.range(20)), min_dpi: @min_dpi }
  if @eye_height is some(band) { framing.layout.eye_height = band.range(15) }
  if @top_margin is some(band) { framing.layout.top_margin = band.range(0) }
  framing
}

// The same face with `scale` times the pixels, and plenty of room at these edges.
fn retaken(photo: Photo, scale: Int, roomy: [Edge]) -> Photo {
  room = Map.of(Edge.all, edge => (edge, if roomy.has(edge) { 500 * scale } else { 0 }))

  // A crop may be off center by half a pixel, and that half pixel is enlarged too.
  left = room[:left] + scale / 2
  Photo {
    width: left + photo.width * scale + scale / 2 + room[:right],
    height: room[:top] + photo.height * scale + room[:bottom],
    center: left + photo.center * scale,
    crown: room[:top] + photo.crown * scale,
    eyes: room[:top] + photo.eyes * scale,
    chin: room[:top] + photo.chin * scale,
  }
}

test "one retake as advised gets a crop" (snapshot: Snapshot, demand: Demand) {
  (photo, framing) = (snapshot.photo(), demand.framing())
  if crop.find(photo, [framing]) is not none { return }

  var scale = 1, roomy = List<Edge>()
  for reason in flaws(photo, framing) {
    match reason {
      :too_tight(edges) => roomy = edges
      :too_few_pixels => scale = 4
      :between_pixels | :proportions => return
    }
  }

  expect crop.find(retaken(photo, scale, roomy), [framing]) is not none
}

test "a pose that a better camera could crop isn't blamed" (snapshot: Snapshot, demand: Demand) {
  (photo, framing) = (snapshot.photo(), demand.framing())
  if crop.find(photo, [framing]) is none and flaws(photo, framing).has(:proportions) {
    expect crop.find(retaken(photo, 16, Edge.all), [framing]) is none
  }
}

test "a face that's said to fit can be cropped with enough pixels" (
  snapshot: Snapshot,
  demand: Demand,
) {
  (photo, framing) = (snapshot.photo(), demand.framing())
  if not framing.layout.suits(photo.proportions(), framing.print.height) { return }

  // Limits may leave just one scale, which no whole pixel need hit, so this eases each by 0.1 mm.
  var eased = framing
  eased.layout.head = ease(framing.layout.head)
  eased.layout.eye_height = ease(framing.layout.eye_height)
  eased.layout.top_margin = ease(framing.layout.top_margin)
  eased.layout.chin_margin = ease(framing.layout.chin_margin)
  expect crop.find(retaken(photo, 100, Edge.all), [eased]) is not none
}

fn ease(range: framing.Range) -> framing.Range {
  tenth = mm(1, 1).min / 10
  framing.Range { min: max(range.min - tenth, 0), max: range.max + tenth }
}
