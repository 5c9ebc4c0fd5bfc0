// Says why a photograph can't be cropped for a framing, so that the next one can be.
import ./crop { Photo }
import ./framing { Framing }

// The largest photograph that's accepted. It leaves room for `with_border` within `crop.Pixels`.
pub const max_side = 1_000_000

pub table Edge | place: Str {
  top          | "above the head"
  bottom       | "below the chin"
  left         | "on the left"
  right        | "on the right"
}

pub type Flaw =
  | too_tight(List<Edge>)
  | too_few_pixels
  | between_pixels  // The face could meet the limits, but not at a size that's in whole pixels.
  | proportions     // Neither more room nor more pixels would help.

fn with_border(photo: Photo, border: Int) -> Photo {
  Photo {
    width: photo.width + 2 * border,
    height: photo.height + 2 * border,
    center: photo.center + border,
    crown: photo.crown + border,
    eyes: photo.eyes + border,
    chin: photo.chin + border,
  }
}

// Returns the edges that the crop would cross if there were more room around the face, or none if
// there would still be no crop.
fn edges_crossed(photo: Photo, framing: Framing) -> List<Edge>? {
  require photo.width <= max_side and photo.height <= max_side

  border = 4 * max(photo.width, photo.height)
  wanted = try crop.find(with_border(photo, border), [framing])
  Edge.all.filter(edge => match edge {
    :top => wanted.top < border
    :bottom => wanted.top + wanted.height > border + photo.height
    :left => wanted.left < border
    :right => wanted.left + wanted.width > border + photo.width
  })
}

// Call this when there's no crop. It tries again with more room around the same face, and then
// without the limit on resolution.
pub fn flaws(photo: Photo, framing: Framing) -> List<Flaw> {
  require photo.width <= max_side and photo.height <= max_side
  claim result.size > 0
  claim result.has(:proportions)
    == not framing.layout.suits(photo.proportions(), framing.print.height)

  if not framing.layout.suits(photo.proportions(), framing.print.height) { return [:proportions] }
  if edges_crossed(photo, framing) is some(edges) { return [:too_tight(edges)] }

  at_any_dpi = Framing { ..framing, min_dpi: 0 }
  if crop.find(photo, [at_any_dpi]) is not none { return [:too_few_pixels] }
  edges = edges_crossed(photo, at_any_dpi) else return [:between_pixels]
  [:too_few_pixels, :too_tight(edges)]
}
