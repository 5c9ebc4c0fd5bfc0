// Says why a photograph can't be cropped for a framing, so that the next one can be.
import ./crop { Photo }
import ./framing { Framing }

// The largest photograph that's accepted. It leaves room for `with_border` within `crop.Pixels`.
pub const max_side = 1_000_000

pub table Edge | place: Str {
  top          | "above the head"
  bottom       | "below the chin"
  left         | "on the left"
  right        | "on the right"
}

pub type Flaw =
  | too_tight(List<Edge>)
  | too_few_pixels
  | proportions  // More room wouldn't help, and nor would a lower resolution.

fn with_border(photo: Photo, border: Int) -> Photo {
  Photo {
    width: photo.width + 2 * border,
    height: photo.height + 2 * border,
    center: photo.center + border,
    crown: photo.crown + border,
    eyes: photo.eyes + border,
    chin: photo.chin + border,
  }
}

// Call this when there's no crop. It tries again with more room around the same face, and then
// without the limit on resolution.
pub fn flaw(photo: Photo, framing: Framing) -> Flaw {
  require photo.width <= max_side and photo.height <= max_side

  border = 4 * max(photo.width, photo.height)
  roomy = with_border(photo, border)
  if crop.find(roomy, [framing]) is some(wanted) {
    return :too_tight(Edge.all.filter(edge => match edge {
      :top => wanted.top < border
      :bottom => wanted.top + wanted.height > border + photo.height
      :left => wanted.left < border
      :right => wanted.left + wanted.width > border + photo.width
    }))
  }

  if crop.find(roomy, [Framing { ..framing, min_dpi: 0 }]) is none {
    :proportions
  } else {
    :too_few_pixels
  }
}
