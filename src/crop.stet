// Finds a crop that suits several framings at once. The search is over whole pixels from the
// start, so there's no rounding afterward that could push a measurement over its limit.
import ./framing { Framing, PrintSize, Proportions, Range, Side }
import ./units { nanometers_per_inch, ticks_per_nanometer }

// A distance from a photograph's left or top edge.
pub type Pixels = Int where 0 <= it <= 10_000_000

// `center` is midway between the eyes. `crown`, `eyes` and `chin` are measured from the top.
pub data Photo {
  width: Pixels,
  height: Pixels,
  center: Pixels,
  crown: Pixels,
  eyes: Pixels,
  chin: Pixels,
} where crown < eyes < chin <= height and center <= width

pub fn Photo.proportions(self) -> Proportions {
  Proportions { jaw: @chin - @eyes, brow: @eyes - @crown }
}

pub data Crop { left: Pixels, top: Pixels, width: Pixels, height: Pixels }

// ## What a good crop is

pub spec fn is_inside(crop: Crop, photo: Photo) -> Bool {
  crop.width > 0
    and crop.left + crop.width <= photo.width
    and crop.height > 0
    and crop.top + crop.height <= photo.height
}

// The face is within half a pixel of the middle.
pub spec fn is_centered(crop: Crop, photo: Photo) -> Bool {
  -1 <= 2 * (photo.center - crop.left) - crop.width <= 1
}

// On paper, a distance is `pixels * print_height / crop_height` long.
pub spec fn prints_within(pixels: Int, crop_height: Int, print_height: Int, range: Range) -> Bool {
  range.min * crop_height <= pixels * print_height * ticks_per_nanometer <= range.max * crop_height
}

pub spec fn meets(crop: Crop, photo: Photo, framing: Framing) -> Bool {
  paper = framing.print.height
  bottom = crop.top + crop.height
  crop.width * paper == crop.height * framing.print.width
    and crop.height * 25_400_000 >= framing.min_dpi * paper
    and prints_within(photo.chin - photo.crown, crop.height, paper, framing.layout.head)
    and prints_within(bottom - photo.eyes, crop.height, paper, framing.layout.eye_height)
    and prints_within(photo.crown - crop.top, crop.height, paper, framing.layout.top_margin)
    and prints_within(bottom - photo.chin, crop.height, paper, framing.layout.chin_margin)
}

spec fn meets_all(crop: Crop, photo: Photo, framings: [Framing]) -> Bool {
  every framing in framings { meets(crop, photo, framing) }
}

pub spec fn suits(crop: Crop, photo: Photo, framings: [Framing]) -> Bool {
  is_inside(crop, photo) and is_centered(crop, photo) and meets_all(crop, photo, framings)
}

// A face that can be cropped is never said not to suit the layout.
pub proof fn cropped_face_suits(area: Crop, photo: Photo, framing: Framing) {
  require area.height > 0, meets(area, photo, framing)
  claim framing.layout.suits(photo.proportions(), framing.print.height)

  // The crop's own scale serves for every part of the face.
  spec paper = framing.print.height * ticks_per_nanometer
  spec parts = framing.layout.parts(photo.proportions(), framing.print.height)
  prove every part in parts {
    part.shortest * area.height <= part.distance * paper <= part.longest * area.height
  }

  prove every part in parts {
    every other in parts { part.leaves_room_for(other) }
  }
}

// ## The search

// The whole numbers from `first` to `last`.
data Span { first: Int, last: Int }

fn Span.has(self, n: Int) -> Bool { @first <= n <= @last }

fn Span.narrow(edit self, first: Int, last: Int) {
  @first = max(@first, first)
  @last = min(@last, last)
}

fn Span.middle(self) -> Int? {
  if @first <= @last { @first + (@last - @first) / 2 } else { none }
}

// Returns the distances in pixels that print within `range`.
fn in_pixels(range: Range, crop_height: Pixels, print_height: Side) -> Span {
  claim every pixels: Int {
    (result.first <= pixels <= result.last)
      == prints_within(pixels, crop_height, print_height, range)
  }

  paper = print_height * ticks_per_nanometer
  Span {
    first: range.min.mul_div(crop_height, paper, :ceiling) else panic("it's at most 10^16"),
    last: range.max.mul_div(crop_height, paper, :floor) else panic("it's at most 10^16"),
  }
}

// Returns the places for the top edge at which a crop of this size meets the framing.
fn tops_for(photo: Photo, width: Pixels, height: Pixels, framing: Framing) -> Span {
  claim every crop: Crop {
    if crop.width == width and crop.height == height {
      (result.first <= crop.top <= result.last) == meets(crop, photo, framing)
    }
  }

  paper = framing.print.height
  is_right_size = width * paper == height * framing.print.width
    and height * nanometers_per_inch >= framing.min_dpi * paper
    and in_pixels(framing.layout.head, height, paper).has(photo.chin - photo.crown)
  if not is_right_size { return Span { first: 0, last: -1 } }

  above = in_pixels(framing.layout.top_margin, height, paper)
  eyes = in_pixels(framing.layout.eye_height, height, paper)
  below = in_pixels(framing.layout.chin_margin, height, paper)
  var tops = Span { first: photo.crown - above.last, last: photo.crown - above.first }
  tops.narrow(photo.eyes - height + eyes.first, photo.eyes - height + eyes.last)
  tops.narrow(photo.chin - height + below.first, photo.chin - height + below.last)
  tops
}

// Returns the width that gives a crop of this height the print's shape, if that's whole.
fn width_for(print: PrintSize, height: Pixels) -> Pixels? {
  claim every width: Pixels {
    (result == width) == (width * print.height == height * print.width)
  }

  scaled = height * print.width
  if scaled % print.height == 0 { Pixels.of(scaled / print.height) } else { none }
}

fn crop_of_size(photo: Photo, framings: [Framing], width: Pixels, height: Pixels) -> Crop? {
  claim if result is some(crop) { suits(crop, photo, framings) }
  claim if result is none {
    every crop: Crop {
      if crop.width == width and crop.height == height { not suits(crop, photo, framings) }
    }
  }

  if width == 0 or height == 0 { return none }

  var tops = Span { first: 0, last: photo.height - height }
  for at, framing in framings {
    invariant every crop: Crop {
      if crop.width == width and crop.height == height {
        (tops.first <= crop.top <= tops.last)
          == (crop.top + height <= photo.height and meets_all(crop, photo, framings[..at]))
      }
    }

    allowed = tops_for(photo, width, height, framing)
    tops.narrow(allowed.first, allowed.last)
    if tops.first > tops.last { return none }
  }

  var lefts = Span { first: 0, last: photo.width - width }
  lefts.narrow(photo.center - (width + 1) / 2, photo.center - width / 2)
  Crop { left: try lefts.middle(), top: try tops.middle(), width, height }
}

// Of the crops that suit every framing, returns the one of middle size, which leaves the most room
// for error in measuring and cutting.
pub fn find(photo: Photo, framings: [Framing]) -> Crop? {
  require framings.size > 0
  claim if result is some(crop) { suits(crop, photo, framings) }
  claim if result is none {
    every crop: Crop { not suits(crop, photo, framings) }
  }

  // No crop cuts into the head.
  claim if result is some(crop) {
    crop.top <= photo.crown and photo.chin <= crop.top + crop.height
  }

  var found = List<Crop>()
  for height in 1..photo.height + 1 {
    invariant if found.is_empty() {
      every crop: Crop {
        if crop.height < height { not suits(crop, photo, framings) }
      }
    }

    width = width_for(framings[0].print, height) else continue
    if crop_of_size(photo, framings, width, height) is some(crop) { found.push(crop) }
  }

  if found.is_empty() { none } else { found[found.size / 2] }
}
