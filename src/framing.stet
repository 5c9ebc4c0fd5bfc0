// What an application asks of a print's geometry.
import ./units { Nanometers, Ticks, ticks_per_nanometer }

pub type Side = Nanometers where it > 0
pub data PrintSize { width: Side, height: Side }

// Both ends are allowed. It's empty if `min` is above `max`.
pub data Range { min: Ticks, max: Ticks }

pub data Layout {
  head: Range,         // from the chin to the crown
  eye_height: Range,   // from the bottom edge to the eyes
  top_margin: Range,   // from the crown to the top edge
  chin_margin: Range,  // from the bottom edge to the chin
}

pub type Dpi = Int where 0 <= it <= 100_000

pub data Framing { print: PrintSize, layout: Layout, min_dpi: Dpi = 0 }

pub table Measure | title: Str {
  head            | "head"
  eye_height      | "eye height"
  top_margin      | "top margin"
  chin_margin     | "chin margin"
}

pub fn Layout.range(self, measure: Measure) -> Range {
  match measure {
    :head => @head
    :eye_height => @eye_height
    :top_margin => @top_margin
    :chin_margin => @chin_margin
  }
}

fn Range.narrow(edit self, other: Range) {
  @min = max(@min, other.min)
  @max = min(@max, other.max)
}

// Intersects one measure's range with the one in `other`.
pub fn Layout.narrow(edit self, measure: Measure, other: Layout) {
  match measure {
    :head => @head.narrow(other.head)
    :eye_height => @eye_height.narrow(other.eye_height)
    :top_margin => @top_margin.narrow(other.top_margin)
    :chin_margin => @chin_margin.narrow(other.chin_margin)
  }
}

// A face on a print, by its heights above the bottom edge.
pub spec data Face { chin: Int, eyes: Int, crown: Int }

spec fn allows(range: Range, length: Int) -> Bool { range.min <= length <= range.max }

pub spec fn Layout.fits(self, face: Face, print_height: Side) -> Bool {
  face.chin <= face.eyes <= face.crown
    and allows(@head, face.crown - face.chin)
    and allows(@eye_height, face.eyes)
    and allows(@top_margin, print_height * ticks_per_nanometer - face.crown)
    and allows(@chin_margin, face.chin)
}

// This face fits if any does. It has the lowest chin, then crown, and then eyes.
pub spec fn Layout.lowest_face(self, print_height: Side) -> Face {
  lowest_crown = max(print_height * ticks_per_nanometer - @top_margin.max, @eye_height.min)
  chin = max(@chin_margin.min, lowest_crown - @head.max)
  Face { chin, eyes: max(chin, @eye_height.min), crown: max(lowest_crown, chin + @head.min) }
}

// Says whether any face at all could be laid out like this. Ranges that aren't empty can still
// rule each other out, since the head and the two margins add up to the print's height.
pub fn Layout.is_possible(self, print_height: Side) -> Bool {
  claim every face: Face {
    if @fits(face, print_height) { result }
  }

  claim if result { @fits(@lowest_face(print_height), print_height) }

  top_edge = print_height * ticks_per_nanometer
  lowest_chin = @chin_margin.min
  highest_chin = min(@chin_margin.max, @eye_height.max)
  lowest_crown = max(top_edge - @top_margin.max, @eye_height.min)
  highest_crown = top_edge - @top_margin.min
  @head.min <= @head.max
    and @eye_height.min <= @eye_height.max
    and lowest_chin <= highest_chin
    and lowest_crown <= highest_crown
    and highest_crown - lowest_chin >= @head.min
    and lowest_crown - highest_chin <= @head.max
}

pub type Distance = Int where 1 <= it <= 10_000_000

// How far one person's chin and crown are from their eyes. No crop can change the ratio.
pub data Proportions { jaw: Distance, brow: Distance }

// A distance on a face, and the lengths in ticks that it may have on the print.
pub data Part { distance: Int, shortest: Int, longest: Int }

// Says whether one scale can make this part long enough, and not make the other too long.
pub fn Part.leaves_room_for(self, other: Part) -> Bool {
  other.longest > 0 and i128(@shortest) * other.distance <= i128(other.longest) * @distance
}

pub fn Layout.parts(self, face: Proportions, print_height: Side) -> [Part; 3] {
  lowest_crown = print_height * ticks_per_nanometer - @top_margin.max
  highest_crown = print_height * ticks_per_nanometer - @top_margin.min
  jaw = Part {
    distance: face.jaw,
    shortest: @eye_height.min - @chin_margin.max,
    longest: @eye_height.max - @chin_margin.min,
  }

  brow = Part {
    distance: face.brow,
    shortest: lowest_crown - @eye_height.max,
    longest: highest_crown - @eye_height.min,
  }

  head = Part {
    distance: face.jaw + face.brow,
    shortest: max(@head.min, lowest_crown - @chin_margin.max),
    longest: min(@head.max, highest_crown - @chin_margin.min),
  }

  [jaw, brow, head]
}

// Says whether this face could be laid out like this, given all the room and pixels that it needs.
pub fn Layout.suits(self, face: Proportions, print_height: Side) -> Bool {
  parts = @parts(face, print_height)
  Measure.all.all(measure => @range(measure).min <= @range(measure).max)
    and parts.all(part => parts.all(other => part.leaves_room_for(other)))
}
