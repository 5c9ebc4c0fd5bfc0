// What an application asks of a print's geometry, with every length in nanometers.
import ./units { Nanometers }

pub type Side = Nanometers where it > 0
pub data PrintSize { width: Side, height: Side }

// Both ends are allowed. It's empty if `min` is above `max`.
pub data Range { min: Nanometers, max: Nanometers }

pub data Layout {
  head: Range,         // from the chin to the crown
  eye_height: Range,   // from the bottom edge to the eyes
  top_margin: Range,   // from the crown to the top edge
  chin_margin: Range,  // from the bottom edge to the chin
}

pub type Dpi = Int where 0 <= it <= 100_000

pub data Framing { print: PrintSize, layout: Layout, min_dpi: Dpi = 0 }
