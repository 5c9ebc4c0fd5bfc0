// Values that several modules' tests share.
import json
import time { Date }
import ./crop { Photo }
import ./framing { Framing, Layout, PrintSize, Range }
import ./terms { Background, Terms }

pub const portrait = Photo {
  width: 4000,
  height: 6000,
  center: 2000,
  crown: 1500,
  eyes: 2300,
  chin: 3200,
}

const ticks_per_mm = 10_000_000_000

pub fn mm(min: Int, max: Int) -> Range {
  Range { min: min * ticks_per_mm, max: max * ticks_per_mm }
}

// A print of this size in millimeters, with a limit on the head's size alone.
pub fn print_of(width: Int, height: Int, head: Range) -> Framing {
  anywhere = mm(0, height)
  Framing {
    print: PrintSize { width: width * 1_000_000, height: height * 1_000_000 },
    layout: Layout { head, eye_height: anywhere, top_margin: anywhere, chin_margin: anywhere },
  }
}

pub fn day(text: Str) -> Date { Date.read(text) else panic("that's a date") }

pub fn color(name: Str) -> Background { Background.read(name) else panic("that's a color") }

pub fn stated(text: Str) -> Terms { json.decode_strict<Terms>(text) }

type Gap = Int where 0 <= it <= 30
type Mm = Int where 0 <= it <= 15

// A photograph that's small enough to search often, and for whole pixels to matter.
pub data Snapshot { side: Gap, above: Gap, brow: Gap, jaw: Gap, below: Gap }

pub fn Snapshot.photo(self) -> Photo {
  eyes = @above + 15 + @brow
  chin = eyes + 15 + @jaw
  center = 15 + @side
  Photo { width: 2 * center, height: chin + @below, center, crown: @above, eyes, chin }
}

// Limits in millimeters, by how far they start above the lowest, and how wide they are.
pub data Band { start: Mm, width: Mm }

pub fn Band.range(self, lowest: Int) -> Range { mm(lowest + @start, lowest + @start + @width) }
