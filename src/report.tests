import ./framing { Dpi }
import ./samples { color }
import ./terms { Backgrounds, StatedSize }
import ./units { Length }

fn length(text: Str) -> Length { Length.read(text) else panic("that's a length") }

fn read_limits(text: Str) -> Limits {
  if text.strip_prefix("at least ") is some(low) { return Limits { min: length(low) } }
  if text.strip_prefix("at most ") is some(high) { return Limits { max: length(high) } }
  (low, some(high)) = text.cut_text(" to ") else panic("that's a range")
  Limits { min: length(low), max: length(high) }
}

// Reads a source's requirements from the report, as the person at the counter would.
fn read_terms(line: Str) -> Terms {
  var read = Terms {}
  if line == "no requirements" { return read }

  for part in line.split_text(", ") {
    if part.strip_prefix("size ") is some(size) {
      (width, some(height)) = size.cut_text(" x ") else panic("that's a size")
      read.size = StatedSize { width: length("{width} mm"), height: length(height) }
    } else if part.strip_prefix("head ") is some(limits) {
      read.head = read_limits(limits)
    } else if part.strip_prefix("eye height ") is some(limits) {
      read.eye_height = read_limits(limits)
    } else if part.strip_prefix("top margin ") is some(limits) {
      read.top_margin = read_limits(limits)
    } else if part.strip_prefix("chin margin ") is some(limits) {
      read.chin_margin = read_limits(limits)
    } else if part.strip_prefix("background ") is some(names) {
      read.backgrounds = Backgrounds.of(names.split_text(" or ").map(name => color(name)))
    } else {
      dpi = part.strip_prefix("at least ")?.strip_suffix(" dpi")?.to_int()
      read.min_dpi = Dpi(dpi else panic("that's a resolution"))
    }
  }

  read
}

type Color = white | light_grey | blue

// A field that's added to Terms is generated here too, so this fails until it's printed.
test "all that a source requires can be read from its line" (drawn: Terms, colors: List<Color>) {
  backgrounds = Backgrounds.of(colors.map(choice => color(choice.name)))
  required = Terms { ..drawn, backgrounds }
  expect read_terms(terms_text(required)) == required
}
