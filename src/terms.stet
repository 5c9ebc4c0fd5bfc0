// Requirements as one source states them. Any of them may be left out.
import json { Json }
import unicode
import ./framing { Dpi, Layout, Measure, PrintSize, Range, Side }
import ./units { Length }

// A color has several spellings with the same letters, so compare colors by `is_among`, not `==`.
pub type Background { name: Text, letters: Text }

pub Background is Equal

// "Light-Gray", "light grey" and "lightgrey" are one color.
pub fn Background.is_among(self, colors: [Background]) -> Bool {
  colors.any(other => other.letters == @letters)
}

fn is_gap(c: Char) -> Bool { c.is_space() or unicode.category(c) == :dash_punctuation }

pub Background is Shown {
  fn text(self) -> Text { @name }
}

pub Background is FromText {
  misfit = "must be the name of a color"

  fn read(text: Str) -> Background? {
    spaced = unicode.lower(text).replace("-", " ").replace("_", " ").replace("gray", "grey")
    name = spaced.words().list().join(" ")
    letters = unicode.split_where(name, is_gap).join("").replace("gray", "grey")
    if name.is_empty() { none } else { Background { name, letters } }
  }
}

pub type Backgrounds = List<Background> where it.size > 0, "must list a color"

type StatedSide = Length where it is :fixed(length) and length > 0, "must be a length above zero"

pub data StatedSize is Json { width: StatedSide, height: StatedSide }

pub fn StatedSize.print_size(self) -> PrintSize {
  (:fixed(width), :fixed(height)) = (@width, @height) else panic("a side is never a share")
  PrintSize { width, height }
}

pub data Limits is Json { min: Length? = none, max: Length? = none }

pub data Terms is Json {
  size: StatedSize? = none,
  head: Limits = Limits {},
  eye_height: Limits = Limits {},
  top_margin: Limits = Limits {},
  chin_margin: Limits = Limits {},
  backgrounds: Backgrounds? = none,
  min_dpi: Dpi? = none,
}

// A rule that changes only the minimum keeps the maximum that it inherits.
fn Limits.over(self, base: Limits) -> Limits {
  Limits { min: @min else base.min, max: @max else base.max }
}

// Returns these terms, with whatever they leave out taken from `base`.
pub fn Terms.over(self, take base: Terms) -> Terms {
  Terms {
    size: @size else base.size,
    head: @head.over(base.head),
    eye_height: @eye_height.over(base.eye_height),
    top_margin: @top_margin.over(base.top_margin),
    chin_margin: @chin_margin.over(base.chin_margin),
    backgrounds: @backgrounds else take base.backgrounds,
    min_dpi: @min_dpi else base.min_dpi,
  }
}

pub fn Terms.limits(self, measure: Measure) -> Limits {
  match measure {
    :head => @head
    :eye_height => @eye_height
    :top_margin => @top_margin
    :chin_margin => @chin_margin
  }
}

// Where no limit is stated, a measure only has to fit on the print.
fn Limits.range(self, print_height: Side) -> Range {
  Range {
    min: (@min else :fixed(0)).in_ticks(print_height),
    max: (@max else :fixed(print_height)).in_ticks(print_height),
  }
}

pub fn Terms.layout(self, print_height: Side) -> Layout {
  Layout {
    head: @head.range(print_height),
    eye_height: @eye_height.range(print_height),
    top_margin: @top_margin.range(print_height),
    chin_margin: @chin_margin.range(print_height),
  }
}
