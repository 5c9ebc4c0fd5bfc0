import ./samples { color, day, stated }

test "a rule overrides what it states, and inherits the rest" {
  chain = [
    parse(`{"inherits": "b", "requires": {"head": {"min": "30 mm"}}}`),
    parse(`{"inherits": "c", "requires": {"backgrounds": ["white"], "head": {"min": "31 mm"}}}`),
    parse(`{"requires": {"head": {"max": "80%"}, "backgrounds": ["blue"], "min_dpi": 300}}`),
  ]
  expect terms_on(chain, day("2027-01-01"))
    == stated(`{"head": {"min": "30 mm", "max": "80%"}, "backgrounds": ["white"], "min_dpi": 300}`)
}

test "every kind of requirement can be overridden and inherited" (base: Terms, own: Terms) {
  expect Terms {}.over(base) == base and own.over(Terms {}) == own
  if own.size is not none { expect own.over(base).size == own.size }
  if own.eye_height.max is not none { expect own.over(base).eye_height.max == own.eye_height.max }
  if own.top_margin.min is not none { expect own.over(base).top_margin.min == own.top_margin.min }
  if own.chin_margin.min is not none {
    expect own.over(base).chin_margin.min == own.chin_margin.min
  }
}

fn exception(from: Str?, until: Str?, min_dpi: u16) -> Exception {
  Exception {
    from: from.map(text => day(text)),
    until: until.map(text => day(text)),
    requires: Terms { min_dpi },
  }
}

test "an exception applies from its first day through its last" {
  rule = Rule {
    requires: Terms { min_dpi: 300 },
    exceptions: [exception("2027-02-01", "2027-02-28", 600)],
  }

  days = ["2027-01-31", "2027-02-01", "2027-02-28", "2027-03-01", "9999-12-31"]
  expect days.filter_map(text => terms_on([rule], day(text)).min_dpi) == [300, 600, 600, 300, 300]
}

test "of overlapping exceptions, the one that began last wins, and then the one listed last" {
  rule = Rule {
    exceptions: [
      exception("2027-03-01", none, 1),
      exception("2027-03-01", "2027-03-05", 2),
      exception("2027-02-01", none, 3),
      exception(none, "2027-12-31", 4),
    ],
  }

  days = ["2027-01-01", "2027-02-01", "2027-03-01", "2027-03-06"]
  expect days.filter_map(text => terms_on([rule], day(text)).min_dpi) == [4, 3, 2, 1]
}

test "an exception is inherited, unless the heir states that requirement itself" {
  parent = Rule { exceptions: [exception("2027-01-01", none, 600)] }
  expect terms_on([Rule {}, parent], day("2027-06-01")).min_dpi == 600
  heir = Rule { requires: Terms { min_dpi: 300 } }
  expect terms_on([heir, parent], day("2027-06-01")).min_dpi == 300
}

test "a rule that can't be understood in full is refused" {
  body = each(
    `<html>`,
    `{"requires": {"haed": {"min": "30 mm"}}}`,
    `{"requires": {"head": {"min": "30 furlongs"}}}`,
    `{"requires": {"head": {"min": 30}}}`,
    `{"requires": {"size": {"width": "50%", "height": "45 mm"}}}`,
    `{"requires": {"size": {"width": "35 mm", "height": "0 mm"}}}`,
    `{"requires": {"backgrounds": []}}`,
    `{"inherits": "../secret"}`,
    `{"exceptions": [{"from": "2027-02-02", "until": "2027-02-01", "requires": {}}]}`,
  )
  expect parse(body) fails json.Error { .. }
}

test "a color's spelling doesn't matter" {
  expect color(" Light-Gray") == color("light  grey")
  expect color("off-white") != color("white")
}

table Hue    | letters: Str {
  white      | "white"
  off_white  | "offwhite"
  grey       | "grey"
  gray       | "gray"
  light_grey | "lightgrey"
  light_gray | "lightgray"
  light_blue | "lightblue"
}

table Gap         | text: Str {
  nothing         | ""
  space           | " "
  tab             | "\t"
  no_break_space  | "\u{a0}"
  underscore      | "_"
  hyphen          | "-"
  true_hyphen     | "\u{2010}"
  no_break_hyphen | "\u{2011}"
  dash            | "\u{2013}"
}

// How one letter is written, and what comes before it.
data Stroke { gap: Gap, is_capital: Bool }

fn spelled(hue: Hue, strokes: [Stroke]) -> terms.Background {
  var text = ""
  for at in 0..hue.letters.size {
    stroke = strokes.get(at) else Stroke { gap: :nothing, is_capital: false }
    letter = hue.letters[at..at + 1]
    text.add(stroke.gap.text)
    text.add(if stroke.is_capital { letter.upper_ascii() } else { letter })
  }

  color(text)
}

test "only a color's letters tell it from another" (a: Hue, b: Hue, strokes: List<Stroke>) {
  is_same = a.letters.replace("gray", "grey") == b.letters.replace("gray", "grey")
  written = spelled(a, strokes)
  expect written.is_among([spelled(b, [])]) == is_same
  expect color("{written}") == written  // That's how it's saved.
}
