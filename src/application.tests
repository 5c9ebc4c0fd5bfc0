import ./catalog { Lookup }
import ./crop
import ./retake
import ./samples { Band, Snapshot, day, portrait }
import ./terms { Limits, StatedSize }

fn listing(body: Str) -> Lookup { :current(:listed(rules.parse(body))) }

fn white_passport() -> Lookup {
  listing(`{"requires": {"size": {"width": "35 mm", "height": "45 mm"}, "backgrounds": ["white"]}}`)
}

fn assessed(
  text: Str,
  general: Lookup,
  center: Lookup,
  photo: crop.Photo = portrait,
) -> Assessment {
  application = Application.read(text) else panic("that's an application")
  application.assess(
    day("2027-01-01"),
    Catalog { lookups: Map.of_pairs([("visa", general)]) },
    Catalog { lookups: Map.of_pairs([("visa", center)]) },
    photo.proportions(),
  )
}

fn labels(assessment: Assessment) -> List<Text> { assessment.orders().map(order => order.label) }

test "an application is a name, with or without a day" {
  expect Application.read("us-visa@2027-03-15")
    == Application { name: "us-visa", day: day("2027-03-15") }
  expect Application.read(each("", "US", "../a", "a@", "a@2027-02-30", "@2027-01-01")) is none
}

test "one source is enough if the other doesn't list the application" {
  expect labels(assessed("visa", white_passport(), :current(:not_listed))) == ["visa"]
  expect labels(assessed("visa", :current(:not_listed), white_passport())) == ["visa"]
  expect assessed("visa", :current(:not_listed), :current(:not_listed)).outcome
    == :unanswered(["neither source lists it"])
}

test "one source isn't enough if the other can't be asked" {
  assessment = assessed("visa", white_passport(), :failed("it's down"))
  expect assessment.outcome == :unanswered(["application center: couldn't get visa: it's down"])
  expect assessment.orders().is_empty()
}

test "a contradiction on the application's own day makes an order for each side" {
  center =
    listing(`{"exceptions": [{"from": "2027-02-01", "requires": {"backgrounds": ["blue"]}}]}`)
  expect labels(assessed("visa", white_passport(), center)) == ["visa"]
  expect labels(assessed("visa@2027-02-01", white_passport(), center))
    == ["visa@2027-02-01 (by the general rules)", "visa@2027-02-01 (by the application center)"]
}

// One source's measurements, in millimeters.
data Measurements { is_square: Bool?, head: Band?, eye_height: Band?, top_margin: Band? }

fn limits(band: Band?, lowest: Int) -> Limits {
  drawn = band else return Limits {}
  least = lowest + drawn.start
  Limits { min: :fixed(least * 1_000_000), max: :fixed((least + drawn.width) * 1_000_000) }
}

fn Measurements.lookup(self) -> Lookup {
  size = @is_square.map(is_square => StatedSize {
    width: :fixed(if is_square { 50_000_000 } else { 35_000_000 }),
    height: :fixed(if is_square { 50_000_000 } else { 45_000_000 }),
  })

  requires = Terms {
    size,
    head: limits(@head, 20),
    eye_height: limits(@eye_height, 15),
    top_margin: limits(@top_margin, 0),
  }

  :current(:listed(rules.Rule { requires }))
}

test "a side blames no pose that its own source accepts" (
  snapshot: Snapshot,
  general: Measurements,
  center: Measurements,
) {
  photo = snapshot.photo()
  assessment = assessed("visa", general.lookup(), center.lookup(), photo)
  :disputed(readings) = assessment.outcome else return
  for reading in readings {
    side = reading.needs.framing
    own = assessment.statements[Int(reading.source)].terms.layout(side.print.height)
    if own.suits(photo.proportions(), side.print.height) and crop.find(photo, [side]) is none {
      expect not retake.flaws(photo, side).has(:proportions)
    }
  }
}
