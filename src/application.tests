import ./catalog { Lookup }
import ./samples { day }

fn listing(body: Str) -> Lookup { :current(:listed(rules.parse(body))) }

fn white_passport() -> Lookup {
  listing(`{"requires": {"size": {"width": "35 mm", "height": "45 mm"}, "backgrounds": ["white"]}}`)
}

fn assessed(text: Str, general: Lookup, center: Lookup) -> Assessment {
  application = Application.read(text) else panic("that's an application")
  application.assess(
    day("2027-01-01"),
    Catalog { lookups: Map.of_pairs([("visa", general)]) },
    Catalog { lookups: Map.of_pairs([("visa", center)]) },
  )
}

fn labels(assessment: Assessment) -> List<Text> { assessment.orders().map(order => order.label) }

test "an application is a name, with or without a day" {
  expect Application.read("us-visa@2027-03-15")
    == Application { name: "us-visa", day: day("2027-03-15") }
  expect Application.read(each("", "US", "../a", "a@", "a@2027-02-30", "@2027-01-01")) is none
}

test "one source is enough if the other doesn't list the application" {
  expect labels(assessed("visa", white_passport(), :current(:not_listed))) == ["visa"]
  expect labels(assessed("visa", :current(:not_listed), white_passport())) == ["visa"]
  expect assessed("visa", :current(:not_listed), :current(:not_listed)).outcome
    == :unanswered(["neither source lists it"])
}

test "one source isn't enough if the other can't be asked" {
  assessment = assessed("visa", white_passport(), :failed("it's down"))
  expect assessment.outcome == :unanswered(["application center: couldn't get visa: it's down"])
  expect assessment.orders().is_empty()
}

test "a contradiction on the application's own day makes an order for each side" {
  center =
    listing(`{"exceptions": [{"from": "2027-02-01", "requires": {"backgrounds": ["blue"]}}]}`)
  expect labels(assessed("visa", white_passport(), center)) == ["visa"]
  expect labels(assessed("visa@2027-02-01", white_passport(), center))
    == ["visa@2027-02-01 (by the general rules)", "visa@2027-02-01 (by the application center)"]
}
