test "each unit converts exactly" {
  expect Length.read("35 mm") == :fixed(35_000_000)
  expect Length.read("3.5cm") == :fixed(35_000_000)
  expect Length.read("2 in") == Length.read("50.8 mm")
  expect Length.read("1 3/8 in") == :fixed(34_925_000)
  expect Length.read("1/64 in") == :fixed(396_875)
  expect Length.read("69.25%") == :share(6925)
  expect Length.read("100 cm") == :fixed(1_000_000_000)
}

test "what isn't an exact length in range is refused" {
  text = each(
    "",
    "35",
    "mm",
    "35 px",
    "-1 mm",
    "1001 mm",
    "101%",
    "1.234%",
    "1/0 in",
    "1/3 in",
    "1 2 3/4 in",
    "9223372036854775807 1/2 in",
    "9223372036854775807/1 in",
  )
  expect Length.read(text) is none
}

test "a length reads back as it's printed" (length: Length) {
  expect Length.read("{length}") == length
}

test "no text makes the reader panic" (number: Text, unit: Unit) {
  _ = Length.read(number + unit.suffix())
}
