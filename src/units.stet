// Lengths as rules write them. They're kept in whole nanometers, in which both millimeters and
// fractions of an inch are exact, so converting between those never moves a limit.

const nanometers_per_mm = 1_000_000
pub const nanometers_per_inch = 25_400_000

pub type Nanometers = Int where 0 <= it <= 1_000_000_000  // Up to a meter.

// Hundredths of a percent of a print's height.
pub type Share = Int where 0 <= it <= 10_000

pub type Length = fixed(Nanometers) | share(Share)

table Unit | nanometers: Int {
  mm       | nanometers_per_mm
  cm       | 10 * nanometers_per_mm
  inch     | nanometers_per_inch
}

fn Unit.suffix(self) -> Str {
  if self == :inch { "in" } else { @name }
}

type Millionths = Decimal(6)

// Reads "1.5", "3/8" or "1 3/8" as a numerator and a denominator.
fn read_fraction(text: Str) -> (Int, Int)? {
  (before_slash, some(after_slash)) = text.cut('/') else {
    number = try Millionths.read(text)
    return (number.units, 1_000_000)
  }

  denominator = try after_slash.parse_digits(10)
  (first, second) = before_slash.cut(' ')
  if second is some(digits) {
    whole = try (try first.parse_digits(10)).checked_mul(denominator)
    return (try whole.checked_add(try digits.parse_digits(10)), denominator)
  }

  (try first.parse_digits(10), denominator)
}

// Returns the number times `factor`, or none if that isn't whole.
fn read_scaled(text: Str, factor: Int) -> Int? {
  (numerator, denominator) = try read_fraction(text.trim())
  down = try numerator.mul_div(factor, denominator, :floor)
  if numerator.mul_div(factor, denominator, :ceiling) == down { down } else { none }
}

pub Length is Shown {
  fn text(self) -> Text {
    match self {
      :fixed(nanometers) => "{exact_mm(nanometers)} mm"
      :share(share) => "{Millionths.units(share * 10_000).text().without_trailing_zeros()}%"
    }
  }
}

pub Length is FromText {
  misfit = "must be a length of up to a meter, such as 35 mm, 3.5 cm, 1 3/8 in or 70%"

  fn read(text: Str) -> Length? {
    if text.strip_suffix("%") is some(number) {
      return :share(try Share.of(try read_scaled(number, 100)))
    }

    for unit in Unit.all {
      number = text.strip_suffix(unit.suffix()) else continue
      return :fixed(try Nanometers.of(try read_scaled(number, unit.nanometers)))
    }

    none
  }
}

pub fn exact_mm(length: Nanometers) -> Text {
  Millionths.units(length).text().without_trailing_zeros()
}

// A share of a height may fall between two nanometers, but it's always a whole number of ticks. So
// a limit is never rounded, which would either let a bad crop through or refuse a good one.
pub const ticks_per_nanometer = 10_000
pub type Ticks = Int where 0 <= it <= 1_000_000_000 * ticks_per_nanometer

pub fn Length.in_ticks(self, print_height: Nanometers) -> Ticks {
  claim if self is :fixed(length) { result == length * ticks_per_nanometer }
  claim if self is :share(share) {
    result * 10_000 == share * print_height * ticks_per_nanometer
  }

  match self {
    :fixed(length) => length * ticks_per_nanometer
    :share(share) => share * print_height
  }
}
