// An animal's share of the breed. Each generation can double the denominator, which would outgrow
// an Int in about sixty, so a share is a fraction of numbers that have no limit.
import big { Nat }

pub data Share { numerator: Nat, denominator: Nat }
  where not denominator.is_zero() and numerator.compare(denominator) <= 0

// A founder's share, as a registrar types it.
pub type ShareText = Text
  where Share.parse(it) is not none,
    "Enter 1 for a purebred, 0 for none, or a fraction such as 7/8."

const max_typed_digits = 20

// The numbers above and below the line, if the text is written like "7/8", " 14 / 16 " or "1".
spec fn typed_fraction(text: Str) -> (Int, Int)? {
  line = text.bytes.find('/') else return (try typed_number(text.bytes), 1)
  (try typed_number(text.bytes[..line]), try typed_number(text.bytes[line + 1..]))
}

spec fn typed_number(text: [u8]) -> Int? {
  digits = text.trim()
  is_number = 1 <= digits.size <= 20 and every digit in digits { '0' <= digit <= '9' }
  if is_number { value_of_digits(digits, 10) } else { none }
}

pub spec fn Share.is_typed_as(self, text: Str) -> Bool {
  typed_fraction(text) is some((top, bottom)) and bottom > 0 and @equals(top, bottom)
}

pub fn Share.parse(text: Str) -> Share? {
  claim never panics except ["deep recursion"]
  claim if result is some(share) { share.is_typed_as(text) }
  claim (result is not none) == (typed_fraction(text) is some((a, b)) and b > 0 and a <= b)

  (top, bottom) = text.cut('/')
  numerator = try Nat.parse_decimal(top.trim(), max_typed_digits)
  denominator = try Nat.parse_decimal((bottom else "1").trim(), max_typed_digits)
  if denominator.is_zero() or numerator.compare(denominator) > 0 { return none }
  Share { numerator, denominator }.in_lowest_terms()
}

// The rule from the brief, which is (a/b + c/d) / 2, multiplied out.
pub spec fn Share.is_average_of(self, sire: Share, dam: Share) -> Bool {
  (a, b) = (sire.numerator.value(), sire.denominator.value())
  (c, d) = (dam.numerator.value(), dam.denominator.value())
  @equals(a * d + c * b, 2 * b * d)
}

// A calf's share, given its parents'.
pub fn average(sire: Share, dam: Share) -> Share {
  claim never panics except ["deep recursion"]
  claim result.is_average_of(sire, dam)

  // The harm would be for a calf to pass as purebred when a parent isn't.
  claim result.is_one() == (sire.is_one() and dam.is_one())

  numerator = sire.numerator.mul(dam.denominator).add(dam.numerator.mul(sire.denominator))
  denominator = sire.denominator.mul(dam.denominator).mul(Nat.from_u64(2))
  Share { numerator, denominator }.in_lowest_terms()
}

pub spec fn Share.is_one(self) -> Bool { @numerator.value() == @denominator.value() }

spec fn Share.equals(self, numerator: Int, denominator: Int) -> Bool {
  @numerator.value() * denominator == numerator * @denominator.value()
}

fn Share.in_lowest_terms(self) -> Share {
  claim result.equals(@numerator.value(), @denominator.value())

  // The library's gcd isn't proved, so it's only used if it divides both numbers.
  divisor = @numerator.gcd(@denominator)
  numerator = divide_exactly(@numerator, divisor) else return self
  denominator = divide_exactly(@denominator, divisor) else return self
  Share { numerator, denominator }
}

fn divide_exactly(number: Nat, divisor: Nat) -> Nat? {
  claim if result is some(quotient) {
    divisor.value() > 0 and quotient.value() * divisor.value() == number.value()
  }

  division = try number.div_rem(divisor)
  if division.remainder.is_zero() { division.quotient } else { none }
}

pub fn Share.is_whole(self) -> Bool {
  claim result == @is_one()

  @numerator.compare(@denominator) == 0
}

pub fn Share.is_less_than(self, other: Share) -> Bool {
  @numerator.mul(other.denominator).compare(other.numerator.mul(@denominator)) < 0
}

// This is written as `parse` reads it: "7/8", "1" or "0".
pub fn Share.fraction(self) -> Text {
  spec top = decimal(@numerator.value())
  spec bottom = @denominator.value()
  claim result == if bottom == 1 { top } else { top + "/" + decimal(bottom) }

  if @denominator.to_u64() == some(1) { "{@numerator}" } else { "{@numerator}/{@denominator}" }
}

// This has up to three decimals, and then "…" if there are more. It's never rounded up, so only a
// purebred shows as 100%.
pub fn Share.percent(self) -> Text {
  claim never panics except ["deep recursion"]
  claim if @is_one() { result == "100%" } else { not result.starts_with("100") }

  (thousandths, is_exact) = @thousandths_of_percent()
  var decimals = (thousandths % 1000).zero_pad(3)
  while is_exact and decimals.ends_with("0") {
    invariant if @is_one() {
      every digit in decimals.bytes { digit == '0' }
    }

    decimals.truncate(decimals.size - 1)
  }

  point = if decimals.is_empty() { "" } else { "." }
  "{thousandths / 1000}{point}{decimals}{if is_exact { "" } else { "…" }}%"
}

// How full to draw a bar, from 0 to 100.
pub fn Share.whole_percent(self) -> Int {
  claim 0 <= result <= 100 and (result == 100) == @is_one()

  @thousandths_of_percent().0 / 1000
}

// Rounds down, and says whether that lost nothing.
fn Share.thousandths_of_percent(self) -> (Int, Bool) {
  spec exact = @numerator.value() * 100_000
  claim result.0 * @denominator.value() <= exact < (result.0 + 1) * @denominator.value()
  claim result.1 == (result.0 * @denominator.value() == exact)
  claim 0 <= result.0 <= 100_000 and (result.0 == 100_000) == @is_one()

  scaled = @numerator.mul(Nat.from_u64(100_000))
  division = scaled.div_rem(@denominator) else panic("a share's denominator isn't zero")
  thousandths = division.quotient.to_u64() else panic("a share is at most 1")
  (Int(thousandths), division.remainder.is_zero())
}
