// An animal's share of the breed. Each generation can double the denominator, which would outgrow
// an Int in about sixty, so a share is a fraction of numbers that have no limit.
import big { Nat }

pub data Share { numerator: Nat, denominator: Nat }
  where not denominator.is_zero() and numerator.compare(denominator) <= 0

// A founder's share, as a registrar types it.
pub type ShareText = Text
  where Share.parse(it) is not none,
    "Enter 1 for a purebred, 0 for none, or a fraction such as 7/8."

const max_typed_digits = 20

pub fn Share.parse(text: Str) -> Share? {
  (top, bottom) = text.cut('/')
  numerator = try Nat.parse_decimal(top.trim(), max_typed_digits)
  denominator = try Nat.parse_decimal((bottom else "1").trim(), max_typed_digits)
  if denominator.is_zero() or numerator.compare(denominator) > 0 { return none }
  Share { numerator, denominator }.in_lowest_terms()
}

// The rule from the brief, which is (a/b + c/d) / 2, multiplied out.
pub spec fn Share.is_average_of(self, sire: Share, dam: Share) -> Bool {
  (a, b) = (sire.numerator.value(), sire.denominator.value())
  (c, d) = (dam.numerator.value(), dam.denominator.value())
  @equals(a * d + c * b, 2 * b * d)
}

// A calf's share, given its parents'.
pub fn average(sire: Share, dam: Share) -> Share {
  claim result.is_average_of(sire, dam)

  // The harm would be for a calf to pass as purebred when a parent isn't.
  claim result.is_whole() == (sire.is_whole() and dam.is_whole())

  numerator = sire.numerator.mul(dam.denominator).add(dam.numerator.mul(sire.denominator))
  denominator = sire.denominator.mul(dam.denominator).mul(Nat.from_u64(2))
  Share { numerator, denominator }.in_lowest_terms()
}

spec fn Share.equals(self, numerator: Int, denominator: Int) -> Bool {
  @numerator.value() * denominator == numerator * @denominator.value()
}

fn Share.in_lowest_terms(self) -> Share {
  claim result.equals(@numerator.value(), @denominator.value())

  // The library's gcd isn't proved, so it's only used if it divides both numbers.
  divisor = @numerator.gcd(@denominator)
  numerator = divide_exactly(@numerator, divisor) else return self
  denominator = divide_exactly(@denominator, divisor) else return self
  Share { numerator, denominator }
}

fn divide_exactly(number: Nat, divisor: Nat) -> Nat? {
  claim if result is some(quotient) {
    divisor.value() > 0 and quotient.value() * divisor.value() == number.value()
  }

  division = try number.div_rem(divisor)
  if division.remainder.is_zero() { division.quotient } else { none }
}

pub fn Share.is_whole(self) -> Bool { @numerator.compare(@denominator) == 0 }

pub fn Share.is_less_than(self, other: Share) -> Bool {
  @numerator.mul(other.denominator).compare(other.numerator.mul(@denominator)) < 0
}

// This is written as `parse` reads it: "7/8", "1" or "0".
pub fn Share.fraction(self) -> Text {
  if @denominator.to_u64() == some(1) { "{@numerator}" } else { "{@numerator}/{@denominator}" }
}

// This has up to three decimals, and then "…" if there are more. It's never rounded up, so only a
// purebred shows as 100%.
pub fn Share.percent(self) -> Text {
  (thousandths, is_exact) = @thousandths_of_percent()
  var decimals = (thousandths % 1000).zero_pad(3)
  while is_exact and decimals.ends_with("0") { decimals.truncate(decimals.size - 1) }
  point = if decimals.is_empty() { "" } else { "." }
  "{thousandths / 1000}{point}{decimals}{if is_exact { "" } else { "…" }}%"
}

// How full to draw a bar, from 0 to 100.
pub fn Share.whole_percent(self) -> Int { @thousandths_of_percent().0 / 1000 }

// Rounds down, and says whether that lost nothing.
fn Share.thousandths_of_percent(self) -> (Int, Bool) {
  scaled = @numerator.mul(Nat.from_u64(100_000))
  division = scaled.div_rem(@denominator) else panic("a share's denominator isn't zero")
  thousandths = division.quotient.to_u64() else panic("a share is at most 1")
  (Int(thousandths), division.remainder.is_zero())
}
