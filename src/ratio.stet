// Exact fractions of any size. A share that's exactly at a threshold has to stay there, however
// many times it's multiplied and added up, so the package has no floats.

part proofs/ratio

import big { Integer }
import system { no_limit }

// A fraction in its lowest terms, so that `==` compares values.
pub type Ratio { pub readonly numerator: Integer, pub readonly denominator: Integer }
  where denominator.sign() > 0

pub Ratio is Equal

// Any fraction, for claims. It only has a meaning if its bottom is positive.
pub spec data Fraction { top: Int, bottom: Int }

pub spec fn Fraction.plus(self, other: Fraction) -> Fraction {
  Fraction { top: @top * other.bottom + other.top * @bottom, bottom: @bottom * other.bottom }
}

pub spec fn Fraction.minus(self, other: Fraction) -> Fraction {
  Fraction { top: @top * other.bottom - other.top * @bottom, bottom: @bottom * other.bottom }
}

pub spec fn Fraction.times(self, other: Fraction) -> Fraction {
  Fraction { top: @top * other.top, bottom: @bottom * other.bottom }
}

// Whether both have a meaning, and it's the same number.
pub spec fn Fraction.is_same(self, other: Fraction) -> Bool {
  @bottom > 0 and other.bottom > 0 and @top * other.bottom == other.top * @bottom
}

pub spec fn Fraction.is_at_most(self, other: Fraction) -> Bool {
  @top * other.bottom <= other.top * @bottom
}

pub spec fn Ratio.value(self) -> Fraction {
  Fraction { top: @numerator.value(), bottom: @denominator.value() }
}

pub spec fn values_of(ratios: [Ratio]) -> [Fraction] { ratios.map(each => each.value()) }

pub spec fn Ratio.equals(self, top: Int, bottom: Int) -> Bool {
  @numerator.value() * bottom == top * @denominator.value()
}

pub spec fn Ratio.is_at_most(self, other: Fraction) -> Bool {
  @numerator.value() * other.bottom <= other.top * @denominator.value()
}

pub spec fn Ratio.is_at_least(self, other: Fraction) -> Bool {
  @numerator.value() * other.bottom >= other.top * @denominator.value()
}

// Returns n hundredths.
pub fn percent(n: Int) -> Ratio { fraction(n, 100) }

pub fn whole(n: Int) -> Ratio { fraction(n, 1) }

pub fn fraction(numerator: Int, denominator: Int) -> Ratio {
  require denominator > 0

  Ratio.new(Integer.from_int(numerator), Integer.from_int(denominator))
}

pub fn Ratio.new(numerator: Integer, denominator: Integer) -> Ratio {
  require denominator.sign() > 0

  claim result.equals(numerator.value(), denominator.value())

  common = gcd(numerator, denominator)
  Ratio { numerator: divide(numerator, common), denominator: divide(denominator, common) }
}

// Reads a decimal or a fraction, with a percent sign if it has one, such as "-0.25", "1/3" or
// "12.5%". Returns none for anything else. It can have any number of digits, as a deeply nested
// share does, so limit the size of text that comes from strangers.
pub fn Ratio.parse(text: Str) -> Ratio? {
  if text.strip_suffix("%") is some(number) { return (try parse_number(number)).mul(percent(1)) }
  parse_number(text)
}

fn parse_number(text: Str) -> Ratio? {
  (top, bottom) = text.cut('/')
  if bottom is some(digits) {
    denominator = (try big.Nat.parse_decimal(digits, no_limit)).to_integer()
    if denominator.is_zero() { return none }
    return Ratio.new(try Integer.parse_decimal(top, no_limit), denominator)
  }

  (units, after_point) = text.cut('.')
  places = after_point else ""
  if not places.bytes.all(byte => byte.is_digit()) { return none }
  numerator = try Integer.parse_decimal(units + places, no_limit)
  Ratio.new(numerator, Integer.from_int(10).pow(places.size))
}

// Returns -1, 0 or 1, as this is less than, equal to or greater than `other`.
pub fn Ratio.compare(self, other: Ratio) -> Int {
  @numerator.mul(other.denominator).compare(other.numerator.mul(@denominator))
}

pub fn Ratio.sign(self) -> Int { @numerator.sign() }

pub fn Ratio.min(self, other: Ratio) -> Ratio {
  if @compare(other) <= 0 { self } else { other }
}

pub fn Ratio.max(self, other: Ratio) -> Ratio {
  if @compare(other) >= 0 { self } else { other }
}

pub fn Ratio.neg(self) -> Ratio {
  Ratio { numerator: @numerator.neg(), denominator: @denominator }
}

pub fn Ratio.add(self, other: Ratio) -> Ratio {
  claim result.value().is_same(@value().plus(other.value()))

  // Only a factor that the denominators share can cancel, and it's often far shorter than they are.
  shared = gcd(@denominator, other.denominator)
  own_part = divide(@denominator, shared)
  sum = @numerator.mul(divide(other.denominator, shared)).add(other.numerator.mul(own_part))
  common = gcd(sum, shared)
  Ratio {
    numerator: divide(sum, common),
    denominator: own_part.mul(divide(other.denominator, common)),
  }
}

pub fn Ratio.sub(self, other: Ratio) -> Ratio {
  claim result.value().is_same(@value().minus(other.value()))

  @add(other.neg())
}

pub fn Ratio.mul(self, other: Ratio) -> Ratio {
  claim result.value().is_same(@value().times(other.value()))

  // Canceling first is much faster when a long fraction is multiplied by a short one.
  first = gcd(@numerator, other.denominator)
  second = gcd(other.numerator, @denominator)
  Ratio {
    numerator: divide(@numerator, first).mul(divide(other.numerator, second)),
    denominator: divide(@denominator, second).mul(divide(other.denominator, first)),
  }
}

pub fn Ratio.div(self, other: Ratio) -> Ratio {
  require other.sign() != 0

  numerator = other.denominator.mul_int(other.sign())
  @mul(Ratio { numerator, denominator: other.numerator.abs() })
}

// Returns a decimal with this many places, for display.
pub fn Ratio.to_fixed(self, places: Size, rounding: Round = :half_even) -> Text {
  scaled = @numerator.mul(Integer.from_int(10).pow(places))
  units = scaled.div_rounded(@denominator, rounding) else panic("a denominator is positive")
  digits = units.abs().decimal().pad_start(places + 1, '0')
  sign = if units.negative { "-" } else { "" }
  point = digits.size - places
  if places == 0 { sign + digits } else { "{sign}{digits[..point]}.{digits[point..]}" }
}

pub Ratio is Shown {
  // The exact value, such as "3" or "-1/8".
  fn text(self) -> Text {
    if @denominator.to_int() == 1 { "{@numerator}" } else { "{@numerator}/{@denominator}" }
  }
}

// Fractions that are written over one denominator, so that they add up as whole numbers.
pub data Scaled { numerators: List<Integer>, denominator: Integer }

pub fn over_one_denominator(ratios: [Ratio]) -> Scaled {
  claim result.denominator.value() > 0 and result.numerators.size == ratios.size
  claim every at in 0..ratios.size {
    ratios[at].equals(result.numerators[at].value(), result.denominator.value())
  }

  var denominator = Integer.from_int(1)
  for ratio in ratios { denominator = lcm(denominator, ratio.denominator) }

  numerators = ratios.map(ratio => ratio.numerator.mul(divide(denominator, ratio.denominator)))
  Scaled { numerators, denominator }
}

// Returns the least common multiple of two positive numbers.
pub fn lcm(a: Integer, b: Integer) -> Integer {
  claim if a.value() > 0 and b.value() > 0 { result.value() > 0 }

  a.mul(divide(b, gcd(a, b)))
}

pub fn gcd(a: Integer, b: Integer) -> Integer { a.magnitude.gcd(b.magnitude).to_integer() }

// Divides a number by one of its factors.
pub fn divide(number: Integer, factor: Integer) -> Integer {
  claim result.value() * factor.value() == number.value()

  division = number.div_rem_truncated(factor) else panic("a factor isn't zero")
  if not division.remainder.is_zero() { panic("a factor leaves no remainder") }
  division.quotient
}
