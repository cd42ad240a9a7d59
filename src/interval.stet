// A number that's only known to lie between two others.

import ./ratio { Fraction, Ratio }

// Both ends are included, and they're equal if the number is known exactly.
pub data Interval { low: Ratio, high: Ratio }

pub fn Interval.exactly(value: Ratio) -> Interval { Interval { low: value, high: value } }

pub fn Interval.is_exact(self) -> Bool { @low == @high }

pub spec fn Interval.has(self, value: Fraction) -> Bool {
  value.bottom > 0 and @low.is_at_most(value) and @high.is_at_least(value)
}

// The sum of two numbers that vary independently.
pub fn Interval.add(self, other: Interval) -> Interval {
  Interval { low: @low.add(other.low), high: @high.add(other.high) }
}

// The product of two shares that vary independently. Neither can be negative.
pub fn Interval.mul(self, other: Interval) -> Interval {
  require @low.sign() >= 0, other.low.sign() >= 0

  Interval { low: @low.mul(other.low), high: @high.mul(other.high) }
}

pub fn Interval.times(self, factor: Ratio) -> Interval {
  (a, b) = (@low.mul(factor), @high.mul(factor))
  if factor.sign() >= 0 { Interval { low: a, high: b } } else { Interval { low: b, high: a } }
}

pub Interval is Shown {
  fn text(self) -> Text {
    if @is_exact() { "{@low}" } else { "{@low} to {@high}" }
  }
}
