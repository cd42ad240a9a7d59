type Denominator = Int where 1 <= it <= 30_000

fn shown(text: Str) -> Text { Ratio.parse(text).map(ratio => "{ratio}") else "refused" }

test shown {
  "3"      => "3"
  "-0.25"  => "-1/4"
  "+.5"    => "1/2"
  "12.5%"  => "1/8"
  "2/6"    => "1/3"
  "100/3%" => "1/3"
  "-0"     => "0"
  ""       => "refused"
  "."      => "refused"
  ".-5"    => "refused"
  "1/0"    => "refused"
  "1/-2"   => "refused"
  "1,5"    => "refused"
  "1e3"    => "refused"
  "5%%"    => "refused"
  "1.2.3"  => "refused"
}

test "arithmetic agrees with the school rules" (a: i16, b: Denominator, c: i16, d: Denominator) {
  (x, y) = (fraction(a, b), fraction(c, d))
  expect x.add(y) == fraction(a * d + c * b, b * d)
  expect x.sub(y) == fraction(a * d - c * b, b * d)
  expect x.mul(y) == fraction(Int(a) * c, b * d)
  expect x.compare(y) == (a * d - c * b).sign()
  if c != 0 { expect x.div(y).mul(y) == x }
}

test "a fraction reads back as it's shown" (numerator: Int, denominator: Denominator) {
  ratio = fraction(numerator, denominator)
  expect Ratio.parse("{ratio}") == ratio
}

test "a number of any length reads back, in each way that it can be written" {
  places = each(1, 20, 1000, 5000, 20_000)
  power = Integer.from_int(10).pow(places)
  tiny = Ratio(Integer.from_int(each(-3, 7)), power)
  for number in [copy tiny, tiny.add(whole(1)), whole(21).div(tiny)] {
    expect Ratio.parse("{number}") == number
    expect Ratio.parse(number.to_fixed(places)) == number
    expect Ratio.parse("{number}%") == number.mul(percent(1))
  }
}

test "nothing overflows or is rounded" {
  tiny = fraction(1, Int.max_value())
  expect whole(1).add(tiny.mul(tiny)).sub(whole(1)).div(tiny) == tiny
}

expect fraction(2, 3).to_fixed(2) == "0.67" and fraction(2, 3).to_fixed(2, :floor) == "0.66"
expect fraction(-1, 40).to_fixed(3) == "-0.025" and fraction(25, 2).to_fixed(0) == "12"

test "fractions share their least denominator" {
  scaled = over_one_denominator([fraction(1, 4), fraction(-5, 6), whole(0)])
  expect "{scaled.numerators} / {scaled.denominator}" == "[3, -10, 0] / 12"
}
