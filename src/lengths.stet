// The values that a length is compared with. No root is ever taken to compare them.
import big { Integer }
import ./fractions { Fraction }
import ./geometry { roots_add_up }
import ./meaning { is_quotient, root_rounds_to }

// The square root of a fraction, or its negative. It's kept as its square, with its own sign, so 5
// is kept as 25, √80 as 80 and -5 as -25.
pub data Surd { signed_square: Fraction }

// The result is in lowest terms if the number is.
pub fn Surd.equal_to(number: Fraction) -> Surd {
  spec top = number.numerator.value()
  spec bottom = number.denominator.value()
  claim is_quotient(result.signed_square, top * top.abs(), bottom * bottom)

  // Squaring never makes a negative number into a length.
  claim (result.signed_square.numerator.value() < 0) == (top < 0)

  Surd { signed_square: number.times(Fraction { ..number, numerator: number.numerator.abs() }) }
}

pub fn Surd.root_of(take square: Integer) -> Surd {
  claim is_quotient(result.signed_square, (old square).value(), 1)

  Surd { signed_square: Fraction.whole(square) }
}

pub fn Surd.is_root_of(self, square: Integer) -> Bool {
  claim result == is_quotient(@signed_square, square.value(), 1)

  @signed_square.equals(Fraction.whole(square))
}

// Returns its square, or none if no two whole-number points could be this far apart.
pub fn Surd.whole_square(self) -> Integer? {
  if @signed_square.numerator.negative { none } else { @signed_square.to_integer() }
}

// The square must be in lowest terms.
pub Surd is Shown {
  fn text(self) -> Text {
    if @signed_square.numerator.negative {
      return "-{Surd { signed_square: @signed_square.negated() }}"
    }

    match (whole_root(@signed_square.numerator), whole_root(@signed_square.denominator)) {
      (some(numerator), some(denominator)) => "{Fraction { numerator, denominator }}"
      _ if @whole_square() is some(square) => "√{square}"
      else => "√({@signed_square})"
    }
  }
}

fn whole_root(square: Integer) -> Integer? {
  root = square.magnitude.sqrt().to_integer()
  if root.mul(root) == square { root } else { none }
}

// Whether the lengths that have these squares add up.
pub fn lengths_add_up(first: Integer, second: Integer, total: Integer) -> Bool {
  claim result == roots_add_up(first.value(), second.value(), total.value())

  left = total.sub(first).sub(second)
  left.mul(left).compare(first.mul_int(4).mul(second)) == 0 and left.sign() >= 0
}

// A decimal that isn't reduced, so that its denominator says how many places it has: 7.0 is 70/10.
pub data Rounded { decimal: Fraction }

// Whether the root rounds to this. A whole number's root is whole or irrational, so it's never a
// tie.
pub fn Rounded.is_root_of(self, square: Integer) -> Bool {
  claim result == root_rounds_to(square.value(), self)

  (doubled, scale) = (@decimal.numerator.mul_int(2), @decimal.denominator.mul_int(2))
  (low, high) = (doubled.sub_int(1), doubled.add_int(1))
  scaled = square.mul(scale.mul(scale))
  low.mul(low.abs()).compare(scaled) <= 0 and scaled.compare(high.mul(high.abs())) < 0
}

// However near two values with as many places are, a length never rounds to both.
pub proof fn rounds_to_one_value(square: Int, lower: Rounded, higher: Rounded) {
  require lower.decimal.denominator.value() == higher.decimal.denominator.value()
  require lower.decimal.numerator.value() < higher.decimal.numerator.value()
  claim not (root_rounds_to(square, lower) and root_rounds_to(square, higher))

  signed_squares_keep_order(
    2 * lower.decimal.numerator.value() + 1,
    2 * higher.decimal.numerator.value() - 1,
  )
}

proof fn signed_squares_keep_order(m: Int, n: Int) {
  claim (m <= n) == (m * m.abs() <= n * n.abs())
}

pub Rounded is Shown {
  fn text(self) -> Text {
    places = "{@decimal.denominator}".size - 1
    var digits = "{@decimal.numerator.abs()}".pad_start(places + 1, '0')
    if places > 0 { digits.insert(digits.size - places, ".") }
    if @decimal.numerator.negative { "-{digits}" } else { digits }
  }
}
