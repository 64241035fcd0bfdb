// The values that a length is compared with. No root is ever taken to compare them.
import big { Integer }
import ./fractions { Fraction }
import ./meaning { is_quotient }

// The square root of a fraction, or its negative. It's kept as its square, with its own sign, so 5
// is kept as 25, √80 as 80 and -5 as -25.
pub data Surd { signed_square: Fraction }

// The result is in lowest terms if the number is.
pub fn Surd.equal_to(number: Fraction) -> Surd {
  spec top = number.numerator.value()
  spec bottom = number.denominator.value()
  claim is_quotient(result.signed_square, top * top.abs(), bottom * bottom)

  Surd { signed_square: number.times(Fraction { ..number, numerator: number.numerator.abs() }) }
}

pub fn Surd.root_of(take square: Integer) -> Surd {
  claim is_quotient(result.signed_square, (old square).value(), 1)

  Surd { signed_square: Fraction.whole(square) }
}

pub fn Surd.is_root_of(self, square: Integer) -> Bool {
  claim result == is_quotient(@signed_square, square.value(), 1)

  @signed_square.equals(Fraction.whole(square))
}

// Returns its square, or none if no two whole-number points could be this far apart.
pub fn Surd.whole_square(self) -> Integer? {
  if @signed_square.numerator.negative { none } else { @signed_square.to_integer() }
}

// The square must be in lowest terms.
pub Surd is Shown {
  fn text(self) -> Text {
    if @signed_square.numerator.negative {
      return "-{Surd { signed_square: @signed_square.negated() }}"
    }

    match (whole_root(@signed_square.numerator), whole_root(@signed_square.denominator)) {
      (some(numerator), some(denominator)) => "{Fraction { numerator, denominator }}"
      _ if @whole_square() is some(square) => "√{square}"
      else => "√({@signed_square})"
    }
  }
}

fn whole_root(square: Integer) -> Integer? {
  root = square.magnitude.sqrt().to_integer()
  if root.mul(root) == square { root } else { none }
}
