// Exact fractions, and the slopes and midpoints that are made of them.
import big { Integer }
import ./geometry { Pair }
import ./meaning { has_slope, is_halfway, is_quotient, slopes_multiply_to }
import ./plane { Point, Vector }

pub data Fraction { numerator: Integer, denominator: Integer } where denominator.sign() == 1

pub fn Fraction.whole(take number: Integer) -> Fraction {
  Fraction { numerator: number, denominator: Integer.from_int(1) }
}

// Returns the fraction in lowest terms, or none if the divisor is zero.
pub fn divide(dividend: Integer, divisor: Integer) -> Fraction? {
  claim (result is none) == (divisor.value() == 0)
  claim if result is some(fraction) { is_quotient(fraction, dividend.value(), divisor.value()) }

  if divisor.is_zero() { return none }
  common =
    Integer.from_sign_and_magnitude(divisor.negative, dividend.magnitude.gcd(divisor.magnitude))
  Fraction {
    numerator: exact_quotient(dividend, common),
    denominator: exact_quotient(divisor, common),
  }
}

// The library doesn't prove its gcd, so this checks that nothing is left over.
fn exact_quotient(multiple: Integer, factor: Integer) -> Integer {
  claim result.value() * factor.value() == multiple.value()

  division = multiple.div_rem_floor(factor) else panic("a common factor isn't zero")
  if not division.remainder.is_zero() { panic("a common factor leaves no remainder") }
  division.quotient
}

pub fn Fraction.reduced(self) -> Fraction {
  claim is_quotient(result, @numerator.value(), @denominator.value())

  divide(@numerator, @denominator) else panic("a denominator isn't zero")
}

// This and the next three don't reduce their results.
pub fn Fraction.plus(self, other: Fraction) -> Fraction {
  // Over any common denominator, the numerators add.
  claim every a: Int, b: Int, below: Int {
    if is_quotient(self, a, below) and is_quotient(other, b, below) {
      is_quotient(result, a + b, below)
    }
  }

  Fraction {
    numerator: @numerator.mul(other.denominator).add(other.numerator.mul(@denominator)),
    denominator: @denominator.mul(other.denominator),
  }
}

pub fn Fraction.times(self, other: Fraction) -> Fraction {
  claim every a: Int, b: Int, c: Int, d: Int {
    if is_quotient(self, a, b) and is_quotient(other, c, d) { is_quotient(result, a * c, b * d) }
  }

  Fraction {
    numerator: @numerator.mul(other.numerator),
    denominator: @denominator.mul(other.denominator),
  }
}

pub fn Fraction.negated(self) -> Fraction {
  claim is_quotient(result, -@numerator.value(), @denominator.value())

  Fraction { numerator: @numerator.neg(), denominator: @denominator }
}

pub fn Fraction.inverted(self) -> Fraction? {
  claim (result is none) == (@numerator.value() == 0)
  claim if result is some(inverse) {
    is_quotient(inverse, @denominator.value(), @numerator.value())
  }

  if @numerator.is_zero() { return none }
  Fraction { numerator: @denominator.mul_int(@numerator.sign()), denominator: @numerator.abs() }
}

pub fn Fraction.equals(self, other: Fraction) -> Bool {
  @numerator.mul(other.denominator).compare(other.numerator.mul(@denominator)) == 0
}

fn Fraction.is_half_of(self, whole: Integer) -> Bool {
  @equals(Fraction { numerator: whole, denominator: Integer.from_int(2) })
}

pub fn Fraction.is_minus_one(self) -> Bool {
  claim result == is_quotient(self, -1, 1)

  @numerator.add(@denominator).is_zero()
}

pub fn Fraction.is_product_of_slopes(self, u: Vector, v: Vector) -> Bool {
  claim result == slopes_multiply_to(u.exact(), v.exact(), self)

  not u.x.is_zero()
    and not v.x.is_zero()
    and @numerator.mul(u.x.mul(v.x)).compare(u.y.mul(v.y).mul(@denominator)) == 0
}

pub fn Fraction.to_integer(self) -> Integer? {
  if @denominator == Integer.from_int(1) { @numerator } else { none }
}

pub Fraction is Shown {
  fn text(self) -> Text {
    if @to_integer() is some(whole) { "{whole}" } else { "{@numerator}/{@denominator}" }
  }
}

// A vertical line's slope is undefined.
pub type Slope = undefined | defined(Fraction)

pub fn slope_of(direction: Vector) -> Slope {
  claim if not direction.exact().is_zero() { has_slope(direction.exact(), result) }

  if divide(direction.y, direction.x) is some(ratio) { :defined(ratio) } else { :undefined }
}

pub spec fn Slope.exact(self) -> Pair {
  match self {
    :undefined => Pair { x: 0, y: 1 }
    :defined(ratio) => Pair { x: ratio.denominator.value(), y: ratio.numerator.value() }
  }
}

// Returns a vector that has this slope.
pub fn Slope.direction(self) -> Vector {
  claim result.exact() == @exact()

  match self {
    :undefined => Vector { x: Integer.from_int(0), y: Integer.from_int(1) }
    :defined(ratio) => Vector { x: ratio.denominator, y: ratio.numerator }
  }
}

// Returns the slope of a line at right angles to this one.
pub fn Slope.turned(self) -> Slope {
  claim has_slope(Pair { x: -@exact().y, y: @exact().x }, result)

  along = @direction()
  slope_of(Vector { x: along.y.neg(), y: along.x })
}

pub fn Slope.is_slope_of(self, along: Vector) -> Bool {
  claim if not along.exact().is_zero() { result == has_slope(along.exact(), self) }

  if self is :undefined { along.x.is_zero() } else { along.is_parallel_to(@direction()) }
}

pub Slope is Shown {
  fn text(self) -> Text {
    if self is :defined(ratio) { "{ratio}" } else { "undefined" }
  }
}

// A place that may lie between the lines of the graph paper.
pub data Position { x: Fraction, y: Fraction }

pub fn midpoint_of(from: Point, to: Point) -> Position {
  claim is_halfway(result, from.exact(), to.exact())

  Position { x: mean(from.x, to.x), y: mean(from.y, to.y) }
}

fn mean(first: Integer, second: Integer) -> Fraction {
  divide(first.add(second), Integer.from_int(2)) else panic("two isn't zero")
}

pub fn Position.is_midpoint_of(self, from: Point, to: Point) -> Bool {
  claim result == is_halfway(self, from.exact(), to.exact())

  @x.is_half_of(from.x.add(to.x)) and @y.is_half_of(from.y.add(to.y))
}

pub fn Position.equals(self, other: Position) -> Bool { @x.equals(other.x) and @y.equals(other.y) }

pub Position is Shown {
  fn text(self) -> Text { "({@x}, {@y})" }
}

expect "{slope_of(Point(1, 1).to(Point(-5, 5)))}" == "-2/3"
expect "{slope_of(Point(1, 1).to(Point(-5, 1)))}" == "0"
expect "{slope_of(Point(1, 1).to(Point(1, -5)))}" == "undefined"
expect "{midpoint_of(Point(-4, -4), Point(1, 0))}" == "(-3/2, -2)"
