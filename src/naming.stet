// Finds the most specific kind of triangle or quadrilateral that some points make.
import ./geometry { quadrilateral_is, triangle_is }
import ./plane { Point, angle_sign, segments_cross, turn }
import ./proofs/euclid
import ./shapes { Shape }

// Returns none if the points are in a row.
pub fn triangle_kind(a: Point, b: Point, c: Point) -> Shape? {
  // The triangle is this kind and what this is a special case of, and it's nothing else.
  claim every shape: Shape {
    triangle_is(shape, a.exact(), b.exact(), c.exact())
      == (result is some(kind) and kind.is_kind_of(shape))
  }

  if turn(a, b, c) == 0 { return none }
  proof euclid.angles_of_triangle(a.exact(), b.exact(), c.exact())
  ab = a.to(b)
  bc = b.to(c)
  ca = c.to(a)
  if ab.is_as_long_as(bc) and bc.is_as_long_as(ca) { return :equilateral }

  is_isosceles = ab.is_as_long_as(bc) or bc.is_as_long_as(ca) or ca.is_as_long_as(ab)

  match min(angle_sign(c, a, b), min(angle_sign(a, b, c), angle_sign(b, c, a))) {
    -1 => if is_isosceles { :obtuse_isosceles } else { :obtuse_scalene }
    0 => if is_isosceles { :right_isosceles } else { :right_scalene }
    else => if is_isosceles { :acute_isosceles } else { :acute_scalene }
  }
}

// Joins the points in the order given. Returns none if three are in a row or two sides cross.
pub fn quadrilateral_kind(a: Point, b: Point, c: Point, d: Point) -> Shape? {
  claim every shape: Shape {
    quadrilateral_is(shape, a.exact(), b.exact(), c.exact(), d.exact())
      == (result is some(kind) and kind.is_kind_of(shape))
  }

  if turn(a, b, c) == 0 or turn(b, c, d) == 0 or turn(c, d, a) == 0 or turn(d, a, b) == 0 {
    return none
  }

  if segments_cross(a, b, c, d) or segments_cross(b, c, d, a) { return none }

  proof euclid.kinds_of_quadrilateral(a.exact(), b.exact(), c.exact(), d.exact())
  ab = a.to(b)
  bc = b.to(c)
  cd = c.to(d)
  da = d.to(a)

  // Beside parallel sides, right angles come in neighboring pairs, so one would be at b or d.
  has_right_angle = angle_sign(a, b, c) == 0 or angle_sign(c, d, a) == 0
  if ab.is_parallel_to(cd) and bc.is_parallel_to(da) {
    parallelogram_kind(has_right_angle, has_equal_sides: ab.is_as_long_as(bc))
  } else if ab.is_parallel_to(cd) {
    trapezoid_kind(has_right_angle, has_equal_legs: bc.is_as_long_as(da))
  } else if bc.is_parallel_to(da) {
    trapezoid_kind(has_right_angle, has_equal_legs: ab.is_as_long_as(cd))
  } else if ab.is_as_long_as(bc) and cd.is_as_long_as(da) {
    :kite
  } else if bc.is_as_long_as(cd) and da.is_as_long_as(ab) {
    :kite
  } else {
    :irregular
  }
}

table parallelogram_kind(has_right_angle: Bool, has_equal_sides: Bool) -> Shape {
  true  | true  => :square
  true  | false => :rectangle
  false | true  => :rhombus
  false | false => :parallelogram
}

// It can't have both, or it would be a rectangle.
table trapezoid_kind(has_right_angle: Bool, has_equal_legs: Bool) -> Shape {
  true  | _     => :right_trapezoid
  false | true  => :isosceles_trapezoid
  false | false => :trapezoid
}
