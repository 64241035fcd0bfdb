// The textbook's definitions, over whole numbers with no limit. None of this runs. It's what the
// program's claims measure the code against.
import ./shapes { Shape }

// A point or a vector.
pub spec data Pair { x: Int, y: Int }

pub spec fn Pair.to(self, end: Pair) -> Pair { Pair { x: end.x - @x, y: end.y - @y } }

pub spec fn Pair.is_zero(self) -> Bool { @x == 0 and @y == 0 }

pub spec fn cross(u: Pair, v: Pair) -> Int {
  opaque
  u.x * v.y - u.y * v.x
}

pub spec fn dot(u: Pair, v: Pair) -> Int {
  opaque
  u.x * v.x + u.y * v.y
}

pub spec fn squared_distance(a: Pair, b: Pair) -> Int { dot(a.to(b), a.to(b)) }

// Twice the area of abc. It's negative if that goes clockwise, and 0 if the points are in a row.
pub spec fn area(a: Pair, b: Pair, c: Pair) -> Int { cross(a.to(b), b.to(c)) }

// The angle at b is acute if this is positive, right if it's 0, and obtuse if it's negative.
pub spec fn sharpness(a: Pair, b: Pair, c: Pair) -> Int { dot(b.to(a), b.to(c)) }

// Whether √m + √n = √total. Squared, that says that 2√(mn) is what's left of the total.
pub spec fn roots_add_up(m: Int, n: Int, total: Int) -> Bool {
  opaque
  left = total - m - n
  left >= 0 and left * left == 4 * m * n
}

// Whether b lies on the segment ac.
pub spec fn lies_between(a: Pair, b: Pair, c: Pair) -> Bool {
  area(a, b, c) == 0 and sharpness(a, b, c) <= 0
}

// Whether the line ab has c on one side and d on the other.
pub spec fn separates(a: Pair, b: Pair, c: Pair, d: Pair) -> Bool {
  (area(a, b, c) < 0 and area(a, b, d) > 0) or (area(a, b, c) > 0 and area(a, b, d) < 0)
}

pub spec fn crosses(a: Pair, b: Pair, c: Pair, d: Pair) -> Bool {
  separates(a, b, c, d) and separates(c, d, a, b)
}

// Whether ab and cd have the same midpoint.
pub spec fn share_midpoint(a: Pair, b: Pair, c: Pair, d: Pair) -> Bool {
  a.x + b.x == c.x + d.x and a.y + b.y == c.y + d.y
}

pub spec fn triangle_is(shape: Shape, a: Pair, b: Pair, c: Pair) -> Bool {
  (ab, bc, ca) = (squared_distance(a, b), squared_distance(b, c), squared_distance(c, a))
  (at_a, at_b, at_c) = (sharpness(c, a, b), sharpness(a, b, c), sharpness(b, c, a))
  isosceles = ab == bc or bc == ca or ca == ab
  acute = at_a > 0 and at_b > 0 and at_c > 0
  right = at_a == 0 or at_b == 0 or at_c == 0
  obtuse = at_a < 0 or at_b < 0 or at_c < 0
  area(a, b, c) != 0 and match shape {
    :triangle => true
    :scalene => not isosceles
    :isosceles => isosceles
    :equilateral => ab == bc and bc == ca
    :acute => acute
    :right => right
    :obtuse => obtuse
    :acute_scalene => acute and not isosceles
    :right_scalene => right and not isosceles
    :obtuse_scalene => obtuse and not isosceles
    :acute_isosceles => acute and isosceles
    :right_isosceles => right and isosceles
    :obtuse_isosceles => obtuse and isosceles
    else => false
  }
}

// No three of the points are in a row, and no two sides cross.
pub spec fn is_quadrilateral(a: Pair, b: Pair, c: Pair, d: Pair) -> Bool {
  area(a, b, c) != 0
    and area(b, c, d) != 0
    and area(c, d, a) != 0
    and area(d, a, b) != 0
    and not crosses(a, b, c, d)
    and not crosses(b, c, d, a)
}

pub spec fn quadrilateral_is(shape: Shape, a: Pair, b: Pair, c: Pair, d: Pair) -> Bool {
  (ab, bc) = (squared_distance(a, b), squared_distance(b, c))
  (cd, da) = (squared_distance(c, d), squared_distance(d, a))
  (right_a, right_b) = (sharpness(d, a, b) == 0, sharpness(a, b, c) == 0)
  (right_c, right_d) = (sharpness(b, c, d) == 0, sharpness(c, d, a) == 0)
  ab_parallel_cd = cross(a.to(b), c.to(d)) == 0
  bc_parallel_da = cross(b.to(c), d.to(a)) == 0
  trapezoid = ab_parallel_cd != bc_parallel_da
  rectangle = right_a and right_b and right_c and right_d
  rhombus = ab == bc and bc == cd and cd == da
  kite = ((ab == bc and cd == da) or (bc == cd and da == ab)) and not rhombus
  is_quadrilateral(a, b, c, d) and match shape {
    :quadrilateral => true
    :irregular => not ab_parallel_cd and not bc_parallel_da and not kite
    :kite => kite
    :trapezoid => trapezoid
    :isosceles_trapezoid => trapezoid and if ab_parallel_cd { bc == da } else { ab == cd }
    :right_trapezoid => trapezoid and (right_a or right_b or right_c or right_d)
    :parallelogram => ab_parallel_cd and bc_parallel_da
    :rectangle => rectangle
    :rhombus => rhombus
    :square => rectangle and rhombus
    else => false
  }
}
