// Points and vectors with whole-number coordinates of any size. Nothing here divides, so nothing
// is rounded, and a vertical line needs no special case.
import big { Integer }
import ./geometry { Pair, area, cross, crosses, dot, share_midpoint, sharpness }

pub data Point { x: Integer, y: Integer }
pub data Vector { x: Integer, y: Integer }

pub spec fn Point.exact(self) -> Pair { Pair { x: @x.value(), y: @y.value() } }

pub spec fn Vector.exact(self) -> Pair { Pair { x: @x.value(), y: @y.value() } }

pub fn Point.new(x: Int, y: Int) -> Point {
  Point { x: Integer.from_int(x), y: Integer.from_int(y) }
}

pub Point is Shown {
  fn text(self) -> Text { "({@x}, {@y})" }
}

pub fn Point.to(self, end: Point) -> Vector {
  claim result.exact() == @exact().to(end.exact())

  Vector { x: end.x.sub(@x), y: end.y.sub(@y) }
}

pub fn Point.moved_by(self, step: Vector) -> Point {
  claim @exact().to(result.exact()) == step.exact()

  Point { x: @x.add(step.x), y: @y.add(step.y) }
}

pub fn Vector.cross(self, other: Vector) -> Integer {
  claim result.value() == cross(@exact(), other.exact())

  @x.mul(other.y).sub(@y.mul(other.x))
}

pub fn Vector.dot(self, other: Vector) -> Integer {
  claim result.value() == dot(@exact(), other.exact())

  @x.mul(other.x).add(@y.mul(other.y))
}

pub fn Vector.squared_length(self) -> Integer { @dot(self) }

pub fn Vector.is_parallel_to(self, other: Vector) -> Bool {
  claim result == (cross(@exact(), other.exact()) == 0)

  @cross(other).is_zero()
}

pub fn Vector.is_perpendicular_to(self, other: Vector) -> Bool {
  claim result == (dot(@exact(), other.exact()) == 0)

  @dot(other).is_zero()
}

pub fn Vector.is_as_long_as(self, other: Vector) -> Bool {
  claim result == (dot(@exact(), @exact()) == dot(other.exact(), other.exact()))

  @squared_length().compare(other.squared_length()) == 0
}

pub fn Vector.is_shorter_than(self, other: Vector) -> Bool {
  claim result == (dot(@exact(), @exact()) < dot(other.exact(), other.exact()))

  @squared_length().compare(other.squared_length()) < 0
}

// Returns 1 if the path from a through b to c turns left, -1 if it turns right, and 0 if the three
// are in a row.
pub fn turn(a: Point, b: Point, c: Point) -> Int {
  claim result == area(a.exact(), b.exact(), c.exact()).sign()

  a.to(b).cross(b.to(c)).sign()
}

// Returns 1 if the angle at b is acute, 0 if it's right, and -1 if it's obtuse.
pub fn angle_sign(a: Point, b: Point, c: Point) -> Int {
  claim result == sharpness(a.exact(), b.exact(), c.exact()).sign()

  b.to(a).dot(b.to(c)).sign()
}

// Whether the segments ab and cd pass through each other. Touching at an end doesn't count.
pub fn segments_cross(a: Point, b: Point, c: Point, d: Point) -> Bool {
  claim result == crosses(a.exact(), b.exact(), c.exact(), d.exact())

  turn(a, b, c) * turn(a, b, d) < 0 and turn(c, d, a) * turn(c, d, b) < 0
}

// Whether the segments ab and cd have the same midpoint.
pub fn midpoints_match(a: Point, b: Point, c: Point, d: Point) -> Bool {
  claim result == share_midpoint(a.exact(), b.exact(), c.exact(), d.exact())

  a.x.add(b.x).compare(c.x.add(d.x)) == 0 and a.y.add(b.y).compare(c.y.add(d.y)) == 0
}

expect turn(Point(0, 0), Point(1, 0), Point(1, 1)) == 1
expect turn(Point(2, 0), Point(2, 9), Point(2, 4)) == 0
expect segments_cross(Point(0, 0), Point(2, 2), Point(0, 2), Point(2, 0))
expect not segments_cross(Point(0, 0), Point(2, 2), Point(1, 1), Point(2, 0))
