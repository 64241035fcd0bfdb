import big { Integer }

fn kind_of(corners: [(Int, Int)]) -> Shape? {
  match corners.map(((x, y)) => Point(x, y)) {
    [a, b, c] => triangle_kind(a, b, c)
    [a, b, c, d] => quadrilateral_kind(a, b, c, d)
    else => panic("a figure has three or four corners")
  }
}

// The name doesn't depend on where the outline starts, or on which way it goes round.
fn expect_kind(corners: [(Int, Int)], kind: Shape?) {
  for start in 0..corners.size {
    turned = copy corners[start..] + corners[..start]
    expect kind_of(turned) == kind
    expect kind_of(turned.reversed()) == kind
  }
}

test "each kind of triangle" {
  expect_kind([(0, 0), (4, 0), (1, 3)], :acute_scalene)
  expect_kind([(0, 0), (4, 0), (0, 3)], :right_scalene)
  expect_kind([(0, 0), (4, 0), (-1, 2)], :obtuse_scalene)
  expect_kind([(0, 0), (4, 0), (2, 5)], :acute_isosceles)
  expect_kind([(0, 0), (2, 1), (-1, 2)], :right_isosceles)
  expect_kind([(0, 0), (6, 0), (3, 1)], :obtuse_isosceles)
}

test "each kind of quadrilateral" {
  expect_kind([(0, 0), (2, 1), (1, 3), (-1, 2)], :square)
  expect_kind([(0, 0), (5, 0), (5, 2), (0, 2)], :rectangle)
  expect_kind([(0, 0), (4, 3), (4, 8), (0, 5)], :rhombus)
  expect_kind([(0, 0), (4, 0), (5, 2), (1, 2)], :parallelogram)
  expect_kind([(0, 0), (6, 0), (4, 2), (2, 2)], :isosceles_trapezoid)
  expect_kind([(0, 0), (6, 0), (4, 2), (0, 2)], :right_trapezoid)
  expect_kind([(0, 0), (7, 0), (4, 2), (1, 2)], :trapezoid)
  expect_kind([(0, 0), (2, 1), (0, 5), (-2, 1)], :kite)
  expect_kind([(0, 2), (2, 1), (0, 5), (-2, 1)], :kite)
  expect_kind([(0, 0), (5, 1), (4, 4), (1, 2)], :irregular)
  expect_kind([(0, 0), (6, 0), (2, 1), (1, 5)], :irregular)
}

test "points in a row and crossed outlines have no kind" {
  expect_kind([(1, 1), (3, 2), (7, 4)], none)
  expect_kind([(2, 0), (2, 9), (2, 4)], none)
  expect_kind([(0, 0), (2, 0), (4, 0), (1, 3)], none)
  expect_kind([(0, 0), (4, 0), (2, 0), (1, 3)], none)
  expect_kind([(0, 0), (4, 0), (0, 3), (4, 3)], none)
}

test "a near miss is a miss, however large the figure" {
  far = Integer.from_int(10).pow(40)
  zero = Integer.from_int(0)
  a = Point(0, 0)
  b = Point { x: far, y: zero }
  d = Point { x: zero, y: far }
  expect quadrilateral_kind(a, b, Point { x: far, y: far }, d) == :square
  expect quadrilateral_kind(a, b, Point { x: far, y: far.add_int(1) }, d) == :right_trapezoid
  expect triangle_kind(a, Point(1, 1), Point { x: far, y: far.add_int(1) }) == :obtuse_scalene
}
