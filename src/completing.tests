import ./read_points { read_figure }
import ./samples { each_small_figure, small }

// The figure, or why there's none.
fn outcome(points: Str, shape: Shape) -> Text {
  "{completed(read_figure(points), shape) catch e { return e.why }}"
}

test "every three points on small paper make just the shape that the school formulas say" {
  each_small_figure(4, corners => {
    [(ax, ay), (bx, by), (cx, cy)] =
      corners.points.map(point => (small(point.x), small(point.y))) else return

    ab = (bx - ax).pow(2) + (by - ay).pow(2)
    bc = (cx - bx).pow(2) + (cy - by).pow(2)
    ac = (cx - ax).pow(2) + (cy - ay).pow(2)
    is_row = (bx - ax) * (cy - ay) == (by - ay) * (cx - ax)
    kind: Shape = match (ab + bc == ac, ab == bc) {
      (true, true) => :square
      (true, false) => :rectangle
      (false, true) => :rhombus
      (false, false) => :parallelogram
    }

    for shape in Shape.all {
      if shape == kind and not is_row {
        expect "{completed(corners, shape)}" == "{corners} D({ax + cx - bx}, {ay + cy - by})"
      } else {
        expect completed(corners, shape) fails Refusal { .. }
      }
    }
  })
}

test "the fourth corner has the next free letter after the third's" {
  letters = each("PQRS", "CBAD", "ZAMN", "QRPS", "WXYZ", "XYZA", "AYZB", "BAZC", "AZYB", "ZBYA")
  points = "{letters[..1]}(0,0) {letters[1..2]}(5,1) {letters[2..3]}(7,4)"
  expect completed(read_figure(points), :parallelogram).letters == letters
}

test "the points may be of any size, and a corner may be a hair from flat or from right" {
  far = "1{"0".repeat(40)}"
  expect outcome("0,0 {far},0 {far},{far}", :square).ends_with(" D(0, {far})")
  expect outcome("0,0 {far},0 {far}0,1", :parallelogram).ends_with(" D(9{far[1..]}, 1)")
  expect outcome("0,0 {far},0 {far},1", :rectangle).ends_with(" D(0, 1)")
  expect outcome("0,1 {far},0 {far},{far}", :rectangle).starts_with("a rectangle needs")
}

test "points that won't do are told why" {
  (plain, right, equal, both) = ("0,0 5,1 7,4", "0,0 4,0 4,3", "0,0 3,4 8,4", "0,0 3,0 3,3")
  (points, shape, why): (Str, Shape, Str) = each(
    (plain, :rectangle, "a rectangle needs a right angle, but AB and BC aren't perpendicular"),
    (equal, :rectangle, "a rectangle needs a right angle, but AB and BC aren't perpendicular"),
    (equal, :square, "a square needs a right angle, but AB and BC aren't perpendicular"),
    (plain, :rhombus, "a rhombus needs equal sides, but AB and BC aren't equal"),
    (right, :rhombus, "a rhombus needs equal sides, but AB and BC aren't equal"),
    (right, :square, "a square needs equal sides, but AB and BC aren't equal"),
    (
      right,
      :parallelogram,
      "ABCD would be a rectangle, which is more special than a parallelogram",
    ),
    (equal, :parallelogram, "ABCD would be a rhombus, which is more special than a parallelogram"),
    (both, :rectangle, "ABCD would be a square, which is more special than a rectangle"),
    (both, :rhombus, "ABCD would be a square, which is more special than a rhombus"),
    ("0,0 1,1 2,2", :rhombus, "the three points are in a row"),
    (plain, :kite, "--from makes only a parallelogram, a rectangle, a rhombus or a square"),
  )
  expect outcome(points, shape) == why
}
