import ./checking { is_true }
import ./drafts { paper_edge }
import ./marking { mark }
import ./sheets { read_sheet }

fn made(shape: Shape, seed: u64) -> Figure { figure_for(shape, seed) else panic("it can be drawn") }

test "an exercise fits the paper and has the shape, and its answer earns full marks" (
  shape: Shape,
  seed: u64,
) {
  text = sheet_for(shape, seed, with_answer: true) else {
    expect shape == :equilateral
    return
  }

  sheet = read_sheet(text)
  figure = sheet.exercise.figure
  expect is_true(is_a(shape), figure)
  expect mark(sheet).grade == :full
  for point in figure.points {
    expect [point.x, point.y].all(
      coordinate => coordinate.abs().to_int() is some(n) and n <= paper_edge
    )
  }
}

test "a plain parallelogram has unequal sides and unequal diagonals" (seed: u64) {
  figure = made(:parallelogram, seed)
  expect not figure.vector(:ab).is_as_long_as(figure.vector(:bc))
  expect not figure.vector(:ac).is_as_long_as(figure.vector(:bd))
}

test "a class of thirty gets thirty different exercises, and a seed repeats one" {
  shape = each(Shape.all.filter(shape => shape != :equilateral))
  expect Set.of(List.filled_by(30, seed => "{made(shape, u64(seed))}")).size == 30
  expect made(shape, 7) == made(shape, 7)
}

type Letter = u8 where 'A' <= it <= 'Z'

test "three points are on the sheet as they were given, and its answer earns full marks" (
  letters: [Letter; 3],
  start: (i32, i32),
  step: (i32, i32),
) {
  (x, y, run, rise) = (Int(start.0), Int(start.1), Int(step.0), Int(step.1))
  if Set.of(letters).size < 3 or (run, rise) == (0, 0) { return }

  // Each side is so many steps along, and so many across.
  (shape, along, across): (Shape, Int, Int) =
    each((:parallelogram, -2, 1), (:rectangle, 0, -2), (:rhombus, 3, 4), (:square, 0, 5))
  (bx, by) = (x + 5 * run, y + 5 * rise)
  (cx, cy) = (bx + along * run - across * rise, by + along * rise + across * run)
  (a, b, c) = (Char(letters[0]), Char(letters[1]), Char(letters[2]))
  points = "{a}({x}, {y}) {b}({bx}, {by}) {c}({cx}, {cy})"

  text = sheet_from(shape, points, with_answer: true)
  expect text.lines()[0] == "# Made by: graphproof new {shape.title} --from \"{points}\""
  expect text.lines()[1].starts_with("{points} ")
  expect text.lines()[1].ends_with("({x + cx - bx}, {y + cy - by})")
  sheet = read_sheet(text)
  expect sheet.exercise.asked == [is_a(shape)]
  expect mark(sheet).grade == :full
}

// A teacher may have kept only the seed, so these must never change.
test "a seed makes the figure that it always has" {
  (shape, seed, points): (Shape, u64, Str) = each(
    (:triangle, 0, "A(7, 10) B(-2, 5) C(5, 6)"),
    (:scalene, 1, "A(9, -1) B(10, 6) C(3, -2)"),
    (:isosceles, 2, "A(9, -4) B(5, -1) C(1, -4)"),
    (:acute, 3, "A(5, 7) B(-2, 4) C(6, -1)"),
    (:right, 4, "A(0, 6) B(-6, 6) C(0, -1)"),
    (:obtuse, 5, "A(-4, -4) B(-1, 2) C(-4, 0)"),
    (:acute_scalene, 6, "A(8, 1) B(0, -1) C(7, -5)"),
    (:right_scalene, 7, "A(10, -5) B(4, -8) C(10, -8)"),
    (:obtuse_scalene, 8, "A(-1, 4) B(-10, 2) C(-7, 0)"),
    (:acute_isosceles, 9, "A(8, 3) B(1, 7) C(5, 0)"),
    (:right_isosceles, 10, "A(-7, -1) B(-6, -10) C(-2, -5)"),
    (:obtuse_isosceles, 11, "A(5, -2) B(-5, 8) C(-2, 1)"),
    (:quadrilateral, 13, "A(-8, 5) B(-8, -2) C(-3, -10) D(0, -3)"),
    (:irregular, 14, "A(6, 7) B(2, 3) C(1, -5) D(4, -6)"),
    (:kite, 15, "A(2, 5) B(0, 0) C(2, -5) D(6, 0)"),
    (:trapezoid, 16, "A(-5, 2) B(2, -4) C(6, 0) D(1, 8)"),
    (:isosceles_trapezoid, 17, "A(1, 2) B(-2, -1) C(4, -8) D(8, -4)"),
    (:right_trapezoid, 18, "A(-5, 8) B(-9, 8) C(-1, 0) D(1, 2)"),
    (:parallelogram, 19, "A(4, -6) B(0, -4) C(-7, -6) D(-3, -8)"),
    (:rectangle, 20, "A(0, 9) B(-5, 4) C(-1, 0) D(4, 5)"),
    (:rhombus, 21, "A(-1, 1) B(4, 6) C(-3, 7) D(-8, 2)"),
    (:square, 22, "A(-2, 2) B(-8, -3) C(-3, -9) D(3, -4)"),
  )
  expect "{made(shape, seed)}" == points
}
