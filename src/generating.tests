import ./checking { is_true }
import ./drafts { paper_edge }
import ./marking { mark }
import ./sheets { read_sheet }

fn made(shape: Shape, seed: u64) -> Figure { figure_for(shape, seed) else panic("it can be drawn") }

test "an exercise fits the paper and has the shape, and its answer earns full marks" (
  shape: Shape,
  seed: u64,
) {
  text = sheet_for(shape, seed, with_answer: true) else {
    expect shape == :equilateral
    return
  }

  sheet = read_sheet(text)
  figure = sheet.exercise.figure
  expect is_true(is_a(shape), figure)
  expect mark(sheet).grade == :full
  for point in figure.points {
    expect [point.x, point.y].all(
      coordinate => coordinate.abs().to_int() is some(n) and n <= paper_edge
    )
  }
}

test "a plain parallelogram has unequal sides and unequal diagonals" (seed: u64) {
  figure = made(:parallelogram, seed)
  expect not figure.vector(:ab).is_as_long_as(figure.vector(:bc))
  expect not figure.vector(:ac).is_as_long_as(figure.vector(:bd))
}

test "a class of thirty gets thirty different exercises, and a seed repeats one" {
  shape = each(Shape.all.filter(shape => shape != :equilateral))
  expect Set.of(List.filled_by(30, seed => "{made(shape, u64(seed))}")).size == 30
  expect made(shape, 7) == made(shape, 7)
}
