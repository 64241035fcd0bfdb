// Makes fresh exercises.
import random
import ./completing { completed }
import ./drafts { draft }
import ./figures { Figure }
import ./meaning { drawing_of, fact_holds }
import ./proof_text { answer_text }
import ./read_points { read_figure }
import ./shapes { Shape }
import ./sheets { Exercise, can_be_set }
import ./statements { Statement, is_a }
import ./wording { worded }

// The most specific kinds that an exercise on a shape may have: those with no other special
// feature.
table plain_kinds(shape: Shape) -> List<Shape> {
  :triangle or :scalene => [:acute_scalene, :obtuse_scalene]
  :isosceles            => [:acute_isosceles, :obtuse_isosceles]
  :acute                => [:acute_scalene]
  :right                => [:right_scalene]
  :obtuse               => [:obtuse_scalene]
  :quadrilateral        => [:irregular]
  else                  => [shape]
}

// The shapes that take equal, parallel or perpendicular sides.
spec fn is_special(shape: Shape) -> Bool {
  shape is :isosceles | :equilateral | :right | :kite
    or shape.is_kind_of(:trapezoid)
    or shape.is_kind_of(:parallelogram)
}

// Returns none for an equilateral triangle, which no whole-number points make.
pub fn figure_for(shape: Shape, seed: u64) -> Figure? {
  claim (result is none) == (shape is :equilateral)
  claim if result is some(figure) {
    fact_holds(:shape(shape), drawing_of(figure)) and every other: Shape {
      if is_special(other) and not shape.is_kind_of(other) {
        not fact_holds(:shape(other), drawing_of(figure))
      }
    }
  }

  claim if result is some(figure) { fact_holds(:shape(to_show(shape)), drawing_of(figure)) }
  claim if shape is :parallelogram and result is some(figure) {
    not fact_holds(:shape(:rectangle), drawing_of(figure))
      and not fact_holds(:shape(:rhombus), drawing_of(figure))
  }

  if shape is :equilateral { return none }
  var rng = random.new(seed)
  loop {
    points = draft(shape, edit rng) else continue
    figure = Figure { letters: "ABCD"[..points.size], points }
    if figure.kind() is some(kind) and plain_kinds(shape).has(kind) { return figure }
  }
}

// It's given that a figure is a triangle or a quadrilateral, so those can't be what's to be shown.
table to_show(shape: Shape) -> Shape {
  :triangle      => :scalene
  :quadrilateral => :irregular
  else           => shape
}

pub fn sheet_for(shape: Shape, seed: u64, with_answer: Bool) -> Text? {
  figure = try figure_for(shape, seed)
  laid_out("{shape.title} --seed {seed}", figure, is_a(to_show(shape)), with_answer)
}

// The points are the figure's first three corners.
pub fn sheet_from(shape: Shape, points: Str, with_answer: Bool) -> Text {
  corners = read_figure(points, may_have_four: false)
  figure = completed(corners, shape)
  laid_out("{shape.title} --from \"{corners}\"", figure, is_a(shape), with_answer)
}

// Returns a sheet for a student to fill in, or one that's been filled in with the model proof.
fn laid_out(arguments: Str, figure: Figure, task: Statement, with_answer: Bool) -> Text {
  proved require can_be_set([task], figure)

  work = if with_answer {
    answer_text(Exercise(figure, [task]))
  } else {
    "# Write one step on each line below, and end with your conclusion.\n"
  }

  "# Made by: graphproof new {arguments}\n{figure}\nShow that {worded(task, figure)}.\n\n{work}"
}
