// Figures and shapes for the other tests to use.
import big { Integer }
import ./figures { Family, Figure }
import ./plane { Point }
import ./shapes { Shape }

pub fn shapes_of(family: Family) -> List<Shape> {
  Shape.all.filter(shape => shape.is_kind_of(family.shape))
}

// Lets a test's own model work on a sample with plain Ints.
pub fn small(value: Integer) -> Int { value.to_int() else panic("a sample is small") }

type Coordinate = Int where -3 <= it <= 3

// On paper this small, special shapes, crossed outlines and points in a row are all common.
pub data Sketch { corners: [(Coordinate, Coordinate); 4], has_four: Bool }

pub fn Sketch.points(self) -> List<(Int, Int)> {
  @corners[..if @has_four { 4 } else { 3 }].map(((x, y)) => (Int(x), Int(y)))
}

// Returns none if a point is repeated.
pub fn figure_of(corners: [(Int, Int)]) -> Figure? {
  if Set.of(corners).size < corners.size { return none }
  Figure { letters: "ABCD"[..corners.size], points: corners.map(((x, y)) => Point(x, y)) }
}

// Visits every figure whose points are on a square of paper with this many lines each way, and that
// touches its left and bottom edges. Any other is one of those, moved over.
pub fn each_small_figure(lines: Size, visit: fn(Figure)) {
  var grid = List<(Int, Int)>()
  for at in 0..lines * lines { grid.push((at / lines, at % lines)) }
  for a in grid {
    for b in grid {
      for c in grid {
        visit_if_new([a, b, c], visit)
        for d in grid { visit_if_new([a, b, c, d], visit) }
      }
    }
  }
}

fn visit_if_new(corners: [(Int, Int)], visit: fn(Figure)) {
  touches_edges = corners.any(((x, _)) => x == 0) and corners.any(((_, y)) => y == 0)
  if touches_edges and figure_of(corners) is some(figure) { visit(figure) }
}

// One figure of each kind, and of each way to be no figure.
pub const assorted: List<Text> = [
  "0,0 4,0 1,3", "0,0 4,0 0,3", "0,0 4,0 -1,2", "0,0 4,0 2,5", "0,0 2,1 -1,2", "0,0 6,0 3,1",
  "2,0 2,9 2,4", "1,1 3,2 7,4", "0,0 2,1 1,3 -1,2", "0,0 5,0 5,2 0,2", "0,0 4,3 4,8 0,5",
  "0,0 4,0 5,2 1,2", "0,0 6,0 4,2 2,2", "0,0 6,0 4,2 0,2", "0,0 7,0 4,2 1,2", "0,0 2,1 0,5 -2,1",
  "0,2 2,1 0,5 -2,1", "0,0 5,1 4,4 1,2", "0,0 6,0 2,1 1,5", "0,0 4,0 0,3 4,3", "0,0 4,3 4,0 0,3",
  "0,0 2,0 4,0 1,3", "0,0 4,0 1,3 2,0", "0,0 1,1 3,3 2,2",
]
