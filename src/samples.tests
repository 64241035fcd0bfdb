// Figures for the other tests to use.
import ./figures { Figure, Segment }
import ./plane { Point }

type Coordinate = Int where -3 <= it <= 3

// On paper this small, special shapes, crossed outlines and points in a row are all common.
pub data Sketch { corners: [(Coordinate, Coordinate); 4], has_four: Bool }

pub fn Sketch.points(self) -> List<(Int, Int)> {
  @corners[..if @has_four { 4 } else { 3 }].map(((x, y)) => (Int(x), Int(y)))
}

// Returns none if a point is repeated.
pub fn figure_of(corners: [(Int, Int)]) -> Figure? {
  if Set.of(corners).size < corners.size { return none }
  Figure { letters: "ABCD"[..corners.size], points: corners.map(((x, y)) => Point(x, y)) }
}

pub fn segments_of(figure: Figure) -> List<Segment> {
  if figure.points.size == 3 { [:ab, :bc, :ac] } else { copy Segment.all }
}
