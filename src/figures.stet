// A figure is three or four named points, joined in the order that they were given.
import ./meaning { drawing_of, fact_holds }
import ./naming
import ./plane { Point, Vector }
import ./shapes { Shape }

// A place in the outline. The letters that a user sees are the figure's own.
pub type Vertex = a | b | c | d

pub table Segment | from: Vertex | to: Vertex {
  ab              | :a           | :b
  bc              | :b           | :c
  cd              | :c           | :d
  da              | :d           | :a
  ac              | :a           | :c
  bd              | :b           | :d
}

pub fn Segment.shares_an_end_with(self, other: Segment) -> Bool {
  [@from, @to].any(end => end == other.from or end == other.to)
}

// What a figure's points make, if they make anything.
pub table Family | shape: Shape   | vertices: List<Vertex> | sides: List<Segment> {
  triangles      | :triangle      | [:a, :b, :c]           | [:ab, :bc, :ac]
  quadrilaterals | :quadrilateral | [:a, :b, :c, :d]       | [:ab, :bc, :cd, :da]
}

pub fn Family.segments(self) -> List<Segment> {
  if self is :triangles { @sides } else { @sides + [:ac, :bd] }
}

pub data Figure { letters: Text, points: List<Point> }
  where 3 <= points.size <= 4,
    letters.size == points.size,
    every i in 0..points.size {
      every j in 0..i { points[i] != points[j] }
    }

pub fn Figure.family(self) -> Family {
  if @points.size == 3 { :triangles } else { :quadrilaterals }
}

pub fn Figure.point(self, vertex: Vertex) -> read Point {
  claim result.exact() == drawing_of(self).at(vertex)

  @points[Int(vertex)]
}

pub fn Figure.vector(self, segment: Segment) -> Vector {
  claim result.exact() == drawing_of(self).along(segment)
  claim not result.exact().is_zero()

  (from, to) = (@point(segment.from), @point(segment.to))
  proof from.x.equals_by_value(to.x)
  proof from.y.equals_by_value(to.y)
  from.to(to)
}

// Returns the most specific kind, or none if sides cross or three points are in a row.
pub fn Figure.kind(self) -> Shape? {
  claim if result is some(kind) { fact_holds(:shape(kind), drawing_of(self)) }
  claim every shape: Shape {
    fact_holds(:shape(shape), drawing_of(self)) == (result is some(kind) and kind.is_kind_of(shape))
  }

  match @family() {
    :triangles => naming.triangle_kind(@point(:a), @point(:b), @point(:c))
    :quadrilaterals => naming.quadrilateral_kind(@point(:a), @point(:b), @point(:c), @point(:d))
  }
}

pub fn Figure.letter(self, vertex: Vertex) -> Char { Char(@letters[Int(vertex)]) }

pub fn Figure.name_of(self, segment: Segment) -> Text {
  "{@letter(segment.from)}{@letter(segment.to)}"
}

pub Figure is Shown {
  fn text(self) -> Text {
    @family().vertices.map(vertex => "{@letter(vertex)}{@point(vertex)}").join(" ")
  }
}

pub fn Figure.vertex_named(self, letter: u8) -> Vertex? { Vertex.all[try @letters.find(letter)] }

// Returns none if the two ends are the same.
pub fn segment_between(one: Vertex, other: Vertex) -> Segment? {
  Segment.all.first_where(segment => {
    (segment.from, segment.to) == (one, other) or (segment.to, segment.from) == (one, other)
  })
}

// If two segments meet at just one end, returns their three ends, with that one in the middle.
pub fn corner_between(first: Segment, second: Segment) -> List<Vertex>? {
  if first == second { return none }
  for (start, middle) in [(first.from, first.to), (first.to, first.from)] {
    if second.from == middle { return [start, middle, second.to] }
    if second.to == middle { return [start, middle, second.from] }
  }

  none
}
