// The kinds of triangle and quadrilateral, and which are special cases of which.

// A shape with two parents is exactly what is both of them, as a square is a rectangle that's a
// rhombus. An irregular quadrilateral is one that's no other kind.
pub table Shape       | title: Str                  | parents: List<Shape> {
  triangle            | "triangle"                  | []
  scalene             | "scalene triangle"          | [:triangle]
  isosceles           | "isosceles triangle"        | [:triangle]
  acute               | "acute triangle"            | [:triangle]
  right               | "right triangle"            | [:triangle]
  obtuse              | "obtuse triangle"           | [:triangle]
  acute_scalene       | "acute scalene triangle"    | [:acute, :scalene]
  right_scalene       | "right scalene triangle"    | [:right, :scalene]
  obtuse_scalene      | "obtuse scalene triangle"   | [:obtuse, :scalene]
  acute_isosceles     | "acute isosceles triangle"  | [:acute, :isosceles]
  right_isosceles     | "right isosceles triangle"  | [:right, :isosceles]
  obtuse_isosceles    | "obtuse isosceles triangle" | [:obtuse, :isosceles]
  equilateral         | "equilateral triangle"      | [:acute_isosceles]
  quadrilateral       | "quadrilateral"             | []
  irregular           | "irregular quadrilateral"   | [:quadrilateral]
  kite                | "kite"                      | [:quadrilateral]
  trapezoid           | "trapezoid"                 | [:quadrilateral]
  isosceles_trapezoid | "isosceles trapezoid"       | [:trapezoid]
  right_trapezoid     | "right trapezoid"           | [:trapezoid]
  parallelogram       | "parallelogram"             | [:quadrilateral]
  rectangle           | "rectangle"                 | [:parallelogram]
  rhombus             | "rhombus"                   | [:parallelogram]
  square              | "square"                    | [:rectangle, :rhombus]
}

const lineages: List<List<Shape>> = Shape.all.map(shape => shape.lineage())

fn Shape.lineage(self) -> List<Shape> { [self] + @parents.flat_map(parent => parent.lineage()) }

// Whether this is `other` or a special case of it.
pub fn Shape.is_kind_of(self, other: Shape) -> Bool { lineages[Int(self)].has(other) }

pub fn Shape.with_article(self) -> Text {
  if @title[0] is 'a' | 'e' | 'i' | 'o' { "an {@title}" } else { "a {@title}" }
}

// Finds a shape by its title, whose words may be in any order. "Triangle" or "quadrilateral"
// may be left out.
pub fn named(name: Str) -> Shape? {
  spaced = name.lower_ascii().replace("-", " ").replace("trapezium", "trapezoid")
  words = Set.of(spaced.words().filter(word => word != "a" and word != "an" and word != "angled"))
  if words.is_empty() { return none }
  Shape.all.first_where(shape => {
    title = shape.title.words().list()
    words.all(word => title.has(word))
      and title.all(word => word is "triangle" | "quadrilateral" or words.has(word))
  })
}

expect Shape.all.all(shape => named(shape.with_article()) == shape)
expect named("isosceles right-angled") == :right_isosceles
expect named("irregular") == :irregular
expect named("right-trapezium") == :right_trapezoid
expect named("isosceles square") is none
expect Shape.square.is_kind_of(:parallelogram)
expect not Shape.parallelogram.is_kind_of(:trapezoid)
expect Shape.obtuse.with_article() == "an obtuse triangle"
