import ./read_points { read_figure }

fn stated_by(line: Str) -> List<Statement> {
  read_conclusion(line, read_figure("P(0,0) Q(5,0) R(3,3) S(0,2)"))
}

fn refusal(line: Str) -> Text {
  _ = stated_by(line) catch e { return e.why }
  "read"
}

test "the figure may be named from any corner, or not at all" {
  line = each("kite", "a kite", "it is a kite", "PQRS is a kite", "quadrilateral RQPS is a kite")
  expect stated_by(line) == [is_a(:kite)]
}

test "the noun may touch the letters, or come before the word it" {
  subject = each("quadrilateralPQRS", "quadrilateral it", "quadrilateralit")
  expect stated_by("{subject} is a kite") == [is_a(:kite)]
  expect refusal("the quadrilateralPQRS is a kite")
    == "the figure is PQRS, not the quadrilateralPQRS"
  expect refusal("quadrilateral PRQS is a kite") == "the figure is PQRS, not PRQS"
}

test "a conclusion may have several parts, and deny some" {
  expect stated_by("PQRS is a parallelogram, but not a rectangle and not a rhombus")
    == [is_a(:parallelogram), is_a(:rectangle).denied(), is_a(:rhombus).denied()]
  expect stated_by("PQRS is not a quadrilateral") == [is_a(:quadrilateral).denied()]
}

test "a shape after a denial isn't taken as asserted, unless a but comes between" {
  expect refusal(each("not a rhombus, kite", "PQRS is not a rhombus and a rectangle"))
    .starts_with("it isn't clear how far the \"not\" reaches")
  expect stated_by(each("not a rhombus but a kite", "not a rhombus, but a kite"))
    == [is_a(:rhombus).denied(), is_a(:kite)]
}

test "points in a row" {
  expect stated_by("P, Q and R are collinear") == [related(:parallel, :ab, :bc)]
  expect stated_by("points SPQ are not collinear") == [related(:parallel, :da, :ab).denied()]
  expect refusal(each("collinear", "P, Q and P are collinear", "PQX collinear"))
    .starts_with("name three of the points")
}

test "a conclusion that can't be read is explained" {
  expect refusal("PRQS is a kite") == "the figure is PQRS, not PRQS"
  expect refusal("PQR is a triangle") == "the figure is PQRS, not PQR"
  expect refusal("isosceles") == "PQRS has 4 points, so name a kind of quadrilateral"
  expect refusal("a diamond") == "\"a diamond\" isn't a shape or a claim that I know"
  expect refusal("") == "expected the name of a shape"
}
