fn refusal(line: Str) -> Text {
  figure = read_figure(line) catch e { return e.why }
  "read as {figure}"
}

test "points may be written in any of the usual ways" {
  line = each(
    "A(0, 0) B(-4, 3) C(4, -8)",
    "A = (0,0), B = (−4,3), C = (4,-8)",
    "(0,0); (-4,3); (4,-8)",
    " 0,0 -4,3 4,-8 ",
  )
  expect "{read_figure(line)}" == "A(0, 0) B(-4, 3) C(4, -8)"
}

expect read_figure("P(0,0) Q(1,0) R(1,1) S(0,1)").letters == "PQRS"
expect read_figure("0,0 1,1 99999999999999999999999,99999999999999999999999").kind() is none

test "a mistake in the points is explained" {
  expect refusal("0,0 1,1") == "expected three or four points on one line, but found 2"
  expect refusal("0,0 1,1 2,0 3,5 4,4") == "expected three or four points, but there's more"
  expect refusal("0,0 1,1 2.5,0") == "coordinates must be whole numbers"
  expect refusal("0,0 1,1 2,1/2") == "coordinates must be whole numbers"
  expect refusal("0,0 1,1 -0,00") == "A and C are the same point"
  expect refusal("P(0,0) Q(1,1) P(2,0)") == "two points are named P"
  expect refusal("PQ(0,0) R(1,1) S(2,0)") == "a point's name is one capital letter, not PQ"
  expect refusal("A(0,0) B(1,1) C(2,0") == "expected a point such as A(3, -2)"
}

test "a figure reads back as it's printed" (a: (Int, Int), b: (Int, Int), c: (Int, Int)) {
  if a == b or b == c or a == c { return }
  figure = Figure { letters: "XYZ", points: [a, b, c].map(((x, y)) => Point(x, y)) }
  expect read_figure("{figure}") == figure
}
