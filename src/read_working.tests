import ./sample_work { MarkedLine, entry_for, marked, marking_of, rhombus }
import ./sheets { Entry }

// A piece of working as it's written, with its value by the school rules for fractions. The bottom
// is 0 if anything in it is divided by 0. The higher the rank, the more tightly it holds together.
data Piece { text: Text, top: Int, bottom: Int, rank: Int, has_square: Bool = false }

fn Piece.at_rank(self, rank: Int) -> Text {
  if @rank < rank { "({@text})" } else { @text }
}

type Halves = Int where 0 <= it <= 9
type Join = plus | minus | times | over | left_alone

data Draw { halves: Halves, join: Join, is_squared: Bool, is_negated: Bool, is_bracketed: Bool }

// Makes a tree of the draws, with only the brackets that it needs or that were drawn.
fn piece_of(draws: [Draw]) -> Piece {
  middle = draws.size / 2
  draw = draws[middle]
  var made = if draws.size == 1 {
    Piece { text: "{F64(draw.halves) / 2.0}", top: draw.halves, bottom: 2, rank: 5 }
  } else {
    joined(piece_of(draws[..middle]), draw.join, piece_of(draws[middle + 1..]))
  }

  if draw.is_squared and not made.has_square {
    (top, bottom) = (made.top * made.top, made.bottom * made.bottom)
    made = Piece { text: "{made.at_rank(5)}^2", top, bottom, rank: 4, has_square: true }
  }

  if draw.is_negated {
    made = Piece { ..made, text: "-{made.at_rank(3)}", top: -made.top, rank: 3 }
  }

  if draw.is_bracketed { Piece { ..made, text: "({made.text})", rank: 5 } } else { made }
}

fn joined(left: Piece, join: Join, right: Piece) -> Piece {
  (a, b, c, d) = (left.top, left.bottom, right.top, right.bottom)
  (sign, rank, top, bottom) = match join {
    :plus => (" + ", 1, a * d + c * b, b * d)
    :minus => (" - ", 1, a * d - c * b, b * d)
    :times => ("*", 2, a * c, b * d)
    :over => ("/", 2, a * d, if d == 0 { 0 } else { b * c })
    :left_alone => return left
  }

  text = "{left.at_rank(rank)}{sign}{right.at_rank(rank + 1)}"
  Piece { text, top, bottom, rank, has_square: left.has_square or right.has_square }
}

// Each place where a step has a number.
const places: List<Text> = [
  "slope AB = _",
  "_ = slope AB = slope CD",
  "slope AB is not _",
  "slope AC * slope BD = _",
  "AB^2 = _ = 25",
  "AB^2 != _",
  "AB^2 + BC^2 = _",
  "AB^2 + BC^2 = _ = AC^2",
  "AB^2 + BC^2 < _",
  "midpoint AC = (_, 4)",
  "(2, _) != midpoint AC",
  "_ = 25",
]

test "working is read as the number that it comes to, wherever it stands" (draws: [Draw; 15]) {
  for size in [1, 3, 7, 15] {
    made = piece_of(draws[..size])
    for place in places {
      expect entry_for(place.replace("_", made.text))
        == entry_for(place.replace("_", "{made.top}/{made.bottom}"))
    }
  }
}

test "a chain of working is ticked exactly when every link is true" (
  links: [([Draw; 7], Bool); 3],
) {
  var line = "slope AB"
  for (draws, is_off) in links {
    made = piece_of(draws)
    difference = if made.bottom == 0 { "0" } else { "{made.text} - {made.top}/{made.bottom}" }
    line.add(" = {difference} + 3/4")
    if is_off { line.add(" + 0.{"0".repeat(40)}1") }
  }

  verdicts = marking_of("{rhombus}; {line}").verdicts
  if links.any(((_, is_off)) => is_off) {
    expect verdicts is [:untrue(_)]
  } else {
    expect verdicts is [:right]
  }
}

fn Piece.in_lowest_terms(self) -> Text {
  common = @top.gcd(@bottom) * @bottom.sign()
  if @bottom == common { "{@top / common}" } else { "{@top / common}/{@bottom / common}" }
}

// The gap is the sign of the first number minus the second.
table Sign | symbol: Str | true_gaps: List<Int> {
  equal    | "="         | [0]
  verb     | "is"        | [0]
  unequal  | "!="        | [-1, 1]
  denied   | "isn't"     | [-1, 1]
  less     | "<"         | [-1]
  greater  | ">"         | [1]
}

fn expect_calculated(numbers: [Piece], sign: Sign) {
  var expected = MarkedLine { label: "right", remark: "" }
  for at in reverse 1..numbers.size {
    (left, right) = (numbers[at - 1], numbers[at])
    gap = (left.top * right.bottom - right.top * left.bottom).sign()
      * (left.bottom * right.bottom).sign()
    if sign.true_gaps.has(gap) { continue }
    remark = "The numbers come to {left.in_lowest_terms()} and {right.in_lowest_terms()}."
    expected = MarkedLine { label: "WRONG", remark }
  }

  line = numbers.map(number => copy number.text).join(" {sign.symbol} ")
  expect (line, marked(line)) == (line, expected)
}

test "a line of numbers is judged by plain arithmetic, and told its first false link" (
  draws: ([Draw; 3], [Draw; 3]),
  sign: Sign,
) {
  (one, other) = (piece_of(draws.0), piece_of(draws.1))
  if one.bottom == 0 or other.bottom == 0 {
    expect entry_for("{one.text} {sign.symbol} {other.text}") is :unreadable(_)
    return
  }

  same = Piece { ..one, text: one.in_lowest_terms() }
  expect_calculated([one, other], sign)
  expect_calculated([one, same], sign)
  expect_calculated([same, one, other, same], :equal)
}

test "any other line of numbers is unread" {
  line = each(
    "25",
    "20 + 5",
    "= 25",
    "20 + 5 =",
    "1 <= 2",
    "2 ≥ 1",
    "1 < 2 < 3",
    "1/5 * 3/2 = 3/10 != -1",
    "5 = √25",
    "√4 < 3",
    "5 ≅ 5",
    "1/3 ≈ 0.33",
    "5/0 = 5/0",
    "undefined = undefined",
    "5 != undefined",
    "(2, 4) = (2, 4)",
    "20 + 5 = 25 units",
  )
  expect entry_for(line) is :unreadable(_)
}

fn slope_as(working: Str) -> Entry { entry_for("slope AB = {working}") }

test "working goes in the usual order" {
  (working, number) = each(
    ("-3^2", "-9"),
    ("(-3)^2", "9"),
    ("3/4^2", "3/16"),
    ("8 - 3 - 2", "3"),
    ("8/4/2", "1"),
    ("6/-2*3", "-9"),
    ("1 + 2 × 3²", "19"),
    ("2 − −3", "5"),
    ("0.1 + 0.2", "0.3"),
  )
  expect slope_as(working) is :step(_)
  expect slope_as(working) == slope_as(number)
}

test "nothing is guessed about working that's incomplete or uses other signs" {
  working = each(
    "2(3)",
    "(2)(3)",
    "(2)3",
    "2 x 3",
    "2^3",
    "2^22",
    "2^2.5",
    "2^",
    "2 +",
    "* 2",
    "2 ** 2",
    "()",
    "(1 + 2",
    "1 + 2)",
    "((1, 2))",
    "2 * (1, 2)",
    "2 * slope CD",
    "1 + undefined",
  )
  expect slope_as(working) is :unreadable(_)
}

const involved: Entry = :unreadable("that working is too involved to check")

test "a square inside a square is too involved" {
  expect slope_as(each("(2^2)^2", "2^2^2", "2²²", "(1 + 3 * (-(2^2)))^2")) == involved
  expect slope_as("(2^2 + 1) * (1 + 1)^2") == slope_as("20")
}

test "one piece of working may have 100 signs and brackets, and no more" {
  most = each(
    "1{" + 1".repeat(100)}",
    "1{" * 2/2".repeat(50)}",
    "{"-".repeat(100)}1",
    "{"(".repeat(50)}1{")".repeat(50)}",
    "1{" - 1^2".repeat(50)}",
  )
  expect slope_as("{most} = {most}") is :step(_)
  expect entry_for("midpoint AC = ({most}, {most})") is :step(_)
  expect slope_as("-{most}") == involved
  expect entry_for("midpoint AC = ({most} + 0, 4)") == involved
}

test "an amount over 0 stands for undefined in a slope's chain that says so" {
  amount = each("5/0", "-5/0.0", "(8 - 3)/(4 - 4)", "(5/0)", "2 * 3/0", "1/2/0^2")
  line = each(
    "slope BC = _ = undefined",
    "slope BC is undefined = _",
    "_ = undefined = slope BC = slope DA",
    "slope AB = _ = undefined",
    "slope BC = _ = 0 = undefined",
  )
  expect entry_for(line.replace("_", amount)) is :step(_)
  expect entry_for(line.replace("_", amount)) == entry_for(line.replace("_", "undefined"))
}

test "any other division by 0 is unread" {
  line = each(
    "slope BC = (8 - 3)/(4 - 4)",
    "slope BC = 5/0 = 1/0",
    "slope AB != 5/0",
    "slope BC = 5/0 = infinity",
    "slope BC = 5/0, so undefined",
    "5/0 = undefined",
    "slope BC = 0/0 = undefined",
    "slope BC = (1 - 1)/0 = undefined",
    "slope BC = 1 + 5/0 = undefined",
    "slope BC = 5/0 * 2 = undefined",
    "slope BC = 5/0/0 = undefined",
    "slope BC = -(5/0) = undefined",
    "slope BC = (5/0)^2 = undefined",
    "slope BC = 1/(1/0) = undefined",
    "AB^2 = 5/0 = undefined",
    "slope AB * slope BC = 5/0 = undefined",
    "midpoint AC = (2, 4/0) = undefined",
  )
  expect entry_for(line)
    == :unreadable("nothing can be divided by 0: a vertical slope is written \"undefined\"")
}

const negative: Entry = :unreadable("a negative number has no square root")

test "a root that's bracketed and squared is read as its square, wherever it stands" (
  draws: [Draw; 7],
) {
  for size in [1, 3, 7] {
    made = piece_of(draws[..size].map(draw => Draw { ..draw, is_squared: false }))
    is_negative = made.top.sign() * made.bottom.sign() < 0
    for place in places {
      plain = entry_for(place.replace("_", "{9 * made.top}/{4 * made.bottom}"))
      expect entry_for(place.replace("_", "(1.5√({made.text}))^2"))
        == if is_negative { negative } else { plain }
    }
  }
}

test "the root of working is read as the root of what it comes to" (draws: [Draw; 7]) {
  made = piece_of(draws)
  expect entry_for("AB = sqrt({made.text})") == entry_for("AB = √({made.top}/{made.bottom})")
}

test "a negative has no root" {
  expect entry_for("AB = {each("√-4", "√(3 - 4)", "0 * sqrt(1/-4)", "(√−0.5)^2 + 1")}") == negative
}

test "any other use of a root is unread" {
  line = each(
    "AB = √16 + 9",
    "AB = 1 + √16",
    "AB = √100/2",
    "AB = -√25",
    "AB = -1√25",
    "AC = √5 * 4",
    "AC = √5(4)",
    "AC = √16√5",
    "AC = 2 * 2√5",
    "AC = 8/2√5",
    "AC = (4)√5",
    "AC = 2^2 * sqrt(5)",
    "AB = (√25)",
    "AB = √5^2",
    "AB = sqrt(5)^2",
    "AB = (-√5)^2",
    "AB = (√4 + 1)^2",
    "AB = (1 + √4)^2",
    "AB = ((√5))^2",
    "AB = (√5)^3",
    "AB = √√625",
    "AB = √(√625)",
    "AB = √(20 + √25)",
    "AC = BD√4",
    "AC = BD * √4",
    "AC = √4 BD",
    "AB^2 = √625",
    "AB^2 + √4 = 27",
    "AB + BC = √25 + √25 = AC",
    "slope AC = √4",
    "slope AC * √4 = 4",
    "midpoint AC = (√4, 4)",
    "midpoint AC = (2, √16)",
    "√25 = 5",
  )
  expect entry_for(line)
    == :unreadable("a root must stand alone as a length, or be bracketed and squared")
}

test "a root counts as one sign, and its square as a square" {
  most =
    each("√(_{" + 1".repeat(97)})", "2 * sqrt(_{" + 1".repeat(96)})", "_{" + (2√5)^2".repeat(20)}")
  expect entry_for("AB = {most} = {most}".replace("_", "1")) is :step(_)
  expect entry_for("AB = {most}".replace("_", "-1")) == involved
  expect slope_as(each("(√(3^2 + 4^2))^2", "((√5)^2 + 1)^2", "(√5)^2^2")) == involved
}
