import big { Integer }
import ./arithmetic_lines { Link }
import ./checking { is_true }
import ./fractions { Fraction, Position, divide }
import ./read_chains { Comparison }
import ./read_points { read_figure }
import ./read_terms { Term }
import ./sample_work { as_marked }
import ./samples { Sketch, figure_of }
import ./sheets { Entry, read_sheet }
import ./statements { Order }

// PS is vertical and PQ is horizontal. The other sides' slopes are -3/2 and 1/3.
const trial_points = "P(0,0) Q(5,0) R(3,3) S(0,2)"

fn verdict(line: Str) -> Text {
  figure = read_figure(trial_points) catch _ { panic("these points are readable") }
  stated = read_step(scanning.normalized(line), figure).stated catch e { return e.why }
  if stated.all(statement => is_true(statement, figure)) { "true" } else { "false" }
}

test "true steps, in each form" {
  line = each(
    "slope QR = -3/2",
    "Slope of RQ is −1.5",
    "slope(QR) = 6/-4 = -3/2",
    "1/3 = slope RS",
    "slope PS is undefined",
    "slope PQ = 0",
    "slope PQ is not undefined",
    "slope PQ ≠ slope RS",
    "slope QR * slope RS != -1",
    "slope PQ * slope QR = 0",
    "PQ ⊥ PS",
    "PQ is perpendicular to SP",
    "PQ is not parallel to RS",
    "PQ || QP",
    "PR crosses QS",
    "PQ does not cross RS",
    "midpoint PR = (1.5, 3/2)",
    "midpoint of PR != midpoint of QS",
    "PQ² = 25",
    "PQ = 5",
    "PQ^2 != RS^2",
    "PQ^2 + PS^2 = QS^2 = 29",
    "PQ^2 + QR^2 = 38",
    "QS^2 > QR^2 + RS^2",
    "QR^2 + RS^2 < QS^2",
  )
  expect verdict(line) == "true"
}

test "false steps, including near misses" {
  line = each(
    "slope RS = 0.333333333333333333333333333333",
    "slope RS = 3",
    "slope QR = 3/2",
    "slope PS = 0",
    "slope PQ = undefined",
    "slope PQ * slope PS = -1",
    "slope PQ * slope PS != -1",
    "slope QR = -3/2 = 1.5",
    "PQ^2 = 5",
    "PQ^2 = 25 = QR^2",
    "midpoint PR = (1, 1)",
    "PQ^2 + QR^2 = 18",
    "QS^2 < QR^2 + RS^2",
    "PQ crosses QR",
  )
  expect verdict(line) == "false"
}

test "a step that can't be read is explained" {
  expect verdict("slope PA = 1") == "there's no point A"
  expect verdict("slope PP = 1") == "a segment joins two different points"
  expect verdict("slope pq = 0") == "expected a segment such as PQ"
  expect verdict("PQ^22 = 5") == "write lengths squared, as in PQ^2 = 25"
  expect verdict("QR^2 = 3.6") == "a squared length here is always a whole number"
  expect verdict("slope PS = 2/0").starts_with("nothing can be divided by 0")
  expect verdict("slope PQ").starts_with("expected one claim")
  expect verdict("slope QR = -1 1/2").starts_with("expected one claim")
  expect verdict("slope PQ =").starts_with("expected a slope")
  expect verdict("PQ || RS and QR || PS") == "write one claim on each line"
  expect verdict("slope PQ = 0 != slope RS").starts_with("only = can be chained")
  expect verdict("slope PQ = PQ^2").starts_with("those are different kinds")
  expect verdict("slope PQ < 1").starts_with("< and > compare")
  expect verdict("slope PQ * slope QR = undefined")
    == "a product of slopes is compared with a number"
  expect verdict("25 <= 25").starts_with("compare with a slope")
}

type Small = Int where -6 <= it <= 6

// The model uses plain Ints and the formulas from school, and goes from text to verdict.
test "written values are judged as the school formulas would" (
  sketch: Sketch,
  ends: (u8, u8),
  top: Small,
  bottom: Small,
) {
  points = sketch.points()
  figure = figure_of(points) else return
  (from, to) = (Int(ends.0) % points.size, Int(ends.1) % points.size)
  if from == to { return }
  name = "{Char(figure.letters[from])}{Char(figure.letters[to])}"
  ((x1, y1), (x2, y2)) = (points[from], points[to])
  (run, rise) = (x2 - x1, y2 - y1)

  expect is_ticked("slope {name} = undefined", figure) == (run == 0)
  if run != 0 { expect is_ticked("slope {name} = {rise}/{run}", figure) }
  if bottom != 0 {
    expect is_ticked("slope {name} = {top}/{bottom}", figure)
      == (run != 0 and rise * bottom == top * run)
  }

  expect is_ticked("{name}^2 = {run * run + rise * rise + top}", figure) == (top == 0)
  x = F64(x1 + x2) / 2.0
  expect is_ticked("midpoint {name} = ({x}, {y1 + y2 + top}/2)", figure) == (top == 0)
}

fn is_ticked(line: Str, figure: Figure) -> Bool {
  read_step(line, figure).stated.all(statement => is_true(statement, figure))
}

// The letters are out of order, so that a reader which went by the alphabet would be caught.
fn scrambled() -> Figure {
  read_figure("D(0,0) X(5,0) A(3,3) C(0,2)") catch _ { panic("these points are readable") }
}

const names: [Str; 6] = ["DX", "XA", "AC", "CD", "DA", "XC"]  // ab, bc, cd, da, ac and bd

data Name { segment: Segment, is_backward: Bool }

fn Name.text(self) -> Text {
  name = names[Int(@segment)]
  if @is_backward { "{name[1..]}{name[..1]}" } else { "{name}" }
}

type Style = Int where 0 <= it <= 5
type Hundredths = Int where -1200 <= it <= 1200

fn fraction(top: Int, bottom: Int) -> Fraction {
  divide(Integer.from_int(top), Integer.from_int(bottom)) else panic("it isn't over zero")
}

// Writes hundredths in one of the ways that a student might.
fn number_text(value: Hundredths, style: Style) -> Text {
  (whole_part, places) = (value.abs() / 100, (value.abs() % 100).zero_pad(2))
  match style {
    0 => "{if value < 0 { "-" } else { "" }}{whole_part}.{places}"
    1 => "{if value < 0 { "−" } else { "" }}{if whole_part == 0 { "" } else { "{whole_part}" }}.{places}0"
    2 => "{-value * 3}/-300"
    3 => "{value} / 100.0"
    else => if value % 100 == 0 { "{value / 100}" } else { "{value}/100" }
  }
}

// A term as it's written, with the term that's meant.
type Spelled = (Text, Term)

type Kind = slopes | lengths | midpoints | products

data Pick { first: Name, second: Name, x: Hundredths, y: Hundredths, style: Style, form: Style }

fn spelled(kind: Kind, pick: Pick) -> Spelled {
  (one, other) = (pick.first.text(), pick.second.text())
  (first, second) = (pick.first.segment, pick.second.segment)
  operand = ["{one}", "of {one}", "({one})"][pick.style % 3]
  power = if pick.style < 3 { "^2" } else { "²" }
  square = if pick.style % 2 == 0 { "{one}{power}" } else { "|{one}|{power}" }
  addend = if pick.form == 3 { "{other}{power}" } else { "|{other}|{power}" }
  match (kind, pick.form) {
    (:slopes, 0..=2) =>
      ("{if pick.style < 3 { "slope" } else { "Slope" }} {operand}", :measure(:slope, first))
    (:slopes, 3) => ("undefined", :undefined)
    (:slopes, _) => (number_text(pick.x, pick.style), :number(fraction(pick.x, 100)))
    (:lengths, 0..=2) => (square, :measure(:squared_length, first))
    (:lengths, 3..=4) => ("{square} + {addend}", :sum_of_squares(first, second))
    (:lengths, _) =>
      (number_text(pick.x / 100 * 100, pick.style), :number(fraction(pick.x / 100, 1)))
    (:midpoints, 0..=2) => ("midpoint {operand}", :measure(:midpoint, first))
    (:midpoints, _) => (
      "({number_text(pick.x, pick.style)}, {number_text(pick.y, pick.form)})",
      :position(Position { x: fraction(pick.x, 100), y: fraction(pick.y, 100) }),
    )
    (:products, 0..=2) => (
      "slope {operand} {if pick.style < 3 { "*" } else { "×" }} slope {other}",
      :product_of_slopes(first, second),
    )
    (:products, 3) => (number_text(pick.x, pick.style), :number(fraction(pick.x, 100)))
    (:products, _) => (number_text(-100, pick.style), :number(fraction(-1, 1)))
  }
}

table Sign    | symbol: Str | order: Order | is_so: Bool {
  equal       | "="         | :equal       | true
  verb        | "is"        | :equal       | true
  unequal     | "!="        | :equal       | false
  struck      | "≠"         | :equal       | false
  denied_verb | "is not"    | :equal       | false
  less        | "<"         | :less        | true
  at_least    | ">="        | :less        | false
  greater     | ">"         | :greater     | true
  at_most     | "<="        | :greater     | false
}

// Takes out every space but those between a letter and a word.
fn cramped(line: Str) -> Text {
  var text = ""
  for word in line.words() {
    follows_letter = text.bytes.last() is some(last) and last.is_letter()
    if follows_letter and (word[0] is 'a'..='z' or word == "Slope") { text.push(' ') }
    text.add(word)
  }

  text
}

// The line goes through a sheet, as a student's does. If nothing is `meant`, it must be unread.
fn expect_on_sheet(line: Str, meant: Entry?) {
  for written in read_sheet("{scrambled()}\n{line}\n{cramped(line)}\n1. So {line}.").work {
    if meant is some(entry) {
      expect as_marked(written.entry) == entry
    } else {
      expect written.entry is :unreadable(_)
    }
  }
}

// `link_terms` is proved, so this leaves only the spelling of the terms and signs to go wrong.
fn expect_read_as(parts: [Spelled], sign: Sign) {
  line = parts.map(((text, _)) => copy text).join(" {sign.symbol} ")
  comparison = Comparison { order: sign.order, is_so: sign.is_so }
  terms = parts.map(((_, term)) => copy term)
  numbers = terms.filter_map(term => if term is :number(number) { number } else { none })
  if numbers.size == terms.size and sign is not :at_least | :at_most {
    links = List.filled_by(numbers.size - 1, at => {
      Link { left: numbers[at], order: sign.order, right: numbers[at + 1], is_so: sign.is_so }
    })

    return expect_on_sheet(line, :arithmetic(links))
  }

  stated = link_terms(terms, comparison) catch _ { return expect_on_sheet(line, none) }
  presumed = presumed_by(terms[subject_of(terms)], terms)
  expect_on_sheet(line, :step(Step { stated, presumed }))
}

test "terms and signs are read as they were meant, however they're spelled" (picks: [Pick; 3]) {
  for kind in Kind.all {
    parts = picks.map(pick => spelled(kind, pick))
    for sign in Sign.all { expect_read_as(parts[..2], sign) }
    expect_read_as(parts, :equal)
  }
}

test "each way to relate two segments is read as it was meant" {
  wordings: List<(Str, Relation, Bool)> = [
    ("||", :parallel, true),
    ("∥", :parallel, true),
    ("is parallel to", :parallel, true),
    ("is not parallel to", :parallel, false),
    ("not ||", :parallel, false),
    ("⊥", :perpendicular, true),
    ("is perpendicular to", :perpendicular, true),
    ("is not perpendicular to", :perpendicular, false),
    ("crosses", :crossing, true),
    ("does not cross", :crossing, false),
  ]
  for first in Segment.all {
    for second in Segment.all {
      (one, other) =
        (Name { segment: first, is_backward: false }, Name { segment: second, is_backward: true })
      for (words, relation, is_so) in wordings {
        meant = related(relation, first, second).only_if(is_so)
        expect_on_sheet("{one.text()} {words} {other.text()}", :step(Step { stated: [meant] }))
      }
    }
  }
}
