// Looks for sound arguments that the textbook doesn't accept, and for unsound ones that it does.
//
// An argument counts as sound if none of many figures is a counterexample. They needn't be on
// graph paper, since no student is expected to argue that whole numbers rule one out. So if a test
// here fails, either a theorem is missing or a counterexample is.
import big { Integer }
import ./figures { Family, Segment }
import ./read_points { read_figure }
import ./read_steps { read_step }
import ./reasoning { Textbook }
import ./samples { shapes_of, small }
import ./shapes { Shape }
import ./statements {
  Order, Relation, Statement, is_a, parallel, perpendicular, related, same_length,
  sum_against_square,
}
import ./wording { all_worded }

data Spot { x: F64, y: F64 }

fn is_zero(value: F64) -> Bool { value.abs() < 1e-9 }

fn along(segment: Segment, corners: [Spot]) -> Spot {
  (from, to) = (corners[Int(segment.from)], corners[Int(segment.to)])
  Spot { x: to.x - from.x, y: to.y - from.y }
}

fn dot(first: Segment, second: Segment, corners: [Spot]) -> F64 {
  (u, v) = (along(first, corners), along(second, corners))
  u.x * v.x + u.y * v.y
}

fn cross(first: Segment, second: Segment, corners: [Spot]) -> F64 {
  (u, v) = (along(first, corners), along(second, corners))
  u.x * v.y - u.y * v.x
}

// Returns how many corners of a quadrilateral turn left, or none if one doesn't turn. It's 0 or 4
// if the outline is convex, and 2 if it's crossed.
fn left_turns(corners: [Spot]) -> Int? {
  sides = Family.quadrilaterals.sides
  turns = List.filled_by(4, at => cross(sides[at], sides[(at + 1) % 4], corners))
  if turns.any(turn => is_zero(turn)) { none } else { turns.count(turn => turn > 0.0) }
}

fn squared(segment: Segment, corners: [Spot]) -> F64 { dot(segment, segment, corners) }

fn order_of(gap: F64) -> Order {
  if is_zero(gap) { :equal } else if gap < 0.0 { :less } else { :greater }
}

fn have_one_middle(first: Segment, second: Segment, corners: [Spot]) -> Bool {
  (p, q) = (corners[Int(first.from)], corners[Int(first.to)])
  (r, s) = (corners[Int(second.from)], corners[Int(second.to)])
  is_zero(p.x + q.x - r.x - s.x) and is_zero(p.y + q.y - r.y - s.y)
}

// Whether the line through one segment has an end of the other on each side.
fn parts_ends(line: Segment, other: Segment, corners: [Spot]) -> Bool {
  (start, u) = (corners[Int(line.from)], along(line, corners))
  sides = [other.from, other.to].map(end => {
    spot = corners[Int(end)]
    order_of(u.x * (spot.y - start.y) - u.y * (spot.x - start.x))
  })

  sides.has(:less) and sides.has(:greater)
}

fn is_figure(corners: [Spot]) -> Bool {
  if corners.size == 3 { return not is_zero(cross(:ab, :bc, corners)) }
  left_turns(corners) is some(turns) and turns != 2
}

fn float(value: Integer) -> F64 { F64(small(value)) }

fn is_so_of(statement: Statement, corners: [Spot]) -> Bool {
  statement.is_so == match statement.fact {
    :related(:perpendicular, first, second) => is_zero(dot(first, second, corners))
    :related(:same_length, first, second) =>
      is_zero(squared(first, corners) - squared(second, corners))
    :shorter(first, second) => order_of(squared(first, corners) - squared(second, corners)) == :less
    :sum_against_square(first, second, order, third) => order_of(
      squared(first, corners) + squared(second, corners) - squared(third, corners)
    ) == order
    :sum_of_lengths(first, second, third) => is_zero(
      squared(first, corners).sqrt()
        + squared(second, corners).sqrt()
        - squared(third, corners).sqrt()
    )
    :related(:parallel, first, second) => is_zero(cross(first, second, corners))
    :related(:same_midpoint, first, second) => have_one_middle(first, second, corners)
    :related(:crossing, first, second) =>
      parts_ends(first, second, corners) and parts_ends(second, first, corners)
    :squared_length(segment, value) => is_zero(squared(segment, corners) - float(value))
    :sum_of_squares(first, second, value) =>
      is_zero(squared(first, corners) + squared(second, corners) - float(value))
    :slope(segment, slope) => {
      (u, v) = (along(segment, corners), slope.direction())
      is_zero(u.x * float(v.y) - u.y * float(v.x))
    }
    :shape(_) if not is_figure(corners) => false
    :shape(shape) if corners.size == 3 => triangle_kind(corners).is_kind_of(shape)
    :shape(shape) => quadrilateral_kind(corners).is_kind_of(shape)
    else => panic("the search has no such step")
  }
}

fn triangle_kind(corners: [Spot]) -> Shape {
  [short, middle, long] = Family.triangles.sides
      .map(side => squared(side, corners))
      .sorted_by(n => n)
    else panic("a triangle has three sides")
  if is_zero(long - short) { return :equilateral }
  is_isosceles = is_zero(middle - short) or is_zero(long - middle)
  match order_of(short + middle - long) {
    :less => if is_isosceles { :obtuse_isosceles } else { :obtuse_scalene }
    :equal => if is_isosceles { :right_isosceles } else { :right_scalene }
    :greater => if is_isosceles { :acute_isosceles } else { :acute_scalene }
  }
}

fn quadrilateral_kind(corners: [Spot]) -> Shape {
  (ab, bc) = (squared(:ab, corners), squared(:bc, corners))
  (cd, da) = (squared(:cd, corners), squared(:da, corners))
  has_equal_diagonals = is_zero(squared(:ac, corners) - squared(:bd, corners))
  has_right_angle = is_zero(dot(:ab, :bc, corners)) or is_zero(dot(:cd, :da, corners))
  match (is_zero(cross(:ab, :cd, corners)), is_zero(cross(:bc, :da, corners))) {
    (true, true) if is_zero(ab - bc) => if has_right_angle { :square } else { :rhombus }
    (true, true) => if has_right_angle { :rectangle } else { :parallelogram }
    (false, false) if is_zero(ab - bc) and is_zero(cd - da) => :kite
    (false, false) if is_zero(bc - cd) and is_zero(da - ab) => :kite
    (false, false) => :irregular
    _ if has_right_angle => :right_trapezoid
    _ if has_equal_diagonals => :isosceles_trapezoid
    else => :trapezoid
  }
}

// The triangles whose squared sides are whole numbers up to a limit, for one such base. Each is
// given by its apex, above a base that runs to the right from the origin.
fn apexes(base: Int, limit: Int) -> List<Spot> {
  var found = List<Spot>()
  for left in 1..=limit {
    for right in 1..=limit {
      lean = left + base - right
      if lean * lean >= 4 * left * base { continue }
      x = F64(lean) / (2.0 * F64(base).sqrt())
      found.push(Spot { x, y: (F64(left) - x * x).sqrt() })
    }
  }

  found
}

const origin = Spot { x: 0.0, y: 0.0 }

fn triangles() -> List<List<Spot>> {
  var found = List<List<Spot>>()
  for base in 1..=8 {
    for apex in apexes(base, 8) {
      found.push([origin, Spot { x: F64(base).sqrt(), y: 0.0 }, apex])
    }
  }

  found
}

// Two small triangles on one base, or any four points on small paper, joined up in every order.
fn quadrilaterals() -> List<List<Spot>> {
  var found = List<List<Spot>>()
  for base in 1..=4 {
    end = Spot { x: F64(base).sqrt(), y: 0.0 }
    tops = apexes(base, 4)
    for one in tops {
      for other in tops + tops.map(top => Spot { x: top.x, y: -top.y }) {
        found.append(outlines_through(origin, end, one, other))
      }
    }
  }

  // The first point is the leftmost, and may as well be on the left edge.
  paper = List.filled_by(25, at => Spot { x: F64(at / 5), y: F64(at % 5) })
  for a in 0..3 {
    for b in a + 1..25 {
      for c in b + 1..25 {
        for d in c + 1..25 {
          found.append(outlines_through(paper[a], paper[b], paper[c], paper[d]))
        }
      }
    }
  }

  found
}

fn outlines_through(a: Spot, b: Spot, c: Spot, d: Spot) -> List<List<Spot>> {
  var found = List<List<Spot>>()
  for outline in [[a, b, c, d], [a, c, b, d], [a, b, d, c]] {
    if not is_figure(outline) { continue }
    for start in 0..4 {
      turned = copy outline[start..] + outline[..start]
      found += [turned, turned.reversed()]
    }
  }

  found
}

// Different points on tiny paper, which needn't make a figure.
fn any_points(family: Family) -> List<List<Spot>> {
  paper = List.filled_by(16, at => Spot { x: F64(at / 4), y: F64(at % 4) })
  var found: List<List<Spot>> = [[]]
  for _ in family.vertices {
    found = found.flat_map(
      placed => paper.filter(spot => not placed.has(spot)).map(spot => copy placed + [spot])
    )
  }

  found
}

fn all_samples(family: Family) -> List<List<Spot>> {
  figures = if family is :triangles { triangles() } else { quadrilaterals() }
  figures + any_points(family)
}

// A figure is kept as the set of statements that are true of it, so that those alike count once.
data Search { family: Family, steps: List<Statement>, cases: List<Set<Statement>> }

fn Search.new(family: Family, facts: [Statement], figures: [List<Spot>]) -> Search {
  asked = copy facts + shape_statements(family)
  answers = Set.of(figures.map(corners => asked.map(statement => is_so_of(statement, corners))))
  cases = answers.keys()
    .map(answer => Set.of(List.filled_by(asked.size, at => asked[at].only_if(answer[at]))))
  Search { family, steps: with_denials(facts), cases }
}

fn shape_statements(family: Family) -> List<Statement> {
  shapes_of(family).map(shape => is_a(shape))
}

fn with_denials(stated: [Statement]) -> List<Statement> {
  stated.flat_map(statement => [statement, statement.denied()])
}

fn Search.is_sound(self, steps: [Statement], goal: Statement) -> Bool {
  @cases.all(case => case.has(goal) or not steps.all(step => case.has(step)))
}

// Visits each sound argument that adds at most `room` later steps to `taken`, with none to spare.
// `fitting` is the cases that bear out the steps so far, and `goals` what those leave open.
fn Search.extend(
  self,
  taken: [Statement],
  next: Size,
  room: Int,
  fitting: [Size],
  goals: [Statement],
  edit found: List<(List<Statement>, Statement)>,
) {
  if room == 0 or goals.is_empty() { return }
  for at in next..@steps.size {
    steps = copy taken + [@steps[at]]
    left = fitting.filter(case => @cases[case].has(@steps[at]))

    // No student can truly say that a triangle on graph paper is equilateral.
    if left.size == fitting.size or left.all(case => @cases[case].has(is_a(:equilateral))) {
      continue
    }

    var open = List<Statement>()
    for goal in goals {
      bearers = left.count(case => @cases[case].has(goal))
      if 0 < bearers < left.size { open.push(goal) }
      if bearers == left.size
          and not taken.any(spared => @is_sound(steps.filter(step => step != spared), goal)) {
        found.push((steps, goal))
      }
    }

    @extend(steps, at + 1, room - 1, left, open, edit found)
  }
}

// Expects every sound argument of at most this many steps to be accepted, and returns their number.
fn Search.expect_accepted(self, longest: Int, goals: [Statement]) -> Int {
  figure = read_figure(if @family is :triangles { "0,0 1,0 0,1" } else { "0,0 1,0 1,1 0,1" })
  textbook = Textbook(@family)
  outline = is_a(@family.shape)
  var found = List<(List<Statement>, Statement)>(), refused = List<Text>()
  open = goals.filter(goal => 0 < @cases.count(case => case.has(goal)) < @cases.size)
  @extend([], 0, longest, List.filled_by(@cases.size, at => at), open, edit found)
  for (steps, goal) in found {
    // The outline isn't given to a student whose points make none.
    is_given = @is_sound(steps, outline)
    premises = if is_given { [outline] + steps } else { copy steps }
    if not textbook.deduce(premises).has(goal) {
      refused.push("{all_worded(steps, figure)}, so {all_worded([goal], figure)}")
    }
  }

  expect refused == []
  found.size
}

test "every sound argument that compares a triangle's sides is accepted" {
  set_time_limit(120s)
  var facts = List<Statement>()
  for (first, second, third) in [
    (Segment.ab, Segment.bc, Segment.ac),
    (:bc, :ac, :ab),
    (:ac, :ab, :bc),
  ] {
    facts += [same_length(first, second), perpendicular(first, second)]
    facts += Order.all.map(order => sum_against_square(first, second, order, third))
  }

  search = Search(:triangles, facts, triangles())

  // The count shows that the search itself hasn't gone blind.
  expect search.expect_accepted(facts.size, with_denials(shape_statements(:triangles))) == 479
}

// The comparisons that the usual theorems about quadrilaterals start from.
fn usual_comparisons() -> List<Statement> {
  var facts: List<Statement> = [parallel(:ab, :cd), parallel(:bc, :da)]
  sides = Family.quadrilaterals.sides
  for at, side in sides {
    facts.push(perpendicular(side, sides[(at + 1) % 4]))
    facts += sides[at + 1..].map(other => same_length(side, other))
  }

  facts + [perpendicular(:ac, :bd), same_length(:ac, :bd), related(:same_midpoint, :ac, :bd)]
}

test "every sound argument of three usual steps for a kind of quadrilateral is accepted" {
  set_time_limit(120s)
  search = Search(:quadrilaterals, usual_comparisons(), quadrilaterals())
  expect search.expect_accepted(3, shape_statements(:quadrilaterals)) == 621
}

test "every sound argument of two steps for or against a kind is accepted, concave ones too" {
  set_time_limit(120s)
  facts = usual_comparisons() + [related(:crossing, :ac, :bd)]
  search = Search(:quadrilaterals, facts, quadrilaterals())
  expect search.expect_accepted(2, with_denials(shape_statements(:quadrilaterals))) == 267
}

// Every way to compare two different segments.
fn all_comparisons(family: Family) -> List<Statement> {
  var facts = List<Statement>()
  segments = family.segments()
  for at, first in segments {
    for second in segments[at + 1..] {
      facts += Relation.all.map(relation => related(relation, first, second))
    }
  }

  facts
}

test "every one step that shows that the points make no figure is accepted" {
  set_time_limit(120s)
  (family, count) = each((Family.triangles, 3), (Family.quadrilaterals, 17))
  search = Search(family, all_comparisons(family), any_points(family))
  expect search.expect_accepted(1, [is_a(family.shape).denied()]) == count
}

// Marking asks whether the conclusions lead to the task, as it asks whether the steps do.
test "conclusions lead to all that they imply" {
  set_time_limit(120s)
  (family, count) = each((Family.triangles, 814), (Family.quadrilaterals, 1400))
  rows = all_comparisons(family).filter(
    row => row.fact is :related(:parallel, first, second) and first.shares_an_end_with(second)
  )
  conclusions = shape_statements(family) + rows
  search = Search(family, conclusions, all_samples(family))
  expect search.expect_accepted(5, with_denials(conclusions)) == count
}

// That each of these terms has each of these values.
fn values_of(terms: [Str], values: [Str]) -> List<Statement> {
  figure = read_figure("0,0 1,0 0,1")
  terms.flat_map(term => values.flat_map(value => read_step("{term} = {value}", figure).stated))
}

// Searches the arguments from these steps for or against a right angle at B.
fn expect_angle_settled(steps: [Statement], figures: [List<Spot>]) -> Int {
  right = perpendicular(:ab, :bc)
  search = Search(:triangles, copy steps + [right], figures)
  Search { ..search, steps }.expect_accepted(3, with_denials([right]))
}

test "every sound argument about a right angle from slopes, given or denied, is accepted" {
  slopes = values_of(["slope AB", "slope BC"], ["undefined", "0", "1", "-1", "2", "-1/2"])
  expect expect_angle_settled(with_denials(slopes), any_points(:triangles)) == 46
}

// The legs' values aren't denied, since only a subtraction could make use of that.
test "every sound argument about a right angle from squared lengths and their total is accepted" {
  legs = values_of(["AB^2", "BC^2"], ["2", "3"])
  sums = values_of(["AC^2", "AB^2 + BC^2"], ["4", "5", "6"])
  expect expect_angle_settled(legs + with_denials(sums), triangles()) == 31
}

// The theorems are only proved of whole-number points. One such as "no triangle is equilateral"
// could be proved of those, and would give full marks for no reasons.
test "every theorem holds off the graph paper too" {
  set_time_limit(120s)
  family = each(Family.all)
  rules = Textbook(family).rules
  facts = Set.of(rules.flat_map(rule => (copy rule.given + [rule.then]).map(used => used.fact)))
  search = Search(family, facts.keys().map(fact => Statement { fact }), all_samples(family))
  expect rules
      .filter(rule => not search.is_sound(rule.given, rule.then))
      .map(rule => copy rule.reason)
    == []
}
