// Looks for sound arguments that the textbook doesn't accept, and so would lose marks.
//
// An argument counts as sound if none of many figures is a counterexample. They needn't be on
// graph paper, since no student is expected to argue that whole numbers rule one out. So if a test
// here fails, either a theorem is missing or a counterexample is.
import ./figures { Family, Segment }
import ./read_points { read_figure }
import ./reasoning { Textbook }
import ./shapes { Shape }
import ./statements { Order, Statement, is_a, perpendicular, same_length, sum }
import ./wording { all_worded }

data Spot { x: F64, y: F64 }

fn is_zero(value: F64) -> Bool { value.abs() < 1e-9 }

fn along(segment: Segment, corners: [Spot]) -> Spot {
  (from, to) = (corners[Int(segment.from)], corners[Int(segment.to)])
  Spot { x: to.x - from.x, y: to.y - from.y }
}

fn dot(first: Segment, second: Segment, corners: [Spot]) -> F64 {
  (u, v) = (along(first, corners), along(second, corners))
  u.x * v.x + u.y * v.y
}

fn squared(segment: Segment, corners: [Spot]) -> F64 { dot(segment, segment, corners) }

fn order_of(gap: F64) -> Order {
  if is_zero(gap) { :equal } else if gap < 0.0 { :less } else { :greater }
}

fn is_so_of(statement: Statement, corners: [Spot]) -> Bool {
  statement.is_so == match statement.fact {
    :related(:perpendicular, first, second) => is_zero(dot(first, second, corners))
    :related(:same_length, first, second) =>
      is_zero(squared(first, corners) - squared(second, corners))
    :sum(first, second, order, third) => order_of(
      squared(first, corners) + squared(second, corners) - squared(third, corners)
    ) == order
    :shape(shape) => triangle_kind(corners).is_kind_of(shape)
    else => panic("the search has no such step")
  }
}

fn triangle_kind(corners: [Spot]) -> Shape {
  [short, middle, long] = Family.triangles.sides
      .map(side => squared(side, corners))
      .sorted_by(n => n)
    else panic("a triangle has three sides")
  if is_zero(long - short) { return :equilateral }
  is_isosceles = is_zero(middle - short) or is_zero(long - middle)
  match order_of(short + middle - long) {
    :less => if is_isosceles { :obtuse_isosceles } else { :obtuse_scalene }
    :equal => if is_isosceles { :right_isosceles } else { :right_scalene }
    :greater => if is_isosceles { :acute_isosceles } else { :acute_scalene }
  }
}

// The triangles whose squared sides are whole numbers up to a limit, for one such base. Each is
// given by its apex, above a base that runs to the right from the origin.
fn apexes(base: Int, limit: Int) -> List<Spot> {
  var found = List<Spot>()
  for left in 1..=limit {
    for right in 1..=limit {
      lean = left + base - right
      if lean * lean >= 4 * left * base { continue }
      x = F64(lean) / (2.0 * F64(base).sqrt())
      found.push(Spot { x, y: (F64(left) - x * x).sqrt() })
    }
  }

  found
}

const origin = Spot { x: 0.0, y: 0.0 }

fn triangles() -> List<List<Spot>> {
  var found = List<List<Spot>>()
  for base in 1..=8 {
    for apex in apexes(base, 8) {
      found.push([origin, Spot { x: F64(base).sqrt(), y: 0.0 }, apex])
    }
  }

  found
}

// A figure is kept as the set of statements that are true of it, so that those alike count once.
data Search { family: Family, steps: List<Statement>, cases: List<Set<Statement>> }

fn Search.new(family: Family, facts: [Statement], figures: [List<Spot>]) -> Search {
  asked = copy facts + shapes_of(family)
  answers = Set.of(figures.map(corners => asked.map(statement => is_so_of(statement, corners))))
  cases = answers.keys()
    .map(answer => Set.of(List.filled_by(asked.size, at => asked[at].only_if(answer[at]))))
  Search { family, steps: with_denials(facts), cases }
}

fn shapes_of(family: Family) -> List<Statement> {
  Shape.all.filter(shape => shape.is_kind_of(family.shape)).map(shape => is_a(shape))
}

fn with_denials(stated: [Statement]) -> List<Statement> {
  stated.flat_map(statement => [statement, statement.denied()])
}

fn Search.is_sound(self, steps: [Statement], goal: Statement) -> Bool {
  @cases.all(case => case.has(goal) or not steps.all(step => case.has(step)))
}

// Visits each sound argument that adds at most `room` later steps to `taken`, with none to spare.
// `fitting` is the cases that bear out the steps so far, and `goals` what those leave open.
fn Search.extend(
  self,
  taken: [Statement],
  next: Size,
  room: Int,
  fitting: [Size],
  goals: [Statement],
  edit found: List<(List<Statement>, Statement)>,
) {
  if room == 0 or goals.is_empty() { return }
  for at in next..@steps.size {
    steps = copy taken + [@steps[at]]
    left = fitting.filter(case => @cases[case].has(@steps[at]))

    // No student can truly say that a triangle on graph paper is equilateral.
    if left.size == fitting.size or left.all(case => @cases[case].has(is_a(:equilateral))) {
      continue
    }

    var open = List<Statement>()
    for goal in goals {
      bearers = left.count(case => @cases[case].has(goal))
      if 0 < bearers < left.size { open.push(goal) }
      if bearers == left.size
          and not taken.any(spared => @is_sound(steps.filter(step => step != spared), goal)) {
        found.push((steps, goal))
      }
    }

    @extend(steps, at + 1, room - 1, left, open, edit found)
  }
}

// Expects every sound argument of at most this many steps to be accepted, and returns their number.
fn Search.expect_accepted(self, longest: Int, goals: [Statement]) -> Int {
  figure = read_figure(if @family is :triangles { "0,0 1,0 0,1" } else { "0,0 1,0 1,1 0,1" })
  textbook = Textbook(@family)
  outline = is_a(@family.shape)
  var found = List<(List<Statement>, Statement)>(), refused = List<Text>()
  open = goals.filter(goal => goal.fact != outline.fact)
  @extend([], 0, longest, List.filled_by(@cases.size, at => at), open, edit found)
  for (steps, goal) in found {
    if not textbook.deduce([outline] + steps).has(goal) {
      refused.push("{all_worded(steps, figure)}, so {all_worded([goal], figure)}")
    }
  }

  expect refused == []
  found.size
}

test "every sound argument that compares a triangle's sides is accepted" {
  set_time_limit(120s)
  var facts = List<Statement>()
  for (first, second, third) in [
    (Segment.ab, Segment.bc, Segment.ac),
    (:bc, :ac, :ab),
    (:ac, :ab, :bc),
  ] {
    facts += [same_length(first, second), perpendicular(first, second)]
    facts += Order.all.map(order => sum(first, second, order, third))
  }

  search = Search(:triangles, facts, triangles())

  // The count shows that the search itself hasn't gone blind.
  expect search.expect_accepted(facts.size, with_denials(shapes_of(:triangles))) == 479
}
