// Reads a conclusion or a task, such as "ABCD is a parallelogram but not a rectangle".
import ./figures { Family, Figure, segment_between }
import ./refusals { Refusal }
import ./shapes { Shape }
import ./statements { Statement, can_be_asked, is_a, related }

// The line must already be normalized, with any "therefore" or "show" taken off.
pub fn read_conclusion(line: Str, figure: Figure) -> List<Statement> {
  claim if succeeds {
    every statement in result { can_be_asked(statement.fact, figure.family()) }
  }

  if line.strip_suffix("collinear") is some(points) { return [read_collinear(points, figure)] }

  // A repeated "is" ends the reach of a "not", as "but" does.
  sentence = line.words().list().join(" ").replace(" but is ", " but ").replace(" and is ", " but ")
  var kinds: Str = sentence
  if sentence.cut_text(" is ") is (subject, some(rest)) {
    check_subject(subject, figure)
    kinds = rest
  }

  var stated = List<Statement>()
  for clause in kinds.split_text(" but ") { stated.append(read_kinds(clause, figure)) }

  if stated.is_empty() { fail Refusal("expected the name of a shape") }
  stated
}

// In "not an acute, isosceles triangle", nobody can tell whether it's said to be isosceles.
fn read_kinds(clause: Str, figure: Figure) -> List<Statement> {
  claim if succeeds {
    every statement in result { can_be_asked(statement.fact, figure.family()) }
  }

  var stated = List<Statement>()
  for part in clause.replace(" and ", ",").split(',') {
    if part.is_blank() { continue }
    if denied_names(part.trim()) is some(names) {
      for name in names { stated.push(read_kind(name, figure).denied()) }
      continue
    }

    statement = read_kind(part.trim(), figure)
    if statement.is_so and stated.last() is some(previous) and not previous.is_so {
      fail Refusal("it isn't clear how far the \"not\" reaches, so repeat it or write \"but\"")
    }

    stated.push(statement)
  }

  stated
}

// Returns the names in "not a kite or a square" or "neither a kite nor a square". A second "not"
// would end the reach of the first, since "not a kite or not a square" denies only one of them.
fn denied_names(part: Str) -> List<Str>? {
  for (start, link) in [("not ", " or "), ("neither ", " nor ")] {
    if part.strip_prefix(start) is some(names)
        and names.contains(link)
        and not names.contains("not ") {
      return names.split_text(link).list()
    }
  }

  none
}

fn read_kind(part: Str, figure: Figure) -> Statement {
  claim if succeeds { can_be_asked(result.fact, figure.family()) }

  name = part.trim_prefix("not ").trim()
  shape = shapes.named(name) else fail Refusal("\"{name}\" isn't a shape or a claim that I know")
  family = figure.family().shape
  if not shape.is_kind_of(family) {
    fail Refusal(
      "{figure.letters} has {figure.points.size} points, so name a kind of {family.title}"
    )
  }

  Statement { ..is_a(shape), is_so: not part.starts_with("not ") }
}

// A subject is one of these by itself.
table whole_subjects(family: Family) -> [Str] {
  :triangles      => ["it", "the figure", "the triangle", "triangle it", "triangleit"]
  :quadrilaterals => ["it", "the figure", "the quadrilateral", "quadrilateral it", "quadrilateralit"]
}

// Or it's one of these, perhaps a space, and then the figure's letters.
table before_letters(family: Family) -> [Str] {
  :triangles      => ["", "triangle", "the triangle ", "△"]
  :quadrilaterals => ["", "quadrilateral", "the quadrilateral "]
}

fn check_subject(subject: Str, figure: Figure) {
  family = figure.family()
  if whole_subjects(family).has(subject) { return }
  for start in before_letters(family) {
    if subject.strip_prefix(start) is some(letters) and goes_round(letters.trim(), figure) {
      return
    }
  }

  // A noun that's right isn't repeated as part of the mistake.
  mistake = subject.trim_prefix(family.shape.title).trim()
  fail Refusal("the figure is {figure.letters}, not {mistake}")
}

// Another order of the same letters may be another outline, about which nothing is known.
fn goes_round(letters: Str, figure: Figure) -> Bool {
  twice = figure.letters.repeat(2).bytes
  letters.size == figure.letters.size
    and (twice.contains(letters) or twice.reversed().contains(letters))
}

// Reads the start of "A, B and C are collinear".
fn read_collinear(points: Str, figure: Figure) -> Statement {
  claim if succeeds { can_be_asked(result.fact, figure.family()) }

  words = points.replace(",", " ")
    .words()
    .filter(word => word != "and" and word != "are" and word != "points")
  letters = words.join("")
  is_denied = letters.ends_with("not")
  if letters.trim_suffix("not").bytes is [one, middle, other]
      and figure.vertex_named(middle) is some(corner)
      and figure.vertex_named(one) is some(start)
      and segment_between(start, corner) is some(first)
      and figure.vertex_named(other) is some(end)
      and segment_between(corner, end) is some(second)
      and first != second {
    return Statement { ..related(:parallel, first, second), is_so: not is_denied }
  }

  fail Refusal("name three of the points, as in \"A, B and C are collinear\"")
}
