// Reads one of a student's steps, such as "slope AB = slope CD = 3/4", as what it states.
import scan { Scanner }
import ./figures { Figure, Segment, corner_between, segment_between }
import ./linking { link_ending, link_terms, subject_of, terms_of }
import ./origins { Origins, origins_in }
import ./products { presumed_by }
import ./read_chains { read_chain }
import ./read_terms { read_length, read_segment }
import ./refusals { Refusal }
import ./scanning { eat }
import ./statements {
  Relation, Statement, are_measurements, is_not_vertical, related, sum_of_lengths,
}

pub data Step {
  stated: List<Statement>,         // The step is true if all of these are.
  presumed: List<Statement> = [],  // Those of them that it doesn't prove. See products.stet.
  // These are for the remark on a false step, and don't affect the marks.
  origins: Origins = Map(),
  is_about_lengths: Bool = false,
}

// Adds what the step proves if it's true.
pub fn Step.add_reasons(self, edit reasons: List<Statement>) {
  claim every statement: Statement {
    reasons.has(statement)
      == ((old reasons).has(statement) or (@stated.has(statement) and not @presumed.has(statement)))
  }

  for statement in @stated {
    if not @presumed.has(statement) { reasons.push(statement) }
  }
}

// The line must already be normalized.
pub fn read_step(line: Str, figure: Figure) -> Step {
  claim if succeeds { are_measurements(result.stated) }
  claim if succeeds {
    every statement in result.presumed { is_not_vertical(statement) }
  }

  var scanner = scan.new(line)
  if read_relation(edit scanner, figure) is some(statement) {
    if scanner.skip_to_token() is not none { fail Refusal("write one claim on each line") }
    return Step { stated: [statement] }
  }

  if read_added_lengths(line, figure) is some(statement) {
    return Step { stated: [statement], is_about_lengths: true }
  }

  chain = read_chain(line, figure)
  terms = terms_of(chain)
  subject = terms[subject_of(terms)]
  var stated = if terms.size == 1 { List<Statement>() } else { link_terms(terms, chain.comparison) }
  if chain.ending is some(ending) { stated.push(link_ending(subject, ending)) }
  Step {
    stated,
    presumed: presumed_by(subject, terms),
    origins: origins_in(chain, terms),
    is_about_lengths: chain.has_length(),
  }
}

// Reads a step such as "AB is not parallel to CD", or returns none if it's of another form.
fn read_relation(edit scanner: Scanner, figure: Figure) -> Statement? {
  if scanner.skip_to_token() is not some('A'..='Z') { return none }
  first = read_segment(edit scanner, figure)
  _ = eat(edit scanner, "is") or eat(edit scanner, "does")
  is_denied = eat(edit scanner, "not")
  relation: Relation = if scanner.eat_token("||") or eat(edit scanner, "parallel") {
    :parallel
  } else if eat(edit scanner, "perpendicular") {
    :perpendicular
  } else if eat(edit scanner, "crosses") or eat(edit scanner, "cross") {
    :crossing
  } else {
    return none
  }

  _ = eat(edit scanner, "to")
  statement = related(relation, first, read_segment(edit scanner, figure))
  if is_denied { statement.denied() } else { statement }
}

// Reads a step such as "AB + BC = AC", either way round, or returns none if it's of another form.
fn read_added_lengths(line: Str, figure: Figure) -> Statement? {
  var scanner = scan.new(line)
  left = try read_addends(edit scanner, figure)
  if not scanner.eat_token("=") and not eat(edit scanner, "is") { return none }
  right = try read_addends(edit scanner, figure)
  if scanner.skip_to_token() is not none { return none }
  (added, total) = if left.size == 1 { (right, left) } else { (left, right) }
  ([first, second], [third]) = (added, total) else return none
  corner = try corner_between(first, second)
  if segment_between(corner[0], corner[2]) == third {
    sum_of_lengths(first, second, third)
  } else {
    none
  }
}

fn read_addends(edit scanner: Scanner, figure: Figure) -> List<Segment>? {
  var addends: List<Segment> = [try read_length(edit scanner, figure)]
  while scanner.eat_token("+") { addends.push(try read_length(edit scanner, figure)) }
  addends
}
