// Keeps how a step's statements were written, for the remark on one that's false.
import ./linking { linked, rounding, subject_of }
import ./read_chains { Comparison, equals }
import ./read_terms { Part, Term }
import ./statements { Statement }

// How a step first makes a statement, which may explain why it's false.
pub type Origin =
  | working(comes_to: Text)
  | decimal(if_rounded: Statement)  // what it would say with ≈ in place of its =

pub type Origins = Map<Statement, Origin>

pub fn origins_in(parts: [Part], terms: [Term], comparison: Comparison) -> Origins {
  var origins = Origins(), made = Set<Statement>()
  subject = subject_of(terms)
  if terms[subject] is not :length(_) and parts.all(part => part.comes_to is none) {
    return origins
  }

  for at, part in parts {
    if at == subject { continue }
    statement = linked(terms, at, subject, comparison)
    if made.has(statement) { continue }
    follows_equals = at > 0 and comparison == equals
    if part.comes_to is some(value) {
      origins[statement] = :working(value)
    } else if follows_equals and rounding(terms[subject], part.as_rounded) is some(if_rounded) {
      origins[statement] = :decimal(if_rounded)
    }

    made.add(statement)
  }

  origins
}
