// Keeps how a step's statements were written, for the remark on one that's false.
import ./linking { link_ending, linked, subject_of }
import ./read_chains { Chain, equals }
import ./read_terms { Term }
import ./statements { Statement }

// How a step first makes a statement, which may explain why it's false.
pub type Origin =
  | working(comes_to: Text)
  | decimal(if_rounded: Statement)  // what it would say with ≈ in place of its =

pub type Origins = Map<Statement, Origin>

// The terms are the chain's own, as they were linked.
pub fn origins_in(chain: Chain, terms: [Term]) -> Origins {
  subject = subject_of(terms)
  var origins = origins_of_parts(chain, terms, subject)
  if chain.ending is some(ending) and ending is :not_minus_one(some(value)) {
    origins[link_ending(terms[subject], ending)] = :working(value)
  }

  origins
}

fn origins_of_parts(chain: Chain, terms: [Term], subject: Size) -> Origins {
  var origins = Origins(), made = Set<Statement>()
  is_length = terms[subject] is :length(_)
  if not is_length and chain.parts.all(part => part.comes_to is none) { return origins }
  for at, part in chain.parts {
    if at == subject { continue }
    statement = linked(terms, at, subject, chain.comparison)
    if made.has(statement) { continue }
    follows_equals = at > 0 and chain.comparison == equals
    if part.comes_to is some(value) {
      origins[statement] = :working(value)
    } else if is_length and follows_equals and part.as_rounded is some(value) {
      origins[statement] = :decimal(link_ending(terms[subject], :rounded(value)))
    }

    made.add(statement)
  }

  origins
}
