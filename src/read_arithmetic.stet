// Reads a line of arithmetic, such as "20 + 5 = 25".
import ./arithmetic_lines { Link }
import ./figures { Figure }
import ./linking { no_subject }
import ./read_chains { Comparison, read_chain }
import ./read_working { misplaced_root }

// The line must already be normalized. If it's more than numbers that are joined by =, !=, < or >,
// it's refused as a step that has nothing to measure would be.
pub fn read_arithmetic(line: Str, figure: Figure) -> List<Link> {
  chain = read_chain(line, figure)
  if chain.has_root() { fail misplaced_root() }
  Comparison { order, is_so } = chain.comparison
  if chain.ending is not none or (order != :equal and not is_so) { fail no_subject() }
  var links = List<Link>()
  for at in 1..chain.parts.size {
    (:number(left), :number(right)) =
      (chain.parts[at - 1].term, chain.parts[at].term) else fail no_subject()
    links.push(Link { left, order, right, is_so })
  }

  links
}
