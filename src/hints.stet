// Finds a few measurements that would finish a student's argument.
import ./checking { Quantity, crossings, givens, measure_all }
import ./figures { Figure }
import ./meaning { all_hold, drawing_of }
import ./reasoning { Textbook }
import ./statements { Statement }

// With these the steps reach the goals, which must be true, and none of them could be left out.
pub fn still_needed(figure: Figure, steps: [Statement], goals: [Statement]) -> List<Statement> {
  claim all_hold(result, drawing_of(figure))

  textbook = Textbook(figure.family())
  known = Set.of(givens(figure) + steps).keys()

  // Favoring each quantity in turn finds a hint that carries on the way the student began.
  hints =
    Quantity.all.map(favorite => pared_down(candidates(figure, favorite), textbook, known, goals))
  hints.min_by(hint => hint.size) else panic("there's a hint for each quantity")
}

// Everything that could be measured, with what's best to keep first.
fn candidates(figure: Figure, favorite: Quantity) -> List<Statement> {
  claim all_hold(result, drawing_of(figure))

  quantities = Quantity.all.sorted_by(quantity => quantity != favorite)
  crossings(figure)
    + quantities.flat_map(quantity => measure_all(quantity, figure.family().segments(), figure))
}

fn pared_down(
  take all: List<Statement>,
  textbook: Textbook,
  known: [Statement],
  goals: [Statement],
) -> List<Statement> {
  claim every statement in result { (old all).has(statement) }

  var kept = all
  for at in reverse 0..kept.size {
    spared = kept.remove(at)
    if not textbook.deduce(copy kept + known).has_all(goals) { kept.insert(at, spared) }
  }

  kept
}
