// A rule is one step of reasoning, such as a theorem that's applied to particular sides.
part proofs/relabeling

import ./figures { Family, Segment }
import ./fractions { Position, Slope }
import ./geometry { Pair, area, cross, dot, quadrilateral_is, triangle_is }
import ./meaning { Drawing, all_hold, entails, fact_holds, holds, relation_holds }
import ./shapes { Shape }
import ./statements { Relation, Statement, are_exact, are_measurements }

// In any figure of this family where all that's `given` is true, `then` is true too.
pub type Rule {
  pub readonly family: Family,
  pub readonly reason: Text,
  pub readonly given: List<Statement>,
  pub readonly then: Statement,
}
  claim entails(@family, @given, @then)

  // A rounded value is never a reason, even in a contrapositive.
  claim are_exact(@given) and not @then.is_rounded()

pub fn Rule.new(
  family: Family,
  reason: Str,
  take given: List<Statement>,
  take then: Statement,
) -> Rule {
  proved require entails(family, given, then)
  proved require are_exact(given) and not then.is_rounded()

  Rule { family, reason, given, then }
}

// Returns the rule and its contrapositives. If what it concludes is false, and all but one of the
// things that it needs are true, then that one is false.
pub fn Rule.with_contrapositives(self) -> List<Rule> {
  claim every rule in result { rule.then == @then or @given.has(rule.then.denied()) }

  var rules: List<Rule> = [self]
  for at in 0..@given.size { rules.push(@contrapositive(at)) }
  rules
}

fn Rule.contrapositive(self, at: Size) -> Rule {
  require at < @given.size

  var given = @given
  given[at] = @then.denied()
  Rule(@family, @reason, given, @given[at].denied())
}

// Returns the rule under each lettering that keeps it true. Only a shape's name tells a side from a
// diagonal, so a rule that names none holds of the corners in any order.
pub fn Rule.in_every_lettering(self) -> List<Rule> {
  var rules = @from_each_corner()
  if @family is :triangles { return rules }

  // There are two other outlines through the same four points.
  for start in [self, @relabeled(:turn)] {
    if start.names_no_shape() { rules.append(start.relabeled(:swap).from_each_corner()) }
  }

  rules
}

fn Rule.names_no_shape(self) -> Bool {
  claim result == (are_measurements(@given) and @then.fact is not :shape(_))

  @then.fact is not :shape(_) and @given.all(needed => needed.fact is not :shape(_))
}

// Returns the rule as it reads from each corner, going round either way.
fn Rule.from_each_corner(self) -> List<Rule> {
  var rules = List<Rule>(), turned = self
  for _ in @family.vertices {
    rules.push(turned)
    rules.push(turned.relabeled(:flip))
    turned = turned.relabeled(:turn)
  }

  rules
}

// Ways to letter the same points. A turn moves each letter on to the next corner, and a flip
// exchanges A and C. A swap exchanges A and B, which makes another outline.
type Relabeling = turn | flip | swap

fn Rule.relabeled(self, relabeling: Relabeling) -> Rule {
  proved require relabeling is not :swap or @names_no_shape()

  given = @given.map(statement => relabeled(statement, @family, relabeling))
  then = relabeled(@then, @family, relabeling)
  prove every drawing: Drawing {
    if drawing.is_of(@family) and all_hold(given, drawing) { holds(then, drawing) }
  } by {
    spec other = redrawn(drawing, relabeling)

    prove other.is_of(@family) and all_hold(@given, other)
    same_meaning(@then, drawing, relabeling)
  }

  Rule(@family, @reason, given, then)
}

fn relabeled(statement: Statement, family: Family, relabeling: Relabeling) -> Statement {
  statement.moved(segment => image(family, relabeling, segment))
}

// Where each segment goes. Turning a triangle leaves D, which it doesn't have, in its place.
fn image(family: Family, relabeling: Relabeling, segment: Segment) -> Segment {
  images: [Segment; 6] = match (family, relabeling) {
    // These are the images of ab, bc, cd, da, ac and bd.
    (_, :flip) => [:bc, :ab, :da, :cd, :ac, :bd]
    (_, :swap) => [:ab, :ac, :cd, :bd, :bc, :da]
    (:triangles, :turn) => [:bc, :ac, :da, :bd, :ab, :cd]
    (:quadrilaterals, :turn) => [:bc, :cd, :da, :ab, :bd, :ac]
  }

  images[Int(segment)]
}
