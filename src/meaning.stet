// What each statement means, in the textbook's terms. None of this runs.
import ./figures { Family, Figure, Segment, Vertex }
import ./fractions { Fraction, Position, Slope }
import ./geometry {
  Pair, cross, crosses, dot, quadrilateral_is, roots_add_up, share_midpoint, triangle_is,
}
import ./lengths { Rounded }
import ./statements { Fact, Order, Relation, Statement }

// Any points at all. A triangle makes no use of d.
pub spec data Drawing { family: Family, a: Pair, b: Pair, c: Pair, d: Pair }

pub spec fn drawing_of(figure: Figure) -> Drawing {
  Drawing {
    family: if figure.points.size == 3 { :triangles } else { :quadrilaterals },
    a: figure.points[0].exact(),
    b: figure.points[1].exact(),
    c: figure.points[2].exact(),
    d: figure.points[figure.points.size - 1].exact(),
  }
}

// Whether this could be a figure of the family. Its sides may cross, but no point is repeated.
pub spec fn Drawing.is_of(self, family: Family) -> Bool {
  @family == family
    and @a != @b
    and @b != @c
    and @c != @a
    and (family is :triangles or (@d != @a and @d != @b and @d != @c))
}

// So what's true of every drawing of a family is true of every figure that a user can give.
pub proof fn every_figure_is_a_drawing(figure: Figure) {
  claim drawing_of(figure).is_of(figure.family())

  prove every i in 0..figure.points.size, j in 0..i {
    figure.points[i].exact() != figure.points[j].exact()
  } by {
    figure.points[i].x.equals_by_value(figure.points[j].x)
    figure.points[i].y.equals_by_value(figure.points[j].y)
  }
}

pub spec fn Drawing.at(self, vertex: Vertex) -> Pair {
  match vertex {
    :a => @a
    :b => @b
    :c => @c
    :d => @d
  }
}

pub spec fn Drawing.along(self, segment: Segment) -> Pair { @at(segment.from).to(@at(segment.to)) }

pub spec fn Drawing.squared_length(self, segment: Segment) -> Int {
  dot(@along(segment), @along(segment))
}

pub spec fn holds(statement: Statement, drawing: Drawing) -> Bool {
  fact_holds(statement.fact, drawing) == statement.is_so
}

pub spec fn all_hold(stated: [Statement], drawing: Drawing) -> Bool {
  every statement in stated { holds(statement, drawing) }
}

// No figure of this family makes all of the premises true and the conclusion false.
pub spec fn entails(family: Family, premises: [Statement], conclusion: Statement) -> Bool {
  every drawing: Drawing {
    if drawing.is_of(family) and all_hold(premises, drawing) { holds(conclusion, drawing) }
  }
}

pub spec fn exact_ones_hold(stated: [Statement], drawing: Drawing) -> Bool {
  every statement in stated { statement.is_rounded() or holds(statement, drawing) }
}

// Whether they'd entail it with every rounded value left out.
pub spec fn exact_ones_entail(
  family: Family,
  premises: [Statement],
  conclusion: Statement,
) -> Bool {
  every drawing: Drawing {
    if drawing.is_of(family) and exact_ones_hold(premises, drawing) { holds(conclusion, drawing) }
  }
}

pub spec fn fact_holds(fact: Fact, drawing: Drawing) -> Bool {
  match fact {
    :slope(segment, slope) => has_slope(drawing.along(segment), slope)
    :product(first, second, value) =>
      slopes_multiply_to(drawing.along(first), drawing.along(second), value)
    :squared_length(segment, value) => drawing.squared_length(segment) == value.value()
    :length(segment, value) => is_quotient(value.signed_square, drawing.squared_length(segment), 1)
    :rounded_length(segment, value) => root_rounds_to(drawing.squared_length(segment), value)
    :midpoint(segment, position) =>
      is_halfway(position, drawing.at(segment.from), drawing.at(segment.to))
    :sum_of_squares(first, second, value) =>
      drawing.squared_length(first) + drawing.squared_length(second) == value.value()
    :related(relation, first, second) => relation_holds(relation, first, second, drawing)
    :shorter(first, second) => drawing.squared_length(first) < drawing.squared_length(second)
    :sum_against_square(first, second, order, third) => is_in_order(
      drawing.squared_length(first) + drawing.squared_length(second),
      order,
      drawing.squared_length(third),
    )
    :sum_of_lengths(first, second, third) => roots_add_up(
      drawing.squared_length(first),
      drawing.squared_length(second),
      drawing.squared_length(third),
    )
    :shape(shape) => match drawing.family {
      :triangles => triangle_is(shape, drawing.a, drawing.b, drawing.c)
      :quadrilaterals => quadrilateral_is(shape, drawing.a, drawing.b, drawing.c, drawing.d)
    }
  }
}

pub spec fn relation_holds(
  relation: Relation,
  first: Segment,
  second: Segment,
  drawing: Drawing,
) -> Bool {
  (u, v) = (drawing.along(first), drawing.along(second))
  (p, q) = (drawing.at(first.from), drawing.at(first.to))
  (r, s) = (drawing.at(second.from), drawing.at(second.to))
  match relation {
    :parallel => not u.is_zero() and not v.is_zero() and cross(u, v) == 0
    :perpendicular => not u.is_zero() and not v.is_zero() and dot(u, v) == 0
    :same_length => dot(u, u) == dot(v, v)
    :same_midpoint => share_midpoint(p, q, r, s)
    :crossing => crosses(p, q, r, s)
  }
}

// The slope is the rise over the run.
pub spec fn has_slope(along: Pair, slope: Slope) -> Bool {
  match slope {
    :undefined => along.x == 0 and along.y != 0
    :defined(ratio) => along.x != 0 and is_quotient(ratio, along.y, along.x)
  }
}

pub spec fn slopes_multiply_to(u: Pair, v: Pair, value: Fraction) -> Bool {
  u.x != 0 and v.x != 0 and is_quotient(value, u.y * v.y, u.x * v.x)
}

pub spec fn is_halfway(position: Position, from: Pair, to: Pair) -> Bool {
  is_quotient(position.x, from.x + to.x, 2) and is_quotient(position.y, from.y + to.y, 2)
}

// Whether the root is within half a unit in the value's last place. Each of the three amounts is
// counted in those halves, and squared with its sign kept.
pub spec fn root_rounds_to(square: Int, value: Rounded) -> Bool {
  opaque
  (halves, per_unit) = (2 * value.decimal.numerator.value(), 2 * value.decimal.denominator.value())
  (halves - 1) * (halves - 1).abs()
    <= square * (per_unit * per_unit)
    < (halves + 1) * (halves + 1).abs()
}

pub spec fn is_quotient(fraction: Fraction, dividend: Int, divisor: Int) -> Bool {
  fraction.numerator.value() * divisor == dividend * fraction.denominator.value()
}

pub spec fn is_in_order(left: Int, order: Order, right: Int) -> Bool {
  match order {
    :less => left < right
    :equal => left == right
    :greater => left > right
  }
}
