// What a chain of terms says as it's written, with each compared to the next.
part of linking

// A number is kept as a quotient, so that nothing is rounded.
spec data Quotient { top: Int, bottom: Int }

spec type Value =
  | number(Quotient)
  | surd(signed_square: Quotient)  // Two of these are in the same order as their signed squares.
  | place(Quotient, Quotient)
  | no_slope
  | nonsense  // a product with a vertical segment's slope in it

spec fn quotient_of(fraction: Fraction) -> Quotient {
  Quotient { top: fraction.numerator.value(), bottom: fraction.denominator.value() }
}

spec fn value_of(term: Term, drawing: Drawing) -> Value {
  match term {
    :measure(:slope, segment) => {
      along = drawing.along(segment)
      if along.x == 0 { :no_slope } else { :number(Quotient { top: along.y, bottom: along.x }) }
    }
    :measure(:squared_length, segment) =>
      :number(Quotient { top: drawing.squared_length(segment), bottom: 1 })
    :measure(:midpoint, segment) => {
      (from, to) = (drawing.at(segment.from), drawing.at(segment.to))
      :place(Quotient { top: from.x + to.x, bottom: 2 }, Quotient { top: from.y + to.y, bottom: 2 })
    }
    :sum_of_squares(first, second) => :number(Quotient {
      top: drawing.squared_length(first) + drawing.squared_length(second),
      bottom: 1,
    })
    :product_of_slopes(first, second) => {
      (u, v) = (drawing.along(first), drawing.along(second))
      if u.x == 0 or v.x == 0 {
        :nonsense
      } else {
        :number(Quotient { top: u.y * v.y, bottom: u.x * v.x })
      }
    }
    :number(fraction) => :number(quotient_of(fraction))
    :undefined => :no_slope
    :position(position) => :place(quotient_of(position.x), quotient_of(position.y))
    :length(segment) => :surd(Quotient { top: drawing.squared_length(segment), bottom: 1 })
    :surd(value) => :surd(quotient_of(value.signed_square))
  }
}

spec fn is_same(p: Quotient, q: Quotient) -> Bool { p.top * q.bottom == q.top * p.bottom }

spec fn are_in_order(left: Value, order: Order, right: Value) -> Bool {
  match (left, right) {
    (:number(p), :number(q)) | (:surd(p), :surd(q)) if order is :equal => is_same(p, q)
    (:number(p), :number(q)) | (:surd(p), :surd(q)) =>
      p.bottom > 0 and q.bottom > 0 and is_in_order(p.top * q.bottom, order, q.top * p.bottom)
    (:place(x, y), :place(other_x, other_y)) =>
      order is :equal and is_same(x, other_x) and is_same(y, other_y)
    (:no_slope, :no_slope) => order is :equal
    else => false
  }
}

// Neither a comparison with nonsense nor its denial is true.
spec fn compare_so(left: Value, comparison: Comparison, right: Value) -> Bool {
  left is not :nonsense
    and right is not :nonsense
    and are_in_order(left, comparison.order, right) == comparison.is_so
}

spec fn chain_holds(terms: [Term], comparison: Comparison, drawing: Drawing) -> Bool {
  every at in 1..terms.size {
    compare_so(value_of(terms[at - 1], drawing), comparison, value_of(terms[at], drawing))
  }
}

// Whether each segment whose slope is taken joins two different points, as it does in any figure.
spec fn has_directions(term: Term, drawing: Drawing) -> Bool {
  match term {
    :measure(:slope, segment) => not drawing.along(segment).is_zero()
    :product_of_slopes(first, second) =>
      not drawing.along(first).is_zero() and not drawing.along(second).is_zero()
    else => true
  }
}

spec fn is_proper(value: Value) -> Bool {
  match value {
    :number(p) | :surd(p) => p.bottom != 0
    :place(x, y) => x.bottom != 0 and y.bottom != 0
    else => true
  }
}

spec fn are_equal(left: Value, right: Value) -> Bool { compare_so(left, equals, right) }

// In a chain of equals signs, comparing each with the next is comparing each with any one.
proof fn all_equal_to_one(values: [Value], one: Int) {
  require 0 <= one < values.size, values.size >= 2
  require every value in values { is_proper(value) }
  claim (every at in 1..values.size { are_equal(values[at - 1], values[at]) })
    == (every at in 0..values.size { at == one or are_equal(values[at], values[one]) })

  if every at in 1..values.size { are_equal(values[at - 1], values[at]) } {
    prove every at in 0..values.size { at == one or are_equal(values[at], values[one]) } by {
      if at != one { equal_along(values, min(at, one), max(at, one)) }
    }
  }
}

proof fn equal_along(values: [Value], from: Int, to: Int) {
  require 0 <= from < to < values.size
  require every value in values { is_proper(value) }
  require every at in 1..values.size { are_equal(values[at - 1], values[at]) }
  decreases to
  claim are_equal(values[from], values[to])

  if from + 1 == to { return }
  equal_along(values, from, to - 1)
}

// Whether each term stands to one of them as the line says.
spec fn star_holds(terms: [Term], subject: Int, comparison: Comparison, drawing: Drawing) -> Bool {
  every at in 0..terms.size {
    at == subject or link_holds(terms, at, subject, comparison, drawing)
  }
}

spec fn link_holds(
  terms: [Term],
  at: Int,
  subject: Int,
  comparison: Comparison,
  drawing: Drawing,
) -> Bool {
  opaque
  0 <= at < terms.size
    and 0 <= subject < terms.size
    and compare_so(
      value_of(terms[min(at, subject)], drawing),
      comparison,
      value_of(terms[max(at, subject)], drawing),
    )
}

proof fn star_is_chain(terms: [Term], subject: Int, comparison: Comparison, drawing: Drawing) {
  require 0 <= subject < terms.size
  require terms.size == 2 or (terms.size > 2 and comparison == equals)
  claim star_holds(terms, subject, comparison, drawing) == chain_holds(terms, comparison, drawing)

  if terms.size == 2 { return }

  values = terms.map(term => value_of(term, drawing))
  all_equal_to_one(values, subject)
  prove every at in 0..terms.size {
    link_holds(terms, at, subject, comparison, drawing) == are_equal(values[at], values[subject])
  }
}
