// What can be said about a figure, whether by a student, a theorem or the model proof.
import big { Integer }
import ./figures { Family, Segment }
import ./fractions { Fraction, Position, Slope }
import ./lengths { Rounded, Surd }
import ./meaning { Drawing, fact_holds, holds }
import ./shapes { Shape }

pub table Order | symbol: Str | denial: Str {
  less          | "<"         | ">="
  equal         | "="         | "!="
  greater       | ">"         | "<="
}

pub table Order.reversed(self) -> Order {
  :less    => :greater
  :equal   => :equal
  :greater => :less
}

pub fn order_of(left: Integer, right: Integer) -> Order {
  match left.compare(right) {
    -1 => :less
    0 => :equal
    else => :greater
  }
}

pub type Relation =
  | parallel  // This includes lying on one line.
  | perpendicular
  | same_length
  | same_midpoint
  | crossing

pub type Fact =
  | slope(Segment, Slope)
  // What two slopes multiply to. A step states that they're perpendicular instead if that's -1.
  | product(Segment, Segment, Fraction)
  | squared_length(Segment, Integer)
  // No rule uses this, so a step states the squared length instead if the value could be right.
  | length(Segment, Surd)
  | rounded_length(Segment, Rounded)
  | midpoint(Segment, Position)
  | sum_of_squares(Segment, Segment, Integer)  // as in AB^2 + BC^2 = 50
  | related(Relation, Segment, Segment)
  | shorter(Segment, than: Segment)
  | sum_against_square(Segment, Segment, Order, Segment)  // as in AB^2 + BC^2 < AC^2
  | sum_of_lengths(Segment, Segment, equals: Segment)     // as in AB + BC = AC
  | shape(Shape)

pub fn Fact.gives_value(self) -> Bool {
  self is :slope(_, _)
    | :product(_, _, _)
    | :squared_length(_, _)
    | :midpoint(_, _)
    | :sum_of_squares(_, _, _)
}

// A task is about a shape of the figure's family, or about whether three of its points are in a
// row.
pub spec fn can_be_asked(fact: Fact, family: Family) -> Bool {
  match fact {
    :shape(shape) => shape.is_kind_of(family.shape)
    :related(:parallel, first, second) => Int(first) < Int(second)
      and first.shares_an_end_with(second)
      and (family is :quadrilaterals or (family.sides.has(first) and family.sides.has(second)))
    else => false
  }
}

// A fact, or its denial.
pub data Statement { fact: Fact, is_so: Bool = true }

// Whether they're all about segments, and none says what shape the figure is or isn't.
pub spec fn are_measurements(stated: [Statement]) -> Bool {
  every statement in stated { statement.fact is not :shape(_) }
}

pub spec fn is_not_vertical(statement: Statement) -> Bool {
  statement.fact is :slope(_, :undefined) and not statement.is_so
}

pub spec fn are_exact(stated: [Statement]) -> Bool {
  every statement in stated { not statement.is_rounded() }
}

pub fn Statement.is_rounded(self) -> Bool { @fact is :rounded_length(_, _) }

pub fn Statement.denied(self) -> Statement { Statement { fact: @fact, is_so: not @is_so } }

// Returns the statement if the condition is true, and otherwise its denial.
pub fn Statement.only_if(self, condition: Bool) -> Statement {
  if condition { self } else { @denied() }
}

// The two segments are put in a fixed order, so that one statement has one form.
pub fn related(relation: Relation, first: Segment, second: Segment) -> Statement {
  claim result.is_so
  claim every drawing: Drawing {
    holds(result, drawing) == fact_holds(:related(relation, first, second), drawing)
  }

  if Int(second) < Int(first) { return Statement { fact: :related(relation, second, first) } }
  Statement { fact: :related(relation, first, second) }
}

// The two that are added are put in a fixed order too.
pub fn sum_against_square(
  first: Segment,
  second: Segment,
  order: Order,
  third: Segment,
) -> Statement {
  claim result.is_so
  claim every drawing: Drawing {
    holds(result, drawing) == fact_holds(:sum_against_square(first, second, order, third), drawing)
  }

  if Int(second) < Int(first) {
    return Statement { fact: :sum_against_square(second, first, order, third) }
  }

  Statement { fact: :sum_against_square(first, second, order, third) }
}

pub fn sum_of_lengths(first: Segment, second: Segment, total: Segment) -> Statement {
  claim result.is_so
  claim every drawing: Drawing {
    holds(result, drawing) == fact_holds(:sum_of_lengths(first, second, total), drawing)
  }

  if Int(second) < Int(first) {
    return Statement { fact: :sum_of_lengths(second, first, total) }
  }

  Statement { fact: :sum_of_lengths(first, second, total) }
}

pub fn parallel(first: Segment, second: Segment) -> Statement { related(:parallel, first, second) }

pub fn perpendicular(first: Segment, second: Segment) -> Statement {
  related(:perpendicular, first, second)
}

pub fn same_length(first: Segment, second: Segment) -> Statement {
  related(:same_length, first, second)
}

pub fn shorter(first: Segment, than: Segment) -> Statement {
  Statement { fact: :shorter(first, than) }
}

pub fn not_vertical(segment: Segment) -> Statement {
  Statement { fact: :slope(segment, :undefined), is_so: false }
}

pub fn is_a(shape: Shape) -> Statement { Statement { fact: :shape(shape) } }

// Returns the same statement about other segments.
pub fn Statement.moved(self, move: fn(Segment) -> Segment) -> Statement {
  fact: Fact = match @fact {
    :slope(segment, value) => :slope(move(segment), copy value)
    :product(first, second, value) => :product(move(first), move(second), copy value)
    :squared_length(segment, value) => :squared_length(move(segment), copy value)
    :length(segment, value) => :length(move(segment), copy value)
    :rounded_length(segment, value) => :rounded_length(move(segment), copy value)
    :midpoint(segment, value) => :midpoint(move(segment), copy value)
    :sum_of_squares(first, second, value) => :sum_of_squares(move(first), move(second), copy value)
    :related(relation, first, second) => related(relation, move(first), move(second)).fact
    :shorter(first, second) => :shorter(move(first), move(second))
    :sum_against_square(first, second, order, third) =>
      sum_against_square(move(first), move(second), order, move(third)).fact
    :sum_of_lengths(first, second, third) =>
      sum_of_lengths(move(first), move(second), move(third)).fact
    :shape(shape) => :shape(shape)
  }

  Statement { fact, is_so: @is_so }
}

expect parallel(:cd, :ab) == parallel(:ab, :cd)
