// What can be said about a figure, whether by a student, a theorem or the model proof.
import big { Integer }
import ./figures { Segment }
import ./fractions { Position, Slope }
import ./shapes { Shape }

pub table Order | symbol: Str {
  less          | "<"
  equal         | "="
  greater       | ">"
}

pub table Order.reversed(self) -> Order {
  :less    => :greater
  :equal   => :equal
  :greater => :less
}

pub fn order_of(left: Integer, right: Integer) -> Order {
  match left.compare(right) {
    -1 => :less
    0 => :equal
    else => :greater
  }
}

pub type Relation =
  | parallel  // This includes lying on one line.
  | perpendicular
  | same_length
  | same_midpoint
  | crossing

pub type Fact =
  | slope(Segment, Slope)
  | squared_length(Segment, Integer)
  | midpoint(Segment, Position)
  | related(Relation, Segment, Segment)
  // How the sum of two squared lengths compares with a third, as in Pythagoras' theorem.
  | sum(Segment, Segment, Order, Segment)
  | shape(Shape)

// A fact, or its denial.
pub data Statement { fact: Fact, is_so: Bool = true }

pub fn Statement.denied(self) -> Statement { Statement { fact: @fact, is_so: not @is_so } }

pub fn related(relation: Relation, first: Segment, second: Segment) -> Statement {
  Statement { fact: :related(relation, first, second) }
}

pub fn is_a(shape: Shape) -> Statement { Statement { fact: :shape(shape) } }
