// Draws outlines at random that have a fair chance of being some shape, and that are pleasant to
// plot. Nothing here decides what shape an outline is.
import random { Rng }
import ./plane { Point }
import ./shapes { Shape }

// The paper runs from -10 to 10 each way.
pub const paper_edge = 10
const longest_step = 8

// A point or a displacement, small enough for plain arithmetic.
data Step { x: Int, y: Int }

fn Step.plus(self, other: Step) -> Step { Step { x: @x + other.x, y: @y + other.y } }

fn Step.times(self, factor: Int) -> Step { Step { x: @x * factor, y: @y * factor } }

fn Step.squared_length(self) -> Int { @x * @x + @y * @y }

// Returns none if this draw came out cramped, dull or too big.
pub fn draft(shape: Shape, edit rng: Rng) -> List<Point>? {
  corners = outline(shape, edit rng)
  if not is_pleasant(corners) { return none }
  x = try shift_onto_paper(corners.map(corner => corner.x), edit rng)
  y = try shift_onto_paper(corners.map(corner => corner.y), edit rng)
  points = corners.map(corner => Point(corner.x + x, corner.y + y))

  // Starting anywhere keeps AB from always being, say, a trapezoid's base.
  start = rng.below(points.size)
  copy points[start..] + points[..start]
}

fn outline(shape: Shape, edit rng: Rng) -> List<Step> {
  origin = Step { x: 0, y: 0 }
  u = any_step(longest_step, edit rng)
  v = any_step(longest_step, edit rng)
  if shape.is_kind_of(:triangle) {
    [origin, u, v]
  } else if shape.is_kind_of(:parallelogram) {
    [origin, u, u.plus(v), v]
  } else if shape.is_kind_of(:trapezoid) {
    base = any_step(3, edit rng)
    [origin, any_multiple(base, edit rng), v.plus(any_multiple(base, edit rng)), v]
  } else if shape is :kite {
    // If u and v are equally long, their sum lies along the kite's axis.
    [origin, u, any_multiple(shortened(u.plus(v)), edit rng), v]
  } else {
    [origin, u, u.plus(any_step(longest_step, edit rng)), v]
  }
}

fn any_step(reach: Int, edit rng: Rng) -> Step {
  Step { x: rng.between(-reach, reach), y: rng.between(-reach, reach) }
}

fn any_multiple(step: Step, edit rng: Rng) -> Step { step.times(rng.between(1, longest_step)) }

// The shortest whole step in the same direction.
fn shortened(step: Step) -> Step {
  common = step.x.gcd(step.y)
  if common == 0 { step } else { Step { x: step.x / common, y: step.y / common } }
}

// It's convex, has a slanted side, and has no stubby side, nor an angle within 20 degrees of flat
// or of closed.
fn is_pleasant(corners: [Step]) -> Bool {
  sides =
    List.filled_by(corners.size, at => corners[(at + 1) % corners.size].plus(corners[at].times(-1)))
  for at, side in sides {
    next = sides[(at + 1) % sides.size]
    cross = side.x * next.y - side.y * next.x
    is_sliver = 8 * cross * cross < side.squared_length() * next.squared_length()
    if cross <= 0 or is_sliver or side.squared_length() < 5 { return false }
  }

  sides.any(side => side.x != 0 and side.y != 0)
}

// Returns an amount to add to these coordinates that leaves them all on the paper.
fn shift_onto_paper(coordinates: [Int], edit rng: Rng) -> Int? {
  least = -paper_edge - try coordinates.min()
  most = paper_edge - try coordinates.max()
  if least > most { none } else { rng.between(least, most) }
}
