// Reads a figure from a line such as "A(0, 0) B(4, 3) C(4, 8)", or just "0,0 4,3 4,8".
import big { Integer }
import scan { Scanner }
import system
import ./figures { Figure }
import ./plane { Point }
import ./refusals { Refusal }
import ./scanning { capitals, digits }

pub fn read_figure(line: Str, may_have_four: Bool = true) -> Figure {
  claim if succeeds and not may_have_four { result.points.size == 3 }

  (most, expected): (Int, Str) = if may_have_four { (4, "three or four") } else { (3, "three") }
  plain = scanning.normalized(line)
  var scanner = scan.new(plain), letters = "", points = List<Point>()
  while scanner.skip_to_token() is not none {
    if points.size == most { fail Refusal("expected {expected} points, but there's more") }

    name = scanner.eat_word(capitals)
    if name.size > 1 {
      fail Refusal("a point's name is one capital letter, not {name}")
    }

    letter = name.get(0) else "ABCD"[points.size]
    if letters.has(letter) { fail Refusal("two points are named {Char(letter)}") }
    _ = scanner.eat_token("=")
    point = read_point(edit scanner)
    if points.find(point) is some(earlier) {
      fail Refusal("{Char(letters[earlier])} and {Char(letter)} are the same point")
    }

    letters.push(letter)
    points.push(point)
    _ = scanner.eat_token(",") or scanner.eat_token(";")
  }

  if points.size < 3 {
    fail Refusal("expected {expected} points on one line, but found {points.size}")
  }

  Figure { letters, points }
}

fn read_point(edit scanner: Scanner) -> Point {
  is_bracketed = scanner.eat_token("(")
  x = read_coordinate(edit scanner)
  if not scanner.eat_token(",") { fail not_a_point() }
  y = read_coordinate(edit scanner)
  if is_bracketed and not scanner.eat_token(")") { fail not_a_point() }
  Point { x, y }
}

fn read_coordinate(edit scanner: Scanner) -> Integer {
  is_negative = scanner.eat_token("-")
  size = Integer.parse_decimal(scanner.eat_word(digits), system.no_limit) else fail not_a_point()
  if scanner.peek_byte() is some('.' | '/') { fail Refusal("coordinates must be whole numbers") }
  if is_negative { size.neg() } else { size }
}

fn not_a_point() -> Refusal { Refusal("expected a point such as A(3, -2)") }
