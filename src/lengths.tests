// Lines about lengths, from their text to their marks and remarks.
import ./sample_work { entry_for, expect_judged, marking_of, remark_on, rhombus_task }
import ./samples { Sketch, figure_of }

fn marks_for(lines: Str) -> Int { marking_of(lines).grade.marks }

// Each segment's name, both ways round, with its squared length by the school formula.
fn squares_in(sketch: Sketch) -> List<(Text, Int)> {
  var squares = List<(Text, Int)>()
  for from, (x1, y1) in sketch.points() {
    for to, (x2, y2) in sketch.points() {
      name = "{Char("ABCD"[from])}{Char("ABCD"[to])}"
      if from != to { squares.push((name, (x2 - x1).pow(2) + (y2 - y1).pow(2))) }
    }
  }

  squares
}

test "a length is read as its squared form is, however it's named" {
  name = each("AB", "BA", "|AB|", "| AB |", "length AB", "The length of AB", "length(AB)")
  (line, squared) = each(
    ("_ = 5", "AB^2 = 25"),
    ("_ is 8 - 3", "AB^2 = 25"),
    ("10/2 is _", "AB^2 = 25"),
    ("_ ≠ 4", "AB^2 != 16"),
    ("_ isn't 4", "AB^2 != 16"),
    ("_ is CD", "AB^2 = CD^2"),
    ("_ != AC", "AB^2 != AC^2"),
    ("_ < AC", "AB^2 < AC^2"),
    ("AC > _", "AB^2 < AC^2"),
    ("_ is sqrt(25)", "AB^2 = 25"),
    ("2√6.25 = _ = .5 × Sqrt(100)", "25 = AB^2 = 25"),
    ("_ = √((2√5)² + (√5)²) = (√5)^2", "AB^2 = 25 = 25"),
    ("_ != 4 sqrt(5)", "AB^2 != 80"),
    ("5.0 = CD = _", "25 = CD^2 = AB^2"),
    ("_≅BC", "AB^2 = BC^2"),
    ("CD ≅ _ ≅ BC = 5", "CD^2 = AB^2 = BC^2 = 25"),
    ("1. So _ is congruent to BC.", "AB^2 = BC^2"),
    ("AC is not congruent to _", "AB^2 != AC^2"),
    ("_ isn’t congruent to AC", "AB^2 != AC^2"),
  )
  expect entry_for(squared) is :step(_)
  expect entry_for(line.replace("_", name)) == entry_for(squared)
}

test "a squared length gets the same reading and remark with bars, wherever it stands" {
  square = each("|AB|^2", "|BA|²", "| AB | ^2")
  line = each(
    "_ = 4^2 + 3^2 = 25",
    "_ = 24",
    "25 is _",
    "1. So CD^2=_=|BC|^2.",
    "_ != AC^2",
    "_ < AC^2",
    "BD^2 > _",
    "_ + BC^2 = 50",
    "BC^2 + _ < AC^2",
    "|AC|^2 = _ + |BC|^2",
    "_ = BC",
    "_ + BC = AC",
    "AC + BC = _",
    "_ ≅ BC^2",
    "_ ≈ 25",
    "_^2 = 625",
    "AC = √(_ + BC^2)",
  )
  (barred, plain) = (line.replace("_", square), line.replace("_", "AB^2"))
  expect entry_for(barred) == entry_for(plain)
  expect remark_on(barred) == remark_on(plain)
}

test "a length compares with numbers and lengths as the school formula says" (sketch: Sketch) {
  figure = figure_of(sketch.points()) else return
  (name, square) = squares_in(sketch)[0]
  var lines = List<(Text, Bool)>()
  for halves in -14..=14 {
    is_equal = halves > 0 and halves * halves == 4 * square
    lines += [("{name} = {halves}/2", is_equal), ("{halves}/2 != {name}", not is_equal)]
  }

  for miss in -4..=4 {
    lines.push(("{name} = 0.5√{4 * square + miss}", miss == 0))
    lines.push(("{name} != 3 * sqrt({4 * square + miss}/36)", miss != 0))
  }

  for (other, other_square) in squares_in(sketch) {
    is_equal = square == other_square
    lines += [("{name} = {other}", is_equal), ("{name} != {other}", not is_equal)]
    for power in ["", "^2"] {
      lines.push(("{name}{power} < {other}{power}", square < other_square))
      lines.push(("{name}{power} > {other}{power}", square > other_square))
    }
  }

  expect_judged("{figure}", lines)
}

test "two lengths add up to a third just when the point is on the segment, and that's a proof" {
  // Q is between P and R. The other places are beyond each end, and just off the line.
  (middle, is_between) =
    each(("2,1", true), ("4,2", true), ("8,4", false), ("-2,-1", false), ("3,1", false))
  places = Map.of_pairs([('P', "0,0"), ('Q', "{middle}"), ('R', "6,3"), ('S', "0,9")])
  outline = each("PQR", "PQRS", "PQSR", "PSQR").char_list()
  for start in 0..outline.size {
    turned = copy outline[start..] + outline[..start]
    for letters in [turned, turned.reversed()] {
      points = letters.map(letter => "{letter}({places[letter]})").join(" ")
      lines: List<Text> = ["PQ + QR = PR", "RP = RQ + QP", "|PR| is length QP+|QR|"]
      expect_judged(points, lines.map(line => (copy line, is_between)))
      row = "P, Q and R are collinear"
      if is_between {
        expect marks_for("{points}; show {row}; {lines[0]}; so {row}") == 4
      }
    }
  }
}

test "values stand in for a sum or a < only if they're exact" {
  row = "show A, B and C are collinear; so A, B and C are collinear"
  expect marks_for("0,0 3,4 9,12; {row}; AB = 5; BC = 10; AC = 15") == 4
  expect marks_for("3,4 0,0 9,12; {row}; AB = 5; BC^2 = 225; AC = √100") == 4
  expect marks_for("0,0 3,4 6,8; {row}; AB ≅ BC; BC = 5; AC = 10") == 4
  expect marks_for("0,0 3,4 9,12; {row}; AB = 5; BC = 10; 5 + 10 = 15") == 2
  expect marks_for("0,0 3,4 9,12; {row}; AB = 5; BC = 10; AC ≈ 15.0") == 2
  expect marks_for("0,0 3,4 9,12 0,9; so not a quadrilateral; AB = 5; BC = 10; AC = 15") == 4

  scalene = "0,0 4,0 5,4; show scalene; BC < AC; so scalene; AB = 4"
  expect marks_for("{scalene}; BC = √17") == 4
  expect marks_for("{scalene}; BC ≈ 4.12; 4 < 4.12") == 2
}

test "denying a negative length doesn't deny its square" {
  work = "0,0 4,0 4,3 0,3; show not a rhombus; AB = 4; so not a rhombus"
  expect marks_for("{work}; BC != 4") == 4
  expect marks_for("{work}; BC != -4") == 2
  expect marks_for("{rhombus_task}; AB != -5") == 1
}

test "a wrong line about lengths is corrected in lengths" {
  (line, remark) = each(
    ("AC = 80", "In fact AC = √80."),
    ("AB != 5", "In fact AB = 5."),
    ("AB = 0", "In fact AB = 5."),
    ("AC ≅ AB", "In fact AB = 5 and AC = √80."),
    ("AC < AB", "In fact AB = 5 and AC = √80."),
    ("AC^2 < AB^2", "In fact AB^2 = 25 and AC^2 = 80."),
    ("AC = CD + DA", "In fact CD = 5, DA = 5 and AC = √80."),
    ("AB = √(1 + 1/2)", "In fact AB = 5. Your working comes to √(3/2)."),
    ("AB = √(1 + 1/4)", "In fact AB = 5. Your working comes to √(5/4)."),
    ("AB = √(2 + 0.25)", "In fact AB = 5. Your working comes to 3/2."),
    ("AB = √(4 - 4)", "In fact AB = 5. Your working comes to 0."),
    ("AB = 2√(4 + 1)", "In fact AB = 5. Your working comes to √20."),
    ("AB != √(16 + 9)", "In fact AB = 5. Your working comes to 5."),
    ("AB = (√25)^2", "In fact AB = 5. Your working comes to 25."),
    ("AB^2 = (√5)^2", "In fact AB^2 = 25. Your working comes to 5."),
    ("AB = 2 * sqrt(5) = √(16 + 4)", "In fact AB = 5."),
    ("AB = √(3/2)", "In fact AB = 5."),
    ("AC ≈ 8.95", "In fact AC = √80."),
    ("AC = √(64 + 16) ≈ 8.0", "In fact AC = √80."),
    ("AC = √(64 + 17) ≈ 9", "In fact AC = √80. Your working comes to 9."),
    ("AB = 3 - 8", "In fact AB = 5. Your working comes to -5."),
    ("AB = 5 = 2 + 0.5", "In fact AB = 5. Your working comes to 5/2."),
    ("AB = 4 = 2 + 2", "In fact AB = 5."),
  )
  expect remark_on(line) == remark
}

test "any other line about lengths is unread, and is told why" {
  mixed = "a length can't be compared with a squared length, so square both or neither"
  congruent = "only two segments can be congruent, so write = or != here"
  (line, why): (Str, Str) = each(
    ("AB = BC^2", mixed),
    ("AB^2 = 25 = BC", mixed),
    ("AB^2 + BC^2 = AC", mixed),
    ("AB < AC^2", mixed),
    ("AB < 6", "a length is compared with a value by = or !="),
    ("AB ≤ AC", "two lengths, or two squared lengths, are compared with =, !=, < or >"),
    ("AC^2 >= AB^2", "two lengths, or two squared lengths, are compared with =, !=, < or >"),
    ("BD < AB < AC", "only = can be chained, so give !=, < or > a line of its own"),
    ("AB = sqrt 25", "sqrt needs brackets, as in sqrt(25)"),
    ("AC = √(AB^2 + BC^2)", "only numbers go under a root"),
    ("AB ≅ 5", congruent),
    ("AB = 5 ≅ BC", congruent),
    ("AB^2 ≅ BC^2", congruent),
    ("slope AB is not congruent to slope BC", congruent),
    ("AB = slope BC", "those are different kinds of thing, so they can't be compared"),
    ("AB = (4, 3)", "those are different kinds of thing, so they can't be compared"),
    ("|AB = 5", "a length needs a bar on each side, as in |AB|"),
    ("|AB|^3 = 125", "write lengths squared, as in AB^2 = 25"),
    ("|AB|^22 = 25", "write lengths squared, as in AB^2 = 25"),
    ("length AB^2 = 25", "write lengths squared, as in AB^2 = 25"),
    ("|AB^2 = 25", "a length needs a bar on each side, as in |AB|"),
    ("AB^2 + |BC| = AC^2", "expected a segment such as AB"),
    ("AB != BC != AC", "only = can be chained, so give !=, < or > a line of its own"),
    ("AC = 2 * BD", "expected one claim that compares with =, !=, < or >"),
  )
  expect entry_for(line) == :unreadable(why)
}

test "any other sum of lengths is unread" {
  line = each(
    "AB + BC = 10",
    "AB + BC > AC",
    "AB + BC != AC",
    "AB + BC is not AC",
    "AB + BC ≅ AC",
    "AB + BC = AC = BD",
    "BD = AC = AB + BC",
    "AB + CD = AC",
    "AB + BC = BD",
    "AB + BC = AB",
    "AB + BA = AC",
    "AB + BC + CD = AD",
    "AB + BC = AD + DC",
    "AB + 5 = AC",
    "AB + BC = AC^2",
  )
  expect entry_for(line) == :unreadable(
    "lengths are only added to show that three points are in a row, as in AB + BC = AC"
  )
}

test "a length rounds to just one value at each number of places" (sketch: Sketch) {
  figure = figure_of(sketch.points()) else return
  (name, square) = squares_in(sketch)[0]
  var lines = List<(Text, Bool)>()
  for places in 0..=6 {
    for miss in -1..=1 {
      value = (F64(square).sqrt() + F64(miss) / F64(10.pow(places))).to_fixed(places)
      lines.push(("{name} ≈ {value}", miss == 0))
      lines.push(("√{square} = {name} ≈ {value}", miss == 0))
      lines.push(("{name} = √{square + 1} ≈ {value}", false))
      lines.push(("{name} ≈ -{value}", false))
    }
  }

  expect_judged("{figure}", lines)
}

test "a miss is wrong however near it is, and however large the points" {
  // AB is a hair under 10^40 + 0.5/10^40, and B is a hair off AC.
  zeros = "0".repeat(40)
  expect_judged("0,0 1{zeros},1 2{zeros[1..]}1,2", [
    ("AB = 1{zeros}", false),
    ("AB = 1{zeros}.{zeros}5", false),
    ("AB = √(1{zeros}^2 + 1)", true),
    ("AB ≈ 1{zeros}.{zeros}", true),
    ("AB ≈ 1{zeros}.{zeros[1..]}1", false),
    ("AB ≈ 1{zeros}.{zeros}5", true),
    ("AB ≈ 1{zeros}.{zeros}0", false),
    ("AB < BC", true),
    ("AB + BC = AC", false),
  ])
}

test "a rounded value is a true step, but only the rest of its chain is a reason" {
  expect marks_for("{rhombus_task}; AB ≈ 5") == 1
  expect marks_for("{rhombus_task}; AB ≈ 5.000; BC ≈ 5.000; CD ≈ 5.000; DA ≈ 5.000; so rhombus")
    == 2
  expect marks_for("{rhombus_task}; AB = BC ≈ 5.0; CD = DA = 5; so rhombus") == 2
  expect marks_for("{rhombus_task}; AB = BC = CD ≅ DA ≈ 5.0; so rhombus") == 4
  expect marks_for("{rhombus_task}; AB = BC = CD = DA ≈ 5.1; so rhombus") == 1
  expect remark_on("AB = BC ≈ 5.0") == ""
}

test "≈ is advised only if it would mend the first false part, in place of an =" {
  (line, is_advised) = each(
    ("AC = 9", true),
    ("AC is 8.944", true),
    ("√80 = 8.9 = AC", true),
    ("AC = 8.9 = 8.90", true),
    ("AC = 8.94 ≈ 8.9", true),
    ("AC = 8.90 = 8.9", false),
    ("AC = 8.95", false),
    ("AC = -8.94", false),
    ("8.94 = AC", false),
    ("AC = 894/100", false),
    ("AC = √81", false),
    ("AC = 4 + 5 = 9", false),
    ("AC = AB = 8.94", false),
    ("AB != 5", false),
    ("AC^2 = 9", false),
  )
  expect remark_on(line).starts_with("In fact")
  expect remark_on(line).ends_with(". Write ≈ before a rounded value.") == is_advised
}

test "≈ anywhere else is unread" {
  line = each(
    "AB ≈ BC",
    "8.94 ≈ AC",
    "AC ≈ 8.94 ≈ 9",
    "AB ≈ 5 = BC",
    "AB ≈ 10/2",
    "AB ≈ 2 + 3",
    "AB ≈ (5)",
    "AB ≈",
    "AB != 4 ≈ 5",
    "AB < AC ≈ 9",
    "AB^2 ≈ 25",
    "AB^2 = 25 ≈ 25",
    "slope AB = 3/4 ≈ 0.8",
    "5 ≈ 5",
  )
  expect entry_for(line) is :unreadable(why) and why.starts_with("≈ only goes after a length")
}
