// The new command, from a seed and from three points.
import server/scenarios { CommandResult, run_command }
import /src/main { refused, with_tool }

test "new makes a sheet that can be marked, and says how to make it again" with scenarios {
  with_tool(() => {
    blank = run_command("new right trapezoid").stdout
    expect blank.contains("\nShow that ABCD is a right trapezoid.\n")
    expect run_command("mark", input: blank).stdout.contains("Marks: 0 out of 4.")

    again = blank.lines()[0].trim_prefix("# Made by: graphproof ")
    expect run_command(again).stdout == blank
    expect run_command("mark", input: run_command("{again} --answer").stdout).exit_code == 0
  })
}

test "a seed makes the sheet that it always has" with scenarios {
  with_tool(() => {
    expect run_command("new quadrilateral --seed 7").stdout == """
      # Made by: graphproof new quadrilateral --seed 7
      A(-7, -10) B(1, -4) C(-4, 2) D(-10, -6)
      Show that ABCD is an irregular quadrilateral.

      # Write one step on each line below, and end with your conclusion.

      """
    expect run_command("new rhombus --seed 7 --answer").stdout == """
      # Made by: graphproof new rhombus --seed 7
      A(5, -1) B(4, 5) C(-2, 6) D(-1, 0)
      Show that ABCD is a rhombus.

      # Model proof for A(5, -1) B(4, 5) C(-2, 6) D(-1, 0)
      # Given: ABCD is a quadrilateral, as no sides cross and no three points are in a row.
      AB^2 = 37             # (4 - 5)^2 + (5 - (-1))^2
      BC^2 = 37             # (-2 - 4)^2 + (6 - 5)^2
      AB^2 = BC^2           # both are 37
      CD^2 = 37             # (-1 - (-2))^2 + (0 - 6)^2
      BC^2 = CD^2           # both are 37
      DA^2 = 37             # (5 - (-1))^2 + (-1 - 0)^2
      CD^2 = DA^2           # both are 37
      So ABCD is a rhombus  # a quadrilateral with four equal sides is a rhombus

      """
  })
}

test "a seed makes a blank sheet on a plain parallelogram" with scenarios {
  with_tool(() => {
    expect run_command("new parallelogram --seed 19") == CommandResult {
      stdout: """
        # Made by: graphproof new parallelogram --seed 19
        A(4, -6) B(0, -4) C(-7, -6) D(-3, -8)
        Show that ABCD is a parallelogram.

        # Write one step on each line below, and end with your conclusion.

        """,
    }
  })
}

test "new refuses what it can't make" with scenarios {
  with_tool(() => {
    expect run_command("new equilateral")
      == refused("no three whole-number points make an equilateral triangle")
    expect run_command("new circle").stderr
      .starts_with("graphproof: choose one of these shapes: triangle, ")
  })
}

test "new makes a sheet from three points" with scenarios {
  with_tool(() => {
    expect run_command("new parallelogram --from 'A(0, 0) B(5, 1) C(7, 4)'") == CommandResult {
      stdout: """
        # Made by: graphproof new parallelogram --from "A(0, 0) B(5, 1) C(7, 4)"
        A(0, 0) B(5, 1) C(7, 4) D(2, 3)
        Show that ABCD is a parallelogram.

        # Write one step on each line below, and end with your conclusion.

        """,
    }

    expect run_command("new rectangle --answer --from 'P(-1,2) Q(3,0) R(4,2)'") == CommandResult {
      stdout: """
        # Made by: graphproof new rectangle --from "P(-1, 2) Q(3, 0) R(4, 2)"
        P(-1, 2) Q(3, 0) R(4, 2) S(0, 4)
        Show that PQRS is a rectangle.

        # Model proof for P(-1, 2) Q(3, 0) R(4, 2) S(0, 4)
        # Given: PQRS is a quadrilateral, as no sides cross and no three points are in a row.
        slope PQ = -1/2             # (0 - 2)/(3 - (-1))
        slope RS = -1/2             # (4 - 2)/(0 - 4)
        PQ is parallel to RS        # their slopes are equal
        slope QR = 2                # (2 - 0)/(4 - 3)
        slope SP = 2                # (2 - 4)/(-1 - 0)
        QR is parallel to SP        # their slopes are equal
        So PQRS is a parallelogram  # a quadrilateral with both pairs of opposite sides parallel is a parallelogram
        PQ is perpendicular to QR   # their slopes multiply to -1
        So PQRS is a rectangle      # a parallelogram with a right angle is a rectangle

        """,
    }

    expect run_command("new rhombus --from '0,0 30,40 80,40'") == CommandResult {
      stdout: """
        # Made by: graphproof new rhombus --from "A(0, 0) B(30, 40) C(80, 40)"
        A(0, 0) B(30, 40) C(80, 40) D(50, 0)
        Show that ABCD is a rhombus.

        # Write one step on each line below, and end with your conclusion.

        """,
    }

    expect run_command("new square --from 'A(1, 1) Y(4, 1) Z(4, 4)'") == CommandResult {
      stdout: """
        # Made by: graphproof new square --from "A(1, 1) Y(4, 1) Z(4, 4)"
        A(1, 1) Y(4, 1) Z(4, 4) B(1, 4)
        Show that AYZB is a square.

        # Write one step on each line below, and end with your conclusion.

        """,
    }
  })
}

test "a sheet from three points says how to make it again" with scenarios {
  with_tool(() => {
    blank = run_command("new Rectangle --from '-1,2; 3,−0; Z = (04, 2)'").stdout
    expect blank.lines()[1] == "A(-1, 2) B(3, 0) Z(4, 2) C(0, 4)"
    expect run_command(blank.lines()[0].trim_prefix("# Made by: graphproof ")).stdout == blank
  })
}

test "new refuses three points that won't do, and --from with anything else" with scenarios {
  other_shape = "--from makes only a parallelogram, a rectangle, a rhombus or a square"
  (arguments, why): (Str, Str) = each(
    (
      "rectangle --from 'A(0, 0) B(5, 1) C(7, 4)'",
      "a rectangle needs a right angle, but AB and BC aren't perpendicular",
    ),
    (
      "parallelogram --from '0,0 4,0 4,3'",
      "ABCD would be a rectangle, which is more special than a parallelogram",
    ),
    (
      "parallelogram --from '0,0 3,4 8,4'",
      "ABCD would be a rhombus, which is more special than a parallelogram",
    ),
    ("parallelogram --from '0,0 1,1 2,2'", "the three points are in a row"),
    ("parallelogram --from '0,0 1,1 0,0'", "A and C are the same point"),
    (
      "parallelogram --from 'A(0, 0) B(5, 1) C(7, 4) D(2, 3)'",
      "expected three points, but there's more",
    ),
    ("parallelogram --from '0,0 5,1'", "expected three points on one line, but found 2"),
    ("parallelogram --from ''", "expected three points on one line, but found 0"),
    ("parallelogram --from '0,0 5,1 7,4' --seed 0", "give --from or --seed, but not both"),
    ("square --from 0,0 1,0 1,1", "put all three points after --from, in one pair of quotes"),
    ("triangle --from '0,0 5,1 7,4'", other_shape),
    ("quadrilateral --from '0,0 5,1 7,4'", other_shape),
    ("circle --from '0,0 5,1 7,4'", other_shape),
  )
  with_tool(() => { expect run_command("new {arguments}") == refused(why) })
}
