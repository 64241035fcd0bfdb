// These tests run the real main on a simulated machine.
import server/scenarios { CommandResult, run_command, write_file }

fn with_tool(scene: fn()) { scenarios.run(main, autostart: false, scene) }

fn refused(why: Str) -> CommandResult {
  CommandResult { exit_code: 2, stderr: "graphproof: {why}\n" }
}

test "prove names the figure and shows why" with scenarios {
  with_tool(() => {
    expect run_command("prove P(0,0) Q(2,1) R(0,5) S(-2,1)") == CommandResult {
      stdout: """
        PQRS is a kite.

        # Model proof for P(0, 0) Q(2, 1) R(0, 5) S(-2, 1)
        # Given: PQRS is a quadrilateral, as no sides cross and no three points are in a row.
        QR^2 = 20          # (0 - 2)^2 + (5 - 1)^2
        RS^2 = 20          # (-2 - 0)^2 + (1 - 5)^2
        QR^2 = RS^2        # both are 20
        PQ^2 = 5           # (2 - 0)^2 + (1 - 0)^2
        SP^2 = 5           # (0 - (-2))^2 + (0 - 1)^2
        PQ^2 = SP^2        # both are 5
        RS^2 != SP^2       # 20 isn't 5
        So PQRS is a kite  # a quadrilateral with two pairs of equal adjacent sides, not all equal, is a kite

        """,
    }

    expect run_command("prove -4,0 0,0 0,3").stdout
      .starts_with("ABC is a right scalene triangle.\n")
    expect run_command("prove 0,0 1,1 0,0") == refused("A and C are the same point")
  })
}

test "prove shows why points make no figure" with scenarios {
  with_tool(() => {
    expect run_command("prove 0,0 4,0 0,3 4,3").stdout == """
      ABCD is not a quadrilateral.

      # Model proof for A(0, 0) B(4, 0) C(0, 3) D(4, 3)
      BC crosses DA                   # they meet at (2, 3/2)
      So ABCD is not a quadrilateral  # a quadrilateral's sides don't cross

      """
    expect run_command("prove 2,0 2,9 2,4").stdout == """
      ABC is not a triangle.

      # Model proof for A(2, 0) B(2, 9) C(2, 4)
      slope AB is undefined     # it's vertical: both ends have x = 2
      slope BC is undefined     # it's vertical: both ends have x = 2
      slope AB = slope BC       # both are vertical
      So ABC is not a triangle  # no three corners of a triangle are in a row

      """
  })
}

const sheet = """
  A(0, 0) B(4, 0) C(5, 2) D(1, 2)
  show parallelogram

  slope AB = slope CD = 0
  slope BC = 1/2
  AB^3 = 64
  so ABCD is a parallelogram
  """

test "mark returns the marked work and a model proof" with scenarios {
  with_tool(() => {
    write_file("sheet", sheet)
    expect run_command("mark sheet") == CommandResult {
      exit_code: 1,
      stdout: """
        A(0, 0) B(4, 0) C(5, 2) D(1, 2)
        Task: show that ABCD is a parallelogram.
        Given: ABCD is a quadrilateral, as no sides cross and no three points are in a row.

        4  right     slope AB = slope CD = 0
        5  WRONG     slope BC = 1/2
                       In fact slope BC = 2.
        6  UNREAD    AB^3 = 64
                       This doesn't count: write lengths squared, as in AB^2 = 25.
        7  UNPROVED  so ABCD is a parallelogram
                       It's true that ABCD is a parallelogram, but the usual theorems don't lead to it from the true steps.

        Marks: 2 out of 4. The conclusion is right, but the true steps aren't enough to prove it.
        The steps would be enough with slope BC = 2 and slope DA = 2.

        # Model proof for A(0, 0) B(4, 0) C(5, 2) D(1, 2)
        # Given: ABCD is a quadrilateral, as no sides cross and no three points are in a row.
        slope AB = 0                # (0 - 0)/(4 - 0)
        slope CD = 0                # (2 - 2)/(1 - 5)
        AB is parallel to CD        # their slopes are equal
        slope BC = 2                # (2 - 0)/(5 - 4)
        slope DA = 2                # (0 - 2)/(0 - 1)
        BC is parallel to DA        # their slopes are equal
        So ABCD is a parallelogram  # a quadrilateral with both pairs of opposite sides parallel is a parallelogram

        """,
    }
  })
}

test "a task about points in a row is stated and concluded in those words" with scenarios {
  with_tool(() => {
    marked = run_command("mark", input: "0,0 0,2 0,4\nshow that A, B and C are collinear").stdout
    expect marked.contains("\nTask: show that A, B and C are collinear.\n")
    expect marked.contains("\nSo A, B and C are collinear  # points are in a row exactly when")
  })
}

test "mark's exit codes" with scenarios {
  with_tool(() => {
    expect run_command("mark", input: "0,0 4,0 0,3\nshow right\nAB ⊥ AC\n∴ right").exit_code == 0
    expect run_command("mark", input: "0,0 4,0 0,3\nshow right\n∴ right").exit_code == 1
    expect run_command("mark", input: "0,0 4,0 0,3\nshow obtuse") == refused(
      "line 2: nobody can show that ABC is an obtuse triangle, since ABC is a right scalene triangle"
    )
    expect run_command("mark absent") == refused("\"absent\": no such file or folder")
  })
}

test "new makes a sheet that can be marked, and says how to make it again" with scenarios {
  with_tool(() => {
    blank = run_command("new right trapezoid").stdout
    expect blank.contains("\nShow that ABCD is a right trapezoid.\n")
    expect run_command("mark", input: blank).stdout.contains("Marks: 0 out of 4.")

    again = blank.lines()[0].trim_prefix("# Made by: graphproof ")
    expect run_command(again).stdout == blank
    expect run_command("mark", input: run_command("{again} --answer").stdout).exit_code == 0
  })
}

test "a seed makes the sheet that it always has" with scenarios {
  with_tool(() => {
    expect run_command("new quadrilateral --seed 7").stdout == """
      # Made by: graphproof new quadrilateral --seed 7
      A(-7, -10) B(1, -4) C(-4, 2) D(-10, -6)
      Show that ABCD is an irregular quadrilateral.

      # Write one step on each line below, and end with your conclusion.

      """
    expect run_command("new rhombus --seed 7 --answer").stdout == """
      # Made by: graphproof new rhombus --seed 7
      A(5, -1) B(4, 5) C(-2, 6) D(-1, 0)
      Show that ABCD is a rhombus.

      # Model proof for A(5, -1) B(4, 5) C(-2, 6) D(-1, 0)
      # Given: ABCD is a quadrilateral, as no sides cross and no three points are in a row.
      AB^2 = 37             # (4 - 5)^2 + (5 - (-1))^2
      BC^2 = 37             # (-2 - 4)^2 + (6 - 5)^2
      AB^2 = BC^2           # both are 37
      CD^2 = 37             # (-1 - (-2))^2 + (0 - 6)^2
      BC^2 = CD^2           # both are 37
      DA^2 = 37             # (5 - (-1))^2 + (-1 - 0)^2
      CD^2 = DA^2           # both are 37
      So ABCD is a rhombus  # a quadrilateral with four equal sides is a rhombus

      """
  })
}

test "new refuses what it can't make" with scenarios {
  with_tool(() => {
    expect run_command("new equilateral")
      == refused("no three whole-number points make an equilateral triangle")
    expect run_command("new circle").stderr
      .starts_with("graphproof: choose one of these shapes: triangle, ")
  })
}

test "new makes a sheet from three points" with scenarios {
  with_tool(() => {
    expect run_command("new parallelogram --from 'A(0, 0) B(5, 1) C(7, 4)'") == CommandResult {
      stdout: """
        # Made by: graphproof new parallelogram --from "A(0, 0) B(5, 1) C(7, 4)"
        A(0, 0) B(5, 1) C(7, 4) D(2, 3)
        Show that ABCD is a parallelogram.

        # Write one step on each line below, and end with your conclusion.

        """,
    }

    expect run_command("new rectangle --answer --from 'P(-1,2) Q(3,0) R(4,2)'") == CommandResult {
      stdout: """
        # Made by: graphproof new rectangle --from "P(-1, 2) Q(3, 0) R(4, 2)"
        P(-1, 2) Q(3, 0) R(4, 2) S(0, 4)
        Show that PQRS is a rectangle.

        # Model proof for P(-1, 2) Q(3, 0) R(4, 2) S(0, 4)
        # Given: PQRS is a quadrilateral, as no sides cross and no three points are in a row.
        slope PQ = -1/2             # (0 - 2)/(3 - (-1))
        slope RS = -1/2             # (4 - 2)/(0 - 4)
        PQ is parallel to RS        # their slopes are equal
        slope QR = 2                # (2 - 0)/(4 - 3)
        slope SP = 2                # (2 - 4)/(-1 - 0)
        QR is parallel to SP        # their slopes are equal
        So PQRS is a parallelogram  # a quadrilateral with both pairs of opposite sides parallel is a parallelogram
        PQ is perpendicular to QR   # their slopes multiply to -1
        So PQRS is a rectangle      # a parallelogram with a right angle is a rectangle

        """,
    }

    expect run_command("new rhombus --from '0,0 30,40 80,40'") == CommandResult {
      stdout: """
        # Made by: graphproof new rhombus --from "A(0, 0) B(30, 40) C(80, 40)"
        A(0, 0) B(30, 40) C(80, 40) D(50, 0)
        Show that ABCD is a rhombus.

        # Write one step on each line below, and end with your conclusion.

        """,
    }

    expect run_command("new square --from 'A(1, 1) Y(4, 1) Z(4, 4)'") == CommandResult {
      stdout: """
        # Made by: graphproof new square --from "A(1, 1) Y(4, 1) Z(4, 4)"
        A(1, 1) Y(4, 1) Z(4, 4) B(1, 4)
        Show that AYZB is a square.

        # Write one step on each line below, and end with your conclusion.

        """,
    }
  })
}

test "a sheet from three points says how to make it again" with scenarios {
  with_tool(() => {
    blank = run_command("new Rectangle --from '-1,2; 3,−0; Z = (04, 2)'").stdout
    expect blank.lines()[1] == "A(-1, 2) B(3, 0) Z(4, 2) C(0, 4)"
    expect run_command(blank.lines()[0].trim_prefix("# Made by: graphproof ")).stdout == blank
  })
}

test "new refuses three points that won't do, and --from with anything else" with scenarios {
  other_shape = "--from makes only a parallelogram, a rectangle, a rhombus or a square"
  (arguments, why): (Str, Str) = each(
    (
      "rectangle --from 'A(0, 0) B(5, 1) C(7, 4)'",
      "a rectangle needs a right angle, but AB and BC aren't perpendicular",
    ),
    (
      "parallelogram --from '0,0 4,0 4,3'",
      "ABCD would be a rectangle, which is more special than a parallelogram",
    ),
    ("parallelogram --from '0,0 1,1 2,2'", "the three points are in a row"),
    ("parallelogram --from '0,0 1,1 0,0'", "A and C are the same point"),
    (
      "parallelogram --from 'A(0, 0) B(5, 1) C(7, 4) D(2, 3)'",
      "expected three points, but there's more",
    ),
    ("parallelogram --from '0,0 5,1'", "expected three points on one line, but found 2"),
    ("parallelogram --from ''", "expected three points on one line, but found 0"),
    ("parallelogram --from '0,0 5,1 7,4' --seed 0", "give --from or --seed, but not both"),
    ("square --from 0,0 1,0 1,1", "put all three points after --from, in one pair of quotes"),
    ("triangle --from '0,0 5,1 7,4'", other_shape),
    ("quadrilateral --from '0,0 5,1 7,4'", other_shape),
    ("circle --from '0,0 5,1 7,4'", other_shape),
  )
  with_tool(() => { expect run_command("new {arguments}") == refused(why) })
}

// Marks the work, and leaves the model proof out of what's printed.
fn before_model_proof(work: Str) -> CommandResult {
  marked = run_command("mark", input: work)
  CommandResult { ..marked, stdout: marked.stdout.cut_text("\n\n# Model proof").0 }
}

test "squared lengths may show their working" with scenarios {
  with_tool(() => {
    work = """
      A(0, 0) B(4, 3) C(4, 8) D(0, 5)
      Show that ABCD is a rhombus.
      AB^2 = (4 - 0)^2 + (3 - 0)^2 = 16 + 9 = 25
      BC² = 0² + 5² = 25
      CD^2 = (-4)^2 + (-3)^2
      DA^2 = 30 - 10/2*3 + 10 = 25
      So ABCD is a rhombus.
      """
    marked = """
      A(0, 0) B(4, 3) C(4, 8) D(0, 5)
      Task: show that ABCD is a rhombus.
      Given: ABCD is a quadrilateral, as no sides cross and no three points are in a row.

      3  right     AB^2 = (4 - 0)^2 + (3 - 0)^2 = 16 + 9 = 25
      4  right     BC² = 0² + 5² = 25
      5  right     CD^2 = (-4)^2 + (-3)^2
      6  right     DA^2 = 30 - 10/2*3 + 10 = 25
      7  right     So ABCD is a rhombus.

      Marks: 4 out of 4. The conclusion is right, and the steps prove it.
      """
    expect before_model_proof(work) == CommandResult { exit_code: 0, stdout: marked }
  })
}

test "a sound but unusual argument is only told that the usual theorems don't reach it"
    with scenarios {
  with_tool(() => {
    work = """
      A(0, 0) B(4, 0) C(0, 3)
      Show that ABC is scalene.
      AB ⊥ AC
      AB^2 = 16
      BC^2 = 25
      So ABC is scalene.
      """
    marked = """
      A(0, 0) B(4, 0) C(0, 3)
      Task: show that ABC is a scalene triangle.
      Given: ABC is a triangle, as its points aren't in a row.

      3  right     AB ⊥ AC
      4  right     AB^2 = 16
      5  right     BC^2 = 25
      6  UNPROVED  So ABC is scalene.
                     It's true that ABC is a scalene triangle, but the usual theorems don't lead to it from the true steps.

      Marks: 2 out of 4. The conclusion is right, but the true steps aren't enough to prove it.
      The steps would be enough with AC^2 = 9.
      """
    expect before_model_proof(work) == CommandResult { exit_code: 1, stdout: marked }
  })
}

test "wrong working is told what it comes to" with scenarios {
  with_tool(() => {
    work = """
      A(0, 0) B(4, 3) C(4, 8) D(0, 5)
      Show that ABCD is a rhombus.
      AB^2 = 4^2 + 2^2 = 25
      BC^2 = 0^2 + 5^2 = 10
      CD^2 = -4^2 + 3^2 = 25
      slope AB = (4 - 0)/(3 - 0)
      midpoint BD = ((4 + 0)/2, (3 - 5)/2)
      DA^2 = 0^2 + 5^2 = 25
      So ABCD is a rhombus.
      """
    marked = """
      A(0, 0) B(4, 3) C(4, 8) D(0, 5)
      Task: show that ABCD is a rhombus.
      Given: ABCD is a quadrilateral, as no sides cross and no three points are in a row.

      3  WRONG     AB^2 = 4^2 + 2^2 = 25
                     In fact AB^2 = 25. Your working comes to 20.
      4  WRONG     BC^2 = 0^2 + 5^2 = 10
                     In fact BC^2 = 25.
      5  WRONG     CD^2 = -4^2 + 3^2 = 25
                     In fact CD^2 = 25. Your working comes to -7.
      6  WRONG     slope AB = (4 - 0)/(3 - 0)
                     In fact slope AB = 3/4. Your working comes to 4/3.
      7  WRONG     midpoint BD = ((4 + 0)/2, (3 - 5)/2)
                     In fact midpoint BD = (2, 4). Your working comes to (2, -1).
      8  right     DA^2 = 0^2 + 5^2 = 25
      9  UNPROVED  So ABCD is a rhombus.
                     It's true that ABCD is a rhombus, but the usual theorems don't lead to it from the true steps.

      Marks: 2 out of 4. The conclusion is right, but the true steps aren't enough to prove it.
      The steps would be enough with AB^2 = 25, BC^2 = 25 and CD^2 = 25.
      """
    expect before_model_proof(work) == CommandResult { exit_code: 1, stdout: marked }
  })
}

test "working that can't be checked is unread" with scenarios {
  with_tool(() => {
    work = """
      A(0, 0) B(4, 3) C(4, 8) D(0, 5)
      Show that ABCD is a rhombus.
      AB^2 = BC^2 = CD^2 = DA^2
      slope BC = (8 - 3)/(4 - 4)
      slope DA = (0 - 0)/(0 - 0) = undefined
      AB^2 = (2^2)^2 + 9
      So ABCD is a rhombus.
      """
    marked = """
      A(0, 0) B(4, 3) C(4, 8) D(0, 5)
      Task: show that ABCD is a rhombus.
      Given: ABCD is a quadrilateral, as no sides cross and no three points are in a row.

      3  right     AB^2 = BC^2 = CD^2 = DA^2
      4  UNREAD    slope BC = (8 - 3)/(4 - 4)
                     This doesn't count: nothing can be divided by 0: a vertical slope is written "undefined".
      5  UNREAD    slope DA = (0 - 0)/(0 - 0) = undefined
                     This doesn't count: nothing can be divided by 0: a vertical slope is written "undefined".
      6  UNREAD    AB^2 = (2^2)^2 + 9
                     This doesn't count: that working is too involved to check.
      7  right     So ABCD is a rhombus.

      Marks: 3 out of 4. The conclusion is right, and the true steps prove what was asked, but a line needs mending.
      """
    expect before_model_proof(work) == CommandResult { exit_code: 1, stdout: marked }
  })
}

test "isn't, ≤ and ≥ are read" with scenarios {
  with_tool(() => {
    work = """
      A(0, 0) B(4, 0) C(0, 3)
      Show that ABC is a right triangle.
      AB^2 + AC^2 ≥ BC^2
      AB^2 + BC^2 ≤ AC^2
      AB^2 + AC^2 = 4^2 + 3^2 = 25 = BC^2
      So ABC isn't obtuse.
      So ABC is a right triangle.
      """
    marked = """
      A(0, 0) B(4, 0) C(0, 3)
      Task: show that ABC is a right triangle.
      Given: ABC is a triangle, as its points aren't in a row.

      3  right     AB^2 + AC^2 ≥ BC^2
      4  WRONG     AB^2 + BC^2 ≤ AC^2
                     In fact AB^2 = 16, BC^2 = 25 and AC^2 = 9.
      5  right     AB^2 + AC^2 = 4^2 + 3^2 = 25 = BC^2
      6  right     So ABC isn't obtuse.
      7  right     So ABC is a right triangle.

      Marks: 3 out of 4. The conclusion is right, and the true steps prove what was asked, but a line needs mending.
      """
    expect before_model_proof(work) == CommandResult { exit_code: 1, stdout: marked }
  })
}

test "a task may begin with Explain why" with scenarios {
  with_tool(() => {
    work = """
      A(0, 0) B(4, 3) C(4, 8) D(0, 5)
      Explain why ABCD is a rhombus.
      The midpoint of AC is ((0 + 4)/2, (0 + 8)/2) = (2, 4)
      midpoint BD = ((4 + 0)/2, 4)
      The slope of BD is (5 - 3)/(0 - 4) = 2/-4 = -0.5
      slope AC × slope BD = 2 × (-1/2) = -1
      slope BC = (8 - 3)/(4 - 4) = 5/0 = undefined
      So ABCD is a rhombus.
      """
    marked = """
      A(0, 0) B(4, 3) C(4, 8) D(0, 5)
      Task: show that ABCD is a rhombus.
      Given: ABCD is a quadrilateral, as no sides cross and no three points are in a row.

      3  right     The midpoint of AC is ((0 + 4)/2, (0 + 8)/2) = (2, 4)
      4  right     midpoint BD = ((4 + 0)/2, 4)
      5  right     The slope of BD is (5 - 3)/(0 - 4) = 2/-4 = -0.5
      6  right     slope AC × slope BD = 2 × (-1/2) = -1
      7  right     slope BC = (8 - 3)/(4 - 4) = 5/0 = undefined
      8  right     So ABCD is a rhombus.

      Marks: 4 out of 4. The conclusion is right, and the steps prove it.
      """
    expect before_model_proof(work) == CommandResult { exit_code: 0, stdout: marked }
  })
}

test "a task may begin with Verify" with scenarios {
  with_tool(() => {
    work = """
      A(0, 0) B(4, 1) C(5, 3) D(1, 2)
      Verify that ABCD is a parallelogram but neither a rectangle nor a rhombus.
      the midpoint of AC = the midpoint of BD
      AB isn't perpendicular to BC
      AC isn’t perpendicular to BD
      AB doesn't cross CD
      So ABCD is a parallelogram.
      So ABCD is not a rectangle or a rhombus.
      """
    marked = """
      A(0, 0) B(4, 1) C(5, 3) D(1, 2)
      Task: show that ABCD is a parallelogram, ABCD is not a rectangle and ABCD is not a rhombus.
      Given: ABCD is a quadrilateral, as no sides cross and no three points are in a row.

      3  right     the midpoint of AC = the midpoint of BD
      4  right     AB isn't perpendicular to BC
      5  right     AC isn’t perpendicular to BD
      6  right     AB doesn't cross CD
      7  right     So ABCD is a parallelogram.
      8  right     So ABCD is not a rectangle or a rhombus.

      Marks: 4 out of 4. The conclusion is right, and the steps prove it.
      """
    expect before_model_proof(work) == CommandResult { exit_code: 0, stdout: marked }
  })
}

test "a task in other words is unread, with advice on how to set it" with scenarios {
  with_tool(() => {
    work = """
      A(0, 0) B(4, 3) C(4, 8) D(0, 5)
      Classify ABCD.
      AB^2 = BC^2 = CD^2 = DA^2
      So ABCD is a rhombus.
      """
    marked = """
      A(0, 0) B(4, 3) C(4, 8) D(0, 5)
      Task: name the most specific kind of quadrilateral that ABCD is, if it is one, and prove it.
      Given: ABCD is a quadrilateral, as no sides cross and no three points are in a row.

      2  UNREAD    Classify ABCD.
                     This doesn't count: "classify ABCD" isn't a shape or a claim that I know. If it's the task, begin it with "Show that", or put # before it.
      3  right     AB^2 = BC^2 = CD^2 = DA^2
      4  right     So ABCD is a rhombus.

      Marks: 3 out of 4. The conclusion is right, and the true steps prove what was asked, but a line needs mending.

      ABCD is a rhombus.
      """
    expect before_model_proof(work) == CommandResult { exit_code: 1, stdout: marked }
  })
}

test "the angle opposite a shorter side needn't be shown to be acute" with scenarios {
  with_tool(() => {
    work = """
      A(0, 0) B(4, 1) C(1, 5)
      Show that ABC is acute.
      AC > AB
      BC^2 < AC^2
      AB^2 + BC^2 > AC^2
      So ABC is acute.
      """
    marked = """
      A(0, 0) B(4, 1) C(1, 5)
      Task: show that ABC is an acute triangle.
      Given: ABC is a triangle, as its points aren't in a row.

      3  right     AC > AB
      4  right     BC^2 < AC^2
      5  right     AB^2 + BC^2 > AC^2
      6  right     So ABC is acute.

      Marks: 4 out of 4. The conclusion is right, and the steps prove it.
      """
    expect before_model_proof(work) == CommandResult { exit_code: 0, stdout: marked }
  })
}

test "a proof may compare lengths without squaring them" with scenarios {
  with_tool(() => {
    work = """
      A(0, 0) B(4, 2) C(3, 4) D(-1, 2)
      Show that ABCD is a rectangle but not a square.
      AB ≅ CD
      BC is congruent to DA
      |AC| = |BD| = 5
      AB > BC
      So ABCD is a rectangle but not a square.
      """
    marked = """
      A(0, 0) B(4, 2) C(3, 4) D(-1, 2)
      Task: show that ABCD is a rectangle and ABCD is not a square.
      Given: ABCD is a quadrilateral, as no sides cross and no three points are in a row.

      3  right     AB ≅ CD
      4  right     BC is congruent to DA
      5  right     |AC| = |BD| = 5
      6  right     AB > BC
      7  right     So ABCD is a rectangle but not a square.

      Marks: 4 out of 4. The conclusion is right, and the steps prove it.
      """
    expect before_model_proof(work) == CommandResult { exit_code: 0, stdout: marked }
  })
}

test "lengths that add up show that points are collinear" with scenarios {
  with_tool(() => {
    work = """
      A(0, 0) B(2, 1) C(6, 3)
      Show that A, B and C are collinear.
      AB + AC = BC
      AC = AB + BC
      So A, B and C are collinear.
      """
    marked = """
      A(0, 0) B(2, 1) C(6, 3)
      Task: show that A, B and C are collinear.

      3  WRONG     AB + AC = BC
                     In fact AB = √5, AC = √45 and BC = √20.
      4  right     AC = AB + BC
      5  right     So A, B and C are collinear.

      Marks: 3 out of 4. The conclusion is right, and the true steps prove what was asked, but a line needs mending.
      """
    expect before_model_proof(work) == CommandResult { exit_code: 1, stdout: marked }
  })
}

test "a proof may use the distance formula" with scenarios {
  with_tool(() => {
    work = """
      A(0, 0) B(4, 3) C(4, 8) D(0, 5)
      Show that ABCD is a rhombus.
      AB = sqrt((4 - 0)^2 + (3 - 0)^2) = sqrt(25) = 5
      The length of BC is 8 - 3 = 5
      |CD| = √(4² + 3²) = √25
      DA^2 = 25
      So ABCD is a rhombus.
      """
    marked = """
      A(0, 0) B(4, 3) C(4, 8) D(0, 5)
      Task: show that ABCD is a rhombus.
      Given: ABCD is a quadrilateral, as no sides cross and no three points are in a row.

      3  right     AB = sqrt((4 - 0)^2 + (3 - 0)^2) = sqrt(25) = 5
      4  right     The length of BC is 8 - 3 = 5
      5  right     |CD| = √(4² + 3²) = √25
      6  right     DA^2 = 25
      7  right     So ABCD is a rhombus.

      Marks: 4 out of 4. The conclusion is right, and the steps prove it.
      """
    expect before_model_proof(work) == CommandResult { exit_code: 0, stdout: marked }
  })
}

test "wrong lengths are corrected in lengths" with scenarios {
  with_tool(() => {
    work = """
      A(0, 0) B(4, 3) C(4, 8) D(0, 5)
      Show that ABCD is a rhombus.
      AB = sqrt(4^2 + 2^2) = 5
      AB = 4^2 + 3^2
      AB = -5
      AB != -5
      AB = 2.5
      AB ≅ AC
      AC = √80 = 16√5
      AC = √80 = 8.94
      BC = CD = DA = 5
      So ABCD is a rhombus.
      """
    marked = """
      A(0, 0) B(4, 3) C(4, 8) D(0, 5)
      Task: show that ABCD is a rhombus.
      Given: ABCD is a quadrilateral, as no sides cross and no three points are in a row.

       3  WRONG     AB = sqrt(4^2 + 2^2) = 5
                      In fact AB = 5. Your working comes to √20.
       4  WRONG     AB = 4^2 + 3^2
                      In fact AB = 5. Your working comes to 25.
       5  WRONG     AB = -5
                      In fact AB = 5.
       6  right     AB != -5
       7  WRONG     AB = 2.5
                      In fact AB = 5.
       8  WRONG     AB ≅ AC
                      In fact AB = 5 and AC = √80.
       9  WRONG     AC = √80 = 16√5
                      In fact AC = √80.
      10  WRONG     AC = √80 = 8.94
                      In fact AC = √80. Write ≈ before a rounded value.
      11  right     BC = CD = DA = 5
      12  UNPROVED  So ABCD is a rhombus.
                      It's true that ABCD is a rhombus, but the usual theorems don't lead to it from the true steps.

      Marks: 2 out of 4. The conclusion is right, but the true steps aren't enough to prove it.
      The steps would be enough with AB^2 = 25.
      """
    expect before_model_proof(work) == CommandResult { exit_code: 1, stdout: marked }
  })
}

test "rounded lengths prove nothing, even when they agree" with scenarios {
  with_tool(() => {
    work = """
      A(0, 0) B(7, 1) C(5, 5)
      Show that ABC is isosceles.
      AB ≈ 7.07
      AC = √50 = 5 * sqrt(2) ≈ 7.07
      AB = √50 ≈ 7.0
      BC ≈ 4.5
      So ABC is isosceles.
      """
    marked = """
      A(0, 0) B(7, 1) C(5, 5)
      Task: show that ABC is an isosceles triangle.
      Given: ABC is a triangle, as its points aren't in a row.

      3  right     AB ≈ 7.07
                     A rounded length isn't a reason, so give the exact one too.
      4  right     AC = √50 = 5 * sqrt(2) ≈ 7.07
      5  WRONG     AB = √50 ≈ 7.0
                     In fact AB = √50.
      6  right     BC ≈ 4.5
                     A rounded length isn't a reason, so give the exact one too.
      7  UNPROVED  So ABC is isosceles.
                     It's true that ABC is an isosceles triangle, but the usual theorems don't lead to it from the true steps.

      Marks: 2 out of 4. The conclusion is right, but the true steps aren't enough to prove it.
      The steps would be enough with AB^2 = 50.
      """
    expect before_model_proof(work) == CommandResult { exit_code: 1, stdout: marked }
  })
}

test "lengths and squared lengths mix in one proof" with scenarios {
  with_tool(() => {
    work = """
      A(0, 0) B(4, 2) C(3, 4)
      AB = √20 = 2√5 ≈ 4.47
      length BC = √5
      AB^2 + BC^2 = (2√5)^2 + (√5)^2 = 25 = AC^2
      So ABC is a right scalene triangle.
      """
    marked = """
      A(0, 0) B(4, 2) C(3, 4)
      Task: name the most specific kind of triangle that ABC is, if it is one, and prove it.
      Given: ABC is a triangle, as its points aren't in a row.

      2  right     AB = √20 = 2√5 ≈ 4.47
      3  right     length BC = √5
      4  right     AB^2 + BC^2 = (2√5)^2 + (√5)^2 = 25 = AC^2
      5  right     So ABC is a right scalene triangle.

      Marks: 4 out of 4. The conclusion is right, and the steps prove it.

      ABC is a right scalene triangle.
      """
    expect before_model_proof(work) == CommandResult { exit_code: 0, stdout: marked }
  })
}

test "huge lengths are compared exactly, and a misused root is unread" with scenarios {
  with_tool(() => {
    work = """
      A(0, 0) B(100000000000000000000, 1) C(0, 100000000000000000000)
      Show that ABC is scalene.
      AB = AC
      AB ≈ 100000000000000000000.00
      AC = √16 + 9
      BC = sqrt(-4^2 + 3^2)
      AB is not congruent to AC
      AB < BC
      BC != AC
      So ABC is scalene.
      """
    marked = """
      A(0, 0) B(100000000000000000000, 1) C(0, 100000000000000000000)
      Task: show that ABC is a scalene triangle.
      Given: ABC is a triangle, as its points aren't in a row.

       3  WRONG     AB = AC
                      In fact AB = √10000000000000000000000000000000000000001 and AC = 100000000000000000000.
       4  right     AB ≈ 100000000000000000000.00
                      A rounded length isn't a reason, so give the exact one too.
       5  UNREAD    AC = √16 + 9
                      This doesn't count: a root must stand alone as a length, or be bracketed and squared.
       6  UNREAD    BC = sqrt(-4^2 + 3^2)
                      This doesn't count: a negative number has no square root.
       7  right     AB is not congruent to AC
       8  right     AB < BC
       9  right     BC != AC
      10  right     So ABC is scalene.

      Marks: 3 out of 4. The conclusion is right, and the true steps prove what was asked, but a line needs mending.
      """
    expect before_model_proof(work) == CommandResult { exit_code: 1, stdout: marked }
  })
}

test "two comparisons make a triangle scalene, and a square may have bars" with scenarios {
  with_tool(() => {
    work = """
      A(0, 0) B(6, 0) C(1, 3)
      Show that ABC is scalene.
      AC < BC
      |AB|^2 > |BC|²
      So ABC is scalene.
      """
    marked = """
      A(0, 0) B(6, 0) C(1, 3)
      Task: show that ABC is a scalene triangle.
      Given: ABC is a triangle, as its points aren't in a row.

      3  right     AC < BC
      4  right     |AB|^2 > |BC|²
      5  right     So ABC is scalene.

      Marks: 4 out of 4. The conclusion is right, and the steps prove it.
      """
    expect before_model_proof(work) == CommandResult { exit_code: 0, stdout: marked }
  })
}

test "two lengths that are both longer than a third may be equal" with scenarios {
  with_tool(() => {
    work = """
      A(0, 0) B(6, 0) C(1, 3)
      Show that ABC is scalene.
      AC < BC
      AC < AB
      |AB|^2 = 35
      So ABC is scalene.
      """
    marked = """
      A(0, 0) B(6, 0) C(1, 3)
      Task: show that ABC is a scalene triangle.
      Given: ABC is a triangle, as its points aren't in a row.

      3  right     AC < BC
      4  right     AC < AB
      5  WRONG     |AB|^2 = 35
                     In fact AB^2 = 36.
      6  UNPROVED  So ABC is scalene.
                     It's true that ABC is a scalene triangle, but the usual theorems don't lead to it from the true steps.

      Marks: 2 out of 4. The conclusion is right, but the true steps aren't enough to prove it.
      The steps would be enough with AB^2 = 36 and BC^2 = 34.
      """
    expect before_model_proof(work) == CommandResult { exit_code: 1, stdout: marked }
  })
}

test "a triangle may be named in everyday ways" with scenarios {
  with_tool(() => {
    work = """
      A(0, 0) B(4, 0) C(0, 3)
      Show that the triangle ABC is right-angled.
      AB ⊥ AC
      So A, B and C aren't collinear.
      So the triangle isn't obtuse.
      So △ABC is right.
      """
    marked = """
      A(0, 0) B(4, 0) C(0, 3)
      Task: show that ABC is a right triangle.
      Given: ABC is a triangle, as its points aren't in a row.

      3  right     AB ⊥ AC
      4  right     So A, B and C aren't collinear.
      5  right     So the triangle isn't obtuse.
      6  right     So △ABC is right.

      Marks: 4 out of 4. The conclusion is right, and the steps prove it.
      """
    expect before_model_proof(work) == CommandResult { exit_code: 0, stdout: marked }
  })
}

test "a conclusion or a task may repeat its verb" with scenarios {
  with_tool(() => {
    work = """
      A(0, 0) B(4, 3) C(4, 8) D(0, 5)
      Show that the figure is a rhombus but is not a square.
      AB = BC = CD = DA
      AC != BD
      So it's a parallelogram and is not a rectangle.
      So the quadrilateral ABCD is a rhombus but isn't a square.
      """
    marked = """
      A(0, 0) B(4, 3) C(4, 8) D(0, 5)
      Task: show that ABCD is a rhombus and ABCD is not a square.
      Given: ABCD is a quadrilateral, as no sides cross and no three points are in a row.

      3  right     AB = BC = CD = DA
      4  right     AC != BD
      5  right     So it's a parallelogram and is not a rectangle.
      6  right     So the quadrilateral ABCD is a rhombus but isn't a square.

      Marks: 4 out of 4. The conclusion is right, and the steps prove it.
      """
    expect before_model_proof(work) == CommandResult { exit_code: 0, stdout: marked }
  })
}

test "true arithmetic costs no marks" with scenarios {
  with_tool(() => {
    work = """
      A(0, 0) B(4, 2) C(3, 4)
      Show that ABC is right.
      AB^2 = 20
      BC^2 = 5
      AC^2 = 25
      20 + 5 = 25
      (√20)^2 + (√5)^2 = 5^2 = 25
      20 != 5
      So ABC is right.
      """
    marked = """
      A(0, 0) B(4, 2) C(3, 4)
      Task: show that ABC is a right triangle.
      Given: ABC is a triangle, as its points aren't in a row.

      3  right     AB^2 = 20
      4  right     BC^2 = 5
      5  right     AC^2 = 25
      6  right     20 + 5 = 25
      7  right     (√20)^2 + (√5)^2 = 5^2 = 25
      8  right     20 != 5
      9  right     So ABC is right.

      Marks: 4 out of 4. The conclusion is right, and the steps prove it.
      """
    expect before_model_proof(work) == CommandResult { exit_code: 0, stdout: marked }
  })
}

test "false arithmetic is wrong, and true arithmetic isn't a step" with scenarios {
  with_tool(() => {
    work = """
      A(0, 0) B(4, 2) C(3, 4)
      Show that ABC is right.
      20 + 5 = 25
      4^2 + 3^2 = 16 + 9 = 26
      1/2 * -2 > 0
      So ABC is right.
      """
    marked = """
      A(0, 0) B(4, 2) C(3, 4)
      Task: show that ABC is a right triangle.
      Given: ABC is a triangle, as its points aren't in a row.

      3  right     20 + 5 = 25
      4  WRONG     4^2 + 3^2 = 16 + 9 = 26
                     The numbers come to 25 and 26.
      5  WRONG     1/2 * -2 > 0
                     The numbers come to -1 and 0.
      6  UNPROVED  So ABC is right.
                     It's true that ABC is a right triangle, but the usual theorems don't lead to it from the true steps.

      Marks: 1 out of 4. The conclusion is right, but no true step supports it.
      The steps would be enough with slope AB = 1/2 and slope BC = -2.
      """
    expect before_model_proof(work) == CommandResult { exit_code: 1, stdout: marked }
  })
}

test "a product of slopes may be compared with any number" with scenarios {
  with_tool(() => {
    work = """
      A(0, 0) B(5, 1) C(7, 4) D(2, 3)
      Show that ABCD is not a rectangle.
      slope AB * slope BC = 1/5 * 3/2 = 3/10 != -1
      slope AB * slope CD != 2
      slope CD * slope DA = 1/5 * 2/3
      So ABCD is not a rectangle.
      """
    marked = """
      A(0, 0) B(5, 1) C(7, 4) D(2, 3)
      Task: show that ABCD is not a rectangle.
      Given: ABCD is a quadrilateral, as no sides cross and no three points are in a row.

      3  right     slope AB * slope BC = 1/5 * 3/2 = 3/10 != -1
      4  right     slope AB * slope CD != 2
      5  WRONG     slope CD * slope DA = 1/5 * 2/3
                     In fact slope CD = 1/5 and slope DA = 3/2. Your working comes to 2/15.
      6  right     So ABCD is not a rectangle.

      Marks: 3 out of 4. The conclusion is right, and the true steps prove what was asked, but a line needs mending.
      """
    expect before_model_proof(work) == CommandResult { exit_code: 1, stdout: marked }
  })
}

test "three lengths that add up show that points are collinear" with scenarios {
  with_tool(() => {
    work = """
      A(0, 0) B(2, 1) C(6, 3)
      Show that A, B and C are collinear.
      AB = √5
      BC = 2√5
      AC^2 = 45
      So A, B and C are collinear.
      """
    marked = """
      A(0, 0) B(2, 1) C(6, 3)
      Task: show that A, B and C are collinear.

      3  right     AB = √5
      4  right     BC = 2√5
      5  right     AC^2 = 45
      6  right     So A, B and C are collinear.

      Marks: 4 out of 4. The conclusion is right, and the steps prove it.
      """
    expect before_model_proof(work) == CommandResult { exit_code: 0, stdout: marked }
  })
}

test "two lengths stand in for the < between them" with scenarios {
  with_tool(() => {
    work = """
      A(0, 0) B(4, 0) C(5, 4)
      Show that ABC is scalene.
      AB = 4
      BC = √17
      BC < AC
      So ABC is scalene.
      """
    marked = """
      A(0, 0) B(4, 0) C(5, 4)
      Task: show that ABC is a scalene triangle.
      Given: ABC is a triangle, as its points aren't in a row.

      3  right     AB = 4
      4  right     BC = √17
      5  right     BC < AC
      6  right     So ABC is scalene.

      Marks: 4 out of 4. The conclusion is right, and the steps prove it.
      """
    expect before_model_proof(work) == CommandResult { exit_code: 0, stdout: marked }
  })
}

test "Pythagoras' converse holds between a side and a diagonal" with scenarios {
  with_tool(() => {
    work = """
      A(0, 0) B(5, 0) C(4, 2) D(-1, 2)
      Show that ABCD is a parallelogram.
      AC^2 + BC^2 = AB^2
      AC^2 + DA^2 = CD^2
      AB || CD
      So ABCD is a parallelogram.
      """
    marked = """
      A(0, 0) B(5, 0) C(4, 2) D(-1, 2)
      Task: show that ABCD is a parallelogram.
      Given: ABCD is a quadrilateral, as no sides cross and no three points are in a row.

      3  right     AC^2 + BC^2 = AB^2
      4  right     AC^2 + DA^2 = CD^2
      5  right     AB || CD
      6  right     So ABCD is a parallelogram.

      Marks: 4 out of 4. The conclusion is right, and the steps prove it.
      """
    expect before_model_proof(work) == CommandResult { exit_code: 0, stdout: marked }
  })
}
