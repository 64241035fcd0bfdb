// The mark command's report and exit codes.
import server/scenarios { CommandResult, run_command, write_file }
import /src/main { before_model_proof, refused, with_tool }

const sheet = """
  A(0, 0) B(4, 0) C(5, 2) D(1, 2)
  show parallelogram

  slope AB = slope CD = 0
  slope BC = 1/2
  AB^3 = 64
  so ABCD is a parallelogram
  """

test "mark returns the marked work and a model proof" with scenarios {
  with_tool(() => {
    write_file("sheet", sheet)
    expect run_command("mark sheet") == CommandResult {
      exit_code: 1,
      stdout: """
        A(0, 0) B(4, 0) C(5, 2) D(1, 2)
        Task: show that ABCD is a parallelogram.
        Given: ABCD is a quadrilateral, as no sides cross and no three points are in a row.

        4  right     slope AB = slope CD = 0
        5  WRONG     slope BC = 1/2
                       In fact slope BC = 2.
        6  UNREAD    AB^3 = 64
                       This doesn't count: write lengths squared, as in AB^2 = 25.
        7  UNPROVED  so ABCD is a parallelogram
                       It's true that ABCD is a parallelogram, but the usual theorems don't lead to it from the true steps.

        Marks: 2 out of 4. The conclusion is right, but the true steps aren't enough to prove it.
        The steps would be enough with slope BC = 2 and slope DA = 2.

        # Model proof for A(0, 0) B(4, 0) C(5, 2) D(1, 2)
        # Given: ABCD is a quadrilateral, as no sides cross and no three points are in a row.
        slope AB = 0                # (0 - 0)/(4 - 0)
        slope CD = 0                # (2 - 2)/(1 - 5)
        AB is parallel to CD        # their slopes are equal
        slope BC = 2                # (2 - 0)/(5 - 4)
        slope DA = 2                # (0 - 2)/(0 - 1)
        BC is parallel to DA        # their slopes are equal
        So ABCD is a parallelogram  # a quadrilateral with both pairs of opposite sides parallel is a parallelogram

        """,
    }
  })
}

test "steps, arithmetic and conclusions are told apart on one sheet" with scenarios {
  with_tool(() => {
    work = """
      A(0, 0) B(4, 3) C(4, 8) D(0, 5)
      Show that ABCD is a rhombus.
      AB is 5
      20 + 5 is 25
      0.1 + 0.2 is 0.4
      25 <= 25
      So the triangle ABC is isosceles
      So quadrilateral ACBD is a rhombus
      BC = CD = DA = 5 ≈ 5.0
      So quadrilateral CBAD is a rhombus
      """
    marked = """
      A(0, 0) B(4, 3) C(4, 8) D(0, 5)
      Task: show that ABCD is a rhombus.
      Given: ABCD is a quadrilateral, as no sides cross and no three points are in a row.

       3  right     AB is 5
       4  right     20 + 5 is 25
       5  WRONG     0.1 + 0.2 is 0.4
                      The numbers come to 3/10 and 2/5.
       6  UNREAD    25 <= 25
                      This doesn't count: compare with a slope, a midpoint or a squared length.
       7  UNREAD    So the triangle ABC is isosceles
                      This doesn't count: the figure is ABCD, not the triangle ABC.
       8  UNREAD    So quadrilateral ACBD is a rhombus
                      This doesn't count: the figure is ABCD, not ACBD.
       9  right     BC = CD = DA = 5 ≈ 5.0
      10  right     So quadrilateral CBAD is a rhombus

      Marks: 3 out of 4. The conclusion is right, and the true steps prove what was asked, but a line needs mending.

      # Model proof for A(0, 0) B(4, 3) C(4, 8) D(0, 5)
      # Given: ABCD is a quadrilateral, as no sides cross and no three points are in a row.
      AB^2 = 25             # (4 - 0)^2 + (3 - 0)^2
      BC^2 = 25             # (4 - 4)^2 + (8 - 3)^2
      AB^2 = BC^2           # both are 25
      CD^2 = 25             # (0 - 4)^2 + (5 - 8)^2
      BC^2 = CD^2           # both are 25
      DA^2 = 25             # (0 - 0)^2 + (0 - 5)^2
      CD^2 = DA^2           # both are 25
      So ABCD is a rhombus  # a quadrilateral with four equal sides is a rhombus

      """
    write_file("sheet.txt", work)
    expect run_command("mark sheet.txt") == CommandResult { exit_code: 1, stdout: marked }
  })
}

test "the first example in README.md runs as shown" with scenarios {
  with_tool(() => {
    work = run_command("new rhombus --seed 7").stdout + """
      AC is perpendicular to BD
      midpoint AC = (3/2, 5/2)
      midpoint BD = (3/2, 2)
      So ABCD is a rhombus.
      """
    marked = """
      A(5, -1) B(4, 5) C(-2, 6) D(-1, 0)
      Task: show that ABCD is a rhombus.
      Given: ABCD is a quadrilateral, as no sides cross and no three points are in a row.

      6  right     AC is perpendicular to BD
      7  right     midpoint AC = (3/2, 5/2)
      8  WRONG     midpoint BD = (3/2, 2)
                     In fact midpoint BD = (3/2, 5/2).
      9  UNPROVED  So ABCD is a rhombus.
                     It's true that ABCD is a rhombus, but the usual theorems don't lead to it from the true steps.

      Marks: 2 out of 4. The conclusion is right, but the true steps aren't enough to prove it.
      The steps would be enough with midpoint BD = (3/2, 5/2).
      """
    expect before_model_proof(work) == CommandResult { exit_code: 1, stdout: marked }
    expect run_command("mark", input: work.replace("(3/2, 2)", "(3/2, 5/2)")).exit_code == 0
  })
}

test "mark's exit codes" with scenarios {
  with_tool(() => {
    expect run_command("mark", input: "0,0 4,0 0,3\nshow right\nAB ⊥ AC\n∴ right").exit_code == 0
    expect run_command("mark", input: "0,0 4,0 0,3\nshow right\n∴ right").exit_code == 1
    expect run_command("mark", input: "0,0 4,0 0,3\nshow obtuse") == refused(
      "line 2: nobody can show that ABC is an obtuse triangle, since ABC is a right scalene triangle"
    )
    expect run_command("mark absent") == refused("\"absent\": no such file or folder")
  })
}
