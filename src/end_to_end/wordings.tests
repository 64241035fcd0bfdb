// Marking tasks and conclusions, in each way that they may be worded.
import server/scenarios { CommandResult, run_command }
import /src/main { before_model_proof, with_tool }

test "a task about points in a row is stated and concluded in those words" with scenarios {
  with_tool(() => {
    marked = run_command("mark", input: "0,0 0,2 0,4\nshow that A, B and C are collinear").stdout
    expect marked.contains("\nTask: show that A, B and C are collinear.\n")
    expect marked.contains("\nSo A, B and C are collinear  # points are in a row exactly when")
  })
}

test "a task may begin with Explain why" with scenarios {
  with_tool(() => {
    work = """
      A(0, 0) B(4, 3) C(4, 8) D(0, 5)
      Explain why ABCD is a rhombus.
      The midpoint of AC is ((0 + 4)/2, (0 + 8)/2) = (2, 4)
      midpoint BD = ((4 + 0)/2, 4)
      The slope of BD is (5 - 3)/(0 - 4) = 2/-4 = -0.5
      slope AC × slope BD = 2 × (-1/2) = -1
      slope BC = (8 - 3)/(4 - 4) = 5/0 = undefined
      So ABCD is a rhombus.
      """
    marked = """
      A(0, 0) B(4, 3) C(4, 8) D(0, 5)
      Task: show that ABCD is a rhombus.
      Given: ABCD is a quadrilateral, as no sides cross and no three points are in a row.

      3  right     The midpoint of AC is ((0 + 4)/2, (0 + 8)/2) = (2, 4)
      4  right     midpoint BD = ((4 + 0)/2, 4)
      5  right     The slope of BD is (5 - 3)/(0 - 4) = 2/-4 = -0.5
      6  right     slope AC × slope BD = 2 × (-1/2) = -1
      7  right     slope BC = (8 - 3)/(4 - 4) = 5/0 = undefined
      8  right     So ABCD is a rhombus.

      Marks: 4 out of 4. The conclusion is right, and the steps prove it.
      """
    expect before_model_proof(work) == CommandResult { exit_code: 0, stdout: marked }
  })
}

test "a task may begin with Verify" with scenarios {
  with_tool(() => {
    work = """
      A(0, 0) B(4, 1) C(5, 3) D(1, 2)
      Verify that ABCD is a parallelogram but neither a rectangle nor a rhombus.
      the midpoint of AC = the midpoint of BD
      AB isn't perpendicular to BC
      AC isn’t perpendicular to BD
      AB doesn't cross CD
      So ABCD is a parallelogram.
      So ABCD is not a rectangle or a rhombus.
      """
    marked = """
      A(0, 0) B(4, 1) C(5, 3) D(1, 2)
      Task: show that ABCD is a parallelogram, ABCD is not a rectangle and ABCD is not a rhombus.
      Given: ABCD is a quadrilateral, as no sides cross and no three points are in a row.

      3  right     the midpoint of AC = the midpoint of BD
      4  right     AB isn't perpendicular to BC
      5  right     AC isn’t perpendicular to BD
      6  right     AB doesn't cross CD
      7  right     So ABCD is a parallelogram.
      8  right     So ABCD is not a rectangle or a rhombus.

      Marks: 4 out of 4. The conclusion is right, and the steps prove it.
      """
    expect before_model_proof(work) == CommandResult { exit_code: 0, stdout: marked }
  })
}

test "a task in other words is unread, with advice on how to set it" with scenarios {
  with_tool(() => {
    work = """
      A(0, 0) B(4, 3) C(4, 8) D(0, 5)
      Classify ABCD.
      AB^2 = BC^2 = CD^2 = DA^2
      So ABCD is a rhombus.
      """
    marked = """
      A(0, 0) B(4, 3) C(4, 8) D(0, 5)
      Task: name the most specific kind of quadrilateral that ABCD is, if it is one, and prove it.
      Given: ABCD is a quadrilateral, as no sides cross and no three points are in a row.

      2  UNREAD    Classify ABCD.
                     This doesn't count: "classify ABCD" isn't a shape or a claim that I know. If it's the task, begin it with "Show that", or put # before it.
      3  right     AB^2 = BC^2 = CD^2 = DA^2
      4  right     So ABCD is a rhombus.

      Marks: 3 out of 4. The conclusion is right, and the true steps prove what was asked, but a line needs mending.

      ABCD is a rhombus.
      """
    expect before_model_proof(work) == CommandResult { exit_code: 1, stdout: marked }
  })
}

test "a triangle may be named in everyday ways" with scenarios {
  with_tool(() => {
    work = """
      A(0, 0) B(4, 0) C(0, 3)
      Show that the triangle ABC is right-angled.
      AB ⊥ AC
      So A, B and C aren't collinear.
      So the triangle isn't obtuse.
      So △ABC is right.
      """
    marked = """
      A(0, 0) B(4, 0) C(0, 3)
      Task: show that ABC is a right triangle.
      Given: ABC is a triangle, as its points aren't in a row.

      3  right     AB ⊥ AC
      4  right     So A, B and C aren't collinear.
      5  right     So the triangle isn't obtuse.
      6  right     So △ABC is right.

      Marks: 4 out of 4. The conclusion is right, and the steps prove it.
      """
    expect before_model_proof(work) == CommandResult { exit_code: 0, stdout: marked }
  })
}

test "a conclusion or a task may repeat its verb" with scenarios {
  with_tool(() => {
    work = """
      A(0, 0) B(4, 3) C(4, 8) D(0, 5)
      Show that the figure is a rhombus but is not a square.
      AB = BC = CD = DA
      AC != BD
      So it's a parallelogram and is not a rectangle.
      So the quadrilateral ABCD is a rhombus but isn't a square.
      """
    marked = """
      A(0, 0) B(4, 3) C(4, 8) D(0, 5)
      Task: show that ABCD is a rhombus and ABCD is not a square.
      Given: ABCD is a quadrilateral, as no sides cross and no three points are in a row.

      3  right     AB = BC = CD = DA
      4  right     AC != BD
      5  right     So it's a parallelogram and is not a rectangle.
      6  right     So the quadrilateral ABCD is a rhombus but isn't a square.

      Marks: 4 out of 4. The conclusion is right, and the steps prove it.
      """
    expect before_model_proof(work) == CommandResult { exit_code: 0, stdout: marked }
  })
}

test "isn't, ≤ and ≥ are read" with scenarios {
  with_tool(() => {
    work = """
      A(0, 0) B(4, 0) C(0, 3)
      Show that ABC is a right triangle.
      AB^2 + AC^2 ≥ BC^2
      AB^2 + BC^2 ≤ AC^2
      AB^2 + AC^2 = 4^2 + 3^2 = 25 = BC^2
      So ABC isn't obtuse.
      So ABC is a right triangle.
      """
    marked = """
      A(0, 0) B(4, 0) C(0, 3)
      Task: show that ABC is a right triangle.
      Given: ABC is a triangle, as its points aren't in a row.

      3  right     AB^2 + AC^2 ≥ BC^2
      4  WRONG     AB^2 + BC^2 ≤ AC^2
                     In fact AB^2 = 16, BC^2 = 25 and AC^2 = 9.
      5  right     AB^2 + AC^2 = 4^2 + 3^2 = 25 = BC^2
      6  right     So ABC isn't obtuse.
      7  right     So ABC is a right triangle.

      Marks: 3 out of 4. The conclusion is right, and the true steps prove what was asked, but a line needs mending.
      """
    expect before_model_proof(work) == CommandResult { exit_code: 1, stdout: marked }
  })
}
