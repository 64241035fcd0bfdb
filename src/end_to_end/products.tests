// Marking lines about a product of slopes.
import server/scenarios { CommandResult, run_command }
import /src/main { before_model_proof, with_tool }

test "a product of slopes may be compared with any number" with scenarios {
  with_tool(() => {
    work = """
      A(0, 0) B(5, 1) C(7, 4) D(2, 3)
      Show that ABCD is not a rectangle.
      slope AB * slope BC = 1/5 * 3/2 = 3/10 != -1
      slope AB * slope CD != 2
      slope CD * slope DA = 1/5 * 2/3
      So ABCD is not a rectangle.
      """
    marked = """
      A(0, 0) B(5, 1) C(7, 4) D(2, 3)
      Task: show that ABCD is not a rectangle.
      Given: ABCD is a quadrilateral, as no sides cross and no three points are in a row.

      3  right     slope AB * slope BC = 1/5 * 3/2 = 3/10 != -1
      4  right     slope AB * slope CD != 2
      5  WRONG     slope CD * slope DA = 1/5 * 2/3
                     In fact slope CD = 1/5 and slope DA = 3/2. Your working comes to 2/15.
      6  right     So ABCD is not a rectangle.

      Marks: 3 out of 4. The conclusion is right, and the true steps prove what was asked, but a line needs mending.
      """
    expect before_model_proof(work) == CommandResult { exit_code: 1, stdout: marked }
  })
}

test "a product is wrong if a segment is vertical, and unread with < or >" with scenarios {
  with_tool(() => {
    work = """
      A(0, 0) B(4, 3) C(4, 8) D(0, 5)
      Show that ABCD is a rhombus.
      AB = BC = CD = DA
      slope AB * slope BC != -1
      slope AB * slope DA != 2
      slope AB * slope AC > 0
      So ABCD is a rhombus.
      So ABCD is a square.
      """
    marked = """
      A(0, 0) B(4, 3) C(4, 8) D(0, 5)
      Task: show that ABCD is a rhombus.
      Given: ABCD is a quadrilateral, as no sides cross and no three points are in a row.

      3  right     AB = BC = CD = DA
      4  WRONG     slope AB * slope BC != -1
                     BC is vertical, so it has no slope to work with.
      5  WRONG     slope AB * slope DA != 2
                     DA is vertical, so it has no slope to work with.
      6  UNREAD    slope AB * slope AC > 0
                     This doesn't count: < and > compare a sum of two squared lengths with a third.
      7  right     So ABCD is a rhombus.
      8  WRONG     So ABCD is a square.
                     In fact ABCD is a rhombus.

      Marks: 2 out of 4. The true steps are enough, but the conclusion is missing, wrong or too general.

      # Model proof for A(0, 0) B(4, 3) C(4, 8) D(0, 5)
      # Given: ABCD is a quadrilateral, as no sides cross and no three points are in a row.
      AB^2 = 25             # (4 - 0)^2 + (3 - 0)^2
      BC^2 = 25             # (4 - 4)^2 + (8 - 3)^2
      AB^2 = BC^2           # both are 25
      CD^2 = 25             # (0 - 4)^2 + (5 - 8)^2
      BC^2 = CD^2           # both are 25
      DA^2 = 25             # (0 - 0)^2 + (0 - 5)^2
      CD^2 = DA^2           # both are 25
      So ABCD is a rhombus  # a quadrilateral with four equal sides is a rhombus

      """
    expect run_command("mark", input: work) == CommandResult { exit_code: 1, stdout: marked }
  })
}

test "a product that's compared with -1 proves that neither segment is vertical" with scenarios {
  with_tool(() => {
    work = """
      A(0, 0) B(4, 0) C(5, 2) D(1, 2)
      Show that ABCD is not a rectangle.
      slope AB = 0
      slope BC * slope AC != -1
      So ABCD is not a rectangle.
      """
    marked = """
      A(0, 0) B(4, 0) C(5, 2) D(1, 2)
      Task: show that ABCD is not a rectangle.
      Given: ABCD is a quadrilateral, as no sides cross and no three points are in a row.

      3  right     slope AB = 0
      4  right     slope BC * slope AC != -1
      5  right     So ABCD is not a rectangle.

      Marks: 4 out of 4. The conclusion is right, and the steps prove it.

      # Model proof for A(0, 0) B(4, 0) C(5, 2) D(1, 2)
      # Given: ABCD is a quadrilateral, as no sides cross and no three points are in a row.
      slope AB = 0                   # (0 - 0)/(4 - 0)
      slope BC = 2                   # (2 - 0)/(5 - 4)
      AB is not perpendicular to BC  # their slopes don't multiply to -1
      So ABCD is not a rectangle     # a rectangle has four right angles

      """
    expect run_command("mark", input: work) == CommandResult { exit_code: 0, stdout: marked }
  })
}

test "a product that's compared with another number doesn't rule out a vertical segment"
    with scenarios {
  with_tool(() => {
    work = """
      A(0, 0) B(4, 0) C(5, 2) D(1, 2)
      Show that ABCD is not a rectangle.
      slope AB = 0
      slope BC * slope AC != 2
      So ABCD is not a rectangle.
      """
    marked = """
      A(0, 0) B(4, 0) C(5, 2) D(1, 2)
      Task: show that ABCD is not a rectangle.
      Given: ABCD is a quadrilateral, as no sides cross and no three points are in a row.

      3  right     slope AB = 0
      4  right     slope BC * slope AC != 2
      5  UNPROVED  So ABCD is not a rectangle.
                     It's true that ABCD is not a rectangle, but the usual theorems don't lead to it from the true steps.

      Marks: 2 out of 4. The conclusion is right, but the true steps aren't enough to prove it.
      The steps would be enough with slope BC = 2.

      # Model proof for A(0, 0) B(4, 0) C(5, 2) D(1, 2)
      # Given: ABCD is a quadrilateral, as no sides cross and no three points are in a row.
      slope AB = 0                   # (0 - 0)/(4 - 0)
      slope BC = 2                   # (2 - 0)/(5 - 4)
      AB is not perpendicular to BC  # their slopes don't multiply to -1
      So ABCD is not a rectangle     # a rectangle has four right angles

      """
    expect run_command("mark", input: work) == CommandResult { exit_code: 1, stdout: marked }
  })
}
