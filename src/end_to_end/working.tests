// Marking steps that show their working, and lines of arithmetic.
import server/scenarios { CommandResult }
import /src/main { before_model_proof, with_tool }

test "squared lengths may show their working" with scenarios {
  with_tool(() => {
    work = """
      A(0, 0) B(4, 3) C(4, 8) D(0, 5)
      Show that ABCD is a rhombus.
      AB^2 = (4 - 0)^2 + (3 - 0)^2 = 16 + 9 = 25
      BC² = 0² + 5² = 25
      CD^2 = (-4)^2 + (-3)^2
      DA^2 = 30 - 10/2*3 + 10 = 25
      So ABCD is a rhombus.
      """
    marked = """
      A(0, 0) B(4, 3) C(4, 8) D(0, 5)
      Task: show that ABCD is a rhombus.
      Given: ABCD is a quadrilateral, as no sides cross and no three points are in a row.

      3  right     AB^2 = (4 - 0)^2 + (3 - 0)^2 = 16 + 9 = 25
      4  right     BC² = 0² + 5² = 25
      5  right     CD^2 = (-4)^2 + (-3)^2
      6  right     DA^2 = 30 - 10/2*3 + 10 = 25
      7  right     So ABCD is a rhombus.

      Marks: 4 out of 4. The conclusion is right, and the steps prove it.
      """
    expect before_model_proof(work) == CommandResult { exit_code: 0, stdout: marked }
  })
}

test "wrong working is told what it comes to" with scenarios {
  with_tool(() => {
    work = """
      A(0, 0) B(4, 3) C(4, 8) D(0, 5)
      Show that ABCD is a rhombus.
      AB^2 = 4^2 + 2^2 = 25
      BC^2 = 0^2 + 5^2 = 10
      CD^2 = -4^2 + 3^2 = 25
      slope AB = (4 - 0)/(3 - 0)
      midpoint BD = ((4 + 0)/2, (3 - 5)/2)
      DA^2 = 0^2 + 5^2 = 25
      So ABCD is a rhombus.
      """
    marked = """
      A(0, 0) B(4, 3) C(4, 8) D(0, 5)
      Task: show that ABCD is a rhombus.
      Given: ABCD is a quadrilateral, as no sides cross and no three points are in a row.

      3  WRONG     AB^2 = 4^2 + 2^2 = 25
                     In fact AB^2 = 25. Your working comes to 20.
      4  WRONG     BC^2 = 0^2 + 5^2 = 10
                     In fact BC^2 = 25.
      5  WRONG     CD^2 = -4^2 + 3^2 = 25
                     In fact CD^2 = 25. Your working comes to -7.
      6  WRONG     slope AB = (4 - 0)/(3 - 0)
                     In fact slope AB = 3/4. Your working comes to 4/3.
      7  WRONG     midpoint BD = ((4 + 0)/2, (3 - 5)/2)
                     In fact midpoint BD = (2, 4). Your working comes to (2, -1).
      8  right     DA^2 = 0^2 + 5^2 = 25
      9  UNPROVED  So ABCD is a rhombus.
                     It's true that ABCD is a rhombus, but the usual theorems don't lead to it from the true steps.

      Marks: 2 out of 4. The conclusion is right, but the true steps aren't enough to prove it.
      The steps would be enough with AB^2 = 25, BC^2 = 25 and CD^2 = 25.
      """
    expect before_model_proof(work) == CommandResult { exit_code: 1, stdout: marked }
  })
}

test "working that can't be checked is unread" with scenarios {
  with_tool(() => {
    work = """
      A(0, 0) B(4, 3) C(4, 8) D(0, 5)
      Show that ABCD is a rhombus.
      AB^2 = BC^2 = CD^2 = DA^2
      slope BC = (8 - 3)/(4 - 4)
      slope DA = (0 - 0)/(0 - 0) = undefined
      AB^2 = (2^2)^2 + 9
      So ABCD is a rhombus.
      """
    marked = """
      A(0, 0) B(4, 3) C(4, 8) D(0, 5)
      Task: show that ABCD is a rhombus.
      Given: ABCD is a quadrilateral, as no sides cross and no three points are in a row.

      3  right     AB^2 = BC^2 = CD^2 = DA^2
      4  UNREAD    slope BC = (8 - 3)/(4 - 4)
                     This doesn't count: nothing can be divided by 0: a vertical slope is written "undefined".
      5  UNREAD    slope DA = (0 - 0)/(0 - 0) = undefined
                     This doesn't count: nothing can be divided by 0: a vertical slope is written "undefined".
      6  UNREAD    AB^2 = (2^2)^2 + 9
                     This doesn't count: that working is too involved to check.
      7  right     So ABCD is a rhombus.

      Marks: 3 out of 4. The conclusion is right, and the true steps prove what was asked, but a line needs mending.
      """
    expect before_model_proof(work) == CommandResult { exit_code: 1, stdout: marked }
  })
}

test "true arithmetic costs no marks" with scenarios {
  with_tool(() => {
    work = """
      A(0, 0) B(4, 2) C(3, 4)
      Show that ABC is right.
      AB^2 = 20
      BC^2 = 5
      AC^2 = 25
      20 + 5 = 25
      (√20)^2 + (√5)^2 = 5^2 = 25
      20 != 5
      So ABC is right.
      """
    marked = """
      A(0, 0) B(4, 2) C(3, 4)
      Task: show that ABC is a right triangle.
      Given: ABC is a triangle, as its points aren't in a row.

      3  right     AB^2 = 20
      4  right     BC^2 = 5
      5  right     AC^2 = 25
      6  right     20 + 5 = 25
      7  right     (√20)^2 + (√5)^2 = 5^2 = 25
      8  right     20 != 5
      9  right     So ABC is right.

      Marks: 4 out of 4. The conclusion is right, and the steps prove it.
      """
    expect before_model_proof(work) == CommandResult { exit_code: 0, stdout: marked }
  })
}

test "false arithmetic is wrong, and true arithmetic isn't a step" with scenarios {
  with_tool(() => {
    work = """
      A(0, 0) B(4, 2) C(3, 4)
      Show that ABC is right.
      20 + 5 = 25
      4^2 + 3^2 = 16 + 9 = 26
      1/2 * -2 > 0
      So ABC is right.
      """
    marked = """
      A(0, 0) B(4, 2) C(3, 4)
      Task: show that ABC is a right triangle.
      Given: ABC is a triangle, as its points aren't in a row.

      3  right     20 + 5 = 25
      4  WRONG     4^2 + 3^2 = 16 + 9 = 26
                     The numbers come to 25 and 26.
      5  WRONG     1/2 * -2 > 0
                     The numbers come to -1 and 0.
      6  UNPROVED  So ABC is right.
                     It's true that ABC is a right triangle, but the usual theorems don't lead to it from the true steps.

      Marks: 1 out of 4. The conclusion is right, but no true step supports it.
      The steps would be enough with slope AB = 1/2 and slope BC = -2.
      """
    expect before_model_proof(work) == CommandResult { exit_code: 1, stdout: marked }
  })
}
