// Marking lines about a product of slopes.
import server/scenarios { CommandResult }
import /src/main { before_model_proof, with_tool }

test "a product of slopes may be compared with any number" with scenarios {
  with_tool(() => {
    work = """
      A(0, 0) B(5, 1) C(7, 4) D(2, 3)
      Show that ABCD is not a rectangle.
      slope AB * slope BC = 1/5 * 3/2 = 3/10 != -1
      slope AB * slope CD != 2
      slope CD * slope DA = 1/5 * 2/3
      So ABCD is not a rectangle.
      """
    marked = """
      A(0, 0) B(5, 1) C(7, 4) D(2, 3)
      Task: show that ABCD is not a rectangle.
      Given: ABCD is a quadrilateral, as no sides cross and no three points are in a row.

      3  right     slope AB * slope BC = 1/5 * 3/2 = 3/10 != -1
      4  right     slope AB * slope CD != 2
      5  WRONG     slope CD * slope DA = 1/5 * 2/3
                     In fact slope CD = 1/5 and slope DA = 3/2. Your working comes to 2/15.
      6  right     So ABCD is not a rectangle.

      Marks: 3 out of 4. The conclusion is right, and the true steps prove what was asked, but a line needs mending.
      """
    expect before_model_proof(work) == CommandResult { exit_code: 1, stdout: marked }
  })
}
