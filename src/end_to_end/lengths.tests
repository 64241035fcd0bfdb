// Marking lines about lengths, with their roots and rounded values.
import server/scenarios { CommandResult }
import /src/main { before_model_proof, with_tool }

test "a proof may compare lengths without squaring them" with scenarios {
  with_tool(() => {
    work = """
      A(0, 0) B(4, 2) C(3, 4) D(-1, 2)
      Show that ABCD is a rectangle but not a square.
      AB ≅ CD
      BC is congruent to DA
      |AC| = |BD| = 5
      AB > BC
      So ABCD is a rectangle but not a square.
      """
    marked = """
      A(0, 0) B(4, 2) C(3, 4) D(-1, 2)
      Task: show that ABCD is a rectangle and ABCD is not a square.
      Given: ABCD is a quadrilateral, as no sides cross and no three points are in a row.

      3  right     AB ≅ CD
      4  right     BC is congruent to DA
      5  right     |AC| = |BD| = 5
      6  right     AB > BC
      7  right     So ABCD is a rectangle but not a square.

      Marks: 4 out of 4. The conclusion is right, and the steps prove it.
      """
    expect before_model_proof(work) == CommandResult { exit_code: 0, stdout: marked }
  })
}

test "a proof may use the distance formula" with scenarios {
  with_tool(() => {
    work = """
      A(0, 0) B(4, 3) C(4, 8) D(0, 5)
      Show that ABCD is a rhombus.
      AB = sqrt((4 - 0)^2 + (3 - 0)^2) = sqrt(25) = 5
      The length of BC is 8 - 3 = 5
      |CD| = √(4² + 3²) = √25
      DA^2 = 25
      So ABCD is a rhombus.
      """
    marked = """
      A(0, 0) B(4, 3) C(4, 8) D(0, 5)
      Task: show that ABCD is a rhombus.
      Given: ABCD is a quadrilateral, as no sides cross and no three points are in a row.

      3  right     AB = sqrt((4 - 0)^2 + (3 - 0)^2) = sqrt(25) = 5
      4  right     The length of BC is 8 - 3 = 5
      5  right     |CD| = √(4² + 3²) = √25
      6  right     DA^2 = 25
      7  right     So ABCD is a rhombus.

      Marks: 4 out of 4. The conclusion is right, and the steps prove it.
      """
    expect before_model_proof(work) == CommandResult { exit_code: 0, stdout: marked }
  })
}

test "lengths and squared lengths mix in one proof" with scenarios {
  with_tool(() => {
    work = """
      A(0, 0) B(4, 2) C(3, 4)
      AB = √20 = 2√5 ≈ 4.47
      length BC = √5
      AB^2 + BC^2 = (2√5)^2 + (√5)^2 = 25 = AC^2
      So ABC is a right scalene triangle.
      """
    marked = """
      A(0, 0) B(4, 2) C(3, 4)
      Task: name the most specific kind of triangle that ABC is, if it is one, and prove it.
      Given: ABC is a triangle, as its points aren't in a row.

      2  right     AB = √20 = 2√5 ≈ 4.47
      3  right     length BC = √5
      4  right     AB^2 + BC^2 = (2√5)^2 + (√5)^2 = 25 = AC^2
      5  right     So ABC is a right scalene triangle.

      Marks: 4 out of 4. The conclusion is right, and the steps prove it.

      ABC is a right scalene triangle.
      """
    expect before_model_proof(work) == CommandResult { exit_code: 0, stdout: marked }
  })
}

test "wrong lengths are corrected in lengths" with scenarios {
  with_tool(() => {
    work = """
      A(0, 0) B(4, 3) C(4, 8) D(0, 5)
      Show that ABCD is a rhombus.
      AB = sqrt(4^2 + 2^2) = 5
      AB = 4^2 + 3^2
      AB = -5
      AB != -5
      AB = 2.5
      AB ≅ AC
      AC = √80 = 16√5
      AC = √80 = 8.94
      BC = CD = DA = 5
      So ABCD is a rhombus.
      """
    marked = """
      A(0, 0) B(4, 3) C(4, 8) D(0, 5)
      Task: show that ABCD is a rhombus.
      Given: ABCD is a quadrilateral, as no sides cross and no three points are in a row.

       3  WRONG     AB = sqrt(4^2 + 2^2) = 5
                      In fact AB = 5. Your working comes to √20.
       4  WRONG     AB = 4^2 + 3^2
                      In fact AB = 5. Your working comes to 25.
       5  WRONG     AB = -5
                      In fact AB = 5.
       6  right     AB != -5
       7  WRONG     AB = 2.5
                      In fact AB = 5.
       8  WRONG     AB ≅ AC
                      In fact AB = 5 and AC = √80.
       9  WRONG     AC = √80 = 16√5
                      In fact AC = √80.
      10  WRONG     AC = √80 = 8.94
                      In fact AC = √80. Write ≈ before a rounded value.
      11  right     BC = CD = DA = 5
      12  UNPROVED  So ABCD is a rhombus.
                      It's true that ABCD is a rhombus, but the usual theorems don't lead to it from the true steps.

      Marks: 2 out of 4. The conclusion is right, but the true steps aren't enough to prove it.
      The steps would be enough with AB^2 = 25.
      """
    expect before_model_proof(work) == CommandResult { exit_code: 1, stdout: marked }
  })
}

test "rounded lengths prove nothing, even when they agree" with scenarios {
  with_tool(() => {
    work = """
      A(0, 0) B(7, 1) C(5, 5)
      Show that ABC is isosceles.
      AB ≈ 7.07
      AC = √50 = 5 * sqrt(2) ≈ 7.07
      AB = √50 ≈ 7.0
      BC ≈ 4.5
      So ABC is isosceles.
      """
    marked = """
      A(0, 0) B(7, 1) C(5, 5)
      Task: show that ABC is an isosceles triangle.
      Given: ABC is a triangle, as its points aren't in a row.

      3  right     AB ≈ 7.07
                     A rounded length isn't a reason, so give the exact one too.
      4  right     AC = √50 = 5 * sqrt(2) ≈ 7.07
      5  WRONG     AB = √50 ≈ 7.0
                     In fact AB = √50.
      6  right     BC ≈ 4.5
                     A rounded length isn't a reason, so give the exact one too.
      7  UNPROVED  So ABC is isosceles.
                     It's true that ABC is an isosceles triangle, but the usual theorems don't lead to it from the true steps.

      Marks: 2 out of 4. The conclusion is right, but the true steps aren't enough to prove it.
      The steps would be enough with AB^2 = 50.
      """
    expect before_model_proof(work) == CommandResult { exit_code: 1, stdout: marked }
  })
}

test "huge lengths are compared exactly, and a misused root is unread" with scenarios {
  with_tool(() => {
    work = """
      A(0, 0) B(100000000000000000000, 1) C(0, 100000000000000000000)
      Show that ABC is scalene.
      AB = AC
      AB ≈ 100000000000000000000.00
      AC = √16 + 9
      BC = sqrt(-4^2 + 3^2)
      AB is not congruent to AC
      AB < BC
      BC != AC
      So ABC is scalene.
      """
    marked = """
      A(0, 0) B(100000000000000000000, 1) C(0, 100000000000000000000)
      Task: show that ABC is a scalene triangle.
      Given: ABC is a triangle, as its points aren't in a row.

       3  WRONG     AB = AC
                      In fact AB = √10000000000000000000000000000000000000001 and AC = 100000000000000000000.
       4  right     AB ≈ 100000000000000000000.00
                      A rounded length isn't a reason, so give the exact one too.
       5  UNREAD    AC = √16 + 9
                      This doesn't count: a root must stand alone as a length, or be bracketed and squared.
       6  UNREAD    BC = sqrt(-4^2 + 3^2)
                      This doesn't count: a negative number has no square root.
       7  right     AB is not congruent to AC
       8  right     AB < BC
       9  right     BC != AC
      10  right     So ABC is scalene.

      Marks: 3 out of 4. The conclusion is right, and the true steps prove what was asked, but a line needs mending.
      """
    expect before_model_proof(work) == CommandResult { exit_code: 1, stdout: marked }
  })
}
