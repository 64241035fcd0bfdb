// Which theorems the marker lets a student leave unstated.
import server/scenarios { CommandResult }
import /src/main { before_model_proof, with_tool }

test "the angle opposite a shorter side needn't be shown to be acute" with scenarios {
  with_tool(() => {
    work = """
      A(0, 0) B(4, 1) C(1, 5)
      Show that ABC is acute.
      AC > AB
      BC^2 < AC^2
      AB^2 + BC^2 > AC^2
      So ABC is acute.
      """
    marked = """
      A(0, 0) B(4, 1) C(1, 5)
      Task: show that ABC is an acute triangle.
      Given: ABC is a triangle, as its points aren't in a row.

      3  right     AC > AB
      4  right     BC^2 < AC^2
      5  right     AB^2 + BC^2 > AC^2
      6  right     So ABC is acute.

      Marks: 4 out of 4. The conclusion is right, and the steps prove it.
      """
    expect before_model_proof(work) == CommandResult { exit_code: 0, stdout: marked }
  })
}

test "two comparisons make a triangle scalene, and a square may have bars" with scenarios {
  with_tool(() => {
    work = """
      A(0, 0) B(6, 0) C(1, 3)
      Show that ABC is scalene.
      AC < BC
      |AB|^2 > |BC|²
      So ABC is scalene.
      """
    marked = """
      A(0, 0) B(6, 0) C(1, 3)
      Task: show that ABC is a scalene triangle.
      Given: ABC is a triangle, as its points aren't in a row.

      3  right     AC < BC
      4  right     |AB|^2 > |BC|²
      5  right     So ABC is scalene.

      Marks: 4 out of 4. The conclusion is right, and the steps prove it.
      """
    expect before_model_proof(work) == CommandResult { exit_code: 0, stdout: marked }
  })
}

test "two lengths that are both longer than a third may be equal" with scenarios {
  with_tool(() => {
    work = """
      A(0, 0) B(6, 0) C(1, 3)
      Show that ABC is scalene.
      AC < BC
      AC < AB
      |AB|^2 = 35
      So ABC is scalene.
      """
    marked = """
      A(0, 0) B(6, 0) C(1, 3)
      Task: show that ABC is a scalene triangle.
      Given: ABC is a triangle, as its points aren't in a row.

      3  right     AC < BC
      4  right     AC < AB
      5  WRONG     |AB|^2 = 35
                     In fact AB^2 = 36.
      6  UNPROVED  So ABC is scalene.
                     It's true that ABC is a scalene triangle, but the usual theorems don't lead to it from the true steps.

      Marks: 2 out of 4. The conclusion is right, but the true steps aren't enough to prove it.
      The steps would be enough with AB^2 = 36 and BC^2 = 34.
      """
    expect before_model_proof(work) == CommandResult { exit_code: 1, stdout: marked }
  })
}

test "two lengths stand in for the < between them" with scenarios {
  with_tool(() => {
    work = """
      A(0, 0) B(4, 0) C(5, 4)
      Show that ABC is scalene.
      AB = 4
      BC = √17
      BC < AC
      So ABC is scalene.
      """
    marked = """
      A(0, 0) B(4, 0) C(5, 4)
      Task: show that ABC is a scalene triangle.
      Given: ABC is a triangle, as its points aren't in a row.

      3  right     AB = 4
      4  right     BC = √17
      5  right     BC < AC
      6  right     So ABC is scalene.

      Marks: 4 out of 4. The conclusion is right, and the steps prove it.
      """
    expect before_model_proof(work) == CommandResult { exit_code: 0, stdout: marked }
  })
}

test "lengths that add up show that points are collinear" with scenarios {
  with_tool(() => {
    work = """
      A(0, 0) B(2, 1) C(6, 3)
      Show that A, B and C are collinear.
      AB + AC = BC
      AC = AB + BC
      So A, B and C are collinear.
      """
    marked = """
      A(0, 0) B(2, 1) C(6, 3)
      Task: show that A, B and C are collinear.

      3  WRONG     AB + AC = BC
                     In fact AB = √5, AC = √45 and BC = √20.
      4  right     AC = AB + BC
      5  right     So A, B and C are collinear.

      Marks: 3 out of 4. The conclusion is right, and the true steps prove what was asked, but a line needs mending.
      """
    expect before_model_proof(work) == CommandResult { exit_code: 1, stdout: marked }
  })
}

test "three lengths that add up show that points are collinear" with scenarios {
  with_tool(() => {
    work = """
      A(0, 0) B(2, 1) C(6, 3)
      Show that A, B and C are collinear.
      AB = √5
      BC = 2√5
      AC^2 = 45
      So A, B and C are collinear.
      """
    marked = """
      A(0, 0) B(2, 1) C(6, 3)
      Task: show that A, B and C are collinear.

      3  right     AB = √5
      4  right     BC = 2√5
      5  right     AC^2 = 45
      6  right     So A, B and C are collinear.

      Marks: 4 out of 4. The conclusion is right, and the steps prove it.
      """
    expect before_model_proof(work) == CommandResult { exit_code: 0, stdout: marked }
  })
}

test "Pythagoras' converse holds between a side and a diagonal" with scenarios {
  with_tool(() => {
    work = """
      A(0, 0) B(5, 0) C(4, 2) D(-1, 2)
      Show that ABCD is a parallelogram.
      AC^2 + BC^2 = AB^2
      AC^2 + DA^2 = CD^2
      AB || CD
      So ABCD is a parallelogram.
      """
    marked = """
      A(0, 0) B(5, 0) C(4, 2) D(-1, 2)
      Task: show that ABCD is a parallelogram.
      Given: ABCD is a quadrilateral, as no sides cross and no three points are in a row.

      3  right     AC^2 + BC^2 = AB^2
      4  right     AC^2 + DA^2 = CD^2
      5  right     AB || CD
      6  right     So ABCD is a parallelogram.

      Marks: 4 out of 4. The conclusion is right, and the steps prove it.
      """
    expect before_model_proof(work) == CommandResult { exit_code: 0, stdout: marked }
  })
}

test "a sound but unusual argument is only told that the usual theorems don't reach it"
    with scenarios {
  with_tool(() => {
    work = """
      A(0, 0) B(4, 0) C(0, 3)
      Show that ABC is scalene.
      AB ⊥ AC
      AB^2 = 16
      BC^2 = 25
      So ABC is scalene.
      """
    marked = """
      A(0, 0) B(4, 0) C(0, 3)
      Task: show that ABC is a scalene triangle.
      Given: ABC is a triangle, as its points aren't in a row.

      3  right     AB ⊥ AC
      4  right     AB^2 = 16
      5  right     BC^2 = 25
      6  UNPROVED  So ABC is scalene.
                     It's true that ABC is a scalene triangle, but the usual theorems don't lead to it from the true steps.

      Marks: 2 out of 4. The conclusion is right, but the true steps aren't enough to prove it.
      The steps would be enough with AC^2 = 9.
      """
    expect before_model_proof(work) == CommandResult { exit_code: 1, stdout: marked }
  })
}
