// The prove command.
import server/scenarios { CommandResult, run_command }
import /src/main { refused, with_tool }

test "prove names the figure and shows why" with scenarios {
  with_tool(() => {
    expect run_command("prove P(0,0) Q(2,1) R(0,5) S(-2,1)") == CommandResult {
      stdout: """
        PQRS is a kite.

        # Model proof for P(0, 0) Q(2, 1) R(0, 5) S(-2, 1)
        # Given: PQRS is a quadrilateral, as no sides cross and no three points are in a row.
        QR^2 = 20          # (0 - 2)^2 + (5 - 1)^2
        RS^2 = 20          # (-2 - 0)^2 + (1 - 5)^2
        QR^2 = RS^2        # both are 20
        PQ^2 = 5           # (2 - 0)^2 + (1 - 0)^2
        SP^2 = 5           # (0 - (-2))^2 + (0 - 1)^2
        PQ^2 = SP^2        # both are 5
        RS^2 != SP^2       # 20 isn't 5
        So PQRS is a kite  # a quadrilateral with two pairs of equal adjacent sides, not all equal, is a kite

        """,
    }

    expect run_command("prove -4,0 0,0 0,3").stdout
      .starts_with("ABC is a right scalene triangle.\n")
    expect run_command("prove 0,0 1,1 0,0") == refused("A and C are the same point")
  })
}

test "prove rules out the more special kinds" with scenarios {
  with_tool(() => {
    expect run_command("prove 'A(0, 0) B(4, 3) C(4, 8) D(0, 5)'") == CommandResult {
      stdout: """
        ABCD is a rhombus.

        # Model proof for A(0, 0) B(4, 3) C(4, 8) D(0, 5)
        # Given: ABCD is a quadrilateral, as no sides cross and no three points are in a row.
        AB^2 = 25                      # (4 - 0)^2 + (3 - 0)^2
        BC^2 = 25                      # (4 - 4)^2 + (8 - 3)^2
        AB^2 = BC^2                    # both are 25
        CD^2 = 25                      # (0 - 4)^2 + (5 - 8)^2
        BC^2 = CD^2                    # both are 25
        DA^2 = 25                      # (0 - 0)^2 + (0 - 5)^2
        CD^2 = DA^2                    # both are 25
        So ABCD is a rhombus           # a quadrilateral with four equal sides is a rhombus
        slope AB = 3/4                 # (3 - 0)/(4 - 0)
        slope BC is undefined          # it's vertical: both ends have x = 4
        AB is not perpendicular to BC  # one is vertical and the other isn't horizontal
        So ABCD is not a rectangle     # a rectangle has four right angles
        So ABCD is not a square        # every square is a rectangle

        """,
    }
  })
}

test "prove shows why points make no figure" with scenarios {
  with_tool(() => {
    expect run_command("prove 0,0 4,0 0,3 4,3").stdout == """
      ABCD is not a quadrilateral.

      # Model proof for A(0, 0) B(4, 0) C(0, 3) D(4, 3)
      BC crosses DA                   # they meet at (2, 3/2)
      So ABCD is not a quadrilateral  # a quadrilateral's sides don't cross

      """
    expect run_command("prove 2,0 2,9 2,4").stdout == """
      ABC is not a triangle.

      # Model proof for A(2, 0) B(2, 9) C(2, 4)
      slope AB is undefined     # it's vertical: both ends have x = 2
      slope BC is undefined     # it's vertical: both ends have x = 2
      slope AB = slope BC       # both are vertical
      So ABC is not a triangle  # no three corners of a triangle are in a row

      """
  })
}

test "sides may cross between the lines of the paper" with scenarios {
  with_tool(() => {
    expect run_command("prove 0,0 5,0 0,3 5,3") == CommandResult {
      stdout: """
        ABCD is not a quadrilateral.

        # Model proof for A(0, 0) B(5, 0) C(0, 3) D(5, 3)
        BC crosses DA                   # they meet at (5/2, 3/2)
        So ABCD is not a quadrilateral  # a quadrilateral's sides don't cross

        """,
    }
  })
}
