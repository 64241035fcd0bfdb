// The mark command's report and exit codes.
import server/scenarios { CommandResult, run_command, write_file }
import /src/main { refused, with_tool }

const sheet = """
  A(0, 0) B(4, 0) C(5, 2) D(1, 2)
  show parallelogram

  slope AB = slope CD = 0
  slope BC = 1/2
  AB^3 = 64
  so ABCD is a parallelogram
  """

test "mark returns the marked work and a model proof" with scenarios {
  with_tool(() => {
    write_file("sheet", sheet)
    expect run_command("mark sheet") == CommandResult {
      exit_code: 1,
      stdout: """
        A(0, 0) B(4, 0) C(5, 2) D(1, 2)
        Task: show that ABCD is a parallelogram.
        Given: ABCD is a quadrilateral, as no sides cross and no three points are in a row.

        4  right     slope AB = slope CD = 0
        5  WRONG     slope BC = 1/2
                       In fact slope BC = 2.
        6  UNREAD    AB^3 = 64
                       This doesn't count: write lengths squared, as in AB^2 = 25.
        7  UNPROVED  so ABCD is a parallelogram
                       It's true that ABCD is a parallelogram, but the usual theorems don't lead to it from the true steps.

        Marks: 2 out of 4. The conclusion is right, but the true steps aren't enough to prove it.
        The steps would be enough with slope BC = 2 and slope DA = 2.

        # Model proof for A(0, 0) B(4, 0) C(5, 2) D(1, 2)
        # Given: ABCD is a quadrilateral, as no sides cross and no three points are in a row.
        slope AB = 0                # (0 - 0)/(4 - 0)
        slope CD = 0                # (2 - 2)/(1 - 5)
        AB is parallel to CD        # their slopes are equal
        slope BC = 2                # (2 - 0)/(5 - 4)
        slope DA = 2                # (0 - 2)/(0 - 1)
        BC is parallel to DA        # their slopes are equal
        So ABCD is a parallelogram  # a quadrilateral with both pairs of opposite sides parallel is a parallelogram

        """,
    }
  })
}

test "mark's exit codes" with scenarios {
  with_tool(() => {
    expect run_command("mark", input: "0,0 4,0 0,3\nshow right\nAB ⊥ AC\n∴ right").exit_code == 0
    expect run_command("mark", input: "0,0 4,0 0,3\nshow right\n∴ right").exit_code == 1
    expect run_command("mark", input: "0,0 4,0 0,3\nshow obtuse") == refused(
      "line 2: nobody can show that ABC is an obtuse triangle, since ABC is a right scalene triangle"
    )
    expect run_command("mark absent") == refused("\"absent\": no such file or folder")
  })
}
