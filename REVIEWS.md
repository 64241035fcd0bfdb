# Reviews

## 2027-01-09, at 449e650
Two bugs were found. Both take marks from correct work. Nothing earned marks that it shouldn't have, and nothing panicked.

### Bugs, worst first
**1. In a quadrilateral, a listed theorem isn't accepted for the angle between a side and a diagonal.** Give `mark` this:

    A(0, 0) B(5, 0) C(4, 2) D(-1, 2)
    Show that ABCD is a parallelogram.
    AC^2 + BC^2 = AB^2
    AC^2 + DA^2 = CD^2
    AB || CD
    So ABCD is a parallelogram.

- It should get 4. By the converse of Pythagoras' theorem, BC and DA are both perpendicular to AC, so they're parallel. Each theorem used is in src/theorems/reviewed.txt, and NOTES.md lets a student use any of those unstated. No equation is solved.
- It gets 2, and is told that "the usual theorems don't lead to it". With `AC ⊥ BC` and `AC ⊥ DA` in place of the two sums, it gets 4.

The same goes for `<`:

    A(0, 0) B(3, 0) C(4, 2) D(-1, 2)
    Show that ABCD is a trapezoid.
    AB || CD
    AC ⊥ DA
    AB < AC
    So ABCD is a trapezoid.

- It should get 4. The ticket and NOTES.md say that "in a triangle" covers three corners of a quadrilateral. So angle ACB is acute, and BC isn't parallel to DA.
- It gets 2. With `AC is not perpendicular to BC` in place of `AB < AC`, it gets 4.

**2. A chain of bare lengths that's joined only by `is` is unread.** This is minor, since few students would write it.

    A(0, 0) B(4, 3) C(4, 8) D(0, 5)
    Show that ABCD is a rhombus.
    AB is BC is CD is DA
    So ABCD is a rhombus.

- It should get 4. NOTES.md says that `is` means `=` for a length, and its rule 10 that an everyday wording earns what the plain form does.
- It gets 1, with the remark "the figure is ABCD, not AB". `AB is BC is CD = DA` and `|AB| is |BC| is |CD| is |DA|` both get 4.

### For the owner to decide
These are documented or look deliberate, but could hurt a user. Each was tried.
- **Collinear by the distance formula.** For `0,0 3,4 9,12`, the steps `AB = 5`, `BC = 10` and `AC = 15` get 2 for "A, B and C are collinear", though three lengths are added unasked for a right angle. `AB + BC = 5 + 10 = 15 = AC` is unread, and gets 1. The bare `AB + BC = AC`, which shows no working, gets 4.
- **A true product of slopes is unread unless it's compared with -1.** For `0,0 5,1 7,4 2,3`, `slope AB * slope BC = 1/5 * 3/2 = 3/10` is a usual way to rule out a rectangle. An otherwise complete proof of "parallelogram, not rectangle" gets 2.
- **A student can set their own task on a sheet that has none.** For the square `0,0 4,0 4,4 0,4`, a proof of "parallelogram" gets 1. Headed `Prove that ABCD is a parallelogram`, it gets 4 and exits with 0. Only the report's `Task:` line shows the change.
- **A name above the task changes the task.** With `Name: Sam` between `0,0 4,0 0,3` and `Show that ABC is right`, a perfect proof is marked against the naming task, and gets 1.
- **Two values don't stand in for a `<`** (an open question in NOTES.md). For `0,0 5,0 4,2 -1,2`, `AC < AB` gets 4 for "not a rectangle", but `AC = √20` and `AB = 5` get 2. For `0,0 4,0 0,3`, `AC = 3`, `AB = 4` and `AB < BC` get 2 for "scalene", and `AC < AB < BC` is unread.
- **The two sound arguments that README.md says are refused,** against a kite and for a scalene triangle, each get 2.
- **Hints are slow for huge points.** Marking a bare conclusion takes 0.3 s with coordinates of 1,000 digits, 3 s with 5,000, and over 30 s with 20,000.

### What was tried, with no other fault
- About 59,000 generated steps, with working, roots, rounding and any letters, against separate arithmetic. Then 200,000 lines of jumbled symbols, and about 120 edge cases by hand.
- Random tasks on 4,000 small figures, including crossed and flat ones. Each model proof was handed in, and each hint on a set task was followed.
- All 1,281 sets of up to three comparisons of a triangle's sides that have a `<` between two lengths. Each proved every shape that it implies.
- `--from` on 600 sets of points for all four shapes, with letters that go round from Z, and its refusals. 25 seeds of each shape.
- A sheet given twice, through a link or a pipe, with CR LF or with terminal escapes. A report piped back into `mark`, a closed output, and a sheet of 100,000 lines.
