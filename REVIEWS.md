# Reviews

## 2027-01-09, at 449e650
Two bugs were found. Both take marks from correct work. Nothing earned marks that it shouldn't have, and nothing panicked.

### Bugs, worst first
**1. In a quadrilateral, a listed theorem isn't accepted for the angle between a side and a diagonal.** Give `mark` this:

    A(0, 0) B(5, 0) C(4, 2) D(-1, 2)
    Show that ABCD is a parallelogram.
    AC^2 + BC^2 = AB^2
    AC^2 + DA^2 = CD^2
    AB || CD
    So ABCD is a parallelogram.

- It should get 4. By the converse of Pythagoras' theorem, BC and DA are both perpendicular to AC, so they're parallel. Each theorem used is in src/theorems/reviewed.txt, and NOTES.md lets a student use any of those unstated. No equation is solved.
- It gets 2, and is told that "the usual theorems don't lead to it". With `AC ⊥ BC` and `AC ⊥ DA` in place of the two sums, it gets 4.

The same goes for `<`:

    A(0, 0) B(3, 0) C(4, 2) D(-1, 2)
    Show that ABCD is a trapezoid.
    AB || CD
    AC ⊥ DA
    AB < AC
    So ABCD is a trapezoid.

- It should get 4. The ticket and NOTES.md say that "in a triangle" covers three corners of a quadrilateral. So angle ACB is acute, and BC isn't parallel to DA.
- It gets 2. With `AC is not perpendicular to BC` in place of `AB < AC`, it gets 4.

**2. A chain of bare lengths that's joined only by `is` is unread.** This is minor, since few students would write it.

    A(0, 0) B(4, 3) C(4, 8) D(0, 5)
    Show that ABCD is a rhombus.
    AB is BC is CD is DA
    So ABCD is a rhombus.

- It should get 4. NOTES.md says that `is` means `=` for a length, and its rule 10 that an everyday wording earns what the plain form does.
- It gets 1, with the remark "the figure is ABCD, not AB". `AB is BC is CD = DA` and `|AB| is |BC| is |CD| is |DA|` both get 4.

### For the owner to decide
These are documented or look deliberate, but could hurt a user. Each was tried.
- **Collinear by the distance formula.** For `0,0 3,4 9,12`, the steps `AB = 5`, `BC = 10` and `AC = 15` get 2 for "A, B and C are collinear", though three lengths are added unasked for a right angle. `AB + BC = 5 + 10 = 15 = AC` is unread, and gets 1. The bare `AB + BC = AC`, which shows no working, gets 4.
- **A true product of slopes is unread unless it's compared with -1.** For `0,0 5,1 7,4 2,3`, `slope AB * slope BC = 1/5 * 3/2 = 3/10` is a usual way to rule out a rectangle. An otherwise complete proof of "parallelogram, not rectangle" gets 2.
- **A student can set their own task on a sheet that has none.** For the square `0,0 4,0 4,4 0,4`, a proof of "parallelogram" gets 1. Headed `Prove that ABCD is a parallelogram`, it gets 4 and exits with 0. Only the report's `Task:` line shows the change.
- **A name above the task changes the task.** With `Name: Sam` between `0,0 4,0 0,3` and `Show that ABC is right`, a perfect proof is marked against the naming task, and gets 1.
- **Two values don't stand in for a `<`** (an open question in NOTES.md). For `0,0 5,0 4,2 -1,2`, `AC < AB` gets 4 for "not a rectangle", but `AC = √20` and `AB = 5` get 2. For `0,0 4,0 0,3`, `AC = 3`, `AB = 4` and `AB < BC` get 2 for "scalene", and `AC < AB < BC` is unread.
- **The two sound arguments that README.md says are refused,** against a kite and for a scalene triangle, each get 2.
- **Hints are slow for huge points.** Marking a bare conclusion takes 0.3 s with coordinates of 1,000 digits, 3 s with 5,000, and over 30 s with 20,000.

### What was tried, with no other fault
- About 59,000 generated steps, with working, roots, rounding and any letters, against separate arithmetic. Then 200,000 lines of jumbled symbols, and about 120 edge cases by hand.
- Random tasks on 4,000 small figures, including crossed and flat ones. Each model proof was handed in, and each hint on a set task was followed.
- All 1,281 sets of up to three comparisons of a triangle's sides that have a `<` between two lengths. Each proved every shape that it implies.
- `--from` on 600 sets of points for all four shapes, with letters that go round from Z, and its refusals. 25 seeds of each shape.
- A sheet given twice, through a link or a pipe, with CR LF or with terminal escapes. A report piped back into `mark`, a closed output, and a sheet of 100,000 lines.

## 2027-01-09, second review, at 1578eeb
The code is as it was for the review above, so its two bugs are still open. This one looked elsewhere, and found two more, both small. Nothing earned marks that it shouldn't have, and nothing panicked.

### Bugs, worst first
**1. A sound proof by contradiction, from listed theorems alone, is marked as unproved.** Give `mark` this:

    A(0, 0) B(5, 0) C(6, 3) D(2, 6)
    Show that ABCD is not a right trapezoid.
    AB is not parallel to CD
    AB is not perpendicular to BC
    BC is not perpendicular to CD
    So ABCD is not a right trapezoid.

- It should get 4. Were it a right trapezoid, BC would be a base, by "a trapezoid has a pair of parallel sides". Then AB or CD would be perpendicular to BC, by "a right trapezoid has a leg that's perpendicular to its bases". Both are in src/theorems/reviewed.txt, which NOTES.md lets a student use unstated. README.md warns that some sound arguments of three steps against a kind are refused, but the causes that it gives are another theorem or an equation, and this needs neither.
- It gets 2, and is told that "the usual theorems don't lead to it". With `BC || DA` as its first step, it gets 4. With D(1, 4), the values `slope AB = 0`, `slope BC = 3` and `slope CD = -1/5` get 2 as well.

Among the usual steps that README.md lists, this is the only such argument that was found, apart from its relabelings. There are more once a side is compared with a diagonal. For `0,0 1,0 0,-1 -1,-1`, the steps `BC || DA`, `AC = CD` and `AB != BD` get 2 for "not an isosceles trapezoid", though equal legs and equal diagonals would make AB equal to BD.

**2. The correction of a sum that's compared with a number isn't in the promised order.** No marks are affected.

    0,0 4,0 0,3
    Show that ABC is right.
    AC^2 + AB^2 = 24

- The remark should be `In fact AB^2 = 16 and AC^2 = 9.` NOTES.md says that two compared or added lengths are named in the order AB, BC, CD, DA, AC, BD, "however they were written".
- It's `In fact AC^2 = 9 and AB^2 = 16.` The remark on `AC^2 + AB^2 < BC^2` is in order.

**Another case of the first review's bug 1.** "An isosceles triangle's base angles are acute" isn't accepted for the angle between a side and a diagonal either, and README.md doesn't name it with the others. For `0,0 20,0 16,12 -9,12`, the steps `AB || CD`, `AC ⊥ DA` and `AB = AC` should get 4 for "trapezoid", since angle ACB is acute. They get 2, and 4 with `AC is not perpendicular to BC` in place of `AB = AC`.

### For the owner to decide
These are documented, or are wordings that nothing promises, but could hurt a user. Each was tried. The first three are likelier in a class than either bug.
- **An everyday conclusion is unread, so a perfect proof gets 2.**
  - `So the triangle ABC is right` is told that "the figure is ABC, not the triangle ABC". `△ABC`, `The quadrilateral ABCD` and `The figure` fare the same, though `Triangle ABC` and `it` are read. As a task, `Show that the triangle ABC is right-angled.` is refused.
  - `So ABCD is a rhombus but isn't a square`, `So it's a rhombus`, `A, B and C aren't collinear`, and a conclusion with "because" are unread too.
- **Ordinary layout costs a mark.** A perfect proof gets 3 if it has a line `Proof:` or `QED`, working that's carried on to a new line as `= 25`, or `AB = 5 units`. The teacher's `Classify ABCD.` costs the student one too, as README.md says.
- **"Each name is read by itself" misreads a shared noun.** For `0,0 7,0 4,3 1,3`, `a trapezoid but not an isosceles or right trapezoid` is unread, with "name a kind of quadrilateral", and a full proof gets 2. For the acute scalene `0,0 4,0 1,3`, `ABC is not an acute or right isosceles triangle` is read as "not acute". It's marked wrong and spoils the right conclusion, so the proof gets 2.
- **Some characters from a word processor make a true step unread, and the remark doesn't name them.** They include `¾`, `÷`, `‖`, `⟂` (U+27C2, which looks like the `⊥` that's read), a narrow space, and a byte order mark after the start, as when two files are joined. A perfect proof with `²`, saved as Windows-1252, gets 1. A sheet in UTF-16 is refused with "expected a point".
- **A student's heading can stop the marking.** On a sheet with no task, `Prove that ABC is acute`, if it's false, exits with 2 as if the teacher were at fault, and no work is marked. So does `Show your working.`
- **A false conclusion that's unread doesn't spoil the rest.** A proof of "right" with `So ABC is acute or obtuse` and `So ABC is a square` added gets 3.

### What was tried, with no other fault
- A separate reasoner, built from the words of reviewed.txt, over sets of true comparisons: up to four on a triangle, up to five usual ones on a quadrilateral, and up to three that may also use sums and compare sides with diagonals. Each of the 9,000 or so smallest sets that lead straight to a shape or its denial got 4. Those that need a contradiction are bug 1.
- Model proofs of every task that can be set on one shape or three points, for about 400 figures, including crossed and flat ones. Each distinct pairing of a line with its reason was read.
- 200 random seeds for each of the 22 shapes, checked for the kind, the paper's edge, convexity and a slanted side. Each answer was handed in.
- 1,500 naming tasks with any letters. Each hint was followed, and each of its parts was left out in turn.
- About 100 wordings by hand, mostly of conclusions, with "not", "but", "nor" and other orders of the letters.
- Command lines with a negative first point, a repeated option, the largest seed and bytes that aren't UTF-8. Closed input, control characters, and a sheet with every sum of two squared lengths and 20,000 conclusions.
