# Proofs on Graph Paper

`graphproof` names the most specific kind of triangle or quadrilateral that whole-number points make, and writes the proof. It also marks a student's own proof, and makes fresh exercises. Coordinates may be of any size, and nothing is rounded unless a student writes `≈`.

Build it with `stet release -o out/graphproof`, and put out/ on your PATH.

    graphproof prove "A(0, 0) B(4, 3) C(4, 8) D(0, 5)"   # the name, and a model proof
    graphproof prove 0,0 4,0 0,3                         # unnamed points are A, B, C and D
    graphproof new rhombus > sheet.txt                   # an exercise to fill in
    graphproof new right trapezoid --seed 7 --answer     # a repeatable one, filled in
    graphproof new rhombus --from "0,0 3,4 8,4"          # one on three points of your own
    graphproof mark sheet.txt                            # or from standard input

It exits with 1 if marked work gets less than full marks, with 2 if the points, the task or the command line is at fault, and with 101 when it can't write its output. A pipe that's closed early, as by `| head`, ends it quietly with 141.

## An exercise from your own points
    graphproof new parallelogram --from "A(0, 0) B(5, 1) C(7, 4)"

`--from` makes a parallelogram, rectangle, rhombus or square from its first three corners, in order, written as for `prove` and in quotes. The fourth is the first plus the third minus the second, here D(2, 3). It has the next free letter after the third's, going round from Z to A. `--answer` fills the sheet in, and `--seed` can't be given too.

The points are refused, with the reason, if they don't make the shape. So are points that make something more special, such as a square for `new rectangle`.

## A sheet
The first line has the points, in order round the outline. The next may say what to show, if it begins with `show`, `prove`, `verify` or `explain why`. No other wording is guessed at: a line such as `Classify ABCD.` is taken as the student's and costs a mark, so put a `#` before it. If nothing is asked, the task is to name the most specific kind and prove it. Then comes the work, one claim to a line. Anything after a `#` is a remark.

    A(0, 0) B(4, 3) C(4, 8) D(0, 5)
    Show that ABCD is a rhombus.

    AC is perpendicular to BD
    midpoint AC = (2, 4)
    midpoint BD = (2, 5)
    So ABCD is a rhombus.

`mark` returns this, with the task above it and a model proof below:

    4  right     AC is perpendicular to BD
    5  right     midpoint AC = (2, 4)
    6  WRONG     midpoint BD = (2, 5)
                   In fact midpoint BD = (2, 4).
    7  UNPROVED  So ABCD is a rhombus.
                   It's true that ABCD is a rhombus, but the usual theorems don't lead to it from the true steps.

    Marks: 2 out of 4. The conclusion is right, but the true steps aren't enough to prove it.
    The steps would be enough with midpoint BD = (2, 4).

| About | A student can write |
|-|-|
| slopes | `slope AB = 3/4`, `slope BC is undefined`, `slope AB = slope CD = 0.75`, `slope AB != slope BC`, `slope AC * slope BD = -1` |
| lines | `AB is parallel to CD`, `AB is not perpendicular to BC`, `AC crosses BD` |
| midpoints | `midpoint AB = (2, 3/2)`, `midpoint AC = midpoint BD` |
| squared lengths | `AB^2 = 25`, `AB^2 = BC^2 = CD^2`, `AC^2 != BD^2`, `AB^2 < AC^2`, `AB^2 + BC^2 = 50`, `AB^2 + BC^2 < AC^2` |
| lengths | `AB = sqrt(4^2 + 3^2) = 5`, `AC = √80 = 4√5 ≈ 8.94`, `AB = BC = CD`, `AC != BD`, `AB ≅ BC`, `AB is not congruent to AC`, `AB < AC`, `AB + BC = AC` |
| conclusions | `So ABCD is a rhombus but not a square`, `therefore right isosceles`, `not a rectangle or a rhombus`, `neither a rectangle nor a rhombus`, `ABCD is not a quadrilateral`, `A, B and C are collinear` |

Any line may begin with a number such as `1. ` or `1) `, and ², ≠, ≤, ≥, ×, ∥, ⊥ and ∴ work too. So do `isn't`, `aren't`, `doesn't`, `it's`, and `the` before `slope`, `midpoint` or `length`.

**A conclusion or a task** may call the figure `ABC`, `triangle ABC`, `the triangle ABC`, `△ABC`, `the triangle`, `the figure` or `it`, and a quadrilateral likewise, without `△`. The wrong noun or letters for the points are unread. `is`, `is not` or `isn't` may follow `but` or `and`, as in `So ABCD is a rhombus but isn't a square`.

**Working** may stand for any number in a step, as in `AB^2 = 4^2 + 3^2 = 25` or `midpoint AC = ((0 + 4)/2, 4)`. It has numbers with `+`, `-`, `*`, `/`, `^2` and brackets, in the usual order, so `-3^2` is -9. A product needs its sign.
- The line is marked as if the exact number had been written. If its first false part is working, the remark says what that comes to.
- A non-zero amount over 0 stands for undefined in a slope's chain that says so, as in `slope BC = (8 - 3)/(4 - 4) = undefined`. Any other division by 0 is unread.
- A piece of working is unread if it has a square inside a square, or over 100 signs and brackets. A root counts as one sign.

**A line of arithmetic** has only numbers or working, as in `20 + 5 = 25`. It's a chain of `=`, or two joined by `!=`, `<` or `>`. A root there must be bracketed and squared.
- A true one is ticked, but isn't a step, and changes no mark.
- A false one is a wrong line. Its remark gives its first false link, as in `The numbers come to 25 and 26.`

**A product of slopes** may be compared with any number, and its chain of `=` may end with `!= -1`, as in `slope AB * slope BC = 1/5 * 3/2 = 3/10 != -1`.
- Equal to a number other than -1, it proves just that the two aren't perpendicular.
- `!=` any number but -1 is a step, but proves nothing.

**A length** is written `AB`, `|AB|`, `length AB` or `the length of AB`. A true line proves what its squared form does, and a proof may mix the two forms. Its square is `AB^2` or `|AB|^2`.
- `<` or `>` between two lengths, or two squared lengths, proves that they differ and, in a triangle, that the angle opposite the shorter is acute. `AB < BC` and `BC < AC` together prove `AB < AC`.
- `AB + BC = AC` is right exactly when B lies on segment AC, and proves that the three are collinear. Any other sum of lengths is unread, and so is a length that's compared with a squared length.
- Two exact values prove what the true `<` between them does. Three prove what `AB + BC = AC` does, when two of the lengths add up exactly to the third. The values may be roots or squared lengths.
- `AB = -5` is wrong, and `AB != -5` is right but proves nothing.
- A wrong line is corrected in lengths, as in `In fact AB = 5 and AC = √80.`

**A root** is `√` before a number, or `√` or `sqrt` before bracketed working. An unsigned whole number or decimal may multiply it, as in `4√5` or `4 * sqrt(5)`. It may be the whole of one value in a length's chain, or be bracketed and squared in any working, as in `(2√5)^2 + 5`. Any other use is unread, and so is a negative under a root.

**A rounded value** may end a length or its chain of `=`, as in `AC = √80 ≈ 8.94`. It has to be the nearest at as many places as were written, or the whole line is wrong. It's never a reason, though the rest of its chain is.

**Triangles** are acute, right or obtuse, and scalene or isosceles. No whole-number points make an equilateral one. **Quadrilaterals** are a square, rectangle, rhombus, parallelogram, isosceles trapezoid, right trapezoid, trapezoid, kite or irregular quadrilateral.

| Marks | For |
|-|-|
| 4 | the right conclusion, enough true steps, and no faulty line |
| 3 | the same, with a line that's wrong, unproved or unread |
| 2 | enough true steps without the conclusion, or the conclusion with too few |
| 1 | the conclusion alone, or only some true step |

Steps are enough when the usual textbook theorems lead from them to the conclusion. The student needn't cite those, which are listed in src/theorems/reviewed.txt. One that needs no particular shape holds of the corners in any order. So Pythagoras' theorem, its converse and the two theorems that make an angle acute hold at every angle of any three corners, even between a side and a diagonal. Values are compared, and equal lengths or slopes may stand in for each other. A valid argument that needs some other theorem, or an equation to be solved, is marked as unproved.

## Limits
- Some sound proofs by contradiction are unproved, even from listed theorems. For example, `AB` not parallel to `CD`, with no right angle at B or C, isn't accepted for "not a right trapezoid".
- A line above the task hides it. After `Name: Sam`, the task is taken as the student's work, and the sheet is marked as if nothing were asked.
- `Proof:`, `QED`, units such as `5 units`, "because" and `AB is BC is CD` are unread.

A `#` makes a name or a heading into a remark.

## What's proved
These are proved for all whole-number points, against the definitions in src/geometry.stet and src/meaning.stet. They're about what a line says once it's been read, and before it's printed. They cover the runs that finish: that every run does is only tested.

**Marks**
- Work gets 3 or 4 marks only if its reasons leave no counterexample. Any points that bear out the true steps have the shape that was asked for, provided that they make a real triangle or quadrilateral when the exercise's own do. The same goes for any conclusion that's marked right.
- Rounded values prove nothing: those points needn't fit them, only the exact parts of the true steps. Nor does a line of arithmetic, which rules out no points.
- A step never names a shape, so naming one is never a reason.
- Work gets 3 or 4 only if it also answers the task: it has a conclusion, none is false, and together they imply what was asked.
- Work gets 2 only if its reasons leave no counterexample or it answers the task. It gets 4 exactly when it has at least 3 and every line is right.
- Work does get 4 if every line is true, the theorems lead from the steps to each conclusion, and the conclusions state what was asked. That covers a theorem only where the program applies it, and which corners it's applied to is only tested. Work that leaves values to be compared, or one length to stand in for an equal one in a sum or a `<`, is only tested.
- A step that could be read is marked right exactly when it's true. A line is marked wrong only if something in it is false, and unproved only if it's true.
- A line of arithmetic is marked right exactly when every link is true, and otherwise its remark is about a false one. That it's the first, and that adding a true line never changes the marks, are only tested.
- Two exact lengths give any true `<` between them, and three give any true sum of two that makes the third.
- A chain such as `AB^2 + BC^2 = AC^2 = 25` is taken to say just what its links say, once its parts have been read. In a chain of lengths, two jobs are only tested: squaring each number so that it can be compared, and picking up the link after `≈`. So is picking up the `!= -1` that ends a product's chain.
- `AB + BC = AC` is true exactly when B lies on segment AC. A rounded value is true exactly when the length is within half a unit in its last place, and no two with as many places are both true.
- Adding, negating, multiplying and inverting fractions are exact. Putting them together as a student's working or root says is only tested.

**Names and model proofs**
- The kind that's found for a figure is right, and no more specific one fits. A crossed outline, or one with three points in a row, has no kind.
- Every theorem that marking or a model proof uses is true.
- Every figure, and every task that's accepted, has a model proof, which earns 4 marks if its lines are handed in. Part of this proof is a search that the build runs, over every way that the sides could compare.
- Every line of a model proof is true, and so is every measurement and fact in a hint or after "In fact".

**Exercises from your own points**
- Three points are accepted exactly when they aren't in a row and the corner at the second point suits the shape. Its angle must be right for a rectangle or a square, and not otherwise. Its two sides must be equal for a rhombus or a square, and not otherwise. No shape but those and a parallelogram is accepted.
- The figure then has the requested shape and nothing more special. Its first three corners are yours, in order and with their letters. The fourth is the first plus the third minus the second, and its letter isn't one of theirs.

**Checked on every call**
- Without `--from`, `new` draws at random until the figure has the requested shape and no other special one, so a plain parallelogram is never a rectangle or a rhombus. That check is proved.
- Reducing a fraction leaves no remainder. The true values above rest on this check, since the library's gcd isn't proved.

**Only tested**
- Reading text: points, numbers, terms and signs, lines such as `AB is parallel to CD` or `AB + BC = AC`, conclusions and the task, and which of those a line is. Generated spellings of steps are read from a sheet as they were meant, and in a sample of each form of line, no added word is skipped.
- That a line with working, or in an everyday wording, is read just as its plain form is. Generated working is compared with plain arithmetic in each place where a step has a number. The value after "Your working comes to" is tested on examples.
- That a line about lengths is read just as its squared form is. Its ticks, with roots and rounding, are compared with the school formula on generated figures. How a length is printed, and the advice on `≈`, are tested on examples.
- That a product of slopes proves as much as is said above, and no more. It's compared with its plain form on generated figures.
- That very long or deeply bracketed working doesn't crash the marker or make it hang. A fraction's time does grow with the square of its digits, to several seconds for a million of them, or four times that if it's squared or multiplies a root.
- Printing text. Each statement reads back as itself, so a printed model proof earns full marks too. The working or reason beside each line is compared with plain arithmetic, and each theorem's English with a list that was read against it.
- For `--from`: which free letter the fourth corner gets, the reason that's given for a refusal, and that the points are printed on the sheet as they were given. A sample of seeds is checked to make the sheets that they always have.
- That sound arguments other than the model's get their marks. A search finds none refused among:
  - all that compare a triangle's sides with one another, by right angles, equal lengths or sums of squares;
  - those of up to three usual steps for a kind of quadrilateral, or up to two against one. The usual steps say whether opposite sides are parallel, neighboring sides are perpendicular or any two sides are equal, and whether the diagonals are perpendicular, are equal or bisect each other;
  - those of one comparison, that the points make no figure;
  - those for or against one right angle, from a few values of its sides' slopes or squared lengths.

  Beyond those, some sound arguments are marked as unproved. One is that `AB ⊥ BC`, `AB^2 != BC^2` and `AC^2 = BD^2` rule out a kite. Another is that `AB ⊥ AC`, `AB^2 = 16` and `BC^2 = 25` make a triangle scalene.
- That conclusions which imply the task answer it, for any five or fewer, and that work which falls short gets its 1 or 2 marks.
- That each theorem which names no shape is accepted under all 24 letterings of four points.
- That the theorems also hold of points that aren't whole numbers.
- That a hint has nothing to spare, and that true work which follows it gets full marks.
- That fractions are in lowest terms.
