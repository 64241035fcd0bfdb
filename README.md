# Proofs on Graph Paper

`graphproof` is a command for geometry teachers who set coordinate proofs, such as showing that four points make a rhombus. It makes an exercise, marks a student's proof line by line, and writes a model proof. It can also name the most specific kind of triangle or quadrilateral that some points make. Coordinates are whole numbers of any size, and nothing is rounded unless a student writes `≈`.

Build it with `stet release -o out/graphproof`, and put out/ on your PATH.

## Make a sheet and mark it
First make a sheet. The seed picks the exercise, and the same seed always makes the same sheet. Leave it out to get a fresh one.

    graphproof new rhombus --seed 7 > sheet.txt

The file now holds the points and the task.

    # Made by: graphproof new rhombus --seed 7
    A(5, -1) B(4, 5) C(-2, 6) D(-1, 0)
    Show that ABCD is a rhombus.

    # Write one step on each line below, and end with your conclusion.

The student adds a proof in any text editor. To try it yourself, add this one, which has a slip in its third line, and mark the sheet.

    echo "AC is perpendicular to BD" >> sheet.txt
    echo "midpoint AC = (3/2, 5/2)" >> sheet.txt
    echo "midpoint BD = (3/2, 2)" >> sheet.txt
    echo "So ABCD is a rhombus." >> sheet.txt
    graphproof mark sheet.txt

The marked work looks like this, and a model proof follows it.

    A(5, -1) B(4, 5) C(-2, 6) D(-1, 0)
    Task: show that ABCD is a rhombus.
    Given: ABCD is a quadrilateral, as no sides cross and no three points are in a row.

    6  right     AC is perpendicular to BD
    7  right     midpoint AC = (3/2, 5/2)
    8  WRONG     midpoint BD = (3/2, 2)
                   In fact midpoint BD = (3/2, 5/2).
    9  UNPROVED  So ABCD is a rhombus.
                   It's true that ABCD is a rhombus, but the usual theorems don't lead to it from the true steps.

    Marks: 2 out of 4. The conclusion is right, but the true steps aren't enough to prove it.
    The steps would be enough with midpoint BD = (3/2, 5/2).

Once line 8 is mended, the sheet gets 4 out of 4. A line that the program can't read is labeled `UNREAD`, with the reason.

### How marks are given
| Marks | For |
|-|-|
| 4 | the right conclusion, enough true steps, and no faulty line |
| 3 | the same, with a line that's wrong, unproved or unread |
| 2 | enough true steps without the conclusion, or the conclusion with too few |
| 1 | the conclusion alone, or only some true step |

Steps are enough when the usual textbook theorems lead from them to the conclusion. Those are listed in src/theorems/reviewed.txt, and a student may use any of them without citing it, even one that the class hasn't met. Values are compared, and equal lengths or slopes may stand in for each other.

### Writing a sheet by hand
The first line has the points, in order round the outline. The next may say what to show, if it begins with `show`, `prove`, `verify` or `explain why`. If nothing is asked, the task is to name the most specific kind and prove it. Then comes the work, one claim to a line. Anything after a `#` is a remark, and isn't marked.

A triangle is acute, right or obtuse, and scalene or isosceles. No whole-number points make an equilateral one. A quadrilateral is a square, rectangle, rhombus, parallelogram, isosceles trapezoid, right trapezoid, trapezoid, kite or irregular quadrilateral.

## Other ways to use it
    graphproof new right trapezoid --seed 7 --answer     # a sheet with its model proof filled in
    graphproof prove "A(0, 0) B(4, 3) C(4, 8) D(0, 5)"   # the figure's name, and a model proof
    graphproof prove 0,0 4,0 0,3                         # unnamed points are A, B, C and D
    graphproof mark < sheet.txt                          # a sheet from standard input

### An exercise from your own points
    graphproof new parallelogram --from "A(0, 0) B(5, 1) C(7, 4)"

`--from` makes a parallelogram, rectangle, rhombus or square from its first three corners, in order, written as for `prove` and in quotes. The fourth is the first plus the third minus the second, here D(2, 3). It has the next free letter after the third's, going round from Z to A. `--answer` fills the sheet in, and `--seed` can't be given too.

The points are refused, with the reason, if they don't make the shape. So are points that make something more special, such as a square for `new rectangle`.

### Exit codes
The command exits with 1 if marked work gets less than full marks, with 2 if the points, the task or the command line is at fault, and with 101 when it can't write its output. A pipe that's closed early, as by `| head`, ends it quietly with 141.

## What a student can write
| About | For example |
|-|-|
| slopes | `slope AB = 3/4`, `slope BC is undefined`, `slope AB = slope CD = 0.75`, `slope AB != slope BC`, `slope AC * slope BD = -1` |
| lines | `AB is parallel to CD`, `AB is not perpendicular to BC`, `AC crosses BD` |
| midpoints | `midpoint AB = (2, 3/2)`, `midpoint AC = midpoint BD` |
| squared lengths | `AB^2 = 25`, `AB^2 = BC^2 = CD^2`, `AC^2 != BD^2`, `AB^2 < AC^2`, `AB^2 + BC^2 = 50`, `AB^2 + BC^2 < AC^2` |
| lengths | `AB = sqrt(4^2 + 3^2) = 5`, `AC = √80 = 4√5 ≈ 8.94`, `AB = BC = CD`, `AC != BD`, `AB ≅ BC`, `AB is not congruent to AC`, `AB < AC`, `AB + BC = AC` |
| conclusions | `So ABCD is a rhombus but not a square`, `therefore right isosceles`, `not a rectangle or a rhombus`, `neither a rectangle nor a rhombus`, `ABCD is not a quadrilateral`, `A, B and C are collinear` |

Any line may begin with a number such as `1. ` or `1) `, and ², ≠, ≤, ≥, ×, ∥, ⊥ and ∴ work too. So do `isn't`, `aren't`, `doesn't`, `it's`, and `the` before `slope`, `midpoint` or `length`.

### The fine points
**A conclusion or a task** may call the figure `ABC`, `triangle ABC`, `the triangle ABC`, `△ABC`, `the triangle`, `the figure` or `it`, and a quadrilateral likewise, without `△`. The wrong noun or letters for the points are unread. `is`, `is not` or `isn't` may follow `but` or `and`, as in `So ABCD is a rhombus but isn't a square`.

**Working** may stand for any number in a step, as in `AB^2 = 4^2 + 3^2 = 25` or `midpoint AC = ((0 + 4)/2, 4)`. It has numbers with `+`, `-`, `*`, `/`, `^2` and brackets, in the usual order, so `-3^2` is -9. A product needs its sign.
- The line is marked as if the exact number had been written. If its first false part is working, the remark says what that comes to.
- A non-zero amount over 0 stands for undefined in a slope's chain that says so, as in `slope BC = (8 - 3)/(4 - 4) = undefined`. Any other division by 0 is unread.
- A piece of working is unread if it has a square inside a square, or over 100 signs and brackets. A root counts as one sign.

**A line of arithmetic** has only numbers or working, as in `20 + 5 = 25`. It's a chain of `=`, or two joined by `!=`, `<` or `>`. A root there must be bracketed and squared.
- A true one is ticked, but isn't a step, and changes no mark.
- A false one is a wrong line. Its remark gives its first false link, as in `The numbers come to 25 and 26.`

**A product of slopes** may be compared with any number, and its chain of `=` may end with `!= -1`, as in `slope AB * slope BC = 1/5 * 3/2 = 3/10 != -1`.
- It's wrong if either segment is vertical.
- If it's compared with -1 alone, it proves whether the two are perpendicular, and also that neither is vertical.
- If it equals another number, it proves just that the two aren't perpendicular.
- If it's only said to differ from another number, it's a step, but proves nothing.
- It can't be compared by `<` or `>`, so `slope AB * slope BC > 0` is unread.

**A length** is written `AB`, `|AB|`, `length AB` or `the length of AB`. A true line proves what its squared form does, and a proof may mix the two forms. Its square is `AB^2` or `|AB|^2`.
- `<` or `>` between two lengths, or two squared lengths, proves that they differ and, in a triangle, that the angle opposite the shorter is acute. `AB < BC` and `BC < AC` together prove `AB < AC`.
- `AB + BC = AC` is right exactly when B lies on segment AC, and proves that the three are collinear. Any other sum of lengths is unread, and so is a length that's compared with a squared length.
- Two exact values prove what the true `<` between them does. Three prove what `AB + BC = AC` does, when two of the lengths add up exactly to the third. The values may be roots or squared lengths.
- `AB = -5` is wrong, and `AB != -5` is right but proves nothing.
- A wrong line is corrected in lengths, as in `In fact AB = 5 and AC = √80.`

**A root** is `√` before a number, or `√` or `sqrt` before bracketed working. An unsigned whole number or decimal may multiply it, as in `4√5` or `4 * sqrt(5)`. It may be the whole of one value in a length's chain, or be bracketed and squared in any working, as in `(2√5)^2 + 5`. Any other use is unread, and so is a negative under a root.

**A rounded value** may end a length or its chain of `=`, as in `AC = √80 ≈ 8.94`. It has to be the nearest at as many places as were written, or the whole line is wrong. It's never a reason, though the rest of its chain is.

**A theorem that needs no particular shape** holds of the corners in any order, even on a crossed outline. So Pythagoras' theorem, its converse and the two theorems that make an angle acute hold at every angle of any three corners, even between a side and a diagonal. The theorems on right triangles with one hypotenuse and on a perpendicular bisector hold of any corners too.

## Limits
- A sound argument is marked as unproved if it needs a theorem that isn't listed, or an equation to be solved. For example, `AB ⊥ BC`, `AB^2 != BC^2` and `AC^2 = BD^2` aren't accepted for "not a kite". Nor are `AB ⊥ AC`, `AB^2 = 16` and `BC^2 = 25` for "scalene" without `AC^2 = 9`, since the marker doesn't work out a length that the student didn't.
- Some sound proofs by contradiction are unproved, even from listed theorems. For example, `AB` not parallel to `CD`, with no right angle at B or C, isn't accepted for "not a right trapezoid".
- No other wording of a task is guessed at. A line such as `Classify ABCD.` is taken as the student's and costs a mark.
- A line above the task hides it. After `Name: Sam`, the task is taken as the student's work, and the sheet is marked as if nothing were asked.
- `Proof:`, `QED`, units such as `5 units`, "because" and `AB is BC is CD` are unread.
- The time that it takes to read a fraction grows with the square of its digits, to several seconds for a million of them, or four times that if it's squared or multiplies a root.

A `#` makes a name or a heading into a remark.

## What's proved
The compiler proves these for all whole-number points, against the definitions in src/geometry.stet and src/meaning.stet. They're about what a line says once it's been read, and before it's printed, and they cover the runs that finish.

**Marks**
- Work gets 3 or 4 marks only if its reasons leave no counterexample. Any points that bear out the true steps have the shape that was asked for, provided that they make a real triangle or quadrilateral when the exercise's own do. The same goes for any conclusion that's marked right.
- Rounded values prove nothing: those points needn't fit them, only the exact parts of the true steps. Nor does a line of arithmetic, which rules out no points.
- A step never names a shape, so naming one is never a reason.
- Work gets 3 or 4 only if it also answers the task: it has a conclusion, none is false, and together they imply what was asked.
- Work gets 2 only if its reasons leave no counterexample or it answers the task. It gets 4 exactly when it has at least 3 and every line is right.
- Work does get 4 if every line is true, the conclusions state what was asked, and the theorems alone, as the program applies them, lead to each conclusion from what the steps prove. A true step proves all that it states, except for a rounded value and perhaps that a segment isn't vertical.
- A step that could be read is marked right exactly when it's true. A line is marked wrong only if something in it is false, and unproved only if it's true.
- A line of arithmetic is marked right exactly when every link is true, and otherwise its remark is about a false one.
- Two exact lengths give any true `<` between them, and three give any true sum of two that makes the third.
- A chain such as `AB^2 + BC^2 = AC^2 = 25` is taken to say just what its links say, up to any `≈` or `!= -1` that's added to end it. That's once its parts have been read, and any number beside a length has been squared.
- `AB + BC = AC` is true exactly when B lies on segment AC. A rounded value is true exactly when the length is within half a unit in its last place, and no two with as many places are both true.
- Adding, negating, multiplying and inverting fractions are exact.

**Names and model proofs**
- The kind that's found for a figure is right, and no more specific one fits. A crossed outline, or one with three points in a row, has no kind.
- Every theorem that marking or a model proof uses is true.
- Every figure, and every task that's accepted, has a model proof, which earns 4 marks if its lines are handed in. Part of this proof is a search that the build runs, over every way that the sides could compare.
- Every line of a model proof is true, and so is every measurement and fact in a hint or after "In fact".

**Exercises from your own points**
- Three points are accepted exactly when they aren't in a row and the corner at the second point suits the shape. Its angle must be right for a rectangle or a square, and not otherwise. Its two sides must be equal for a rhombus or a square, and not otherwise. No shape but those and a parallelogram is accepted.
- The figure then has the requested shape and nothing more special. Its first three corners are yours, in order and with their letters. The fourth is the first plus the third minus the second, and its letter isn't one of theirs.

## What's checked on every call
- Without `--from`, `new` draws at random until the figure has the requested shape and no other special one, so a plain parallelogram is never a rectangle or a rhombus. That check is proved.
- Reducing a fraction is checked to leave no remainder. The true values above rest on this check, since the library's gcd isn't proved.

## What's only tested
Tests try these on examples or on generated inputs, so a case that they miss could still be wrong. That every run finishes is only tested too.

**Reading**
- The tests cover how points, numbers, terms, signs, conclusions, tasks and lines such as `AB is parallel to CD` or `AB + BC = AC` are read, and which kind a line is taken for. Generated spellings of steps are read from a sheet as they were meant, and in a sample of each form of line, no added word is skipped.
- A line with working, or in an everyday wording, is read just as its plain form is. Generated working and roots are compared with plain arithmetic in each place where a step has a number.
- A line about lengths is read just as its squared form is, with each number squared. Its ticks, with roots and rounding, are compared with the school formula on generated figures.
- The `≈` or `!= -1` that ends a chain is picked up.
- Very long or deeply bracketed working doesn't crash the marker or make it hang.

**Marks**
- Work gets its marks if it leaves values to be compared, or one length to stand in for an equal one in a sum or a `<`.
- A product of slopes proves as much as is said above, and no more. It's compared with its plain form on generated figures.
- Adding a true line of arithmetic never changes the marks.
- Conclusions that imply the task answer it, for any five or fewer, and work that falls short gets its 1 or 2 marks.
- A theorem is applied to the corners that it should be. Each one that names no shape is accepted under all 24 letterings of four points.
- The theorems also hold of points that aren't whole numbers.
- Sound arguments other than the model's get their marks, within the limits above. A search finds none refused among these:
  - all that compare a triangle's sides with one another, by right angles, equal lengths or sums of squares;
  - those of up to three usual steps for a kind of quadrilateral, or up to two against one. The usual steps say whether opposite sides are parallel, neighboring sides are perpendicular or any two sides are equal, and whether the diagonals are perpendicular, are equal or bisect each other;
  - those of one comparison, that the points make no figure;
  - those for or against one right angle, from a few values of its sides' slopes or squared lengths.

**What's printed**
- Each statement reads back as itself, so a printed model proof earns full marks too. The working or reason beside each line is compared with plain arithmetic, and each theorem's English with a list that was read against it.
- The remark on false arithmetic is about its first false link.
- The value after "Your working comes to", the way that a length is printed, and the advice on `≈` are tested on examples.
- A hint has nothing to spare, and true work that follows it gets full marks.
- Fractions are in lowest terms.

**Exercises**
- A sample of seeds make the sheets that they always have.
- With `--from`, the fourth corner gets the next free letter, a refusal gives the right reason, and the points are printed on the sheet as they were given.
