# Notes

## Rules that always hold
1. A correct conclusion with insufficient reasons never earns full credit.
2. A step, with or without working, is ticked exactly when every link in it is true, however large the points or near the miss. Nothing is rounded except at `≈`. A false step is never used as a reason.
3. The name given to a figure is right, and no more specific name fits it.
4. A crossed outline, or one with three points in a row, is never called a triangle or a quadrilateral of any kind.
5. An exercise has the shape that was asked for and nothing more special: a plain parallelogram is never a rectangle or a rhombus.
6. Every exercise has a model proof, which would itself earn full credit.
7. Work never gets 3 or 4 marks if its conclusion is missing, false or beside the point.
8. Every value, reason and working that's printed is right.
9. A line is never read as saying more than it does.
10. A line with working, or in an everyday wording, earns just what its plain form earns.
11. No working, however long or deeply bracketed, crashes the marker or makes it hang.
12. A true line about lengths proves what its squared form does. One that denies a negative length proves nothing.
13. Rounded values never prove anything, even when they agree. Nor does arithmetic alone.
14. The three points of `--from` are on the sheet as they were given, in order.
15. Without `--from`, a seed makes the sheet that it always has.

## Other rules
- A parallelogram isn't a trapezoid, and a rhombus isn't a kite. So a trapezoid's proof has to show that one pair of sides isn't parallel, and a kite's that its sides aren't all equal. A kite may be concave.
- A student may assume that the outline is a triangle or a quadrilateral, once the program has checked that no sides cross and no three points are in a row.
- A true comparison counts without its values, as in `slope AB = slope CD`.
- A student may use any theorem in src/theorems/reviewed.txt unstated, even one that a class may not have met. A sound argument that needs another is marked as unproved, as are some proofs by contradiction.
- The theorems that name no shape hold on a crossed outline too. They include those on right triangles with one hypotenuse and on a perpendicular bisector.
- The marker doesn't work out a length that the student didn't. `AB ⊥ AC`, `AB^2 = 16` and `BC^2 = 25` aren't enough for "scalene" without `AC^2 = 9`.
- A true step earns its mark even if it's no help, so `AB || BA` with the conclusion gets 2 of 4.
- A student who names a figure needn't rule out the more special kinds, unless the exercise asks, as in `show parallelogram, not rectangle`. The model proof does rule them out.
- A step that's partly false, such as a chain with one wrong link, counts for nothing.
- A decimal means exactly what it says, so 0.333 isn't 1/3.
- Two vertical segments have equal slopes. A product of slopes is wrong if either segment is vertical. Only one that's compared with -1 alone also proves that neither is.
- `<` and `>` don't compare a product of slopes with a number, so `slope AB * slope BC > 0` is unread.
- An amount over 0 only stands for undefined if that's the whole piece of working, so `1 + 5/0` and `-(5/0)` aren't read. If such working is wrong, its remark says that it "comes to undefined".
- Toward the limit on working, each `+`, `-`, `*`, `/`, `^2`, `√`, `sqrt`, `(` and `)` counts as one, so `4√5` has one and `4 * sqrt(5)` has four. Each coordinate of a midpoint is a piece of its own.
- In working, a `-` may lead a number, but a `+` may not. A number in brackets counts as working, and `6/-1.5` as a plain fraction.
- `is` and `is not` join numbers too, as in `20 + 5 is 25`. `≤` and `≥` don't. The remark on a false line of arithmetic gives fractions in lowest terms, even for decimals.
- `≅` and `is congruent to` need a length on each side, in any spelling, and may share a chain with `=`. `is` means `=` for a length too, as in `AB is 5`.
- `≤` and `≥` don't compare two lengths, or two squared lengths. `<` and `>` don't compare a length with a value.
- `<` carries over any three segments, squared or not, and over an equal length, as in `AB < BC`, `BC = DA` and `DA^2 < CD^2`.
- "In a triangle", for `<` and `>`, covers three corners of a quadrilateral. So `AC < AB` shows that ABCD's angle at B is acute, and that it isn't a rectangle.
- `|AB|^2` is read as `AB^2`, wherever that may stand. `length AB^2` is unread.
- `AB + BC = AC` is a whole line, and can't be chained or denied.
- `√` covers only the whole number or decimal after it, so `√9/4` is unread. So are `-√5`, `√5 * 2`, `(√5)`, `sqrt(5)^2` and `((√5))^2`. `(√(3^2 + 4^2))^2` has a square inside a square.
- `AB ≈ -5` is wrong, and `AB ≈ 9/2` is unread.
- "Write ≈ before a rounded value" is for a whole number or decimal after `=` or `is`, anywhere in a length's chain.
- A correction names two compared or added lengths in the order AB, BC, CD, DA, AC, BD, however they were written. But a sum that's compared with a number is corrected in the order written. A wrong `AB^2 < BC^2` is corrected in squared lengths.
- A conclusion such as "not an acute, isosceles triangle" isn't read, since the "not" may cover both. It needs a second "not", a "but" or an "and is". So does a list with a comma, such as "not a kite, a rhombus or a square".
- A conclusion names its figure once, so "a rhombus but it's not a square" isn't read. Nor is "the figure ABCD".
- "Not … or" and "neither … nor" may deny more than two shapes, and each name is read by itself. "Not a kite or not a square" isn't read.
- Only the line after the points can be the task, and only if it begins with "show", "prove", "verify" or "explain why". Any other line is the student's work.
- The order of the lines of work doesn't matter, and a conclusion is never a reason for another.
- Conclusions answer the task if together they imply it, as "square" does "show rhombus". One false conclusion spoils the rest.
- A hint is enough for the task and for every true conclusion that the student drew, even one that says more than was asked.
- A triangle's most specific name gives both its angles and its sides, as in "acute isosceles". A quadrilateral of no special kind is "irregular", whether or not it's concave.
- If the points make no figure, the answer to a naming task is "not a triangle" or "not a quadrilateral", and it needs a reason too.
- An exercise is refused if a point is repeated, or if it asks to show something false or only what's given.
- A random exercise is convex, lies within 10 of both axes, and has a slanted side and no very sharp or flat corner. A triangle is right or isosceles only if that's asked for. "Triangle" asks for a scalene one, and "quadrilateral" for an irregular one.
- An exercise from three points may be of any size, with no slanted side, and with sharp or flat corners.
