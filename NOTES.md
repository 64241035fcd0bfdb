# Notes

## Rules that always hold
1. Work never gets 3 or 4 marks if its reasons are insufficient, or if its conclusion is missing, false or beside the point.
2. A step, with or without working, is ticked exactly when every link in it is true, however large the points or near the miss. Nothing is rounded except at `≈`, so 0.333 isn't 1/3.
3. A step that's even partly false counts for nothing. Rounded values never prove anything, even when they agree, and nor does arithmetic alone or a conclusion.
4. The name given to a figure is right, and no more specific name fits it. A crossed outline, or one with three points in a row, is never called a triangle or a quadrilateral of any kind.
5. An exercise has the shape that was asked for and nothing more special: a plain parallelogram is never a rectangle or a rhombus.
6. Every exercise has a model proof, which would itself earn full credit.
7. Every value, reason and working that's printed is right.
8. A line is never read as saying more than it does.
9. A line with working, or in an everyday wording, earns just what its plain form earns. A true line about lengths proves what its squared form does, but one that denies a negative length proves nothing.
10. No working, however long or deeply bracketed, crashes the marker or makes it hang.
11. The three points of `--from` are on the sheet as they were given, in order.
12. Without `--from`, a seed always makes the same sheet. Teachers may have kept only the seed.

## Other rules
### Shapes and exercises
- A parallelogram isn't a trapezoid, and a rhombus isn't a kite. So a trapezoid's proof has to show that one pair of sides isn't parallel, and a kite's that its sides aren't all equal. A kite may be concave.
- A triangle's most specific name gives both its angles and its sides, as in "acute isosceles". A quadrilateral of no special kind is "irregular", whether or not it's concave.
- If the points make no figure, the answer to a naming task is "not a triangle" or "not a quadrilateral", and it needs a reason too.
- An exercise is refused if a point is repeated, or if it asks to show something false or only what's given.
- A random exercise is convex, lies within 10 of both axes, and has a slanted side and no very sharp or flat corner. None of that is asked of one from three points.
- A random triangle is right or isosceles only if that's asked for. "Triangle" asks for a scalene one, and "quadrilateral" for an irregular one.

### Marks
- A student may assume that the outline is a triangle or a quadrilateral, once the program has checked that no sides cross and no three points are in a row.
- The order of the lines of work doesn't matter.
- A true comparison counts without its values, as in `slope AB = slope CD`.
- A true step earns its mark even if it's no help, so `AB || BA` with the conclusion gets 2 of 4.
- Conclusions answer the task if together they imply it, as "square" does "show rhombus". One false conclusion spoils the rest.
- A student who names a figure needn't rule out the more special kinds, unless the exercise asks, as in `show parallelogram, not rectangle`. The model proof does rule them out.
- Two vertical segments have equal slopes.
- `<` carries over any three segments, squared or not, and over an equal length, as in `AB < BC`, `BC = DA` and `DA^2 < CD^2`.
- "In a triangle", for `<` and `>`, covers three corners of a quadrilateral. So `AC < AB` shows that ABCD's angle at B is acute, and that it isn't a rectangle.

### Working
- In working, a `-` may lead a number, but a `+` may not. A number in brackets counts as working, and `6/-1.5` as a plain fraction.
- An amount over 0 only stands for undefined if that's the whole piece of working, so `1 + 5/0` and `-(5/0)` aren't read. If such working is wrong, its remark says that it "comes to undefined".
- Toward the limit on working, each `+`, `-`, `*`, `/`, `^2`, `√`, `sqrt`, `(` and `)` counts as one, so `4√5` has one and `4 * sqrt(5)` has four. Each coordinate of a midpoint is a piece of its own.
- `√` covers only the whole number or decimal after it, so `√9/4` is unread. So are `-√5`, `√5 * 2`, `(√5)`, `sqrt(5)^2` and `((√5))^2`. `(√(3^2 + 4^2))^2` has a square inside a square.

### Steps and arithmetic
- `is` and `is not` mean `=` and `!=` for a length or a number too, as in `AB is 5` or `20 + 5 is 25`.
- `≅` and `is congruent to` need a length on each side, in any spelling, and may share a chain with `=`.
- `≤` and `≥` don't compare two numbers, two lengths or two squared lengths. `<` and `>` don't compare a length with a value.
- `length AB^2` is unread.
- `AB + BC = AC` is a whole line, and can't be chained or denied.
- `AB ≈ -5` is wrong, and `AB ≈ 9/2` is unread.

### Conclusions
- A conclusion such as "not an acute, isosceles triangle" isn't read, since the "not" may cover both. It needs a second "not", a "but" or an "and is". So does a list with a comma, such as "not a kite, a rhombus or a square".
- "Not … or" and "neither … nor" may deny more than two shapes, and each name is read by itself. "Not a kite or not a square" isn't read.
- A conclusion names its figure once, so "a rhombus but it's not a square" isn't read. Nor is "the figure ABCD".

### Remarks and hints
- A correction names two compared or added lengths in the order AB, BC, CD, DA, AC, BD, except that a sum that's compared with a number is corrected in the order written. A line about squared lengths is corrected in squared lengths.
- The remark on a false line of arithmetic gives fractions in lowest terms, even for decimals.
- "Write ≈ before a rounded value" is for a whole number or decimal after `=` or `is`, anywhere in a length's chain.
- A hint is enough for the task and for every true conclusion that the student drew, even one that says more than was asked.
