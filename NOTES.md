# Notes

## Open questions
The spec leaves these open. Each says what the program does until the owner decides.

- **Is a parallelogram a trapezoid, and is a rhombus a kite?** No to both. So a trapezoid's proof has to show that one pair of sides isn't parallel, and a kite's that its sides aren't all equal. A kite may be concave.
- **May a student assume that the outline is a triangle or a quadrilateral?** Yes, as textbooks do, but only once the program has checked that no sides cross and no three points are in a row.
- **Does a true comparison count without its values,** as in `slope AB = slope CD`? Yes. It's a true claim about slopes.
- **How unusual may a sound argument be?** The spec doesn't say which theorems a student may use unstated. Any that's in src/theorems/reviewed.txt, even one that a class may not have met, such as that opposite right angles and equal diagonals make a rectangle. An argument that needs another is marked as unproved, as are some about kites with a right angle. Accepting every sound argument would also accept leaps that a teacher wouldn't.
- **Should the marker work out a length that the student didn't?** No. `AB ⊥ AC`, `AB^2 = 16` and `BC^2 = 25` don't show "scalene" until the student adds `AC^2 = 9`. The alternative is to solve such equations for them.
- **May a step show its working,** as in `AB^2 = 4^2 + 3^2 = 25` or `slope AB = (3 - 0)/(4 - 0)`? Only after a `#`. Otherwise the line is unread, which costs a mark and isn't a reason. The alternative is to read and check the arithmetic.
- **Does a true step earn its mark if it's no help,** even `AB || BA`? Yes, so with the conclusion it gets 2 of 4. The alternative is to count only steps that some proof would use.
- **Must a student who names a figure also rule out the more special kinds?** No, unless the exercise asks, as in `show parallelogram, not rectangle`. The model proof does rule them out.

## Rules that always hold
1. A correct conclusion with insufficient reasons never earns full credit.
2. A step is ticked exactly when it's true, with no rounding, and a false step is never used as a reason.
3. The name given to a figure is right, and no more specific name fits it.
4. A crossed outline, or one with three points in a row, is never called a triangle or a quadrilateral of any kind.
5. An exercise has the shape that was asked for and nothing more special: a plain parallelogram is never a rectangle or a rhombus.
6. Every exercise has a model proof, which would itself earn full credit.
7. Work never gets 3 or 4 marks if its conclusion is missing, false or beside the point.
8. Every value, reason and working that's printed is right.
9. A line is never read as saying more than it does.

## Other rules
- A step that's partly false, such as a chain with one wrong link, counts for nothing.
- A decimal means exactly what it says, so 0.333 isn't 1/3.
- Two vertical segments have equal slopes. A product of slopes is wrong if either segment is vertical, and a fraction over 0 isn't read.
- A conclusion such as "not an acute, isosceles triangle" isn't read, since the "not" may cover both. It needs a second "not", or a "but".
- Only the line after the points can be the task, and only if it begins with "show" or "prove". Any other line is the student's work.
- The order of the lines of work doesn't matter, and a conclusion is never a reason for another.
- Conclusions answer the task if together they imply it, as "square" does "show rhombus". One false conclusion spoils the rest.
- A hint is enough for the task and for every true conclusion that the student drew, even one that says more than was asked.
- A triangle's most specific name gives both its angles and its sides, as in "acute isosceles". A quadrilateral of no special kind is "irregular", whether or not it's concave.
- If the points make no figure, the answer to a naming task is "not a triangle" or "not a quadrilateral", and it needs a reason too.
- An exercise is refused if a point is repeated, or if it asks to show something false or only what's given.
- A new exercise is convex, lies within 10 of both axes, and has a slanted side and no very sharp or flat corner. A triangle is right or isosceles only if that's asked for. "Triangle" asks for a scalene one, and "quadrilateral" for an irregular one.
