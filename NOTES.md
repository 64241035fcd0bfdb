# Notes

## Open questions
The spec leaves these open. Each says what the program does until the owner decides.

- **Is a parallelogram a trapezoid, and is a rhombus a kite?** No to both. So a trapezoid's proof has to show that one pair of sides isn't parallel, and a kite's that its sides aren't all equal. A kite may be concave.
- **May a student assume that the outline is a triangle or a quadrilateral?** Yes, as textbooks do, but only once the program has checked that no sides cross and no three points are in a row.
- **Does a true comparison count without its values,** as in `slope AB = slope CD`? Yes. It's a true claim about slopes.
- **Must a student who names a figure also rule out the more special kinds?** No, unless the exercise asks, as in `show parallelogram, not rectangle`. The model proof does rule them out.

## Rules that always hold
1. A correct conclusion with insufficient reasons never earns full credit.
2. A step is ticked exactly when it's true, with no rounding, and a false step is never used as a reason.
3. The name given to a figure is right, and no more specific name fits it.
4. A crossed outline, or one with three points in a row, is never called a triangle or a quadrilateral of any kind.
5. An exercise has the shape that was asked for and nothing more special: a plain parallelogram is never a rectangle or a rhombus.
6. The model proof would itself earn full credit.
