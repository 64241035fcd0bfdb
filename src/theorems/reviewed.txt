# triangles
a triangle with two equal sides is isosceles
    ABC is a triangle; AB^2 = BC^2 => ABC is an isosceles triangle
a triangle with no two sides equal is scalene
    ABC is a triangle; AB^2 != BC^2; BC^2 != AC^2; AB^2 != AC^2 => ABC is a scalene triangle
a scalene triangle has no two sides equal
    ABC is a scalene triangle => AB^2 != BC^2
no triangle is both scalene and isosceles
    ABC is a scalene triangle => ABC is not an isosceles triangle
a triangle is scalene or isosceles
    ABC is a triangle; ABC is not a scalene triangle => ABC is an isosceles triangle
a triangle with all sides equal is equilateral
    ABC is a triangle; AB^2 = BC^2; BC^2 = AC^2 => ABC is an equilateral triangle
an equilateral triangle has all sides equal
    ABC is an equilateral triangle => AB^2 = BC^2
a triangle with two perpendicular sides is right
    ABC is a triangle; AB is perpendicular to BC => ABC is a right triangle
a right triangle has two perpendicular sides
    ABC is a right triangle; AB is not perpendicular to BC; BC is not perpendicular to AC => AB is perpendicular to AC
a triangle is obtuse if two sides' squares add up to less than the third's
    ABC is a triangle; AB^2 + BC^2 < AC^2 => ABC is an obtuse triangle
a triangle is acute if any two sides' squares add up to more than the third's
    ABC is a triangle; AB^2 + BC^2 > AC^2; BC^2 + AC^2 > AB^2; AB^2 + AC^2 > BC^2 => ABC is an acute triangle
an acute triangle has no right angle
    ABC is an acute triangle => ABC is not a right triangle
an acute triangle has no obtuse angle
    ABC is an acute triangle => ABC is not an obtuse triangle
a right triangle has no obtuse angle
    ABC is a right triangle => ABC is not an obtuse triangle
a triangle is acute, right or obtuse
    ABC is a triangle; ABC is not a right triangle; ABC is not an obtuse triangle => ABC is an acute triangle
what is greater isn't less
    AB^2 + BC^2 > AC^2 => AB^2 + BC^2 >= AC^2
what is neither less nor equal is greater
    AB^2 + BC^2 >= AC^2; AB^2 + BC^2 != AC^2 => AB^2 + BC^2 > AC^2
a triangle has at most one angle that isn't acute
    AB^2 + BC^2 <= AC^2 => BC^2 + AC^2 > AB^2
in an obtuse triangle, two sides' squares add up to less than the third's
    ABC is an obtuse triangle; BC^2 + AC^2 >= AB^2; AB^2 + AC^2 >= BC^2 => AB^2 + BC^2 < AC^2
an acute triangle's angles are all acute
    ABC is an acute triangle => AB^2 + BC^2 > AC^2
a right isosceles triangle's right angle is between its equal sides
    ABC is a right isosceles triangle; AB^2 != AC^2; BC^2 != AC^2 => AB is perpendicular to BC
a right isosceles triangle's right angle is between its equal sides
    ABC is a right isosceles triangle; AB is not perpendicular to AC; BC is not perpendicular to AC => AB^2 = BC^2
an obtuse isosceles triangle's obtuse angle is between its equal sides
    ABC is an obtuse isosceles triangle; AB^2 != AC^2; BC^2 != AC^2 => AB^2 + BC^2 < AC^2
an obtuse isosceles triangle's obtuse angle is between its equal sides
    ABC is an obtuse isosceles triangle; AB^2 + AC^2 >= BC^2; BC^2 + AC^2 >= AB^2 => AB^2 = BC^2
no three corners of a triangle are in a row
    ABC is a triangle => slope AB != slope BC
lines through one point with one slope are one line
    slope AB = slope AC => slope AB = slope BC
lines through one point with one slope are one line
    slope AB = slope BC => slope AB = slope AC
the converse of Pythagoras' theorem
    AB^2 + BC^2 = AC^2 => AB is perpendicular to BC
Pythagoras' theorem
    AB is perpendicular to BC => AB^2 + BC^2 = AC^2
what is less isn't equal
    AB^2 + BC^2 < AC^2 => AB^2 + BC^2 != AC^2
what is greater isn't equal
    AB^2 + BC^2 > AC^2 => AB^2 + BC^2 != AC^2
an isosceles triangle's base angles are acute
    AB^2 = AC^2 => AB^2 + BC^2 > AC^2
every scalene triangle is a triangle
    ABC is a scalene triangle => ABC is a triangle
every isosceles triangle is a triangle
    ABC is an isosceles triangle => ABC is a triangle
every acute triangle is a triangle
    ABC is an acute triangle => ABC is a triangle
every right triangle is a triangle
    ABC is a right triangle => ABC is a triangle
every obtuse triangle is a triangle
    ABC is an obtuse triangle => ABC is a triangle
every acute scalene triangle is an acute triangle
    ABC is an acute scalene triangle => ABC is an acute triangle
every acute scalene triangle is a scalene triangle
    ABC is an acute scalene triangle => ABC is a scalene triangle
what is both an acute triangle and a scalene triangle is an acute scalene triangle
    ABC is an acute triangle; ABC is a scalene triangle => ABC is an acute scalene triangle
every right scalene triangle is a right triangle
    ABC is a right scalene triangle => ABC is a right triangle
every right scalene triangle is a scalene triangle
    ABC is a right scalene triangle => ABC is a scalene triangle
what is both a right triangle and a scalene triangle is a right scalene triangle
    ABC is a right triangle; ABC is a scalene triangle => ABC is a right scalene triangle
every obtuse scalene triangle is an obtuse triangle
    ABC is an obtuse scalene triangle => ABC is an obtuse triangle
every obtuse scalene triangle is a scalene triangle
    ABC is an obtuse scalene triangle => ABC is a scalene triangle
what is both an obtuse triangle and a scalene triangle is an obtuse scalene triangle
    ABC is an obtuse triangle; ABC is a scalene triangle => ABC is an obtuse scalene triangle
every acute isosceles triangle is an acute triangle
    ABC is an acute isosceles triangle => ABC is an acute triangle
every acute isosceles triangle is an isosceles triangle
    ABC is an acute isosceles triangle => ABC is an isosceles triangle
what is both an acute triangle and an isosceles triangle is an acute isosceles triangle
    ABC is an acute triangle; ABC is an isosceles triangle => ABC is an acute isosceles triangle
every right isosceles triangle is a right triangle
    ABC is a right isosceles triangle => ABC is a right triangle
every right isosceles triangle is an isosceles triangle
    ABC is a right isosceles triangle => ABC is an isosceles triangle
what is both a right triangle and an isosceles triangle is a right isosceles triangle
    ABC is a right triangle; ABC is an isosceles triangle => ABC is a right isosceles triangle
every obtuse isosceles triangle is an obtuse triangle
    ABC is an obtuse isosceles triangle => ABC is an obtuse triangle
every obtuse isosceles triangle is an isosceles triangle
    ABC is an obtuse isosceles triangle => ABC is an isosceles triangle
what is both an obtuse triangle and an isosceles triangle is an obtuse isosceles triangle
    ABC is an obtuse triangle; ABC is an isosceles triangle => ABC is an obtuse isosceles triangle
every equilateral triangle is an acute isosceles triangle
    ABC is an equilateral triangle => ABC is an acute isosceles triangle
a line perpendicular to one of two parallel lines is perpendicular to the other
    AB is perpendicular to BC; slope BC = slope AC => AB is perpendicular to AC
in a triangle, the angle opposite the shorter of two sides is acute
    AC^2 < AB^2 => AB^2 + BC^2 > AC^2
lengths equal to the same length are equal
    AB^2 = BC^2; BC^2 = AC^2 => AB^2 = AC^2
lines parallel to the same line are parallel
    slope AB = slope BC; slope BC = slope AC => slope AB = slope AC
lines perpendicular to the same line are parallel
    AB is perpendicular to BC; BC is perpendicular to AC => slope AB = slope AC
parallel lines aren't perpendicular
    slope AB = slope BC => AB is not perpendicular to BC
three points are in a row if two of their distances add up to the third
    AB + BC = AC => slope AB = slope BC
what is shorter isn't equal
    AB^2 < BC^2 => AB^2 != BC^2
what is shorter than the shorter of two lengths is shorter than the other
    AB^2 < BC^2; BC^2 < AC^2 => AB^2 < AC^2
three points that aren't in a row make a triangle
    slope AB != slope BC => ABC is a triangle
a triangle is scalene or isosceles
    ABC is an acute triangle; ABC is not an acute scalene triangle => ABC is an acute isosceles triangle
a triangle is scalene or isosceles
    ABC is a right triangle; ABC is not a right scalene triangle => ABC is a right isosceles triangle
a triangle is scalene or isosceles
    ABC is an obtuse triangle; ABC is not an obtuse scalene triangle => ABC is an obtuse isosceles triangle
a triangle is acute, right or obtuse
    ABC is a scalene triangle; ABC is not a right scalene triangle; ABC is not an obtuse scalene triangle => ABC is an acute scalene triangle
a triangle is acute, right or obtuse
    ABC is an isosceles triangle; ABC is not a right isosceles triangle; ABC is not an obtuse isosceles triangle => ABC is an acute isosceles triangle
# quadrilaterals
a quadrilateral with both pairs of opposite sides parallel is a parallelogram
    ABCD is a quadrilateral; AB is parallel to CD; BC is parallel to DA => ABCD is a parallelogram
a quadrilateral with both pairs of opposite sides equal is a parallelogram
    ABCD is a quadrilateral; AB^2 = CD^2; BC^2 = DA^2 => ABCD is a parallelogram
a quadrilateral with two sides both parallel and equal is a parallelogram
    ABCD is a quadrilateral; AB is parallel to CD; AB^2 = CD^2 => ABCD is a parallelogram
a quadrilateral whose diagonals bisect each other is a parallelogram
    ABCD is a quadrilateral; midpoint AC = midpoint BD => ABCD is a parallelogram
a parallelogram's opposite sides are parallel
    ABCD is a parallelogram => AB is parallel to CD
a parallelogram's opposite sides are equal
    ABCD is a parallelogram => AB^2 = CD^2
a parallelogram's diagonals bisect each other
    ABCD is a parallelogram => midpoint AC = midpoint BD
a parallelogram with a right angle is a rectangle
    ABCD is a parallelogram; AB is perpendicular to BC => ABCD is a rectangle
a parallelogram with equal diagonals is a rectangle
    ABCD is a parallelogram; AC^2 = BD^2 => ABCD is a rectangle
a rectangle has four right angles
    ABCD is a rectangle => AB is perpendicular to BC
a rectangle's diagonals are equal
    ABCD is a rectangle => AC^2 = BD^2
a quadrilateral with four equal sides is a rhombus
    ABCD is a quadrilateral; AB^2 = BC^2; BC^2 = CD^2; CD^2 = DA^2 => ABCD is a rhombus
a parallelogram with two adjacent sides equal is a rhombus
    ABCD is a parallelogram; AB^2 = BC^2 => ABCD is a rhombus
a parallelogram with perpendicular diagonals is a rhombus
    ABCD is a parallelogram; AC is perpendicular to BD => ABCD is a rhombus
a rhombus has four equal sides
    ABCD is a rhombus => AB^2 = BC^2
a rhombus's diagonals are perpendicular
    ABCD is a rhombus => AC is perpendicular to BD
a rhombus with a right angle is a square
    ABCD is a rhombus; AB is perpendicular to BC => ABCD is a square
a quadrilateral with exactly one pair of parallel sides is a trapezoid
    ABCD is a quadrilateral; AB is parallel to CD; BC is not parallel to DA => ABCD is a trapezoid
a trapezoid has a pair of parallel sides
    ABCD is a trapezoid; BC is not parallel to DA => AB is parallel to CD
a trapezoid has only one pair of parallel sides
    ABCD is a trapezoid => ABCD is not a parallelogram
a trapezoid with equal legs is isosceles
    ABCD is a trapezoid; AB is parallel to CD; BC^2 = DA^2 => ABCD is an isosceles trapezoid
a trapezoid with equal diagonals is isosceles
    ABCD is a trapezoid; AC^2 = BD^2 => ABCD is an isosceles trapezoid
an isosceles trapezoid's legs are equal
    ABCD is an isosceles trapezoid; AB is parallel to CD => BC^2 = DA^2
an isosceles trapezoid's diagonals are equal
    ABCD is an isosceles trapezoid => AC^2 = BD^2
a trapezoid with a right angle is a right trapezoid
    ABCD is a trapezoid; AB is perpendicular to BC => ABCD is a right trapezoid
a right trapezoid has a leg that's perpendicular to its bases
    ABCD is a right trapezoid; AB is parallel to CD; AB is not perpendicular to DA => AB is perpendicular to BC
an isosceles trapezoid has no right angle
    ABCD is an isosceles trapezoid => ABCD is not a right trapezoid
a trapezoid with two opposite sides equal is isosceles
    ABCD is a trapezoid; AB^2 = CD^2 => ABCD is an isosceles trapezoid
a trapezoid hasn't two pairs of equal adjacent sides
    ABCD is a trapezoid; AB^2 = BC^2 => CD^2 != DA^2
an isosceles trapezoid has two opposite sides equal
    ABCD is an isosceles trapezoid; AB^2 != CD^2 => BC^2 = DA^2
an isosceles trapezoid's unequal opposite sides are its bases
    ABCD is an isosceles trapezoid; AB^2 != CD^2 => AB is parallel to CD
an isosceles trapezoid has no right angle
    ABCD is an isosceles trapezoid => AB is not perpendicular to BC
a right trapezoid's opposite sides aren't equal
    ABCD is a right trapezoid => AB^2 != CD^2
a right trapezoid's diagonals aren't equal
    ABCD is a right trapezoid => AC^2 != BD^2
just one of a right trapezoid's opposite angles is right
    ABCD is a right trapezoid; AB is perpendicular to BC => CD is not perpendicular to DA
just one of a right trapezoid's opposite angles is right
    ABCD is a right trapezoid; AB is not perpendicular to BC => CD is perpendicular to DA
a quadrilateral with two pairs of equal adjacent sides, not all equal, is a kite
    ABCD is a quadrilateral; AB^2 = BC^2; CD^2 = DA^2; BC^2 != CD^2 => ABCD is a kite
each side of a kite is equal to one beside it
    ABCD is a kite; AB^2 != BC^2 => BC^2 = CD^2
a kite has two pairs of equal adjacent sides
    ABCD is a kite; AB^2 = BC^2 => CD^2 = DA^2
a kite's opposite sides aren't equal
    ABCD is a kite => AB^2 != CD^2
a kite has no parallel sides
    ABCD is a kite => AB is not parallel to CD
a kite's diagonals are perpendicular
    ABCD is a kite => AC is perpendicular to BD
two points each equidistant from a segment's ends lie on its perpendicular bisector
    AB^2 = BC^2; CD^2 = DA^2 => AC is perpendicular to BD
a point on a segment's perpendicular bisector is equidistant from its ends
    AB^2 = BC^2; AC is perpendicular to BD => CD^2 = DA^2
if the diagonals are equal and so are two opposite sides, the other two are parallel
    ABCD is a quadrilateral; AB^2 = CD^2; AC^2 = BD^2 => BC is parallel to DA
right triangles with one hypotenuse and an equal leg are congruent
    AB is perpendicular to BC; CD is perpendicular to DA; AB^2 = CD^2 => BC^2 = DA^2
right triangles with one hypotenuse and an equal leg are congruent
    AB is perpendicular to BC; CD is perpendicular to DA; AB^2 = DA^2 => BC^2 = CD^2
two opposite right angles and equal diagonals make both diagonals diameters of one circle
    ABCD is a quadrilateral; AB is perpendicular to BC; CD is perpendicular to DA; AC^2 = BD^2 => midpoint AC = midpoint BD
a quadrilateral with no parallel sides that isn't a kite is irregular
    ABCD is a quadrilateral; AB is not parallel to CD; BC is not parallel to DA; ABCD is not a kite => ABCD is an irregular quadrilateral
an irregular quadrilateral has no parallel sides
    ABCD is an irregular quadrilateral => AB is not parallel to CD
an irregular quadrilateral isn't a kite
    ABCD is an irregular quadrilateral => ABCD is not a kite
an irregular quadrilateral hasn't two pairs of equal adjacent sides
    ABCD is an irregular quadrilateral; AB^2 = BC^2 => CD^2 != DA^2
a quadrilateral with two parallel sides is convex, so its diagonals cross
    ABCD is a quadrilateral; AB is parallel to CD => AC crosses BD
a quadrilateral's sides don't cross
    ABCD is a quadrilateral => AB does not cross CD
a quadrilateral's opposite sides don't meet, so they have different midpoints
    ABCD is a quadrilateral => midpoint AB != midpoint CD
a quadrilateral's diagonals aren't parallel
    ABCD is a quadrilateral => AC is not parallel to BD
no three corners of a quadrilateral are in a row
    ABCD is a quadrilateral => slope AB != slope BC
lines through one point with one slope are one line
    slope AB = slope AC => slope AB = slope BC
lines through one point with one slope are one line
    slope AB = slope BC => slope AB = slope AC
the converse of Pythagoras' theorem
    AB^2 + BC^2 = AC^2 => AB is perpendicular to BC
Pythagoras' theorem
    AB is perpendicular to BC => AB^2 + BC^2 = AC^2
what is less isn't equal
    AB^2 + BC^2 < AC^2 => AB^2 + BC^2 != AC^2
what is greater isn't equal
    AB^2 + BC^2 > AC^2 => AB^2 + BC^2 != AC^2
an isosceles triangle's base angles are acute
    AB^2 = AC^2 => AB^2 + BC^2 > AC^2
every irregular quadrilateral is a quadrilateral
    ABCD is an irregular quadrilateral => ABCD is a quadrilateral
every kite is a quadrilateral
    ABCD is a kite => ABCD is a quadrilateral
every trapezoid is a quadrilateral
    ABCD is a trapezoid => ABCD is a quadrilateral
every isosceles trapezoid is a trapezoid
    ABCD is an isosceles trapezoid => ABCD is a trapezoid
every right trapezoid is a trapezoid
    ABCD is a right trapezoid => ABCD is a trapezoid
every parallelogram is a quadrilateral
    ABCD is a parallelogram => ABCD is a quadrilateral
every rectangle is a parallelogram
    ABCD is a rectangle => ABCD is a parallelogram
every rhombus is a parallelogram
    ABCD is a rhombus => ABCD is a parallelogram
every square is a rectangle
    ABCD is a square => ABCD is a rectangle
every square is a rhombus
    ABCD is a square => ABCD is a rhombus
what is both a rectangle and a rhombus is a square
    ABCD is a rectangle; ABCD is a rhombus => ABCD is a square
a line perpendicular to one of two parallel lines is perpendicular to the other
    AB is perpendicular to BC; slope BC = slope CD => AB is perpendicular to CD
in a triangle, the angle opposite the shorter of two sides is acute
    AC^2 < AB^2 => AB^2 + BC^2 > AC^2
lengths equal to the same length are equal
    AB^2 = BC^2; BC^2 = CD^2 => AB^2 = CD^2
lines parallel to the same line are parallel
    slope AB = slope BC; slope BC = slope CD => AB is parallel to CD
lines perpendicular to the same line are parallel
    AB is perpendicular to BC; BC is perpendicular to CD => AB is parallel to CD
parallel lines aren't perpendicular
    slope AB = slope BC => AB is not perpendicular to BC
three points are in a row if two of their distances add up to the third
    AB + BC = AC => slope AB = slope BC
what is shorter isn't equal
    AB^2 < BC^2 => AB^2 != BC^2
what is shorter than the shorter of two lengths is shorter than the other
    AB^2 < BC^2; BC^2 < CD^2 => AB^2 < CD^2
a kite has no parallel sides
    ABCD is a kite => ABCD is not a trapezoid
an irregular quadrilateral has no parallel sides
    ABCD is an irregular quadrilateral => ABCD is not a trapezoid
a quadrilateral that's no parallelogram, trapezoid or kite is irregular
    ABCD is a quadrilateral; ABCD is not a parallelogram; ABCD is not a trapezoid; ABCD is not a kite => ABCD is an irregular quadrilateral
