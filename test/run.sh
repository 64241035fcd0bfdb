#!/bin/sh
# Tests the output and exit codes of the built program, $PROGRAM. It runs in an empty folder.
set -e
set -u

# Runs a command, saves what it prints in the files out and err, and checks its exit code.
expect_exit() {
  expected_code=$1
  shift
  code=0
  "$@" > out 2> err || code=$?
  if [ "$code" != "$expected_code" ]; then
    echo "$*: expected exit code $expected_code, but got $code: $(cat err)"
    exit 1
  fi
}

expect_text() {
  grep -qF -- "$2" "$1" || { echo "expected '$2' in $1, but got: $(cat "$1")"; exit 1; }
}

expect_exit 0 "$PROGRAM" prove "A(0, 0) B(4, 3) C(4, 8) D(0, 5)"
expect_text out 'ABCD is a rhombus.'

expect_exit 0 "$PROGRAM" new isosceles trapezoid --answer
mv out answered
cat answered  # If this fails, the first line says how to make the same exercise.
expect_exit 0 "$PROGRAM" mark answered
expect_text out 'Marks: 4 out of 4.'

# The same conclusion, with its reasons taken away.
grep -v '^slope' answered | grep -v 'parallel to' > unproved
expect_exit 1 "$PROGRAM" mark < unproved
expect_text out 'UNPROVED'

expect_exit 2 "$PROGRAM" mark missing
expect_text err 'no such file or folder'

# Lost output has one exit code, whatever the command would have exited with.
to_full_disk() { "$PROGRAM" "$@" > /dev/full; }
for command in 'prove 0,0 4,0 0,3' 'new kite' --help 'mark answered' 'mark unproved'; do
  expect_exit 101 to_full_disk $command
  expect_text err "couldn't write its standard output"
done

# Coordinates of a thousand digits, one unit away from a square.
far=1$(printf '%01000d' 0)
expect_exit 0 "$PROGRAM" prove "0,0 $far,0 $far,$far 0,$far"
expect_text out 'ABCD is a square.'
expect_exit 0 "$PROGRAM" prove "0,0 $far,0 $far,$far 1,$far"
expect_text out 'ABCD is a right trapezoid.'

# Three corners that are about as long as one argument may be.
huge=$(seq -s '' 10000 17999)
expect_exit 0 timeout 60 "$PROGRAM" new square --answer --from "0,0 $huge,0 $huge,$huge"
mv out completed
expect_text completed "C($huge, $huge) D(0, $huge)"
expect_exit 0 timeout 60 "$PROGRAM" mark completed
expect_exit 2 "$PROGRAM" new square --from "1,0 $huge,0 $huge,$huge"
expect_text err 'a square needs equal sides'

# No number of true steps makes up for the one that's missing.
{
  printf '0,0 4,3 4,8 0,5\nshow rhombus\nAB^2 = BC^2 = CD^2\n'
  seq 50000 | sed 's/^/slope AB != /'
  echo 'so rhombus'
} > long
expect_exit 1 "$PROGRAM" mark long
expect_text out 'Marks: 2 out of 4.'

# Marks one line made of a start, 400,000 copies of a piece and an end. That takes about a second,
# so the limit is only reached if the time grows faster than the line.
expect_quick() {
  {
    printf '0,0 4,3 4,8 0,5\nshow rhombus\n%s' "$1"
    yes "$2" | head -n 400000 | tr -d '\n'
    echo "$3"
  } > wide
  expect_exit 1 timeout 30 "$PROGRAM" mark wide
  expect_text out "Marks: $4 out of 4."
}

# Each part of a line that can be repeated.
expect_quick 'AB^2' ' = 25' '' 1
expect_quick 'AB^2 = ' '0' '25' 1
expect_quick 'AB^2 =' ' ' '25' 1
expect_quick 'so ' 'a ' 'rhombus' 1
expect_quick 'so ' 'not kite but ' 'rhombus' 1
expect_quick 'so rhombus' ' and not kite' '' 1
expect_quick "so it's a rhombus" " and isn't a kite" '' 1
expect_quick 'so not kite' ' or kite' '' 0
expect_quick 'so rhombus' " isn't" '' 0
expect_quick 'so A' ', B' ' are collinear' 0
expect_quick 'so ' 'rhombus, ' 'rhombus' 1
expect_quick 'AB^2' ' = 4^2 + 3^2' '' 1
expect_quick 'AB^2 = 25' ' + 0' '' 0
expect_quick '25' ' = 4^2 + 3^2' ' = 26' 0
expect_quick '(' '9' ' + 1)^2 < 1/3' 0
expect_quick 'AB^2 = 5' '^2' '' 0
expect_quick 'AB^2 = ' '(' '25' 0
expect_quick 'AB^2 = ' '-' '25' 0
expect_quick 'AB^2 != (' '9' ' + 1)^2' 1
expect_quick 'AB' ' = sqrt(4^2 + 3^2) = 5' ' ≈ 5.0' 1
expect_quick 'slope AB * slope AC' ' = 3/4 * 2' ' != -1' 1
expect_quick 'AB' ' ≅ BC' '' 1
expect_quick '|AB|^2' ' = |BC|²' '' 1
expect_quick '|' 'A' '|^2 = 25' 0
expect_quick 'AB' ' + BC' ' = AC' 0
expect_quick 'AB = ' '√' '25' 0
expect_quick 'AB = ' '(√(' '25' 0
expect_quick 'AB != √((' '9' ' + 2)^2)' 1
expect_quick 'AB ≈ 5.' '0' '' 1
expect_quick 'AB ≈ 5.' '0' '1' 0

# As much working as is allowed, on fractions of 7,000 digits that don't cancel.
{
  printf '0,0 4,3 4,8 0,5\nshow rhombus\nslope AB != 0'
  for at in $(seq 100 149); do
    printf ' + %s/%s' "$(seq -s '' "${at}0000" "${at}0999")" "$(seq -s '' "${at}1000" 7 "${at}7999")"
  done
} > involved
expect_exit 1 timeout 30 "$PROGRAM" mark involved
expect_text out 'Marks: 1 out of 4.'

expect_exit 0 "$PROGRAM" --help
expect_text out usage
