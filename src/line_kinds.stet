// Says what kind a line of a student's work is, and so which reader it goes to. That reader may
// still refuse it, and its reason is the one that the student sees.
import scan
import ./scanning { capitals, small_letters }

pub type LineKind = step | arithmetic | conclusion

// The line must already be normalized, so that its only capitals are the names of points.
pub fn kind_of(line: Str) -> LineKind {
  names_a_point = line.find_in(capitals) is not none
  if names_a_point {
    if has_notation(line) or has_segment_beside_is(line) { :step } else { :conclusion }
  } else {
    if has_notation(line) or has_no_word_but_is(line) { :arithmetic } else { :conclusion }
  }
}

// Whether it has a sign or a word that no conclusion has. A word ends where the step reader would
// end it, as at the bracket in "slope(AB)".
fn has_notation(line: Str) -> Bool {
  var scanner = scan.new(line)
  loop {
    word = scanner.eat_while(small_letters)
    if not word.is_empty() and is_step_word(word) { return true }
    next = scanner.next() else return false
    if next is '=' | '<' | '>' | '|' | '^' | '≅' | '√' | '≈' { return true }
  }
}

table is_step_word(word: Str) -> Bool {
  "slope" or "midpoint" or "length" or "sqrt"  => true
  "parallel" or "perpendicular" or "congruent" => true
  "cross" or "crosses"                         => true
  else                                         => false
}

// Whether "is" stands for = between a length and a value, as in "AB is 5" or "5 is not AB".
fn has_segment_beside_is(line: Str) -> Bool {
  (before, some(after)) = line.cut_text(" is ") else return false
  sides = [before.trim(), after.trim().trim_prefix("not").trim()]
  sides.all(side => side.find_in(small_letters) is none)
    and sides.any(side => side.skip(0, capitals) == 2)
}

const word_breaks = ascii_set_where(c => c is not 'a'..='z')

// Whether "is" stands for = between numbers, as in "20 + 5 is 25".
fn has_no_word_but_is(line: Str) -> Bool {
  line.contains("is") and line.split_in(word_breaks).all(word => word is "" | "is" | "not")
}

test kind_of {
  "AB^2 = 25"          => :step
  "AB crosses CD"      => :step
  "5 is not AB"        => :step
  "20 + 5 = 25"        => :arithmetic
  "20 + 5 is 25"       => :arithmetic
  "slope ab = 0"       => :arithmetic
  "ABCD is a rhombus"  => :conclusion
  "it is not a square" => :conclusion
  "AB is BC is CD"     => :conclusion
  "25"                 => :conclusion
}
