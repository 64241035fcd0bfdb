// What the readers of points, steps and conclusions have in common.
import scan { Scanner }

pub const capitals = ascii_set_where(c => c is 'A'..='Z')
pub const small_letters = ascii_set_where(c => c is 'a'..='z')
pub const digits = ascii_set_where(c => c is '0'..='9')

// Eats the word if it's next, but not if it only begins a longer one.
pub fn eat(edit scanner: Scanner, word: Str) -> Bool { scanner.eat_keyword(word, small_letters) }

// Replaces what a word processor types with what a keyboard does, spells out words such as "isn't",
// and takes the capital off a word such as "Slope", so that the only capitals left name points.
pub fn normalized(line: Str) -> Text {
  var plain = ""
  chars = line.char_list()
  for at, char in chars {
    match char {
      '−' | '–' => plain.push('-')
      '\u{a0}' | '\t' => plain.push(' ')
      '×' | '·' => plain.push('*')
      '²' => plain.add("^2")
      '≠' => plain.add("!=")
      '≤' => plain.add("<=")
      '≥' => plain.add(">=")
      '∥' => plain.add("||")
      '⊥' => plain.add(" perpendicular ")
      '∴' => plain.add("therefore ")
      'A'..='Z' if chars.get(at + 1) is some('a'..='z') => plain.push_char(char.lower_ascii())
      else => plain.push_char(char)
    }
  }

  for (short, long) in contractions { plain = plain.replace(short, long) }
  plain
}

const contractions: List<(Text, Text)> = [
  ("isn't", "is not"),
  ("isn’t", "is not"),
  ("doesn't", "does not"),
  ("doesn’t", "does not"),
  ("aren't", "are not"),
  ("aren’t", "are not"),
  ("it's", "it is"),
  ("it’s", "it is"),
]

expect normalized("Slope AB × slope BC ≠ −1") == "slope AB * slope BC != -1"
