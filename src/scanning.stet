// What the readers of points, steps and conclusions have in common.

pub const capitals = ascii_set_where(c => c is 'A'..='Z')
pub const digits = ascii_set_where(c => c is '0'..='9')

// Why a line couldn't be read, in words for the person who wrote it.
pub data Unreadable { why: Text }

pub fn Unreadable.new(take why: Text) -> Unreadable { Unreadable { why } }

// Replaces what a word processor types with what a keyboard does.
pub fn plain_symbols(line: Str) -> Text {
  var plain = ""
  for char in line.chars {
    match char {
      '−' | '–' => plain.push('-')
      '\u{a0}' => plain.push(' ')
      else => plain.push_char(char)
    }
  }

  plain
}
