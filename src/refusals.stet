// Why the program won't take something, in words for the person who gave it. That may be a line
// that can't be read, a task that can't be set, or a command that can't be carried out.
pub data Refusal { why: Text }

pub fn Refusal.new(take why: Text) -> Refusal { Refusal { why } }
