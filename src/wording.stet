// Writes statements with a figure's own letters, in the forms that a student may write them.
import ./figures { Figure, corner_between }
import ./statements { Statement }

pub fn worded(statement: Statement, figure: Figure) -> Text {
  equals = if statement.is_so { "=" } else { "!=" }
  verb = if statement.is_so { "is" } else { "is not" }
  match statement.fact {
    :slope(segment, :undefined) => "slope {figure.name_of(segment)} {verb} undefined"
    :slope(segment, value) => "slope {figure.name_of(segment)} {equals} {value}"
    :product(first, second, value) =>
      "slope {figure.name_of(first)} * slope {figure.name_of(second)} {equals} {value}"
    :squared_length(segment, value) => "{figure.name_of(segment)}^2 {equals} {value}"
    :length(segment, value) => "{figure.name_of(segment)} {equals} {value}"
    :rounded_length(segment, value) =>
      "{figure.name_of(segment)} {if statement.is_so { "≈" } else { "≉" }} {value}"
    :midpoint(segment, value) => "midpoint {figure.name_of(segment)} {equals} {value}"
    :sum_of_squares(first, second, value) =>
      "{figure.name_of(first)}^2 + {figure.name_of(second)}^2 {equals} {value}"
    :related(relation, first, second) => {
      (one, other) = (figure.name_of(first), figure.name_of(second))
      match relation {
        // Nobody calls a line parallel to itself.
        :parallel if first.shares_an_end_with(second) => "slope {one} {equals} slope {other}"
        :parallel => "{one} {verb} parallel to {other}"
        :perpendicular => "{one} {verb} perpendicular to {other}"
        :same_length => "{one}^2 {equals} {other}^2"
        :same_midpoint => "midpoint {one} {equals} midpoint {other}"
        :crossing if statement.is_so => "{one} crosses {other}"
        :crossing => "{one} does not cross {other}"
      }
    }
    :shorter(first, second) => "{figure.name_of(first)}^2 {if statement.is_so { "<" } else { ">=" }} {figure.name_of(second)}^2"
    :sum_against_square(first, second, order, third) => {
      symbol = if statement.is_so { order.symbol } else { order.denial }
      "{figure.name_of(first)}^2 + {figure.name_of(second)}^2 {symbol} {figure.name_of(third)}^2"
    }
    :sum_of_lengths(first, second, third) =>
      "{figure.name_of(first)} + {figure.name_of(second)} {equals} {figure.name_of(third)}"
    :shape(shape) => "{figure.letters} {verb} {shape.with_article()}"
  }
}

// The same, for a task or a conclusion, where two equal slopes at a point put three in a row.
pub fn worded_as_conclusion(statement: Statement, figure: Figure) -> Text {
  if statement.fact is :related(:parallel, first, second)
      and corner_between(first, second) is some(corner) {
    letters = corner.map(vertex => "{figure.letter(vertex)}")
    return "{listed(letters)} {if statement.is_so { "are" } else { "are not" }} collinear"
  }

  worded(statement, figure)
}

pub fn all_worded_as_conclusions(stated: [Statement], figure: Figure) -> Text {
  listed(stated.map(statement => worded_as_conclusion(statement, figure)))
}

pub fn all_worded(stated: [Statement], figure: Figure) -> Text {
  listed(stated.map(statement => worded(statement, figure)))
}

// Joins the items as in "x, y and z".
pub fn listed(items: [Text]) -> Text {
  if items.size <= 1 { return items.join("") }
  "{items[..items.size - 1].join(", ")} and {items[items.size - 1]}"
}
