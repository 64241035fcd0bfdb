import ./checking { Quantity, measure }
import ./read_conclusions { read_conclusion }
import ./read_points { read_figure }
import ./read_steps { read_step }
import ./theorems { rules_of }

test "whatever a proof can say reads back as the same statement" {
  figure = read_figure(each("P(0,0) Q(5,0) R(3,3) S(0,2)", "X(0,0) Y(0,-1) Z(3,5)"))
  var stated = rules_of(figure.family()).map(rule => rule.then)
  for segment in figure.family().segments() {
    for quantity in Quantity.all { stated.push(measure(quantity, segment, figure)) }
  }

  for statement in stated + stated.map(statement => statement.denied()) {
    line = worded(statement, figure)
    read = if statement.fact is :shape(_) {
      read_conclusion(line, figure)
    } else {
      read_step(line, figure)
    }

    expect read == [statement]
  }
}

expect listed(["x"]) == "x"
expect listed(["x", "y", "z"]) == "x, y and z"
