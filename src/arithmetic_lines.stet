// A line of arithmetic has only numbers in it, such as 20 + 5 = 25. It says nothing about the
// figure, so it's no Statement, and can never be given to a rule.
import ./fractions { Fraction }
import ./meaning { is_in_order }
import ./statements { Order, order_of }

// What the line says of two neighboring numbers.
pub data Link { left: Fraction, order: Order, right: Fraction, is_so: Bool }

pub spec fn Link.holds(self) -> Bool {
  @is_so == is_in_order(
    @left.numerator.value() * @right.denominator.value(),
    @order,
    @right.numerator.value() * @left.denominator.value(),
  )
}

pub spec fn is_correct(links: [Link]) -> Bool {
  every link in links { link.holds() }
}

pub fn first_slip(links: [Link]) -> Link? {
  claim (result is none) == is_correct(links)
  claim if result is some(slip) { links.has(slip) and not slip.holds() }

  links.first_where(link => not link.is_true())
}

fn Link.is_true(self) -> Bool {
  claim result == @holds()

  order = order_of(@left.numerator.mul(@right.denominator), @right.numerator.mul(@left.denominator))
  @is_so == (order == @order)
}
