type Small = Int where -3 <= it <= 3
data Terms { constant: Small, operand: Small, base: Small, outer: Small, inner: Small }

fn Terms.formula(self) -> Formula {
  Formula.of(Linear.of(@operand, @constant))
    .plus(base().times(whole(@base)))
    .plus(counter(0).times(whole(@outer)))
    .plus(counter(1).times(whole(@inner)))
}

// The cases inside `for outer in 0..=n { for inner in 0..=n - outer { … } }`, with a base of n + 1
// or more.
fn nested_loops() -> Cases {
  Cases {
    operands: Span { first: whole(0), last: whole(4) },
    least_base: Linear.of(1, 1),
    last_rounds: [operand(), operand().minus(counter(0))],
  }
}

// A base of 100 is enough to outweigh all the other terms.
fn Terms.values(self, n: Int) -> List<Int> {
  var values = List<Int>()
  for height in [n + 1, n + 2, 100] {
    for outer in 0..=n {
      for inner in 0..=n - outer {
        values.push(@constant + @operand * n + @base * height + @outer * outer + @inner * inner)
      }
    }
  }

  values
}

fn holds(span: Span?, n: Int) -> Bool {
  span is some(found) and found.intersect(Span { first: whole(n), last: whole(n) }) is not none
}

test "bounds are those that trying every case finds" (terms: Terms) {
  cases = nested_loops()
  formula = terms.formula()
  for n in 0..=4 {
    values = terms.values(n)
    highest = cases.highest(formula).map(bound => bound.at(whole(n)))
    lowest = cases.lowest(formula).map(bound => bound.at(whole(n)))
    expect highest == if terms.base > 0 { none } else { whole(try values.max()) }
    expect lowest == if terms.base < 0 { none } else { whole(try values.min()) }
    expect holds(cases.where_may_exceed(formula, number(2)), n) == values.any(value => value > 2)
    expect holds(cases.where_fits(formula, Span { first: whole(-2), last: whole(5) }), n)
      == (terms.base == 0 and values.all(value => -2 <= value <= 5))
  }
}

test "equal formulas are written alike, however they were reached" (a: Terms, b: Terms) {
  expect a.formula().plus(b.formula()).minus(b.formula()) == a.formula()
}

test "formulas that differ in writing may be equal for the operands at hand" {
  only_zero = Cases {
    operands: Span { first: whole(0), last: whole(0) },
    least_base: Linear.of(0, 0),
  }

  expect only_zero.are_equal(base().minus(operand()), base())
  expect not nested_loops().are_equal(base().minus(operand()), base())
}

test "there's no formula for what isn't linear" {
  expect operand().product(number(3)) == Formula.of(Linear.of(3, 0))
  expect operand().product(operand()) is none
  expect Formula.of(Linear.of(4, -1)).floor_div(whole(2)) == Formula.of(Linear.of(2, -1))
  expect operand().floor_div(whole(2)) is none and number(1).floor_div(whole(0)) is none
}
