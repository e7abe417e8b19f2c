type Small = Int where -9 <= it <= 9
data Line { slope: Small, constant: Small }

// Returns none where Go would panic, or where the shift is too long for this test's numbers.
fn as_in_go(operator: Operator, a: Int, b: Int) -> Int? {
  match operator {
    :add => a + b
    :subtract => a - b
    :multiply => a * b
    :bit_and => a & b
    :divide if b != 0 => a / b
    :remainder if b != 0 => a % b
    :shift_left if 0 <= b < 50 => a * Int(2).pow(b)
    :shift_right if 0 <= b < 50 => a >> b
    else => none
  }
}

test "arithmetic that has a formula gives Go's answer, for each operand" (left: Line, from: Small) {
  operands = Span { first: whole(from), last: whole(from + 3) }
  cases = Cases { operands, least_base: Linear.of(0, 0) }
  a = Formula.of(Linear.of(left.slope, left.constant))
  for operator in Operator.all.filter(each => each is not :bit_or) {
    for (slope, amount) in [(0, -3), (0, -1), (0, 0), (0, 1), (0, 2), (0, 3), (1, 0), (-2, 1)] {
      found = calculate(operator, :number(a), :number(Formula.of(Linear.of(slope, amount))), cases)
      if left.slope == 0 and slope == 0 and left.constant >= 0 and amount > 0 {
        expect found is not none
      }

      known = found else continue
      for n in from..=from + 3 {
        expect known.linear.at(whole(n)).to_int()
          == as_in_go(operator, left.slope * n + left.constant, slope * n + amount)
      }
    }
  }
}
