type Small = Int where -6 <= it <= 6

fn span_of(first: Int, last: Int) -> Span { Span { first: whole(first), last: whole(last) } }

test "an inequality's solutions are those that trying each number finds" (
  slope: Small,
  constant: Small,
) {
  solutions = Linear.of(slope, constant).where_at_least(Linear.of(0, 0), span_of(-4, 4))
  for n in -6..=6 {
    is_found = solutions is some(span) and span.intersect(span_of(n, n)) is not none
    expect is_found == (-4 <= n <= 4 and slope * n + constant >= 0)
  }
}

test "numbers too large for a machine word stay exact" {
  huge = whole(2).pow(100)
  formula = Linear { slope: huge, constant: huge.mul_int(-3) }
  expect formula.where_above(Linear.of(0, 0), span_of(0, 9)) == span_of(4, 9)
  expect formula.where_above(Linear.of(0, -1), span_of(0, 9)) == span_of(3, 9)
}

test "spans join if they touch" {
  expect span_of(0, 0).join(span_of(1, 5)) == span_of(0, 5)
  expect span_of(3, 9).join(span_of(1, 5)) == span_of(1, 9)
  expect span_of(0, 0).join(span_of(2, 5)) is none
}

test "a span is cut wherever another begins or ends" {
  pieces = span_of(0, 9).cut_at([span_of(2, 4), span_of(4, 20), span_of(-5, -1)])
  expect pieces.map(piece => piece.show()).sorted() == ["0..1", "2..3", "4", "5..9"]
}

fn shown(slope: Int, constant: Int) -> Text { Linear.of(slope, constant).show("n") }

test shown {
  0, 0   => "0"
  0, -2  => "-2"
  1, 0   => "n"
  1, 2   => "n + 2"
  2, -1  => "2*n - 1"
  -1, 0  => "-n"
  -1, -1 => "-n - 1"
  -2, 1  => "1 - 2*n"
}
