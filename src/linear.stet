// Exact formulas in one whole number, the operand, and the ranges of operands where they hold.
import big { Integer }

pub fn whole(n: Int) -> Integer {
  claim result.value() == n

  Integer.from_int(n)
}

// A claim about every Int would stop at 64 bits, but an operand's range needn't.
pub spec data Whole { value: Int }

// The whole numbers from `first` to `last`, including both.
pub data Span { first: Integer, last: Integer } where first.compare(last) <= 0

pub spec fn Span.holds(self, n: Whole) -> Bool { @first.value() <= n.value <= @last.value() }

// Returns none if there would be no number in it.
pub fn Span.between(first: Integer, last: Integer) -> Span? {
  if first.compare(last) <= 0 { Span { first, last } } else { none }
}

pub fn Span.is_single(self) -> Bool { @first == @last }

pub fn Span.intersect(self, other: Span) -> Span? {
  claim every n: Whole {
    (result is some(both) and both.holds(n)) == (@holds(n) and other.holds(n))
  }

  Span.between(greater(@first, other.first), lesser(@last, other.last))
}

// Returns the one span that the two make up, or none if there's a gap between them.
pub fn Span.join(self, other: Span) -> Span? {
  claim if result is some(joined) {
    every n: Whole { joined.holds(n) == (@holds(n) or other.holds(n)) }
  }

  if greater(@first, other.first).compare(lesser(@last, other.last).add_int(1)) > 0 { return none }
  Span { first: lesser(@first, other.first), last: greater(@last, other.last) }
}

// Returns what's left on each side of `inner`.
pub fn Span.outside(self, inner: Span) -> List<Span> {
  below = Span.between(@first, lesser(@last, inner.first.sub_int(1)))
  above = Span.between(greater(@first, inner.last.add_int(1)), @last)
  [below, above].filter_map(side => side)
}

// Cuts the span into pieces, so that each is wholly inside or outside each of the others.
pub fn Span.cut_at(self, others: [Span]) -> List<Span> {
  var pieces: List<Span> = [self]
  for other in others {
    pieces = pieces.flat_map(
      piece => [piece.intersect(other)].filter_map(inside => inside) + piece.outside(other)
    )
  }

  pieces
}

pub fn Span.show(self) -> Text {
  if @is_single() { "{@first}" } else { "{@first}..{@last}" }
}

fn lesser(a: Integer, b: Integer) -> Integer {
  if a.compare(b) <= 0 { a } else { b }
}

fn greater(a: Integer, b: Integer) -> Integer {
  if a.compare(b) >= 0 { a } else { b }
}

// The formula `slope * n + constant`.
pub data Linear { slope: Integer, constant: Integer }

pub spec fn Linear.value(self, n: Whole) -> Int { @slope.value() * n.value + @constant.value() }

pub fn Linear.of(slope: Int, constant: Int) -> Linear {
  Linear { slope: whole(slope), constant: whole(constant) }
}

pub fn Linear.at(self, n: Integer) -> Integer {
  claim result.value() == @value(Whole { value: n.value() })

  @slope.mul(n).add(@constant)
}

pub fn Linear.plus(self, other: Linear) -> Linear {
  claim every n: Whole { result.value(n) == @value(n) + other.value(n) }

  Linear { slope: @slope.add(other.slope), constant: @constant.add(other.constant) }
}

pub fn Linear.minus(self, other: Linear) -> Linear {
  claim every n: Whole { result.value(n) == @value(n) - other.value(n) }

  Linear { slope: @slope.sub(other.slope), constant: @constant.sub(other.constant) }
}

pub fn Linear.times(self, factor: Integer) -> Linear {
  claim every n: Whole { result.value(n) == @value(n) * factor.value() }

  Linear { slope: @slope.mul(factor), constant: @constant.mul(factor) }
}

// Returns just those numbers in `span` for which this formula is at least `other`.
pub fn Linear.where_at_least(self, other: Linear, span: Span) -> Span? {
  claim every n: Whole {
    (result is some(found) and found.holds(n)) == (span.holds(n) and @value(n) >= other.value(n))
  }

  @minus(other).where_not_negative(span)
}

fn Linear.where_not_negative(self, span: Span) -> Span? {
  claim every n: Whole {
    (result is some(found) and found.holds(n)) == (span.holds(n) and @value(n) >= 0)
  }

  if @slope.sign() == 0 {
    return if @constant.sign() < 0 { none } else { span }
  }

  if @slope.sign() < 0 {
    Span.between(span.first, lesser(span.last, most_multiples(@slope.neg(), @constant)))
  } else {
    Span.between(greater(span.first, most_multiples(@slope, @constant).neg()), span.last)
  }
}

// Returns the largest n for which `step * n <= limit`.
fn most_multiples(step: Integer, limit: Integer) -> Integer {
  require step.sign() > 0
  claim every n: Whole {
    (step.value() * n.value <= limit.value()) == (n.value <= result.value())
  }

  claim every n: Whole {
    (step.value() * n.value >= -limit.value()) == (n.value >= -result.value())
  }

  division = limit.div_rem_floor(step) else panic("the step isn't zero")
  division.quotient
}

// Returns just those numbers in `span` for which this formula is more than `other`.
pub fn Linear.where_above(self, other: Linear, span: Span) -> Span? {
  claim every n: Whole {
    (result is some(found) and found.holds(n)) == (span.holds(n) and @value(n) > other.value(n))
  }

  @where_at_least(other.plus(Linear.of(0, 1)), span)
}

// Writes the formula with `name` for n, as in "2*argc - 1" or "1 - argc".
pub fn Linear.show(self, name: Str) -> Text {
  if @slope.is_zero() { return "{@constant}" }
  term = if @slope.abs() == whole(1) { "{name}" } else { "{@slope.abs()}*{name}" }
  if @slope.negative and @constant.sign() > 0 { return "{@constant} - {term}" }

  sign = if @slope.negative { "-" } else { "" }
  if @constant.is_zero() { return "{sign}{term}" }
  "{sign}{term} {if @constant.negative { "-" } else { "+" }} {@constant.abs()}"
}
