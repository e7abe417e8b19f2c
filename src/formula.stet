// The numbers that a handler computes, as exact formulas, and how large or small they can be.
part proofs/formula

import big { Integer }
import ./linear { Linear, Span, Whole, whole }

// A formula in three kinds of unknown: the operand, the *base*, which is the stack's height when
// the handler began, and the *counters*, which say how many rounds of each counted loop have
// passed.
pub data Formula {
  linear: Linear,
  base: Integer,
  counters: List<Integer>,  // The last is never zero, so that `==` compares formulas.
}

// A value for each unknown, as on one real run of a handler.
pub spec data Case { operand: Whole, base: Int, rounds: [Int] }

spec fn Case.round(self, level: Int) -> Int { @rounds.get(level) else 0 }

pub spec fn Formula.value(self, case: Case) -> Int {
  opaque
  @linear.value(case.operand) + @base.value() * case.base + counted(@counters, case, @counters.size)
}

pub spec fn Formula.is_in_operand_alone(self) -> Bool {
  @base.value() == 0 and @counters.is_empty()
}

spec fn weight(counters: [Integer], level: Int) -> Int {
  if counters.get(level) is some(coefficient) { coefficient.value() } else { 0 }
}

// Adds up the terms of the first few counters.
spec fn counted(counters: [Integer], case: Case, levels: Int) -> Int {
  if levels <= 0 { return 0 }
  counted(counters, case, levels - 1) + weight(counters, levels - 1) * case.round(levels - 1)
}

pub fn Formula.of(linear: Linear) -> Formula { Formula { linear, base: whole(0), counters: [] } }
pub fn constant(n: Integer) -> Formula { Formula.of(Linear { slope: whole(0), constant: n }) }
pub fn operand() -> Formula { Formula.of(Linear.of(1, 0)) }

pub fn number(n: Int) -> Formula {
  claim every case: Case { result.value(case) == n }
  claim result.is_in_operand_alone()
    and every any_operand: Whole { result.linear.value(any_operand) == n }

  constant(whole(n))
}

pub fn base() -> Formula {
  claim every case: Case { result.value(case) == case.base }
  claim result.counters.is_empty() and every n: Whole { result.linear.value(n) == 0 }

  Formula { ..number(0), base: whole(1) }
}

pub fn counter(level: Size) -> Formula {
  claim every case: Case { result.value(case) == case.round(level) }
  claim result.base.value() == 0
  claim every at: Int {
    weight(result.counters, at) == if at == level { 1 } else { 0 }
  }

  counters = List.filled(level, whole(0)) + [whole(1)]
  prove every case: Case { counted(counters, case, level) == 0 } by {
    zeros_add_nothing(counters, case, 0, level)
  }

  Formula { ..number(0), counters }
}

fn Formula.coefficient(self, level: Int) -> Integer {
  claim result.value() == weight(@counters, level)

  @counters.get(level) else whole(0)
}

pub fn Formula.plus(self, other: Formula) -> Formula {
  claim every case: Case { result.value(case) == @value(case) + other.value(case) }
  claim every n: Whole {
    result.linear.value(n) == @linear.value(n) + other.linear.value(n)
  }

  claim result.counters.size <= max(@counters.size, other.counters.size)
  claim result.base.value() == @base.value() + other.base.value()
  claim every level: Int {
    weight(result.counters, level) == weight(@counters, level) + weight(other.counters, level)
  }

  size = max(@counters.size, other.counters.size)
  var counters = List.filled_by(size, level => @coefficient(level).add(other.coefficient(level)))
  while counters.last() is some(last) and last.is_zero() {
    invariant every level: Int {
      weight(counters, level) == weight(@counters, level) + weight(other.counters, level)
    }

    _ = counters.pop()
  }

  prove every case: Case {
    counted(counters, case, counters.size)
      == counted(@counters, case, @counters.size)
        + counted(other.counters, case, other.counters.size)
  } by {
    terms_add(@counters, other.counters, counters, case, size)
    zeros_add_nothing(counters, case, counters.size, size)
    zeros_add_nothing(@counters, case, @counters.size, size)
    zeros_add_nothing(other.counters, case, other.counters.size, size)
  }

  Formula { linear: @linear.plus(other.linear), base: @base.add(other.base), counters }
}

pub fn Formula.minus(self, other: Formula) -> Formula {
  claim every case: Case { result.value(case) == @value(case) - other.value(case) }
  claim every n: Whole {
    result.linear.value(n) == @linear.value(n) - other.linear.value(n)
  }

  claim result.base.value() == @base.value() - other.base.value()
  claim result.counters.size <= max(@counters.size, other.counters.size)
  claim every level: Int {
    weight(result.counters, level) == weight(@counters, level) - weight(other.counters, level)
  }

  @plus(other.times(whole(-1)))
}

pub fn Formula.times(self, factor: Integer) -> Formula {
  claim every case: Case { result.value(case) == @value(case) * factor.value() }
  claim every n: Whole { result.linear.value(n) == @linear.value(n) * factor.value() }
  claim result.counters.size <= @counters.size
  claim result.base.value() == @base.value() * factor.value()
  claim every level: Int {
    weight(result.counters, level) == weight(@counters, level) * factor.value()
  }

  if factor.is_zero() { return number(0) }
  counters = @counters.map(coefficient => coefficient.mul(factor))
  prove every case: Case {
    counted(counters, case, counters.size)
      == counted(@counters, case, counters.size) * factor.value()
  } by {
    terms_scale(@counters, factor.value(), counters, case, counters.size)
  }

  Formula { linear: @linear.times(factor), base: @base.mul(factor), counters }
}

// Returns `outer`, with this formula in place of its variable.
pub fn Formula.put_in(self, outer: Linear) -> Formula {
  @times(outer.slope).plus(constant(outer.constant))
}

// Returns none if the product would multiply two unknowns.
pub fn Formula.product(self, other: Formula) -> Formula? {
  if other.as_constant() is some(factor) { @times(factor) } else { other.times(try @as_constant()) }
}

// Divides and rounds down. Returns none if the rounding would depend on an unknown.
pub fn Formula.floor_div(self, divisor: Integer) -> Formula? {
  var counters = List<Integer>()
  for coefficient in @counters { counters.push(try exact_quotient(coefficient, divisor)) }
  linear = Linear {
    slope: try exact_quotient(@linear.slope, divisor),
    constant: (try @linear.constant.div_rem_floor(divisor)).quotient,
  }

  Formula { linear, base: try exact_quotient(@base, divisor), counters }
}

fn exact_quotient(dividend: Integer, divisor: Integer) -> Integer? {
  division = try dividend.div_rem_floor(divisor)
  if division.remainder.is_zero() { division.quotient } else { none }
}

pub fn Formula.as_constant(self) -> Integer? {
  if @linear.slope.is_zero() and @base.is_zero() and @counters.is_empty() {
    @linear.constant
  } else {
    none
  }
}

// The values that the unknowns may have on some path.
pub data Cases {
  operands: Span,
  least_base: Linear,  // The stack holds at least what the instruction takes.
  // Each counter runs from 0 to its formula here, which is never negative, and has no unknown but
  // the operand and earlier counters.
  last_rounds: List<Formula> = [],
} where every level, last in last_rounds { last.base.is_zero() and last.counters.size <= level }

pub spec fn Cases.allows(self, case: Case) -> Bool {
  @operands.holds(case.operand)
    and case.base >= @least_base.value(case.operand)
    and every level, last in @last_rounds { 0 <= case.round(level) <= last.value(case) }
}

// Returns the most that a formula can be for each operand, or none if it grows with the base.
pub fn Cases.highest(self, formula: Formula) -> Linear? {
  claim (result is none) == (formula.base.value() > 0)
  claim if result is some(most) {
    every case: Case {
      if @allows(case) { formula.value(case) <= most.value(case.operand) }
    }
  }

  // Unless a counter makes it vary, the bound is the formula itself.
  claim if result is some(most) and formula.is_in_operand_alone() {
    every n: Whole { most.value(n) == formula.linear.value(n) }
  }

  if formula.base.sign() > 0 { return none }

  var bound = formula
  for level in reverse 0..formula.counters.size {
    invariant bound.base.value() == formula.base.value()
    invariant every at: Int {
      if at >= level { weight(bound.counters, at) == 0 }
    }

    invariant every case: Case {
      if @allows(case) { formula.value(case) <= bound.value(case) }
    }

    invariant if formula.counters.is_empty() { bound == formula }

    bound = @in_highest_round(bound, level)
  }

  prove every case: Case { counted(bound.counters, case, bound.counters.size) == 0 } by {
    zeros_add_nothing(bound.counters, case, 0, bound.counters.size)
  }

  bound.linear.plus(@least_base.times(formula.base))
}

// Replaces a counter with its first round or its last, whichever makes the formula larger.
fn Cases.in_highest_round(self, formula: Formula, level: Size) -> Formula {
  claim every case: Case {
    if @allows(case) { formula.value(case) <= result.value(case) }
  }

  claim result.base.value() == formula.base.value() and weight(result.counters, level) == 0
  claim every at: Int {
    if at > level { weight(result.counters, at) == weight(formula.counters, at) }
  }

  coefficient = formula.coefficient(level)
  last = @last_rounds[level]
  extreme = if coefficient.sign() > 0 { last } else { number(0) }
  prove every case: Case {
    if @allows(case) {
      0 <= case.round(level)
        and if coefficient.value() > 0 {
          case.round(level) <= extreme.value(case)
        } else {
          extreme.value(case) == 0
        }
    }
  }

  distance = extreme.minus(counter(level))
  prove distance.base.value() == 0 and weight(distance.counters, level) == -1
  prove every at: Int {
    if at > level { weight(distance.counters, at) == 0 }
  }

  prove every case: Case {
    if @allows(case) { distance.value(case) * coefficient.value() >= 0 }
  } by {
    prove if coefficient.value() > 0 {
      distance.value(case) >= 0
    } else {
      distance.value(case) <= 0
    }
  }

  formula.plus(distance.times(coefficient))
}

pub fn Cases.lowest(self, formula: Formula) -> Linear? {
  claim (result is none) == (formula.base.value() < 0)
  claim if result is some(least) {
    every case: Case {
      if @allows(case) { formula.value(case) >= least.value(case.operand) }
    }
  }

  claim if result is some(least) and formula.is_in_operand_alone() {
    every n: Whole { least.value(n) == formula.linear.value(n) }
  }

  (try @highest(formula.times(whole(-1)))).times(whole(-1))
}

// Returns the operands for which `larger >= smaller` in at least one case.
pub fn Cases.where_may_reach(self, larger: Formula, smaller: Formula) -> Span? {
  claim every case: Case {
    if @allows(case) and larger.value(case) >= smaller.value(case) {
      result is some(found) and found.holds(case.operand)
    }
  }

  // Unless the height or a counter is involved, there's no other operand among them.
  claim if larger.is_in_operand_alone()
      and smaller.is_in_operand_alone()
      and result is some(found) {
    every n: Whole {
      if found.holds(n) { larger.linear.value(n) >= smaller.linear.value(n) }
    }
  }

  highest = @highest(larger.minus(smaller)) else return @operands
  highest.where_at_least(Linear.of(0, 0), @operands)
}

// Returns the operands for which `larger > smaller` in at least one case.
pub fn Cases.where_may_exceed(self, larger: Formula, smaller: Formula) -> Span? {
  claim every case: Case {
    if @allows(case) and larger.value(case) > smaller.value(case) {
      result is some(found) and found.holds(case.operand)
    }
  }

  // Unless the height or a counter is involved, there's no other operand among them.
  claim if larger.is_in_operand_alone()
      and smaller.is_in_operand_alone()
      and result is some(found) {
    every n: Whole {
      if found.holds(n) { larger.linear.value(n) > smaller.linear.value(n) }
    }
  }

  @where_may_reach(larger, smaller.plus(number(1)))
}

pub fn Cases.are_equal(self, a: Formula, b: Formula) -> Bool {
  claim if result {
    every case: Case {
      if @allows(case) { a.value(case) == b.value(case) }
    }
  }

  a == b or (@where_may_exceed(a, b) is none and @where_may_exceed(b, a) is none)
}

// Returns the operands for which the formula is within `limits` in every case.
pub fn Cases.where_fits(self, formula: Formula, limits: Span) -> Span? {
  claim every case: Case {
    if @allows(case) and result is some(found) and found.holds(case.operand) {
      limits.first.value() <= formula.value(case) <= limits.last.value()
    }
  }

  not_below = (try @lowest(formula)).where_at_least(constant(limits.first).linear, @operands)
  constant(limits.last).linear.where_at_least(try @highest(formula), try not_below)
}
