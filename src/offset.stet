// Numbers that have no formula, but may lead to a local: a frame's base, and what's added to it.
import ./formula { Case, Cases, Formula }
import ./linear { Linear, Span, Whole, whole }

// A number that's `least` or more, counting from a frame's base or else from zero.
pub data Offset { is_from_base: Bool, least: Linear }

// Says whether it may be `value` on a run with this operand, where the frame's base is `start`.
pub spec fn Offset.allows(self, value: Int, start: Int, operand: Whole) -> Bool {
  value >= @least.value(operand) + if @is_from_base { start } else { 0 }
}

pub fn frame_base() -> Offset { Offset { is_from_base: true, least: Linear.of(0, 0) } }

// A number that's read from the code is taken not to be negative.
pub fn any_slot() -> Offset { Offset { is_from_base: false, least: Linear.of(0, 0) } }

// Returns none for a formula in the stack's height, which is no slot number.
pub fn Offset.of(known: Formula, cases: Cases) -> Offset? {
  claim (result is none) == (known.base.value() != 0)
  claim if result is some(found) {
    not found.is_from_base and every case: Case {
      if cases.allows(case) { known.value(case) >= found.least.value(case.operand) }
    }
  }

  if not known.base.is_zero() { return none }
  Offset { is_from_base: false, least: try cases.lowest(known) }
}

// Returns none for the sum of two bases.
pub fn Offset.plus(self, other: Offset) -> Offset? {
  claim (result is none) == (@is_from_base and other.is_from_base)
  claim if result is some(sum) {
    every a: Whole, b: Whole, start: Whole, n: Whole {
      if @allows(a.value, start.value, n) and other.allows(b.value, start.value, n) {
        sum.allows(a.value + b.value, start.value, n)
      }
    }
  }

  // Slot numbers alone never lead to a local.
  claim if result is some(sum) { sum.is_from_base == (@is_from_base or other.is_from_base) }

  if @is_from_base and other.is_from_base { return none }
  Offset { is_from_base: @is_from_base or other.is_from_base, least: @least.plus(other.least) }
}

pub fn Offset.minus(self, amount: Formula, cases: Cases) -> Offset? {
  claim if result is some(rest) {
    rest.is_from_base == @is_from_base and every case: Case {
      if cases.allows(case) {
        rest.least.value(case.operand) <= @least.value(case.operand) - amount.value(case)
      }
    }
  }

  @plus(try Offset.of(amount.times(whole(-1)), cases))
}

fn Offset.may_be_negative(self, operands: Span) -> Bool {
  claim result == any n: Whole { operands.holds(n) and @least.value(n) < 0 }

  negative = Linear.of(0, 0).where_above(@least, operands) else return false
  prove negative.holds(Whole { value: negative.first.value() })
  true
}

pub fn Offset.is_local(self, operands: Span) -> Bool {
  // No index below the base is taken for a local, whatever the operand.
  claim if result {
    @is_from_base and every index: Whole, start: Whole, n: Whole {
      if operands.holds(n) and @allows(index.value, start.value, n) { index.value >= start.value }
    }
  }

  // The base plus what's never negative is always taken for one.
  claim if @is_from_base and every n: Whole { not operands.holds(n) or @least.value(n) >= 0 } {
    result
  }

  @is_from_base and not @may_be_negative(operands)
}

// Says whether it's a slot number, which is one that isn't negative.
pub fn Offset.is_slot(self, operands: Span) -> Bool {
  not @is_from_base and not @may_be_negative(operands)
}

fn holds_bits(limits: Span, bits: Size) -> Bool {
  limits.last.add_int(1).compare(whole(1).shl(bits)) >= 0
}

// Returns what's known of a slot number that may have wrapped around to fit its type.
pub fn wrapped_slot(limits: Span) -> Offset? {
  if limits.first.is_zero() or holds_bits(limits, 63) { any_slot() } else { none }
}

// Returns what's known of a sum in a type with these limits. Like the height, a base is taken not
// to wrap around, but to add nearly all that an unsigned type holds may be to subtract.
pub fn Offset.fitted(self, limits: Span, operands: Span) -> Offset? {
  most = if limits.first.is_zero() { limits.last.shr(1) } else { limits.last }
  if @least.where_above(Linear { slope: whole(0), constant: most }, operands) is not none {
    return none
  }

  if @is_from_base or holds_bits(limits, 31) { return self }
  if @is_slot(operands) { wrapped_slot(limits) } else { none }
}

// This is for a conversion that may not keep every value. As with the height, a base is taken to
// fit in 32 bits, but in no fewer.
pub fn Offset.converted(self, limits: Span, operands: Span) -> Offset? {
  if holds_bits(limits, if @is_from_base { 31 } else { 63 }) { return @fitted(limits, operands) }
  if @is_slot(operands) { wrapped_slot(limits) } else { none }
}
