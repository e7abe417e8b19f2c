// Follows a frame's base, and the slot numbers that are added to it, as far as an index of the
// stack.
part of walk

// Notes that the path uses one element of the stack. Returns false if it has to stop.
fn Walker.reach_element(edit self, position: Value, site: Site, path: Path) -> Bool {
  // A local takes nothing from the stack, and isn't reported.
  claim if position is :offset(offset) and offset.is_local(path.cases.operands) {
    result and @record == old @record
  }

  // Any other element that isn't measured from the height stops the path, with a gap.
  claim result or @record.gaps.size == (old @record.gaps).size + 1
  claim if result {
    (position is :offset(offset) and offset.is_local(path.cases.operands))
      or (position is :number(known) and known.base.value() == 1)
  }

  // One that is measured from the height is never let off as a local.
  claim if result and position is :number(known) {
    every case: Case {
      if is_too_deep(known, path.cases, case) {
        @record.digs.last() is some(dig) and dig.operands.holds(case.operand)
      }
    }
  }

  if position is :offset(offset) and offset.is_local(path.cases.operands) { return true }
  @reach(position.as_number(), site, path)
}

// Works out what an expression has to do with the locals, from the values of its parts.
fn Walker.offset_in(self, id: ExprId, parts: [Value], path: Path) -> Offset? {
  if not path.seeks_locals { return none }
  program = @engine.program
  known = try @engine.locals
  if known.is_base(program, id) {
    return if path.rewrites.base { none } else { frame_base() }
  }

  if known.code.is_reading(@engine, id) { return any_slot() }

  match (program.expr(id).form, parts) {
    // An instruction may have parts of its own, or a type that's imported.
    (:member(_, member), [:offset(_)]) if @engine.role_of(member) is none => any_slot()
    (:index(_, _), [:offset(_), _]) => any_slot()
    (:arithmetic(operator, _, _, limits), [a, b]) =>
      offset_from(operator, a, b, limits else int_limits(), path.cases)
    (:convert(_, _, :lossless), [:offset(inner)]) => inner
    (:convert(_, _, :from_unknown), [:number(_)]) => none
    (:convert(_, limits, _), [inner]) =>
      (try inner.as_offset(path.cases)).converted(limits, path.cases.operands)
    else => none
  }
}

// An imported type is taken to be as wide as `int`.
fn int_limits() -> Span {
  Span { first: whole(Int.min_value()), last: whole(Int.max_value()) }
}

fn are_slots(a: Value, b: Value, cases: Cases) -> Bool {
  [a, b].all(value => value.as_offset(cases) is some(offset) and offset.is_slot(cases.operands))
}

fn offset_from(operator: Operator, a: Value, b: Value, limits: Span, cases: Cases) -> Offset? {
  left = try a.as_offset(cases)
  match operator {
    :add => (try left.plus(try b.as_offset(cases))).fitted(limits, cases.operands)
    :subtract => (try left.minus(try b.as_number(), cases)).fitted(limits, cases.operands)
    _ if not are_slots(a, b, cases) => none
    :divide | :remainder | :shift_right | :bit_and | :bit_or => any_slot()
    :multiply => wrapped_slot(limits)
    :shift_left => {
      // A longer shift may be there to spread the sign, as in `n << 56 >> 56`.
      places = try b.as_number()?.as_constant()
      if limits.first.is_zero() or places.compare(whole(32)) < 0 {
        wrapped_slot(limits)
      } else {
        none
      }
    }
  }
}

// An offset only stands in for a value of which nothing else is known.
fn with_offset(take outcomes: List<Outcome>, offset: Offset?) -> List<Outcome> {
  found = offset else return outcomes
  for edit outcome in outcomes {
    if outcome.values is [] | [:unknown] { outcome.values = [:offset(found)] }
  }

  outcomes
}

// A base that the instruction has set itself may be anywhere, even among the values under its own.
fn Walker.note_new_base(self, edit path: Path, is_set: fn(Locals) -> Bool) {
  if path.seeks_locals and @engine.locals is some(known) and is_set(known) {
    path.rewrites.base = true
  }
}
