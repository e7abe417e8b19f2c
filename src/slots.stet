// Follows a frame's base, and the slot numbers that are added to it, as far as an index of the
// stack.
part of walk

// Notes that the path uses one element of the stack. Returns false if it has to stop.
fn Walker.reach_element(edit self, position: Value, site: Site, path: Path) -> Bool {
  if position is :offset(offset) and offset.is_local(path.cases.operands) { return true }
  @reach(position.as_number(), site, path)
}

// Works out what an expression has to do with the locals, from the values of its parts.
fn Walker.offset_in(self, id: ExprId, parts: [Value], path: Path) -> Offset? {
  if not path.seeks_locals { return none }
  program = @engine.program
  known = try @engine.locals
  if known.is_base(program, id) {
    return if path.rewrites.base { none } else { frame_base() }
  }

  match (program.expr(id).form, parts) {
    (:index(_, _), [:stack(_), _]) => none
    (:call(callee, _), _) if @engine.is_fetch(callee) => @any_operand()
    (:field(_, name), _) if @engine.role_of(name) is some(:operand) => @any_operand()
    (_, _) if known.code.is_reading(@engine, id) => any_slot()
    // An instruction may have parts of its own, or a type that's imported.
    (:field(_, _) | :index(_, _), [:offset(whole_value), ..]) if not whole_value.is_from_base =>
      any_slot()
    (:arithmetic(operator, _, _, limits), [a, b]) => offset_from(operator, a, b, limits, path.cases)
    (:convert(_, _, true), [:offset(inner)]) => inner
    (:convert(_, limits, false), [:offset(inner)]) => inner.converted(limits, path.cases.operands)
    else => none
  }
}

// Stands for an operand other than the one in the instruction's row.
fn Walker.any_operand(self) -> Offset? {
  lowest = (try @engine.promises.operands).first
  if lowest.sign() < 0 { none } else { any_slot() }
}

fn offset_from(operator: Operator, a: Value, b: Value, limits: Span, cases: Cases) -> Offset? {
  left = try a.as_offset(cases)
  exact = try match operator {
    :add => left.plus(try b.as_offset(cases))
    :subtract => left.minus(try b.as_number(), cases)
    else => none
  }

  if exact.is_from_base { exact.fitted(limits, cases.operands) } else { none }
}

// An offset only stands in for a value of which nothing else is known.
fn with_offset(take outcomes: List<Outcome>, offset: Offset?) -> List<Outcome> {
  found = offset else return outcomes
  for edit outcome in outcomes {
    if outcome.values is [] | [:unknown] { outcome.values = [:offset(found)] }
  }

  outcomes
}

// A base that the instruction has set itself may be anywhere, even among the values under its own.
fn Walker.note_new_base(self, edit path: Path, is_set: fn(Locals) -> Bool) {
  if path.seeks_locals and @engine.locals is some(known) and is_set(known) {
    path.rewrites.base = true
  }
}
