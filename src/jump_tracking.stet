// Notes on a path whether it jumps.
part of walk

fn note_course(edit path: Path, course: Course, site: Site) {
  if edit path.jump_state is some(state) { state.add(course, site) }
}

fn unsettle(edit path: Path, site: Site) { note_course(edit path, :unsure(site), site) }

fn Walker.may_jump(self, function: FunctionId, path: Path) -> Bool {
  path.jump_state is not none and @engine.jumps.may_jump(function)
}

fn has_pointer(values: [Value]) -> Bool { values.any(value => value is :clue(:pointer(_))) }

fn Walker.note_call(self, function: FunctionId, site: Site, edit path: Path) {
  if @engine.jumps.is_jump(function) { note_course(edit path, :jumps, site) }
  if @engine.jumps.may_move(function) { outdate(edit path) }
}

// Returns the path after a function that runs without being followed.
fn Walker.past_unread(
  self,
  function: FunctionId,
  arguments: [Value],
  site: Site,
  take path: Path,
) -> Path {
  if @may_jump(function, path) or has_pointer(arguments) { unsettle(edit path, site) }
  @note_new_base(edit path, known => known.may_set_base(function))
  path
}

// Readings of the counter

fn reading_in(value: Value) -> Reading? {
  if value is :clue(:reading(reading)) { reading } else { none }
}

fn Walker.spell(self, id: ExprId, path: Path) -> Text {
  machines =
    path.variables.filter(((_, value)) => value is :machine).map(((variable, _)) => variable)
  jump_signs.spell(@engine.program, id, machines)
}

// Says whether an expression is a counter, given the value of its first part.
fn Walker.counter_at(self, id: ExprId, owner: Value) -> Match? {
  program = @engine.program
  if jump_signs.is_pointee(program, id) and owner is :clue(:pointer(certainty)) { return certainty }
  @engine.jumps.names(program, id)
}

// Works out what an expression has to do with the counter, from the values of its parts.
fn Walker.clue_in(self, id: ExprId, parts: [Value], path: Path) -> Clue? {
  if path.jump_state is none { return none }
  program = @engine.program
  if @engine.jumps.is_pointer(program, id) { return :pointer(:sure) }
  if @counter_at(id, parts.first() else Value.unknown) is not none {
    return :reading(Reading { source: (id, @spell(id, path)), added: whole(0) })
  }

  expr = program.expr(id)
  if expr.form is :variable(variable) and path.value_of(variable) is :clue(_) { return none }
  if expr.holder is some(holder) and @engine.jumps.is_view(holder) { return :pointer(:possible) }
  match (expr.form, parts) {
    (:address(inner), [:clue(:reading(_))]) if jump_signs.is_pointee(program, inner) =>
      :pointer(:possible)
    (:address(inner), _) => :pointer(try @engine.jumps.names(program, inner))
    (:arithmetic(operator, _, _, limits), [a, b]) => clue_of(operator, a, unless_wrapped(b, limits))
    (:update(operator, _), [amount]) =>
      clue_of(operator, :clue(:reading(Reading { source: none, added: whole(0) })), amount)
    (:convert(_, _, :lossless | :wrapping), [:clue(clue)]) => clue
    // This is an imported constant, as in `isa.Width` or `int(isa.Width)`.
    (:other(_, false) | :convert(_, _, :from_unknown), _) if expr.constant is not none => :constant
    // This may be a conversion to an imported type.
    (:call(callee, _), [only]) if program.function(callee).body is none and only.is_constant() =>
      :constant
    else => none
  }
}

// To add nearly all that an unsigned type holds may be to subtract.
fn unless_wrapped(amount: Value, limits: Span?) -> Value {
  (some(n), some(span)) = (amount.as_number()?.as_constant(), limits) else return amount
  if span.first.is_zero() and n.mul_int(2).compare(span.last) > 0 {
    :clue(:constant)
  } else {
    amount
  }
}

fn clue_of(operator: Operator, a: Value, b: Value) -> Clue? {
  match operator {
    :bit_or => none
    _ if a.is_constant() and b.is_constant() => :constant
    :add => shifted(a, b, 1) else shifted(b, a, 1)
    :subtract => shifted(a, b, -1)
    else => none
  }
}

fn shifted(start: Value, amount: Value, sign: Int) -> Clue? {
  if reading_in(start) is not some(reading) or not amount.is_constant() { return none }
  added = match (reading.added, amount.as_number()?.as_constant()) {
    (some(so_far), some(n)) => some(so_far.add(n.mul_int(sign)))
    else => none
  }

  :reading(Reading { ..reading, added })
}

// A number that's been worked out says more than that it's a constant.
fn with_clue(take outcomes: List<Outcome>, clue: Clue?) -> List<Outcome> {
  found = clue else return outcomes
  for edit outcome in outcomes {
    if found is not :constant or outcome.values is [] | [:unknown] {
      outcome.values = [:clue(found)]
    }
  }

  outcomes
}

fn outdate(edit path: Path) {
  if path.jump_state is none { return }
  for edit binding in path.variables {
    if reading_in(binding.1) is some(reading) {
      binding.1 = :clue(:reading(Reading { ..reading, is_stale: true }))
    }
  }
}

fn Walker.may_move_in(self, id: StatementId, path: Path) -> Bool {
  if not path.variables.any(((_, value)) => reading_in(value) is not none) { return false }
  program = @engine.program
  statements = program.statements_in(id)
  program.targets_of(statements).any(target => @moves(target))
    or program.calls_of(statements).any(callee => @engine.jumps.may_move(callee))
}

fn Walker.moves(self, target: ExprId) -> Bool {
  program = @engine.program
  program.place_of(target) is some(place) and @engine.jumps.moves(program, place)
}

// Stores

fn Walker.note_store(
  self,
  target: ExprId,
  owner: Value,
  value: Value,
  site: Site,
  edit path: Path,
) {
  is_blurred = path.jump_state?.is_blurred else return
  if @counter_at(target, owner) is some(certainty) {
    reading = reading_in(value)
    spelling = @spell(target, path)
    is_other = reading?.source is some((source, spelled))
      and spelled != spelling
      and @are_apart(source, target, site)
    course = jump_state.course_of_store(spelling, reading, is_other, site)
    is_sure = certainty is :sure and not (is_blurred and value is :unknown)
    note_course(
      edit path,
      if course is :jumps and not is_sure { :unsure(site) } else { course },
      site,
    )

    // Paths that differ only in how far they've stepped can then be merged.
    if @engine.program.expr(target).form is :variable(id) { path.store(@engine, id, :unknown) }
  }

  // A pointer is followed only while it's in the function's own variables.
  loses_pointer = has_pointer([value]) and @engine.program.expr(target).place is not none
  if loses_pointer or @replaces_frame(target, value) { unsettle(edit path, site) }
  if @moves(target) { outdate(edit path) }
}

// A frame that was just made is a new one, unless it goes where a pointer already leads. One in a
// variable of the instruction's own is only a copy.
fn Walker.replaces_frame(self, target: ExprId, value: Value) -> Bool {
  program = @engine.program
  if program.place_of(target) is not some(place) or not @engine.jumps.holds_frame(program, place) {
    return false
  }

  match program.expr(target).form {
    :variable(id) if not @inherited.has(id) => false
    :member(_, member) if member.is_dereference() => true
    else => value is not :not_nil
  }
}

// Notes what an expression may do to a counter without a store. To append a frame is to make one.
fn Walker.note_effect(self, expr: Expr, values: [Value], edit path: Path) {
  if path.jump_state is none { return }
  if (expr.form.is_inexact() or expr.form is :list(_)) and has_pointer(values) {
    unsettle(edit path, expr.site)
  }

  program = @engine.program
  :other(parts, _) = expr.form else return
  for part in parts.map(id => copy program.expr(id)) {
    if (part.form, part.place) is not (:overwrite_elements, some(place)) { continue }
    if @engine.jumps.holds_frame(program, place) { unsettle(edit path, expr.site) }
    if @engine.jumps.moves(program, place) { outdate(edit path) }
  }
}

// Two counters that one statement spells differently are different, unless one is behind a pointer,
// or its owner may be a copy of the other's.
fn Walker.are_apart(self, source: ExprId, target: ExprId, site: Site) -> Bool {
  program = @engine.program
  site.contains(program.expr(source).site)
    and not [source, target].any(id => jump_signs.is_pointee(program, id))
    and not @engine.jumps.may_share_owner(program, source, target)
}
