// Notes on a path whether it jumps.
part of walk

fn steer(edit path: Path, course: Course) {
  if edit path.flow is some(flow) { flow.add(course) }
}

fn Walker.may_jump(self, function: FunctionId, path: Path) -> Bool {
  path.flow is not none and @engine.jumps.may_jump(function)
}

// Returns the path after a function that runs without being followed.
fn Walker.past_unread(self, function: FunctionId, site: Site, take path: Path) -> Path {
  if @may_jump(function, path) { steer(edit path, :unsure(site)) }
  path
}

fn set_charge(edit path: Path, charge: Charge?) {
  if edit path.flow is some(flow) and charge is some(given) { flow.charge = given }
}

fn charged(take paths: List<Path>, charge: Charge?) -> List<Path> {
  for edit path in paths { set_charge(edit path, charge) }
  paths
}

// Readings of the counter

fn reading_in(value: Value) -> Reading? {
  if value is :clue(:reading(reading)) { reading } else { none }
}

fn Walker.spell(self, id: ExprId, path: Path) -> Text {
  machines =
    path.variables.filter(((_, value)) => value is :machine).map(((variable, _)) => variable)
  jumps.spell(@engine.program, id, machines)
}

// Works out what an expression has to do with the counter, from the values of its parts.
fn Walker.clue_in(self, id: ExprId, parts: [Value], path: Path) -> Clue? {
  if path.flow is none { return none }
  program = @engine.program
  if @engine.jumps.names(program, id) is not none {
    return :reading(Reading { source: id, spelling: @spell(id, path), added: whole(0) })
  }

  match program.expr(id).form {
    :arithmetic(:add, _, _, _) => shifted(parts[0], parts[1], 1) else shifted(parts[1], parts[0], 1)
    :arithmetic(:subtract, _, _, _) => shifted(parts[0], parts[1], -1)
    :convert(_, _, _) if parts[0] is :clue(clue) => clue
    else => none
  }
}

fn shifted(start: Value, amount: Value, sign: Int) -> Clue? {
  reading = try reading_in(start)
  n = try (try amount.as_number()).as_constant()
  :reading(Reading { ..reading, added: reading.added.add(n.mul_int(sign)) })
}

fn with_clue(take outcomes: List<Outcome>, clue: Clue?) -> List<Outcome> {
  found = clue else return outcomes
  for edit outcome in outcomes { outcome.values = [:clue(found)] }
  outcomes
}

fn outdate(edit path: Path) {
  if path.flow is none { return }
  for edit binding in path.variables {
    if reading_in(binding.1) is some(reading) {
      binding.1 = :clue(:reading(Reading { ..reading, is_stale: true }))
    }
  }
}

fn Walker.may_move_in(self, id: StatementId, path: Path) -> Bool {
  if not path.variables.any(((_, value)) => reading_in(value) is not none) { return false }
  program = @engine.program
  statements = program.statements_in(id)
  program.targets_of(statements).any(target => @moves(target))
    or program.calls_of(statements).any(callee => @engine.jumps.may_move(callee))
}

fn Walker.moves(self, target: ExprId) -> Bool {
  program = @engine.program
  program.place_of(target) is some(place) and @engine.jumps.moves(program, place)
}

// Stores

fn Walker.note_store(self, target: ExprId, value: Value, site: Site, edit path: Path) {
  if path.flow is none { return }
  if @engine.jumps.names(@engine.program, target) is some(certainty) {
    reading = reading_in(value)
    spelling = @spell(target, path)
    is_other =
      reading is some(read) and read.spelling != spelling and @are_apart(read.source, target, site)
    course = flow.course_of_store(spelling, reading, is_other, site)
    steer(edit path, if course is :jumps and certainty is :likely { :unsure(site) } else { course })
  }

  if @moves(target) { outdate(edit path) }
}

// Two counters that one statement spells differently are different, unless one's owner may be a
// copy of the other's.
fn Walker.are_apart(self, source: ExprId, target: ExprId, site: Site) -> Bool {
  program = @engine.program
  site.contains(program.expr(source).site)
    and not @engine.jumps.may_share_owner(program, source, target)
}
