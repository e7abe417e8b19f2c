// Keeps track of whether a path before the dispatch switch is where it is because of the opcode. A
// test of the opcode marks the path, until that test has stopped making a difference.
part of walk

fn Walker.depends_on_opcode(self, id: ExprId, path: Path) -> Bool {
  not path.is_dispatched and @current_facts() is some(facts) and facts.dependents.has(id)
}

// Says whether a condition only reads flags that the opcode has had no say in, on this path.
fn Walker.is_free(self, condition: ExprId, values: [Value], path: Path) -> Bool {
  not path.is_dispatched
    and path.shortcut is none
    and values.all(value => value is :flag(_))
    and @current_facts() is some(facts)
    and not facts.picked.has(condition)
}

// Where the opcode has chosen a path's way through a statement, it has had a say in each flag that
// the statement may set, even one that this path left alone.
fn Walker.mark_flags(edit self, id: StatementId, edit path: Path) {
  engine = @engine
  for edit binding in path.variables {
    :flag(truth) = binding.1 else continue
    if @set_variables.get_or_insert_by(id, () => engine.program.set_in(id)).has(binding.0) {
      binding.1 = :opcode_flag(truth)
    }
  }
}

// Marks a branch of a condition that depends on the opcode. `earlier` is how long the trail was
// before the condition was evaluated.
fn Walker.mark(self, condition: ExprId, earlier: Size, edit branch: Path) {
  if @is_guessed(condition, earlier, branch) {
    branch.shortcut = :guessed(@engine.program.expr(condition).site)
  } else if branch.shortcut is none {
    branch.shortcut = :sure
  }
}

fn Walker.is_guessed(self, condition: ExprId, earlier: Size, branch: Path) -> Bool {
  // A condition that goes just one way may still be reading the result of a guess.
  program = @engine.program
  reads_result = program.parts_of([condition]).any(
    id => program.expr(id).form is :variable(_)
      and @depends_on_opcode(id, branch)
      and not @is_opcode(id)
  )

  first = if reads_result { 0 } else { min(earlier, branch.trail.size) }
  branch.trail[first..].any(choice => choice.is_guess)
}

fn marked(take paths: List<Path>, shortcut: Shortcut?) -> List<Path> {
  for edit path in paths {
    if not path.is_dispatched { path.shortcut = shortcut }
  }

  paths
}

// Adds the marks of the paths that these came from.
fn marked_also(take paths: List<Path>, earlier: [Path]) -> List<Path> {
  marks = earlier.filter_map(path => path.shortcut)
  mark = marks.first_where(each => each is :guessed(_)) else marks.first() else return paths
  for edit path in paths {
    if path.shortcut is not some(:guessed(_)) { path.shortcut = mark }
  }

  paths
}

fn Walker.leads_on(self, statements: [StatementId]) -> Bool {
  @current_facts() is some(facts) and statements.any(id => facts.routes.from_start.has(id))
}

// If only one side of a choice leads on to the switch, then every instruction that gets there takes
// it, and it's no shortcut. `before` is the mark from before the choice.
fn Walker.rejoin(
  self,
  take branches: Branches,
  then: StatementId,
  otherwise: [StatementId],
  before: Shortcut?,
) -> Branches {
  Branches { yes, no } = take branches
  if yes.all(path => path.shortcut == before) and no.all(path => path.shortcut == before) {
    return Branches { yes, no }
  }

  match (@leads_on([then]), @leads_on(otherwise)) {
    (true, false) => Branches { yes: marked(yes, before), no }
    (false, true) => Branches { yes, no: marked(no, before) }
    else => Branches { yes, no }
  }
}

// Says whether a statement's tests of the opcode still matter after it. They do if they've led away
// from the switch, or chosen what's done to the stack in its stead.
fn Walker.outlasts(self, id: StatementId) -> Bool {
  facts = @current_facts() else return false
  if not facts.routes.from_end.has(id) {
    if facts.routes.from_start.has(id) { return true }
  } else if @is_in_handler() {
    return false
  }

  @engine.may_affect_stack(@engine.program.statements_in(id), :change)
}

// Once a guess has led away from the switch, nothing that the path does is sure to happen.
fn doubt_guess(edit path: Path) {
  if path.shortcut is some(:guessed(site)) { path = path.doubted(site, :shortcut) }
}
