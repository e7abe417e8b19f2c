// Keeps track of whether a path before the dispatch switch is where it is because of the opcode. A
// test of the opcode marks the path, until that test has stopped making a difference.
part of walk

fn Walker.depends_on_opcode(self, id: ExprId, path: Path) -> Bool {
  not path.progress.is_dispatched() and @current_facts() is some(facts) and facts.dependents.has(id)
}

// Says whether a condition only reads flags that the opcode has had no say in, on this path.
fn Walker.is_free(self, condition: ExprId, values: [Value], path: Path) -> Bool {
  path.progress.stage is :common
    and values.all(value => value is :flag(_))
    and @current_facts() is some(facts)
    and not facts.picked.has(condition)
}

// Where the opcode has chosen a path's way through a statement, it has had a say in each flag that
// the statement may set, even one that this path left alone.
fn Walker.mark_flags(edit self, id: StatementId, edit path: Path) {
  engine = @engine
  for edit binding in path.variables {
    :flag(truth) = binding.1 else continue
    if @set_variables.get_or_insert_by(id, () => engine.program.set_in(id)).has(binding.0) {
      binding.1 = :opcode_flag(truth)
    }
  }
}

// Marks a branch of a condition that depends on the opcode. `earlier` is how long the trail was
// before the condition was evaluated.
fn Walker.mark(self, condition: ExprId, earlier: Size, edit branch: Path) {
  if @is_guessed(condition, earlier, branch) {
    branch.progress.move_to(:guessed_shortcut(@engine.program.expr(condition).site))
  } else if branch.progress.stage is :common {
    branch.progress.move_to(:shortcut)
  }
}

fn Walker.is_guessed(self, condition: ExprId, earlier: Size, branch: Path) -> Bool {
  // A condition that goes just one way may still be reading the result of a guess.
  program = @engine.program
  reads_result = program.parts_of([condition]).any(
    id => program.expr(id).form is :variable(_)
      and @depends_on_opcode(id, branch)
      and not @is_opcode(id)
  )

  first = if reads_result { 0 } else { min(earlier, branch.trail.size) }
  branch.trail[first..].any(choice => choice.is_guess)
}

fn marked(take paths: List<Path>, stage: Stage) -> List<Path> {
  for edit path in paths { path.progress.move_to(stage) }
  paths
}

// Adds the shortcuts of the paths that these came from. A guess outweighs one that's sure.
fn marked_also(take paths: List<Path>, earlier: [Path]) -> List<Path> {
  stages = earlier.map(path => path.progress.stage)
  shortcut = stages.first_where(stage => stage is :guessed_shortcut(_))
    else stages.first_where(stage => stage is :shortcut)
    else return paths
  for edit path in paths {
    if path.progress.stage is not :guessed_shortcut(_) { path.progress.move_to(shortcut) }
  }

  paths
}

fn Walker.leads_on(self, statements: [StatementId]) -> Bool {
  @current_facts() is some(facts) and statements.any(id => facts.routes.from_start.has(id))
}

// If only one side of a choice leads on to the switch, then every instruction that gets there takes
// it, and it's no shortcut. `before` is the mark from before the choice.
fn Walker.rejoin(
  self,
  take branches: Branches,
  then: StatementId,
  otherwise: [StatementId],
  before: Stage,
) -> Branches {
  Branches { yes, no } = take branches
  if yes.all(path => path.progress.stage == before)
      and no.all(path => path.progress.stage == before) {
    return Branches { yes, no }
  }

  match (@leads_on([then]), @leads_on(otherwise)) {
    (true, false) => Branches { yes: marked(yes, before), no }
    (false, true) => Branches { yes, no: marked(no, before) }
    else => Branches { yes, no }
  }
}

// Says whether a statement's tests of the opcode still matter after it. They do if they've led away
// from the switch, or chosen what's done to the stack in its stead.
fn Walker.outlasts(self, id: StatementId) -> Bool {
  facts = @current_facts() else return false
  if not facts.routes.from_end.has(id) {
    if facts.routes.from_start.has(id) { return true }
  } else if @is_in_handler() {
    return false
  }

  @engine.may_affect_stack(@engine.program.statements_in(id), :change)
}

// Once a guess has led away from the switch, nothing that the path does is sure to happen.
fn doubt_guess(edit path: Path) {
  if path.progress.stage is :guessed_shortcut(site) { path = path.doubted(site, :shortcut) }
}
