// Keeps track of whether a path before the dispatch switch is where it is because of the opcode. A
// test of the opcode marks the path, until that test has stopped making a difference.
part of walk

fn Walker.depends_on_opcode(self, id: ExprId, path: Path) -> Bool {
  not path.progress.is_dispatched() and @current_facts() is some(facts) and facts.dependents.has(id)
}

// Says whether a condition only reads flags that the opcode has had no say in, on this path.
fn Walker.is_free(self, condition: ExprId, values: [Value], path: Path) -> Bool {
  path.progress.stage is :common
    and values.all(value => value is :flag(_))
    and @current_facts() is some(facts)
    and not facts.picked.has(condition)
}

fn enter_shortcut(edit path: Path, is_guess: Bool, condition: Site) {
  if is_guess {
    path.progress.move_to(:guessed_shortcut(condition))
  } else if path.progress.stage is :common {
    path.progress.move_to(:shortcut)
  }
}

fn Walker.is_guessed(self, condition: ExprId, trail_before: Size, branch: Path) -> Bool {
  // A condition that goes just one way may still be reading the result of a guess.
  program = @engine.program
  reads_result = program.parts_of([condition]).any(
    id => program.expr(id).form is :variable(_)
      and @depends_on_opcode(id, branch)
      and not @is_opcode(id)
  )

  first = if reads_result { 0 } else { min(trail_before, branch.trail.size) }
  branch.trail[first..].any(choice => choice.is_guess)
}

fn staged(take paths: List<Path>, stage: Stage) -> List<Path> {
  for edit path in paths { path.progress.move_to(stage) }
  paths
}

// Adds the shortcuts of the paths that these came from. A guess outweighs one that's sure.
fn with_shortcuts_of(take paths: List<Path>, earlier: [Path]) -> List<Path> {
  stages = earlier.map(path => path.progress.stage)
  shortcut = stages.first_where(stage => stage is :guessed_shortcut(_))
    else stages.first_where(stage => stage is :shortcut)
    else return paths
  for edit path in paths {
    if path.progress.stage is not :guessed_shortcut(_) { path.progress.move_to(shortcut) }
  }

  paths
}

fn Walker.leads_on(self, statements: [StatementId]) -> Bool {
  @current_facts() is some(facts) and statements.any(id => facts.routes.from_start.has(id))
}

// Ends the shortcuts that began in a statement, unless they outlast it. The flags that it may have
// set remember them.
fn Walker.end_shortcuts(
  edit self,
  id: StatementId,
  take paths: List<Path>,
  before: Stage,
) -> List<Path> {
  var has_shortcut = false
  for edit path in paths {
    if path.progress.is_dispatched() or path.progress.stage == before { continue }
    has_shortcut = true
    @mark_flags(id, edit path)
  }

  if has_shortcut and not @outlasts(id) { staged(paths, before) } else { paths }
}

// Where the opcode has chosen a path's way through a statement, it has had a say in each flag that
// the statement may set, even one that this path left alone.
fn Walker.mark_flags(edit self, id: StatementId, edit path: Path) {
  engine = @engine
  for edit binding in path.variables {
    :flag(truth) = binding.1 else continue
    if @set_variables.get_or_insert_by(id, () => engine.program.set_in(id)).has(binding.0) {
      binding.1 = :opcode_flag(truth)
    }
  }
}

// Says whether a statement's tests of the opcode still matter after it. They do if they've led away
// from the switch, or chosen what's done to the stack in its stead.
fn Walker.outlasts(self, id: StatementId) -> Bool {
  facts = @current_facts() else return false
  if not facts.routes.from_end.has(id) {
    if facts.routes.from_start.has(id) { return true }
  } else if @is_in_handler() {
    return false
  }

  @engine.may_affect_stack(@engine.program.statements_in(id), :change)
}

// Once a guess has led away from the switch, nothing that the path does is sure to happen.
fn doubt_guess(edit path: Path) {
  if path.progress.stage is :guessed_shortcut(site) { path = path.doubted(site, :shortcut) }
}
