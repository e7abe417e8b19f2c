// Puts on and takes off the two marks that a test of the opcode leaves on a path. Its stage says
// whose its exit is, by the rules in shortcuts.stet. Its attribution says whose its jumps are, by
// those in jump_attribution.stet.
part of walk

// A path has no attribution unless its jumps are being tracked.
data Marks { stage: Stage, attribution: Attribution? }

fn marks_of(path: Path) -> Marks {
  Marks { stage: path.progress.stage, attribution: path.attribution() }
}

fn restored(take paths: List<Path>, before: Marks) -> List<Path> {
  attributed(staged(paths, before.stage), before.attribution)
}

// Conditions

// Which of the marks one simple condition puts on its branches. `trail_before` is how long the
// trail was before it was evaluated.
data Marking { condition: ExprId, trail_before: Size, is_shortcut: Bool, steers_jumps: Bool }

fn Marking.is_any(self) -> Bool { @is_shortcut or @steers_jumps }

fn Walker.marking_of(self, condition: ExprId, trail_before: Size, outcome: Outcome) -> Marking {
  is_free = @is_free(condition, outcome.values, outcome.path)
  Marking {
    condition,
    trail_before,
    is_shortcut: not is_free and @depends_on_opcode(condition, outcome.path),
    steers_jumps: not is_free and @steers(condition, outcome.path.attribution()),
  }
}

// The branch's own choice has to be in its trail already.
fn Walker.mark_branch(self, marking: Marking, edit branch: Path) {
  if not marking.is_any() { return }
  is_guess = @is_guessed(marking.condition, marking.trail_before, branch)
  if marking.is_shortcut {
    enter_shortcut(edit branch, is_guess, @engine.program.expr(marking.condition).site)
  }

  if marking.steers_jumps { put_under_test(edit branch, is_guess) }
}

// If only one side of a choice leads on to the switch, then every instruction that gets there takes
// it. So it's no shortcut, and in the dispatch function, its jumps are the loop's own.
fn Walker.rejoin(
  self,
  take branches: Branches,
  then: StatementId,
  otherwise: [StatementId],
  before: Marks,
) -> Branches {
  Branches { yes, no } = take branches
  if yes.all(path => marks_of(path) == before) and no.all(path => marks_of(path) == before) {
    return Branches { yes, no }
  }

  unmarked = if @is_in_handler() { before } else { Marks { ..before, attribution: none } }
  match (@leads_on([then]), @leads_on(otherwise)) {
    (true, false) => Branches { yes: restored(yes, unmarked), no }
    (false, true) => Branches { yes, no: restored(no, unmarked) }
    else => Branches { yes, no }
  }
}

// Calls

// Where a helper's tests weren't traced, any of them may be a test of the opcode.
fn Walker.mark_untraced_call(self, call: ExprId, edit path: Path) {
  if @depends_on_opcode(call, path) {
    enter_shortcut(edit path, true, @engine.program.expr(call).site)
  }

  if path.attribution() is some(:nobody) and @steers(call, :nobody) {
    put_under_test(edit path, true)
  }
}

// A helper's attribution ends with it. Its shortcut goes on if it may have changed the stack, or
// has tests that weren't traced.
fn Walker.unmark_after_call(
  self,
  function: FunctionId,
  is_traced: Bool,
  before: Marks,
  edit outcomes: List<Outcome>,
) {
  hides_tests = not is_traced and @engine.program.function(function).body is not none
  ends_shortcut = not hides_tests and not @engine.may_change_stack(function)
  for edit outcome in outcomes {
    attribute(edit outcome.path, before.attribution)
    if ends_shortcut { outcome.path.progress.move_to(before.stage) }
  }
}

// Statements

// Puts a path in doubt if a guess has led it to a statement from which it can't get to the switch.
fn Walker.doubt_if_astray(self, id: StatementId, edit path: Path) {
  if path.progress.stage is not :guessed_shortcut(_) or @activation is none or @leads_on([id]) {
    return
  }

  doubt_guess(edit path)

  // That doubt already covers the guess, so the jump needn't be in doubt too.
  if path.attribution() is some(:unclear) { attribute(edit path, :tested) }
}

// Takes off the marks that a statement's own tests have left, unless those still matter after it.
fn Walker.unmark_after(
  edit self,
  id: StatementId,
  take paths: List<Path>,
  before: Marks,
) -> List<Path> {
  attributed(@end_shortcuts(id, paths, before.stage), @attribution_after(id, before.attribution))
}
