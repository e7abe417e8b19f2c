// Works out whose a jump is, if it's outside the switch's cases. There it's the instruction's only
// under a test of the opcode. Unlike a shortcut's mark, that ends with the statement that tests it.
part of walk

fn attribute(edit path: Path, attribution: Attribution?) {
  if edit path.jump_state is some(state) and attribution is some(given) {
    state.attribution = given
  }
}

fn attributed(take paths: List<Path>, attribution: Attribution?) -> List<Path> {
  for edit path in paths { attribute(edit path, attribution) }
  paths
}

// Says whether an expression depends on the opcode, on a path where that matters to a jump.
fn Walker.steers(self, id: ExprId, attribution: Attribution?) -> Bool {
  attribution is not none | some(:handler)
    and @current_facts() is some(facts)
    and facts.steering.has(id)
}

fn put_under_test(edit path: Path, is_guess: Bool) {
  if is_guess {
    attribute(edit path, :unclear)
  } else if path.attribution() is some(:nobody) {
    attribute(edit path, :tested)
  }
}

// Where the second half of `a && b` or `a || b` settles it, the first made no difference.
fn Walker.settled_by(
  self,
  second: ExprId,
  take paths: List<Path>,
  before: Attribution?,
) -> List<Path> {
  if @steers(second, before) { paths } else { attributed(paths, before) }
}

// Returns the attribution that a statement leaves, unless it's a block, which leaves what its last
// step does. After `if op != OpAnd { return }`, the rest is still under that test.
fn Walker.attribution_after(self, id: StatementId, before: Attribution?) -> Attribution? {
  if before is none { return none }
  program = @engine.program
  action = program.statement(id).action
  if action is :block(_) { return none }

  is_on_way = @is_in_handler() and @current_facts() is some(facts) and facts.routes.from_end.has(id)
  if before is not some(:nobody) or is_on_way { return before }
  match action {
    :branch(condition, then, _) if ends_in_exit(program, then) => @narrowing(condition, false)
    :branch(condition, _, otherwise) if ends_in_exit(program, otherwise) =>
      @narrowing(condition, true)
    :switch(switch)
      if ends_in_exit(program, switch.otherwise, switch.target)
        and id != @clause?.round.dispatcher.switch
        and action.exprs().any(test => @steers(test, before)) => :unclear
    else => :nobody
  }
}

fn ends_in_exit(program: Program, id: StatementId, own: Target? = none) -> Bool {
  match program.statement(id).action {
    :block([.., last]) => ends_in_exit(program, last, own)
    :leave(target) => target != own
    action => action is :finish(_) | :next_round(_)
  }
}

// Says whose the code is that's reached when a condition has this outcome. Setting one instruction
// aside leaves it to nobody, and a range might be meant either way.
fn Walker.narrowing(self, condition: ExprId, outcome: Bool) -> Attribution {
  if not @steers(condition, :nobody) { return :nobody }
  form = @engine.program.expr(condition).form
  match form {
    :negation(inner) => @narrowing(inner, not outcome)
    :compare(comparison, _, _)
      if comparison is :equal | :unequal and @label_in(form) is not none => if (comparison
            is :equal)
          == outcome {
            :tested
          } else {
            :nobody
          }
    :both(left, right) | :either(left, right) => {
      (a, b) = (@narrowing(left, outcome), @narrowing(right, outcome))
      needs_both = (form is :both(_, _)) == outcome
      if needs_both and (a is :tested or b is :tested) {
        :tested
      } else if a == b {
        a
      } else {
        :unclear
      }
    }
    else => :unclear
  }
}
