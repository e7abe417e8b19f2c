// Recognizes a function that no panic can get out of.
import ./syntax { Body, ExprId, FunctionId, Program, StatementId }

// Says whether a function always defers a call that recovers, before it does anything that may
// panic. What it defers mustn't panic either, since that may run after the recovery.
pub fn stops_panics(program: Program, body: Body, may_panic: fn(FunctionId) -> Bool) -> Bool {
  if body.deferred.is_empty() or body.deferred.any(deferred => may_panic(deferred)) { return false }

  for step in steps_of(program, body.block) {
    if program.statement(step).action is :postpone(deferred, true)
        and always_recovers(program, deferred) {
      return true
    }

    if program.may_go_astray(step)
        or program.calls_of(program.statements_in(step)).any(callee => may_panic(callee)) {
      return false
    }
  }

  false
}

// In Go, `recover` only works in the deferred function itself.
fn always_recovers(program: Program, deferred: FunctionId) -> Bool {
  body = program.function(deferred).body else return false
  for step in steps_of(program, body.block) {
    first_exprs = match program.statement(step).action {
      :switch(_) => []
      action => action.exprs()
    }

    if first_exprs.any(id => always_calls_recover(program, id)) { return true }
    if program.may_go_astray(step)
        or program.statements_in(step).any(id => program.statement(id).action is :finish(_)) {
      return false
    }
  }

  false
}

fn always_calls_recover(program: Program, id: ExprId) -> Bool {
  match program.expr(id).form {
    :call(callee, []) => program.function(callee).is_builtin("recover")
    :both(left, _) | :either(left, _) => always_calls_recover(program, left)
    form => form.parts().any(part => always_calls_recover(program, part))
  }
}

// Returns the statements that run one after another, with the blocks around them taken away.
fn steps_of(program: Program, id: StatementId) -> List<StatementId> {
  :block(steps) = program.statement(id).action else return [id]
  steps.flat_map(step => steps_of(program, step))
}
