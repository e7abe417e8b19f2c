// Decides which returns the table excuses.
import ./paths { Value }
import ./promises { ErrorExit }

// `last` is the last result that a handler returns, and `type_name` is that result's type.
pub fn is_excused(declared: [ErrorExit], type_name: Str, last: Value) -> Bool {
  // Nothing is excused by default, and nor is a return that may be a success.
  claim if result { not declared.is_empty() and last is :not_nil | :flag(false) }

  // Each kind of error needs its own line in the table, and that line is enough.
  claim if last is :flag(false) { result == declared.has(:returning_false) }
  claim if last is :not_nil {
    result == any exit in declared { exit is :returning(name) and name == type_name }
  }

  declared.any(exit => match exit {
    :returning(name) => name == type_name and last is :not_nil
    :returning_false => last is :flag(false)
    :calling(_) | :going_to(_) => false
  })
}
