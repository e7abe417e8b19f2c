// Matches the table's `jump` lines with the Go source.
import ./engine { Engine, not_found }
import ./syntax { FunctionId }

pub type Jumps { calls: Set<Int> = Set(), jumpers: Set<Int> = Set() }

pub fn nothing() -> Jumps { Jumps {} }

pub fn find(engine: Engine) -> Jumps {
  var found = Jumps {}
  for sign in engine.promises.jumps {
    :call(name) = sign else continue
    named = engine.functions_where((_, function) => function.name == name.text)
    if named.is_empty() { fail not_found(name, "function") }
    found.calls.extend(named)
  }

  found.jumpers = engine.leading_to(found.calls.keys())
  found
}

pub fn Jumps.is_jump(self, function: FunctionId) -> Bool { @calls.has(Int(function)) }

// Says whether a function may jump, itself or through any other.
pub fn Jumps.may_jump(self, function: FunctionId) -> Bool { @jumpers.has(Int(function)) }
