// Finds what each variable, field and result may be set to, anywhere in the package.
import ./engine { Engine }
import ./linear { whole }
import ./syntax { ExprId, FunctionId, PlaceId, Program, VariableId }

pub type Origins {
  values: Map<PlaceId, List<ExprId>> = Map(),
  parameters: Set<PlaceId> = Set(),
  open: Set<PlaceId> = Set(),  // The parameters that may also be given values that aren't listed.
}

pub fn find(program: Program) -> Origins {
  var found = Origins {}
  for statement in program.statements {
    :assign(targets, values) = statement.action else continue
    given = if targets.size > 1 and values is [only] { spread(program, only) } else { values }
    for at, target in targets {
      if program.place_of(target) is some(place)
          and (given.get(at) else values.first()) is some(value) {
        found.add(place, value)
      }
    }
  }

  for function in program.functions {
    if function.body is some(body) {
      found.parameters.extend(body.parameters.map(id => program.variable(id).place))
    } else {
      for callee in function.callees { found.leave_open(program, callee) }
    }
  }

  // Only another package can be calling a function that has no call here.
  called = Set.of(program.functions.flat_map(function => copy function.callees))
  for id in program.function_ids() {
    if not called.has(id) { found.leave_open(program, id) }
  }

  for expr in program.exprs {
    if expr.form is :function(mentioned) { found.leave_open(program, mentioned) }
    :call(callee, arguments) = expr.form else continue
    body = program.function(callee).body else continue
    if arguments.size != body.parameters.size { found.leave_open(program, callee) }
    for at, argument in arguments.first_items(body.parameters.size) {
      found.add(program.variable(body.parameters[at]).place, argument)
    }
  }

  found
}

// Returns an expression for each result of a call, if its code is in the package.
fn spread(program: Program, call: ExprId) -> List<ExprId> {
  :call(callee, _) = program.expr(call).form else return []
  body = program.function(callee).body else return []
  :block([.., last]) = program.statement(body.block).action else panic("a body ends in a `return`")
  program.statement(last).action.exprs()
}

fn Origins.leave_open(edit self, program: Program, function: FunctionId) {
  body = program.function(function).body else return
  @open.extend(body.parameters.map(id => program.variable(id).place))
}

fn Origins.add(edit self, place: PlaceId, value: ExprId) {
  @values.get_or_insert(place, []).push(value)
}

pub fn Origins.of(self, place: PlaceId) -> List<ExprId> { @values.get(place) else [] }

pub fn Origins.results_of(self, program: Program, function: FunctionId) -> List<ExprId> {
  body = program.function(function).body else return []
  body.results.flat_map(id => @of(program.variable(id).place))
}

// Says whether an integer variable only ever gets wanted values, apart from starting at zero. They
// may come through other variables, helpers and conversions that keep them.
pub fn Origins.only_gives(
  self,
  engine: Engine,
  variable: VariableId,
  is_wanted: fn(ExprId) -> Bool,
) -> Bool {
  program = engine.program
  var pending = @given_to(engine, variable) else return false
  var seen = Set.of([variable]), is_found = false
  while pending.pop() is some(id) {
    if is_wanted(id) {
      is_found = true
      continue
    }

    match program.expr(id).form {
      :convert(inner, _, :lossless) => pending.push(inner)
      :convert(inner, limits, :wrapping) if limits.last == whole(Int.max_value()) =>
        pending.push(inner)
      :call(_, _) if spread(program, id) is [result_read] => pending.push(result_read)
      :variable(other) => if not seen.has(other) {
        seen.add(other)
        pending.append(@given_to(engine, other) else return false)
      }
      else => return false
    }
  }

  is_found
}

// Returns none if the variable may get other values too.
fn Origins.given_to(self, engine: Engine, id: VariableId) -> List<ExprId>? {
  program = engine.program
  variable = program.variable(id)
  if engine.kinds.of(id) is not :integer or @open.has(variable.place) { return none }
  values = @of(variable.place)
  starts_at_zero = not @parameters.has(variable.place)
    and values is [first, _, ..]
    and program.expr(first).form is :number(n)
    and n.is_zero()
  if starts_at_zero { copy values[1..] } else { values }
}
