// Finds the results that closures and pointers may set, but can't clear once they hold an error.
import ./engine { Engine }
import ./kinds { Kinds }
import ./promises { ErrorExit }
import ./syntax { Clause, ExprId, FunctionId, PlaceId, Program, StatementId, Target, VariableId }

pub fn find(engine: Engine) -> Set<VariableId> {
  program = engine.program
  var found = Set<VariableId>()
  candidates = program.function_ids().filter_map(id => (id, try shared_error_of(engine, id)))
  if candidates.is_empty() { return found }

  var closures = List.filled(program.places.size, List<FunctionId>())
  for function in program.function_ids() {
    for place in Set.of(program.function(function).places) { closures[Int(place)].push(function) }
  }

  for (function, id) in candidates {
    uses = find_uses(engine, closures, function, id) else continue
    meanwhile = engine.calls.reachable(running_beside(program, function))
    is_interface = program.variable(id).type_kind is :interface
    var checker = Checker { program, kinds: engine.kinds, is_interface }
    if uses.all(use => not meanwhile.has(use.function) and checker.keeps_error(use)) {
      found.add(id)
    }
  }

  found
}

// Returns a function's last result, if that may be a declared error and other code may set it.
fn shared_error_of(engine: Engine, function: FunctionId) -> VariableId? {
  id = try engine.program.function(function).body?.results.last()
  last = engine.program.variable(id)
  exit: ErrorExit = if last.type_kind is :flag {
    :returning_false
  } else {
    :returning(last.type_name)
  }

  if engine.kinds.of(id) is :untracked and engine.promises.errors.has(exit) { id } else { none }
}

// A function that can get at the result, as the variable in `place` or as what that points to.
data Use { function: FunctionId, place: PlaceId, is_pointer: Bool }

fn Use.is_result(self, program: Program, id: ExprId) -> Bool {
  if not @is_pointer { return program.place_of(id) == @place }
  program.expr(id).form is :member(pointer, :pointee) and program.place_of(pointer) == @place
}

fn Use.leads_to_result(self, program: Program, id: ExprId) -> Bool {
  if program.expr(id).form is :address(inner) { return @is_result(program, inner) }
  @is_pointer and program.place_of(id) == @place
}

// Lists all but the owner's own use. Returns none if a pointer to the result may go anywhere else.
fn find_uses(
  engine: Engine,
  closures: [List<FunctionId>],
  owner: FunctionId,
  variable: VariableId,
) -> List<Use>? {
  program = engine.program
  own = Use { function: owner, place: program.variable(variable).place, is_pointer: false }
  var found = Set<Use>(), pending: List<Use> = [own]
  while pending.pop() is some(use) {
    if found.has(use) { continue }
    found.add(use)
    pending.extend(closures[Int(use.place)].map(function => Use { ..use, function }))

    exprs = program.exprs_in(program.body_of(use.function).block)
    var pointers = Set.of(exprs.filter(id => use.leads_to_result(program, id)))
    for id in exprs {
      parts = program.expr(id).form.parts()
      for at, part in parts {
        if not pointers.has(part) { continue }
        _ = pointers.swap_remove(part)
        if use.is_result(program, id) or only_reads(program, id) { continue }
        pending.push(try receiver_of(engine, id, at))
      }
    }

    if not pointers.is_empty() { return none }
  }

  found.keys().filter(use => use != own)
}

// In `(*p).Error()`, the pointer stands for the receiver.
fn only_reads(program: Program, id: ExprId) -> Bool {
  form = program.expr(id).form
  form is :compare(_, _, _)
    or (form is :call(callee, _) and program.function(callee).name == "error.Error")
}

// Returns the parameter that a pointer goes to, if it's a part of a call. One that's deferred has
// its function after its arguments.
fn receiver_of(engine: Engine, call: ExprId, position: Size) -> Use? {
  program = engine.program
  function = match program.expr(call).form {
    :call(callee, _) => callee
    :other([.., last], _) if program.expr(last).form is :function(callee) => callee
    else => return none
  }

  parameter = try program.function(function).body?.parameters.get(position)
  if engine.kinds.of(parameter) is not :pointer { return none }
  Use { function, place: program.variable(parameter).place, is_pointer: true }
}

// An iterator or a goroutine may read the result before its owner sets it, and put that back later.
fn running_beside(program: Program, owner: FunctionId) -> List<FunctionId> {
  program.statements_in(program.body_of(owner).block)
    .filter_map(id => match program.statement(id).action {
      :repeat(cycle) =>
        program.calls_in([try cycle.iterator]).first().map(function => copy function)
      :postpone(function, false) => some(function)
      else => none
    })
}

// A variable holds an error, or with `flag`, does so if that's true.
data KnownError { variable: VariableId, flag: VariableId? = none }

// Follows code that starts with an error in the result. Where it has no set of known errors, not
// even an empty one, the code can't be reached.
type Checker {
  program: read Program,
  kinds: read Kinds,
  is_interface: Bool,
  use: Use? = none,  // This is none in a helper, which is followed for what it returns.
  is_lost: Bool = false,
  breaks: Map<Target, Set<KnownError>> = Map(),
  helpers: Map<(FunctionId, List<KnownError>), Bool> = Map(),
  depth: Size = 0,
}

// Much more would overflow the audit's own stack.
const max_depth = 10_000

fn Checker.keeps_error(edit self, use: Use) -> Bool { @follow(use.function, use, Set()) }

fn Checker.follow(
  edit self,
  function: FunctionId,
  use: Use?,
  take errors: Set<KnownError>,
) -> Bool {
  program = @program
  block = program.body_of(function).block
  if program.statements_in(block).any(id => program.statement(id).action is :go_to(_, _)) {
    return false
  }

  (callers_use, was_lost) = (replace(edit @use, use), replace(edit @is_lost, false))
  callers_breaks = replace(edit @breaks, Map())
  _ = @run(block, errors)
  @use = callers_use
  @breaks = callers_breaks
  not replace(edit @is_lost, was_lost)
}

fn Checker.run(edit self, id: StatementId, take before: Set<KnownError>?) -> Set<KnownError>? {
  errors = try before
  if @depth > max_depth { @is_lost = true }
  if @is_lost { return none }

  @depth += 1
  after = @run_action(id, errors)
  @depth -= 1
  after
}

fn Checker.run_action(
  edit self,
  id: StatementId,
  take errors: Set<KnownError>,
) -> Set<KnownError>? {
  program = @program
  match program.statement(id).action {
    :evaluate(expr)
      if program.expr(expr).form is :call(callee, _)
        and program.function(callee).is_builtin("panic") => none
    :evaluate(_) | :postpone(_, _) => errors
    :assign(targets, values) => @assign(targets, values, errors)
    :block(steps) => {
      var after: Set<KnownError>? = errors
      for step in steps { after = @run(step, after) }
      after
    }
    :branch(condition, then, otherwise) =>
      @choose([Clause { tests: [condition], body: then }], otherwise, errors)
    :switch(switch) => {
      ends = @choose(switch.clauses, switch.otherwise, errors)
      common(ends, @breaks.swap_remove(switch.target))
    }
    :repeat(cycle) => {
      forget(edit errors, program.set_in(id))
      for part in [cycle.body, cycle.post] { _ = @run(part, errors) }
      errors
    }
    :leave(target) => {
      @breaks[target] = @breaks.get(target).map(known => known.intersection(errors)) else errors
      none
    }
    :finish(results) => {
      if @use is none and not @is_error(results[0], errors) { @is_lost = true }
      none
    }
    :next_round(_) | :go_to(_, _) => none
  }
}

fn Checker.choose(
  edit self,
  clauses: [Clause],
  otherwise: StatementId,
  errors: Set<KnownError>,
) -> Set<KnownError>? {
  var rest: Set<KnownError>? = errors, ends: Set<KnownError>? = none
  for clause in clauses {
    var chosen: Set<KnownError>? = none
    for test in clause.tests {
      chosen = common(chosen, @given(test, true, rest))
      rest = @given(test, false, rest)
    }

    ends = common(ends, @run(clause.body, chosen))
  }

  common(ends, @run(otherwise, rest))
}

fn common(take first: Set<KnownError>?, take second: Set<KnownError>?) -> Set<KnownError>? {
  if (first, second) is (some(a), some(b)) { a.intersection(b) } else { first else second }
}

fn forget(edit errors: Set<KnownError>, changed: Set<VariableId>) {
  errors.retain(
    known => not changed.has(known.variable)
      and not (known.flag is some(flag) and changed.has(flag))
  )
}

fn Checker.assign(
  edit self,
  targets: [ExprId],
  values: [ExprId],
  take errors: Set<KnownError>,
) -> Set<KnownError> {
  program = @program
  var learned = List<KnownError>()
  for at, target in targets {
    if values.size == targets.size and @is_error(values[at], errors) {
      if @tracked(target) is some(variable) { learned.push(KnownError { variable }) }
    } else if @is_result(target) {
      @is_lost = true
    }
  }

  // This is `e, ok := r.(error)`.
  if (targets, values) is ([first, second], [value])
      and program.expr(value).is_concrete
      and (@tracked(first), @tracked(second)) is (some(variable), some(flag)) {
    learned.push(KnownError { variable, flag })
  }

  forget(edit errors, program.variables_of(targets))
  errors.extend(learned)
  errors
}

fn Checker.given(
  self,
  condition: ExprId,
  truth: Bool,
  take before: Set<KnownError>?,
) -> Set<KnownError>? {
  var errors = try before
  match (@program.expr(condition).form, truth) {
    (:negation(inner), _) => return @given(inner, not truth, errors)
    (:both(left, right), true) | (:either(left, right), false) =>
      return @given(right, truth, @given(left, truth, errors))
    (:variable(flag), true) => {
      vouched = errors.keys().filter(known => known.flag == flag)
      errors.extend(vouched.map(known => KnownError { variable: known.variable }))
    }
    (:compare(comparison, left, right), _) => {
      [tested] = [left, right].filter(id => @program.expr(id).form is not :nil) else return errors
      is_nil = truth == (comparison is :equal)
      if is_nil and @is_result(tested) { return none }
      variable = @tracked(tested) else return errors
      if not is_nil {
        errors.add(KnownError { variable })
      } else if errors.has(KnownError { variable }) and not @may_be_typed_nil(variable) {
        return none
      }
    }
    else => {}
  }

  errors
}

// A nil pointer makes an error that isn't nil, once it's in an interface.
fn Checker.may_be_typed_nil(self, id: VariableId) -> Bool {
  @is_interface and @kinds.of(id) is not :interface
}

fn Checker.tracked(self, id: ExprId) -> VariableId? {
  :variable(variable) = @program.expr(id).form else return none
  kind = @kinds.of(variable)
  if kind is :interface | :pointer | :imported | :flag { variable } else { none }
}

fn Checker.is_result(self, id: ExprId) -> Bool { @use is some(use) and use.is_result(@program, id) }

// Says whether an expression would surely be an error, if it were put in the result.
fn Checker.is_error(edit self, id: ExprId, errors: Set<KnownError>) -> Bool {
  program = @program
  if @is_result(id) or (@is_interface and program.expr(id).is_concrete) { return true }
  match program.expr(id).form {
    :flag(false) | :address(_) | :other(_, true) => true
    :variable(variable) => errors.has(KnownError { variable })
    :call(callee, arguments) => {
      @depth += 1
      are_errors = arguments.map(argument => @is_error(argument, errors))
      returns_error = @returns_error(callee, are_errors)
      @depth -= 1
      returns_error
    }
    else => false
  }
}

fn Checker.returns_error(edit self, id: FunctionId, are_errors: [Bool]) -> Bool {
  program = @program
  function = program.function(id)

  // A single argument may be a list, as in `errors.Join(all...)`.
  body = function.body
    else return function.name == "errors.Join" and are_errors.size > 1 and are_errors.has(true)

  // What it defers may recover from a panic, and then it returns nil.
  if body.results.size != 1
      or body.parameters.size != are_errors.size
      or not body.deferred.is_empty() {
    return false
  }

  var errors = List<KnownError>()
  for at, variable in body.parameters {
    if are_errors[at] and @kinds.of(variable) is not :untracked {
      errors.push(KnownError { variable })
    }
  }

  key = (id, copy errors)
  if @helpers.get(key) is some(known) { return known }
  @helpers[key] = false
  found = @follow(id, none, Set.of(errors))
  @helpers[key] = found
  found
}
