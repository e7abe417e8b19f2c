// Picks the switches that are audited, and the code that's followed along with each.
import ./engine { Engine }
import ./syntax { Dispatcher, ExprId, FunctionId, Program, Site, StatementId, Switch, VariableId }

// A switch that dispatches, with the code that runs once for each instruction.
pub data Round {
  function: FunctionId,
  dispatcher: Dispatcher,
  // The statements in it that belong to another interpreter, and the variables that each may set.
  skipped: Map<StatementId, Set<VariableId>>,
  meddler: ExprId? = none,  // An iterator that may use the stack between one round and the next.
}

// Returns the switch's loop, or else its whole function.
pub fn Round.outline(self, program: Program) -> StatementId {
  @dispatcher.enclosing_loop else program.body_of(@function).block
}

fn Round.statements(self, program: Program) -> List<StatementId> {
  skipped = Set.of(@skipped.keys().flat_map(id => program.statements_in(id)))
  program.statements_in(@outline(program)).filter(id => not skipped.has(id))
}

pub fn switch_of(program: Program, dispatcher: Dispatcher) -> read Switch {
  :switch(switch) =
    program.statement(dispatcher.switch).action else panic("a dispatcher is a switch")
  switch
}

// Returns the side of a comparison that names one of the table's instructions.
pub fn opcode_in(engine: Engine, test: ExprId) -> ExprId? {
  :compare(_, left, right) = engine.program.expr(test).form else return none
  [right, left].first_where(
    side => engine.program.expr(side).constant is some(name) and engine.is_listed(name)
  )
}

// `strays` are the comparisons with an opcode in loops that run instructions without a switch.
pub data Interpreters { rounds: List<Round> = [], strays: List<ExprId> = [] }

// Returns none if the function has no switch at all.
pub fn find(engine: Engine, dispatch: FunctionId) -> Interpreters? {
  surveys = surveys_from(engine, survey(engine, dispatch, try dispatch_rounds(engine, dispatch)))
  iterated =
    surveys.flat_map(each => each.loops.filter(id => iterator_of(engine.program, id) is not none))
  Interpreters {
    rounds: surveys
      .flat_map(each => copy each.rounds)
      .map(round => Round { ..round, meddler: find_meddler(engine, round, iterated) }),
    strays: surveys.flat_map(each => strays_in(engine, each)),
  }
}

// Which functions are searched

// What's in one function. `rest` are the statements outside its rounds, and `loops` are those of
// them that are in another loop that may change the stack.
data Survey {
  function: FunctionId,
  rounds: List<Round>,
  rest: List<StatementId>,
  loops: List<StatementId>,
}

fn survey(engine: Engine, function: FunctionId, take rounds: List<Round>) -> Survey {
  program = engine.program
  audited = Set.of(rounds.flat_map(round => round.statements(program)))
  rest = program.statements_in(program.body_of(function).block).filter(id => not audited.has(id))
  Survey { function, loops: other_loops(engine, rest, rounds), rounds, rest }
}

// Adds a survey of each function that may have another interpreter, at any remove from the first.
fn surveys_from(engine: Engine, take first: Survey) -> List<Survey> {
  var found = List<Survey>(), seen = Set.of([first.function]), pending: List<Survey> = [first]
  while pending.pop() is some(next) {
    for callee in nearby_functions(engine, next) {
      if seen.has(callee) { continue }
      seen.add(callee)
      pending.push(survey(engine, callee, rounds_in(engine, callee)))
    }

    found.push(next)
  }

  found
}

// Another interpreter may be in a closure, in a function that another loop calls directly, or in
// the iterator that such a loop is over.
fn nearby_functions(engine: Engine, from: Survey) -> List<FunctionId> {
  program = engine.program
  closures = program.calls_of(from.rest).filter(id => program.function(id).is_literal())
  (closures + program.calls_of(from.loops) + iterator_values(program, from.loops)).filter(
    id => program.function(id).body is not none and not engine.is_declared(id)
  )
}

// Which switches are audited

// If none of the dispatch function's switches runs instructions, its largest is audited anyway.
fn dispatch_rounds(engine: Engine, function: FunctionId) -> List<Round>? {
  found = rounds_in(engine, function)
  if not found.is_empty() { return found }
  [Round { function, dispatcher: try by_size(engine, function).first(), skipped: Map() }]
}

// Each switch that runs instructions is audited, unless it's in the round of a larger one.
fn rounds_in(engine: Engine, function: FunctionId) -> List<Round> {
  candidates = by_size(engine, function).filter(each => count_cases(engine, each) > 0)
  loops = interpreter_loops(engine, function, candidates)
  var rounds = List<Round>(), audited = Set<StatementId>()
  for dispatcher in candidates {
    if audited.has(dispatcher.switch) { continue }
    round = round_around(engine, function, dispatcher, loops)
    if runs_instructions(engine, round) {
      audited.extend(round.statements(engine.program))
      rounds.push(round)
    }
  }

  rounds
}

// A loop is an interpreter's if it fetches opcodes for its largest switch, and that runs them.
fn interpreter_loops(
  engine: Engine,
  function: FunctionId,
  candidates: [Dispatcher],
) -> Set<StatementId> {
  var largest = Map<StatementId, Dispatcher>()
  for dispatcher in reverse candidates {
    if dispatcher.enclosing_loop is some(id) { largest[id] = dispatcher }
  }

  largest.retain((id, dispatcher) => fetches_anew(engine.program, id, dispatcher))
  fetching = Set.of(largest.keys())
  Set.of(
    largest.keys().filter(
      id => runs_instructions(engine, round_around(engine, function, largest[id], fetching))
    )
  )
}

// Puts first the switches that name the most instructions. A switch comes after those inside it, so
// the last of several is the outermost.
fn by_size(engine: Engine, function: FunctionId) -> List<Dispatcher> {
  engine.program.body_of(function).dispatchers
    .reversed()
    .sorted_by(each => -count_cases(engine, each))
}

fn count_cases(engine: Engine, dispatcher: Dispatcher) -> Int {
  tests = engine.program.statement(dispatcher.switch).action.exprs()
  tests.count(test => opcode_in(engine, test) is not none)
}

// A verifier may look at the stack's size, but only an interpreter changes it.
fn runs_instructions(engine: Engine, round: Round) -> Bool {
  program = engine.program
  engine.may_affect_stack(program.statements_in(round.dispatcher.switch), :mention)
    or engine.may_affect_stack(round.statements(program), :change)
}

// Says whether a loop gets a new opcode for each round of its switch.
fn fetches_anew(program: Program, cycle: StatementId, dispatcher: Dispatcher) -> Bool {
  tag = switch_of(program, dispatcher).tag else panic("a dispatcher has a tag")
  targets = program.targets_of(program.statements_in(cycle)).map(id => program.expr(id).form)
  program.parts_of([tag]).any(id => match program.expr(id).form {
    :index(_, _) | :call(_, _) => true
    :member(_, member) => targets.any(target => target is :member(_, stored) and stored == member)
    form => form is :variable(_) and targets.has(form)
  })
}

// What a round leaves out

// A round leaves out the `loops` of other interpreters. If it has no loop of its own to say where
// it begins and ends, it also leaves out the code that goes with theirs.
fn round_around(
  engine: Engine,
  function: FunctionId,
  dispatcher: Dispatcher,
  loops: Set<StatementId>,
) -> Round {
  program = engine.program
  var round = Round { function, dispatcher, skipped: Map() }
  outline = round.outline(program)
  others = loops_beside(program, dispatcher.switch, outline, loops)
  skipped = if dispatcher.enclosing_loop is none and not others.is_empty() {
    code_beside(engine, dispatcher.switch, outline, others)
  } else {
    others
  }

  for id in skipped { round.skipped[id] = program.set_in(id) }
  round
}

// Returns the outermost of the `loops` in an outline that are neither around a switch nor inside
// it.
fn loops_beside(
  program: Program,
  switch: StatementId,
  outline: StatementId,
  loops: Set<StatementId>,
) -> List<StatementId> {
  around = Set.of(program.enclosing(switch, outline))
  var found = List<StatementId>(), seen = Set<StatementId>(), pending: List<StatementId> = [outline]
  while pending.pop() is some(id) {
    if id == switch or seen.has(id) { continue }
    seen.add(id)
    if loops.has(id) and not around.has(id) {
      found.push(id)
    } else {
      pending.append(program.statement(id).action.parts())
    }
  }

  found
}

// Returns the statements that aren't part of a switch's round, of those that are directly in one
// that has both the switch and one of the `others`.
fn code_beside(
  engine: Engine,
  switch: StatementId,
  outline: StatementId,
  others: [StatementId],
) -> List<StatementId> {
  program = engine.program
  around_switch = Set.of(program.enclosing(switch, outline))
  around_others = Set.of(others.flat_map(id => program.enclosing(id, outline)))
  neighbors = around_others.intersection(around_switch)
    .keys()
    .flat_map(id => program.statement(id).action.parts())
    .filter(id => not around_switch.has(id))
  variables = variables_of_switch(program, switch)
  own_loops = goto_loops(program, program.statements_in(outline), others)
    .filter(span => starts_in(program, switch, span))
  neighbors.filter(id => {
    // A return still ends the round.
    if program.statement(id).action is :finish(_) { return false }

    // A `goto` may make the switch a loop after all, and what that does to the stack counts.
    if own_loops.any(span => starts_in(program, id, span))
        and engine.may_affect_stack(program.statements_in(id), :mention) {
      return false
    }

    // Otherwise it only counts if it shares a variable with the switch, and has no other loop in
    // it.
    around_others.has(id) or not program.variables_of(program.exprs_in(id)).has_any(variables)
  })
}

// Returns those that a switch tests or sets.
fn variables_of_switch(program: Program, switch: StatementId) -> Set<VariableId> {
  tests = program.parts_of(program.statement(switch).action.exprs())
  program.set_in(switch).union(program.variables_of(tests))
}

// Loops that have no switch

// Returns the comparisons with an opcode in the other loops. A function that changes the stack and
// has no switch may be the body of its caller's loop, so all of it counts.
fn strays_in(engine: Engine, found: Survey) -> List<ExprId> {
  is_loop_body = found.rounds.is_empty() and engine.may_change_stack(found.function)
  engine.program.exprs_of(if is_loop_body { found.rest } else { found.loops })
    .filter(id => opcode_in(engine, id) is not none)
}

// Returns the statements of each loop among these that may change the stack, and has no audited
// switch inside it.
fn other_loops(engine: Engine, statements: [StatementId], rounds: [Round]) -> List<StatementId> {
  program = engine.program
  var found = Set<StatementId>()
  for id in statements {
    if program.statement(id).action is not :repeat(_) or found.has(id) { continue }
    inside = program.statements_in(id)
    if rounds.any(round => inside.has(round.dispatcher.switch)) { continue }
    if engine.may_affect_stack(inside, :change) { found.extend(inside) }
  }

  for span in goto_loops(program, statements, rounds.map(round => round.dispatcher.switch)) {
    inside = statements.filter(id => starts_in(program, id, span))
    if engine.may_affect_stack(inside, :change) { found.extend(inside) }
  }

  found.keys()
}

// Returns the outermost stretches that a `goto` among these statements may repeat, of those that
// have none of the `excluded` inside them.
fn goto_loops(program: Program, statements: [StatementId], excluded: [StatementId]) -> List<Site> {
  var spans = List<Site>()
  for id in statements.sorted() {
    statement = program.statement(id)
    :go_to(_, label) = statement.action else continue
    if label.start > statement.site.start { continue }
    span = Site { ..label, end: statement.site.end }

    // It may lead to an earlier `goto`, which goes further back.
    further = spans.filter(earlier => earlier.end > label.start).min_by(earlier => earlier.start)
    if further?.start is some(start) and start < span.start { spans.push(Site { ..span, start }) }
    spans.push(span)
  }

  var outermost = List<Site>()
  for span in spans.sorted_by(each => each.start - each.end) {
    if excluded.any(id => starts_in(program, id, span)) { continue }
    if not outermost.any(outer => outer.contains(span)) { outermost.push(span) }
  }

  outermost
}

fn starts_in(program: Program, id: StatementId, span: Site) -> Bool {
  span.start <= program.statement(id).site.start < span.end
}

// Iterators

// Returns the iterator that a round runs under, if that may use the stack's values. A round with no
// loop of its own may be called from one of the `others`.
fn find_meddler(engine: Engine, round: Round, others: [StatementId]) -> ExprId? {
  program = engine.program
  loops: List<StatementId> = if round.dispatcher.enclosing_loop is some(own) {
    [own]
  } else {
    others.filter(id => program.calls_of(program.statements_in(id)).has(round.function))
  }

  loops
    .filter_map(id => iterator_of(program, id))
    .first_where(id => program.calls_in([id]).any(function => engine.may_use_values(function)))
}

fn iterator_of(program: Program, id: StatementId) -> ExprId? {
  if program.statement(id).action is :repeat(cycle) { cycle.iterator } else { none }
}

// Returns the functions that these loops may be over, where their iterators are only values.
fn iterator_values(program: Program, loops: [StatementId]) -> List<FunctionId> {
  program.calls_in(loops.filter_map(id => iterator_of(program, id)))
    .filter(id => program.function(id).body is none)
    .flat_map(id => copy program.function(id).callees)
}
