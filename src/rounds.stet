// Picks the switches that are audited, and the code that's followed along with each.
import ./engine { Engine }
import ./syntax { Dispatcher, ExprId, FunctionId, Program, Site, StatementId, Switch, VariableId }

// A switch that dispatches, with the code that runs once for each instruction.
pub data Round {
  function: FunctionId,
  dispatcher: Dispatcher,
  // The statements in it that belong to another interpreter, and the variables that each may set.
  skipped: Map<StatementId, Set<VariableId>>,
  meddler: ExprId? = none,  // An iterator that may use the stack between one round and the next.
}

// `strays` are the comparisons with an opcode in loops that run instructions without a switch.
pub data Interpreters { rounds: List<Round> = [], strays: List<ExprId> = [] }

// Returns none if the function has no switch at all.
pub fn find(engine: Engine, dispatch: FunctionId) -> Interpreters? {
  program = engine.program
  var found = Interpreters {}
  var functions = Set.of([dispatch])
  var pending: List<FunctionId> = [dispatch], callers = List<StatementId>()
  while pending.pop() is some(function) {
    var own = rounds_in(engine, function)
    if own.is_empty() and function == dispatch {
      dispatcher = try by_size(engine, function).first()
      own.push(Round { function, dispatcher, skipped: Map() })
    }

    rest = outside_of(program, function, own)
    loops = other_loops(engine, rest, own)
    callers.extend(loops)

    // A function with no switch may be the body of its caller's loop.
    unaudited = if own.is_empty() and engine.may_change_stack(function) { rest } else { loops }
    tests = program.exprs_of(unaudited).filter(id => opcode_in(engine, id) is not none)
    found.strays.append(tests)
    found.rounds.append(own)

    // The switch may be in a closure, or in a function that a loop of its own calls.
    closures = program.calls_of(rest).filter(id => program.function(id).is_literal())
    for callee in closures + program.calls_of(loops) + iterator_values(program, loops) {
      is_read = program.function(callee).body is not none and not engine.is_declared(callee)
      if is_read and not functions.has(callee) {
        functions.add(callee)
        pending.push(callee)
      }
    }
  }

  callers.retain(id => iterator_of(program, id) is not none)
  for edit round in found.rounds { round.meddler = find_meddler(engine, round, callers) }
  found
}

fn iterator_of(program: Program, id: StatementId) -> ExprId? {
  if program.statement(id).action is :repeat(cycle) { cycle.iterator } else { none }
}

// Returns the functions that these loops may be over, where their iterators are only values.
fn iterator_values(program: Program, loops: [StatementId]) -> List<FunctionId> {
  program.calls_in(loops.filter_map(id => iterator_of(program, id)))
    .filter(id => program.function(id).body is none)
    .flat_map(id => copy program.function(id).callees)
}

// A round with no loop of its own may be called from one of the `others`.
fn find_meddler(engine: Engine, round: Round, others: [StatementId]) -> ExprId? {
  program = engine.program
  loops: List<StatementId> = if round.dispatcher.enclosing_loop is some(own) {
    [own]
  } else {
    others.filter(id => program.calls_of(program.statements_in(id)).has(round.function))
  }

  loops
    .filter_map(id => iterator_of(program, id))
    .first_where(id => program.calls_in([id]).any(function => engine.may_use_values(function)))
}

// Returns the side of a comparison that names one of the table's instructions.
pub fn opcode_in(engine: Engine, test: ExprId) -> ExprId? {
  :compare(_, left, right) = engine.program.expr(test).form else return none
  [right, left].first_where(
    side => engine.program.expr(side).constant is some(name) and engine.is_listed(name)
  )
}

pub fn switch_of(program: Program, dispatcher: Dispatcher) -> read Switch {
  :switch(switch) =
    program.statement(dispatcher.switch).action else panic("a dispatcher is a switch")
  switch
}

fn count_cases(engine: Engine, dispatcher: Dispatcher) -> Int {
  tests = engine.program.statement(dispatcher.switch).action.exprs()
  tests.count(test => opcode_in(engine, test) is not none)
}

// Puts first the switches that name the most instructions. A switch comes after those inside it, so
// the last of several is the outermost.
fn by_size(engine: Engine, function: FunctionId) -> List<Dispatcher> {
  engine.program.body_of(function).dispatchers
    .reversed()
    .sorted_by(each => -count_cases(engine, each))
}

fn rounds_in(engine: Engine, function: FunctionId) -> List<Round> {
  program = engine.program
  candidates = by_size(engine, function).filter(each => count_cases(engine, each) > 0)
  var largest = Map<StatementId, Dispatcher>()
  for dispatcher in reverse candidates {
    if dispatcher.enclosing_loop is some(id) { largest[id] = dispatcher }
  }

  largest.retain((id, dispatcher) => fetches_anew(program, id, dispatcher))
  fetching = Set.of(largest.keys())
  loops = Set.of(
    largest.keys().filter(
      id => runs_instructions(engine, round_around(engine, function, largest[id], fetching))
    )
  )

  var rounds = List<Round>(), audited = Set<StatementId>()
  for dispatcher in candidates {
    if audited.has(dispatcher.switch) { continue }
    round = round_around(engine, function, dispatcher, loops)
    if runs_instructions(engine, round) {
      audited.extend(round.statements(program))
      rounds.push(round)
    }
  }

  rounds
}

// A verifier may look at the stack's size, but only an interpreter changes it.
fn runs_instructions(engine: Engine, round: Round) -> Bool {
  program = engine.program
  engine.may_affect_stack(program.statements_in(round.dispatcher.switch), :mention)
    or engine.may_affect_stack(round.statements(program), :change)
}

// Says whether a loop gets a new opcode for each round of its switch.
fn fetches_anew(program: Program, cycle: StatementId, dispatcher: Dispatcher) -> Bool {
  tag = switch_of(program, dispatcher).tag else panic("a dispatcher has a tag")
  targets = program.targets_of(program.statements_in(cycle)).map(id => program.expr(id).form)
  program.parts_of([tag]).any(id => match program.expr(id).form {
    :index(_, _) | :call(_, _) => true
    :member(_, member) => targets.any(target => target is :member(_, stored) and stored == member)
    form => form is :variable(_) and targets.has(form)
  })
}

// Returns the switch's loop, or else its whole function.
pub fn Round.outline(self, program: Program) -> StatementId {
  @dispatcher.enclosing_loop else program.body_of(@function).block
}

fn Round.statements(self, program: Program) -> List<StatementId> {
  skipped = Set.of(@skipped.keys().flat_map(id => program.statements_in(id)))
  program.statements_in(@outline(program)).filter(id => not skipped.has(id))
}

// Leaves out the `loops` of other interpreters. If the switch has no loop, the code beside theirs
// is nobody's too, unless it mentions a variable that the switch tests or sets, or uses the stack
// in a loop that a `goto` makes around the switch.
fn round_around(
  engine: Engine,
  function: FunctionId,
  dispatcher: Dispatcher,
  loops: Set<StatementId>,
) -> Round {
  program = engine.program
  var round = Round { function, dispatcher, skipped: Map() }
  outline = round.outline(program)
  around = Set.of(program.enclosing(dispatcher.switch, outline))
  var skipped = List<StatementId>()
  var seen = Set<StatementId>()
  var pending: List<StatementId> = [outline]
  while pending.pop() is some(id) {
    if id == dispatcher.switch or seen.has(id) { continue }
    seen.add(id)
    if loops.has(id) and not around.has(id) {
      skipped.push(id)
    } else {
      pending.append(program.statement(id).action.parts())
    }
  }

  if dispatcher.enclosing_loop is none {
    shared = Set.of(skipped.flat_map(id => program.enclosing(id, outline)))
    tests = program.parts_of(program.statement(dispatcher.switch).action.exprs())
    own = program.set_in(dispatcher.switch).union(program.variables_of(tests))
    beside = shared.intersection(around).keys().flat_map(id => program.statement(id).action.parts())
    cycles = if skipped.is_empty() {
      []
    } else {
      goto_loops(program, program.statements_in(outline), skipped)
    }

    spans = cycles.filter(span => starts_in(program, dispatcher.switch, span))
    skipped = beside.filter(
      id => not around.has(id)
        and program.statement(id).action is not :finish(_)
        and (shared.has(id) or not program.variables_of(program.exprs_in(id)).has_any(own))
    )

    skipped.retain(
      id => not spans.any(span => starts_in(program, id, span))
        or not engine.may_affect_stack(program.statements_in(id), :mention)
    )
  }

  for id in skipped { round.skipped[id] = program.set_in(id) }
  round
}

fn outside_of(program: Program, function: FunctionId, rounds: [Round]) -> List<StatementId> {
  body = program.body_of(function)
  audited = Set.of(rounds.flat_map(round => round.statements(program)))
  program.statements_in(body.block).filter(id => not audited.has(id))
}

// Returns the statements of each loop among these that may change the stack, and has no audited
// switch inside it.
fn other_loops(engine: Engine, statements: [StatementId], rounds: [Round]) -> List<StatementId> {
  program = engine.program
  var found = Set<StatementId>()
  for id in statements {
    if program.statement(id).action is not :repeat(_) or found.has(id) { continue }
    inside = program.statements_in(id)
    if rounds.any(round => inside.has(round.dispatcher.switch)) { continue }
    if engine.may_affect_stack(inside, :change) { found.extend(inside) }
  }

  for span in goto_loops(program, statements, rounds.map(round => round.dispatcher.switch)) {
    inside = statements.filter(id => starts_in(program, id, span))
    if engine.may_affect_stack(inside, :change) { found.extend(inside) }
  }

  found.keys()
}

// Returns the outermost stretches that a `goto` among these statements may repeat, of those that
// have none of the `excluded` inside them.
fn goto_loops(program: Program, statements: [StatementId], excluded: [StatementId]) -> List<Site> {
  var spans = List<Site>()
  for id in statements.sorted() {
    statement = program.statement(id)
    :go_to(_, label) = statement.action else continue
    if label.start > statement.site.start { continue }
    span = Site { ..label, end: statement.site.end }

    // It may lead to an earlier `goto`, which goes further back.
    further = spans.filter(earlier => earlier.end > label.start).min_by(earlier => earlier.start)
    if further?.start is some(start) and start < span.start { spans.push(Site { ..span, start }) }
    spans.push(span)
  }

  var outermost = List<Site>()
  for span in spans.sorted_by(each => each.start - each.end) {
    if excluded.any(id => starts_in(program, id, span)) { continue }
    if not outermost.any(outer => outer.contains(span)) { outermost.push(span) }
  }

  outermost
}

fn starts_in(program: Program, id: StatementId, span: Site) -> Bool {
  span.start <= program.statement(id).site.start < span.end
}
