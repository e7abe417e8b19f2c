// Finds the stores that give an instruction its operand, by going back from the dispatch switch to
// the start of its round.
import ./engine { Engine }
import ./rounds { Round }
import ./routes
import ./syntax { Clause, ExprId, Loop, Program, StatementId, Target, VariableId }

// A variable that holds the operand or the whole instruction, and where it gets that.
pub data Decoding {
  variable: VariableId,
  pointees: List<VariableId> = [],  // The variables that it may point to.
  is_inherited: Bool = true,        // Whether it may have that from the start of the round.
  // Each store outside the cases, and whether that's part of the decoding. It isn't if its value
  // can't get to the switch, or if it may come after the opcode was read.
  stores: Map<StatementId, Bool> = Map(),
  last: StatementId? = none,  // The decoding is complete once this has finished.
}

// What the switch asks of one point before it, by all the ways from there. A candidate is a
// variable that may have the operand or the instruction. A store's end is the outermost loop that
// it's in, or else the store itself.
data Demand {
  // The variables whose values get there, each with the end of any store to a candidate in between.
  wanted: Set<(VariableId, StatementId?)>,
  flags: Set<(VariableId, Bool)> = Set(),  // What these have to be, for any of it to happen.
  decoders: Set<(VariableId, StatementId)> = Set(),  // The stores whose values get there.
  // The ends of those after the opcode is read.
  late_stores: Set<(VariableId, StatementId)> = Set(),
}

type DecodingFinder {
  engine: read Engine,
  round: read Round,
  candidates: List<VariableId>,
  // A candidate, and a variable that it's set to point to.
  pointers: List<(VariableId, VariableId)>,
  goal: Demand,
  // The stores to each candidate, and their ends.
  stores: Map<(VariableId, StatementId), StatementId> = Map(),
  after_breaks: Map<Target, Demand> = Map(),
  heads: Map<Target, Demand> = Map(),
  // The demands at each one's end and start, when last seen.
  loops: Map<Target, (Demand?, Demand?)> = Map(),
}

// The operand is whatever this variable holds at the switch.
pub fn of_variable(engine: Engine, round: Round, variable: VariableId) -> Decoding? {
  find(engine, round, [variable], [variable])
}

// Of the variables that hold instructions, returns the one that the opcode comes from.
pub fn of_instruction(engine: Engine, round: Round, candidates: [VariableId]) -> Decoding? {
  tag = try rounds.switch_of(engine.program, round.dispatcher).tag
  find(engine, round, candidates, sources_of(engine, tag))
}

fn find(engine: Engine, round: Round, candidates: [VariableId], wanted: [VariableId]) -> Decoding? {
  program = engine.program
  pointers = find_pointers(program, program.body_of(round.function).block)
  goal = Demand { wanted: Set.of(wanted.map(id => (id, none))) }
  var finder = DecodingFinder { engine, round, candidates, pointers, goal }
  outline = round.outline(program)
  code = if program.statement(outline).action is :repeat(cycle) { cycle.body } else { outline }
  demand = try finder.go_back(code, none, none)

  [variable] = candidates.filter(
    id => demand.wanted.has((id, none)) or demand.decoders.any(((candidate, _)) => candidate == id)
  ) else return none

  var found = Decoding {
    variable,
    pointees: pointers.filter(((from, _)) => from == variable).map(((_, to)) => to),
    is_inherited: demand.wanted.has((variable, none)),
  }

  var ends = List<StatementId>(), changes = List<StatementId>()
  for (candidate, id), end in finder.stores {
    if candidate != variable { continue }
    is_decoder = demand.decoders.has((candidate, id))
    is_in_time = not demand.late_stores.has((candidate, end))
    found.stores[id] = is_decoder and is_in_time
    if not is_decoder { continue }
    if round.skipped.has(end) { found.stores[end] = is_in_time }
    ends.push(end)
    if is_change(program, id, variable) { changes.push(id) }
  }

  // A change such as `arg++` may be meant for a shortcut in the same branch.
  if changes.max() is some(id) {
    ends.extend(
      program.enclosing(id, outline).filter(
        outer => outer < round.dispatcher.switch
          and program.statement(outer).action is not :block(_)
      )
    )
  }

  found.last = ends.max()
  found
}

fn is_change(program: Program, store: StatementId, variable: VariableId) -> Bool {
  program.statement(store).action is :assign(_, values)
    and program.variables_of(program.parts_of(values)).has(variable)
}

fn find_pointers(program: Program, code: StatementId) -> List<(VariableId, VariableId)> {
  var found = List<(VariableId, VariableId)>()
  for id in program.statements_in(code) {
    :assign(targets, values) = program.statement(id).action else continue
    for at, value in values.first_items(targets.size) {
      if program.expr(targets[at]).form is :variable(pointer)
          and program.expr(value).form is :address(inner)
          and program.expr(inner).form is :variable(pointee) {
        found.push((pointer, pointee))
      }
    }
  }

  found
}

// `ins.next.Op` and `code[ins.Arg].Op` are made from another instruction than `ins`.
fn sources_of(engine: Engine, id: ExprId) -> List<VariableId> {
  program = engine.program
  match program.expr(id).form {
    :variable(variable) => [variable]
    :member(owner, member)
      if member.struct_name() is some(name)
        and engine.is_instruction(name)
        and is_part(program, owner) => []
    form => form.parts().flat_map(part => sources_of(engine, part))
  }
}

fn is_part(program: Program, id: ExprId) -> Bool {
  form = program.expr(id).form
  form is :index(_, _) or (form is :member(_, member) and not member.is_dereference())
}

// Returns the demand at a statement's start, if that leads to the switch, given the one at its end.
// `end` is the outermost loop around it, or another interpreter's code, which counts as one
// statement too.
fn DecodingFinder.go_back(
  edit self,
  id: StatementId,
  take after: Demand?,
  end: StatementId?,
) -> Demand? {
  if id == @round.dispatcher.switch { return @goal }

  engine = @engine
  action = engine.program.statement(id).action
  is_one = action is :repeat(_) or @round.skipped.has(id)
  inner_end = if end is none and is_one { some(id) } else { end }
  match action {
    :evaluate(expr) => if routes.never_returns(engine, expr) { none } else { after }
    :postpone(_, _) => after
    :assign(targets, values) => {
      set = @candidates_set_by(targets)
      for candidate in set { @stores[(candidate, id)] = end else id }
      @before_store(id, end else id, targets, values, set, try after)
    }
    :block(steps) => {
      for step in reverse steps { after = @go_back(step, after, inner_end) }
      after
    }
    :branch(condition, then, otherwise) =>
      @before_choice([Clause { tests: [condition], body: then }], otherwise, after, inner_end)
    :switch(switch) => {
      // allow(repeated-copy): a `break` and a clause's end each need a demand of their own
      if after is some(demand) { @after_breaks[switch.target] = demand }
      @before_choice(switch.clauses, switch.otherwise, after, inner_end)
    }
    :repeat(cycle) => @before_loop(cycle, after, inner_end)
    :leave(target) => copy try @after_breaks.get(target)
    :next_round(target) => copy try @heads.get(target)
    :go_to(_, _) | :finish(_) => none
  }
}

fn DecodingFinder.before_choice(
  edit self,
  clauses: [Clause],
  otherwise: StatementId,
  after: Demand?,
  end: StatementId?,
) -> Demand? {
  engine = @engine
  var rest = @go_back(otherwise, after, end)
  for clause in reverse clauses {
    var chosen = @go_back(clause.body, after, end)
    if clause.tests is [test] {
      chosen = given(engine, test, true, chosen)
      rest = given(engine, test, false, rest)
    }

    rest = join(chosen, rest)
  }

  rest
}

// One demand stands for both the loop's head and the end of its body. The stores that were found
// aren't taken around it, so that an inner loop only has to be gone over again if more is wanted of
// it.
fn DecodingFinder.before_loop(
  edit self,
  cycle: Loop,
  after: Demand?,
  end: StatementId?,
) -> Demand? {
  exit = after.map(demand => demand.without_stores())
  var head: Demand? = none
  if @loops.get(cycle.target) is some((known_exit, known_head)) {
    if known_exit == exit { return join(after, known_head) }
    head = known_head
  }

  if exit is some(demand) { @after_breaks[cycle.target] = demand }
  head = join(exit, head)
  loop {
    onward = head.map(demand => demand.without_stores())
    if onward is some(demand) { @heads[cycle.target] = demand }
    for part in [cycle.body, cycle.post] { head = join(head, @go_back(part, onward, end)) }
    if head.map(demand => demand.without_stores()) == onward { break }
  }

  @loops[cycle.target] = (exit, head)
  join(after, head)
}

fn Demand.without_stores(self) -> Demand { Demand { wanted: @wanted, flags: @flags } }

fn join(take first: Demand?, take second: Demand?) -> Demand? {
  (some(a), some(b)) = (first, second) else return first else second
  Demand {
    wanted: a.wanted.union(b.wanted),
    flags: a.flags.intersection(b.flags),
    decoders: a.decoders.union(b.decoders),
    late_stores: a.late_stores.union(b.late_stores),
  }
}

// Adds what a condition's outcome says of the flags, since a shortcut may use one to skip the
// switch.
fn given(engine: Engine, condition: ExprId, truth: Bool, take onward: Demand?) -> Demand? {
  var demand = try onward
  match (engine.program.expr(condition).form, truth) {
    (:flag(known), _) if known != truth => none
    (:negation(inner), _) => given(engine, inner, not truth, demand)
    (:both(left, right), true) | (:either(left, right), false) =>
      given(engine, left, truth, given(engine, right, truth, demand))
    (:variable(flag), _) if engine.kinds.of(flag) is :flag => {
      demand.flags.add((flag, truth))
      if demand.flags.has((flag, not truth)) { none } else { demand }
    }
    else => demand
  }
}

fn DecodingFinder.candidates_set_by(self, targets: [ExprId]) -> List<VariableId> {
  set = @engine.program.variables_of(targets)
  @candidates.filter(id => set.has(id) or @pointers.any(((from, to)) => from == id and set.has(to)))
}

fn DecodingFinder.before_store(
  self,
  id: StatementId,
  end: StatementId,
  targets: [ExprId],
  values: [ExprId],
  set_candidates: [VariableId],
  after: Demand,
) -> Demand? {
  program = @engine.program
  set = program.variables_of(targets)
  var demand = copy after
  demand.wanted.retain(
    ((variable, _)) => not set.has(variable) and not set_candidates.has(variable)
  )
  demand.flags.retain(((flag, _)) => not set.has(flag))
  for (variable, passed) in after.wanted {
    if @candidates.has(variable) {
      if set_candidates.has(variable) { demand.decoders.add((variable, id)) }
      continue
    }

    // In `op, ins := vm.fetch()`, the results of one call belong together, unless it's given `ins`.
    is_result = set.has(variable) and values.size != targets.size
    if is_result and not set_candidates.is_empty() {
      for candidate in set_candidates {
        demand.decoders.add((candidate, id))
        if passed is some(later) { demand.late_stores.add((candidate, later)) }
        if is_change(program, id, candidate) { demand.late_stores.add((candidate, end)) }
      }

      continue
    }

    sources: List<VariableId> = if set.has(variable) {
      values_of(program, variable, targets, values).flat_map(value => sources_of(@engine, value))
    } else {
      [variable]
    }

    for source in sources {
      @want(source, passed, edit demand)
      if not set_candidates.is_empty() { @want(source, end, edit demand) }
    }
  }

  for (flag, truth) in after.flags {
    for value in values_of(program, flag, targets, values) {
      demand = try given(@engine, value, truth, demand)
    }
  }

  demand
}

// Returns what a store gives to a variable, which may be one result of a call.
fn values_of(
  program: Program,
  variable: VariableId,
  targets: [ExprId],
  values: [ExprId],
) -> List<ExprId> {
  at = targets.find_last_where(id => program.expr(id).form == :variable(variable)) else return []
  if values.size == targets.size { [values[at]] } else { copy values }
}

fn DecodingFinder.want(self, source: VariableId, passed: StatementId?, edit demand: Demand) {
  if @candidates.has(source) and passed is some(later) {
    demand.late_stores.add((source, later))
  } else {
    demand.wanted.add((source, passed))
  }
}
