// Finds the stores that give an instruction its operand, by going back from the dispatch switch to
// the start of its round.
import ./engine { Engine }
import ./rounds { Round }
import ./routes
import ./syntax { Clause, ExprId, Loop, Program, StatementId, Target, VariableId }

// A variable that holds the operand or the whole instruction, and where it gets that.
pub data Decoding {
  variable: VariableId,
  pointees: List<VariableId> = [],  // The variables that it may point to.
  is_inherited: Bool = true,        // Whether it may have that from the start of the round.
  // Each store outside the cases, and whether that's part of the decoding. It isn't if its value
  // can't get to the switch, or if it may come after the opcode was read.
  stores: Map<StatementId, Bool> = Map(),
  last: StatementId? = none,  // The decoding is complete once this has finished.
}

// What's so on the ways from one point to the switch. A holder is a variable that may have the
// operand or the instruction. A store's end is the outermost loop that it's in, or else the store
// itself.
data Way {
  // The variables whose values get there, each with the end of any store to a holder in between.
  wanted: Set<(VariableId, StatementId?)>,
  flags: Set<(VariableId, Bool)> = Set(),  // What these have to be, for any of it to happen.
  decoders: Set<(VariableId, StatementId)> = Set(),  // The stores whose values get there.
  // The ends of those after the opcode is read.
  late_stores: Set<(VariableId, StatementId)> = Set(),
}

type Finder {
  engine: read Engine,
  round: read Round,
  holders: List<VariableId>,
  pointers: List<(VariableId, VariableId)>,  // A holder, and a variable that it's set to point to.
  goal: Way,
  // The stores to each holder, and their ends.
  stores: Map<(VariableId, StatementId), StatementId> = Map(),
  after_breaks: Map<Target, Way> = Map(),
  heads: Map<Target, Way> = Map(),
  // The ways from each one's end and start, when last seen.
  loops: Map<Target, (Way?, Way?)> = Map(),
}

// The operand is whatever this variable holds at the switch.
pub fn of_variable(engine: Engine, round: Round, variable: VariableId) -> Decoding? {
  find(engine, round, [variable], [variable])
}

// Of the variables that hold instructions, returns the one that the opcode comes from.
pub fn of_instruction(engine: Engine, round: Round, holders: [VariableId]) -> Decoding? {
  tag = try rounds.switch_of(engine.program, round.dispatcher).tag
  find(engine, round, holders, sources_of(engine, tag))
}

fn find(engine: Engine, round: Round, holders: [VariableId], wanted: [VariableId]) -> Decoding? {
  program = engine.program
  pointers = find_pointers(program, engine.body(round.function).block)
  goal = Way { wanted: Set.of(wanted.map(id => (id, none))) }
  var finder = Finder { engine, round, holders, pointers, goal }
  outline = round.outline(program)
  code = if program.statement(outline).action is :repeat(cycle) { cycle.body } else { outline }
  way = try finder.go_back(code, none, none)

  [variable] = holders.filter(
    id => way.wanted.has((id, none)) or way.decoders.any(((holder, _)) => holder == id)
  ) else return none

  var found = Decoding {
    variable,
    pointees: pointers.filter(((from, _)) => from == variable).map(((_, to)) => to),
    is_inherited: way.wanted.has((variable, none)),
  }

  var ends = List<StatementId>(), changes = List<StatementId>()
  for (holder, id), end in finder.stores {
    if holder != variable { continue }
    is_decoder = way.decoders.has((holder, id))
    is_in_time = not way.late_stores.has((holder, end))
    found.stores[id] = is_decoder and is_in_time
    if not is_decoder { continue }
    if round.skipped.has(end) { found.stores[end] = is_in_time }
    ends.push(end)
    if is_change(program, id, variable) { changes.push(id) }
  }

  // A change such as `arg++` may be meant for a shortcut in the same branch.
  if changes.max() is some(id) {
    ends.extend(
      program.way_out(id, outline).filter(
        outer => outer < round.dispatcher.switch
          and program.statement(outer).action is not :block(_)
      )
    )
  }

  found.last = ends.max()
  found
}

fn is_change(program: Program, store: StatementId, variable: VariableId) -> Bool {
  program.statement(store).action is :assign(_, values)
    and program.variables_of(program.parts_of(values)).has(variable)
}

fn find_pointers(program: Program, code: StatementId) -> List<(VariableId, VariableId)> {
  var found = List<(VariableId, VariableId)>()
  for id in program.statements_in(code) {
    :assign(targets, values) = program.statement(id).action else continue
    for at, value in values.first_items(targets.size) {
      if program.expr(targets[at]).form is :variable(pointer)
          and program.expr(value).form is :address(inner)
          and program.expr(inner).form is :variable(pointee) {
        found.push((pointer, pointee))
      }
    }
  }

  found
}

// `ins.next.Op` and `code[ins.Arg].Op` are made from another instruction than `ins`.
fn sources_of(engine: Engine, id: ExprId) -> List<VariableId> {
  program = engine.program
  match program.expr(id).form {
    :variable(variable) => [variable]
    :field(owner, name) if engine.is_instruction(name.cut('.').0) and is_part(program, owner) => []
    form => form.parts().flat_map(part => sources_of(engine, part))
  }
}

fn is_part(program: Program, id: ExprId) -> Bool {
  form = program.expr(id).form
  form is :index(_, _) or (form is :field(_, name) and not name.ends_with(".*"))
}

// Returns the ways from a statement's start, if there are any, given those from its end. `end` is
// the outermost loop around it, or another interpreter's code, which counts as one statement too.
fn Finder.go_back(edit self, id: StatementId, take after: Way?, end: StatementId?) -> Way? {
  if id == @round.dispatcher.switch { return @goal }

  engine = @engine
  action = engine.program.statement(id).action
  is_one = action is :repeat(_) or @round.skipped.has(id)
  inner_end = if end is none and is_one { some(id) } else { end }
  match action {
    :evaluate(expr) => if routes.never_returns(engine, expr) { none } else { after }
    :postpone(_, _) => after
    :assign(targets, values) => {
      set = @holders_set_by(targets)
      for holder in set { @stores[(holder, id)] = end else id }
      @before_store(id, end else id, targets, values, set, try after)
    }
    :block(steps) => {
      for step in reverse steps { after = @go_back(step, after, inner_end) }
      after
    }
    :branch(condition, then, otherwise) =>
      @before_choice([Clause { tests: [condition], body: then }], otherwise, after, inner_end)
    :switch(switch) => {
      // allow(repeated-copy): a `break` and a clause's end each need a way of their own
      if after is some(way) { @after_breaks[switch.target] = way }
      @before_choice(switch.clauses, switch.otherwise, after, inner_end)
    }
    :repeat(cycle) => @before_loop(cycle, after, inner_end)
    :leave(target) => copy try @after_breaks.get(target)
    :next_round(target) => copy try @heads.get(target)
    :go_to(_, _) | :finish(_) => none
  }
}

fn Finder.before_choice(
  edit self,
  clauses: [Clause],
  otherwise: StatementId,
  after: Way?,
  end: StatementId?,
) -> Way? {
  engine = @engine
  var rest = @go_back(otherwise, after, end)
  for clause in reverse clauses {
    var chosen = @go_back(clause.body, after, end)
    if clause.tests is [test] {
      chosen = given(engine.program, test, true, chosen)
      rest = given(engine.program, test, false, rest)
    }

    rest = join(chosen, rest)
  }

  rest
}

// One way stands for both the loop's head and the end of its body. The stores that were found
// aren't taken around it, so that an inner loop only has to be gone over again if more is wanted of
// it.
fn Finder.before_loop(edit self, cycle: Loop, after: Way?, end: StatementId?) -> Way? {
  exit = after.map(way => way.without_stores())
  var head: Way? = none
  if @loops.get(cycle.target) is some((known_exit, known_head)) {
    if known_exit == exit { return join(after, known_head) }
    head = known_head
  }

  if exit is some(way) { @after_breaks[cycle.target] = way }
  head = join(exit, head)
  loop {
    onward = head.map(way => way.without_stores())
    if onward is some(way) { @heads[cycle.target] = way }
    for part in [cycle.body, cycle.post] { head = join(head, @go_back(part, onward, end)) }
    if head.map(way => way.without_stores()) == onward { break }
  }

  @loops[cycle.target] = (exit, head)
  join(after, head)
}

fn Way.without_stores(self) -> Way { Way { wanted: @wanted, flags: @flags } }

fn join(take first: Way?, take second: Way?) -> Way? {
  (some(a), some(b)) = (first, second) else return first else second
  Way {
    wanted: a.wanted.union(b.wanted),
    flags: a.flags.intersection(b.flags),
    decoders: a.decoders.union(b.decoders),
    late_stores: a.late_stores.union(b.late_stores),
  }
}

// Adds what a condition's outcome says of the flags, since a shortcut may use one to skip the
// switch.
fn given(program: Program, condition: ExprId, truth: Bool, take onward: Way?) -> Way? {
  var way = try onward
  match (program.expr(condition).form, truth) {
    (:flag(known), _) if known != truth => none
    (:negation(inner), _) => given(program, inner, not truth, way)
    (:both(left, right), true) | (:either(left, right), false) =>
      given(program, left, truth, given(program, right, truth, way))
    (:variable(flag), _) if program.variable(flag).kind is :flag => {
      way.flags.add((flag, truth))
      if way.flags.has((flag, not truth)) { none } else { way }
    }
    else => way
  }
}

fn Finder.holders_set_by(self, targets: [ExprId]) -> List<VariableId> {
  set = @engine.program.variables_of(targets)
  @holders.filter(id => set.has(id) or @pointers.any(((from, to)) => from == id and set.has(to)))
}

fn Finder.before_store(
  self,
  id: StatementId,
  end: StatementId,
  targets: [ExprId],
  values: [ExprId],
  set_holders: [VariableId],
  after: Way,
) -> Way? {
  program = @engine.program
  set = program.variables_of(targets)
  var way = copy after
  way.wanted.retain(((variable, _)) => not set.has(variable) and not set_holders.has(variable))
  way.flags.retain(((flag, _)) => not set.has(flag))
  for (variable, passed) in after.wanted {
    if @holders.has(variable) {
      if set_holders.has(variable) { way.decoders.add((variable, id)) }
      continue
    }

    // In `op, ins := vm.fetch()`, the results of one call belong together, unless it's given `ins`.
    is_result = set.has(variable) and values.size != targets.size
    if is_result and not set_holders.is_empty() {
      for holder in set_holders {
        way.decoders.add((holder, id))
        if passed is some(later) { way.late_stores.add((holder, later)) }
        if is_change(program, id, holder) { way.late_stores.add((holder, end)) }
      }

      continue
    }

    sources: List<VariableId> = if set.has(variable) {
      values_of(program, variable, targets, values).flat_map(value => sources_of(@engine, value))
    } else {
      [variable]
    }

    for source in sources {
      @want(source, passed, edit way)
      if not set_holders.is_empty() { @want(source, end, edit way) }
    }
  }

  for (flag, truth) in after.flags {
    for value in values_of(program, flag, targets, values) {
      way = try given(program, value, truth, way)
    }
  }

  way
}

// Returns what a store gives to a variable, which may be one result of a call.
fn values_of(
  program: Program,
  variable: VariableId,
  targets: [ExprId],
  values: [ExprId],
) -> List<ExprId> {
  at = targets.find_last_where(id => program.expr(id).form == :variable(variable)) else return []
  if values.size == targets.size { [values[at]] } else { copy values }
}

fn Finder.want(self, source: VariableId, passed: StatementId?, edit way: Way) {
  if @holders.has(source) and passed is some(later) {
    way.late_stores.add((source, later))
  } else {
    way.wanted.add((source, passed))
  }
}
