// Works out which of a handler's variables has the operand, and follows it from there.
part of walk

// A variable that has this value once the instruction has been decoded. That's from the start,
// unless a statement before the dispatch switch may set it. Then `decoded_by` is the last that may.
data Pin { variable: VariableId, value: Value, decoded_by: StatementId? = none }

fn find_pin(engine: Engine, body: Body, clause: ClauseCode?) -> Pin? {
  pin = try find_holder(engine, body, clause)
  if clause is not some(code) or engine.promises.operand is some(:parameter) { return pin }
  round = round_of(engine.program, body, code)
  Pin {
    ..pin,
    decoded_by: last_store(engine.program, round, code.round.dispatcher.switch, pin.variable),
  }
}

// Returns the code that runs for each instruction.
fn round_of(program: Program, body: Body, clause: ClauseCode) -> StatementId {
  if clause.round.dispatcher.enclosing_loop is some(id) {
    loop_at(program, id).body
  } else {
    body.block
  }
}

// Looks in `id` for the last statement before the switch that may set a variable. A loop counts as
// one statement, since its next round may set the variable again.
fn last_store(
  program: Program,
  id: StatementId,
  switch: StatementId,
  variable: VariableId,
) -> StatementId? {
  if id == switch { return none }
  action = program.statement(id).action
  if action is :assign(targets, _) {
    sets_it = targets.any(target => program.expr(target).form is :variable(set) and set == variable)
    return if sets_it and id < switch { id } else { none }
  }

  last = try action.parts().filter_map(part => last_store(program, part, switch, variable)).max()
  if action is :repeat(_) { id } else { last }
}

fn find_holder(engine: Engine, body: Body, clause: ClauseCode?) -> Pin? {
  program = engine.program
  in_scope = clause?.round.dispatcher.variables else body.parameters
  match try engine.promises.operand {
    :parameter => operand_in(program, try body.parameters.last())
    :variable(name) =>
      operand_in(program, try only_one(in_scope.filter(id => program.variable(id).name == name)))
    :field(_) => {
      holders = in_scope.filter(id => engine.is_instruction(program.variable(id).type_name))
      Pin {
        variable: try find_running(program, body, clause, holders),
        value: :instruction(Running {}),
      }
    }
    :call(_) => none
  }
}

// Of the variables that hold instructions, the one that's being run is the one that the opcode
// comes from. Failing that, it's the one that's passed to a function which runs just one
// instruction.
fn find_running(
  program: Program,
  body: Body,
  clause: ClauseCode?,
  holders: [VariableId],
) -> VariableId? {
  code = clause else return only_one(holders)
  if handlers.opcode_field(program, code) is some((owner, _)) and holders.has(owner) {
    return owner
  }

  var sources = variables_in(program, try rounds.switch_of(program, code.round.dispatcher).tag)
  trace_back(
    program,
    round_of(program, body, code),
    code.round.dispatcher.switch,
    holders,
    edit sources,
  )
  passed =
    holders.filter(id => body.parameters.has(id) and code.round.dispatcher.enclosing_loop is none)
  only_one(holders.filter(id => sources.has(id))) else only_one(passed)
}

// Adds the variables that `sources` are set from before the switch, but goes no further than
// `ends`.
fn trace_back(
  program: Program,
  id: StatementId,
  switch: StatementId,
  ends: [VariableId],
  edit sources: Set<VariableId>,
) {
  if id == switch { return }
  action = program.statement(id).action
  for part in reverse action.parts() { trace_back(program, part, switch, ends, edit sources) }

  if id > switch { return }
  :assign(targets, values) = action else return
  for at, target in targets {
    :variable(set) = program.expr(target).form else continue
    if not sources.has(set) or ends.has(set) { continue }

    // In `op, ins := vm.fetch()`, the results of one call belong together.
    origins = if values.size == targets.size { values[at..=at] } else { values + targets }
    for origin in origins { sources.add_all(variables_in(program, origin)) }
  }
}

fn variables_in(program: Program, id: ExprId) -> Set<VariableId> {
  form = program.expr(id).form
  if form is :variable(variable) { return Set.of([variable]) }
  Set.of(form.parts().flat_map(part => variables_in(program, part).keys()))
}

fn only_one(ids: [VariableId]) -> VariableId? {
  if ids is [id] { id } else { none }
}

fn operand_in(program: Program, variable: VariableId) -> Pin? {
  if program.variable(variable).kind is :integer {
    Pin { variable, value: :number(operand()) }
  } else {
    none
  }
}

// Gives the variable its value, if nothing between `reached` and the switch may set it.
fn Walker.decode(self, reached: StatementId, edit path: Path) {
  if path.is_dispatched or not @is_in_handler() { return }
  if @pin is some(pin) and pin.decoded_by is some(last) and reached >= last {
    path.store(@engine.program, pin.variable, pin.value)
  }
}

// The same field of any other instruction is just a number.
fn Walker.read_instruction_field(self, name: Str, owner: Value, path: Path) -> Value {
  :instruction(running) = owner else return :unknown
  stale = if running.is_open { path.rewrites } else { Rewrites {} }
  match (@engine.role_of(name), running.opcode) {
    (some(:instruction), _) => owner
    (some(:operand), _) if not stale.operand => :number(operand())
    (none, some(own)) if @is_switched_on(name) and not stale.opcode => :number(constant(own))
    else => :unknown
  }
}

fn Walker.is_switched_on(self, field: Str) -> Bool {
  @clause is some(clause)
    and handlers.opcode_field(@engine.program, clause) is some((_, name))
    and may_name(field, name)
}

const whole_instruction = Rewrites { opcode: true, operand: true }

// A handler may patch its own instruction, as an inline cache does.
fn Walker.note_rewrite(self, target: Form, edit path: Path) {
  match target {
    :field(_, name) if @engine.is_opcode(name) => path.rewrites.opcode = true
    :variable(id) if @engine.program.variable(id).kind is :open_record => {
      if path.value_of(id) is :instruction(_) { path.rewrites.add(whole_instruction) }
    }
    else => {}
  }
}

// Only the first call reads this instruction's first operand.
fn fetch_operand(take path: Path) -> List<Outcome> {
  value = if path.may_fetch { Value.number(operand()) } else { :unknown }
  only(Path { ..path, may_fetch: false }, value)
}
