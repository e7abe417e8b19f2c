// Works out which of a handler's variables has the operand, and follows it from there.
part of walk

// A variable that has this value once the instruction has been decoded.
data Pin { value: Value, decoding: Decoding }

fn find_pin(engine: Engine, body: Body, clause: ClauseCode?) -> Pin? {
  program = engine.program
  in_scope = clause?.round.dispatcher.variables else body.parameters
  match try engine.promises.operand {
    :parameter => operand_in(engine, Decoding { variable: try body.parameters.last() })
    :variable(name) => {
      [variable] = in_scope.filter(id => program.variable(id).name == name) else return none
      code = clause else return operand_in(engine, Decoding { variable })
      operand_in(engine, try decoding.of_variable(engine, code.round, variable))
    }
    :field(_) => {
      candidates = in_scope.filter(id => engine.is_instruction(program.variable(id).type_name))
      Pin {
        value: :instruction(Running {}),
        decoding: try find_running(engine, body, clause, candidates),
      }
    }
    :call(_) => none
  }
}

// Of the variables that hold instructions, the one that's being run is the one that the opcode
// comes from. Failing that, it's the one that's passed to a function which runs just one
// instruction.
fn find_running(
  engine: Engine,
  body: Body,
  clause: ClauseCode?,
  candidates: [VariableId],
) -> Decoding? {
  if clause?.round is some(round) {
    found = decoding.of_instruction(engine, round, candidates)
    if found is not none or round.dispatcher.enclosing_loop is not none { return found }
  }

  [variable] = candidates.filter(id => body.parameters.has(id)) else return none
  Decoding { variable }
}

fn operand_in(engine: Engine, take found: Decoding) -> Pin? {
  if engine.kinds.of(found.variable) is :integer {
    Pin { value: :number(operand()), decoding: found }
  } else {
    none
  }
}

// Gives the variable its value, if the decoding is complete and nothing else has set it since.
fn Walker.decode(self, finished: StatementId, edit path: Path) {
  if path.progress.is_dispatched() or not @is_in_handler() { return }
  pin = @pin else return
  if pin.decoding.stores.get(finished) is some(decodes) { path.progress.set_decoding(decodes) }
  if path.progress.is_decoding and pin.decoding.last is some(last) and finished >= last {
    path.store(@engine, pin.decoding.variable, pin.value)
    path.progress.set_decoding(false)
  }
}

// The same field of any other instruction is just a number.
fn Walker.read_instruction_field(self, member: Member, owner: Value, path: Path) -> Value {
  :instruction(running) = owner else return :unknown
  stale = if running.is_open { path.rewrites } else { Rewrites {} }
  match (@engine.role_of(member), running.opcode) {
    (some(:instruction), _) => owner
    (some(:operand), _) if not stale.operand => :number(operand())
    (none, some(own)) if @is_switched_on(member) and not stale.opcode => :number(constant(own))
    else => :unknown
  }
}

fn Walker.is_switched_on(self, member: Member) -> Bool {
  @clause is some(clause)
    and handlers.opcode_field(@engine.program, clause) is some((_, tested))
    and member.may_be(tested)
}

const whole_instruction = Rewrites { opcode: true, operand: true }

// A handler may patch its own instruction, as an inline cache does.
fn Walker.note_rewrite(self, target: Form, edit path: Path) {
  match target {
    :member(_, member) if @engine.is_opcode_field(member) => path.rewrites.opcode = true
    :variable(id) if @engine.kinds.of(id) is :open_record => {
      if path.value_of(id) is :instruction(_) { path.rewrites.add(whole_instruction) }
      if @pin is some(pin) and pin.decoding.pointees.has(id) {
        path.variables.retain(
          ((_, value)) => value is not :instruction(Running { is_open: true, .. })
        )
      }
    }
    else => {}
  }
}

// Only the first call reads this instruction's first operand.
fn fetch_operand(take path: Path) -> List<Outcome> {
  value = if path.may_fetch { Value.number(operand()) } else { :unknown }
  only(Path { ..path, may_fetch: false }, value)
}
