// Works out which of a handler's variables has the operand, and follows it from there.
part of walk

// A variable that has this value at first. Unless the operand is a parameter, it has it again
// whenever it's set before the dispatch switch, which is where an instruction is decoded.
data Pin { variable: VariableId, value: Value }

fn find_pin(engine: Engine, body: Body, clause: ClauseCode?) -> Pin? {
  program = engine.program
  in_scope = clause?.dispatcher.variables else body.parameters
  match try engine.promises.operand {
    :parameter => operand_in(program, try body.parameters.last())
    :variable(name) =>
      operand_in(program, try only_one(in_scope.filter(id => program.variable(id).name == name)))
    :field(_) => {
      holders = in_scope.filter(id => engine.is_instruction(program.variable(id).type_name))
      switched_on =
        holders.filter(id => clause is some(code) and opcode_field(program, code)?.0 == id)
      Pin {
        variable: try (only_one(switched_on) else only_one(holders)),
        value: :instruction(none),
      }
    }
    :call(_) => none
  }
}

fn only_one(ids: [VariableId]) -> VariableId? {
  if ids is [id] { id } else { none }
}

fn operand_in(program: Program, variable: VariableId) -> Pin? {
  if program.variable(variable).kind is :integer {
    Pin { variable, value: :number(operand()) }
  } else {
    none
  }
}

// For `switch ins.Op`, returns the variable and the field's name.
fn opcode_field(program: Program, clause: ClauseCode) -> (VariableId, Text)? {
  :field(owner, name) =
    program.expr(try handlers.switch_of(program, clause.dispatcher).tag).form else return none
  if program.expr(owner).form is :variable(variable) { (variable, name) } else { none }
}

fn Walker.pinned_value(self, variable: VariableId, path: Path) -> Value? {
  if @engine.promises.operand is some(:parameter) { return none }
  pin = try @pin
  if pin.variable == variable and not path.is_dispatched { pin.value } else { none }
}

// The same field of any other instruction is just a number.
fn read_instruction_field(role: Role?, name: Str, owner: Value) -> Value {
  :instruction(opcode) = owner else return :unknown
  match role {
    some(:operand) => :number(operand())
    some(:instruction) => owner
    else => if opcode is some(known) and known.field == name {
      :number(constant(known.value))
    } else {
      :unknown
    }
  }
}

// Only the first call reads this instruction's first operand.
fn fetch_operand(take path: Path) -> List<Outcome> {
  value = if path.may_fetch { Value.number(operand()) } else { :unknown }
  only(Path { ..path, may_fetch: false }, value)
}
