// Finds each instruction's handler: an entry in a registry, or a clause of the dispatch switch.
import big { Integer }
import ./promises { Table }
import ./syntax { Body, Dispatcher, FunctionId, Program, Site, StatementId, Switch, VariableId }

pub data Handler { instruction: Text, site: Site, code: Code }

pub type Code = function(FunctionId) | clause(ClauseCode) | computed

pub data ClauseCode {
  function: FunctionId,
  dispatcher: Dispatcher,
  body: StatementId,
  opcode: Integer?,  // This is none if the constant is imported.
}

// Returns none if the source has nothing by the name that the table's `dispatch` gives.
pub fn find(program: Program, promises: Table) -> List<Handler>? {
  name = promises.dispatch.text
  if program.registries.first_where(registry => registry.name == name) is some(registry) {
    return registry.entries.map(entry => Handler {
      instruction: entry.key,
      site: entry.site,
      code: if entry.function is some(function) { :function(function) } else { :computed },
    })
  }

  at = try program.functions.find_where(
    function => function.name == name and function.body is not none
  )
  in_switch(program, promises, FunctionId(at), try program.functions[at].body)
}

// Of the function's switches, the one that dispatches is the one that names the most instructions.
// A switch comes after those inside it, so the last of several is the outermost.
fn in_switch(
  program: Program,
  promises: Table,
  function: FunctionId,
  body: Body,
) -> List<Handler>? {
  listed = Set.of(promises.instructions.map(instruction => instruction.name))
  candidates =
    body.dispatchers.reversed().map(dispatcher => clauses_of(program, function, dispatcher))
  best = try candidates.max_by(found => found.count(handler => listed.has(handler.instruction)))
  best
}

pub fn switch_of(program: Program, dispatcher: Dispatcher) -> read Switch {
  :switch(switch) =
    program.statement(dispatcher.switch).action else panic("a dispatcher is a switch")
  switch
}

// For `switch ins.Op`, returns the variable and the field's name.
pub fn opcode_field(program: Program, clause: ClauseCode) -> (VariableId, Text)? {
  :field(owner, name) =
    program.expr(try switch_of(program, clause.dispatcher).tag).form else return none
  if program.expr(owner).form is :variable(variable) { (variable, name) } else { none }
}

fn clauses_of(program: Program, function: FunctionId, dispatcher: Dispatcher) -> List<Handler> {
  var found = List<Handler>()
  for clause in switch_of(program, dispatcher).clauses {
    for test in clause.tests {
      :compare(_, _, constant) = program.expr(test).form else continue
      instruction = program.expr(constant).constant else continue
      opcode = if program.expr(constant).form is :number(n) { n } else { none }
      code = Code.clause(ClauseCode { function, dispatcher, body: clause.body, opcode })
      found.push(Handler { instruction, site: program.expr(constant).site, code })
    }
  }

  found
}
