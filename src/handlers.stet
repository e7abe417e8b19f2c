// Finds each instruction's handlers: entries in a registry, or clauses of the dispatch switches.
import big { Integer }
import ./engine { Engine }
import ./members { Member }
import ./rounds { Round }
import ./syntax { FunctionId, Program, Site, StatementId, VariableId }

pub data Handler { instruction: Text, site: Site, code: Code }

// A `stray` is in a loop that has no switch on instructions.
pub type Code = function(FunctionId) | clause(ClauseCode) | computed | stray

pub data ClauseCode {
  round: Frozen<Round>,
  body: StatementId?,  // This is none if the instruction's case is in another switch.
  opcode: Integer?,    // This is none if the constant is imported.
}

// Returns none if the source has nothing by the name that the table's `dispatch` gives.
pub fn find(engine: Engine) -> List<Handler>? {
  program = engine.program
  name = engine.promises.dispatch.text
  if program.registries.first_where(registry => registry.name == name) is some(registry) {
    return registry.entries.map(entry => Handler {
      instruction: entry.key,
      site: entry.site,
      code: if entry.function is some(function) { :function(function) } else { :computed },
    })
  }

  at = try program.functions.find_where(
    function => function.name == name and function.body is not none
  )
  in_switches(engine, FunctionId(at))
}

fn in_switches(engine: Engine, function: FunctionId) -> List<Handler>? {
  program = engine.program
  interpreters = try rounds.find(engine, function)
  all_rounds = interpreters.rounds.map(round => Frozen.of(round))
  clauses = all_rounds.map(round => clauses_of(program, round))
  var found = clauses.flat_map(own => copy own)
  handled = Map.of(
    found.filter(handler => engine.is_listed(handler.instruction)),
    handler => (copy handler.instruction, copy handler),
  )

  // An instruction may take a shortcut before a switch that has no case for it.
  for at, round in all_rounds {
    own = Set.of(clauses[at].map(handler => handler.instruction))
    for instruction, handler in handled {
      if own.has(instruction) or handler.code is not :clause(clause) { continue }
      site = program.statement(round.dispatcher.switch).site
      found.push(Handler {
        instruction,
        site,
        code: :clause(ClauseCode { ..clause, round, body: none }),
      })
    }
  }

  for test in interpreters.strays {
    opcode = program.expr(rounds.opcode_in(engine, test) else panic("a stray names an opcode"))
    if opcode.constant is some(instruction) and handled.has(instruction) {
      found.push(Handler { instruction, site: program.expr(test).site, code: :stray })
    }
  }

  found
}

// For `switch ins.Op`, returns the variable and the field.
pub fn opcode_field(program: Program, clause: ClauseCode) -> (VariableId, Member)? {
  :member(owner, member) =
    program.expr(try rounds.switch_of(program, clause.round.dispatcher).tag).form else return none
  if program.expr(owner).form is :variable(variable) { (variable, member) } else { none }
}

fn clauses_of(program: Program, round: Frozen<Round>) -> List<Handler> {
  var found = List<Handler>()
  for clause in rounds.switch_of(program, round.dispatcher).clauses {
    for test in clause.tests {
      :compare(_, _, constant) = program.expr(test).form else continue
      instruction = program.expr(constant).constant else continue
      opcode = if program.expr(constant).form is :number(n) { n } else { none }
      code = Code.clause(ClauseCode { round, body: clause.body, opcode })
      found.push(Handler { instruction, site: program.expr(constant).site, code })
    }
  }

  found
}

// Returns where the first of these is in the source, leaving out a switch that has no case.
pub fn first_site(found: [Handler]) -> Site? {
  written = found.filter(handler => handler.code is not :clause(ClauseCode { body: none, .. }))
  written.min_by(handler => (handler.site.file, handler.site.start))?.site
}
