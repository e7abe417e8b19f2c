// Enters a handler, and collects its exits. A clause of the dispatch switch is followed along with
// the code around it, for one round of the interpreter's loop.
part of walk

// Every path through the handler is in the result, as an exit or a gap, unless the table excuses
// it.
pub fn Walker.follow(edit self, handler: Handler, instruction: Instruction) -> Record {
  cases = Cases { operands: instruction.operands, least_base: instruction.effect.takes }
  var start = Path { cases, height: base() }
  @instruction = instruction.name
  var plain = @follow_from(handler, start)

  // Knowing which values may lead to a local keeps more paths apart, so it's only done at need.
  if @engine.locals is not none and plain.gaps.any(gap => gap.reason is :no_formula) {
    start.seeks_locals = true
    plain = @follow_from(handler, start)
  }

  if instruction.on_jump is none { return plain }

  // Keeping apart the paths that jump would report a dig once for each way.
  attribution: Attribution = if handler.code is :clause(_) { :nobody } else { :handler }
  split = @follow_from(handler, Path { ..start, jump_state: JumpState { attribution } })
  Record { exits: split.exits, digs: plain.digs, gaps: plain.gaps + split.gaps }
}

fn Walker.follow_from(edit self, handler: Handler, start: Path) -> Record {
  @effort = max_handler_effort
  match handler.code {
    :computed => @give_up(handler.site, start, :computed_handler)
    :stray => @give_up(handler.site, start, :stray_test)
    :function(function) => @follow_function(function, none, handler.site, start)
    :clause(clause) => @follow_function(clause.round.function, clause, handler.site, start)
  }

  @give_up_if_spent(handler.site, start)
  if handler.code is :clause(clause) and clause.round.meddler is some(iterator) {
    @give_up(@engine.program.expr(iterator).site, start, :meddling_iterator)
  }

  if @engine.replaced.get(handler.instruction) is some(site) {
    @give_up(site, start, :replaced_handler)
  }

  replace(edit @record, Record {})
}

fn Walker.follow_function(
  edit self,
  function: FunctionId,
  clause: ClauseCode?,
  site: Site,
  take start: Path,
) {
  engine = @engine
  body = engine.program.body_of(function)
  @clause = clause
  @activation = clause.map(_ => 0)
  if clause?.round is some(round) and not @facts.has(round.dispatcher.switch) {
    @facts[round.dispatcher.switch] = opcode.find_facts(engine, round)
    if find_pin(engine, body, clause) is some(pin) { @pins[round.dispatcher.switch] = pin }
  }

  @pin = if clause?.round is some(round) {
    @pins.get(round.dispatcher.switch).map(pin => copy pin)
  } else {
    find_pin(engine, body, none)
  }

  @inherited = if clause is some(code) {
    body.parameters + code.round.dispatcher.carried
  } else {
    body.parameters
  }

  @active.add(function)
  start.progress = Progress.new(is_clause: clause is not none)
  start.may_fetch = clause is none and engine.fetches_operands()
  entered = @enter(body, start)
  if clause?.round.dispatcher.enclosing_loop is some(id) {
    cycle = loop_at(engine.program, id)
    for end in @round(cycle, site, entered) { @leave(:continued(cycle.target), site, end) }
  } else {
    _ = @run(body.block, entered)
  }

  _ = @active.swap_remove(function)
  for edit exit in @record.exits { doubt_guess(edit exit.path) }
  sift_exits(edit @record, engine, body)
}

// Goes past another interpreter's code, whose changes of height are its own instructions'.
fn Walker.pass_by(self, skipped: StatementId, changed: Set<VariableId>, take path: Path) -> Path {
  path.variables.retain(((id, _)) => not changed.has(id))
  path.rewrites.add(whole_instruction)
  @decode(skipped, edit path)
  path
}

fn loop_at(program: Program, id: StatementId) -> Loop {
  :repeat(cycle) = program.statement(id).action else panic("a dispatcher's loop is a loop")
  cycle
}

// Keeps the exits that have to be compared with the table. One that comes before the dispatch
// switch is the instruction's if the opcode led to it. Any other is nobody's, unless it has changed
// the height, when it may have run any instruction.
fn sift_exits(edit record: Record, engine: Engine, handler: Body) {
  claim every exit in (old record).exits {
    if exit.path.progress.stage is not :common and not is_excused(engine, handler, exit) {
      record.exits.has(exit)
    }
  }

  // Wherever an exit is, only the table can make its change of height go unnoticed.
  claim every exit in (old record).exits {
    if exit.path.height != base() and not is_excused(engine, handler, exit) {
      record.exits.has(exit) or any gap in record.gaps { gap.operands == exit.path.cases.operands }
    }
  }

  // No instruction is blamed for an exit that's nobody's.
  claim every exit in record.exits { exit.path.progress.stage is not :common }
  claim record.digs == (old record).digs and (old record).gaps.is_prefix_of(record.gaps)

  record.exits.retain(exit => not is_excused(engine, handler, exit))
  unowned = record.exits.filter(exit => not is_owned(exit) and exit.path.height != base())
  record.gaps.append(unowned.map(exit => Gap {
    site: exit.site,
    reason: :skipped_switch,
    operands: exit.path.cases.operands,
  }))

  record.exits.retain(exit => is_owned(exit))
}

fn is_owned(exit: Exit) -> Bool {
  exit.path.progress.stage is :shortcut | :guessed_shortcut(_) | :dispatched
}

fn Walker.current_facts(self) -> read Facts? {
  @facts[(try @clause).round.dispatcher.switch][try @activation]
}

fn Walker.is_opcode(self, id: ExprId) -> Bool {
  facts = @current_facts() else return false
  facts.opcodes.has(id)
    or (facts.originals.has(id) and facts.substitutes.all(label => @is_another_opcode(label)))
}

fn Walker.is_another_opcode(self, id: ExprId) -> Bool {
  label = @engine.program.expr(id)
  if (label.form, @clause?.opcode) is (:number(n), some(own)) { return n != own }
  @compare_names(:unequal, label) == true
}

// Fills in the value of an expression that's the opcode.
fn Walker.note_opcode(self, id: ExprId, edit outcomes: List<Outcome>) {
  if not @is_opcode(id) or @clause?.opcode is not some(own) { return }
  for edit outcome in outcomes {
    if outcome.values.is_empty() { outcome.values.push(:unknown) }
    if outcome.values[0] is :unknown | :varying | :clue(_) | :offset(_) {
      outcome.values[0] = :number(constant(own))
    }
  }
}

// Returns the constant that a condition compares the opcode with.
fn Walker.label_in(self, condition: Form) -> Expr? {
  :compare(_, left, right) = condition else return none
  if not @is_opcode(left) and not @is_opcode(right) { return none }
  label = @engine.program.expr(if @is_opcode(left) { right } else { left })
  if label.constant is not none or label.form is :number(_) { label } else { none }
}

// Compares the opcode with a constant where either's number isn't known, as when it's imported.
fn Walker.compare_names(self, comparison: Comparison, label: Expr?) -> Bool? {
  name = try label?.constant
  if name == @instruction { return comparison is :equal | :at_most | :at_least }
  is_other =
    @engine.is_listed(name) or (@clause?.opcode is none and label?.form is not some(:number(_)))
  if is_other and comparison is :equal | :unequal { comparison is :unequal } else { none }
}

fn Walker.is_in_handler(self) -> Bool { @active.size == 1 }

fn is_excused(engine: Engine, handler: Body, exit: Exit) -> Bool {
  // Only a return is excused here, and only by its last result and that result's own type.
  claim result
    == (exit.ending is :returned([.., last])
      and handler.results is [.., last_result]
      and excused_exits.is_excused(
        engine.promises.errors,
        engine.program.variable(last_result).type_name,
        last,
      ))

  :returned([.., last]) = exit.ending else return false
  result_type = engine.program.variable(handler.results[handler.results.size - 1]).type_name
  excused_exits.is_excused(engine.promises.errors, result_type, last)
}

// Gives a handler its machine, its operand, and what it inherits of the locals.
fn Walker.enter(self, body: Body, take path: Path) -> Path {
  program = @engine.program
  machine = body.parameters.first_where(id => @engine.is_machine(program.variable(id).type_name))
  if machine is some(id) { path.store(@engine, id, :machine) }
  if path.seeks_locals and @engine.locals is some(known) {
    for id in @inherited {
      if known.inherited.get(id) is some(held) { path.store(@engine, id, :offset(held)) }
    }
  }

  if @pin is some(pin) {
    if pin.decoding.last is none {
      path.store(@engine, pin.decoding.variable, pin.value)
    } else {
      path.progress.set_decoding(pin.decoding.is_inherited)
    }
  }

  path
}

// Takes the clause that's being audited, whose opcode is known from here on.
fn Walker.dispatch(edit self, switch: Switch, clause: ClauseCode, take path: Path) -> List<Path> {
  program = @engine.program
  body = clause.body else {
    site = program.statement(clause.round.dispatcher.switch).site
    if path.height != base() {
      @give_up(site, path, :no_case_after_change)
    } else if path.course() is not :stays {
      @give_up(site, path, :no_case_after_jump)
    }

    return []
  }

  path.progress.move_to(:dispatched)
  for edit binding in path.variables { binding.1 = binding.1.plain() }
  attribute(edit path, :handler)
  path.may_fetch = @engine.fetches_operands()
  if path.height == base() and path.course() is :stays { path.trail = [] }
  if (switch.tag, clause.opcode) is (some(tag), some(own)) {
    if program.expr(tag).form is :variable(variable) {
      path.store(@engine, variable, :number(constant(own)))
    } else if handlers.opcode_field(program, clause) is some((variable, _))
        and path.value_of(variable) is :instruction(_) {
      path.store(@engine, variable, :instruction(Running { opcode: own }))
      path.rewrites.opcode = false
    }
  }

  earlier = @record.exits.size
  @run(body, path) + @take_exits(:broke(switch.target), earlier)
}
