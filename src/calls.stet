// Follows calls, by summarizing each helper once for the arguments and the height that it's given.
part of walk

// `start` has the helper's parameters for its variables, and an empty trail. A call that may look
// at the opcode has a summary of its own for each instruction.
data Invocation { function: FunctionId, start: Path, setting: Setting? }
data Setting { instruction: Text, switch: StatementId, activation: Int }

// A helper's ways of returning, and all else that following it found.
data Summary { returns: List<Outcome>, record: Record }

fn Walker.call(
  edit self,
  id: FunctionId,
  arguments: [Value],
  call: ExprId,
  take path: Path,
) -> List<Outcome> {
  engine = @engine
  site = engine.program.expr(call).site
  if engine.is_error_call(id) {
    @record.errors += 1
    return []
  }

  // Even a function that the table describes may be a jump.
  @note_call(id, site, edit path)
  if engine.is_fetch(id) { return fetch_operand(path) }
  if engine.is_panic(id) {
    @leave(:panicked, site, path)
    return []
  }

  if engine.assumption_about(id) is some(assumed) { return @assume(assumed, arguments, site, path) }

  before = marks_of(path)
  activation = @current_facts()?.calls.get(call).map(at => copy at)
  if activation is none { @mark_untraced_call(call, edit path) }
  var outcomes = @enter_helper(id, arguments, activation, site, path)
  @unmark_after_call(id, activation is not none, before, edit outcomes)
  outcomes
}

fn Walker.enter_helper(
  edit self,
  id: FunctionId,
  arguments: [Value],
  activation: Int?,
  site: Site,
  take path: Path,
) -> List<Outcome> {
  engine = @engine
  if @obstacle_to(id) is some(reason) {
    return @skip(id, reason, site, @past_unread(id, arguments, site, path))
  }

  body = engine.program.body_of(id)
  var start = Path { ..path, variables: [], trail: [], late_panic: none }
  for at, argument in arguments.first_items(body.parameters.size) {
    start.store(engine, body.parameters[at], argument)
  }

  var setting: Setting? = none
  if @clause is some(clause) and activation is some(at) {
    setting = Setting {
      instruction: @instruction,
      switch: clause.round.dispatcher.switch,
      activation: at,
    }
  }

  callers_activation = replace(edit @activation, activation)
  summary = @summarize(Invocation { function: id, start, setting }, body, site)
  @activation = callers_activation
  if not summary.record.gaps.is_empty() and not engine.uses_stack(id) {
    return @pass_over(id, site, @past_unread(id, arguments, site, path))
  }

  @apply(summary, site, path)
}

// Returns why a function can't be followed from here. That's a gap if it uses the stack.
fn Walker.obstacle_to(self, id: FunctionId) -> GapReason? {
  body = @engine.program.function(id).body else return :unread_call
  if @active.has(id) { return :recursion }

  // Almost any statement may panic, so a function that recovers may return from anywhere.
  if @engine.defers_recovery(body) { :recovery } else { none }
}

fn Walker.summarize(edit self, invocation: Invocation, body: Body, site: Site) -> Frozen<Summary> {
  if @summaries.get(invocation) is some(known) { return known }

  callers = replace(edit @record, Record {})
  held_back = if @engine.uses_stack(invocation.function)
      or @may_jump(invocation.function, invocation.start) {
    0
  } else {
    max(@effort - max_bystander_effort, 0)
  }

  @effort -= held_back
  @active.add(invocation.function)
  _ = @run(body.block, invocation.start)
  _ = @active.swap_remove(invocation.function)
  @give_up_if_spent(site, invocation.start)
  @effort += held_back

  var returns = List<Outcome>()
  for exit in replace(edit @record.exits, []) {
    if exit.ending is :returned(values) {
      var path = Path { ..exit.path, variables: [], late_panic: none }
      path.drop_counters(invocation.start.cases.last_rounds.size, values)
      returns.push(Outcome { path, values })
    } else {
      @record.exits.push(exit)
    }
  }

  returns = @thin_out(returns, site)
  if returns.size == 1 and @record.ended_paths() == 0 {
    returns[0].path.trail = shortened([], returns[0].path, @record.errors > 0)
  }

  summary = Frozen.of(Summary { returns, record: without_repeats(replace(edit @record, callers)) })

  // If it was the caller's effort that ran out, another caller may get further.
  if @effort > 0 { @summaries[invocation] = summary }
  summary
}

// Otherwise each level of helpers could double the record's size.
fn without_repeats(found: Record) -> Record {
  Record {
    exits: Set.of(found.exits).keys(),
    digs: Set.of(found.digs).keys(),
    gaps: Set.of(found.gaps).keys(),
    errors: min(found.errors, 1),
  }
}

// A dig is put down to the call, since a line in `pop` wouldn't tell anyone much.
fn Walker.apply(edit self, summary: Summary, site: Site, caller: Path) -> List<Outcome> {
  @record.gaps.extend(summary.record.gaps)
  @record.errors += summary.record.errors
  for dig in summary.record.digs {
    @record.digs.push(Dig { ..dig, site, trail: followed_by(caller.trail, dig.trail) })
  }

  for exit in summary.record.exits {
    @record.exits.push(Exit { ..exit, path: resume(caller, exit.path) })
  }

  summary.returns.map(outcome => Outcome { ..outcome, path: resume(caller, outcome.path) })
}

fn resume(caller: Path, helper: Path) -> Path {
  Path {
    ..helper,
    variables: caller.variables,
    late_panic: caller.late_panic,
    trail: followed_by(caller.trail, helper.trail),
  }
}

fn followed_by(trail: [Choice], more: [Choice]) -> List<Choice> {
  trail + more.filter(choice => not trail.has(choice))
}

// Goes past a call that can't be followed, which is only safe if it can't get at the stack.
fn Walker.skip(
  edit self,
  id: FunctionId,
  reason: GapReason,
  site: Site,
  take path: Path,
) -> List<Outcome> {
  claim if @engine.uses_stack(id) {
    result.is_empty() and @record.gaps.size == (old @record.gaps).size + 1
  }

  claim if @engine.may_panic(id) and not @engine.uses_stack(id) {
    @record.exits.last() is some(exit)
      and exit.ending is :panicked
      and exit.path
        == if @engine.may_panic_unguarded(id) {
          old path
        } else {
          (old path).doubted(site, :recovery)
        }
  }

  if not @engine.uses_stack(id) { return @pass_over(id, site, path) }
  @give_up(site, path, reason)
  []
}

fn Walker.pass_over(edit self, id: FunctionId, site: Site, take path: Path) -> List<Outcome> {
  if @engine.may_panic(id) {
    is_unguarded = @engine.may_panic_unguarded(id)
    @leave(:panicked, site, if is_unguarded { path } else { path.doubted(site, :recovery) })
  }

  [Outcome { path }]
}

fn Walker.assume(
  edit self,
  assumed: Assumed,
  arguments: [Value],
  site: Site,
  take path: Path,
) -> List<Outcome> {
  if not assumed.uses_stack() { return [Outcome { path }] }
  if not arguments.any(argument => argument is :machine | :stack(_)) {
    @give_up(site, path, :other_machine)
    return []
  }

  amount = if assumed.parameter is some(at) {
    (arguments.get(at) else Value.unknown).as_number()
  } else {
    number(0)
  }

  bottom = amount.map(n => path.height.minus(n.put_in(assumed.effect.takes)))
  if not @reach(bottom, site, path) { return [] }

  top = amount.map(n => path.height.plus(n.put_in(assumed.effect.change())))
  after = @set_height(top, site, path) else return []
  [Outcome { path: after }]
}

// Deferred calls

// Goes past a `defer` or a `go`. Its function isn't followed, since it may run at any later time.
fn Walker.postpone(
  edit self,
  function: FunctionId,
  is_deferred: Bool,
  site: Site,
  take path: Path,
) -> List<Path> {
  // Before the switch, one that recovers belongs to the whole dispatch function, and may just pass
  // a panic on.
  if @engine.may_recover(function) {
    if path.progress.is_dispatched() {
      @give_up(site, path, :recovery)
      return []
    }
  } else if is_deferred and @engine.may_panic(function) {
    path.late_panic = path.late_panic else (function, site)
  }

  [@past_unread(function, [], site, path)]
}

// A deferred call that may panic is an exit where its function returns.
fn Walker.run_deferred(edit self, path: Path) {
  if path.late_panic is some((function, site)) { _ = @pass_over(function, site, path) }
}
