// Follows every path through a handler, keeping the stack's height as a formula.
part calls, conditions, dispatch, expressions, jump_attribution, jump_tracking, loops, marks
part operands, shortcuts, slots, stack

import big { Integer }
import ./decoding { Decoding }
import ./engine { Assumed, Engine, Role }
import ./excused_exits
import ./formula { Case, Cases, Formula, base, constant, counter, number, operand }
import ./gaps { GapReason }
import ./handlers { ClauseCode, Handler }
import ./jump_signs
import ./jump_state { Attribution, Clue, Course, JumpState, Match, Reading }
import ./linear { Linear, Span, Whole, whole }
import ./locals { Locals }
import ./members { Member }
import ./offset { Offset, any_slot, frame_base, wrapped_slot }
import ./opcode { Facts }
import ./paths {
  Choice, Doubt, Outcome, Path, Rewrites, Running, Value, blur, merge, tests_counter,
}
import ./progress { Progress, Stage }
import ./promises { Instruction }
import ./syntax {
  Body, Comparison, Expr, ExprId, Form, FunctionId, Loop, Operator, Program, Site, Statement,
  StatementId, Switch, Target, VariableId,
}

// What following some code has found, apart from the paths that run on past its end.
pub data Record {
  exits: List<Exit> = [],
  digs: List<Dig> = [],
  gaps: List<Gap> = [],
  // This goes up when a path ends in a call or a `goto` that's declared an error.
  errors: Size = 0,
}

fn Record.ended_paths(self) -> Int { @exits.size + @gaps.size }

pub data Exit { ending: Ending, site: Site, path: Path }
pub type Ending = returned(List<Value>) | panicked | broke(Target) | continued(Target)

// A use of a value below those that the instruction takes.
pub data Dig { site: Site, depth: Linear, operands: Span, trail: List<Choice> }

// A place where a path couldn't be followed further.
pub data Gap { site: Site, reason: GapReason, operands: Span }

pub type Walker {
  engine: read Engine,
  record: Record = Record {},
  summaries: Map<Invocation, Frozen<Summary>> = Map(),
  active: Set<FunctionId> = Set(),  // The handler, and the helpers that are being summarized.
  clause: ClauseCode? = none,       // The handler, if it's a clause of the dispatch switch.
  instruction: Text = "",
  facts: Map<StatementId, List<Facts>> = Map(),  // Those of each dispatch switch's round.
  set_variables: Map<StatementId, Set<VariableId>> = Map(),  // A cache of `Program.set_in`.
  activation: Int? = none,  // Which of this round's facts are about the call that's being followed.
  pins: Map<StatementId, Pin> = Map(),  // That of each round, if it has one.
  pin: Pin? = none,
  inherited: List<VariableId> = [],  // The variables that were set before the instruction began.
  effort: Size = 0,  // How many more steps may be taken. At 0, the record is incomplete.
  depth: Size = 0,  // How deep the statements and expressions that are open go.
}

// Loops inside loops are followed several times over at each level, so some code would take years.
// A helper that can't use the stack is only followed for its results, which seldom matter.
const max_handler_effort = 200_000
const max_bystander_effort = 1_000

// Much more would overflow the audit's own stack. A level of Go source may take three statements,
// which count double since each branch on the way also makes every path's trail longer.
const max_depth = 10_000
const statement_depth = 2

pub fn Walker.new(engine: Engine) -> Walker { Walker { engine } }

fn Walker.give_up(edit self, site: Site, path: Path, take reason: GapReason) {
  @record.gaps.push(Gap { site, reason, operands: path.cases.operands })
}

// A step is a statement, or part of one that's followed again for another path. Returns false if
// there's no effort left for it.
fn Walker.take_step(edit self) -> Bool {
  if @effort == 0 { return false }
  @effort -= 1
  true
}

// Returns false, and uses up the effort, if the code is too deep to go into. Otherwise the caller
// has to `ascend` again.
fn Walker.descend(edit self, levels: Size = 1) -> Bool {
  if @depth + levels > max_depth {
    @effort = 0
    return false
  }

  @depth += levels
  true
}

fn Walker.ascend(edit self, levels: Size = 1) { @depth -= levels }

fn Walker.give_up_if_spent(edit self, site: Site, start: Path) {
  if @effort > 0 { return }
  @record = Record {}
  @give_up(site, start, :too_long)
}

fn Walker.leave(edit self, take ending: Ending, site: Site, take path: Path) {
  @record.exits.push(Exit { ending, site, path })
}

fn merge_paths(take paths: List<Path>) -> List<Path> {
  if paths.size < 2 { paths } else { paths_of(merge(outcomes_of(paths))) }
}

// These two move the paths, which `map` would copy.
fn outcomes_of(take paths: List<Path>) -> List<Outcome> {
  var outcomes = List<Outcome>()
  for path in take paths { outcomes.push(Outcome { path }) }
  outcomes
}

fn paths_of(take outcomes: List<Outcome>) -> List<Path> {
  var paths = List<Path>()
  for outcome in take outcomes { paths.push(take outcome.path) }
  paths
}

// Returns the paths that go on to the next statement.
fn Walker.run(edit self, id: StatementId, take path: Path) -> List<Path> {
  if @clause?.round.skipped.get(id) is some(changed) { return [@pass_by(id, changed, path)] }
  if not @take_step() or not @descend(statement_depth) { return [] }

  // This comes before the checkpoint, or closing the statement would undo it.
  @doubt_if_astray(id, edit path)
  start = @checkpoint(path)
  after = @run_action(id, path)
  @ascend(statement_depth)
  @close(id, start, after)
}

// How things stood as a statement began.
data Checkpoint { trail: List<Choice>, marks: Marks, ended_paths: Int, errors: Size }

fn Walker.checkpoint(self, path: Path) -> Checkpoint {
  Checkpoint {
    trail: path.trail,
    marks: marks_of(path),
    ended_paths: @record.ended_paths(),
    errors: @record.errors,
  }
}

// Does what a statement does in Go.
fn Walker.run_action(edit self, id: StatementId, take path: Path) -> List<Path> {
  engine = @engine
  Statement { site, action } = engine.program.statement(id)
  match action {
    :evaluate(expr) => return paths_of(@evaluate(expr, path))
    :assign(targets, values) => return @assign(targets, values, site, path)
    :block(steps) => return @run_block(steps, path)
    :branch(condition, then, otherwise) => return @run_branch(condition, then, otherwise, path)
    :switch(switch) => return match copy @clause {
      some(clause) if clause.round.dispatcher.switch == id => @dispatch(switch, clause, path)
      else => @run_switch(switch, path)
    }
    :repeat(cycle) => return @run_loop(id, cycle, site, path)
    :postpone(function, is_deferred) => return @postpone(function, is_deferred, site, path)
    // No path goes on from the rest.
    :next_round(target) => @leave(:continued(target), site, path)
    :leave(target) => @leave(:broke(target), site, path)
    :go_to(label, _) => @go_to(label, site, path)
    :finish(results) => @finish(results, site, path)
  }

  []
}

// Tidies the paths that come out of a statement. The steps have to be in this order.
fn Walker.close(
  edit self,
  id: StatementId,
  take start: Checkpoint,
  take paths: List<Path>,
) -> List<Path> {
  // Decoding sets a variable, which has to be forgotten with the others if it's never used again.
  for edit path in paths {
    @decode(id, edit path)
    path.forget_after(@engine.program, id)
  }

  // Those variables would have kept the paths from merging, and so would the marks.
  var merged = merge_paths(@unmark_after(id, paths, start.marks))

  // If all the paths through a statement come out as one, it doesn't matter which was taken.
  if merged is [one]
      and one.progress.stage == start.marks.stage
      and @record.ended_paths() == start.ended_paths {
    merged[0].trail = shortened(take start.trail, one, @record.errors > start.errors)
  }

  merged
}

// The ways around errors aren't worth reporting, but a loop's counter may rule one of them out.
fn shortened(take earlier: List<Choice>, survivor: Path, has_errors: Bool) -> List<Choice> {
  if has_errors { followed_by(earlier, survivor.doubts()) } else { earlier }
}

fn Walker.run_block(edit self, steps: [StatementId], take path: Path) -> List<Path> {
  var paths: List<Path> = [path]
  for step in steps { paths = @run_all(step, paths) }
  paths
}

// Only a handler's own `goto` can be an error. In a helper, it would only end the helper.
fn Walker.go_to(edit self, label: Str, site: Site, path: Path) {
  if @is_in_handler() and @engine.promises.errors.has(:going_to(label)) {
    @record.errors += 1
  } else {
    @give_up(site, path, :go_to)
  }
}

fn Walker.finish(edit self, results: [ExprId], site: Site, take path: Path) {
  for outcome in @evaluate_all(results, path) {
    @run_deferred(outcome.path)
    values = if @is_in_handler() {
      outcome.values.map(value => value.plain())
    } else {
      outcome.values
    }

    @leave(:returned(values), site, outcome.path)
  }
}

fn Walker.run_all(edit self, id: StatementId, take paths: List<Path>) -> List<Path> {
  var after = List<Path>()
  for path in take paths { after.append(@run(id, path)) }
  site = @engine.program.statement(id).site
  paths_of(@thin_out(outcomes_of(after), site))
}

// Each branch can double the number of paths. Past the first of these limits they give up what
// their variables don't share, and past the second, the code is unchecked.
const max_sharp_paths = 256
const max_paths = 4096

fn Walker.thin_out(edit self, take outcomes: List<Outcome>, site: Site) -> List<Outcome> {
  var merged = merge(outcomes)
  if merged.size > max_sharp_paths { merged = merge(blur(merged)) }
  if merged.size <= max_paths { return merged }

  for outcome in merged { @give_up(site, outcome.path, :too_many_paths) }
  []
}

// As in Go, everything is evaluated before anything is stored.
fn Walker.assign(
  edit self,
  targets: [ExprId],
  values: [ExprId],
  site: Site,
  take path: Path,
) -> List<Path> {
  engine = @engine
  owners = targets.map(target => @owner_of(target))
  var after = List<Path>()
  for outcome in @evaluate_all(owners + values, path, spreads_last: values.size == 1) {
    var paths: List<Path> = [outcome.path]
    for at, target in targets {
      value = outcome.values.get(targets.size + at) else Value.unknown
      target_expr = engine.program.expr(target)
      paths = paths.filter_map(each => @store(target_expr, outcome.values[at], value, site, each))
      for edit each in paths {
        @note_store(target, outcome.values[at], value, site, edit each)
        @note_new_base(edit each, known => known.may_be_base(engine.program, target))
      }
    }

    after.append(paths)
  }

  after
}

// Returns what has to be evaluated to find a target. For a field, that's its owner.
fn Walker.owner_of(self, target: ExprId) -> ExprId {
  if @engine.program.expr(target).form is :member(owner, _) { owner } else { target }
}

fn Walker.store(
  edit self,
  target: Expr,
  owner: Value,
  value: Value,
  site: Site,
  take path: Path,
) -> Path? {
  if target.form is :member(_, member) and @engine.role_of(member) is some(role) {
    return @store_in_machine(role, owner, value, site, path)
  }

  if value is :stack(_) or owner is :stack(_) {
    @give_up(site, path, :whole_stack)
    return none
  }

  @note_rewrite(target.form, edit path)
  if target.form is :variable(variable) { path.store(@engine, variable, value) }
  path
}
