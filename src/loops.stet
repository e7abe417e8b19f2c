// Counts loops. The first round suggests how each round changes things, and how many there are.
// That guess is only used once a round that stands for all of them has borne it out.
part of walk

// What one round adds to the height, and to each variable that changes steadily or not at all.
data Steps { height: Integer, variables: List<(VariableId, Integer)> }

fn Steps.of(self, variable: VariableId) -> Integer? {
  @variables.first_where(((id, _)) => id == variable).map(((_, amount)) => amount)
}

// A round that has been followed, but whose findings aren't in the record yet. `turns` are the ends
// whose course it changed, as by a first jump, or that have deferred a panic. The rounds after
// those are followed apart.
data Trial { ends: List<Path>, turns: List<Path>, record: Record }

// The loop goes on while `margin` isn't negative, and each round takes `stride` from it.
data Pace { margin: Formula, stride: Integer }

fn Walker.run_loop(
  edit self,
  id: StatementId,
  cycle: Loop,
  site: Site,
  take path: Path,
) -> List<Path> {
  path.may_fetch = false  // The rounds would read different operands.
  if @may_move_in(id, path) { outdate(edit path) }
  earlier = @record.exits.size
  @follow_rounds(cycle, site, path)

  var after = @take_exits(:broke(cycle.target), earlier)
  for edit each in after {
    each.forget_after(@engine.program, id)
    each.variables.retain(
      ((variable, value)) => value is not :varying or path.value_of(variable) is :varying
    )
    each.drop_counters(path.cases.last_rounds.size, [])
  }

  after
}

// Each way out of the loop is recorded as an exit.
fn Walker.follow_rounds(edit self, cycle: Loop, site: Site, take path: Path) {
  first = @try_round(cycle, site, path)
  if first.ends.is_empty() {
    @keep(first.record)
    for turn in first.turns { @follow_rounds(cycle, site, turn) }
    return
  }

  for end in first.ends {
    path.rewrites.add(end.rewrites)
    if not end.progress.is_decoding { path.progress.set_decoding(false) }
  }

  for operands in path.cases.operands.cut_at(first.ends.map(end => end.cases.operands)) {
    end = first.ends.first_where(each => each.cases.operands.intersect(operands) is not none)
    @repeat(cycle, site, path.within(operands), end.map(each => each.within(operands)))
  }
}

// `second` is a path that has come back from the first round, if any does.
fn Walker.repeat(edit self, cycle: Loop, site: Site, start: Path, second: Path?) {
  next = second else return @unroll(cycle, site, start, 1)
  pace = @pace(cycle.condition, start, next)
  if pace is some(known) and @count(cycle, site, start, next, known) { return }
  if @settle(cycle, site, start) { return }
  @unroll(cycle, site, start, pace.map(known => rounds_to_unroll(known, start.cases)) else 0)
}

// Returns the paths that come back to the loop's head. The others become exits.
fn Walker.round(edit self, cycle: Loop, site: Site, take path: Path) -> List<Path> {
  attribution = path.attribution()
  Branches { yes, no } = @decide(cycle.condition, path)
  for finished in take no { @leave(:broke(cycle.target), site, finished) }
  earlier = @record.exits.size
  is_interpreter = @clause?.round.dispatcher.enclosing_loop is some(id)
    and loop_at(@engine.program, id).target == cycle.target
  ends = @run_all(
    cycle.body,
    if is_interpreter { restored(yes, Marks { stage: :common, attribution }) } else { yes },
  ) + @take_exits(:continued(cycle.target), earlier)
  @run_all(cycle.post, attributed(ends, attribution))
}

fn bearing_of(path: Path) -> (Course, Bool) { (path.course(), path.late_panic is not none) }

fn Walker.try_round(edit self, cycle: Loop, site: Site, take path: Path) -> Trial {
  kept = replace(edit @record, Record {})
  bearing = bearing_of(path)
  var ends = @round(cycle, site, path)
  turns = ends.filter(end => bearing_of(end) != bearing)
  ends.retain(end => bearing_of(end) == bearing)
  Trial { ends, turns, record: replace(edit @record, kept) }
}

fn Walker.keep(edit self, take found: Record) {
  @record.exits.append(found.exits)
  @record.digs.append(found.digs)
  @record.gaps.append(found.gaps)
  @record.errors += found.errors
}

// Unless there's a way to the next round that doesn't test the counter, the loop may never get to
// its later rounds. Returns the choices to blame for that.
fn Trial.doubts(self, site: Site, operands: Span) -> List<Choice> {
  var unsure: List<Span> = [operands]
  for sure in @ends.filter(end => end.doubts().is_empty()) {
    unsure = unsure.flat_map(span => span.outside(sure.cases.operands))
  }

  if unsure.is_empty() { return [] }
  blamed = @ends.flat_map(end => end.doubts()).first()
  [blamed else Choice { site, outcome: true, doubt: :counter }]
}

fn Walker.keep_rounds(edit self, take found: Record, doubts: [Choice]) {
  for edit dig in found.digs { dig.trail = followed_by(dig.trail, doubts) }
  for edit exit in found.exits { exit.path.trail = followed_by(exit.path.trail, doubts) }
  @keep(found)
}

fn Walker.pace(edit self, condition: ExprId, start: Path, next: Path) -> Pace? {
  engine = @engine
  match engine.program.expr(condition).form {
    :both(left, right) => @pace(left, start, next) else @pace(right, start, next)
    :compare(comparison, left, right) => {
      before = try @distance(left, right, start)
      stride = try before.minus(try @distance(left, right, next)).as_constant()
      if stride.is_zero() or not before.base.is_zero() { return none }
      slack = number(if comparison is :at_most | :at_least { 0 } else { 1 })
      Pace { margin: before.times(whole(stride.sign())).minus(slack), stride: stride.abs() }
    }
    else => none
  }
}

fn Walker.distance(edit self, left: ExprId, right: ExprId, path: Path) -> Formula? {
  kept = replace(edit @record, Record {})
  outcomes = @evaluate_all([left, right], path)
  @record = kept
  [:number(low), :number(high)] = (try outcomes.first()).values else return none

  // The counter of a loop inside the condition has a new value each time, and none on `path`.
  apart = high.minus(low)
  if apart.counters.size <= path.cases.last_rounds.size { apart } else { none }
}

// Follows all the rounds at once, with a counter for how many have passed. Returns false, and
// records nothing, if the loop doesn't turn out to be that regular.
fn Walker.count(edit self, cycle: Loop, site: Site, start: Path, next: Path, pace: Pace) -> Bool {
  last = pace.margin.floor_div(pace.stride) else return false
  steps = steps_between(start, next) else return false
  @count_to(last, cycle, site, start, steps)
}

fn Walker.count_to(
  edit self,
  last: Formula,
  cycle: Loop,
  site: Site,
  start: Path,
  take steps: Steps,
) -> Bool {
  if start.cases.where_may_exceed(number(0), last) is not none { return false }

  var counting = start

  // allow(slow-guard): the list has just one formula for each loop around this one
  counting.cases.last_rounds.push(last)
  passed = counter(start.cases.last_rounds.size)
  rounds = @bear_out(cycle, site, counting, passed, edit steps) else return false

  var finish = advance(start, steps, last.plus(number(1)))
  doubts = rounds.doubts(site, start.cases.operands)
  finish.trail = followed_by(finish.trail, doubts)
  closing = @try_round(cycle, site, finish)
  if not closing.ends.is_empty() or not closing.turns.is_empty() { return false }
  @keep_rounds(rounds.record, doubts)
  @keep(closing.record)
  for turn in rounds.turns {
    if not @count_rest(last, cycle, site, turn, steps, start.cases.last_rounds.size) {
      @give_up(site, turn, :uncounted_loop)
    }
  }

  true
}

// Follows the rounds after a turn, which may have come in any round of the loop at `level`. If they
// keep to the same steps, then a turn in the first round stands for them all.
fn Walker.count_rest(
  edit self,
  last: Formula,
  cycle: Loop,
  site: Site,
  turn: Path,
  steps: Steps,
  level: Size,
) -> Bool {
  own = Steps {
    height: steps.height,
    variables: turn.variables.map(((id, _)) => (id, steps.of(id) else whole(0))),
  }

  var second = advance(turn, own, counter(level).times(whole(-1)))
  if second.height.counters.size > level { return false }
  second.cases.last_rounds.truncate(level)
  second.variables = second.variables.filter_map(((id, value)) => {
    is_steady = (value.as_number() else value.length()) is not some(n) or n.counters.size <= level
    (id, if is_steady { value } else { try advance_value(value, none) })
  })

  longer = second.cases.where_may_exceed(last, number(0))
  all = second.cases.operands
  for operands in longer.map(span => all.outside(span)) else [all] {
    @unroll(cycle, site, second.within(operands), 1)
  }

  longer is not some(span)
    or @count_to(last.minus(number(1)), cycle, site, second.within(span), own)
}

// A loop needs no count if every round leaves the height as it was.
fn Walker.settle(edit self, cycle: Loop, site: Site, start: Path) -> Bool {
  var steps = Steps {
    height: whole(0),
    variables: start.variables.map(((id, _)) => (id, whole(0))),
  }

  rounds = @bear_out(cycle, site, start, number(0), edit steps) else return false
  doubts = rounds.doubts(site, start.cases.operands)
  @keep_rounds(rounds.record, doubts)
  for turn in rounds.turns {
    @follow_rounds(cycle, site, Path { ..turn, trail: followed_by(turn.trail, doubts) })
  }

  true
}

// The inductive step: if `passed` rounds have each taken these steps, so does the next. A variable
// that doesn't is dropped, and so has no formula. Returns that round, or none if the
// height doesn't keep to its step, or it rewrites more than those before it.
fn Walker.bear_out(
  edit self,
  cycle: Loop,
  site: Site,
  start: Path,
  passed: Formula,
  edit steps: Steps,
) -> Trial? {
  loop {
    trial = @try_round(cycle, site, advance(start, steps, passed))
    expected = advance(start, steps, passed.plus(number(1)))
    if trial.ends.any(end => not end.cases.are_equal(end.height, expected.height)) { return none }
    if trial.ends.any(end => end.rewrites != start.rewrites) { return none }
    if start.progress.is_decoding and trial.ends.any(end => not end.progress.is_decoding) {
      return none
    }

    guessed = steps.variables.size
    steps.variables.retain(
      ((id, _)) => trial.ends.all(end => end.has_value(id, expected.value_of(id)))
    )
    if steps.variables.size == guessed { return trial }
  }
}

fn steps_between(start: Path, next: Path) -> Steps? {
  Steps {
    height: try next.height.minus(start.height).as_constant(),
    variables: start.variables.filter_map(
      ((id, value)) => (id, try step_of(value, next.value_of(id)))
    ),
  }
}

fn step_of(before: Value, after: Value) -> Integer? {
  match (before, after) {
    (:number(a), :number(b)) | (:list(a), :list(b)) => b.minus(a).as_constant()
    else => if before == after { whole(0) } else { none }
  }
}

// Returns how things stand after this many rounds.
fn advance(start: Path, steps: Steps, rounds: Formula) -> Path {
  variables = start.variables.filter_map(
    ((id, value)) => (id, try advance_value(value, steps.of(id).map(step => rounds.times(step))))
  )

  Path { ..start, height: start.height.plus(rounds.times(steps.height)), variables }
}

fn advance_value(value: Value, change: Formula?) -> Value? {
  match (value, change) {
    (:number(n), some(added)) => :number(n.plus(added))
    (:list(length), some(added)) => :list(length.plus(added))
    (_, some(_)) => value
    (:number(_) | :varying, none) => :varying
    (_, none) => none
  }
}

// Past either of these, following a loop round by round would take too long.
const max_unrolled_rounds = 64
const max_unrolled_paths = 32

// A loop of fixed length is followed to its end. Any other is followed just far enough to show the
// mistakes that it makes when it runs once.
fn rounds_to_unroll(pace: Pace, cases: Cases) -> Int {
  for rounds in 2..=max_unrolled_rounds + 1 {
    spent = constant(pace.stride.mul_int(rounds - 1))
    if cases.where_may_reach(pace.margin, spent) is none { return rounds }
    if pace.margin.as_constant() is none and not cases.operands.is_single() { break }
  }

  2
}

// Follows the rounds one by one. A path that's still in the loop after that is a gap, unless it
// has turned.
fn Walker.unroll(edit self, cycle: Loop, site: Site, start: Path, rounds: Int) {
  var paths: List<Path> = [start]
  for _ in 0..rounds {
    if paths.size > max_unrolled_paths { break }
    var ends = List<Outcome>()
    for path in take paths { ends.append(outcomes_of(@round(cycle, site, path))) }

    paths = paths_of(@thin_out(ends, site))
  }

  for path in paths {
    if bearing_of(path) == bearing_of(start) {
      @give_up(site, path, :uncounted_loop)
    } else {
      @follow_rounds(cycle, site, path)
    }
  }
}
