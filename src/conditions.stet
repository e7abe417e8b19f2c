// Follows branches. A condition that can't be decided goes both ways.
part of walk

type Branches { yes: List<Path> = [], no: List<Path> = [] }

fn Walker.decide(edit self, id: ExprId, take path: Path) -> Branches {
  if not @descend() { return Branches {} }

  // Where the second half of `a && b` or `a || b` settles it, the first made no difference.
  Marks { stage, attribution } = marks_of(path)
  engine = @engine
  branches = match engine.program.expr(id).form {
    :negation(inner) => {
      Branches { yes, no } = @decide(inner, path)
      Branches { yes: no, no: yes }
    }
    :both(left, right) => {
      first = @decide(left, path)
      second = @decide_all(right, staged(first.yes, stage))
      no = merge_paths(first.no + @settled_by(right, second.no, attribution))
      Branches { yes: with_shortcuts_of(second.yes, first.yes), no }
    }
    :either(left, right) => {
      first = @decide(left, path)
      second = @decide_all(right, staged(first.no, stage))
      yes = merge_paths(first.yes + @settled_by(right, second.yes, attribution))
      Branches { yes, no: with_shortcuts_of(second.no, first.no) }
    }
    else => @decide_simple(id, path)
  }

  @ascend()
  branches
}

fn Walker.decide_all(edit self, id: ExprId, take paths: List<Path>) -> Branches {
  var all = Branches {}
  for at, path in take paths {
    if at > 0 and not @take_step() { break }
    Branches { yes, no } = @decide(id, path)
    all.yes.append(yes)
    all.no.append(no)
  }

  if all.yes.size + all.no.size <= max_sharp_paths { return all }
  site = @engine.program.expr(id).site
  Branches {
    yes: paths_of(@thin_out(outcomes_of(take all.yes), site)),
    no: paths_of(@thin_out(outcomes_of(take all.no), site)),
  }
}

// Decides a condition that has no `!`, `&&` or `||` at its top.
fn Walker.decide_simple(edit self, id: ExprId, take path: Path) -> Branches {
  engine = @engine
  expr = engine.program.expr(id)
  parts: List<ExprId> = if expr.form is :compare(_, left, right) { [left, right] } else { [id] }
  trail_before = path.trail.size
  var all = Branches {}
  for outcome in @evaluate_all(parts, path) {
    if outcome.values.any(value => value is :stack(_)) {
      @give_up(expr.site, outcome.path, :whole_stack)
      continue
    }

    solution = @solve_condition(expr.form, parts, outcome)
    marking = @marking_of(id, trail_before, outcome)
    for (truth, spans) in [(true, solution.yes[..]), (false, solution.no[..])] {
      for span in spans {
        var branch = outcome.path.within(span)
        @note_choice(expr, truth, solution, marking, edit branch)
        @mark_branch(marking, edit branch)
        if truth { all.yes.push(branch) } else { all.no.push(branch) }
      }
    }
  }

  Branches { yes: merge_paths(all.yes), no: merge_paths(all.no) }
}

// The operands for which a condition may be true, and those for which it may be false. It's a
// choice if it may be either for one operand, and then there may be a `doubt` that both can happen.
data Solution { yes: List<Span>, no: List<Span>, is_choice: Bool, doubt: Doubt? }

// `outcome` has the values of the condition's `parts`.
fn Walker.solve_condition(self, condition: Form, parts: [ExprId], outcome: Outcome) -> Solution {
  // A nil pointer equals the word `nil`, but not an interface that's nil.
  names_nil = parts.any(side => @engine.program.expr(side).form is :nil)
  sides = outcome.values.map(value => if value is :typed_nil and not names_nil {
    Value.unknown
  } else {
    value.plain()
  })

  cases = outcome.path.cases
  label = if sides.all(side => side is :number(_)) { none } else { @label_in(condition) }
  (yes, no) = match condition {
    :compare(comparison, _, _) => if @compare_names(comparison, label) is some(truth) {
      solve(:equal, :flag(truth), :flag(true), cases)
    } else {
      solve(comparison, sides[0], sides[1], cases)
    }
    else => solve(:equal, sides[0], :flag(true), cases)
  }

  is_choice = yes.any(a => no.any(b => a.intersect(b) is not none))
  doubt: Doubt? = match outcome.values {
    _ if not is_choice => none
    [a, b] if tests_counter(a, b) => :counter
    else => label.map(_ => Doubt.constant)
  }

  Solution { yes, no, is_choice, doubt }
}

// Adds a branch to its path's trail, if there was a choice or the opcode made one.
fn Walker.note_choice(
  self,
  condition: Expr,
  truth: Bool,
  solution: Solution,
  marking: Marking,
  edit branch: Path,
) {
  if not solution.is_choice and not marking.is_shortcut { return }
  branch.trail.push_unique(Choice {
    site: condition.site,
    outcome: truth,
    doubt: solution.doubt,
    is_guess: solution.is_choice and marking.is_any(),
  })

  if solution.is_choice {
    @learn(condition.form, truth, marking.is_shortcut, edit branch)
  }
}

// Returns the operands for which a comparison may be true, and those for which it may be false.
fn solve(
  comparison: Comparison,
  left: Value,
  right: Value,
  cases: Cases,
) -> (List<Span>, List<Span>) {
  if (left, right) is (:number(a), :number(b)) { return solve_numbers(comparison, a, b, cases) }

  always: List<Span> = [cases.operands]
  is_same = match (left, right) {
    (:flag(a), :flag(b)) => a == b
    (:nil | :typed_nil, :nil) | (:nil, :typed_nil) => true
    (:nil, :not_nil | :machine) | (:not_nil | :machine, :nil) => false
    (:nil, :clue(:pointer(:sure))) | (:clue(:pointer(:sure)), :nil) => false
    else => return (always, always)
  }

  if is_same == (comparison is :equal) { (always, []) } else { ([], always) }
}

spec fn is_true(comparison: Comparison, a: Int, b: Int) -> Bool {
  match comparison {
    :less => a < b
    :at_most => a <= b
    :greater => a > b
    :at_least => a >= b
    :equal => a == b
    :unequal => a != b
  }
}

fn solve_numbers(
  comparison: Comparison,
  a: Formula,
  b: Formula,
  cases: Cases,
) -> (List<Span>, List<Span>) {
  // The branch that a real run takes is never ruled out.
  claim every case: Case {
    if cases.allows(case) {
      if is_true(comparison, a.value(case), b.value(case)) {
        any span in result.0 { span.holds(case.operand) }
      } else {
        any span in result.1 { span.holds(case.operand) }
      }
    }
  }

  // Between constants, such as opcodes, or formulas in the operand, no other branch is taken.
  claim if a.is_in_operand_alone() and b.is_in_operand_alone() {
    every n: Whole {
      truth = is_true(comparison, a.linear.value(n), b.linear.value(n))
      (every span in result.0 { truth or not span.holds(n) })
        and (every span in result.1 { not truth or not span.holds(n) })
    }
  }

  below = spans([cases.where_may_exceed(b, a)])
  above = spans([cases.where_may_exceed(a, b)])
  at_most = cases.where_may_reach(b, a)
  at_least = cases.where_may_reach(a, b)
  same = if (at_most, at_least) is (some(x), some(y)) { spans([x.intersect(y)]) } else { [] }
  match comparison {
    :less => (below, spans([at_least]))
    :at_most => (spans([at_most]), above)
    :greater => (above, spans([at_most]))
    :at_least => (spans([at_least]), below)
    :equal => (same, below + above)
    :unequal => (below + above, same)
  }
}

fn spans(found: [Span?]) -> List<Span> { found.filter_map(span => span) }

// Remembers what a choice showed about a variable, so that a second test of it goes the same way.
fn Walker.learn(self, condition: Form, truth: Bool, tests_opcode: Bool, edit path: Path) {
  program = @engine.program
  match condition {
    :variable(variable) =>
      path.store(@engine, variable, if tests_opcode { :opcode_flag(truth) } else { :flag(truth) })
    :compare(comparison, left, right) => {
      sides = (program.expr(left).form, program.expr(right).form)
      if sides is (:variable(variable), :nil) | (:nil, :variable(variable))
          and path.value_of(variable) is :unknown | :clue(:constant) | :offset(_) {
        path.store(@engine, variable, if truth == (comparison is :equal) { :nil } else { :not_nil })
      }
    }
    else => {}
  }
}

fn Walker.evaluate_condition(edit self, id: ExprId, take path: Path) -> List<Outcome> {
  Branches { yes, no } = @decide(id, path)
  yes.flat_map(each => only(each, :flag(true))) + no.flat_map(each => only(each, :flag(false)))
}

fn Walker.run_branch(
  edit self,
  condition: ExprId,
  then: StatementId,
  otherwise: StatementId,
  take path: Path,
) -> List<Path> {
  before = marks_of(path)
  Branches { yes, no } = @rejoin(@decide(condition, path), then, [otherwise], before)
  @run_all(then, yes) + @run_all(otherwise, no)
}

fn Walker.run_switch(edit self, switch: Switch, take path: Path) -> List<Path> {
  earlier = @record.exits.size
  before = marks_of(path)
  bodies = switch.clauses.map(clause => clause.body) + [switch.otherwise]
  var undecided: List<Path> = [path], after = List<Path>()
  for at, clause in switch.clauses {
    var chosen = List<Path>()
    for test in clause.tests {
      Branches { yes, no } = @decide_all(test, undecided)
      chosen.append(yes)
      undecided = no
    }

    rest = bodies[at + 1..]
    Branches { yes, no } =
      @rejoin(Branches { yes: chosen, no: undecided }, clause.body, rest, before)
    undecided = no
    after.append(@run_all(clause.body, merge_paths(yes)))
  }

  after + @run_all(switch.otherwise, undecided) + @take_exits(:broke(switch.target), earlier)
}

// Returns the paths that have left this way since the record had `earlier` exits, which have now
// arrived.
fn Walker.take_exits(edit self, ending: Ending, earlier: Size) -> List<Path> {
  var arrived = List<Path>()
  for exit in take @record.exits.split_off(earlier) {
    if exit.ending == ending { arrived.push(exit.path) } else { @record.exits.push(exit) }
  }

  arrived
}
