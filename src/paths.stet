// What's known on one path through a handler, and how paths that have come to the same are merged.
import big { Integer }
import ./engine { Engine }
import ./formula { Cases, Formula, number }
import ./jump_state { Attribution, Clue, Course, JumpState, Reading }
import ./linear { Span, whole }
import ./offset { Offset }
import ./progress { Progress }
import ./syntax { FunctionId, Kind, Program, Site, StatementId, VariableId }

pub type Value =
  | unknown
  | number(Formula)
  | varying  // A number that changes with the rounds of a loop that's running, but has no formula.
  | flag(Bool)
  | opcode_flag(Bool)  // Before the dispatch switch, one that's as it is because of the opcode.
  | nil
  | typed_nil  // It equals nil, but may not once it's put in an interface.
  | not_nil
  | list(length: Formula)
  | machine                  // A pointer to the machine that the handler was given.
  | instruction(Running)     // The instruction that's being run, or a pointer to it.
  | stack(length: Formula?)  // The machine's stack, from its bottom.
  | clue(Clue)               // Only a path that has a jump state has these.
  | offset(Offset)           // Only a path that seeks locals has these.

// It's `open` unless it's a copy that no store to an instruction's fields can reach.
pub data Running { opcode: Integer? = none, is_open: Bool = false }

// The fields of the instruction that a store may have reached, and whether one has set the base of
// any frame.
pub data Rewrites { opcode: Bool = false, operand: Bool = false, base: Bool = false }

pub fn Rewrites.add(edit self, more: Rewrites) {
  @opcode = @opcode or more.opcode
  @operand = @operand or more.operand
  @base = @base or more.base
}

pub fn Value.as_number(self) -> Formula? {
  if self is :number(n) { n } else { none }
}

pub fn Value.plain(self) -> Value {
  if self is :opcode_flag(truth) { :flag(truth) } else { self }
}

pub fn Value.as_offset(self, cases: Cases) -> Offset? {
  if self is :offset(offset) { offset } else { Offset.of(try @as_number(), cases) }
}

pub fn Value.is_constant(self) -> Bool {
  self is :clue(:constant) or self is :number(n) and n.as_constant() is not none
}

// Says whether comparing two values would tell one round of a loop from another.
pub fn tests_counter(left: Value, right: Value) -> Bool {
  match (left, right) {
    (:number(a), :number(b)) => not a.minus(b).counters.is_empty()
    (:number(_) | :varying, :number(_) | :varying) => true
    else => false
  }
}

pub fn Value.length(self) -> Formula? {
  match self {
    :nil => number(0)
    :list(length) => length
    :stack(length) => length
    else => none
  }
}

// Returns what's known of a value once it's in a variable.
pub fn Value.stored_in(self, engine: Engine, variable: VariableId) -> Value {
  if engine.lasting_errors.has(variable) {
    kept = @held_as(engine.program.variable(variable).type_kind)
    if kept.plain() is :not_nil | :flag(false) { return kept }
  }

  @held_as(engine.kinds.of(variable))
}

fn Value.held_as(self, kind: Kind) -> Value {
  match (kind, self) {
    (:integer, :number(_) | :varying) | (:slice, :list(_)) => self
    (:flag | :imported, :flag(_) | :opcode_flag(_)) => self
    (:integer | :imported, :offset(_)) => self
    (_, :offset(_)) => :unknown
    (:untracked, :clue(:pointer(_))) => :clue(:pointer(:possible))
    (:integer | :imported, :clue(_)) | (_, :clue(:pointer(_))) => self
    (:untracked, :clue(:reading(reading))) => :clue(:reading(Reading { ..reading, added: none }))
    (:untracked, :clue(_)) => self
    (_, :clue(_)) => :unknown
    (:slice, :nil) => :list(number(0))
    (:pointer | :imported, :nil) | (:pointer, :typed_nil) => :typed_nil
    (:pointer, :machine) | (:interface, :nil) | (:record, :instruction(_)) => self
    (:pointer | :record | :open_record | :imported, :not_nil) => self
    (:pointer | :open_record, :instruction(running)) =>
      :instruction(Running { ..running, is_open: true })
    (:interface, :unknown | :typed_nil) => :unknown
    (:interface, _) => :not_nil
    else => :unknown
  }
}

// A condition that could have gone either way, and the way that it went. Before the dispatch
// switch, a test of the opcode counts as one. It's a guess if the audit can't tell which way it
// goes.
pub data Choice { site: Site, outcome: Bool, doubt: Doubt? = none, is_guess: Bool = false }

// Why a path may not exist. A test of a loop's counter, for one, really goes each way only in
// certain rounds. `reason` continues a sentence that begins with the choice's code.
pub table Doubt | reason: Str {
  counter       | "depends on a loop's counter, so the loop can't be counted"
  constant      | "compares the opcode with a constant, and their numbers aren't both known"
  shortcut      | "may let it skip the dispatch switch"
  recovery      | "may panic, and may not recover"
}

pub data Path {
  cases: Cases,
  height: Formula,
  variables: List<(VariableId, Value)> = [],  // Those that are known, in order of their ids.
  trail: List<Choice> = [],
  progress: Progress = Progress.new(is_clause: false),
  // Whether the next call that reads an operand reads the one in the table.
  may_fetch: Bool = false,
  rewrites: Rewrites = Rewrites {},
  // The first call that may panic, of those that the function it's in has deferred.
  late_panic: (FunctionId, Site)? = none,
  jump_state: JumpState? = none,
  seeks_locals: Bool = false,
}

pub fn Path.course(self) -> Course { @jump_state?.course else :stays }

pub fn Path.attribution(self) -> Attribution? { @jump_state?.attribution }

pub fn Path.value_of(self, variable: VariableId) -> Value {
  (_, value) = @variables.first_where(((id, _)) => id == variable) else return :unknown
  value
}

pub fn Path.doubts(self) -> List<Choice> { @trail.filter(choice => choice.doubt is not none) }

// The first doubt in a trail is the one that's reported.
pub fn Path.doubted(take self, site: Site, doubt: Doubt) -> Path {
  first = Choice { site, outcome: true, doubt }
  Path { ..self, trail: [first] + @trail.filter(choice => choice != first) }
}

pub fn Path.has_value(self, variable: VariableId, expected: Value) -> Bool {
  match (@value_of(variable), expected) {
    (:number(a), :number(b)) | (:list(a), :list(b)) => @cases.are_equal(a, b)
    (actual, _) => actual == expected
  }
}

pub fn Path.store(edit self, engine: Engine, variable: VariableId, value: Value) {
  @variables.retain(((id, _)) => id != variable)
  var kept = value.stored_in(engine, variable)
  if kept is :unknown and @jump_state is not none and value.is_constant() {
    kept = :clue(:constant)
  }

  if kept is :unknown { return }
  @variables.insert(@variables.partition_point(((id, _)) => id < variable), (variable, kept))
}

// Paths that differ only in variables that are no longer needed can then be merged.
pub fn Path.forget_after(edit self, program: Program, finished: StatementId) {
  @variables.retain(((id, _)) => program.variable(id).last_use > finished)
}

// Drops the counters of loops that have ended, unless the path or its `results` still depend on
// them.
pub fn Path.drop_counters(edit self, open_loops: Size, results: [Value]) {
  var needed = max(open_loops, @height.counters.size)
  for value in @variables.map(((_, value)) => value) + results {
    if (value.as_number() else value.length()) is some(known) {
      needed = max(needed, known.counters.size)
    }
  }

  @cases.last_rounds.truncate(needed)
}

// Returns this path for just some of its operands.
pub fn Path.within(self, operands: Span) -> Path {
  Path { ..self, cases: Cases { ..@cases, operands } }
}

// A path, with the values of the expressions that were just evaluated on it.
pub data Outcome { path: Path, values: List<Value> = [] }

// Merges the outcomes that differ only in how they were reached, or are for neighboring operands.
pub fn merge(take outcomes: List<Outcome>) -> List<Outcome> {
  if outcomes.size < 2 { return outcomes }

  var groups = Map<Outcome, List<Outcome>>()
  for outcome in take outcomes {
    var key = Outcome { ..outcome, path: outcome.path.within(any_operand()) }
    key.path.trail = []
    groups.get_or_insert(key, []).push(outcome)
  }

  groups.values().flat_map(group => join_neighbors(group))
}

fn any_operand() -> Span { Span { first: whole(0), last: whole(0) } }

fn join_neighbors(take alike: List<Outcome>) -> List<Outcome> {
  alike.sort_with((a, b) => a.path.cases.operands.first.compare(b.path.cases.operands.first) < 0)
  var joined = List<Outcome>()
  for outcome in take alike {
    if joined.last() is some(last) and join(last.path, outcome.path) is some(path) {
      joined[joined.size - 1].path = path
    } else {
      joined.push(outcome)
    }
  }

  joined
}

// The joined path needs one trail that leads to it for all of its operands.
fn join(a: Path, b: Path) -> Path? {
  operands = try a.cases.operands.join(b.cases.operands)
  if a.cases.operands == b.cases.operands {
    return Path { ..a, trail: either_trail(a.trail, b.trail) }
  }

  if a.trail == b.trail { return a.within(operands) }
  if operands == a.cases.operands { a } else if operands == b.cases.operands { b } else { none }
}

// If the two differ just in the outcome of one choice, then that choice made no difference.
fn either_trail(a: [Choice], b: [Choice]) -> List<Choice> {
  if a.size != b.size {
    return if b.size < a.size { b } else { a }
  }

  // In deeply nested code, the two have a long start in common.
  var same = 0
  while same < a.size and a[same] == b[same] { same += 1 }

  [odd] = a[same..].filter(choice => not b.has(choice)) else return a
  if b.any(other => other.site == odd.site) { a.filter(choice => choice != odd) } else { a }
}

// Forgets each variable that differs between paths of the same height, so that they can be merged.
// The instruction is kept, so that a store over it is still noticed.
pub fn blur(take outcomes: List<Outcome>) -> List<Outcome> {
  var common = Map<Formula, List<(VariableId, Value)>>()
  for outcome in outcomes {
    known = outcome.path.variables
    common.get_or_insert(outcome.path.height, known).retain(binding => known.has(binding))
  }

  for edit outcome in outcomes {
    shared = common[outcome.path.height]
    loses_step = outcome.path.variables.any(
      binding => (binding.1 is :clue(_) or binding.1.is_constant()) and not shared.has(binding)
    )

    outcome.path.variables.retain(binding => binding.1 is :instruction(_) or shared.has(binding))
    if loses_step and edit outcome.path.jump_state is some(state) { state.is_blurred = true }
  }

  outcomes
}
