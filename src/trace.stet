// Gives a term to each expression in a dispatch switch's round, and in the helpers that it calls.
// This goes over the code just once for all instructions, and joins the paths wherever they meet.
import ./call_graph { CallGraph }
import ./rounds { Round }
import ./syntax { ExprId, FunctionId, Loop, PlaceId, Program, StatementId, Switch, Target }
import ./terms { Node, Term, Terms }

// `tag` is the switch's, unless no path gets there. The first activation is the round's own.
// `cases` has the first term that was made in the switch's cases, and the first after them.
pub data Trace {
  terms: Terms,
  tag: Term?,
  activations: List<Activation>,
  bytes: Set<Term>,
  cases: (Int, Int)?,
  forks: Set<Term>,  // The terms that were made where the two sides of an `if` meet.
}

// One call of a function. Its own calls lead to other activations, if they were traced.
pub data Activation {
  function: FunctionId,
  visits: List<Visit> = [],
  calls: Map<ExprId, Int> = Map(),
}

pub data Visit { expr: ExprId, term: Term, is_dispatched: Bool, is_in_case: Bool }

// A place that isn't here is as it was at the start.
type Versions = Map<PlaceId, Term>

// How things stand at one point. `tests` are the conditions that decided whether it's reached.
data Scene { versions: Versions = Map(), tests: List<Term> = [], is_dispatched: Bool = false }

// How a statement is left early, by a `return`, a `break` or a `continue`.
type Escape = returned | broke(Target) | continued(Target)

// All that a function may do, itself or through any other. It's `traceable` unless it may go
// somewhere that its statements don't show.
data Footprint { reads: List<PlaceId>, stores: List<PlaceId>, is_traceable: Bool }

type Tracer {
  program: read Program,
  round: read Round,
  calls: read CallGraph,
  terms: Terms = Terms.new(),
  tag: Term? = none,
  cases: (Int, Int)? = none,
  forks: Set<Term> = Set(),
  activations: List<Activation>,
  bytes: Set<Term> = Set(),  // The values that were read from a place that holds a byte.
  snapshots: List<Versions> = [],
  activation: Int = 0,
  active: List<FunctionId>,
  escapes: List<(Escape, Scene)> = [],
  footprints: Map<FunctionId, Frozen<Footprint>> = Map(),
  effort: Size = 0,
}

// Once one of the round's calls has taken this many steps, the helpers in it are only summed up.
const effort_before_switch = 2_000
const effort_after_switch = 100

pub fn trace(program: Program, calls: CallGraph, round: Round) -> Trace {
  var tracer = Tracer {
    program,
    round,
    calls,
    activations: [Activation { function: round.function }],
    active: [round.function],
  }

  // A loop is in a block with its setup, which says what list a `range` is over.
  body = program.body_of(round.function)
  around = program.enclosing(round.outline(program), body.block)
  _ = tracer.run(around.get(1) else body.block, Scene {})
  Trace {
    terms: tracer.terms,
    tag: tracer.tag,
    activations: tracer.activations,
    bytes: tracer.bytes,
    cases: tracer.cases,
    forks: tracer.forks,
  }
}

fn Tracer.spend(edit self) { @effort = max(@effort - 1, 0) }

// Statements

// Returns none if nothing goes on to the next statement.
fn Tracer.run(edit self, id: StatementId, take scene: Scene) -> Scene? {
  program = @program
  if @round.skipped.has(id) {
    for place in @stores_in(id) { scene.versions[place] = @terms.choose([]) }
    return scene
  }

  @spend()
  (first_test, first_escape) = (scene.tests.size, @escapes.size)
  match program.statement(id).action {
    :evaluate(expr) => _ = @evaluate(expr, edit scene)
    :assign(targets, values) => @assign(targets, values, edit scene)
    :block(steps) => for step in steps { scene = try @run(step, scene) }
    :branch(condition, then, otherwise) => {
      scene.tests.push(@evaluate(condition, edit scene))

      // allow(repeated-copy): each side needs a scene of its own
      ends = [@run(then, scene), @run(otherwise, scene)]
      first_term = @terms.nodes.size
      after = @join(ends.filter_map(end => copy end), first_test)
      for at in first_term..@terms.nodes.size { @forks.add(Term(at)) }
      return after
    }
    :switch(switch) => {
      first_term = @terms.nodes.size
      ends = @run_clauses(id, switch, scene)
      after = @join(ends + @take_escapes(:broke(switch.target), first_escape), first_test)
      if id == @round.dispatcher.switch { @cases = (first_term, @terms.nodes.size) }
      return after
    }
    :repeat(cycle) => return @run_loop(id, cycle, scene)
    :next_round(target) => return @escape(:continued(target), scene)
    :leave(target) => return @escape(:broke(target), scene)
    :finish(_) => return @escape(:returned, scene)
    :go_to(_, _) => return none  // The audit goes no further either.
    :postpone(_, _) => {}
  }

  scene
}

fn Tracer.escape(edit self, escape: Escape, take scene: Scene) -> Scene? {
  @escapes.push((escape, scene))
  none
}

fn Tracer.take_escapes(edit self, escape: Escape, first: Size) -> List<Scene> {
  var arrived = List<Scene>()
  for (taken, scene) in take @escapes.split_off(first) {
    if taken == escape { arrived.push(scene) } else { @escapes.push((taken, scene)) }
  }

  arrived
}

fn Tracer.run_clauses(
  edit self,
  id: StatementId,
  switch: Switch,
  take scene: Scene,
) -> List<Scene> {
  var tests = List<Term>()
  for test in switch.clauses.flat_map(clause => copy clause.tests) {
    var tested = copy scene
    tests.push(@evaluate(test, edit tested))
    scene = @either(scene, tested)
  }

  // Each test compares the tag with a label.
  if id == @round.dispatcher.switch and tests.first() is some(test) {
    @tag = @terms.node(test).sources.first()
    scene.is_dispatched = true
  }

  scene.tests.push(@terms.mix([], tests))

  // A clause that falls through ends with the next one, and is numbered after it.
  bodies = Set.of(switch.clauses.map(clause => clause.body) + [switch.otherwise])
  var ends = List<Scene>(), fallen = Map<StatementId, Scene>()
  for body in reverse bodies.keys().sorted() {
    start = if fallen.swap_remove(body) is some(above) { @either(scene, above) } else { copy scene }
    if @program.statement(body).action is :block([own, next]) and bodies.has(next) {
      if @run(own, start) is some(end) { fallen[next] = end }
    } else if @run(body, start) is some(end) {
      ends.push(end)
    }
  }

  ends
}

// One round stands for them all, so whatever may change is new at its start and after its end. The
// interpreter's own loop isn't closed, since what its last round did is another instruction's.
fn Tracer.run_loop(edit self, id: StatementId, cycle: Loop, take scene: Scene) -> Scene? {
  (first_test, first_escape) = (scene.tests.size, @escapes.size)
  is_interpreter = id == @round.dispatcher.enclosing_loop
  var heads = List<(PlaceId, Term)>()
  for place in @stores_in(id) {
    head = @terms.choose(if is_interpreter { [] } else { [@version(place, scene)] })
    scene.versions[place] = head
    heads.push((place, head))
  }

  scene.tests.push(@evaluate(cycle.condition, edit scene))
  ends = [@run(cycle.body, scene)].filter_map(end => copy end)
    + @take_escapes(:continued(cycle.target), first_escape)
  last = if @join(ends, first_test + 1) is some(end) { @run(cycle.post, end) } else { none }
  if is_interpreter { return none }

  exits = [scene] + @take_escapes(:broke(cycle.target), first_escape)
  tests = exits.flat_map(exit => copy exit.tests[first_test..])
  var after = try @join(exits, first_test)
  for (place, head) in heads {
    if last is some(end) { @terms.widen(head, @version(place, end), tests) }
    after.versions[place] = @terms.choose([@version(place, after)])
  }

  after
}

// What differs between the scenes depends on their tests, from `first_test` on.
fn Tracer.join(edit self, take scenes: List<Scene>, first_test: Size) -> Scene? {
  if scenes.size < 2 { return scenes.pop() }

  var found = Map<PlaceId, List<Term>>()
  for scene in scenes {
    for place, term in scene.versions { found.get_or_insert(place, []).push(term) }
  }

  test = @terms.mix([], scenes.flat_map(scene => copy scene.tests[first_test..]))
  var joined = Scene {
    tests: scenes[0].tests[..first_test],
    is_dispatched: scenes.all(scene => scene.is_dispatched),
  }

  for place, terms in found {
    var distinct = Set.of(terms)
    if terms.size < scenes.size { distinct.add(@version(place, Scene {})) }
    joined.versions[place] = if distinct.size == 1 {
      terms[0]
    } else {
      @terms.choose(distinct.keys(), [test])
    }
  }

  joined
}

// Joins a scene with one in which a little more may have been evaluated.
fn Tracer.either(edit self, take before: Scene, take after: Scene) -> Scene {
  if before.versions == after.versions { return before }
  first_test = before.tests.size
  @join([before, after], first_test) else panic("there are scenes to join")
}

fn Tracer.assign(edit self, targets: [ExprId], values: [ExprId], edit scene: Scene) {
  program = @program
  owners = targets.map(id => program.expr(id).form.parts().map(part => @evaluate(part, edit scene)))
  results = if values is [only] {
    @evaluate_results(only, targets.size, edit scene)
  } else {
    values.map(value => @evaluate(value, edit scene))
  }

  for at, target in targets {
    if program.place_of(target) is some(place) {
      @store(place, owners[at], results[at], edit scene)
    }
  }
}

// Places

fn Tracer.version(edit self, place: PlaceId, scene: Scene) -> Term {
  scene.versions.get(place) else @terms.share(Node { shape: :start(place) })
}

// `owner` has a field's struct, or an element's list and position.
fn Tracer.load(edit self, place: PlaceId, owner: [Term], scene: Scene) -> Term {
  version = @version(place, scene)
  kind = @program.place(place).kind
  if kind is :plain | :copied | :record { return version }

  [whole, ..] = owner else return @terms.add(Node { shape: :any_in(place), influences: [version] })
  if kind is :field and copy @terms.node(whole).shape is :snapshot(original, taken) {
    return @load(place, [original], Scene { versions: @snapshots[taken] })
  }

  if @terms.node(version).shape is :store(stored_in, value) and stored_in == whole { return value }
  @terms.share(Node {
    shape: :load(place, version, whole, owner.get(1)),
    influences: [version] + owner,
  })
}

fn Tracer.store(edit self, id: PlaceId, owner: [Term], value: Term, edit scene: Scene) {
  place = @program.place(id)
  is_snapshot = @terms.node(value).shape is :snapshot(_, _)
  version = match place.kind {
    :plain => if is_snapshot { @terms.choose([value]) } else { value }
    :record => @terms.choose([value])
    :copied => if is_snapshot {
      value
    } else {
      @snapshots.push(scene.versions)
      @terms.add(Node { shape: :snapshot(value, @snapshots.size - 1), sources: [value] })
    }
    :field | :elements => {
      is_exact = place.kind is :field and place.overlaps.is_empty() and not is_snapshot
      shape = terms.Shape.store(if is_exact { owner.first() } else { none }, value)
      @terms.add(Node { shape, sources: [@version(id, scene), value], influences: owner })
    }
  }

  scene.versions[id] = version
  for other in place.overlaps { @maybe_store(other, value, edit scene) }
}

fn Tracer.maybe_store(edit self, place: PlaceId, value: Term, edit scene: Scene) {
  // After the switch, all that matters is whether what was read or set before still holds.
  if scene.is_dispatched and not scene.versions.has(place) and not @terms.has(:start(place)) {
    return
  }

  sources: List<Term> = [@version(place, scene), value]
  is_variable = @program.place(place).kind is :plain | :copied | :record
  scene.versions[place] =
    @terms.add(Node { shape: if is_variable { :choice } else { :store(none, value) }, sources })
}

fn Tracer.with_overlaps(self, places: [PlaceId]) -> List<PlaceId> {
  Set.of(places + Set.of(places).keys().flat_map(id => copy @program.place(id).overlaps)).keys()
}

// Returns all that a statement may store to.
fn Tracer.stores_in(self, id: StatementId) -> List<PlaceId> {
  program = @program
  statements = program.statements_in(id)
  var stored =
    program.exprs_of(statements).filter(expr => program.expr(expr).form is :overwrite_elements)
  for statement in statements {
    if program.statement(statement).action is :assign(targets, _) { stored.extend(targets) }
  }

  called = @calls.reachable(program.calls_of(statements)).keys()
  @with_overlaps(
    stored.filter_map(expr => program.place_of(expr))
      + called.flat_map(callee => copy program.function(callee).stores)
  )
}

// Expressions

fn Tracer.evaluate(edit self, id: ExprId, edit scene: Scene) -> Term {
  @evaluate_results(id, 1, edit scene)[0]
}

// Returns `count` terms, and at least one.
fn Tracer.evaluate_results(edit self, id: ExprId, count: Size, edit scene: Scene) -> List<Term> {
  program = @program
  expr = program.expr(id)
  @spend()
  var results = match expr.form {
    :both(left, right) | :either(left, right) => {
      first = @evaluate(left, edit scene)
      var tested = Scene { ..scene, tests: scene.tests + [first] }
      second = @evaluate(right, edit tested)
      scene = @either(scene, tested)
      [@terms.mix([first, second])]
    }
    form => {
      parts = form.parts().map(part => @evaluate(part, edit scene))
      if form is :call(callee, _) {
        @call(id, callee, parts, max(count, 1), edit scene)
      } else {
        [@combine(id, parts, edit scene)]
      }
    }
  }

  // In `v, ok := m[k]`, `ok` depends on what `v` does, but not on `v`.
  while results.size < count {
    node = copy @terms.node(results[0])
    results.push(@terms.mix([], node.sources + node.influences))
  }

  if program.place_of(id) is some(place) and program.place(place).is_byte { @bytes.add(results[0]) }
  @activations[@activation].visits.push(Visit {
    expr: id,
    term: results[0],
    is_dispatched: scene.is_dispatched,
    is_in_case: scene.is_dispatched and @cases is none,
  })

  results
}

fn Tracer.combine(edit self, id: ExprId, parts: [Term], edit scene: Scene) -> Term {
  program = @program
  expr = program.expr(id)
  for part in expr.form.parts() {
    if program.expr(part).form is :overwrite_elements and program.expr(part).place is some(place) {
      @store(place, [], @terms.mix(parts), edit scene)
    }
  }

  match expr.form {
    :number(n) => @terms.share(Node { shape: :number(n) })
    :arithmetic(operator, _, _, some(limits)) =>
      @terms.calculate(operator, parts[0], parts[1], limits)
    // A struct stands for where it is, so a pointer to it is the same.
    :convert(_, _, :lossless) | :address(_) | :member(_, :whole(_)) => parts[0]
    :convert(_, limits, :wrapping) =>
      @terms.share(Node { shape: :convert(parts[0], limits), sources: parts })
    :length(_) | :capacity(_) => @terms.add(Node { shape: :mixture, influences: parts })
    :slice(_, _, _, _) => @terms.add(Node { shape: :slice(parts[0]), influences: parts })
    :compare(_, left, right) if [left, right].any(side => program.expr(side).form is :nil) =>
      @terms.mix([], parts)
    :overwrite_elements | :other([_, ..], _) => @terms.mix(parts)
    else => if program.place_of(id) is some(place) {
      @load(place, parts, scene)
    } else {
      @terms.mix(parts)
    }
  }
}

// Calls

fn Tracer.call(
  edit self,
  site: ExprId,
  callee: FunctionId,
  arguments: [Term],
  count: Size,
  edit scene: Scene,
) -> List<Term> {
  program = @program
  if @activation == 0 {
    @effort = if scene.is_dispatched { effort_after_switch } else { effort_before_switch }
  }

  footprint = @footprint_of(callee)
  if program.function(callee).body is some(body)
      and footprint.is_traceable
      and body.parameters.size == arguments.size
      and @effort > 0
      and not @active.has(callee) {
    (caller, first_escape) = (@activation, @escapes.size)
    @activations[caller].calls[site] = @activations.size
    @activation = @activations.size
    @activations.push(Activation { function: callee })
    @active.push(callee)

    var inside = copy scene
    for at, id in body.parameters {
      @store(program.variable(id).place, [], arguments[at], edit inside)
    }

    _ = @run(body.block, inside)
    _ = @active.pop()
    @activation = caller
    if @join(@take_escapes(:returned, first_escape), scene.tests.size) is some(after) {
      scene.versions = after.versions
    }

    results = body.results.map(id => @version(program.variable(id).place, scene))
    return if results.is_empty() { [@terms.mix([])] } else { results }
  }

  @sum_up(program.function(callee).name, footprint, arguments, count, edit scene)
}

// Whatever a call gives back or stores may depend on all that it's given or may read.
fn Tracer.sum_up(
  edit self,
  name: Str,
  footprint: Footprint,
  arguments: [Term],
  count: Size,
  edit scene: Scene,
) -> List<Term> {
  reads = if scene.is_dispatched {
    []
  } else {
    footprint.reads.map(place => @load(place, [], scene))
  }

  inputs = @terms.mix(arguments, reads)
  for place in footprint.stores {
    @maybe_store(
      place,
      @terms.add(Node { shape: :answer(name, none), influences: [inputs] }),
      edit scene,
    )
  }

  List.filled_by(count, at => @terms.add(Node { shape: :answer(name, at), influences: [inputs] }))
}

fn Tracer.footprint_of(edit self, id: FunctionId) -> Frozen<Footprint> {
  if @footprints.get(id) is some(known) { return known }

  program = @program
  called = @calls.reachable([id]).keys()
  footprint = Frozen.of(Footprint {
    reads: Set.of(called.flat_map(callee => copy program.function(callee).places)).keys(),
    stores: @with_overlaps(called.flat_map(callee => copy program.function(callee).stores)),
    is_traceable: program.function(id).body is some(body)
      and body.deferred.is_empty()
      and not program.may_go_astray(body.block),
  })

  @footprints[id] = footprint
  footprint
}
