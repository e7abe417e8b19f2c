// Works out which expressions in a dispatch switch's round are its opcode, and which depend on it.
import ./dependence { Ignored }
import ./engine { Engine }
import ./rounds { Round }
import ./routes { Routes }
import ./syntax { ExprId, FunctionId }
import ./terms { Term, Terms }
import ./trace { Trace }

// What's known of one call of a function. `dependents` are those before the switch that may depend
// on the opcode. `calls` has its own calls that have any facts, as positions in the round's list.
pub data Facts {
  opcodes: Set<ExprId> = Set(),
  // The opcode as it was before any of these constants may have been put in its place.
  originals: Set<ExprId> = Set(),
  substitutes: List<ExprId> = [],
  dependents: Set<ExprId> = Set(),
  picked: Set<ExprId> = Set(),  // Of those, the ones that it may have picked by a loop or an exit.

  // Those outside the cases whose test puts a jump under the opcode. They depend on it, but not
  // just through the program counter or through which case ran.
  steering: Set<ExprId> = Set(),
  calls: Map<ExprId, Int> = Map(),
  routes: Frozen<Routes>,
}

// The first are the round's own.
pub fn find_facts(engine: Engine, round: Round) -> List<Facts> {
  traced = trace.trace(engine.program, engine.calls, round)
  nothing = Facts { routes: Frozen.of(Routes {}) }
  var all = List.filled(traced.activations.size, nothing)
  tag = traced.tag else return all
  if traced.terms.node(tag).shape is :number(_) { return all }

  dependents = find_dependents(engine, traced, tag, Ignored {})
  swaps = find_swaps(engine, traced, tag)
  picked = dependence.picked(traced, dependents)
  steering = find_steering(engine, traced, tag)
  var known_routes = Map<FunctionId, Frozen<Routes>>()

  // A call comes after its caller.
  for at, activation in reverse traced.activations {
    var facts = copy nothing
    for visit in activation.visits {
      if visit.term == tag { facts.opcodes.add(visit.expr) }
      if visit.term == swaps?.original { facts.originals.add(visit.expr) }
      if not visit.is_dispatched and dependents.has(Int(visit.term)) {
        facts.dependents.add(visit.expr)
        if picked.has(Int(visit.term)) { facts.picked.add(visit.expr) }
      }

      if not visit.is_in_case and steering.has(Int(visit.term)) { facts.steering.add(visit.expr) }
    }

    for site, callee in activation.calls {
      if all[callee] != nothing { facts.calls[site] = callee }
    }

    if facts == nothing { continue }
    facts.substitutes = swaps?.substitutes else []
    facts.routes = known_routes.get_or_insert_by(
      activation.function,
      () => routes_in(engine, round, activation.function),
    )
    all[at] = facts
  }

  all
}

data Swaps { original: Term, substitutes: List<ExprId> }

// Returns none unless the tag is a choice between one value and some constants.
fn find_swaps(engine: Engine, traced: Trace, tag: Term) -> Swaps? {
  var labels = Map<Term, ExprId>()
  for activation in traced.activations {
    for visit in activation.visits {
      expr = engine.program.expr(visit.expr)
      if expr.form is :number(_) or (expr.constant is some(name) and engine.is_listed(name)) {
        labels[visit.term] = visit.expr
      }
    }
  }

  values = try traced.terms.alternatives(tag)
  [original] = values.filter(term => not labels.has(term)) else return none
  Swaps { original, substitutes: values.filter(term => term != original).map(term => labels[term]) }
}

fn routes_in(engine: Engine, round: Round, function: FunctionId) -> Frozen<Routes> {
  Frozen.of(
    if function == round.function {
      routes.find(engine, round.outline(engine.program), round.dispatcher.switch)
    } else {
      routes.find(engine, engine.program.body_of(function).block, none)
    }
  )
}

fn find_steering(engine: Engine, traced: Trace, tag: Term) -> Set<Int> {
  if engine.promises.jumps.is_empty() { return Set() }
  visits = traced.activations.flat_map(activation => copy activation.visits)
  counters = visits.filter(visit => engine.jumps.names(engine.program, visit.expr) is not none)
  ignored = Ignored {
    values: Set.of(counters.map(visit => visit.term)),
    choices: traced.cases else (0, 0),
  }

  find_dependents(engine, traced, tag, ignored)
}

fn find_dependents(engine: Engine, traced: Trace, tag: Term, ignored: Ignored) -> Set<Int> {
  program = engine.program
  var suspects = List<Term>(), operands = Set<Term>()
  for at, activation in traced.activations {
    for visit in activation.visits.filter(each => not each.is_dispatched) {
      form = program.expr(visit.expr).form
      if rounds.opcode_in(engine, visit.expr) is some(label) {
        side = if form is :compare(_, left, _) and left == label { 1 } else { 0 }
        if traced.terms.node(visit.term).sources.get(side) is some(other) { suspects.push(other) }
      }

      if at == 0
          and (form, engine.promises.operand) is (:variable(id), some(:variable(name)))
          and program.variable(id).name == name {
        operands.add(visit.term)
      }
    }
  }

  dependence.dependents(program, traced, tag, suspects, operands, ignored)
}
