// Finds the instructions whose entries in a registry may be replaced by another store.
import ./call_graph { CallGraph }
import ./promises { Table }
import ./syntax { ExprId, FunctionId, Program, Registry, Site, StatementId }

// Returns a store to blame for each such instruction.
pub fn find_replaced(program: Program, layout: Table) -> Map<Text, Site> {
  registry =
    program.registries.first_where(each => each.name == layout.dispatch.text) else return Map()
  vouched = layout.assumptions.map(each => each.function.text)
  if registry.edits.first_where(change => not vouched.has(change.function)) is some(change) {
    return Map.of(registry.entries, entry => (copy entry.key, change.site))
  }

  clashes = shared_keys(registry) + wiped_out(program, registry)
  Map.of_pairs(
    clashes.sorted_by(((_, site)) => (site != registry.declaration, site.file, site.start))
  )
}

// Two names with one value have just one entry between them.
fn shared_keys(registry: Registry) -> List<(Text, Site)> {
  var found = List<(Text, Site)>()
  for value, entries in registry.entries.group_by(entry => copy entry.value) {
    if value is none or entries.all(entry => entry.key == entries[0].key) { continue }
    last = entries.last_where(entry => entry.store != registry.declaration)?.store
    found.extend(entries.map(entry => (copy entry.key, last else registry.declaration)))
  }

  found
}

// A store of the whole registry loses each entry that isn't made again, by it or after it. It isn't
// always known which of two such stores comes last, so then its own entries are in doubt too.
fn wiped_out(program: Program, registry: Registry) -> List<(Text, Site)> {
  var found = List<(Text, Site)>()
  if registry.resets.is_empty() { return found }

  var setup = Setup.new(program, registry)
  for reset in registry.resets {
    spot = copy setup.stores[reset]
    if setup.finds_it_empty(spot) { continue }
    kept = setup.made_past(spot).union(setup.keys_where(store => store == spot))
    if registry.entries.all(entry => kept.has(entry.key)) { continue }
    for entry in registry.entries {
      if entry.store == reset or not kept.has(entry.key) { found.push((entry.key, reset)) }
    }
  }

  found
}

data Spot { function: FunctionId, statement: StatementId }

// Where a registry's stores are, and what runs them.
type Setup {
  program: read Program,
  registry: read Registry,
  direct_calls: CallGraph,  // To store a handler isn't to call it, so that's not among these.
  stores: Map<Site, Spot>,
  // A call has no spot if it's in a global's first value.
  calls: Map<FunctionId, List<Spot?>>,
  values: Set<FunctionId>,  // The functions that may also run at some other time.
  made_later: Map<FunctionId, Set<Text>> = Map(),
}

fn Setup.new(program: Program, registry: Registry) -> Setup {
  spots = find_spots(program)
  sites = Set.of(registry.resets + registry.entries.map(entry => entry.store))
  var stores = Map<Site, Spot>(), calls = Map<FunctionId, List<Spot?>>(), values = Set<FunctionId>()
  var callees: List<List<FunctionId>> =
    program.functions.map(function => if function.body is none { function.callees } else { [] })
  for id, expr in program.exprs {
    spot = spots.get(ExprId(id)).map(found => copy found)
    if spot is some(found) and sites.has(expr.site) { stores[expr.site] = found }
    if expr.form is :function(value) { values.add(value) }
    :call(callee, _) = expr.form else continue
    calls.get_or_insert(callee, []).push(spot)
    if spot is some(caller) { callees[Int(caller.function)].push(callee) }
  }

  Setup { program, registry, direct_calls: CallGraph.of(callees), stores, calls, values }
}

fn find_spots(program: Program) -> Map<ExprId, Spot> {
  var spots = Map<ExprId, Spot>()
  for function in program.function_ids() {
    body = program.function(function).body else continue
    for statement in program.statements_in(body.block) {
      for id in program.exprs_of([statement]) { spots[id] = Spot { function, statement } }
    }
  }

  spots
}

// A store loses nothing if it follows a test that the registry is empty, or if it's the only one
// that makes room for entries.
fn Setup.finds_it_empty(self, reset: Spot) -> Bool {
  runs_once = @calls.get(reset.function) is none | some([_])
  if @registry.starts_nil and @registry.resets.size == 1 and runs_once { return true }

  program = @program
  [_, block, around, ..] =
    program.enclosing(reset.statement, @program.body_of(reset.function).block) else return false
  program.statement(around).action is :branch(condition, then, _)
    and then == block
    and program.statement(block).action.parts().first() == reset.statement
    and @tests_emptiness(condition)
}

fn Setup.tests_emptiness(self, condition: ExprId) -> Bool {
  program = @program
  :compare(:equal, left, right) = program.expr(condition).form else return false
  tested = match (program.expr(left).form, program.expr(right).form) {
    (_, :nil) => left
    (:length(items), :number(n)) if n.is_zero() => items
    else => return false
  }

  program.expr(tested).place is some(place) and program.place(place).name == @registry.name
}

// Returns the keys of the entries that are made after a statement.
fn Setup.made_past(edit self, spot: Spot) -> Set<Text> {
  program = @program
  var steps = List<StatementId>()
  chain = program.enclosing(spot.statement, @program.body_of(spot.function).block)
  for at, outer in chain[1..] {
    if program.statement(outer).action is :block(parts) {
      steps.extend(parts.filter(id => id > chain[at]))
      if ends_in_return(program, outer) { break }
    }
  }

  statements = steps.flat_map(id => program.statements_in(id))
  direct = program.exprs_of(statements).filter(id => program.expr(id).form is :call(_, _))
  called = @direct_calls.reachable(program.calls_in(direct))
  own = Set.of(statements)
  made = @keys_where(store => own.has(store.statement) or called.has(store.function))
  made.union(@made_after(spot.function))
}

fn ends_in_return(program: Program, id: StatementId) -> Bool {
  action = program.statement(id).action
  if action is :block([.., last]) { ends_in_return(program, last) } else { action is :finish(_) }
}

// Returns the keys of those that are made after a function returns, whichever call ran it.
fn Setup.made_after(edit self, function: FunctionId) -> Set<Text> {
  if @made_later.get(function) is some(known) { return known }
  if @values.has(function) { return Set() }
  if @is_init(function) { return @made_after_start(function) }

  @made_later[function] = Set()
  var common: Set<Text>? = none
  for call in @calls.get(function).map(spots => copy spots) else [] {
    made = if call is some(spot) { @made_past(spot) } else { @made_after_start(none) }
    common = common.map(keys => keys.intersection(made)) else made
  }

  @made_later[function] = common else Set()
  @made_later[function]
}

// Go gives the globals their values, and then runs each file's `init` functions in order. All other
// code runs later.
fn Setup.made_after_start(self, init: FunctionId?) -> Set<Text> {
  inits = @program.function_ids().filter(id => @is_init(id))
  earliest = inits + @calls.filter_map((id, spots) => if spots.has(none) { some(id) } else { none })
  next = inits.filter(id => init is not some(first) or @is_below(id, first))
  early = @direct_calls.reachable(earliest)
  later = @direct_calls.reachable(next)
  @keys_where(store => later.has(store.function) or not early.has(store.function))
}

fn Setup.is_init(self, id: FunctionId) -> Bool {
  @program.function(id).name == "init" and @program.function(id).body is not none
}

fn Setup.is_below(self, lower: FunctionId, upper: FunctionId) -> Bool {
  a = @program.statement(@program.body_of(lower).block).site
  b = @program.statement(@program.body_of(upper).block).site
  a.file == b.file and a.start > b.start
}

fn Setup.keys_where(self, is_wanted: fn(Spot) -> Bool) -> Set<Text> {
  entries =
    @registry.entries.filter(entry => @stores.get(entry.store) is some(spot) and is_wanted(spot))
  Set.of(entries.map(entry => entry.key))
}
