// Matches the table's `jump` lines with the Go source.
import ./call_graph
import ./engine { Engine, not_found, require_field }
import ./graph
import ./handlers { Handler }
import ./jump_state { Match }
import ./members { Field }
import ./rounds
import ./syntax { Action, ExprId, Function, FunctionId, PlaceId, Program, Site, VariableId }

pub type JumpSigns {
  calls: Set<FunctionId> = Set(),
  fields: List<Field> = [],
  variables: Set<PlaceId> = Set(),
  pointers: Set<PlaceId> = Set(),  // Those of the variables that only point to a counter.
  views: Set<Int> = Set(),         // The holders that may have a pointer to one.
  jumpers: Set<FunctionId> = Set(),
  anchors: Set<PlaceId> = Set(),    // The counters, and all that helps to say whose counter it is.
  movers: Set<FunctionId> = Set(),  // The functions that may store to one of those.
  // The spellings of a counter's owner, and of what it's set to.
  copies: Set<(Text, Text)> = Set(),
}

pub fn nothing() -> JumpSigns { JumpSigns {} }

pub fn find(engine: Engine) -> JumpSigns {
  program = engine.program
  var found = JumpSigns {}
  if engine.promises.jumps.is_empty() { return found }

  for sign in engine.promises.jumps {
    match sign {
      :field(name) => {
        require_field(program, name)
        found.fields.push(name.field)
      }
      :variable(name) => {
        sites = Set.of(engine.handlers.filter_map(handler => entrance(engine, handler)))
        named = variables_at(program, name.text, sites.keys())
        if named.is_empty() {
          fail not_found(name, "variable at the switch, or handler's parameter,")
        }

        found.variables.extend(named)
      }
      :call(name) => {
        named = engine.functions_where((_, function) => function.name == name.text)
        if named.is_empty() { fail not_found(name, "function") }
        found.calls.extend(named)
      }
    }
  }

  all = List.filled_by(program.exprs.size, id => ExprId(id))
  counters = all.filter(id => found.names(program, id) is not none)
  found.copies = find_copies(program, Set.of(counters.filter_map(id => owner_of(program, id))))
  for at, variable in program.variables {
    if found.variables.has(variable.place) and is_plain_pointer(engine, VariableId(at)) {
      found.pointers.add(variable.place)
    }
  }

  found.views = found.find_views(program, all)
  pointees = all.filter(id => not found.views.is_empty() and is_pointee(program, id))
  parts = program.parts_of(counters + pointees)
  found.anchors = Set.of(parts.filter_map(id => program.place_of(id)))
  for id in engine.calls.reachable(program.calls_in(parts)) {
    found.anchors.extend(program.function(id).places)
  }

  found.movers = call_graph.leading_to(
    program,
    engine.functions_where((_, function) => function.stores.any(id => found.moves(program, id))),
  )

  counter_places = Set.of(counters.filter_map(id => program.place_of(id)))
  found.jumpers = engine.leading_to(
    engine.functions_where(
      (id, function) => found.is_jump(id)
        or (not engine.is_declared(id) and found.may_set_counter(program, function, counter_places))
    )
  )

  found
}

// Says whether a function's own code may do more to a counter than step it.
fn JumpSigns.may_set_counter(
  self,
  program: Program,
  function: Function,
  counters: Set<PlaceId>,
) -> Bool {
  if function.exported_types.any(type_name => @is_frame(type_name.trim_prefix("*")))
      or function.holders.any(holder => @views.has(holder))
      or function.stores.any(place => @holds_frame(program, place)) {
    return true
  }

  if function.body is not some(body) or not function.places.any(place => counters.has(place)) {
    return false
  }

  statements = program.statements_in(body.block)
  program.exprs_of(statements)
      .any(id => program.expr(id).form is :address(inner) and @names(program, inner) is not none)
    or statements.any(id => @may_jump_in(program, program.statement(id).action))
}

fn JumpSigns.may_jump_in(self, program: Program, action: Action) -> Bool {
  :assign(targets, values) = action else return false
  targets.any(target => @names(program, target) is not none)
    and not ((targets, values) is ([target], [value]) and is_plain_step(program, target, value))
}

// Says whether a store is written like `ip++` or `ip = ip + 2`.
fn is_plain_step(program: Program, target: ExprId, value: ExprId) -> Bool {
  sum = program.expr(value).form
  if sum is not :arithmetic(:add, _, _, _) | :update(:add, _) { return false }
  amounts = sum.parts().filter(part => spell(program, part) != spell(program, target))
  amounts is [amount] and program.expr(amount).form is :number(n) and n.sign() >= 0
}

// A frame is a struct that has a counter.
pub fn JumpSigns.is_frame(self, type_name: Str) -> Bool {
  @fields.any(field => field.struct_name == type_name)
}

pub fn JumpSigns.holds_frame(self, program: Program, place: PlaceId) -> Bool {
  program.place(place).structs.any(name => @is_frame(name))
}

// Returns where a handler starts, which for a clause is its switch's tag.
fn entrance(engine: Engine, handler: Handler) -> Site? {
  program = engine.program
  match handler.code {
    :function(id) => program.statement(program.body_of(id).block).site
    :clause(clause) => program.expr(try rounds.switch_of(program, clause.round.dispatcher).tag).site
    :computed | :stray => none
  }
}

// Returns what a name means at each of these sites. An inner variable hides an outer one.
fn variables_at(program: Program, name: Str, sites: [Site]) -> List<PlaceId> {
  named = List
    .filled_by(program.places.size, id => PlaceId(id))
    .filter(id => program.place(id).name == name)
  sites.filter_map(
    site => named
      .filter(id => program.place(id).scope is not some(scope) or scope.contains(site))
      .max_by(id => program.place(id).scope?.start else -1)
      .map(id => copy id)
  )
}

fn is_plain_pointer(engine: Engine, id: VariableId) -> Bool {
  target = engine.program.variable(id).type_name.trim_prefix("*")
  engine.kinds.of(id) is :pointer
    and not engine.program.fields.any(field => field.struct_name == target)
}

// Says whether an expression is like `*p`, and isn't a struct.
pub fn is_pointee(program: Program, id: ExprId) -> Bool {
  program.expr(id).form is :member(_, :pointee)
}

fn JumpSigns.find_views(self, program: Program, all: [ExprId]) -> Set<Int> {
  var targets = List.filled(program.holders.size, List<Int>()), pointers = List<Int>()
  var addressed = List<Int>()
  for id, holder in program.holders { graph.add_edges(edit targets, holder.sources, id) }
  for id in all {
    if @is_pointer(program, id) and program.expr(id).holder is some(holder) {
      pointers.push(holder)
    }

    if program.expr(id).form is :address(inner)
        and @names(program, inner) is not none
        and program.expr(inner).holder is some(holder) {
      addressed.push(holder)
    }
  }

  graph.reachable(targets, pointers + addressed).difference(Set.of(addressed))
}

pub fn JumpSigns.is_pointer(self, program: Program, id: ExprId) -> Bool {
  program.place_of(id) is some(place) and @pointers.has(place)
}

pub fn JumpSigns.is_view(self, holder: Int) -> Bool { @views.has(holder) }

fn owner_of(program: Program, id: ExprId) -> Text? {
  if program.expr(id).form is :member(owner, _) { spell(program, owner) } else { none }
}

fn find_copies(program: Program, owners: Set<Text>) -> Set<(Text, Text)> {
  var found = Set<(Text, Text)>()
  for statement in program.statements {
    :assign(targets, values) = statement.action else continue
    for at, value in values.first_items(targets.size) {
      target = spell(program, targets[at])
      if owners.has(target) { found.add((target, spell(program, value))) }
    }
  }

  found
}

// Says whether some code sets the owner of one of two counters to that of the other.
pub fn JumpSigns.may_share_owner(self, program: Program, a: ExprId, b: ExprId) -> Bool {
  (some(x), some(y)) = (owner_of(program, a), owner_of(program, b)) else return false
  @copies.has((x, y)) or @copies.has((y, x))
}

// Says whether an expression is a program counter. A field of its name possibly is, if its owner
// may have the counter's type.
pub fn JumpSigns.names(self, program: Program, id: ExprId) -> Match? {
  :member(_, member) = program.expr(id).form else {
    return if @variables.has(try program.place_of(id)) { :sure } else { none }
  }

  if not @fields.any(field => member.may_name(field)) { return none }
  if program.field_of(id) is some(field) and @fields.has(field) { :sure } else { :possible }
}

// Says whether a store to a place may leave an earlier reading of a counter out of date.
pub fn JumpSigns.moves(self, program: Program, place: PlaceId) -> Bool {
  @anchors.has(place) or program.place(place).overlaps.any(other => @anchors.has(other))
}

pub fn JumpSigns.may_move(self, function: FunctionId) -> Bool { @movers.has(function) }

pub fn JumpSigns.is_jump(self, function: FunctionId) -> Bool { @calls.has(function) }

// Says whether a function may jump, itself or through any other.
pub fn JumpSigns.may_jump(self, function: FunctionId) -> Bool { @jumpers.has(function) }

// Writes an expression so that two which name the same thing in the same way come out the same.
// All the `machines` hold the handler's own machine.
pub fn spell(program: Program, id: ExprId, machines: [VariableId] = []) -> Text {
  var text = ""
  add_spelling(edit text, program, id, machines)
  text
}

fn add_spelling(edit text: Text, program: Program, id: ExprId, machines: [VariableId]) {
  expr = program.expr(id)
  head = match expr.form {
    :variable(variable) if machines.has(variable) => "machine"
    :address(inner) | :convert(inner, _, :lossless | :wrapping) =>
      return add_spelling(edit text, program, inner, machines)
    :member(pointer, member) if member.is_dereference() =>
      return add_spelling(edit text, program, pointer, machines)
    :number(n) => "{n}"
    :arithmetic(operator, _, _, some(_)) => copy operator.name
    :length(_) => "len"
    :call(function, _) => program.function(function).name
    else => if program.place_of(id) is some(place) {
      "place {Int(place)}"
    } else {
      "code {expr.site.file} {expr.site.start}"
    }
  }

  text.add("{head}(")
  for part in expr.form.parts() { add_spelling(edit text, program, part, machines) }
  text.add(")")
}
