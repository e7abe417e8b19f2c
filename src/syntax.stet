// The engine's Go source as a small tree, with every name resolved. syntax.go builds it.
//
// Nodes refer to each other by position in the Program's lists, since a deeply nested value can't
// be passed from Go.
import big { Integer }
import ./graph
import ./linear { Span }
import ./members { Field, Member }

pub data SourceFile { name: Text, text: Text }

// A stretch of source. `file` is a position in the list of files, and `start` and `end` count
// bytes.
pub data Site { file: Int, line: Int, start: Int, end: Int }

pub fn Site.contains(self, inner: Site) -> Bool {
  @file == inner.file and @start <= inner.start and inner.end <= @end
}

pub type FunctionId = distinct Int
pub type VariableId = distinct Int
pub type PlaceId = distinct Int
pub type ExprId = distinct Int
pub type StatementId = distinct Int  // A statement is numbered after those inside it and before it.

pub data Program {
  functions: List<Function>,
  variables: List<Variable>,
  exprs: List<Expr>,
  statements: List<Statement>,
  registries: List<Registry>,
  fields: List<Field>,  // Those of every named struct.
  holders: List<Holder>,
  places: List<Place>,
}

// A variable, all the fields that have one name, or some elements: those of the list in one field
// or global, or all others of one type. A store to it may also change what it `overlaps`.
pub data Place {
  kind: PlaceKind,
  is_byte: Bool,
  overlaps: List<PlaceId>,
  structs: List<Text>,  // Those that a store to it may replace whole.
  name: Text,           // This is empty unless it's a variable.
  scope: Site?,         // Where that name can be used, unless it's a global's.
}

// The first three are variables. A struct is `copied` if it's only ever set whole.
pub type PlaceKind = plain | copied | record | field | elements

// A variable, a field or a kind of element that a slice or a pointer comes from or goes to. It may
// share memory with its sources, which are positions in the list of holders.
pub data Holder { field: Member?, sources: List<Int> }

pub fn Program.function(self, id: FunctionId) -> read Function { @functions[Int(id)] }
pub fn Program.variable(self, id: VariableId) -> read Variable { @variables[Int(id)] }
pub fn Program.place(self, id: PlaceId) -> read Place { @places[Int(id)] }
pub fn Program.expr(self, id: ExprId) -> read Expr { @exprs[Int(id)] }
pub fn Program.statement(self, id: StatementId) -> read Statement { @statements[Int(id)] }

pub fn Program.function_ids(self) -> List<FunctionId> {
  List.filled_by(@functions.size, at => FunctionId(at))
}

// This is for a function whose code is known to be in the package.
pub fn Program.body_of(self, id: FunctionId) -> read Body {
  @function(id).body else panic("the function has a body")
}

pub fn Program.place_of(self, id: ExprId) -> PlaceId? {
  expr = @expr(id)
  if expr.form is :variable(variable) { @variable(variable).place } else { expr.place }
}

// These two go by the owner's own type, even if other structs have the same fields.
pub fn Program.struct_of(self, id: ExprId) -> Text? {
  :member(owner, member) = @expr(id).form else return none
  @expr(owner).type_name else copy try member.struct_name()
}

pub fn Program.field_of(self, id: ExprId) -> Field? {
  :member(_, member) = @expr(id).form else return none
  Field { struct_name: try @struct_of(id), name: try member.field_name() }
}

// Returns these holders, and all that may share memory with them.
pub fn Program.sharing_with(self, holders: [Int]) -> Set<Int> {
  var targets = List.filled(@holders.size, List<Int>())
  for id, holder in @holders { graph.add_edges(edit targets, holder.sources, id) }
  origins = graph.reachable(@holders.map(holder => holder.sources), holders)
  graph.reachable(targets, origins.keys())
}

// Returns a statement and all those inside it.
pub fn Program.statements_in(self, id: StatementId) -> List<StatementId> {
  var found = Set<StatementId>(), pending: List<StatementId> = [id]
  while pending.pop() is some(next) {
    if found.has(next) { continue }
    found.add(next)
    pending.append(@statement(next).action.parts())
  }

  found.keys()
}

// Returns `inner`, and then each statement around it as far as `outer`. It's empty unless `inner`
// is in `outer`.
pub fn Program.enclosing(self, inner: StatementId, outer: StatementId) -> List<StatementId> {
  var parents = Map<StatementId, StatementId>()
  for id in @statements_in(outer) {
    for part in @statement(id).action.parts() { parents[part] = id }
  }

  var chain: List<StatementId> = [inner]
  while parents.get(chain[chain.size - 1]) is some(parent) { chain.push(parent) }
  if chain.last() == outer { chain } else { [] }
}

// Returns these expressions and all those inside them.
pub fn Program.parts_of(self, take pending: List<ExprId>) -> List<ExprId> {
  var found = List<ExprId>()
  while pending.pop() is some(next) {
    found.push(next)
    pending.append(@expr(next).form.parts())
  }

  found
}

// Returns all the expressions in a statement, at any depth.
pub fn Program.exprs_in(self, id: StatementId) -> List<ExprId> { @exprs_of(@statements_in(id)) }

// Says whether a statement has a `goto` or a `select`, after which there's no telling what runs.
pub fn Program.may_go_astray(self, id: StatementId) -> Bool {
  statements = @statements_in(id)
  statements.any(inner => @statement(inner).action is :go_to(_, _))
    or @exprs_of(statements).any(inner => @expr(inner).form is :unsupported(_))
}

// These three look at just the statements that they're given, and not at those inside them.
pub fn Program.exprs_of(self, statements: [StatementId]) -> List<ExprId> {
  @parts_of(statements.flat_map(id => @statement(id).action.exprs()))
}

// Returns the functions that are called or mentioned.
pub fn Program.calls_of(self, statements: [StatementId]) -> List<FunctionId> {
  @calls_in(@exprs_of(statements))
}

pub fn Program.calls_in(self, exprs: [ExprId]) -> List<FunctionId> {
  exprs.filter_map(id => match @expr(id).form {
    :call(callee, _) | :function(callee) => some(callee)
    else => none
  })
}

// Returns what's stored to, or has its address taken.
pub fn Program.targets_of(self, statements: [StatementId]) -> List<ExprId> {
  var found = List<ExprId>()
  for id in statements {
    if @statement(id).action is :assign(targets, _) { found.extend(targets) }
  }

  for id in @exprs_of(statements) {
    if @expr(id).form is :address(inner) { found.push(inner) }
  }

  found
}

// Returns the variables that a statement may set, at any depth.
pub fn Program.set_in(self, id: StatementId) -> Set<VariableId> {
  @variables_of(@targets_of(@statements_in(id)))
}

// Returns the variables among these expressions.
pub fn Program.variables_of(self, exprs: [ExprId]) -> Set<VariableId> {
  var found = Set<VariableId>()
  for id in exprs {
    if @expr(id).form is :variable(variable) { found.add(variable) }
  }

  found
}

// Anything that can be called. It has no body if it's in another package, or if it stands for a
// call through an interface or a function value. The callees of that are all the functions that it
// may be.
pub data Function {
  name: Text,                   // A method is written as `VM.push`.
  parameter_names: List<Text>,  // There's one for each argument, if the signature is known.
  body: Body?,
  members: List<Member>,  // Those that it mentions.
  changed_members: List<Member>,  // Of those, the ones that it stores to or takes the address of.
  holders: List<Int>,  // The holders that it mentions, apart from its own variables.
  places: List<PlaceId>,  // The places that it mentions, likewise.
  stores: List<PlaceId>,  // The places that it may store to, likewise.
  callees: List<FunctionId>,  // The functions that it calls or mentions.
  exported_types: List<Text>,  // The types of the arguments that it passes to code that isn't here.
}

pub fn Function.is_builtin(self, name: Str) -> Bool { @name == name and @body is none }
pub fn Function.is_literal(self) -> Bool { @name == "a function literal" }

// A method's first parameter is its receiver. Every path through `block` ends in a `return`.
pub data Body {
  parameters: List<VariableId>,
  results: List<VariableId>,
  block: StatementId,
  deferred: List<FunctionId>,
  dispatchers: List<Dispatcher>,
}

// A switch on a value, which may be the one that picks an instruction's handler.
pub data Dispatcher {
  switch: StatementId,
  enclosing_loop: StatementId?,
  variables: List<VariableId>,  // Those that are in scope at the switch.
  carried: List<VariableId>,    // Of those, the ones that were declared before the loop.
}

// A function's own variable. Nothing needs its value once the statement `last_use` has finished.
pub data Variable {
  name: Text,
  source_kind: Kind,  // The table may show more, so the audit goes by `Engine.kinds`.
  type_kind: Kind,    // The kind that it would have if no closure or pointer could change it.
  type_name: Text,
  typed_like: ExprId?,  // Its first value, if it's declared with no type of its own.
  last_use: StatementId,
  place: PlaceId,
}

// A variable that a closure or a pointer might change is `untracked`, as is one of any other type.
// But a struct is an `open_record` if a pointer may change it, or any code sets one of its fields.
pub type Kind =
  | integer
  | flag
  | slice
  | interface
  | pointer
  | record
  | open_record
  | imported
  | untracked

// `constant` is its name, if it's like OpAdd or code.OpAdd. `place` is what it names, unless that's
// one of the function's own variables.
pub data Expr {
  site: Site,
  form: Form,
  holder: Int?,
  constant: Text?,
  place: PlaceId?,

  // The owner of a field has this, if its struct goes by several names.
  type_name: Text?,
  makes: List<Text>,  // Those names, if it makes a new struct or converts another type to one.

  // An interface that's given its value isn't nil, as its type or an assertion shows.
  is_concrete: Bool,
}

// `limits` are those of the result's type.
pub type Form =
  | number(Integer)
  | flag(Bool)
  | nil
  | variable(VariableId)
  | member(owner: ExprId, member: Member)
  | overwrite_struct(struct_name: Text)  // Some struct of this type is stored whole.
  | overwrite_elements                   // A builtin function stores to the expression's place.
  | address(ExprId)
  // It has no limits if it can't be worked out exactly. That's so for `bit_or`, and for any type
  // that isn't known to be an integer's.
  | arithmetic(operator: Operator, left: ExprId, right: ExprId, limits: Span?)
  // What `f().x += amount` stores. To name the target again would repeat its call.
  | update(operator: Operator, amount: ExprId)
  | compare(comparison: Comparison, left: ExprId, right: ExprId)
  | negation(ExprId)
  | both(left: ExprId, right: ExprId)
  | either(left: ExprId, right: ExprId)
  | convert(inner: ExprId, limits: Span, conversion: Conversion)
  | index(items: ExprId, position: ExprId)
  | slice(items: ExprId, low: ExprId, high: ExprId?, capacity: ExprId?)
  | length(ExprId)
  | capacity(ExprId)
  | make(length: ExprId, capacity: ExprId)
  | append(items: ExprId, added: ExprId, overwrites: List<ExprId>)
  | list(List<ExprId>)
  // The receiver or function value comes first, and the arguments for a `...` are one list.
  | call(function: FunctionId, arguments: List<ExprId>)
  | function(FunctionId)
  // Its parts run, but its value isn't worked out from theirs. It may be a global, or a constant
  // that's imported.
  | other(parts: List<ExprId>, is_never_nil: Bool)
  | unsupported(construct: Text)

// Returns the expressions inside this one, in the order that they're evaluated.
pub fn Form.parts(self) -> List<ExprId> {
  match self {
    :number(_) | :flag(_) | :nil | :variable(_) | :function(_) => []
    :overwrite_struct(_) | :overwrite_elements | :unsupported(_) => []
    :member(inner, _)
      | :address(inner)
      | :convert(inner, _, _)
      | :length(inner)
      | :capacity(inner) => [inner]
    :arithmetic(_, a, b, _) | :index(a, b) | :make(a, b) => [a, b]
    :append(items, added, overwrites) => [items, added] + overwrites
    :negation(inner) | :update(_, inner) => [inner]
    :compare(_, a, b) | :both(a, b) | :either(a, b) => [a, b]
    :slice(items, low, high, capacity) => [items, low] + [high, capacity].filter_map(end => end)
    :list(parts) | :call(_, parts) | :other(parts, _) => parts
  }
}

// Says whether its parts go into its value in a way that isn't known exactly.
pub fn Form.is_inexact(self) -> Bool {
  self is :other(_, _) | :update(_, _) | :arithmetic(_, _, _, none) | :convert(_, _, :from_unknown)
}

pub type Operator =
  | add
  | subtract
  | multiply
  | divide
  | remainder
  | shift_left
  | shift_right
  | bit_and
  | bit_or

// A conversion to an integer type. One `from_unknown` starts from a type that isn't known, as when
// it's imported. An imported function's result is converted to `int` in that way, where it's the
// only argument of another call.
pub type Conversion = lossless | wrapping | from_unknown

pub type Comparison = less | at_most | greater | at_least | equal | unequal

pub data Statement { site: Site, action: Action }

pub type Action =
  | evaluate(ExprId)
  | assign(targets: List<ExprId>, values: List<ExprId>)
  | block(List<StatementId>)
  | branch(condition: ExprId, then: StatementId, otherwise: StatementId)
  | switch(Switch)
  | repeat(Loop)
  | next_round(Target)  // This is `continue`.
  | leave(Target)       // This is `break`.
  | go_to(label: Text, destination: Site)
  // This is `defer` or `go`, once its arguments have been evaluated.
  | postpone(function: FunctionId, is_deferred: Bool)
  | finish(results: List<ExprId>)

// Returns the statements that are directly inside this one.
pub fn Action.parts(self) -> List<StatementId> {
  match self {
    :evaluate(_) | :assign(_, _) | :next_round(_) | :leave(_) | :go_to(_, _) => []
    :postpone(_, _) | :finish(_) => []
    :block(steps) => steps
    :branch(_, then, otherwise) => [then, otherwise]
    :switch(switch) => switch.clauses.map(clause => clause.body) + [switch.otherwise]
    :repeat(cycle) => [cycle.body, cycle.post]
  }
}

// Returns the expressions that are directly inside this statement.
pub fn Action.exprs(self) -> List<ExprId> {
  match self {
    :block(_) | :next_round(_) | :leave(_) | :go_to(_, _) | :postpone(_, _) => []
    :evaluate(expr) | :branch(expr, _, _) => [expr]
    :assign(targets, values) => targets + values
    :switch(switch) => switch.clauses.flat_map(clause => clause.tests)
    :repeat(cycle) => [cycle.condition] + [cycle.iterator].filter_map(id => id)
    :finish(results) => results
  }
}

// Stands for a statement that `break` or `continue` can name.
pub type Target = distinct Int

// A `range` is written out, with variables of its own.
pub data Loop {
  target: Target,
  condition: ExprId,
  body: StatementId,
  post: StatementId,
  iterator: ExprId?,  // The function that runs between the rounds, if it's a `range` over one.
}

// A clause that falls through has the next one's code at the end of its body.
pub data Switch { target: Target, tag: ExprId?, clauses: List<Clause>, otherwise: StatementId }
pub data Clause { tests: List<ExprId>, body: StatementId }

// A package-level array, slice or map whose keys are named constants.
pub data Registry {
  name: Text,
  declaration: Site,  // This and each store's site are those of the registry's name.
  starts_nil: Bool,
  entries: List<Entry>,
  resets: List<Site>,  // The stores of a whole new one, which is empty or has only plain entries.
  edits: List<RegistryEdit>,
}

// Code that may change any of a registry's entries, with the name of the function that it's in.
pub data RegistryEdit { site: Site, function: Text }

pub data Entry {
  key: Text,
  value: Text?,  // The key's, if that's known.
  site: Site,
  store: Site,
  function: FunctionId?,  // It's none if the entry isn't plainly one, as when a call computes it.
}

pub data InvalidSource { message: Text }

pub port Go {
  // Reads the files of one package.
  parse(files: [SourceFile]) readonly -> Program fails InvalidSource
}
