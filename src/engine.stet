// Matches the names in the table with the Go source, and works out which functions matter.
import ./call_graph { CallGraph }
import ./handlers { Handler }
import ./jump_signs { JumpSigns }
import ./kinds { Kinds }
import ./lasting_errors
import ./linear { Linear }
import ./locals { Locals }
import ./members { Field, Member }
import ./promises { Assumption, Effect, GoField, GoName, Table, TableError }
import ./recovery
import ./registry
import ./syntax { Body, Function, FunctionId, Program, Site, StatementId, VariableId }

pub type Engine {
  pub readonly program: Program,
  pub readonly promises: Table,
  pub readonly calls: CallGraph,
  pub readonly kinds: Kinds,
  // The results that closures and pointers may set, but can't clear once they hold an error.
  pub readonly lasting_errors: Set<VariableId> = Set(),
  pub readonly handlers: List<Handler> = [],
  pub readonly jumps: JumpSigns = jump_signs.nothing(),
  pub readonly locals: Locals? = none,
  // The instructions whose entries in the registry may be replaced, and where.
  pub readonly replaced: Map<Text, Site>,
  listed: Set<Text>,
  assumed: Map<FunctionId, Assumed>,
  opcode_fields: Set<Member> = Set(),
  views: Set<Int> = Set(),
  stack_mentioners: Set<FunctionId> = Set(),
  stack_changers: Set<FunctionId> = Set(),
  stack_users: Set<FunctionId> = Set(),
  panickers: Set<FunctionId> = Set(),
  unguarded_panickers: Set<FunctionId> = Set(),
  recoverers: Set<FunctionId> = Set(),
}

spec fn names_stack(function: Function, layout: Table) -> Bool {
  function.members.has(:field(layout.stack.field))
    or (layout.height is some(height) and function.members.has(:field(height.name.field)))
}

pub fn Engine.new(take program: Program, take promises: Table) -> Engine {
  // A function counts as using the stack if it names it or its height, or calls one that counts, at
  // any remove.
  claim if succeeds {
    every id, function in result.program.functions {
      if not result.is_declared(FunctionId(id)) and names_stack(function, result.promises) {
        result.uses_stack(FunctionId(id))
      }
    }
  }

  claim if succeeds {
    every id, function in result.program.functions {
      every callee in function.callees {
        if result.uses_stack(callee) and not result.is_declared(FunctionId(id)) {
          result.uses_stack(FunctionId(id))
        }
      }
    }
  }

  require_field(program, promises.stack)
  if promises.height?.name is some(height) {
    require_field(program, height)
    if height.field.struct_name != promises.stack.field.struct_name
        or height.field == promises.stack.field {
      fail TableError {
        line: height.line,
        message: "the height has to be a field beside the stack",
      }
    }
  }

  match promises.operand {
    some(:field(field)) => require_field(program, field)
    some(:call(fetch)) => if not program.functions.any(function => function.name == fetch.text) {
      fail not_found(fetch, "function")
    }
    some(:parameter | :variable(_)) | none => {}
  }

  calls = CallGraph.new(program)
  settled = kinds.find(program, promises)
  listed = Set.of(promises.instructions.map(instruction => instruction.name))
  assumed = Map.of_pairs(promises.assumptions.flat_map(each => find_assumed(program, each)))
  replaced = registry.find_replaced(program, promises)
  var engine = Engine { program, promises, calls, kinds: settled, replaced, listed, assumed }
  engine.lasting_errors = lasting_errors.find(engine)
  engine.views = engine.find_views()
  engine.stack_mentioners = engine.find_affecters(:mention)
  engine.stack_changers = engine.find_affecters(:change)
  engine.handlers = handlers.find(engine)
    else fail not_found(engine.promises.dispatch, "list of handlers or function with a switch")
  engine.jumps = jump_signs.find(engine)
  engine.locals = locals.find(engine)
  engine.opcode_fields = engine.find_opcode_fields()
  direct_users = engine.functions_where((id, function) => engine.uses_stack_itself(id, function))
  recovers = engine.functions_where((_, function) => function.name == "recover")
  engine.stack_users = engine.leading_to(direct_users)
  engine.recoverers = engine.leading_to(recovers)
  (panickers, unguarded) = engine.find_panickers()
  engine.panickers = panickers
  engine.unguarded_panickers = unguarded
  engine
}

fn Engine.find_opcode_fields(self) -> Set<Member> {
  Set.of(@handlers.filter_map(handler => {
    :clause(clause) = handler.code else return none
    handlers.opcode_field(@program, clause).map(((_, member)) => copy member)
  }))
}

pub fn Engine.is_listed(self, instruction: Str) -> Bool { @listed.has(instruction) }

// Returns the functions that a panic may get out of, and those where nothing may even recover it.
fn Engine.find_panickers(self) -> (Set<FunctionId>, Set<FunctionId>) {
  panics = @functions_where((id, _) => @is_panic(id) and not @is_error_call(id))
  sources = @leading_to(panics)
  safe = @functions_where(
    (_, function) => function.body is some(body)
      and recovery.stops_panics(@program, body, callee => sources.has(callee))
  )

  guarded =
    @functions_where((_, function) => function.body is some(body) and @defers_recovery(body))
  (@leading_to(panics, safe), @leading_to(panics, guarded))
}

// `parameter` is the position of the argument that the effect's formulas are about.
pub data Assumed { effect: Effect, parameter: Int? }

pub fn Assumed.uses_stack(self) -> Bool {
  @effect.takes != Linear.of(0, 0) or @effect.leaves != Linear.of(0, 0)
}

pub fn Engine.assumption_about(self, function: FunctionId) -> read Assumed? {
  @assumed.get(function)
}

// Code that isn't in the package has an id for each place where it's called.
fn find_assumed(program: Program, assumption: Assumption) -> List<(FunctionId, Assumed)> {
  Assumption { function: name, effect } = assumption
  var found = List<(FunctionId, Assumed)>()
  for id, function in program.functions {
    if function.name != name.text { continue }
    var parameter: Int? = none
    if effect.variable is some(variable) {
      parameter = function.parameter_names.find(variable) else fail TableError {
        line: name.line,
        message: "{name.text} has no parameter named {variable}",
      }
    }

    found.push((FunctionId(id), Assumed { effect, parameter }))
  }

  if found.is_empty() { fail not_found(name, "function") }
  found
}

// Says whether a function may use the stack or the operand, itself or through any other.
pub fn Engine.uses_stack(self, function: FunctionId) -> Bool { @stack_users.has(function) }

fn Engine.uses_stack_itself(self, id: FunctionId, function: Function) -> Bool {
  claim if not @is_declared(id) and names_stack(function, @promises) { result }

  if @is_error_call(id) { return false }
  if @is_fetch(id) { return true }
  if @assumed.get(id) is some(assumed) { return assumed.uses_stack() }
  function.members.any(member => @role_of(member) is not none)
    or function.changed_members.any(member => @is_opcode_field(member))
    or @shares_stack(function)
}

// Unlike a use, neither of these counts the operand.
pub type StackAccess = mention | change

// Says whether these statements may mention or change the stack, themselves or through a call.
pub fn Engine.may_affect_stack(self, statements: [StatementId], access: StackAccess) -> Bool {
  affecters = if access is :mention { @stack_mentioners } else { @stack_changers }
  exprs = @program.exprs_of(statements)
  places = if access is :mention {
    @program.exprs_of(statements)
  } else {
    @program.targets_of(statements)
  }

  places.any(id => @program.expr(id).form is :member(_, member) and @is_of_stack(member))
    or exprs.any(
      id => @program.expr(id).form is :overwrite_struct(name) and name == @machine_type()
    )
    or exprs.any(id => @program.expr(id).holder is some(holder) and @is_view(holder))
    or @program.calls_of(statements).any(callee => affecters.has(callee))
}

pub fn Engine.may_change_stack(self, function: FunctionId) -> Bool { @stack_changers.has(function) }

// Says whether a function may do more with the stack than measure it.
pub fn Engine.may_use_values(self, function: FunctionId) -> Bool {
  if @may_change_stack(function) { return true }

  program = @program
  @calls.reachable([function]).any(callee => {
    if not @stack_mentioners.has(callee) { return false }
    exprs = program.exprs_in(program.function(callee).body?.block else return false)
    measured = exprs
      .filter(id => program.expr(id).form is :length(_) | :capacity(_))
      .flat_map(id => program.expr(id).form.parts())
    exprs.any(
      id => program.expr(id).form is :member(_, member)
        and @role_of(member) is some(:stack)
        and not measured.has(id)
    )
  })
}

fn Engine.find_affecters(self, access: StackAccess) -> Set<FunctionId> {
  @leading_to(@functions_where((id, function) => {
    if @assumed.get(id) is some(assumed) { return assumed.uses_stack() }
    used = if access is :mention { function.members } else { function.changed_members }
    not @is_declared(id) and (used.any(member => @is_of_stack(member)) or @shares_stack(function))
  }))
}

fn Engine.is_of_stack(self, member: Member) -> Bool {
  @role_of(member) is some(:stack | :height | :machine)
}

fn Engine.shares_stack(self, function: Function) -> Bool {
  function.holders.any(holder => @is_view(holder))
    or function.exported_types.any(type_name => type_name.trim_prefix("*") == @machine_type())
}

pub fn Engine.is_error_call(self, function: FunctionId) -> Bool {
  name = @program.function(function).name
  @promises.errors.any(exit => exit is :calling(declared) and declared.text == name)
}

// Says whether the table describes a function, so that its code isn't read.
pub fn Engine.is_declared(self, function: FunctionId) -> Bool {
  @assumed.has(function) or @is_error_call(function) or @is_fetch(function)
}

pub fn Engine.is_panic(self, id: FunctionId) -> Bool { @program.function(id).is_builtin("panic") }

// Says whether a call of `panic` that the table doesn't excuse may get out of a function.
pub fn Engine.may_panic(self, function: FunctionId) -> Bool { @panickers.has(function) }

// Says whether it may do so with no function on the way that may recover.
pub fn Engine.may_panic_unguarded(self, function: FunctionId) -> Bool {
  @unguarded_panickers.has(function)
}

pub fn Engine.may_recover(self, function: FunctionId) -> Bool { @recoverers.has(function) }

pub fn Engine.defers_recovery(self, body: Body) -> Bool {
  body.deferred.any(deferred => @may_recover(deferred))
}

// Returns the wanted functions, and all that may lead to one through code that the audit reads,
// other than that of `barriers`.
pub fn Engine.leading_to(
  self,
  wanted: [FunctionId],
  barriers: [FunctionId] = [],
) -> Set<FunctionId> {
  claim every id in wanted { result.has(id) }
  claim every caller, function in @program.functions {
    every callee in function.callees {
      if result.has(callee)
          and not @is_declared(FunctionId(caller))
          and not barriers.has(FunctionId(caller)) {
        result.has(FunctionId(caller))
      }
    }
  }

  declared = @program.function_ids().filter(id => @is_declared(id))
  call_graph.leading_to(@program, wanted, Set.of(declared + barriers))
}

pub fn Engine.functions_where(
  self,
  is_wanted: fn(FunctionId, Function) -> Bool,
) -> List<FunctionId> {
  claim every id, function in @program.functions {
    if is_wanted(FunctionId(id), function) { result.has(FunctionId(id)) }
  }

  var found = List<FunctionId>()
  for id, function in @program.functions {
    if is_wanted(FunctionId(id), function) { found.push(FunctionId(id)) }
  }

  found
}

// A view is anything else that may share memory with the stack or its height, as `frame.locals`
// does if any code sets it to a slice of the stack.
pub fn Engine.is_view(self, holder: Int) -> Bool { @views.has(holder) }

fn Engine.find_views(self) -> Set<Int> {
  var own = List<Int>()
  for id, holder in @program.holders {
    if holder.field is some(field) and @role_of(field) is some(:stack | :height) { own.push(id) }
  }

  @program.sharing_with(own).difference(Set.of(own))
}

// The machine is the struct that has the stack.
pub fn Engine.machine_type(self) -> Str { @promises.stack.field.struct_name }

pub fn Engine.is_machine(self, type_name: Str) -> Bool {
  type_name.strip_prefix("*") == @machine_type()
}

pub fn Engine.has_height_field(self) -> Bool { @promises.height is not none }

pub fn Engine.height_offset(self) -> Int { @promises.height?.offset else 0 }

// What a member means to the audit. `machine` and `instruction` are all their fields at once, as in
// `*vm`.
pub type Role = stack | height | machine | operand | instruction

pub fn Engine.role_of(self, member: Member) -> Role? {
  match member {
    :whole(name) if name == @machine_type() => :machine
    :whole(name) if @is_instruction(name) => :instruction
    _ if member.may_name(@promises.stack.field) => :stack
    _ if @promises.height is some(height) and member.may_name(height.name.field) => :height
    _ if @promises.operand is some(:field(operand)) and member.may_name(operand.field) => :operand
    else => none
  }
}

// An instruction is the struct that has the operand's field.
pub fn Engine.is_instruction(self, type_name: Str) -> Bool {
  @promises.operand is some(:field(operand))
    and type_name.trim_prefix("*") == operand.field.struct_name
}

// The opcode is the field of the instruction that a dispatch switch tests.
pub fn Engine.is_opcode_field(self, member: Member) -> Bool {
  @promises.operand is some(:field(_)) and @opcode_fields.any(opcode => member.may_be(opcode))
}

pub fn Engine.fetches_operands(self) -> Bool { @promises.operand is some(:call(_)) }

pub fn Engine.is_fetch(self, function: FunctionId) -> Bool {
  @promises.operand is some(:call(fetch)) and @program.function(function).name == fetch.text
}

pub fn not_found(name: GoName, kind: Str) -> TableError {
  TableError { line: name.line, message: "the Go files have no {kind} named {name.text}" }
}

pub fn require_field(program: Program, name: GoField) {
  if program.fields.has(name.field) { return }
  fail not_found(GoName { text: name.field.show(), line: name.line }, "field")
}
