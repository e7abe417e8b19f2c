// Matches the table's `locals` line with the Go source.
import ./bytecode { Bytecode }
import ./engine { Engine, require_field }
import ./members { Field }
import ./offset { Offset, any_slot, frame_base }
import ./origins { Origins }
import ./syntax { ExprId, Function, FunctionId, PlaceId, Program, VariableId }

pub type Locals {
  base: Field,
  pub readonly code: Bytecode,
  // The variables from before an instruction that only ever hold a base, or else a slot.
  pub readonly inherited: Map<VariableId, Offset> = Map(),
  pointees: Set<PlaceId> = Set(),    // What a pointer to a base may lead to.
  setters: Set<FunctionId> = Set(),  // The functions that may set a base, at any remove.
}

// Returns none if the table has no such line.
pub fn find(engine: Engine) -> Locals? {
  name = try engine.promises.locals
  program = engine.program
  require_field(program, name)
  bearers = [name.field.struct_name[..], engine.machine_type()]
  sources = origins.find(program)
  var found = Locals { base: name.field, code: bytecode.find(engine, sources, bearers) }
  found.inherited = found.find_inherited(engine, sources)

  all = List.filled_by(program.exprs.size, id => ExprId(id))
  if all.first_where(id => found.is_base(program, id)) is some(reading)
      and program.place_of(reading) is some(place) {
    found.pointees.extend(program.place(place).overlaps)
  }

  found.setters =
    engine.leading_to(engine.functions_where((_, function) => found.is_setter(program, function)))
  found
}

fn Locals.find_inherited(self, engine: Engine, sources: Origins) -> Map<VariableId, Offset> {
  program = engine.program
  var candidates = Set<VariableId>(), found = Map<VariableId, Offset>()
  for handler in engine.handlers {
    :clause(clause) = handler.code else continue
    candidates.extend(program.body_of(clause.round.function).parameters)
    candidates.extend(clause.round.dispatcher.carried)
  }

  for variable in candidates {
    if sources.only_gives(engine, variable, id => @is_base(program, id)) {
      found[variable] = frame_base()
    } else if sources.only_gives(engine, variable, id => @code.is_reading(engine, id)) {
      found[variable] = any_slot()
    }
  }

  found
}

pub fn Locals.is_base(self, program: Program, id: ExprId) -> Bool { program.field_of(id) == @base }

// Says whether a store to an expression may set a base. To store a whole frame only copies one.
pub fn Locals.may_be_base(self, program: Program, target: ExprId) -> Bool {
  (program.expr(target).form is :member(_, member) and member.may_name(@base))
    or (program.place_of(target) is some(place) and @pointees.has(place))
}

// Says whether an expression makes a frame, or lets other code set its base.
pub fn Locals.sets_base(self, program: Program, id: ExprId) -> Bool {
  expr = program.expr(id)
  expr.makes.has(@base.struct_name)
    or (expr.form is :address(inner) and @may_be_base(program, inner))
}

fn Locals.is_setter(self, program: Program, function: Function) -> Bool {
  function.changed_members.any(member => member.may_name(@base))
    or function.stores.any(place => @pointees.has(place))
    or (function.body is some(body)
      and program.exprs_in(body.block).any(id => @sets_base(program, id)))
}

pub fn Locals.may_set_base(self, function: FunctionId) -> Bool { @setters.has(function) }
