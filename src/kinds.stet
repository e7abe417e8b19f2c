// Settles each variable's kind. That's what the source shows, except that an imported type may be
// anything, and the table shows that the operand's is an integer type.
import ./promises { Table }
import ./syntax { ExprId, Kind, Program, VariableId }

pub type Kinds { by_variable: List<Kind> }

pub fn Kinds.of(self, id: VariableId) -> Kind { @by_variable[Int(id)] }

// The variables that have the operand's type are integers, unless a method may change them.
pub fn find(program: Program, layout: Table) -> Kinds {
  var found = Kinds { by_variable: program.variables.map(variable => variable.source_kind) }
  source = layout.operand else return found
  receivers = Set.of(program.exprs.filter_map(expr => match expr.form {
    :address(inner) | :member(inner, _) => program.place_of(inner)
    else => none
  }))

  switches = program.functions.flat_map(function => function.body?.dispatchers else [])
  at_switches = Set.of(switches.flat_map(switch => copy switch.variables))

  // A variable comes after the one that it takes its type from.
  for id, variable in program.variables {
    if variable.source_kind is not :imported or receivers.has(variable.place) { continue }
    is_named =
      source is :variable(name) and variable.name == name and at_switches.has(VariableId(id))
    if is_named
        or (variable.typed_like is some(value) and found.is_integer(program, layout, value)) {
      found.by_variable[id] = :integer
    }
  }

  found
}

fn Kinds.is_integer(self, program: Program, layout: Table, id: ExprId) -> Bool {
  match (program.expr(id).form, layout.operand) {
    (:variable(other), _) => @of(other) is :integer
    (:call(callee, _), some(:call(fetch))) => program.function(callee).name == fetch.text
    (:member(_, :field(field)), some(:field(operand))) => field == operand.field
    else => false
  }
}
