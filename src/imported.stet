// An imported type may be anything, but the table shows that the operand's is an integer type.
import ./promises { Table }
import ./syntax { ExprId, Program, VariableId }

// Makes integers of the variables that have the operand's type, unless a method may change them.
pub fn find_integers(edit program: Program, layout: Table) {
  source = layout.operand else return
  receivers = Set.of(program.exprs.filter_map(expr => match expr.form {
    :address(inner) | :field(inner, _) => program.place_of(inner)
    else => none
  }))

  switches = program.functions.flat_map(function => function.body?.dispatchers else [])
  at_switches = Set.of(switches.flat_map(switch => copy switch.variables))

  // A variable comes after the one that it takes its type from.
  for id in 0..program.variables.size {
    variable = program.variables[id]
    if variable.kind is not :imported or receivers.has(variable.place) { continue }
    is_named =
      source is :variable(name) and variable.name == name and at_switches.has(VariableId(id))
    if is_named or (variable.typed_like is some(value) and is_integer(program, layout, value)) {
      program.variables[id].kind = :integer
    }
  }
}

fn is_integer(program: Program, layout: Table, id: ExprId) -> Bool {
  match (program.expr(id).form, layout.operand) {
    (:variable(other), _) => program.variable(other).kind is :integer
    (:call(callee, _), some(:call(fetch))) => program.function(callee).name == fetch.text
    (:field(_, name), some(:field(operand))) => name == operand.text
    else => false
  }
}
