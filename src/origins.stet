// Finds what each variable, field and result may be set to, anywhere in the package.
import ./syntax { ExprId, FunctionId, PlaceId, Program }

pub type Origins { values: Map<PlaceId, List<ExprId>> }

pub fn find(program: Program) -> Origins {
  var found = Origins { values: Map() }
  for statement in program.statements {
    :assign(targets, values) = statement.action else continue
    for at, target in targets {
      // One call may give all the values.
      if program.place_of(target) is some(place)
          and (values.get(at) else values.first()) is some(value) {
        found.add(place, value)
      }
    }
  }

  for expr in program.exprs {
    :call(callee, arguments) = expr.form else continue
    body = program.function(callee).body else continue
    for at, argument in arguments.first_items(body.parameters.size) {
      found.add(program.variable(body.parameters[at]).place, argument)
    }
  }

  found
}

fn Origins.add(edit self, place: PlaceId, value: ExprId) {
  @values.get_or_insert(place, []).push(value)
}

pub fn Origins.of(self, place: PlaceId) -> List<ExprId> { @values.get(place) else [] }

pub fn Origins.results_of(self, program: Program, function: FunctionId) -> List<ExprId> {
  body = program.function(function).body else return []
  body.results.flat_map(id => @of(program.variable(id).place))
}
