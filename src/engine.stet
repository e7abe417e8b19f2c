// Matches the names in the table with the Go source, and finds each instruction's handler.
import ./promises { GoName, Table, TableError }
import ./syntax { FunctionId, Program, Site }

pub data Handler { instruction: Text, site: Site, code: Code }

pub type Code = function(FunctionId) | computed

pub type Engine {
  pub readonly program: Program,
  pub readonly promises: Table,
  pub readonly handlers: List<Handler>,
}

pub fn Engine.new(take program: Program, take promises: Table) -> Engine {
  require_field(program, promises.stack)
  if promises.height is some(height) { require_field(program, height) }

  handlers = find_handlers(program, promises)
  Engine { program, promises, handlers }
}

fn not_found(name: GoName, kind: Str) -> TableError {
  TableError { line: name.line, message: "the Go files have no {kind} named {name.text}" }
}

fn require_field(program: Program, name: GoName) {
  if not program.fields.has(name.text) { fail not_found(name, "field") }
}

fn find_handlers(program: Program, promises: Table) -> List<Handler> {
  name = promises.dispatch
  registry = program.registries.first_where(each => each.name == name.text)
    else fail not_found(name, "list of handlers")

  registry.entries.map(entry => Handler {
    instruction: entry.key,
    site: entry.site,
    code: if entry.function is some(function) { :function(function) } else { :computed },
  })
}
