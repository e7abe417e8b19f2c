// Matches the names in the table with the Go source, and finds each instruction's handler.
import ./promises { GoName, Table, TableError }
import ./syntax { Body, FunctionId, Program, Site }

pub data Handler { instruction: Text, site: Site, code: Code }

pub type Code = function(FunctionId) | computed

pub type Engine {
  pub readonly program: Program,
  pub readonly promises: Table,
  pub readonly handlers: List<Handler>,
}

pub fn Engine.new(take program: Program, take promises: Table) -> Engine {
  require_field(program, promises.stack)
  if promises.height is some(height) {
    require_field(program, height)
    if height.text.cut('.').0 != promises.stack.text.cut('.').0
        or height.text == promises.stack.text {
      fail TableError {
        line: height.line,
        message: "the height has to be a field beside the stack",
      }
    }
  }

  handlers = find_handlers(program, promises)
  Engine { program, promises, handlers }
}

// The machine is the struct that has the stack.
fn Engine.machine_type(self) -> Str { @promises.stack.text.cut('.').0 }

pub fn Engine.is_machine(self, type_name: Str) -> Bool {
  type_name.strip_prefix("*") == @machine_type()
}

pub fn Engine.has_height_field(self) -> Bool { @promises.height is not none }

// What a field means to the audit. `machine` is all of the machine's fields at once, as in `*vm`.
pub type Role = stack | height | machine

pub fn Engine.role_of(self, field: Str) -> Role? {
  if may_name(field, @promises.stack.text) { return :stack }
  if @promises.height is some(height) and may_name(field, height.text) { return :height }
  if field.strip_suffix(".*") == @machine_type() { :machine } else { none }
}

// A field of a value whose type isn't known may be any field of that name.
fn may_name(field: Str, wanted: Str) -> Bool {
  field == wanted or (field.starts_with("?.") and field.cut('.').1 == wanted.cut('.').1)
}

pub fn Engine.body(self, handler: FunctionId) -> read Body {
  @program.function(handler).body else panic("a handler's code is in the package")
}

fn not_found(name: GoName, kind: Str) -> TableError {
  TableError { line: name.line, message: "the Go files have no {kind} named {name.text}" }
}

fn require_field(program: Program, name: GoName) {
  if not program.fields.has(name.text) { fail not_found(name, "field") }
}

fn find_handlers(program: Program, promises: Table) -> List<Handler> {
  name = promises.dispatch
  registry = program.registries.first_where(each => each.name == name.text)
    else fail not_found(name, "list of handlers")

  registry.entries.map(entry => Handler {
    instruction: entry.key,
    site: entry.site,
    code: if entry.function is some(function) { :function(function) } else { :computed },
  })
}
