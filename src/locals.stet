// Matches the table's `locals` line with the Go source.
import ./engine { Engine, require_field }
import ./syntax { ExprId, Program }

pub type Locals { base: Text }

// Returns none if the table has no such line.
pub fn find(engine: Engine) -> Locals? {
  name = try engine.promises.locals
  require_field(engine.program, name)
  Locals { base: name.text }
}

pub fn Locals.is_base(self, program: Program, id: ExprId) -> Bool { program.field_of(id) == @base }
