// Finds the engine's code, which the table doesn't name. It's wherever opcodes or operands are
// fetched from.
import ./engine { Engine }
import ./origins { Origins }
import ./rounds
import ./syntax { ExprId, FunctionId, PlaceId, Program }

pub type Bytecode {
  sources: Origins,
  lists: Set<PlaceId> = Set(),
  holders: Set<Int> = Set(),        // All that may share memory with those lists.
  instructions: Set<Text> = Set(),  // The structs that an opcode or an operand is a field of.
}

// The `bearers` are structs that may keep an opcode for a while, but aren't instructions.
pub fn find(engine: Engine, sources: Origins, bearers: [Str]) -> Bytecode {
  program = engine.program
  var found = Bytecode { sources }, lists = List<ExprId>()
  var seen = Set<ExprId>(), followed = Set<PlaceId>(), pending = fetches(engine, sources)
  if engine.promises.operand is some(:field(operand))
      and not bearers.has(operand.field.struct_name) {
    found.instructions.add(operand.field.struct_name)
  }

  while pending.pop() is some(id) {
    if seen.has(id) { continue }
    seen.add(id)
    match program.expr(id).form {
      :slice(items, _, _, _) => lists.push(items)
      :index(items, position) => {
        lists.push(items)

        // A byte that's looked up, as in `decode[code[pc]]`, is the opcode in another form.
        if is_byte(program, position) { pending.push(position) }
      }
      :member(owner, _) if program.struct_of(id) is not some(name) or not bearers.has(name) => {
        if program.field_of(id) is some(field) and program.fields.has(field) {
          found.instructions.add(field.struct_name)
        }

        pending.push(owner)
      }
      :call(callee, _) if program.function(callee).body is not none =>
        pending.append(sources.results_of(program, callee))
      // Another package's function is also given such things as a program counter.
      :call(_, arguments) if arguments.size > 1 =>
        pending.append(arguments.filter(part => program.expr(part).form is :slice(_, _, _, _)))
      form => if program.place_of(id) is not some(place) {
        pending.append(form.parts())
      } else if not followed.has(place) {
        followed.add(place)
        pending.append(sources.of(place))
      }
    }
  }

  wholes =
    whole_lists(program, sources, if lists.is_empty() { lists_of_bytes(program) } else { lists })
  found.lists.extend(wholes.filter_map(id => program.place_of(id)))
  found.holders = program.sharing_with(wholes.filter_map(id => program.expr(id).holder))
  found
}

// Returns the expressions that give an opcode or an operand.
fn fetches(engine: Engine, sources: Origins) -> List<ExprId> {
  program = engine.program
  tags = engine.handlers.filter_map(handler => {
    :clause(clause) = handler.code else return none
    rounds.switch_of(program, clause.round.dispatcher).tag
  })

  keys = program.exprs.filter_map(expr => {
    :index(items, key) = expr.form else return none
    name = program.place(try program.place_of(items)).name
    if name == engine.promises.dispatch.text { some(key) } else { none }
  })

  fetchers = engine.functions_where((id, _) => engine.is_fetch(id))
  tags + keys + fetchers.flat_map(id => sources.results_of(program, id))
}

fn is_byte(program: Program, id: ExprId) -> Bool {
  if program.expr(id).form is :convert(inner, _, :lossless | :wrapping) {
    return is_byte(program, inner)
  }

  program.place_of(id) is some(place) and program.place(place).is_byte
}

// These have to do if the fetch isn't in the package.
fn lists_of_bytes(program: Program) -> List<ExprId> {
  program.exprs.filter_map(expr => {
    :index(items, _) = expr.form else return none
    if program.place(try expr.place).is_byte { some(items) } else { none }
  })
}

// Returns the lists that these may be slices of, or be returned from.
fn whole_lists(program: Program, sources: Origins, take pending: List<ExprId>) -> List<ExprId> {
  var found = List<ExprId>(), seen = Set<ExprId>()
  while pending.pop() is some(id) {
    if seen.has(id) { continue }
    seen.add(id)
    match program.expr(id).form {
      :slice(inner, _, _, _) | :member(inner, :pointee) => pending.push(inner)
      :call(callee, _) => pending.append(sources.results_of(program, callee))
      // A `range` keeps its list in a variable that has no name, and so no holder.
      :variable(variable) if program.variable(variable).name.is_empty() =>
        pending.append(sources.of(program.variable(variable).place))
      else => found.push(id)
    }
  }

  found
}

// Says whether an expression is the code, or a slice of it.
pub fn Bytecode.is_list(self, engine: Engine, id: ExprId) -> Bool {
  program = engine.program
  whole_lists(program, @sources, [id]).any(whole => match program.expr(whole).holder {
    _ if program.expr(whole).form is :member(_, member) and engine.role_of(member) is not none =>
      false
    some(holder) if engine.is_view(holder) => false
    some(holder) if @holders.has(holder) => true
    else => program.place_of(whole) is some(place) and @lists.has(place)
  })
}

// Says whether an expression reads a number from the code, other than an operand that the table
// says may be negative.
pub fn Bytecode.is_reading(self, engine: Engine, id: ExprId) -> Bool {
  program = engine.program
  are_operands_slots = engine.promises.operands is some(span) and span.first.sign() >= 0
  match program.expr(id).form {
    :index(items, _) => @is_list(engine, items)
    :call(callee, _) if engine.is_fetch(callee) => are_operands_slots
    // This may be `binary.BigEndian.Uint16(code[ip:])`.
    :call(callee, arguments) => program.function(callee).body is none
      and arguments.any(argument => @is_list(engine, argument))
    :member(_, member) if engine.role_of(member) is some(:operand) => are_operands_slots
    else => program.struct_of(id) is some(name) and @instructions.has(name)
  }
}
