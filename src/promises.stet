// Reads the table: what each instruction promises, and how the engine is laid out.
import big { Integer }
import scan { Scanner }
import ./linear { Linear, Span, whole }
import ./members { Field }

// How many values something takes from the stack and leaves there. Both are formulas in `variable`.
pub data Effect { variable: Text?, takes: Linear, leaves: Linear }

pub fn Effect.change(self) -> Linear { @leaves.minus(@takes) }

pub fn Effect.variable_name(self) -> Str { @variable else "operand" }

pub fn Effect.show(self) -> Text {
  "{@takes.show(@variable_name())} -> {@leaves.show(@variable_name())}"
}

// `on_jump` is what it leaves when it jumps, if the row says.
pub data Instruction { name: Text, line: Int, operands: Span, effect: Effect, on_jump: Linear? }

pub fn Instruction.effect_when(self, jumps: Bool) -> Effect {
  if jumps and @on_jump is some(leaves) { Effect { ..@effect, leaves } } else { @effect }
}

// A name from the Go source, such as `VM.Run`, with the line of the table that gives it.
pub data GoName { text: Text, line: Int }
pub data GoField { field: Field, line: Int }

// A function whose effect the table gives, so that its code isn't read.
pub data Assumption { function: GoName, effect: Effect }

// Where a handler gets its instruction's operand.
pub type OperandSource = parameter | variable(name: Text) | field(GoField) | call(GoName)

// The stack's height is this field plus `offset`, which is 1 if the field is the top value's index.
pub data HeightField { name: GoField, offset: Int }

pub type ErrorExit =
  | returning(type_name: Text)  // The last result has this type, and isn't nil.
  | returning_false
  | calling(function: GoName)
  | going_to(label: Text)

// What a jump is: a store to the program counter, or a call of a function.
pub type JumpSign = field(GoField) | variable(GoName) | call(GoName)

pub data Table {
  stack: GoField,
  height: HeightField?,  // Without this field, the height is the length of `stack`.
  dispatch: GoName,
  operand: OperandSource?,
  operands: Span?,  // The range in the `operand` line.
  errors: List<ErrorExit>,
  jumps: List<JumpSign>,
  locals: GoField?,  // The field that has the index of the running function's first local.
  assumptions: List<Assumption>,
  instructions: List<Instruction>,
}

// A mistake in the table. One that's about the whole of it has no line.
pub data TableError { line: Int?, message: Text }

type Draft {
  stack: GoField? = none,
  height: HeightField? = none,
  dispatch: GoName? = none,
  operand: (OperandSource, Span)? = none,
  errors: List<ErrorExit> = [],
  jumps: List<JumpSign> = [],
  locals: GoField? = none,
  assumptions: Map<Text, Assumption> = Map(),
  instructions: Map<Text, Instruction> = Map(),
}

pub fn parse(text: Str) -> Table {
  var draft = Draft {}
  for index, raw in text.trim_prefix("\u{feff}").lines() {
    (content, _) = raw.cut('#')
    if content.is_blank() { continue }
    var line = Line { input: scan.new(content), number: index + 1 }
    draft.read(edit line)
    if line.input.skip_to_token() is not none { fail line.error("expected the end of the line") }
  }

  stack = draft.stack else fail lacks("a `stack` line")
  dispatch = draft.dispatch else fail lacks("a `dispatch` line")
  if draft.instructions.is_empty() { fail lacks("any instructions") }
  if draft.jumps.is_empty()
      and draft.instructions.values().first_where(row => row.on_jump is not none) is some(row) {
    fail TableError { line: row.line, message: "a `jump` line has to say what a jump is" }
  }

  Table {
    stack,
    height: draft.height,
    dispatch,
    operand: draft.operand.map(((source, _)) => source),
    operands: draft.operand.map(((_, span)) => span),
    errors: draft.errors,
    jumps: draft.jumps,
    locals: draft.locals,
    assumptions: draft.assumptions.values(),
    instructions: draft.instructions.values(),
  }
}

fn lacks(what: Str) -> TableError {
  TableError { line: none, message: "the table doesn't have {what}" }
}

fn Draft.read(edit self, edit line: Line) {
  word = line.name()
  if line.input.skip_to_token() is some(':' | '(') { return @read_instruction(word, edit line) }
  match word {
    "stack" => set_once(edit @stack, line.field_name(), line)
    "height" => set_once(edit @height, HeightField { name: line.field_name(), offset: 0 }, line)
    "top" => set_once(edit @height, HeightField { name: line.field_name(), offset: 1 }, line)
    "dispatch" => set_once(edit @dispatch, line.go_name(), line)
    "operand" => {
      if not @instructions.is_empty() { fail line.error("`operand` goes before the instructions") }
      source = line.operand_source()
      set_once(edit @operand, (source, line.span()), line)
    }
    "error" => @errors.push(line.error_exit())
    "jump" => @jumps.push(line.jump_sign())
    "locals" => set_once(edit @locals, line.field_name(), line)
    "assume" => @read_assumption(edit line)
    else => fail line.error("expected a setting, or an instruction such as `{word}: 2 -> 1`")
  }
}

fn set_once<T>(edit setting: T?, take value: T, line: Line) {
  if setting is not none { fail line.error("this setting is given twice") }
  setting = value
}

fn Draft.read_instruction(edit self, name: Str, edit line: Line) {
  var variable: Text? = none
  var operands = @operand.map(((_, span)) => span) else Span { first: whole(0), last: whole(0) }
  if line.input.eat_token("(") {
    if @operand is none {
      fail line.error("an `operand` line has to say where operands come from")
    }

    variable = line.name()
    if line.input.eat_keyword("in", name_bytes) { operands = line.span() }
    line.skip(")")
  }

  effect = line.effect(variable)
  on_jump = line.count_on_jump(variable)
  for count in [effect.takes, effect.leaves, on_jump else effect.leaves] {
    if Linear.of(0, 0).where_above(count, operands) is some(span) {
      operand = effect.variable_name()
      fail line.error("`{count.show(operand)}` is negative when {operand} is {span.show()}")
    }
  }

  if @instructions.has(name) { fail line.error("{name} is in the table twice") }
  @instructions[name] = Instruction { name, line: line.number, operands, effect, on_jump }
}

fn Draft.read_assumption(edit self, edit line: Line) {
  function = line.go_name()
  var variable: Text? = none
  if line.input.eat_token("(") {
    variable = line.name()
    line.skip(")")
  }

  if @assumptions.has(function.text) { fail line.error("{function.text} is assumed twice") }
  @assumptions[function.text] = Assumption { function, effect: line.effect(variable) }
  if line.count_on_jump(variable) is not none {
    fail line.error("only an instruction can have a count `on jump`")
  }
}

type Line { input: Scanner, number: Int }

const digits = ascii_set("0123456789")
const name_bytes = ascii_set_where(c => c is 'a'..='z' | 'A'..='Z' | '0'..='9' | '_' | '.')

fn Line.error(self, message: Str) -> TableError { TableError { line: @number, message } }

fn Line.skip(edit self, token: Str) {
  if not @input.eat_token(token) { fail @error("expected `{token}`") }
}

// Go allows letters from outside ASCII in a name.
fn Line.name(edit self) -> Text {
  _ = @input.skip_to_token()
  name = @input.eat_chars_while(c => Int(c) > 127 or name_bytes.has(u8(Int(c))))
  if name.is_empty() or name[0].is_digit() { fail @error("expected a name") }
  name
}

fn Line.go_name(edit self) -> GoName { GoName { text: @name(), line: @number } }

fn Line.field_name(edit self) -> GoField {
  text = @name()
  [struct_name, name] =
    text.split('.').list() else fail @error("expected a type and its field, such as VM.stack")
  GoField { field: Field { struct_name, name }, line: @number }
}

fn Line.operand_source(edit self) -> OperandSource {
  match @name() {
    "parameter" => :parameter
    "variable" => :variable(@name())
    "field" => :field(@field_name())
    "call" => :call(@go_name())
    else => fail @error("expected `parameter`, `variable`, `field` or `call`")
  }
}

fn Line.error_exit(edit self) -> ErrorExit {
  match @name() {
    "return" => {
      pointer = if @input.eat_token("*") { "*" } else { "" }
      name = @name()
      if name == "false" { :returning_false } else { :returning("{pointer}{name}") }
    }
    "call" => :calling(@go_name())
    "goto" => :going_to(@name())
    else => fail @error("expected `return`, `call` or `goto`")
  }
}

fn Line.jump_sign(edit self) -> JumpSign {
  match @name() {
    "field" => :field(@field_name())
    "variable" => :variable(@go_name())
    "call" => :call(@go_name())
    else => fail @error("expected `field`, `variable` or `call`")
  }
}

fn Line.span(edit self) -> Span {
  first = @signed_number()
  @skip("..")
  last = @signed_number()
  Span.between(first, last) else fail @error("the range {first}..{last} is empty")
}

fn Line.signed_number(edit self) -> Integer {
  is_negative = @input.eat_token("-")
  number = @unsigned_number() else fail @error("expected a range, such as 0..255")
  if is_negative { number.neg() } else { number }
}

fn Line.unsigned_number(edit self) -> Integer? {
  word = @input.eat_word(digits)
  Integer.parse_decimal(word, max_digits: word.size)
}

fn Line.effect(edit self, variable: Text?) -> Effect {
  @skip(":")
  takes = @formula(variable)
  @skip("->")
  Effect { variable, takes, leaves: @formula(variable) }
}

fn Line.count_on_jump(edit self, variable: Text?) -> Linear? {
  if not @input.eat_token(",") { return none }
  count = @formula(variable)
  if not @input.eat_keyword("on", name_bytes) or not @input.eat_keyword("jump", name_bytes) {
    fail @error("expected `on jump`")
  }

  count
}

fn Line.formula(edit self, variable: Text?) -> Linear {
  var sum = @term(variable)
  loop {
    var ahead = copy @input
    if ahead.eat_token("->") { return sum }
    if @input.eat_token("+") {
      sum = sum.plus(@term(variable))
    } else if @input.eat_token("-") {
      sum = sum.minus(@term(variable))
    } else {
      return sum
    }
  }
}

fn Line.term(edit self, variable: Text?) -> Linear {
  var product = @factor(variable)
  while @input.eat_token("*") {
    factor = @factor(variable)
    if factor.slope.is_zero() {
      product = product.times(factor.constant)
    } else if product.slope.is_zero() {
      product = factor.times(product.constant)
    } else {
      fail @error("a formula can't multiply the operand by itself")
    }
  }

  product
}

fn Line.factor(edit self, variable: Text?) -> Linear {
  if @unsigned_number() is some(constant) { return Linear { slope: whole(0), constant } }
  name = @name() catch _ { fail @error("expected a whole number or the operand") }
  if name != variable {
    fail @error("`{name}` isn't named in parentheses before the colon")
  }

  Linear.of(1, 0)
}
