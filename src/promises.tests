const settings = "stack VM.stack\ndispatch handlers\noperand parameter 0..255\n"

fn go_field(struct_name: Str, name: Str, line: Int) -> GoField {
  GoField { field: Field { struct_name, name }, line }
}

test "a table with every kind of line is read" {
  parsed = parse("""
    # The engine
    stack VM.stack
    height VM.sp  # the next free slot
    dispatch VM.run
    operand field Instr.Arg -128..127
    error return *Exception
    error return false
    error call panic
    error goto failed
    assume VM.call(argc): argc + 1 -> 1

    OpAdd: 2 -> 1
    OpObject(pairs in 0..9): 2*pairs -> 1
    """)
  expect parsed.stack == go_field("VM", "stack", 2) and parsed.height?.name.field.show() == "VM.sp"
  expect parsed.operand == :field(go_field("Instr", "Arg", 5))
  expect parsed.errors == [
    :returning("*Exception"),
    :returning_false,
    :calling(GoName { text: "panic", line: 8 }),
    :going_to("failed"),
  ]
  expect parsed.assumptions[0].effect.change() == Linear.of(-1, 0)
  expect parsed.instructions.map(row => row.operands.show()) == ["-128..127", "0..9"]
  expect parsed.instructions[1].effect.takes == Linear.of(2, 0)
}

fn takes(formula: Str) -> Text {
  parse("{settings}Op(n in 1..9): {formula} -> 0").instructions[0].effect.takes.show("n")
}

test takes {
  "n-1"                            => "n - 1"
  "1 + n*2*3 - n"                  => "5*n + 1"
  "99999999999999999999999999 * n" => "99999999999999999999999999*n"
}

test "a formula reads back as it's shown" (slope: u8, constant: u8) {
  formula = Linear.of(slope, constant).show("n")
  expect takes(formula) == formula
}

fn mistake(rows: Str) -> Text {
  _ = parse("{settings}{rows}") catch e { return "{e.line else 0}: {e.message}" }
  "none"
}

test mistake {
  ""                       => "0: the table doesn't have any instructions"
  "Op 2 -> 1"              => "4: expected a setting, or an instruction such as `Op: 2 -> 1`"
  "Op: 2"                  => "4: expected `->`"
  "Op: 2 -> 1.5"           => "4: expected the end of the line"
  "Op: 2 ->"               => "4: expected a whole number or the operand"
  "Op: n -> 1"             => "4: `n` isn't named in parentheses before the colon"
  "Op(n): n*n -> 1"        => "4: a formula can't multiply the operand by itself"
  "Op(n): n - 2 -> 1"      => "4: `n - 2` is negative when n is 0..1"
  "Op(n in 3..2): n -> 1"  => "4: the range 3..2 is empty"
  "Op: 0 -> 0\nOp: 1 -> 1" => "5: Op is in the table twice"
  "stack VM.other"         => "4: this setting is given twice"
  "height sp"              => "4: expected a type and its field, such as VM.stack"
  "stack: 0 -> 0"          => "none"
}

test "an instruction can't name an operand that has no source" {
  expect parse("stack VM.stack\ndispatch run\nOp(n): n -> 0") fails TableError { line: 3, .. }
}

test "a row may give a count on jump, before or after the lines that say what a jump is" {
  parsed = parse(
    settings + """
      jump field Frame.ip
      OpMatch(on): on + 1 -> 0, on on jump
      jump: 0 -> 0
      jump variable pc
      jump call VM.branch
      """
  )
  expect parsed.instructions.map(row => row.on_jump) == [some(Linear.of(1, 0)), none]
  expect parsed.jumps == [
    :field(go_field("Frame", "ip", 4)),
    :variable(GoName { text: "pc", line: 7 }),
    :call(GoName { text: "VM.branch", line: 8 }),
  ]
}

test "a mistake in the forms for jumps is refused at its line" {
  (rows, message) = each(
    ("A: 0 -> 0\nOp: 1 -> 0, 1 on jump", "5: a `jump` line has to say what a jump is"),
    (
      "jump call f\nassume f: 1 -> 0, 1 on jump",
      "5: only an instruction can have a count `on jump`",
    ),
    ("jump call f\nOp(n): 1 -> 0, 254 - n on jump", "5: `254 - n` is negative when n is 255"),
    ("jump call f\nOp(n in 1..9): 1 -> 0, n - 1 on jump", "none"),
    ("jump call f\nOp: 1 -> 0, 1", "5: expected `on jump`"),
    ("jump call f\nOp: 1 -> 0, 1 on jumps", "5: expected `on jump`"),
    ("jump call f\nOp: 1 -> 0, 1 on jump, 2 on jump", "5: expected the end of the line"),
    ("jump label top", "4: expected `field`, `variable` or `call`"),
    ("jump field ip", "4: expected a type and its field, such as VM.stack"),
  )
  expect mistake(rows) == message
}

test "a table has at most one `locals` line, before or after the rows" {
  expect parse("{settings}locals: 0 -> 0").locals is none
  expect parse("{settings}Op: 0 -> 0\nlocals Frame.base").locals == go_field("Frame", "base", 5)
  expect mistake("locals Frame.base\nlocals Frame.base") == "5: this setting is given twice"
  expect mistake("locals base") == "4: expected a type and its field, such as VM.stack"
}
