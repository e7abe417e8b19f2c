// Tests which of a registry's handlers may be replaced by another store.
import server/scenarios { CommandResult }
import ./audits { report_on }
import ./main { run_engine }

const declarations = `
  type VM struct{ stack []int }
  type Table map[int]func(*VM)
  const (OpDrop = 1; OpNil = OpDrop; OpNop = 2)
  func drop(vm *VM) { vm.stack = vm.stack[:len(vm.stack)-1] }
  func push(vm *VM) { vm.stack = append(vm.stack, 0) }
  func nop(vm *VM) {}
  `

fn audit(code: Str, rows: Str = "") -> Text {
  report_on(
    "stack VM.stack\ndispatch ops\nOpDrop: 1 -> 0\nOpNop: 0 -> 0\n{rows}",
    "package vm; {code}\n{declarations}",
  )
}

table Opcode | label: Str | number: Int | handler: Str {
  drop       | "OpDrop"   | 1           | "drop"
  nil        | "OpNil"    | 1           | "push"
  nop        | "OpNop"    | 2           | "nop"
}

test "an instruction passes only if running the stores leaves it its own handler" {
  var lines = List<Text>(), held = Map<Int, Opcode>(), stored = Set<Opcode>()
  for _ in 0..3 {
    (is_whole, is_empty) = each((true, true), (true, false), (false, false))
    opcodes: List<Opcode> = if is_empty { [] } else { [each(Opcode.all)] }
    if is_whole {
      held.clear()
      lines.push("ops = Table\{{opcodes.map(op => "{op.label}: {op.handler}").join(", ")}}")
    }

    for op in opcodes {
      if not is_whole { lines.push("ops[{op.label}] = {op.handler}") }
      held[op.number] = op
      stored.add(op)
    }
  }

  if stored.is_empty() { return }  // With no entries it's no registry, and the table is refused.

  layout = each(
    `func init() { #0; #1; #2 }`,
    `func init() { #0 }; func init() { #1 }; func init() { #2 }`,
    `func last() { #2 }; func init() { first(); #1; last() }; func first() { #0 }`,
    `func New() { first(); func() { #1 }(); #2 }; func first() { #0 }`,
    `func New() { #1; #2 }; func init() { #0 }`,
    `func init() { #1; #2 }; var _ = first(); func first() int { #0; return 0 }`,
  )
  code = layout.replace("#0", lines[0]).replace("#1", lines[1]).replace("#2", lines[2])
  report = audit("var ops = Table\{}; {code}", "OpNil: 0 -> 1")
  for op in stored {
    is_passed = not report.contains(": {op.label}: ")
    if held.get(op.number) != op {
      expect report.contains("{op.label}: unchecked: `ops` may have its handlers replaced here")
    } else if stored.size == 1 {
      expect is_passed
    }
  }
}

test "a registry that's made and then filled has lost nothing" {
  code = each(
    `var ops Table; func init() { ops = make(Table); DROP; NOP }`,
    `var ops Table; func add() { DROP; NOP }; func init() { ops = Table{}; add() }`,
    `var ops Table; func Add() { DROP; NOP }; func Start() { host.Once(func() { ops = Table{} }) }`,
    `var ops = Table{}; func reset() { ops = Table{} }; func New() { reset(); DROP; NOP }`,
    `var ops = Table{}; func Add() { DROP; NOP }; func init() { ops = Table{} }`,
    `var ops Table; func A() { if ops == nil { ops = Table{} }; DROP }; func B() { if len(ops) == 0 { ops = Table{} }; NOP }`,
    `func init() { NOP }; var ops = Table{OpDrop: drop}`,
    `var ops = Table{OpDrop: drop}; func init() { ops = Table{OpDrop: drop, OpNop: nop} }`,
  )
  expect audit(code.replace("DROP", "ops[OpDrop] = drop").replace("NOP", "ops[OpNop] = nop"))
    == "2 instructions: 2 right\n"
}

test "the store that wipes out an entry is the one that's reported" {
  (before, store, after) = each(
    (`var ops Table; func init() { ops = Table{OpDrop: drop} }`, `func init() { WIPE }`, ""),
    (`var ops Table; func A() { ops = Table{OpDrop: drop} }`, `func B() { WIPE }`, ""),
    ("", `func init() { WIPE }`, `var ops = Table{OpDrop: drop}`),
    ("var ops Table", `func f() { WIPE }`, `func init() { f(); ops[OpDrop] = drop; f() }`),
    (`var ops = Table{}`, `func F(on bool) { if on { WIPE; return }`, `ops[OpDrop] = drop }`),
    (`var ops = Table{}`, `func init() { defer func() { WIPE }()`, `ops[OpDrop] = drop }`),
  )
  expect audit("{before}\n{store.replace("WIPE", `ops = Table{OpNop: nop}`)}\n{after}") == """
    vm.go:2: OpDrop: unchecked: `ops` may have its handlers replaced here
    vm.go:2: OpNop: unchecked: `ops` may have its handlers replaced here
    2 instructions: 2 unchecked

    """
}

test "any other name for a handler's key may replace it, and no other handler" {
  (declared, key) = each(
    (`var ops = Table{OpDrop: drop, OpNop: nop}`, each("OpNil", "int(OpNil)")),
    (`var ops = [9]func(*VM){OpDrop: drop, OpNop: nop}`, "OpNil"),
    (`var ops = host.Table{OpDrop: drop, OpNop: nop}`, "OpNil"),
  )
  rows = each("", "assume init: 0 -> 0")
  expect audit("\nfunc init() \{ ops[{key}] = push }\n{declared}", rows) == """
    vm.go:2: OpDrop: unchecked: `ops` may have its handlers replaced here
    vm.go:2: OpNil: not in the table
    2 instructions: 1 right, 1 unchecked; 1 handler not in the table

    """
}

test "two handlers that are stored under one number are unchecked" with scenarios {
  rows = """
    dispatch handlers

    OpDrop: 1 -> 0
    OpNil: 0 -> 1
    """
  code = `
    const (OpDrop = 1; OpNil = 1)
    var handlers [256]func(*VM)

    func init() {
      handlers[OpDrop] = func(vm *VM) { vm.pop() }
      handlers[OpNil] = func(vm *VM) { vm.push(0) }
    }
    `
  expect run_engine(rows, code) == CommandResult {
    exit_code: 3,
    stdout: """
      vm.go:6: OpDrop: unchecked: `handlers` may have its handlers replaced here
      vm.go:6: OpNil: unchecked: `handlers` may have its handlers replaced here
      2 instructions: 2 unchecked

      """,
  }
}
