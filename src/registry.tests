// Tests which of a registry's handlers can be counted on, and which another store may replace.
import server/scenarios { CommandResult }
import ./audits { report_on }
import ./main { run_engine }

const declarations = `
  type VM struct{ stack []int }
  type Op byte
  type Table map[int]func(*VM)
  const (OpDrop = 1; OpNil = OpDrop; OpNop = 2)
  func drop(vm *VM) { vm.stack = vm.stack[:len(vm.stack)-1] }
  func push(vm *VM) { vm.stack = append(vm.stack, 0) }
  func nop(vm *VM) {}
  `

const drop_row = "OpDrop: 1 -> 0"
const both_rows = "{drop_row}\nOpNop: 0 -> 0"

fn audit(code: Str, rows: Str = both_rows) -> Text {
  report_on("stack VM.stack\ndispatch ops\n{rows}", "package vm; {code}\n{declarations}")
}

test "a handler that's computed is unchecked" {
  source =
    `package vm; type VM struct{ stack []int }; var ops = map[int]func(){code.OpAdd: binary(1)}`
  expect report_on("stack VM.stack\ndispatch ops\nOpAdd: 2 -> 1", source).starts_with(
    "vm.go:1: OpAdd: unchecked: `code.OpAdd` has a handler that's computed at run time"
  )
}

// `registry` is the start of its type, as in `[]`.
fn with_setup(registry: Str, setup: Str) -> Text {
  "var ops = {registry}func(*VM)\{OpDrop: drop}; func setup(op Op) \{ {setup} }"
}

test "a handler that may be replaced is unchecked, unless the table vouches for that code" {
  code = with_setup("[]", "ops[op] = nop")
  expect audit(code, drop_row)
    .starts_with("vm.go:1: OpDrop: unchecked: `ops` may have its handlers replaced here\n")
  expect audit(code, "{drop_row}\nassume setup: 0 -> 0").ends_with("1 right\n")
}

test "a registry's handler is passed just when nothing can take its place" {
  (registry, setup, may_replace) = each(
    ("[]", "ops[op](nil); _ = len(ops) + cap(ops)", false),
    ("[]", `for _, run := range (ops) { run(nil) }`, false),
    ("[]", "(ops[OpDrop]) = drop", false),
    ("[9]", "mine := ops; mine[op] = nop", false),
    ("map[Op]", `if ops == nil { ops = make(map[Op]func(*VM)); ops[OpDrop] = drop }`, false),
    ("[]", "ops[OpDrop] = nop", true),
    ("[]", "ops[1] = nop", true),
    ("[]", "ops[int(OpDrop)] = nop", true),
    ("[]", "ops[OpDrop] = nil", true),
    ("[]", "_, ops[OpDrop] = host.Pair()", true),
    ("[]", `for _, ops[op] = range host.All {}`, true),
    ("[]", `ops = []func(*VM){nop}`, true),
    ("[]", `ops = []func(*VM){1: nop}`, true),
    ("[]", "ops = host.All", true),
    ("[]", "same := ops; same[op] = nop", true),
    ("[]", "entry := &ops[op]; *entry = nop", true),
    ("[9]", "copy(ops[:], host.All)", true),
    ("[9]", "host.Fill(&ops)", true),
    ("map[Op]", "delete(ops, op)", true),
  )
  expect audit(with_setup(registry, setup), drop_row).ends_with("1 right\n") == not may_replace
}

table Opcode | label: Str | number: Int | handler: Str {
  drop       | "OpDrop"   | 1           | "drop"
  nil        | "OpNil"    | 1           | "push"
  nop        | "OpNop"    | 2           | "nop"
}

test "an instruction passes only if running the stores leaves it its own handler" {
  var lines = List<Text>(), held = Map<Int, Opcode>(), stored = Set<Opcode>()
  for _ in 0..3 {
    (is_whole, is_empty) = each((true, true), (true, false), (false, false))
    opcodes: List<Opcode> = if is_empty { [] } else { [each(Opcode.all)] }
    if is_whole {
      held.clear()
      lines.push("ops = Table\{{opcodes.map(op => "{op.label}: {op.handler}").join(", ")}}")
    }

    for op in opcodes {
      if not is_whole { lines.push("ops[{op.label}] = {op.handler}") }
      held[op.number] = op
      stored.add(op)
    }
  }

  if stored.is_empty() { return }  // With no entries it's no registry, and the table is refused.

  layout = each(
    `func init() { #0; #1; #2 }`,
    `func init() { #0 }; func init() { #1 }; func init() { #2 }`,
    `func last() { #2 }; func init() { first(); #1; last() }; func first() { #0 }`,
    `func New() { first(); func() { #1 }(); #2 }; func first() { #0 }`,
    `func New() { #1; #2 }; func init() { #0 }`,
    `func init() { #1; #2 }; var _ = first(); func first() int { #0; return 0 }`,
  )
  code = layout.replace("#0", lines[0]).replace("#1", lines[1]).replace("#2", lines[2])
  report = audit("var ops = Table\{}; {code}", "{both_rows}\nOpNil: 0 -> 1")
  for op in stored {
    is_passed = not report.contains(": {op.label}: ")
    if held.get(op.number) != op {
      expect report.contains("{op.label}: unchecked: `ops` may have its handlers replaced here")
    } else if stored.size == 1 {
      expect is_passed
    }
  }
}

test "a registry that's made and then filled has lost nothing" {
  code = each(
    `var ops Table; func init() { ops = make(Table); DROP; NOP }`,
    `var ops Table; func add() { DROP; NOP }; func init() { ops = Table{}; add() }`,
    `var ops Table; func Add() { DROP; NOP }; func Start() { host.Once(func() { ops = Table{} }) }`,
    `var ops = Table{}; func reset() { ops = Table{} }; func New() { reset(); DROP; NOP }`,
    `var ops = Table{}; func Add() { DROP; NOP }; func init() { ops = Table{} }`,
    `var ops Table; func A() { if ops == nil { ops = Table{} }; DROP }; func B() { if len(ops) == 0 { ops = Table{} }; NOP }`,
    `func init() { NOP }; var ops = Table{OpDrop: drop}`,
    `var ops = Table{OpDrop: drop}; func init() { ops = Table{OpDrop: drop, OpNop: nop} }`,
  )
  expect audit(code.replace("DROP", "ops[OpDrop] = drop").replace("NOP", "ops[OpNop] = nop"))
    == "2 instructions: 2 right\n"
}

test "the store that wipes out an entry is the one that's reported" {
  (before, store, after) = each(
    (`var ops Table; func init() { ops = Table{OpDrop: drop} }`, `func init() { WIPE }`, ""),
    (`var ops Table; func A() { ops = Table{OpDrop: drop} }`, `func B() { WIPE }`, ""),
    ("", `func init() { WIPE }`, `var ops = Table{OpDrop: drop}`),
    ("var ops Table", `func f() { WIPE }`, `func init() { f(); ops[OpDrop] = drop; f() }`),
    (`var ops = Table{}`, `func F(on bool) { if on { WIPE; return }`, `ops[OpDrop] = drop }`),
    (`var ops = Table{}`, `func init() { defer func() { WIPE }()`, `ops[OpDrop] = drop }`),
  )
  expect audit("{before}\n{store.replace("WIPE", `ops = Table{OpNop: nop}`)}\n{after}") == """
    vm.go:2: OpDrop: unchecked: `ops` may have its handlers replaced here
    vm.go:2: OpNop: unchecked: `ops` may have its handlers replaced here
    2 instructions: 2 unchecked

    """
}

test "two `init`s that each store the whole registry leave it unchecked" with scenarios {
  rows = """
    dispatch handlers

    OpDrop: 1 -> 0
    OpNil: 0 -> 1
    """
  code = `
    var handlers map[int]func(*VM)

    func init() {
      handlers = map[int]func(*VM){OpDrop: func(vm *VM) { vm.pop() }}
    }

    func init() {
      handlers = map[int]func(*VM){OpNil: func(vm *VM) { vm.push(0) }}
    }
    `
  expect run_engine(rows, code) == CommandResult {
    exit_code: 3,
    stdout: """
      vm.go:8: OpDrop: unchecked: `handlers` may have its handlers replaced here
      vm.go:8: OpNil: unchecked: `handlers` may have its handlers replaced here
      2 instructions: 2 unchecked

      """,
  }
}

test "any other name for a handler's key may replace it, and no other handler" {
  (declared, key) = each(
    (`var ops = Table{OpDrop: drop, OpNop: nop}`, each("OpNil", "int(OpNil)")),
    (`var ops = [9]func(*VM){OpDrop: drop, OpNop: nop}`, "OpNil"),
    (`var ops = host.Table{OpDrop: drop, OpNop: nop}`, "OpNil"),
  )
  rows = each(both_rows, "{both_rows}\nassume init: 0 -> 0")
  expect audit("\nfunc init() \{ ops[{key}] = push }\n{declared}", rows) == """
    vm.go:2: OpDrop: unchecked: `ops` may have its handlers replaced here
    vm.go:2: OpNil: not in the table
    2 instructions: 1 right, 1 unchecked; 1 handler not in the table

    """
}

test "two handlers that are stored under one number are unchecked" with scenarios {
  rows = """
    dispatch handlers

    OpDrop: 1 -> 0
    OpNil: 0 -> 1
    """
  code = `
    const (OpDrop = 1; OpNil = 1)
    var handlers [256]func(*VM)

    func init() {
      handlers[OpDrop] = func(vm *VM) { vm.pop() }
      handlers[OpNil] = func(vm *VM) { vm.push(0) }
    }
    `
  expect run_engine(rows, code) == CommandResult {
    exit_code: 3,
    stdout: """
      vm.go:6: OpDrop: unchecked: `handlers` may have its handlers replaced here
      vm.go:6: OpNil: unchecked: `handlers` may have its handlers replaced here
      2 instructions: 2 unchecked

      """,
  }
}
