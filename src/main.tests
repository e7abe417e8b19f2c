// These tests run the real main, and the real Go parser, on a simulated machine.
import server/scenarios { CommandResult, run_command }

const settings = "stack VM.stack\ndispatch handlers\n"

const source = `
  package vm
  type VM struct{ stack []int }
  const (OpNop = iota; OpDrop; OpSwap; OpExtra)
  var handlers = [...]func(*VM){OpNop: nop, OpDrop: nil}
  func init() { handlers[OpExtra] = func(*VM) {} }
  func nop(vm *VM) {}
  `

fn run_with(rows: Str, arguments: Str = "ops vm.go", other: Str = "") -> CommandResult {
  var outcome = CommandResult {}
  files: List<(Str, [u8])> = [
    ("ops", rows.bytes),
    ("vm.go", source.bytes),
    ("other.go", other.bytes),
  ]
  scenarios.run(main, autostart: false, files: files, () => outcome = run_command(arguments))
  outcome
}

test "instructions without a handler are reported, and so are handlers without a row"
    with scenarios {
  expect run_with("{settings}OpNop: 0 -> 0\nOpDrop: 1 -> 0\nOpSwap: 2 -> 2") == CommandResult {
    exit_code: 1,
    stdout: """
      ops:4: OpDrop: no handler
      ops:5: OpSwap: no handler
      vm.go:5: OpExtra: not in the table
      3 instructions: 1 right, 2 without a handler; 1 handler not in the table

      """,
  }
}

const example_table: [u8] = embed "../example/ops.table"
const example_source: [u8] = embed "../example/vm.go"

test "the example's mistakes are found" with scenarios {
  files: List<(Str, [u8])> = [("ops.table", example_table), ("vm.go", example_source)]
  scenarios.run(main, autostart: false, files: files, () => {
    expect run_command("ops.table vm.go") == CommandResult {
      exit_code: 1,
      stdout: """
        vm.go:73: OpNot: too deep: reaches down 2, but `1 -> 1` takes only 1
        vm.go:83: OpCall: wrong height: changes it by -argc - 1, but `argc + 1 -> 1` promises -argc
          vm.go:48: `ok` is true
          vm.go:51: `result != nil` is false
        vm.go:88: OpSpread: unchecked: `for _, item := range vm.pop().([]any)` is a loop that can't be counted
        ops.table:14: OpTypeOf: no handler
        9 instructions: 5 right, 2 wrong, 1 unchecked, 1 without a handler

        """,
    }
  })
}

test "the exit code is 0 if all is right, and 3 if anything is only unchecked" with scenarios {
  (extra, exit_code) = each(
    ("", u8(0)),
    (`func init() { handlers[OpNop] = func(vm *VM) { vm.stack = nil } }`, 3),
    (`func init() { handlers[OpNop] = func(vm *VM) { vm.stack = append(vm.stack, 1) } }`, 1),
  )
  rows = "{settings}OpNop: 0 -> 0\nOpExtra: 0 -> 0"
  expect run_with(rows, "ops vm.go other.go", "package vm; {extra}").exit_code == exit_code
}

test "what's unchecked doesn't hide what's wrong, missing or not in the table" with scenarios {
  unchecked = `package vm; func init() { handlers[OpNop] = func(vm *VM) { vm.stack = nil } }`
  rows = each(
    "OpNop: 0 -> 1\nOpExtra: 0 -> 0",
    "OpNop: 0 -> 0\nOpExtra: 0 -> 1",
    "OpNop: 0 -> 0\nOpExtra: 0 -> 0\nOpDrop: 1 -> 0",
    "OpNop: 0 -> 0",
  )
  outcome = run_with("{settings}{rows}", "ops vm.go other.go", unchecked)
  expect outcome.exit_code == 1 and outcome.stdout.contains("OpNop: unchecked")
}

const nop = "OpNop: 0 -> 0"

test "input that can't be audited exits with 2" with scenarios {
  (rows, arguments, other, message) = each(
    ("{settings}{nop}", "ops gone.go", "", "gone.go: no such file or folder"),
    ("{settings}OpNop: 0", "ops vm.go", "", "ops:3: expected `->`"),
    ("{nop}", "ops vm.go", "", "ops: the table doesn't have a `stack` line"),
    (
      "stack VM.values\ndispatch handlers\n{nop}",
      "ops vm.go",
      "",
      "ops:1: the Go files have no field named VM.values",
    ),
    ("{settings}{nop}", "ops vm.go other.go", "package vm\nfunc", "other.go:2:5: expected 'IDENT'"),
    ("{settings}{nop}", "ops vm.go other.go", "package ui", "other.go is in package ui, not vm"),
    (
      "{settings}{nop}",
      "ops vm.go other.go",
      "package vm\nfunc nop() \{}",
      "other.go:2:6: nop redeclared in this block",
    ),
  )
  outcome = run_with(rows, arguments, other)
  expect outcome.exit_code == 2 and outcome.stdout.is_empty()
  expect outcome.stderr.starts_with("stackaudit: {message}")
}
