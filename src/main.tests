// These tests run the real main, and the real Go parser, on a simulated machine.
import server/scenarios { CommandResult, run_command }

const settings = "stack VM.stack\ndispatch handlers\n"

const source = `
  package vm
  type VM struct{ stack []int }
  const (OpNop = iota; OpDrop; OpSwap; OpExtra)
  var handlers = [...]func(*VM){OpNop: nop, OpDrop: nil}
  func init() { handlers[OpExtra] = func(*VM) {} }
  func nop(vm *VM) {}
  `

fn run_with(rows: Str, arguments: Str = "ops vm.go", other: Str = "") -> CommandResult {
  var outcome = CommandResult {}
  files: List<(Str, [u8])> = [
    ("ops", rows.bytes),
    ("vm.go", source.bytes),
    ("other.go", other.bytes),
  ]
  scenarios.run(main, autostart: false, files: files, () => outcome = run_command(arguments))
  outcome
}

test "instructions without a handler are reported, and so are handlers without a row"
    with scenarios {
  expect run_with("{settings}OpNop: 0 -> 0\nOpDrop: 1 -> 0\nOpSwap: 2 -> 2") == CommandResult {
    exit_code: 1,
    stdout: """
      ops:4: OpDrop: no handler
      ops:5: OpSwap: no handler
      vm.go:5: OpExtra: not in the table
      3 instructions: 1 right, 2 without a handler; 1 handler not in the table

      """,
  }
}

const nop = "OpNop: 0 -> 0"

test "input that can't be audited exits with 2" with scenarios {
  (rows, arguments, other, message) = each(
    ("{settings}{nop}", "ops gone.go", "", "gone.go: no such file or folder"),
    ("{settings}OpNop: 0", "ops vm.go", "", "ops:3: expected `->`"),
    ("{nop}", "ops vm.go", "", "ops: the table doesn't have a `stack` line"),
    (
      "stack VM.values\ndispatch handlers\n{nop}",
      "ops vm.go",
      "",
      "ops:1: the Go files have no field named VM.values",
    ),
    ("{settings}{nop}", "ops vm.go other.go", "package vm\nfunc", "other.go:2:5: expected 'IDENT'"),
    ("{settings}{nop}", "ops vm.go other.go", "package ui", "other.go is in package ui, not vm"),
    (
      "{settings}{nop}",
      "ops vm.go other.go",
      "package vm\nfunc nop() \{}",
      "other.go:2:6: nop redeclared in this block",
    ),
  )
  outcome = run_with(rows, arguments, other)
  expect outcome.exit_code == 2 and outcome.stdout.is_empty()
  expect outcome.stderr.starts_with("stackaudit: {message}")
}
