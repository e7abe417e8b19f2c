// These tests run the real main, and the real Go parser, on a simulated machine.
import server/scenarios { CommandResult, run_command }

// Runs the command with these files on its disk. Unless `arguments` says otherwise, it's given them
// all.
pub fn run_files(files: [(Str, Str)], arguments: Str? = none) -> CommandResult {
  var outcome = CommandResult {}
  on_disk: List<(Str, [u8])> = files.map(((name, text)) => (name, text.bytes))
  names = files.map(((name, _)) => name).join(" ")
  scenarios.run(main, autostart: false, files: on_disk, () => {
    outcome = run_command(arguments else names)
  })

  outcome
}

const machine = `
  type Instr struct{ Op, Arg int }
  type Frame struct{ ip, base, mark int }

  type VM struct {
    stack       []int
    sp, ip      int
    code        []byte
    text        string
    frame       *Frame
    depth       int
    fast, debug bool
    stop        chan int
  }

  func (vm *VM) push(v int) { vm.stack[vm.sp] = v; vm.sp++ }
  func (vm *VM) pop() int   { vm.sp--; return vm.stack[vm.sp] }
  func (vm *VM) drop(n int) { vm.sp -= n }
  func (vm *VM) top() int   { return vm.stack[vm.sp-1] }
  func (vm *VM) next() int  { vm.ip++; return int(vm.code[vm.ip-1]) }
  `

// Runs the command on `machine`. `code` starts on line 1 of vm.go, and `rows` on line 3 of
// ops.table. Each row gets an opcode, unless the code declares its own constants.
pub fn run_engine(rows: Str, code: Str) -> CommandResult {
  imports = `import ("encoding/binary"; "engine/code"; "errors"; "fmt")`
  names = rows.lines().filter(row => row.starts_with("Op")).map(row => row.cut(':').0.cut('(').0)
  opcodes = if code.contains("const") { "" } else { "const ({names.join(" = iota; ")} = iota)" }
  run_files([
    ("ops.table", "stack VM.stack\nheight VM.sp\n{rows}\n"),
    ("vm.go", "package vm; {imports}; {code}\n{opcodes}\n{machine}"),
  ])
}

const settings = "stack VM.stack\ndispatch handlers\n"

const source = `
  package vm
  type VM struct{ stack []int }
  const (OpNop = iota; OpDrop; OpSwap; OpExtra)
  var handlers = [...]func(*VM){OpNop: nop, OpDrop: nil}
  func init() { handlers[OpExtra] = func(*VM) {} }
  func nop(vm *VM) {}
  `

test "instructions without a handler are reported, and so are handlers without a row"
    with scenarios {
  rows = "{settings}OpNop: 0 -> 0\nOpDrop: 1 -> 0\nOpSwap: 2 -> 2"
  expect run_files([("ops", rows), ("vm.go", source)]) == CommandResult {
    exit_code: 1,
    stdout: """
      ops:4: OpDrop: no handler
      ops:5: OpSwap: no handler
      vm.go:5: OpExtra: not in the table
      3 instructions: 1 right, 2 without a handler; 1 handler not in the table

      """,
  }
}

test "a package may have several files, and its tests register no handlers" with scenarios {
  rows = `
    stack VM.stack
    height VM.sp
    dispatch handlers

    OpDrop: 1 -> 0
    OpSwap: 2 -> 2
    `
  machine_code = `
    package vm

    const (
      OpDrop = iota
      OpSwap
      OpNil
    )

    type VM struct {
      stack []int
      sp    int
      code  []byte
    }

    func (vm *VM) push(v int) { vm.stack[vm.sp] = v; vm.sp++ }
    func (vm *VM) pop() int   { vm.sp--; return vm.stack[vm.sp] }
    `
  handlers = `
    package vm

    var handlers = [...]func(*VM){
      OpDrop: func(vm *VM) { vm.pop() },
      OpNil:  func(vm *VM) { vm.push(0) },
    }
    `
  tests = `
    package vm

    func init() { handlers[OpSwap] = func(vm *VM) {} }
    `
  expect run_files([
    ("ops.table", rows),
    ("vm.go", machine_code),
    ("ops.go", handlers),
    ("ops_test.go", tests),
  ])
    == CommandResult {
      exit_code: 1,
      stdout: """
        ops.table:6: OpSwap: no handler
        ops.go:5: OpNil: not in the table
        2 instructions: 1 right, 1 without a handler; 1 handler not in the table

        """,
    }
}

const example_table: Str = embed "../example/ops.table"
const example_source: Str = embed "../example/vm.go"

test "the example's mistakes are found" with scenarios {
  expect run_files([("ops.table", example_table), ("vm.go", example_source)]) == CommandResult {
    exit_code: 1,
    stdout: """
      vm.go:73: OpNot: too deep: reaches down 2, but `1 -> 1` takes only 1
      vm.go:83: OpCall: wrong height: changes it by -argc - 1, but `argc + 1 -> 1` promises -argc
        vm.go:48: `ok` is true
        vm.go:51: `result != nil` is false
      vm.go:88: OpSpread: unchecked: `for _, item := range vm.pop().([]any)` is a loop that can't be counted
      ops.table:14: OpTypeOf: no handler
      9 instructions: 5 right, 2 wrong, 1 unchecked, 1 without a handler

      """,
  }
}

const readme: Str = embed "../README.md"

test "README.md shows the example's table and report as they are" with scenarios {
  files: List<(Str, Str)> = [
    ("example/ops.table", example_table),
    ("example/vm.go", example_source),
  ]
  for shown in [example_table, run_files(files).stdout[..]] {
    expect readme.replace("\n    ", "\n").contains("\n{shown}\n")
  }
}

test "the exit code is 0 if all is right, and 3 if anything is only unchecked" with scenarios {
  (extra, exit_code) = each(
    ("", u8(0)),
    (`func init() { handlers[OpNop] = func(vm *VM) { vm.stack = nil } }`, 3),
    (`func init() { handlers[OpNop] = func(vm *VM) { vm.stack = append(vm.stack, 1) } }`, 1),
  )
  rows = "{settings}OpNop: 0 -> 0\nOpExtra: 0 -> 0"
  expect run_files([
    ("ops", rows),
    ("vm.go", source),
    ("other.go", "package vm; {extra}"),
  ]).exit_code == exit_code
}

test "what's unchecked doesn't hide what's wrong, missing or not in the table" with scenarios {
  unchecked = `package vm; func init() { handlers[OpNop] = func(vm *VM) { vm.stack = nil } }`
  rows = each(
    "OpNop: 0 -> 1\nOpExtra: 0 -> 0",
    "OpNop: 0 -> 0\nOpExtra: 0 -> 1",
    "OpNop: 0 -> 0\nOpExtra: 0 -> 0\nOpDrop: 1 -> 0",
    "OpNop: 0 -> 0",
  )
  outcome = run_files([("ops", "{settings}{rows}"), ("vm.go", source), ("other.go", unchecked)])
  expect outcome.exit_code == 1 and outcome.stdout.contains("OpNop: unchecked")
}

const nop = "OpNop: 0 -> 0"

test "input that can't be audited exits with 2" with scenarios {
  (rows, arguments, other, message) = each(
    ("{settings}{nop}", "ops gone.go", "", "gone.go: no such file or folder"),
    ("{settings}OpNop: 0", "ops vm.go", "", "ops:3: expected `->`"),
    ("{nop}", "ops vm.go", "", "ops: the table doesn't have a `stack` line"),
    (
      "stack VM.values\ndispatch handlers\n{nop}",
      "ops vm.go",
      "",
      "ops:1: the Go files have no field named VM.values",
    ),
    ("{settings}{nop}", "ops vm.go other.go", "package vm\nfunc", "other.go:2:5: expected 'IDENT'"),
    ("{settings}{nop}", "ops vm.go other.go", "package ui", "other.go is in package ui, not vm"),
    (
      "{settings}{nop}",
      "ops vm.go other.go",
      "package vm\nfunc nop() \{}",
      "other.go:2:6: nop redeclared in this block",
    ),
  )
  outcome = run_files([("ops", rows), ("vm.go", source), ("other.go", other)], arguments)
  expect outcome.exit_code == 2 and outcome.stdout.is_empty()
  expect outcome.stderr.starts_with("stackaudit: {message}")
}

test "a count on jump needs a jump line" with scenarios {
  rows = """
    dispatch VM.Run

    OpAnd: 1 -> 0, 1 on jump
    """
  code = `
    func (vm *VM) Run() {
      for vm.ip < len(vm.code) {
        switch vm.next() {
        case OpAnd:
          vm.drop(1)
        }
      }
    }
    `
  expect run_engine(rows, code) == CommandResult {
    exit_code: 2,
    stderr: "stackaudit: ops.table:5: a `jump` line has to say what a jump is\n",
  }
}

test "a `locals` line that names no field, or is the second, is refused" with scenarios {
  (lines, message) = each(
    ("locals VM.bottom", "3: the Go files have no field named VM.bottom"),
    ("locals VM.stack\nlocals VM.stack", "4: this setting is given twice"),
  )
  expect run_files([("ops", "{settings}{lines}\n{nop}"), ("vm.go", source)])
    == CommandResult { exit_code: 2, stderr: "stackaudit: ops:{message}\n" }
}
