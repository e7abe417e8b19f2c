// These tests run the real main, and the real Go parser, on a simulated machine.
import server/scenarios { CommandResult, run_command }

// Runs the command with these files on its disk. Unless `arguments` says otherwise, it's given them
// all.
pub fn run_files(files: [(Str, Str)], arguments: Str? = none) -> CommandResult {
  var outcome = CommandResult {}
  on_disk: List<(Str, [u8])> = files.map(((name, text)) => (name, text.bytes))
  names = files.map(((name, _)) => name).join(" ")
  scenarios.run(main, autostart: false, files: on_disk, () => {
    outcome = run_command(arguments else names)
  })

  outcome
}

const machine = `
  type Instr struct{ Op, Arg int }
  type Frame struct{ ip, base, mark int }

  type VM struct {
    stack       []int
    sp, ip      int
    code        []byte
    text        string
    frame       *Frame
    depth       int
    fast, debug bool
    stop        chan int
  }

  func (vm *VM) push(v int) { vm.stack[vm.sp] = v; vm.sp++ }
  func (vm *VM) pop() int   { vm.sp--; return vm.stack[vm.sp] }
  func (vm *VM) drop(n int) { vm.sp -= n }
  func (vm *VM) top() int   { return vm.stack[vm.sp-1] }
  func (vm *VM) next() int  { vm.ip++; return int(vm.code[vm.ip-1]) }
  `

// Runs the command on `machine`. `code` starts on line 1 of vm.go, and `rows` on line 3 of
// ops.table. Each row gets an opcode, unless the code declares its own constants.
pub fn run_engine(rows: Str, code: Str) -> CommandResult {
  imports = `import ("encoding/binary"; "engine/code"; "errors"; "fmt")`
  names = rows.lines().filter(row => row.starts_with("Op")).map(row => row.cut(':').0.cut('(').0)
  opcodes = if code.contains("const") { "" } else { "const ({names.join(" = iota; ")} = iota)" }
  run_files([
    ("ops.table", "stack VM.stack\nheight VM.sp\n{rows}\n"),
    ("vm.go", "package vm; {imports}; {code}\n{opcodes}\n{machine}"),
  ])
}

const settings = "stack VM.stack\ndispatch handlers\n"

const source = `
  package vm
  type VM struct{ stack []int }
  const (OpNop = iota; OpDrop; OpSwap; OpExtra)
  var handlers = [...]func(*VM){OpNop: nop, OpDrop: nil}
  func init() { handlers[OpExtra] = func(*VM) {} }
  func nop(vm *VM) {}
  `

test "instructions without a handler are reported, and so are handlers without a row"
    with scenarios {
  rows = "{settings}OpNop: 0 -> 0\nOpDrop: 1 -> 0\nOpSwap: 2 -> 2"
  expect run_files([("ops", rows), ("vm.go", source)]) == CommandResult {
    exit_code: 1,
    stdout: """
      ops:4: OpDrop: no handler
      ops:5: OpSwap: no handler
      vm.go:5: OpExtra: not in the table
      3 instructions: 1 right, 2 without a handler; 1 handler not in the table

      """,
  }
}

const example_table: Str = embed "../example/ops.table"
const example_source: Str = embed "../example/vm.go"

test "the example's mistakes are found" with scenarios {
  expect run_files([("ops.table", example_table), ("vm.go", example_source)]) == CommandResult {
    exit_code: 1,
    stdout: """
      vm.go:73: OpNot: too deep: reaches down 2, but `1 -> 1` takes only 1
      vm.go:83: OpCall: wrong height: changes it by -argc - 1, but `argc + 1 -> 1` promises -argc
        vm.go:48: `ok` is true
        vm.go:51: `result != nil` is false
      vm.go:88: OpSpread: unchecked: `for _, item := range vm.pop().([]any)` is a loop that can't be counted
      ops.table:14: OpTypeOf: no handler
      9 instructions: 5 right, 2 wrong, 1 unchecked, 1 without a handler

      """,
  }
}

test "the exit code is 0 if all is right, and 3 if anything is only unchecked" with scenarios {
  (extra, exit_code) = each(
    ("", u8(0)),
    (`func init() { handlers[OpNop] = func(vm *VM) { vm.stack = nil } }`, 3),
    (`func init() { handlers[OpNop] = func(vm *VM) { vm.stack = append(vm.stack, 1) } }`, 1),
  )
  rows = "{settings}OpNop: 0 -> 0\nOpExtra: 0 -> 0"
  expect run_files([
    ("ops", rows),
    ("vm.go", source),
    ("other.go", "package vm; {extra}"),
  ]).exit_code == exit_code
}

test "what's unchecked doesn't hide what's wrong, missing or not in the table" with scenarios {
  unchecked = `package vm; func init() { handlers[OpNop] = func(vm *VM) { vm.stack = nil } }`
  rows = each(
    "OpNop: 0 -> 1\nOpExtra: 0 -> 0",
    "OpNop: 0 -> 0\nOpExtra: 0 -> 1",
    "OpNop: 0 -> 0\nOpExtra: 0 -> 0\nOpDrop: 1 -> 0",
    "OpNop: 0 -> 0",
  )
  outcome = run_files([("ops", "{settings}{rows}"), ("vm.go", source), ("other.go", unchecked)])
  expect outcome.exit_code == 1 and outcome.stdout.contains("OpNop: unchecked")
}

const nop = "OpNop: 0 -> 0"

test "input that can't be audited exits with 2" with scenarios {
  (rows, arguments, other, message) = each(
    ("{settings}{nop}", "ops gone.go", "", "gone.go: no such file or folder"),
    ("{settings}OpNop: 0", "ops vm.go", "", "ops:3: expected `->`"),
    ("{nop}", "ops vm.go", "", "ops: the table doesn't have a `stack` line"),
    (
      "stack VM.values\ndispatch handlers\n{nop}",
      "ops vm.go",
      "",
      "ops:1: the Go files have no field named VM.values",
    ),
    ("{settings}{nop}", "ops vm.go other.go", "package vm\nfunc", "other.go:2:5: expected 'IDENT'"),
    ("{settings}{nop}", "ops vm.go other.go", "package ui", "other.go is in package ui, not vm"),
    (
      "{settings}{nop}",
      "ops vm.go other.go",
      "package vm\nfunc nop() \{}",
      "other.go:2:6: nop redeclared in this block",
    ),
  )
  outcome = run_files([("ops", rows), ("vm.go", source), ("other.go", other)], arguments)
  expect outcome.exit_code == 2 and outcome.stdout.is_empty()
  expect outcome.stderr.starts_with("stackaudit: {message}")
}

test "handlers that keep their value when they jump are right" with scenarios {
  rows = """
    dispatch VM.Run
    jump field VM.ip
    error return error

    OpAnd: 1 -> 0, 1 on jump
    OpNext: 1 -> 2, 0 on jump
    OpJump: 0 -> 0
    """
  code = `
    func (vm *VM) move(by int) { vm.ip += by }

    func (vm *VM) Run() error {
      for vm.ip < len(vm.code) {
        switch vm.next() {
        case OpAnd:
          if vm.top() == 0 {
            vm.ip = int(vm.code[vm.ip])
          } else {
            vm.drop(1)
            vm.ip = vm.ip + 1
          }
        case OpNext:
          if vm.top() > 0 {
            vm.push(vm.top() - 1)
            vm.move(1)
            continue
          }
          vm.move(vm.next())
          if vm.ip > len(vm.code) {
            return errors.New("bad target")
          }
          vm.drop(1)
        case OpJump:
          vm.ip = vm.next()
        }
      }
      return nil
    }
    `
  expect run_engine(rows, code) == CommandResult { stdout: "3 instructions: 3 right\n" }
}

test "a wrong height says which way the path went" with scenarios {
  rows = """
    dispatch VM.Run
    jump field VM.ip

    OpAnd: 1 -> 0, 1 on jump
    OpOr: 1 -> 0, 1 on jump
    """
  code = `
    func (vm *VM) Run() {
      for vm.ip < len(vm.code) {
        switch vm.next() {
        case OpAnd:
          to := vm.next()
          if vm.top() == 0 {
            vm.ip = to
          }
          vm.drop(1)
        case OpOr:
          to := vm.next()
          if vm.top() != 0 {
            vm.ip = to
          }
        }
      }
    }
    `
  expect run_engine(rows, code) == CommandResult {
    exit_code: 1,
    stdout: """
      vm.go:4: OpAnd: wrong height: changes it by -1 when it jumps, but `1 -> 1` promises 0
        vm.go:6: `vm.top() == 0` is true
      vm.go:10: OpOr: wrong height: changes it by 0 when it doesn't jump, but `1 -> 0` promises -1
        vm.go:12: `vm.top() != 0` is false
      2 instructions: 2 wrong

      """,
  }
}

test "a variable can be the counter, and a shortcut can jump" with scenarios {
  rows = """
    dispatch VM.Run
    jump variable pc

    OpAnd: 1 -> 0, 1 on jump
    OpOr: 1 -> 0, 1 on jump
    """
  code = `
    var width = [...]int{OpAnd: 2, OpOr: 3}

    func (vm *VM) Run() {
      pc := 0
      for pc < len(vm.code) {
        op, to := vm.code[pc], int(vm.code[pc+1])
        pc += width[op]
        if op == OpAnd && vm.top() == 0 {
          pc = to
          continue
        }
        switch op {
        case OpAnd:
          vm.drop(1)
        case OpOr:
          if vm.top() != 0 {
            pc = to
          } else {
            vm.drop(1)
          }
        }
      }
    }
    `
  expect run_engine(rows, code) == CommandResult { stdout: "2 instructions: 2 right\n" }
}

test "a call can be a jump, with a formula for each way" with scenarios {
  rows = """
    dispatch handlers
    operand parameter 0..255
    jump call VM.branch

    OpMatch(n): n + 1 -> 0, 1 on jump
    """
  code = `
    func (vm *VM) branch() { vm.ip++ }

    func opMatch(vm *VM, n int) {
      if vm.top() == 0 {
        vm.branch()
        return
      }
      vm.drop(n + 1)
    }

    var handlers = [...]func(*VM, int){OpMatch: opMatch}
    `
  expect run_engine(rows, code) == CommandResult {
    exit_code: 1,
    stdout: """
      vm.go:6: OpMatch: wrong height: changes it by 0 when it jumps, but `n + 1 -> 1` promises -n
        when n is 1..255
        vm.go:4: `vm.top() == 0` is true
      1 instruction: 1 wrong

      """,
  }
}

test "a dig on the way to a jump quotes the first effect" with scenarios {
  rows = """
    dispatch VM.Run
    jump field VM.ip

    OpAnd: 1 -> 0, 1 on jump
    """
  code = `
    func (vm *VM) Run() {
      for vm.ip < len(vm.code) {
        switch vm.next() {
        case OpAnd:
          if vm.top() == 0 {
            vm.ip = vm.stack[vm.sp-2]
          } else {
            vm.drop(1)
          }
        }
      }
    }
    `
  expect run_engine(rows, code) == CommandResult {
    exit_code: 1,
    stdout: """
      vm.go:6: OpAnd: too deep: reaches down 2, but `1 -> 0` takes only 1
        vm.go:5: `vm.top() == 0` is true
      1 instruction: 1 wrong

      """,
  }
}

test "a handler that only steps never jumps" with scenarios {
  rows = """
    dispatch VM.Run
    jump field VM.ip

    OpAnd: 1 -> 0, 1 on jump
    """
  code = `
    func (vm *VM) Run() {
      for vm.ip < len(vm.code) {
        switch vm.next() {
        case OpAnd:
          vm.ip += 2
          vm.drop(1)
        }
      }
    }
    `
  expect run_engine(rows, code) == CommandResult {
    exit_code: 1,
    stdout: """
      vm.go:4: OpAnd: never jumps, but the table says that it can
      1 instruction: 1 wrong

      """,
  }
}

test "another package that's given the counter may jump" with scenarios {
  rows = """
    dispatch VM.Run
    jump field VM.ip

    OpAnd: 1 -> 0, 1 on jump
    OpJump: 0 -> 0
    """
  code = `
    func (vm *VM) Run() {
      for vm.ip < len(vm.code) {
        switch vm.next() {
        case OpAnd:
          if vm.top() == 0 {
            fmt.Sscan(vm.text, &vm.ip)
          } else {
            vm.drop(1)
          }
        case OpJump:
          fmt.Sscan(vm.text, &vm.ip)
        }
      }
    }
    `
  expect run_engine(rows, code) == CommandResult {
    exit_code: 3,
    stdout: """
      vm.go:6: OpAnd: unchecked: `fmt.Sscan(vm.text, &vm.ip)` may or may not jump
      2 instructions: 1 right, 1 unchecked

      """,
  }
}

test "a count on jump needs a jump line" with scenarios {
  rows = """
    dispatch VM.Run

    OpAnd: 1 -> 0, 1 on jump
    """
  code = `
    func (vm *VM) Run() {
      for vm.ip < len(vm.code) {
        switch vm.next() {
        case OpAnd:
          vm.drop(1)
        }
      }
    }
    `
  expect run_engine(rows, code) == CommandResult {
    exit_code: 2,
    stderr: "stackaudit: ops.table:5: a `jump` line has to say what a jump is\n",
  }
}

test "a `locals` line that names no field, or is the second, is refused" with scenarios {
  (lines, message) = each(
    ("locals VM.bottom", "3: the Go files have no field named VM.bottom"),
    ("locals VM.stack\nlocals VM.stack", "4: this setting is given twice"),
  )
  expect run_files([("ops", "{settings}{lines}\n{nop}"), ("vm.go", source)])
    == CommandResult { exit_code: 2, stderr: "stackaudit: ops:{message}\n" }
}

const get_and_set = `
  func (vm *VM) Run() {
    for vm.frame.ip < len(vm.code) {
      switch vm.code[vm.frame.ip] {
      case OpGetLocal:
        vm.push(vm.stack[vm.frame.base+vm.next()])
      case OpSetLocal:
        slot := vm.next()
        v := vm.pop()
        vm.stack[vm.frame.base+slot] = v
      case OpThis:
        vm.push(vm.stack[vm.frame.base])
      }
      vm.frame.ip++
    }
  }
  `

test "handlers that get and set locals are right" with scenarios {
  rows = """
    dispatch VM.Run
    operand call VM.next 0..255
    locals Frame.base

    OpGetLocal: 0 -> 1
    OpSetLocal: 1 -> 0
    OpThis: 0 -> 1
    """
  expect run_engine(rows, get_and_set) == CommandResult { stdout: "3 instructions: 3 right\n" }
}

test "without a `locals` line they're unchecked" with scenarios {
  rows = """
    dispatch VM.Run
    operand call VM.next 0..255

    OpGetLocal: 0 -> 1
    OpSetLocal: 1 -> 0
    OpThis: 0 -> 1
    """
  expect run_engine(rows, get_and_set) == CommandResult {
    exit_code: 3,
    stdout: """
      vm.go:5: OpGetLocal: unchecked: `vm.stack[vm.frame.base+vm.next()]` goes to a depth that has no formula
      vm.go:9: OpSetLocal: unchecked: `vm.stack[vm.frame.base+slot]` goes to a depth that has no formula
      vm.go:11: OpThis: unchecked: `vm.stack[vm.frame.base]` goes to a depth that has no formula
      3 instructions: 3 unchecked

      """,
  }
}

test "locals may be reached through helpers and variables, beside a jump" with scenarios {
  rows = """
    dispatch VM.Run
    operand call VM.next 0..255
    locals Frame.base
    jump field Frame.ip

    OpAddLocals: 0 -> 1
    OpIncLocal: 0 -> 0
    OpNextLocal: 0 -> 1, 0 on jump
    """
  code = `
    func (vm *VM) local(slot int) int { return vm.stack[vm.frame.base+slot] }

    func (vm *VM) Run() {
      for vm.frame.ip < len(vm.code) {
        switch vm.code[vm.frame.ip] {
        case OpAddLocals:
          a := vm.next()
          b := vm.next()
          vm.push(vm.local(a) + vm.local(b))
        case OpIncLocal:
          f := vm.frame
          i := int(vm.code[f.ip+1]) + f.base
          vm.stack[i]++
        case OpNextLocal:
          base := vm.frame.base
          if vm.stack[base+1] == 0 {
            vm.frame.ip = vm.next()
          } else {
            vm.push(vm.stack[base+1])
          }
        }
        vm.frame.ip++
      }
    }
    `
  expect run_engine(rows, code) == CommandResult { stdout: "3 instructions: 3 right\n" }
}

test "a handler that uses a local still has to push and pop what it promises" with scenarios {
  rows = """
    dispatch VM.Run
    operand call VM.next 0..255
    locals Frame.base

    OpGetLocal: 0 -> 1
    OpSetLocal: 1 -> 0
    """
  code = `
    func (vm *VM) Run() {
      for vm.frame.ip < len(vm.code) {
        switch vm.code[vm.frame.ip] {
        case OpGetLocal:
          v := vm.stack[vm.frame.base+vm.next()]
          if v != 0 {
            vm.push(v)
          }
        case OpSetLocal:
          slot := vm.next()
          vm.stack[vm.frame.base+slot] = vm.stack[vm.sp-1]
        }
        vm.frame.ip++
      }
    }
    `
  expect run_engine(rows, code) == CommandResult {
    exit_code: 1,
    stdout: """
      vm.go:4: OpGetLocal: wrong height: changes it by 0, but `0 -> 1` promises 1
        vm.go:6: `v != 0` is false
      vm.go:9: OpSetLocal: wrong height: changes it by 0, but `1 -> 0` promises -1
      2 instructions: 2 wrong

      """,
  }
}

test "a return, an index below the base and one from another field stay unchecked" with scenarios {
  rows = """
    dispatch VM.Run
    operand call VM.next 0..255
    locals Frame.base

    OpLeave: 0 -> 0
    OpCallee: 0 -> 1
    OpMarked: 0 -> 1
    """
  code = `
    func (vm *VM) Run() {
      for vm.frame.ip < len(vm.code) {
        switch vm.code[vm.frame.ip] {
        case OpLeave:
          vm.sp = vm.frame.base
        case OpCallee:
          vm.push(vm.stack[vm.frame.base-1])
        case OpMarked:
          vm.push(vm.stack[vm.frame.mark+1])
        }
        vm.frame.ip++
      }
    }
    `
  expect run_engine(rows, code) == CommandResult {
    exit_code: 3,
    stdout: """
      vm.go:5: OpLeave: unchecked: `vm.sp = vm.frame.base` goes to a depth that has no formula
      vm.go:7: OpCallee: unchecked: `vm.stack[vm.frame.base-1]` goes to a depth that has no formula
      vm.go:9: OpMarked: unchecked: `vm.stack[vm.frame.mark+1]` goes to a depth that has no formula
      3 instructions: 3 unchecked

      """,
  }
}

test "a `locals` line has to name a field of the source" with scenarios {
  rows = """
    dispatch VM.Run
    operand call VM.next 0..255
    locals Frame.bottom

    OpGetLocal: 0 -> 1
    OpSetLocal: 1 -> 0
    OpThis: 0 -> 1
    """
  expect run_engine(rows, get_and_set) == CommandResult {
    exit_code: 2,
    stderr: "stackaudit: ops.table:5: the Go files have no field named Frame.bottom\n",
  }
}

test "a shortcut that changes the operand's variable is held to the new number" with scenarios {
  rows = """
    dispatch VM.Run
    operand variable arg 0..255

    OpDrop(n): n -> 0
    OpPairs(n): 2*n -> 0
    """
  code = `
    func (vm *VM) Run() {
      for pc := 0; pc < len(vm.code); pc += 2 {
        op, arg := vm.code[pc], int(vm.code[pc+1])
        if op == OpDrop && vm.fast {
          arg++
          vm.sp -= arg // one too many
          continue
        }
        if op == OpPairs && vm.fast {
          arg *= 2
          vm.sp -= arg // as promised
          continue
        }
        switch op {
        case OpDrop:
          vm.sp -= arg
        case OpPairs:
          vm.sp -= 2 * arg
        }
      }
    }
    `
  expect run_engine(rows, code) == CommandResult {
    exit_code: 1,
    stdout: """
      vm.go:6: OpDrop: too deep: reaches down n + 1, but `n -> 0` takes only n
        vm.go:2: `pc < len(vm.code)` is true
        vm.go:4: `op == OpDrop` is true
        vm.go:4: `vm.fast` is true
      vm.go:15: OpDrop: wrong height: changes it by -n - 1, but `n -> 0` promises -n
        vm.go:2: `pc < len(vm.code)` is true
        vm.go:4: `op == OpDrop` is true
        vm.go:4: `vm.fast` is true
      2 instructions: 1 right, 1 wrong

      """,
  }
}

test "two handlers that are stored under one number are unchecked" with scenarios {
  rows = """
    dispatch handlers

    OpDrop: 1 -> 0
    OpNil: 0 -> 1
    """
  code = `
    const (OpDrop = 1; OpNil = 1)
    var handlers [256]func(*VM)

    func init() {
      handlers[OpDrop] = func(vm *VM) { vm.pop() }
      handlers[OpNil] = func(vm *VM) { vm.push(0) }
    }
    `
  expect run_engine(rows, code) == CommandResult {
    exit_code: 3,
    stdout: """
      vm.go:6: OpDrop: unchecked: `handlers` may have its handlers replaced here
      vm.go:6: OpNil: unchecked: `handlers` may have its handlers replaced here
      2 instructions: 2 unchecked

      """,
  }
}

test "a second loop with a `select` counts like any other" with scenarios {
  rows = """
    dispatch VM.Run

    OpDrop: 1 -> 0
    """
  code = `
    func (vm *VM) Run() {
      if vm.debug {
        for _, op := range vm.code {
          select {
          case <-vm.stop:
            return
          default:
            if op == OpDrop {
              vm.pop()
              vm.pop()
            }
          }
        }
        return
      }
      for _, op := range vm.code {
        switch op {
        case OpDrop:
          vm.pop()
        }
      }
    }
    `
  expect run_engine(rows, code) == CommandResult {
    exit_code: 3,
    stdout: """
      vm.go:8: OpDrop: unchecked: `op == OpDrop` is in an interpreter loop that has no dispatch switch
      1 instruction: 1 unchecked

      """,
  }
}

test "the operand's variable may be set from another package's function" with scenarios {
  rows = """
    dispatch VM.Run
    operand variable arg 0..65535

    OpDrop(n): n -> 0
    OpMaybe(n in 0..1): n -> 0
    OpCut(n): n -> 0
    """
  code = `
    func (vm *VM) Run() {
      for pc := 0; pc < len(vm.code); pc += 3 {
        arg := int(binary.BigEndian.Uint16(vm.code[pc+1:]))
        switch vm.code[pc] {
        case OpDrop:
          vm.sp -= arg
        case OpMaybe:
          if arg == 1 {
            vm.pop()
          }
        case OpCut:
          vm.sp -= arg + 1
        }
      }
    }
    `
  expect run_engine(rows, code) == CommandResult {
    exit_code: 1,
    stdout: """
      vm.go:11: OpCut: wrong height: changes it by -n - 1, but `n -> 0` promises -n
      vm.go:12: OpCut: too deep: reaches down n + 1, but `n -> 0` takes only n
      3 instructions: 2 right, 1 wrong

      """,
  }
}

test "the operand may be what another package's function returns" with scenarios {
  rows = """
    dispatch VM.Run
    operand call code.ReadUint16 0..65535

    OpDrop(n): n -> 0
    OpArray(n): n -> 1
    """
  code = `
    func (vm *VM) Run() {
      for pc := 0; pc < len(vm.code); pc += 3 {
        switch vm.code[pc] {
        case OpDrop:
          n := int(code.ReadUint16(vm.code[pc+1:]))
          vm.sp -= n
        case OpArray:
          n := int(code.ReadUint16(vm.code[pc+1:]))
          for i := 0; i < n; i++ {
            vm.pop()
          }
          vm.push(0)
        }
      }
    }
    `
  expect run_engine(rows, code) == CommandResult { stdout: "2 instructions: 2 right\n" }
}

test "an error is excused if deferred code only wraps or replaces it" with scenarios {
  rows = """
    dispatch VM.Run
    error return error

    OpDiv: 2 -> 1
    """
  code = `
    func (vm *VM) Run() (err error) {
      defer func() {
        if err != nil {
          err = fmt.Errorf("run: %w", err)
        }
      }()
      defer func() {
        if r := recover(); r != nil {
          err = fmt.Errorf("%v", r)
        }
      }()
      for _, op := range vm.code {
        switch op {
        case OpDiv:
          b, a := vm.pop(), vm.pop()
          if b == 0 {
            return errors.New("division by zero")
          }
          vm.push(a / b)
        }
      }
      return nil
    }
    `
  expect run_engine(rows, code) == CommandResult { stdout: "1 instruction: 1 right\n" }
}

test "an error isn't excused if deferred code may clear it" with scenarios {
  rows = """
    dispatch VM.Run
    error return error

    OpDiv: 2 -> 1
    """
  code = `
    func (vm *VM) Run() (err error) {
      defer func() {
        if vm.debug {
          err = nil
        }
      }()
      defer func() {
        if r := recover(); r != nil {
          err = fmt.Errorf("%v", r)
        }
      }()
      for _, op := range vm.code {
        switch op {
        case OpDiv:
          b, a := vm.pop(), vm.pop()
          if b == 0 {
            return errors.New("division by zero")
          }
          vm.push(a / b)
        }
      }
      return nil
    }
    `
  expect run_engine(rows, code) == CommandResult {
    exit_code: 1,
    stdout: """
      vm.go:17: OpDiv: wrong height: changes it by -2, but `2 -> 1` promises -1
        vm.go:16: `b == 0` is true
      1 instruction: 1 wrong

      """,
  }
}
