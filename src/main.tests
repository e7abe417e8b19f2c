// These tests run the real main, and the real Go parser, on a simulated machine.
import server/scenarios { CommandResult, run_command }

const settings = "stack VM.stack\ndispatch handlers\n"

const source = `
  package vm
  type VM struct{ stack []int }
  const (OpNop = iota; OpDrop; OpSwap; OpExtra)
  var handlers = [...]func(*VM){OpNop: nop, OpDrop: nil}
  func init() { handlers[OpExtra] = func(*VM) {} }
  func nop(vm *VM) {}
  `

fn run_with(rows: Str, arguments: Str = "ops vm.go", other: Str = "") -> CommandResult {
  var outcome = CommandResult {}
  files: List<(Str, [u8])> = [
    ("ops", rows.bytes),
    ("vm.go", source.bytes),
    ("other.go", other.bytes),
  ]
  scenarios.run(main, autostart: false, files: files, () => outcome = run_command(arguments))
  outcome
}

test "instructions without a handler are reported, and so are handlers without a row"
    with scenarios {
  expect run_with("{settings}OpNop: 0 -> 0\nOpDrop: 1 -> 0\nOpSwap: 2 -> 2") == CommandResult {
    exit_code: 1,
    stdout: """
      ops:4: OpDrop: no handler
      ops:5: OpSwap: no handler
      vm.go:5: OpExtra: not in the table
      3 instructions: 1 right, 2 without a handler; 1 handler not in the table

      """,
  }
}

const example_table: [u8] = embed "../example/ops.table"
const example_source: [u8] = embed "../example/vm.go"

test "the example's mistakes are found" with scenarios {
  files: List<(Str, [u8])> = [("ops.table", example_table), ("vm.go", example_source)]
  scenarios.run(main, autostart: false, files: files, () => {
    expect run_command("ops.table vm.go") == CommandResult {
      exit_code: 1,
      stdout: """
        vm.go:73: OpNot: too deep: reaches down 2, but `1 -> 1` takes only 1
        vm.go:83: OpCall: wrong height: changes it by -argc - 1, but `argc + 1 -> 1` promises -argc
          vm.go:48: `ok` is true
          vm.go:51: `result != nil` is false
        vm.go:88: OpSpread: unchecked: `for _, item := range vm.pop().([]any)` is a loop that can't be counted
        ops.table:14: OpTypeOf: no handler
        9 instructions: 5 right, 2 wrong, 1 unchecked, 1 without a handler

        """,
    }
  })
}

test "the exit code is 0 if all is right, and 3 if anything is only unchecked" with scenarios {
  (extra, exit_code) = each(
    ("", u8(0)),
    (`func init() { handlers[OpNop] = func(vm *VM) { vm.stack = nil } }`, 3),
    (`func init() { handlers[OpNop] = func(vm *VM) { vm.stack = append(vm.stack, 1) } }`, 1),
  )
  rows = "{settings}OpNop: 0 -> 0\nOpExtra: 0 -> 0"
  expect run_with(rows, "ops vm.go other.go", "package vm; {extra}").exit_code == exit_code
}

test "what's unchecked doesn't hide what's wrong, missing or not in the table" with scenarios {
  unchecked = `package vm; func init() { handlers[OpNop] = func(vm *VM) { vm.stack = nil } }`
  rows = each(
    "OpNop: 0 -> 1\nOpExtra: 0 -> 0",
    "OpNop: 0 -> 0\nOpExtra: 0 -> 1",
    "OpNop: 0 -> 0\nOpExtra: 0 -> 0\nOpDrop: 1 -> 0",
    "OpNop: 0 -> 0",
  )
  outcome = run_with("{settings}{rows}", "ops vm.go other.go", unchecked)
  expect outcome.exit_code == 1 and outcome.stdout.contains("OpNop: unchecked")
}

const nop = "OpNop: 0 -> 0"

test "input that can't be audited exits with 2" with scenarios {
  (rows, arguments, other, message) = each(
    ("{settings}{nop}", "ops gone.go", "", "gone.go: no such file or folder"),
    ("{settings}OpNop: 0", "ops vm.go", "", "ops:3: expected `->`"),
    ("{nop}", "ops vm.go", "", "ops: the table doesn't have a `stack` line"),
    (
      "stack VM.values\ndispatch handlers\n{nop}",
      "ops vm.go",
      "",
      "ops:1: the Go files have no field named VM.values",
    ),
    ("{settings}{nop}", "ops vm.go other.go", "package vm\nfunc", "other.go:2:5: expected 'IDENT'"),
    ("{settings}{nop}", "ops vm.go other.go", "package ui", "other.go is in package ui, not vm"),
    (
      "{settings}{nop}",
      "ops vm.go other.go",
      "package vm\nfunc nop() \{}",
      "other.go:2:6: nop redeclared in this block",
    ),
  )
  outcome = run_with(rows, arguments, other)
  expect outcome.exit_code == 2 and outcome.stdout.is_empty()
  expect outcome.stderr.starts_with("stackaudit: {message}")
}

// Rows with a count on jump

const jumping_machine = """
  type VM struct \{
  \tstack []int
  \tcode  []byte
  \ttext  string
  \tip    int
  }

  func (vm *VM) push(v int) \{ vm.stack = append(vm.stack, v) }
  func (vm *VM) drop(n int) \{ vm.stack = vm.stack[:len(vm.stack)-n] }
  func (vm *VM) top() int   \{ return vm.stack[len(vm.stack)-1] }
  func (vm *VM) next() int  \{ vm.ip++; return int(vm.code[vm.ip-1]) }

  """

// `head` goes between the package's name and the machine, and `code` after the machine.
fn run_jumping(rows: Str, head: Str, code: Str) -> CommandResult {
  run_on(rows, "package vm\n\n{head}\n\n{jumping_machine}\n{code}\n")
}

fn run_on(rows: Str, go: Str) -> CommandResult {
  var outcome = CommandResult {}
  files: List<(Str, [u8])> = [("ops.table", rows.bytes), ("vm.go", go.bytes)]
  scenarios.run(
    main,
    autostart: false,
    files: files,
    () => outcome = run_command("ops.table vm.go"),
  )
  outcome
}

test "handlers that keep their value when they jump are right" with scenarios {
  rows = """
    stack VM.stack
    dispatch VM.Run
    jump field VM.ip
    error return error

    OpAnd: 1 -> 0, 1 on jump
    OpNext: 1 -> 2, 0 on jump
    OpJump: 0 -> 0
    """
  head = "import \"errors\"\n\nconst (\n\tOpAnd = iota\n\tOpNext\n\tOpJump\n)"
  code = """
    func (vm *VM) move(by int) \{ vm.ip += by }

    func (vm *VM) Run() error \{
    \tfor vm.ip < len(vm.code) \{
    \t\tswitch vm.next() \{
    \t\tcase OpAnd:
    \t\t\tif vm.top() == 0 \{
    \t\t\t\tvm.ip = int(vm.code[vm.ip])
    \t\t\t} else \{
    \t\t\t\tvm.drop(1)
    \t\t\t\tvm.ip = vm.ip + 1
    \t\t\t}
    \t\tcase OpNext:
    \t\t\tif vm.top() > 0 \{
    \t\t\t\tvm.push(vm.top() - 1)
    \t\t\t\tvm.move(1)
    \t\t\t\tcontinue
    \t\t\t}
    \t\t\tvm.move(vm.next())
    \t\t\tif vm.ip > len(vm.code) \{
    \t\t\t\treturn errors.New("bad target")
    \t\t\t}
    \t\t\tvm.drop(1)
    \t\tcase OpJump:
    \t\t\tvm.ip = vm.next()
    \t\t}
    \t}
    \treturn nil
    }
    """
  expect run_jumping(rows, head, code) == CommandResult {
    exit_code: 0,
    stdout: """
      3 instructions: 3 right

      """,
  }
}

test "a wrong height says which way the path went" with scenarios {
  rows = """
    stack VM.stack
    dispatch VM.Run
    jump field VM.ip

    OpAnd: 1 -> 0, 1 on jump
    OpOr: 1 -> 0, 1 on jump
    """
  head = "const (\n\tOpAnd = iota\n\tOpOr\n)"
  code = """
    func (vm *VM) Run() \{
    \tfor vm.ip < len(vm.code) \{
    \t\tswitch vm.next() \{
    \t\tcase OpAnd:
    \t\t\tto := vm.next()
    \t\t\tif vm.top() == 0 \{
    \t\t\t\tvm.ip = to
    \t\t\t}
    \t\t\tvm.drop(1)
    \t\tcase OpOr:
    \t\t\tto := vm.next()
    \t\t\tif vm.top() != 0 \{
    \t\t\t\tvm.ip = to
    \t\t\t}
    \t\t}
    \t}
    }
    """
  expect run_jumping(rows, head, code) == CommandResult {
    exit_code: 1,
    stdout: """
      vm.go:23: OpAnd: wrong height: changes it by -1 when it jumps, but `1 -> 1` promises 0
        vm.go:25: `vm.top() == 0` is true
      vm.go:29: OpOr: wrong height: changes it by 0 when it doesn't jump, but `1 -> 0` promises -1
        vm.go:31: `vm.top() != 0` is false
      2 instructions: 2 wrong

      """,
  }
}

test "a variable can be the counter, and a shortcut can jump" with scenarios {
  rows = """
    stack VM.stack
    dispatch VM.Run
    jump variable pc

    OpAnd: 1 -> 0, 1 on jump
    OpOr: 1 -> 0, 1 on jump
    """
  head = "const (\n\tOpAnd = iota\n\tOpOr\n)"
  code = """
    var width = [...]int\{OpAnd: 2, OpOr: 3}

    func (vm *VM) Run() \{
    \tpc := 0
    \tfor pc < len(vm.code) \{
    \t\top, to := vm.code[pc], int(vm.code[pc+1])
    \t\tpc += width[op]
    \t\tif op == OpAnd && vm.top() == 0 \{
    \t\t\tpc = to
    \t\t\tcontinue
    \t\t}
    \t\tswitch op \{
    \t\tcase OpAnd:
    \t\t\tvm.drop(1)
    \t\tcase OpOr:
    \t\t\tif vm.top() != 0 \{
    \t\t\t\tpc = to
    \t\t\t} else \{
    \t\t\t\tvm.drop(1)
    \t\t\t}
    \t\t}
    \t}
    }
    """
  expect run_jumping(rows, head, code) == CommandResult {
    exit_code: 0,
    stdout: """
      2 instructions: 2 right

      """,
  }
}

test "a call can be a jump, with a formula for each way" with scenarios {
  rows = """
    stack VM.stack
    dispatch handlers
    operand parameter 0..255
    jump call VM.branch

    OpMatch(n): n + 1 -> 0, 1 on jump
    """
  head = "const (\n\tOpMatch = iota\n)"
  code = """
    func (vm *VM) branch() \{ vm.ip++ }

    func opMatch(vm *VM, n int) \{
    \tif vm.top() == 0 \{
    \t\tvm.branch()
    \t\treturn
    \t}
    \tvm.drop(n + 1)
    }

    var handlers = [...]func(*VM, int)\{OpMatch: opMatch}
    """
  expect run_jumping(rows, head, code) == CommandResult {
    exit_code: 1,
    stdout: """
      vm.go:24: OpMatch: wrong height: changes it by 0 when it jumps, but `n + 1 -> 1` promises -n
        when n is 1..255
        vm.go:22: `vm.top() == 0` is true
      1 instruction: 1 wrong

      """,
  }
}

test "a dig on the way to a jump quotes the first effect" with scenarios {
  rows = """
    stack VM.stack
    dispatch VM.Run
    jump field VM.ip

    OpAnd: 1 -> 0, 1 on jump
    """
  head = "const (\n\tOpAnd = iota\n)"
  code = """
    func (vm *VM) Run() \{
    \tfor vm.ip < len(vm.code) \{
    \t\tswitch vm.next() \{
    \t\tcase OpAnd:
    \t\t\tif vm.top() == 0 \{
    \t\t\t\tvm.ip = vm.stack[len(vm.stack)-2]
    \t\t\t} else \{
    \t\t\t\tvm.drop(1)
    \t\t\t}
    \t\t}
    \t}
    }
    """
  expect run_jumping(rows, head, code) == CommandResult {
    exit_code: 1,
    stdout: """
      vm.go:24: OpAnd: too deep: reaches down 2, but `1 -> 0` takes only 1
        vm.go:23: `vm.top() == 0` is true
      1 instruction: 1 wrong

      """,
  }
}

test "a handler that only steps never jumps" with scenarios {
  rows = """
    stack VM.stack
    dispatch VM.Run
    jump field VM.ip

    OpAnd: 1 -> 0, 1 on jump
    """
  head = "const (\n\tOpAnd = iota\n)"
  code = """
    func (vm *VM) Run() \{
    \tfor vm.ip < len(vm.code) \{
    \t\tswitch vm.next() \{
    \t\tcase OpAnd:
    \t\t\tvm.ip += 2
    \t\t\tvm.drop(1)
    \t\t}
    \t}
    }
    """
  expect run_jumping(rows, head, code) == CommandResult {
    exit_code: 1,
    stdout: """
      vm.go:22: OpAnd: never jumps, but the table says that it can
      1 instruction: 1 wrong

      """,
  }
}

test "another package that's given the counter may jump" with scenarios {
  rows = """
    stack VM.stack
    dispatch VM.Run
    jump field VM.ip

    OpAnd: 1 -> 0, 1 on jump
    OpJump: 0 -> 0
    """
  head = "import \"fmt\"\n\nconst (\n\tOpAnd = iota\n\tOpJump\n)"
  code = """
    func (vm *VM) Run() \{
    \tfor vm.ip < len(vm.code) \{
    \t\tswitch vm.next() \{
    \t\tcase OpAnd:
    \t\t\tif vm.top() == 0 \{
    \t\t\t\tfmt.Sscan(vm.text, &vm.ip)
    \t\t\t} else \{
    \t\t\t\tvm.drop(1)
    \t\t\t}
    \t\tcase OpJump:
    \t\t\tfmt.Sscan(vm.text, &vm.ip)
    \t\t}
    \t}
    }
    """
  expect run_jumping(rows, head, code) == CommandResult {
    exit_code: 3,
    stdout: """
      vm.go:27: OpAnd: unchecked: `fmt.Sscan(vm.text, &vm.ip)` may or may not jump
      2 instructions: 1 right, 1 unchecked

      """,
  }
}

test "a count on jump needs a jump line" with scenarios {
  rows = """
    stack VM.stack
    dispatch VM.Run

    OpAnd: 1 -> 0, 1 on jump
    """
  head = "const (\n\tOpAnd = iota\n)"
  code = """
    func (vm *VM) Run() \{
    \tfor vm.ip < len(vm.code) \{
    \t\tswitch vm.next() \{
    \t\tcase OpAnd:
    \t\t\tvm.drop(1)
    \t\t}
    \t}
    }
    """
  expect run_jumping(rows, head, code) == CommandResult {
    exit_code: 2,
    stderr: "stackaudit: ops.table:4: a `jump` line has to say what a jump is\n",
  }
}

test "a `locals` line that names no field, or is the second, is refused" with scenarios {
  (lines, message) = each(
    ("locals VM.bottom", "3: the Go files have no field named VM.bottom"),
    ("locals VM.stack\nlocals VM.stack", "4: this setting is given twice"),
  )
  expect run_with("{settings}{lines}\nOpNop: 0 -> 0")
    == CommandResult { exit_code: 2, stderr: "stackaudit: ops:{message}\n" }
}

const framed_machine = """
  type Frame struct\{ ip, base, mark int }

  type VM struct \{
  \tstack []int
  \tsp    int
  \tcode  []byte
  \tframe *Frame
  }

  func (vm *VM) push(v int) \{ vm.stack[vm.sp] = v; vm.sp++ }
  func (vm *VM) pop() int   \{ vm.sp--; return vm.stack[vm.sp] }
  func (vm *VM) next() int  \{ vm.frame.ip++; return int(vm.code[vm.frame.ip-1]) }
  """

// `rows` come after the lines that every such table has. The opcodes are those that they name.
fn run_framed(rows: Str, code: Str) -> CommandResult {
  layout = "stack VM.stack\nheight VM.sp\ndispatch VM.Run\noperand call VM.next 0..255"
  names = rows.lines().filter(row => row.starts_with("Op")).map(row => copy row.cut(':').0)
  head = "const (\n\t{names[0]} = iota\n\t{names[1..].join("\n\t")}\n)"
  run_on("{layout}\n{rows}\n", "package vm\n\n{head}\n\n{framed_machine}\n\n{code}\n")
}

const get_and_set = """
  func (vm *VM) Run() \{
  \tfor vm.frame.ip < len(vm.code) \{
  \t\tswitch vm.code[vm.frame.ip] \{
  \t\tcase OpGetLocal:
  \t\t\tvm.push(vm.stack[vm.frame.base+vm.next()])
  \t\tcase OpSetLocal:
  \t\t\tslot := vm.next()
  \t\t\tv := vm.pop()
  \t\t\tvm.stack[vm.frame.base+slot] = v
  \t\tcase OpThis:
  \t\t\tvm.push(vm.stack[vm.frame.base])
  \t\t}
  \t\tvm.frame.ip++
  \t}
  }
  """

test "handlers that get and set locals are right" with scenarios {
  rows = """
    locals Frame.base

    OpGetLocal: 0 -> 1
    OpSetLocal: 1 -> 0
    OpThis: 0 -> 1
    """
  expect run_framed(rows, get_and_set) == CommandResult { stdout: "3 instructions: 3 right\n" }
}

test "without a `locals` line they're unchecked" with scenarios {
  rows = """

    OpGetLocal: 0 -> 1
    OpSetLocal: 1 -> 0
    OpThis: 0 -> 1
    """
  expect run_framed(rows, get_and_set) == CommandResult {
    exit_code: 3,
    stdout: """
      vm.go:26: OpGetLocal: unchecked: `vm.stack[vm.frame.base+vm.next()]` goes to a depth that has no formula
      vm.go:30: OpSetLocal: unchecked: `vm.stack[vm.frame.base+slot]` goes to a depth that has no formula
      vm.go:32: OpThis: unchecked: `vm.stack[vm.frame.base]` goes to a depth that has no formula
      3 instructions: 3 unchecked

      """,
  }
}

test "locals may be reached through helpers and variables, beside a jump" with scenarios {
  rows = """
    locals Frame.base
    jump field Frame.ip

    OpAddLocals: 0 -> 1
    OpIncLocal: 0 -> 0
    OpNextLocal: 0 -> 1, 0 on jump
    """
  code = """
    func (vm *VM) local(slot int) int \{ return vm.stack[vm.frame.base+slot] }

    func (vm *VM) Run() \{
    \tfor vm.frame.ip < len(vm.code) \{
    \t\tswitch vm.code[vm.frame.ip] \{
    \t\tcase OpAddLocals:
    \t\t\ta := vm.next()
    \t\t\tb := vm.next()
    \t\t\tvm.push(vm.local(a) + vm.local(b))
    \t\tcase OpIncLocal:
    \t\t\tf := vm.frame
    \t\t\ti := int(vm.code[f.ip+1]) + f.base
    \t\t\tvm.stack[i]++
    \t\tcase OpNextLocal:
    \t\t\tbase := vm.frame.base
    \t\t\tif vm.stack[base+1] == 0 \{
    \t\t\t\tvm.frame.ip = vm.next()
    \t\t\t} else \{
    \t\t\t\tvm.push(vm.stack[base+1])
    \t\t\t}
    \t\t}
    \t\tvm.frame.ip++
    \t}
    }
    """
  expect run_framed(rows, code) == CommandResult { stdout: "3 instructions: 3 right\n" }
}

test "a handler that uses a local still has to push and pop what it promises" with scenarios {
  rows = """
    locals Frame.base

    OpGetLocal: 0 -> 1
    OpSetLocal: 1 -> 0
    """
  code = """
    func (vm *VM) Run() \{
    \tfor vm.frame.ip < len(vm.code) \{
    \t\tswitch vm.code[vm.frame.ip] \{
    \t\tcase OpGetLocal:
    \t\t\tv := vm.stack[vm.frame.base+vm.next()]
    \t\t\tif v != 0 \{
    \t\t\t\tvm.push(v)
    \t\t\t}
    \t\tcase OpSetLocal:
    \t\t\tslot := vm.next()
    \t\t\tvm.stack[vm.frame.base+slot] = vm.stack[vm.sp-1]
    \t\t}
    \t\tvm.frame.ip++
    \t}
    }
    """
  expect run_framed(rows, code) == CommandResult {
    exit_code: 1,
    stdout: """
      vm.go:24: OpGetLocal: wrong height: changes it by 0, but `0 -> 1` promises 1
        vm.go:26: `v != 0` is false
      vm.go:29: OpSetLocal: wrong height: changes it by 0, but `1 -> 0` promises -1
      2 instructions: 2 wrong

      """,
  }
}

test "a return, an index below the base and one from another field stay unchecked" with scenarios {
  rows = """
    locals Frame.base

    OpLeave: 0 -> 0
    OpCallee: 0 -> 1
    OpMarked: 0 -> 1
    """
  code = """
    func (vm *VM) Run() \{
    \tfor vm.frame.ip < len(vm.code) \{
    \t\tswitch vm.code[vm.frame.ip] \{
    \t\tcase OpLeave:
    \t\t\tvm.sp = vm.frame.base
    \t\tcase OpCallee:
    \t\t\tvm.push(vm.stack[vm.frame.base-1])
    \t\tcase OpMarked:
    \t\t\tvm.push(vm.stack[vm.frame.mark+1])
    \t\t}
    \t\tvm.frame.ip++
    \t}
    }
    """
  expect run_framed(rows, code) == CommandResult {
    exit_code: 3,
    stdout: """
      vm.go:26: OpLeave: unchecked: `vm.sp = vm.frame.base` goes to a depth that has no formula
      vm.go:28: OpCallee: unchecked: `vm.stack[vm.frame.base-1]` goes to a depth that has no formula
      vm.go:30: OpMarked: unchecked: `vm.stack[vm.frame.mark+1]` goes to a depth that has no formula
      3 instructions: 3 unchecked

      """,
  }
}

test "a `locals` line has to name a field of the source" with scenarios {
  rows = """
    locals Frame.bottom

    OpGetLocal: 0 -> 1
    OpSetLocal: 1 -> 0
    OpThis: 0 -> 1
    """
  expect run_framed(rows, get_and_set) == CommandResult {
    exit_code: 2,
    stderr: "stackaudit: ops.table:5: the Go files have no field named Frame.bottom\n",
  }
}

const counted_machine = """
  type VM struct \{
  \tstack []int
  \tsp    int
  \tcode  []byte
  \tfast  bool
  \tdebug bool
  \tstop  chan int
  }

  func (vm *VM) push(v int) \{ vm.stack[vm.sp] = v; vm.sp++ }
  func (vm *VM) pop() int   \{ vm.sp--; return vm.stack[vm.sp] }
  """

fn run_counted(rows: Str, head: Str, code: Str) -> CommandResult {
  run_on(
    "stack VM.stack\nheight VM.sp\n{rows}\n",
    "package vm\n\n{head}\n\n{counted_machine}\n\n{code}\n",
  )
}

test "a shortcut that changes the operand's variable is held to the new number" with scenarios {
  rows = """
    dispatch VM.Run
    operand variable arg 0..255

    OpDrop(n): n -> 0
    OpPairs(n): 2*n -> 0
    """
  head = """
    const (
    \tOpDrop = 1
    \tOpPairs = 2
    )
    """
  code = """
    func (vm *VM) Run() \{
    \tfor pc := 0; pc < len(vm.code); pc += 2 \{
    \t\top, arg := vm.code[pc], int(vm.code[pc+1])
    \t\tif op == OpDrop && vm.fast \{
    \t\t\targ++
    \t\t\tvm.sp -= arg // one too many
    \t\t\tcontinue
    \t\t}
    \t\tif op == OpPairs && vm.fast \{
    \t\t\targ *= 2
    \t\t\tvm.sp -= arg // as promised
    \t\t\tcontinue
    \t\t}
    \t\tswitch op \{
    \t\tcase OpDrop:
    \t\t\tvm.sp -= arg
    \t\tcase OpPairs:
    \t\t\tvm.sp -= 2 * arg
    \t\t}
    \t}
    }
    """
  expect run_counted(rows, head, code) == CommandResult {
    exit_code: 1,
    stdout: """
      vm.go:25: OpDrop: too deep: reaches down n + 1, but `n -> 0` takes only n
        vm.go:21: `pc < len(vm.code)` is true
        vm.go:23: `op == OpDrop` is true
        vm.go:23: `vm.fast` is true
      vm.go:34: OpDrop: wrong height: changes it by -n - 1, but `n -> 0` promises -n
        vm.go:21: `pc < len(vm.code)` is true
        vm.go:23: `op == OpDrop` is true
        vm.go:23: `vm.fast` is true
      2 instructions: 1 right, 1 wrong

      """,
  }
}

test "two handlers that are stored under one number are unchecked" with scenarios {
  rows = """
    dispatch handlers

    OpDrop: 1 -> 0
    OpNil: 0 -> 1
    """
  head = """
    const (
    \tOpDrop = 1
    \tOpNil = 1
    )
    """
  code = """
    var handlers [256]func(*VM)

    func init() \{
    \thandlers[OpDrop] = func(vm *VM) \{ vm.pop() }
    \thandlers[OpNil] = func(vm *VM) \{ vm.push(0) }
    }
    """
  expect run_counted(rows, head, code) == CommandResult {
    exit_code: 3,
    stdout: """
      vm.go:24: OpDrop: unchecked: `handlers` may have its handlers replaced here
      vm.go:24: OpNil: unchecked: `handlers` may have its handlers replaced here
      2 instructions: 2 unchecked

      """,
  }
}

test "a second loop with a `select` counts like any other" with scenarios {
  rows = """
    dispatch VM.Run

    OpDrop: 1 -> 0
    """
  head = """
    const (
    \tOpDrop = 1
    )
    """
  code = """
    func (vm *VM) Run() \{
    \tif vm.debug \{
    \t\tfor _, op := range vm.code \{
    \t\t\tselect \{
    \t\t\tcase <-vm.stop:
    \t\t\t\treturn
    \t\t\tdefault:
    \t\t\t\tif op == OpDrop \{
    \t\t\t\t\tvm.pop()
    \t\t\t\t\tvm.pop()
    \t\t\t\t}
    \t\t\t}
    \t\t}
    \t\treturn
    \t}
    \tfor _, op := range vm.code \{
    \t\tswitch op \{
    \t\tcase OpDrop:
    \t\t\tvm.pop()
    \t\t}
    \t}
    }
    """
  expect run_counted(rows, head, code) == CommandResult {
    exit_code: 3,
    stdout: """
      vm.go:26: OpDrop: unchecked: `op == OpDrop` is in an interpreter loop that has no dispatch switch
      1 instruction: 1 unchecked

      """,
  }
}

test "the operand's variable may be set from another package's function" with scenarios {
  rows = """
    dispatch VM.Run
    operand variable arg 0..65535

    OpDrop(n): n -> 0
    OpMaybe(n in 0..1): n -> 0
    OpCut(n): n -> 0
    """
  head = """
    import "encoding/binary"

    const (
    \tOpDrop = 1
    \tOpMaybe = 2
    \tOpCut = 3
    )
    """
  code = """
    func (vm *VM) Run() \{
    \tfor pc := 0; pc < len(vm.code); pc += 3 \{
    \t\targ := int(binary.BigEndian.Uint16(vm.code[pc+1:]))
    \t\tswitch vm.code[pc] \{
    \t\tcase OpDrop:
    \t\t\tvm.sp -= arg
    \t\tcase OpMaybe:
    \t\t\tif arg == 1 \{
    \t\t\t\tvm.pop()
    \t\t\t}
    \t\tcase OpCut:
    \t\t\tvm.sp -= arg + 1
    \t\t}
    \t}
    }
    """
  expect run_counted(rows, head, code) == CommandResult {
    exit_code: 1,
    stdout: """
      vm.go:33: OpCut: wrong height: changes it by -n - 1, but `n -> 0` promises -n
      vm.go:34: OpCut: too deep: reaches down n + 1, but `n -> 0` takes only n
      3 instructions: 2 right, 1 wrong

      """,
  }
}

test "the operand may be what another package's function returns" with scenarios {
  rows = """
    dispatch VM.Run
    operand call code.ReadUint16 0..65535

    OpDrop(n): n -> 0
    OpArray(n): n -> 1
    """
  head = """
    import "engine/code"

    const (
    \tOpDrop = 1
    \tOpArray = 2
    )
    """
  code = """
    func (vm *VM) Run() \{
    \tfor pc := 0; pc < len(vm.code); pc += 3 \{
    \t\tswitch vm.code[pc] \{
    \t\tcase OpDrop:
    \t\t\tn := int(code.ReadUint16(vm.code[pc+1:]))
    \t\t\tvm.sp -= n
    \t\tcase OpArray:
    \t\t\tn := int(code.ReadUint16(vm.code[pc+1:]))
    \t\t\tfor i := 0; i < n; i++ \{
    \t\t\t\tvm.pop()
    \t\t\t}
    \t\t\tvm.push(0)
    \t\t}
    \t}
    }
    """
  expect run_counted(rows, head, code) == CommandResult {
    exit_code: 0,
    stdout: """
      2 instructions: 2 right

      """,
  }
}

test "an error is excused if deferred code only wraps or replaces it" with scenarios {
  rows = """
    dispatch VM.Run
    error return error

    OpDiv: 2 -> 1
    """
  head = """
    import "errors"
    import "fmt"

    const (
    \tOpDiv = 1
    )
    """
  code = """
    func (vm *VM) Run() (err error) \{
    \tdefer func() \{
    \t\tif err != nil \{
    \t\t\terr = fmt.Errorf("run: %w", err)
    \t\t}
    \t}()
    \tdefer func() \{
    \t\tif r := recover(); r != nil \{
    \t\t\terr = fmt.Errorf("%v", r)
    \t\t}
    \t}()
    \tfor _, op := range vm.code \{
    \t\tswitch op \{
    \t\tcase OpDiv:
    \t\t\tb, a := vm.pop(), vm.pop()
    \t\t\tif b == 0 \{
    \t\t\t\treturn errors.New("division by zero")
    \t\t\t}
    \t\t\tvm.push(a / b)
    \t\t}
    \t}
    \treturn nil
    }
    """
  expect run_counted(rows, head, code) == CommandResult {
    exit_code: 0,
    stdout: """
      1 instruction: 1 right

      """,
  }
}

test "an error isn't excused if deferred code may clear it" with scenarios {
  rows = """
    dispatch VM.Run
    error return error

    OpDiv: 2 -> 1
    """
  head = """
    import "errors"
    import "fmt"

    const (
    \tOpDiv = 1
    )
    """
  code = """
    func (vm *VM) Run() (err error) \{
    \tdefer func() \{
    \t\tif vm.debug \{
    \t\t\terr = nil
    \t\t}
    \t}()
    \tdefer func() \{
    \t\tif r := recover(); r != nil \{
    \t\t\terr = fmt.Errorf("%v", r)
    \t\t}
    \t}()
    \tfor _, op := range vm.code \{
    \t\tswitch op \{
    \t\tcase OpDiv:
    \t\t\tb, a := vm.pop(), vm.pop()
    \t\t\tif b == 0 \{
    \t\t\t\treturn errors.New("division by zero")
    \t\t\t}
    \t\t\tvm.push(a / b)
    \t\t}
    \t}
    \treturn nil
    }
    """
  expect run_counted(rows, head, code) == CommandResult {
    exit_code: 1,
    stdout: """
      vm.go:38: OpDiv: wrong height: changes it by -2, but `2 -> 1` promises -1
        vm.go:37: `b == 0` is true
      1 instruction: 1 wrong

      """,
  }
}
