import ./audits { report_on }

const declarations = `
  type VM struct { stack []int; code []Op; pc int }
  type Op byte
  const (OpAdd Op = iota; OpSub; OpNeg; OpHalt; OpJump)
  func (vm *VM) push(v int) { vm.stack = append(vm.stack, v) }
  func (vm *VM) pop() (v int) { k := len(vm.stack) - 1; v, vm.stack = vm.stack[k], vm.stack[:k]; return }
  `

fn audit(rows: Str, run: Str) -> Text {
  report_on("stack VM.stack\ndispatch VM.run\n{rows}", "package vm; {run}\n{declarations}")
}

const interpreter = `
  func (vm *VM) run() error {
    vm.push(0)
  running:
    for vm.pc < len(vm.code) {
      op := vm.code[vm.pc]
      if op > OpJump { return nil }
      var err error
      switch op {
      case OpAdd, OpSub:
        b, a := vm.pop(), vm.pop()
        switch op {
        case OpAdd: vm.push(a + b)
        case OpSub: vm.push(a - b)
        }
      case OpNeg:
        v := vm.pop()
        if v == 0 { err = errZero; break }
        vm.push(-v)
      case OpJump:
        if vm.pop() == 0 { continue }
      case OpHalt:
        break running
      default:
        vm.pop()
      }
      if err != nil { return err }
    }
    vm.pop()
    return nil
  }
  var errZero error = &struct{ error }{}
  `

const promised = "OpAdd: 2 -> 1\nOpSub: 2 -> 1\nOpNeg: 1 -> 1\nOpHalt: 0 -> 0\n"

test "each clause of the dispatch switch is a handler, along with the rest of its round" {
  expect audit("error return error\n{promised}OpJump: 1 -> 0", interpreter)
    == "5 instructions: 5 right\n"
}

test "leaving by continue or by a later return counts, and default handles nothing" {
  expect audit("{promised}OpJump: 1 -> 1\nOpMul: 2 -> 1", interpreter) == """
    vm.go:26: OpNeg: wrong height: changes it by -1, but `1 -> 1` promises 0
      vm.go:17: `v == 0` is true
    vm.go:19: OpJump: wrong height: changes it by -1, but `1 -> 1` promises 0
    ops:8: OpMul: no handler
    6 instructions: 3 right, 2 wrong, 1 without a handler

    """
}

test "the choices that lead to the switch are left out of the report" {
  expect audit("OpAdd: 2 -> 2", interpreter).lines()[..2] == [
    "vm.go:9: OpAdd: wrong height: changes it by -1, but `2 -> 2` promises 0",
    "vm.go:9: OpSub: not in the table",
  ]
}

test "code around the switch counts for every instruction" {
  step = `func (vm *VM) run(op Op) { top := vm.pop(); switch op { case OpNeg: top = -top }; vm.push(top) }`
  expect audit("OpNeg: 1 -> 1", step) == "1 instruction: 1 right\n"
  expect audit("OpNeg: 0 -> 0", step).contains("too deep")
}

test "a way around the switch isn't passed if it changes the height, and isn't an error" {
  (condition, if_changed) = each(("vm.pc > 0", "unchecked"), ("op == OpNeg", "wrong"))
  (shortcut, verdict) = each(
    ("vm.pop(); continue", if_changed),
    ("vm.push(0); return nil", if_changed),
    ("vm.push(-vm.pop()); continue", "right"),
    (`vm.pop(); return &struct{ error }{}`, "right"),
  )
  round = "if {condition} \{ {shortcut} }; switch op \{ case OpNeg: }"
  run = "func (vm *VM) run() error \{ for _, op := range vm.code \{ {round} }; return nil }"
  expect audit("error return error\nOpNeg: 1 -> 1", run).ends_with("1 instruction: 1 {verdict}\n")
}

test "a view of the stack from before the instruction is unchecked, and one from its round isn't" {
  view = "top := vm.stack[len(vm.stack)-1:]"
  switch = `switch vm.code[0] { case OpNeg: top[0]++; case OpHalt: }`
  rows = "OpNeg: 1 -> 1\nOpHalt: 1 -> 1"
  kept = each(
    "func (vm *VM) run() \{ {view}; for \{ {switch} } }",
    "func (vm *VM) run(top []int) \{ {switch} }; func start(vm *VM) \{ {view}; vm.run(top) }",
  )
  expect audit(rows, kept) == """
    vm.go:1: OpNeg: unchecked: `top` may share memory with the stack or its height
    2 instructions: 1 right, 1 unchecked

    """
  expect audit(rows, "func (vm *VM) run() \{ for \{ {view}; {switch} } }")
    == "2 instructions: 2 right\n"
}

test "a handler that runs the interpreter again is unchecked" {
  step = `func (vm *VM) run() { for _, op := range vm.code { switch op { case OpNeg: vm.pop(); vm.run() } } }`
  expect audit("OpNeg: 1 -> 0", step).contains("`vm.run()` is recursive, and uses the stack")
}

test "a shortcut that's taken for one instruction is compared with its row" {
  round = `if op == OpJump && vm.pc == 0 { continue }; switch op { case OpJump, OpNeg: vm.pop() }`
  run = "func (vm *VM) run() \{ for _, op := range vm.code \{ {round} } }"
  expect audit("OpJump: 1 -> 0\nOpNeg: 1 -> 0", run)
      .lines()
      .filter(line => not line.starts_with(" "))
    == [
      "vm.go:1: OpJump: wrong height: changes it by 0, but `1 -> 0` promises -1",
      "2 instructions: 1 right, 1 wrong",
    ]
}

test "moving an exit from a clause to before the switch doesn't change the verdicts" {
  (from, exit, promise) = (each("", "code."), each("continue", "return"), each("1 -> 0", "1 -> 1"))
  early = each(
    `if op == JUMP { EXIT }`,
    `if JUMP != op {} else { EXIT }`,
    `if op == HALT || op == JUMP { EXIT }`,
    `if op == JUMP || op == HALT { EXIT }`,
    `switch op { case JUMP: EXIT }`,
    `jumps := op == JUMP; if jumps { EXIT }`,
    `if func(op Op) bool { return op == JUMP }(op) { EXIT }`,
  )
  work = if promise == "1 -> 0" { "vm.pop()" } else { "" }
  for (before, inside) in [(early, ""), ("", "EXIT")] {
    round = "{before}; switch op \{ case JUMP: {inside}; {work}; case {from}OpNeg: vm.pop() }"
      .replace("EXIT", "if vm.pc > 0 \{ {exit} }")
      .replace("JUMP", "{from}OpJump")
      .replace("HALT", "{from}OpHalt")
    run = "func (vm *VM) run() \{ for _, op := range vm.code \{ {round} } }"
    verdicts = if promise == "1 -> 0" { "1 right, 1 wrong\n" } else { "2 right\n" }
    expect audit("OpJump: {promise}\nOpNeg: 1 -> 0", run).ends_with(verdicts)
  }
}

test "an opcode may be converted to the type that it's compared with or looked up by" {
  key = each("byte(OpJump)", "byte((Op)(OpJump))", "byte(code.OpJump)")
  (dispatch, code) = each(
    ("run", "func run(vm *VM, op byte) \{ switch op \{ case {key}: vm.pop() } }"),
    ("ops", "var ops = [256]func(*VM)\{{key}: func(vm *VM) \{ vm.pop() }}"),
  )
  expect report_on(
    "stack VM.stack\ndispatch {dispatch}\nOpJump: 1 -> 0",
    "package vm; {code}\n{declarations}",
  ) == "1 instruction: 1 right\n"
}
