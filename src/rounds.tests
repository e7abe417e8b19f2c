// Tests which of a dispatch function's switches are audited.
import server/scenarios { CommandResult }
import ./audits { all_right, small_report }
import ./main { run_engine }

const sound = `case OpNop: ; case OpPop: vm.pop(); case OpOne: vm.push(1)`
const verifying = `case OpNop, OpPop, OpOne: ; default: return`

fn interpreter(clauses: Str) -> Text { "for _, op := range vm.code \{ switch op \{ {clauses} } }" }

test "a loop for debugging is audited too" {
  run = `
    if vm.debug {
      for _, op := range vm.code {
        switch op {
        case OpNop:
        case OpPop:
          println("pop")
        case OpOne:
          vm.push(1)
        }
      }
      return
    }
    `
  expect small_report("{run}\n{interpreter(sound)}") == """
    vm.go:25: OpPop: wrong height: changes it by 0, but `1 -> 0` promises -1
    3 instructions: 2 right, 1 wrong

    """
}

test "a verifier's switch is left alone" {
  both = "if vm.debug \{ {interpreter(sound)}; return }; {interpreter(sound)}"
  expect small_report("{interpreter(verifying)}; {both}") == all_right
}

const forgetful = `case OpNop, OpPop: ; case OpOne: vm.push(1)`
const pop_is_wrong = "3 instructions: 2 right, 1 wrong\n"

test "a fault in either of two interpreters is found, wherever they and a verifier are" {
  layout = each(
    `if vm.debug { for _, op := range vm.code { A }; return }; for _, op := range vm.code { B }`,
    `vm.push(0); for _, op := range vm.code { A }; vm.pop(); for _, op := range vm.code { B }`,
    `for { for _, op := range vm.code { A }; vm.push(0); for _, op := range vm.code { B } }`,
    `for { for _, op := range vm.code { A }; op := vm.code[0]; B }`,
    `for { op := vm.code[0]; A; for _, op := range vm.code { B } }`,
    `vm.push(0); if vm.debug { op := vm.code[0]; A; return }; for _, op := range vm.code { B }`,
    `op := vm.code[0]; A; for _, op := range vm.code { B }; vm.pop()`,
    `slow := func(vm *VM) { for _, op := range vm.code { A } }; slow(vm); for _, op := range vm.code { B }`,
  )
  (a, b) = each(
    (sound, sound),
    (sound, forgetful),
    (forgetful, sound),
    (forgetful, forgetful),
    (sound, "case OpOne: vm.push(1)"),
    ("case OpPop: vm.pop()", "case OpNop: ; case OpOne: vm.push(1)"),
    ("case OpPop: vm.pop(); vm.push(1)", sound),
  )
  (first, last) = each(("", ""), (interpreter(verifying), ""), ("", interpreter(verifying)))
  run = layout.replace("A", "switch op \{ {a} }").replace("B", "switch op \{ {b} }")
  is_faulty = [a, b].any(clauses => clauses == forgetful or clauses.contains("pop(); vm.push"))
  expect small_report("{first}; {run}; {last}")
    .ends_with(if is_faulty { pop_is_wrong } else { all_right })
}

test "another loop is audited just when its switch may use the stack, or its round may change it" {
  (round, verdicts) = each(
    (`switch op { case OpPop: println(len(vm.stack)) }`, pop_is_wrong),
    (
      `grows := false; switch op { case OpPop: ; case OpOne: grows = true }; if grows { vm.push(1) }`,
      pop_is_wrong,
    ),
    (`switch op { case OpPop: depth-- }; if depth > cap(vm.stack) { return }`, all_right),
    (`switch op { case OpPop: depth -= vm.read() + vm.stop.Arg }`, all_right),
    (`switch op { case OpUnlisted: vm.pop() }`, all_right),
  )
  run = "depth := 0; for _, op := range vm.code \{ {round} }; {interpreter(sound)}"
  helpers = `type Instr struct{ Arg int }; func (vm *VM) read() int { return 0 }`
  operand = each("", "operand call VM.read 0..9", "operand field Instr.Arg 0..9")
  expect small_report(run, helpers, operand).ends_with(verdicts)
}

test "a verifier's case doesn't stand in for a handler" {
  run = "{interpreter("case OpPop: vm.pop(); case OpOne: vm.push(1)")}; {interpreter(verifying)}"
  expect small_report(run).ends_with("2 right, 1 without a handler\n")
}

test "a switch inside the audited round is only followed as part of it" {
  round = each(
    `switch op { case OpNop: ; case OpPop, OpOne: switch op { case OpPop: vm.pop(); default: vm.push(1) } }`,
    `switch op { case OpNop, OpPop: ; case OpOne: vm.push(1) }; switch op { case OpPop: vm.pop() }`,
    `switch op { case OpNop, OpPop, OpOne: }; for range 1 { switch op { case OpPop: vm.pop(); case OpOne: vm.push(1) } }`,
  )
  expect small_report("for _, op := range vm.code \{ {round} }") == all_right
}

test "an instruction needs no case in a loop for its shortcut there to count" {
  round = `if op == OpPop { continue }; switch op { case OpOne: vm.push(1) }`
  run = "for _, op := range vm.code \{ {round} }; {interpreter(sound)}"
  expect small_report(run).ends_with(pop_is_wrong)
}

test "a switch that another loop calls is audited too" {
  (clauses, verdicts) = each((sound, all_right), (forgetful, pop_is_wrong))
  run = "for _, op := range vm.code \{ vm.step(op) }; {interpreter(sound)}"
  expect small_report(run, "func (vm *VM) step(op byte) \{ switch op \{ {clauses} } }")
    .ends_with(verdicts)
}

test "a loop that runs instructions with no switch on them leaves those unchecked" {
  round = each(
    `if op == OpPop { println("pop") } else if op == OpOne { vm.push(1) }`,
    `switch { case op == OpPop: ; case op == OpOne: vm.push(1) }`,
  )
  expect small_report("for _, op := range vm.code \{ {round} }; {interpreter(sound)}")
    .ends_with("1 right, 2 unchecked\n")
  expect small_report("for \{ if vm.code[0] == OpPop \{ vm.push(1) }; {interpreter(sound)} }")
    == all_right
}

// Returns a loop that runs ROUND for each opcode.
fn any_loop() -> Str {
  each(
    `for _, op := range vm.code { ROUND }`,
    `for _, op := range vm.code { select { case <-host.Stop: return; default: ROUND } }`,
    `for { select { case op := <-host.Ops: ROUND; break } }`,
    `for _, op := range vm.code { select { default: }; ROUND }`,
    `again: op := vm.code[0]; ROUND; if !vm.stop { goto again }`,
    `again: if !vm.stop { op := vm.code[0]; ROUND; goto again }`,
    `goto test; body: { op := vm.code[0]; ROUND }; test: if !vm.stop { goto body }`,
    `var op byte; again: op = vm.code[0]; goto run; back: goto again; run: ROUND; goto back`,
    `for op := range vm.ops { ROUND }`,
    `vm.ops(func(op byte) bool { ROUND; return true })`,
    `for range func(yield func() bool) { for _, op := range vm.code { ROUND; yield() } } {}`,
  )
}

test "however a second loop is made, and however it picks a faulty instruction, that isn't passed" {
  round = each(
    `if op == OpPop { vm.pop(); vm.pop() }`,
    `switch op { case OpPop: vm.pop(); vm.pop() }`,
    `switch { case op == OpPop: vm.push(0) }`,
    `vm.pop(); switch op { case OpPop: vm.pop() }`,
    "vm.step(op)",
    "vm.compare(op)",
  )
  helpers = `
    func (vm *VM) ops(yield func(byte) bool) { for _, op := range vm.code { yield(op) } }
    func (vm *VM) step(op byte) { switch op { case OpPop: vm.pop(); vm.pop() } }
    func (vm *VM) compare(op byte) { if op == OpPop { vm.pop(); vm.pop() } }
    `
  layout = each(
    `if vm.debug { SECOND; return }; FIRST`,
    "SECOND; FIRST",
    "FIRST; SECOND",
    `restart: { SECOND }; FIRST; goto restart`,
  )
  second = any_loop().replace("ROUND", round)

  // What a closure calls outside of any loop is too far away to be read.
  if second.starts_with("vm.ops(") and round.ends_with("(op)") { return }

  run = layout.replace("SECOND", second).replace("FIRST", interpreter(sound))
  expect small_report(run, helpers).contains(": OpPop: ")
}

test "a second loop with a `select` counts like any other" with scenarios {
  rows = """
    dispatch VM.Run

    OpDrop: 1 -> 0
    """
  code = `
    func (vm *VM) Run() {
      if vm.debug {
        for _, op := range vm.code {
          select {
          case <-vm.stop:
            return
          default:
            if op == OpDrop {
              vm.pop()
              vm.pop()
            }
          }
        }
        return
      }
      for _, op := range vm.code {
        switch op {
        case OpDrop:
          vm.pop()
        }
      }
    }
    `
  expect run_engine(rows, code) == CommandResult {
    exit_code: 3,
    stdout: """
      vm.go:8: OpDrop: unchecked: `op == OpDrop` is in an interpreter loop that has no dispatch switch
      1 instruction: 1 unchecked

      """,
  }
}

test "however a loop is made, it's left alone unless it both tests opcodes and changes the stack" {
  round = each(`if op == OpPop { println(len(vm.stack)) }`, "vm.push(int(op))")
  helpers = `func (vm *VM) ops(yield func(byte) bool) { yield(0) }`
  run = "{any_loop().replace("ROUND", round)}; vm.push(0); {interpreter(sound)}"
  expect small_report(run, helpers) == all_right
}

test "a loop over an iterator passes just when that leaves the stack's values alone" {
  (before, is_harmless) = each(
    (`if op == OpPop { vm.pop() }`, false),
    ("vm.push(0)", false),
    ("vm.stack[len(vm.stack)-3]++", false),
    (`if op == OpPop { println(len(vm.stack)) }`, true),
    ("op = vm.read()", true),
  )
  (setup, over) = each(("", "vm.ops"), ("", "vm.all()"), ("f := vm.ops", "f"))
  helpers = """
    func (vm *VM) ops(yield func(byte) bool) \{ for _, op := range vm.code \{ {before}; yield(op) } }
    func (vm *VM) all() iter.Seq[byte] \{ return vm.ops }
    func (vm *VM) read() byte \{ return vm.code[0] }
    """
  other = each("", interpreter(sound))
  run = "{setup}; for op := range {over} \{ switch op \{ {sound} } }; {other}"
  report = small_report(run, helpers, "operand call VM.read 0..9")
  expect if is_harmless { report == all_right } else { report.contains("OpPop: unchecked") }
}

test "an iterator that runs instructions itself is another loop" {
  (over, round) = (each("vm.ops", "vm.all()"), each("println(op)", `switch op { case OpPop: }`))
  helpers = `
    func (vm *VM) ops(yield func(byte) bool) { for _, op := range vm.code { if op == OpPop { vm.push(0) }; yield(op) } }
    func (vm *VM) all() iter.Seq[byte] { return vm.ops }
    `
  expect small_report("for op := range {over} \{ {round} }; {interpreter(sound)}", helpers)
    .contains(": OpPop: ")
}
