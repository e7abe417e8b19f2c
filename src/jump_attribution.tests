import server/scenarios { CommandResult }
import ./audits { report_on }
import ./main { run_engine }

const machine = `
  const (OpNop = iota; OpAnd; OpJump)
  type VM struct {
  	stack      []int
  	code       []byte
  	ip, to     int
  	stop, zero bool
  }
  var width [256]int
  var jumpy [256]bool
  func (vm *VM) pop()          { vm.stack = vm.stack[:len(vm.stack)-1] }
  func (vm *VM) move(by int)   { vm.ip += by }
  func (vm *VM) leap() bool    { vm.ip = vm.to; return true }
  func (vm *VM) pass(op byte)  { if op == OpJump { return }; vm.ip += width[op] }
  func (vm *VM) pick(op byte)  { if op == OpAnd { vm.ip = vm.to } }
  func (vm *VM) guard(op byte) { if op != OpAnd { return }; vm.ip = vm.to }
  func (vm *VM) upper(op byte) { if op < OpAnd { return }; vm.ip = vm.to }
  `

// Audits a loop that's all on line 2.
fn audit(before: Str, handler: Str, after: Str = "", post: Str = "") -> Text {
  report_on(
    "stack VM.stack\ndispatch VM.Run\njump field VM.ip\nOpNop: 0 -> 0\nOpAnd: 1 -> 0, 1 on jump\nOpJump: 0 -> 0",
    "package vm\nfunc (vm *VM) Run() \{ var op byte; for ; ; {post} \{ op = vm.code[vm.ip]; {before}; "
      + "switch op \{ case OpNop: ; case OpAnd: {handler}; case OpJump: vm.ip = vm.to; case 9: vm.pop() }; {after} } }\n{machine}",
  )
}

const right = "3 instructions: 3 right\n"
const sound = `if vm.zero { vm.ip = vm.to } else { vm.pop() }`

test "the loop's own stores are no jumps, before the switch or after it" {
  code = each(
    `vm.ip += width[op]`,
    `vm.move(width[op])`,
    `vm.pass(op)`,
    `if vm.stop { vm.ip = 0 }`,
    `if op == OpJump || vm.stop { vm.ip = 0 }`,
    `if op == OpNop { vm.to++ }; vm.ip += width[op]`,
    `if op == OpNop { continue }; vm.ip += width[op]`,
    `if op == OpNop || op == OpJump { continue }; vm.ip += width[op]`,
    `switch op { case OpNop: continue }; vm.ip += width[op]`,
    `vm.ip += width[op]; if vm.ip >= len(vm.code) { vm.ip = 0 }`,
    `if op == OpAnd { vm.ip += 2 }`,
  )
  expect audit(code, sound) == right and audit("", sound, code) == right
}

test "the loop's own store is no jump after a shortcut, or after a case's continue" {
  shortcut = `if op == OpAnd && !vm.zero { vm.pop(); continue }`
  expect audit(shortcut, "{sound}; continue", post: `vm.ip += width[op]`) == right
  expect audit(`if op == OpNop { continue } else { vm.ip += width[op] }`, sound) == right
  expect audit(
    `if op == OpAnd && !vm.zero { vm.pop() } else { _ = 0`,
    sound,
    `}; vm.ip += width[op]`,
  ) == right
}

test "what a case sets isn't the opcode" {
  expect audit("moved := false", "{sound}; moved = vm.stop", `if !moved { vm.ip += width[op] }`)
    == right
  expect audit("", "{sound}; vm.stop = true", `if vm.stop { vm.ip = 0 }`) == right
}

test "a jump under a test of the opcode counts, before the switch or after it" {
  code = each(
    `if op == OpAnd { vm.ip = vm.to }`,
    `if op >= OpAnd { vm.leap() }`,
    `if op == OpNop {} else { vm.ip = vm.to }`,
    `switch op { case OpAnd: vm.ip = vm.to }`,
    `_ = op == OpAnd && vm.leap()`,
    `if isAnd { vm.ip = vm.to }`,
    `vm.pick(op)`,
    `vm.guard(op)`,
  )
  (before, after) = each((code, ""), ("", code))
  expect audit("isAnd := op == OpAnd; {before}", "", after) == right
  expect audit("isAnd := op == OpAnd; {before}", "vm.pop()", after)
    .starts_with("vm.go:2: OpAnd: wrong height: changes it by -1 when it jumps")
}

test "a shortcut that jumps is compared with the second count" {
  test_code = each(`op == OpAnd && vm.zero`, `vm.zero && op == OpAnd`)
  expect audit("if {test_code} \{ vm.ip = vm.to; continue }", "vm.pop()") == right
  expect audit("if {test_code} \{ vm.ip = vm.to; vm.pop(); continue }", sound)
    .contains("by -1 when it jumps")
  expect audit("if {test_code} \{ continue }", sound).contains("by 0 when it doesn't jump")
}

test "a variable can be the counter, and a shortcut can jump" with scenarios {
  rows = """
    dispatch VM.Run
    jump variable pc

    OpAnd: 1 -> 0, 1 on jump
    OpOr: 1 -> 0, 1 on jump
    """
  code = `
    var width = [...]int{OpAnd: 2, OpOr: 3}

    func (vm *VM) Run() {
      pc := 0
      for pc < len(vm.code) {
        op, to := vm.code[pc], int(vm.code[pc+1])
        pc += width[op]
        if op == OpAnd && vm.top() == 0 {
          pc = to
          continue
        }
        switch op {
        case OpAnd:
          vm.drop(1)
        case OpOr:
          if vm.top() != 0 {
            pc = to
          } else {
            vm.drop(1)
          }
        }
      }
    }
    `
  expect run_engine(rows, code) == CommandResult { stdout: "2 instructions: 2 right\n" }
}

test "the code after a guard on one instruction is that instruction's" {
  expect audit("", "", `if op != OpAnd { continue }; vm.ip = vm.to`) == right
  expect audit(
    "",
    "if !vm.zero \{ vm.pop(); continue }",
    `if !(op == OpAnd || op == OpJump) { continue }; vm.leap()`,
  ) == right
}

test "a jump that may not be this instruction's is unchecked" {
  code = each(`if jumpy[op] { vm.ip = vm.to }`, `vm.upper(op)`)
  (before, after) = each((code, ""), ("", code))
  expect audit(before, sound, after).ends_with(
    "OpAnd: unchecked: `vm.ip = vm.to` may or may not jump\n3 instructions: 2 right, 1 unchecked\n"
  )
}

test "a shortcut that can't be decided is unchecked only if it would disagree" {
  expect audit(`if jumpy[op] { vm.ip = vm.to; continue }`, sound) == right
  expect audit(`if jumpy[op] { continue }`, sound)
    .contains("OpAnd: unchecked: `jumpy[op]` may let it skip")
}

test "an instruction that has jumped is unchecked at a switch with no case for it" {
  other =
    `} }; for { op := vm.code[0]; vm.pick(op); switch op { case OpNop: ; case 9: vm.pop() }; {`
  expect audit("", sound, "if vm.stop \{ break {other} }").contains("OpAnd: unchecked: `switch op")
}
