import server/scenarios { CommandResult }
import ./audits { findings, small_report }
import ./main { run_engine }
import ./promises { TableError }

const by_call = "\njump call VM.branch"
const branch = `func (vm *VM) branch() { vm.pc++ }`

test "a path that jumps is compared with the second count, and any other with the first" {
  (body, expected) = each(
    (`if vm.sp > 0 { vm.branch() } else { vm.pop() }`, "right"),
    (`if vm.sp > 0 { vm.branch(); vm.branch() } else { vm.pop() }`, "right"),
    (
      `if vm.sp > 0 { vm.branch() }; vm.pop()`,
      "1: wrong height: changes it by -1 when it jumps, but `1 -> 1` promises 0\n  1: `vm.sp > 0` is true",
    ),
    (
      `if vm.sp > 0 { vm.branch() }`,
      "1: wrong height: changes it by 0 when it doesn't jump, but `1 -> 0` promises -1\n  1: `vm.sp > 0` is false",
    ),
  )
  expect findings("1 -> 0, 1 on jump{by_call}", body, branch) == expected
}

test "handlers that keep their value when they jump are right" with scenarios {
  rows = """
    dispatch VM.Run
    jump field VM.ip
    error return error

    OpAnd: 1 -> 0, 1 on jump
    OpNext: 1 -> 2, 0 on jump
    OpJump: 0 -> 0
    """
  code = `
    func (vm *VM) move(by int) { vm.ip += by }

    func (vm *VM) Run() error {
      for vm.ip < len(vm.code) {
        switch vm.next() {
        case OpAnd:
          if vm.top() == 0 {
            vm.ip = int(vm.code[vm.ip])
          } else {
            vm.drop(1)
            vm.ip = vm.ip + 1
          }
        case OpNext:
          if vm.top() > 0 {
            vm.push(vm.top() - 1)
            vm.move(1)
            continue
          }
          vm.move(vm.next())
          if vm.ip > len(vm.code) {
            return errors.New("bad target")
          }
          vm.drop(1)
        case OpJump:
          vm.ip = vm.next()
        }
      }
      return nil
    }
    `
  expect run_engine(rows, code) == CommandResult { stdout: "3 instructions: 3 right\n" }
}

test "the height for the other way is wrong" {
  expect findings("1 -> 0, 1 on jump{by_call}", `if n > 9 { vm.branch(); vm.pop() }`, branch) == """
    1: wrong height: changes it by 0 when it doesn't jump, but `1 -> 0` promises -1
      when n is 0..9
    1: wrong height: changes it by -1 when it jumps, but `1 -> 1` promises 0
      when n is 10..255
    """
}

test "one wrong height is reported for each way" {
  report = findings(
    "0 -> 0, 1 on jump{by_call}",
    `vm.push(0); vm.push(0); if n > 9 { vm.branch() }`,
    branch,
  )
  expect report.count("when it jumps") == 1 and report.count("when it doesn't jump") == 1
}

test "a wrong height says which way the path went" with scenarios {
  rows = """
    dispatch VM.Run
    jump field VM.ip

    OpAnd: 1 -> 0, 1 on jump
    OpOr: 1 -> 0, 1 on jump
    """
  code = `
    func (vm *VM) Run() {
      for vm.ip < len(vm.code) {
        switch vm.next() {
        case OpAnd:
          to := vm.next()
          if vm.top() == 0 {
            vm.ip = to
          }
          vm.drop(1)
        case OpOr:
          to := vm.next()
          if vm.top() != 0 {
            vm.ip = to
          }
        }
      }
    }
    `
  expect run_engine(rows, code) == CommandResult {
    exit_code: 1,
    stdout: """
      vm.go:4: OpAnd: wrong height: changes it by -1 when it jumps, but `1 -> 1` promises 0
        vm.go:6: `vm.top() == 0` is true
      vm.go:10: OpOr: wrong height: changes it by 0 when it doesn't jump, but `1 -> 0` promises -1
        vm.go:12: `vm.top() != 0` is false
      2 instructions: 2 wrong

      """,
  }
}

test "a row without a count on jump is audited as if nothing jumped" {
  body = `if vm.sp > 0 { vm.branch() }; vm.pop()`
  row = each("1 -> 0", "1 -> 1", "0 -> 0")
  expect findings("{row}{by_call}", body, branch) == findings(row, body, branch)
}

test "a dig is reported once, and quotes the first effect" {
  body = `if vm.sp > 0 { vm.branch() }; vm.peek(1)`
  expect findings("1 -> 1, 1 on jump{by_call}", body, branch) == findings("1 -> 1", body, branch)
  expect findings("1 -> 0, 1 on jump{by_call}", `vm.branch(); vm.peek(1)`, branch)
    == "1: too deep: reaches down 2, but `1 -> 0` takes only 1"
}

test "a dig on the way to a jump quotes the first effect" with scenarios {
  rows = """
    dispatch VM.Run
    jump field VM.ip

    OpAnd: 1 -> 0, 1 on jump
    """
  code = `
    func (vm *VM) Run() {
      for vm.ip < len(vm.code) {
        switch vm.next() {
        case OpAnd:
          if vm.top() == 0 {
            vm.ip = vm.stack[vm.sp-2]
          } else {
            vm.drop(1)
          }
        }
      }
    }
    `
  expect run_engine(rows, code) == CommandResult {
    exit_code: 1,
    stdout: """
      vm.go:6: OpAnd: too deep: reaches down 2, but `1 -> 0` takes only 1
        vm.go:5: `vm.top() == 0` is true
      1 instruction: 1 wrong

      """,
  }
}

test "a declared error is excused after a jump, and no other exit is" {
  row = "1 -> 0, 1 on jump{by_call}"
  body = `vm.branch(); if vm.sp > 0 { vm.pop(); return errors.New("far") }`
  expect findings("{row}\nerror return error", body, branch) == "right"
  expect findings(row, body, branch).contains("changes it by -1 when it jumps")
}

test "a call that's a jump uses the stack as before" {
  (line, helper) =
    each(("", `func (vm *VM) branch() { vm.push(nil) }`), ("\nassume VM.branch: 0 -> 1", branch))
  expect findings("0 -> 0, 1 on jump{by_call}{line}", `if vm.sp > 0 { vm.branch() }`, helper)
    == "right"
}

test "a call can be a jump, with a formula for each way" with scenarios {
  rows = """
    dispatch handlers
    operand parameter 0..255
    jump call VM.branch

    OpMatch(n): n + 1 -> 0, 1 on jump
    """
  code = `
    func (vm *VM) branch() { vm.ip++ }

    func opMatch(vm *VM, n int) {
      if vm.top() == 0 {
        vm.branch()
        return
      }
      vm.drop(n + 1)
    }

    var handlers = [...]func(*VM, int){OpMatch: opMatch}
    `
  expect run_engine(rows, code) == CommandResult {
    exit_code: 1,
    stdout: """
      vm.go:6: OpMatch: wrong height: changes it by 0 when it jumps, but `n + 1 -> 1` promises -n
        when n is 1..255
        vm.go:4: `vm.top() == 0` is true
      1 instruction: 1 wrong

      """,
  }
}

test "a jump in the code around the switch is nobody's" {
  run = each(
    `for { vm.branch(); switch vm.code[0] { CASES } }`,
    `for { switch vm.code[0] { CASES }; vm.branch() }`,
    `for ; ; vm.branch() { switch vm.code[0] { CASES; continue } }`,
  )
  cases = `case OpNop: ; case OpPop: vm.pop(); case OpOne: vm.push(0); case 9, OpAnd: if vm.stop { vm.branch() } else { vm.pop() }`
  helpers = `const OpAnd = 3; func (vm *VM) branch() {}`
  expect small_report(run.replace("CASES", cases), helpers, "{by_call}\nOpAnd: 1 -> 0, 1 on jump")
    == "4 instructions: 4 right\n"
}

test "a jump line has to name something in the source" {
  expect findings("0 -> 0\njump call VM.leap", "") fails TableError { line: 5, .. }
}

const never_jumps = "never jumps, but the table says that it can"

test "an instruction that can only jump on the way to an error never jumps" {
  body = each(
    `vm.pop()`,
    `vm.pop(); if n > 255 { vm.branch() }`,
    `vm.pop(); if vm.sp > 0 { vm.branch(); return errors.New("far") }`,
  )
  expect findings("1 -> 0, 1 on jump{by_call}\nerror return error", body, branch)
    == "9: {never_jumps}"
}

test "a handler that only steps never jumps" with scenarios {
  rows = """
    dispatch VM.Run
    jump field VM.ip

    OpAnd: 1 -> 0, 1 on jump
    """
  code = `
    func (vm *VM) Run() {
      for vm.ip < len(vm.code) {
        switch vm.next() {
        case OpAnd:
          vm.ip += 2
          vm.drop(1)
        }
      }
    }
    `
  expect run_engine(rows, code) == CommandResult {
    exit_code: 1,
    stdout: """
      vm.go:4: OpAnd: never jumps, but the table says that it can
      1 instruction: 1 wrong

      """,
  }
}

test "an instruction that never jumps is told of its other faults too" {
  expect findings("1 -> 0, 1 on jump{by_call}", "", branch)
    == "1: wrong height: changes it by 0 when it doesn't jump, but `1 -> 0` promises -1\n9: {never_jumps}"
}

test "an instruction may always jump, and one that's unchecked may jump unseen" {
  row = "1 -> 0, 1 on jump{by_call}"
  expect findings(row, `vm.branch()`, branch) == "right"
  expect findings(row, `if n == 3 { vm.stack = nil }; vm.pop()`, branch)
    == "1: unchecked: `vm.stack = nil` replaces the stack\n  when n is 3"
}

fn two_switches(first: Str, second: Str) -> Text {
  small_report(
    """
      if vm.debug \{
        for \{ switch vm.code[0] \{ case OpOne: vm.push(0) } }
      }
      for vm.stop \{ switch vm.code[0] \{ case OpPop: vm.pop(); case OpAnd: {first} } }
      for \{ switch vm.code[0] \{ case OpNop: ; case OpPop: vm.pop(); case OpAnd: {second} } }
      """,
    `const OpAnd = 3; func (vm *VM) branch() {}`,
    "{by_call}\nOpAnd: 1 -> 0, 1 on jump",
  )
}

test "each switch is held to the same row, and one of them has to jump" {
  sound = `if vm.stop { vm.branch() } else { vm.pop() }`
  expect two_switches(sound, "vm.pop()") == "4 instructions: 4 right\n"
  expect two_switches("vm.branch(); vm.pop()", sound).starts_with("vm.go:24: OpAnd: wrong height")
  expect two_switches(sound, "vm.branch(); vm.pop()").starts_with("vm.go:25: OpAnd: wrong height")
  expect two_switches("vm.pop()", "vm.pop()")
    == "vm.go:24: OpAnd: {never_jumps}\n4 instructions: 3 right, 1 wrong\n"
}

const unfollowed = `
  func (vm *VM) branch() { vm.pc++ }
  type brancher interface{ branch() }
  func (vm *VM) again() { if vm.sp > 0 { vm.again() }; vm.pc++ }
  func (vm *VM) astray() { goto end; end: vm.branch() }
  func (vm *VM) guarded() { defer func() { recover() }(); vm.branch() }
  func (vm *VM) quiet() { goto end; end: vm.pc++ }
  `

test "a path through code that isn't followed may or may not jump" {
  (before, code) = each(
    ("", `brancher(vm).branch()`),
    ("f := vm.branch; ", `f()`),
    ("", `vm.astray()`),
    ("", `vm.guarded()`),
    ("", `defer vm.branch()`),
    ("", `go vm.astray()`),
  )
  expect findings("1 -> 0, 1 on jump{by_call}", "{before}{code}", unfollowed)
    == "1: unchecked: `{code}` may or may not jump"
  expect findings("1 -> 1, 1 on jump{by_call}", "{before}{code}", unfollowed) == "right"

  // One sure jump settles it.
  body = each("{before}{code}; vm.branch()", "vm.branch(); {before}{code}")
  expect findings("1 -> 0, 1 on jump{by_call}", body, unfollowed) == "right"
}

test "another package that's given the counter may jump" with scenarios {
  rows = """
    dispatch VM.Run
    jump field VM.ip

    OpAnd: 1 -> 0, 1 on jump
    OpJump: 0 -> 0
    """
  code = `
    func (vm *VM) Run() {
      for vm.ip < len(vm.code) {
        switch vm.next() {
        case OpAnd:
          if vm.top() == 0 {
            fmt.Sscan(vm.text, &vm.ip)
          } else {
            vm.drop(1)
          }
        case OpJump:
          fmt.Sscan(vm.text, &vm.ip)
        }
      }
    }
    `
  expect run_engine(rows, code) == CommandResult {
    exit_code: 3,
    stdout: """
      vm.go:6: OpAnd: unchecked: `fmt.Sscan(vm.text, &vm.ip)` may or may not jump
      2 instructions: 1 right, 1 unchecked

      """,
  }
}

test "code that isn't followed makes no jump if it has none, or if it's assumed" {
  code = each(`vm.again()`, `vm.quiet()`, `fmt.Println(vm.pc)`, `vm.astray()`, `_ = vm.branch`)
  row = "1 -> 0, 1 on jump{by_call}\nassume VM.astray: 0 -> 0"
  expect findings(row, "{code}; if n > 0 \{ vm.pop() } else \{ vm.branch() }", unfollowed)
    == "right"
}

test "where the two counts are the same, a path that may jump is still compared" {
  expect findings("3 -> 3, n on jump{by_call}", `vm.astray(); vm.pop()`, unfollowed) == """
    1: unchecked: `vm.astray()` may or may not jump
      when n is 0..2
    1: wrong height: changes it by -1, but `3 -> 3` promises 0
      when n is 3
    1: unchecked: `vm.astray()` may or may not jump
      when n is 4..255
    """
}

test "a jump is found at the end of a long chain of helpers that never use the stack" {
  var helpers = `func (vm *VM) branch() {}; func f500(vm *VM) { vm.branch() }`
  for at in 0..500 { helpers.add("; func f{at}(vm *VM) \{ f{at + 1}(vm) }") }
  expect findings("1 -> 0, 1 on jump{by_call}", `f0(vm)`, helpers) == "right"
}
