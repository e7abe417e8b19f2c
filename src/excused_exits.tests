// Tests which exits are excused.
import server/scenarios { CommandResult }
import ./audits { all_right, findings, report_on, small_report }
import ./main { run_engine }

const helpers = `
  type Thrown struct{}
  func (*Thrown) Error() string { return "" }
  type Code int
  func (Code) Error() string { return "" }
  const overflow = Code(1)
  var errType = errors.New("wrong type")
  var errLast error = &Thrown{}
  func (vm *VM) reset() { errLast = nil }
  func (vm *VM) check() error { if vm.pc > 0 { return errType }; return nil }
  func (vm *VM) throw() { vm.stack = vm.stack[:vm.sp] }
  func must(depth int) { if depth > 0 { must(depth - 1) } else if value.Bad() { panic("bad") } }
  func guarded(vm *VM) { defer func() { recover() }(); must(vm.pc); vm.pop() }
  `

const missed_pop = "wrong height: changes it by 0, but `1 -> 0` promises -1"

test "an exit is excused if it's declared as an error, and not otherwise" {
  (declaration, exit) = each(
    ("return error", `if vm.pc > 0 { return errors.New("no") }`),
    ("return error", `if vm.pc > 0 { return fmt.Errorf("%d", n) }`),
    ("return error", `if vm.pc > 0 { return &Thrown{} }`),
    ("return error", `if vm.pc > 0 { return overflow }`),
    ("return error", `if err := vm.check(); err != nil { return err }`),
    ("return error", `if _, err := value.Parse(); err != nil { return err }`),
    ("call panic", `if vm.pc > 0 { panic("no") }`),
    ("call panic", `must(vm.pc)`),
    ("call value.Fatal", `if vm.pc > 0 { value.Fatal(); return nil }`),
  )
  body = "{exit}; vm.pop()"
  expect findings("1 -> 0\nerror {declaration}", body, helpers) == "right"
  expect findings("1 -> 0", body, helpers).contains(missed_pop)
  expect findings("1 -> 0\nerror return *Thrown\nerror call must2", body, helpers)
    .contains(missed_pop)
}

test "an error that may be nil excuses nothing" {
  body = each(
    `return value.Check()`,
    `return vm.check()`,
    `return errLast`,
    `if err := value.Check(); err == nil { return err }; vm.pop()`,
    `err := errType; func() { err = nil }(); return err`,
  )
  expect findings("1 -> 0\nerror return error", body, helpers).contains(missed_pop)
}

test "an error that's swallowed excuses nothing" {
  expect findings(
    "1 -> 0\nerror return error",
    `if vm.check() != nil { return nil }; vm.pop()`,
    helpers,
  ).contains(missed_pop)
}

test "an error exit doesn't excuse a dig on the way to it" {
  expect findings("1 -> 0\nerror return error", `vm.pop(); vm.pop(); return errType`, helpers)
    == "1: too deep: reaches down 2, but `1 -> 0` takes only 1"
}

test "a table may declare several kinds of error, and none of them excuses a dig" with scenarios {
  rows = """
    dispatch VM.Run
    error return false
    error goto failed
    error call VM.throw

    OpDiv: 2 -> 1
    OpMod: 2 -> 1
    OpNeg: 1 -> 1
    OpNot: 1 -> 1
    """
  code = `
    func (vm *VM) throw()     { panic("thrown") }

    func (vm *VM) Run(op byte) bool {
      switch op {
      case OpDiv:
        b, a := vm.pop(), vm.pop()
        if b == 0 {
          return false
        }
        vm.push(a / b)
      case OpMod:
        b, a := vm.pop(), vm.pop()
        if b == 0 {
          goto failed
        }
        vm.push(a % b)
      case OpNeg:
        a := vm.pop()
        if a < 0 {
          vm.throw()
        }
        vm.push(-a)
      case OpNot:
        v := vm.pop()
        if v > 1 {
          vm.pop() // one too many
          return false
        }
        vm.push(1 - v)
      }
      return true
    failed:
      return false
    }
    `
  expect run_engine(rows, code) == CommandResult {
    exit_code: 1,
    stdout: """
      vm.go:26: OpNot: too deep: reaches down 2, but `1 -> 1` takes only 1
        vm.go:25: `v > 1` is true
      4 instructions: 3 right, 1 wrong

      """,
  }
}

test "the code of a declared error isn't audited" {
  body = `if vm.pc > 0 { vm.throw() }; vm.pop()`
  expect findings("1 -> 0\nerror call VM.throw", body, helpers) == "right"
  expect findings("1 -> 0", body, helpers).contains("unchecked")
}

test "a goto is followed no further, so it's unchecked unless it's declared" {
  body = `if vm.pc > 0 { goto failed }; vm.pop(); return nil; failed: vm.pc = 0`
  expect findings("1 -> 0\nerror goto failed", body) == "right"
  expect findings("1 -> 0", body)
    == "1: unchecked: `goto failed` is a jump that the audit doesn't follow"
  expect findings(
    "1 -> 0\nerror goto failed",
    "inner(vm)",
    `func inner(vm *VM) { goto failed; failed: }; `,
  ).contains(missed_pop)
}

test "deferred code is unchecked if it uses the stack, or stops a panic partway" {
  expect findings("1 -> 0", `defer vm.reset(); go value.Log(); vm.pop()`, helpers) == "right"
  expect findings("1 -> 0", `defer vm.pop()`).ends_with("lets other code use the stack")
  expect findings("1 -> 0\nerror call panic", `guarded(vm)`, helpers)
    == "1: unchecked: `guarded(vm)` may recover from a panic partway through"
}

fn audit_of(result: Str, declaration: Str, body: Str) -> Text {
  source = "package vm; type VM struct\{ stack []int }; const Op = 0; type Thrown struct\{}\n"
    + "var handlers = map[int]func(*VM) {result}\{Op: func(vm *VM) (r {result}) \{ {body} }}"
  report_on("stack VM.stack\ndispatch handlers\nerror {declaration}\nOp: 1 -> 0", source)
}

test "an engine may signal errors by false, or by a type of its own" {
  expect audit_of("bool", "return false", "return false").ends_with("1 right\n")
  expect audit_of("bool", "return false", "return true").ends_with("1 wrong\n")
  expect audit_of("*Thrown", "return *Thrown", "return new(Thrown)").ends_with("1 right\n")
  expect audit_of("*Thrown", "return *Thrown", "return nil").ends_with("1 wrong\n")
  expect audit_of("bool", "return false", `defer func() { r = true }(); return false`)
    .ends_with("1 wrong\n")
}

test "one kind of error in the table excuses no other kind" {
  (result, body, own) = each(
    ("bool", "return false", "return false"),
    ("*Thrown", "return new(Thrown)", "return *Thrown"),
    ("Thrown", `return Thrown{}`, "return Thrown"),
    ("bool", `panic("no")`, "call panic"),
  )
  declared = each("return false", "return *Thrown", "return Thrown", "call panic", "goto failed")
  verdict = if declared == own { "1 right\n" } else { "1 wrong\n" }
  expect audit_of(result, declared, body).ends_with(verdict)
}

test "a handler that stops its own panic is unchecked" {
  divide = `b, a := vm.pop().(int), vm.pop().(int); vm.push(a / b)`
  expect findings("2 -> 1", "defer func() \{ recover() }(); {divide}")
    .ends_with("may recover from a panic partway through")
}

test "wherever an instruction defers a call, it's unchecked just when that may recover" {
  (call, verdict) = each(
    (`func() { recover() }()`, "unchecked"),
    ("ignore()", "unchecked"),
    ("hook()", "unchecked"),
    (`func() {}()`, "right"),
  )
  (dispatch, code) = each(
    ("ops", `var ops = []func(*VM){Op: func(vm *VM) { BODY }}`),
    ("ops", `var ops = []func(*VM){Op: func(vm *VM) { help(vm) }}; func help(vm *VM) { BODY }`),
    ("step", `func step(vm *VM, op int) { switch op { case Op: BODY } }`),
  )
  body = "defer {call}; vm.stack = append(vm.stack, 1/cap(vm.stack))"
  declared =
    `type VM struct{ stack []int }; const Op = 0; func ignore() { recover() }; var hook = ignore`
  source = "package vm; {declared}; {code.replace("BODY", body)}"
  expect report_on("stack VM.stack\ndispatch {dispatch}\nOp: 0 -> 1", source)
    .ends_with("1 {verdict}\n")
}

test "a panic in a callback is an exit too" {
  expect findings("1 -> 0", `value.Each(func() { panic("no") }); vm.pop()`).contains(missed_pop)
}

test "however a panic is reached, only the table excuses it" {
  call = each(
    "stop()",
    "f := stop; f()",
    "value.Each(stop)",
    "f := stop; value.Each(f)",
    `value.Start(value.Job{Run: stop})`,
    `value.Each(Stopper{}.Stop)`,
    `value.Run(Stopper{})`,
    `for range stops {}`,
    `f := stops; for range f {}`,
    `var f value.Seq = stops; for range f {}`,
  )
  stoppers = `
    func stop() { panic("no") }
    func stops(func() bool) { stop() }
    type Stopper struct{}
    func (Stopper) Stop() { stop() }
    `
  expect findings("1 -> 0", "{call}; vm.pop()", stoppers).contains(missed_pop)
  expect findings("1 -> 0", "vm.pop(); {call}", stoppers) == "right"
  expect findings("1 -> 0\nerror call panic", "{call}; vm.pop()", stoppers) == "right"
}

test "a variable that hides a declared error isn't that error" {
  body = `fail := func() {}; if vm.pc > 0 { fail(); return nil }; vm.pop()`
  expect findings("1 -> 0\nerror call fail", body, `func fail() { panic("no") }`)
    .contains(missed_pop)
}

test "a panic that a helper recovers isn't an exit" {
  run = `
    for _, op := range vm.code {
      switch op {
      case OpNop:
      case OpPop:
        safe()
        vm.pop()
      case OpOne:
        vm.push(1)
      }
    }
    `
  expect small_report(run, `func safe() { defer func() { recover() }(); panic("x") }`) == all_right
}

test "a helper's panic is passed only if it's recovered, and is wrong only if it isn't" {
  // Where it takes more than a plain reading to tell, the verdict is unchecked.
  (body, verdict) = each(
    (`defer func() { recover() }(); panic("x")`, "right"),
    (`defer func() { _ = recover() }(); stop()`, "right"),
    (`defer func() { if r := recover(); r != nil { value.Log(r) } }(); stop()`, "right"),
    (`defer func() { value.Unlock(); if recover() == nil { return } }(); stop()`, "right"),
    (`value.Lock(); defer value.Unlock(); if on { return }; defer ignore(); stop()`, "right"),
    ("defer ignore(); value.Each(stop)", "right"),
    ("defer value.Unlock(); select \{ default: stop() }", "wrong"),
    (`func() { defer ignore() }(); stop()`, "wrong"),
    ("stop(); defer ignore()", "unchecked"),
    (`if on { defer ignore() }; stop()`, "unchecked"),
    (`if on { goto late }; defer ignore(); late: stop()`, "unchecked"),
    (`defer func() { if on { recover() } }(); stop()`, "unchecked"),
    (`defer func() { if on { return }; recover() }(); stop()`, "unchecked"),
    (`defer func() { _ = on && recover() != nil }(); stop()`, "unchecked"),
    (`defer func() { panic(recover()) }(); stop()`, "unchecked"),
    (`defer func() { ignore() }(); stop()`, "unchecked"),
    ("defer recover(); stop()", "unchecked"),
    ("defer hook(0); stop()", "unchecked"),
    ("defer stop(); defer ignore()", "unchecked"),
    ("go ignore(); stop()", "unchecked"),
    ("defer ignore(); go stop()", "unchecked"),
  )
  call = each("helper()", "again(3)", "value.Each(helper)")
  declared = """
    var on bool
    var hook = func(int) \{ recover() }
    func ignore() \{ recover() }
    func stop() \{ panic("no") }
    func again(n int) \{ if n > 0 \{ again(n - 1) }; helper() }
    func helper() \{ {body} }
    """
  found = findings("1 -> 0", "{call}; vm.pop()", declared)
  expect found.contains("wrong") == (verdict == "wrong") and found.contains(verdict)

  // Recovered or not, it does no harm once the instruction has done its work.
  expect findings("1 -> 0", "vm.pop(); {call}", declared) == "right"
}

test "a panic in a helper's deferred call is an exit" {
  declared = `func (vm *VM) check() { if vm.pc > 0 { panic(1) } }; func (vm *VM) neg(a int) int { defer vm.check(); return -a }`
  expect findings("1 -> 1", "vm.push(vm.neg(vm.pop()))", declared)
    == "2: wrong height: changes it by -1, but `1 -> 1` promises 0"
}

test "a deferred panic is reported at its `defer`" with scenarios {
  rows = """
    dispatch VM.Run

    OpNeg: 1 -> 1
    """
  code = `
    func (vm *VM) check() {
      if vm.debug {
        panic("overflow")
      }
    }

    func (vm *VM) neg(a int) int {
      defer vm.check()
      return -a
    }

    func (vm *VM) Run() {
      for _, op := range vm.code {
        switch op {
        case OpNeg:
          vm.push(vm.neg(vm.pop()))
        }
      }
    }
    `
  expect run_engine(rows, code) == CommandResult {
    exit_code: 1,
    stdout: """
      vm.go:8: OpNeg: wrong height: changes it by -1, but `1 -> 1` promises 0
      1 instruction: 1 wrong

      """,
  }
}

test "a deferred panic gets the verdict that it would if it came last in its function" {
  call = each(
    "stop()",
    "panic(1)",
    `func() { if vm.pc > 0 { stop() } }()`,
    `func() { defer stop() }()`,
    "hook()",
    "value.Each(stop)",
    "value.Unlock()",
  )
  form = each(
    "CALL",
    `if n == 1 { CALL }`,
    `if n > 255 { CALL }`,
    `for range n { CALL }`,
    `for vm.pc > 0 { CALL }`,
  )
  (inside, after) = each(("vm.pop()", ""), ("", "vm.pop()"), ("vm.pop(); vm.push(0)", "vm.pop()"))
  rows = each("1 -> 0", "1 -> 0\nerror call panic")
  reports = [
    "{form.replace("CALL", "defer {call}")}; {inside}",
    "{inside}; {form.replace("CALL", call)}",
  ].map(body => {
    declared = "func help(vm *VM, n int) \{ {body} }; func stop() \{ panic(1) }; var hook = stop"
    findings(rows, "help(vm, n); {after}", declared)
  })

  expect reports[0].contains(missed_pop) == reports[1].contains(missed_pop)
  expect (reports[0] == "right") == (reports[1] == "right")
}

test "an error that's returned doesn't excuse a panic that was deferred" {
  body = "defer must(vm.pc); if n > 0 \{ return errType }; vm.pop()"
  expect findings("1 -> 0\nerror return error", body, helpers).contains(missed_pop)
  expect findings("1 -> 0\nerror return error\nerror call panic", body, helpers) == "right"
}
