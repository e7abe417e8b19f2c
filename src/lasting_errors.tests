// Tests which errors are still errors once deferred code has run.
import server/scenarios { CommandResult }
import ./audits { report_on, sole_verdict }
import ./main { run_engine }

const declarations = `
  type VM struct{ stack []int; debug bool; saved error; kept *error }
  const Op = 0
  type Thrown struct{ cause error }
  func (*Thrown) Error() string { return "" }
  type Code int
  func (Code) Error() string { return "" }
  var errHalt = errors.New("halt")
  func wrap(e error) error { if e == nil { return nil }; return &Thrown{e} }
  func filter(e error) error { if e == errHalt { return nil }; return e }
  func quiet(e error) (out error) { defer func() { out = nil }(); return e }
  func stopped() error { defer func() { recover() }(); return errors.New(host.Text()) }
  func from(r any) error { if e, ok := r.(error); ok { return e }; return fmt.Errorf("%v", r) }
  func set(p *error, e error) { *p = e }
  func mark(p *error) { if p != nil && *p != nil { *p = &Thrown{*p} } }
  `

fn verdict(declared: Str, code: Str, dispatch: Str = "run") -> Text {
  rows = "stack VM.stack\ndispatch {dispatch}\nerror return {declared}\nOp: 1 -> 0"
  imports = `import ("errors"; "fmt"; "host")`
  sole_verdict(report_on(rows, "package vm; {imports}; {code}\n{declarations}"))
}

// Returns code that's deferred, and whether it always leaves an error in ERR if it finds one.
fn any_change() -> (Str, Bool) {
  each(
    (`if r := recover(); r != nil { ERR = fmt.Errorf("%v", r) }`, true),
    (`if r := recover(); r != nil { ERR = r.(error) }`, true),
    (`if r := recover(); r != nil { ERR = from(r) }`, true),
    (`if e, ok := recover().(error); ok { ERR = e }`, true),
    (`if r := recover(); r != nil { e, ok := r.(*Thrown); if !ok { panic(r) }; ERR = e }`, true),
    (`e, ok := recover().(error); if !ok { e = errHalt }; ERR = e`, true),
    (`switch r := recover().(type) { case error: ERR = r; case int: ERR = Code(r) }`, true),
    (`var e error; switch { case vm.debug: e = errHalt; default: e = Code(1) }; ERR = e`, true),
    (`if ERR != nil { ERR = fmt.Errorf("run: %w", ERR) }`, true),
    ("ERR = wrap(wrap(ERR))", true),
    ("ERR = errors.Join(ERR, host.Close())", true),
    (`if e := host.Close(); e != nil && vm.debug { ERR = e }`, true),
    (`if e := host.Close(); nil != e { ERR = e }`, true),
    (`if ERR == nil { ERR = host.Close() }`, true),
    (`for range 3 { ERR = wrap(ERR) }`, true),
    ("mark(POINTER)", true),
    (`if vm.debug { ERR = nil }`, false),
    (`if ERR == errHalt { ERR = nil }`, false),
    (`if ERR == nil || vm.debug { ERR = host.Close() }`, false),
    ("ERR = filter(ERR)", false),
    ("ERR = quiet(ERR)", false),
    ("ERR = stopped()", false),
    ("ERR = wrap(vm.saved)", false),
    ("ERR = errors.Unwrap(ERR)", false),
    ("ERR = errors.Join(host.Close())", false),
    ("ERR = errors.Join(make([]error, 1)...)", false),
    ("ERR, _ = recover().(error)", false),
    ("_, ERR = host.Read()", false),
    ("ERR, vm.saved = vm.saved, ERR", false),
    (`if e, ok := recover().(error); !ok { ERR = e }`, false),
    (`e, ok := recover().(error); ok = true; if ok { ERR = e }`, false),
    (`switch e := vm.saved.(type) { case Code, nil: ERR = e }`, false),
    (`switch e := vm.saved.(type) { default: ERR = e }`, false),
    (`e := ERR; for range 2 { ERR = e; e = nil }`, false),
    (`e := ERR; func() { e = nil }(); ERR = e`, false),
    (`var e error; switch { default: if vm.debug { break }; e = errHalt }; ERR = e`, false),
    (`for _, ERR = range []error{nil} {}`, false),
    (`if vm.debug { goto clear }; return; clear: ERR = nil`, false),
    (`select { case ERR = <-host.Errors: }`, false),
    (`defer func() { ERR = nil }()`, false),
    ("set(POINTER, nil)", false),
    ("host.Catch(POINTER)", false),
    ("vm.kept = POINTER; *vm.kept = nil", false),
    ("q := &ERR; *q = nil", false),
  )
}

test "an error is excused just when no deferred code can clear it" {
  (change, is_kept) = any_change()
  shared = change.replace("ERR", "err").replace("POINTER", "&err")
  pointed = change.replace("ERR", "*p").replace("POINTER", "p")
  deferral = each(
    "defer func() \{ {shared} }()",
    "last := func() \{ {shared} }; defer last()",
    "defer vm.catch(&err)",
    `defer func() { vm.catch(&err) }()`,
  )
  exit = each(
    `return errors.New("no")`,
    "err = errHalt; return",
    `if err = host.Check(); err != nil { return err }; vm.stack = vm.stack[:len(vm.stack)-1]`,
  )
  run =
    "func run(vm *VM, op int) (err error) \{ {deferral}; for \{ switch op \{ case Op: {exit} } } }"
  expect verdict("error", "{run}; func (vm *VM) catch(p *error) \{ {pointed} }")
    == if is_kept { "right" } else { "wrong" }
}

test "an error is excused if deferred code only wraps or replaces it" with scenarios {
  rows = """
    dispatch VM.Run
    error return error

    OpDiv: 2 -> 1
    """
  code = `
    func (vm *VM) Run() (err error) {
      defer func() {
        if err != nil {
          err = fmt.Errorf("run: %w", err)
        }
      }()
      defer func() {
        if r := recover(); r != nil {
          err = fmt.Errorf("%v", r)
        }
      }()
      for _, op := range vm.code {
        switch op {
        case OpDiv:
          b, a := vm.pop(), vm.pop()
          if b == 0 {
            return errors.New("division by zero")
          }
          vm.push(a / b)
        }
      }
      return nil
    }
    `
  expect run_engine(rows, code) == CommandResult { stdout: "1 instruction: 1 right\n" }
}

test "an error isn't excused if deferred code may clear it" with scenarios {
  rows = """
    dispatch VM.Run
    error return error

    OpDiv: 2 -> 1
    """
  code = `
    func (vm *VM) Run() (err error) {
      defer func() {
        if vm.debug {
          err = nil
        }
      }()
      defer func() {
        if r := recover(); r != nil {
          err = fmt.Errorf("%v", r)
        }
      }()
      for _, op := range vm.code {
        switch op {
        case OpDiv:
          b, a := vm.pop(), vm.pop()
          if b == 0 {
            return errors.New("division by zero")
          }
          vm.push(a / b)
        }
      }
      return nil
    }
    `
  expect run_engine(rows, code) == CommandResult {
    exit_code: 1,
    stdout: """
      vm.go:17: OpDiv: wrong height: changes it by -2, but `2 -> 1` promises -1
        vm.go:16: `b == 0` is true
      1 instruction: 1 wrong

      """,
  }
}

test "a return that may be nil isn't excused because deferred code may make an error of it" {
  exit = each("return nil", "return", "return host.Check()", "err = errHalt; return nil")
  deferral = each(`defer func() { if vm.debug { err = errHalt } }()`, "defer mark(&err)")
  run =
    "func run(vm *VM, op int) (err error) \{ {deferral}; switch op \{ case Op: {exit} }; return }"
  expect verdict("error", run) == "wrong"
}

test "a helper's deferred code may keep its error, but may also make one of a success" {
  helper = `func help(vm *VM, e error) (err error) { defer func() { if vm.debug { err = errHalt } }(); return e }`
  (body, expected) = each(
    ("return help(vm, errHalt)", "right"),
    (`if help(vm, nil) == nil { vm.stack = vm.stack[:len(vm.stack)-1] }; return nil`, "wrong"),
  )
  registry = "var ops = []func(*VM) error\{Op: func(vm *VM) error \{ {body} }}"
  expect verdict("error", "{registry}; {helper}", "ops") == expected
}

test "code that runs before the return can't count on finding an error" {
  restore = `keep := func(yield func() bool) { saved := err; yield(); err = saved }`
  exit = `for range keep { return errHalt }; return errHalt`
  run =
    "func run(vm *VM, op int) (err error) \{ {restore}; for \{ switch op \{ case Op: {exit} } } }"
  expect verdict("error", run) == "wrong"
}

test "the same goes for an engine that signals errors by false, or by a pointer" {
  (declared, result, exit, (stored, expected)) = each(
    ("false", "bool", "false", each(("false", "right"), ("true", "wrong"), ("vm.debug", "wrong"))),
    (
      "*Thrown",
      "*Thrown",
      "new(Thrown)",
      each((`&Thrown{}`, "right"), ("nil", "wrong"), ("r.(*Thrown)", "wrong")),
    ),
  )
  deferral = "defer func() \{ if r := recover(); r != nil \{ out = {stored} } }()"
  loop_code = "for \{ switch op \{ case Op: return {exit} } }"
  expect verdict(declared, "func run(vm *VM, op int) (out {result}) \{ {deferral}; {loop_code} }")
    == expected
}
