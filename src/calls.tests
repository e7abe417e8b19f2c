import server/scenarios { CommandResult }
import ./audits { findings, report_on }
import ./main { run_engine }
import ./promises { TableError }

test "helpers are summarized, with their arguments and results" {
  helpers = `
    func (vm *VM) drop(count int) { vm.stack = vm.stack[:len(vm.stack)-count] }
    func (vm *VM) pushAll(values ...value.Value) { vm.stack = append(vm.stack, values...) }
    func (vm *VM) window(count int) (first int, values []value.Value) {
      first = len(vm.stack) - count
      return first, vm.stack[first:]
    }
    func twice[T any](_ T, count int) int { return 2 * count }
    `
  (promise, body) = each(
    ("2 -> 1", "vm.push(value.Add(vm.pop(), vm.pop()))"),
    ("n + 1 -> n + 2", "vm.push(vm.peek(n))"),
    ("2*n + 1 -> 0", "vm.drop(twice(0, n)); (*VM).drop(vm, 1)"),
    ("0 -> 3", "vm.pushAll(); vm.pushAll(nil, nil, nil)"),
    ("n -> 2*n", "_, top := vm.window(n); vm.pushAll(top...)"),
    ("n -> 0", "first, _ := vm.window(n); vm.stack = vm.stack[:first]"),
  )
  expect findings(promise, body, helpers) == "right"
}

test "a helper is followed even where go/types skips the code beside an imported type" {
  call = each("make(value.List, pop(vm))", `value.Map{pop(vm): 0}`, "value.List[:0:pop(vm)]")
  expect findings("1 -> 0", "_ = {call}", `func pop(vm *VM) int { vm.pop(); return 0 }`) == "right"
}

test "a helper's dig is put down to the call, and its branches are in the report" {
  expect findings("1 -> 1", "a, b := vm.pop(), vm.pop()\nvm.push(a); vm.push(b)")
    == "1: too deep: reaches down 2, but `1 -> 1` takes only 1"
  expect findings("1 -> 0", "vm.maybe()", `func (vm *VM) maybe() { if vm.pc > 0 { vm.pop() } }`)
    == """
      1: wrong height: changes it by 0, but `1 -> 0` promises -1
        2: `vm.pc > 0` is false
      """
}

test "a pop that's short-circuited is a path of its own" {
  expect findings("2 -> 0", "_ = value.Truthy(vm.pop()) && value.Truthy(vm.pop())") == """
    1: wrong height: changes it by -1, but `2 -> 0` promises -2
      1: `value.Truthy(vm.pop())` is false
    """
}

test "a helper that's reached in a trillion ways is summarized once" {
  chain = List.filled_by(40, i => "func f{i}(vm *VM) \{ f{i + 1}(vm); f{i + 1}(vm) }").join("\n")
  helpers = "{chain}\nfunc f40(vm *VM) \{ vm.push(vm.pop()) }"
  expect findings("1 -> 1", "f0(vm)", helpers) == "right"
  expect findings("0 -> 0", "f0(vm)", helpers).starts_with("1: too deep")
}

test "a helper that's too long to follow is passed over if it can't get at the stack" {
  chain =
    List.filled_by(40, i => "func f{i}(vm *VM, k int) \{ f{i + 1}(vm, 2*k); f{i + 1}(vm, 2*k+1) }")
  helpers = "{chain.join("\n")}\nfunc f40(vm *VM, k int) \{ vm.pc = k }"
  expect findings("1 -> 0", "f0(vm, n); vm.pop()", helpers) == "right"
  expect findings("1 -> 1", "f0(vm, n); vm.pop()", helpers).starts_with("1: wrong height")
}

const tangled = `
  func (vm *VM) unwind() { if vm.pc > 0 { vm.pop(); vm.unwind() } }
  func fib(n int) int { if n < 2 { return n }; return fib(n-1) + fib(n-2) }
  func wait() { select {} }
  func (vm *VM) poll() { select { default: vm.pop() } }
  func (vm *VM) send() { select { case value.Out <- vm.pop(): } }
  type Callable interface{ Call(vm *VM, argc int); Name() string }
  type Native struct{}
  func (Native) Call(vm *VM, argc int) { vm.pop() }
  func (Native) Name() string { return "" }
  var callee Callable
  func (vm VM) copied() { vm.stack = vm.stack[:len(vm.stack)-1] }
  `

test "code that can't be followed is passed over if it can't get at the stack" {
  expect findings(
    "0 -> 0",
    `fib(vm.pc); wait(); callee.Name(); value.Each(func() { vm.pc++ })`,
    tangled,
  ) == "right"
}

test "and it's unchecked if it can" {
  (body, reason) = each(
    ("vm.unwind()", "`vm.unwind()` is recursive, and uses the stack"),
    ("vm.poll()", "is a wait on channels, which the audit doesn't follow"),
    ("vm.send()", "is a wait on channels, which the audit doesn't follow"),
    ("callee.Call(vm, n)", "`callee.Call(vm, n)` runs code that may use the stack"),
    ("vm.peek(0); handlers[n](vm, n)", "`handlers[n](vm, n)` runs code that may use the stack"),
    ("value.Visit(vm)", "`value.Visit(vm)` runs code that may use the stack"),
    ("inAnotherFile(vm)", "`inAnotherFile(vm)` runs code that may use the stack"),
    ("value.Each(vm.pop)", "`vm.pop` lets other code use the stack"),
    (`value.Each(func() { vm.pop() })`, "lets other code use the stack"),
    ("vm.parent.push(nil)", "uses a stack that may not be this handler's"),
    ("vm.copied()", "uses a stack that may not be this handler's"),
    ("vm.stack = append(vm.stack, vm.pop())", "in an order that Go leaves open"),
    ("vm.stack[len(vm.stack)-1] = vm.pop()", "in an order that Go leaves open"),
  )
  found = findings("2 -> 2", body, tangled)
  expect found.lines().any(line => line.contains(": unchecked: ") and line.ends_with(reason))
}

test "the table can give the effect of code that can't be followed" {
  assumed = "\nassume Callable.Call(argc): argc + 1 -> 1\nassume value.Visit: 0 -> 0"
  expect findings("n + 1 -> 1{assumed}", "value.Visit(vm); callee.Call(vm, n)", tangled) == "right"
  expect findings("n -> 0{assumed}", "value.Visit(vm); callee.Call(vm, n)", tangled)
    == "1: too deep: reaches down n + 1, but `n -> 0` takes only n"
  expect findings("n -> 0{assumed}", "value.Visit(vm); callee.Call(vm, vm.pc)", tangled)
    .ends_with("goes to a depth that has no formula")
  expect findings("n + 1 -> 1{assumed}", "value.Visit(vm); callee.Call(vm.parent, n)", tangled)
    .ends_with("uses a stack that may not be this handler's")
  expect findings("0 -> 0\nassume VM.gone: 0 -> 0", "") fails TableError { line: 5, .. }
  expect findings("0 -> 0\nassume VM.peek(k): k -> k", "") fails TableError { line: 5, .. }
}

test "a call back into the interpreter can be assumed, beside a loop that can't be counted"
    with scenarios {
  rows = """
    dispatch VM.Run
    operand variable arg 0..255
    assume VM.call(argc): argc + 1 -> 1

    OpCall(n): n + 1 -> 1
    OpUnwind(n): n -> 0
    """
  code = `
    func (vm *VM) call(argc int) { vm.sp -= argc + 1; vm.Run() }

    func (vm *VM) Run() {
      for pc := 0; pc < len(vm.code); pc += 2 {
        op, arg := vm.code[pc], int(vm.code[pc+1])
        switch op {
        case OpCall:
          vm.call(arg)
        case OpUnwind:
          for vm.depth > 0 {
            vm.pop()
            vm.depth--
          }
        }
      }
    }
    `
  expect run_engine(rows, code) == CommandResult {
    exit_code: 3,
    stdout: """
      vm.go:10: OpUnwind: unchecked: `for vm.depth > 0` is a loop that can't be counted
      2 instructions: 1 right, 1 unchecked

      """,
  }
}

test "a stack with a type of its own is audited through assumptions" {
  rows = """
    stack VM.values
    dispatch handlers
    assume Stack.Push: 0 -> 1
    assume Stack.Pop: 1 -> 0
    Op: 1 -> 1
    """
  source = `
    package vm
    import "example.com/code"
    type Stack []int
    func (s *Stack) Push(v int) { *s = append(*s, v) }
    func (s *Stack) Pop() (v int) { v, *s = (*s)[len(*s)-1], (*s)[:len(*s)-1]; return }
    type VM struct{ values Stack }
    var handlers = map[code.Op]func(*VM){code.Op: func(vm *VM) { vm.values.Push(-vm.values.Pop()) }}
    `
  expect report_on(rows, source) == "1 instruction: 1 right\n"
}

test "a method of an imported type may change a height of that type" {
  source = `package vm; type VM struct{ stack []int; sp atomic.Int64 }`
    + `; var ops = []func(*VM){Op: func(vm *VM) { vm.sp.Add(-1) }}; const Op = 0`
  expect report_on("stack VM.stack\nheight VM.sp\ndispatch ops\nOp: 1 -> 1", source)
    .starts_with("vm.go:1: Op: unchecked: `vm.sp` lets other code change `VM.sp`")
}

test "a value whose type isn't known may be any of the package's functions that fits" {
  helpers = `
    type Native struct{ hook func() }
    var kept iter.Seq[int]
    var _ = func(*VM) {}
    func (vm *VM) start(native *Native) {
      native.hook = func() { vm.pop() }
      kept = func(func(int) bool) { vm.pop() }
    }
    `
  (body, finding) = each(
    ("value.Top.(*Native).hook()", "`value.Top.(*Native).hook()` runs code that may use the stack"),
    ("_ = value.Top.(*VM).pop", "`value.Top.(*VM).pop` lets other code use the stack"),
    (`for range kept {}`, "`kept` lets other code use the stack"),
    ("f := value.Visit; f(vm)", "`f(vm)` runs code that may use the stack"),
  )
  expect findings("1 -> 1", body, helpers) == "1: unchecked: {finding}"
  expect findings("1 -> 1", "value.Top.Name(); _ = value.Top.Size", helpers) == "right"
}

const callbacks = `
  type Sorter struct{ vm *VM }
  func (s Sorter) Swap(i, j int) { s.vm.pop() }
  var sorter Sorter
  var boxed any = sorter
  var hook = sorter.vm.pop
  func (vm *VM) inAssembly()
  `

test "another package may use the stack through what it's handed" {
  call = each(
    "value.Sort(sorter)",
    "value.Sort(boxed)",
    "value.Call(hook)",
    `value.Start(value.Job{On: vm})`,
    `fmt.Errorf("%v", vm)`,
    "vm.inAssembly()",
  )
  expect findings("1 -> 1", "_ = {call}", callbacks)
    == "1: unchecked: `{call}` runs code that may use the stack"
}

test "but not by printing a value, or if the table says that it doesn't" {
  expect findings("1 -> 1", "fmt.Println(sorter, boxed, hook)", callbacks) == "right"
  expect findings("1 -> 1\nassume value.Sort: 0 -> 0", "value.Sort(sorter)", callbacks) == "right"
}

test "renaming a closure to hide a function in the table doesn't change the findings" {
  (line, name) = each(
    ("error call stop", "stop"),
    ("error call panic", "panic"),
    ("assume stop: 1 -> 0", "stop"),
    ("assume hook: 1 -> 0", "hook"),
  )
  declared = `var hook func(*VM); func stop(vm *VM) { hook(vm) }`
  body = `NAME := func(*VM) {}; NAME(vm)`
  expect findings("1 -> 0\n{line}", body.replace("NAME", name), declared)
    == findings("1 -> 0\n{line}", body.replace("NAME", "other"), declared)
}

test "a method that only shares its name doesn't stand in for another package's" {
  declared = `
    var plugin interface{ Call(*VM) }
    type Logger struct{}
    func (Logger) Call(message string) {}
    `
  expect findings("1 -> 1", "plugin.Call(vm)", declared)
    == "1: unchecked: `plugin.Call(vm)` runs code that may use the stack"
}

test "a copy of the machine shares its stack" {
  expect findings("1 -> 1", "vm.dump()", `func (vm VM) dump() { value.Dump(vm) }`)
    == "2: unchecked: `value.Dump(vm)` runs code that may use the stack"
}

test "the machine is noticed in an argument, whether it's a pointer or a copy" {
  held = each("*VM", "VM")
  argument = each("{held}", "[]{held}", "[1]{held}", "map[int]{held}", "struct\{ On {held} }")
  expect findings("1 -> 1", "value.Dump(kept)", "var kept {argument}")
    == "1: unchecked: `value.Dump(kept)` runs code that may use the stack"
}
