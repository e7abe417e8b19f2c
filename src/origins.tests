import ./audits { all_right, report_on, small_machine, small_report }

const frames = `
  type Frame struct{ base, mark int }
  var frame *Frame
  func current() int { return frame.base }
  func load() (int, int) { return frame.mark, frame.base }
  func either(vm *VM) int { if vm.debug { return 0 }; return frame.base }
  `

const cases = `case OpPop: vm.pop(); case OpOne: vm.push(vm.stack[base+slot])`

// `before` declares `base`, and `nop` is another instruction's handler.
fn with_cached(before: Str, nop: Str) -> Text {
  run = "{before}; for \{ slot := 1; switch vm.code[0] \{ case OpNop: {nop}; {cases} } }"
  small_report(run, frames, "locals Frame.base")
}

fn is_unchecked(report: Str) -> Bool {
  report.ends_with(
    "OpOne: unchecked: `vm.stack[base+slot]` goes to a depth that has no formula\n"
      + "3 instructions: 2 right, 1 unchecked\n"
  )
}

test "a variable from before the loop is the base if that's all it's ever set to" {
  before = each(
    `base := frame.base`,
    `var base int; base = current()`,
    `first := int64(frame.base); base := int(first)`,
    `_, base := load()`,
  )
  expect with_cached(before, each("", `frame = &Frame{}; base = frame.base`)) == all_right
}

test "a variable that may be set to anything else isn't the base" {
  (before, nop) = each(
    (`base := 0`, ""),
    (`base := frame.mark`, `base = frame.base`),
    (`base, _ := load()`, ""),
    (`base := either(vm)`, ""),
    (`base := int(int8(frame.base))`, ""),
    (`base := frame.base`, `base--`),
    (`base := frame.base`, `base = 0`),
    (`base := frame.base`, `base = len(vm.stack)`),
    (`base := frame.base`, `for base = range 2 {}`),
    (`base := frame.base; lower := func() { base-- }`, `lower()`),
    (`base := frame.base; p := &base`, `*p = -1`),
  )
  expect is_unchecked(with_cached(before, nop))
}

fn with_step(caller: Str) -> Text {
  step = "func (vm *VM) step(op byte, base, slot int) \{ switch op \{ case OpNop: ; {cases} } }"
  rows = "stack VM.stack\ndispatch VM.step\nlocals Frame.base\nOpNop: 0 -> 0\nOpPop: 1 -> 0\nOpOne: 0 -> 1"
  report_on(rows, "{small_machine}\n{frames}\n{step}\nfunc (vm *VM) Run() \{ {caller} }")
}

test "a parameter is a base or a slot if every call gives it one" {
  call = `vm.step(vm.code[0], frame.base, int(vm.code[1]))`
  expect with_step(call) == all_right
  expect is_unchecked(with_step(""))

  other = each(
    `vm.step(0, 0, int(vm.code[1]))`,
    `vm.step(0, frame.base, -1)`,
    `step := vm.step; step(0, -1, -1)`,
    `var any interface{ step(byte, int, int) } = vm; any.step(0, -1, -1)`,
  )
  expect is_unchecked(with_step("{other}; {call}"))
}
