import ./audits { report_on }
import ./promises { TableError }

const machine = `
  type Frame struct{ ip, base int }
  type Loop struct{ ip int }
  type VM struct {
  	stack  []int
  	code   []byte
  	ip, fp int
  	frame  *Frame
  	frames []Frame
  	loop   Loop
  	other  *VM
  	text   string
  }
  const Op, two = 0, 2
  func (vm *VM) push()           { vm.stack = append(vm.stack, 0) }
  func (vm *VM) next() int       { vm.ip++; return int(vm.code[vm.ip-1]) }
  func (vm *VM) move(by int)     { vm.ip += by }
  func (vm *VM) skip(words int)  { vm.move(2 * words) }
  func (vm *VM) set(to int)      { vm.ip = to }
  func (vm *VM) here() int       { return vm.ip }
  func (vm *VM) top() *Frame     { return &vm.frames[vm.fp] }
  func (f *Frame) move(by int)   { f.ip += by }
  func (f *Frame) set(to int)    { f.ip = to }
  func after(pc, by int) int     { return pc + by }
  `

const settings = "stack VM.stack\ndispatch VM.Run\noperand parameter 0..255\n"
const all_signs = "jump field VM.ip\njump field Frame.ip\njump variable pc"

// Says whether the code in a case "stays" or "jumps", or else what's reported. It's on line 2.
fn course(code: Str, helpers: Str = "", before: Str = "", signs: Str = all_signs) -> Text {
  source = """
    package vm; import ("fmt"; "example.com/isa"); func (vm *VM) Run(n int) \{ pc := 0; {before}
    for \{ switch vm.next() \{ case Op: {code}; vm.push() } } }
    {helpers}
    {machine}
    """
  report = report_on("{settings}{signs}\nOp(n): 0 -> 0, 1 on jump", source)
  if report == "1 instruction: 1 right\n" { return "jumps" }
  if report.contains("never jumps") { return "stays" }
  report.lines()[0].trim_prefix("vm.go:2: Op: unchecked: ")
}

fn unsure(code: Str) -> Text { "`{code}` may or may not jump" }

test "a store that adds a constant of zero or more is a step, and any other is a jump" {
  counter =
    each("vm.ip", "pc", "vm.frame.ip", "vm.frames[vm.fp-1].ip", "(*vm.frame).ip", "vm.other.ip")
  (code, expected) = each(
    ("X++", "stays"),
    ("X += two", "stays"),
    ("X += 0", "stays"),
    ("X -= -1", "stays"),
    ("X = X + 1", "stays"),
    ("X = 3 + X - 1", "stays"),
    ("X = int(uint32(X) + 1)", "stays"),
    ("X, n = X+1, 0", "stays"),
    ("to := X + 2; vm.text = \"\"; X = to", "stays"),
    ("X = after(X, 2)", "stays"),
    ("by := 1; if vm.fp > 0 \{ by = 2 }; X += by", "stays"),
    ("for range n \{ X++ }", "stays"),
    ("_ = X + n", "stays"),
    ("X--", "jumps"),
    ("X += -1", "jumps"),
    ("X = X + 1 - 2", "jumps"),
    ("X = 1 - X", "jumps"),
    ("X += n", "jumps"),
    ("X += n + 1", "jumps"),
    ("X += int(vm.code[0])", "jumps"),
    ("X = 4", "jumps"),
    ("X *= 2", "jumps"),
    ("X = after(X, n)", "jumps"),
    ("X = n; X++", "jumps"),
    ("start := X; X += 2; X = start", "jumps"),
    ("to := X; for vm.code[to] > 0 \{ to++ }; X = to + n", "jumps"),
  )
  expect course(code.replace("X", counter)) == expected
}

test "a helper steps if it's given a constant" {
  (code, expected) = each(
    (`vm.next()`, "stays"),
    (`vm.move(2); vm.skip(1); vm.frame.move(0)`, "stays"),
    (`vm.set(vm.ip + 2)`, "stays"),
    (`vm.set(vm.here() + 2)`, "stays"),
    (`func() { pc++ }()`, "stays"),
    (`vm.top().ip = vm.top().ip + 2`, "stays"),
    (`vm.move(1); vm.move(n)`, "jumps"),
    (`vm.skip(-1)`, "jumps"),
    (`vm.move(vm.next())`, "jumps"),
    (`vm.frame.set(2)`, "jumps"),
    (`func() { pc = n }()`, "jumps"),
  )
  expect course(code) == expected
}

test "the operand is no constant, even where it can only have one value" {
  expect course(`if n == 2 { vm.ip += n } else { vm.ip = 0 }`) == "jumps"
}

test "a copy is only the counter while neither it nor its owner may have changed" {
  (before, store) = each(
    (`at := vm.ip; vm.next()`, `vm.ip = at + 2`),
    (`at := pc; pc += 3`, `pc = at + 2`),
    (`at := pc; for vm.fp > 0 { pc++ }`, `pc = at + 2`),
    (`at := vm.frame.ip; vm.frame = vm.top()`, `vm.frame.ip = at + 2`),
    (`at := vm.top().ip; vm.fp--`, `vm.top().ip = at + 2`),
    (`f := vm.frame; at := f.ip; f = vm.top()`, `f.ip = at + 2`),
    (`f := vm.frame`, `f.ip = vm.frame.ip + 2`),
  )
  expect course("{before}; {store}") == unsure(store)
}

test "a store of another counter is a jump" {
  code = each(
    `vm.frame.ip = vm.frames[0].ip + 1`,
    `vm.ip = vm.other.ip + 1`,
    `pc = vm.ip`,
    `vm.frame.set(pc)`,
  )
  expect course(code) == "jumps"
}

test "nothing else of the counter's name is the counter" {
  expect course(each(`vm.loop.ip = n`, `pc := 0; pc = n`, `ip := n; ip = 0`, `pc = after(pc, 0)`))
    == "stays"
  expect course(`pc = n; vm.frame.ip = n`, signs: "jump field VM.ip") == "stays"
}

test "a struct with the same fields as a frame may be one" {
  twin = `type Mark struct{ ip, base int }; var mark *Mark`
  expect course(`vm.frame.ip = n`, twin) == "jumps"
  expect course(`mark.ip++`, twin) == "stays"
  expect course(`mark.ip = n`, twin) == unsure(`mark.ip = n`)
}

test "so may a value whose type is imported" {
  expect course(`isa.Current.ip = 4`) == unsure(`isa.Current.ip = 4`)
  expect course(`isa.Current.ip++`) == "stays"
}

test "a variable is the one that has the name at the switch" {
  expect course(`at = n`, `var at int`, signs: "jump variable at") == "jumps"
  expect course(`leap(n)`, `var at int; func leap(to int) { at = to }`, signs: "jump variable at")
    == "jumps"
  expect course(`leap(n)`, `var pc int; func leap(to int) { pc = to }`) == "stays"
}

fn in_registry(signs: Str, handler: Str) -> Text {
  report_on(
    "stack VM.stack\ndispatch handlers\n{signs}\nOp: 0 -> 0, 1 on jump",
    "package vm; var handlers = []any\{Op: {handler}}\n{machine}",
  )
}

test "a variable may be a handler's parameter" {
  handler = `func(vm *VM, pc int) int { to := vm.next(); if to > 0 { vm.push(); pc = to }; pc++; return pc }`
  expect in_registry("jump variable pc", handler) == "1 instruction: 1 right\n"
  expect in_registry("jump variable to", handler) fails TableError { line: 3, .. }
}

test "a jump line that names what the source doesn't have is refused" {
  sign = each(
    "field VM.pc",
    "field Stack.ip",
    "variable ip",
    "variable by",
    "variable inner",
    "call move",
  )
  expect course(`inner := 0; _ = inner`, signs: "jump {sign}") fails TableError { line: 4, .. }
}

test "a counter whose owner is a call's result is stepped too" {
  expect course(each(`vm.top().ip++`, `vm.top().ip += two`, `vm.top().move(1)`)) == "stays"
  expect course(each(`vm.top().ip--`, `vm.top().ip += n`, `vm.top().ip *= 2`, `vm.top().ip |= 1`))
    == "jumps"
}

test "an imported constant may be a step" {
  (before, store) = each(
    ("", `vm.ip += isa.Width`),
    ("", `pc = pc + 2*int(isa.Width) - 1`),
    ("const width = isa.Width", `pc += width`),
    ("by := isa.Width", `vm.top().ip += by`),
  )
  expect course("{before}; {store}") == unsure(store)
  expect course(`vm.move(isa.Width)`).ends_with(unsure(`vm.ip += by`))
  expect course(each(`pc = isa.Start`, `pc += isa.Offset(vm.code)`, `pc += n * isa.Width`))
    == "jumps"
}

test "a counter may have an imported or an unsigned type" {
  signs = "jump variable at"
  skip = `var at isa.Address; func skip(by isa.Address) { at += by }`
  expect course(each(`at++`, `at += 2`, `at = at + 1`, `to := at + 1; at = to`), skip, signs: signs)
    == "stays"
  expect course(each(`at--`, `at = 4`, `at += isa.Address(n)`), skip, signs: signs) == "jumps"
  expect course(each(`skip(2)`, `at += isa.Address(2)`), skip, signs: signs)
    .ends_with("may or may not jump")
  expect course(`by := -2; at += uint32(by)`, `var at uint32`, signs: signs)
    == unsure(`at += uint32(by)`)
}

test "a step that's forgotten among too many paths isn't taken for a jump" {
  names = List.filled_by(9, at => "by{at}")
  choices = names.map(name => "{name} := 1; if vm.fp > 0 \{ {name} = 2 }").join("; ")
  store = "pc += {names.join(" + ")}"
  expect course("{choices}; {store}") == unsure(store)
}

test "paths that differ only in their steps are one path" {
  expect course(`if vm.fp > 0 { pc += 2 } else { pc++ }; `.repeat(20) + "pc = vm.fp") == "jumps"
}

test "code that isn't followed may jump if it may do more than step" {
  (before, call) = each(
    (`leap := func() { pc = 0 }`, `leap()`),
    (`leap := func(by int) { pc += by }`, `leap(2)`),
    (`var f interface{ set(int) } = vm.frame`, `f.set(n)`),
    (`var f interface{ set(int) } = vm.frame`, `defer f.set(n)`),
    ("", `vm.wait(nil)`),
    ("", `vm.reset()`),
    ("", `isa.Resume(vm.frame)`),
    ("", `isa.Sort(vm.frames)`),
  )
  helpers = `func (vm *VM) wait(c chan int) { select { case vm.ip = <-c: } }; func (vm *VM) reset() { goto l; l: *vm.frame = Frame{} }`
  expect course(call, helpers, before) == unsure(call)
}

test "code that isn't followed doesn't jump if it only steps" {
  (before, call) = each(
    (`read := func() byte { pc++; return vm.code[pc-1] }`, `read()`),
    (`var in interface{ next() int } = vm`, `in.next()`),
    ("", `vm.words(n)`),
    ("", `fmt.Println(vm.ip, pc, vm.frame.ip)`),
  )
  words = `func (vm *VM) words(n int) { if n > 0 { vm.top().ip += 2; vm.ip = 1 + vm.ip; vm.words(n - 1) } }`
  expect course(call, words, before) == "stays"
}

test "a function that's assumed, or fetches the operand, jumps only if it's named" {
  (line, function, call) = each(
    ("assume VM.set: 0 -> 0", "VM.set", `vm.set(n)`),
    ("assume isa.Resume: 0 -> 0", "isa.Resume", `isa.Resume(vm.frame)`),
  )
  expect course(call, signs: "{all_signs}\n{line}") == "stays"
  expect course(call, signs: "{all_signs}\n{line}\njump call {function}") == "jumps"

  rows = "operand call VM.wide 0..9\nOp: 0 -> 0, 0 on jump\njump field VM.ip"
  handler = `func(vm *VM) { vm.wide() }}; func (vm *VM) wide() int { vm.ip += vm.fp; return 0`
  source = "package vm; var handlers = []any\{Op: {handler}}\n{machine}"
  expect report_on("stack VM.stack\ndispatch handlers\n{rows}", source).contains("never jumps")
  expect report_on("stack VM.stack\ndispatch handlers\n{rows}\njump call VM.wide", source)
    == "1 instruction: 1 right\n"
}

test "making a new frame isn't a store" {
  code = each(
    `vm.frame = &Frame{ip: n}`,
    `vm.frames = append(vm.frames, Frame{ip: n})`,
    `vm.fp++; vm.frames[vm.fp] = Frame{ip: n}`,
    `vm.frames[vm.fp] = start(n)`,
    `vm.frames = vm.frames[:vm.fp]; vm.frame = vm.top()`,
    `saved := *vm.frame; _ = saved`,
  )
  expect course(code, `func start(at int) Frame { return Frame{ip: at} }`) == "stays"
}

test "a store of a whole frame may be a jump" {
  code = each(
    `*vm.frame = vm.frames[0]`,
    `*vm.frame = Frame{ip: n}`,
    `vm.frames[1] = vm.frames[0]`,
    `current = vm.frames[0]`,
    `copy(vm.frames, vm.frames[1:])`,
  )
  expect course(code, before: `var current Frame`) == unsure(code)
}

const by_pointer =
  `func bump(at *int, by int) { if at != nil { *at += by } }; var kept *int; var box any`

test "a pointer to the counter is followed through variables and helpers" {
  counter = each("vm.ip", "pc", "vm.top().ip")
  (code, expected) = each(
    ("p := &X; *p++", "stays"),
    ("bump(&X, 2)", "stays"),
    ("p := &X; q := p; *q = *q + 1", "stays"),
    ("p := &X; *p = 2", "jumps"),
    ("bump(&X, n)", "jumps"),
    ("bump(&X, 1); read := func() \{ X++ }; read()", "stays"),
    ("cell := new(int); *cell = n; bump(&X, 1)", "stays"),
  )
  expect course(code.replace("X", counter), by_pointer) == expected
}

test "a pointer to the counter that isn't followed may be used to jump" {
  counter = each("vm.ip", "pc", "vm.frame.ip")
  (before, setup, code) = each(
    ("", "", "fmt.Sscan(vm.text, &X)"),
    ("", "p := &X; ", "fmt.Sscan(vm.text, p)"),
    ("", "var p any = &X; ", "fmt.Sscan(vm.text, p)"),
    ("", "_ = ", "[]any\{&X}"),
    ("", "", "box = &X"),
    ("", "", "defer bump(&X, 1)"),
    ("", "p := &X; ", "*p = X + 1"),
    ("p := &X", "", "*p = n"),
    ("kept = &X", "", "*kept = n"),
    ("kept = &X", "", "fmt.Sscan(vm.text, kept)"),
    ("kept = &X; leap := func() \{ *kept = 0 }", "", "leap()"),
    ("leap := func() \{ fmt.Sscan(vm.text, &X) }", "", "leap()"),
  )
  expect course("{setup}{code}".replace("X", counter), by_pointer, before.replace("X", counter))
    == unsure(code.replace("X", counter))
}

test "a handler's parameter may point to the counter" {
  handler = `func(vm *VM, pc *uint64) { if vm.fp > 0 { vm.push(); *pc = 9 } else { *pc += 2 } }`
  expect in_registry("jump variable pc", handler) == "1 instruction: 1 right\n"
}
