// Tests the code that looks at the opcode outside of the dispatch switch's own cases.
import ./audits { all_right, small_report }

// `before` starts on line 22.
fn with_loop(before: Str, pop_clause: Str = "vm.pop()", helpers: Str = "") -> Text {
  switch = "switch op \{\ncase OpNop:\ncase OpPop:\n{pop_clause}\ncase OpOne:\nvm.push(1)\n}"
  small_report("for _, op := range vm.code \{\n{before}\n{switch}\n}", helpers)
}

test "an instruction may do its work before the switch" {
  expect with_loop("if op == OpPop \{\nvm.pop()\n}", "") == all_right
}

const declarations = `
  type Op byte
  type Instr struct { Op, Arg byte }
  type Frame struct { code []Instr; pc int; op byte }
  var frame *Frame
  var current byte
  var log []Instr
  func (f *Frame) next() (Instr, bool) {
    if f.pc >= len(f.code) { return Instr{}, false }
    f.pc++
    return f.code[f.pc-1], true
  }
  func is(a, b byte) bool { return a == b }
  func (ins Instr) opcode() byte { return ins.Op }
  func (f *Frame) opcode() byte { return f.op }
  `

// Returns a way to fetch the opcode, how it's written before the switch, and the switch's tag.
fn any_fetch() -> (Str, Str, Str) {
  each(
    ("for _, op := range vm.code \{", "op", "op"),
    ("for i, op := range vm.code \{", "vm.code[i]", "op"),
    ("var op byte; for op = host.Next(); ; op = host.Next() \{", "op", "op"),
    ("for \{ b := vm.code[frame.pc]; op := Op(b)", "b", "op"),
    ("for \{ op := vm.code[frame.pc]; again := op", "again", "int(op)"),
    ("for \{ frame.pc++", "vm.code[frame.pc]", "vm.code[frame.pc+1-1]"),
    ("for _, word := range vm.code \{", "word&7", "word & 7"),
    ("for _, ins := range frame.code \{ log = append(log, ins)", "ins.Op", "ins.Op"),
    ("for _, ins := range frame.code \{ op := ins.Op", "ins.opcode()", "op"),
    ("for \{ ins := &frame.code[frame.pc]; frame.pc++", "ins.Op", "ins.Op"),
    ("for \{ ins, ok := frame.next(); if !ok \{ return }", "ins.Op", "op := ins.Op; op"),
    ("for _, op := range vm.code \{ frame.op = op", "frame.opcode()", "frame.op"),
    ("for _, current = range vm.code \{", "current", "current"),
    ("for \{ var op byte; host.Read(&op)", "op", "op"),
  )
}

// Returns a test of the opcode, and the instructions that it's true for.
fn any_comparison() -> (Str, Str) {
  each(
    ("OP == OpPop", "OpPop"),
    ("OP != OpOne", "OpNop OpPop"),
    ("OpPop <= OP", "OpPop OpOne"),
    ("OP&1 == 1", "OpPop"),
    ("OP > 7", ""),
    ("is(byte(OP), OpOne)", "OpOne"),
  )
}

fn any_engine(fetch: (Str, Str, Str), before: Str, after: Str = "", pops: Bool = true) -> Text {
  (start, opcode, tag) = fetch
  clauses = "case OpNop: ; case OpPop: {if pops { "vm.pop()" } else { "" }}; case OpOne: vm.push(1)"
  round = "{before}\nswitch {tag} \{ {clauses} }\n{after}".replace("OP", "({opcode})")
  small_report("{start}\n{round}\n}", declarations)
}

// Lists the instructions that have a finding of this kind.
fn named(report: Str, kind: Str) -> Text {
  ["OpNop", "OpPop", "OpOne"].filter(name => report.contains(": {name}: {kind}")).join(" ")
}

test "a stray push under a test of the opcode is blamed on just the instructions that pass it" {
  (fetch, (condition, passing)) = (any_fetch(), any_comparison())
  stray = "if {condition} \{ vm.push(0) }"
  (before, after) = each((stray, ""), ("", stray))
  report = any_engine(fetch, before, after)
  expect named(report, "wrong") == passing and named(report, "unchecked") == ""
}

test "a test that's made before the opcode is fetched or changed says nothing of it" {
  (start, opcode, change) = each(
    ("for _, op := range vm.code \{", "op", each("op = vm.code[0]", "op ^= 1", "op++")),
    ("for _, op := range vm.code \{", "op", `if vm.debug { op = OpPop }`),
    ("for _, op := range vm.code \{", "op", `for vm.debug { op = vm.code[0] }`),
    ("for _, op := range vm.code \{", "op", each(`func() { op = 1 }()`, "host.Read(&op)")),
    ("for _, op := range vm.code \{ p := &op", "op", "*p = 1"),
    ("for _, op := range vm.code \{ set := func() \{ op = 1 }", "op", "set()"),
    ("for \{", "vm.code[frame.pc]", each("frame.next()", "vm.code[0] = 1", "vm.code = nil")),
    ("for \{", "vm.code[frame.pc]", each("copy(vm.code, `x`)", "host.Fill(vm.code)")),
    ("for \{ same := vm.code", "vm.code[frame.pc]", "same[0] = 1"),
    ("for _, ins := range frame.code \{", "ins.Op", each("ins.Op++", "ins, _ = frame.next()")),
    ("for \{ ins := &log[0]", "ins.Op", each("log[0].Op++", "log[0] = log[1]", `*ins = Instr{}`)),
    ("for \{", "frame.op", each("frame = nil", `*frame = Frame{}`, "p := &frame.op; *p = 1")),
    ("for \{", "host.Byte()", ""),
  )
  report =
    any_engine((start, opcode, opcode), "if OP == OpPop \{ vm.pop() }; {change}", pops: false)
  expect named(report, "wrong") == "OpNop OpPop OpOne"
}

test "an opcode that's read in a loop of its own may be another in the earlier rounds" {
  fetch = `var op byte; for { op = host.Byte(); if op < 9 { break }; vm.peek() }`
  run = "for \{ {fetch}; switch op \{ case OpNop, OpPop, OpOne: } }"
  expect small_report(run, `func (vm *VM) peek() { _ = vm.stack[len(vm.stack)-1] }`)
    .contains("OpNop: too deep")
}

test "imported opcodes are told apart by their names, but their order isn't known" {
  (condition, wrong, unchecked) = each(
    ("op == code.OpPop", "OpPop", ""),
    ("op != code.OpPop", "OpNop OpOne", ""),
    ("op == code.OpOther", "", ""),
    ("op <= code.OpPop", "OpPop", "OpNop OpOne"),
  )
  clauses = "case code.OpNop: ; case code.OpPop: vm.pop(); case code.OpOne: vm.push(1)"
  round = "op.String(); if {condition} \{ vm.push(0) }; op.String(); switch op \{ {clauses} }"
  report = small_report("for \{ var op code.Op = host.Next(); {round} }")
  expect (named(report, "wrong"), named(report, "unchecked")) == (wrong, unchecked)
}

test "a shortcut that forgets to pop is wrong" {
  expect with_loop("if op <= OpPop \{\ncontinue\n}") == """
    vm.go:27: OpPop: wrong height: changes it by 0, but `1 -> 0` promises -1
      vm.go:21: `for _, op := range vm.code` is true
      vm.go:22: `op <= OpPop` is true
    3 instructions: 2 right, 1 wrong

    """
}

test "a shortcut that any instruction may take leaves those unchecked that would disagree" {
  expect with_loop("if vm.skip[op] \{\ncontinue\n}") == """
    vm.go:22: OpPop: unchecked: `vm.skip[op]` may let it skip the dispatch switch
    vm.go:22: OpOne: unchecked: `vm.skip[op]` may let it skip the dispatch switch
    3 instructions: 1 right, 2 unchecked

    """
}

test "a shortcut that does its instruction's work is right" {
  expect with_loop("if op == OpPop \{\nvm.pop()\ncontinue\n}", "") == all_right
}

test "an interrupt is nobody's, even after a test of the opcode" {
  tests = `if op < OpPop { continue }; if op == OpPop { println("pop") }`
  expect with_loop("{tests}; if vm.stop \{ return }") == all_right
}
