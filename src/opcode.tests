// Tests the code that looks at the opcode outside of the dispatch switch's own cases.
import ./audits { all_right, small_report }

// `before` starts on line 22.
fn with_loop(before: Str, pop_clause: Str = "vm.pop()", helpers: Str = "") -> Text {
  switch = "switch op \{\ncase OpNop:\ncase OpPop:\n{pop_clause}\ncase OpOne:\nvm.push(1)\n}"
  small_report("for _, op := range vm.code \{\n{before}\n{switch}\n}", helpers)
}

test "an instruction may do its work before the switch" {
  expect with_loop("if op == OpPop \{\nvm.pop()\n}", "") == all_right
}

const declarations = `
  type Op byte
  type Instr struct { Op, Arg byte }
  type Frame struct { code []Instr; pc int; op byte }
  var frame *Frame
  var current byte
  var log []Instr
  func (f *Frame) next() (Instr, bool) {
    if f.pc >= len(f.code) { return Instr{}, false }
    f.pc++
    return f.code[f.pc-1], true
  }
  func is(a, b byte) bool { return a == b }
  func (ins Instr) opcode() byte { return ins.Op }
  func (f *Frame) opcode() byte { return f.op }
  `

// Returns a way to fetch the opcode, how it's written before the switch, and the switch's tag.
fn any_fetch() -> (Str, Str, Str) {
  each(
    ("for _, op := range vm.code \{", "op", "op"),
    ("for i, op := range vm.code \{", "vm.code[i]", "op"),
    ("var op byte; for op = host.Next(); ; op = host.Next() \{", "op", "op"),
    ("for \{ b := vm.code[frame.pc]; op := Op(b)", "b", "op"),
    ("for \{ op := vm.code[frame.pc]; again := op", "again", "int(op)"),
    ("for \{ frame.pc++", "vm.code[frame.pc]", "vm.code[frame.pc+1-1]"),
    ("for _, word := range vm.code \{", "word&7", "word & 7"),
    ("for _, ins := range frame.code \{ log = append(log, ins)", "ins.Op", "ins.Op"),
    ("for _, ins := range frame.code \{ op := ins.Op", "ins.opcode()", "op"),
    ("for \{ ins := &frame.code[frame.pc]; frame.pc++", "ins.Op", "ins.Op"),
    ("for \{ ins, ok := frame.next(); if !ok \{ return }", "ins.Op", "op := ins.Op; op"),
    ("for _, op := range vm.code \{ frame.op = op", "frame.opcode()", "frame.op"),
    ("for _, current = range vm.code \{", "current", "current"),
    ("for \{ var op byte; host.Read(&op)", "op", "op"),
  )
}

// Returns a test of the opcode, and the instructions that it's true for.
fn any_comparison() -> (Str, Str) {
  each(
    ("OP == OpPop", "OpPop"),
    ("OP != OpOne", "OpNop OpPop"),
    ("OpPop <= OP", "OpPop OpOne"),
    ("OP&1 == 1", "OpPop"),
    ("OP > 7", ""),
    ("is(byte(OP), OpOne)", "OpOne"),
  )
}

fn any_engine(fetch: (Str, Str, Str), before: Str, after: Str = "", pops: Bool = true) -> Text {
  (start, opcode, tag) = fetch
  clauses = "case OpNop: ; case OpPop: {if pops { "vm.pop()" } else { "" }}; case OpOne: vm.push(1)"
  round = "{before}\nswitch {tag} \{ {clauses} }\n{after}".replace("OP", "({opcode})")
  small_report("{start}\n{round}\n}", declarations)
}

// Lists the instructions that have a finding of this kind.
fn named(report: Str, kind: Str) -> Text {
  ["OpNop", "OpPop", "OpOne"].filter(name => report.contains(": {name}: {kind}")).join(" ")
}

test "a stray push under a test of the opcode is blamed on just the instructions that pass it" {
  (fetch, (condition, passing)) = (any_fetch(), any_comparison())
  stray = "if {condition} \{ vm.push(0) }"
  (before, after) = each((stray, ""), ("", stray))
  report = any_engine(fetch, before, after)
  expect named(report, "wrong") == passing and named(report, "unchecked") == ""
}

test "a test that's made before the opcode is fetched or changed says nothing of it" {
  (start, opcode, change) = each(
    ("for _, op := range vm.code \{", "op", each("op = vm.code[0]", "op ^= 1", "op++")),
    ("for _, op := range vm.code \{", "op", `if vm.debug { op = vm.code[0] }`),
    ("for _, op := range vm.code \{", "op", `for vm.debug { op = vm.code[0] }`),
    ("for _, op := range vm.code \{", "op", each(`func() { op = 1 }()`, "host.Read(&op)")),
    ("for _, op := range vm.code \{ p := &op", "op", "*p = 1"),
    ("for _, op := range vm.code \{ set := func() \{ op = 1 }", "op", "set()"),
    ("for \{", "vm.code[frame.pc]", each("frame.next()", "vm.code[0] = 1", "vm.code = nil")),
    ("for \{", "vm.code[frame.pc]", each("copy(vm.code, `x`)", "host.Fill(vm.code)")),
    ("for \{ same := vm.code", "vm.code[frame.pc]", "same[0] = 1"),
    ("for _, ins := range frame.code \{", "ins.Op", each("ins.Op++", "ins, _ = frame.next()")),
    ("for \{ ins := &log[0]", "ins.Op", each("log[0].Op++", "log[0] = log[1]", `*ins = Instr{}`)),
    ("for \{", "frame.op", each("frame = nil", `*frame = Frame{}`, "p := &frame.op; *p = 1")),
    ("for \{", "host.Byte()", ""),
  )
  report =
    any_engine((start, opcode, opcode), "if OP == OpPop \{ vm.pop() }; {change}", pops: false)
  expect named(report, "wrong") == "OpNop OpPop OpOne"
}

test "an opcode that's read in a loop of its own may be another in the earlier rounds" {
  fetch = `var op byte; for { op = host.Byte(); if op < 9 { break }; vm.peek() }`
  run = "for \{ {fetch}; switch op \{ case OpNop, OpPop, OpOne: } }"
  expect small_report(run, `func (vm *VM) peek() { _ = vm.stack[len(vm.stack)-1] }`)
    .contains("OpNop: too deep")
}

test "imported opcodes are told apart by their names, but their order isn't known" {
  (condition, wrong, unchecked) = each(
    ("op == code.OpPop", "OpPop", ""),
    ("op != code.OpPop", "OpNop OpOne", ""),
    ("op == code.OpOther", "", ""),
    ("op <= code.OpPop", "OpPop", "OpNop OpOne"),
  )
  clauses = "case code.OpNop: ; case code.OpPop: vm.pop(); case code.OpOne: vm.push(1)"
  round = "op.String(); if {condition} \{ vm.push(0) }; op.String(); switch op \{ {clauses} }"
  report = small_report("for \{ var op code.Op = host.Next(); {round} }")
  expect (named(report, "wrong"), named(report, "unchecked")) == (wrong, unchecked)
}

test "a shortcut that forgets to pop is wrong" {
  expect with_loop("if op <= OpPop \{\ncontinue\n}") == """
    vm.go:27: OpPop: wrong height: changes it by 0, but `1 -> 0` promises -1
      vm.go:21: `for _, op := range vm.code` is true
      vm.go:22: `op <= OpPop` is true
    3 instructions: 2 right, 1 wrong

    """
}

test "a shortcut that any instruction may take leaves those unchecked that would disagree" {
  expect with_loop("if vm.skip[op] \{\ncontinue\n}") == """
    vm.go:22: OpPop: unchecked: `vm.skip[op]` may let it skip the dispatch switch
    vm.go:22: OpOne: unchecked: `vm.skip[op]` may let it skip the dispatch switch
    3 instructions: 1 right, 2 unchecked

    """
}

test "a shortcut that does its instruction's work is right" {
  expect with_loop("if op == OpPop \{\nvm.pop()\ncontinue\n}", "") == all_right
}

test "an interrupt is nobody's, even after a test of the opcode" {
  tests = `if op < OpPop { continue }; if op == OpPop { println("pop") }`
  expect with_loop("{tests}; if vm.stop \{ return }") == all_right
}

// Returns a way to skip the switch just when the condition `IF` is true.
fn any_shortcut() -> Str {
  each(
    `if IF { continue }`,
    `if !(IF) {} else if vm.debug { return }`,
    `if vm.debug && IF { break }`,
    `if vm.stop || IF { continue }`,
    `switch { case IF: continue; case vm.stop: return }`,
    `skips := IF; if skips { continue }`,
    `skips := true; if !(IF) { skips = false }; if skips { continue }`,
    `vm.debug = IF; if vm.debug { continue }`,
    `if func() bool { if IF { return true }; return false }() { continue }`,
    `func() { if IF { panic("no") } }()`,
  )
}

test "a shortcut is wrong for just the instructions that take it and would have changed the height" {
  (fetch, (condition, passing)) = (any_fetch(), any_comparison())
  report = any_engine(fetch, `if IF { continue }`.replace("IF", condition))
  expect named(report, "wrong") == passing.replace("OpNop", "").trim()
  expect named(report, "unchecked") == ""
}

test "however a shortcut is written, an instruction that takes it isn't passed" {
  (condition, passing) = any_comparison()
  shortcut = any_shortcut().replace("IF", condition)
  report = any_engine(("for _, op := range vm.code \{", "op", "op"), shortcut)
  faulty = passing.replace("OpNop", "").trim()
  if shortcut.starts_with("vm.debug =") {
    // What's in a field isn't followed.
    expect named(report, "wrong") == "" and named(report, "unchecked") == "OpPop OpOne"
  } else {
    expect named(report, "wrong") == faulty and named(report, "unchecked") == ""
  }
}

test "however the opcode is fetched, a shortcut that can't be decided is unchecked and never wrong" {
  condition = each("vm.skip[OP]", "host.IsCheap(OP)", "OP|1 == 1")
  (fetch, shortcut) = each(
    (any_fetch(), `if IF { continue }`),
    (("for _, op := range vm.code \{", "op", "op"), any_shortcut()),
  )
  report = any_engine(fetch, shortcut.replace("IF", condition))
  expect named(report, "wrong") == "" and named(report, "unchecked") == "OpPop OpOne"
}

test "a shortcut under a test of what the opcode comes from isn't passed" {
  (start, condition, tag) = each(
    ("for _, word := range vm.code \{", "word == 1", "word & 7"),
    ("for _, raw := range vm.code \{", "raw == 1", each("vm.code[raw]", "host.Decode(raw)")),
    ("for _, op := range vm.code \{", "op == OpPop", "op = vm.code[0]; op"),
    ("for _, op := range vm.code \{", "vm.code[frame.pc] <= OpPop", "op"),
    ("for _, op := range vm.code \{ f := func() bool \{ return op == 1 }", "f()", "op"),
    ("for _, op := range vm.code \{ _, ok := host.Fast[op]", "ok", "op"),
    ("for _, op := range vm.code \{ host.Classify(op, &vm.debug)", "vm.debug", "op"),
    ("for _, op := range vm.code \{ n := 0; for n < int(op) \{ n++ }", "n == 1", "op"),
    (
      "for _, op := range vm.code \{ n := 0; switch x := any(op).(type) \{ case byte: n = int(x) }",
      "n == 1",
      "op",
    ),
    ("for _, ins := range frame.code \{", each("host.IsCheap(ins)", "ins == log[0]"), "ins.Op"),
    ("for \{", "host.HasPrefix(vm.code[frame.pc:])", "vm.code[frame.pc]"),
    ("for \{", each("host.Peek() == OpPop", "host.Next() < 2"), "host.Next()"),
    ("for \{", "host.Current == 1", "host.Current"),
  )
  report = any_engine((start, "", tag), "if {condition} \{ continue }")
  expect report.contains(": OpPop: ")
}

test "code that goes around the switch, or runs instructions ahead of it, isn't passed" {
  switch = `switch op { case OpNop: ; case OpPop: vm.pop(); case OpOne: vm.push(1) }`
  run = each(
    `for _, op := range vm.code { if op > OpPop { SWITCH } }`,
    `for op := vm.code[0]; op != OpPop; op = vm.code[1] { SWITCH }`,
    `for _, op := range vm.code { if vm.debug { if op == OpOne { vm.push(1) }; continue }; SWITCH }`,
    `for _, op := range vm.code { if vm.debug { switch op { case OpOne: vm.push(1) } } else { SWITCH } }`,
    `for _, op := range vm.code { if vm.debug { vm.fast(op); continue }; SWITCH }`,
  )
  fast = `func (vm *VM) fast(op byte) { if op == OpOne { vm.push(1) } }`
  expect small_report(run.replace("SWITCH", switch), fast).ends_with("2 right, 1 wrong\n")
}

test "an exit that doesn't depend on the opcode is nobody's, whatever is done with that around it" {
  round = each(
    `if OP == OpNop { continue } else if vm.stop { return }`,
    `if OP == OpNop || vm.stop { continue }`,
    `switch { case OP == OpNop: continue; case vm.stop: return }`,
    `switch OP { case OpNop, OpPop, OpOne: default: return }; if vm.stop { return }`,
    `if vm.stop { if OP == OpPop { println(len(vm.stack)) }; return }`,
    `if vm.debug { if OP == OpNop { continue }; if vm.stop { return } }`,
    `if vm.skip[OP] { println() }; if vm.stop { return }`,
    `vm.skip[OP] = true; host.Trace(OP); if vm.stop || host.Done() { return }`,
    `if frame.pc >= len(vm.code) || len(frame.code) == 0 { return }`,
  )
  expect any_engine(any_fetch(), round) == all_right
}

test "nor is one that depends on an operand, another instruction or the end of the code" {
  (start, condition, tag) = each(
    ("for _, ins := range frame.code \{", "ins.Arg == 0", "ins.Op"),
    ("for \{ ins := &frame.code[frame.pc]", "ins == nil", "ins.Op"),
    ("for \{ op := vm.code[frame.pc]; frame.pc++", "vm.code[frame.pc] == OpPop", "op"),
    ("for \{ op := vm.code[0]; vm.code = vm.code[1:]", "len(vm.code) == 0", "op"),
    ("for \{ op, err := host.ReadByte()", "err != nil", "op"),
    ("var op byte; for \{", "op == OpPop", "op = vm.code[0]; op"),
    ("for _, op := range vm.code \{", "current == OpPop", "current = op; op"),
  )
  expect any_engine((start, "", tag), "if {condition} \{ return }") == all_right
}

test "a dig in a shortcut that may not be taken is unchecked, and one that's always made is wrong" {
  report = with_loop(`if vm.skip[op] { vm.pop(); continue }`)
  expect report.ends_with("1 right, 2 unchecked\n") and not report.contains("OpPop")
  expect with_loop(`vm.pop(); vm.push(0); if vm.skip[op] { continue }`).contains("OpOne: too deep")
}

test "a shortcut that can't be decided doesn't hide a later one that can" {
  later = each("op == OpPop", "op&1 == 1")
  report = with_loop("if vm.skip[op] \{ continue }; if {later} \{ continue }")
  expect named(report, "wrong") == "OpPop"
}

test "an exit that's declared an error is excused under any test of the opcode" {
  round = `if vm.skip[op] || op == OpPop { panic("no") }`
  switch = `switch op { case OpNop: ; case OpPop: vm.pop(); case OpOne: vm.push(1) }`
  run = "for _, op := range vm.code \{ {round}; {switch} }"
  expect small_report(run, "", "error call panic") == all_right
}

test "the operand's variable isn't taken for part of the opcode that it's packed with" {
  round = `op, arg := word&7, word>>3; if arg == 0 { return }`
  switch = `switch op { case OpNop: ; case OpPop: vm.pop(); case OpOne: vm.push(1) }`
  run = "for _, word := range vm.code \{ {round}; {switch} }"
  expect small_report(run, "", "operand variable arg 0..31") == all_right
}

test "an interrupt is nobody's, even if it shares a flag with a test of the opcode" {
  expect with_loop("done := op == OpNop || vm.stop\nif done \{\nreturn\n}") == all_right
}

test "a condition that goes through a flag gets the verdicts that it would in the `if`" {
  (test, _) = any_comparison()
  condition = each(
    "{test} || vm.stop",
    "vm.stop || {test}",
    "{test} && vm.debug",
    "!({test} && vm.debug)",
    "vm.debug && ({test} || vm.stop)",
    "vm.skip[op] && vm.debug || {test}",
  )
  flagged = each(
    `done := IF; if done { return }`,
    `more := !(IF); done := !more; if done == true { return }`,
    `done := IF; again := done; if op == OpOne { println() }; if again { return }`,
    `done := false; if IF { done = true }; if done { return }`,
    `done := true; if !(IF) { done = false }; if done { return }`,
    `if func(op byte) bool { return IF }(op) { return }`,
  )
  fetch = ("for _, op := range vm.code \{", "op", "op")
  direct = any_engine(fetch, "if {condition} \{ return }")
  report = any_engine(fetch, flagged.replace("IF", condition))
  expect named(report, "wrong") == named(direct, "wrong")
  expect named(report, "") == named(direct, "")
}

test "a flag that the opcode has left alone depends on it, whatever first set it" {
  start = each("done := true", "done := op == OpNop || vm.stop")
  narrowing = each(
    `if op != OpPop { done = false }`,
    "done = done && op == OpPop",
    `switch op { case OpNop, OpOne: done = false }`,
    `switch { case op != OpPop: done = false; case vm.debug: return }`,
    `switch { default: if op == OpPop { break }; done = false }`,
    `for range 1 { if op == OpPop { continue }; done = false }`,
    `for op != OpPop { done = false; break }`,
    `done = func(op byte, d bool) bool { if op != OpPop { return false }; return d }(op, done)`,
  )
  expect named(with_loop("{start}; {narrowing}; if done \{ continue }"), "wrong") == "OpPop"
}

test "a branch that swaps one opcode for another isn't held against a third" {
  report = with_loop(`if op == OpNop { vm.pop(); op = OpPop }`)
  expect named(report, "wrong") == "OpNop OpPop" and not report.contains("OpOne")
}

test "a swap is held against the instructions that take it, and the one that they become" {
  (start, opcode) = each(
    ("for _, op := range vm.code \{", "op"),
    ("for _, current = range vm.code \{", "current"),
    ("for _, ins := range frame.code \{", "ins.Op"),
    ("for _, op := range vm.code \{ frame.op = op", "frame.op"),
  )
  ((condition, passing), target) = (any_comparison(), each("OpNop", "OpPop", "OpOne", "9"))
  swap = each(
    "if {condition} \{ vm.push(0); OP = {target} }",
    "if {condition} \{ OP = {target}; vm.pop() }",
    "switch \{ case {condition}: vm.pop(); if vm.debug \{ OP = {target} } }",
    "if {condition} \{ vm.pop(); OP = {target} }; if vm.stop \{ OP = 8 }",
  )
  report = any_engine((start, opcode, opcode), swap)
  blamed = ["OpNop", "OpPop", "OpOne"].filter(name => passing.contains(name) or name == target)
  expect named(report, "wrong") == blamed.join(" ") and named(report, "") == blamed.join(" ")
}

test "so is a swap of imported opcodes" {
  swap = `if op == code.OpNop { vm.pop(); op = code.OpPop }`
  clauses = "case code.OpNop: ; case code.OpPop: vm.pop(); case code.OpOne: vm.push(1)"
  report = small_report("for \{ op := host.Next(); {swap}; switch op \{ {clauses} } }")
  expect named(report, "") == "OpNop OpPop"
}

test "an instruction that may be swapped in can't count on an earlier test of the opcode" {
  report = with_loop(`if op == OpPop { vm.pop() }; if vm.debug { op = OpPop }`, "")
  expect named(report, "wrong") == "OpPop" and named(report, "") == "OpPop"
}
