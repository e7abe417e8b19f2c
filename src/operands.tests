import server/scenarios { CommandResult }
import ./audits { report_on }
import ./main { run_engine }

const declarations = `
  type Instr struct { Op byte; Arg uint16 }
  type VM struct { stack []int; code []Instr; bytes []byte; pc int }
  const (OpDrop = iota; OpDropTwice)
  func (vm *VM) drop(count int) { vm.stack = vm.stack[:len(vm.stack)-count] }
  func (vm *VM) read() byte { vm.pc++; return vm.bytes[vm.pc-1] }
  func (ins *Instr) count() int { if ins.Op == OpDropTwice { return 2 * int(ins.Arg) }; return int(ins.Arg) }
  `

// Audits an interpreter whose loop has this body.
fn audit(source: Str, round: Str, rows: Str = "OpDrop(n): n -> 0") -> Text {
  report_on(
    "stack VM.stack\ndispatch VM.run\noperand {source} 0..255\n{rows}",
    "package vm; func (vm *VM) run() \{ for \{ {round} } }\n{declarations}",
  )
}

test "the operand may be a field, a variable or the result of a call" {
  (source, round) = each(
    (
      "field Instr.Arg",
      `ins := vm.code[vm.pc]; switch ins.Op { case OpDrop: vm.drop(int(ins.Arg)) }`,
    ),
    (
      "field Instr.Arg",
      `p := &vm.code[vm.pc]; op, n := p.Op, p.Arg; switch op { case OpDrop: vm.drop(int(n)) }`,
    ),
    (
      "variable arg",
      `op, arg := vm.pc&7, vm.pc>>3; n := arg; switch op { case OpDrop: vm.drop(n) }`,
    ),
    ("call VM.read", `switch vm.read() { case OpDrop: for range vm.read() { vm.drop(1) } }`),
  )
  expect audit(source, round) == "1 instruction: 1 right\n"
}

test "a helper that's given the instruction knows its opcode" {
  round = `ins := vm.code[vm.pc]; switch ins.Op { case OpDrop, OpDropTwice: vm.drop(ins.count()) }`
  expect audit("field Instr.Arg", round, "OpDrop(n): n -> 0\nOpDropTwice(n): 2*n -> 0")
    == "2 instructions: 2 right\n"
}

test "nothing else is taken for the operand" {
  (source, round) = each(
    (
      "field Instr.Arg",
      `ins := vm.code[0]; switch ins.Op { case OpDrop: vm.drop(int(vm.code[1].Arg)) }`,
    ),
    (
      "field Instr.Arg",
      `ins := vm.code[0]; switch ins.Op { case OpDrop: ins = vm.code[1]; vm.drop(int(ins.Arg)) }`,
    ),
    (
      "field Instr.Arg",
      `last, ins := vm.code[0], vm.code[1]; switch ins.Op { case OpDrop: vm.drop(int(last.Arg)) }`,
    ),
    (
      "field Instr.Arg",
      `ins := vm.code[0]; switch ins.Op { case OpDrop: ins.Arg++; vm.drop(int(ins.Arg)) }`,
    ),
    ("variable arg", `arg := vm.pc; switch vm.bytes[0] { case OpDrop: arg = vm.pc; vm.drop(arg) }`),
    ("call VM.read", `switch vm.read() { case OpDrop: vm.read(); vm.drop(int(vm.read())) }`),
    (
      "call VM.read",
      `switch vm.read() { case OpDrop: for vm.pc > 0 { vm.read() }; vm.drop(int(vm.read())) }`,
    ),
  )
  expect audit(source, round).ends_with("1 instruction: 1 unchecked\n")
}

test "a registry's handlers may be given the whole instruction" {
  rows = "stack VM.stack\ndispatch ops\noperand field Instr.Arg 0..9\nOpDrop(n): n -> 0"
  source = `package vm; var ops = []func(*VM, Instr){OpDrop: func(vm *VM, i Instr) { vm.drop(int(i.Arg)) }}`
  expect report_on(rows, "{source}\n{declarations}") == "1 instruction: 1 right\n"
}

test "what the operand's variable held before it was last set isn't the operand" {
  wide = `arg := vm.pc; low := arg; if vm.pc > 0 { arg = arg<<8 | vm.pc }`
  expect audit("variable arg", "{wide}; switch vm.bytes[0] \{ case OpDrop: vm.drop(low) }")
    .ends_with("1 instruction: 1 unchecked\n")

  biased = `arg := vm.pc; if arg == 0 { continue }; arg--`
  handler = `switch vm.bytes[0] { case OpDrop: if arg > 0 { vm.drop(1) } }`
  expect audit("variable arg", "{biased}; {handler}", "OpDrop: 1 -> 0")
    .contains("wrong height: changes it by 0, but `1 -> 0` promises -1\n  when operand is 0\n")
}

type Step = set | maybe_set | save | repeat_save_and_set

test "a copy is taken for the operand just when nothing can have changed that since" (
  steps: List<Step>,
) {
  (source, type_name, fresh, tag, field) = each(
    ("variable v", "int", "vm.pc", "vm.bytes[0]", ""),
    ("field Instr.Arg", "Instr", "vm.code[vm.pc]", "v.Op", ".Arg"),
  )
  var round = "", is_current = false
  for step in steps.first_items(6) {
    round.add(match step {
      :set => "v = {fresh}; "
      :maybe_set => "if vm.pc > 0 \{ v = {fresh} }; "
      :save => "saved = v; "
      :repeat_save_and_set => "for vm.pc > 0 \{ saved = v; v = {fresh} }; "
    })

    is_current = step is :save
  }

  for (name, is_operand) in [("v", true), ("saved", is_current)] {
    switch = "switch {tag} \{ case OpDrop: vm.drop(int({name}{field})) }"
    run = "func (vm *VM) run(v, saved {type_name}) \{ for \{ {round}{switch} } }"
    rows = "stack VM.stack\ndispatch VM.run\noperand {source} 0..255\nOpDrop(n): n -> 0"
    verdict = if is_operand { "1 right\n" } else { "1 unchecked\n" }
    expect report_on(rows, "package vm; {run}\n{declarations}").ends_with(verdict)
  }
}

test "a handler that rewrites its instruction doesn't read the old one afterward" {
  fetch = "ins := &vm.code[vm.pc]"
  quicken = `ins.Op = OpDropTwice; vm.drop(ins.count())`
  expect audit("field Instr.Arg", "{fetch}; switch ins.Op \{ case OpDrop: {quicken} }")
    .contains("too deep: reaches down 2*n")

  cache = `vm.code[vm.pc] = Instr{OpDrop, 7}; vm.drop(int(ins.Arg))`
  expect audit("field Instr.Arg", "{fetch}; switch ins.Op \{ case OpDrop: {cache} }")
    .ends_with("1 instruction: 1 unchecked\n")
}

test "a field of the instruction is known until a store may have reached it, and no longer" {
  // Each store lists the fields that it may change behind a pointer, and then in a plain copy.
  (store, behind_pointer, in_copy) = each(
    ("vm.pc++", "", ""),
    ("p.Op = OpDropTwice", "Op", "Op"),
    ("p.Op++", "Op", "Op"),
    ("op := &p.Op; *op = 1", "Op", "Op"),
    (`func() { p.Op = 1 }()`, "Op", "Op"),
    ("vm.code[vm.pc].Op = OpDropTwice", "Op", ""),
    ("vm.code[vm.pc] = vm.code[0]", "Op Arg", ""),
    ("copy(vm.code, vm.code[1:])", "Op Arg", ""),
    ("_ = append(vm.code[:vm.pc], vm.code[0])", "Op Arg", ""),
    ("WHOLE = vm.code[0]", "Op Arg", "Op Arg"),
    ("p.Arg = 0", "Op Arg", "Op Arg"),
    (`host.Call(func() { p.Op = 1 })`, "Op Arg", "Op Arg"),
  )
  (fetch, name, whole, changed) = each(
    ("&vm.code[vm.pc]", "ins", "*p", behind_pointer),
    ("vm.code[vm.pc]", "&ins", "ins", behind_pointer),
    ("vm.code[vm.pc]", "ins", "p", in_copy),
  )
  run = each("{store}", "if vm.pc > 0 \{ {store} }", "for vm.pc > 0 \{ {store} }")
  (field, use) =
    each(("Op", `if p.Op != OpDrop { vm.drop(1) }; vm.drop(n)`), ("Arg", "vm.drop(int(p.Arg))"))
  handler = "case OpDrop: p, n := {name}, int(ins.Arg); {run.replace("WHOLE", whole)}; {use}"
  found = audit("field Instr.Arg", "ins := {fetch}; switch ins.Op \{ {handler} }")
  expect found.ends_with("1 right\n") == not changed.contains(field)
}

test "a store in a later round of a loop counts too" {
  rounds = `for i := range 9 { if i == 5 { vm.code[vm.pc] = vm.code[0] } }`
  handler = "case OpDrop: {rounds}; vm.drop(int(ins.Arg))"
  expect audit("field Instr.Arg", "ins := &vm.code[vm.pc]; switch ins.Op \{ {handler} }")
    .ends_with("1 unchecked\n")
}

test "the next instruction isn't taken for the one that's being run" {
  round =
    `next := vm.code[vm.pc+1]; switch vm.code[vm.pc].Op { case OpDrop: vm.drop(int(next.Arg)) }`
  expect audit("field Instr.Arg", round).ends_with("1 unchecked\n")
}

test "a variable is the instruction that's being run just when the opcode comes from it" {
  source = each("a", "b", "vm.code[2]")
  (declared, used) =
    each(("a, b := vm.code[0], &vm.code[1]", each("a", "b")), ("a := vm.code[0]", "a"))
  head = each(
    "switch {source}.Op",
    "switch int({source}.Op) & 63",
    "switch op := {source}.Op; op",
    "word := {source}.Op; op := word; op &= 63; switch op",
  )
  found = audit("field Instr.Arg", "{declared}; {head} \{ case OpDrop: vm.drop(int({used}.Arg)) }")
  expect found.ends_with(if used == source { "1 right\n" } else { "1 unchecked\n" })
}

// Returns a use of the count `n`, with its row and its verdict.
fn any_use() -> (Str, Str, Str) {
  each(
    ("vm.drop(int(n))", "n", "right"),
    ("vm.drop(int(n))", "n + 1", "wrong"),
    ("m := n; twice := 2*int(m) + 1; vm.drop(twice)", "2*n + 1", "right"),
    (`for i := 0; i < int(n); i++ { vm.drop(1) }`, "n", "right"),
    (`for range int(n) { vm.drop(1) }`, "n", "right"),
    (`if n == 1 { vm.drop(1) } else { vm.drop(int(n)) }`, "n", "right"),
    (`if n > 9 { vm.drop(1) }`, "0", "wrong"),
  )
}

test "an operand that another package decodes is followed like one that this package does" {
  reader = each("vm.read()", "binary.BigEndian.Uint16(vm.bytes)", "code.Read(vm.bytes)")
  declared = each(
    "n := int(#)",
    "n := #",
    "var n = #",
    "var n int = int(#)",
    "n := count(uint32(#))",
  ).replace("#", reader)
  (use, takes, verdict) = any_use()
  (source, before, inside) = each(
    ("variable n", declared, ""),
    ("call {reader.cut('(').0.replace("vm", "VM")}", "", declared),
  )
  round = "type count int; {before}; switch vm.bytes[0] \{ case OpDrop: {inside}; {use} }"
  expect audit(source, round, "OpDrop(n): {takes} -> 0").ends_with("1 instruction: 1 {verdict}\n")
}

test "the operand's variable may be set from another package's function" with scenarios {
  rows = """
    dispatch VM.Run
    operand variable arg 0..65535

    OpDrop(n): n -> 0
    OpMaybe(n in 0..1): n -> 0
    OpCut(n): n -> 0
    """
  code = `
    func (vm *VM) Run() {
      for pc := 0; pc < len(vm.code); pc += 3 {
        arg := int(binary.BigEndian.Uint16(vm.code[pc+1:]))
        switch vm.code[pc] {
        case OpDrop:
          vm.sp -= arg
        case OpMaybe:
          if arg == 1 {
            vm.pop()
          }
        case OpCut:
          vm.sp -= arg + 1
        }
      }
    }
    `
  expect run_engine(rows, code) == CommandResult {
    exit_code: 1,
    stdout: """
      vm.go:11: OpCut: wrong height: changes it by -n - 1, but `n -> 0` promises -n
      vm.go:12: OpCut: too deep: reaches down n + 1, but `n -> 0` takes only n
      3 instructions: 2 right, 1 wrong

      """,
  }
}

test "the operand may be what another package's function returns" with scenarios {
  rows = """
    dispatch VM.Run
    operand call code.ReadUint16 0..65535

    OpDrop(n): n -> 0
    OpArray(n): n -> 1
    """
  code = `
    func (vm *VM) Run() {
      for pc := 0; pc < len(vm.code); pc += 3 {
        switch vm.code[pc] {
        case OpDrop:
          n := int(code.ReadUint16(vm.code[pc+1:]))
          vm.sp -= n
        case OpArray:
          n := int(code.ReadUint16(vm.code[pc+1:]))
          for i := 0; i < n; i++ {
            vm.pop()
          }
          vm.push(0)
        }
      }
    }
    `
  expect run_engine(rows, code) == CommandResult { stdout: "2 instructions: 2 right\n" }
}

test "another package's number is an int where Go allows nothing else" {
  use = each(
    "vm.drop(code.Read())",
    "vm.stack = vm.stack[:len(vm.stack)-code.Read()]",
    "n := code.Read(); vm.stack = vm.stack[:len(vm.stack)-n-1+1]",
  )
  expect audit("call code.Read", "switch vm.bytes[0] \{ case OpDrop: {use} }")
    == "1 instruction: 1 right\n"
}

test "another package's number that may have been cut short, wrapped or changed is no count" {
  use = each(
    "n := int(int8(code.Read()))",
    "n := int(code.Read() + 1) - 1",
    "n := int(code.Read() * 2) / 2",
    "n := int(code.Narrow(code.Read()))",
    "m := code.Read(); n := int8(m)",
    "m := code.Read(); m++; n := int(m) - 1",
    "n := code.Read(); n.Bump()",
    `n := code.Read(); func() { n.Bump() }()`,
    "n := code.Read(); bump := n.Bump; bump()",
    "n := code.Read(); code.Bump(&n)",
    "n := code.Read(); n = code.Read()",
    "_, n := code.Read()",
  )
  expect audit("call code.Read", "switch vm.bytes[0] \{ case OpDrop: {use}; vm.drop(int(n)) }")
    .ends_with("goes to a depth that has no formula\n1 instruction: 1 unchecked\n")
}

test "an imported type that the operand is put in may be an interface, which compares otherwise" {
  use = `var v code.Value = code.Read(); if v == 1 { vm.drop(1) }`
  round = "switch vm.bytes[0] \{ case OpDrop: {use} }"
  expect audit("call code.Read", round, "OpDrop(n in 0..1): n -> 0").ends_with("1 wrong\n")
}
