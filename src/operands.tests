// Tests which value is taken for the operand. That's decoding.stet's job too.
import server/scenarios { CommandResult }
import ./audits { report_on, sole_verdict }
import ./main { run_engine }

const declarations = `
  type Instr struct { Op byte; Arg uint16; next *Instr }
  type VM struct { stack []int; code []Instr; bytes []byte; pc int; fast, wide bool }
  const (OpDrop = iota; OpDropTwice; OpFused)
  func (vm *VM) drop(count int) { vm.stack = vm.stack[:len(vm.stack)-count] }
  func (vm *VM) read() byte { vm.pc++; return vm.bytes[vm.pc-1] }
  func (vm *VM) fetch() (byte, Instr) { return vm.code[vm.pc].Op, vm.code[vm.pc] }
  func (vm *VM) advance(in Instr) (byte, Instr) { return in.Op, *in.next }
  func (ins *Instr) count() int { if ins.Op == OpDropTwice { return 2 * int(ins.Arg) }; return int(ins.Arg) }
  `

const drop_row = "OpDrop(n): n -> 0"

// `run` is the dispatch function, from its parameters on.
fn audit_run(source: Str, run: Str, rows: Str = drop_row) -> Text {
  report_on(
    "stack VM.stack\ndispatch VM.run\noperand {source} 0..255\n{rows}",
    "package vm; func (vm *VM) run{run}\n{declarations}",
  )
}

// Audits an interpreter whose loop has this body.
fn audit(source: Str, round: Str, rows: Str = drop_row) -> Text {
  audit_run(source, "() \{ for \{ {round} } }", rows)
}

// Where the operand comes from

test "the operand may be a field, a variable or the result of a call" {
  (source, round) = each(
    (
      "field Instr.Arg",
      `ins := vm.code[vm.pc]; switch ins.Op { case OpDrop: vm.drop(int(ins.Arg)) }`,
    ),
    (
      "field Instr.Arg",
      `p := &vm.code[vm.pc]; op, n := p.Op, p.Arg; switch op { case OpDrop: vm.drop(int(n)) }`,
    ),
    (
      "variable arg",
      `op, arg := vm.pc&7, vm.pc>>3; n := arg; switch op { case OpDrop: vm.drop(n) }`,
    ),
    ("call VM.read", `switch vm.read() { case OpDrop: for range vm.read() { vm.drop(1) } }`),
  )
  expect audit(source, round) == "1 instruction: 1 right\n"
}

test "a helper that's given the instruction knows its opcode" {
  round = `ins := vm.code[vm.pc]; switch ins.Op { case OpDrop, OpDropTwice: vm.drop(ins.count()) }`
  expect audit("field Instr.Arg", round, "OpDrop(n): n -> 0\nOpDropTwice(n): 2*n -> 0")
    == "2 instructions: 2 right\n"
}

test "a registry's handlers may be given the whole instruction" {
  rows = "stack VM.stack\ndispatch ops\noperand field Instr.Arg 0..9\nOpDrop(n): n -> 0"
  source = `package vm; var ops = []func(*VM, Instr){OpDrop: func(vm *VM, i Instr) { vm.drop(int(i.Arg)) }}`
  expect report_on(rows, "{source}\n{declarations}") == "1 instruction: 1 right\n"
}

test "nothing else is taken for the operand" {
  (source, round) = each(
    (
      "field Instr.Arg",
      `ins := vm.code[0]; switch ins.Op { case OpDrop: vm.drop(int(vm.code[1].Arg)) }`,
    ),
    (
      "field Instr.Arg",
      `ins := vm.code[0]; switch ins.Op { case OpDrop: ins = vm.code[1]; vm.drop(int(ins.Arg)) }`,
    ),
    (
      "field Instr.Arg",
      `last, ins := vm.code[0], vm.code[1]; switch ins.Op { case OpDrop: vm.drop(int(last.Arg)) }`,
    ),
    (
      "field Instr.Arg",
      `ins := vm.code[0]; switch ins.Op { case OpDrop: ins.Arg++; vm.drop(int(ins.Arg)) }`,
    ),
    ("variable arg", `arg := vm.pc; switch vm.bytes[0] { case OpDrop: arg = vm.pc; vm.drop(arg) }`),
    ("call VM.read", `switch vm.read() { case OpDrop: vm.read(); vm.drop(int(vm.read())) }`),
    (
      "call VM.read",
      `switch vm.read() { case OpDrop: for vm.pc > 0 { vm.read() }; vm.drop(int(vm.read())) }`,
    ),
  )
  expect audit(source, round).ends_with("1 instruction: 1 unchecked\n")
}

test "the next instruction isn't taken for the one that's being run" {
  round =
    `next := vm.code[vm.pc+1]; switch vm.code[vm.pc].Op { case OpDrop: vm.drop(int(next.Arg)) }`
  expect audit("field Instr.Arg", round).ends_with("1 unchecked\n")
}

test "a variable is the instruction that's being run just when the opcode comes from it" {
  source = each("a", "b", "vm.code[2]")
  (declared, used) =
    each(("a, b := vm.code[0], &vm.code[1]", each("a", "b")), ("a := vm.code[0]", "a"))
  head = each(
    "switch {source}.Op",
    "switch int({source}.Op) & 63",
    "switch op := {source}.Op; op",
    "word := {source}.Op; op := word; op &= 63; switch op",
  )
  found = audit("field Instr.Arg", "{declared}; {head} \{ case OpDrop: vm.drop(int({used}.Arg)) }")
  expect found.ends_with(if used == source { "1 right\n" } else { "1 unchecked\n" })
}

// Stores before the switch

test "what the operand's variable held before it was last set isn't the operand" {
  wide = `arg := vm.pc; low := arg; if vm.pc > 0 { arg = arg<<8 | vm.pc }`
  expect audit("variable arg", "{wide}; switch vm.bytes[0] \{ case OpDrop: vm.drop(low) }")
    .ends_with("1 instruction: 1 unchecked\n")

  biased = `arg := vm.pc; if arg == 0 { continue }; arg--`
  handler = `switch vm.bytes[0] { case OpDrop: if arg > 0 { vm.drop(1) } }`
  expect audit("variable arg", "{biased}; {handler}", "OpDrop: 1 -> 0")
    .contains("wrong height: changes it by 0, but `1 -> 0` promises -1\n  when operand is 0\n")
}

test "a path that falls into the switch before the decoding is over is reported apart" {
  (store, count) = each(("arg = vm.pc", 2), ("vm.pc++", 1))
  entrance = "switch vm.pc \{ case 1: {store}; fallthrough; default: switch op \{ case OpDrop: } }"
  round = "op, arg := vm.bytes[0], vm.pc; vm.drop(-1); {entrance}"
  expect audit("variable arg", round, "OpDrop: 0 -> 0").count("wrong height") == count
}

// What a round may do to `in`, which has the operand or the whole instruction, before its switch.
table Step              | code: Str {
  fetch                 | "in = FRESH"
  maybe_fetch           | `if vm.wide { in = FRESH }`
  save                  | "saved = COPY"
  repeat_save_and_fetch | `for vm.wide { saved = COPY; in = FRESH }`
  read                  | "op = in.Op"
  maybe_read            | `if vm.fast { op = in.Op }`
  read_and_fetch        | "op, in = in.Op, FRESH"
  fetch_both            | "op, in = vm.fetch()"
}

// These leave the opcode alone, so they suit an operand that's in a plain variable too.
type OperandStep = Step where it is :fetch | :maybe_fetch | :save | :repeat_save_and_fetch

fn code_of(steps: [Step], fresh: Str, copied: Str) -> Text {
  steps.map(step => "{step.code}; ").join("").replace("FRESH", fresh).replace("COPY", copied)
}

test "a copy is taken for the operand just when nothing can have changed that since" (
  drawn: List<OperandStep>,
) {
  (source, type_name, fresh, tag, field) = each(
    ("variable in", "int", "vm.pc", "vm.bytes[0]", ""),
    ("field Instr.Arg", "Instr", "vm.code[vm.pc]", "in.Op", ".Arg"),
  )
  steps: List<Step> = drawn.first_items(6).map(step => step)
  for (name, is_operand) in [("in", true), ("saved", steps.last() is some(:save))] {
    switch = "switch {tag} \{ case OpDrop: vm.drop(int({name}{field})) }"
    run = "(in, saved {type_name}) \{ for \{ {code_of(steps, fresh, "in")}{switch} } }"
    expect sole_verdict(audit_run(source, run)) == if is_operand { "right" } else { "unchecked" }
  }
}

test "an operand is only passed if it surely comes from the same instruction as the opcode" {
  // A run numbers the instructions that are in `in`, and that `op` and `saved` come from.
  var runs: List<(Int, Int, Int)> = [(0, 0, 0)]
  steps = [each(Step.all), each(Step.all), each(Step.all)]
  for at, step in steps {
    (next, later) = (2 * at + 1, 2 * at + 2)
    fetched = runs.map(((_, op, saved)) => (next, op, saved))
    was_read = runs.map(((held, _, saved)) => (held, held, saved))
    runs = match step {
      :fetch => fetched
      :maybe_fetch => runs + fetched
      :save => runs.map(((held, op, _)) => (held, op, held))
      :repeat_save_and_fetch =>
        runs + runs.flat_map(((held, op, _)) => [(next, op, held), (later, op, next)])
      :read => was_read
      :maybe_read => runs + was_read
      :read_and_fetch => was_read.map(((_, op, saved)) => (next, op, saved))
      :fetch_both => runs.map(((_, _, saved)) => (next, next, saved))
    }
  }

  count = each("in.Arg", "saved")
  code = code_of(steps, "vm.code[vm.pc]", "in.Arg")
  switch = "switch op \{ case OpDrop: vm.drop(int({count})) }"
  round = "in := vm.code[0]; op, saved := in.Op, in.Arg; {code}{switch}"
  found = sole_verdict(audit("field Instr.Arg", round))
  if runs.any(((held, op, saved)) => op != if count == "saved" { saved } else { held }) {
    expect found == "unchecked"
  } else if count == "in.Arg" {
    expect found == "right"
  } else {
    expect found != "wrong"
  }
}

test "however a loop fetches ahead, the next instruction's operand isn't this one's" {
  (run, expected) = each(
    (`(in Instr) { for { op := in.Op; in = vm.code[0]; SWITCH } }`, "unchecked"),
    (`(in Instr) { for { last := in.Op; in = vm.code[0]; op := last; SWITCH } }`, "unchecked"),
    (`(in Instr) { for { op := in.Op; for range 2 { in = vm.code[0] }; SWITCH } }`, "unchecked"),
    (`(in Instr) { for { op := in.Op; for vm.fast { in = vm.code[0] }; SWITCH } }`, "unchecked"),
    (
      `(in Instr) { for { op := in.Op; for i := range 9 { if i == 5 { in = vm.code[0] } }; SWITCH } }`,
      "unchecked",
    ),
    (`(op byte, in Instr) { for { op, in = vm.advance(in); SWITCH } }`, "unchecked"),
    (`(op byte, in Instr) { in = vm.code[0]; SWITCH }`, "unchecked"),
    (`(in *Instr) { for { op := in.next.Op; SWITCH } }`, "unchecked"),
    (`(own Instr) { in := &own; for { op := in.Op; own = vm.code[0]; SWITCH } }`, "unchecked"),
    (
      `(op byte, in Instr) { for { for { in = vm.code[0]; if vm.fast { break }; op = in.Op }; SWITCH } }`,
      "unchecked",
    ),
    (
      `(op byte, in Instr) { for { for { in = vm.code[0]; op = in.Op; if vm.fast { break } }; SWITCH } }`,
      "right",
    ),
    (`(own Instr) { in := &own; for { own = vm.code[0]; op := in.Op; SWITCH } }`, "right"),
    (`(next Instr) { for { in := next; next = vm.code[0]; op := in.Op; SWITCH } }`, "right"),
    (`(in Instr) { for { op := in.Op; if op == OpFused { in = vm.code[0] }; SWITCH } }`, "right"),
  )
  switch = `switch op { case OpDrop: vm.drop(int(in.Arg)) }`
  expect sole_verdict(audit_run("field Instr.Arg", run.replace("SWITCH", switch))) == expected
}

test "a loop that fetches ahead has the operand only in a copy" with scenarios {
  rows = """
    dispatch VM.Run
    operand field Instr.Arg 0..255

    OpDrop(n): n -> 0
    OpCut(n): n -> 0
    """
  code = `
    func (vm *VM) Run(prog []Instr) {
      in := prog[0]
      for pc := 1; pc < len(prog); pc++ {
        op, n := in.Op, in.Arg
        in = prog[pc]
        switch op {
        case OpDrop:
          vm.sp -= n
        case OpCut:
          vm.sp -= in.Arg
        }
      }
    }
    `
  expect run_engine(rows, code) == CommandResult {
    exit_code: 3,
    stdout: """
      vm.go:10: OpCut: unchecked: `vm.sp -= in.Arg` goes to a depth that has no formula
      2 instructions: 1 right, 1 unchecked

      """,
  }
}

// Shortcuts

// Returns a way to run CHANGE and then DROP in place of SWITCH.
fn any_shortcut() -> Str {
  each(
    `if op == OpDrop && vm.fast { CHANGE; DROP; continue }; SWITCH`,
    `if op == OpDrop { CHANGE; DROP; return }; SWITCH`,
    `if op == OpDrop && vm.fast { CHANGE; DROP; panic(1) }; SWITCH`,
    `if op == OpDrop && vm.fast { CHANGE; DROP } else { SWITCH }`,
    `if op != OpDrop || !vm.fast { SWITCH } else { CHANGE; DROP }`,
    `switch { case op == OpDrop && vm.fast: CHANGE; DROP; continue }; SWITCH`,
    `for vm.fast { if op == OpDrop { CHANGE; DROP; return } }; SWITCH`,
    `done := false; if op == OpDrop && vm.fast { CHANGE; DROP; done = true }; if !done { SWITCH }`,
    `fast := op == OpDrop && vm.fast; if fast { CHANGE }; if fast { DROP; continue }; SWITCH`,
    `if op == OpDrop { CHANGE; DROP; continue }; if op == OpFused { CHANGE; continue }; SWITCH`,
  )
}

fn with_shortcut(fetch: Str, change: Str, count: Str) -> Text {
  round = any_shortcut()
    .replace("SWITCH", `switch op { case OpDrop: vm.drop(PROMISED) }`)
    .replace("CHANGE", change)
    .replace("DROP", "vm.drop({count})")
  "() \{ for \{ {fetch}; {round} } }"
}

type Change = keep | increment | increment_in_loop | double | replace

test "a shortcut drops by whatever its changes have made of the operand" {
  var code = "", slope = 1, added = 0, is_known = true
  for change in [each(Change.all), each(Change.all)] {
    match change {
      :keep => code.add("vm.pc++; ")
      :increment => {
        code.add("arg++; ")
        added += 1
      }
      :increment_in_loop => {
        code.add(`for range 2 { arg++ }; `)
        added += 2
      }
      :double => {
        code.add("arg *= 2; ")
        slope *= 2
        added *= 2
      }
      :replace => {
        code.add("arg = vm.pc; ")
        is_known = false
      }
    }
  }

  real = "{slope}*n + {added}"
  takes = each(real, "1*n + 0")
  run = with_shortcut("op, arg := vm.bytes[0], int(vm.bytes[1])", code, "arg")
    .replace("PROMISED", takes.replace("n", "arg"))
  expected = if not is_known { "unchecked" } else if takes == real { "right" } else { "wrong" }
  expect sole_verdict(audit_run("variable arg", run, "OpDrop(n): {takes} -> 0")) == expected
}

test "a shortcut that changes the operand's variable is held to the new number" with scenarios {
  rows = """
    dispatch VM.Run
    operand variable arg 0..255

    OpDrop(n): n -> 0
    OpPairs(n): 2*n -> 0
    """
  code = `
    func (vm *VM) Run() {
      for pc := 0; pc < len(vm.code); pc += 2 {
        op, arg := vm.code[pc], int(vm.code[pc+1])
        if op == OpDrop && vm.fast {
          arg++
          vm.sp -= arg // one too many
          continue
        }
        if op == OpPairs && vm.fast {
          arg *= 2
          vm.sp -= arg // as promised
          continue
        }
        switch op {
        case OpDrop:
          vm.sp -= arg
        case OpPairs:
          vm.sp -= 2 * arg
        }
      }
    }
    `
  expect run_engine(rows, code) == CommandResult {
    exit_code: 1,
    stdout: """
      vm.go:6: OpDrop: too deep: reaches down n + 1, but `n -> 0` takes only n
        vm.go:2: `pc < len(vm.code)` is true
        vm.go:4: `op == OpDrop` is true
        vm.go:4: `vm.fast` is true
      vm.go:15: OpDrop: wrong height: changes it by -n - 1, but `n -> 0` promises -n
        vm.go:2: `pc < len(vm.code)` is true
        vm.go:4: `op == OpDrop` is true
        vm.go:4: `vm.fast` is true
      2 instructions: 1 right, 1 wrong

      """,
  }
}

test "a shortcut that moves on to another instruction has the operand only in a copy" {
  (count, expected) = each(("int(in.Arg)", "unchecked"), ("n", "right"))
  (fetch, change) = each(
    ("in := vm.code[0]", "in = vm.code[1]"),
    ("in := vm.code[0]", `for range 2 { in = vm.code[1] }`),
    ("in := &vm.code[0]", "in = in.next"),
    ("own := vm.code[0]; in := &own", "own = vm.code[1]"),
  )
  run = with_shortcut("{fetch}; op, n := in.Op, int(in.Arg)", change, count)
  expect sole_verdict(audit_run("field Instr.Arg", run.replace("PROMISED", "int(in.Arg)")))
    == expected
}

test "a shortcut has the operand just when all of it has been decoded" {
  (round, expected) = each(
    (`arg = vm.pc; FAST; SWITCH`, "right"),
    (`arg = vm.pc; if vm.wide { arg = arg<<8 | vm.pc }; FAST; SWITCH`, "right"),
    (`arg = vm.pc; FAST; if vm.wide { arg = arg<<8 | vm.pc }; SWITCH`, "unchecked"),
    (`arg = vm.pc; if vm.fast { arg++; FAST }; SWITCH`, "unchecked"),
    (`arg = 0; if vm.wide { arg = vm.pc; FAST }; SWITCH`, "right"),
    (`arg = 0; for range 2 { arg = arg<<8 | vm.pc }; FAST; SWITCH`, "right"),
    (
      `arg = vm.pc; if op == OpDrop { for ; arg > 0; arg-- { vm.drop(1) }; continue }; SWITCH`,
      "right",
    ),
    (`FAST; arg = vm.pc; SWITCH`, "unchecked"),
    (`if !vm.fast { arg = vm.pc } else { FAST; continue }; SWITCH`, "unchecked"),
    (`if !vm.fast { arg = vm.pc; SWITCH } else { FAST }`, "unchecked"),
  )
  code = round
    .replace("FAST", `vm.pc++; if op == OpDrop { vm.drop(arg); continue }`)
    .replace("SWITCH", `switch op { case OpDrop: vm.drop(arg) }`)
  expect sole_verdict(
    audit_run("variable arg", "(arg int) \{ for _, op := range vm.bytes \{ {code} } }")
  ) == expected
}

// Stores in a handler

test "a handler that rewrites its instruction doesn't read the old one afterward" {
  fetch = "ins := &vm.code[vm.pc]"
  quicken = `ins.Op = OpDropTwice; vm.drop(ins.count())`
  expect audit("field Instr.Arg", "{fetch}; switch ins.Op \{ case OpDrop: {quicken} }")
    .contains("too deep: reaches down 2*n")

  cache = `vm.code[vm.pc] = Instr{OpDrop, 7}; vm.drop(int(ins.Arg))`
  expect audit("field Instr.Arg", "{fetch}; switch ins.Op \{ case OpDrop: {cache} }")
    .ends_with("1 instruction: 1 unchecked\n")
}

test "a field of the instruction is known until a store may have reached it, and no longer" {
  // Each store lists the fields that it may change behind a pointer, and then in a plain copy.
  (store, behind_pointer, in_copy) = each(
    ("vm.pc++", "", ""),
    ("p.Op = OpDropTwice", "Op", "Op"),
    ("p.Op++", "Op", "Op"),
    ("op := &p.Op; *op = 1", "Op", "Op"),
    (`func() { p.Op = 1 }()`, "Op", "Op"),
    ("vm.code[vm.pc].Op = OpDropTwice", "Op", ""),
    ("vm.code[vm.pc] = vm.code[0]", "Op Arg", ""),
    ("copy(vm.code, vm.code[1:])", "Op Arg", ""),
    ("_ = append(vm.code[:vm.pc], vm.code[0])", "Op Arg", ""),
    ("WHOLE = vm.code[0]", "Op Arg", "Op Arg"),
    ("p.Arg = 0", "Op Arg", "Op Arg"),
    (`host.Call(func() { p.Op = 1 })`, "Op Arg", "Op Arg"),
  )
  (fetch, name, whole, changed) = each(
    ("&vm.code[vm.pc]", "ins", "*p", behind_pointer),
    ("vm.code[vm.pc]", "&ins", "ins", behind_pointer),
    ("vm.code[vm.pc]", "ins", "p", in_copy),
  )
  run = each("{store}", "if vm.pc > 0 \{ {store} }", "for vm.pc > 0 \{ {store} }")
  (field, use) =
    each(("Op", `if p.Op != OpDrop { vm.drop(1) }; vm.drop(n)`), ("Arg", "vm.drop(int(p.Arg))"))
  handler = "case OpDrop: p, n := {name}, int(ins.Arg); {run.replace("WHOLE", whole)}; {use}"
  found = audit("field Instr.Arg", "ins := {fetch}; switch ins.Op \{ {handler} }")
  expect found.ends_with("1 right\n") == not changed.contains(field)
}

test "a store in a later round of a loop counts too" {
  rounds = `for i := range 9 { if i == 5 { vm.code[vm.pc] = vm.code[0] } }`
  handler = "case OpDrop: {rounds}; vm.drop(int(ins.Arg))"
  expect audit("field Instr.Arg", "ins := &vm.code[vm.pc]; switch ins.Op \{ {handler} }")
    .ends_with("1 unchecked\n")
}

// Operands that another package decodes

// Returns a use of the count `n`, with its row and its verdict.
fn any_use() -> (Str, Str, Str) {
  each(
    ("vm.drop(int(n))", "n", "right"),
    ("vm.drop(int(n))", "n + 1", "wrong"),
    ("m := n; twice := 2*int(m) + 1; vm.drop(twice)", "2*n + 1", "right"),
    (`for i := 0; i < int(n); i++ { vm.drop(1) }`, "n", "right"),
    (`for range int(n) { vm.drop(1) }`, "n", "right"),
    (`if n == 1 { vm.drop(1) } else { vm.drop(int(n)) }`, "n", "right"),
    (`if n > 9 { vm.drop(1) }`, "0", "wrong"),
  )
}

test "an operand that another package decodes is followed like one that this package does" {
  reader = each("vm.read()", "binary.BigEndian.Uint16(vm.bytes)", "code.Read(vm.bytes)")
  declared = each(
    "n := int(#)",
    "n := #",
    "var n = #",
    "var n int = int(#)",
    "n := count(uint32(#))",
  ).replace("#", reader)
  (use, takes, verdict) = any_use()
  (source, before, inside) = each(
    ("variable n", declared, ""),
    ("call {reader.cut('(').0.replace("vm", "VM")}", "", declared),
  )
  round = "type count int; {before}; switch vm.bytes[0] \{ case OpDrop: {inside}; {use} }"
  expect audit(source, round, "OpDrop(n): {takes} -> 0").ends_with("1 instruction: 1 {verdict}\n")
}

test "the operand's variable may be set from another package's function" with scenarios {
  rows = """
    dispatch VM.Run
    operand variable arg 0..65535

    OpDrop(n): n -> 0
    OpMaybe(n in 0..1): n -> 0
    OpCut(n): n -> 0
    """
  code = `
    func (vm *VM) Run() {
      for pc := 0; pc < len(vm.code); pc += 3 {
        arg := int(binary.BigEndian.Uint16(vm.code[pc+1:]))
        switch vm.code[pc] {
        case OpDrop:
          vm.sp -= arg
        case OpMaybe:
          if arg == 1 {
            vm.pop()
          }
        case OpCut:
          vm.sp -= arg + 1
        }
      }
    }
    `
  expect run_engine(rows, code) == CommandResult {
    exit_code: 1,
    stdout: """
      vm.go:11: OpCut: wrong height: changes it by -n - 1, but `n -> 0` promises -n
      vm.go:12: OpCut: too deep: reaches down n + 1, but `n -> 0` takes only n
      3 instructions: 2 right, 1 wrong

      """,
  }
}

test "the operand may be what another package's function returns" with scenarios {
  rows = """
    dispatch VM.Run
    operand call code.ReadUint16 0..65535

    OpDrop(n): n -> 0
    OpArray(n): n -> 1
    """
  code = `
    func (vm *VM) Run() {
      for pc := 0; pc < len(vm.code); pc += 3 {
        switch vm.code[pc] {
        case OpDrop:
          n := int(code.ReadUint16(vm.code[pc+1:]))
          vm.sp -= n
        case OpArray:
          n := int(code.ReadUint16(vm.code[pc+1:]))
          for i := 0; i < n; i++ {
            vm.pop()
          }
          vm.push(0)
        }
      }
    }
    `
  expect run_engine(rows, code) == CommandResult { stdout: "2 instructions: 2 right\n" }
}

test "another package's number is an int where Go allows nothing else" {
  use = each(
    "vm.drop(code.Read())",
    "vm.stack = vm.stack[:len(vm.stack)-code.Read()]",
    "n := code.Read(); vm.stack = vm.stack[:len(vm.stack)-n-1+1]",
  )
  expect audit("call code.Read", "switch vm.bytes[0] \{ case OpDrop: {use} }")
    == "1 instruction: 1 right\n"
}

test "another package's number that may have been cut short, wrapped or changed is no count" {
  use = each(
    "n := int(int8(code.Read()))",
    "n := int(code.Read() + 1) - 1",
    "n := int(code.Read() * 2) / 2",
    "n := int(code.Narrow(code.Read()))",
    "m := code.Read(); n := int8(m)",
    "m := code.Read(); m++; n := int(m) - 1",
    "n := code.Read(); n.Bump()",
    `n := code.Read(); func() { n.Bump() }()`,
    "n := code.Read(); bump := n.Bump; bump()",
    "n := code.Read(); code.Bump(&n)",
    "n := code.Read(); n = code.Read()",
    "_, n := code.Read()",
  )
  expect audit("call code.Read", "switch vm.bytes[0] \{ case OpDrop: {use}; vm.drop(int(n)) }")
    .ends_with("goes to a depth that has no formula\n1 instruction: 1 unchecked\n")
}

test "an imported type that the operand is put in may be an interface, which compares otherwise" {
  use = `var v code.Value = code.Read(); if v == 1 { vm.drop(1) }`
  round = "switch vm.bytes[0] \{ case OpDrop: {use} }"
  expect audit("call code.Read", round, "OpDrop(n in 0..1): n -> 0").ends_with("1 wrong\n")
}
