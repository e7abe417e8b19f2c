// Tests which of the stores before the switch give an instruction its operand.
import server/scenarios { CommandResult }
import ./audits { report_on }
import ./main { run_engine }

const declarations = `
  type Instr struct { Op byte; Arg uint16; next *Instr }
  type VM struct { stack []int; code []Instr; bytes []byte; pc int; fast, wide bool }
  const (OpDrop = iota; OpFused)
  func (vm *VM) drop(count int) { vm.stack = vm.stack[:len(vm.stack)-count] }
  func (vm *VM) fetch() (byte, Instr) { return vm.code[vm.pc].Op, vm.code[vm.pc] }
  func (vm *VM) advance(in Instr) (byte, Instr) { return in.Op, *in.next }
  `

// Returns OpDrop's verdict, where `run` is the dispatch function from its parameters on.
fn verdict(source: Str, run: Str, takes: Str = "n") -> Text {
  report = report_on(
    "stack VM.stack\ndispatch VM.run\noperand {source} 0..255\nOpDrop(n): {takes} -> 0",
    "package vm; func (vm *VM) run{run}\n{declarations}",
  )
  report.trim().cut_last(' ').1 else panic("a report ends with a count")
}

// Returns a way to run CHANGE and then DROP in place of SWITCH.
fn any_shortcut() -> Str {
  each(
    `if op == OpDrop && vm.fast { CHANGE; DROP; continue }; SWITCH`,
    `if op == OpDrop { CHANGE; DROP; return }; SWITCH`,
    `if op == OpDrop && vm.fast { CHANGE; DROP; panic(1) }; SWITCH`,
    `if op == OpDrop && vm.fast { CHANGE; DROP } else { SWITCH }`,
    `if op != OpDrop || !vm.fast { SWITCH } else { CHANGE; DROP }`,
    `switch { case op == OpDrop && vm.fast: CHANGE; DROP; continue }; SWITCH`,
    `for vm.fast { if op == OpDrop { CHANGE; DROP; return } }; SWITCH`,
    `done := false; if op == OpDrop && vm.fast { CHANGE; DROP; done = true }; if !done { SWITCH }`,
    `fast := op == OpDrop && vm.fast; if fast { CHANGE }; if fast { DROP; continue }; SWITCH`,
    `if op == OpDrop { CHANGE; DROP; continue }; if op == OpFused { CHANGE; continue }; SWITCH`,
  )
}

fn with_shortcut(fetch: Str, change: Str, count: Str) -> Text {
  round = any_shortcut()
    .replace("SWITCH", `switch op { case OpDrop: vm.drop(PROMISED) }`)
    .replace("CHANGE", change)
    .replace("DROP", "vm.drop({count})")
  "() \{ for \{ {fetch}; {round} } }"
}

type Change = keep | increment | increment_in_loop | double | replace

test "a shortcut drops by whatever its changes have made of the operand" {
  var code = "", slope = 1, added = 0, is_known = true
  for change in [each(Change.all), each(Change.all)] {
    match change {
      :keep => code.add("vm.pc++; ")
      :increment => {
        code.add("arg++; ")
        added += 1
      }
      :increment_in_loop => {
        code.add(`for range 2 { arg++ }; `)
        added += 2
      }
      :double => {
        code.add("arg *= 2; ")
        slope *= 2
        added *= 2
      }
      :replace => {
        code.add("arg = vm.pc; ")
        is_known = false
      }
    }
  }

  real = "{slope}*n + {added}"
  takes = each(real, "1*n + 0")
  run = with_shortcut("op, arg := vm.bytes[0], int(vm.bytes[1])", code, "arg")
    .replace("PROMISED", takes.replace("n", "arg"))
  expected = if not is_known { "unchecked" } else if takes == real { "right" } else { "wrong" }
  expect verdict("variable arg", run, takes) == expected
}

test "a shortcut that changes the operand's variable is held to the new number" with scenarios {
  rows = """
    dispatch VM.Run
    operand variable arg 0..255

    OpDrop(n): n -> 0
    OpPairs(n): 2*n -> 0
    """
  code = `
    func (vm *VM) Run() {
      for pc := 0; pc < len(vm.code); pc += 2 {
        op, arg := vm.code[pc], int(vm.code[pc+1])
        if op == OpDrop && vm.fast {
          arg++
          vm.sp -= arg // one too many
          continue
        }
        if op == OpPairs && vm.fast {
          arg *= 2
          vm.sp -= arg // as promised
          continue
        }
        switch op {
        case OpDrop:
          vm.sp -= arg
        case OpPairs:
          vm.sp -= 2 * arg
        }
      }
    }
    `
  expect run_engine(rows, code) == CommandResult {
    exit_code: 1,
    stdout: """
      vm.go:6: OpDrop: too deep: reaches down n + 1, but `n -> 0` takes only n
        vm.go:2: `pc < len(vm.code)` is true
        vm.go:4: `op == OpDrop` is true
        vm.go:4: `vm.fast` is true
      vm.go:15: OpDrop: wrong height: changes it by -n - 1, but `n -> 0` promises -n
        vm.go:2: `pc < len(vm.code)` is true
        vm.go:4: `op == OpDrop` is true
        vm.go:4: `vm.fast` is true
      2 instructions: 1 right, 1 wrong

      """,
  }
}

test "a shortcut that moves on to another instruction has the operand only in a copy" {
  (count, expected) = each(("int(in.Arg)", "unchecked"), ("n", "right"))
  (fetch, change) = each(
    ("in := vm.code[0]", "in = vm.code[1]"),
    ("in := vm.code[0]", `for range 2 { in = vm.code[1] }`),
    ("in := &vm.code[0]", "in = in.next"),
    ("own := vm.code[0]; in := &own", "own = vm.code[1]"),
  )
  run = with_shortcut("{fetch}; op, n := in.Op, int(in.Arg)", change, count)
  expect verdict("field Instr.Arg", run.replace("PROMISED", "int(in.Arg)")) == expected
}

test "a shortcut has the operand just when all of it has been decoded" {
  (round, expected) = each(
    (`arg = vm.pc; FAST; SWITCH`, "right"),
    (`arg = vm.pc; if vm.wide { arg = arg<<8 | vm.pc }; FAST; SWITCH`, "right"),
    (`arg = vm.pc; FAST; if vm.wide { arg = arg<<8 | vm.pc }; SWITCH`, "unchecked"),
    (`arg = vm.pc; if vm.fast { arg++; FAST }; SWITCH`, "unchecked"),
    (`arg = 0; if vm.wide { arg = vm.pc; FAST }; SWITCH`, "right"),
    (`arg = 0; for range 2 { arg = arg<<8 | vm.pc }; FAST; SWITCH`, "right"),
    (
      `arg = vm.pc; if op == OpDrop { for ; arg > 0; arg-- { vm.drop(1) }; continue }; SWITCH`,
      "right",
    ),
    (`FAST; arg = vm.pc; SWITCH`, "unchecked"),
    (`if !vm.fast { arg = vm.pc } else { FAST; continue }; SWITCH`, "unchecked"),
    (`if !vm.fast { arg = vm.pc; SWITCH } else { FAST }`, "unchecked"),
  )
  code = round
    .replace("FAST", `vm.pc++; if op == OpDrop { vm.drop(arg); continue }`)
    .replace("SWITCH", `switch op { case OpDrop: vm.drop(arg) }`)
  expect verdict("variable arg", "(arg int) \{ for _, op := range vm.bytes \{ {code} } }")
    == expected
}

type Step = fetch | maybe_fetch | read | maybe_read | read_and_fetch | fetch_both | save

test "an operand is only passed if it surely comes from the same instruction as the opcode" {
  // A run numbers the instructions that are in `in`, and that `op` and `saved` come from.
  var code = "", runs: List<(Int, Int, Int)> = [(0, 0, 0)]
  steps = [each(Step.all), each(Step.all), each(Step.all)]
  for at, step in steps {
    fetched = runs.map(((_, op, saved)) => (at + 1, op, saved))
    was_read = runs.map(((held, _, saved)) => (held, held, saved))
    (statement, after) = match step {
      :fetch => ("in = vm.code[vm.pc]", fetched)
      :maybe_fetch => (`if vm.wide { in = vm.code[vm.pc] }`, runs + fetched)
      :read => ("op = in.Op", was_read)
      :maybe_read => (`if vm.fast { op = in.Op }`, runs + was_read)
      :read_and_fetch =>
        ("op, in = in.Op, vm.code[vm.pc]", was_read.map(((_, op, saved)) => (at + 1, op, saved)))
      :fetch_both => ("op, in = vm.fetch()", runs.map(((_, _, saved)) => (at + 1, at + 1, saved)))
      :save => ("saved = in.Arg", runs.map(((held, op, _)) => (held, op, held)))
    }

    code.add("{statement}; ")
    runs = after
  }

  count = each("in.Arg", "saved")
  switch = "switch op \{ case OpDrop: vm.drop(int({count})) }"
  run = "() \{ for \{ in := vm.code[0]; op, saved := in.Op, in.Arg; {code}{switch} } }"
  found = verdict("field Instr.Arg", run)
  if runs.any(((held, op, saved)) => op != if count == "saved" { saved } else { held }) {
    expect found == "unchecked"
  } else if count == "in.Arg" {
    expect found == "right"
  } else {
    expect found != "wrong"
  }
}

test "however a loop fetches ahead, the next instruction's operand isn't this one's" {
  (run, expected) = each(
    (`(in Instr) { for { op := in.Op; in = vm.code[0]; SWITCH } }`, "unchecked"),
    (`(in Instr) { for { last := in.Op; in = vm.code[0]; op := last; SWITCH } }`, "unchecked"),
    (`(in Instr) { for { op := in.Op; for range 2 { in = vm.code[0] }; SWITCH } }`, "unchecked"),
    (`(in Instr) { for { op := in.Op; for vm.fast { in = vm.code[0] }; SWITCH } }`, "unchecked"),
    (
      `(in Instr) { for { op := in.Op; for i := range 9 { if i == 5 { in = vm.code[0] } }; SWITCH } }`,
      "unchecked",
    ),
    (`(op byte, in Instr) { for { op, in = vm.advance(in); SWITCH } }`, "unchecked"),
    (`(op byte, in Instr) { in = vm.code[0]; SWITCH }`, "unchecked"),
    (`(in *Instr) { for { op := in.next.Op; SWITCH } }`, "unchecked"),
    (`(own Instr) { in := &own; for { op := in.Op; own = vm.code[0]; SWITCH } }`, "unchecked"),
    (
      `(op byte, in Instr) { for { for { in = vm.code[0]; if vm.fast { break }; op = in.Op }; SWITCH } }`,
      "unchecked",
    ),
    (
      `(op byte, in Instr) { for { for { in = vm.code[0]; op = in.Op; if vm.fast { break } }; SWITCH } }`,
      "right",
    ),
    (`(own Instr) { in := &own; for { own = vm.code[0]; op := in.Op; SWITCH } }`, "right"),
    (`(next Instr) { for { in := next; next = vm.code[0]; op := in.Op; SWITCH } }`, "right"),
    (`(in Instr) { for { op := in.Op; if op == OpFused { in = vm.code[0] }; SWITCH } }`, "right"),
  )
  switch = `switch op { case OpDrop: vm.drop(int(in.Arg)) }`
  expect verdict("field Instr.Arg", run.replace("SWITCH", switch)) == expected
}
