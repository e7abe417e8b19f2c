import server/scenarios { CommandResult }
import ./audits { findings }
import ./main { run_engine }

const frames = `
  type Frame struct{ base, mark int; parent *Frame }
  type Block struct{ base int }
  type Call struct{ Frame; depth uint32 }
  var (frame *Frame; calls []Call; block Block)
  func (f *Frame) at(slot int) int { return f.base + slot }
  func (vm *VM) local(slot int) *value.Value { return &vm.stack[frame.at(slot)] }
  `

fn with_locals(promise: Str, body: Str, helpers: Str = "") -> Text {
  findings("{promise}\nlocals Frame.base", body, "{helpers}\n{frames}")
}

fn no_formula_at(code: Str) -> Text { "1: unchecked: `{code}` goes to a depth that has no formula" }

test "an element at the base, alone or plus a constant or the operand, is a local" {
  index = each(
    "frame.base",
    "frame.base + 3",
    "n + frame.base",
    "frame.base + 2*n + 1",
    "frame.base - 1 + (n + 1)",
    "frame.base + 255 - n",
    "frame.parent.base + n",
    "calls[len(calls)-1].base + n",
    "uint32(frame.base) + uint32(n)",
    "frame.at(n)",
  )
  expect with_locals("0 -> 1", "vm.push(vm.stack[{index}])") == "right"
  expect with_locals("1 -> 0", "vm.stack[{index}] = vm.pop()") == "right"
  expect findings("0 -> 1", "vm.push(vm.stack[{index}])", frames)
    == no_formula_at("vm.stack[{index}]")
}

const get_and_set = `
  func (vm *VM) Run() {
    for vm.frame.ip < len(vm.code) {
      switch vm.code[vm.frame.ip] {
      case OpGetLocal:
        vm.push(vm.stack[vm.frame.base+vm.next()])
      case OpSetLocal:
        slot := vm.next()
        v := vm.pop()
        vm.stack[vm.frame.base+slot] = v
      case OpThis:
        vm.push(vm.stack[vm.frame.base])
      }
      vm.frame.ip++
    }
  }
  `

test "handlers that get and set locals are right" with scenarios {
  rows = """
    dispatch VM.Run
    operand call VM.next 0..255
    locals Frame.base

    OpGetLocal: 0 -> 1
    OpSetLocal: 1 -> 0
    OpThis: 0 -> 1
    """
  expect run_engine(rows, get_and_set) == CommandResult { stdout: "3 instructions: 3 right\n" }
}

test "without a `locals` line they're unchecked" with scenarios {
  rows = """
    dispatch VM.Run
    operand call VM.next 0..255

    OpGetLocal: 0 -> 1
    OpSetLocal: 1 -> 0
    OpThis: 0 -> 1
    """
  expect run_engine(rows, get_and_set) == CommandResult {
    exit_code: 3,
    stdout: """
      vm.go:5: OpGetLocal: unchecked: `vm.stack[vm.frame.base+vm.next()]` goes to a depth that has no formula
      vm.go:9: OpSetLocal: unchecked: `vm.stack[vm.frame.base+slot]` goes to a depth that has no formula
      vm.go:11: OpThis: unchecked: `vm.stack[vm.frame.base]` goes to a depth that has no formula
      3 instructions: 3 unchecked

      """,
  }
}

test "a `locals` line has to name a field of the source" with scenarios {
  rows = """
    dispatch VM.Run
    operand call VM.next 0..255
    locals Frame.bottom

    OpGetLocal: 0 -> 1
    OpSetLocal: 1 -> 0
    OpThis: 0 -> 1
    """
  expect run_engine(rows, get_and_set) == CommandResult {
    exit_code: 2,
    stderr: "stackaudit: ops.table:5: the Go files have no field named Frame.bottom\n",
  }
}

test "a local may be reached through variables, helpers and counted loops" {
  body = each(
    `f := *frame; base, slot := f.base, n; at := base; at += slot; vm.stack[at] = vm.stack[base]`,
    `*vm.local(n) = *vm.local(0)`,
    `p := &vm.stack[frame.base+n]; *p = nil`,
    `for i := range n { vm.stack[frame.base+n-1-i] = nil }`,
    `if n > 0 { vm.stack[frame.base+n-1] = nil }`,
  )
  expect with_locals("0 -> 0", body) == "right"
}

test "locals may be reached through helpers and variables, beside a jump" with scenarios {
  rows = """
    dispatch VM.Run
    operand call VM.next 0..255
    locals Frame.base
    jump field Frame.ip

    OpAddLocals: 0 -> 1
    OpIncLocal: 0 -> 0
    OpNextLocal: 0 -> 1, 0 on jump
    """
  code = `
    func (vm *VM) local(slot int) int { return vm.stack[vm.frame.base+slot] }

    func (vm *VM) Run() {
      for vm.frame.ip < len(vm.code) {
        switch vm.code[vm.frame.ip] {
        case OpAddLocals:
          a := vm.next()
          b := vm.next()
          vm.push(vm.local(a) + vm.local(b))
        case OpIncLocal:
          f := vm.frame
          i := int(vm.code[f.ip+1]) + f.base
          vm.stack[i]++
        case OpNextLocal:
          base := vm.frame.base
          if vm.stack[base+1] == 0 {
            vm.frame.ip = vm.next()
          } else {
            vm.push(vm.stack[base+1])
          }
        }
        vm.frame.ip++
      }
    }
    `
  expect run_engine(rows, code) == CommandResult { stdout: "3 instructions: 3 right\n" }
}

test "the rest of a handler that uses a local is audited as ever" {
  expect with_locals("1 -> 0", `vm.stack[frame.base+n] = vm.peek(0)`)
    == "1: wrong height: changes it by 0, but `1 -> 0` promises -1"
  expect with_locals("1 -> 1", `vm.stack[frame.base+n] = vm.peek(1)`)
    == "1: too deep: reaches down 2, but `1 -> 1` takes only 1"
}

test "a handler that uses a local still has to push and pop what it promises" with scenarios {
  rows = """
    dispatch VM.Run
    operand call VM.next 0..255
    locals Frame.base

    OpGetLocal: 0 -> 1
    OpSetLocal: 1 -> 0
    """
  code = `
    func (vm *VM) Run() {
      for vm.frame.ip < len(vm.code) {
        switch vm.code[vm.frame.ip] {
        case OpGetLocal:
          v := vm.stack[vm.frame.base+vm.next()]
          if v != 0 {
            vm.push(v)
          }
        case OpSetLocal:
          slot := vm.next()
          vm.stack[vm.frame.base+slot] = vm.stack[vm.sp-1]
        }
        vm.frame.ip++
      }
    }
    `
  expect run_engine(rows, code) == CommandResult {
    exit_code: 1,
    stdout: """
      vm.go:4: OpGetLocal: wrong height: changes it by 0, but `0 -> 1` promises 1
        vm.go:6: `v != 0` is false
      vm.go:9: OpSetLocal: wrong height: changes it by 0, but `1 -> 0` promises -1
      2 instructions: 2 wrong

      """,
  }
}

test "an index that may be below the base, or isn't the base plus a slot, is unchecked" {
  index = each(
    "frame.base - 1",
    "frame.base - n",
    "frame.base + n - 1",
    "n - frame.base",
    "frame.at(-1)",
    "frame.mark + 1",
    "block.base + 1",
    "frame.base + frame.mark",
    "frame.base + frame.base",
    "2 * frame.base",
    "frame.base + len(vm.stack)",
    "frame.base + value.Slot",
    "uint8(frame.base)",
    "uint32(frame.base) + ^uint32(0)",
    "n",
  )
  expect with_locals("0 -> 0", "_ = vm.stack[{index}]") == no_formula_at("vm.stack[{index}]")
}

test "a return, an index below the base and one from another field stay unchecked" with scenarios {
  rows = """
    dispatch VM.Run
    operand call VM.next 0..255
    locals Frame.base

    OpLeave: 0 -> 0
    OpCallee: 0 -> 1
    OpMarked: 0 -> 1
    """
  code = `
    func (vm *VM) Run() {
      for vm.frame.ip < len(vm.code) {
        switch vm.code[vm.frame.ip] {
        case OpLeave:
          vm.sp = vm.frame.base
        case OpCallee:
          vm.push(vm.stack[vm.frame.base-1])
        case OpMarked:
          vm.push(vm.stack[vm.frame.mark+1])
        }
        vm.frame.ip++
      }
    }
    `
  expect run_engine(rows, code) == CommandResult {
    exit_code: 3,
    stdout: """
      vm.go:5: OpLeave: unchecked: `vm.sp = vm.frame.base` goes to a depth that has no formula
      vm.go:7: OpCallee: unchecked: `vm.stack[vm.frame.base-1]` goes to a depth that has no formula
      vm.go:9: OpMarked: unchecked: `vm.stack[vm.frame.mark+1]` goes to a depth that has no formula
      3 instructions: 3 unchecked

      """,
  }
}

test "an operand that's read as signed is a slot only where it isn't negative" {
  code = "vm.stack[frame.base+int(int8(n))]"
  expect with_locals("0 -> 0", "_ = {code}") == "{no_formula_at(code)}\n  when n is 128..255"
}

test "a slice from the base, and a height that's set from it, are unchecked in the same words" {
  body = each(
    `_ = vm.stack[frame.base:]`,
    `_ = vm.stack[frame.base : frame.base+n][0]`,
    `vm.stack = vm.stack[:frame.base]`,
    `vm.stack = append(vm.stack[:frame.base+1], nil)`,
  )
  expect with_locals("0 -> 0", body) == findings("0 -> 0", body, frames)
  expect with_locals("0 -> 0", body).starts_with("1: unchecked: ")
}

test "a loop that goes up from the base may leave the locals" {
  (body, code) = each(
    (`for i := frame.base; i < len(vm.stack); i++ { _ = vm.stack[i] }`, "vm.stack[i]"),
    (`for i := 0; vm.sp > 0; i++ { _ = vm.stack[frame.base+i] }`, "vm.stack[frame.base+i]"),
    (`at := frame.base + 1; for range n { _ = vm.stack[at]; at-- }`, "vm.stack[at]"),
  )
  expect with_locals("0 -> 0", body).starts_with(no_formula_at(code))
}

test "the base of a struct that only has the same fields is another field" {
  twin = `type Saved Frame; var saved Saved`
  expect with_locals("0 -> 0", `_ = vm.stack[frame.base]`, twin) == "right"
  expect with_locals("0 -> 0", `_ = vm.stack[saved.base]`, twin)
    == no_formula_at("vm.stack[saved.base]")
}

test "a handler that indexes no local gets the same report with the line as without" {
  body = `at := frame.mark; if vm.sp > 0 { at = frame.base }; vm.pop(); vm.pc = at`
  expect with_locals("0 -> 0", body) == findings("0 -> 0", body, frames)
}

test "a row with a count on jump may use locals" {
  row = "0 -> 1, 0 on jump\njump field VM.pc"
  expect with_locals(row, `if v := *vm.local(n); v == nil { vm.pc = n } else { vm.push(v) }`)
    == "right"
}

const setters = `
  type Entry interface{ enter() }
  var (entry Entry; kept = &frame.base)
  func (f *Frame) enter() { f.base -= 3 }
  func sink(depth int) { if depth > 0 { sink(depth - 1) } else { frame = &Frame{} } }
  func later() { defer frame.enter() }
  `

test "a base that the instruction may have set itself can't hide a dig" {
  change = each(
    `frame.base = len(vm.stack) - 3`,
    `frame.base--`,
    `frame = &Frame{base: len(vm.stack) - 3}`,
    `*frame = Frame{len(vm.stack) - 3, 0, nil}`,
    `frame = []*Frame{{base: -1}}[0]`,
    `*kept = -1`,
    `fmt.Sscan("-1", &frame.base)`,
    `frame.enter()`,
    `entry.enter()`,
    `sink(n + 1)`,
    `later()`,
  )
  expect with_locals("0 -> 0", "{change}; _ = vm.stack[frame.base]", setters)
    == no_formula_at("vm.stack[frame.base]")
  expect with_locals("0 -> 0", "for range 2 \{ _ = vm.stack[frame.base]; {change} }", setters)
    == no_formula_at("vm.stack[frame.base]")
  expect with_locals("0 -> 0", "base := frame.base; {change}; _ = vm.stack[base]", setters)
    == "right"
}

test "a frame that was there before has its locals after a switch to it" {
  change = each(`frame = frame.parent`, `*frame = calls[0].Frame`, `frame.mark++`, `block.base = 0`)
  expect with_locals("0 -> 0", "{change}; _ = vm.stack[frame.base]", setters) == "right"
}

test "a function that the table vouches for leaves the base alone" {
  expect with_locals("0 -> 0\nassume sink: 0 -> 0", `sink(n); _ = vm.stack[frame.base]`, setters)
    == "right"
}

test "a struct that's converted to a frame has a base that the instruction has set" {
  made = `g := struct{ base, mark int; parent *Frame }{len(vm.stack) - 1, 0, nil}; f := Frame(g)`
  expect with_locals("0 -> 0", "{made}; _ = vm.stack[f.base]") == no_formula_at("vm.stack[f.base]")
}

test "a converted frame leaves only its own instruction unchecked" with scenarios {
  rows = """
    dispatch VM.Run
    locals Frame.base

    OpThis: 0 -> 1
    OpUnder: 0 -> 1
    """
  code = `
    func (vm *VM) Run() {
      for _, op := range vm.code {
        switch op {
        case OpThis:
          vm.push(vm.stack[vm.frame.base])
        case OpUnder:
          g := struct{ ip, base int }{0, vm.sp - 1}
          f := Frame(g)
          vm.push(vm.stack[f.base])
        }
      }
    }
    `
  expect run_engine(rows, code) == CommandResult {
    exit_code: 3,
    stdout: """
      vm.go:9: OpUnder: unchecked: `vm.stack[f.base]` goes to a depth that has no formula
      2 instructions: 1 right, 1 unchecked

      """,
  }
}

test "however a frame is made, its base is no way to a local" {
  made = each(
    `f := Frame(Twin{base: -1})`,
    `f := (*Frame)(&FIELDS{base: -1})`,
    `var f Frame = FIELDS{base: -1}`,
    `var g FIELDS = Twin{base: -1}; var f Frame = g`,
    `f := FIELDS{base: -1}`,
    `f := []FIELDS{{base: -1}}[0]`,
    `type Own FIELDS; f := Frame(Own{base: -1})`,
    "f := Frame(spare)",
    "f := Frame(value.Make(-1))",
    "f := new(Frame)",
  ).replace("FIELDS", `struct{ base, mark int; parent *Frame }`)
  body = each(
    "{made}; _ = vm.stack[f.base]",
    "_ = vm.stack[func() int \{ {made}; return f.base }()]",
    "unread := func() \{ {made} }; unread(); _ = vm.stack[frame.base]",
  )
  twin = each("", "type Twin Frame; var spare Twin")
  if twin == "" and (made.contains("Twin") or made.contains("spare")) { return }

  expect with_locals("0 -> 0", body, twin).ends_with("goes to a depth that has no formula")
  expect with_locals("0 -> 0", "f := Frame(*frame); _ = vm.stack[f.base]", twin) == "right"
}
