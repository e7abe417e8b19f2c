import ./audits { report_on }

const machine = `
  const Op = 0
  type Frame struct{ base, ip int; op byte; fn *Function }
  type Function struct{ code []byte; size int }
  type Instr struct{ op, a, b int; more struct{ c int }; rest []int }
  type VM struct {
  	stack, words, globals []int
  	data    []byte
  	program []Instr
  	other   []isa.Instr
  	frame   *Frame
  	ip, op  int
  }
  var decode [256]int
  func (f *Frame) code() []byte { return f.fn.code }
  func (vm *VM) next() int { vm.ip++; return int(vm.frame.code()[vm.ip-1]) }
  func at(list []byte, i int) int { return int(list[i]) }
  `

fn status(rows: Str, code: Str) -> Text {
  report = report_on(
    "stack VM.stack\nlocals Frame.base\n{rows}\nOp: 0 -> 0",
    "package vm; import (\"encoding/binary\"; \"example.com/isa\")\n{code}\n{machine}",
  )
  if report.ends_with("goes to a depth that has no formula\n1 instruction: 1 unchecked\n") {
    "unchecked"
  } else {
    report.trim().trim_prefix("1 instruction: 1 ")
  }
}

// `head` is the dispatch switch, with any statements before it.
fn slot_status(head: Str, slot: Str, operand: Str = "") -> Text {
  body = "{head} \{ case Op: vm.stack[vm.frame.base + {slot}] = 0 }"
  status("dispatch VM.Run\n{operand}", "func (vm *VM) Run() \{ for \{ {body} } }")
}

test "a slot may be read from the list that the opcode comes from" {
  (head, slot) = each(
    ("switch vm.words[vm.ip]", "vm.words[vm.ip+1]"),
    ("switch vm.words[vm.ip] & 255", "vm.words[vm.ip:][1]"),
    ("vm.op = vm.words[vm.ip]; switch vm.op", "vm.words[vm.ip+1]"),
    ("switch vm.next()", "vm.next()"),
    ("switch vm.next()", "int(vm.frame.fn.code[vm.ip])"),
    ("code := vm.frame.code(); switch code[vm.ip]", "at(vm.frame.fn.code, vm.ip+1)"),
    ("code := vm.frame.code(); switch isa.Opcode(code[vm.ip])", "int(code[vm.ip+1])"),
    ("raw := vm.data[vm.ip]; switch decode[raw]", "int(vm.data[vm.ip+1])"),
    ("switch binary.BigEndian.Uint16(vm.data[vm.ip:])", "int(vm.data[vm.ip+2])"),
  )
  expect slot_status(head, slot) == "right"
}

test "a slot may be any field of an instruction" {
  head = each("ins := vm.program[vm.ip]; switch ins.op", "ins := &vm.program[vm.ip]; switch ins.op")
  slot = each("ins.a", "ins.b", "ins.more.c", "ins.rest[1]", "vm.program[vm.ip+1].a")
  expect slot_status(head, slot, each("", "operand field Instr.a 0..255")) == "right"
}

test "a number from anywhere else is no slot" {
  head = each("switch vm.words[vm.ip]", "vm.op = vm.words[0]; switch vm.op", "switch vm.next()")
  slot = each(
    "vm.globals[vm.words[vm.ip+1]]",
    "int(vm.data[0])",
    "at(vm.data, 0)",
    "vm.ip",
    "int(vm.frame.op)",
    "vm.frame.fn.size",
    "vm.program[0].a",
    "vm.stack[vm.frame.base]",
  )
  expect slot_status(head, slot) == "unchecked"
}

test "a later operand is a slot unless operands may be negative" {
  (range, expected) = each(("0..255", "right"), ("-128..127", "unchecked"))
  expect slot_status("switch vm.op", "0*vm.next() + vm.next()", "operand call VM.next {range}")
    == expected
  head = "ins := vm.program[vm.ip]; switch ins.op"
  expect slot_status(head, "vm.program[0].a", "operand field Instr.a {range}") == expected
}

test "a registry's code is where its keys come from, or else any list of bytes" {
  (run, slot, expected) = each(
    ("handlers[vm.words[vm.ip]](vm)", "vm.words[vm.ip+1]", "right"),
    ("handlers[vm.words[vm.ip]](vm)", "int(vm.data[vm.ip+1])", "unchecked"),
    ("", "int(vm.data[vm.ip+1])", "right"),
    ("", "vm.words[vm.ip+1]", "unchecked"),
  )
  handlers =
    "var handlers = [...]func(*VM)\{Op: func(vm *VM) \{ vm.stack[vm.frame.base + {slot}]++ }}"
  expect status("dispatch handlers", "{handlers}\nfunc (vm *VM) Run() \{ {run} }") == expected
}
