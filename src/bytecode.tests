import ./audits { report_on }

const machine = `
  const Op = 0
  type Frame struct{ base, ip int; op byte; fn *Function }
  type Function struct{ code []byte; size int }
  type Instr struct{ op, a, b int; more struct{ c int }; rest []int }
  type VM struct {
  	stack, words, globals []int
  	data    []byte
  	program []Instr
  	other   []isa.Instr
  	bytes   isa.Instructions
  	frame   *Frame
  	ip, op  int
  }
  var decode [256]int
  func (f *Frame) code() []byte { return f.fn.code }
  func (vm *VM) next() int { vm.ip++; return int(vm.frame.code()[vm.ip-1]) }
  func twice(n int) int { return 2 * n }
  func at(list []byte, i int) int { return int(list[i]) }
  `

fn status(rows: Str, code: Str) -> Text {
  report = report_on(
    "stack VM.stack\nlocals Frame.base\n{rows}\nOp: 0 -> 0",
    "package vm; import (\"encoding/binary\"; \"example.com/isa\")\n{code}\n{machine}",
  )
  if report.ends_with("goes to a depth that has no formula\n1 instruction: 1 unchecked\n") {
    "unchecked"
  } else {
    report.trim().trim_prefix("1 instruction: 1 ")
  }
}

// `head` is the dispatch switch, with any statements before it.
fn slot_status(head: Str, slot: Str, operand: Str = "") -> Text {
  body = "{head} \{ case Op: vm.stack[vm.frame.base + {slot}] = 0 }"
  status("dispatch VM.Run\n{operand}", "func (vm *VM) Run() \{ for \{ {body} } }")
}

test "a slot may be read from the list that the opcode comes from" {
  (head, slot) = each(
    ("switch vm.words[vm.ip]", "vm.words[vm.ip+1]"),
    ("switch vm.words[vm.ip] & 255", "vm.words[vm.ip:][1]"),
    ("vm.op = vm.words[vm.ip]; switch vm.op", "vm.words[vm.ip+1]"),
    ("switch vm.next()", "vm.next()"),
    ("switch vm.next()", "int(vm.frame.fn.code[vm.ip])"),
    ("code := vm.frame.code(); switch code[vm.ip]", "at(vm.frame.fn.code, vm.ip+1)"),
    ("code := vm.frame.code(); switch isa.Opcode(code[vm.ip])", "int(code[vm.ip+1])"),
    ("raw := vm.data[vm.ip]; switch decode[raw]", "int(vm.data[vm.ip+1])"),
    ("switch binary.BigEndian.Uint16(vm.data[vm.ip:])", "int(vm.data[vm.ip+2])"),
  )
  expect slot_status(head, slot) == "right"
}

test "a slot may be any field of an instruction" {
  head = each("ins := vm.program[vm.ip]; switch ins.op", "ins := &vm.program[vm.ip]; switch ins.op")
  slot = each("ins.a", "ins.b", "ins.more.c", "ins.rest[1]", "vm.program[vm.ip+1].a")
  expect slot_status(head, slot, each("", "operand field Instr.a 0..255")) == "right"
}

test "a number from anywhere else is no slot" {
  head = each("switch vm.words[vm.ip]", "vm.op = vm.words[0]; switch vm.op", "switch vm.next()")
  slot = each(
    "vm.globals[vm.words[vm.ip+1]]",
    "int(vm.data[0])",
    "at(vm.data, 0)",
    "vm.ip",
    "int(vm.frame.op)",
    "vm.frame.fn.size",
    "vm.program[0].a",
    "vm.stack[vm.frame.base]",
  )
  expect slot_status(head, slot) == "unchecked"
}

test "a later operand is a slot unless operands may be negative" {
  (range, expected) = each(("0..255", "right"), ("-128..127", "unchecked"))
  expect slot_status("switch vm.op", "0*vm.next() + vm.next()", "operand call VM.next {range}")
    == expected
  head = "ins := vm.program[vm.ip]; switch ins.op"
  expect slot_status(head, "vm.program[0].a", "operand field Instr.a {range}") == expected
}

test "a registry's code is where its keys come from, or else any list of bytes" {
  (run, slot, expected) = each(
    ("handlers[vm.words[vm.ip]](vm)", "vm.words[vm.ip+1]", "right"),
    ("handlers[vm.words[vm.ip]](vm)", "int(vm.data[vm.ip+1])", "unchecked"),
    ("", "int(vm.data[vm.ip+1])", "right"),
    ("", "vm.words[vm.ip+1]", "unchecked"),
  )
  handlers =
    "var handlers = [...]func(*VM)\{Op: func(vm *VM) \{ vm.stack[vm.frame.base + {slot}]++ }}"
  expect status("dispatch handlers", "{handlers}\nfunc (vm *VM) Run() \{ {run} }") == expected
}

// `a` and `b` are bytes of the code, and `word` is a wider number from it.
fn worked_out(slot: Str) -> Text {
  reads = "word, n := uint32(vm.next()), vm.next(); a, b := vm.data[vm.ip+1], vm.data[vm.ip+2]"
  slot_status("{reads}; switch vm.data[vm.ip]", slot, "operand call VM.next 0..255")
}

test "a slot may be put together from several numbers in the code, or be part of one" {
  slot = each(
    "(int(a)<<8 | int(b))",
    "int(uint16(a)<<8 + uint16(b))",
    "int(a)*256 + int(b)",
    "int(word >> 8 & 0xff)",
    "int(uint8(word))",
    "int(word) / 16 % 16",
    "int(a + 1)",
    "n + 1 - 1",
    "vm.next() >> 4",
    "vm.next() & 15",
    "int(uint8(vm.next() * 9))",
  )
  expect worked_out(slot) == "right"
}

test "a number that's worked out from the code is no slot if it may be negative" {
  slot = each(
    "n - 1",
    "int(a) - int(b)",
    "-n",
    "^n",
    "int(int8(a))",
    "int(int32(word)) >> 8",
    "int(int16(a)<<8 | int16(b))",
    "n << 56 >> 56",
    "n * -1",
    "int(a + 1) - 1",
    "int(uint(n - 1))",
    "(n | vm.ip)",
  )
  expect worked_out(slot) == "unchecked"
}

test "another package's function may read a slot from the code" {
  (slot, expected) = each(
    ("int(binary.BigEndian.Uint16(vm.data[vm.ip+1:]))", "right"),
    ("isa.ReadSlot(vm.data, vm.ip+1)", "right"),
    ("twice(isa.ReadSlot(vm.data, vm.ip+1))", "right"),
    ("int(int16(binary.BigEndian.Uint16(vm.data[vm.ip+1:])))", "unchecked"),
    ("isa.ReadSlot(vm.data, vm.ip+1) - 1", "unchecked"),
    ("isa.Sum(vm.globals)", "unchecked"),
    ("isa.Negate(n)", "unchecked"),
  )
  expect worked_out(slot) == expected
}

test "the code and its instructions may have imported types" {
  head = each(
    "ins := vm.other[vm.ip]; slot := ins.A; switch ins.Op",
    "ins := vm.bytes; slot := isa.ReadUint8(ins[vm.ip+1:]); switch isa.Opcode(ins[vm.ip])",
    "word := vm.bytes[vm.ip]; slot := word >> 8; switch word & 255",
  )
  expect slot_status(head, "int(slot)") == "right"
}

test "an error from a function that's given the code is still known to be one" {
  run = `
    func (vm *VM) Run() error { for { switch vm.data[vm.ip] { case Op:
    	if err := isa.Check(vm.data); err != nil { vm.stack = append(vm.stack, 0); return err }
    	vm.stack[vm.frame.base] = 0
    } } }
    `
  expect status("dispatch VM.Run\nerror return error", run) == "right"
}

test "a loop may go over slots that are listed in the code" {
  (list, expected) = each(("vm.words[vm.ip+1:][:3]", "right"), ("vm.globals", "unchecked"))
  body = "for _, slot := range {list} \{ vm.stack[vm.frame.base+slot] = 0 }"
  run = "func (vm *VM) Run() \{ for \{ switch vm.words[vm.ip] \{ case Op: {body} } } }"
  expect status("dispatch VM.Run", run) == expected
}
