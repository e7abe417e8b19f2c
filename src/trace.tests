import ./engine { Engine }
import ./promises
import ./syntax { Go, SourceFile }

const declarations = `
  type VM struct { stack []int; code []byte; pc int; last Instr; stop bool }
  type Instr struct { op, arg byte }
  const Op = 0
  func (vm *VM) next() byte { vm.pc++; return vm.code[vm.pc-1] }
  func (vm *VM) peek() byte { return vm.code[vm.pc] }
  func (vm *VM) skip(n int) { if n > 0 { vm.pc++; vm.skip(n - 1) } }
  `

// Says whether `x` has the same term as the tag, which comes after this code.
fn is_tag(code: Str, tag: Str) -> Bool {
  run = "func (vm *VM) run() \{ for \{ {code}; _ = x; switch {tag} \{ case Op: } } }"
  text = "package vm; {run}\n{declarations}"
  rows = promises.parse("stack VM.stack\ndispatch VM.run\nOp: 0 -> 0")
  engine = Engine.new(Go.parse([SourceFile { name: "vm.go", text }]), rows)
  :clause(clause) = engine.handlers[0].code else panic("the handler is a clause")
  traced = trace(engine.program, engine.calls, clause.round)
  x = traced.activations[0].visits.last_where(
    visit => engine.program.expr(visit.expr).form is :variable(id)
      and engine.program.variable(id).name == "x"
  )
  x?.term == traced.tag
}

test is_tag {
  "x := vm.peek()", "vm.next()"                                 => true
  "x := vm.next()", "vm.next()"                                 => false
  "x := vm.next()", "int(vm.code[vm.pc-1])"                     => true
  "x := vm.pc", "byte(vm.pc)"                                   => false
  "x := vm.peek(); vm.stop = true", "vm.peek()"                 => true
  "x := vm.peek(); vm.skip(vm.pc)", "vm.peek()"                 => false
  `x := vm.peek(); if vm.stop { vm.pc++ }`, "vm.peek()"         => false
  `x := vm.peek(); if vm.stop { vm.pc++; return }`, "vm.peek()" => true
  "x := vm.peek(); _ = vm.stop && vm.next() > 0", "vm.peek()"   => false
  `x := vm.peek(); for vm.stop { vm.pc++ }`, "vm.peek()"        => false
  "x := vm.last.op; kept := vm.last; vm.last.op++", "kept.op"   => true
  "kept := vm.last; vm.last.op++; x := vm.last.op", "kept.op"   => false
}
