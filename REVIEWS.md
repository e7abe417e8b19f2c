# Reviews
Bugs 1 and 3 of the first review have been fixed, and so have 1 to 5 of the second. The rest are open.

## 2027-01-08, at feebc86
I ran the built program on about 200 handlers written by hand: ways to reach a local and to miss one, errors, hidden pops, loops, jumps, and shortcuts before the switch. The code was held as bytes, words, structs, a string and an imported type. I also put an engine inside each of ten of Go's own packages, of up to 29,000 lines, and none took over 1.3 seconds. Missing, repeated, linked, cut and CRLF files, bad `locals` lines and a full disk all got the right answer. Nothing panicked.

### Bugs, worst first
Each table begins with `stack VM.stack`, `height VM.sp` and `dispatch VM.Run`. `push` and `pop` are the usual ones.

**1. A faulty shortcut passes if it changes the operand's variable.** The table has `operand variable arg 0..255` and `OpDrop(n): n -> 0`.

    package vm
    const OpDrop = 1
    type VM struct{ stack []int; sp int; code []byte; fast bool }
    func (vm *VM) Run() {
        for pc := 0; pc < len(vm.code); pc += 2 {
            op, arg := vm.code[pc], int(vm.code[pc+1])
            if op == OpDrop && vm.fast { arg++; vm.sp -= arg; continue }
            switch op {
            case OpDrop: vm.sp -= arg
            }
        }
    }

- Right: wrong or unchecked, by rules 1, 2 and 7 in NOTES.md. With an operand of 2, Go takes `sp` from 10 to 7. The same shortcut written as `vm.sp -= arg+1` is reported.
- Got: `1 instruction: 1 right`, and exit code 0.
- `arg = vm.n; vm.sp -= arg` passes too. So does `in = prog[pc+1]; vm.sp -= in.Arg`, with `operand field`.
- The other way around, a sound shortcut `arg *= 2; vm.sp -= arg` for `2*n -> 0` gets "wrong height: changes it by -n".

**2. A number from another list passes as a slot, if a helper reads both it and the code.** The table has `operand call VM.next 0..255`, `locals Frame.base` and `OpGet: 0 -> 1`. `vm.code` and `vm.offsets` are separate `[]int`s.

    func at(list []int, i int) int { return list[i] }
    func (vm *VM) next() int { vm.frame.ip++; return at(vm.code, vm.frame.ip-1) }
    …
    switch vm.next() {
    case OpGet: vm.push(vm.stack[vm.frame.base+at(vm.offsets, vm.next())])

- Right: unchecked. README.md says so of a slot from "another list", and of an index that may be below the base.
- Got: right, and exit code 0. Even `vm.frame.base+at([]int{-3}, 0)` passes, which is always below the base. So does a plain `vm.offsets[vm.next()]` in the same engine.
- With `func u16(b []byte) uint16`, `u16(vm.data)` passes as a slot in an engine that also calls `u16(vm.code)`.

**3. Declared errors aren't excused when the dispatch function turns panics into errors.** The table has `error return error` and `OpDiv: 2 -> 1`.

    func (vm *VM) Run() (err error) {
        defer func() { if r := recover(); r != nil { err = fmt.Errorf("%v", r) } }()
        for {
            switch vm.next() {
            case OpDiv:
                b, a := vm.pop(), vm.pop()
                if b == 0 { return errors.New("division by zero") }
                vm.push(a / b)
            }
        }
    }

- Right: right. That return can't be nil, and the deferred code can only put another error in its place.
- Got: ``wrong height: changes it by -2, but `2 -> 1` promises -1``, and exit code 1. Nothing in the report points to the `defer`.
- The same comes of `defer vm.catch(&err)`, and of a deferred `if err != nil { err = fmt.Errorf("at %d: %w", vm.n, err) }`.

**4. Some errors that NOTES.md counts as not nil aren't excused.** Take the last engine without its `defer`, and make the error one of these:

    if vm.err != nil { return vm.err }                      // it was tested
    if b == 0 { vm.err = errors.New("x"); return vm.err }   // it was just made
    if b == 0 { return ErrNew }                             // var ErrNew error = new(E), never changed

- Right: right, for each.
- Got: wrong height, and exit code 1. For the first, the report itself says `` `vm.err!=nil` is true``.
- `return Code(a)` and `return Msg(fmt.Sprint(a))`, for error types that are an int and a string, get the same. They "can't be nil", as README.md asks, though NOTES.md doesn't list them.

**5. Some instructions that only get a local are unchecked.** The table is as in 2, and `vm.code` is a `[]byte`. Each handler ends with `vm.push(vm.stack[vm.frame.base+n])`.

    n := 0; for i := 0; i < 2; i++ { n = n<<8 | int(vm.code[vm.frame.ip+i]) }
    n := int(vm.code[vm.frame.ip+1] &^ 0x80)

- Right: right, by rule 11. Each slot is worked out from the code and can't be negative. The first passes with its two rounds written out, and the second as `& 0x7f`.
- Got: "goes to a depth that has no formula", and exit code 3. A helper that reads a varint in a loop gets the same.
- So does `vm.stack[base+vm.next()]`, with `base := vm.frame.base` and `reload := func() { base = vm.frame.base }` before the loop. README.md counts a variable that's only ever given a base.

### For the owner to decide
README.md allows each of these, but each lets a faulty handler pass with exit code 0.
- **A slot that's signed in the source is trusted not to be negative.** `base+int(code[ip+1])` passes where the code is an `[]int8`, and so does a slot from `binary.Varint`. Yet `base+int(int8(b))` is unchecked.
- **A store to a copy of the frame counts as a jump.** With Go's common slip of a value receiver, `func (f Frame) jump(t int) { f.ip = t }`, a handler for `1 -> 0, 1 on jump` never jumps and leaves a value behind, but is right.
- **Two kinds of shortcut aren't audited.** `if op == OpInc && vm.fast { vm.pop(); continue }` passes for `1 -> 1` if the switch is in a small retry loop of its own, although rule 7 seems to cover that. It also passes before a registry's `handlers[op](vm)`.
- **A fast path that changes the opcode is nobody's.** `if op == OpInc && vm.fast { op = OpAdd }` passes, though OpInc then takes 2 and its row says 1.
- **An assumed function may set the base unseen.** With `assume VM.enter: 0 -> 0`, where `enter` does `vm.frame.base = vm.sp - 3`, reading `vm.stack[vm.frame.base]` afterwards digs 3 deep and passes. So this gets around NOTES.md's second question.

## 2027-01-08, at b5c648b
A second look at the same code, away from locals. I ran the built program on about 200 engines written by hand: second interpreter loops, registries, ways to decode the operand, values and errors of imported types, deferred calls, odd loops, jumps, generics and a byte order mark. Go ran the main case of each bug below. Nothing panicked. Engines of up to 1,000 instructions, with wide switches in their helpers or 20 flags around the switch, took at most 7 seconds, and one inside a package of 395,000 lines took 12.

### Bugs, worst first
Each table has `stack VM.stack`, `height VM.sp` and, except in 4, `dispatch VM.Run`. `push` and `pop` are the usual ones.

**1. A faulty second loop passes if it has a `select`, or is made with `goto`.** The table has `OpDrop: 1 -> 0`.

    func (vm *VM) step() { vm.ip++; switch vm.code[vm.ip-1] { case OpDrop: vm.pop(); vm.pop() } }
    func (vm *VM) Run() {
        if vm.debug {
            for vm.ip < len(vm.code) { select { case <-vm.stop: return; default: vm.step() } }
            return
        }
        for _, op := range vm.code { switch op { case OpDrop: vm.pop() } }
    }

- Right: wrong or unchecked, by rules 5 and 7 in NOTES.md. With `debug` set, Go takes `sp` from 10 to 8. Without the `select`, it's reported.
- Got: `1 instruction: 1 right`, and exit code 0.
- It passes too if the `default` has `if op == OpDrop { vm.pop(); vm.pop() }`, or if that test is in a loop from `again:` to `goto again`.
- So does `for op := range vm.ops { switch op { … } }`, where the iterator `ops` does `if op == OpDrop { vm.pop() }` before it yields.

**2. A handler that uses the next instruction's operand passes, if the loop fetches ahead.** The table has `operand field Instr.Arg 0..255` and `OpDrop(n): n -> 0`.

    in := vm.prog[0]
    for pc := 1; pc < len(vm.prog); pc++ {
        op := in.Op
        in = vm.prog[pc]
        switch op {
        case OpDrop: vm.sp -= in.Arg
        }
    }

- Right: unchecked or wrong, by rules 1 and 2. NOTES.md says that the operand is unknown after a store to the instruction. On `{OpDrop, 2}, {0, 7}`, Go takes `sp` from 10 to 3.
- Got: right, and exit code 0. There's no shortcut here, unlike in the last review's first bug.

**3. An undeclared panic is missed if it's in a deferred call.** The table has `OpNeg: 1 -> 1`, and no `error` line.

    func (vm *VM) check() { if vm.debug { panic(1) } }
    func (vm *VM) neg(a int) int { defer vm.check(); return -a }
    …
    case OpNeg: vm.push(vm.neg(vm.pop()))

- Right: wrong or unchecked, by rule 4. Go leaves by the panic with `sp` one lower. Without the word `defer`, it's reported.
- Got: right, and exit code 0. So does `defer func() { if vm.debug { panic(1) } }()`.

**4. A registry passes when one store wipes out another's entry.** The table has `dispatch handlers`, `OpDrop: 1 -> 0` and `OpNil: 0 -> 1`.

    const OpDrop = 1
    const OpNil = 1
    var handlers [256]func(*VM)
    func init() { handlers[OpDrop] = func(vm *VM) { vm.pop() }; handlers[OpNil] = func(vm *VM) { vm.push(0) } }

- Right: wrong or unchecked, by rule 1 and README.md's "a registry whose entries may be replaced". Go compiles this slip, and OpDrop then pushes.
- Got: `2 instructions: 2 right`, and exit code 0.
- It's the same with different numbers, if two `init`s each do `handlers = map[int]func(*VM){…}` with one of the entries. In Go, OpDrop then has no handler (rule 6).

**5. The operand is lost if it comes from another package, as with `encoding/binary`.** The table has `operand variable arg 0..65535` and `OpDrop(n): n -> 0`.

    arg := int(binary.BigEndian.Uint16(vm.code[1:]))
    switch vm.code[0] {
    case OpDrop: vm.sp -= arg
    }

- Right: right. The operand is "this variable, as it is at the switch", and it passes when it's declared as `var arg int = …`.
- Got: "goes to a depth that has no formula", and exit code 3. A sound `if arg == 1 { vm.pop() }` for `OpDrop(n in 0..1)` gets exit code 1, with "when n is 0" and `` `arg == 1` is true``.
- `operand call code.ReadUint16` is accepted, but `n := int(code.ReadUint16(…)); vm.sp -= n` is unchecked too.

**6. A sound handler is called wrong if it tests a bit of its operand.** The table has `operand variable arg 0..255` and `OpDrop(n in 0..1): n -> 0`.

    case OpDrop: if arg&1 != 0 { vm.pop() }

- Right: right. README.md says "A condition on the operand is solved exactly".
- Got: too deep and wrong height, with "when n is 0" and `` `arg&1 != 0` is true``, and exit code 1.
- The same comes of `arg%2 == 1`, of `arg&0x80 != 0` for `0..127`, and of `arg/2 > 200` for `0..255`. The last two are never true.

**7. `error return` with an imported type is accepted, and excuses nothing.** The table has `error return *fs.PathError` and `OpDrop: 1 -> 0`, and `Run` returns that type.

    case OpDrop: if vm.debug { return &fs.PathError{} }; vm.pop()

- Right: right, since the result has that type and can't be nil. Refusing the line would do too.
- Got: wrong height, and exit code 1. Nothing in the report points to the table's line.

**8. Some sound handlers are unchecked (exit code 3), though README.md says that they can be followed.**
- With `operand field`, `log.Println(in)` "runs code that may use the stack" if `Instr` has a `String` method that only reads its own fields. As a trace before the switch, that holds up every instruction. `log.Println(in.String())` passes.
- `for i := 0; ; i++ { if i >= arg { break }; vm.pop() }` "can't be counted", though it has `arg` rounds that each pop once.

### For the owner to decide
Each of these lets a faulty handler pass with exit code 0, and README.md either allows it or doesn't say.
- **A second interpreter in a function of its own isn't read.** With `if vm.debug { vm.runDebug(); return }` at the top of `Run`, nothing in `runDebug` is audited, and the report doesn't say so.
- **A case whose label isn't a constant's name is skipped without a word.** `case OpDrop|0x80: vm.pop(); vm.pop()` and `case 9:` are neither audited nor "not in the table".
- **An assumed method counts on any machine, if this one is an argument.** With `assume VM.resume: 0 -> 1`, `vm.child.resume(vm)` passes for `0 -> 1`, though it pushes on the child's stack.
- **An assumed function may fetch the operand unseen.** With `operand call VM.next` and `assume VM.name: 0 -> 0`, where `name` calls `next`, `vm.name(); vm.sp -= vm.next()` passes for `n -> 0`. It drops by the second number.
