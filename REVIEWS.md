# Reviews
## 2027-01-08, at feebc86
I ran the built program on about 200 handlers written by hand: ways to reach a local and to miss one, errors, hidden pops, loops, jumps, and shortcuts before the switch. The code was held as bytes, words, structs, a string and an imported type. I also put an engine inside each of ten of Go's own packages, of up to 29,000 lines, and none took over 1.3 seconds. Missing, repeated, linked, cut and CRLF files, bad `locals` lines and a full disk all got the right answer. Nothing panicked.

### Bugs, worst first
Each table begins with `stack VM.stack`, `height VM.sp` and `dispatch VM.Run`. `push` and `pop` are the usual ones.

**1. A faulty shortcut passes if it changes the operand's variable.** The table has `operand variable arg 0..255` and `OpDrop(n): n -> 0`.

    package vm
    const OpDrop = 1
    type VM struct{ stack []int; sp int; code []byte; fast bool }
    func (vm *VM) Run() {
        for pc := 0; pc < len(vm.code); pc += 2 {
            op, arg := vm.code[pc], int(vm.code[pc+1])
            if op == OpDrop && vm.fast { arg++; vm.sp -= arg; continue }
            switch op {
            case OpDrop: vm.sp -= arg
            }
        }
    }

- Right: wrong or unchecked, by rules 1, 2 and 7 in NOTES.md. With an operand of 2, Go takes `sp` from 10 to 7. The same shortcut written as `vm.sp -= arg+1` is reported.
- Got: `1 instruction: 1 right`, and exit code 0.
- `arg = vm.n; vm.sp -= arg` passes too. So does `in = prog[pc+1]; vm.sp -= in.Arg`, with `operand field`.
- The other way around, a sound shortcut `arg *= 2; vm.sp -= arg` for `2*n -> 0` gets "wrong height: changes it by -n".

**2. A number from another list passes as a slot, if a helper reads both it and the code.** The table has `operand call VM.next 0..255`, `locals Frame.base` and `OpGet: 0 -> 1`. `vm.code` and `vm.offsets` are separate `[]int`s.

    func at(list []int, i int) int { return list[i] }
    func (vm *VM) next() int { vm.frame.ip++; return at(vm.code, vm.frame.ip-1) }
    …
    switch vm.next() {
    case OpGet: vm.push(vm.stack[vm.frame.base+at(vm.offsets, vm.next())])

- Right: unchecked. README.md says so of a slot from "another list", and of an index that may be below the base.
- Got: right, and exit code 0. Even `vm.frame.base+at([]int{-3}, 0)` passes, which is always below the base. So does a plain `vm.offsets[vm.next()]` in the same engine.
- With `func u16(b []byte) uint16`, `u16(vm.data)` passes as a slot in an engine that also calls `u16(vm.code)`.

**3. Declared errors aren't excused when the dispatch function turns panics into errors.** The table has `error return error` and `OpDiv: 2 -> 1`.

    func (vm *VM) Run() (err error) {
        defer func() { if r := recover(); r != nil { err = fmt.Errorf("%v", r) } }()
        for {
            switch vm.next() {
            case OpDiv:
                b, a := vm.pop(), vm.pop()
                if b == 0 { return errors.New("division by zero") }
                vm.push(a / b)
            }
        }
    }

- Right: right. That return can't be nil, and the deferred code can only put another error in its place.
- Got: ``wrong height: changes it by -2, but `2 -> 1` promises -1``, and exit code 1. Nothing in the report points to the `defer`.
- The same comes of `defer vm.catch(&err)`, and of a deferred `if err != nil { err = fmt.Errorf("at %d: %w", vm.n, err) }`.

**4. Some errors that NOTES.md counts as not nil aren't excused.** Take the last engine without its `defer`, and make the error one of these:

    if vm.err != nil { return vm.err }                      // it was tested
    if b == 0 { vm.err = errors.New("x"); return vm.err }   // it was just made
    if b == 0 { return ErrNew }                             // var ErrNew error = new(E), never changed

- Right: right, for each.
- Got: wrong height, and exit code 1. For the first, the report itself says `` `vm.err!=nil` is true``.
- `return Code(a)` and `return Msg(fmt.Sprint(a))`, for error types that are an int and a string, get the same. They "can't be nil", as README.md asks, though NOTES.md doesn't list them.

**5. Some instructions that only get a local are unchecked.** The table is as in 2, and `vm.code` is a `[]byte`. Each handler ends with `vm.push(vm.stack[vm.frame.base+n])`.

    n := 0; for i := 0; i < 2; i++ { n = n<<8 | int(vm.code[vm.frame.ip+i]) }
    n := int(vm.code[vm.frame.ip+1] &^ 0x80)

- Right: right, by rule 11. Each slot is worked out from the code and can't be negative. The first passes with its two rounds written out, and the second as `& 0x7f`.
- Got: "goes to a depth that has no formula", and exit code 3. A helper that reads a varint in a loop gets the same.
- So does `vm.stack[base+vm.next()]`, with `base := vm.frame.base` and `reload := func() { base = vm.frame.base }` before the loop. README.md counts a variable that's only ever given a base.

### For the owner to decide
README.md allows each of these, but each lets a faulty handler pass with exit code 0.
- **A slot that's signed in the source is trusted not to be negative.** `base+int(code[ip+1])` passes where the code is an `[]int8`, and so does a slot from `binary.Varint`. Yet `base+int(int8(b))` is unchecked.
- **A store to a copy of the frame counts as a jump.** With Go's common slip of a value receiver, `func (f Frame) jump(t int) { f.ip = t }`, a handler for `1 -> 0, 1 on jump` never jumps and leaves a value behind, but is right.
- **Two kinds of shortcut aren't audited.** `if op == OpInc && vm.fast { vm.pop(); continue }` passes for `1 -> 1` if the switch is in a small retry loop of its own, although rule 7 seems to cover that. It also passes before a registry's `handlers[op](vm)`.
- **A fast path that changes the opcode is nobody's.** `if op == OpInc && vm.fast { op = OpAdd }` passes, though OpInc then takes 2 and its row says 1.
- **An assumed function may set the base unseen.** With `assume VM.enter: 0 -> 0`, where `enter` does `vm.frame.base = vm.sp - 3`, reading `vm.stack[vm.frame.base]` afterwards digs 3 deep and passes. So this gets around NOTES.md's second question.
