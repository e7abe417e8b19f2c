# Opcode Stack Audit
A scripting engine that runs on a stack usually has a table of how many values each instruction takes from the stack and leaves there. If a handler pops one value too many on a rare path, the engine goes wrong much later and somewhere else. This command finds such handlers in an engine that's written in Go, without running it. It follows each path through each handler and its helpers, and reports the paths that disagree with the table.

## Run an audit
Build the command with `stet build`, which needs Go 1.23 or later and a C compiler. That writes tmp/main, and the folder tmp/main.foreign that has to stay beside it.

The folder example/ has a toy engine with some mistakes in it. This is its table, example/ops.table:

    stack VM.stack
    dispatch VM.Run
    operand field Instr.Arg 0..255
    error return error

    OpConst:          0 -> 1
    OpAdd:            2 -> 1
    OpSwap:           2 -> 2
    OpNot:            1 -> 1
    OpObject(pairs):  2*pairs -> 1
    OpCall(argc):     argc + 1 -> 1
    OpSpread(count):  1 -> count
    OpReturn:         1 -> 0
    OpTypeOf:         1 -> 1

Give the command the table, and then all the files of the engine's package:

    $ tmp/main example/ops.table example/*.go
    example/vm.go:73: OpNot: too deep: reaches down 2, but `1 -> 1` takes only 1
    example/vm.go:83: OpCall: wrong height: changes it by -argc - 1, but `argc + 1 -> 1` promises -argc
      example/vm.go:48: `ok` is true
      example/vm.go:51: `result != nil` is false
    example/vm.go:88: OpSpread: unchecked: `for _, item := range vm.pop().([]any)` is a loop that can't be counted
    example/ops.table:14: OpTypeOf: no handler
    9 instructions: 5 right, 2 wrong, 1 unchecked, 1 without a handler

Each finding names an instruction and the code to look at. The indented lines under it say which branches lead there, and for which operands if not for all.

- **Too deep** means that the handler uses a value below those that it takes, which is called a *dig*. That fails even if the final height is right. OpNot peeks at the second value, when it means the top one.
- **Wrong height** means that a path leaves another number of values than the table promises. OpCall pushes nothing if the function that it called returned nothing.
- **Unchecked** means that the audit couldn't follow some code, so you have to check that by hand. OpSpread pushes the items of a list whose length isn't known.
- **No handler** means that the table has an instruction that the engine lacks. A handler that the table lacks is reported as **not in the table**.

| Exit code | Meaning |
|-|-|
| 0 | Every instruction is right. |
| 1 | A handler is wrong, missing, or not in the table. |
| 2 | The input couldn't be read, or the report couldn't be written. |
| 3 | Nothing is known to be wrong, but something is unchecked. |

## Write a table
A table begins with the engine's layout, and then has a row for each instruction. `#` starts a comment.

A row has the name of the instruction's constant, how many values it takes and how many it leaves. A count may be a formula in the instruction's *operand*, such as its number of arguments. The table is refused if a count can be negative.

    OpAdd: 2 -> 1                         # takes two values, and leaves one
    OpCall(argc): argc + 1 -> 1           # names its operand
    OpObject(pairs in 1..9): 2*pairs -> 1 # has a range of its own
    OpAnd: 1 -> 0, 1 on jump              # leaves one if it jumps, and none if not

Every table needs a `stack` line and a `dispatch` line. Add an `operand` line if a row names its operand, and an `error` line for each way that a handler fails. A path that ends in a declared error may leave the stack at any height, and no other path may.

| Line | Meaning |
|-|-|
| `stack VM.stack` | The field that holds the values. Its length is the height, unless one of the next two is given. |
| `height VM.sp` | The field that counts the values. |
| `top VM.sp` | The field that has the top value's index. |
| `dispatch VM.Run` | A function with a switch that has a case for each instruction, or with [several](#several-switches). The code around the switch counts too, for one round of its loop. |
| `dispatch handlers` | Or a global array or map of functions, such as `{OpAdd: opAdd}`. |
| `operand parameter 0..255` | The operand is the handler's last parameter, and has this range. |
| `operand variable arg 0..255` | Or it's this variable, as it is at the switch. |
| `operand field Instr.Arg 0..255` | Or it's this field of the instruction that's being run. |
| `operand call VM.readByte 0..255` | Or it's what the handler's first call of this returns. |
| `error return error` | A return is an error if its last result has this type and the audit can tell that it isn't nil, as after `if err != nil`. Deferred code may wrap or replace it, but mustn't be able to clear it. `error return false` works too. |
| `error call panic` | A call of this function, such as `panic` or `VM.throw`, is an error, and the instruction ends there. |
| `error goto failed` | So is a handler's jump to this label. |
| `jump field Frame.ip` | This field, in any value of its type, is a program counter. See [Jumps](#jumps). |
| `jump variable pc` | So is the variable of this name at the switch, or a handler's parameter. |
| `jump call VM.branch` | Each call of this function is a jump. Its use of the stack counts like any other's. |
| `locals Frame.base` | This field, in any value of its type, has the index of the running function's first local. See [Locals](#locals). |
| `assume VM.call(argc): argc + 1 -> 1` | Trust that this function has this effect, in terms of its parameter `argc`, and don't read it. |

Helpers such as `push` and `pop` need no line, since the audit reads their code. Use `assume` for one that's reported as unchecked, such as a call back into the interpreter, or the methods of a stack that has a type of its own.

## What's proved, and what's only tested
The audit works in two stages. First it follows each path through a handler, and makes a *record* of how the path ends, whether it has jumped, each dig, and each *gap* where the audit can't go on. Then it compares that record with the table.

The comparison is proved. **That the record is true to the Go code is only tested**, so a pass isn't a proof that a handler is right.

These are proved, for every record:
- Every instruction in the table gets a verdict, which says whether a handler was found for it. Each handler that was found for it is followed.
- Every wrong height, dig and gap in the record is in the verdict, for each operand that it can happen with, in any round of a loop.
- A wrong height or a dig is only called unchecked if the record doubts that its path exists.
- A path's height is compared with the count for the way that it went, jumping or not. If the record can't say which, the path is unchecked for each operand where the two counts differ.
- If there are no digs or gaps, and each path ends at the promised height by a formula with no loop's counter in it, nothing is reported but "never jumps" or "may or may not jump".
- The exit code of an audit is 0 just when every instruction has a handler with no findings, and every handler that was found is in the table. It's 1 just when a verdict has a wrong height, a dig or "never jumps", or a handler is missing or not in the table. Otherwise it's 3.

Apart from [a few single steps](#the-steps-that-are-proved), the rest is only tested. That includes reading the table and the source, finding the handlers, following their code and writing the report. It also includes telling which values are the operand, the opcode or a local's index, which errors can't be nil, and which code jumps. [Some of the tests](#the-scripts) have Go run thousands of random handlers, and compare what those really do with the audit's report.

## Known limits
### A faulty handler may pass
The audit may call an instruction right in each of these cases, so check them by hand if your engine has them.

- **A slot from another list passes as a local if a helper reads both that list and the code.** Once `at(list, i)` is used on `vm.code` and on `vm.offsets`, `vm.stack[base+vm.offsets[n]]` passes, even if it's below the base.
- **A slot that's signed in the source is trusted not to be negative.** `base+int(code[ip+1])` passes where the code is an `[]int8`, and so does a slot from `binary.Varint`.
- **A store to a copy of the frame counts as a jump.** With a value receiver, as in `func (f Frame) jump(t int) { f.ip = t }`, a handler that never really jumps is held to its count on jump.
- **Two kinds of shortcut aren't audited.** `if op == OpInc { vm.pop(); continue }` is missed if it comes before a registry's `handlers[op](vm)`, or if the switch is in a small retry loop of its own. So is such a test in any outer loop, even one that's made by a `goto`.
- **A fast path that changes the opcode is nobody's.** After `if op == OpInc && vm.fast { op = OpAdd }`, OpInc's row isn't compared with what OpAdd's case does.
- **A second interpreter in a function of its own isn't read.** With `if vm.debug { vm.runDebug(); return }` before the loop, nothing in `runDebug` is audited, and the report doesn't say so.
- **A case whose label isn't a constant's name is skipped without a word,** as `case OpDrop|0x80:` and `case 9:` are.
- **An assumed function may set the frame's base unseen.** If it does `vm.frame.base = vm.sp - 3`, a later `vm.stack[vm.frame.base]` digs three deep, and passes as a local.
- **An assumed method counts on any machine, if this one is an argument.** With `assume VM.resume: 0 -> 1`, `vm.child.resume(vm)` counts as a push, though it pushes on the child's stack.
- **An assumed function may fetch the operand unseen.** With `operand call VM.next`, if an assumed function calls `next`, the handler's own call after that is still taken for the operand.

### A sound handler may be called wrong
- **Some errors that can't be nil aren't excused.** That's so for one that's returned from a field, as in `if vm.err != nil { return vm.err }`, for a global that starts as `new(E)`, and for a conversion such as `Code(n)` or `Msg(text)`. Put the error in a variable of the handler's own, and test that.
- **`error return` with an imported type excuses nothing,** although a line such as `error return *fs.PathError` is accepted.
- **A test of the operand's bits, remainder or quotient may be taken both ways.** So with `arg&1 != 0`, `arg%2 == 1` or `arg/2 > 200`, a report may name a path that no operand takes.

### A sound handler may be unchecked
- **Some locals aren't recognized.** That's so if the slot is put together in a loop, as a varint is, or is masked with `&^`, or if the base is in a variable that a closure sets.
- **Two other harmless things aren't followed.** One is a loop that only a `break` ends, as in `for i := 0; ; i++ { if i >= arg { break }; vm.pop() }`. The other is `log.Println(in)` under `operand field`, if the instruction has a `String` method that reads its operand. `log.Println(in.String())` passes.

## The finer rules
You only need these once a report surprises you. NOTES.md has the rules that are finer still.

### Operands from another package
Another package may decode the operand, as in `arg := int(binary.BigEndian.Uint16(…))` or `operand call code.ReadUint16`. The width of its type isn't known, so convert it before any arithmetic. A count is unchecked if it's worked out in that type, or goes from there to one that may not hold it.

### Jumps
A row may end with what the instruction leaves when it jumps. It takes the same either way. A path that jumps is compared with that second count, and any other with the first. Declared errors are excused, even after a jump, and each audited switch is held to the same row. A row without `on jump` is audited alike whether or not its handler jumps.

    vm.go:23: OpAnd: wrong height: changes it by -1 when it jumps, but `1 -> 1` promises 0
    vm.go:29: OpOr: wrong height: changes it by 0 when it doesn't jump, but `1 -> 0` promises -1
    vm.go:35: OpNext: never jumps, but the table says that it can
    vm.go:41: OpScan: unchecked: `fmt.Sscan(vm.text, &vm.ip)` may or may not jump

A dig quotes the first effect. An instruction "never jumps" if nothing in it is unchecked, and no path but an error's can jump.

The table says what a jump is, in any number of `jump` lines. It's refused if it has `on jump` with no such line or in an `assume`, or if a `jump` line names something that the source doesn't have.

- A store that adds a constant of zero or more to a counter only *steps* over operands, as `ip++`, `ip += 2` and `ip = ip + 1` do. The constant or the sum may come through variables and helpers. Any other store is a jump, including one that adds the operand.
- Making a new frame isn't a store, and nor is switching to another: `vm.frame = &Frame{…}`, `append(vm.frames, f)`, `vm.frames[n] = Frame{…}`.
- A path jumps if it does so at least once, in its handler or in a helper at any remove, even one that never uses the stack. A function that's assumed, or that fetches the operand, jumps only if a `jump call` line names it.
- A pointer to a counter is followed through variables and helpers. If the variable in a `jump` line is a pointer, as in `pc *int`, what it points to is the counter.
- Outside the switch's cases, a jump counts only under a test of the opcode, as in a shortcut. So the loop's own `pc += width[op]` isn't one, even after `if op == OpNop { continue }`. Code in a helper or after the switch is also under a test if it follows `if op != OpAnd { return }`.

If the two counts differ, the instruction is **unchecked** where a path with no sure jump has one of these:
- code that isn't followed, such as a closure in a variable, a call through an interface, recursion or a deferred call, that may make a jump call or any store to a counter but a plain step like `ip += 2`
- another package that's given a frame or a pointer to a counter
- a pointer to a counter that's put in a field, a global or a list, or a store through one that was kept, unless that's a step
- a store of a whole frame, as in `*frame = saved`, unless it puts a new one in a list or a field
- a store that adds an imported constant, or a constant to a copy that may be out of date or another frame's, as in `at := vm.ip; vm.next(); vm.ip = at + 3`
- a jump outside the cases under a test that can't be decided, such as `if isJump[op]`, or after a guard on a range, such as `if op < OpJump { return }`

The rules have these limits:
- A number that's kept in a field, a global variable or a list, or that a call which isn't followed returns, is no constant. So `vm.ip += vm.width` is a jump, and so is `vm.ip = vm.nextIP`.
- Putting back an earlier copy of a counter is a jump, and so is storing a copy that a loop has changed. So is `a.ip = b.ip + 1`, unless some code sets `a` to `b` or `b` to `a`, when it's unchecked.
- A flag that a case sets isn't the opcode, so `if taken { pc = to }` after the switch is no jump. Write `jump variable taken` for such an engine. Nor is a store a jump if it's on the only side of a test that leads on to the switch.

### Locals
With a `locals` line, an element of the stack at the base, alone or plus a slot number, is a local, as in `vm.stack[frame.base+slot]`. Reading or writing one takes nothing from the stack, leaves nothing on it and isn't reported. The rest of the handler is audited as ever, so `OpGetLocal: 0 -> 1` still has to push once. A second `locals` line is refused, and so is one that names a field that the source doesn't have.

- A slot number is a constant, the operand, a counted loop's counter or a number that's read from the code. It may be worked out from those, as in `n - 1`, `hi<<8 | lo` or `word >> 8`, so long as the audit can tell that the index doesn't fall below the base.
- The code is the lists that opcodes or the `operand call` are fetched from, and whatever may share memory with them. If the package shows no such fetch, it's every list of bytes. An instruction's fields are code too, and so is what another package returns when it's given the code, as `binary.BigEndian.Uint16(code[ip:])` is.
- The base, the slot and their sum may come through variables and helpers. A variable from before the dispatch loop, or a parameter of the dispatch function, counts if the package only ever gives it a base, or only numbers straight from the code, apart from starting it at 0, and no closure or pointer may change it.

These stay **unchecked**, as going to a depth that has no formula:
- setting the height from the base, as a return does, and a slice from the base
- an index that may be below the base, such as `base-1`, `base+n-1` where `n` may be 0, or `base+int(int8(b))`
- an index from any other field, or a slot from another field, the stack or its height
- a slot from a list that isn't taken for the code, though [some other lists are](#a-faulty-handler-may-pass)
- a base that's read after the instruction may have set one, by a store to that field or by making a frame: with `new`, a conversion, or a literal of any struct that has its fields. Switching to a frame that was already there is fine

The rules have these limits:
- The audit doesn't know how many locals there are. It trusts that each slot is one of them, and that a number from the code isn't negative, unless it's an operand whose range says that it may be.
- Only a test of the operand narrows a slot. So `if b > 0 { … base+b-1 … }` is unchecked for any other number in the code.
- An imported constant is no slot, and nor is a number that has been through a field or another package's arithmetic. A variable that a loop moves on from the base, as in `for i := base; i < end; i++`, is unchecked too.
- A registry's handler has to find the base in its field. Of its integer parameters, only the operand is a slot.

### Before the switch
An exit before the switch that depends on the opcode, such as `if op <= OpPop { continue }`, belongs to each instruction that can take it, and is compared with that instruction's row. If the audit can't tell whether an instruction takes it, as under `if vm.skip[op]`, and the exit would disagree with the row, that instruction is unchecked.

An exit that doesn't depend on the opcode, such as a check for an interrupt, belongs to no instruction, even after an unrelated test of the opcode. If it has changed the height and isn't an error, each instruction that can get there is unchecked.

- Dependence is followed through variables, fields, elements, helpers and earlier branches, but only within one round. So a flag that was worked out in an earlier round, or is kept by another package, doesn't count.
- A shortcut has the operand once all of it has been decoded. If it then changes the variable, as by `arg++`, it's held to the new number.
- The instruction is the one that reaches the switch. One that's passed over by fetching again, as a prefix is, isn't audited for that.
- A branch that swaps the opcode for a constant, as in `if op == OpNop { vm.pop(); op = OpPop }`, counts for the instructions that take it and for the one that they become. That one may have been any opcode before, so it's held to every earlier branch, even another swap's.

### Several switches
Of the dispatch function's switches that may use the stack, the one that names the most instructions is audited, with one round of its loop. So is every other switch on instructions that's outside that round and may use the stack, such as that of a second loop for debugging. An instruction needs a case in only one of them, and gets one verdict for all. A switch that can't use the stack, such as a verifier's, is left alone, and its cases handle nothing.

- A switch may use the stack if it mentions the stack or its height, or calls something that does, or if the rest of its round may change them. So a loop that has forgotten *all* its pushes and pops is taken for a verifier.
- Any other switch inside a round is only followed as part of that round, unless it's outside the clauses and has a loop of its own that fetches opcodes.
- A switch in a closure counts, and so does one in a function that another loop calls directly. One that's further away isn't read.
- If another loop changes the stack and compares opcodes with no switch on them, the instructions that it names are unchecked. So they are if a closure does that, or a function that such a loop calls directly.
- A loop counts even if it has a `select`, or is made by a `goto` to an earlier label.
- If a switch's loop is over an iterator that may do more with the stack than read its height, the instructions are unchecked.
- Code outside these loops belongs to no instruction, and nor does the rest of an outer loop.

### What it can follow
A formula is a whole multiple of the operand plus a whole number. A loop is counted if its `range` or its condition gives it such a formula for its number of rounds, and each round changes the height by the same fixed amount.

Anything else that may affect the stack is **unchecked**:
- other loops, recursion, `goto` and `select`
- a closure or a deferred call that uses the stack
- a handler that may recover from a panic, or a helper that may and that uses the stack
- a panic that a helper may or may not recover, if that exit would disagree with the table
- a registry whose entries may be replaced, as by `handlers[op] = f`. If that code only fills in the unused entries, vouch for its function, as in `assume fillGaps: 0 -> 0`
- entries in a registry under two names for one number, and a store of the whole registry that wipes out another's entry
- an index that isn't measured from the top, unless it's a [local](#locals)
- a slice of the stack, or a pointer to it or its height, that's kept in a field, a global, a list or an interface, or that was made before the instruction began
- a store of a whole struct that may be the machine
- a way around the dispatch switch that changes the height, and doesn't depend on the opcode
- code that can't be read, and is given the machine, the whole stack, or a function or a value whose exported methods use the stack

Statements, expressions and calls can be nested 1,000 deep, within the limits on paths and effort that NOTES.md gives. Past that depth a handler may be unchecked, or its file refused with exit code 2.

A comparison of two formulas in the operand, such as `2*n > 5`, is solved exactly. So is a comparison of the instruction's own opcode with a constant, anywhere in the round, once the opcode has been fetched and while nothing may change it. Any other condition is taken both ways, so a report may name a path that the engine's data never takes. That includes a test of a flag that a loop has changed.

The audit doubts that a path exists after a test of a loop's counter, a comparison of opcodes whose numbers aren't known, a shortcut that couldn't be decided, or a panic that may be recovered. A fault on such a path is unchecked, and not wrong.

### What it takes on trust
- The table's `assume`, `operand`, `error`, `jump` and `locals` lines are true, and the stack holds at least what an instruction takes.
- `int` has 64 bits, and arithmetic on the height, a frame's base or a slot of 32 bits or more never wraps around.
- The registry is changed only by the package's own code, and each store to it is run.
- A call through an interface or a function value runs one of the package's own functions, if any fits. So the audit doesn't see an embedder's function that calls an exported `Pop`.
- Another package only uses the stack during a call that's given a way to it, as above. The audit doesn't look for one in a variable of an imported type or an interface that was stored in a list or a struct, or remember one that the package got earlier.
- No other goroutine uses the stack during an instruction.
- Another package doesn't keep a slice of the stack or a way to a program counter for later, and `unsafe` doesn't move a pointer along it.
- Another package doesn't change the instruction that's being run or the base of a frame that it's given, and its methods don't set the variable that they're called on to nil.
- Lists in two different fields or globals don't share memory with each other, where one holds opcodes.
- Opcodes whose numbers aren't known, such as imported ones, differ if their names do. An imported method doesn't change the variable that a switch tests.
- Only a call of `panic` panics, even if the dispatch function recovers and carries on. So a failed type assertion or a division by zero is no exit, and another package's function, even `log.Panic` or `os.Exit`, returns unless the table declares it an error.

## For a programmer
src/README.md is a map of the source.

### The steps that are proved
Each of these steps is proved by itself. That each is run where it should be, and is given the right facts, is only tested.
- **Formulas** add, subtract and scale exactly, with no limit on their size, and their bounds hold in every round of their loops.
- **Branches.** A comparison of two formulas never rules out the branch that a run would take. If they're constants, as opcodes are, or formulas in the operand alone, it takes no other branch.
- **Digs.** A use of the stack below what's promised, or a pop to there, is recorded as a dig for each operand that it can happen with. A position that isn't measured from the height is a gap, unless it's taken for a local.
- **Locals.** An index is taken for a local just when it's known to count from a base, and the least that it can be isn't below that base, for any of the path's operands. A local records nothing. That least value stays true when two numbers are added or a formula is subtracted. A formula in the height is no slot, and the sum of two bases is no local.
- **Errors.** A return is excused just when its last result is known to be false and the table has `error return false`, or it's known not to be nil and the table names its type.
- **Other exits** are all compared with the table, except one before the switch that isn't taken to depend on the opcode. That one is a gap if it has changed the height.
- **Jumps.** A path jumps just when it has a sure jump in code that's surely the instruction's, whatever comes before or after. It's taken not to jump just when all of its own code only steps.
- **"Never jumps".** If nothing else is found in its handlers, a row with a count on jump passes just when some path in the record may jump.
- **Helpers.** A function counts as using the stack if it names the stack's field or the height's, or calls one that does at any remove, unless the table describes it or a function on the way. Skipping a call of one records a gap. Skipping any other call that's taken to be able to panic records that exit.

### The scripts
Beside the tests in src/, these scripts try the built command.

| Script | What it checks |
|-|-|
| test/against_go.py | Go runs 2,200 random handlers down their paths, in ten engines that between them have every kind of height, dispatch, operand and error. The audit has to miss nothing, and report nothing false. |
| test/around_switch.py | Go runs 400 random engines, each with two interpreter loops that test the opcode and take shortcuts. No faulty instruction may pass, and each verdict has to be exact unless a condition can't be decided. |
| test/jumps.py | Go runs 1,500 random handlers that step and jump, in loops, helpers and shortcuts, with each kind of counter. The audit has to miss no wrong height for either way, and report none that's false unless it hangs on a flag. |
| test/locals.py | Go runs 2,000 random handlers that index from the base. None may pass that reads below it, or at a place that depends on the height or on other fields, and each that only uses plain slots has to pass. |
| test/ways_in.py | Go runs handlers that get at the machine or its stack in about 160 ways, alone and one inside another. None that's faulty may pass, and none that's sound may be called wrong. |
| test/large.py | It audits 5,000 instructions, plain, with jumps and with locals, which takes about two seconds each. |
| test/deep.py | Code that's nested in any of 15 ways, up to 40,000 deep, gets its answer within ten seconds of processor time, and a fault in it isn't passed. |
| test/many_paths.py | A statement with a billion paths gets a report in good time, and a fault after it isn't passed. |
