# Notes
## Rules that must always hold
README.md's known limits say where the program still falls short of these.

1. An instruction is never passed if some path, for some operand, leaves another height than its row promises for the way that path went, jumping or not.
2. An instruction is never passed if it digs deeper than promised, even if it puts everything back or ends in an error.
3. Formulas are compared exactly, for every operand in range. Nothing is sampled, rounded or left to overflow.
4. No exit is excused unless the table declares it an error, and never one whose error may end up nil.
5. What the audit can't follow, such as a loop that it can't count, is reported as unchecked. It's never passed.
6. Every instruction in the table gets a verdict, and one that lacks a handler is reported.
7. An instruction is never passed because the code that runs for it is elsewhere: in a shortcut before the switch, in another interpreter loop of the dispatch function, or in a handler that another store has put in place of its own.
8. No instruction is blamed for a branch that a comparison of its opcode with a constant rules out.
9. With a `locals` line, an instruction that only gets or sets locals, and pushes and pops what its row says, is right.
10. A number that has been changed, or that belongs to another instruction, is never taken for the operand.

## Other rules
### The table and the source
- A `jump` or a `locals` line may come before or after the rows.
- Imports aren't read, so type errors are ignored, but a name that's declared twice is refused. Build tags aren't looked at. Files that end in `_test.go` are skipped.

### Heights and loops
- A handler may take less than it promises, if its final height is right. One for `2 -> 1` that only pops once agrees.
- A loop needs no count if each of its rounds leaves the stack as high as it found it, as a walk up a prototype chain does.
- A loop that has a count but whose rounds differ is followed round by round: to its end if it's fixed at 64 or fewer, and otherwise just for the operands that make it run once. Mistakes found that way are wrong, and the rest is unchecked.
- A statement that reads the height beside a call that changes it, as `vm.stack[vm.sp-1] = vm.pop()` does, is unchecked, since Go leaves the order open.
- An index that's below the base for some of a path's operands leaves that path unchecked for all of them.

### Errors and panics
- An exit that isn't excused is compared with the table like any other. That includes a call of `panic`, and a `continue` or a `break` of the dispatch loop.
- A deferred call that may panic is an exit where its function returns, even with an error, and is reported at the `defer`. One that the dispatch function defers before its switch is no exit if it may also recover.
- A helper's panic is no exit if the helper always defers a function that always calls `recover` itself, does so before anything that may panic, and defers nothing that may panic.
- An error counts as not nil if it was tested, or was just made by `errors.New`, `fmt.Errorf`, `new` or a literal, and has only been in the functions' own variables since. So does a constant, and a global that starts as a literal or one of the first two calls and never changes. An error from another package, such as `io.EOF`, has to be tested or wrapped.
- In deferred code, so does the error that's already in the result, a value that passed a type assertion, one whose type is no pointer or interface, `errors.Join` of one of those and more, and what a helper makes of them. Such code may clear the error if it has a `goto`, or if a pointer to the result goes anywhere but to a parameter of the package's own functions.

### Handlers
- If none of a dispatch function's switches may use the stack, the one that names the most instructions is audited anyway.
- A switch's `default` handles no instruction, and nor does a registry's `nil`.
- An instruction that's registered twice has both handlers audited, even by two stores of the whole registry if the later one has every instruction of the earlier.
- An instruction's first handler is its first case or registry entry in the source, with the files in the order that they're given.
- A store of the whole registry loses an instruction unless that's registered again: in that store, further on in its function or in all of its callers, in a later `init` of the same file, or in code that only runs after start-up. It loses nothing if it comes straight after a test that the registry is nil or empty, or if it's the only store that makes a nil one and its function has at most one call.
- Where one store wipes out another's entry, just the instructions in those stores are unchecked, at the last such store in the source. No `assume` line vouches for it.
- An instruction is followed up to each audited switch, even one that has no case for it. It's unchecked if it has changed the height or may have jumped by then.
- A switch with no loop is followed with its whole function. But beside another interpreter's loop, a statement only counts if it mentions a variable that the switch tests or sets.

### The opcode
- The opcode is whatever is sure to equal the switch's tag: the same variable, field, element or arithmetic, with no store in between that may reach it, or a copy. Where two opcodes' numbers aren't known, neither is their order, and a disagreement that depends on it is unchecked.
- In `if op == OpHalt || vm.stop { return }`, the exit is OpHalt's, and the interrupt is nobody's. So they are if the condition is put in a flag, or sets one by an `if`. But a flag that the opcode may have picked by a switch, a loop or an early return always depends on it.
- Where a branch never gets to the switch and the opcode picks what it does to the stack, its exit belongs to every instruction, even one that it has no code for.
- A test of what the opcode may be made from, such as the word that it's packed in or its value before a change, depends on the opcode but can't be decided. A test of the operand's variable, of another field of the instruction or of the program counter doesn't depend on it.

### The operand
- With `operand field`, the instruction that's being run is the variable that the switch's opcode comes from, as it was when that was read, or the one that's passed to a function which runs a single instruction. After a store that may reach it, its opcode or its operand is unknown, except in a plain copy. A function that may make such a store counts as using the stack.
- A store to the operand's variable is part of decoding it if its value may get to the switch, going by the exits and the function's own flags on the way. So `if vm.fast { arg++ }` is, if it goes on to the switch. A copy or a shortcut has the operand only after the last such store, and after the end of any branch in which such a store reads the variable.
- A variable of an imported type holds the operand only if the table names it or it takes its type from the operand, as by `:=`, and none of its methods is used.
- Where another package's number is cut short as it's converted, as in `uint8(code.ReadUint16(…))`, the count is unchecked for all of the path's operands, even those that fit. Once it has a type that's known it's followed exactly, so `byte(arg)` after `arg := int(…)` may make a handler wrong.

### Jumps
- The wrong height of a path that may or may not jump is only reported where the row's two counts are the same, and doesn't say which way it went.
- One path that may jump, in any audited switch, is enough to rule out "never jumps".
- `jump variable` names the innermost variable of that name at each switch or handler, even a global or one that a closure shares. It's refused only if none of them has one.
- A struct with just the same fields as a counter's may be one, so a store to its field of that name, other than a step, may or may not jump. So may adding over half of an unsigned counter's range, or storing an unknown value once a path's constants were dropped among too many paths.

### Other ways to the stack
- If any code in the package puts a slice of the stack, or a pointer to it or its height, in a field, a global or a variable that a closure shares, then every read of that is unchecked. The elements of all lists, maps and channels count as one such place for each type, and so do the values in all interfaces. What's stored through a pointer may be in anything of its type whose address is taken. A function's own variable may hold one, unless it's a handler's parameter or was declared before the dispatch loop.
- Another package may call any exported method of what it's handed, but `fmt` and `log` call only `Error`, `Format`, `GoString`, `String` and `Write`. An interface may hold any type that the package ever puts in one of that type.

### Limits on effort
- A handler is unchecked if it has over 4,096 different paths at once, or takes over 200,000 steps to follow. Past 256 paths, what's known of their variables may be dropped. A helper that can't use the stack is passed over, with unknown results, if it can't be followed or takes over 1,000 steps. For a row with a count on jump, one that may jump gets the handler's steps.
- To find what depends on the opcode, helpers are traced for 2,000 steps from each call before the switch, and 100 after it. Past that, what a helper returns or stores may depend on all that it reads, and it knows the opcode only as an argument.
- A file whose syntax tree is over 6,000 deep is refused. A handler whose statements, expressions and calls go too deep together, which takes about 1,600 `if`s, is unchecked as taking too long to follow.
