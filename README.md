# Opcode Stack Audit
Checks that each instruction handler of a scripting engine, written in Go, pushes and pops what its table promises, on every path.

Build it with `stet build`, which needs Go 1.23 or later and a C compiler. That writes tmp/main, and the folder tmp/main.foreign that has to stay beside it. Give it the table, and then all the files of the engine's package:

    $ tmp/main example/ops.table example/*.go
    example/vm.go:73: OpNot: too deep: reaches down 2, but `1 -> 1` takes only 1
    example/vm.go:83: OpCall: wrong height: changes it by -argc - 1, but `argc + 1 -> 1` promises -argc
      example/vm.go:48: `ok` is true
      example/vm.go:51: `result != nil` is false
    example/vm.go:88: OpSpread: unchecked: `for _, item := range vm.pop().([]any)` is a loop that can't be counted
    example/ops.table:14: OpTypeOf: no handler
    9 instructions: 5 right, 2 wrong, 1 unchecked, 1 without a handler

The indented lines say which branches lead to a finding, and for which operands if not for all.

| Exit code | Meaning |
|-|-|
| 0 | Every instruction is right. |
| 1 | A handler is wrong, missing, or not in the table. |
| 2 | The input couldn't be read, or the report couldn't be written. |
| 3 | Nothing is known to be wrong, but something is unchecked. |

## The table
It begins with the engine's layout, and then has a line for each instruction. `#` starts a comment.

    stack VM.stack
    dispatch VM.Run
    operand field Instr.Arg 0..255
    error return error

    OpAdd: 2 -> 1                         # takes two values, and leaves one
    OpCall(argc): argc + 1 -> 1           # names its operand
    OpObject(pairs in 1..9): 2*pairs -> 1 # has a range of its own

| Line | Meaning |
|-|-|
| `stack VM.stack` | The field that holds the values. Its length is the height, unless one of the next two is given. |
| `height VM.sp` | The field that counts the values. |
| `top VM.sp` | The field that has the top value's index. |
| `dispatch VM.Run` | A function whose switch has a case for each instruction. The code around the switch counts too, for one round of its loop. |
| `dispatch handlers` | Or a global array or map of functions, such as `{OpAdd: opAdd}`. |
| `operand parameter 0..255` | The operand is the handler's last parameter, and has this range. |
| `operand variable arg 0..255` | Or it's this variable, as it is at the switch. |
| `operand field Instr.Arg 0..255` | Or it's this field of the instruction that's being run. |
| `operand call VM.readByte 0..255` | Or it's what the handler's first call of this returns. |
| `error return error` | A return is an error if its last result has this type and can't be nil. `error return false` works too. |
| `error call panic` | A call of this function, such as `panic` or `VM.throw`, is an error, and the instruction ends there. |
| `error goto failed` | So is a handler's jump to this label. |
| `assume VM.call(argc): argc + 1 -> 1` | Trust that this function has this effect, in terms of its parameter `argc`, and don't read it. |

Helpers such as `push` and `pop` need no declaration, since they're summarized from their code. Use `assume` for one that's reported as unchecked, such as a call back into the interpreter, or the methods of a stack that has a type of its own.

## What it can follow
A formula is a whole multiple of the operand plus a whole number. A loop is counted if its number of rounds is such a formula, and each round changes the height by the same fixed amount.

Anything else that may affect the stack is **unchecked**: other loops, recursion, `goto`, `select`, a closure or a deferred call that uses the stack, an index that isn't measured from the top, and code that's given the machine or the whole stack but can't be read.

A condition on the operand is solved exactly. Any other is taken both ways, so a report may name a path that the engine's data never takes.

It takes these on trust: the table's `assume`, `operand` and `error` lines; that the stack holds at least what an instruction takes; that `int` has 64 bits and the height doesn't overflow; that other packages only use the stack when they're passed the machine; and that a call through an interface or a function value runs one of the package's own functions, if any fits.

## What's proved, and what's tested
Proved, for every input:
- Given the least and the most that a path changes the height by, the comparison with the table finds every operand in range for which the height can be wrong, and names no other. The same solver decides for which operands a depth is too great. Its numbers have no size limit.
- Given a return's last result, it's excused only if the table declares errors, and that result is known to be false or not nil.
- Every instruction in the table gets a verdict, which says whether a handler was found for it.
- The exit code of an audit is 0 just when every instruction has a handler with no findings, and every handler that was found is in the table.

Only tested: reading the table and the Go source, finding the handlers, following their paths, summarizing helpers, counting loops, and writing the report. So the heights, depths and results that the proved parts are given are only tested. Beside the examples in src/, test/against_go.py has Go run 400 random handlers down their paths, and checks that the audit misses nothing and reports nothing false about them. test/large.py audits 5,000 instructions, which takes about two seconds.
