# A map of the source
An audit has four stages, which main.stet runs in this order. The tests of x.stet are in x.tests.

**1. Read the input.**
- promises reads the table.
- syntax is the Go source as a small tree, and members says which part of a value an expression names. syntax.go builds the tree, from what gopackage/ works out about names and types. Nothing changes it after that.

**2. Match the table with the source.** engine does this once, and answers questions about the whole package.

| To find | See |
|-|-|
| which functions lead to which | call_graph |
| what's tracked in each variable | kinds |
| each instruction's handlers | handlers, with rounds for switches and registry for lists |
| the program counters and jump calls | jump_signs |
| the frame's base, and the engine's code | locals, bytecode, origins |
| errors that deferred code can't clear, and panics that it stops | lasting_errors, recovery |

**3. Follow each path through each handler.** walk does this, and makes a record. paths has what's known on one path, along with progress and jump_state. gaps has the reasons for giving up.

| To follow | See these parts of walk |
|-|-|
| a handler, from its entrance to its exits | dispatch, which asks excused_exits about errors |
| Go's own constructs | walk itself for statements, expressions, conditions, loops, calls |
| the stack, the operand and the locals | stack, operands, slots |
| whether a path jumps | jump_tracking |
| what a test of the opcode means for a path | marks, by the rules in shortcuts and jump_attribution |

Each round is first studied once, for all of its instructions. opcode finds which expressions are the opcode or depend on it, by trace, terms and dependence. routes finds where the switch can still be reached from, and decoding finds the stores that give the operand.

**4. Compare the record with the table.** verdict and compare do this, and report writes the result. Most of the claims are here.

The arithmetic is in linear, formula and offset, and graph has the search that the others share. Two test files have helpers for the rest: audits.tests audits some source, and main.tests runs the whole command.

## Words
| Word | What it means here |
|-|-|
| round | One turn of a loop. A `Round` is that of an interpreter's loop, with its dispatch switch. |
| shortcut | Code before the switch that a test of the opcode leads to. |
| jump | A move of the engine's program counter, as the table's `jump` lines describe it. |
| attribution | Whose a jump is, where a path now stands. |
| ending, escape | How code is left by a `return`, a `break` or a `continue`: an `Ending` in the walk, which also has panics, and an `Escape` in the trace. |
| frame | One of the engine's own frames. A call of a Go function in the trace is an *activation*. |
| slot | A local's number, which is added to the frame's base. |
| place | A variable, a field or some elements that a store may change. |
| holder | Something that a slice or a pointer comes from or goes to. The Go side finds these among its *cells*, which keep any kind of value. |
