#!/usr/bin/env python3
"""Runs the built program on an engine far larger than a real one, and on code that's hard to follow."""
import os
import subprocess

PRELUDE = """package vm
type VM struct { stack []int; code []int; pc int }
func (vm *VM) push(v int) { vm.stack = append(vm.stack, v) }
func (vm *VM) pop() int { v := vm.stack[len(vm.stack)-1]; vm.stack = vm.stack[:len(vm.stack)-1]; return v }
"""


def audit(bodies, promises, helpers="", seconds=None):
    constants = "".join(f"const Op{op} = {op}\n" for op in range(len(bodies)))
    clauses = "".join(f"case Op{op}:\n{body}\n" for op, body in enumerate(bodies))
    with open("vm.go", "w") as file:
        file.write(f"{PRELUDE}{constants}func (vm *VM) step(op, n int) {{ switch op {{\n{clauses}}} }}\n{helpers}")
    with open("ops.table", "w") as file:
        file.write(f"stack VM.stack\ndispatch VM.step\noperand parameter 0..{2**32 - 1}\n")
        file.writelines(f"Op{op}(n): {promise}\n" for op, promise in enumerate(promises))
    run = subprocess.run([os.environ["PROGRAM"], "ops.table", "vm.go"], stdout=subprocess.PIPE, text=True, timeout=seconds)
    return run.returncode, run.stdout.splitlines()


# One of 5,000 instructions is wrong, for one of four billion operands.
bodies = ["for range n { if vm.pop() > 0 { vm.pc++ } }\nvm.push(0)"] * 5000
bodies[1234] += "\nif n == 3_000_000_000 { vm.pop() }"
code, lines = audit(bodies, ["n -> 1"] * 5000)
assert code == 1 and lines[1:] == ["  when n is 3000000000", "5,000 instructions: 4,999 right, 1 wrong"], lines

deep = [
    "vm.push(vm.pop()" + " + vm.pc" * 5000 + ")",
    " else ".join(f"if vm.pc == {i} {{ vm.push(vm.pop()) }}" for i in range(1000)),
    "f0(vm)",
]
chain = "".join(f"func f{i}(vm *VM) {{ f{i + 1}(vm) }}\n" for i in range(1000))
code, lines = audit(deep, ["1 -> 1"] * 3, chain + "func f1000(vm *VM) { vm.push(vm.pop()) }")
assert (code, lines) == (0, ["3 instructions: 3 right"]), lines

code, lines = audit(["for range 2 {" * 40 + "vm.push(0)" + "}" * 40], ["0 -> 0"])
assert code == 3 and lines[0].endswith("takes too long to follow"), lines

# However the parts of one statement are put together, a fault after it is reported in good time.
FLAGS = "".join(f"a{i}, b{i} := host.Flags()\n" for i in range(30))
SHAPES = [
    ("if REST {}", "(a# || b#) && REST", "true"),
    ("if REST {}", "(a# || b#) && (REST)", "true"),
    ("if REST {}", "(a# && b#) || (REST)", "false"),
    ("_ = REST", "!a# == (REST)", "true"),
    ("_ = REST", "host.Sum(bit(vm), REST)", "0"),
    ("_ = REST", "host.Sum(REST, bit(vm))", "0"),
    ("switch { REST }", "case a# && b#: ; REST", "default:"),
]
for statement, link, end in SHAPES:
    for i in range(30):
        statement = statement.replace("REST", link.replace("#", str(i)))
    body = f"{FLAGS}{statement.replace('REST', end)}\nvm.push(0)"
    code, lines = audit([body], ["0 -> 0"], "func bit(vm *VM) int { if vm.pc > 0 { return 1 }; return 0 }", seconds=60)
    assert code in (1, 3), (link, lines)

# A list takes time in proportion to its length, wherever it's written.
for statement, item in [("_ = []int{ITEMS}", "#,"), ("_ = map[int]int{ITEMS}", "#: 0,"), ("host.Sum(ITEMS)", "n,")]:
    items = "".join(item.replace("#", str(i)) for i in range(100_000))
    code, lines = audit([statement.replace("ITEMS", items)], ["0 -> 0"], seconds=20)
    assert code == 0, (statement, lines)
