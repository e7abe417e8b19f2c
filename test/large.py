#!/usr/bin/env python3
"""Runs the built program on an engine far larger than a real one, and on code that's hard to follow."""
from switches import audit

# One of 5,000 instructions is wrong, for one of four billion operands.
bodies = ["for range n { if vm.pop() > 0 { vm.pc++ } }\nvm.push(0)"] * 5000
bodies[1234] += "\nif n == 3_000_000_000 { vm.pop() }"
code, lines = audit(bodies, ["n -> 1"] * 5000)
assert code == 1 and lines[1:] == ["  when n is 3000000000", "5,000 instructions: 4,999 right, 1 wrong"], lines

# So is one of 5,000 that may jump in any round of a loop.
bodies = ["vm.pc++\nfor range n { if vm.pop() > 0 { vm.pc = n; vm.push(0); vm.pop() } }"] * 5000
bodies[1234] += "\nif n == 3_000_000_000 { vm.pc--; vm.push(0) }"
code, lines = audit(bodies, ["n -> 0, 0 on jump"] * 5000, settings="jump field VM.pc\n")
assert code == 1 and " when it jumps, " in lines[0] and lines[1] == "  when n is 3000000000", lines
assert lines[-1] == "5,000 instructions: 4,999 right, 1 wrong", lines

deep = [
    "vm.push(vm.pop()" + " + vm.pc" * 5000 + ")",
    " else ".join(f"if vm.pc == {i} {{ vm.push(vm.pop()) }}" for i in range(1000)),
    "f0(vm)",
]
chain = "".join(f"func f{i}(vm *VM) {{ f{i + 1}(vm) }}\n" for i in range(1000))
code, lines = audit(deep, ["1 -> 1"] * 3, chain + "func f1000(vm *VM) { vm.push(vm.pop()) }")
assert (code, lines) == (0, ["3 instructions: 3 right"]), lines

code, lines = audit(["for range 2 {" * 40 + "vm.push(0)" + "}" * 40], ["0 -> 0"])
assert code == 3 and lines[0].endswith("takes too long to follow"), lines

# A list takes time in proportion to its length, wherever it's written.
for statement, item in [("_ = []int{ITEMS}", "#,"), ("_ = map[int]int{ITEMS}", "#: 0,"), ("host.Sum(ITEMS)", "n,")]:
    items = "".join(item.replace("#", str(i)) for i in range(100_000))
    code, lines = audit([statement.replace("ITEMS", items)], ["0 -> 0"], seconds=20)
    assert code == 0, (statement, lines)

# One of 5,000 that use locals may go below the base.
bodies = ["vm.stack[vm.pc+n] = vm.stack[vm.pc]\nvm.push(vm.stack[vm.pc+1])"] * 5000
bodies[1234] += "\nif n > 0 { vm.stack[vm.pc+n-1]++ } else { vm.stack[vm.pc-1]++ }"
code, lines = audit(bodies, ["0 -> 1"] * 5000, settings="locals VM.pc\n", seconds=60)
assert code == 3 and lines[1:] == ["  when n is 0", "5,000 instructions: 4,999 right, 1 unchecked"], lines
