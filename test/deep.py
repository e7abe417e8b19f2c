#!/usr/bin/env python3
"""Runs the built program on code that's nested very deeply."""
from switches import audit

for body in [" else ".join(f"if len(vm.code) == {i} {{}}" for i in range(8000)), "vm.push(n" + "+n" * 90_000 + ")"]:
    code, lines = audit([body], ["0 -> 0"], seconds=10)
    assert code in (0, 1, 2, 3), (code, lines)


def nest(start, end):
    return lambda depth: (start * depth + "vm.push(0)" + end * depth, "")


def value(start, end):
    return lambda depth: (f"_ = {start * depth}vm.pushed(){end * depth}", "")


def helpers(each):
    """Nests calls, each of which is inside `each` blocks."""
    def code(depth):
        count = depth // each
        chain = (f"func f{i}(vm *VM) {'{' * each} f{i + 1}(vm) {'}' * each}\n" for i in range(count))
        return "f0(vm)", "".join(chain) + f"func f{count}(vm *VM) {{ vm.push(0) }}"
    return code


# However a stray push is nested, it's found at 1,000 levels, and it's never passed at any depth.
SHAPES = {
    "else if": lambda depth: ("if vm.pc == 0 {} else " * depth + "{ vm.push(0) }", ""),
    "if": nest("if vm.pc > 0 {", "}"),
    "block": nest("{", "}"),
    "switch": nest("switch vm.pc { case 1: ", "}"),
    "fallthrough": lambda depth: ("switch 0 {" + "".join(f"case {i}: fallthrough\n" for i in range(depth)) + "default: vm.push(0) }", ""),
    "sum": value("", "+n"),
    "and": lambda depth: ("_ = vm.pushed() > 0" + " && vm.pc > 0" * depth, ""),
    "parentheses": value("(", ")"),
    "argument": value("host.F(", ")"),
    "method": value("", ".F()"),
    "index": value("vm.code[", "]"),
    "literal": value("[]any{", "}"),
    "helper": helpers(1),
    "helper in blocks": helpers(500),
}
PUSHED = "\nfunc (vm *VM) pushed() int { vm.push(0); return 0 }"
for name, shape in SHAPES.items():
    for depth in (1000, 1600, 2900, 5900, 40_000):
        body, functions = shape(depth)
        code, lines = audit([body], ["0 -> 0"], functions + PUSHED, seconds=10)
        assert code in ((1,) if depth == 1000 else (1, 2, 3)), (name, depth, code)

# Loops inside loops are too much work long before that.
for depth in (1000, 1600, 40_000):
    code, lines = audit([nest("for vm.pc > 0 {", "}")(depth)[0]], ["0 -> 0"], seconds=10)
    assert code in (2, 3), (depth, code)

# Before the switch, the code is followed for every instruction, and searched for other interpreters.
for depth in (1000, 1600, 40_000):
    for before in [
        "if vm.pc == 0 { vm.push(vm.pop()) } else " * depth + "{}",
        "if vm.code[op] == 0 { return } else " * depth + "{}",
        "for vm.pc > 0 { switch vm.code[0] { case Op0: vm.pop(); " * (depth // 2) + "}}" * (depth // 2),
    ]:
        code, lines = audit([""], ["0 -> 1"], before=before, seconds=10)
        assert code in (1, 2, 3), (before[:60], depth, code)

# So are the stores to the operand's variable.
before = "f := false; " + "for vm.pc > 0 { f = vm.pc > 1; n++; " * 500 + "; if f { return } }" * 500
code, lines = audit([""], ["0 -> 1"], before=before, operand="variable n", seconds=10)
assert code in (1, 3), code
