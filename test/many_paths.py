#!/usr/bin/env python3
"""Runs the built program on single statements that have a billion paths."""
from switches import audit

# However the parts of one statement are put together, a fault after it is reported in good time.
FLAGS = "".join(f"a{i}, b{i} := host.Flags()\n" for i in range(30))
SHAPES = [
    ("if REST {}", "(a# || b#) && REST", "true"),
    ("if REST {}", "(a# || b#) && (REST)", "true"),
    ("if REST {}", "(a# && b#) || (REST)", "false"),
    ("_ = REST", "!a# == (REST)", "true"),
    ("_ = REST", "host.Sum(bit(vm), REST)", "0"),
    ("_ = REST", "host.Sum(REST, bit(vm))", "0"),
    ("switch { REST }", "case a# && b#: ; REST", "default:"),
]
for statement, link, end in SHAPES:
    for i in range(30):
        statement = statement.replace("REST", link.replace("#", str(i)))
    body = f"{FLAGS}{statement.replace('REST', end)}\nvm.push(0)"
    code, lines = audit([body], ["0 -> 0"], "func bit(vm *VM) int { if vm.pc > 0 { return 1 }; return 0 }", seconds=60)
    assert code in (1, 3), (link, lines)
