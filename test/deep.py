#!/usr/bin/env python3
"""Runs the built program on code that's nested very deeply."""
from switches import audit

for body in [" else ".join(f"if len(vm.code) == {i} {{}}" for i in range(8000)), "vm.push(n" + "+n" * 90_000 + ")"]:
    code, lines = audit([body], ["0 -> 0"], seconds=10)
    assert code in (0, 1, 2, 3), (code, lines)
