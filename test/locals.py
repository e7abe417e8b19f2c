#!/usr/bin/env python3
"""Compares the audit with the elements that random handlers really read.

Go runs each handler on several bytes of code, with two heights and two sets of other fields. One that
passes must never have read below the base, or at a place that depends on more than the base and the
code. One that only uses slots as the README gives them must pass. Pass a seed to try other handlers.
"""
import json
import random
import re
import subprocess
import sys

from engines import audit, build, write

HANDLERS = 2000

ENGINE = """package main

import "encoding/binary"

type Frame struct{ base, mark int }
type VM struct{ stack, globals []int; code []byte; sp, ip, got int; frame *Frame }

func (vm *VM) next() int { vm.ip++; return int(vm.code[vm.ip]) }
func (vm *VM) wide() int { return int(binary.BigEndian.Uint16(vm.code[1:])) }
func (vm *VM) lower() { vm.frame.base -= 2 }
func (f *Frame) at(slot int) int { return f.base + slot }
func plus(a, b int) int { return a + b }
"""

RUNNER = """package main

import ("encoding/json"; "fmt"; "os"; "strings")

const base = 1000

var stack = make([]int, 1<<16)

// Each element holds its own index. Past either end of the stack, the panic gives it.
func read(op int, code []byte, other int) (index int) {
	vm := &VM{stack: stack, globals: []int{other}, code: code, sp: 50000 + other, frame: &Frame{base, other}}
	defer func() {
		if failure := recover(); failure != nil {
			_, rest, _ := strings.Cut(fmt.Sprint(failure), "[")
			fmt.Sscanf(rest, "%%d", &index)
		}
	}()
	vm.run(op)
	return vm.got
}

func main() {
	for i := range stack { stack[i] = i }
	var isLocal [%d]bool
	for op := range isLocal {
		isLocal[op] = true
		for _, a := range []byte{0, 1, 127, 128, 255} {
			for _, b := range []byte{0, 1, 200, 255} {
				code := []byte{0, a, b, b, a, b, a, a, b, b, a, b, a, a, b, b, a}
				index := read(op, code, 7)
				if index < base || index != read(op, code, -300) { isLocal[op] = false }
			}
		}
	}
	json.NewEncoder(os.Stdout).Encode(isLocal)
}
"""

SLOTS = ["n", "three", "vm.next()", "int(vm.code[2])", "vm.wide()"]
STRAYS = ["vm.frame.mark", "vm.globals[0]", "vm.sp", "vm.frame.base"]
JOINS = ["(X + Y)", "plus(X, Y)", "(X | Y)", "(X & Y)", "(X << 4)", "(X >> 1)", "(X * 2)", "(X % 7)", "int(uint16(X))"]
RISKS = ["(X - Y)", "(X - 1)", "(-X)", "(^X)", "int(int8(X))", "int(int16(X) << 8)", "(X << 56 >> 56)", "int(byte(X) + 1)"]
INDEXES = ["vm.frame.base + X", "X + base", "vm.frame.at(X)", "plus(base, X) + Y"]
CHANGES = ["vm.lower()", "vm.frame.base = vm.sp - 1", "vm.frame = &Frame{base: vm.frame.mark}"]


def fill(rng, template, depth, is_plain):
    def number(_):
        if depth == 0 or rng.random() < 0.3:
            return rng.choice(SLOTS if is_plain else SLOTS * 4 + STRAYS)
        return fill(rng, rng.choice(JOINS if is_plain else JOINS + RISKS), depth - 1, is_plain)
    return re.sub("[XY]", number, template)


def handler(rng, is_plain):
    change = "" if is_plain or rng.random() < 0.9 else rng.choice(CHANGES)
    index = fill(rng, rng.choice(INDEXES), 2, is_plain)
    return f"n, three := vm.next(), 3; _, _ = n, three; {change}\nat := {index}; vm.got = vm.stack[at]"


def main():
    rng = random.Random(int(sys.argv[1]) if len(sys.argv) > 1 else 1)
    bodies = [handler(rng, op % 2 == 0) for op in range(HANDLERS)]
    constants = "".join(f"const Op{op} = {op}\n" for op in range(HANDLERS))
    clauses = "".join(f"case Op{op}: {body}\n" for op, body in enumerate(bodies))
    run = f"func (vm *VM) run(op int) {{ base := vm.frame.base; for range 1 {{ switch op {{\n{clauses}}} }} }}"
    write("engine/engine.go", ENGINE + constants + run)
    write("engine/runner.go", RUNNER % HANDLERS)
    settings = "stack VM.stack\nheight VM.sp\ndispatch VM.run\noperand call VM.next 0..255\nlocals Frame.base\n"
    write("engine/ops.table", settings + "".join(f"Op{op}: 0 -> 0\n" for op in range(HANDLERS)))
    build()

    is_local = json.loads(subprocess.check_output(["bin/engine"]))
    code, report = audit("engine", "engine.go")
    unchecked = {int(op) for op in re.findall(r": Op(\d+): unchecked: .* no formula\n", report)}
    print(report.splitlines()[-1], f"({is_local.count(False)} really stray)")
    mistakes = [f"passed: {body}" for op, body in enumerate(bodies) if not is_local[op] and op not in unchecked]
    mistakes += [f"not passed: {body}" for op, body in enumerate(bodies) if op % 2 == 0 and op in unchecked]
    assert not mistakes, "\n".join(mistakes)
    assert code == 3 and is_local.count(False) > HANDLERS / 10


main()
