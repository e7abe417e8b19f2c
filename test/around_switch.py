#!/usr/bin/env python3
"""Compares the audit with what random code around the dispatch switch really does.

Each engine has two interpreter loops, with tests, pushes, pops and exits before and after their
switches. Go runs each instruction through each loop, for every setting of the flags. Pass a seed to
try other engines.
"""
import collections
import json
import random
import re
import subprocess
import sys

from engines import audit, build, write

ENGINES = 400
ROWS = {"OpNop": (0, 0), "OpPop": (1, 0), "OpOne": (0, 1), "OpAdd": (2, 1)}
WORK = {"OpNop": "", "OpPop": "vm.pop()", "OpOne": "vm.push()", "OpAdd": "vm.pop(); vm.pop(); vm.push()"}

MACHINE = """package main

const (OpNop = iota; OpPop; OpOne; OpAdd)

type Instr struct{ Op, Arg byte }
type VM struct{ stack []int; code []Instr; pc, count int; op byte; debug, stop bool; flags [4]bool }

func (vm *VM) push() { vm.stack = append(vm.stack, 0) }
func (vm *VM) pop() { vm.stack = vm.stack[:len(vm.stack)-1]; watch(len(vm.stack)) }
func (vm *VM) next() Instr { vm.pc++; return vm.code[vm.pc-1] }
func below(op, limit byte) bool { if op < limit { return true }; return false }
"""

# The audit isn't shown this. No run is interrupted, since that exit is nobody's.
RUNNER = """package main

import ("encoding/json"; "os")

var lowest int

func watch(height int) { lowest = min(lowest, height) }

func main() {
	var all [][4][][2]int
	for _, run := range []func(*VM){%s} {
		var found [4][][2]int
		for op := range found {
			for bits := range 32 {
				vm := &VM{stack: make([]int, 100), code: []Instr{{byte(op), 0}}, debug: bits&16 != 0}
				for at := range vm.flags { vm.flags[at] = bits>>at&1 != 0 }
				lowest = 100
				run(vm)
				found[op] = append(found[op], [2]int{len(vm.stack) - 100, 100 - lowest})
			}
		}
		all = append(all, found)
	}
	json.NewEncoder(os.Stdout).Encode(all)
}
"""

# How a loop starts, the ways to write its opcode, and the switch's tag.
FETCHES = [
    ("for _, ins := range vm.code { op := ins.Op", ["op", "ins.Op"], "op"),
    ("for vm.pc < len(vm.code) { ins := vm.next()", ["ins.Op", "vm.code[vm.pc-1].Op"], "ins.Op"),
    ("for ; vm.pc < len(vm.code); vm.pc++ {", ["vm.code[vm.pc].Op"], "int(vm.code[vm.pc].Op)"),
    ("for i := range vm.code { ins := &vm.code[i]; vm.op = ins.Op", ["vm.op", "ins.Op"], "vm.op"),
]


class Generator:
    """Each of the machine's flags is tested at most once, so that every path is real."""

    def __init__(self, rng):
        self.rng, self.guesses = rng, False

    def test(self):
        rng, op, name = self.rng, self.rng.choice(self.spellings), self.rng.choice(list(ROWS))
        if rng.random() < 0.04:
            self.guesses = True
            return f"vm.flags[{op}]"
        return rng.choice([f"{op} {rng.choice(['==', '==', '!=', '<', '>='])} {name}"] * 3
                          + [f"{op}&1 == 1", f"below({op}, {name})"])

    def condition(self):
        forms = [self.test] * 3 + [lambda: f"{self.test()} {self.rng.choice(['&&', '||'])} {self.test()}"]
        if self.flags:
            forms.append(lambda: f"vm.flags[{self.flags.pop()}] && {self.test()}")
        return self.rng.choice(forms)()

    def work(self, name):
        return self.rng.choice([WORK[name]] * 12 + list(WORK.values()))

    def statement(self, depth):
        rng, op, name = self.rng, self.rng.choice(self.spellings), self.rng.choice(list(ROWS))
        leave = rng.choice(["continue", "continue", "return"])
        kinds = [
            lambda: f"if {op} == {name} {{ {self.work(name)}; {leave} }}",
            lambda: f"switch {op} {{ case {name}: {self.work(name)}; {leave} }}",
            lambda: f"if {self.condition()} {{ {rng.choice([leave, 'vm.pop()', 'vm.push(); vm.pop()'])} }}",
            lambda: f"{{ skips := false; if {self.condition()} {{ skips = true }}; if skips {{ {leave} }} }}",
            lambda: f"if {self.condition()} {{ vm.count++ }}",
        ]
        if depth > 0:
            kinds.append(lambda: f"if {self.condition()} {{ {self.statement(depth - 1)} }} else {{ {self.statement(depth - 1)} }}")
        return rng.choice(kinds)()

    def loop(self):
        start, self.spellings, tag = self.rng.choice(FETCHES)
        self.flags = [0, 1, 2, 3]
        before = [self.statement(2) for _ in range(self.rng.randint(0, 2))]
        # An interrupt after a change of height is unchecked, so it comes after harmless tests.
        interrupt = f"if {self.test()} {{ vm.count++ }}\nif vm.stop {{ return }}"
        clauses = ""
        while "vm." not in clauses:  # A switch that can't use the stack is a verifier's.
            clauses = "".join(f"case {name}: {self.work(name)}\n" for name in ROWS)
        after = f"if {self.condition()} {{ vm.push() }}" * (self.rng.random() < 0.1)
        uses = "; ".join(f"_ = {op}" for op in self.spellings)
        return "\n".join([start, uses, interrupt, *before, f"switch {tag} {{\n{clauses}}}", after, "}"])


def main():
    rng = random.Random(int(sys.argv[1]) if len(sys.argv) > 1 else 1)
    generators = [Generator(rng) for _ in range(ENGINES)]
    write("engine/machine.go", MACHINE)
    write("engine/runner.go", RUNNER % ", ".join(f"(*VM).run{at}" for at in range(ENGINES)))
    for at, generator in enumerate(generators):
        body = f"if vm.debug {{\n{generator.loop()}\nreturn\n}}\n{generator.loop()}"
        write(f"engine/run{at}.go", f"package main\nfunc (vm *VM) run{at}() {{\n{body}\n}}\n")
    build()

    tally = collections.Counter()
    rows = "".join(f"{name}: {takes} -> {leaves}\n" for name, (takes, leaves) in ROWS.items())
    for at, real in enumerate(json.loads(subprocess.check_output(["bin/engine"]))):
        write("engine/ops.table", f"stack VM.stack\ndispatch VM.run{at}\n{rows}")
        _, report = audit("engine", "machine.go", f"run{at}.go")
        for (name, (takes, leaves)), runs in zip(ROWS.items(), real):
            is_faulty = any(change != leaves - takes or depth > takes for change, depth in runs)
            kinds = set(re.findall(rf": {name}: (\w+)", report))
            verdict = "wrong" if kinds - {"unchecked"} else "unchecked" if kinds else "right"
            tally[verdict] += 1
            assert verdict != "right" or not is_faulty, (at, name, "passed", report)
            # Without a condition that can't be decided, the verdict is exact.
            if not generators[at].guesses:
                assert verdict == ("wrong" if is_faulty else "right"), (at, name, verdict, report)

    print(dict(tally))
    assert min(tally["right"], tally["wrong"]) > ENGINES


main()
