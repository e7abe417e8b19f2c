#!/usr/bin/env python3
"""Compares the audit with which way random handlers really go, and the height that they leave.

Go runs each handler for every operand and every way that its conditions can go. Each jump has a call
of `jumped` beside it, which the audit isn't shown. Pass a seed to try other handlers.
"""
import collections
import json
import random
import subprocess
import sys

from engines import audit, build, read_report, write, write_runner

HANDLERS, OPERANDS = 500, range(4)

# The table's line, the counter in a handler, and the counter in a helper.
COUNTERS = [
    ("field VM.ip", "vm.ip", "vm.ip"),
    ("field Frame.at", "vm.frame().at", "vm.frames[0].at"),
    ("variable pc", "pc", "*p"),
]

ENGINE = """package main

type Frame struct{ at int }
type VM struct{ stack, code []int; ip, count int; frames [1]Frame }

var width [1000]int

func (vm *VM) push() { vm.stack = append(vm.stack, 0) }
func (vm *VM) pop() { vm.stack = vm.stack[:len(vm.stack)-1] }
func (vm *VM) frame() *Frame { return &vm.frames[0] }
func (vm *VM) branch() { jumped() }
func plus(a, b int) int { return a + b }
"""

RUNNER = """package main

const base = 5000

// The changes of height on the runs that don't jump, and on those that do.
type Runs struct{ Changes [2]map[int]bool; IsComplete bool }

var (way int; room [1 << 16]int)

func jumped() { way = 1 }
func newRuns() Runs { return Runs{[2]map[int]bool{{}, {}}, true} }

func (runs *Runs) add(op, n int) {
	way = 0
	vm := &VM{stack: room[:base], code: []int{op}}
	if vm.run(n) == nil { runs.Changes[way][len(vm.stack)-base] = true }
}
"""

STEPS = ["X++", "X += 2", "X = X + 1", "X = plus(X, 3)", "{ to := X + 1; X = to }", "{ q := &X; *q += 0 }"]
JUMPS = ["X = 7", "X--", "X += n", "X = plus(X, -1)", "{ to := X; X++; X = to }", "{ q := &X; *q = n }", "vm.branch()"]


class Generator:
    def __init__(self, rng, counters):
        self.rng, self.counters, self.helpers, self.names = rng, counters, [], 0

    def block(self, depth, rounds, in_helper):
        return "{\n" + "\n".join(self.statement(depth, rounds, in_helper) for _ in range(self.rng.randint(1, 3))) + "\n}"

    def call(self, depth, in_helper):
        body, name = self.block(depth - 1, [], True), f"helper{len(self.helpers)}"
        self.helpers.append(f"func (vm *VM) {name}(n int, p *int) error {{\ndone := false; _ = done\n{body}\nreturn nil\n}}")
        call = f"vm.{name}({self.rng.choice(['n', 'n + 1'])}, {'p' if in_helper else '&pc'})"
        return f"if err := {call}; err != nil {{ return err }}"

    def statement(self, depth, rounds, in_helper):
        rng = self.rng
        self.names += 1
        i, counter = f"i{self.names}", self.counters[in_helper]
        condition = rng.choice(["choose()"] * 4 + ["n > 1", "done", "!done"] + [f"{each} == 1" for each in rounds])
        jump = rng.choice(JUMPS).replace("X", counter) + "; jumped()" + rng.choice(["", "; done = true"])
        exits = ["return nil", 'return errors.New("")'] + ["break", "continue"] * bool(rounds or not in_helper)
        kinds = [
            lambda: "vm.push()", lambda: "vm.pop()", lambda: rng.choice(STEPS).replace("X", counter),
            lambda: f"if {condition} {{ {jump} }}", lambda: f"if {condition} {{ {rng.choice(exits)} }}",
            lambda: rng.choice([jump, "vm.count++"]),
        ]
        if depth > 0:
            head = rng.choice([f"{i} := range n", f"{i} := range n", f"{i} := range 2", f"{i} := 0; choose(); {i}++"])
            kinds += [
                lambda: f"for {head} {{ _ = {i}\n{self.block(depth - 1, rounds + [i], in_helper)} }}",
                lambda: f"if {condition} {self.block(depth - 1, rounds, in_helper)}",
                lambda: self.call(depth, in_helper),
            ]
        return rng.choice(kinds)()


def write_engine(rng, counters, folder):
    """The loop makes a store of its own at each end of the round, and some instructions have a shortcut."""
    generator, own = Generator(rng, counters), f"{counters[0]} += width[op]"
    clauses = "".join(f"case Op{op}:\n{generator.block(3, [], False)}\nif done {{ vm.push() }}\n" for op in range(HANDLERS))
    extras = [f"if op == Op{op} && choose() {{ {counters[0]} = 0; jumped(); {rng.choice(['continue', ''])} }}\n"
              for op in rng.sample(range(HANDLERS), 20)]
    run = (f"func (vm *VM) run(n int) error {{\npc := 0; _ = pc\nfor at := 0; at < 1; at, vm.ip = 1, vm.ip+width[0] {{\n"
           f"op, done := vm.code[at], false\n{own}\n{''.join(extras[:10])}switch op {{\n{clauses}}}\n"
           f"{''.join(extras[10:])}{own}\n}}\nreturn nil\n}}")
    constants = "".join(f"const Op{op} = {op}\n" for op in range(HANDLERS))
    engine = ENGINE.replace("\n", '\nimport "errors"', 1)
    write(f"{folder}/engine.go", "\n".join([engine, constants, run] + generator.helpers))
    write_runner(folder, RUNNER, HANDLERS, OPERANDS)


def fit(rng, runs, way):
    """Returns the slope and constant of a change that one way usually makes."""
    low, high = (rng.choice(sorted(map(int, each["Changes"][way])) or [0]) for each in runs[-2:])
    return high - low, high - (high - low) * OPERANDS[-1] + rng.choice([0] * 9 + [1])


def compare(rng, sign, folder):
    real = json.loads(subprocess.check_output([f"bin/{folder}"]))
    changes = [[fit(rng, runs, way) for way in (0, 1)] for runs in real]
    rows = [f"Op{op}(n): 999 -> 999 {a:+} * n {b:+}, 999 {c:+} * n {d:+} on jump" for op, ((a, b), (c, d)) in enumerate(changes)]
    settings = ["stack VM.stack", "dispatch VM.run", f"operand parameter 0..{OPERANDS[-1]}", "error return error",
                f"jump {sign}", "jump call VM.branch"]
    write(f"{folder}/ops.table", "\n".join(settings + rows))
    _, report = audit(folder, "engine.go")
    found = read_report(report, OPERANDS)
    # Jumps or none, a flag that a loop changes is forgotten, and then taken both ways.
    surely_found = read_report(report, OPERANDS, unless_branch="`done`")

    tally, mistakes = collections.Counter(), []
    for op, all_runs in enumerate(real):
        never_jumps = not any(runs["Changes"][1] for runs in all_runs)
        if found[op, "never jumps"] and not never_jumps:
            mistakes.append(f"Op{op}: does jump")
        for n, runs in enumerate(all_runs):
            is_unchecked, is_wrong = n in found[op, "unchecked"], False
            changes_at = [slope * n + constant for slope, constant in changes[op]]
            for way, kind in enumerate(["wrong height when it doesn't jump", "wrong height when it jumps"]):
                is_real = any(int(change) != changes_at[way] for change in runs["Changes"][way])
                is_wrong |= is_real
                # The way isn't given if it can't be told, and the two counts are the same.
                is_either = changes_at[0] == changes_at[1] and n in found[op, "wrong height"]
                if is_real and n not in found[op, kind] and not is_either and not is_unchecked:
                    mistakes.append(f"Op{op}, n = {n}: missed: {kind}")
                if n in surely_found[op, kind] and not is_real and runs["IsComplete"]:
                    mistakes.append(f"Op{op}, n = {n}: false alarm: {kind}")
            tally["unchecked" if is_unchecked else "wrong" if is_wrong else "right"] += 1

    print(folder, dict(tally))
    assert not mistakes, "\n".join(mistakes)
    assert min(tally["right"], tally["wrong"]) > tally["unchecked"]


def main():
    rng = random.Random(int(sys.argv[1]) if len(sys.argv) > 1 else 1)
    for at, (_, *counters) in enumerate(COUNTERS):
        write_engine(rng, counters, f"engine{at}")
    build()
    for at, (sign, *_) in enumerate(COUNTERS):
        compare(rng, sign, f"engine{at}")


main()
