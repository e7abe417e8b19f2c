#!/usr/bin/env python3
"""Compares the audit with what random handlers really do.

Go compiles the handlers, and runs each for every operand and every way that its conditions can go.
The table is then fitted to those runs, and sometimes spoiled. Pass a seed to try other handlers.
"""
import collections
import json
import random
import re
import subprocess
import sys

from engines import audit, build, write

OPERANDS = range(6)

# How an engine keeps its height: the table's line, the fields, a new machine, and its height.
Height = collections.namedtuple("Height", "line fields new value push drop")
HEIGHTS = {
    "length": Height("", "stack []int", "&VM{stack: make([]int, base, 2*base)}", "len(vm.stack)",
                     "vm.stack = append(vm.stack, 0)", "vm.stack = vm.stack[:len(vm.stack)-(%s)]"),
    "height": Height("height VM.sp", "stack []int; sp int", "&VM{stack: room[:], sp: base}", "vm.sp",
                     "vm.stack[vm.sp] = 0; vm.sp++", "vm.sp -= %s"),
    "top": Height("top VM.sp", "stack *[1 << 16]int; sp int", "&VM{stack: &room, sp: base - 1}", "vm.sp + 1",
                  "vm.sp++; vm.stack[vm.sp] = 0", "vm.sp = vm.sp - (%s)"),
}

Layout = collections.namedtuple("Layout", "handlers height")
LAYOUTS = [Layout(400, "length"), Layout(200, "height"), Layout(200, "top")]

ENGINE = """package main

import "errors"

type VM struct{{ {fields} }}

var errStop = errors.New("stop")

func (vm *VM) push() {{ {push} }}
func (vm *VM) peek(depth int) {{ watch({value} - 1 - depth); _ = vm.stack[{value}-1-depth] }}
func (vm *VM) pop() {{ vm.drop(1) }}
func (vm *VM) drop(count int) {{ watch({value} - count); {drop_count} }}
"""

# The audit isn't shown this, so it can't tell what `choose` returns.
RUNNER = """package main

import ("encoding/json"; "os")

const base, maxChoices = 2000, 10

type Runs struct {
	Changes    map[int]bool
	Depth      int
	IsComplete bool
}

var (tape []bool; used, lowest, fuel int; room [1 << 16]int)

func watch(position int) { lowest = min(lowest, position) }
func tick() { if fuel--; fuel < 0 { panic("endless") } }
func choose() bool { used++; return used <= len(tape) && tape[used-1] }

func explore(handler func(*VM, int) error, n int, choices []bool, runs *Runs) {
	tape, used, lowest, fuel = choices, 0, base, 5000
	func() {
		defer func() { if recover() != nil { runs.IsComplete = false } }()
		vm := %(new)s
		if handler(vm, n) == nil { runs.Changes[%(value)s-base] = true }
	}()
	runs.Depth = max(runs.Depth, base-lowest)
	asked := used
	if asked > maxChoices { runs.IsComplete = false }
	for at := len(choices); at < min(asked, maxChoices); at++ {
		next := make([]bool, at+1)
		copy(next, choices)
		next[at] = true
		explore(handler, n, next, runs)
	}
}

func main() {
	var all [len(handlers)][%(operands)d]Runs
	for op, handler := range handlers {
		for n := range all[op] {
			all[op][n] = Runs{map[int]bool{}, 0, true}
			explore(handler, n, nil, &all[op][n])
		}
	}
	json.NewEncoder(os.Stdout).Encode(all)
}
"""


class Generator:
    def __init__(self, rng, layout):
        self.rng, self.helpers, self.names = rng, [], 0
        self.height = HEIGHTS[layout.height]

    def amount(self, counters=()):
        simple = ["n", "n", "n + 1", "n - 1", "2*n", "1", "2", "3", "5 - n", "int(uint8(n) + 253)"]
        return self.rng.choice(simple + [form % i for i in counters for form in ("%s", "n - %s")])

    def condition(self, counters):
        compare = f"{self.amount(counters)} {self.rng.choice(['<', '<=', '==', '!=', '>', '>='])} {self.amount()}"
        return self.rng.choice(["choose()", "choose()", compare, f"{compare} && choose()", f"!choose() || {compare}"])

    def block(self, depth, counters):
        return "{\n" + "\n".join(self.statement(depth, counters) for _ in range(self.rng.randint(1, 3))) + "\n}"

    def loop(self, depth, counters):
        self.names += 1
        i, limit = f"i{self.names}", self.amount(counters)
        head = self.rng.choice([
            f"{i} := 0; {i} < {limit}; {i}++", f"{i} := range {limit}", f"{i} := {limit}; {i} > 0; {i}--",
            f"{i} := 1; {i} <= {limit}; {i}++", f"{i} := 0; {i} < {limit}; {i} += 2",
            f"{i} := 0; {i} != {limit}; {i}++", f"{i} := 0; {i} < {limit} && choose(); {i}++",
            f"{i} := 0; choose(); {i}++",
        ])
        return f"for {head} {{ _ = {i}; tick()\n{self.block(depth - 1, counters + [i])}\n}}"

    def call(self, depth):
        body = self.block(depth - 1, [])
        name = f"helper{len(self.helpers)}"
        self.helpers.append(f"func (vm *VM) {name}(n int) error {{\n{body}\nreturn nil\n}}")
        call = f"vm.{name}({self.amount()})"
        return self.rng.choice([f"if err := {call}; err != nil {{ return err }}", f"_ = {call}"])

    def inline(self):
        """Returns a use of the stack that goes through no helper."""
        count, height = self.rng.choice(["1", "2", "n"]), self.height
        return self.rng.choice([
            height.push,
            f"watch({height.value} - {count}); {height.drop % count}",
            f"watch({height.value} - 1 - {count}); vm.stack[{height.value}-1-{count}]++",
            f"watch({height.value} - {count}); clear(vm.stack[{height.value}-{count}:{height.value}])",
        ])

    def statement(self, depth, counters):
        inner = lambda: self.block(depth - 1, counters)
        exits = ["return errStop", "return errStop", "return nil"] + ["break", "continue"] * bool(counters)
        kinds = [
            lambda: "vm.push()", lambda: "vm.push()", lambda: "vm.pop()", lambda: "vm.pop()", self.inline,
            lambda: f"vm.peek({self.rng.choice(['0', '1', 'n'] + counters)})",
            lambda: f"vm.drop({self.rng.choice(['1', '2', 'n'])})",
            lambda: f"if {self.condition(counters)} {{ {self.rng.choice(exits)} }}",
        ]
        if depth > 0:
            kinds += [
                lambda: self.loop(depth, counters), lambda: self.loop(depth, counters), lambda: self.call(depth),
                lambda: f"if {self.condition(counters)} {inner()} else {inner()}",
                lambda: f"switch n {{\ncase 0, 3: {inner()}; fallthrough\ncase 1: {inner()}\n}}",
                lambda: f"{{ ok := {self.condition(counters)}; if ok {{ vm.pop() }}; {inner()}; if !ok {{ vm.pop() }} }}",
                lambda: self.rng.choice(["n++", "n *= 2"]) if not counters else "vm.push()",
            ]
        return self.rng.choice(kinds)()


def fit_promise(rng, runs):
    """Returns the slope and constant of what's taken, and of what's left."""
    change = [min(map(int, each["Changes"]), default=0) for each in runs]
    slope = change[-1] - change[-2]
    constant = change[-1] - slope * OPERANDS[-1] + rng.choice([0] * 8 + [1, -1])
    takes_slope = max(runs[-1]["Depth"] - runs[-2]["Depth"], 0)
    takes = max(runs[n]["Depth"] - takes_slope * n for n in OPERANDS) - rng.choice([0] * 8 + [1])
    takes = max(takes, *(max(0, -slope * n - constant) - takes_slope * n for n in OPERANDS))
    return takes_slope, takes, takes_slope + slope, takes + constant


def read_report(text):
    """Returns the operands of each instruction's findings, by their kind."""
    found = collections.defaultdict(set)
    pattern = r"^engine\.go:\d+: Op(\d+): ([a-z ]+):.*\n(?:  when n is (\d+)(?:\.\.(\d+))?\n)?"
    for op, kind, first, last in re.findall(pattern, text, re.MULTILINE):
        found[int(op), kind] |= set(range(int(first), int(last or first) + 1) if first else OPERANDS)
    return found


def write_engine(rng, layout, folder):
    generator, height = Generator(rng, layout), HEIGHTS[layout.height]
    ops = range(layout.handlers)
    handlers = [f"func op{op}(vm *VM, n int) error {{\n{generator.block(3, [])}\nreturn nil\n}}" for op in ops]
    constants = "const (\n" + "".join(f"Op{op} = {op}\n" for op in ops) + ")"
    registry = "var handlers = [...]func(*VM, int) error{\n" + "".join(f"Op{op}: op{op},\n" for op in ops) + "}"
    machine = ENGINE.format(**height._asdict(), drop_count=height.drop % "count")
    write(f"{folder}/engine.go", "\n".join([machine, constants, registry] + handlers + generator.helpers))
    write(f"{folder}/runner.go", RUNNER % {**height._asdict(), "operands": len(OPERANDS)})


def compare(rng, layout, folder):
    real = json.loads(subprocess.check_output([f"bin/{folder}"]))
    promises = [fit_promise(rng, runs) for runs in real]
    formula = lambda slope, constant: f"0 {slope:+} * n {constant:+}"
    settings = ["stack VM.stack", HEIGHTS[layout.height].line, "dispatch handlers",
                f"operand parameter 0..{OPERANDS[-1]}", "error return error"]
    rows = [f"Op{op}(n): {formula(*promise[:2])} -> {formula(*promise[2:])}" for op, promise in enumerate(promises)]
    write(f"{folder}/ops.table", "\n".join(settings + rows))
    exit_code, report = audit(folder, "engine.go")
    assert exit_code == 1, exit_code
    found = read_report(report)

    tally, mistakes = collections.Counter(), []
    for op, (takes_slope, takes, leaves_slope, leaves) in enumerate(promises):
        for n, runs in enumerate(real[op]):
            taken = takes_slope * n + takes
            faults = {
                "wrong height": any(int(each) != leaves_slope * n + leaves - taken for each in runs["Changes"]),
                "too deep": runs["Depth"] > taken,
            }
            is_unchecked = n in found[op, "unchecked"]
            tally["unchecked" if is_unchecked else "wrong" if any(faults.values()) else "right"] += 1
            for kind, is_real in faults.items():
                is_reported = n in found[op, kind]
                if is_real and not is_reported and not is_unchecked:
                    mistakes.append(f"Op{op}, n = {n}: missed: {kind}")
                if is_reported and not is_real and runs["IsComplete"]:
                    mistakes.append(f"Op{op}, n = {n}: false alarm: {kind}")

    print(folder, layout, dict(tally))
    assert not mistakes, "\n".join(mistakes)
    # An audit that gave up on everything would make no mistakes.
    assert min(tally["right"], tally["wrong"]) > tally["unchecked"]


def main():
    rng = random.Random(int(sys.argv[1]) if len(sys.argv) > 1 else 1)
    for at, layout in enumerate(LAYOUTS):
        write_engine(rng, layout, f"engine{at}")
    build()
    for at, layout in enumerate(LAYOUTS):
        compare(rng, layout, f"engine{at}")


main()
