#!/usr/bin/env python3
"""Compares the audit with what random handlers really do.

Go compiles the handlers, and runs each for every operand and every way that its conditions can go.
The table is then fitted to those runs, and sometimes spoiled. That's done for each of several ways
to lay out an engine. Pass a seed to try other handlers.
"""
import collections
import json
import random
import subprocess
import sys

from engines import audit, build, read_report, write, write_runner

OPERANDS = range(6)

# How an engine keeps its height: the table's line, the fields, a new machine, and its height.
Height = collections.namedtuple("Height", "line fields new value push drop")
HEIGHTS = {
    "length": Height("", "stack []int", "&VM{stack: make([]int, base, 2*base)}", "len(vm.stack)",
                     "vm.stack = append(vm.stack, 0)", "vm.stack = vm.stack[:len(vm.stack)-(%s)]"),
    "height": Height("height VM.sp", "stack []int; sp int", "&VM{stack: room[:], sp: base}", "vm.sp",
                     "vm.stack[vm.sp] = 0; vm.sp++", "vm.sp -= %s"),
    "top": Height("top VM.sp", "stack *[1 << 16]int; sp int", "&VM{stack: &room, sp: base - 1}", "vm.sp + 1",
                  "vm.sp++; vm.stack[vm.sp] = 0", "vm.sp = vm.sp - (%s)"),
}

# How an engine signals an error: the table's line, a handler's result, and how it fails and succeeds.
Errors = collections.namedtuple("Errors", "line result failure success")
ERRORS = {
    "error": Errors("error return error", "error", "return errStop", "nil"),
    "false": Errors("error return false", "bool", "return false", "true"),
    "pointer": Errors("error return *Thrown", "*Thrown", "return &Thrown{}", "nil"),
    "panic": Errors("error call panic", "bool", "panic(errStop)", "true"),
    "throw": Errors("error call VM.throw", "error", "vm.throw()", "nil"),
    "goto": Errors("error goto failed", "bool", "goto failed", "true"),
}

# Where the operand is: the table's words, the head of the dispatch switch, and the operand after that.
Operand = collections.namedtuple("Operand", "words head value")
SOURCES = {
    "parameter": Operand("parameter", "switch op", "arg"),
    "variable": Operand("variable arg", "word := vm.code[vm.pc]; op, arg := word.Op, word.Arg; switch op", "arg"),
    "field": Operand("field Instr.Arg", "ins := vm.code[vm.pc]; switch ins.Op", "ins.Arg"),
    "pointer": Operand("field Instr.Arg", "ins := &vm.code[vm.pc]; op := ins.Op; switch op", "ins.Arg"),
    "call": Operand("call VM.read", "switch vm.code[vm.pc].Op", "vm.read()"),
}

# `dispatch` is a registry, a switch that's run once for each call, or a switch in a loop.
Layout = collections.namedtuple("Layout", "handlers height dispatch operand errors")
LAYOUTS = [
    Layout(400, "length", "registry", "parameter", "error"),
    Layout(200, "height", "registry", "field", "false"),
    Layout(200, "top", "registry", "call", "panic"),
    Layout(200, "length", "step", "call", "goto"),
    Layout(200, "height", "step", "parameter", "pointer"),
    Layout(200, "top", "step", "field", "throw"),
    Layout(200, "length", "loop", "pointer", "false"),
    Layout(200, "height", "loop", "field", "error"),
    Layout(200, "top", "loop", "variable", "goto"),
    Layout(200, "height", "loop", "call", "panic"),
]

ENGINE = """package main

import "errors"

type VM struct{{ {fields}; code []Instr; pc int }}
type Instr struct{{ Op, Arg int }}
type Thrown struct{{}}

var errStop = errors.New("stop")

func (vm *VM) read() int {{ return vm.code[vm.pc].Arg }}
func (vm *VM) throw() {{ panic(errStop) }}
func (vm *VM) push() {{ {push} }}
func (vm *VM) peek(depth int) {{ watch({value} - 1 - depth); _ = vm.stack[{value}-1-depth] }}
func find(limit int) int {{ for i := range limit {{ if choose() {{ return i }} }}; return limit }}
func (vm *VM) pop() {{ vm.drop(1) }}
func (vm *VM) drop(count int) {{ watch({value} - count); {drop_count} }}
"""

RUNNER = """package main

const base = 2000

type Runs struct {
	Changes    map[int]bool
	Depth      int
	IsComplete bool
}

var (lowest, fuel int; room [1 << 16]int)

func watch(position int) { lowest = min(lowest, position) }
func tick() { if fuel--; fuel < 0 { panic("endless") } }
func newRuns() Runs { return Runs{map[int]bool{}, 0, true} }

func (runs *Runs) add(op, n int) {
	lowest, fuel = base, 5000
	vm := %(new)s
	vm.code = []Instr{{op, n}}
	end := func() { runs.Changes[%(value)s-base] = true }
	defer func() {
		runs.Depth = max(runs.Depth, base-lowest)
		switch recover() {
		case nil, errStop:
		case "bug": end()
		default: runs.IsComplete = false
		}
	}()
	if result := %(start)s; %(is_compared)s { end() }
}
"""


class Generator:
    def __init__(self, rng, layout):
        self.rng, self.helpers, self.names = rng, [], 0
        self.layout, self.height, self.errors = layout, HEIGHTS[layout.height], ERRORS[layout.errors]
        self.is_in_helper = False

    def amount(self, counters=()):
        simple = ["n", "n", "n + 1", "n - 1", "2*n", "1", "2", "3", "5 - n", "int(uint8(n) + 253)"]
        if self.rng.random() < 0.03:  # A loop's counter may outlive its loop.
            return f"find({self.rng.choice(simple)})"
        return self.rng.choice(simple + [form % i for i in counters for form in ("%s", "n - %s")])

    def condition(self, counters):
        compare = f"{self.amount(counters)} {self.rng.choice(['<', '<=', '==', '!=', '>', '>='])} {self.amount()}"
        return self.rng.choice(["choose()", "choose()", compare, f"{compare} && choose()", f"!choose() || {compare}"])

    def block(self, depth, counters):
        return "{\n" + "\n".join(self.statement(depth, counters) for _ in range(self.rng.randint(1, 3))) + "\n}"

    def loop(self, depth, counters):
        self.names += 1
        i, limit = f"i{self.names}", self.amount(counters)
        head = self.rng.choice([
            f"{i} := 0; {i} < {limit}; {i}++", f"{i} := range {limit}", f"{i} := {limit}; {i} > 0; {i}--",
            f"{i} := 1; {i} <= {limit}; {i}++", f"{i} := 0; {i} < {limit}; {i} += 2",
            f"{i} := 0; {i} != {limit}; {i}++", f"{i} := 0; {i} < {limit} && choose(); {i}++",
            f"{i} := 0; choose(); {i}++",
        ])
        return f"for {head} {{ _ = {i}; tick()\n{self.block(depth - 1, counters + [i])}\n}}"

    def call(self, depth):
        was_in_helper, self.is_in_helper = self.is_in_helper, True
        body, errors = self.block(depth - 1, []), self.errors
        self.is_in_helper = was_in_helper
        name = f"helper{len(self.helpers)}"
        self.helpers.append(f"func (vm *VM) {name}(n int) {errors.result} {{\n{body}\nreturn {errors.success}\n}}")
        call = f"vm.{name}({self.amount()})"
        passed_on = self.failure() if self.layout.errors == "goto" else "return result"
        return self.rng.choice([f"if result := {call}; result != {errors.success} {{ {passed_on} }}", f"_ = {call}"])

    def failure(self):
        return "return false" if self.is_in_helper and self.layout.errors == "goto" else self.errors.failure

    def exit(self, counters):
        exits = [self.failure()] * 4 + [f"return {self.errors.success}"] * 2 + ["break", "continue"] * 2 * bool(counters)
        # These look like errors, but the table doesn't declare them.
        if self.layout.errors != "panic":
            exits.append('panic("bug")')
        if self.layout.errors in ("panic", "throw"):
            exits.append("return false" if self.errors.result == "bool" else "return errStop")
        if self.layout.dispatch != "registry" and not self.is_in_helper:
            exits += ["break", "break dispatching"]
            if self.layout.dispatch == "loop":
                exits += ["continue running", "break running"]
        return self.rng.choice(exits)

    def inline(self):
        """Returns a use of the stack that goes through no helper."""
        count, height = self.rng.choice(["1", "2", "n"]), self.height
        return self.rng.choice([
            height.push,
            f"watch({height.value} - {count}); {height.drop % count}",
            f"watch({height.value} - 1 - {count}); vm.stack[{height.value}-1-{count}]++",
            f"watch({height.value} - {count}); clear(vm.stack[{height.value}-{count}:{height.value}])",
        ])

    def statement(self, depth, counters):
        inner = lambda: self.block(depth - 1, counters)
        kinds = [
            lambda: "vm.push()", lambda: "vm.push()", lambda: "vm.pop()", lambda: "vm.pop()", self.inline,
            lambda: f"vm.peek({self.rng.choice(['0', '1', 'n'] + counters)})",
            lambda: f"vm.drop({self.rng.choice(['1', '2', 'n'])})",
            lambda: f"if {self.condition(counters)} {{ {self.exit(counters)} }}",
        ]
        if depth > 0:
            kinds += [
                lambda: self.loop(depth, counters), lambda: self.loop(depth, counters), lambda: self.call(depth),
                lambda: f"if {self.condition(counters)} {inner()} else {inner()}",
                lambda: f"switch n {{\ncase 0, 3: {inner()}; fallthrough\ncase 1: {inner()}\n}}",
                lambda: f"{{ ok := {self.condition(counters)}; if ok {{ vm.pop() }}; {inner()}; if !ok {{ vm.pop() }} }}",
                lambda: self.rng.choice(["n++", "n *= 2"]) if not counters else "vm.push()",
            ]
        return self.rng.choice(kinds)()


def fit_promise(rng, runs):
    """Returns the slope and constant of what's taken, and of what's left."""
    change = [min(map(int, each["Changes"]), default=0) for each in runs]
    slope = change[-1] - change[-2]
    constant = change[-1] - slope * OPERANDS[-1] + rng.choice([0] * 8 + [1, -1])
    takes_slope = max(runs[-1]["Depth"] - runs[-2]["Depth"], 0)
    takes = max(runs[n]["Depth"] - takes_slope * n for n in OPERANDS) - rng.choice([0] * 8 + [1])
    takes = max(takes, *(max(0, -slope * n - constant) - takes_slope * n for n in OPERANDS))
    return takes_slope, takes, takes_slope + slope, takes + constant


def registry(layout, bodies):
    """Returns the handlers' code, and the call that runs one of them."""
    errors, value = ERRORS[layout.errors], SOURCES[layout.operand].value
    parameter, argument = ("ins Instr", "vm.code[0]") if layout.operand == "field" else ("arg int", "n")
    signature = f"(vm *VM, {parameter}) {errors.result}"
    functions = "".join(f"func op{op}{signature} {{\nn := {value}; _ = n\n{body}\nreturn {errors.success}\n}}\n"
                        for op, body in enumerate(bodies))
    entries = "".join(f"Op{op}: op{op},\n" for op in range(len(bodies)))
    return f"var handlers = [...]func{signature}{{\n{entries}}}\n{functions}", f"handlers[op](vm, {argument})"


def switch(layout, bodies):
    """Returns the dispatch function, and a call of it. Some clauses fall through, and the code after it may pop."""
    errors, source = ERRORS[layout.errors], SOURCES[layout.operand]
    before, _, head = source.head.rpartition("switch")
    clauses = ""
    for op, body in enumerate(bodies):
        ending = {3: "fallthrough", 5: "discards = true"}.get(op % 10, "")
        # Only a handler's first call reads its operand.
        if ending == "fallthrough" and layout.operand == "call":
            ending = ""
        clauses += f"case Op{op}:\nn := {source.value}; _ = n\n{body}\n{ending}\n"
    code = f"discards := false; {before}\ndispatching:\nswitch {head} {{\n{clauses}}}\nif discards {{ vm.pop() }}"
    if layout.dispatch == "loop":
        code = f"running:\nfor ; vm.pc < len(vm.code); vm.pc++ {{\n{code}\n}}"
    code += f"\nreturn {errors.success}" + "\nfailed: return false" * (layout.errors == "goto")
    parameters, arguments = ("op, arg int", "op, n") if layout.operand == "parameter" else ("", "")
    return f"func (vm *VM) run({parameters}) {errors.result} {{\n{code}\n}}", f"vm.run({arguments})"


def write_engine(rng, layout, folder):
    generator, height = Generator(rng, layout), HEIGHTS[layout.height]
    bodies = [generator.block(3, []) for _ in range(layout.handlers)]
    handlers, start = (registry if layout.dispatch == "registry" else switch)(layout, bodies)
    constants = "const (\n" + "".join(f"Op{op} = {op}\n" for op in range(layout.handlers)) + ")"
    machine = ENGINE.format(**height._asdict(), drop_count=height.drop % "count")
    write(f"{folder}/engine.go", "\n".join([machine, constants, handlers] + generator.helpers))

    is_compared = f"result == {ERRORS[layout.errors].success}" + " || true" * (layout.errors in ("panic", "throw"))
    runner = RUNNER % {**height._asdict(), "start": start, "is_compared": is_compared}
    write_runner(folder, runner, layout.handlers, OPERANDS)


def compare(rng, layout, folder):
    real = json.loads(subprocess.check_output([f"bin/{folder}"]))
    promises = [fit_promise(rng, runs) for runs in real]
    formula = lambda slope, constant: f"0 {slope:+} * n {constant:+}"
    settings = ["stack VM.stack", HEIGHTS[layout.height].line, ERRORS[layout.errors].line,
                "dispatch handlers" if layout.dispatch == "registry" else "dispatch VM.run",
                f"operand {SOURCES[layout.operand].words} 0..{OPERANDS[-1]}"]
    rows = [f"Op{op}(n): {formula(*promise[:2])} -> {formula(*promise[2:])}" for op, promise in enumerate(promises)]
    write(f"{folder}/ops.table", "\n".join(settings + rows))
    exit_code, report = audit(folder, "engine.go")
    assert exit_code == 1, exit_code
    found = read_report(report, OPERANDS)

    tally, mistakes = collections.Counter(), []
    for op, (takes_slope, takes, leaves_slope, leaves) in enumerate(promises):
        for n, runs in enumerate(real[op]):
            taken = takes_slope * n + takes
            faults = {
                "wrong height": any(int(each) != leaves_slope * n + leaves - taken for each in runs["Changes"]),
                "too deep": runs["Depth"] > taken,
            }
            is_unchecked = n in found[op, "unchecked"]
            tally["unchecked" if is_unchecked else "wrong" if any(faults.values()) else "right"] += 1
            for kind, is_real in faults.items():
                is_reported = n in found[op, kind]
                if is_real and not is_reported and not is_unchecked:
                    mistakes.append(f"Op{op}, n = {n}: missed: {kind}")
                if is_reported and not is_real and runs["IsComplete"]:
                    mistakes.append(f"Op{op}, n = {n}: false alarm: {kind}")

    print(folder, layout, dict(tally))
    assert not mistakes, "\n".join(mistakes)
    # An audit that gave up on everything would make no mistakes.
    assert min(tally["right"], tally["wrong"]) > tally["unchecked"]


def main():
    rng = random.Random(int(sys.argv[1]) if len(sys.argv) > 1 else 1)
    for at, layout in enumerate(LAYOUTS):
        write_engine(rng, layout, f"engine{at}")
    build()
    for at, layout in enumerate(LAYOUTS):
        compare(rng, layout, f"engine{at}")


main()
