#!/usr/bin/env python3
"""Checks that no way of getting at the machine or its stack hides a fault from the audit.

Each handler promises `1 -> 1`. It goes through a few of the ways below, one inside another, and then
does something to the stack. Go runs it, to show whether it keeps that promise. Each is audited with
only its own code, so that no other handler's can make the audit wary. Pass a seed to try others.
"""
import collections
import concurrent.futures
import json
import random
import re
import subprocess
import sys

from engines import audit, build, write

CHAINS = 400

# `code` runs in the handler, `declared` is at the top level, and `setup` runs before any instruction.
# INNER stands for the next way in, USE(stack; sp) for the last step, and # for a number of its own.
# A way is "followed" if the audit has to get it exactly right, "seen" if it may be unchecked when the
# stack is used, and "opaque" if it may always be.
Way = collections.namedtuple("Way", "kind code declared setup", defaults=("", ""))

WAYS_TO_THE_MACHINE = [
    Way("followed", "f#(vm)", "func f#(vm *VM) { INNER }"),
    Way("followed", "vm.m#()", "func (vm *VM) m#() { INNER }"),
    Way("followed", "(*vm).m#()", "func (vm *VM) m#() { INNER }"),
    Way("followed", "(*VM).m#(vm)", "func (vm *VM) m#() { INNER }"),
    Way("followed", "f#(vm, 0)", "func f#[T any](vm *VM, _ T) { INNER }"),
    Way("followed", "func(vm *VM) { INNER }(vm)"),
    Way("followed", "vm := same#(vm); INNER", "func same#(vm *VM) *VM { return vm }"),
    Way("followed", "_, vm := pair#(vm); INNER", "func pair#(vm *VM) (int, *VM) { return 0, vm }"),
    Way("followed", "for range 1 { INNER }"),
    Way("followed", "_ = host.List{f#(vm)}[0]", "func f#(vm *VM) int { INNER; return 0 }"),
    Way("followed", "_ = append(host.List{}, f#(vm))", "func f#(vm *VM) int { INNER; return 0 }"),
    Way("followed", "_ = host.List{}[:0:f#(vm)]", "func f#(vm *VM) int { INNER; return 0 }"),
    Way("followed", "_ = make(host.List, f#(vm))", "func f#(vm *VM) int { INNER; return 0 }"),
    Way("followed", "_ = host.Map{f#(vm): 0}", "func f#(vm *VM) int { INNER; return 0 }"),
    Way("followed", "switch host.Boxed.(type) { default: INNER }"),
    Way("seen", "func() { INNER }()"),
    Way("seen", "f := func() { INNER }; f()"),
    Way("seen", "defer func() { INNER }()"),
    Way("seen", "defer f#(vm)", "func f#(vm *VM) { INNER }"),
    Way("seen", "done := make(chan int); go func() { defer close(done); INNER }(); <-done"),
    Way("seen", "f := vm.m#; f()", "func (vm *VM) m#() { INNER }"),
    Way("seen", "fs#[0](vm)", "var fs# = []func(*VM){f#}; func f#(vm *VM) { INNER }"),
    Way("seen", "kept#()", "var kept# func()", "kept# = func() { INNER }"),
    Way("seen", "f#(vm, 1)", "func f#(vm *VM, k int) { if k > 0 { f#(vm, k-1) } else { INNER } }"),
    Way("seen", "f#(vm)", "func f#(vm *VM) { goto on; on: { INNER } }"),
    Way("seen", "f#(vm)", "func f#(vm *VM) { defer func() { recover() }(); INNER }"),
    Way("seen", "f#(vm)", "func f#(all ...*VM) { vm := all[0]; INNER }"),
    Way("seen", "vm := vm.self; INNER", "", "vm.self = vm"),
    Way("seen", "vm := global#; INNER", "var global# *VM", "global# = vm"),
    Way("seen", "vm := map[int]*VM{0: vm}[0]; INNER"),
    Way("seen", "c := make(chan *VM, 1); c <- vm; vm := <-c; INNER"),
    Way("seen", "p := &vm; vm := *p; INNER"),
    Way("seen", "w#{vm}.run()", "type w# struct{ vm *VM }; func (w w#) run() { vm := w.vm; INNER }"),
    Way("seen", "w#{vm}.m#()", "type w# struct{ *VM }; func (vm *VM) m#() { INNER }"),
    Way("seen", "for range vm.each# {}", "func (vm *VM) each#(func() bool) { INNER }"),
    Way("seen", "host.Call(func() { INNER })"),
    Way("seen", "host.Call(vm.m#)", "func (vm *VM) m#() { INNER }"),
    Way("seen", "host.Call(kept#)", "var kept# func()", "kept# = func() { INNER }"),
    Way("seen", "w := w#{vm}; host.Run(w)", "type w# struct{ vm *VM }; func (w w#) Run() { vm := w.vm; INNER }"),
    Way("seen", "host.Run(kept#)", "var kept# interface{ Run() }; type w# struct{ vm *VM }; func (w *w#) Run() { vm := w.vm; INNER }",
        "kept# = &w#{vm}"),
    Way("seen", '_ = fmt.Errorf("%v", w#{vm})', 'type w# struct{ vm *VM }; func (w w#) String() string { vm := w.vm; INNER; return "" }'),
    Way("seen", "f#(kept#)", "var kept# func(func() bool); func f#[S ~func(func() bool)](s S) { for range s {} }",
        "kept# = func(func() bool) { INNER }"),
    Way("seen", "for range kept# {}", "var kept# iter.Seq[int]", "kept# = func(func(int) bool) { INNER }"),
    Way("seen", "host.Boxed.(*w#).f#()", "type w# struct{ f# func() }", "host.Boxed = &w#{func() { INNER }}"),
    Way("seen", "f := host.Machine.(*VM).m#; host.Call(f)", "func (vm *VM) m#() { INNER }", "host.Machine = vm"),
    Way("opaque", 'f := host.Invoke; f(vm, "M#")', "var _ = func(*VM, string) {}; func (vm *VM) M#() { INNER }"),
    Way("opaque", "_ = make(host.List, func() int { INNER; return 0 }())"),
    Way("opaque", "select { default: INNER }"),
    Way("opaque", "vm := any(vm).(*VM); INNER"),
    Way("opaque", "var x interface{ m#() } = vm; x.m#()", "func (vm *VM) m#() { INNER }"),
    Way("opaque", "f#(vm)", "func f#[T interface{ m#() }](x T) { x.m#() }; func (vm *VM) m#() { INNER }"),
    Way("opaque", "vm := (*VM)(unsafe.Pointer(vm)); INNER"),
    Way("opaque", 'host.Invoke(vm, "M#")', "func (vm *VM) M#() { INNER }"),
    Way("opaque", 'host.Invoke(any(vm), "M#")', "func (vm *VM) M#() { INNER }"),
    Way("opaque", 'var x interface{} = vm; host.Invoke(x, "M#")', "func (vm *VM) M#() { INNER }"),
    Way("opaque", 'f#(vm)', 'func f#(x any) { host.Invoke(x, "M#") }; func (vm *VM) M#() { INNER }'),
    Way("opaque", 'f#(vm)', 'func f#[T any](x T) { host.Invoke(x, "M#") }; func (vm *VM) M#() { INNER }'),
    Way("opaque", "host.Invoke(f#(vm))", 'func f#(vm *VM) (*VM, string) { return vm, "M#" }; func (vm *VM) M#() { INNER }'),
    *(Way("opaque", 'kept#.Invoke(vm, "M#")', f"var kept# interface{{ Invoke(any, string) }}; func (vm *VM) M#() {{ INNER }}; type w# int; {own}",
          "kept# = host.Plugin{}")
      for own in ("", "func (w#) Invoke() {}", "func (w#) Invoke(any, int) {}", "func (w#) Invoke(any, string) int { return 0 }")),
    Way("opaque", 'host.Start(host.Job{On: vm, Method: "M#"})', "func (vm *VM) M#() { INNER }"),
]

WAYS_TO_THE_STACK = [
    Way("followed", "USE(vm.stack; vm.sp)"),
    Way("followed", "USE((*vm).stack; (vm.sp))"),
    Way("followed", "var p *alias# = vm; USE(p.stack; p.sp)", "type alias# = VM"),
    Way("seen", "w := struct{ *VM }{vm}; USE(w.stack; w.sp)"),
    Way("seen", "p := (*twin#)(vm); USE(p.stack; p.sp)", "type twin# VM"),
    Way("seen", "p := (*struct{ stack []int; sp, pc int; self *VM })(vm); USE(p.stack; p.sp)"),
    Way("followed", "var p pointer# = vm; USE(p.stack; p.sp)", "type pointer# *VM"),
    Way("seen", "p := &vm; USE((*p).stack; (**p).sp)"),
    Way("seen", "f#(vm)", "func f#[T interface{ *VM }](p T) { USE((*p).stack; (*p).sp) }"),
    Way("opaque", "p := (*twin#)(vm); other := *p; USE(other.stack; other.sp); *p = other", "type twin# VM"),
    Way("opaque", "s, sp := vm.stack, vm.sp; USE(s; sp)"),
    Way("opaque", "s, sp := &vm.stack, &vm.sp; USE((*s); *sp)"),
    Way("opaque", "f#(&vm.stack, &vm.sp)", "func f#(s *[]int, sp *int) { USE((*s); *sp) }"),
    Way("opaque", "s, sp := vm.both#(); USE(s; sp)", "func (vm *VM) both#() ([]int, int) { return vm.stack, vm.sp }"),
    Way("opaque", "other := *vm; USE(other.stack; other.sp); *vm = other"),
    Way("opaque", "vm.m#()", "func (vm VM) m#() { USE(vm.stack; vm.sp) }"),
    Way("opaque", "USE(s#; *sp#)", "var s# []int; var sp# *int", "s#, sp# = vm.stack, &vm.sp"),
    Way("opaque", "USE((*s#); *sp#)", "var s# *[]int; var sp# *int", "s#, sp# = &vm.stack, &vm.sp"),
    Way("opaque", "USE(s#; vm.sp)", "var s# []int", "s# = append(s#[:0], vm.stack...); vm.stack = s#"),
    Way("opaque", "USE(s#; vm.sp)", "var s# host.List", "var all = vm.stack[0:]; s# = all"),
    Way("opaque", "USE(k#.s; *k#.sp)", "type w# struct{ s []int; sp *int }; var k# *w#", "k# = &w#{vm.stack, &vm.sp}"),
    Way("opaque", "s := host.Frame.(*w#).s; USE(s; vm.sp)", "type w# struct{ s []int }", "host.Frame = &w#{vm.stack}"),
    Way("opaque", "USE(k#[0].s; vm.sp)", "type w# struct{ s []int }; var k# []*w#", "k# = []*w#{{s: vm.stack}}"),
    Way("opaque", "k#.m#(vm)", "type s# []int; var k# struct{ s# }; func (s s#) m#(vm *VM) { USE(s; vm.sp) }",
        "k#.s# = s#(vm.stack)"),
    Way("opaque", "USE(k#; vm.sp)", "type s# []int; var k# s#; func (s *s#) set(to []int) { *s = to }", "k#.set(vm.stack)"),
    Way("opaque", "USE(k#[0]; vm.sp)", "var k# [][]int", "k# = append(k#, vm.stack)"),
    Way("opaque", "for _, s := range k# { USE(s; vm.sp) }", "var k# [][]int", "k# = [][]int{vm.stack}"),
    Way("opaque", "s, _ := k#[0]; USE(s; vm.sp)", "var k# = map[int][]int{}", "k#[0] = vm.stack"),
    Way("opaque", "s := <-k#; USE(s; vm.sp)", "var k# = make(chan []int, 1)", "k# <- vm.stack"),
    Way("opaque", "k#()", "var k# func()", "s, sp := vm.stack, &vm.sp; k# = func() { USE(s; *sp) }"),
    Way("opaque", "USE(s#; vm.sp)", "var s# []int; func f#[T any](x T) (int, T) { return 0, x }", "_, s# = f#(vm.stack)"),
    Way("opaque", "USE(s#; vm.sp)", "var s# []int; var f# = func(all ...[]int) { s# = all[0] }", "f#(vm.stack)"),
    Way("opaque", "USE(s#; vm.sp)", "var s# []int; var f# = func(s []int) []int { return s }", "s# = f#(vm.stack)"),
]

# A view of the stack may be kept in any of these. T is its type, and KEPT is the view.
KEEPERS = [
    ("v := k#.(T); NEXT", "var k# any", "k# = KEPT"),
    ("v, _ := k#[0].(T); NEXT", "var k# []any", "k# = []any{KEPT}"),
    ("v := k#.(T); NEXT", "var k# any", "k# = any(KEPT)"),
    ("v := (<-k#).(T); NEXT", "var k# = make(chan any, 1)", "k# <- KEPT"),
    ("switch v := k#.(type) { case T: NEXT }", "var k# any", "k# = KEPT"),
    ("v := k#; NEXT", "var k# T", "p := &k#; *p = KEPT"),
    ("v := k#.v; NEXT", "var k# struct{ v T }; func f#(p *T, v T) { *p = v }", "f#(&k#.v, KEPT)"),
    ("v := k#[0]; NEXT", "var k# [1]T", "p := &k#[0]; *p = KEPT"),
    ("v := *k#; NEXT", "var k# = new(T)", "p := k#; *p = KEPT"),
    ("v := k#[0]; NEXT", "var k# = make([]T, 1)", "copy(k#, []T{KEPT})"),
    ("v := <-k#; NEXT", "var k# = make(chan T, 1)", "k# <- KEPT"),
]
VIEWS = [("[]%s", "vm.stack", "USE(v; vm.sp)"), ("*[]%s", "&vm.stack", "USE((*v); vm.sp)"), ("*%s", "&vm.sp", "USE(vm.stack; *v)")]
WAYS_TO_THE_STACK += [
    Way("opaque", *(re.sub(r"\bT\b", form % element, text).replace("KEPT", view).replace("NEXT", use)
                    for text in (code, f"type int# = int; {declared}", setup)))
    for code, declared, setup in KEEPERS for form, view, use in VIEWS for element in ("int", "int#")
]

# What's done in the end, where the stack's length is its height, and where `sp` is.
USES = {
    "nothing": ("host.Seen = 0", "host.Seen = 0"),
    "change the top": ("{s}[len({s})-1]++", "{s}[{sp}-1]++"),
    "push": ("{s} = append({s}, 0)", "{sp}++"),
    "pop": ("{s} = {s}[:len({s})-1]", "{sp}--"),
    "read too deep": ("host.Seen = {s}[len({s})-2]", "host.Seen = {s}[{sp}-2]"),
    "write too deep": ("{s}[len({s})-2] = 0", "{s}[{sp}-2] = 0"),
}

HEAD = """package main

import ("engines/host"; "fmt"; "iter"; "unsafe")

var _, _, _, _ = host.Seen, fmt.Sprint, iter.Seq[int](nil), unsafe.Pointer(nil)
"""

MACHINE = """package main

type VM struct {
	stack  []int
	sp, pc int
	self   *VM
}

const Op = 0
"""

# The audit is shown neither of these.
HOST = """package host

import "reflect"

type List []int
type Map map[int]int
type Plugin struct{}
type Job struct{ On any; Method string }

var (Seen int; Boxed, Frame, Machine any)

func Call(f func()) { f() }
func Run(x interface{ Run() }) { x.Run() }
func (Plugin) Invoke(x any, method string) { Invoke(x, method) }
func Start(job Job) { Invoke(job.On, job.Method) }
func Invoke(x any, method string) { reflect.ValueOf(x).MethodByName(method).Call(nil) }
"""

RUNNER = """package main

import ("encoding/json"; "engines/host"; "os")

const deep = 77

func isFaulty(setup, handler func(*VM), hasSp bool) bool {
	vm := &VM{stack: append(make([]int, 0, 9), 1, deep, 2), sp: 3}
	setup(vm)
	values := vm.stack
	host.Seen = 0
	handler(vm)
	return hasSp && vm.sp != 3 || !hasSp && len(vm.stack) != 3 || values[1] != deep || host.Seen == deep
}

func main() { json.NewEncoder(os.Stdout).Encode([]bool{%s}) }
"""

Case = collections.namedtuple("Case", "ways use has_sp")


def source_of(number, case):
    """Go refuses a variable that isn't used, so each step begins by mentioning those that it's given."""
    def use(match):
        stack, sp = match.groups()
        names = re.findall(r"(?<![.\w])\w+", f"{stack} {sp}")
        return "".join(f"_ = {name}; " for name in names) + USES[case.use][case.has_sp].format(s=stack, sp=sp)

    code, declared, setup = "", [], []
    for depth, way in enumerate(reversed(case.ways)):
        def fill(text):
            text = re.sub(r"(?<=\w)#", f"{number}_{depth}", text)
            text = re.sub(r"USE\((.+?); ((?:\(.+?\))?[^()]*)\)", use, text)
            return text.replace("INNER", f"_ = vm; {{ {code} }}")

        declared.append(fill(way.declared))
        setup.append(f"{{ {fill(way.setup)} }}")
        code = fill(way.code)

    return "\n".join([
        HEAD, *declared,
        f"func setup{number}(vm *VM) {{ {'; '.join(setup)} }}",
        f"func run{number}(vm *VM) {{ switch vm.pc {{ case Op: {code} }} }}\n",
    ])


def draw_cases(rng):
    plain = WAYS_TO_THE_STACK[0]
    chains = [[way, plain] for way in WAYS_TO_THE_MACHINE] + [[way] for way in WAYS_TO_THE_STACK]
    cases = [Case(ways, use, rng.random() < 0.5) for ways in chains for use in USES]
    for _ in range(CHAINS):
        ways = rng.sample(WAYS_TO_THE_MACHINE, rng.randint(1, 3)) + [rng.choice([plain, rng.choice(WAYS_TO_THE_STACK)])]
        cases.append(Case(ways, rng.choice(list(USES)), rng.random() < 0.5))
    return cases


def allowed_codes(case, is_faulty):
    kinds = {way.kind for way in case.ways}
    is_exact = kinds == {"followed"} or case.use == "nothing" and "opaque" not in kinds
    return {1 if is_faulty else 0} | (set() if is_exact else {3})


def main():
    cases = draw_cases(random.Random(int(sys.argv[1]) if len(sys.argv) > 1 else 1))
    write("host/host.go", HOST)
    write("ways/machine.go", MACHINE)
    runs = "".join(f"isFaulty(setup{at}, run{at}, {json.dumps(case.has_sp)}),\n" for at, case in enumerate(cases))
    write("ways/runner.go", RUNNER % runs)
    for at, case in enumerate(cases):
        write(f"ways/case{at}.go", source_of(at, case))
        write(f"ways/case{at}.table", f"stack VM.stack\n{'height VM.sp' * case.has_sp}\ndispatch run{at}\nOp: 1 -> 1")
    build()
    faults = json.loads(subprocess.check_output(["bin/ways"]))

    with concurrent.futures.ThreadPoolExecutor(4) as pool:
        audits = pool.map(lambda at: audit("ways", "machine.go", f"case{at}.go", table=f"case{at}.table"), range(len(cases)))
    tally, mistakes = collections.Counter(), []
    for at, (case, is_faulty, (exit_code, report)) in enumerate(zip(cases, faults, audits)):
        tally[f"{'faulty' if is_faulty else 'sound'}, exit code {exit_code}"] += 1
        if exit_code not in allowed_codes(case, is_faulty):
            code = source_of(at, case).removeprefix(HEAD).strip()
            mistakes.append(f"case{at} is {'faulty' if is_faulty else 'sound'}:\n{code}\n{report}")

    print(dict(sorted(tally.items())))
    assert not mistakes, f"{len(mistakes)} mistakes, such as:\n" + "\n".join(sorted(mistakes, key=len)[:5])
    # If the handlers' faults didn't show when Go ran them, an audit that passed them all would do.
    assert sum(faults) > len(cases) / 2


main()
