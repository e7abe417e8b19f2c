"""Helpers for the scripts that write an engine, have Go run it, and audit it."""
import collections
import os
import re
import subprocess

# Runs each handler for every operand and every way that its conditions can go. The audit isn't shown
# this, so it can't tell what `choose` returns.
EXPLORER = """package main

import ("encoding/json"; "os")

const maxChoices = 10

var (tape []bool; used int)

func choose() bool { used++; return used <= len(tape) && tape[used-1] }

func explore(op, n int, choices []bool, runs *Runs) {
	tape, used = choices, 0
	runs.add(op, n)
	asked := used
	if asked > maxChoices { runs.IsComplete = false }
	for at := len(choices); at < min(asked, maxChoices); at++ {
		next := make([]bool, at+1)
		copy(next, choices)
		next[at] = true
		explore(op, n, next, runs)
	}
}

func main() {
	var all [%d][%d]Runs
	for op := range all {
		for n := range all[op] {
			all[op][n] = newRuns()
			explore(op, n, nil, &all[op][n])
		}
	}
	json.NewEncoder(os.Stdout).Encode(all)
}
"""


def write(path, text):
    os.makedirs(os.path.dirname(path) or ".", exist_ok=True)
    with open(path, "w") as file:
        file.write(text)


def write_runner(folder, runner, handlers, operands):
    """`runner` is Go code that has a type Runs, `newRuns`, and a method `add` that makes one run."""
    write(f"{folder}/runner.go", runner)
    write(f"{folder}/explorer.go", EXPLORER % (handlers, len(operands)))


def build():
    """Builds each folder's program, as bin/FOLDER."""
    write("go.mod", "module engines\n\ngo 1.23\n")
    # The cache is in this folder, since the script may have no home to write in.
    settings = {**os.environ, "GOCACHE": os.path.abspath(".go-cache"), "GOTOOLCHAIN": "local"}
    # stet makes this folder the temporary one, and Go ignores a go.mod that's directly in that.
    settings["TMPDIR"] = os.path.abspath(".go-tmp")
    os.makedirs(settings["TMPDIR"], exist_ok=True)
    subprocess.run(["go", "build", "-buildvcs=false", "-o", "bin/", "./..."], env=settings, check=True)


def audit(folder, *sources, table="ops.table"):
    """Returns the exit code and the report."""
    run = subprocess.run([os.environ["PROGRAM"], table, *sources], cwd=folder, stdout=subprocess.PIPE, text=True)
    return run.returncode, run.stdout


FINDING = re.compile(
    r"^engine\.go:\d+: Op(\d+): (?:(wrong height): .*?( when it [a-z' ]+)?, but|([a-z ]+)).*\n"
    r"(?:  when n is (\d+)(?:\.\.(\d+))?\n)?((?:  .*\n)*)", re.MULTILINE)


def read_report(text, operands, unless_branch=None):
    """Returns the operands of the findings, by instruction and by a kind such as "wrong height when it jumps"."""
    found = collections.defaultdict(set)
    for op, height, way, other, first, last, branches in FINDING.findall(text):
        if unless_branch is None or unless_branch not in branches:
            found[int(op), height + way + other] |= set(range(int(first), int(last or first) + 1) if first else operands)
    return found
