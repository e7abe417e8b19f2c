"""A helper for the scripts that audit a dispatch switch, without running it."""
import os
import resource
import subprocess

PRELUDE = """package vm
type VM struct { stack []int; code []int; pc int }
func (vm *VM) push(v int) { vm.stack = append(vm.stack, v) }
func (vm *VM) pop() int { v := vm.stack[len(vm.stack)-1]; vm.stack = vm.stack[:len(vm.stack)-1]; return v }
"""


def audit(bodies, promises, helpers="", before="", settings="", operand="parameter", seconds=None):
    constants = "".join(f"const Op{op} = {op}\n" for op in range(len(bodies)))
    clauses = "".join(f"case Op{op}:\n{body}\n" for op, body in enumerate(bodies))
    with open("vm.go", "w") as file:
        file.write(f"{PRELUDE}{constants}func (vm *VM) step(op, n int) {{ {before}\nswitch op {{\n{clauses}}} }}\n{helpers}")
    with open("ops.table", "w") as file:
        file.write(f"stack VM.stack\ndispatch VM.step\noperand {operand} 0..{2**32 - 1}\n{settings}")
        file.writelines(f"Op{op}(n): {promise}\n" for op, promise in enumerate(promises))
    # The scripts run side by side, so the limit is on processor time and not on the clock's.
    limit = seconds and (lambda: resource.setrlimit(resource.RLIMIT_CPU, (seconds, seconds)))
    run = subprocess.run([os.environ["PROGRAM"], "ops.table", "vm.go"], stdout=subprocess.PIPE, text=True, preexec_fn=limit)
    return run.returncode, run.stdout.splitlines()
