// Helpers for tests that audit a small engine, and compare the whole report.
import ./engine { Engine }
import ./promises
import ./report
import ./syntax { Go, SourceFile }
import ./verdict

pub fn report_on(rows: Str, source: Str) -> Text {
  files: List<SourceFile> = [SourceFile { name: "vm.go", text: source }]
  audit = verdict.audit(Engine.new(Go.parse(files), promises.parse(rows)))
  report.render(audit, "ops", files)
}

// Returns "right", "wrong" or "unchecked", from the report on a table that has one row.
pub fn sole_verdict(report: Str) -> Text {
  report.trim().cut_last(' ').1 else panic("a report ends with a count")
}

const settings = "stack VM.stack\ndispatch handlers\noperand parameter 0..255\n"

const machine = `
  type VM struct {
  	stack  []value.Value
  	sp, pc int
  	parent *VM
  }
  const Op = 0
  var handlers = [...]func(*VM, int) error{Op: handle}
  func (vm *VM) push(v value.Value) { vm.stack = append(vm.stack, v) }
  func (vm *VM) pop() value.Value {
  	v := vm.stack[len(vm.stack)-1]
  	vm.stack = vm.stack[:len(vm.stack)-1]
  	return v
  }
  func (vm *VM) peek(depth int) value.Value { return vm.stack[len(vm.stack)-1-depth] }
  `

// Audits one handler, which starts on line 1, and returns its findings or else "right". `promise`
// is written in terms of n, and may be followed by more lines of the table. `helpers` start on the
// line after the handler.
pub fn findings(promise: Str, body: Str, helpers: Str = "") -> Text {
  imports = `import ("errors"; "fmt"; "example.com/value")`
  handler = "func handle(vm *VM, n int) error \{ {body}; return nil }"
  source = "package vm; {imports}; {handler}\n{helpers}\n{machine}"
  var lines = report_on("{settings}Op(n): {promise}", source).lines().map(line => copy line)
  _ = lines.pop()
  if lines.is_empty() {
    "right"
  } else {
    lines.join("\n").replace("vm.go:", "").replace(" Op:", "")
  }
}

pub const small_machine = """
  package vm

  const (
  \tOpNop = iota
  \tOpPop
  \tOpOne
  )

  type VM struct \{
  \tstack []int
  \tcode  []byte
  \tskip  [256]bool
  \tdebug bool
  \tstop  bool
  }

  func (vm *VM) push(v int) \{ vm.stack = append(vm.stack, v) }
  func (vm *VM) pop()       \{ vm.stack = vm.stack[:len(vm.stack)-1] }
  """

// Audits an engine of three instructions. `run` is its dispatch function's body, from line 21.
pub fn small_report(run: Str, helpers: Str = "", more_rows: Str = "") -> Text {
  report_on(
    "stack VM.stack\ndispatch VM.Run\n{more_rows}\nOpNop: 0 -> 0\nOpPop: 1 -> 0\nOpOne: 0 -> 1",
    "{small_machine}\n\nfunc (vm *VM) Run() \{\n{run}\n}\n{helpers}",
  )
}

pub const all_right = "3 instructions: 3 right\n"
