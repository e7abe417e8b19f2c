// Tests the code that looks at the opcode outside of the dispatch switch's own cases.
import ./audits { all_right, small_report }

// `before` starts on line 22.
fn with_loop(before: Str, pop_clause: Str = "vm.pop()", helpers: Str = "") -> Text {
  switch = "switch op \{\ncase OpNop:\ncase OpPop:\n{pop_clause}\ncase OpOne:\nvm.push(1)\n}"
  small_report("for _, op := range vm.code \{\n{before}\n{switch}\n}", helpers)
}

test "an instruction may do its work before the switch" {
  expect with_loop("if op == OpPop \{\nvm.pop()\n}", "") == all_right
}
