import ./audits { findings }

const drop = "vm.stack = vm.stack[:len(vm.stack)-1]"

fn check(promise: Str, body: Str) -> Text { findings(promise, body.replace("DROP", drop)) }

test "each branch is compared with the table, and the report says how to get there" {
  expect check("1 -> 0", `if vm.pc > 0 { DROP } else { DROP }`) == "right"
  expect check("1 -> 0", `if vm.pc > 0 && vm.sp == 1 { return nil }; DROP`) == """
    1: wrong height: changes it by 0, but `1 -> 0` promises -1
      1: `vm.pc > 0` is true
      1: `vm.sp == 1` is true
    """
}

test "a branch that makes no difference is left out of the report" {
  expect check("1 -> 0", `if vm.sp > 0 || vm.sp < 9 { vm.pc++ }; if vm.pc > 0 { DROP }`) == """
    1: wrong height: changes it by 0, but `1 -> 0` promises -1
      1: `vm.pc > 0` is false
    """
}

test "a condition on the operand splits its range exactly" {
  expect check("n -> 0", `if n != 0 { vm.stack = vm.stack[:len(vm.stack)-n] }`) == "right"
  expect check("1 -> 0", `if 3*n != 600 { DROP }`)
    == "1: wrong height: changes it by 0, but `1 -> 0` promises -1\n  when n is 200"
  expect check("1 -> 0", `if !(2*n >= 7) || n > 255 { return nil }; DROP`)
    == "1: wrong height: changes it by 0, but `1 -> 0` promises -1\n  when n is 0..3"
}

test "a variable that's tested twice goes the same way both times" {
  body = each(
    `ok := vm.pc > 0; if ok { DROP }; if !ok { DROP }`,
    `_, ok := any(vm.pc).(int); if ok { DROP }; if ok == false { DROP }`,
    `err, _ := any(vm.pc).(error); if err == nil { DROP }; if nil != err { DROP }`,
    `var p *VM; if p == nil { DROP }; if p != nil { DROP }`,
  )
  expect check("1 -> 0", body) == "right"
}

test "a constant decides a branch, unless it comes from another package" {
  constants = "const off = false; const on bool = value.On; const size int = value.Size; const wide = size > 4"
  expect findings("0 -> 0", `if off || 2 < 1 { vm.pop() }`, constants) == "right"
  expect findings("1 -> 1", "if {each("on", "size > 4", "wide")} \{ vm.pop() }", constants)
    .starts_with("1: wrong height")
}

test "a nil pointer isn't taken for a nil interface" {
  expect check("1 -> 0", `var p *VM; var boxed any = p; if boxed == nil { DROP }`)
    .starts_with("1: wrong height: changes it by 0")
  expect check("1 -> 0", `var p *VM; var empty any; if empty == p { DROP }`)
    .starts_with("1: wrong height: changes it by 0")
}

test "the stack is known to hold what the instruction takes, and no more" {
  expect check("1 -> 0", `if len(vm.stack) == 0 { return nil }; DROP`) == "right"
  expect check("1 -> 0", `if len(vm.stack) < 2 { return nil }; DROP`)
    .ends_with("`len(vm.stack) < 2` is true")
}

test "switches are followed through break, fallthrough and a missing default" {
  expect check("1 -> 0", `switch n { default: DROP; case 0, 2: fallthrough; case 1: DROP }`)
    == "right"
  expect check("1 -> 0", `switch { case n < 5: DROP; break; DROP; case n >= 5: DROP }`) == "right"
  expect check("1 -> 0", `out: switch { default: switch { default: DROP; break out }; DROP }`)
    == "right"
  expect check("1 -> 0", `switch n + 1 { case 1, 2, 3: DROP }`).ends_with("when n is 3..255")
  expect check("1 -> 0", `switch x := any(vm.pc).(type) { case int: _ = x; DROP }`)
    .ends_with("`int` is false")
}

test "forty independent conditions don't make a trillion paths" {
  declared = List.filled_by(40, i => "ok{i} := vm.pc > {i}").join("; ")
  tested = List.filled_by(40, i => "if ok{i} \{ vm.sp++ }").join("; ")
  expect check("1 -> 0", "{declared}; {tested}; DROP") == "right"
}

test "a handler with too many different heights to follow is unchecked" {
  pushes = List.filled_by(40, i => "if vm.pc > 0 \{ vm.sp += 1 << {i} }").join("; ")
  expect check("0 -> 0\nheight VM.sp", pushes).contains("has too many different paths")
}

// Declares a0 to a29 and b0 to b29, which may each be true or false.
fn flags() -> Text {
  List.filled_by(30, i => "a{i}, b{i} := value.Flags()").join("; ")
}

test "one condition with a billion ways through it is followed to its end" {
  condition = List.filled_by(30, i => "(a{i} || b{i})").join(" && ")
  expect check("0 -> 0", "{flags()}; if {condition} \{ vm.pc++ }") == "right"
}

test "an imported method may change the variable that it's called on" {
  expect check("1 -> 1", `var all value.List = nil; all.Add(1); if all != nil { DROP }`)
    .starts_with("1: wrong height")
}

test "a test of an imported type is decided just until a method may have changed its variable" {
  (known, changed) = each(
    ("var x value.List = nil", "x != nil"),
    ("var x value.Flag = false", "x"),
    ("var x value.Flag = true", "!x"),
    (`x := value.Get(); if x != nil { return nil }`, "x != nil"),
    (`x := value.Get(); if x { return nil }`, "x"),
  )
  (step, may_change) = each(
    ("value.Use(x)", false),
    ("value.Set(&x)", true),
    ("x.Set()", true),
    (`for vm.pc > 0 { (x).Set() }`, true),
  )
  expect (check("1 -> 1", "{known}; {step}; if {changed} \{ DROP }") == "right") == not may_change
}
