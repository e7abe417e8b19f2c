import ./audits { findings }

test "pushes and pops are counted from what's done to the slice" {
  (promise, body) = each(
    ("0 -> 0", "vm.pc = n"),
    ("0 -> 2", "vm.stack = append(vm.stack, nil, nil)"),
    ("1 -> 2", "vm.stack = append(vm.stack, vm.stack[len(vm.stack)-1])"),
    ("n -> 1", "vm.stack = append(vm.stack[:len(vm.stack)-n], nil)"),
    ("2*n -> 0", "first := len(vm.stack); first -= n << 1; vm.stack = vm.stack[0:first]"),
    ("n -> 2*n", "top := vm.stack[len(vm.stack)-n:]; vm.stack = append(vm.stack, top...)"),
    ("0 -> n", "vm.stack = append(vm.stack, make([]value.Value, (4*n+1)/4)...)"),
    ("2 -> 1", "i := len(vm.stack) - 2; vm.stack = append(vm.stack[:i], vm.stack[i+1:]...)"),
    ("1 -> 0", "k := len(vm.stack) - 1; vm.stack, _ = vm.stack[:k], vm.stack[k]"),
    ("3 -> 3", "_ = cap(vm.stack)"),
  )
  expect findings(promise, body) == "right"
}

test "a field can hold the height" {
  expect findings("2 -> 1\nheight VM.sp", "vm.sp--; vm.stack[vm.sp-1] = vm.stack[vm.sp]") == "right"
  expect findings("0 -> 0\nheight VM.sp", "vm.stack = append(vm.stack, nil)") == "right"
  expect findings("n -> 0\nheight VM.sp", "vm.sp -= n + 1; vm.sp++")
    == "1: too deep: reaches down n + 1, but `n -> 0` takes only n"
}

test "with a height field, cutting the slice is a use of the values that are lost" {
  expect findings("1 -> 1\nheight VM.sp", "vm.stack = vm.stack[:vm.sp]") == "right"
  expect findings("1 -> 1\nheight VM.sp", "vm.stack = vm.stack[:vm.sp-2]")
    == "1: too deep: reaches down 2, but `1 -> 1` takes only 1"
  expect findings("1 -> 1\nheight VM.sp", "vm.stack = vm.stack[:0]")
    .ends_with("goes to a depth that has no formula")
}

test "a field can also hold the index of the top value" {
  add = "vm.stack[vm.sp-1] = vm.stack[vm.sp]; vm.sp--"
  expect findings("2 -> 1\ntop VM.sp", add) == "right"
  expect findings("1 -> 0\ntop VM.sp", add)
    == "1: too deep: reaches down 2, but `1 -> 0` takes only 1"
}

test "a wrong height is reported, for just the operands that it's wrong for" {
  expect findings("n -> 0", "vm.stack = vm.stack[:len(vm.stack)-n+1]")
    == "1: wrong height: changes it by 1 - n, but `n -> 0` promises -n"
  expect findings("0 -> n", "vm.stack = append(vm.stack, nil, nil)") == """
    1: wrong height: changes it by 2, but `0 -> n` promises n
      when n is 0..1
    1: wrong height: changes it by 2, but `0 -> n` promises n
      when n is 3..255
    """
}

test "digging too deep fails even though the height is right" {
  body = each(
    "_ = vm.stack[len(vm.stack)-2]",
    "vm.stack[len(vm.stack)-2] = nil",
    "_ = vm.stack[len(vm.stack)-2:]",
    "_ = value.List[:0:vm.stack[len(vm.stack)-2]]",
    "_ = len(append(vm.stack[:len(vm.stack)-2], nil))",
    "vm.stack = vm.stack[:len(vm.stack)-2]; vm.stack = append(vm.stack, nil, nil)",
  )
  expect findings("1 -> 1", body) == "1: too deep: reaches down 2, but `1 -> 1` takes only 1"
}

test "arithmetic wraps around as it does in Go" {
  expect findings("n + 1 -> 0", "k := uint8(n) + 1; vm.stack = vm.stack[:len(vm.stack)-int(k)]")
    == """
      1: wrong height: changes it by 0, but `n + 1 -> 0` promises -256
        when n is 255
      """
  expect findings("3*n -> 3*n", "_ = vm.stack[len(vm.stack)-int(uint8(3*n)):]") == """
    1: unchecked: `vm.stack[len(vm.stack)-int(uint8(3*n)):]` goes to a depth that has no formula
      when n is 171..255
    """
}

fn gap(body: Str) -> Text { findings("1 -> 1", body).trim_prefix("1: unchecked: ") }

test gap {
  "_ = vm.stack[vm.pc]"                => "`vm.stack[vm.pc]` goes to a depth that has no formula"
  "_ = vm.stack[0]"                    => "`vm.stack[0]` goes to a depth that has no formula"
  "vm.stack = vm.stack[:0]"            => "`vm.stack = vm.stack[:0]` goes to a depth that has no formula"
  "_ = vm.stack[uint8(len(vm.stack))]" => "`vm.stack[uint8(len(vm.stack))]` goes to a depth that has no formula"
  "vm.stack = nil"                     => "`vm.stack = nil` replaces the stack"
  "*vm = *new(VM)"                     => "`*new(VM)` uses a stack that may not be this handler's"
  "s := vm.stack; _ = s"               => "`s := vm.stack` uses the whole stack, and not just its top"
  "p := &vm.stack; _ = p"              => "`p := &vm.stack` uses the whole stack, and not just its top"
  "clear(vm.stack)"                    => "`clear(vm.stack)` uses the whole stack, and not just its top"
  "_ = vm.stack == nil"                => "`vm.stack == nil` uses the whole stack, and not just its top"
  "_ = len(append(vm.stack[:1], nil))" => "`append(vm.stack[:1], nil)` goes to a depth that has no formula"
  "_ = *vm"                            => "`*vm` uses the whole stack, and not just its top"
  "vm.parent.stack = nil"              => "`vm.parent.stack = nil` uses a stack that may not be this handler's"
}

test "the stack is known by any type that leads to it" {
  types = `type Twin VM; type Pointer *VM; func clean[T interface{ *VM }](p T) { (*p).stack = nil }`
  body = each(
    "(*Twin)(vm).stack = nil",
    `*(*Twin)(vm) = Twin{}`,
    "var p Pointer = vm; p.stack = nil",
    "p := &vm; (*p).stack = nil",
    "clean(vm)",
  )
  expect findings("1 -> 1", body, types).contains("unchecked")
  expect findings("1 -> 0", "vm.pop()", types) == "right"
}

test "a field is a view of the stack only if it's given a slice of it, and not a copy or a value" {
  frames = `
    var frame struct{ locals, saved []value.Value; this value.Value }
    func size(values []value.Value) int { return len(values) }
    func (vm *VM) enter() {
      frame.locals = vm.stack[vm.pc:]
      frame.saved = append(frame.saved, frame.locals...)
      frame.this = frame.locals[size(frame.locals)-size(frame.saved)]
    }
    `
  expect findings("0 -> 1", "vm.push(frame.locals[n])", frames)
    == "1: unchecked: `frame.locals` may share memory with the stack or its height"
  expect findings("0 -> 2", "vm.push(frame.saved[n]); vm.push(frame.this)", frames) == "right"
}

test "overwriting something that may hold the machine is unchecked" {
  places =
    `var only VM; var all []VM; type Pool struct{ spare [2]VM }; var pool *Pool; var links []*VM`
  body =
    each(`only = VM{}`, "all[0] = all[1]", `*pool = Pool{}`, "clear(all)", "copy(all, all[1:])")
  expect findings("1 -> 1", body, places)
    == "1: unchecked: `{body}` uses a stack that may not be this handler's"
  expect findings("1 -> 1", `for _, only = range all {}`, places).contains("unchecked")
  expect findings("1 -> 1", `fresh := VM{}; links[0] = &fresh; clear(links)`, places) == "right"
}

test "a slice of the stack isn't lost in an interface, behind a pointer or under an alias" {
  (keep, use) = each(
    ("boxed = top", "boxed.([]value.Value)[0] = nil"),
    ("p := &locals; *p = top", "locals[0] = nil"),
    (`heights = []*Count{&vm.sp}`, "*heights[0]++"),
  )
  declared = `type Count = int; var (boxed any; locals []value.Value; heights []*Count)`
  enter = "func (vm *VM) enter() \{ top := vm.stack[vm.sp-1:]; {keep} }"
  expect findings("0 -> 0\nheight VM.sp", use, "{declared}; {enter}")
    .ends_with("may share memory with the stack or its height")
}

test "a builtin function may overwrite the machine later, too" {
  body = "{each("defer", "go")} {each("clear(all)", "copy(all, all[1:])")}"
  expect findings("1 -> 1", body, "var all []VM")
    .ends_with("uses a stack that may not be this handler's")
}
