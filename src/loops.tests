import server/scenarios { CommandResult }
import ./audits { findings }
import ./main { run_files }

const helpers = `
  func (vm *VM) popAll(count int) (all []value.Value) {
    for len(all) < count { all = append(all, vm.pop()) }
    return all
  }
  `

test "a counted loop becomes a formula in the operand" {
  (takes, leaves, body) = each(
    ("n", "0", `for i := 0; i < n; i++ { vm.pop() }`),
    ("n + 1", "0", `for i := n; i >= 0; i-- { vm.pop() }`),
    ("n", "0", `for n > 0 { vm.pop(); n-- }`),
    ("n", "0", `for left := uint8(n); left != 0; left-- { vm.pop() }`),
    ("2*n", "n", `for range n { vm.pop(); vm.pop() }; for i := 1; n >= i; i++ { vm.push(nil) }`),
    ("n", "0", `for i := 0; i < 2*n; i += 2 { vm.pop() }`),
    ("n + 1", "1", `for range n { vm.pop(); vm.pop(); vm.push(nil) }`),
    ("n", "0", `for floor := len(vm.stack) - n; len(vm.stack) > floor; { vm.pop() }`),
    ("n", "0", `args := make([]value.Value, n); for i := range args { args[i] = vm.pop() }`),
    ("n", "n", `for _, v := range vm.popAll(n) { vm.push(v) }`),
    ("3*n", "0", `for range n { for range [3]int{} { vm.pop() } }`),
    ("3*n", "0", `for range 3 { vm.popAll(n) }`),
    ("1000000", "0", `for range 1_000_000 { vm.pop() }`),
    (
      "n",
      "0",
      `for i := range n { if i > 0 { vm.pc++ }; if vm.sp > 0 { vm.pop(); continue }; vm.pop() }`,
    ),
    ("n", "0", `i := 0; for ; i < n && vm.pc > 0; i++ { vm.pop() }; for ; i < n; i++ { vm.pop() }`),
    ("n", "0", `rows: for range n { for range 9 { vm.pop(); continue rows } }`),
    ("2", "0", `for i := range 4 { if i%2 == 0 { vm.pop() } }`),
  )
  expect findings("{takes} -> {leaves}", body, helpers) == "right"
  expect findings("{takes} -> {leaves} + 1", body, helpers).contains("wrong height")
}

test "a loop that's one round short is right only when it doesn't run" {
  expect findings("n -> 0", `for i := 1; i < n; i++ { vm.pop() }`)
    == "1: wrong height: changes it by 1 - n, but `n -> 0` promises -n\n  when n is 1..255"
}

test "loops are counted where a field has the top value's index" with scenarios {
  rows = `
    stack VM.stack
    top VM.sp
    dispatch VM.Run
    operand field Instr.Arg 0..255

    OpArray(n): n -> 1
    OpConcat(n): n -> 1
    OpPeek(n): n + 1 -> n + 2
    `
  code = `
    package vm

    const (
      OpArray = iota
      OpConcat
      OpPeek
    )

    type VM struct {
      stack []int
      sp    int
      code  []byte
    }

    func (vm *VM) push(v int) { vm.sp++; vm.stack[vm.sp] = v }
    func (vm *VM) pop() int   { vm.sp--; return vm.stack[vm.sp+1] }

    type Instr struct{ Op, Arg int }

    func (vm *VM) Run(prog []Instr) {
      for _, in := range prog {
        switch in.Op {
        case OpArray:
          for i := 0; i < in.Arg; i++ {
            vm.pop()
          }
          vm.push(0)
        case OpConcat:
          for i := 1; i < in.Arg; i++ {
            vm.pop()
          }
          vm.push(0)
        case OpPeek:
          v := vm.stack[vm.sp-in.Arg]
          vm.push(v)
        }
      }
    }
    `
  expect run_files([("ops.table", rows), ("vm.go", code)]) == CommandResult {
    exit_code: 1,
    stdout: """
      vm.go:28: OpConcat: wrong height: changes it by 2 - n, but `n -> 1` promises 1 - n
        when n is 1..255
      3 instructions: 2 right, 1 wrong

      """,
  }
}

test "a mistake that's the same whether or not a loop runs is reported once" {
  expect findings("n -> 1", `for range n { vm.pop() }`)
    == "1: wrong height: changes it by -n, but `n -> 1` promises 1 - n"
}

test "the deepest round of a loop counts, whichever it is" {
  body = each(
    `for i := 0; i <= n; i++ { vm.peek(i) }`,
    `for i := 0; i <= n; i++ { vm.peek(n - i) }`,
    `for i := 0; i <= n; i++ { for j := 0; j <= i; j++ { vm.peek(j) } }`,
  )
  expect findings("n + 1 -> n + 1", body) == "right"
  expect findings("n -> n", body) == "1: too deep: reaches down n + 1, but `n -> n` takes only n"
}

test "leaving a loop early is a path like any other" {
  body = `for range n { if err := value.Check(vm.pop()); err != nil { return err } }`
  expect findings("n -> 0\nerror return error", body) == "right"
  expect findings("n -> 0", `for range n { vm.pop(); if vm.pc > 0 { break } }`) == """
    1: wrong height: changes it by -1, but `n -> 0` promises -n
      when n is 2..255
      1: `vm.pc > 0` is true
    """
}

test "a loop whose rounds differ is wrong where that's plain, and unchecked beyond" {
  expect findings("n -> 0", "for range n \{\nif vm.pc > 0 \{ continue }; vm.pop() }") == """
    1: unchecked: `for range n` is a loop that can't be counted
      when n is 2..255
    2: wrong height: changes it by 0, but `n -> 0` promises -1
      when n is 1
      2: `vm.pc > 0` is true
    """
}

test "a loop that can't be counted is unchecked" {
  body = each(
    `for vm.pc > 0 { vm.pop() }`,
    `for { if vm.pop() == nil { break } }`,
    `for range value.Keys() { vm.push(nil) }`,
    `for range "text" { vm.pop() }`,
    `for len(vm.stack) > 0 { vm.pop() }`,
    `for i := 0; i < n; i++ { vm.pop(); func() { i = vm.pc }() }`,
    `for i := 0; i < vm.pc; i++ { vm.pop() }`,
  )
  found = findings("n -> 0", body)
  expect found.contains("is a loop that can't be counted") and not found.contains("wrong")
}

test "so is one whose count isn't a whole-number formula for every operand" {
  body = each(
    `for i := 0; i < n; i += 2 { vm.pop() }`,
    `for range n { for range n { vm.pop() } }`,
    `for i := range n { for range i { vm.pop() } }`,
    `for i := uint8(0); i <= uint8(n); i++ { vm.pop() }`,
    `for i := 1; i != n; i++ { vm.pop() }`,
  )
  expect findings("n -> 0", body).contains("is a loop that can't be counted")
}

test "a long loop of fixed length whose rounds differ is soon given up on" {
  body =
    `for range 60 { for range 60 { if vm.pc > 0 { return nil }; if vm.sp > 0 { vm.push(nil) } } }`
  expect findings("0 -> 0", body).contains("is a loop that can't be counted")
}

test "a loop needs no count if its rounds keep the height, but they may still dig" {
  expect findings("0 -> 0", `for p := vm; p != nil; p = p.parent { vm.pc++ }`) == "right"
  expect findings("1 -> 1", `for vm.pc > 0 { vm.push(vm.pop()) }`) == "right"
  expect findings("0 -> 0", `for vm.pc > 0 { vm.push(vm.pop()) }`).starts_with("1: too deep")
  expect findings("1 -> 1", `for i := 0; vm.pc > 0; i++ { vm.peek(i) }`).contains("unchecked")
}

test "a disagreement that may be ruled out by the counter's value is only unchecked" {
  body = each(
    `for i := range n + 1 { if i == n { break }; vm.pop() }`,
    `for i := range n + 1 { if i > 0 { vm.peek(n - i) } }; for range n { vm.pop() }`,
    `for i := range n + 2 { vm.peek(i - 1); if vm.pc > 0 || i == n { break } }; for range n { vm.pop() }`,
    `for i := range n + 1 { for j := i; j > 0; j-- { vm.peek(n - i) } }; for range n { vm.pop() }`,
  )
  found = findings("n -> 0", body)
  expect found.lines()
    .all(line => line.contains("depends on a loop's counter") or line.starts_with("  when"))
}

test "so is one past an error that the counter may lead to, however it's signaled" {
  exit = each(
    `if i == 1 { return errors.New("no") }`,
    `if i == 1 { panic("no") }`,
    `if i == 1 { goto failed }`,
    `if i == 1 { stop() }`,
    `stopAt(i)`,
  )
  found = findings(
    "n -> n\nerror return error\nerror call panic\nerror goto failed",
    "for i := range n + 2 \{ {exit}; vm.push(nil) }",
    `func stop() { panic("no") }; func stopAt(i int) { if i == 1 { stop() } }`,
  )
  expect found.lines()
    .all(line => line.contains("depends on a loop's counter") or line.starts_with("  when"))
}

test "a loop's limit may be the round that a helper's loop was left in" {
  search =
    `func (vm *VM) find(n int) int { for i := range n { if vm.pc > 0 { return i } }; return n }`
  expect findings("0 -> 0", `for i := 0; i < vm.find(n); i++ { vm.pc++ }`, search) == "right"
  expect findings("n -> 0", `for i := 0; i < vm.find(n); i++ { vm.pop() }`, search)
    .contains("is a loop that can't be counted")
}

fn with_jumps(row: Str, body: Str) -> Text {
  findings("{row} on jump\njump call VM.branch", body, `func (vm *VM) branch() {}`)
}

test "a jump in any round of a loop is remembered after it" {
  (takes, body) = each(
    ("n", `for range n { if vm.pop() == nil { vm.branch(); done = true } }`),
    ("n", `for range n { vm.pop(); vm.branch(); done = true }`),
    ("n", `for i := range n { vm.pop(); if i == 2 { vm.branch(); done = true } }`),
    ("n", `for range n { vm.pop(); if n > 3 { vm.branch(); done = true } }`),
    ("3*n", `for range 3 { for range n { if vm.pop() == nil { vm.branch(); done = true } } }`),
    ("0", `for vm.sp > 0 { if vm.pc > 0 { vm.branch(); done = true } }`),
    ("0", `for vm.sp > 0 { vm.branch(); done = true }`),
    ("0", `for range n { if vm.pc > 0 { vm.branch(); done = true; break } }`),
  )
  code = "done := false; {body}; if done \{ vm.push(0) }"
  expect with_jumps("{takes} -> 0, 1", code) == "right"
  expect with_jumps("{takes} -> 0, 0", code) != "right"
  expect with_jumps("{takes} -> 1, 1", code) != "right"
}

test "a loop that jumps in each round jumps for just the operands that make it run" {
  expect with_jumps("n -> 0, 1", `for range n { vm.pop(); vm.branch() }; vm.push(0)`)
    == "1: wrong height: changes it by 1 when it doesn't jump, but `n -> 0` promises 0\n  when n is 0"
}

test "an exit from a later round has the jump of an earlier one" {
  body = `for range n { if vm.sp > 0 { return nil }; if vm.pc > 0 { vm.branch() } }; vm.branch(); vm.push(0)`
  expect with_jumps("0 -> 0, 1", body).starts_with(
    "1: wrong height: changes it by 0 when it jumps, but `0 -> 1` promises 1\n  when n is 2..255"
  )
}

test "a loop whose rounds are different after a jump can't be counted" {
  body = `done := false; for range n { if !done { vm.pop() }; if vm.pc > 0 { vm.branch(); done = true } }`
  expect with_jumps("n -> 0, 0", body).contains("is a loop that can't be counted")
}
