// Tests which of a dispatch function's switches are audited.
import ./audits { all_right, small_report }

const sound = `case OpNop: ; case OpPop: vm.pop(); case OpOne: vm.push(1)`
const verifying = `case OpNop, OpPop, OpOne: ; default: return`

fn interpreter(clauses: Str) -> Text { "for _, op := range vm.code \{ switch op \{ {clauses} } }" }

test "a loop for debugging is audited too" {
  run = `
    if vm.debug {
      for _, op := range vm.code {
        switch op {
        case OpNop:
        case OpPop:
          println("pop")
        case OpOne:
          vm.push(1)
        }
      }
      return
    }
    `
  expect small_report("{run}\n{interpreter(sound)}") == """
    vm.go:25: OpPop: wrong height: changes it by 0, but `1 -> 0` promises -1
    3 instructions: 2 right, 1 wrong

    """
}

test "a verifier's switch is left alone" {
  both = "if vm.debug \{ {interpreter(sound)}; return }; {interpreter(sound)}"
  expect small_report("{interpreter(verifying)}; {both}") == all_right
}
