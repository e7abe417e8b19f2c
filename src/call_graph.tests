import ./syntax { Go, SourceFile }

// The functions are numbered in this order.
const source = `
  package vm
  func a() { b() }
  func b() { _ = c }
  func c() { b() }
  func d() { c() }
  `

fn parsed() -> Program { Go.parse([SourceFile { name: "vm.go", text: source }]) }

fn names_of(program: Program, functions: Set<FunctionId>) -> Text {
  functions.map(id => copy program.function(id).name).sorted().join(" ")
}

test "a function leads to what it calls or mentions, at any remove" {
  program = parsed()
  expect names_of(program, CallGraph.new(program).reachable([FunctionId(0)])) == "a b c"
}

test "nothing leads to a function through a barrier" {
  program = parsed()
  expect names_of(program, leading_to(program, [FunctionId(2)])) == "a b c d"
  expect names_of(program, leading_to(program, [FunctionId(2)], Set.of([FunctionId(1)]))) == "c d"
}
