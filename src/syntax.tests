const declarations = `
  package vm
  import "example.com/engine/value"
  type Core struct{ sp int }
  type VM struct{ Core; stack []value.Value }
  const width = 2
  `

// Parses a function with this body, which is the program's first.
fn parsed(body: Str) -> Program {
  text = "{declarations}\nfunc f(vm *VM, n uint8) \{ {body} }"
  Go.parse([SourceFile { name: "vm.go", text }])
}

fn Program.sketch(self, id: ExprId) -> Text {
  match @expr(id).form {
    :number(n) => "{n}"
    :variable(variable) => "v{Int(variable)}"
    :member(owner, member) => "{member.show()}({@sketch(owner)})"
    :arithmetic(operator, left, right, limits) => {
      limit = limits.map(span => " up to {span.last}") else ""
      "{operator.name}({@sketch(left)}, {@sketch(right)}){limit}"
    }
    :update(operator, amount) => "{operator.name}(target, {@sketch(amount)})"
    :convert(inner, limits, conversion) => "{conversion.name}({@sketch(inner)}) up to {limits.last}"
    :length(items) => "len({@sketch(items)})"
    :append(items, added, _) => "append({@sketch(items)}, {@sketch(added)})"
    :list(items) => "[{items.map(item => @sketch(item)).join(", ")}]"
    else => "other"
  }
}

fn assigned(body: Str) -> Text {
  program = parsed(body)
  :assign(_, values) = program.statements[0].action else panic("the body begins with an assignment")
  program.sketch(values[0])
}

test assigned {
  "_ = width*3 + 1"                   => "7"
  "n -= width"                        => "subtract(v1, 2) up to 255"
  "n |= width"                        => "bit_or(v1, 2)"
  "_ = value.Count + 1"               => "add(other, 1)"
  "value.Top().sp += 1"               => "add(target, 1)"
  "_ = uint16(n)"                     => "lossless(v1) up to 65535"
  "_ = int8(n)"                       => "wrapping(v1) up to 127"
  "_ = int8(value.Count)"             => "from_unknown(other) up to 127"
  "_ = (*vm).sp"                      => "Core.sp(VM.Core(v0))"
  "_ = len(vm.stack)"                 => "len(VM.stack(v0))"
  "vm.stack = append(vm.stack, 1, 2)" => "append(VM.stack(v0), [1, 2])"
  "_ = value.Current.stack"           => "?.stack(other)"
  "_ = *vm"                           => "VM.*(v0)"
  "_ = *new(int)"                     => ".*(other)"
  `_ = struct{ sp int }{}.sp`         => "Core.sp(other)"
  `_ = struct{ ip int }{}.ip`         => ".ip(other)"
}

fn operand_kind(body: Str) -> Kind { parsed(body).variables[1].source_kind }

test operand_kind {
  "n++"                  => :integer
  `_ = func() { _ = n }` => :integer
  `_ = func() { n++ }`   => :untracked
  "_ = &n"               => :untracked
  `{ n := 1; _ = &n }`   => :integer
}

test "an expression may nest far deeper than a value that's passed from Go" {
  expect parsed("_ = n{" + n".repeat(2000)}").exprs.size > 4000
}

const callable = `
  type Object interface{ Get(key string) int }
  type Array struct{}
  func (Array) Get(key string) int { return 0 }
  func double(n int) int { return 2 * n }
  func greet(name string) int { return 0 }
  var natives = []func(int) int{double}
  var greeter = greet
  `

// Names what the first function calls. For what has no body, it lists the functions that may run.
fn calls(body: Str) -> Text {
  text = "{declarations}\nfunc f(vm *VM, o Object) \{ {body} }\n{callable}"
  program = Go.parse([SourceFile { name: "vm.go", text }])
  program.functions[0].callees
    .map(id => {
      function = program.function(id)
      candidates = function.callees.map(callee => program.function(callee).name)
      if function.body is none {
        "{function.name}({(candidates + function.exported_types).join(" ")})"
      } else {
        function.name
      }
    })
    .join(", ")
}

test calls {
  "double(1)"       => "double"
  "_ = Array.Get"   => "Array.Get"
  "o.Get(``)"       => "Object.Get(Array.Get)"
  "natives[0](1)"   => "natives[0](double)"
  "value.Print(vm)" => "value.Print(a callback *VM)"
  "vm.missing()"    => "VM.missing(*VM)"
}

const placed = `
  type Instr struct{ op byte }
  type Frame struct{ code, flags []byte; last Instr; pc, sp int }
  var op byte
  func f(a, b *Frame, list []byte, ins *Instr, p *int) { _ = &a.sp; BODY }
  `

// Says whether a statement may store to what an expression reads.
fn may_change(statement: Str, read_later: Str) -> Bool {
  text = "package vm\n{placed.replace("BODY", "{statement}; _ = {read_later}")}"
  program = Go.parse([SourceFile { name: "vm.go", text }])
  reads = program.exprs.last_where(expr => expr.place is not none)?.place else return false
  stores = program.functions.flat_map(function => copy function.stores)
  stores.any(place => place == reads or program.place(place).overlaps.has(reads))
}

test may_change {
  "a.pc++", "b.pc"                       => true
  "a.pc++", "a.sp"                       => false
  "*p = 1", "a.sp"                       => true
  "*p = 1", "a.pc"                       => false
  "a.flags[0] = 1", "a.code[0]"          => false
  "a.flags[0] = 1", "list[0]"            => true
  "copy(list, a.flags)", "a.code[0]"     => true
  "_ = append(a.code, 1)", "a.code[0]"   => false
  "_ = append(a.code[:0], 1)", "list[0]" => true
  "a.last = *ins", "ins.op"              => true
  "host.Read(&op)", "op"                 => true
  "host.Read(op)", "op"                  => false
}
