// The Go side of syntax.stet. It turns go/ast's trees into the few forms that the audit follows, and
// knows nothing of stacks. stet adds its types and a main function to this package.
package main

import (
	"go/ast"
	"go/types"
	"slices"

	"stackaudit/src/gopackage"
)

func Parse(files []SourceFile) (Program, error) {
	var sources []gopackage.Source
	for _, file := range files {
		sources = append(sources, gopackage.Source(file))
	}
	source, err := gopackage.Load(sources)
	if err != nil {
		return Program{}, InvalidSource{err.Error()}
	}

	t := &translator{Package: source, declared: map[*types.Func]Int{}, literals: map[*ast.FuncLit]Int{}}
	t.program.Fields = source.Fields()
	t.declareFunctions()
	t.findRegistries()
	return t.program, nil
}

type translator struct {
	*gopackage.Package
	program  Program
	declared map[*types.Func]Int
	literals map[*ast.FuncLit]Int
}

func add[T any](list *[]T, item T) Int {
	*list = append(*list, item)
	return len(*list) - 1
}

func (t *translator) site(node ast.Node) Site {
	file, line, start := t.Locate(node.Pos())
	return Site{File: file, Line: line, Start: start, End: start + int(node.End()-node.Pos())}
}

func (t *translator) inspect(visit func(ast.Node)) {
	for _, file := range t.Files {
		for node := range ast.Preorder(file) {
			visit(node)
		}
	}
}

// Functions

// Every function gets its id before any is translated, since they may call each other.
func (t *translator) declareFunctions() {
	t.inspect(func(node ast.Node) {
		switch node := node.(type) {
		case *ast.FuncDecl:
			if function, ok := t.Defs[node.Name].(*types.Func); ok && node.Body != nil {
				t.declared[function] = add(&t.program.Functions, Function{Name: gopackage.FunctionName(function)})
			}
		case *ast.FuncLit:
			t.literals[node] = add(&t.program.Functions, Function{Name: "a function literal"})
		}
	})
}

// Returns the function that an expression plainly is, if its code is in the package.
func (t *translator) definedFunction(e ast.Expr) *Int {
	id, ok := t.declared[t.NamedFunction(e)]
	if literal, isLiteral := ast.Unparen(e).(*ast.FuncLit); isLiteral {
		id, ok = t.literals[literal]
	}
	if !ok {
		return nil
	}
	return &id
}

// Registries

// Handlers often refer back to their registry, and then Go makes an init function fill it in.
func (t *translator) findRegistries() {
	t.inspect(func(node ast.Node) {
		switch node := node.(type) {
		case *ast.ValueSpec:
			for i := range min(len(node.Names), len(node.Values)) {
				t.register(node.Names[i], node.Values[i])
			}
		case *ast.AssignStmt:
			for i := range min(len(node.Lhs), len(node.Rhs)) {
				t.register(node.Lhs[i], node.Rhs[i])
			}
		}
	})
}

func (t *translator) register(target, value ast.Expr) {
	if element, ok := target.(*ast.IndexExpr); ok {
		t.addEntry(t.Global(element.X), element.Index, value)
	} else if literal, ok := value.(*ast.CompositeLit); ok {
		for _, element := range literal.Elts {
			if pair, ok := element.(*ast.KeyValueExpr); ok {
				t.addEntry(t.Global(target), pair.Key, pair.Value)
			}
		}
	}
}

func (t *translator) addEntry(registry *types.Var, key, value ast.Expr) {
	name := t.ConstantName(key)
	if registry == nil || name == "" || t.Types[value].IsNil() {
		return
	}
	at := slices.IndexFunc(t.program.Registries, func(r Registry) bool { return r.Name == registry.Name() })
	if at < 0 {
		at = add(&t.program.Registries, Registry{Name: registry.Name()})
	}
	add(&t.program.Registries[at].Entries, Entry{Key: name, Site: t.site(key), Function: t.definedFunction(value)})
}
