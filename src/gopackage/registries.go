package gopackage

import (
	"go/ast"
	"go/token"
	"go/types"
)

// An Entry is a value that's put in a global array, slice or map, under the name of a constant.
type Entry struct{ Registry, Key, Value ast.Expr }

// An Edit is any other use of a global that may change what it holds.
type Edit struct {
	Name     *ast.Ident
	Function string // The function that it's in, if any.
}

// Stores lists what's done to the globals.
type Stores struct {
	Entries   []Entry
	Resets    []ast.Expr // The targets that are given a whole new list or map.
	Edits     []Edit
	StartsNil map[*types.Var]bool
}

type registryFinder struct {
	*Package
	Stores
	places    map[ast.Expr]bool // What's stored to, or has its address taken.
	explained map[ast.Expr]bool // The uses that only read, or only make entries.
}

// Registries lists what the globals are filled with. Handlers often refer back to their registry, and
// then Go makes an init function fill it in.
func (p *Package) Registries() Stores {
	r := registryFinder{Package: p, places: map[ast.Expr]bool{}, explained: map[ast.Expr]bool{}}
	r.StartsNil = map[*types.Var]bool{}
	for _, file := range p.Files {
		for _, declaration := range file.Decls {
			// A name is visited after the code around it, which may explain it.
			for node := range ast.Preorder(declaration) {
				r.visit(node)
				if name, ok := node.(*ast.Ident); ok && r.isEdit(name) {
					r.Edits = append(r.Edits, Edit{name, p.declaredFunction(declaration)})
				}
			}
		}
	}
	return r.Stores
}

func (p *Package) declaredFunction(declaration ast.Decl) string {
	if code, ok := declaration.(*ast.FuncDecl); ok {
		if function, ok := p.Defs[code.Name].(*types.Func); ok {
			return FunctionName(function)
		}
	}
	return ""
}

// A copy of a slice or a map shares its entries, but a copy of an array doesn't.
func (r *registryFinder) isEdit(name *ast.Ident) bool {
	_, isArray := r.Type(name).Underlying().(*types.Array)
	return r.Global(name) != nil && !r.explained[name] && (!isArray || r.places[name])
}

func (r *registryFinder) visit(node ast.Node) {
	explain := func(e ast.Expr) { r.explained[ast.Unparen(e)] = true }
	change := func(e ast.Expr) { r.places[ast.Unparen(e)] = true }
	switch node := node.(type) {
	case *ast.ValueSpec:
		for i, name := range node.Names {
			if _, isArray := r.Type(name).Underlying().(*types.Array); len(node.Values) == 0 && !isArray {
				r.StartsNil[r.Global(name)] = true
			}
			if len(node.Values) == 0 || len(node.Values) == len(node.Names) && r.register(name, node.Values[i]) {
				explain(name)
			} else {
				change(name)
			}
		}
	case *ast.AssignStmt:
		for i, target := range node.Lhs {
			if len(node.Rhs) == len(node.Lhs) && r.register(target, node.Rhs[i]) {
				explain(target)
				if r.Global(target) != nil {
					r.Resets = append(r.Resets, ast.Unparen(target))
				}
			} else {
				change(target)
			}
		}
	case *ast.RangeStmt:
		explain(node.X)
		change(node.Key)
		change(node.Value)
	case *ast.IndexExpr:
		if r.places[node] {
			change(node.X)
		} else {
			explain(node.X)
		}
	case *ast.SliceExpr:
		change(node.X)
	case *ast.SelectorExpr:
		change(node.X) // A method may take its address.
	case *ast.UnaryExpr:
		if node.Op == token.AND {
			change(node.X)
		}
	case *ast.BinaryExpr:
		explain(node.X)
		explain(node.Y)
	case *ast.CallExpr:
		if builtin := r.Builtin(node); (builtin == "len" || builtin == "cap") && len(node.Args) == 1 {
			explain(node.Args[0])
		}
	}
}

// Notes the entries that a store makes, and says whether that's all that it does.
func (r *registryFinder) register(target, value ast.Expr) bool {
	if element, ok := ast.Unparen(target).(*ast.IndexExpr); ok {
		return !r.Types[value].IsNil() && r.addEntry(element.X, element.Index, value)
	}
	switch value := ast.Unparen(value).(type) {
	case *ast.CallExpr:
		return r.Builtin(value) == "make"
	case *ast.CompositeLit:
		isPlain := true
		for _, element := range value.Elts {
			pair, hasKey := element.(*ast.KeyValueExpr)
			if !hasKey || !r.Types[pair.Value].IsNil() && !r.addEntry(target, pair.Key, pair.Value) {
				isPlain = false
			}
		}
		return isPlain
	}
	return false
}

func (r *registryFinder) addEntry(registry, key, value ast.Expr) bool {
	if r.Global(registry) == nil || r.ConstantName(key) == "" {
		return false
	}
	r.Entries = append(r.Entries, Entry{ast.Unparen(registry), key, value})
	return true
}
