package gopackage

import (
	"go/ast"
	"go/token"
	"go/types"
	"slices"
)

// Notes the types of the values that are put in each interface type.
func (p *Package) findBoxedTypes() {
	p.boxed = map[string][]types.Type{}
	seen := map[[2]string]bool{}
	for _, file := range p.Files {
		p.eachMove(file, nil, func(target, value cell) {
			if !types.IsInterface(target.Type) {
				return
			}
			box := typeKey(target.Type)
			if pair := [2]string{box, value.String()}; !seen[pair] {
				seen[pair] = true
				p.boxed[box] = append(p.boxed[box], value.Type)
			}
		})
	}
}

// HandedValues lists an argument and the values that it's built from on the spot.
func (p *Package) HandedValues(e ast.Expr) []ast.Expr {
	e = ast.Unparen(e)
	var parts []ast.Expr
	switch e := e.(type) {
	case *ast.CompositeLit:
		parts = e.Elts
	case *ast.KeyValueExpr:
		parts = []ast.Expr{e.Value}
	case *ast.UnaryExpr:
		if e.Op == token.AND {
			parts = []ast.Expr{e.X}
		}
	case *ast.CallExpr:
		if p.Types[e.Fun].IsType() {
			parts = e.Args
		}
	}
	handed := []ast.Expr{e}
	for _, part := range parts {
		handed = append(handed, p.HandedValues(part)...)
	}
	return handed
}

// VisibleTypes lists what another package can get at through a value of this type. Only the outermost
// interface is opened, or a list of an engine's values would lead to all of its code.
func (p *Package) VisibleTypes(t types.Type) (visible []types.Type) {
	seen := map[string]bool{}
	var visit func(t types.Type, isOutermost bool)
	visit = func(t types.Type, isOutermost bool) {
		if seen[t.String()] {
			return
		}
		seen[t.String()] = true
		visible = append(visible, t)
		switch inner := t.Underlying().(type) {
		case *types.Interface:
			if isOutermost {
				for _, boxed := range p.boxed[typeKey(t)] {
					visit(boxed, true)
				}
			}
		case *types.Tuple:
			for i := range inner.Len() {
				visit(inner.At(i).Type(), true)
			}
		case *types.Struct:
			for i := range inner.NumFields() {
				if field := inner.Field(i); field.Exported() || field.Embedded() {
					visit(field.Type(), false)
				}
			}
		case interface{ Elem() types.Type }:
			visit(inner.Elem(), false)
		}
	}
	visit(t, true)
	return visible
}

// VisibleMethods lists the methods of a type that another package may call.
func VisibleMethods(t types.Type, onlyPrints bool) (methods []*types.Func) {
	printing := []string{"Error", "Format", "GoString", "String", "Write"}
	all := types.NewMethodSet(t)
	for i := range all.Len() {
		method := all.At(i).Obj().(*types.Func)
		if method.Exported() && (!onlyPrints || slices.Contains(printing, method.Name())) {
			methods = append(methods, method.Origin())
		}
	}
	return methods
}

// OnlyPrints says whether a function is in fmt or log, which call only a few well-known methods.
func (p *Package) OnlyPrints(function ast.Expr) bool {
	selector, ok := function.(*ast.SelectorExpr)
	return ok && p.IsImported(selector) && slices.Contains([]string{"fmt", "log"}, p.importPath(selector))
}
