package gopackage

import (
	"go/ast"
	"go/token"
	"go/types"
)

// MakesError says whether an expression is a call of errors.New or fmt.Errorf, which never return nil.
func (p *Package) MakesError(e ast.Expr) bool {
	call, ok := e.(*ast.CallExpr)
	if !ok {
		return false
	}
	selector, ok := call.Fun.(*ast.SelectorExpr)
	if !ok || !p.IsImported(selector) {
		return false
	}
	name := p.importPath(selector) + "." + selector.Sel.Name
	return name == "errors.New" || name == "fmt.Errorf"
}

// IsSentinel says whether a global starts as a new value, such as an error, and is never changed.
func (p *Package) IsSentinel(global *types.Var) bool {
	return p.sentinels[global]
}

func (p *Package) findSentinels() {
	p.sentinels = map[*types.Var]bool{}
	p.eachDeclaration(func(name *ast.Ident, value ast.Expr) {
		if v := p.Global(name); v != nil && !p.AssignedElsewhere[v] && !p.AddressTaken[v] {
			p.sentinels[v] = p.isNew(value)
		}
	})
}

func (p *Package) isNew(e ast.Expr) bool {
	switch e := e.(type) {
	case *ast.CompositeLit:
		return true
	case *ast.UnaryExpr:
		return e.Op == token.AND
	}
	return p.MakesError(e)
}
