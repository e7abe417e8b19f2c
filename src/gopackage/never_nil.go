package gopackage

import (
	"go/ast"
	"go/token"
	"go/types"
	"slices"
)

// MakesError says whether an expression is a call of errors.New or fmt.Errorf, which never return nil.
func (p *Package) MakesError(e ast.Expr) bool {
	call, ok := e.(*ast.CallExpr)
	if !ok {
		return false
	}
	selector, ok := call.Fun.(*ast.SelectorExpr)
	if !ok || !p.IsImported(selector) {
		return false
	}
	name := p.importPath(selector) + "." + selector.Sel.Name
	return name == "errors.New" || name == "fmt.Errorf"
}

// IsSentinel says whether a global starts as a new value, such as an error, and is never changed.
func (p *Package) IsSentinel(global *types.Var) bool {
	return p.sentinels[global]
}

func (p *Package) findSentinels() {
	p.sentinels = map[*types.Var]bool{}
	p.eachDeclaration(func(name *ast.Ident, value ast.Expr) {
		if v := p.Global(name); v != nil && !p.AssignedElsewhere[v] && !p.AddressTaken[v] {
			p.sentinels[v] = p.isNew(value)
		}
	})
}

func (p *Package) isNew(e ast.Expr) bool {
	switch e := e.(type) {
	case *ast.CompositeLit:
		return true
	case *ast.UnaryExpr:
		return e.Op == token.AND
	}
	return p.MakesError(e)
}

// IsConcrete says whether an expression's type, or an assertion of one, shows that an interface which is
// given its value isn't nil. A pointer's type isn't enough, since a nil one may be meant as no error.
func (p *Package) IsConcrete(e ast.Expr) bool {
	if assertion, ok := e.(*ast.TypeAssertExpr); ok {
		return assertion.Type != nil
	}
	if v := p.variable(e); p.matched[v] && !p.Assigned[v] && !p.AddressTaken[v] {
		return true
	}
	switch p.Type(e).Underlying().(type) {
	case *types.Interface, *types.Pointer, *types.Tuple:
		return false
	}
	return !p.IsUnknown(e) && !p.Types[e].IsNil()
}

// Finds the variables of the clauses in type switches that nil can't get to.
func (p *Package) findMatched() {
	p.matched = map[*types.Var]bool{}
	isNil := func(e ast.Expr) bool { return types.ExprString(ast.Unparen(e)) == "nil" }
	for node, object := range p.Implicits {
		if clause, ok := node.(*ast.CaseClause); ok && len(clause.List) > 0 {
			p.matched[object.(*types.Var)] = !slices.ContainsFunc(clause.List, isNil)
		}
	}
}
