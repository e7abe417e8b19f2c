package gopackage

import (
	"go/ast"
	"go/token"
	"go/types"
)

// Changes lists the variables that may change where reading one function wouldn't show it.
type Changes struct {
	// By a function that doesn't declare it: a closure, or any function if it's a global.
	AssignedElsewhere map[*types.Var]bool
	Assigned          map[*types.Var]bool // By any function.
	AddressTaken      map[*types.Var]bool
	FieldChanged      map[*types.Var]bool // One of its fields is assigned, or has its address taken.
	SwitchedOn        map[*types.Var]bool // It's the tag of a switch.
}

func (p *Package) findChanges() {
	p.Changes = Changes{map[*types.Var]bool{}, map[*types.Var]bool{}, map[*types.Var]bool{}, map[*types.Var]bool{}, map[*types.Var]bool{}}
	for _, file := range p.Files {
		p.findChangesIn(file)
	}
}

func (p *Package) findChangesIn(function ast.Node) {
	assigns := func(targets ...ast.Expr) {
		for _, target := range targets {
			p.Assigned[p.variable(target)] = true
			p.FieldChanged[p.ownerOf(target)] = true
			if v := p.variable(target); v != nil && (v.Pos() < function.Pos() || v.Pos() >= function.End()) {
				p.AssignedElsewhere[v] = true
			}
		}
	}
	ast.Inspect(function, func(node ast.Node) bool {
		switch node := node.(type) {
		case *ast.FuncDecl, *ast.FuncLit:
			if node != function {
				p.findChangesIn(node)
				return false
			}
		case *ast.AssignStmt:
			assigns(node.Lhs...)
		case *ast.IncDecStmt:
			assigns(node.X)
		case *ast.RangeStmt:
			assigns(node.Key, node.Value)
		case *ast.SwitchStmt:
			p.SwitchedOn[p.variable(node.Tag)] = true
		}
		if place := p.addressed(node); place != nil {
			p.AddressTaken[p.variable(place)] = true
			p.FieldChanged[p.ownerOf(place)] = true
		}
		return true
	})
}

// Returns what a node takes the address of, by & or for a method, or nil.
func (p *Package) addressed(node ast.Node) ast.Expr {
	switch node := node.(type) {
	case *ast.UnaryExpr:
		if node.Op == token.AND {
			return node.X
		}
	case *ast.SelectorExpr:
		if selection := p.Selections[node]; selection != nil && NeedsAddress(selection.Obj(), selection.Recv()) {
			return node.X
		}
	}
	return nil
}

func (p *Package) variable(e ast.Expr) *types.Var {
	name, ok := ast.Unparen(e).(*ast.Ident)
	if !ok {
		return nil
	}
	variable, _ := p.ObjectOf(name).(*types.Var)
	return variable
}

// Returns the variable that an expression is a field of, or nil.
func (p *Package) ownerOf(e ast.Expr) *types.Var {
	if field, ok := ast.Unparen(e).(*ast.SelectorExpr); ok {
		return p.variable(field.X)
	}
	return nil
}

// NeedsAddress says whether a member is a method that Go passes the receiver's address to.
func NeedsAddress(member types.Object, receiver types.Type) bool {
	method, ok := member.(*types.Func)
	return ok && method.Signature().Recv() != nil && isPointer(method.Signature().Recv().Type()) && !isPointer(receiver)
}

func isPointer(t types.Type) bool {
	_, ok := t.Underlying().(*types.Pointer)
	return ok
}
