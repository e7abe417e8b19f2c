package gopackage

import (
	"go/ast"
	"go/token"
	"go/types"
)

// A Holder is a cell that a slice or a pointer comes from or goes to. It may share memory with its
// Sources, which are positions in Package.Holders.
type Holder struct {
	Structs []string // The named structs that it's a field of, if any.
	Field   string   // Its name in those.
	Sources []int
}

func (p *Package) findHolders() {
	p.holders = map[any]int{}
	for _, file := range p.Files {
		p.eachMove(file, nil, func(target, value cell) {
			if types.IsInterface(target.Type) && !mayShare(target.Type) {
				target = boxedCell(value.Type)
			}
			if target.key != nil && value.key != nil && mayShare(target.Type) && mayShare(value.Type) {
				p.link(target.key, value.key)
			}
		})
	}
	p.linkStoresThroughPointers()
	p.linkPointees()
	p.EachField(func(structName string, field *types.Var) {
		if id, ok := p.holders[field]; ok {
			p.Holders[id].Structs = append(p.Holders[id].Structs, structName)
			p.Holders[id].Field = field.Name()
		}
	})
}

// A store such as `*s = append(*s, v)` is left out, since it moves nothing anywhere new.
func (p *Package) linkStoresThroughPointers() {
	p.Inspect(func(node ast.Node) {
		store, ok := node.(*ast.AssignStmt)
		if !ok {
			return
		}
		values := p.cellsOf(store.Rhs...)
		for i, target := range store.Lhs[:min(len(store.Lhs), len(values))] {
			_, isIndirect := ast.Unparen(target).(*ast.StarExpr)
			stored, source := pointeeCell(p.Type(target)), values[i].key
			if isIndirect && mayShare(stored.Type) && stored.key != nil && source != nil && source != p.cellOf(target).key {
				p.link(stored.key, source)
			}
		}
	})
}

// What's stored through a pointer may end up in anything of its type whose address is taken.
func (p *Package) linkPointees() {
	p.Inspect(func(node ast.Node) {
		if place := p.addressed(node); place != nil {
			target, stored := p.cellOf(place), pointeeCell(p.Type(place))
			if target.key != nil && p.findHolder(stored) != nil {
				p.link(target.key, stored.key)
			}
		}
	})
}

func mayShare(t types.Type) bool {
	switch t.Underlying().(type) {
	case *types.Slice, *types.Pointer:
		return true
	}
	_, isGeneric := types.Unalias(t).(*types.TypeParam)
	return isGeneric || t.Underlying() == types.Typ[types.Invalid]
}

func (p *Package) link(target, source any) {
	to, from := p.holderId(target), p.holderId(source)
	p.Holders[to].Sources = append(p.Holders[to].Sources, from)
}

func (p *Package) holderId(key any) int {
	if _, ok := p.holders[key]; !ok {
		p.holders[key] = len(p.Holders)
		p.Holders = append(p.Holders, Holder{})
		// A field of a value whose type isn't known may be this one.
		if field, ok := key.(*types.Var); ok && field.IsField() {
			p.link(doubtfulField(field.Name()), field)
		}
	}
	return p.holders[key]
}

// HolderOf returns the holder that an expression names, or nil.
func (p *Package) HolderOf(e ast.Expr) *int {
	switch e := e.(type) {
	case *ast.Ident, *ast.SelectorExpr, *ast.IndexExpr, *ast.TypeAssertExpr:
		return p.findHolder(p.cellOf(e))
	case *ast.UnaryExpr:
		if e.Op == token.ARROW {
			return p.findHolder(p.cellOf(e))
		}
	}
	return nil
}

// FieldHolder returns a field's holder, or nil.
func (p *Package) FieldHolder(field *types.Var) *int {
	return p.findHolder(variableCell(field))
}

// ElementHolder returns the holder of all the elements that have this type, or nil.
func (p *Package) ElementHolder(t types.Type) *int {
	return p.findHolder(elementCell(t))
}

// BoxedHolder returns the holder of all the values of this type that are in interfaces, or nil.
func (p *Package) BoxedHolder(t types.Type) *int {
	return p.findHolder(boxedCell(t))
}

func (p *Package) findHolder(of cell) *int {
	if id, ok := p.holders[of.key]; ok {
		return &id
	}
	return nil
}
