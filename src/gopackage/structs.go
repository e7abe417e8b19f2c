package gopackage

import (
	"go/ast"
	"go/types"
	"slices"
)

// NamedTypes lists the types that are declared at the package's top level.
func (p *Package) NamedTypes() []*types.Named {
	if p.namedTypes == nil {
		p.namedTypes = []*types.Named{}
		for _, name := range p.Scope.Names() {
			if declared, ok := p.Scope.Lookup(name).(*types.TypeName); ok {
				if named, ok := declared.Type().(*types.Named); ok && !declared.IsAlias() {
					p.namedTypes = append(p.namedTypes, named)
				}
			}
		}
	}
	return p.namedTypes
}

// StructNames returns every name that a struct may go by. Go converts a *VM to a pointer to any struct
// with the same fields, so a value of that type may really be a VM.
func (p *Package) StructNames(t types.Type) []string {
	record, ok := t.Underlying().(*types.Struct)
	if !ok {
		return nil
	}
	names, isKnown := p.structNames[t]
	if isKnown {
		return names
	}
	if own := TypeName(t); own != "" {
		names = append(names, own)
	}
	for _, other := range p.NamedTypes() {
		if name := other.Obj().Name(); !slices.Contains(names, name) && types.IdenticalIgnoreTags(record, other.Underlying()) {
			names = append(names, name)
		}
	}
	p.structNames[t] = names
	return names
}

// StructMadeBy returns every name of the struct that a literal, a call of new or a conversion from
// another type makes.
func (p *Package) StructMadeBy(e ast.Expr) []string {
	if _, isLiteral := e.(*ast.CompositeLit); isLiteral {
		return p.StructNames(pointee(p.Type(e)))
	}
	if call, ok := e.(*ast.CallExpr); ok && len(call.Args) == 1 {
		to, from := p.Type(call.Fun), p.Type(call.Args[0])
		if p.Builtin(call) == "new" {
			return p.StructNames(from)
		}
		if p.Types[call.Fun].IsType() && !types.Identical(to, from) {
			return p.StructNames(pointee(to))
		}
	}
	return nil
}

// StructsIn names the structs that a value of this type is or holds, not counting those that it points to.
func (p *Package) StructsIn(t types.Type) (names []string) {
	parts := []types.Type{t}
	include := func(part types.Type) {
		if !slices.Contains(parts, part) {
			parts = append(parts, part)
		}
	}
	for at := 0; at < len(parts); at++ {
		names = append(names, p.StructNames(parts[at])...)
		switch whole := parts[at].Underlying().(type) {
		case *types.Array:
			include(whole.Elem())
		case *types.Struct:
			for i := range whole.NumFields() {
				include(whole.Field(i).Type())
			}
		}
	}
	return names
}

// OwnerNames is like StructNames, but also takes a pointer to the struct, as a field's owner may be.
func (p *Package) OwnerNames(owner types.Type) []string {
	return p.StructNames(pointee(owner))
}

// StructOf returns the struct that a type is or points to.
func StructOf(t types.Type) *types.Struct {
	return pointee(t).Underlying().(*types.Struct)
}

func pointee(t types.Type) types.Type {
	if pointer, ok := t.Underlying().(*types.Pointer); ok {
		return pointer.Elem()
	}
	return t
}
