package gopackage

import (
	"go/ast"
	"go/token"
	"go/types"
	"slices"
)

// A Place is a variable, or all the fields that have one name, or all the elements of the list that's
// in one field or global. Any other element, and whatever a pointer leads to, has a place for its type.
type Place struct {
	Kind     PlaceKind
	IsByte   bool
	Overlaps []int      // The other places that a store to this one may change.
	Variable *types.Var // If it's a variable with a name.
	Structs  []string   // The structs that a store to it may replace.

	types     []types.Type
	isExposed bool // A pointer or a slice may lead to it.
}

type PlaceKind int

const (
	Plain  PlaceKind = iota // A variable that isn't a struct.
	Copy                    // A struct variable that's only ever set whole.
	Record                  // Any other struct variable.
	Field
	Elements
)

type fieldNamed string
type pointedTo string

func (p *Package) place(key any, kind PlaceKind, t types.Type) *int {
	id, ok := p.placeIds[key]
	if !ok {
		id, p.placeIds[key] = len(p.places), len(p.places)
		p.places = append(p.places, Place{Kind: kind, isExposed: kind == Elements})
	}
	if place := &p.places[id]; !slices.ContainsFunc(place.types, func(known types.Type) bool { return types.Identical(known, t) }) {
		place.types = append(place.types, t)
		least, greatest := IntegerLimits(t)
		place.IsByte = place.IsByte || least != nil && greatest.BitLen() <= 8
	}
	return &id
}

func (p *Package) VariablePlace(v *types.Var) int {
	kind := Plain
	if _, isStruct := v.Type().Underlying().(*types.Struct); isStruct {
		kind = Copy
		if p.AddressTaken[v] || p.FieldChanged[v] || p.AssignedElsewhere[v] {
			kind = Record
		}
	}
	if v.Name() == "" {
		return *p.place(v, kind, v.Type())
	}
	id := *p.place(v.Pos(), kind, v.Type()) // A type switch has a variable for each clause, all in one place.
	p.places[id].Variable = v
	return id
}

func (p *Package) FieldPlace(name string, t types.Type) *int {
	return p.place(fieldNamed(name), Field, t)
}

func (p *Package) pointeePlace(t types.Type) *int {
	if withOk, ok := t.(*types.Tuple); ok && withOk.Len() == 2 {
		t = withOk.At(0).Type()
	}
	return p.place(pointedTo(typeKey(t.Underlying())), Elements, t)
}

// PlaceOf returns the place that an expression names, or nil.
func (p *Package) PlaceOf(e ast.Expr) *int {
	switch e := ast.Unparen(e).(type) {
	case *ast.Ident:
		if v := p.variable(e); v != nil && e.Name != "_" && !v.IsField() {
			id := p.VariablePlace(v)
			return &id
		}
		if object, isDeclared := p.Defs[e]; isDeclared && object == nil && e.Name != "_" {
			return p.place(e.Pos(), Plain, p.Type(e))
		}
	case *ast.SelectorExpr:
		if p.IsImported(e) { // It's treated like an element, since it may change at any time.
			return p.place(types.ExprString(e), Elements, p.Type(e))
		}
		if p.NamedFunction(e) == nil {
			return p.FieldPlace(e.Sel.Name, p.Type(e))
		}
	case *ast.IndexExpr:
		return p.ElementsOf(e.X)
	case *ast.StarExpr:
		return p.pointeePlace(p.Type(e))
	}
	return nil
}

// ElementsOf returns the place of a list's or a map's elements.
func (p *Package) ElementsOf(list ast.Expr) *int {
	var element types.Type = types.Typ[types.Invalid]
	switch whole := pointee(p.Type(list)).Underlying().(type) {
	case interface{ Elem() types.Type }:
		element = whole.Elem()
	case *types.Basic:
		if whole.Info()&types.IsString != 0 {
			element = types.Typ[types.Byte]
		}
	}
	if slice, ok := ast.Unparen(list).(*ast.SliceExpr); ok {
		return p.ElementsOf(slice.X)
	}
	if p.IsNamedList(list) {
		return p.place([1]int{*p.PlaceOf(list)}, Elements, element)
	}
	return p.pointeePlace(element)
}

// IsNamedList says whether a list is a field or a global, so that its elements have a place of their own.
func (p *Package) IsNamedList(list ast.Expr) bool {
	_, isField := ast.Unparen(list).(*ast.SelectorExpr)
	return (isField || p.Global(list) != nil) && p.PlaceOf(list) != nil
}

// PlaceBehind returns what another package may store to, if it's given this argument, or nil.
func (p *Package) PlaceBehind(argument ast.Expr) *int {
	if address, ok := ast.Unparen(argument).(*ast.UnaryExpr); ok && address.Op == token.AND {
		return p.PlaceOf(address.X)
	}
	switch t := p.Type(argument).Underlying().(type) {
	case *types.Slice, *types.Map:
		return p.ElementsOf(argument)
	case *types.Pointer:
		return p.pointeePlace(t.Elem())
	}
	return nil
}

// ReceiverPlace returns what an imported method may store to, or nil. The variable that a switch tests is
// taken to be a plain value, which a call such as op.String() leaves alone.
func (p *Package) ReceiverPlace(receiver ast.Expr) *int {
	if v := p.variable(receiver); v != nil && p.SwitchedOn[v] {
		return nil
	}
	return p.PlaceOf(receiver)
}

// Places lists all the places that have been asked for.
func (p *Package) Places() []Place {
	p.Inspect(func(node ast.Node) {
		if id := p.PlaceOf(p.addressed(node)); id != nil {
			p.places[*id].isExposed = true
		}
	})
	for id, place := range p.places {
		for _, t := range place.types {
			p.places[id].Structs = append(p.places[id].Structs, p.StructsIn(t)...)
			if shared, ok := p.placeIds[pointedTo(typeKey(t.Underlying()))]; ok && place.isExposed && shared != id {
				p.places[id].Overlaps = append(p.places[id].Overlaps, shared)
				p.places[shared].Overlaps = append(p.places[shared].Overlaps, id)
			}
			if place.isExposed || place.Kind == Field {
				p.places[id].Overlaps = append(p.places[id].Overlaps, p.fieldPlacesIn(t, map[types.Type]bool{})...)
			}
		}
	}
	return p.places
}

func (p *Package) fieldPlacesIn(t types.Type, seen map[types.Type]bool) (ids []int) {
	if seen[t] {
		return nil
	}
	seen[t] = true
	switch whole := t.Underlying().(type) {
	case *types.Array:
		return p.fieldPlacesIn(whole.Elem(), seen)
	case *types.Struct:
		for i := range whole.NumFields() {
			if id, ok := p.placeIds[fieldNamed(whole.Field(i).Name())]; ok {
				ids = append(ids, id)
			}
			ids = append(ids, p.fieldPlacesIn(whole.Field(i).Type(), seen)...)
		}
	}
	return ids
}
