package gopackage

import (
	"go/ast"
	"go/types"
	"slices"
)

// MayCall says whether a call of a value of type `called` may run a function of type `function`.
// Where a type is imported or generic, only the number of arguments is compared.
func MayCall(called types.Type, arguments int, function types.Type) bool {
	signature, ok := function.Underlying().(*types.Signature)
	if !ok {
		return true
	}
	if wanted, ok := called.Underlying().(*types.Signature); ok {
		return mayMatch(wanted.Params(), signature.Params()) && mayMatch(wanted.Results(), signature.Results())
	}
	return signature.Variadic() || signature.Params().Len() == arguments
}

// MayImplement says whether any of the package's own methods has this one's name and signature.
func (p *Package) MayImplement(method *types.Func) bool {
	return slices.ContainsFunc(p.methodTypes[method.Name()], func(own types.Type) bool {
		return MayCall(method.Type(), method.Signature().Params().Len(), own)
	})
}

func (p *Package) findMethodTypes() {
	p.methodTypes = map[string][]types.Type{}
	p.Inspect(func(node ast.Node) {
		if method, ok := node.(*ast.FuncDecl); ok && method.Recv != nil && method.Body != nil {
			p.methodTypes[method.Name.Name] = append(p.methodTypes[method.Name.Name], p.Type(method.Name))
		}
	})
}

// IsIterator says whether `range` can call a function of this type.
func IsIterator(function types.Type) bool {
	signature, ok := function.Underlying().(*types.Signature)
	if !ok || signature.Params().Len() != 1 || signature.Results().Len() != 0 {
		return false
	}
	_, takesFunction := signature.Params().At(0).Type().Underlying().(*types.Signature)
	return takesFunction
}

func (p *Package) findFieldTypes() {
	p.FieldTypes = map[string][]types.Type{}
	for _, file := range p.Files {
		for node := range ast.Preorder(file) {
			name, _ := node.(*ast.Ident)
			if field, ok := p.Defs[name].(*types.Var); ok && field.IsField() {
				p.FieldTypes[field.Name()] = append(p.FieldTypes[field.Name()], field.Type())
			}
		}
	}
}

func mayMatch(a, b *types.Tuple) bool {
	if a.Len() != b.Len() {
		return false
	}
	for i := range a.Len() {
		x, y := a.At(i).Type(), b.At(i).Type()
		if !types.Identical(x, y) && isSettled(x) && isSettled(y) {
			return false
		}
	}
	return true
}

// Says whether a type is simple enough to be sure that it has no imported or generic part.
func isSettled(t types.Type) bool {
	switch t := types.Unalias(t).(type) {
	case *types.Basic:
		return t.Kind() != types.Invalid
	case *types.Named:
		return t.TypeArgs().Len() == 0
	case *types.Pointer:
		return isSettled(t.Elem())
	case *types.Slice:
		return isSettled(t.Elem())
	case *types.Interface:
		return t.Empty()
	}
	return false
}
