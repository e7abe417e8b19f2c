package gopackage

import (
	"go/ast"
	"go/token"
	"go/types"
	"slices"
)

// go/types gives no type to int(x) if x is imported, nor to anything that's worked out from it. It does
// give one to a call, whatever the arguments. So while it looks again, each such conversion is a call
// of a func(any) int.
func (p *Package) resolveConversions() error {
	written := map[*ast.CallExpr]ast.Expr{}
	p.Inspect(func(node ast.Node) {
		call, ok := node.(*ast.CallExpr)
		if ok && p.Types[call.Fun].IsType() && isSized(p.Type(call.Fun)) && p.IsUnknown(call) {
			written[call] = call.Fun
		}
	})
	if len(written) == 0 {
		return nil
	}

	for call, result := range written {
		anything := &ast.InterfaceType{Methods: &ast.FieldList{}}
		signature := &ast.FuncType{Func: call.Pos(), Params: justField(anything), Results: justField(result)}
		call.Fun = &ast.CallExpr{Fun: signature, Args: []ast.Expr{ast.NewIdent("nil")}}
	}
	err := p.resolve()
	for call, result := range written {
		call.Fun = result
	}
	return err
}

func justField(t ast.Expr) *ast.FieldList {
	return &ast.FieldList{List: []*ast.Field{{Type: t}}}
}

// Both sides of a sum have its type, so one is enough to tell it if the other is imported.
func (p *Package) resolveArithmetic() {
	var sums []*ast.BinaryExpr
	p.Inspect(func(node ast.Node) {
		if sum, ok := node.(*ast.BinaryExpr); ok && token.ADD <= sum.Op && sum.Op <= token.REM && p.IsUnknown(sum) {
			sums = append(sums, sum)
		}
	})
	for _, sum := range slices.Backward(sums) {
		for _, side := range []ast.Expr{ast.Unparen(sum.X), ast.Unparen(sum.Y)} {
			if isSized(p.Type(side)) && p.Types[side].Value == nil {
				p.Types[sum] = types.TypeAndValue{Type: p.Type(side)}
			}
		}
	}
}

func isSized(t types.Type) bool {
	basic, ok := t.Underlying().(*types.Basic)
	return ok && basic.Info()&types.IsInteger != 0 && basic.Info()&types.IsUntyped == 0
}

// IsUnknown says whether an expression's type isn't known, as when it comes from an import.
func (p *Package) IsUnknown(e ast.Expr) bool {
	return p.Type(ast.Unparen(e)).Underlying() == types.Typ[types.Invalid]
}
