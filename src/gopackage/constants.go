package gopackage

import (
	"go/ast"
	"go/constant"
	"go/types"
)

// IsSureConstant says whether go/types has the right value for a constant expression. It takes a
// comparison with an imported constant to be false, so only a plain true or false, or a name for one,
// is believed.
func (p *Package) IsSureConstant(e ast.Expr) bool {
	switch p.Types[e].Value.Kind() {
	case constant.Unknown:
		return false
	case constant.Bool:
		name, ok := e.(*ast.Ident)
		return ok && (p.isPredeclared(name) || p.plainFlags[p.Uses[name]])
	}
	return true
}

// ConstantValue writes out the value of a constant's name, or returns nil if that isn't known.
func (p *Package) ConstantValue(name ast.Expr) *string {
	value := p.Types[name].Value
	// go/types skips the keys in a literal of an imported type.
	if declared, ok := p.Scope.Lookup(p.ConstantName(name)).(*types.Const); ok && value == nil {
		value = declared.Val()
	}
	if value == nil || value.Kind() == constant.Unknown {
		return nil
	}
	text := value.ExactString()
	return &text
}

func (p *Package) isPredeclared(e ast.Expr) bool {
	name, ok := e.(*ast.Ident)
	return ok && p.Uses[name] != nil && p.Uses[name].Parent() == types.Universe
}

func (p *Package) findPlainFlags() {
	p.plainFlags = map[types.Object]bool{}
	p.eachDeclaration(func(name *ast.Ident, value ast.Expr) {
		p.plainFlags[p.Defs[name]] = p.isPredeclared(value)
	})
}

// Visits each constant or variable that's declared with a value of its own.
func (p *Package) eachDeclaration(visit func(name *ast.Ident, value ast.Expr)) {
	for _, file := range p.Files {
		for node := range ast.Preorder(file) {
			if spec, ok := node.(*ast.ValueSpec); ok && len(spec.Names) == len(spec.Values) {
				for i, name := range spec.Names {
					visit(name, spec.Values[i])
				}
			}
		}
	}
}
