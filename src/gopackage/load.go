// Package gopackage parses the files of one Go package, and works out what each name refers to.
// It reads nothing else, so whatever comes from an import has an invalid type.
package gopackage

import (
	"errors"
	"fmt"
	"go/ast"
	"go/parser"
	"go/token"
	"go/types"
	"math/big"
	"path"
	"regexp"
	"strings"
)

type Package struct {
	*types.Info
	Changes
	Scope *types.Scope
	Files []*ast.File

	FieldTypes map[string][]types.Type // The types of the fields that have each name.
	Holders    []Holder

	checked     *types.Package
	boxed       map[string][]types.Type
	holders     map[any]int
	matched     map[*types.Var]bool
	methodTypes map[string][]types.Type
	places      []Place
	placeIds    map[any]int
	plainFlags  map[types.Object]bool
	sentinels   map[*types.Var]bool
	namedTypes  []*types.Named
	structNames map[types.Type][]string
	fileSet     *token.FileSet
	numbers     map[*token.File]int
}

type Source struct{ Name, Text string }

// Load skips test files, so that a pattern such as *.go can name the package.
func Load(sources []Source) (*Package, error) {
	p := &Package{
		placeIds:    map[any]int{},
		structNames: map[types.Type][]string{},
		fileSet:     token.NewFileSet(),
		numbers:     map[*token.File]int{},
	}
	for number, source := range sources {
		if strings.HasSuffix(source.Name, "_test.go") {
			continue
		}
		file, err := parser.ParseFile(p.fileSet, source.Name, source.Text, parser.SkipObjectResolution)
		if err != nil {
			return nil, err
		}
		if deep := tooDeep(file); deep != nil {
			return nil, fmt.Errorf("%s: the code is nested too deeply", p.fileSet.PositionFor(deep.Pos(), false))
		}
		if len(p.Files) > 0 && file.Name.Name != p.Files[0].Name.Name {
			return nil, fmt.Errorf("%s is in package %s, not %s", source.Name, file.Name, p.Files[0].Name)
		}
		p.Files = append(p.Files, file)
		p.numbers[p.fileSet.File(file.Package)] = number
	}

	err := p.resolve()
	for err == nil && p.hideMapTypes() {
		err = p.resolve()
	}
	if err == nil {
		err = p.resolveConversions()
	}
	for _, file := range p.Files {
		p.resolveSkipped(file)
	}
	p.resolveArithmetic()
	p.findChanges()
	p.findFieldTypes()
	p.findMethodTypes()
	p.findHolders()
	p.findBoxedTypes()
	p.findSentinels()
	p.findMatched()
	p.findPlainFlags()
	return p, err
}

// go/types takes time by the square of the depth.
const maxDepth = 6_000

// Returns a node that's inside more than maxDepth others, or nil.
func tooDeep(file *ast.File) (found ast.Node) {
	depth := 0
	ast.Inspect(file, func(node ast.Node) bool {
		switch {
		case node == nil:
			depth--
		case depth > maxDepth:
			found = node
			return false
		default:
			depth++
		}
		return true
	})
	return found
}

// Valid code has type errors when its imports are missing, so most are ignored. But if a name is
// declared twice, there's no telling which declaration the engine is built with.
func (p *Package) resolve() error {
	p.Info = &types.Info{
		Types:      map[ast.Expr]types.TypeAndValue{},
		Defs:       map[*ast.Ident]types.Object{},
		Uses:       map[*ast.Ident]types.Object{},
		Implicits:  map[ast.Node]types.Object{},
		Selections: map[*ast.SelectorExpr]*types.Selection{},
	}
	var conflict error
	config := types.Config{Importer: noImports{}, Error: func(err error) {
		message := err.(types.Error).Msg
		if conflict == nil && (strings.Contains(message, " redeclared") || strings.Contains(message, " already declared at ")) {
			conflict = errors.New(strings.Split(err.Error(), "\n")[0])
		}
	}}
	p.checked, _ = config.Check("engine", p.fileSet, p.Files, p.Info)
	p.Scope = p.checked.Scope()
	return conflict
}

// In a map literal, go/types skips the value after an imported key. It visits every value in a literal
// of unknown type, so this takes away the types of those literals, and says whether there were any.
func (p *Package) hideMapTypes() (found bool) {
	for e, known := range p.Types {
		literal, isLiteral := e.(*ast.CompositeLit)
		if _, isMap := known.Type.Underlying().(*types.Map); !isLiteral || !isMap {
			continue
		}
		for _, element := range literal.Elts {
			if pair, ok := element.(*ast.KeyValueExpr); ok && p.Types[pair.Key].Type == nil {
				literal.Type, found = &ast.BadExpr{From: literal.Pos(), To: literal.Lbrace}, true
			}
		}
	}
	return found
}

// go/types skips some code beside an imported type, such as the length in make(value.List, pop(vm)).
// This looks up the names there, so that the package's own function isn't taken for an imported one.
func (p *Package) resolveSkipped(code ast.Node) {
	ast.Inspect(code, func(node ast.Node) bool {
		switch node := node.(type) {
		case *ast.FuncLit:
			if p.Types[node].Type == nil {
				// As in the rest of the package, type errors are ignored.
				_ = types.CheckExpr(p.fileSet, p.checked, node.Pos(), node, p.Info)
			}
		case *ast.SelectorExpr:
			p.resolveSkipped(node.X)
			return false
		case *ast.KeyValueExpr:
			if _, mayBeField := node.Key.(*ast.Ident); mayBeField {
				p.resolveSkipped(node.Value)
				return false
			}
		case *ast.Ident:
			if _, isDeclared := p.Defs[node]; !isDeclared && p.Uses[node] == nil {
				if _, object := p.Scope.Innermost(node.Pos()).LookupParent(node.Name, node.Pos()); object != nil {
					p.Uses[node] = object
				}
			}
		}
		return true
	})
}

// Inspect visits every node of every file.
func (p *Package) Inspect(visit func(ast.Node)) {
	for _, file := range p.Files {
		for node := range ast.Preorder(file) {
			visit(node)
		}
	}
}

// Locate returns where a position is, with its file as a position in Load's sources.
func (p *Package) Locate(pos token.Pos) (file, line, offset int) {
	position := p.fileSet.PositionFor(pos, false)
	return p.numbers[p.fileSet.File(pos)], position.Line, position.Offset
}

type noImports struct{}

var version = regexp.MustCompile(`[./]v[0-9]+$`)

// The error tells go/types to keep quiet about the names that the empty package lacks.
func (noImports) Import(importPath string) (*types.Package, error) {
	name := path.Base(version.ReplaceAllString(importPath, ""))
	return types.NewPackage(importPath, name), errors.New("imports aren't read")
}

// TypeName writes a type as a table would, as in VM or *VM, with no type arguments. It's empty for a
// type that has no name.
func TypeName(t types.Type) string {
	switch t := types.Unalias(t).(type) {
	case *types.Named:
		return t.Obj().Name()
	case *types.Pointer:
		if named, ok := types.Unalias(t.Elem()).(*types.Named); ok {
			return "*" + named.Obj().Name()
		}
	}
	return ""
}

// MemberName writes a field or a method of a type, or of a pointer to it, as in VM.push.
func MemberName(owner types.Type, member string) string {
	return strings.TrimPrefix(TypeName(owner), "*") + "." + member
}

func FunctionName(function *types.Func) string {
	if receiver := function.Signature().Recv(); receiver != nil {
		return MemberName(receiver.Type(), function.Name())
	}
	return function.Name()
}

// EachField visits the fields of the package's named structs.
func (p *Package) EachField(visit func(structName string, field *types.Var)) {
	for _, named := range p.NamedTypes() {
		if record, ok := named.Underlying().(*types.Struct); ok {
			for i := range record.NumFields() {
				visit(named.Obj().Name(), record.Field(i))
			}
		}
	}
}

// Global returns the package-level variable that an expression names, or nil.
func (p *Package) Global(e ast.Expr) *types.Var {
	if name, ok := ast.Unparen(e).(*ast.Ident); ok {
		if variable, ok := p.ObjectOf(name).(*types.Var); ok && variable.Parent() == p.Scope {
			return variable
		}
	}
	return nil
}

// Hides says whether a name means something else at the package's top level.
func (p *Package) Hides(name *ast.Ident) bool {
	_, outer := p.Scope.LookupParent(name.Name, token.NoPos)
	return outer != nil && outer != p.Uses[name]
}

// NamedFunction returns the function or method that an expression names, or nil.
func (p *Package) NamedFunction(e ast.Expr) *types.Func {
	switch e := ast.Unparen(e).(type) {
	case *ast.Ident:
		if function, ok := p.Uses[e].(*types.Func); ok {
			return function.Origin()
		}
	case *ast.SelectorExpr:
		return p.NamedFunction(e.Sel)
	case *ast.IndexExpr:
		return p.NamedFunction(e.X)
	case *ast.IndexListExpr:
		return p.NamedFunction(e.X)
	}
	return nil
}

// ConstantName returns the last part of OpAdd, code.OpAdd or byte(OpAdd). It's empty if the expression
// is anything but the name of a constant, as far as can be told without the imports.
func (p *Package) ConstantName(e ast.Expr) string {
	switch e := ast.Unparen(e).(type) {
	case *ast.Ident:
		if _, isConstant := p.Uses[e].(*types.Const); isConstant || p.Uses[e] == nil {
			return e.Name
		}
	case *ast.SelectorExpr:
		if from, ok := e.X.(*ast.Ident); ok && (p.IsImported(e) || p.Uses[from] == nil) {
			return e.Sel.Name
		}
	case *ast.CallExpr:
		if p.Types[e.Fun].IsType() && len(e.Args) == 1 {
			return p.ConstantName(e.Args[0])
		}
	}
	return ""
}

// IsImported says whether a selector is like fmt.Errorf.
func (p *Package) IsImported(e *ast.SelectorExpr) bool {
	name, ok := e.X.(*ast.Ident)
	if ok {
		_, ok = p.Uses[name].(*types.PkgName)
	}
	return ok
}

func (p *Package) importPath(imported *ast.SelectorExpr) string {
	return p.Uses[imported.X.(*ast.Ident)].(*types.PkgName).Imported().Path()
}

// Type is like TypeOf, but gives the invalid type where that gives nil.
func (p *Package) Type(e ast.Expr) types.Type {
	if t := p.TypeOf(e); t != nil {
		return t
	}
	return types.Typ[types.Invalid]
}

// IntegerLimits returns an integer type's least and greatest values on a 64-bit machine, or nils for
// any other type.
func IntegerLimits(t types.Type) (least, greatest *big.Int) {
	basic, ok := t.Underlying().(*types.Basic)
	if !ok || basic.Info()&types.IsInteger == 0 {
		return nil, nil
	}
	bits := 8 * uint(types.SizesFor("gc", "amd64").Sizeof(types.Default(basic)))
	least = new(big.Int)
	if basic.Info()&types.IsUnsigned == 0 {
		least.Lsh(big.NewInt(-1), bits-1)
	}
	count := new(big.Int).Lsh(big.NewInt(1), bits)
	return least, count.Add(count, least).Sub(count, big.NewInt(1))
}

// FitsIn says whether converting to an integer type keeps every value of a type.
func FitsIn(from, to types.Type) bool {
	least, greatest := IntegerLimits(to)
	first, last := IntegerLimits(from)
	return first != nil && least.Cmp(first) <= 0 && last.Cmp(greatest) <= 0
}

// Builtin returns the name of the builtin function that's called, or else is empty.
func (p *Package) Builtin(call *ast.CallExpr) string {
	if name, ok := ast.Unparen(call.Fun).(*ast.Ident); ok {
		if builtin, ok := p.Uses[name].(*types.Builtin); ok {
			return builtin.Name()
		}
	}
	return ""
}
