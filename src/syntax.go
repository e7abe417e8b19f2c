// The Go side of syntax.stet. It turns go/ast's trees into the few forms that the audit follows, and
// knows nothing of stacks. stet adds its types and a main function to this package.
package main

import (
	"go/ast"
	"go/constant"
	"go/token"
	"go/types"
	"math/big"
	"slices"
	"strings"

	"stackaudit/src/gopackage"
)

func Parse(files []SourceFile) (Program, error) {
	var sources []gopackage.Source
	for _, file := range files {
		sources = append(sources, gopackage.Source(file))
	}
	source, err := gopackage.Load(sources)
	if err != nil {
		return Program{}, InvalidSource{err.Error()}
	}

	t := &translator{Package: source, declared: map[*types.Func]Int{}, literals: map[*ast.FuncLit]Int{}, methods: map[string][]Int{}}
	source.EachField(func(structName string, field *types.Var) {
		add(&t.program.Fields, Field{structName, field.Name()})
	})
	for _, holder := range source.Holders {
		add(&t.program.Holders, holderOf(holder))
	}
	t.declareFunctions()
	t.findRegistries()
	t.translateFunctions()
	t.linkFunctionValues()
	t.linkHandovers()
	for _, place := range source.Places() {
		add(&t.program.Places, t.place(place))
	}
	return t.program, nil
}

func holderOf(from gopackage.Holder) Holder {
	if len(from.Structs) == 0 {
		return Holder{Sources: from.Sources}
	}
	return Holder{fieldIn(from.Structs, from.Field), from.Sources}
}

// Returns a field of a struct that goes by these names.
func fieldIn(structNames []string, name string) Member {
	switch len(structNames) {
	case 0:
		return MemberAnonymousField{name}
	case 1:
		return MemberField{Field{structNames[0], name}}
	}
	return MemberDoubtfulField{name}
}

func (t *translator) place(from gopackage.Place) Place {
	place := Place{Kind: placeKinds[from.Kind], IsByte: from.IsByte, Overlaps: from.Overlaps, Structs: from.Structs}
	if v := from.Variable; v != nil && v.Parent() != nil {
		place.Name = v.Name()
		if v.Parent() != t.Scope {
			scope := t.site(&ast.BadStmt{From: v.Pos(), To: v.Parent().End()})
			place.Scope = &scope
		}
	}
	return place
}

var placeKinds = map[gopackage.PlaceKind]PlaceKind{
	gopackage.Plain: PlaceKindPlain, gopackage.Copy: PlaceKindCopied, gopackage.Record: PlaceKindRecord,
	gopackage.Field: PlaceKindField, gopackage.Elements: PlaceKindElements,
}

type translator struct {
	*gopackage.Package
	program  Program
	declared map[*types.Func]Int
	literals map[*ast.FuncLit]Int
	methods  map[string][]Int

	values     []typedFunction // The functions that are used as values.
	valueCalls []valueCall
	handovers  []handover
}

func add[T any](list *[]T, item T) Int {
	*list = append(*list, item)
	return len(*list) - 1
}

func addIfAny(list *[]Int, item *Int) {
	if item != nil {
		add(list, *item)
	}
}

func (t *translator) site(node ast.Node) Site {
	file, line, start := t.Locate(node.Pos())
	return Site{File: file, Line: line, Start: start, End: start + int(node.End()-node.Pos())}
}

// Functions

// Every function gets its id before any is translated, since they may call each other.
func (t *translator) declareFunctions() {
	t.Inspect(func(node ast.Node) {
		switch node := node.(type) {
		case *ast.FuncDecl:
			if function, ok := t.Defs[node.Name].(*types.Func); ok && node.Body != nil {
				t.declared[function] = add(&t.program.Functions, Function{Name: gopackage.FunctionName(function)})
				if node.Recv != nil {
					t.methods[function.Name()] = append(t.methods[function.Name()], t.declared[function])
				}
			}
		case *ast.FuncLit:
			t.literals[node] = add(&t.program.Functions, Function{Name: "a function literal"})
		}
	})
}

// Returns the function that an expression plainly is, if its code is in the package.
func (t *translator) definedFunction(e ast.Expr) *Int {
	id, ok := t.declared[t.NamedFunction(e)]
	if literal, isLiteral := ast.Unparen(e).(*ast.FuncLit); isLiteral {
		id, ok = t.literals[literal]
	}
	if !ok {
		return nil
	}
	return &id
}

func (t *translator) translateFunctions() {
	t.Inspect(func(node ast.Node) {
		switch node := node.(type) {
		case *ast.FuncDecl:
			if function, ok := t.Defs[node.Name].(*types.Func); ok && node.Body != nil {
				t.translate(t.declared[function], node, function.Signature(), node.Body)
			}
		case *ast.File:
			t.noteValuesInGlobals(node)
		case *ast.FuncLit:
			signature, ok := t.Type(node).(*types.Signature)
			if !ok { // go/types gave up on the code around it.
				signature = new(types.Signature)
			}
			t.translate(t.literals[node], node, signature, node.Body)
		}
	})
}

// What's known while one function is translated.
type functionTranslator struct {
	*translator
	node      ast.Node
	function  Function
	body      Body
	variables map[*types.Var]Int
	enclosing []target
}

func (t *translator) translate(id Int, node ast.Node, signature *types.Signature, block *ast.BlockStmt) {
	f := &functionTranslator{translator: t, node: node, variables: map[*types.Var]Int{}}
	f.function.Name = t.program.Functions[id].Name
	for _, parameter := range parameters(signature) {
		add(&f.function.ParameterNames, parameter.Name())
		add(&f.body.Parameters, f.variableId(parameter))
	}

	var steps []Int
	for i := range signature.Results().Len() {
		result := signature.Results().At(i)
		add(&f.body.Results, f.variableId(result))
		add(&steps, f.assign(node, f.read(node, f.variableId(result)), f.zero(node, result.Type())))
	}

	closingBrace := &ast.BadStmt{From: block.Rbrace, To: block.End()}
	steps = append(steps, f.statement(block), f.finish(closingBrace))
	f.body.Block = f.block(block, steps...)
	f.function.Body = &f.body
	t.program.Functions[id] = f.function
}

func parameters(signature *types.Signature) (all []*types.Var) {
	if signature.Recv() != nil {
		add(&all, signature.Recv())
	}
	for i := range signature.Params().Len() {
		add(&all, signature.Params().At(i))
	}
	return all
}

// Registries

func (t *translator) findRegistries() {
	stores := t.Registries()
	ids := map[*types.Var]Int{}
	for _, entry := range stores.Entries {
		global := t.Global(entry.Registry)
		if _, ok := ids[global]; !ok {
			declaration := t.site(&ast.Ident{NamePos: global.Pos(), Name: global.Name()})
			ids[global] = add(&t.program.Registries, Registry{Name: global.Name(), Declaration: declaration, StartsNil: stores.StartsNil[global]})
		}
		registry := &t.program.Registries[ids[global]]
		add(&registry.Entries, Entry{t.ConstantName(entry.Key), t.ConstantValue(entry.Key), t.site(entry.Key), t.site(entry.Registry), t.definedFunction(entry.Value)})
	}
	for _, reset := range stores.Resets {
		if id, ok := ids[t.Global(reset)]; ok {
			add(&t.program.Registries[id].Resets, t.site(reset))
		}
	}
	for _, edit := range stores.Edits {
		if id, ok := ids[t.Global(edit.Name)]; ok {
			add(&t.program.Registries[id].Edits, RegistryEdit{t.site(edit.Name), edit.Function})
		}
	}
}

// Variables

func (f *functionTranslator) variableId(v *types.Var) Int {
	id, ok := f.variables[v]
	if !ok {
		kind := kindOf(v.Type())
		if f.AssignedElsewhere[v] || f.AddressTaken[v] && kind != KindRecord {
			kind = KindUntracked
		} else if kind == KindRecord && (f.AddressTaken[v] || f.FieldChanged[v]) {
			kind = KindOpenRecord
		}
		id = add(&f.program.Variables, Variable{Name: v.Name(), SourceKind: kind, TypeKind: kindOf(v.Type()), TypeName: gopackage.TypeName(v.Type()), LastUse: len(f.program.Statements), Place: f.VariablePlace(v)})
		f.variables[v] = id
	}
	return id
}

// Returns nil unless the name is that of a variable that this function declares.
func (f *functionTranslator) ownVariable(name *ast.Ident) *types.Var {
	if v, ok := f.ObjectOf(name).(*types.Var); ok && name.Name != "_" && f.node.Pos() <= v.Pos() && v.Pos() < f.node.End() {
		return v
	}
	return nil
}

func (f *functionTranslator) variablesAt(pos token.Pos) (ids []Int) {
	for variable, id := range f.variables {
		if scope := variable.Parent(); scope != nil && scope.Contains(pos) {
			add(&ids, id)
		}
	}
	slices.Sort(ids)
	return ids
}

func kindOf(t types.Type) Kind {
	if _, isGeneric := types.Unalias(t).(*types.TypeParam); isGeneric {
		return KindUntracked
	}
	switch t := t.Underlying().(type) {
	case *types.Basic:
		switch {
		case t.Info()&types.IsInteger != 0:
			return KindInteger
		case t.Info()&types.IsBoolean != 0:
			return KindFlag
		case t.Kind() == types.Invalid:
			return KindImported
		}
	case *types.Slice:
		return KindSlice
	case *types.Interface:
		return KindInterface
	case *types.Pointer:
		return KindPointer
	case *types.Struct:
		return KindRecord
	}
	return KindUntracked
}

// Returns a new variable, and a statement that sets it.
func (f *functionTranslator) temporary(at ast.Node, t types.Type, value Int) (variable, statement Int) {
	variable = f.variableId(types.NewVar(at.Pos(), nil, "", t))
	return variable, f.assign(at, f.read(at, variable), value)
}

func (f *functionTranslator) use(variable Int) Form {
	f.program.Variables[variable].LastUse = len(f.program.Statements)
	return FormVariable{variable}
}

func (f *functionTranslator) read(at ast.Node, variable Int) Int {
	return f.emit(at, f.use(variable))
}

func (f *functionTranslator) zero(at ast.Node, t types.Type) Int {
	switch kindOf(t) {
	case KindInteger:
		return f.number(at, 0)
	case KindFlag:
		return f.emit(at, FormFlag{false})
	case KindSlice, KindInterface, KindPointer:
		return f.emit(at, FormNil{})
	}
	return f.other(at)
}

// Expressions

func (f *functionTranslator) emit(at ast.Node, form Form) Int {
	return add(&f.program.Exprs, Expr{Site: f.site(at), Form: form})
}

func (f *functionTranslator) number(at ast.Node, n int64) Int {
	return f.emit(at, FormNumber{big.NewInt(n)})
}

func (f *functionTranslator) other(at ast.Node, parts ...Int) Int {
	return f.emit(at, FormOther{Parts: parts})
}

func (f *functionTranslator) exprs(list ...ast.Expr) (ids []Int) {
	for _, e := range list {
		if e != nil {
			add(&ids, f.expr(e))
		}
	}
	return ids
}

func (f *functionTranslator) expr(e ast.Expr) Int {
	e = ast.Unparen(e)
	id := f.placed(f.emitHeld(e, f.form(e), f.HolderOf(e)), f.PlaceOf(e))
	if name := f.ConstantName(e); name != "" {
		f.program.Exprs[id].Constant = &name
	}
	f.program.Exprs[id].IsConcrete = f.IsConcrete(e)
	f.program.Exprs[id].Makes = f.StructMadeBy(e)
	return id
}

func (f *functionTranslator) emitHeld(at ast.Node, form Form, holder *Int) Int {
	if _, isOwn := form.(FormVariable); holder != nil && !isOwn {
		add(&f.function.Holders, *holder)
	}
	return add(&f.program.Exprs, Expr{Site: f.site(at), Form: form, Holder: holder})
}

// A function's own variables have their places already.
func (f *functionTranslator) placed(id Int, place *Int) Int {
	if _, isOwn := f.program.Exprs[id].Form.(FormVariable); !isOwn {
		f.program.Exprs[id].Place = place
		addIfAny(&f.function.Places, place)
	}
	return id
}

func (f *functionTranslator) form(e ast.Expr) Form {
	switch known := f.Types[e]; {
	case known.Value != nil && f.IsSureConstant(e):
		return constantForm(known)
	case known.IsNil():
		return FormNil{}
	case known.IsType():
		return FormOther{}
	}

	if _, isLiteral := e.(*ast.FuncLit); isLiteral || f.NamedFunction(e) != nil {
		return f.functionValue(e)
	}

	switch e := e.(type) {
	case *ast.Ident:
		// A closure's view of its surroundings, and a global, may have any value.
		if v := f.ownVariable(e); v != nil {
			return f.use(f.variableId(v))
		}
		return FormOther{IsNeverNil: f.IsSentinel(f.Global(e))}
	case *ast.SelectorExpr:
		return f.selector(e)
	case *ast.StarExpr:
		return f.wholeStruct(e, f.expr(e.X), f.StructNames(f.Type(e)))
	case *ast.UnaryExpr:
		return f.unary(e)
	case *ast.BinaryExpr:
		return f.binary(e.Op, f.expr(e.X), f.expr(e.Y), f.Type(e))
	case *ast.IndexExpr:
		return FormIndex{f.expr(e.X), f.expr(e.Index)}
	case *ast.SliceExpr:
		return f.slice(e)
	case *ast.TypeAssertExpr:
		return FormOther{Parts: f.exprs(e.X)}
	case *ast.KeyValueExpr:
		return FormOther{Parts: f.exprs(e.Key, e.Value)}
	case *ast.CompositeLit:
		hasKeys := slices.ContainsFunc(e.Elts, func(e ast.Expr) bool { _, ok := e.(*ast.KeyValueExpr); return ok })
		if kindOf(f.Type(e)) == KindSlice && !hasKeys {
			return FormList{f.exprs(e.Elts...)}
		}
		return FormOther{Parts: f.exprs(e.Elts...), IsNeverNil: true}
	case *ast.CallExpr:
		return f.call(e)
	}
	return FormOther{}
}

func constantForm(known types.TypeAndValue) Form {
	switch kindOf(known.Type) {
	case KindFlag:
		return FormFlag{constant.BoolVal(known.Value)}
	case KindInteger:
		if n, ok := new(big.Int).SetString(constant.ToInt(known.Value).ExactString(), 10); ok {
			return FormNumber{n}
		}
	}
	return FormOther{IsNeverNil: true}
}

func (f *functionTranslator) member(owner Int, member Member) Form {
	add(&f.function.Members, member)
	return FormMember{owner, member}
}

// Stands for all the fields of what `pointer` points to, under each name that it may go by.
func (f *functionTranslator) wholeStruct(at ast.Node, pointer Int, names []string) Form {
	if len(names) == 0 {
		return f.member(pointer, MemberPointee{})
	}
	for _, name := range names[1:] {
		pointer = f.emit(at, f.member(pointer, MemberWhole{name}))
	}
	return f.member(pointer, MemberWhole{names[0]})
}

// Stands for a store to all the fields of each struct that's part of a value of this type.
func (f *functionTranslator) overwrites(at ast.Node, t types.Type) (ids []Int) {
	for _, name := range f.StructsIn(t) {
		add[Member](&f.function.Members, MemberWhole{name})
		add(&ids, f.emit(at, FormOverwriteStruct{name}))
	}
	return ids
}

// Stands for a builtin function's stores to the elements of its first argument.
func (f *functionTranslator) overwritesElements(call *ast.CallExpr) (ids []Int) {
	list := call.Args[0]
	if slice, ok := f.Type(list).Underlying().(*types.Slice); ok {
		ids = f.overwrites(call, slice.Elem())
	}
	if f.Builtin(call) != "append" || !f.IsNamedList(list) { // Appending to a whole list leaves its items alone.
		add(&ids, f.placed(f.emit(call, FormOverwriteElements{}), f.ElementsOf(list)))
		addIfAny(&f.function.Stores, f.ElementsOf(list))
	}
	return ids
}

// Notes the members among some expressions that are stored to, or have their address taken.
func (f *functionTranslator) noteChanges(places ...Int) {
	for _, place := range places {
		if form, ok := f.program.Exprs[place].Form.(FormMember); ok {
			add(&f.function.ChangedMembers, form.Member)
		}
	}
}

func (f *functionTranslator) address(place Int) Form {
	f.noteChanges(place)
	return FormAddress{place}
}

func (f *functionTranslator) selector(e *ast.SelectorExpr) Form {
	if f.IsImported(e) {
		return FormOther{}
	}
	if f.Selections[e] == nil {
		field := f.member(f.expr(e.X), MemberDoubtfulField{e.Sel.Name})
		if len(f.methods[e.Sel.Name]) == 0 {
			return field
		}
		// The owner's type isn't known, so this may be a method that's used as a value.
		method := f.unread(Function{Name: types.ExprString(e), Callees: f.methods[e.Sel.Name]})
		add(&f.values, typedFunction{method, f.Type(e)})
		return FormOther{Parts: []Int{f.emit(e, field), f.emit(e, FormFunction{method})}}
	}
	owner, ownerType := f.owner(e)
	structNames := f.OwnerNames(ownerType)
	if len(structNames) > 1 {
		own := strings.TrimPrefix(gopackage.TypeName(ownerType), "*")
		f.program.Exprs[owner].TypeName = &own
	}
	return f.member(owner, fieldIn(structNames, e.Sel.Name))
}

// Returns the value that a selected field or method belongs to, spelling out any embedded fields.
func (f *functionTranslator) owner(e *ast.SelectorExpr) (Int, types.Type) {
	start := ast.Unparen(e.X)
	ownerType := f.Type(start)
	if star, ok := start.(*ast.StarExpr); ok && kindOf(ownerType) != KindPointer {
		start, ownerType = star.X, types.NewPointer(ownerType)
	}
	owner := f.expr(start)
	path := f.Selections[e].Index()
	for _, step := range path[:len(path)-1] {
		embedded := gopackage.StructOf(ownerType).Field(step)
		owner = f.emitHeld(e, f.member(owner, fieldIn(f.OwnerNames(ownerType), embedded.Name())), f.FieldHolder(embedded))
		f.placed(owner, f.FieldPlace(embedded.Name(), embedded.Type()))
		ownerType = embedded.Type()
	}
	return owner, ownerType
}

func (f *functionTranslator) unary(e *ast.UnaryExpr) Form {
	switch e.Op {
	case token.AND:
		return f.address(f.expr(e.X))
	case token.NOT:
		return FormNegation{f.expr(e.X)}
	case token.ADD, token.SUB:
		zero, operand := f.number(e, 0), f.expr(e.X)
		if limitsOf(f.Type(e)) == nil {
			return FormOther{Parts: []Int{zero, operand}}
		}
		return f.binary(e.Op, zero, operand, f.Type(e))
	}
	return FormOther{Parts: f.exprs(e.X)}
}

var operators = map[token.Token]Operator{
	token.ADD: OperatorAdd, token.SUB: OperatorSubtract, token.MUL: OperatorMultiply,
	token.QUO: OperatorDivide, token.REM: OperatorRemainder, token.SHL: OperatorShiftLeft,
	token.SHR: OperatorShiftRight, token.AND: OperatorBitAnd, token.OR: OperatorBitOr,
}

var comparisons = map[token.Token]Comparison{
	token.LSS: ComparisonLess, token.LEQ: ComparisonAtMost, token.GTR: ComparisonGreater,
	token.GEQ: ComparisonAtLeast, token.EQL: ComparisonEqual, token.NEQ: ComparisonUnequal,
}

func (f *functionTranslator) binary(op token.Token, left, right Int, result types.Type) Form {
	switch {
	case op == token.LAND:
		return FormBoth{left, right}
	case op == token.LOR:
		return FormEither{left, right}
	case comparisons[op] != "":
		return FormCompare{comparisons[op], left, right}
	case op == token.OR:
		return FormArithmetic{OperatorBitOr, left, right, nil}
	case operators[op] != "":
		return FormArithmetic{operators[op], left, right, limitsOf(result)}
	}
	return FormOther{Parts: []Int{left, right}}
}

// Returns nil unless the type is known to be an integer's.
func limitsOf(t types.Type) *Span {
	least, greatest := gopackage.IntegerLimits(t)
	if least == nil {
		return nil
	}
	return &Span{least, greatest}
}

func (f *functionTranslator) slice(e *ast.SliceExpr) Form {
	form := FormSlice{Items: f.expr(e.X), Low: f.number(e, 0)}
	if e.Low != nil {
		form.Low = f.expr(e.Low)
	}
	if e.High != nil {
		high := f.expr(e.High)
		form.High = &high
	}
	if e.Max != nil {
		capacity := f.expr(e.Max)
		form.Capacity = &capacity
	}
	return form
}

// Calls

// Conversions and most builtin functions look like calls, but make no difference to what runs next.
func (f *functionTranslator) isCall(node ast.Node) bool {
	call, ok := node.(*ast.CallExpr)
	return ok && !f.Types[call.Fun].IsType() && slices.Contains([]string{"", "panic", "recover"}, f.Builtin(call))
}

func (f *functionTranslator) hasCall(e ast.Expr) bool {
	return slices.ContainsFunc(slices.Collect(ast.Preorder(e)), f.isCall)
}

func (f *functionTranslator) call(e *ast.CallExpr) Form {
	if f.isCall(e) {
		function, leading := f.callee(e.Fun, e.Args)
		call := FormCall{function, append(leading, f.arguments(e)...)}
		if f.MakesError(e) {
			return FormOther{Parts: []Int{f.emit(e, call)}, IsNeverNil: true}
		}
		return call
	}

	arguments := f.exprs(e.Args...)
	switch builtin := f.Builtin(e); {
	case builtin == "" && len(arguments) == 1:
		return f.conversion(e, arguments[0])
	case builtin == "len" && len(arguments) == 1:
		return FormLength{arguments[0]}
	case builtin == "cap" && len(arguments) == 1:
		return FormCapacity{arguments[0]}
	case builtin == "make" && len(arguments) > 1 && kindOf(f.Type(e.Args[0])) == KindSlice:
		return FormMake{arguments[1], f.other(e, arguments[2:]...)}
	case builtin == "append" && len(arguments) == 2 && e.Ellipsis.IsValid():
		return FormAppend{arguments[0], arguments[1], f.overwritesElements(e)}
	case builtin == "append" && len(arguments) > 1:
		return FormAppend{arguments[0], f.emit(e, FormList{arguments[1:]}), f.overwritesElements(e)}
	case (builtin == "clear" || builtin == "copy" || builtin == "delete") && len(arguments) > 0:
		return FormOther{Parts: append(arguments, f.overwritesElements(e)...)}
	default:
		return FormOther{Parts: arguments, IsNeverNil: builtin == "new"}
	}
}

func (f *functionTranslator) conversion(e *ast.CallExpr, inner Int) Form {
	if limits := limitsOf(f.Type(e)); limits != nil && !f.IsUnknown(e.Args[0]) {
		if gopackage.FitsIn(f.Type(e.Args[0]), f.Type(e)) {
			return FormConvert{inner, *limits, ConversionLossless}
		}
		return FormConvert{inner, *limits, ConversionWrapping}
	}
	if limits := limitsOf(f.Type(e.Fun)); limits != nil {
		return FormConvert{inner, *limits, ConversionFromUnknown}
	}
	return FormOther{Parts: []Int{inner}}
}

func (f *functionTranslator) arguments(e *ast.CallExpr) []Int {
	arguments := f.exprs(e.Args...)

	// In f(g()), all of g's results are arguments. They're left unknown.
	if len(e.Args) == 1 && f.isCall(ast.Unparen(e.Args[0])) {
		if _, isTuple := f.Type(e.Args[0]).(*types.Tuple); isTuple {
			return []Int{f.other(e, arguments...)}
		}
		if f.Type(e.Args[0]) == types.Typ[types.Invalid] { // If it's a single number, it's passed on as it is.
			return []Int{f.emit(e, FormConvert{arguments[0], *limitsOf(types.Typ[types.Int]), ConversionFromUnknown})}
		}
	}

	signature, ok := f.Type(e.Fun).Underlying().(*types.Signature)
	if !ok || !signature.Variadic() || e.Ellipsis.IsValid() {
		return arguments
	}
	fixed := min(signature.Params().Len()-1, len(arguments))
	return append(arguments[:fixed:fixed], f.emit(e, FormList{arguments[fixed:]}))
}

// Returns what's called, and the receiver or function value that goes before the arguments.
func (f *functionTranslator) callee(e ast.Expr, arguments []ast.Expr) (id Int, leading []Int) {
	e = ast.Unparen(e)
	if generic, ok := e.(*ast.IndexExpr); ok && f.Types[generic.Index].IsType() {
		e = generic.X
	}
	selector, _ := e.(*ast.SelectorExpr)
	selection := f.Selections[selector]
	if selection != nil && selection.Kind() == types.MethodVal {
		add(&leading, f.receiver(selector))
	}
	if defined := f.definedFunction(e); defined != nil {
		add(&f.function.Callees, *defined)
		return *defined, leading
	}

	function := Function{Name: types.ExprString(e), ExportedTypes: f.typeNames(arguments...)}
	var valueTypes []types.Type // If it may be a function value, the types that it may have.
	name, isName := e.(*ast.Ident)
	_, isVariable := f.Uses[name].(*types.Var)
	switch method := f.NamedFunction(e); {
	case isName && !isVariable, selector != nil && f.IsImported(selector):
	case method != nil: // It's a method of an interface, or has no body.
		function.Name, function.Callees = gopackage.FunctionName(method), f.methods[method.Name()]
		if f.MayImplement(method) {
			function.ExportedTypes = nil
		} else if selector != nil {
			function.ExportedTypes = append(function.ExportedTypes, f.typeNames(selector.X)...)
		}
	case selector != nil && selection == nil: // The receiver's type, or one that it embeds, is imported.
		add(&leading, f.expr(selector.X))
		if kindOf(f.Type(selector.X)) == KindImported { // The method may take its address.
			leading[0] = f.emit(selector.X, f.address(leading[0]))
		}
		addIfAny(&function.Stores, f.ReceiverPlace(selector.X))
		function.Callees, valueTypes = f.methods[selector.Sel.Name], f.FieldTypes[selector.Sel.Name]
		function.ExportedTypes = append(function.ExportedTypes, f.typeNames(selector.X)...)
		if gopackage.TypeName(f.Type(selector.X)) != "" {
			function.Name = gopackage.MemberName(f.Type(selector.X), selector.Sel.Name)
		}
	default:
		add(&leading, f.expr(e))
		if selection != nil {
			function.Name = gopackage.MemberName(selection.Recv(), selector.Sel.Name)
		} else if isName && f.Hides(name) {
			function.Name = "a variable"
		}
		add(&valueTypes, f.Type(e))
	}

	if signature, ok := f.Type(e).Underlying().(*types.Signature); ok {
		function.ParameterNames = make([]string, len(leading))
		for i := range signature.Params().Len() {
			add(&function.ParameterNames, signature.Params().At(i).Name())
		}
	}
	id = f.unread(function)
	add(&f.handovers, handover{id, arguments, f.OnlyPrints(e)})
	for _, called := range valueTypes {
		fits := func(value types.Type) bool { return gopackage.MayCall(called, len(arguments), value) }
		add(&f.valueCalls, valueCall{id, fits, kindOf(f.Type(e)) == KindImported})
	}
	return id, leading
}

// Adds something that may be called from here, but has no code of its own to read.
func (f *functionTranslator) unread(function Function) Int {
	function.Callees = slices.Clone(function.Callees)
	id := add(&f.program.Functions, function)
	add(&f.function.Callees, id)
	return id
}

func (f *functionTranslator) receiver(method *ast.SelectorExpr) Int {
	owner, ownerType := f.owner(method)
	if gopackage.NeedsAddress(f.Selections[method].Obj(), ownerType) {
		return f.emit(method.X, f.address(owner))
	}
	return owner
}

func (t *translator) typeNames(list ...ast.Expr) (names []string) {
	for _, e := range list {
		add(&names, gopackage.TypeName(t.Type(e)))
	}
	return names
}

// Function values

type typedFunction struct {
	id     Int
	goType types.Type
}

// What stands for a call of a function value.
type valueCall struct {
	id            Int
	fits          func(value types.Type) bool
	mayBeImported bool // Then it may run another package's code, even if one of this package's fits.
}

func (f *functionTranslator) functionValue(e ast.Expr) Form {
	function, leading := f.callee(e, nil)
	add(&f.values, typedFunction{function, f.Type(e)})
	return FormOther{Parts: append(leading, f.emit(e, FormFunction{function})), IsNeverNil: true}
}

func (t *translator) noteValuesInGlobals(file *ast.File) {
	for _, declaration := range file.Decls {
		if group, ok := declaration.(*ast.GenDecl); ok && group.Tok == token.VAR {
			f := &functionTranslator{translator: t, node: group, variables: map[*types.Var]Int{}}
			for _, spec := range group.Specs {
				f.exprs(spec.(*ast.ValueSpec).Values...)
			}
		}
	}
}

// A function value may be any function of its type that's ever used as a value.
func (t *translator) linkFunctionValues() {
	for _, call := range t.valueCalls {
		function := &t.program.Functions[call.id]
		for _, value := range t.values {
			if call.fits(value.goType) {
				add(&function.Callees, value.id)
				if !call.mayBeImported {
					function.ExportedTypes = nil
				}
			}
		}
	}
}

// What's handed to other packages

// The arguments of a call whose code may not be here.
type handover struct {
	id         Int
	arguments  []ast.Expr
	onlyPrints bool
}

// Code that isn't here may call back through its arguments. Calls share one callee for each type.
func (t *translator) linkHandovers() {
	type use struct {
		typeName   string
		onlyPrints bool
	}
	known := map[use]Int{}
	for _, call := range t.handovers {
		if t.program.Functions[call.id].ExportedTypes == nil {
			continue
		}
		for _, argument := range call.arguments {
			if !call.onlyPrints {
				addIfAny(&t.program.Functions[call.id].Stores, t.PlaceBehind(argument))
			}
			for _, value := range t.HandedValues(argument) {
				if defined := t.definedFunction(value); defined != nil {
					add(&t.program.Functions[call.id].Callees, *defined)
					continue
				}
				handed := t.Type(value)
				key := use{handed.String(), call.onlyPrints}
				if _, ok := known[key]; !ok {
					known[key] = add(&t.program.Functions, t.callbacks(handed, call.onlyPrints))
				}
				add(&t.program.Functions[call.id].Callees, known[key])
			}
		}
	}
}

// Returns what stands for all that another package may do with a value of this type.
func (t *translator) callbacks(handed types.Type, onlyPrints bool) Function {
	function := Function{Name: "a callback"}
	for _, visible := range t.VisibleTypes(handed) {
		for _, method := range gopackage.VisibleMethods(visible, onlyPrints) {
			if id, ok := t.declared[method]; ok {
				add(&function.Callees, id)
			}
		}
		if onlyPrints {
			continue
		}
		add(&function.ExportedTypes, gopackage.TypeName(visible))
		if signature, ok := visible.Underlying().(*types.Signature); ok {
			for _, value := range t.values {
				if gopackage.MayCall(signature, signature.Params().Len(), value.goType) {
					add(&function.Callees, value.id)
				}
			}
		}
	}
	return function
}

// Statements

func (f *functionTranslator) emitStatement(at ast.Node, action Action) Int {
	if store, ok := action.(ActionAssign); ok {
		f.noteChanges(store.Targets...)
		for _, target := range store.Targets {
			addIfAny(&f.function.Stores, f.program.Exprs[target].Place)
		}
	}
	return add(&f.program.Statements, Statement{f.site(at), action})
}

func (f *functionTranslator) block(at ast.Node, steps ...Int) Int {
	return f.emitStatement(at, ActionBlock{steps})
}

func (f *functionTranslator) assign(at ast.Node, target, value Int) Int {
	return f.emitStatement(at, ActionAssign{[]Int{target}, []Int{value}})
}

func (f *functionTranslator) unsupported(at ast.Node, construct string) Int {
	return f.emitStatement(at, ActionEvaluate{f.emit(at, FormUnsupported{construct})})
}

func (f *functionTranslator) statements(list ...ast.Stmt) (ids []Int) {
	for _, s := range list {
		if s != nil {
			add(&ids, f.statement(s))
		}
	}
	return ids
}

func (f *functionTranslator) statement(s ast.Stmt) Int {
	switch s := s.(type) {
	case *ast.EmptyStmt:
		return f.block(s)
	case *ast.BlockStmt:
		return f.block(s, f.statements(s.List...)...)
	case *ast.ExprStmt:
		return f.emitStatement(s, ActionEvaluate{f.expr(s.X)})
	case *ast.SendStmt:
		return f.emitStatement(s, ActionEvaluate{f.other(s, f.exprs(s.Chan, s.Value)...)})
	case *ast.DeclStmt:
		return f.declaration(s)
	case *ast.IncDecStmt:
		if s.Tok == token.INC {
			return f.update(s, s.X, token.ADD, f.number(s, 1))
		}
		return f.update(s, s.X, token.SUB, f.number(s, 1))
	case *ast.AssignStmt:
		if s.Tok == token.ASSIGN || s.Tok == token.DEFINE {
			action := ActionAssign{f.exprs(s.Lhs...), f.exprs(s.Rhs...)}
			for i, value := range action.Values[:min(len(s.Lhs), len(s.Rhs))] {
				f.inferType(s.Lhs[i], value)
			}
			return f.withOverwrites(s, f.emitStatement(s, action), s.Lhs...)
		}
		// go/token lists the operators such as += in the same order as those such as +.
		return f.update(s, s.Lhs[0], s.Tok-token.ADD_ASSIGN+token.ADD, f.expr(s.Rhs[0]))
	case *ast.ReturnStmt:
		if len(s.Results) == 0 {
			return f.finish(s)
		}
		store := f.emitStatement(s, ActionAssign{f.results(s), f.exprs(s.Results...)})
		return f.block(s, store, f.finish(s))
	case *ast.IfStmt:
		steps := f.statements(s.Init)
		branch := ActionBranch{f.expr(s.Cond), f.statement(s.Body), f.block(s, f.statements(s.Else)...)}
		return f.block(s, append(steps, f.emitStatement(s, branch))...)
	case *ast.LabeledStmt:
		return f.labeled(s.Stmt, s.Label.Name)
	case *ast.SwitchStmt, *ast.TypeSwitchStmt, *ast.SelectStmt, *ast.ForStmt, *ast.RangeStmt:
		return f.labeled(s, "")
	case *ast.BranchStmt:
		return f.branchStatement(s)
	case *ast.DeferStmt:
		return f.postponed(s, s.Call)
	case *ast.GoStmt:
		return f.postponed(s, s.Call)
	}
	return f.unsupported(s, "this kind of statement")
}

// Storing a whole struct changes all of its fields, without naming any.
func (f *functionTranslator) withOverwrites(s ast.Stmt, store Int, targets ...ast.Expr) Int {
	var structs []Int
	for _, target := range targets {
		if name, ok := target.(*ast.Ident); !ok || name.Name != "_" && f.ownVariable(name) == nil {
			structs = append(structs, f.overwrites(s, f.Type(target))...)
		}
	}
	if len(structs) == 0 {
		return store
	}
	return f.block(s, store, f.emitStatement(s, ActionEvaluate{f.other(s, structs...)}))
}

// The arguments are evaluated now, and the function is handed over to be run at some other time.
func (f *functionTranslator) postponed(s ast.Stmt, e *ast.CallExpr) Int {
	if !f.isCall(e) {
		return f.emitStatement(s, ActionEvaluate{f.expr(e)})
	}
	function, parts := f.callee(e.Fun, e.Args)
	add(&f.body.Deferred, function)
	parts = append(append(parts, f.exprs(e.Args...)...), f.emit(s, FormFunction{function}))
	_, isDeferred := s.(*ast.DeferStmt)
	return f.block(s, f.emitStatement(s, ActionEvaluate{f.other(s, parts...)}), f.emitStatement(s, ActionPostpone{function, isDeferred}))
}

func (f *functionTranslator) declaration(s *ast.DeclStmt) Int {
	var steps []Int
	declaration := s.Decl.(*ast.GenDecl)
	for _, spec := range declaration.Specs {
		if spec, ok := spec.(*ast.ValueSpec); ok && declaration.Tok == token.VAR {
			action := ActionAssign{Values: f.exprs(spec.Values...)}
			for i, name := range spec.Names {
				add(&action.Targets, f.expr(name))
				if len(spec.Values) == 0 {
					add(&action.Values, f.zero(name, f.Type(name)))
				} else if spec.Type == nil && i < len(spec.Values) {
					f.inferType(name, action.Values[i])
				}
			}
			add(&steps, f.emitStatement(spec, action))
		}
	}
	return f.block(s, steps...)
}

// Notes the value that a target takes its type from, if it's a variable that's declared here.
func (f *functionTranslator) inferType(target ast.Expr, value Int) {
	if name, ok := target.(*ast.Ident); ok && f.Defs[name] != nil && f.ownVariable(name) != nil {
		f.program.Variables[f.variableId(f.ownVariable(name))].TypedLike = &value
	}
}

// Translates `target op= amount`, in which any call in the target runs just once.
func (f *functionTranslator) update(at ast.Node, target ast.Expr, op token.Token, amount Int) Int {
	stored := f.expr(target)
	switch {
	case !f.hasCall(target):
		return f.assign(at, stored, f.emit(at, f.binary(op, f.expr(target), amount, f.Type(target))))
	case operators[op] != "":
		return f.assign(at, stored, f.emit(at, FormUpdate{operators[op], amount}))
	}
	return f.assign(at, stored, f.other(at, amount))
}

func (f *functionTranslator) results(at ast.Node) (ids []Int) {
	for _, result := range f.body.Results {
		add(&ids, f.read(at, result))
	}
	return ids
}

// Results pass through their variables, since a deferred closure may change those.
func (f *functionTranslator) finish(at ast.Node) Int {
	return f.emitStatement(at, ActionFinish{f.results(at)})
}

// Switches and branch statements

// A statement that a `break` or a `continue` inside it may name. Its position serves as its Target.
type target struct {
	ast.Stmt
	label string
}

func (f *functionTranslator) labeled(s ast.Stmt, label string) Int {
	outside := f.enclosing
	f.enclosing = append(outside, target{s, label})
	defer func() { f.enclosing = outside }()
	switch s := s.(type) {
	case *ast.SwitchStmt:
		return f.valueSwitch(s)
	case *ast.TypeSwitchStmt:
		return f.typeSwitch(s)
	case *ast.SelectStmt:
		return f.selection(s)
	case *ast.ForStmt:
		return f.forLoop(s)
	case *ast.RangeStmt:
		return f.rangeLoop(s)
	}

	// Only a goto can name any other statement.
	f.enclosing = outside
	return f.statement(s)
}

func (f *functionTranslator) branchStatement(s *ast.BranchStmt) Int {
	switch s.Tok {
	case token.FALLTHROUGH:
		return f.block(s)
	case token.GOTO:
		destination := *s.Label
		if label := f.Uses[s.Label]; label != nil {
			destination.NamePos = label.Pos()
		}
		return f.emitStatement(s, ActionGoTo{s.Label.Name, f.site(&destination)})
	}
	for _, outer := range slices.Backward(f.enclosing) {
		if s.Label != nil && s.Label.Name != outer.label {
			continue
		}
		if s.Tok == token.BREAK {
			return f.emitStatement(s, ActionLeave{Int(outer.Pos())})
		}
		switch outer.Stmt.(type) {
		case *ast.ForStmt, *ast.RangeStmt:
			return f.emitStatement(s, ActionNextRound{Int(outer.Pos())})
		}
	}
	return f.unsupported(s, "a jump to nowhere")
}

func (f *functionTranslator) valueSwitch(s *ast.SwitchStmt) Int {
	steps := f.statements(s.Init)
	if s.Tag == nil {
		return f.block(s, append(steps, f.clauses(s, s.Body, nil, f.expr))...)
	}

	tag := f.expr(s.Tag)
	test := func(label ast.Expr) Int { return f.equals(f.expr(s.Tag), label) }
	if _, isName := ast.Unparen(s.Tag).(*ast.Ident); !isName {
		value, store := f.temporary(s.Tag, f.Type(s.Tag), tag)
		add(&steps, store)
		test = func(label ast.Expr) Int { return f.equals(f.read(label, value), label) }
	}
	inScope := f.variablesAt(s.Body.Pos())
	id := f.clauses(s, s.Body, &tag, test)
	add(&f.body.Dispatchers, Dispatcher{Switch: id, Variables: inScope})
	return f.block(s, append(steps, id)...)
}

func (f *functionTranslator) equals(tag Int, label ast.Expr) Int {
	return f.emit(label, FormCompare{ComparisonEqual, tag, f.expr(label)})
}

func (f *functionTranslator) typeSwitch(s *ast.TypeSwitchStmt) Int {
	steps := f.statements(s.Init, s.Assign)
	anyType := func(label ast.Expr) Int { return f.emitHeld(label, FormOther{}, f.BoxedHolder(f.Type(label))) }
	return f.block(s, append(steps, f.clauses(s, s.Body, nil, anyType))...)
}

// No path is followed into a `select`, but its clauses are still part of the code around it.
func (f *functionTranslator) selection(s *ast.SelectStmt) Int {
	wait := f.unsupported(s, "a wait on channels")
	action := Switch{Target: Int(s.Pos()), Otherwise: f.block(s)}
	for _, clause := range s.Body.List {
		steps := append(f.statements(clause.(*ast.CommClause).Comm), f.statements(clause.(*ast.CommClause).Body...)...)
		add(&action.Clauses, Clause{[]Int{f.other(clause)}, f.block(clause, steps...)})
	}
	return f.block(s, wait, f.emitStatement(s, ActionSwitch{action}))
}

// All the labels come before any of the bodies, as they do when the switch runs.
func (f *functionTranslator) clauses(s ast.Stmt, block *ast.BlockStmt, tag *Int, test func(ast.Expr) Int) Int {
	clauses := make([]Clause, len(block.List))
	for i, clause := range block.List {
		for _, label := range clause.(*ast.CaseClause).List {
			add(&clauses[i].Tests, test(label))
		}
	}
	for i, clause := range block.List {
		clauses[i].Body = f.block(clause, f.statements(clause.(*ast.CaseClause).Body...)...)
	}

	action := Switch{Target: Int(s.Pos()), Tag: tag, Otherwise: f.block(s)}
	for i, clause := range slices.Backward(block.List) {
		if i+1 < len(clauses) && fallsThrough(clause.(*ast.CaseClause).Body) {
			clauses[i].Body = f.block(clause, clauses[i].Body, clauses[i+1].Body)
		}
		if len(clauses[i].Tests) == 0 {
			action.Otherwise = clauses[i].Body
		}
	}
	action.Clauses = slices.DeleteFunc(clauses, func(c Clause) bool { return len(c.Tests) == 0 })
	return f.emitStatement(s, ActionSwitch{action})
}

func fallsThrough(body []ast.Stmt) bool {
	for _, last := range slices.Backward(body) {
		switch last := last.(type) {
		case *ast.EmptyStmt:
			continue
		case *ast.LabeledStmt:
			return fallsThrough([]ast.Stmt{last.Stmt})
		case *ast.BranchStmt:
			return last.Tok == token.FALLTHROUGH
		}
		break
	}
	return false
}

// Loops

// `parts` translates what runs in each round. The variables from before it that it uses are needed
// until the whole loop has finished.
func (f *functionTranslator) loop(s ast.Stmt, iterator *Int, parts func() (condition, body, post Int)) Int {
	firstVariable, firstStatement := len(f.program.Variables), len(f.program.Statements)
	condition, body, post := parts()
	id := f.emitStatement(s, ActionRepeat{Loop{Int(s.Pos()), condition, body, post, iterator}})
	for _, variable := range f.variables {
		if variable < firstVariable && f.program.Variables[variable].LastUse >= firstStatement {
			f.program.Variables[variable].LastUse = id
		}
	}
	for i, inner := range f.body.Dispatchers {
		if inner.Switch >= firstStatement && inner.EnclosingLoop == nil {
			f.body.Dispatchers[i].EnclosingLoop = &id
			carried, _ := slices.BinarySearch(inner.Variables, firstVariable)
			f.body.Dispatchers[i].Carried = inner.Variables[:carried]
		}
	}
	return id
}

func (f *functionTranslator) forLoop(s *ast.ForStmt) Int {
	steps := f.statements(s.Init)
	return f.block(s, append(steps, f.loop(s, nil, func() (Int, Int, Int) {
		condition := f.emit(s, FormFlag{true})
		if s.Cond != nil {
			condition = f.expr(s.Cond)
		}
		return condition, f.statement(s.Body), f.block(s, f.statements(s.Post)...)
	}))...)
}

func (f *functionTranslator) rangeLoop(s *ast.RangeStmt) Int {
	body := func(key Int, element Form) Int {
		var steps []Int
		for _, target := range []ast.Expr{s.Key, s.Value} {
			if holder := f.ElementHolder(f.Type(target)); holder != nil {
				add(&steps, f.emitStatement(s, ActionEvaluate{f.emitHeld(target, FormOther{}, holder)}))
			}
		}
		next := ActionAssign{f.exprs(s.Key, s.Value), []Int{key}}
		if s.Value != nil {
			add(&next.Values, f.placed(f.emit(s, element), f.ElementsOf(s.X)))
		}
		return f.block(s, append(steps, f.withOverwrites(s, f.emitStatement(s, next), s.Key, s.Value), f.statement(s.Body))...)
	}

	setup, length, counterType, iterator := f.rangeLength(s.X)
	if counterType == nil {
		return f.block(s, setup, f.loop(s, iterator, func() (Int, Int, Int) {
			return f.other(s), body(f.other(s), FormOther{}), f.block(s)
		}))
	}

	limit, setLimit := f.temporary(s, counterType, length)
	counter, setCounter := f.temporary(s, counterType, f.number(s, 0))
	return f.block(s, setup, setLimit, setCounter, f.loop(s, nil, func() (Int, Int, Int) {
		condition := f.emit(s, FormCompare{ComparisonLess, f.read(s, counter), f.read(s, limit)})
		var element Form = FormOther{}
		if slice, ok := f.program.Exprs[length].Form.(FormLength); ok && s.Value != nil && kindOf(f.Type(s.X)) == KindSlice {
			element = FormIndex{f.read(s, f.program.Exprs[slice.Value].Form.(FormVariable).Value), f.read(s, counter)}
		}
		round := body(f.read(s, counter), element)
		next := f.emit(s, f.binary(token.ADD, f.read(s, counter), f.number(s, 1), counterType))
		return condition, round, f.assign(s, f.read(s, counter), next)
	}))
}

// Returns what runs before a `range` starts, and then its number of rounds, unless the type is nil.
// Then it may have an iterator instead.
func (f *functionTranslator) rangeLength(e ast.Expr) (setup, length Int, counterType types.Type, iterator *Int) {
	evaluate := func(parts ...Int) Int { return f.emitStatement(e, ActionEvaluate{f.other(e, parts...)}) }
	// The iterator runs between the rounds, so it mustn't use the stack. It may still panic.
	iterate := func(function Int, parts ...Int) (Int, Int, types.Type, *Int) {
		start := FormCall{Function: f.unread(Function{Name: "a range", Callees: []Int{function}})}
		mention := f.emit(e, FormFunction{function})
		return evaluate(append(parts, mention, f.emit(e, start))...), 0, nil, &mention
	}
	switch over := f.Type(e).Underlying().(type) {
	case *types.Basic, *types.Interface:
		if kindOf(over) == KindInteger {
			return f.block(e), f.expr(e), over, nil
		}
		if kindOf(over) != KindUntracked { // An imported type or a type parameter may be an iter.Seq.
			function := f.unread(Function{Name: "an iterator"})
			add(&f.valueCalls, valueCall{function, gopackage.IsIterator, true})
			return iterate(function, f.expr(e))
		}
	case *types.Slice:
		items, store := f.temporary(e, over, f.expr(e))
		return store, f.emit(e, FormLength{f.read(e, items)}), types.Typ[types.Int], nil
	case *types.Array:
		if over.Len() >= 0 {
			return evaluate(f.expr(e)), f.number(e, over.Len()), types.Typ[types.Int], nil
		}
	case *types.Signature:
		function, parts := f.callee(e, nil)
		return iterate(function, parts...)
	}
	return evaluate(f.expr(e)), 0, nil, nil
}
