package gopackage

import (
	"fmt"
	"go/ast"
	"go/token"
	"go/types"
)

// A slot is where a value is kept, along with the value's type. Its key is a variable or a field, or a
// string for many slots that can't be told apart, or nil if the value is new or can't be traced.
type slot struct {
	key any
	types.Type
}

func variableSlot(v *types.Var) slot {
	return slot{v.Origin(), v.Type()}
}

// The elements of all slices, arrays, maps and channels share one slot for each type. So do the values
// in all interfaces, and all that's stored through pointers.
func elementSlot(t types.Type) slot { return slotByType("element", t) }
func boxedSlot(t types.Type) slot   { return slotByType("boxed", t) }
func pointeeSlot(t types.Type) slot { return slotByType("pointee", t) }

func slotByType(place string, t types.Type) slot {
	if withOk, ok := t.(*types.Tuple); ok && withOk.Len() == 2 {
		t = withOk.At(0).Type()
	}
	if t == types.Typ[types.Invalid] {
		return slot{nil, t}
	}
	return slot{place + " " + typeKey(t.Underlying()), t}
}

// Writes a type in the same way, whichever aliases it's spelled with.
func typeKey(t types.Type) string {
	switch t := types.Unalias(t).(type) {
	case *types.Basic:
		return types.Typ[t.Kind()].Name()
	case *types.Pointer:
		return "*" + typeKey(t.Elem())
	case *types.Slice:
		return "[]" + typeKey(t.Elem())
	case *types.Array:
		return fmt.Sprintf("[%d]%s", t.Len(), typeKey(t.Elem()))
	case *types.Interface:
		if t.Empty() {
			return "any"
		}
	}
	return types.Unalias(t).String()
}

func variableSlots(variables *types.Tuple) (slots []slot) {
	for i := range variables.Len() {
		slots = append(slots, variableSlot(variables.At(i)))
	}
	return slots
}

// Calls through function values and interfaces share one set of slots for each signature.
func sharedSlots(signature *types.Signature) (parameters, results []slot) {
	slots := append(variableSlots(signature.Params()), variableSlots(signature.Results())...)
	name := fmt.Sprint(signature.Params().Len())
	for _, each := range slots {
		name += " " + typeKey(each.Type)
	}
	for i := range slots {
		slots[i].key = fmt.Sprint(i, " of ", name)
	}
	return slots[:signature.Params().Len()], slots[signature.Params().Len():]
}

func (p *Package) callSlots(call *ast.CallExpr) (parameters, results []slot) {
	signature, ok := p.Type(call.Fun).Underlying().(*types.Signature)
	if !ok || p.Types[call.Fun].IsType() {
		return nil, nil
	}
	if function := p.NamedFunction(call.Fun); function != nil && !isAbstract(function) {
		parameters, results = variableSlots(function.Signature().Params()), variableSlots(function.Signature().Results())
	} else {
		parameters, results = sharedSlots(signature)
	}
	if signature.Variadic() && !call.Ellipsis.IsValid() {
		parameters = parameters[:len(parameters)-1]
		rest, ok := signature.Params().At(len(parameters)).Type().(*types.Slice)
		for ok && len(parameters) < len(call.Args) {
			parameters = append(parameters, elementSlot(rest.Elem()))
		}
	}
	return parameters, results
}

func isAbstract(method *types.Func) bool {
	receiver := method.Signature().Recv()
	return receiver != nil && types.IsInterface(receiver.Type())
}

// Returns the slot that an expression names, or that its value is a slice of or a pointer into.
func (p *Package) slotOf(e ast.Expr) slot {
	within := func(whole ast.Expr) slot { return slot{p.slotOf(whole).key, p.Type(e)} }
	switch e := ast.Unparen(e).(type) {
	case *ast.Ident:
		if v := p.variable(e); v != nil && e.Name != "_" {
			return variableSlot(v)
		}
	case *ast.SelectorExpr:
		if p.Selections[e] == nil && !p.IsImported(e) {
			return slot{"?." + e.Sel.Name, p.Type(e)}
		}
		return within(e.Sel)
	case *ast.SliceExpr:
		return within(e.X)
	case *ast.IndexExpr:
		return elementSlot(p.Type(e))
	case *ast.StarExpr:
		switch p.Type(e).Underlying().(type) {
		case *types.Slice, *types.Array, *types.Pointer:
			return within(e.X)
		}
	case *ast.TypeAssertExpr:
		return boxedSlot(p.Type(e.Type))
	case *ast.UnaryExpr:
		if e.Op == token.ARROW {
			return elementSlot(p.Type(e))
		}
		if element, ok := ast.Unparen(e.X).(*ast.IndexExpr); ok {
			return within(element.X)
		}
		return within(e.X)
	case *ast.CallExpr:
		if len(e.Args) > 0 && (p.Types[e.Fun].IsType() || p.Builtin(e) == "append") {
			return within(e.Args[0])
		}
		if len(e.Args) == 1 && p.Builtin(e) == "new" {
			return slot{pointeeSlot(p.Type(e.Args[0])).key, p.Type(e)}
		}
		if _, results := p.callSlots(e); len(results) == 1 {
			return results[0]
		}
	}
	return slot{nil, p.Type(e)}
}

// A call that stands alone may have several results.
func (p *Package) slotsOf(list ...ast.Expr) (slots []slot) {
	for _, e := range list {
		if call, ok := ast.Unparen(e).(*ast.CallExpr); ok && len(list) == 1 {
			if _, results := p.callSlots(call); len(results) > 1 {
				return results
			}
		}
		slots = append(slots, p.slotOf(e))
	}
	return slots
}

// Visits each move of a value into a slot. `results` are those of the function that the code is in.
func (p *Package) eachFlow(code ast.Node, results []slot, visit func(target, value slot)) {
	flow := func(targets, values []slot) {
		for i := range min(len(targets), len(values)) {
			visit(targets[i], values[i])
		}
	}
	function := func(t types.Type, body *ast.BlockStmt) {
		if signature, ok := t.(*types.Signature); ok && body != nil {
			sharedParameters, sharedResults := sharedSlots(signature)
			flow(variableSlots(signature.Params()), sharedParameters)
			flow(sharedResults, variableSlots(signature.Results()))
			p.eachFlow(body, variableSlots(signature.Results()), visit)
		}
	}
	ast.Inspect(code, func(node ast.Node) bool {
		switch node := node.(type) {
		case *ast.FuncDecl:
			function(p.Type(node.Name), node.Body)
			return false
		case *ast.FuncLit:
			function(p.Type(node), node.Body)
			return false
		case *ast.AssignStmt:
			flow(p.slotsOf(node.Lhs...), p.slotsOf(node.Rhs...))
		case *ast.ValueSpec:
			var targets []slot
			for _, name := range node.Names {
				targets = append(targets, p.slotOf(name))
			}
			flow(targets, p.slotsOf(node.Values...))
		case *ast.ReturnStmt:
			flow(results, p.slotsOf(node.Results...))
		case *ast.SendStmt:
			visit(p.elementOf(node.Chan, node.Value), p.slotOf(node.Value))
		case *ast.RangeStmt:
			for _, target := range p.slotsOf(node.Key, node.Value) {
				visit(target, elementSlot(target.Type))
			}
		case *ast.CaseClause:
			if unboxed, ok := p.Implicits[node].(*types.Var); ok {
				visit(variableSlot(unboxed), boxedSlot(unboxed.Type()))
			}
		case *ast.CompositeLit:
			for i := range node.Elts {
				visit(p.literalFlow(node, i))
			}
		case *ast.SelectorExpr:
			if selection := p.Selections[node]; selection != nil && selection.Kind() == types.MethodVal {
				if receiver := p.NamedFunction(node).Signature().Recv(); len(selection.Index()) == 1 {
					visit(variableSlot(receiver), slot{p.slotOf(node.X).key, receiver.Type()})
				}
			}
		case *ast.CallExpr:
			parameters, _ := p.callSlots(node)
			if p.Types[node.Fun].IsType() {
				flow([]slot{{nil, p.Type(node)}}, p.slotsOf(node.Args...))
			} else if p.Builtin(node) == "" {
				flow(parameters, p.slotsOf(node.Args...))
			} else if p.Builtin(node) == "append" && len(parameters) > 0 && !node.Ellipsis.IsValid() {
				flow(parameters[1:], p.slotsOf(node.Args[1:]...))
			}
		}
		return true
	})
}

func (p *Package) literalFlow(literal *ast.CompositeLit, i int) (target, value slot) {
	record, isStruct := pointee(p.Type(literal)).Underlying().(*types.Struct)
	pair, hasKey := literal.Elts[i].(*ast.KeyValueExpr)
	switch {
	case isStruct && hasKey:
		return p.slotOf(pair.Key), p.slotOf(pair.Value)
	case isStruct && i < record.NumFields():
		return variableSlot(record.Field(i)), p.slotOf(literal.Elts[i])
	case hasKey:
		return p.elementOf(literal, pair.Value), p.slotOf(pair.Value)
	}
	return p.elementOf(literal, literal.Elts[i]), p.slotOf(literal.Elts[i])
}

// Returns where a list, a map or a channel keeps a value. If its type is imported, the value's will do.
func (p *Package) elementOf(container, value ast.Expr) slot {
	if known, ok := pointee(p.Type(container)).Underlying().(interface{ Elem() types.Type }); ok {
		if element := elementSlot(known.Elem()); element.key != nil {
			return element
		}
	}
	return elementSlot(p.Type(value))
}
