package gopackage

import (
	"fmt"
	"go/ast"
	"go/token"
	"go/types"
)

// A cell is where a value is kept, along with the value's type. Its key is a variable or a field, or a
// string for many cells that can't be told apart, or nil if the value is new or can't be traced.
type cell struct {
	key any
	types.Type
}

// The key of all the fields of one name whose owner's type isn't known.
type doubtfulField string

func variableCell(v *types.Var) cell {
	return cell{v.Origin(), v.Type()}
}

// The elements of all slices, arrays, maps and channels share one cell for each type. So do the values
// in all interfaces, and all that's stored through pointers.
func elementCell(t types.Type) cell { return cellByType("element", t) }
func boxedCell(t types.Type) cell   { return cellByType("boxed", t) }
func pointeeCell(t types.Type) cell { return cellByType("pointee", t) }

func cellByType(place string, t types.Type) cell {
	if withOk, ok := t.(*types.Tuple); ok && withOk.Len() == 2 {
		t = withOk.At(0).Type()
	}
	if t == types.Typ[types.Invalid] {
		return cell{nil, t}
	}
	return cell{place + " " + typeKey(t.Underlying()), t}
}

// Writes a type in the same way, whichever aliases it's spelled with.
func typeKey(t types.Type) string {
	switch t := types.Unalias(t).(type) {
	case *types.Basic:
		return types.Typ[t.Kind()].Name()
	case *types.Pointer:
		return "*" + typeKey(t.Elem())
	case *types.Slice:
		return "[]" + typeKey(t.Elem())
	case *types.Array:
		return fmt.Sprintf("[%d]%s", t.Len(), typeKey(t.Elem()))
	case *types.Interface:
		if t.Empty() {
			return "any"
		}
	}
	return types.Unalias(t).String()
}

func variableCells(variables *types.Tuple) (cells []cell) {
	for i := range variables.Len() {
		cells = append(cells, variableCell(variables.At(i)))
	}
	return cells
}

// Calls through function values and interfaces share one set of cells for each signature.
func sharedCells(signature *types.Signature) (parameters, results []cell) {
	cells := append(variableCells(signature.Params()), variableCells(signature.Results())...)
	name := fmt.Sprint(signature.Params().Len())
	for _, each := range cells {
		name += " " + typeKey(each.Type)
	}
	for i := range cells {
		cells[i].key = fmt.Sprint(i, " of ", name)
	}
	return cells[:signature.Params().Len()], cells[signature.Params().Len():]
}

func (p *Package) callCells(call *ast.CallExpr) (parameters, results []cell) {
	signature, ok := p.Type(call.Fun).Underlying().(*types.Signature)
	if !ok || p.Types[call.Fun].IsType() {
		return nil, nil
	}
	if function := p.NamedFunction(call.Fun); function != nil && !isAbstract(function) {
		parameters, results = variableCells(function.Signature().Params()), variableCells(function.Signature().Results())
	} else {
		parameters, results = sharedCells(signature)
	}
	if signature.Variadic() && !call.Ellipsis.IsValid() {
		parameters = parameters[:len(parameters)-1]
		rest, ok := signature.Params().At(len(parameters)).Type().(*types.Slice)
		for ok && len(parameters) < len(call.Args) {
			parameters = append(parameters, elementCell(rest.Elem()))
		}
	}
	return parameters, results
}

func isAbstract(method *types.Func) bool {
	receiver := method.Signature().Recv()
	return receiver != nil && types.IsInterface(receiver.Type())
}

// Returns the cell that an expression names, or that its value is a slice of or a pointer into.
func (p *Package) cellOf(e ast.Expr) cell {
	within := func(whole ast.Expr) cell { return cell{p.cellOf(whole).key, p.Type(e)} }
	switch e := ast.Unparen(e).(type) {
	case *ast.Ident:
		if v := p.variable(e); v != nil && e.Name != "_" {
			return variableCell(v)
		}
	case *ast.SelectorExpr:
		if p.Selections[e] == nil && !p.IsImported(e) {
			return cell{doubtfulField(e.Sel.Name), p.Type(e)}
		}
		return within(e.Sel)
	case *ast.SliceExpr:
		return within(e.X)
	case *ast.IndexExpr:
		return elementCell(p.Type(e))
	case *ast.StarExpr:
		switch p.Type(e).Underlying().(type) {
		case *types.Slice, *types.Array, *types.Pointer:
			return within(e.X)
		}
	case *ast.TypeAssertExpr:
		return boxedCell(p.Type(e.Type))
	case *ast.UnaryExpr:
		if e.Op == token.ARROW {
			return elementCell(p.Type(e))
		}
		if element, ok := ast.Unparen(e.X).(*ast.IndexExpr); ok {
			return within(element.X)
		}
		return within(e.X)
	case *ast.CallExpr:
		if len(e.Args) > 0 && (p.Types[e.Fun].IsType() || p.Builtin(e) == "append") {
			return within(e.Args[0])
		}
		if len(e.Args) == 1 && p.Builtin(e) == "new" {
			return cell{pointeeCell(p.Type(e.Args[0])).key, p.Type(e)}
		}
		if _, results := p.callCells(e); len(results) == 1 {
			return results[0]
		}
	}
	return cell{nil, p.Type(e)}
}

// A call that stands alone may have several results.
func (p *Package) cellsOf(list ...ast.Expr) (cells []cell) {
	for _, e := range list {
		if call, ok := ast.Unparen(e).(*ast.CallExpr); ok && len(list) == 1 {
			if _, results := p.callCells(call); len(results) > 1 {
				return results
			}
		}
		cells = append(cells, p.cellOf(e))
	}
	return cells
}

// Visits each move of a value into a cell. `results` are those of the function that the code is in.
func (p *Package) eachMove(code ast.Node, results []cell, visit func(target, value cell)) {
	move := func(targets, values []cell) {
		for i := range min(len(targets), len(values)) {
			visit(targets[i], values[i])
		}
	}
	function := func(t types.Type, body *ast.BlockStmt) {
		if signature, ok := t.(*types.Signature); ok && body != nil {
			sharedParameters, sharedResults := sharedCells(signature)
			move(variableCells(signature.Params()), sharedParameters)
			move(sharedResults, variableCells(signature.Results()))
			p.eachMove(body, variableCells(signature.Results()), visit)
		}
	}
	ast.Inspect(code, func(node ast.Node) bool {
		switch node := node.(type) {
		case *ast.FuncDecl:
			function(p.Type(node.Name), node.Body)
			return false
		case *ast.FuncLit:
			function(p.Type(node), node.Body)
			return false
		case *ast.AssignStmt:
			move(p.cellsOf(node.Lhs...), p.cellsOf(node.Rhs...))
		case *ast.ValueSpec:
			var targets []cell
			for _, name := range node.Names {
				targets = append(targets, p.cellOf(name))
			}
			move(targets, p.cellsOf(node.Values...))
		case *ast.ReturnStmt:
			move(results, p.cellsOf(node.Results...))
		case *ast.SendStmt:
			visit(p.elementOf(node.Chan, node.Value), p.cellOf(node.Value))
		case *ast.RangeStmt:
			for _, target := range p.cellsOf(node.Key, node.Value) {
				visit(target, elementCell(target.Type))
			}
		case *ast.CaseClause:
			if unboxed, ok := p.Implicits[node].(*types.Var); ok {
				visit(variableCell(unboxed), boxedCell(unboxed.Type()))
			}
		case *ast.CompositeLit:
			for i := range node.Elts {
				visit(p.literalMove(node, i))
			}
		case *ast.SelectorExpr:
			if selection := p.Selections[node]; selection != nil && selection.Kind() == types.MethodVal {
				if receiver := p.NamedFunction(node).Signature().Recv(); len(selection.Index()) == 1 {
					visit(variableCell(receiver), cell{p.cellOf(node.X).key, receiver.Type()})
				}
			}
		case *ast.CallExpr:
			parameters, _ := p.callCells(node)
			if p.Types[node.Fun].IsType() {
				move([]cell{{nil, p.Type(node)}}, p.cellsOf(node.Args...))
			} else if p.Builtin(node) == "" {
				move(parameters, p.cellsOf(node.Args...))
			} else if p.Builtin(node) == "append" && len(parameters) > 0 && !node.Ellipsis.IsValid() {
				move(parameters[1:], p.cellsOf(node.Args[1:]...))
			}
		}
		return true
	})
}

func (p *Package) literalMove(literal *ast.CompositeLit, i int) (target, value cell) {
	record, isStruct := pointee(p.Type(literal)).Underlying().(*types.Struct)
	pair, hasKey := literal.Elts[i].(*ast.KeyValueExpr)
	switch {
	case isStruct && hasKey:
		return p.cellOf(pair.Key), p.cellOf(pair.Value)
	case isStruct && i < record.NumFields():
		return variableCell(record.Field(i)), p.cellOf(literal.Elts[i])
	case hasKey:
		return p.elementOf(literal, pair.Value), p.cellOf(pair.Value)
	}
	return p.elementOf(literal, literal.Elts[i]), p.cellOf(literal.Elts[i])
}

// Returns where a list, a map or a channel keeps a value. If its type is imported, the value's will do.
func (p *Package) elementOf(container, value ast.Expr) cell {
	if known, ok := pointee(p.Type(container)).Underlying().(interface{ Elem() types.Type }); ok {
		if element := elementCell(known.Elem()); element.key != nil {
			return element
		}
	}
	return elementCell(p.Type(value))
}
