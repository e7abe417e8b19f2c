// Package vm is a toy scripting engine, with some mistakes for the audit to find.
package vm

import "errors"

type Op byte

const (
	OpConst Op = iota
	OpAdd
	OpSwap
	OpNot
	OpObject
	OpCall
	OpSpread
	OpReturn
	OpTypeOf
)

type Instr struct {
	Op  Op
	Arg uint8
}

type VM struct {
	stack     []any
	constants []any
}

var errType = errors.New("wrong type")

func (vm *VM) push(v any) { vm.stack = append(vm.stack, v) }

func (vm *VM) peek(depth int) any { return vm.stack[len(vm.stack)-1-depth] }

func (vm *VM) pop() any {
	v := vm.peek(0)
	vm.stack = vm.stack[:len(vm.stack)-1]
	return v
}

func (vm *VM) call(argc int) error {
	args := make([]any, argc)
	for i := argc - 1; i >= 0; i-- {
		args[i] = vm.pop()
	}
	function, ok := vm.pop().(func([]any) any)
	if !ok {
		return errType
	}
	if result := function(args); result != nil {
		vm.push(result) // A function that returns nothing leaves nothing.
	}
	return nil
}

func (vm *VM) Run(code []Instr) (any, error) {
	for _, ins := range code {
		switch ins.Op {
		case OpConst:
			vm.push(vm.constants[ins.Arg])
		case OpAdd:
			b, okB := vm.pop().(float64)
			a, okA := vm.pop().(float64)
			if !okA || !okB {
				return nil, errType
			}
			vm.push(a + b)
		case OpSwap:
			top := vm.stack[len(vm.stack)-2:]
			top[0], top[1] = top[1], top[0]
		case OpNot:
			isNil := vm.peek(1) == nil // The top is at depth 0.
			vm.pop()
			vm.push(isNil)
		case OpObject:
			object := map[any]any{}
			for range ins.Arg {
				value := vm.pop()
				object[vm.pop()] = value
			}
			vm.push(object)
		case OpCall:
			if err := vm.call(int(ins.Arg)); err != nil {
				return nil, err
			}
		case OpSpread:
			for _, item := range vm.pop().([]any) { // The list may not have Arg items.
				vm.push(item)
			}
		case OpReturn:
			return vm.pop(), nil
		}
	}
	return nil, nil
}
