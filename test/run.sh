#!/bin/sh
# Runs the built program, $PROGRAM, on real files.
set -eu

cat > vm.go <<'END'
package vm

type VM struct{ stack []int }

const (
	OpNop = iota
	OpDrop
)

var handlers = [...]func(*VM){OpNop: func(*VM) {}}
END
printf 'stack VM.stack\ndispatch handlers\nOpNop: 0 -> 0\nOpDrop: 1 -> 0\n' > ops.table

code=0
"$PROGRAM" ops.table vm.go > out || code=$?
test "$code" = 1
grep -qxF 'ops.table:4: OpDrop: no handler' out

"$PROGRAM" --help | grep -q usage
