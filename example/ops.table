stack VM.stack
dispatch VM.Run
operand field Instr.Arg 0..255
error return error

OpConst:          0 -> 1
OpAdd:            2 -> 1
OpSwap:           2 -> 2
OpNot:            1 -> 1
OpObject(pairs):  2*pairs -> 1
OpCall(argc):     argc + 1 -> 1
OpSpread(count):  1 -> count
OpReturn:         1 -> 0
OpTypeOf:         1 -> 1
