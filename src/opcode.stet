// Works out which expressions in a dispatch switch's round are its opcode.
import ./rounds { Round }
import ./syntax { ExprId, Program }
import ./trace

// What's known of one call of a function. `calls` has those of its own calls that have any facts,
// as positions in the round's list.
pub data Facts { opcodes: Set<ExprId> = Set(), calls: Map<ExprId, Int> = Map() }

// The first are the round's own.
pub fn find_facts(program: Program, round: Round) -> List<Facts> {
  traced = trace.trace(program, round)
  var all = List.filled(traced.frames.size, Facts {})
  tag = traced.tag else return all
  if traced.terms.node(tag).shape is :number(_) { return all }

  // A call comes after its caller.
  for at, frame in reverse traced.frames {
    var facts = Facts {}
    for visit in frame.visits {
      if visit.term == tag { facts.opcodes.add(visit.expr) }
    }

    for site, callee in frame.calls {
      if all[callee] != Facts {} { facts.calls[site] = callee }
    }

    all[at] = facts
  }

  all
}
