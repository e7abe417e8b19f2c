// Answers which functions may lead to which.
import ./graph
import ./syntax { FunctionId, Program }

pub type CallGraph { callees: List<List<Int>> }

// A function leads to each one that it calls or mentions.
pub fn CallGraph.new(program: Program) -> CallGraph {
  CallGraph { callees: program.functions.map(function => nodes_of(function.callees)) }
}

// Each function leads to just those that are listed at its position.
pub fn CallGraph.of(callees: [List<FunctionId>]) -> CallGraph {
  CallGraph { callees: callees.map(own => nodes_of(own)) }
}

// Returns these functions, and all that they may lead to.
pub fn CallGraph.reachable(self, functions: [FunctionId]) -> Set<FunctionId> {
  functions_at(graph.reachable(@callees, nodes_of(functions)))
}

// Returns the wanted functions, and all that may lead to one other than through the `barriers`.
pub fn leading_to(
  program: Program,
  wanted: [FunctionId],
  barriers: Set<FunctionId> = Set(),
) -> Set<FunctionId> {
  claim every id in wanted { result.has(id) }
  claim every caller, function in program.functions {
    every callee in function.callees {
      if result.has(callee) and not barriers.has(FunctionId(caller)) {
        result.has(FunctionId(caller))
      }
    }
  }

  var callers = List.filled(program.functions.size, List<Int>())
  for id, function in program.functions {
    invariant every caller in 0..id {
      every callee in program.functions[caller].callees {
        barriers.has(FunctionId(caller)) or graph.has_edge(callers, Int(callee), caller)
      }
    }

    if barriers.has(FunctionId(id)) { continue }
    graph.add_edges(edit callers, nodes_of(function.callees), id)
  }

  functions_at(graph.reachable(callers, nodes_of(wanted)))
}

fn nodes_of(functions: [FunctionId]) -> List<Int> { functions.map(id => Int(id)) }

fn functions_at(nodes: Set<Int>) -> Set<FunctionId> {
  claim every node in nodes { result.has(FunctionId(node)) }
  claim every id in result { nodes.has(Int(id)) }

  Set.of(nodes.keys().map(node => FunctionId(node)))
}
