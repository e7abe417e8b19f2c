// Works out where a path may still get to its goal. In a round that's the dispatch switch, and in a
// helper it's a return.
import ./engine { Engine }
import ./syntax { ExprId, StatementId, Target }

// These say from which statements the goal can be reached, at their starts and after their ends.
pub data Routes { from_start: Set<StatementId> = Set(), from_end: Set<StatementId> = Set() }

type RouteFinder {
  engine: read Engine,
  switch: StatementId?,
  routes: Routes = Routes {},
  seen: Set<StatementId> = Set(),
  open_targets: Set<Target> = Set(),  // The loops and switches after which the goal can be reached.
}

pub fn find(engine: Engine, code: StatementId, switch: StatementId?) -> Routes {
  var finder = RouteFinder { engine, switch }
  _ = finder.leads_there(code, false)
  finder.routes
}

fn RouteFinder.leads_there(edit self, id: StatementId, from_end: Bool) -> Bool {
  // A clause is also the end of one that falls through to it.
  if @seen.has(id) { return @routes.from_start.has(id) }
  @seen.add(id)

  engine = @engine
  action = engine.program.statement(id).action
  from_start = id == @switch or match action {
    :evaluate(expr) => from_end and not never_returns(engine, expr)
    :assign(_, _) | :postpone(_, _) => from_end
    :block(steps) => {
      var is_open = from_end
      for step in reverse steps { is_open = @leads_there(step, is_open) }
      is_open
    }
    :branch(_, _, _) => @any_leads_there(action.parts(), from_end)
    :switch(switch) => {
      if from_end { @open_targets.add(switch.target) }
      @any_leads_there(action.parts(), from_end)
    }
    :repeat(cycle) => {
      if from_end { @open_targets.add(cycle.target) }
      @any_leads_there(action.parts(), from_end) or from_end
    }
    :next_round(target) | :leave(target) => @open_targets.has(target)
    :go_to(_, _) => false
    :finish(_) => @switch is none
  }

  if from_start { @routes.from_start.add(id) }
  if from_end { @routes.from_end.add(id) }
  from_start
}

fn RouteFinder.any_leads_there(edit self, ids: [StatementId], from_end: Bool) -> Bool {
  ids.sorted().count(id => @leads_there(id, from_end)) > 0
}

pub fn never_returns(engine: Engine, id: ExprId) -> Bool {
  engine.program.expr(id).form is :call(callee, _)
    and (engine.is_panic(callee) or engine.is_error_call(callee))
}
