// Notes on a path whether it jumps.
part of walk

fn steer(edit path: Path, course: Course) {
  if edit path.flow is some(flow) { flow.add(course) }
}

fn Walker.may_jump(self, function: FunctionId, path: Path) -> Bool {
  path.flow is not none and @engine.jumps.may_jump(function)
}

// Returns the path after a function that runs without being followed.
fn Walker.past_unread(self, function: FunctionId, site: Site, take path: Path) -> Path {
  if @may_jump(function, path) { steer(edit path, :unsure(site)) }
  path
}

fn set_charge(edit path: Path, charge: Charge?) {
  if edit path.flow is some(flow) and charge is some(given) { flow.charge = given }
}

fn charged(take paths: List<Path>, charge: Charge?) -> List<Path> {
  for edit path in paths { set_charge(edit path, charge) }
  paths
}
