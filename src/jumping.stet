// Notes on a path whether it jumps.
part of walk

fn jump(edit path: Path) {
  if edit path.flow is some(flow) { flow.jump() }
}

fn set_charge(edit path: Path, charge: Charge?) {
  if edit path.flow is some(flow) and charge is some(given) { flow.charge = given }
}

fn charged(take paths: List<Path>, charge: Charge?) -> List<Path> {
  for edit path in paths { set_charge(edit path, charge) }
  paths
}
