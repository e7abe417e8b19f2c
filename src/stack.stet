// What the engine's own code does to its stack. A use that isn't listed here is a gap.
part of walk

// Anything else that was given the stack could read it to any depth.
fn misuses_stack(form: Form, parts: [Value]) -> Bool {
  takes_stack = form is :index(_, _)
    | :slice(_, _, _, _)
    | :length(_)
    | :capacity(_)
    | :append(_, _, _)
    | :address(_)
  parts[if takes_stack { 1 } else { 0 }..].any(part => part is :stack(_))
}

// A view in a function's own variable was checked where it was made, if this instruction made it.
// Any other may have been kept from earlier, and so may be at any depth by now.
fn Walker.is_kept_view(self, expr: Expr) -> Bool {
  if expr.holder is not some(holder) or not @engine.is_view(holder) { return false }
  expr.form is not :variable(variable) or @inherited.has(variable)
}

// Calls run in order, so what's read inside one doesn't count.
fn Walker.reads_height(self, id: ExprId, takes_stack: Bool) -> Bool {
  match @engine.program.expr(id).form {
    :call(_, _) => false
    :member(owner, member) => match @engine.role_of(member) {
      some(:height) => true
      some(:stack) => not takes_stack and not @engine.has_height_field()
      else => @reads_height(owner, false)
    }
    :address(inner) => @reads_height(inner, takes_stack)
    :index(items, position) => @reads_height(items, true) or @reads_height(position, false)
    form => form.parts().any(inner => @reads_height(inner, false))
  }
}

// Says whether, on this run, a position is below all the values that the instruction takes.
spec fn is_too_deep(position: Formula, cases: Cases, case: Case) -> Bool {
  cases.allows(case) and position.value(case) < case.base - cases.least_base.value(case.operand)
}

// Notes that the path uses the stack's values from `position` up. Returns false if it has to stop.
fn Walker.reach(edit self, position: Formula?, site: Site, path: Path) -> Bool {
  // A path is only stopped with a gap to show for it.
  claim result or @record.gaps.size == (old @record.gaps).size + 1
  claim result == (position is some(known) and known.base.value() == 1)

  // A use below what's promised is recorded as a dig, for each operand that it can happen with.
  claim if result and position is some(known) {
    every case: Case {
      if is_too_deep(known, path.cases, case) {
        @record.digs.size == (old @record.digs).size + 1
          and @record.digs.last() is some(dig)
          and dig.operands.holds(case.operand)
          and dig.trail == path.trail
      }
    }
  }

  // Unless a loop's counter makes the position vary, there's no dig for any other operand.
  claim if position is some(known) and known.counters.is_empty() {
    every dig in @record.digs[(old @record.digs).size..] {
      every n: Whole {
        if dig.operands.holds(n) {
          path.cases.operands.holds(n) and -known.linear.value(n) > path.cases.least_base.value(n)
        }
      }
    }
  }

  // Nothing that was found before is lost.
  claim (old @record.digs).is_prefix_of(@record.digs)
    and (old @record.gaps).is_prefix_of(@record.gaps)
    and @record.exits == old @record.exits

  if position is some(given) {
    proof given.base.equals_by_value(whole(1))
  }

  if position is not some(known) or known.base != whole(1) {
    @give_up(site, path, :no_formula)
    return false
  }

  depth = path.cases.highest(base().minus(known)) else panic("the bases cancel out")
  if depth.where_above(path.cases.least_base, path.cases.operands) is some(operands) {
    @record.digs.push(Dig { site, depth, operands, trail: path.trail })
  }

  true
}

fn Walker.set_height(edit self, height: Formula?, site: Site, take path: Path) -> Path? {
  // Popping a value is a use of it, even if it's never read.
  claim if result is some(after) {
    after.height == height and every case: Case {
      if is_too_deep(after.height, (old path).cases, case) {
        @record.digs.last() is some(dig) and dig.operands.holds(case.operand)
      }
    }
  }

  claim result is not none or @record.gaps.size == (old @record.gaps).size + 1

  if not @reach(height, site, path) { return none }
  Path { ..path, height: try height }
}

fn Walker.read_field(
  edit self,
  member: Member,
  owner: Value,
  site: Site,
  take path: Path,
) -> List<Outcome> {
  role = @engine.role_of(member)
  if role is none | some(:operand | :instruction) {
    return only(path, @read_instruction_field(member, owner, path))
  }

  if owner is not :machine {
    @give_up(site, path, :other_machine)
    return []
  }

  match role {
    some(:height) => only(path, :number(path.height.minus(number(@engine.height_offset()))))
    some(:stack) => only(path, :stack(if @engine.has_height_field() { none } else { path.height }))
    else => {
      @give_up(site, path, :whole_stack)
      []
    }
  }
}

fn Walker.store_in_machine(
  edit self,
  role: Role,
  owner: Value,
  value: Value,
  site: Site,
  take path: Path,
) -> Path? {
  if role is :operand | :instruction {
    @give_up(site, path, :changed_operand)
    return none
  }

  if owner is not :machine {
    @give_up(site, path, :other_machine)
    return none
  }

  match (role, value) {
    (:height, _) => @set_height(sum(value.as_number(), number(@engine.height_offset())), site, path)
    (:stack, :stack(length)) if not @engine.has_height_field() => @set_height(length, site, path)
    // Where a field holds the height, making room doesn't change it, but cutting may lose values.
    (:stack, :stack(length)) => if length is none or @reach(length, site, path) {
      path
    } else {
      none
    }
    else => {
      @give_up(site, path, :replaced_stack)
      none
    }
  }
}

// There's no telling which struct of its type was stored.
fn Walker.overwrite(edit self, struct_name: Str, site: Site, take path: Path) -> List<Outcome> {
  role = @engine.role_of(:whole(struct_name))
  if role is some(:machine) {
    @give_up(site, path, :other_machine)
    return []
  }

  if role is some(:instruction) { path.rewrites.add(whole_instruction) }
  only(path, :unknown)
}

fn Walker.take_address(
  edit self,
  inner: ExprId,
  value: Value,
  site: Site,
  take path: Path,
) -> List<Outcome> {
  if value is :stack(_) | :instruction(_) { return only(path, value) }
  engine = @engine
  place = engine.program.expr(inner).form
  if place is :member(_, member) and @engine.role_of(member) is not none {
    @give_up(site, path, :exposed_member(member))
    return []
  }

  match place {
    :member(_, _) => @note_rewrite(place, edit path)
    // An imported method may change its receiver, but an error is still one after `err.Error()`.
    :variable(variable) if value is not :not_nil => path.store(engine, variable, :unknown)
    else => {}
  }

  only(path, :not_nil)
}

// A slice of the top of the stack reaches all of its values at once. Go can't extend a slice
// downward, so from then on it's an ordinary list.
fn Walker.slice(edit self, parts: [Value], site: Site, take path: Path) -> List<Outcome> {
  low = parts[1].as_number()
  high = if parts.get(2) is some(given) { given.as_number() } else { parts[0].length() }
  if parts[0] is :stack(_) {
    if low == number(0) and (high is not none or parts.size == 2) {
      return only(path, :stack(high))
    }

    if not @reach(low, site, path) { return [] }
  }

  only(path, if low is some(start) { list_of(high.map(end => end.minus(start))) } else { :unknown })
}

// Appending to part of the stack overwrites the values above that part.
fn Walker.append(
  edit self,
  items: Value,
  added: Value,
  site: Site,
  take path: Path,
) -> List<Outcome> {
  length = sum(items.length(), added.length())
  if items is not :stack(kept) { return only(path, list_of(length)) }
  if kept is not none and not @reach(kept, site, path) { return [] }
  only(path, :stack(length))
}

fn sum(a: Formula?, b: Formula?) -> Formula? { (try a).plus(try b) }
