// Evaluates expressions.
part of walk

fn only(take path: Path, take value: Value) -> List<Outcome> { [Outcome { path, values: [value] }] }

fn Walker.evaluate(edit self, id: ExprId, take path: Path) -> List<Outcome> {
  engine = @engine
  expr = engine.program.expr(id)
  if expr.form is :compare(_, _, _) | :negation(_) | :both(_, _) | :either(_, _) {
    return @evaluate_condition(id, path)
  }

  if @is_kept_view(expr) {
    @give_up(expr.site, path, :kept_view)
    return []
  }

  if not @descend() { return [] }

  var outcomes = List<Outcome>()
  takes_stack = expr.form is :call(function, _) and engine.is_declared(function)
  for parts in take @evaluate_all(expr.form.parts(), path, takes_stack: takes_stack) {
    if not takes_stack and misuses_stack(expr.form, parts.values) {
      @give_up(expr.site, parts.path, :whole_stack)
    } else {
      clue = @clue_in(id, parts.values, parts.path)
      offset = @offset_in(id, parts.values, parts.path)
      var onward = take parts.path
      @note_effect(expr, parts.values, edit onward)
      @note_new_base(edit onward, known => known.sets_base(engine.program, id))
      outcomes.append(with_offset(with_clue(@combine(id, parts.values, onward), clue), offset))
    }
  }

  @ascend()
  @note_opcode(id, edit outcomes)
  outcomes
}

// Each outcome has one value for each expression. With `spreads_last`, it has all the results of
// the last one that are known, which may be none. With `takes_stack`, they may refer to the stack
// without reading it.
fn Walker.evaluate_all(
  edit self,
  ids: [ExprId],
  take path: Path,
  spreads_last: Bool = false,
  takes_stack: Bool = false,
) -> List<Outcome> {
  var outcomes: List<Outcome> = [Outcome { path }]
  for at, id in ids {
    var longer = List<Outcome>()
    for done, before in take outcomes {
      if done > 0 and not @take_step() { break }
      height = copy before.path.height
      var earlier = take before.values
      results = @evaluate(id, take before.path)
      last = results.size - 1
      for nth, after in take results {
        // In `vm.stack[vm.sp-1] = vm.pop()`, Go may read `vm.sp` before the call or after it.
        if after.path.height != height
            and ids.any(other => other != id and @reads_height(other, takes_stack)) {
          @give_up(@engine.program.expr(id).site, after.path, :unordered)
          continue
        }

        // Copying the values for every item would make a long list slow.
        var values = if nth == last { replace(edit earlier, []) } else { copy earlier }
        if spreads_last and at == ids.size - 1 {
          values.extend(after.values)
        } else {
          values.push(after.values.first() else Value.unknown)
        }

        longer.push(Outcome { path: take after.path, values })
      }
    }

    outcomes = @thin_out(longer, @engine.program.expr(id).site)
  }

  outcomes
}

// Works out an expression from the values of its parts.
fn Walker.combine(edit self, id: ExprId, parts: [Value], take path: Path) -> List<Outcome> {
  engine = @engine
  expr = engine.program.expr(id)
  match expr.form {
    :number(n) => only(path, :number(constant(n)))
    :flag(truth) => only(path, :flag(truth))
    :nil => only(path, :nil)
    :variable(variable) => only(path, path.value_of(variable))
    :member(_, member) => @read_field(member, parts[0], expr.site, path)
    :overwrite_struct(name) => @overwrite(name, expr.site, path)
    :overwrite_elements => only(path, :unknown)
    :address(inner) => @take_address(inner, parts[0], expr.site, path)
    :arithmetic(operator, _, _, some(limits)) => {
      fit(calculate(operator, parts[0], parts[1], path.cases), limits, path)
    }
    :arithmetic(_, _, _, none) | :update(_, _) => only(path, :unknown)
    :compare(_, _, _) | :negation(_) | :both(_, _) | :either(_, _) =>
      panic("a condition is decided")
    :convert(_, limits, :from_unknown) => only(path, if_intact(parts[0], limits, path.cases))
    :convert(_, limits, :lossless | :wrapping) => fit(convert(parts[0], limits), limits, path)
    :index(_, _) => {
      if parts[0] is :stack(_) and not @reach_element(parts[1], expr.site, path) { return [] }
      only(path, :unknown)
    }
    :slice(_, _, _, _) => @slice(parts, expr.site, path)
    :length(_) => only(path, parts[0].length().map(length => Value.number(length)) else :unknown)
    :capacity(_) => only(path, :unknown)
    :make(_, _) => only(path, list_of(parts[0].as_number()))
    :append(_, _, _) => @append(parts[0], parts[1], expr.site, path)
    :list(items) => only(path, :list(number(items.size)))
    :call(function, _) => @call(function, parts, id, path)
    :function(function) => {
      if not @engine.uses_stack(function) { return only(path, :not_nil) }
      @give_up(expr.site, path, :exposed_function)
      []
    }
    :other(_, is_never_nil) => only(path, if is_never_nil { :not_nil } else { :unknown })
    :unsupported(construct) => {
      @give_up(expr.site, path, :unsupported(construct))
      []
    }
  }
}

fn list_of(length: Formula?) -> Value {
  if length is some(known) { :list(known) } else { :unknown }
}

// Returns the exact result, as if no integer type had limits.
fn calculate(operator: Operator, left: Value, right: Value, cases: Cases) -> Formula? {
  a = try left.as_number()
  b = try right.as_number()
  match operator {
    :add => a.plus(b)
    :subtract => a.minus(b)
    :multiply => a.product(b)
    :shift_left => a.times(try power_of_two(b))
    :shift_right => a.floor_div(try power_of_two(b))
    :bit_and => constant((try a.as_constant()).bit_and(try b.as_constant()))
    :bit_or => none
    :remainder =>
      constant((try (try a.as_constant()).div_rem_truncated(try b.as_constant())).remainder)
    :divide => {
      // Go rounds toward zero, which is the same as rounding down unless the quotient is negative.
      divisor = try b.as_constant()
      quotient = try a.floor_div(divisor)
      is_exact = quotient.times(divisor) == a
      if is_exact or cases.where_may_exceed(number(0), quotient) is none { quotient } else { none }
    }
  }
}

fn power_of_two(exponent: Formula) -> Integer? {
  places = try (try exponent.as_constant()).to_int()
  if 0 <= places < 64 { whole(1).shl(places) } else { none }
}

// The stack's height is taken to fit in 32 bits, but in no fewer.
fn convert(value: Value, limits: Span) -> Formula? {
  known = try value.as_number()
  is_narrow = limits.last.compare(whole(i32.max_value())) < 0
  if is_narrow and not known.base.is_zero() { none } else { known }
}

// A number of an imported type is only followed into a type that's sure to hold it.
fn if_intact(value: Value, limits: Span, cases: Cases) -> Value {
  known = value.as_number() else return :unknown
  if known.base.is_zero() and cases.where_fits(known, limits) == cases.operands {
    value
  } else {
    :unknown
  }
}

// Wraps a result around to fit its type, as Go does. It's unknown for the operands where it wraps
// more than once, or in only some rounds of a loop.
fn fit(exact: Formula?, limits: Span, take path: Path) -> List<Outcome> {
  known = exact else return only(path, :unknown)
  if not known.base.is_zero() { return only(path, :number(known)) }

  modulus = limits.last.sub(limits.first).add_int(1)
  var outcomes = List<Outcome>(), rest: List<Span> = [path.cases.operands]
  for turns in [0, 1, -1] {
    wrapped = known.plus(constant(modulus.mul_int(turns)))
    fitting = path.cases.where_fits(wrapped, limits) else continue
    if fitting == path.cases.operands { return only(path, :number(wrapped)) }
    outcomes.append(only(path.within(fitting), :number(wrapped)))
    rest = rest.flat_map(span => span.outside(fitting))
  }

  outcomes + rest.flat_map(span => only(path.within(span), :unknown))
}
