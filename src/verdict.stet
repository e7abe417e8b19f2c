// Gives each instruction its verdict.
import ./compare
import ./engine { Engine }
import ./formula { Case, base }
import ./gaps { wording }
import ./handlers { Handler }
import ./jump_state { Course }
import ./linear { Linear, Span, Whole }
import ./paths { Choice }
import ./promises { Instruction }
import ./syntax { Site }
import ./walk { Exit, Record, Walker }

pub type Problem =
  | wrong_height(change: Linear)
  | too_deep(depth: Linear)
  | never_jumps
  | unchecked(reason: Text)

// A problem that arises for these operands, on the path that makes the choices in `trail`.
// `jumps` says which way a wrong height's path went, if that's known and the row has a count for
// each.
pub data Finding {
  problem: Problem,
  site: Site,
  operands: Span,
  trail: List<Choice> = [],
  jumps: Bool? = none,
}

spec type ProblemKind = wrong_height | too_deep | never_jumps | unchecked

spec fn Finding.says(self, kind: ProblemKind, n: Whole) -> Bool {
  opaque
  @operands.holds(n) and match @problem {
    :wrong_height(_) => kind is :wrong_height
    :too_deep(_) => kind is :too_deep
    :never_jumps => kind is :never_jumps
    :unchecked(_) => kind is :unchecked
  }
}

spec fn reports(findings: [Finding], kind: ProblemKind, n: Whole) -> Bool {
  any finding in findings { finding.says(kind, n) }
}

// A fault is only let off as unchecked if there's a doubt that its path exists.
spec fn ProblemKind.on(self, trail: [Choice]) -> ProblemKind {
  if any choice in trail { choice.doubt is not none } { :unchecked } else { self }
}

// What a row promises to add to the height, on a run that jumps or one that doesn't.
spec fn promised(row: Instruction, jumps: Bool, n: Whole) -> Int {
  leaves = if jumps and row.on_jump is some(count) { count } else { row.effect.leaves }
  leaves.value(n) - row.effect.takes.value(n)
}

spec fn may_have_gone(course: Course, jumped: Bool) -> Bool {
  if jumped { course is not :stays } else { course is not :jumps }
}

// Says whether there's no telling which of two different counts applies to an exit.
spec fn is_undecided(exit: Exit, row: Instruction, n: Whole) -> Bool {
  exit.path.cases.operands.holds(n)
    and exit.path.course() is :unsure(_)
    and promised(row, true, n) != promised(row, false, n)
}

// Says whether this run, along the exit's path, ends at another height than the table promises.
spec fn ends_wrong(exit: Exit, row: Instruction, case: Case) -> Bool {
  opaque
  exit.path.cases.allows(case)
    and not is_undecided(exit, row, case.operand)
    and exit.path.height.value(case)
      != case.base + promised(row, exit.path.course() is :jumps, case.operand)
}

// Says whether the exit has the promised height, whichever rounds its loops were left in.
spec fn ends_right(exit: Exit, row: Instruction) -> Bool {
  height = exit.path.height
  height.counters.is_empty() and every n: Whole {
    if exit.path.cases.operands.holds(n) {
      height.linear.value(n) == promised(row, exit.path.course() is :jumps, n)
        and not is_undecided(exit, row, n)
    }
  }
}

// Says whether every wrong height, dig and gap in a record is reported, for each of its operands.
spec fn accounts_for(findings: [Finding], record: Record, row: Instruction) -> Bool {
  (every exit in record.exits {
    every case: Case {
      if ends_wrong(exit, row, case) {
        reports(findings, ProblemKind.wrong_height.on(exit.path.trail), case.operand)
      }
    }
  })
    and (every exit in record.exits {
      every n: Whole {
        if is_undecided(exit, row, n) { reports(findings, :unchecked, n) }
      }
    })
    and (every dig in record.digs {
      every n: Whole {
        if dig.operands.holds(n) { reports(findings, ProblemKind.too_deep.on(dig.trail), n) }
      }
    })
    and (every gap in record.gaps {
      every n: Whole {
        if gap.operands.holds(n) { reports(findings, :unchecked, n) }
      }
    })
}

spec fn is_faultless(record: Record, row: Instruction) -> Bool {
  record.digs.is_empty()
    and record.gaps.is_empty()
    and every exit in record.exits { ends_right(exit, row) }
}

pub data Verdict { instruction: Instruction, has_handler: Bool, findings: List<Finding> }

pub type Status = agrees | disagrees | unchecked | no_handler

pub fn Verdict.status(self) -> Status {
  claim (result == :agrees) == (@has_handler and @findings.is_empty())
  claim (result == :no_handler) == not @has_handler

  // What's unchecked in a handler never hides what's wrong in it.
  claim (result == :disagrees)
    == (@has_handler
      and @findings.any(
        finding => finding.problem is :wrong_height(_) | :too_deep(_) | :never_jumps
      ))

  if not @has_handler { return :no_handler }
  if @findings.is_empty() { return :agrees }
  if @findings.all(finding => finding.problem is :unchecked(_)) { :unchecked } else { :disagrees }
}

// `unlisted` has the handlers of instructions that aren't in the table.
pub data Audit { verdicts: List<Verdict>, unlisted: List<Handler> }

pub fn audit(engine: Engine) -> Audit {
  // Every instruction gets a verdict, which says whether any handler was found for it.
  claim result.verdicts.size == engine.promises.instructions.size
  claim every at, instruction in engine.promises.instructions {
    result.verdicts[at].instruction == instruction
      and result.verdicts[at].has_handler
        == engine.handlers.any(handler => handler.instruction == instruction.name)
  }

  claim result.unlisted.is_empty() == engine.handlers.all(
    handler => engine.promises.instructions.any(row => row.name == handler.instruction)
  )

  // Its verdict has every wrong height, dig and gap that following any of its handlers finds.
  claim every verdict in result.verdicts {
    every handler in engine.handlers {
      if handler.instruction == verdict.instruction.name {
        any Walker.follow(_, followed, row) returned record {
          followed == handler
            and row == verdict.instruction
            and accounts_for(verdict.findings, record, row)
        }
      }
    }
  }

  // And it has no findings unless there's one of those, or it can't make the jump that it promises.
  claim every verdict in result.verdicts {
    only_lacks_jump(verdict.findings, verdict.instruction)
      or any Walker.follow(_, _, row) returned record {
        row == verdict.instruction and not is_faultless(record, row)
      }
  }

  instructions = engine.promises.instructions
  listed = Set.of(instructions.map(instruction => instruction.name))
  var walker = Walker.new(engine)
  Audit {
    verdicts: instructions.map(instruction => judge(engine, instruction, edit walker)),
    unlisted: engine.handlers.filter(handler => not listed.has(handler.instruction)),
  }
}

fn judge(engine: Engine, instruction: Instruction, edit walker: Walker) -> Verdict {
  claim result.instruction == instruction
  claim result.has_handler
    == engine.handlers.any(handler => handler.instruction == instruction.name)

  // Each of those handlers is followed, and all that's found on the way is in the verdict.
  claim every handler in engine.handlers {
    if handler.instruction == instruction.name {
      any Walker.follow(_, followed, row) returned record {
        followed == handler
          and row == instruction
          and accounts_for(result.findings, record, instruction)
      }
    }
  }

  claim if not only_lacks_jump(result.findings, instruction) {
    any Walker.follow(_, _, row) returned record {
      row == instruction and not is_faultless(record, instruction)
    }
  }

  own = engine.handlers.filter(handler => handler.instruction == instruction.name)
  var records = List<Record>()
  for done, handler in own {
    invariant records.size == done
    invariant every at in 0..done {
      any Walker.follow(_, followed, row) returned record {
        followed == own[at] and row == instruction and record == records[at]
      }
    }

    records.push(walker.follow(handler, instruction))
  }

  found = findings_in_all(records, instruction)
  Verdict {
    instruction,
    has_handler: not own.is_empty(),
    findings: with_missing_jump(found, records, instruction, handlers.first_site(own)),
  }
}

// Says whether all that's found is that a promised jump is never made.
spec fn only_lacks_jump(findings: [Finding], row: Instruction) -> Bool {
  every finding in findings { finding.problem is :never_jumps and row.on_jump is not none }
}

// `first` is where the first handler is. A record has no exit for a path that's excused as an
// error.
fn with_missing_jump(
  found: [Finding],
  records: [Record],
  row: Instruction,
  first: Site?,
) -> List<Finding> {
  claim every record in records {
    if accounts_for(found, record, row) { accounts_for(result, record, row) }
  }

  claim if found.is_empty() { only_lacks_jump(result, row) }

  // With nothing else found, an instruction is passed just if it promises no jump or may make one.
  claim if found.is_empty() and first is not none {
    result.is_empty()
      == (row.on_jump is none or any record in records {
        any exit in record.exits { exit.path.course() is not :stays }
      })
  }

  var findings = copy found
  if row.on_jump is not none
      and first is some(site)
      and not found.any(finding => finding.problem is :unchecked(_))
      and records.all(record => record.exits.all(exit => exit.path.course() is :stays)) {
    at = found.count(each => (each.site.file, each.site.line) <= (site.file, site.line))
    findings.insert(at, Finding { problem: :never_jumps, site, operands: row.operands })
  }

  findings
}

fn findings_in_all(records: [Record], instruction: Instruction) -> List<Finding> {
  claim every record in records { accounts_for(result, record, instruction) }
  claim result.is_empty() or any record in records { not is_faultless(record, instruction) }

  found = records.flat_map(record => findings_in(record, instruction))
  spec untidy = found
  findings = tidy(found)

  // A record's findings survive being joined with the others, and then being tidied.
  prove every record in records { accounts_for(findings, record, instruction) } by {
    still_accounts_for(findings_in(record, instruction), untidy, record, instruction)
    still_accounts_for(untidy, findings, record, instruction)
  }

  findings
}

proof fn still_accounts_for(
  some_findings: [Finding],
  more: [Finding],
  record: Record,
  row: Instruction,
) {
  require accounts_for(some_findings, record, row)
  require every kind: ProblemKind {
    every n: Whole {
      if reports(some_findings, kind, n) { reports(more, kind, n) }
    }
  }

  claim accounts_for(more, record, row)
}

fn findings_in(record: Record, instruction: Instruction) -> List<Finding> {
  // A handler is never passed after a dig, or with a path that wasn't followed to its end.
  claim if result.is_empty() { record.digs.is_empty() and record.gaps.is_empty() }
  claim accounts_for(result, record, instruction)
  claim if is_faultless(record, instruction) { result.is_empty() }

  // Nor is it passed with the wrong height for a way that a run may have gone.
  claim if result.is_empty() {
    every exit in record.exits {
      every case: Case {
        every jumped: Bool {
          if exit.path.cases.allows(case) and may_have_gone(exit.path.course(), jumped) {
            exit.path.height.value(case) == case.base + promised(instruction, jumped, case.operand)
          }
        }
      }
    }
  }

  digs = record.digs.map(dig => Finding {
    problem: :too_deep(dig.depth),
    site: dig.site,
    operands: dig.operands,
    trail: dig.trail,
  })

  gaps = record.gaps.map(gap => Finding {
    problem: :unchecked(wording(gap.reason)),
    site: gap.site,
    operands: gap.operands,
  })

  heights = record.exits.flat_map(exit => wrong_heights(exit, instruction))
  spec at_exits = heights
  open = record.exits.flat_map(exit => undecided(exit, instruction))
  spec unsettled = open
  suspected = digs + gaps + heights + open
  findings = suspected.map(finding => doubt(finding))

  // Whatever is suspected is reported, and each dig, gap and wrong height is suspected.
  prove every at, finding in suspected {
    every kind: ProblemKind {
      every n: Whole {
        if finding.says(kind, n) { reports(findings, kind.on(finding.trail), n) }
      }
    }
  } by {
    prove findings[at] == doubt(finding)
  }

  prove every at, dig in record.digs {
    every n: Whole {
      if dig.operands.holds(n) { reports(findings, ProblemKind.too_deep.on(dig.trail), n) }
    }
  } by {
    prove suspected[at].says(:too_deep, n) and suspected[at].trail == dig.trail
  }

  prove every at, gap in record.gaps {
    every n: Whole {
      if gap.operands.holds(n) { reports(findings, :unchecked, n) }
    }
  } by {
    prove suspected[record.digs.size + at].says(:unchecked, n)
  }

  prove every exit in record.exits {
    every case: Case {
      if ends_wrong(exit, instruction, case) {
        reports(findings, ProblemKind.wrong_height.on(exit.path.trail), case.operand)
      }
    }
  } by {
    prove any finding in at_exits {
      finding.says(:wrong_height, case.operand) and finding.trail == exit.path.trail
    }
  }

  prove every exit in record.exits {
    every n: Whole {
      if is_undecided(exit, instruction, n) { reports(findings, :unchecked, n) }
    }
  } by {
    prove any finding in unsettled { finding.says(:unchecked, n) }
  }

  findings
}

// A path that may not exist isn't held against the handler, but nor is the handler passed.
fn doubt(finding: Finding) -> Finding {
  claim every kind: ProblemKind {
    every n: Whole {
      if finding.says(kind, n) { result.says(kind.on(finding.trail), n) }
    }
  }

  choice = finding.trail.first_where(each => each.doubt is not none) else return finding
  why = choice.doubt else panic("that choice has a doubt")
  Finding { problem: :unchecked(why.reason), site: choice.site, operands: finding.operands }
}

fn undecided(exit: Exit, row: Instruction) -> List<Finding> {
  claim every n: Whole { reports(result, :unchecked, n) == is_undecided(exit, row, n) }
  claim if ends_right(exit, row) { result.is_empty() }

  (:unsure(site), some(on_jump)) = (exit.path.course(), row.on_jump) else return []
  (leaves, all) = (row.effect.leaves, exit.path.cases.operands)
  spans = [leaves.where_above(on_jump, all), on_jump.where_above(leaves, all)]
  prove every span in spans {
    if span is some(operands) {
      is_undecided(exit, row, Whole { value: operands.first.value() })
    }
  }

  spans
    .filter_map(span => span)
    .map(operands => Finding { problem: :unchecked("may or may not jump"), site, operands })
}

// Returns the operands for which it's known which count applies to an exit.
fn decided(exit: Exit, row: Instruction) -> Span? {
  claim every n: Whole {
    (result is some(span) and span.holds(n))
      == (exit.path.cases.operands.holds(n) and not is_undecided(exit, row, n))
  }

  (leaves, all) = (row.effect.leaves, exit.path.cases.operands)
  (:unsure(_), some(on_jump)) = (exit.path.course(), row.on_jump) else return all
  on_jump.where_at_least(leaves, try leaves.where_at_least(on_jump, all))
}

fn wrong_heights(exit: Exit, row: Instruction) -> List<Finding> {
  claim every case: Case {
    if ends_wrong(exit, row, case) { reports(result, :wrong_height, case.operand) }
  }

  claim every finding in result { finding.trail == exit.path.trail }
  claim if ends_right(exit, row) { result.is_empty() }

  cases = exit.path.cases
  change = exit.path.height.minus(base())
  lowest = cases.lowest(change) else panic("a height is the base plus a change")
  highest = cases.highest(change) else panic("a height is the base plus a change")
  operands = decided(exit, row) else return []
  course = exit.path.course()
  misses = compare.misses(lowest, highest, row.effect_when(course is :jumps).change(), operands)
  prove if misses is [miss, ..] {
    miss.operands.holds(Whole { value: miss.operands.first.value() })
  }

  misses.map(miss => Finding {
    problem: :wrong_height(miss.change),
    site: exit.site,
    operands: miss.operands,
    trail: exit.path.trail,
    jumps: if row.on_jump is none or course is :unsure(_) { none } else { course is :jumps },
  })
}

// Puts the findings in the order of the source, and combines those that say the same.
fn tidy(take findings: List<Finding>) -> List<Finding> {
  claim result.is_empty() == (old findings).is_empty()

  // No operand gains or loses a kind of finding.
  claim every kind: ProblemKind {
    every n: Whole { reports(result, kind, n) == reports(old findings, kind, n) }
  }

  findings.sort_with((a, b) => a.operands.first.compare(b.operands.first) < 0)
  findings.sort_by(finding => (finding.site.file, finding.site.line))
  var kept = List<Finding>()
  for done, finding in findings {
    invariant every kind: ProblemKind {
      every n: Whole { reports(kept, kind, n) == reports(findings[..done], kind, n) }
    }

    if kept.find_where(earlier => combine(earlier, finding) is not none) is some(at) {
      kept[at] = combine(kept[at], finding) else panic("these were just combined")
    } else {
      kept.push(finding)
    }
  }

  kept
}

fn combine(a: Finding, b: Finding) -> Finding? {
  claim if result is some(both) {
    every kind: ProblemKind {
      every n: Whole { both.says(kind, n) == (a.says(kind, n) or b.says(kind, n)) }
    }
  }

  // Once a path has dug too deep, each later use of that depth or less is no news.
  if a.problem is :too_deep(_) and b.problem is :too_deep(_) and a.operands == b.operands {
    if leads_on_from(b.trail, a.trail) and is_no_deeper(b, a) { return a }
  }

  if (a.site.file, a.site.line) != (b.site.file, b.site.line) or a.trail != b.trail { return none }
  if a.jumps != b.jumps { return none }
  operands = try a.operands.join(b.operands)
  if a.problem == b.problem and a.site == b.site { return Finding { ..a, operands } }
  if describes(b.problem, a) { return Finding { ..b, operands } }
  if describes(a.problem, b) { Finding { ..a, operands } } else { none }
}

// Two long trails usually differ near their ends.
fn leads_on_from(trail: [Choice], start: [Choice]) -> Bool {
  shared = trail.first_items(start.size)
  shared.last() == start.last() and shared == start
}

fn is_no_deeper(a: Finding, b: Finding) -> Bool {
  (a.problem, b.problem) is (:too_deep(x), :too_deep(y)) and x.where_above(y, a.operands) is none
}

// Two formulas can be the same for a single operand, as when a loop doesn't run at all.
fn describes(problem: Problem, finding: Finding) -> Bool {
  match (problem, finding.problem) {
    (:wrong_height(x), :wrong_height(y)) | (:too_deep(x), :too_deep(y)) => {
      x.where_above(y, finding.operands) is none and y.where_above(x, finding.operands) is none
    }
    else => false
  }
}
