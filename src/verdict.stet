// Gives each instruction its verdict.
import ./compare
import ./engine { Engine }
import ./formula { base }
import ./handlers { Handler }
import ./linear { Linear, Span }
import ./paths { Choice }
import ./promises { Instruction }
import ./syntax { Site }
import ./walk { Exit, Record, Walker }

pub type Problem = wrong_height(change: Linear) | too_deep(depth: Linear) | unchecked(reason: Text)

// A problem that arises for these operands, on the path that makes the choices in `trail`.
pub data Finding { problem: Problem, site: Site, operands: Span, trail: List<Choice> = [] }

pub data Verdict { instruction: Instruction, has_handler: Bool, findings: List<Finding> }

pub type Status = agrees | disagrees | unchecked | no_handler

pub fn Verdict.status(self) -> Status {
  claim (result == :agrees) == (@has_handler and @findings.is_empty())
  claim (result == :no_handler) == not @has_handler

  // What's unchecked in a handler never hides what's wrong in it.
  claim (result == :disagrees)
    == (@has_handler
      and @findings.any(finding => finding.problem is :wrong_height(_) | :too_deep(_)))

  if not @has_handler { return :no_handler }
  if @findings.is_empty() { return :agrees }
  if @findings.all(finding => finding.problem is :unchecked(_)) { :unchecked } else { :disagrees }
}

// `unlisted` has the handlers of instructions that aren't in the table.
pub data Audit { verdicts: List<Verdict>, unlisted: List<Handler> }

pub fn audit(engine: Engine) -> Audit {
  // Every instruction gets a verdict, which says whether any handler was found for it.
  claim result.verdicts.size == engine.promises.instructions.size
  claim every at, instruction in engine.promises.instructions {
    result.verdicts[at].instruction == instruction
      and result.verdicts[at].has_handler
        == engine.handlers.any(handler => handler.instruction == instruction.name)
  }

  claim result.unlisted.is_empty() == engine.handlers.all(
    handler => engine.promises.instructions.any(row => row.name == handler.instruction)
  )

  instructions = engine.promises.instructions
  listed = Set.of(instructions.map(instruction => instruction.name))
  var walker = Walker.new(engine)
  Audit {
    verdicts: instructions.map(instruction => judge(engine, instruction, edit walker)),
    unlisted: engine.handlers.filter(handler => not listed.has(handler.instruction)),
  }
}

fn judge(engine: Engine, instruction: Instruction, edit walker: Walker) -> Verdict {
  claim result.instruction == instruction
  claim result.has_handler
    == engine.handlers.any(handler => handler.instruction == instruction.name)

  own = engine.handlers.filter(handler => handler.instruction == instruction.name)
  findings = own.flat_map(handler => findings_in(walker.follow(handler, instruction), instruction))
  Verdict { instruction, has_handler: not own.is_empty(), findings: tidy(findings) }
}

fn findings_in(record: Record, instruction: Instruction) -> List<Finding> {
  // A handler is never passed after a dig, or with a path that wasn't followed to its end.
  claim if result.is_empty() { record.digs.is_empty() and record.gaps.is_empty() }

  digs = record.digs.map(dig => Finding {
    problem: :too_deep(dig.depth),
    site: dig.site,
    operands: dig.operands,
    trail: dig.trail,
  })

  gaps = record.gaps.map(gap => Finding {
    problem: :unchecked(gap.reason),
    site: gap.site,
    operands: gap.operands,
  })

  heights = record.exits.flat_map(exit => wrong_heights(exit, instruction.effect.change()))
  (digs + gaps + heights).map(finding => doubt(finding))
}

// A path that may not exist isn't held against the handler, but nor is the handler passed.
fn doubt(finding: Finding) -> Finding {
  choice = finding.trail.first_where(each => each.tests_counter) else return finding
  Finding {
    problem: :unchecked("depends on a loop's counter, so the loop can't be counted"),
    site: choice.site,
    operands: finding.operands,
  }
}

fn wrong_heights(exit: Exit, promised: Linear) -> List<Finding> {
  cases = exit.path.cases
  change = exit.path.height.minus(base())
  lowest = cases.lowest(change) else panic("a height is the base plus a change")
  highest = cases.highest(change) else panic("a height is the base plus a change")
  compare.misses(lowest, highest, promised, cases.operands).map(miss => Finding {
    problem: :wrong_height(miss.change),
    site: exit.site,
    operands: miss.operands,
    trail: exit.path.trail,
  })
}

// Puts the findings in the order of the source, and combines those that say the same.
fn tidy(take findings: List<Finding>) -> List<Finding> {
  claim result.is_empty() == (old findings).is_empty()

  findings.sort_with((a, b) => a.operands.first.compare(b.operands.first) < 0)
  findings.sort_by(finding => (finding.site.file, finding.site.line))
  var kept = List<Finding>()
  for finding in findings {
    if kept.find_where(earlier => combine(earlier, finding) is not none) is some(at) {
      kept[at] = combine(kept[at], finding) else panic("these were just combined")
    } else {
      kept.push(finding)
    }
  }

  kept
}

fn combine(a: Finding, b: Finding) -> Finding? {
  // Once a path has dug too deep, each later use of that depth or less is no news.
  if a.problem is :too_deep(_) and b.problem is :too_deep(_) and a.operands == b.operands {
    if b.trail.first_items(a.trail.size) == a.trail and is_no_deeper(b, a) { return a }
  }

  if (a.site.file, a.site.line) != (b.site.file, b.site.line) or a.trail != b.trail { return none }
  operands = try a.operands.join(b.operands)
  if a.problem == b.problem and a.site == b.site { return Finding { ..a, operands } }
  if describes(b.problem, a) { return Finding { ..b, operands } }
  if describes(a.problem, b) { Finding { ..a, operands } } else { none }
}

fn is_no_deeper(a: Finding, b: Finding) -> Bool {
  (a.problem, b.problem) is (:too_deep(x), :too_deep(y)) and x.where_above(y, a.operands) is none
}

// Two formulas can be the same for a single operand, as when a loop doesn't run at all.
fn describes(problem: Problem, finding: Finding) -> Bool {
  match (problem, finding.problem) {
    (:wrong_height(x), :wrong_height(y)) | (:too_deep(x), :too_deep(y)) => {
      x.where_above(y, finding.operands) is none and y.where_above(x, finding.operands) is none
    }
    else => false
  }
}
