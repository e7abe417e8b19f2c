// Gives each instruction its verdict.
import ./engine { Engine, Handler }
import ./linear { Span }
import ./promises { Instruction }
import ./syntax { Site }

pub type Problem = unchecked(reason: Text)

// A problem that arises for these operands.
pub data Finding { problem: Problem, site: Site, operands: Span }

pub data Verdict { instruction: Instruction, has_handler: Bool, findings: List<Finding> }

pub type Status = agrees | unchecked | no_handler

pub fn Verdict.status(self) -> Status {
  claim (result == :agrees) == (@has_handler and @findings.is_empty())

  if not @has_handler { return :no_handler }
  if @findings.is_empty() { :agrees } else { :unchecked }
}

// `unlisted` has the handlers of instructions that aren't in the table.
pub data Audit { verdicts: List<Verdict>, unlisted: List<Handler> }

pub fn audit(engine: Engine) -> Audit {
  // Every instruction gets a verdict, which says whether any handler was found for it.
  claim result.verdicts.size == engine.promises.instructions.size
  claim every at, instruction in engine.promises.instructions {
    result.verdicts[at].instruction == instruction
      and result.verdicts[at].has_handler
        == engine.handlers.any(handler => handler.instruction == instruction.name)
  }

  instructions = engine.promises.instructions
  listed = Set.of(instructions.map(instruction => instruction.name))
  Audit {
    verdicts: instructions.map(instruction => judge(engine, instruction)),
    unlisted: engine.handlers.filter(handler => not listed.has(handler.instruction)),
  }
}

fn judge(engine: Engine, instruction: Instruction) -> Verdict {
  handlers = engine.handlers.filter(handler => handler.instruction == instruction.name)
  findings = handlers.map(handler => Finding {
    problem: :unchecked("handlers aren't read yet"),
    site: handler.site,
    operands: instruction.operands,
  })

  Verdict { instruction, has_handler: not handlers.is_empty(), findings }
}
