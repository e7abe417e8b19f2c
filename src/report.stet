// Writes an audit for people to read, and gives its exit code.
import printf
import ./linear { Linear, Span }
import ./promises { Instruction }
import ./syntax { Site, SourceFile }
import ./verdict { Audit, Finding, Status }

pub fn exit_code(audit: Audit) -> u8 {
  // A script that only looks for success never misses a finding or a missing handler.
  claim (result == 0)
    == (audit.unlisted.is_empty()
      and audit.verdicts.all(verdict => verdict.has_handler and verdict.findings.is_empty()))

  // A script that lets 3 through never misses a wrong handler, or one that's missing or unlisted.
  claim (result == 1)
    == (not audit.unlisted.is_empty()
      or audit.verdicts.any(
        verdict => not verdict.has_handler
          or verdict.findings.any(
            finding => finding.problem is :wrong_height(_) | :too_deep(_) | :never_jumps
          )
      ))

  claim result is 0 | 1 | 3

  if audit.verdicts.any(verdict => verdict.status() is :disagrees | :no_handler) { return 1 }
  if not audit.unlisted.is_empty() { return 1 }
  if audit.verdicts.any(verdict => verdict.status() is :unchecked) { 3 } else { 0 }
}

pub fn render(audit: Audit, table_name: Str, files: [SourceFile]) -> Text {
  var lines = List<Text>()
  for verdict in audit.verdicts {
    instruction = verdict.instruction
    if not verdict.has_handler {
      lines.push("{table_name}:{instruction.line}: {instruction.name}: no handler")
    }

    for finding in verdict.findings { lines.append(describe(finding, instruction, files)) }
  }

  for handler in audit.unlisted {
    lines.push("{place(handler.site, files)}: {handler.instruction}: not in the table")
  }

  lines.push(summary(audit))
  lines.map(line => "{printf.replace_control_chars(line)}\n").join("")
}

fn place(site: Site, files: [SourceFile]) -> Text { "{files[site.file].name}:{site.line}" }

// Returns the first line of the code at a site.
fn quote(site: Site, files: [SourceFile]) -> Text {
  (line, _) = files[site.file].text[site.start..site.end].cut('\n')
  (code, _) = line.cut_text(" \{ //")
  "`{code.trim().trim_suffix(" \{").replace("\t", " ")}`"
}

fn amount(formula: Linear, operands: Span, name: Str) -> Text {
  if operands.is_single() { "{formula.at(operands.first)}" } else { formula.show(name) }
}

fn describe(finding: Finding, instruction: Instruction, files: [SourceFile]) -> List<Text> {
  effect = instruction.effect_when(finding.jumps is some(true))
  name = effect.variable_name()
  promise = "`{effect.show()}`"
  problem = match finding.problem {
    :wrong_height(change) => {
      promised = amount(effect.change(), finding.operands, name)
      way = match finding.jumps {
        some(true) => " when it jumps"
        some(false) => " when it doesn't jump"
        none => ""
      }

      "wrong height: changes it by {amount(change, finding.operands, name)}{way}, but {promise} promises {promised}"
    }
    :too_deep(depth) => {
      takes = amount(effect.takes, finding.operands, name)
      "too deep: reaches down {amount(depth, finding.operands, name)}, but {promise} takes only {takes}"
    }
    :never_jumps => "never jumps, but the table says that it can"
    :unchecked(reason) => "unchecked: {quote(finding.site, files)} {reason}"
  }

  var lines: List<Text> = ["{place(finding.site, files)}: {instruction.name}: {problem}"]
  if finding.operands != instruction.operands {
    lines.push("  when {name} is {finding.operands.show()}")
  }

  for choice in finding.trail {
    lines.push("  {place(choice.site, files)}: {quote(choice.site, files)} is {choice.outcome}")
  }

  lines
}

table status_words(status: Status) -> Str {
  :agrees     => "right"
  :disagrees  => "wrong"
  :unchecked  => "unchecked"
  :no_handler => "without a handler"
}

fn summary(audit: Audit) -> Text {
  var counts = List<Text>()
  for status in Status.all {
    count = audit.verdicts.count(verdict => verdict.status() == status)
    if count > 0 { counts.push("{count.with_commas()} {status_words(status)}") }
  }

  var text = "{audit.verdicts.size.with_noun("instruction", "instructions")}: {counts.join(", ")}"
  if not audit.unlisted.is_empty() {
    text.add("; {audit.unlisted.size.with_noun("handler", "handlers")} not in the table")
  }

  text
}
