import ./formula { base }
import ./linear { Linear }

type Small = Int where 0 <= it <= 3
data Sample { first: Small, extra: Small, pushes: Bool, trail: List<(Small, Bool)> }

fn choice(line: Int, outcome: Bool) -> Choice {
  Choice { site: Site { file: 0, line, start: 0, end: 0 }, outcome }
}

fn Sample.outcome(self) -> Outcome {
  operands = Span { first: whole(@first), last: whole(@first + @extra) }
  Outcome {
    path: Path {
      cases: Cases { operands, least_base: Linear.of(0, 0) },
      height: base().plus(number(if @pushes { 1 } else { 0 })),
      trail: @trail.map(((line, outcome)) => choice(line, outcome)),
    },
  }
}

fn heights_for(outcomes: [Outcome], n: Int) -> Set<Formula> {
  single = Span { first: whole(n), last: whole(n) }
  matching = outcomes.filter(outcome => outcome.path.cases.operands.intersect(single) is not none)
  Set.of(matching.map(outcome => outcome.path.height))
}

test "merging neither loses nor invents a height for any operand" (samples: List<Sample>) {
  outcomes = samples.map(sample => sample.outcome())
  merged = merge(outcomes)
  expect merged.size <= outcomes.size
  for n in 0..=7 { expect heights_for(merged, n) == heights_for(outcomes, n) }
}

fn sample(first: Small, trail: [(Small, Bool)]) -> Outcome {
  Sample { first, extra: 0, pushes: false, trail }.outcome()
}

test "a choice that made no difference is dropped from the trail" {
  merged = merge([sample(0, [(1, true), (2, true)]), sample(0, [(1, true), (2, false)])])
  expect merged == [sample(0, [(1, true)])]
}

test "neighboring operands are joined only if they were reached the same way" {
  expect merge([sample(1, []), sample(0, [])]).map(o => o.path.cases.operands.show()) == ["0..1"]
  expect merge([sample(1, [(1, true)]), sample(0, [])]).size == 2
}
