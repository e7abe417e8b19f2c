// Compares what a path did to the stack's height with what was promised.
import ./linear { Linear, Span, Whole }

// For these operands, the height may change by this much.
pub data Miss { operands: Span, change: Linear }

// A path's change may lie anywhere from `lowest` to `highest`, as when it leaves a loop early.
pub fn misses(lowest: Linear, highest: Linear, promised: Linear, operands: Span) -> List<Miss> {
  // No wrong height goes unreported, for any operand.
  claim every n: Whole {
    every change: Whole {
      if operands.holds(n)
          and lowest.value(n) <= change.value <= highest.value(n)
          and change.value != promised.value(n) {
        any miss in result { miss.operands.holds(n) }
      }
    }
  }

  // What's reported is one of the path's changes, and is wrong for each operand that it names.
  claim every miss in result {
    (miss.change == lowest or miss.change == highest) and every n: Whole {
      if miss.operands.holds(n) {
        operands.holds(n) and miss.change.value(n) != promised.value(n)
      }
    }
  }

  var found = List<Miss>()
  if promised.where_above(lowest, operands) is some(span) {
    found.push(Miss { operands: span, change: lowest })
  }

  if highest.where_above(promised, operands) is some(span) {
    found.push(Miss { operands: span, change: highest })
  }

  found
}
