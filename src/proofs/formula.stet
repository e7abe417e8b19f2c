// Lemmas about the sum of a formula's counter terms.
part of formula

proof fn zeros_add_nothing(counters: [Integer], case: Case, from: Int, levels: Int) {
  require 0 <= from <= levels, every level in from..levels { weight(counters, level) == 0 }
  claim counted(counters, case, levels) == counted(counters, case, from)

  if from < levels { zeros_add_nothing(counters, case, from, levels - 1) }
}

proof fn terms_add(a: [Integer], b: [Integer], sum: [Integer], case: Case, levels: Int) {
  require every level in 0..levels { weight(sum, level) == weight(a, level) + weight(b, level) }
  claim counted(sum, case, levels) == counted(a, case, levels) + counted(b, case, levels)

  if levels > 0 { terms_add(a, b, sum, case, levels - 1) }
}

proof fn terms_scale(a: [Integer], factor: Int, product: [Integer], case: Case, levels: Int) {
  require every level in 0..levels { weight(product, level) == weight(a, level) * factor }
  claim counted(product, case, levels) == counted(a, case, levels) * factor

  if levels > 0 { terms_scale(a, factor, product, case, levels - 1) }
}
