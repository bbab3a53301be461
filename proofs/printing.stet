// The steps from a polynomial's coefficients to what a reader finds in its text.

part of wrappoly

spec fn is_term(text: [u8], coefficient: Int, power: Int) -> Bool {
  power >= 0 and is_unbroken(text) and term_in(text) == some(Term { coefficient, power })
}

proof fn terms_are_read_back(coefficient: Int, power: Int) {
  spec (digits, exponent) = (decimal(coefficient), "^" + decimal(power))

  require coefficient >= 0, power >= 0

  claim is_term(digits, coefficient, 0)
  claim is_term("x", 1, 1) and is_term(digits + "x", coefficient, 1)
  claim is_term("x" + exponent, 1, power) and is_term(digits + "x" + exponent, coefficient, power)

  // Both numbers are all digits, so a reader finds the x between them.
  notation.number_is_read_back(coefficient)
  notation.number_is_read_back(power)
}

// The terms in x^k and above that aren't zero, highest first.
spec fn nonzero_terms(signed: [Int], k: Int) -> List<Term> {
  decreases signed.size - k
  claim every term in result {
    0 <= term.power < signed.size and term.coefficient == signed[term.power]
  }

  if not 0 <= k < signed.size { return [] }
  higher = nonzero_terms(signed, k + 1)
  if signed[k] == 0 { higher } else { higher + [Term { coefficient: signed[k], power: k }] }
}

// Zero has no terms, and is printed as if it had one.
spec fn printed_terms(signed: [Int]) -> List<Term> {
  nonzero = nonzero_terms(signed, 0)
  if nonzero.is_empty() { [Term { coefficient: 0, power: 0 }] } else { nonzero }
}

spec fn spells(text: [u8], seen: [Term]) -> Bool {
  if text.is_empty() { seen.is_empty() } else { terms_in(text) == some(seen) }
}

proof fn one_more_term_is_read(text: [u8], term: [u8], signed: [Int], k: Int) {
  require 0 <= k < signed.size, signed[k] != 0, is_term(term, signed[k].abs(), k)
  require spells(text, nonzero_terms(signed, k + 1))

  spec seen = nonzero_terms(signed, k)
  claim if text.is_empty() {
    spells(if signed[k] < 0 { "-" + term } else { term }, seen)
  } else {
    spells(if signed[k] < 0 { text + " - " + term } else { text + " + " + term }, seen)
  }

  unsigned = Term { coefficient: signed[k].abs(), power: k }
  if text.is_empty() {
    // The first term's sign has no space after it.
    notation.first_term_is_read_back(term, unsigned)
  } else {
    // A term has no space in it, so a reader finds it after the last one.
    notation.next_term_is_read_back(text, nonzero_terms(signed, k + 1), term, unsigned)
  }
}

proof fn nonzero_terms_add_up(signed: [Int], k: Int, x: Int) {
  require 0 <= k <= signed.size
  decreases signed.size - k
  claim total_at(nonzero_terms(signed, k), x) == value(signed, x) - value(signed[..k], x)

  if k < signed.size {
    nonzero_terms_add_up(signed, k + 1, x)
    formulas.value_by_last(signed[..k + 1], x)
  }
}

proof fn all_terms_are_read(text: [u8], signed: [Int]) {
  spec formula = if text.is_empty() { "0" } else { text }

  require spells(text, nonzero_terms(signed, 0))

  claim terms_in(formula) == some(printed_terms(signed))
  claim every x: u64 { read_formula(formula, x) == some(value(signed, x)) }

  prove every x: u64 { total_at(nonzero_terms(signed, 0), x) == value(signed, x) } by {
    nonzero_terms_add_up(signed, 0, x)
  }

  // With no terms, the "0" that's printed is read as one.
  notation.first_term_is_read_back("0", Term { coefficient: 0, power: 0 })
}
