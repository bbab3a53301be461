// The steps from a polynomial's coefficients to what a reader finds in its text.

part of wrappoly

spec fn is_term(text: [u8], coefficient: Int, power: Int) -> Bool {
  power >= 0 and is_unbroken(text) and term_in(text) == some(Term { coefficient, power })
}

proof fn terms_are_read_back(coefficient: Int, power: Int) {
  spec (digits, exponent) = (decimal(coefficient), "^" + decimal(power))

  require coefficient >= 0, power >= 0

  claim is_term(digits, coefficient, 0)
  claim is_term("x", 1, 1) and is_term(digits + "x", coefficient, 1)
  claim is_term("x" + exponent, 1, power) and is_term(digits + "x" + exponent, coefficient, power)

  // Both numbers are all digits, so a reader finds the x between them.
  notation.number_is_read_back(coefficient)
  notation.number_is_read_back(power)
}

// Whether the parts add up to the terms in x^k and above.
spec fn are_terms_from(parts: [[u8]], coefficients: [u64], k: Int) -> Bool {
  0 <= k <= coefficients.size and (every part in parts { is_unbroken(part) }) and every x: u64 {
    read_sum(parts, x) == some(value(coefficients, x) - value(coefficients[..k], x))
  }
}

proof fn one_more_term_is_read(after: [[u8]], before: [[u8]], coefficients: [u64], k: Int) {
  require k >= 0, are_terms_from(before, coefficients, k + 1)
  require if coefficients[k] == 0 {
    after == before
  } else {
    after.last() is some(term)
      and after[..after.size - 1] == before
      and is_term(term, coefficients[k], k)
  }

  claim are_terms_from(after, coefficients, k)

  prove every x: u64 {
    read_sum(after, x) == some(value(coefficients, x) - value(coefficients[..k], x))
  } by {
    formulas.value_by_last(coefficients[..k + 1], x)
  }
}

proof fn all_terms_are_read(parts: [[u8]], coefficients: [u64]) {
  spec text = if parts.is_empty() { "0" } else { parts.join(" + ") }

  require are_terms_from(parts, coefficients, 0)

  claim every x: u64 { read_formula(text, x) == some(value(coefficients, x)) }

  // Zero has no parts, and is printed as if it had one.
  if parts.is_empty() {
    notation.joined_terms_are_read_back(["0"])
  } else {
    notation.joined_terms_are_read_back(parts)
  }
}

// The terms in x^k and above that aren't zero, highest first.
spec fn nonzero_terms(signed: [Int], k: Int) -> List<Term> {
  decreases signed.size - k
  claim every term in result {
    0 <= term.power < signed.size and term.coefficient == signed[term.power]
  }

  if not 0 <= k < signed.size { return [] }
  higher = nonzero_terms(signed, k + 1)
  if signed[k] == 0 { higher } else { higher + [Term { coefficient: signed[k], power: k }] }
}

spec fn spells(text: [u8], seen: [Term]) -> Bool {
  if text.is_empty() { seen.is_empty() } else { signed_terms_in(text) == some(seen) }
}

proof fn one_more_signed_term_is_read(text: [u8], term: [u8], signed: [Int], k: Int) {
  require 0 <= k < signed.size, signed[k] != 0, is_term(term, signed[k].abs(), k)
  require spells(text, nonzero_terms(signed, k + 1))

  spec seen = nonzero_terms(signed, k)
  claim if text.is_empty() {
    spells(if signed[k] < 0 { "-" + term } else { term }, seen)
  } else {
    spells(if signed[k] < 0 { text + " - " + term } else { text + " + " + term }, seen)
  }

  unsigned = Term { coefficient: signed[k].abs(), power: k }
  if text.is_empty() {
    // The first term's sign has no space after it.
    notation.first_signed_term_is_read_back(term, unsigned)
  } else {
    // A term has no space in it, so a reader finds it after the last one.
    notation.next_signed_term_is_read_back(text, nonzero_terms(signed, k + 1), term, unsigned)
  }
}

proof fn nonzero_terms_add_up(signed: [Int], k: Int, x: Int) {
  require 0 <= k <= signed.size
  decreases signed.size - k
  claim total_at(nonzero_terms(signed, k), x) == value(signed, x) - value(signed[..k], x)

  if k < signed.size {
    nonzero_terms_add_up(signed, k + 1, x)
    formulas.value_by_last(signed[..k + 1], x)
  }
}

proof fn all_signed_terms_are_read(p: Polynomial, text: [u8], signed: [Int]) {
  require spells(text, nonzero_terms(signed, 0)), agree(p.width, signed, p.coefficients)
  require every k, n in signed { is_within_half(p.width, k, n) }

  claim signed_terms_in(if text.is_empty() { "0" } else { text }) is some(seen)
    and (every x: u64 { wrapped(p.width, total_at(seen, x)) == p.evaluate(x) })
    and every term in seen { is_within_half(p.width, term.power, term.coefficient) }

  agreeing_is_wrapping_alike(p.width, signed, p.coefficients)
  prove every x: u64 { total_at(nonzero_terms(signed, 0), x) == value(signed, x) } by {
    nonzero_terms_add_up(signed, 0, x)
  }

  // Zero has no terms, and is printed as if it had one.
  notation.first_signed_term_is_read_back("0", Term { coefficient: 0, power: 0 })
}
