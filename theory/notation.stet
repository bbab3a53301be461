// What a formula such as "2x^2 + x + 7" means to someone who reads it. This is written from the
// usual notation, and shares nothing with the code that prints one.

// Its exact value at x, or none if the text isn't a formula.
pub spec fn read_formula(text: [u8], x: Int) -> Int? { read_sum(text.text_parts(" + "), x) }

pub spec fn read_sum(terms: [[u8]], x: Int) -> Int? {
  last = terms.last() else return 0
  (try read_sum(terms[..terms.size - 1], x)) + (try read_term(last, x))
}

// A term is a number, or else an x, which may have a number before it and a power after it.
pub spec fn read_term(term: [u8], x: Int) -> Int? {
  (before, after) = term.cut('x')
  exponent = after else return read_number(term)
  coefficient = if before.is_empty() { 1 } else { try read_number(before) }
  if exponent.is_empty() { return coefficient * x }
  if exponent[0] != '^' { return none }
  coefficient * x.power(try read_number(exponent[1..]))
}

pub spec fn read_number(digits: [u8]) -> Int? {
  if digits.is_empty() or any c in digits { not '0' <= c <= '9' } { return none }
  value_of_digits(digits, 10)
}

pub proof fn number_is_read_back(n: Int) {
  require n >= 0
  claim read_number(decimal(n)) == some(n)
  claim decimal(n).size > 0 and every c in decimal(n) { '0' <= c <= '9' }
}

// Whether it's ASCII with no space or plus sign, so that it can't be taken for two terms.
pub spec fn is_unbroken(text: [u8]) -> Bool {
  text.size > 0 and every c in text { '0' <= c <= 'x' }
}

pub proof fn joined_terms_are_read_back(terms: [[u8]]) {
  require terms.size > 0, every term in terms { is_unbroken(term) }
  claim terms.join(" + ").text_parts(" + ") == terms
  claim terms.join(" + ").size > 0 and terms.join(" + ")[terms.join(" + ").size - 1] >= '0'

  if terms.size > 1 {
    earlier = terms[..terms.size - 1]
    last = terms[terms.size - 1]
    joined_terms_are_read_back(earlier)

    // The last term is ASCII, so it's valid text.
    utf8_ascii(last)

    // It splits off at the plus sign before it.
    text_parts_join(earlier.join(" + "), " + ", last)
  }
}

// The claims about printing are only as good as this reader, so here it is on some examples.
pub proof fn examples_are_read_as_usual() {
  claim read_formula("2x^10 + x^3 + 5x + x + 17", 2) == some(2048 + 8 + 10 + 2 + 17)
  claim every text in ["", "x^", "x2", "2^x", "xx", "x + ", "x+1", "x - 1"] {
    read_formula(text, 2) is none
  }
}
