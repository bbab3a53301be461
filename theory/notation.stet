// What a formula such as "2x^2 + x + 7" means to someone who reads it. This is written from the
// usual notation, and shares nothing with the code that prints one.

// Its exact value at x, or none if the text isn't a formula.
pub spec fn read_formula(text: [u8], x: Int) -> Int? { read_sum(text.text_parts(" + "), x) }

pub spec fn read_sum(terms: [[u8]], x: Int) -> Int? {
  last = terms.last() else return 0
  (try read_sum(terms[..terms.size - 1], x)) + (try read_term(last, x))
}

pub spec fn read_term(text: [u8], x: Int) -> Int? { (try term_in(text)).at(x) }

pub spec data Term { coefficient: Int, power: Int }

pub spec fn Term.at(self, x: Int) -> Int { @coefficient * x.power(max(@power, 0)) }

// A term is a number, or else an x, which may have a number before it and a power after it.
pub spec fn term_in(text: [u8]) -> Term? {
  (before, after) = text.cut('x')
  exponent = after else return Term { coefficient: try read_number(text), power: 0 }
  coefficient = if before.is_empty() { 1 } else { try read_number(before) }
  if exponent.is_empty() { return Term { coefficient, power: 1 } }
  if exponent[0] != '^' { return none }
  Term { coefficient, power: try read_number(exponent[1..]) }
}

// The terms of a formula such as "-x^2 + 5x - 1", from left to right, or none if it isn't one.
pub spec fn signed_terms_in(text: [u8]) -> List<Term>? {
  decreases text.size

  space = text.find_last(' ')
    else return [try if text.first() == '-' { negated(term_in(text[1..])) } else { term_in(text) }]

  if space < 2 or text[space - 2] != ' ' { return none }
  earlier = try signed_terms_in(text[..space - 2])
  last = term_in(text[space + 1..])
  match text[space - 1] {
    '+' => earlier + [try last]
    '-' => earlier + [try negated(last)]
    else => none
  }
}

pub spec fn negated(term: Term?) -> Term? {
  positive = try term
  Term { coefficient: -positive.coefficient, power: positive.power }
}

// The exact value of a formula's terms at x.
pub spec fn total_at(terms: [Term], x: Int) -> Int { terms.sum(term => term.at(x)) }

pub spec fn read_number(digits: [u8]) -> Int? {
  if digits.is_empty() or any c in digits { not '0' <= c <= '9' } { return none }
  value_of_digits(digits, 10)
}

pub proof fn number_is_read_back(n: Int) {
  require n >= 0
  claim read_number(decimal(n)) == some(n)
  claim decimal(n).size > 0 and every c in decimal(n) { '0' <= c <= '9' }
}

// Whether it's ASCII with no space or plus sign, so that it can't be taken for two terms.
pub spec fn is_unbroken(text: [u8]) -> Bool {
  text.size > 0 and every c in text { '0' <= c <= 'x' }
}

pub proof fn joined_terms_are_read_back(terms: [[u8]]) {
  require terms.size > 0, every term in terms { is_unbroken(term) }
  claim terms.join(" + ").text_parts(" + ") == terms
  claim terms.join(" + ").size > 0 and terms.join(" + ")[terms.join(" + ").size - 1] >= '0'

  if terms.size > 1 {
    earlier = terms[..terms.size - 1]
    last = terms[terms.size - 1]
    joined_terms_are_read_back(earlier)

    // The last term is ASCII, so it's valid text.
    utf8_ascii(last)

    // It splits off at the plus sign before it.
    text_parts_join(earlier.join(" + "), " + ", last)
  }
}

pub proof fn first_signed_term_is_read_back(text: [u8], term: Term) {
  require is_unbroken(text), term_in(text) == some(term)
  claim signed_terms_in(text) == some([term])
  claim signed_terms_in("-" + text) == some([Term { ..term, coefficient: -term.coefficient }])
}

pub proof fn next_signed_term_is_read_back(start: [u8], earlier: [Term], text: [u8], term: Term) {
  require signed_terms_in(start) == some(earlier), is_unbroken(text), term_in(text) == some(term)
  claim signed_terms_in(start + " + " + text) == some(earlier + [term])
  claim signed_terms_in(start + " - " + text)
    == some(earlier + [Term { ..term, coefficient: -term.coefficient }])

  (plus, minus) = (start + " + " + text, start + " - " + text)
  space = start.size + 2
  prove plus.find_last(' ') == some(space) and minus.find_last(' ') == some(space)
}

// The claims about printing are only as good as this reader, so here it is on some examples.
pub proof fn examples_are_read_as_usual() {
  claim read_formula("2x^10 + x^3 + 5x + x + 17", 2) == some(2048 + 8 + 10 + 2 + 17)
  claim every text in ["", "x^", "x2", "2^x", "xx", "x + ", "x+1", "x - 1"] {
    read_formula(text, 2) is none
  }
}

pub proof fn signed_examples_are_read_as_usual() {
  claim signed_terms_in("-x^10 + 5x - 17") == some([
    Term { coefficient: -1, power: 10 },
    Term { coefficient: 5, power: 1 },
    Term { coefficient: -17, power: 0 },
  ])
  claim every text in ["", "-", "- x", "--x", "x-1", "x - ", "x + -1", "x * 2", "x^-1"] {
    signed_terms_in(text) is none
  }
}
