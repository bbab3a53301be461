// What a formula such as "2x^2 - x + 7" means to someone who reads it. This is written from the
// usual notation, and shares nothing with the code that prints one.

// Its exact value at x, or none if the text isn't a formula.
pub spec fn read_formula(text: [u8], x: Int) -> Int? { total_at(try terms_in(text), x) }

pub spec fn has_no_minus_sign(text: [u8]) -> Bool {
  every c in text { c != '-' }
}

pub spec data Term { coefficient: Int, power: Int }

pub spec fn Term.at(self, x: Int) -> Int { @coefficient * x.power(max(@power, 0)) }

// A term is a number, or else an x, which may have a number before it and a power after it.
pub spec fn term_in(text: [u8]) -> Term? {
  (before, after) = text.cut('x')
  exponent = after else return Term { coefficient: try read_number(text), power: 0 }
  coefficient = if before.is_empty() { 1 } else { try read_number(before) }
  if exponent.is_empty() { return Term { coefficient, power: 1 } }
  if exponent[0] != '^' { return none }
  Term { coefficient, power: try read_number(exponent[1..]) }
}

// The terms of a formula such as "-x^2 + 5x - 1", from left to right, or none if it isn't one.
pub spec fn terms_in(text: [u8]) -> List<Term>? {
  decreases text.size

  space = text.find_last(' ')
    else return [try if text.first() == '-' { negated(term_in(text[1..])) } else { term_in(text) }]

  if space < 2 or text[space - 2] != ' ' { return none }
  earlier = try terms_in(text[..space - 2])
  last = term_in(text[space + 1..])
  match text[space - 1] {
    '+' => earlier + [try last]
    '-' => earlier + [try negated(last)]
    else => none
  }
}

pub spec fn negated(term: Term?) -> Term? {
  positive = try term
  Term { coefficient: -positive.coefficient, power: positive.power }
}

// The exact value of a formula's terms at x.
pub spec fn total_at(terms: [Term], x: Int) -> Int { terms.sum(term => term.at(x)) }

pub spec fn read_number(digits: [u8]) -> Int? {
  if digits.is_empty() or any c in digits { not '0' <= c <= '9' } { return none }
  value_of_digits(digits, 10)
}

pub proof fn number_is_read_back(n: Int) {
  require n >= 0
  claim read_number(decimal(n)) == some(n)
  claim decimal(n).size > 0 and every c in decimal(n) { '0' <= c <= '9' }
}

// Whether it's ASCII with no space or sign, so that it can't be taken for two terms.
pub spec fn is_unbroken(text: [u8]) -> Bool {
  text.size > 0 and every c in text { '0' <= c <= 'x' }
}

pub proof fn first_term_is_read_back(text: [u8], term: Term) {
  require is_unbroken(text), term_in(text) == some(term)
  claim terms_in(text) == some([term])
  claim terms_in("-" + text) == some([Term { ..term, coefficient: -term.coefficient }])
}

pub proof fn next_term_is_read_back(start: [u8], earlier: [Term], text: [u8], term: Term) {
  require terms_in(start) == some(earlier), is_unbroken(text), term_in(text) == some(term)
  claim terms_in(start + " + " + text) == some(earlier + [term])
  claim terms_in(start + " - " + text)
    == some(earlier + [Term { ..term, coefficient: -term.coefficient }])

  (plus, minus) = (start + " + " + text, start + " - " + text)
  space = start.size + 2
  prove plus.find_last(' ') == some(space) and minus.find_last(' ') == some(space)
}

// The claims about printing are only as good as this reader, so here it is on some examples.
pub proof fn examples_are_read_as_usual() {
  claim read_formula("2x^10 + x^3 + 5x + x + 17", 2) == some(2048 + 8 + 10 + 2 + 17)
  claim terms_in("-x^10 + 5x - 17") == some([
    Term { coefficient: -1, power: 10 },
    Term { coefficient: 5, power: 1 },
    Term { coefficient: -17, power: 0 },
  ])
  claim has_no_minus_sign("x + 1") and not has_no_minus_sign("x - 1")
  claim every text in ["", "x^", "x2", "2^x", "xx", "x + ", "x+1"] { terms_in(text) is none }
  claim every text in ["-", "- x", "--x", "x-1", "x - ", "x + -1", "x * 2", "x^-1"] {
    terms_in(text) is none
  }
}
