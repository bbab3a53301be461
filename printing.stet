// Printing a polynomial, with minus signs or without.

part of wrappoly

// Prints the short form, highest power first, as in "2x^2 + x + 7". That's mathematical notation,
// so it can't be pasted into code.
pub Polynomial is Shown {
  fn text(self) -> Text {
    claim terminates
    claim every x: u64 { read_formula(result, x) == some(value(@coefficients, x)) }
    claim has_no_minus_sign(result)

    formula_text(@coefficients, _ => false, n => n)
  }
}

// Prints it with minus signs, as in "2x^2 - 5x - 3". No coefficient is larger in size than half of
// its limit in the short form, and one that's exactly half is positive. This is mathematical
// notation too, so it can't be pasted into code.
pub fn Polynomial.signed_text(self) -> Text {
  claim terminates
  claim terms_in(result) is some(seen)
    and (every x: u64 { wrapped(@width, total_at(seen, x)) == @evaluate(x) })
    and every term in seen { is_within_half(@width, term.power, term.coefficient) }

  signed = signed_form.from_short(@width, @coefficients)
  proof agreeing_is_wrapping_alike(@width, signed, @coefficients)
  formula_text(signed, n => n < 0, n => if n < 0 { u64(-n) } else { u64(n) })
}

// Lays out the terms that aren't zero, highest power first. It asks for each item's sign and size,
// since converting a short form to signed numbers would make it slower to print.
fn formula_text<T: Plain>(
  items: [T],
  is_negative: pure fn(T) -> Bool,
  size_of: pure fn(T) -> u64,
) -> Text {
  spec coefficients =
    items.map(n => if is_negative(n) { -i128(size_of(n)) } else { i128(size_of(n)) })

  claim terms_in(result) == some(printed_terms(coefficients))
  claim every x: u64 { read_formula(result, x) == some(value(coefficients, x)) }
  claim if (every n in coefficients { n >= 0 }) { has_no_minus_sign(result) }

  var text = ""
  for power, item in reverse items {
    // The text so far has the terms that are done.
    invariant spells(text, nonzero_terms(coefficients, power))

    // Only a negative coefficient brings a minus sign.
    invariant if (every n in coefficients { n >= 0 }) { has_no_minus_sign(text) }

    if not is_negative(item) and size_of(item) == 0 { continue }

    term = term_text(size_of(item), power)
    proof one_more_term_is_read(text, term, coefficients, power)
    if not text.is_empty() {
      text.add(if is_negative(item) { " - " } else { " + " })
    } else if is_negative(item) {
      text.add("-")
    }

    text.add(term)
  }

  proof all_terms_are_read(text, coefficients)
  if text.is_empty() { "0" } else { text }
}

fn term_text(coefficient: u64, power: Size) -> Text {
  claim is_term(result, coefficient, power)

  // Each of the layouts below is read back as this term.
  proof terms_are_read_back(coefficient, power)
  if power == 0 { return "{coefficient}" }
  variable = if power == 1 { "x" } else { "x^{power}" }
  if coefficient == 1 { variable } else { "{coefficient}{variable}" }
}
