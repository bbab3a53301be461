// Printing a polynomial, with minus signs or without.

part of wrappoly

// Prints the short form, highest power first, as in "2x^2 + x + 7". That's mathematical notation,
// so it can't be pasted into code.
pub Polynomial is Shown {
  fn text(self) -> Text {
    claim terminates
    claim every x: u64 { read_formula(result, x) == some(value(@coefficients, x)) }

    var parts = List<Text>()
    for power, coefficient in reverse @coefficients {
      // The parts so far add up to the terms that are done.
      invariant are_terms_from(parts, @coefficients, power)

      spec before = parts
      if coefficient != 0 { parts.push(term_text(coefficient, power)) }
      proof one_more_term_is_read(parts, before, @coefficients, power)
    }

    // A reader who splits the text at each plus sign gets the same parts back.
    proof all_terms_are_read(parts, @coefficients)
    if parts.is_empty() { "0" } else { parts.join(" + ") }
  }
}

// Prints it with minus signs, as in "2x^2 - 5x - 3". No coefficient is larger in size than half of
// its limit in the short form, and one that's exactly half is positive. This is mathematical
// notation too, so it can't be pasted into code.
pub fn Polynomial.signed_text(self) -> Text {
  claim terminates
  claim signed_terms_in(result) is some(seen)
    and (every x: u64 { wrapped(@width, total_at(seen, x)) == @evaluate(x) })
    and every term in seen { is_within_half(@width, term.power, term.coefficient) }

  signed = signed_form.from_short(@width, @coefficients)
  var text = ""
  for power, coefficient in reverse signed {
    // The text so far has the terms that are done.
    invariant spells(text, nonzero_terms(signed, power))

    if coefficient == 0 { continue }

    term = term_text(u64(coefficient.abs()), power)
    proof one_more_signed_term_is_read(text, term, signed, power)
    if not text.is_empty() {
      text.add(if coefficient < 0 { " - " } else { " + " })
    } else if coefficient < 0 {
      text.add("-")
    }

    text.add(term)
  }

  proof all_signed_terms_are_read(self, text, signed)
  if text.is_empty() { "0" } else { text }
}

fn term_text(coefficient: u64, power: Size) -> Text {
  claim is_term(result, coefficient, power)

  // Each of the layouts below is read back as this term.
  proof terms_are_read_back(coefficient, power)
  if power == 0 { return "{coefficient}" }
  variable = if power == 1 { "x" } else { "x^{power}" }
  if coefficient == 1 { variable } else { "{coefficient}{variable}" }
}
