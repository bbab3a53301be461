// A slow, plain account of polynomials on wrapping integers. It calls nothing in the package.

// Narrow enough that a test can try every input.
pub type Narrow = Int where 1 <= it <= 8

pub fn wrapped(width: Int, n: u64) -> u64 { u64(i128(n) % (i128(1) << width)) }

// Adds up the terms one at a time.
pub fn value(width: Int, coefficients: [u64], x: u64) -> u64 {
  var total: u64 = 0, power: u64 = 1
  for coefficient in coefficients {
    total +%= coefficient *% power
    power *%= x
  }

  wrapped(width, total)
}

pub fn inputs(width: Narrow) -> List<u64> { List.filled_by(1 << width, x => u64(x)) }

pub fn outputs(width: Narrow, coefficients: [u64]) -> List<u64> {
  inputs(width).map(x => value(width, coefficients, x))
}

pub fn visits_every_value(width: Narrow, coefficients: [u64]) -> Bool {
  outputs(width, coefficients).sorted() == inputs(width)
}

// The limit on the coefficient of x^k, which is 2^width without the twos of k!.
pub fn limit(width: Int, k: Int) -> i128 {
  var left = i128(1) << width
  for factor in 1..=k {
    var rest = factor
    while rest % 2 == 0 and left > 1 {
      rest /= 2
      left /= 2
    }
  }

  left
}

// Takes the limit off each coefficient that's more than half of it, and changes no other.
pub fn limits_taken_off(width: Int, short: [u64]) -> List<i128> {
  List.filled_by(short.size, k => {
    n = i128(short[k])
    if 2 * n > limit(width, k) { n - limit(width, k) } else { n }
  })
}

// Lays out coefficients that may be negative, as in "-x^2 + 5x - 1".
pub fn formula(coefficients: [i128]) -> Text {
  var terms = List<Text>()
  for power, n in reverse coefficients {
    number = if power > 0 and n.abs() == 1 { "{n}".replace("1", "") } else { "{n}" }
    variable = ["", "x", "x^{power}"][min(power, 2)]
    if n != 0 { terms.push("{number}{variable}") }
  }

  if terms.is_empty() { "0" } else { terms.join(" + ").replace("+ -", "- ") }
}

// Reads such a formula into its coefficients, constant term first.
pub fn coefficients_in(text: Str) -> List<i128> {
  var coefficients = List<i128>()
  sum = text.replace(" - ", " + -")
  for term in sum.split_text(" + ") {
    (size, power) = read_term(term.trim_prefix("-")) else panic("not a term")
    coefficients.grow_to(power + 1, 0)
    coefficients[power] += if term.starts_with("-") { -i128(size) } else { i128(size) }
  }

  coefficients
}

// Returns the term's coefficient and its power.
fn read_term(term: Str) -> (u64, Int)? {
  (digits, after_x) = term.cut('x')
  exponent = after_x else return (try digits.to_u64(), 0)
  coefficient = if digits.is_empty() { 1 } else { try digits.to_u64() }
  power = if exponent.is_empty() {
    1
  } else {
    try (try exponent.strip_prefix("^")).parse_digits(10)
  }

  (coefficient, power)
}

// What someone gets by working out a formula with these coefficients.
pub fn signed_value(width: Int, coefficients: [i128], x: u64) -> u64 {
  value(width, coefficients.map(n => u64(n.floor_mod(i128(1) << 64))), x)
}

// Where the seed's stream is after this many steps, taken one at a time.
pub fn after(width: Int, coefficients: [u64], seed: u64, steps: Int) -> u64 {
  var x = wrapped(width, seed)
  for _ in 0..steps { x = value(width, coefficients, x) }

  x
}

// The seed's stream, up to the last value before one comes again.
pub fn stream(width: Int, coefficients: [u64], seed: u64) -> List<u64> {
  var seen = Set<u64>(), x = wrapped(width, seed)
  while not seen.has(x) {
    seen.add(x)
    x = value(width, coefficients, x)
  }

  seen.keys()
}

// The lead-in and the cycle length.
pub fn cycle(width: Int, coefficients: [u64], seed: u64) -> (Int, i128) {
  values = stream(width, coefficients, seed)
  again = value(width, coefficients, values[values.size - 1])
  lead_in = values.find(again) else panic("the stream stops at a value that it has seen")
  (lead_in, values.size - lead_in)
}

pub fn has_full_period(width: Narrow, coefficients: [u64]) -> Bool {
  visits_every_value(width, coefficients)
    and stream(width, coefficients, 0).sorted() == inputs(width)
}

pub fn distance(width: Int, coefficients: [u64], seed: u64, target: u64) -> u64? {
  u64(try stream(width, coefficients, seed).find(wrapped(width, target)))
}
