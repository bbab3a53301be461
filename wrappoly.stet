// Polynomials in one variable over integers that wrap around at a chosen bit width.
//
// A Polynomial is always kept in its short form, so `==` says whether two of the same width compute
// the same function.

pub module

part proofs/wrappoly, proofs/minus_signs, proofs/streams

must not panic

import ./core/arithmetic { evaluation_count }
import ./core/factorials { max_size }
import ./core/reversing
import ./core/short_form { are_samples, interpolate, is_short, max_coefficient_count, reduce }
import ./core/signed_form { is_within_half }
import ./core/words { low_bits, minus_one }
import ./theory/divisibility { congruent, wrapped }
import ./theory/formulas { Formula, agree, value }
import ./theory/lifting { passes_rivest_test }
import ./theory/notation {
  Term, is_unbroken, read_formula, read_sum, signed_terms_in, term_in, total_at,
}
import ./theory/periods { cycle_doublings, next_bit_doubles }
import ./theory/streams { is_on_cycle, iterate, meets }
import ./theory/vanishing

// A number of bits, from 1 to 64.
pub type Width = words.Width

pub type Polynomial {
  pub readonly width: Width,

  // The short form, in which item k multiplies x^k. It's empty for the zero polynomial.
  pub readonly coefficients: List<u64>,
}
  claim is_short(@width, @coefficients) and @coefficients.size <= max_coefficient_count

pub Polynomial is Equal

// Prints the short form, highest power first, as in "2x^2 + x + 7". That's mathematical notation,
// so it can't be pasted into code.
pub Polynomial is Shown {
  fn text(self) -> Text {
    claim terminates
    claim every x: u64 { read_formula(result, x) == some(value(@coefficients, x)) }

    var parts = List<Text>()
    for power, coefficient in reverse @coefficients {
      // The parts so far add up to the terms that are done.
      invariant are_terms_from(parts, @coefficients, power)

      spec before = parts
      if coefficient != 0 { parts.push(term_text(coefficient, power)) }
      proof one_more_term_is_read(parts, before, @coefficients, power)
    }

    // A reader who splits the text at each plus sign gets the same parts back.
    proof all_terms_are_read(parts, @coefficients)
    if parts.is_empty() { "0" } else { parts.join(" + ") }
  }
}

// Prints it with minus signs, as in "2x^2 - 5x - 3". No coefficient is larger in size than half of
// its limit in the short form, and one that's exactly half is positive. This is mathematical
// notation too, so it can't be pasted into code.
pub fn Polynomial.signed_text(self) -> Text {
  claim terminates
  claim signed_terms_in(result) is some(seen)
    and (every x: u64 { wrapped(@width, total_at(seen, x)) == @evaluate(x) })
    and every term in seen { is_within_half(@width, term.power, term.coefficient) }

  signed = signed_form.from_short(@width, @coefficients)
  var text = ""
  for power, coefficient in reverse signed {
    // The text so far has the terms that are done.
    invariant spells(text, nonzero_terms(signed, power))

    if coefficient == 0 { continue }

    term = term_text(u64(coefficient.abs()), power)
    proof one_more_signed_term_is_read(text, term, signed, power)
    if not text.is_empty() {
      text.add(if coefficient < 0 { " - " } else { " + " })
    } else if coefficient < 0 {
      text.add("-")
    }

    text.add(term)
  }

  proof all_signed_terms_are_read(self, text, signed)
  if text.is_empty() { "0" } else { text }
}

// Builds a polynomial from any number of coefficients, with the constant term first. They wrap
// around at the width.
pub fn Polynomial.new(width: Width, coefficients: [u64]) -> Polynomial {
  claim terminates
  claim result.width == width and result.coefficients.size <= coefficients.size
  claim every x: u64 { result.evaluate(x) == wrapped(width, value(coefficients, x)) }

  reduced(width, coefficients)
}

// The same as `new`, for coefficients that may be negative.
pub fn Polynomial.from_signed(width: Width, coefficients: [Int]) -> Polynomial {
  claim terminates
  claim result.width == width
  claim every x: u64 { result.evaluate(x) == wrapped(width, value(coefficients, x)) }

  unsigned = coefficients.map(coefficient => u64.wrap(coefficient))
  proof unsigned_copy_agrees(width, unsigned, coefficients)
  Polynomial(width, unsigned)
}

pub fn Polynomial.constant(width: Width, n: u64) -> Polynomial {
  claim terminates
  claim result.width == width and every x: u64 { result.evaluate(x) == wrapped(width, n) }

  Polynomial(width, [n])
}

// The polynomial x.
pub fn Polynomial.identity(width: Width) -> Polynomial {
  claim terminates
  claim result.width == width and every x: u64 { result.evaluate(x) == wrapped(width, x) }

  Polynomial(width, [0, 1])
}

// Returns the value at x, which is below 2^width. An x that's too wide wraps around.
pub fn Polynomial.evaluate(self, x: u64) -> u64 {
  claim terminates
  claim result == wrapped(@width, value(@coefficients, x))

  total = arithmetic.evaluate(@coefficients, x)
  proof divisibility.wraps_alike_in_fewer_bits(@width, total, value(@coefficients, x))
  low_bits(total, @width)
}

// Returns the lowest degree of any polynomial that computes this function, or none for zero.
pub fn Polynomial.degree(self) -> Int? {
  claim (result is none) == @coefficients.is_empty()
  claim if result is some(k) { k == @coefficients.size - 1 and @coefficients[k] != 0 }

  if @coefficients.is_empty() { none } else { @coefficients.size - 1 }
}

// Returns the polynomial whose value is `self(x) + other(x)`.
pub fn Polynomial.plus(self, other: Polynomial) -> Polynomial {
  require @width == other.width
  claim terminates
  claim result.width == @width
  claim every x: u64 {
    result.evaluate(x) == wrapped(@width, @evaluate(x) + other.evaluate(x))
  }

  total = arithmetic.sum(@coefficients, other.coefficients, 1)
  proof operands_may_wrap_everywhere(@width, @coefficients, other.coefficients, total)
  reduced(@width, total)
}

// Returns the polynomial whose value is `self(x) - other(x)`.
pub fn Polynomial.minus(self, other: Polynomial) -> Polynomial {
  require @width == other.width
  claim terminates
  claim result.width == @width
  claim every x: u64 {
    result.evaluate(x) == wrapped(@width, @evaluate(x) - other.evaluate(x))
  }

  total = arithmetic.sum(@coefficients, other.coefficients, minus_one)
  proof operands_may_wrap_everywhere(@width, @coefficients, other.coefficients, total)
  reduced(@width, total)
}

// Returns the polynomial whose value is `self(x) * other(x)`.
pub fn Polynomial.times(self, other: Polynomial) -> Polynomial {
  require @width == other.width
  claim terminates
  claim result.width == @width
  claim every x: u64 {
    result.evaluate(x) == wrapped(@width, @evaluate(x) * other.evaluate(x))
  }

  total = arithmetic.product(@coefficients, other.coefficients)
  proof operands_may_wrap_everywhere(@width, @coefficients, other.coefficients, total)
  reduced(@width, total)
}

// Returns the polynomial whose value is `self(inner(x))`, so `inner` is applied first.
pub fn Polynomial.compose(self, inner: Polynomial) -> Polynomial {
  require @width == inner.width
  claim terminates
  claim result.width == @width
  claim every x: u64 { result.evaluate(x) == @evaluate(inner.evaluate(x)) }

  // Multiplied out, it could have thousands of terms. A few of its values say as much.
  expanded_size = max(@coefficients.size - 1, 0) * max(inner.coefficients.size - 1, 0) + 1
  count = min(expanded_size, max_size(@width))
  values = List.filled_by(count, x => @evaluate(inner.evaluate(u64(x))))
  short = interpolate(@width, values)
  proof samples_give_the_composition(self, inner, values, short)
  Polynomial { width: @width, coefficients: short }
}

// Returns the smallest input on which the two differ, or none if they're equal.
pub fn Polynomial.separating_input(self, other: Polynomial) -> u64? {
  require @width == other.width
  claim terminates
  claim evaluation_count() <= 2 * max(@coefficients.size, other.coefficients.size)
  claim (result is none) == (self == other)
  claim if result is some(x) {
    x < 1 << @width
      and @evaluate(x) != other.evaluate(x)
      and every earlier in 0..x { @evaluate(earlier) == other.evaluate(earlier) }
  }

  // Polynomials with at most n coefficients that agree on the first n inputs agree on them all.
  for x in 0..max(@coefficients.size, other.coefficients.size) {
    if @evaluate(u64(x)) != other.evaluate(u64(x)) {
      proof first_difference_is_in_range(self, other, u64(x))
      return u64(x)
    }
  }

  proof first_values_make_equal(self, other)
  none
}

// Whether it visits every value exactly once. This takes two passes over the coefficients.
pub fn Polynomial.is_reversible(self) -> Bool {
  claim terminates
  claim result == (@visits_every_value() and @visits_no_value_twice())
  claim evaluation_count() <= 2

  proof rivest_test_is_right(self)
  reversing.is_reversible(@coefficients)
}

pub spec fn Polynomial.visits_every_value(self) -> Bool {
  every y: u64 {
    if y < 1 << @width {
      any x: u64 { x < 1 << @width and @evaluate(x) == y }
    }
  }
}

pub spec fn Polynomial.visits_no_value_twice(self) -> Bool {
  every a: u64 {
    every b: u64 {
      if a < b < 1 << @width { @evaluate(a) != @evaluate(b) }
    }
  }
}

// Returns the polynomial that undoes this one, or none if it isn't reversible. Composing the two,
// in either order, gives `Polynomial.identity(width)`.
pub fn Polynomial.inverse(self) -> Polynomial? {
  claim terminates
  claim (result is not none) == @is_reversible()
  claim if result is some(inverse) {
    inverse.width == @width and @undoes(inverse) and inverse.undoes(self)
  }

  if not @is_reversible() { return none }

  // The inverse is a polynomial too, so a few of its values settle it.
  values = List.filled_by(max_size(@width), y => reversing.preimage(@width, @coefficients, u64(y)))
  undo = Polynomial { width: @width, coefficients: interpolate(@width, values) }
  proof samples_give_the_inverse(self, undo, values)
  undo
}

pub spec fn Polynomial.undoes(self, other: Polynomial) -> Bool {
  every x: u64 { @evaluate(other.evaluate(x)) == wrapped(@width, x) }
}

// Where the seed's stream is after this many steps, taken one at a time.
pub spec fn Polynomial.after(self, seed: u64, steps: Int) -> u64 {
  claim result < 1 << @width

  if steps <= 0 { u64(wrapped(@width, seed)) } else { @evaluate(@after(seed, steps - 1)) }
}

pub spec fn Polynomial.takes_steps_of(self, other: Polynomial, count: Int) -> Bool {
  @width == other.width and every x: u64 { @evaluate(x) == other.after(x, count) }
}

// Returns the polynomial that takes this many steps at once, where a step applies this one once.
// The count doesn't wrap at the width. To go backward, repeat the inverse.
pub fn Polynomial.repeat(self, count: u64) -> Polynomial {
  claim terminates
  claim result.takes_steps_of(self, count)

  // Each pass doubles the steps so far, and adds the count's next bit.
  var total = Polynomial.identity(@width)
  spec var taken: Int = 0
  for bit in reverse 0..64 {
    invariant taken == count / (1 << bit) and total.takes_steps_of(self, taken)

    proof twice_is_twice_as_far(self, total, taken)
    total = total.compose(total)
    spec taken *= 2
    if (count >> bit) % 2 == 1 {
      total = @compose(total)
      spec taken += 1
    }
  }

  total
}

// How a seed's stream comes to repeat. The stream is the seed, then its value, then the value of
// that, and so on.
pub data Cycle {
  // The steps before the stream first reaches a value that it will come back to.
  lead_in: Int,

  // The fewest steps after which that value comes back. It can be 2^64, which no u64 holds.
  length: i128,
}

// Returns the lead-in and the cycle length of the seed's stream. A seed that's too wide wraps
// around.
pub fn Polynomial.cycle(self, seed: u64) -> Cycle {
  spec entry = @after(seed, result.lead_in)

  claim terminates
  claim 0 <= result.lead_in < 2 * @width
  claim every earlier in 0..result.lead_in { not @comes_back(@after(seed, earlier)) }
  claim @first_comes_back_after(entry, result.length)
  claim any doublings in 0..@width + 1 { result.length == 1 << doublings }

  jumps = @jumps()

  // A lead-in is shorter than twice the width, so it can be walked.
  var at = low_bits(seed, @width), lead_in = 0
  while not jumps.comes_back(at) {
    invariant 0 <= lead_in < 2 * @width and at == @after(seed, lead_in)
    decreases 2 * @width - lead_in

    proof lead_in_ends(self, seed)
    at = @evaluate(at)
    lead_in += 1
  }

  var doublings = 0
  while jumps.ahead(doublings, at) != at {
    invariant 0 <= doublings <= doublings_around(self, at)
    decreases @width - doublings

    proof only_long_jumps_come_back(self, at, doublings)
    doublings += 1
  }

  proof lap_is_the_fewest_steps(self, at)
  Cycle { lead_in, length: i128(1) << doublings }
}

// A number of steps, with no upper limit.
pub spec data Steps { count: Int }

pub spec fn Polynomial.comes_back(self, x: u64) -> Bool {
  opaque
  any steps: Steps { steps.count >= 1 and @after(x, steps.count) == x }
}

pub spec fn Polynomial.first_comes_back_after(self, x: u64, steps: Int) -> Bool {
  steps >= 1 and @after(x, steps) == x and every fewer in 1..steps { @after(x, fewer) != x }
}

// Whether one cycle runs through every value of the width.
pub fn Polynomial.has_full_period(self) -> Bool {
  claim terminates
  claim result == @every_seed_reaches_every_value()

  cycle = @cycle(0)
  proof one_length_settles_full_period(self, @after(0, cycle.lead_in), cycle.length)
  cycle.length == i128(1) << @width
}

pub spec fn Polynomial.every_seed_reaches_every_value(self) -> Bool {
  every seed: u64 {
    every target: u64 { @reaches(seed, target) }
  }
}

pub spec fn Polynomial.reaches(self, seed: u64, target: u64) -> Bool {
  any steps: Steps {
    steps.count >= 0 and @after(seed, steps.count) == wrapped(@width, target)
  }
}

// Returns the fewest steps after which the seed's stream is at the target, or none if it never gets
// there. A seed or a target that's too wide wraps around.
pub fn Polynomial.distance(self, seed: u64, target: u64) -> u64? {
  claim terminates
  claim (result is not none) == @reaches(seed, target)
  claim if result is some(count) { @first_reaches_after(seed, target, count) }

  jumps = @jumps()
  goal = low_bits(target, @width)
  var at = low_bits(seed, @width), steps: u64 = 0
  while not jumps.comes_back(at) {
    invariant steps < 2 * @width and at == @after(seed, steps)
    decreases 2 * @width - steps

    if at == goal { return steps }

    proof lead_in_ends(self, seed)
    at = @evaluate(at)
    steps += 1
  }

  proof only_the_cycle_is_left(self, seed, target, steps)
  rest = try jumps.distance_around(at, goal)
  proof distances_add_up(self, seed, target, steps, rest)
  steps + rest
}

pub spec fn Polynomial.first_reaches_after(self, seed: u64, target: u64, steps: Int) -> Bool {
  goal = wrapped(@width, target)
  @after(seed, steps) == goal and every fewer in 0..steps { @after(seed, fewer) != goal }
}

// A polynomial repeated 1, 2, 4 and so on up to 2^width times. Every cycle has one of those
// lengths.
type Jumps { step: Polynomial, repeats: List<Polynomial> }
  claim @repeats.size == @step.width + 1
  claim every k, jump in @repeats { jump.takes_steps_of(@step, 1 << k) }

fn Polynomial.jumps(self) -> Jumps {
  claim identical(result.step, self)

  var repeats: List<Polynomial> = [self]
  proof one_step_is_evaluating(self)
  for k in 0..@width {
    invariant repeats.size == k + 1
      and every j, jump in repeats { jump.takes_steps_of(self, 1 << j) }

    proof twice_is_twice_as_far(self, repeats[k], 1 << k)
    repeats.push(repeats[k].compose(repeats[k]))
  }

  Jumps { step: self, repeats }
}

// Returns the value that's 2^doublings steps after x.
fn Jumps.ahead(self, doublings: Int, x: u64) -> u64 {
  require 0 <= doublings <= @step.width
  claim result == @step.after(x, 1 << doublings)

  @repeats[doublings].evaluate(x)
}

// Whether x is on a cycle. The longest jump goes around any cycle a whole number of times.
fn Jumps.comes_back(self, x: u64) -> Bool {
  claim result == @step.comes_back(x)

  proof longest_jump_comes_back(@step, x)
  @ahead(@step.width, x) == x
}

// Returns the distance to the goal from a start that's on a cycle. It matches the goal one bit at a
// time, from the lowest.
fn Jumps.distance_around(self, start: u64, goal: u64) -> u64? {
  // This can't be a `proved require`. With one, a program that says `must not panic` or
  // `must terminate` can't be released if it calls `distance`.
  spec is_valid = @step.comes_back(start) and goal < 1 << @step.width

  claim if is_valid { (result is not none) == @step.reaches(start, goal) }
  claim if is_valid and result is some(count) {
    @step.first_reaches_after(start, goal, count) and count < 1 << doublings_around(@step, start)
  }

  var at = start, steps: u64 = 0, doublings = 0
  for matched in 0..@step.width {
    invariant if is_valid {
      at == @step.after(start, steps)
        and wrapped(matched, at) == wrapped(matched, goal)
        and doublings == cycle_doublings(matched, @step.coefficients, start)
    }

    invariant steps < 1 << doublings

    // The matched bits come back every 2^doublings steps, so only that jump leaves them alone.
    // Either it flips the next bit, whose cycle is then twice as long, or nothing can.
    bits = matched + 1
    next = @ahead(doublings, at)
    is_wrong = low_bits(at, bits) != low_bits(goal, bits)
    proof if is_valid {
      a_jump_may_mend_the_next_bit(@step, start, goal, matched, steps)
    }

    if low_bits(next, bits) != low_bits(at, bits) {
      if is_wrong {
        at = next
        steps += 1 << doublings
      }

      doublings += 1
    } else if is_wrong {
      proof if is_valid {
        a_stuck_bit_is_never_mended(@step, start, goal, matched, steps)
      }

      return none
    }
  }

  proof if is_valid { the_first_lap_is_soonest(@step, start, goal, steps) }
  steps
}

fn reduced(width: Width, take coefficients: List<u64>) -> Polynomial {
  claim result.width == width and result.coefficients.size <= (old coefficients).size
  claim every x: u64 {
    result.evaluate(x) == wrapped(width, value(old coefficients, x))
  }

  short = reduce(width, coefficients)
  proof agreeing_is_wrapping_alike(width, short, old coefficients)
  Polynomial { width, coefficients: short }
}

fn term_text(coefficient: u64, power: Size) -> Text {
  claim is_term(result, coefficient, power)

  // Each of the layouts below is read back as this term.
  proof terms_are_read_back(coefficient, power)
  if power == 0 { return "{coefficient}" }
  variable = if power == 1 { "x" } else { "x^{power}" }
  if coefficient == 1 { variable } else { "{coefficient}{variable}" }
}
