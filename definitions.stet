// The words that the claims on inverses and streams use. They're only for proofs, and never run.

part of wrappoly

// Inverses

pub spec fn Polynomial.visits_every_value(self) -> Bool {
  every y: u64 {
    if y < 1 << @width {
      any x: u64 { x < 1 << @width and @evaluate(x) == y }
    }
  }
}

pub spec fn Polynomial.visits_no_value_twice(self) -> Bool {
  every a: u64 {
    every b: u64 {
      if a < b < 1 << @width { @evaluate(a) != @evaluate(b) }
    }
  }
}

pub spec fn Polynomial.undoes(self, other: Polynomial) -> Bool {
  every x: u64 { @evaluate(other.evaluate(x)) == wrapped(@width, x) }
}

// Streams

// Where the seed's stream is after this many steps, taken one at a time.
pub spec fn Polynomial.after(self, seed: u64, steps: Int) -> u64 {
  claim result < 1 << @width

  if steps <= 0 { u64(wrapped(@width, seed)) } else { @evaluate(@after(seed, steps - 1)) }
}

pub spec fn Polynomial.takes_steps_of(self, other: Polynomial, count: Int) -> Bool {
  @width == other.width and every x: u64 { @evaluate(x) == other.after(x, count) }
}

// A number of steps, with no upper limit.
pub spec data Steps { count: Int }

pub spec fn Polynomial.comes_back(self, x: u64) -> Bool {
  opaque
  any steps: Steps { steps.count >= 1 and @after(x, steps.count) == x }
}

pub spec fn Polynomial.first_comes_back_after(self, x: u64, steps: Int) -> Bool {
  steps >= 1 and @after(x, steps) == x and every fewer in 1..steps { @after(x, fewer) != x }
}

pub spec fn Polynomial.every_seed_reaches_every_value(self) -> Bool {
  every seed: u64 {
    every target: u64 { @reaches(seed, target) }
  }
}

pub spec fn Polynomial.reaches(self, seed: u64, target: u64) -> Bool {
  any steps: Steps {
    steps.count >= 0 and @after(seed, steps.count) == wrapped(@width, target)
  }
}

pub spec fn Polynomial.first_reaches_after(self, seed: u64, target: u64, steps: Int) -> Bool {
  goal = wrapped(@width, target)
  @after(seed, steps) == goal and every fewer in 0..steps { @after(seed, fewer) != goal }
}
