// The steps from the theory of exact streams to the public claims about `after`.

part of wrappoly

proof fn steps_add_up(p: Polynomial, seed: u64, first: Int, second: Int) {
  require first >= 0, second >= 0
  claim p.after(p.after(seed, first), second) == p.after(seed, first + second)

  if second > 0 { steps_add_up(p, seed, first, second - 1) }
}

proof fn twice_is_twice_as_far(p: Polynomial, jump: Polynomial, count: Int) {
  require count >= 0, jump.takes_steps_of(p, count)
  claim every x: u64 { jump.evaluate(jump.evaluate(x)) == p.after(x, 2 * count) } by {
    steps_add_up(p, x, count, count)
  }
}

internal proof fn first_step_can_go_first(p: Polynomial, x: u64, count: Int) {
  require count >= 0
  claim p.after(p.evaluate(x), count) == p.after(x, count + 1)

  wide_inputs_wrap(p, x)
  prove p.after(x, 1) == p.evaluate(x)
  steps_add_up(p, x, 1, count)
}

internal proof fn steps_are_retraced(p: Polynomial, q: Polynomial, x: u64, count: Int) {
  require p.width == q.width, q.undoes(p), count >= 0
  claim q.after(p.after(x, count), count) == wrapped(p.width, x)

  if count > 0 {
    steps_are_retraced(p, q, x, count - 1)
    first_step_can_go_first(q, p.after(x, count), count - 1)
  }
}
