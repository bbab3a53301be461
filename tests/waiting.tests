// The claims say that each call ends, which a loop over all 2^64 values would do too.
import tasks
import wrappoly { Polynomial }
import ./model
import ./samples { overlong }

// A search can't stop early on a reversible polynomial, on two that are equal, or on one whose only
// collisions are half the range apart. The calls at one width take a few milliseconds in all.
test "no call tries every value, at any width" {
  width = each(1..65)
  size = each(2, overlong)
  tasks.isolated(limits: tasks.Limits { cpu: :total(100ms) }, () => {
    p = Polynomial(width, samples.random_permutation(1, size))
    q = p.inverse() else panic("it's reversible")
    expect p.is_reversible()
    expect p.compose(q).separating_input(Polynomial.identity(width)) is none
    expect p.times(q).plus(p).minus(q.times(p)) == p
    expect not "{p}".is_empty()

    doubled = p.plus(p)
    expect not doubled.is_reversible() and doubled.inverse() is none
  })
}

// A walk can't stop early on a cycle through every value, or on one that misses its target.
test "no call walks a stream, at any width" {
  width = each(1..65)
  tasks.isolated(limits: tasks.Limits { cpu: :total(100ms) }, () => {
    p = Polynomial(width, [1, 3, 2])
    last = model.wrapped(width, u64.max_value())
    expect p.has_full_period() and p.cycle(0).length == i128(1) << width
    expect p.distance(0, p.repeat(u64.max_value()).evaluate(0)) == last
    expect Polynomial(width, [0, 1, 1]).distance(2, 1) is none
  })
}
