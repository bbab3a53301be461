// The claims say that each call ends, which a loop over all 2^64 values would do too.
import tasks
import wrappoly { Polynomial }
import ./model

// A search can't stop early on a reversible polynomial, on two that are equal, or on one whose only
// collisions are half the range apart. The calls at one width take a few milliseconds in all.
test "no call tries every value, at any width" {
  width = each(1..65)
  size = each(2, 70)
  tasks.isolated(limits: tasks.Limits { cpu: :total(100ms) }, () => {
    p = Polynomial(width, model.random_permutation(1, size))
    q = p.inverse() else panic("it's reversible")
    expect p.is_reversible()
    expect p.compose(q).separating_input(Polynomial.identity(width)) is none
    expect p.times(q).plus(p).minus(q.times(p)) == p
    expect not "{p}".is_empty()

    doubled = p.plus(p)
    expect not doubled.is_reversible() and doubled.inverse() is none
  })
}
