import system { FakeLog, FakeStdout }

test "the demo checks a rewrite and inverts a scrambler" {
  var stdout = FakeStdout.new()
  with Console = edit stdout, Log = FakeLog.new() { main() }
  expect stdout.out.utf8_lossy().trim_end() == """
    Can 32x^4 + 64x^3 + 224x^2 + 195x be rewritten as 3x?
      In 8 bits, yes: both reduce to 3x.
      In 16 bits, no: at 1 they give 515 and 3.
    Can x^2 + x scramble 32-bit ids?
      No: some ids would collide.
    Can 1122322432x^2 + 2474022413x + 1213791071 scramble 32-bit ids?
      Yes, and its inverse is 1652555776x^3 + 2100942848x^2 + 2128632005x + 634785765.
      1 -> 515168620 -> 1
      2 -> 2061191033 -> 2
      3 -> 1556891014 -> 3
      The two compose to x.
    """
}
