// Checks a generator's period, and splits its stream among workers. README.md shows this program.
import wrappoly { Polynomial }

fn main() {
  // Being reversible isn't enough. In 32 bits, 2x^2 + x is, but this seed soon comes back.
  weak = Polynomial(32, [0, 1, 2])
  Console.print("{weak} has full period: {weak.has_full_period()}")
  Console.print("4096 comes back after {weak.cycle(4096).length} steps")

  generator = Polynomial(64, [1, 3, 2])
  seed: u64 = 42
  length = generator.cycle(seed).length
  Console.print("{generator} has full period: {generator.has_full_period()}")
  Console.print("{seed} comes back after {length} steps")

  // Each worker starts one stretch after the last, and calls `evaluate` for its next number. No
  // number is drawn twice, so long as each draws at most `stretch` of them, counting its start.
  workers = 4
  stretch = length / workers
  for worker in 0..workers {
    start = generator.repeat(u64(stretch * worker)).evaluate(seed)
    steps = generator.distance(seed, start) else panic("a start is in the stream")
    Console.print("worker {worker} starts at {start}, which is step {steps}")
  }
}
