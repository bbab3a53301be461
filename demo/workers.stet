// Checks a generator's period, and splits its stream among workers. README.md shows this program.
import wrappoly { Polynomial }

pub fn main() {
  // Being reversible isn't enough. In 32 bits, 2x^2 + x is, but this seed soon comes back.
  weak = Polynomial(32, [0, 1, 2])
  Console.print("{weak} has full period: {weak.has_full_period()}")
  Console.print("4096 comes back after {weak.cycle(4096).length} steps")

  generator = Polynomial(64, [1, 3, 2])
  seed: u64 = 42
  length = generator.cycle(seed).length
  Console.print("{generator} has full period: {generator.has_full_period()}")
  Console.print("{seed} comes back after {length} steps")

  // The stretch is odd, and far from a power of two, since values that are 2^k steps apart have
  // the same low k bits.
  workers = 4
  stretch: i128 = 1_234_567_890_123_456_789
  if stretch * workers > length { panic("the workers' stretches would overlap") }

  // Each worker draws up to `stretch` numbers: its start, and then `evaluate` of the last one.
  for worker in 0..workers {
    start = generator.repeat(u64(stretch * worker)).evaluate(seed)
    steps = generator.distance(seed, start) else panic("a start is in the stream")
    Console.print("worker {worker} starts at {start}, which is step {steps}")
  }
}
