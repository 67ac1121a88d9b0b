// A run's seed gives each source of chance a stream of random numbers of its own, so that drawing
// more from one doesn't shift the others. To change a stream's number, or the order of its draws,
// changes what every seed does.
import random

pub table Stream | number: Int {
  network        | 0  // The first mirrors' clocks, and then the faults of each message.
  storm          | 1
  joining_clocks | 2
}

pub fn Stream.open(self, seed: Int) -> random.Rng { random.stream(seed, @number) }
