// A random choice, for the tests that make up their own inputs.

import random { Rng }

pub fn pick<T: Copy>(edit rng: Rng, items: [T]) -> T {
  rng.choice(items) else panic("nothing to pick")
}
