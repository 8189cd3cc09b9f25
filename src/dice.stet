// The game takes its chance from an Rng, so that tests can repeat it. This is where one comes from.
import random { Rng }

// Seeded when it's needed and never saved, so nobody can work out a lottery beforehand.
pub fn fresh() -> Rng { random.new(Random.below(Int.max_value())) }
