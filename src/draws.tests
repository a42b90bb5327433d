// Random choices for tests. It imports none of the program, since the pretend bank uses it too.
import random { Rng }

pub fn pick<T: Copy>(edit rng: Rng, choices: [T]) -> T { choices[rng.below(choices.size)] }
