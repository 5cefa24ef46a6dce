// A helper for tests that draw their own inputs. It uses none of the server's code.
import random

pub fn one_of<T: Copy>(edit rng: random.Rng, choices: [T]) -> T { choices[rng.below(choices.size)] }
