// Units of time, in microseconds, and a way to draw test inputs.

import random

pub const ms = 1000
pub const second = 1000 * ms

pub fn draw(edit rng: random.Rng, choices: [Int]) -> Int { choices[rng.below(choices.size)] }
