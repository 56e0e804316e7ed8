// For scenes that draw their inputs from a seed.
import random

pub fn draw_from(edit rng: random.Rng, choices: [Str]) -> Text { choices[rng.below(choices.size)] }
