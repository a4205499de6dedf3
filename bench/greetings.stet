// Makes up greetings of two lines, for the benchmarks and the checks.

import random

const wishes: List<Text> = [
  "Happy Birthday", "Congratulations", "Get Well Soon", "Bon Voyage", "Well Done", "Thank You",
  "Good Luck", "Welcome Home", "Sorry I'm Late", "Quite a Feat",
]

const names: List<Text> = [
  "Ada", "Bjorn", "Mum & Dad", "Zuzu", "Oliver", "Priya", "Xavier", "Mary-Jo", "Nkechi", "Ravi",
  "Uncle Ed", "Vera", "Yusuf", "Dr. Quirk",
]

pub fn made_up_greeting(edit rng: random.Rng) -> Text {
  ending = match rng.below(3) {
    0 => "!"
    1 => " ♥"
    else => ", {1 + rng.below(99)}?"
  }

  "{wishes[rng.below(wishes.size)]}\n{names[rng.below(names.size)]}{ending}"
}
