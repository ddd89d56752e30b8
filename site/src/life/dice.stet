// A person's own luck. Each topic has its own dice, so that adding a throw to one leaves the rest.
import random
import ../rules/pupil { Nature }
import ./blend { mix }

pub type Topic = genes | path | hairdo | outfit | pose | story | plot

pub type Dice { rng: random.Rng }

pub fn Dice.new(nature: Nature, topic: Topic, occasion: Int = 0) -> Dice {
  Dice { rng: random.stream(nature.seed, Int(topic) * 100 + occasion) }
}

// Returns a number from 0 to 1.
pub fn Dice.share(edit self) -> F64 { @rng.float() }

pub fn Dice.below(edit self, count: Int) -> Int { @rng.below(count) }

pub fn Dice.between(edit self, low: F64, high: F64) -> F64 { mix(low, high, @share()) }

pub fn Dice.chance(edit self, probability: F64) -> Bool { @share() < probability }

// Returns -1 for the picture's left, or 1 for its right.
pub fn Dice.side(edit self) -> F64 {
  if @chance(0.5) { -1.0 } else { 1.0 }
}

pub fn Dice.pick<T: Copy>(edit self, choices: [T]) -> T {
  require choices.size > 0

  choices[@rng.below(choices.size)]
}
