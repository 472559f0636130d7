// How the simulated network treats a packet. Each draw changes all the later ones, so a seed gives
// the same run only as long as they're made in the same order.
import random

pub type Delay = u32 where it >= 1

// A network that lost everything would never let a run end.
pub type Percent = Int where 0 <= it <= 99

pub data Network {
  seed: Int,
  max_delay: Delay,
  loss: Percent,
  repeats: Percent,
  min_delay: Delay = 1,  // Tests raise it, for long delays that leave nothing to chance.
} where min_delay <= max_delay

// Long enough for a round trip.
pub fn Network.retry_period(self) -> Int { 2 * Int(@max_delay) + 1 }

pub fn Network.draw_loss(self, edit rng: random.Rng) -> Bool { rng.below(100) < @loss }

pub fn Network.draw_repeat(self, edit rng: random.Rng) -> Bool { rng.below(100) < @repeats }

pub fn Network.draw_delay(self, edit rng: random.Rng) -> Int {
  @min_delay + rng.below(@max_delay - @min_delay + 1)
}
