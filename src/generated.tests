// The networks and scripts that the simulation's tests are run on. A script's nodes are a, b, c and
// d.
import random
import ./network { Delay, Network }
import ./script { Command, Line, Script }

// On this network nothing is left to chance, so two runs can be compared tick for tick.
pub fn steady_network(delay: Delay) -> Network {
  Network { seed: 1, min_delay: delay, max_delay: delay, loss: 0, repeats: 0 }
}

pub fn random_network(edit rng: random.Rng) -> Network {
  loss = rng.below(2) * rng.below(40)
  Network { seed: rng.below(1000), max_delay: u32(1 + rng.below(3)), loss, repeats: rng.below(40) }
}

pub type Member = Int where 0 <= it <= 3
pub type Offset = Int where 1 <= it <= 3
pub type Pause = u32 where it <= 6

pub type Order =
  | send(Offset)
  | send_burst(Offset)
  | work(u8)
  | checkpoint
  | crash(u8)
  | disk_full(u8)

pub type Orders = List<(Pause, Member, Order)> where it.size <= 60
pub type MildPercent = Int where 0 <= it <= 50

// Each message is labeled with its line's number. Faults and the longest pauses are `stretch` times
// as long as they were drawn.
pub fn script_of(orders: Orders, stretch: u32) -> Script {
  var lines = List<Line>(), tick: u32 = 0
  for (pause, node, order) in orders {
    tick += if pause == 6 { pause * stretch } else { pause }
    for _ in 0..if order is :send_burst(_) { 40 } else { 1 } {
      command: Command = match order {
        :send(offset) | :send_burst(offset) => :act(:send((node + offset) % 4, "{lines.size}"))
        :work(units) => :act(:work(units))
        :checkpoint => :checkpoint
        :crash(ticks) => :crash(ticks * stretch)
        :disk_full(ticks) => :disk_full(ticks * stretch)
      }

      lines.push(Line { tick, node, command })
    }
  }

  Script { names: ["a", "b", "c", "d"], lines }
}

// These have many rounds that a crash breaks into.
pub fn busy_orders(edit rng: random.Rng) -> Orders {
  List.filled_by(60, _ => {
    order: Order = match rng.below(12) {
      0..=5 => :send(1 + rng.below(3))
      6..=8 => :checkpoint
      9..=10 => :crash(u8(rng.below(3) * rng.below(15)))
      else => :disk_full(u8(rng.below(20)))
    }

    (Pause(u32(rng.below(7))), Member(rng.below(4)), order)
  })
}

// A busy script, with `autosave` lines and a little work put in among its own.
fn autosaving_script(stretch: u32, edit rng: random.Rng) -> Script {
  var planned = script_of(copy busy_orders(edit rng)[..1 + rng.below(60)], stretch)
  for _ in 0..20 {
    at = rng.below(planned.lines.size)
    command: Command = match rng.below(10) {
      0 => :autosave(none)
      1..=5 => :autosave(u32(rng.below(4) * rng.below(10)))
      else => :act(:work(u32(rng.below(3))))
    }

    planned.lines.insert(at, Line { tick: planned.lines[at].tick, node: rng.below(4), command })
  }

  planned
}

// An autosaving script, with `cancel` lines too.
pub fn canceling_script(stretch: u32, edit rng: random.Rng) -> Script {
  var planned = autosaving_script(stretch, edit rng)
  for _ in 0..30 {
    at = rng.below(planned.lines.size)
    tick = planned.lines[at].tick + u32(rng.below(8))
    planned.lines.push(Line { tick, node: rng.below(4), command: :cancel })
  }

  planned.lines.sort_by(line => line.tick)
  planned
}

// Runs the test twice: on an autosaving script, and on a canceling one.
pub fn script_with_and_without_cancels(stretch: u32, edit rng: random.Rng) -> Script {
  if each(false, true) {
    canceling_script(stretch, edit rng)
  } else {
    autosaving_script(stretch, edit rng)
  }
}
