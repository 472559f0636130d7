// When one node should lead a checkpoint round without a line that tells it to. A node has no
// clock, so the simulation keeps this for it, and tells it what the node does.
import ./checkpoint { Round }

// What a node's discarded autosaves have led to. It begins at the first discard, and lasts until a
// commit includes the node, so the next discard builds on it even after the wait is over.
data HoldOff {
  discards: Size,
  refusers: Set<Round>,  // The other rounds that they were discarded for.
  wait: Int,             // How long it holds off after the last one.
  until: Int,
}

pub type Autosave {
  first_wait: Int,  // How long it holds off after one discard.
  last_tick: Int,   // The latest tick of any line.
  age: u32? = none,
  oldest_unsaved: Int? = none,
  age_when_opened: u32? = none,  // The setting that its open autosave began with, if it has one.
  hold_off: HoldOff? = none,
  // For proofs only: the ticks at which the unsaved steps were taken.
  unsaved: ProofOnly<List<Int>> = proof_only([]),
}
  claim if @oldest_unsaved is some(oldest) {
    @unsaved.has(oldest) and every taken in @unsaved { oldest <= taken }
  } else {
    @unsaved.is_empty()
  }

// Whether the node begins an autosave at this tick, if it's running.
spec fn Autosave.is_called_for(self, tick: Int) -> Bool {
  @age is some(age)
    and (any taken in @unsaved { tick - taken >= age })
    and (@hold_off is not some(held) or tick >= held.until)
    and tick <= @last_tick
}

pub fn Autosave.new(first_wait: Int, last_tick: Int) -> Autosave {
  Autosave { first_wait, last_tick }
}

// The tick of a running node's next autosave, if nothing happens to it first.
pub fn Autosave.next_from(self, now: Int) -> Int? {
  // Rule 9: never with nothing old enough to save, and never a tick late.
  claim if result is some(tick) { tick >= now and @is_called_for(tick) }
  claim every tick: Int {
    if tick >= now and @is_called_for(tick) { result is some(first) and first <= tick }
  }

  age = try @age
  due = max(now, (try @oldest_unsaved) + age)
  tick = max(due, @hold_off?.until else due)
  if tick <= @last_tick { tick } else { none }
}

// With no age, it's off.
pub fn Autosave.set(edit self, age: u32?) {
  claim identical(self, Autosave { ..old self, age })

  @age = age
}

// Returns which try this is, from 1.
pub fn Autosave.begin(edit self) -> Int {
  require @age is not none

  @age_when_opened = @age
  (@hold_off?.discards else 0) + 1
}

// From when an autosave begins until its round is committed or discarded.
pub fn Autosave.is_open(self) -> Bool { @age_when_opened is not none }

pub fn Autosave.note_step(edit self, tick: Int) {
  @oldest_unsaved = min(@oldest_unsaved else tick, tick)
  @unsaved = proof_only(@unsaved + [tick])
}

// A rollback undoes every unsaved step.
pub fn Autosave.note_rollback(edit self) {
  claim @unsaved.is_empty() and @age == old @age
  claim identical(@hold_off, old @hold_off)

  @oldest_unsaved = none
  @unsaved = proof_only([])
}

// A member takes no step during a round, so a commit saves them all.
pub fn Autosave.note_commit(edit self) {
  self = Autosave { first_wait: @first_wait, last_tick: @last_tick, age: @age }
}

// A round that the node led has been discarded, because of `refuser` if a node was in that other
// round. It counts only if it was an autosave.
pub fn Autosave.note_discard(edit self, tick: Int, refuser: Round? = none) {
  age = @age_when_opened.take() else return
  if edit @hold_off is some(held) {
    held.extend(tick, age, refuser)
  } else {
    @hold_off = HoldOff(tick, @first_wait, refuser)
  }
}

fn HoldOff.new(tick: Int, wait: Int, refuser: Round?) -> HoldOff {
  refusers = if refuser is some(round) { Set.of([round]) } else { Set<Round>() }
  HoldOff { discards: 1, refusers, wait, until: tick + wait }
}

// Counts the discard of an autosave that began with this age. The wait can't overflow, since it
// doubles only if the one before it was over by the last tick.
fn HoldOff.extend(edit self, tick: Int, age: u32, refuser: Round?) {
  // To meet a round once is bad luck. To meet it again means that it's stuck behind a fault.
  is_bad_luck = refuser is some(round) and not @refusers.has(round)
  if not is_bad_luck or @wait < age { @wait *= 2 }
  if refuser is some(round) { @refusers.add(round) }
  @until = tick + @wait
  @discards += 1
}
