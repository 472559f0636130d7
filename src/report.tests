// Judges the printed report of generated scripts, from the script's text to the report's.
import random
import ./network { Network }
import ./script
import ./simulation

const names: List<Text> = ["a", "b", "c", "d", "e"]

fn printed(lines: [Text], network: Network) -> Text {
  planned = script.parse("nodes {names.join(" ")}\n{lines.join("\n")}")
  render(simulation.run(planned, network), planned.names)
}

// One round in the report. The network decides the order within a list, so each field is sorted.
data Paragraph { heading: Text, fields: Map<Text, List<Text>> = Map() }

fn Paragraph.add(edit self, title: Str, items: [Text]) {
  edit list = @fields.get_or_insert(title, [])
  list.extend(items)
  list.sort()
}

fn Paragraph.items(self, title: Str) -> List<Text> { @fields.get(title) else [] }

data Totals { steps: Int = 0, checkpoints: Int = 0, rollbacks: Int = 0, lost_steps: Int = 0 }

data Report { paragraphs: List<Paragraph>, totals: List<Totals> }

fn number(word: Str) -> Int { word.to_int() else panic("the report has a number here") }

fn read_paragraph(text: Str) -> Paragraph {
  lines = text.lines()
  var paragraph = Paragraph { heading: lines[0] }
  for line in lines[1..] {
    (title, some(value)) = line.trim().cut(':') else panic("a field has a title")
    items: List<Text> = value.trim().split_text(", ").map(item => Text(item))
    paragraph.add(title, if items == ["none"] { [] } else { items })
  }

  paragraph
}

fn read_report(text: Str) -> Report {
  blocks = text.split_text("\n\n").map(block => Text(block))
  rows = blocks[blocks.size - 1].lines()
  expect rows[0].words().list().join(" ") == "node steps checkpoints rollbacks lost steps"
  expect rows[1..].map(row => Text(row.cut(' ').0)) == names
  totals = rows[1..].map(row => {
    [_, steps, checkpoints, rollbacks, lost] = row.words().list() else panic("a row has five cells")
    Totals {
      steps: number(steps),
      checkpoints: number(checkpoints),
      rollbacks: number(rollbacks),
      lost_steps: number(lost),
    }
  })

  Report { paragraphs: blocks[..blocks.size - 1].map(block => read_paragraph(block)), totals }
}

// A message, and whether the committed checkpoint at each end has it.
data Sent { from: NodeId, to: NodeId, label: Text, is_send_saved: Bool, is_receipt_saved: Bool }

// What SPEC.md and NOTES.md say a run prints, if each line is over before the next. It has no
// packets and no rounds, and a crash changes only the totals, since all that's lost is done again.
data Model {
  messages: List<Sent> = [],
  unsaved_steps: List<Int> = List.filled(names.size, 0),
  totals: List<Totals> = List.filled(names.size, Totals {}),
}

fn Model.work(edit self, id: NodeId, steps: Int) {
  @unsaved_steps[id] += steps
  @totals[id].steps += steps
}

fn Model.send(edit self, from: NodeId, to: NodeId, label: Str) {
  @messages.push(Sent { from, to, label, is_send_saved: false, is_receipt_saved: false })
  @work(from, 1)
  @work(to, 1)
}

fn Model.depends_on(self, receiver: NodeId, sender: NodeId) -> Bool {
  @messages.any(sent => sent.from == sender and sent.to == receiver and not sent.is_send_saved)
}

fn spread(start: NodeId, leads_to: fn(NodeId, NodeId) -> Bool) -> List<NodeId> {
  var found: List<NodeId> = [start]
  for _ in names {
    for other in 0..names.size {
      if found.any(member => leads_to(member, other)) { found.push_unique(other) }
    }
  }

  found
}

fn paragraph_about(heading: Str, title: Str, members: [NodeId]) -> Paragraph {
  var paragraph = Paragraph { heading }
  inside = members.map(id => names[id])
  paragraph.add(title, inside)
  paragraph.add("left alone", names.filter(name => not inside.has(name)))
  paragraph
}

// `full` is a node whose disk is full. The outcome leaves out its tick.
fn Model.checkpoint(edit self, tick: Int, leader: NodeId, full: NodeId?) -> Paragraph {
  asked = spread(leader, (member, other) => full != member and @depends_on(member, other))
  members = asked.filter(id => full != id)
  heading = "tick {tick}: {names[leader]} wants a checkpoint"
  var paragraph = paragraph_about(heading, "participants", members)
  if full is some(id) and asked.has(id) {
    paragraph.add("outcome", ["discarded ({names[id]} has a full disk)"])
    return paragraph
  }

  for id in members {
    @unsaved_steps[id] = 0
    @totals[id].checkpoints += 1
  }

  for edit sent in @messages {
    if members.has(sent.from) { sent.is_send_saved = true }
    if members.has(sent.to) { sent.is_receipt_saved = true }
  }

  paragraph.add("outcome", ["committed"])
  paragraph
}

fn Model.crash(edit self, tick: Int, crashed: NodeId) -> Paragraph {
  members = spread(crashed, (member, other) => @depends_on(other, member))
  var paragraph = paragraph_about("tick {tick}: {names[crashed]} crashes", "rolled back", members)
  for id in members {
    paragraph.add("lost steps", ["{names[id]} {@unsaved_steps[id]}"])
    @totals[id].rollbacks += 1
    @totals[id].lost_steps += @unsaved_steps[id]
  }

  replayed = @messages.filter(sent => {
    is_receipt_undone = members.has(sent.to) and not sent.is_receipt_saved
    is_send_undone = members.has(sent.from) and not sent.is_send_saved
    is_receipt_undone and not is_send_undone
  })

  routes = replayed.map(sent => "{names[sent.from]} -> {names[sent.to]}: {sent.label}")
  paragraph.add("replayed", routes)
  paragraph
}

// Turns "discarded at tick 9 (why)" into "discarded (why)", once the tick is seen to be in range.
fn Paragraph.drop_ending_tick(edit self, earliest: Int, latest: Int) {
  edit outcome = @fields.get("outcome") else return
  words = outcome[0].words().map(word => Text(word))
  expect words[1..3] == ["at", "tick"] and earliest <= number(words[3]) <= latest
  outcome[0] = (words[..1] + words[4..]).join(" ")
}

fn other_than(id: NodeId, edit rng: random.Rng) -> NodeId {
  (id + 1 + rng.below(names.size - 1)) % names.size
}

// Long enough for any round to end, and for what was lost to be done again.
const quiet_ticks = 500

fn try_quiet_run(seed: Int) {
  var rng = random.new(seed), model = Model {}
  var lines = List<Text>(), expected = List<(Int, Paragraph)>()
  for turn in 0..40 {
    tick = turn * quiet_ticks
    id = rng.below(names.size)
    start = "{tick} {names[id]}"
    match rng.below(10) {
      0 => {
        units = rng.below(50)
        lines.push("{start} work {units}")
        model.work(id, units)
      }
      1..=2 => {
        full: NodeId? = if rng.below(2) == 0 { rng.below(names.size) } else { none }
        if full is some(node) { lines.push("{tick} {names[node]} disk-full {quiet_ticks}") }
        lines.push("{start} checkpoint")
        expected.push((tick, model.checkpoint(tick, id, full)))
      }
      3..=4 => {
        lines.push("{start} crash {rng.below(20)}")
        expected.push((tick, model.crash(tick, id)))
      }
      else => {
        to = other_than(id, edit rng)
        label = "m{rng.below(4)}"  // Two messages may look the same.
        lines.push("{start} send {names[to]} {label}")
        model.send(id, to, label)
      }
    }
  }

  network = Network { seed, max_delay: u32(1 + rng.below(5)), loss: 0, repeats: rng.below(60) }
  var report = read_report(printed(lines, network))
  expect report.paragraphs.size == expected.size
  for at, (tick, paragraph) in expected {
    report.paragraphs[at].drop_ending_tick(tick, tick + (names.size + 1) * network.max_delay)
    expect report.paragraphs[at] == paragraph
  }

  expect report.totals == model.totals
}

test "the report of a quiet run is the model's" (seed: Int) { try_quiet_run(seed) }

// A quick run may generate only a few inputs, so these are always tried.
test "the report of a quiet run is the model's, for a fixed range of seeds" {
  try_quiet_run(each(0..60))
}

// Rounds and crashes overlap here, on a bad network, so no short model can say who's in which.
// src/cluster.tests judges that. Each node's totals must still be what the paragraphs add up to.
fn try_busy_run(seed: Int) {
  var rng = random.new(seed), model = Model {}, lines = List<Text>()
  for _ in 0..80 {
    id = rng.below(names.size)
    to = other_than(id, edit rng)
    command: Text = match rng.below(10) {
      0 => "disk-full {rng.below(20)}"
      1..=2 => "checkpoint"
      3..=4 => "crash {rng.below(20)}"
      else => {
        model.send(id, to, "hi")
        "send {names[to]} hi"
      }
    }

    lines.push("{rng.below(600)} {names[id]} {command}")
  }

  network = Network { seed, max_delay: 3, loss: rng.below(40), repeats: rng.below(40) }
  report = read_report(printed(lines, network))
  for id, name in names {
    var totals = Totals { steps: model.totals[id].steps }
    for paragraph in report.paragraphs {
      inside = paragraph.items("participants") + paragraph.items("rolled back")
      expect paragraph.fields.is_empty()
        or paragraph.items("left alone").has(name) != inside.has(name)
      is_committed = paragraph.items("outcome").any(outcome => outcome.starts_with("committed"))
      if is_committed and inside.has(name) { totals.checkpoints += 1 }
      totals.rollbacks += paragraph.items("rolled back").count(member => member == name)
      for loss in paragraph.items("lost steps") {
        if loss.strip_prefix("{name} ") is some(steps) { totals.lost_steps += number(steps) }
      }
    }

    expect report.totals[id] == totals
  }
}

test "the totals of a busy run add up" (seed: Int) { try_busy_run(seed) }

test "the totals of a busy run add up, for a fixed range of seeds" { try_busy_run(each(0..40)) }

fn read_list(line: Str) -> List<Text> {
  (_, some(list)) = line.cut(':') else panic("a field has a title")
  if list.trim() == "none" { [] } else { list.split(',').map(name => Text(name.trim())) }
}

// Whether a reader gets just this name back, from a list that has only it and from the totals.
fn reads_back(name: Str) -> Bool {
  network = Network { seed: 1, max_delay: 1, loss: 0, repeats: 0 }
  record = simulation.run(script.parse("nodes leader other\n0 leader checkpoint"), network)
  lines = render(record, ["leader", name]).lines().map(line => Text(line))
  read_list(lines[2]) == [name] and lines[lines.size - 1].cut(' ').0 == name
}

fn try_name(name: Str) {
  if name.words().list() != [name] or name.starts_with("#") { return }  // It isn't one word.
  if reads_back(name) {
    expect script.parse("nodes {name}").names == [name]
  } else {
    expect script.parse("nodes {name}") fails script.Error { line_number: 1, .. }
  }
}

test "a name is accepted just if it can be read back from the report" (start: Text, char: Char) {
  try_name(each(start, "{start}{char}", "{char}{start}", "{start}none", "{start}None"))
}

// These include every control character, separator and direction mark.
test "a name is accepted just if it can be read back, for each of the first 12,288 characters" {
  for code in 0..0x3000 {
    try_name("a{Char.of(u32(code)) else panic("this is a character")}b")
  }
}
