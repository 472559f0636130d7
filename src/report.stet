// Puts the record of a run into words: a paragraph for each round, and then each node's totals.
import printf
import unicode
import ./checkpoint { Outcome, Refusal }
import ./record { Attempt, Record, Rollback }
import ./state { NodeId }

pub fn render(record: Record, names: [Text]) -> Text {
  var text = ""
  for entry in record.entries {
    lines = match entry {
      :attempt(round) => describe_attempt(record.attempts[round], names)
      :rollback(crash) => describe_rollback(record.rollbacks[crash], record, names)
    }

    // Names and labels come from the script, and may hold anything.
    for line in lines { text.add("{printf.replace_control_chars(line)}\n") }
    text.add("\n")
  }

  text + totals(record, names)
}

fn describe_attempt(attempt: Attempt, names: [Text]) -> List<Text> {
  ending = attempt.ending else panic("a run goes on until every round has ended")
  [
    "tick {attempt.tick}: {names[attempt.leader]} wants a checkpoint{autosave_suffix(attempt)}",
    field("participants", name_list(attempt.members, names)),
    field("left alone", name_list(others(attempt.members, names), names)),
    field("outcome", describe_outcome(ending.outcome, ending.tick, names)),
  ]
}

fn autosave_suffix(attempt: Attempt) -> Text {
  number = attempt.autosave_try else return ""
  if number == 1 { " (autosave)" } else { " (autosave, try {number})" }
}

fn describe_outcome(outcome: Outcome, tick: Int, names: [Text]) -> Text {
  reason: Text = match outcome {
    :committed => return "committed at tick {tick}"
    :refused(by, refusal) => "{names[by]} {describe_refusal(refusal)}"
    :timed_out(silent) => "no answer from {name_list(silent, names)}"
    :leader_crashed => "its leader crashed"
    :canceled(by) => "canceled by {names[by]}"
  }

  "discarded at tick {tick} ({reason})"
}

table describe_refusal(refusal: Refusal) -> Str {
  :no_space => "has a full disk"
  :busy(_)  => "is in another round"
  :undone   => "has undone messages that it was asked to save"
}

fn describe_rollback(rollback: Rollback, record: Record, names: [Text]) -> List<Text> {
  heading = "tick {rollback.tick}: {names[rollback.crashed]} crashes"
  if rollback.losses.is_empty() {
    return ["{heading}, and crashes again before it can roll back"]
  }

  members = rollback.losses.map(loss => loss.node)
  var lines: List<Text> = [
    heading,
    field("rolled back", name_list(members, names)),
    field("left alone", name_list(others(members, names), names)),
    field("lost steps", rollback.losses.map(loss => "{names[loss.node]} {loss.steps}").join(", ")),
  ]

  for payload in rollback.replays {
    message = record.messages[payload]
    lines.push(field("replayed", "{names[message.from]} -> {names[message.to]}: {message.label}"))
  }

  if rollback.replays.is_empty() { lines.push(field("replayed", "none")) }
  lines
}

fn field(title: Str, value: Str) -> Text { "  {"{title}:".pad_end(14)}{value}" }

fn name_list(ids: [NodeId], names: [Text]) -> Text {
  if ids.is_empty() { "none" } else { ids.map(id => names[id]).join(", ") }
}

fn others(members: [NodeId], names: [Text]) -> List<NodeId> {
  inside = Set.of(members)
  List.filled_by(names.size, id => NodeId(id)).filter(id => not inside.has(id))
}

fn totals(record: Record, names: [Text]) -> Text {
  var rows: List<List<Text>> = [["node", "steps", "checkpoints", "rollbacks", "lost steps"]]
  if record.has_autosave_line { rows[0].push("paused ticks") }
  for id, node in record.nodes {
    var counts: List<i128> = [node.steps, node.checkpoints, node.rollbacks, node.lost_steps]
    if record.has_autosave_line { counts.push(node.paused_ticks) }
    rows.push([names[id]] + counts.map(count => "{count}"))
  }

  unicode.format_table(rows, [:left, :right, :right, :right, :right, :right])
}
