// Reads the script of a test run: who the nodes are, and what happens to them when.
import ./state { NodeId }

const byte_order_mark = "\u{feff}"

// A node's own part of the test run. It does these again if a rollback undoes them.
pub type Action = work(units: u32) | send(to: NodeId, label: Text)

pub type Command =
  | act(Action)
  | checkpoint
  | cancel
  | autosave(age: u32?)  // With no age, it's off.
  | crash(ticks: u32)
  | disk_full(ticks: u32)

pub data Line { tick: u32, node: NodeId, command: Command }

// The lines are in order of their ticks, and in the file's order within a tick.
pub data Script { names: List<Text>, lines: List<Line> }

pub type Problem =
  | not_utf8
  | lone_carriage_return
  | no_nodes
  | repeated_node(Text)
  | named_none
  | comma_in_name(Text)
  | unprintable_name(Text)
  | unknown_node(Text)
  | bad_number(Text)
  | bad_command
  | sends_to_itself

pub data Error { line_number: Int, problem: Problem }

pub fn Error.message(self) -> Text {
  reason: Text = match @problem {
    :not_utf8 => "this isn't UTF-8"
    :lone_carriage_return => "a carriage return needs a line feed after it"
    :no_nodes => "a script begins with `nodes` and their names"
    :repeated_node(name) => "`{name}` is named twice"
    :named_none => "`none` can't be a name, since it means no nodes"
    :comma_in_name(name) => "`{name}` can't be a name, since it has a comma"
    :unprintable_name(name) => "`{name}` can't be a name, since it has an unprintable character"
    :unknown_node(name) => "`{name}` isn't on the `nodes` line"
    :bad_number(word) => "`{word}` isn't a whole number from 0 to {u32.max_value()}"
    :bad_command =>
      "expected a tick, a node, and then `work UNITS`, `send NODE LABEL`, `checkpoint`, "
        + "`cancel`, `autosave AGE`, `autosave off`, `crash TICKS` or `disk-full TICKS`"
    :sends_to_itself => "a node can't send to itself"
  }

  "line {@line_number}: {reason}"
}

pub fn parse(input: [u8]) -> Script {
  var ids = Map<Text, NodeId>(), lines = List<Line>(), line_number = 0
  for line in (input.strip_prefix(byte_order_mark) else input).split('\n') {
    line_number += 1
    {
      (content, after_return) = line.cut('\r')
      words = words_of(content)
      is_nodes_line = ids.is_empty() and words is ["nodes", _, ..]

      // The leftmost mistake is reported, and these names are to the left of any bad byte.
      if is_nodes_line { ids = parse_names(words[1..]) }
      if content.utf8() is none { fail Problem.not_utf8 }
      if after_return is some(rest) and not rest.is_empty() { fail Problem.lone_carriage_return }
      if is_nodes_line or words.is_empty() { continue }
      if ids.is_empty() { fail Problem.no_nodes }
      lines.push(parse_line(words, ids))
    } catch problem {
      fail Error { line_number, problem }
    }
  }

  if ids.is_empty() { fail Error { line_number, problem: :no_nodes } }
  lines.sort_by(line => line.tick)
  Script { names: ids.keys(), lines }
}

// Stops at a word that isn't UTF-8, or that begins a comment with #.
fn words_of(line: [u8]) -> List<Str> {
  var words = List<Str>()
  for bytes in line.words() {
    word = bytes.utf8() else break
    if word.starts_with("#") { break }
    words.push(word)
  }

  words
}

fn parse_names(names: [Str]) -> Map<Text, NodeId> {
  var ids = Map<Text, NodeId>()
  for id, name in names {
    check_name(name)
    if ids.has(name) { fail Problem.repeated_node(name) }
    ids[name] = id
  }

  ids
}

// A name has to print as it's written, and be told apart in the report's lists.
fn check_name(name: Str) {
  if name == "none" { fail Problem.named_none }
  for char in name.chars {
    if char == ',' { fail Problem.comma_in_name(name) }
    if char.is_unsafe_to_print() { fail Problem.unprintable_name(name) }
  }
}

fn parse_line(words: [Str], ids: Map<Text, NodeId>) -> Line {
  [time, name, _, ..] = words else fail Problem.bad_command
  tick = parse_number(time)
  node = find_node(name, ids)
  command: Command = match words[2..] {
    ["work", units] => :act(:work(parse_number(units)))
    ["send", receiver, _, ..] => {
      to = find_node(receiver, ids)
      if to == node { fail Problem.sends_to_itself }
      :act(:send(to, words[4..].join(" ")))
    }
    ["checkpoint"] => :checkpoint
    ["cancel"] => :cancel
    ["autosave", "off"] => :autosave(none)
    ["autosave", age] => :autosave(parse_number(age))
    ["crash", ticks] => :crash(parse_number(ticks))
    ["disk-full", ticks] => :disk_full(parse_number(ticks))
    else => fail Problem.bad_command
  }

  Line { tick, node, command }
}

fn find_node(name: Str, ids: Map<Text, NodeId>) -> NodeId {
  ids.get(name) else fail Problem.unknown_node(name)
}

fn parse_number(word: Str) -> u32 {
  number = word.to_u64() else fail Problem.bad_number(word)
  u32.of(number) else fail Problem.bad_number(word)
}
