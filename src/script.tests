test "every command is read, and lines are put in order of time" {
  text = """
    # A comment
    nodes driver bank

    9 bank checkpoint  # and another
    2 driver send bank pay bill#7
    2 driver work 4294967295
    0 bank crash 0
    5 bank disk-full 3
    """

  expect parse(text) == Script {
    names: ["driver", "bank"],
    lines: [
      Line { tick: 0, node: 1, command: :crash(0) },
      Line { tick: 2, node: 0, command: :act(:send(1, "pay bill#7")) },
      Line { tick: 2, node: 0, command: :act(:work(4294967295)) },
      Line { tick: 5, node: 1, command: :disk_full(3) },
      Line { tick: 9, node: 1, command: :checkpoint },
    ],
  }
}

test "lines within a tick keep the file's order, whichever nodes they're for" {
  lines = parse("nodes a b\n1 b checkpoint\n1 a checkpoint\n1 b work 1\n0 b work 1").lines
  expect lines.map(line => (line.tick, line.node)) == [(0, 1), (1, 1), (1, 0), (1, 1)]
}

test "a file from Windows reads the same" {
  expect parse("\u{feff}nodes a\r\n1 a work 2\r\n") == parse("nodes a\n1 a work 2")
}

fn error_in(input: [u8]) -> Text {
  _ = parse(input) catch e { return e.message() }
  "none"
}

test error_in {
  ""                              => "line 1: a script begins with `nodes` and their names"
  "nodes"                         => "line 1: a script begins with `nodes` and their names"
  "\n1 a work 2"                  => "line 2: a script begins with `nodes` and their names"
  "nodes a b a"                   => "line 1: `a` is named twice"
  "nodes a\n1 b work 2"           => "line 2: `b` isn't on the `nodes` line"
  "nodes a\n1 a send b hi"        => "line 2: `b` isn't on the `nodes` line"
  "nodes a\n1 a send a hi"        => "line 2: a node can't send to itself"
  "nodes a\n-1 a work 2"          => "line 2: `-1` isn't a whole number from 0 to 4294967295"
  "nodes a\n1 a crash 4294967296" => "line 2: `4294967296` isn't a whole number from 0 to 4294967295"
  concat(["nodes a # ", [0xff]])  => "line 1: this isn't UTF-8"
  [0xff]                          => "line 1: this isn't UTF-8"
}

// Puts one or two in at each place in turn.
test "a carriage return is refused, unless it ends a line and changes nothing" {
  text = "# two\nnodes a b # nodes\n\n0 a send b pay bill\n5 b crash 1 # down\n9 a cancel"
  at = each(0..=text.size)
  added = each("\r", "\r\r")
  input = "{text[..at]}{added}{text[at..]}"
  if added.size == 1 and (at == text.size or text[at] == '\n') {
    expect parse(input) == parse(text)
  } else {
    expect error_in(input).starts_with("line {1 + text[..at].count("\n")}: a carriage return")
  }
}

test "of several mistakes on the `nodes` line, the leftmost is reported" {
  mistakes: List<(List<u8>, Problem)> = [
    (concat(["a"]), :repeated_node("a")),
    (concat(["none"]), :named_none),
    (concat(["b,\u{7}"]), :comma_in_name("b,\u{7}")),
    (concat(["c\u{7},"]), :unprintable_name("c\u{7},")),
    ([0xff], :not_utf8),
    (concat(["\rd"]), :lone_carriage_return),
  ]

  (first, problem) = each(mistakes)
  (second, _) = each(mistakes)
  expect error_in(concat(["nodes a ", first, " z ", second]))
    == Error { line_number: 1, problem }.message()
}

test "a line with missing or extra words is refused" {
  line = each("1", "1 a", "1 a nap", "1 a work", "1 a work 1 2", "1 a send b", "1 a checkpoint now")
  expect parse("nodes a b\n{line}") fails Error { line_number: 2, problem: :bad_command }
}

test "an `autosave` line has an age or `off`, and nothing else" {
  lines = parse("nodes a\n0 a autosave 0\n0 a autosave 4294967295\n0 a autosave off").lines
  expect lines.map(line => line.command) == [:autosave(0), :autosave(4294967295), :autosave(none)]

  for word in ["soon", "Off", "on", "-1", "1.5", "4294967296"] {
    expect error_in("nodes a\n0 a autosave {word}")
      == "line 2: `{word}` isn't a whole number from 0 to 4294967295"
  }

  for words in ["", "1 2", "off 1", "1 off"] {
    expect parse("nodes a\n0 a autosave {words}") fails Error { problem: :bad_command, .. }
  }
}

test "a `cancel` line has nothing after it but a comment" {
  expect parse("nodes a\n3 a cancel{each("", " # now")}").lines
    == [Line { tick: 3, node: 0, command: :cancel }]
  expect parse("nodes a b\n3 a cancel {each("b", "1", "off")}") fails Error {
    line_number: 2,
    problem: :bad_command,
  }
}
