// These tests run the real main on a simulated machine.
import server/scenarios { CommandResult, run_command, start_command, write_file }

const bank: [u8] = embed "../examples/bank.txt"
const bank_report: [u8] = embed "../examples/bank.out"
const payment: [u8] = embed "../examples/payment.txt"
const readme: [u8] = embed "../README.md"
const cases = embed "cases/"

fn with_tool(scene: fn()) {
  scenarios.run(main, autostart: false, files: [("bank.txt", bank.utf8_lossy())], scene)
}

// Runs a script that has to succeed. By default, every packet takes one tick.
fn report_of(lines: [Str], options: Str = "--max-delay 1") -> Text {
  result = run_command(options, input: lines.join("\n"))
  expect result.exit_code == 0 and result.stderr == ""
  result.stdout
}

// --- Options

test "the network's options change a run, and the same seed repeats it" with scenarios {
  option = each("--seed 2", "--max-delay 9", "--loss 30", "--repeats 50")
  with_tool(() => {
    result = run_command("bank.txt {option}")
    expect result.exit_code == 0 and result.stdout.bytes != bank_report
    expect run_command("bank.txt {option}") == result
  })
}

test "each option sets its own part of the network" with scenarios {
  planned = script.parse(bank)
  network = Network { seed: 7, max_delay: 5, loss: 40, repeats: 10 }
  with_tool(() => {
    expect run_command("bank.txt --seed 7 --max-delay 5 --loss 40 --repeats 10").stdout
      == report.render(simulation.run(planned, network), planned.names)
  })
}

test "an option can follow a file, which may have a byte-order mark and lines in any order"
    with scenarios {
  input = """
    \u{feff}nodes driver proxy
    5 proxy crash 1
    0 driver send proxy order #12
    0 driver send proxy pay   bill#7
    """

  expected = """
    tick 5: proxy crashes
      rolled back:  proxy
      left alone:   driver
      lost steps:   proxy 2
      replayed:     driver -> proxy: order
      replayed:     driver -> proxy: pay bill#7

    node    steps  checkpoints  rollbacks  lost steps
    driver      2            0          0           0
    proxy       2            0          1           2
    """

  with_tool(() => {
    write_file("run.txt", "{input}\n")
    expect report_of([], "run.txt --max-delay 1") == "{expected}\n"
  })
}

test "an option that's out of range is named, and nothing is run" with scenarios {
  with_tool(() => {
    result = run_command("--loss 100", input: "nodes driver\n0 driver checkpoint\n")
    expect result.exit_code == 2 and result.stdout == "" and result.stderr.contains("loss")
  })
}

// --- Exit codes and mistakes

test "each mistake has its exit code" with scenarios {
  with_tool(() => {
    expect run_command("", input: "nodes a\n1 b checkpoint") == CommandResult {
      exit_code: 1,
      stderr: "checkpoints: line 2: `b` isn't on the `nodes` line\n",
    }

    expect run_command("x")
      == CommandResult { exit_code: 2, stderr: "checkpoints: \"x\": no such file or folder\n" }
    expect run_command("bank.txt --loss 100").exit_code == 2
    expect run_command("bank.txt --max-delay 0").exit_code == 2
  })
}

test "a reader that goes away ends the tool with 141" with scenarios {
  with_tool(() => {
    process = start_command("bank.txt")
    process.close_output()
    expect process.wait_for_exit(1m) == 141
  })
}

test "a name that would make the report misleading is refused" with scenarios {
  (input, message) = each(
    ("nodes a none\n5 a checkpoint\n", "line 1: `none` can't be a name, since it means no nodes"),
    (
      "# A list, as one would write it in a sentence.\nnodes driver, proxy, ledger\n5 ledger checkpoint\n",
      "line 2: `driver,` can't be a name, since it has a comma",
    ),
    (
      "\n\nnodes a\u{1} a\u{2} b\n5 b checkpoint\n",
      "line 3: `a\\x01` can't be a name, since it has an unprintable character",
    ),
  )

  with_tool(() => {
    expect run_command("", input: input)
      == CommandResult { exit_code: 1, stderr: "checkpoints: {message}\n" }
  })
}

test "the line that refuses a name is safe to show" with scenarios {
  char = each("\u{0}", "\u{b}", "\u{1b}[31m", "\u{7f}", "\u{9b}", "\u{61c}", "\u{2028}", "\u{202e}")
  name = each("a{char}", "a,{char}")
  with_tool(() => {
    result = run_command("", input: "nodes {name}")
    expect result.exit_code == 1 and result.stderr.starts_with("checkpoints: line 1: `a")
    expect result.stderr.char_list().filter(shown => shown.is_unsafe_to_print()) == ['\n']
  })
}

test "an age that's no number is a mistake in the script" with scenarios {
  with_tool(() => {
    expect run_command("", input: "nodes a b\n0 a autosave 10\n0 b autosave soon\n")
      == CommandResult {
        exit_code: 1,
        stderr: "checkpoints: line 3: `soon` isn't a whole number from 0 to 4294967295\n",
      }
  })
}

test "a word after `cancel` is a mistake, whose message lists the command as the help does"
    with scenarios {
  with_tool(() => {
    result = run_command("", input: "nodes driver proxy\n3 driver cancel\n5 driver cancel proxy\n")
    expect result.exit_code == 1 and result.stdout == ""
    expect result.stderr.starts_with("checkpoints: line 3: ") and result.stderr.contains("`cancel`")
    expect run_command("--help").stdout.contains("`cancel`")
  })
}

test "a lone carriage return is a mistake, in a label or a comment" with scenarios {
  (input, line) = each(
    ("nodes a b\n0 a send b x\r5 b crash 1\n", 2),
    ("nodes a b # two nodes\r0 a send b x\r5 b crash 1\r", 1),
  )

  with_tool(() => {
    expect run_command("", input: input) == CommandResult {
      exit_code: 1,
      stderr: "checkpoints: line {line}: a carriage return needs a line feed after it\n",
    }
  })
}

test "a carriage return can come before a line feed, or last" with scenarios {
  input = "nodes a b # two nodes\r\n\r\n0 a send b x\r\n5 b crash 1\r"
  expected = """
    tick 5: b crashes
      rolled back:  b
      left alone:   a
      lost steps:   b 1
      replayed:     a -> b: x

    node  steps  checkpoints  rollbacks  lost steps
    a         1            0          0           0
    b         1            0          1           1
    """

  with_tool(() => { expect report_of([input]) == "{expected}\n" })
}

// --- Whole reports

test "the example prints its participants, replayed messages and lost steps" with scenarios {
  with_tool(() => {
    expect run_command("bank.txt") == CommandResult { stdout: bank_report.utf8_lossy() }
  })
}

test "README.md shows the first example in full, and its whole report" with scenarios {
  with_tool(() => {
    input = payment.utf8_lossy()
    for shown in [input, report_of([input], "")] { expect readme.contains("```\n{shown}```") }
  })
}

// Each file in src/cases/ says what it shows, and then has these sections. To add a case, add a
// file.
fn section(file: Str, title: Str) -> Str {
  (_, some(rest)) = file.cut_text("\n--- {title}\n") else panic("a case has each section")
  rest.cut_text("\n--- ").0
}

test "each case in src/cases/ prints its report" with scenarios {
  path = each(cases.map(case => case.0))
  (_, bytes) = cases.first_where(case => case.0 == path) else panic("the path is a case's")
  file = bytes.utf8_lossy()
  with_tool(() => {
    expect report_of([section(file, "script")], section(file, "options").trim())
      == section(file, "report")
  })
}

// --- Parts of reports

test "replayed messages are listed in the order that they were received again" with scenarios {
  with_tool(() => {
    text = report_of(["nodes a b", "0 a send b one", "0 a send b two", "5 b crash 1"])
    expect text.contains("  replayed:     a -> b: one\n  replayed:     a -> b: two\n\n")
  })
}

test "a failed attempt says why" with scenarios {
  with_tool(() => {
    heard = ["nodes a b", "0 b send a hi", "0 a send b hi"]
    expect report_of(heard + ["5 b crash 99", "5 a checkpoint"]).contains("(no answer from b)")
    expect report_of(heard + ["5 a checkpoint", "5 a crash 1"]).contains("(its leader crashed)")
    expect report_of(heard + ["5 a checkpoint", "5 b checkpoint"])
      .contains("(a is in another round)")
    expect report_of(heard + ["5 b crash 1", "5 a checkpoint"]).contains("(b has undone messages")
  })
}

test "a leader gives up at its ninth retry, and names every node that was silent" with scenarios {
  max_delay = each(1, 4)
  lines = ["nodes a b c", "0 c send a hi", "9 b send a hi", "99 b crash 999", "99 c crash 999"]
  with_tool(() => {
    tick = 100 + 9 * (2 * max_delay + 1)
    expect report_of(lines[..] + ["100 a checkpoint"], "--max-delay {max_delay}")
      .contains("discarded at tick {tick} (no answer from b, c)\n")
  })
}

test "a node can crash again while it waits for a verdict" with scenarios {
  with_tool(() => {
    // The verdict arrives at tick 8, while b is down.
    text = report_of(["nodes a b", "0 b send a hi", "5 a checkpoint", "6 b crash 3", "9 b crash 2"])
    expect text.contains("tick 6: b crashes, and crashes again before it can roll back\n")
    expect text.contains("tick 9: b crashes\n  rolled back:  b\n  left alone:   a\n")
  })
}

test "a script can't put control characters on the terminal" with scenarios {
  with_tool(() => {
    text = report_of(["nodes a b", "0 a send b \u{1b}[2J", "5 b crash 1"])
    expect text.contains("[2J") and not text.contains("\u{1b}")
  })
}
