// checkpoints [SCRIPT]
//
// Simulates the test run that a script describes, and prints its checkpoints and rollbacks.
import cli
import io
import system
import ./network { Delay, Network, Percent }
import ./report
import ./script
import ./simulation

// Simulates a test run whose nodes checkpoint and roll back together. SCRIPT, or standard input,
// has a line `nodes NAME...`, and then lines `TICK NODE COMMAND`. A command is `work UNITS`,
// `send NODE LABEL`, `checkpoint`, `cancel`, `autosave AGE`, `autosave off`, `crash TICKS` or
// `disk-full TICKS`.
data Options {
  script: cli.File?,
  seed: Int = 1,         // chooses the network's delays and faults
  max_delay: Delay = 3,  // the most ticks that a packet takes
  loss: Percent = 0,     // the percentage of packets that are lost
  repeats: Percent = 0,  // the percentage of packets that arrive twice
}

Options is cli.Cli { script as "SCRIPT" }

fn read_input(file: cli.File?) -> List<u8> { io.reader_or_stdin(file?.path()).read_all() }

fn main() -> u8 {
  options = cli.read<Options>("checkpoints") catch e { return cli.report(e) }
  input = read_input(options.script) catch e { return io.report(2, "checkpoints: {e}") }
  planned = script.parse(input) catch e {
    return io.report(1, "checkpoints: {system.unquoted_line(e.message())}")
  }

  network = Network {
    seed: options.seed,
    max_delay: options.max_delay,
    loss: options.loss,
    repeats: options.repeats,
  }

  text = report.render(simulation.run(planned, network), planned.names)
  io.with_stdout(add => add(text)) catch e {
    return io.report(3, "checkpoints: the output is incomplete: {e}")
  }

  0
}
