// Reads the command line, runs its command, and turns the outcome into an exit code.
import cli
import io
import sockets
import system
import ./commands
import ./figure_errors
import ./options { Command, Options }

// Files are only written by these two saves, which replace one whole or not at all.
claim never uses files except [files.read, io.save_with, io.save_or_print]

pub fn main() -> u8 {
  // Nothing can fail once a file has been replaced.
  claim if result != 0 {
    io.save_with never returned _ and io.save_or_print never returned _
  }

  // A command that exits with 0 has saved its file.
  claim after cli.read<Options> returned given {
    if result == 0 and given.command.saves_a_file() {
      io.save_with returned _ or io.save_or_print returned _
    }
  }

  options = cli.read<Options>("threephase") catch e { return cli.report(figure_errors.reworded(e)) }
  if not options.command.saves_a_file() { return run_and_report(options.command) }

  // A save that's canceled removes its unfinished file, which may have gigabytes.
  (exit_code, received) =
    sockets.until_signal([:int, :term, :hup], 5s, () => run_and_report(options.command))
  if received is some(signal) { Signals.exit_with_signal(signal) }
  exit_code
}

fn run_and_report(command: Command) -> u8 {
  commands.run(command) catch failure {
    return io.report(1, "threephase: {system.unquoted_line("{failure}")}")
  }

  0
}
