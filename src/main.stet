// Reads the command line, runs the command, prints its report or refusal, and picks the exit code.
import cli
import io
import system
import ./collection { Miscomputed }
import ./commands { Command }
import ./store

// Only the collection is written, and only by `commands.run`, whose claims say what may be saved.
claim never uses files except [files.read, store.update]
claim never uses store.update except [commands.run]

// Keeps computed examples, and the inequalities that fit them all.
data Options {
  collection: cli.File?,  // the saved collection (default: conjectures.dat)
  command: Command,
}

Options is cli.Cli { collection as "-c --collection FILE", command as "COMMAND" }

// Unlike `report_error`, this keeps line breaks.
fn report_lines(exit_code: u8, message: Str) -> u8 {
  io.print_error("conjectures: {message}")
  exit_code
}

fn report_error(exit_code: u8, message: Str) -> u8 {
  io.report(exit_code, "conjectures: {system.unquoted_line(message)}")
}

fn main() -> u8 {
  options = cli.read<Options>("conjectures") catch e { return cli.report(e) }
  path: Path = options.collection?.path() else "conjectures.dat"
  text = commands.run(path, options.command) catch e {
    return match e {
      store.Damaged(damaged) => report_error(2, damaged.text_for(path))
      io.Error(error) => report_error(2, "{error}")
      Miscomputed(refusal) => report_lines(1, refusal.text())
      else => report_error(1, "{e}")  // Each refusal words itself, beside its type.
    }
  }

  io.with_stdout(print => print(text)) catch e {
    return report_error(3, "the command finished, but its report was lost: {e}")
  }

  0
}
