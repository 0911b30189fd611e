// The command line. Each command returns its report, which main prints.
import cli
import io
import system
import ./collection { Collection }
import ./rows { MergeError, Rows }
import ./sheet
import ./store

// Nothing is written but the collection.
claim never uses files except [files.read, store.update]

// Keeps computed examples, and the inequalities that fit them all.
data Options {
  collection: cli.File?,  // the saved collection (default: conjectures.dat)
  command: Command,
}

type Command =
  | add(file: cli.FileOrDash)      // add the rows and labels in a CSV file
  | correct(file: cli.FileOrDash)  // replace saved values with a CSV file's, where ? erases one
  | export                         // print the saved examples as CSV

Options is cli.Cli { collection as "-c --collection FILE", command as "COMMAND" }

fn run(path: Path, command: Command) -> Text {
  match command {
    :add(file) => {
      rows = read_rows(file)
      revise(path, (edit collection) => collection.add(rows))
    }
    :correct(file) => {
      rows = read_rows(file)
      revise(path, (edit collection) => collection.correct(rows))
    }
    :export => sheet.write(store.load(path).examples)
  }
}

data NotUtf8 {}

fn read_rows(file: cli.FileOrDash) -> Rows {
  contents = io.reader_or_stdin(file.path()).read_all()
  sheet.parse(contents.utf8() else fail NotUtf8 {})
}

fn revise(path: Path, change: readonly fn(edit Collection) fails MergeError) -> Text {
  revision = store.update(path, change)
  "Saved {revision.after.examples.size.with_noun("example", "examples")}.\n"
}

fn explain(error: MergeError) -> Text {
  match error {
    :conflict(name, column, saved, given) =>
      "{name} is saved with {column} = {saved}, not {given}. To change it, use `correct`"
    :no_such_example(name) => "no saved example is named {name}. To add it, use `add`"
    :mixed_column(column, has_number, has_label) =>
      "{column} is a number for {has_number}, but yes or no for {has_label}"
  }
}

fn report_error(exit_code: u8, message: Str) -> u8 {
  io.report(exit_code, "conjectures: {system.unquoted_line(message)}")
}

fn main() -> u8 {
  options = cli.read<Options>("conjectures") catch e { return cli.report(e) }
  path: Path = options.collection?.path() else "conjectures.dat"
  text = run(path, options.command) catch e {
    return match e {
      NotUtf8(_) => report_error(1, "the rows aren't UTF-8. Save them as \"CSV UTF-8\"")
      sheet.SheetError(error) => report_error(1, error.text())
      MergeError(error) => report_error(1, explain(error))
      store.Damaged(_) => report_error(2, "{path} is damaged, or isn't a collection")
      io.Error(error) => report_error(2, "{error}")
    }
  }

  io.with_stdout(print => print(text)) catch e {
    return report_error(3, "the command finished, but its report was lost: {e}")
  }

  0
}
