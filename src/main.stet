// The command line. Each command returns its report, which main prints.
import cli
import io
import system
import ./collection { Collection }
import ./news
import ./report
import ./round
import ./rows { MergeError, Rows }
import ./sheet
import ./store

// Nothing is written but the collection.
claim never uses files except [files.read, store.update]

// Keeps computed examples, and the inequalities that fit them all.
data Options {
  collection: cli.File?,  // the saved collection (default: conjectures.dat)
  command: Command,
}

type Command =
  | add(file: cli.FileOrDash, Search)      // add a CSV file's rows and labels, and search
  | correct(file: cli.FileOrDash, Search)  // replace saved values (? erases one), and search
  | search(Search)                         // search without new rows
  | list                                   // list the standing conjectures
  | refuted                                // list the refuted ones, with their counterexamples
  | show(id: Text)                         // show one, such as C7, with all its equality cases
  | export                                 // print the saved examples as CSV

data Search {
  budget: Size = 20_000,  // try at most this many formulas
}

Options is cli.Cli { collection as "-c --collection FILE", command as "COMMAND" }

data NoSuchConjecture { id: Text }

fn run(path: Path, command: Command) -> Text {
  match command {
    :add(file, search) => {
      rows = read_rows(file)
      revise(path, search, (edit collection) => collection.add(rows))
    }
    :correct(file, search) => {
      rows = read_rows(file)
      revise(path, search, (edit collection) => collection.correct(rows))
    }
    :search(search) => {
      if not io.exists(path) { fail io.error(path, :missing) }
      revise(path, search, (edit _collection) => {})
    }
    :list => report.standing(store.load(path))
    :refuted => report.refuted(store.load(path))
    :show(id) => {
      collection = store.load(path)
      at = report.position_of(id, collection) else fail NoSuchConjecture { id }
      report.in_full(collection, at)
    }
    :export => sheet.write(store.load(path).examples)
  }
}

data NotUtf8 {}

fn read_rows(file: cli.FileOrDash) -> Rows {
  contents = io.reader_or_stdin(file.path()).read_all()
  sheet.parse(contents.utf8() else fail NotUtf8 {})
}

fn revise(
  path: Path,
  search: Search,
  change: readonly fn(edit Collection) fails MergeError,
) -> Text {
  store.update(path, (edit collection) => {
    before = collection
    change(edit collection)
    effort = round.conjecture(edit collection, before, search.budget)
    news.describe(before, collection, effort)
  })
}

fn explain(error: MergeError) -> Text {
  match error {
    :conflict(name, column, saved, given) =>
      "{name} is saved with {column} = {saved}, not {given}. To change it, use `correct`"
    :no_such_example(name) => "no saved example is named {name}. To add it, use `add`"
    :mixed_column(column, has_number, has_label) =>
      "{column} is a number for {has_number}, but yes or no for {has_label}"
  }
}

fn report_error(exit_code: u8, message: Str) -> u8 {
  io.report(exit_code, "conjectures: {system.unquoted_line(message)}")
}

fn main() -> u8 {
  options = cli.read<Options>("conjectures") catch e { return cli.report(e) }
  path: Path = options.collection?.path() else "conjectures.dat"
  text = run(path, options.command) catch e {
    return match e {
      NotUtf8(_) => report_error(1, "the rows aren't UTF-8. Save them as \"CSV UTF-8\"")
      sheet.SheetError(error) => report_error(1, error.text())
      MergeError(error) => report_error(1, explain(error))
      NoSuchConjecture(error) => report_error(1, "there's no conjecture {error.id}")
      store.Damaged(_) => report_error(2, "{path} is damaged, or isn't a collection")
      io.Error(error) => report_error(2, "{error}")
    }
  }

  io.with_stdout(print => print(text)) catch e {
    return report_error(3, "the command finished, but its report was lost: {e}")
  }

  0
}
