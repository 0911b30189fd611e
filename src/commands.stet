// What each command does. Each returns its report, which main prints.
import cli
import ./arguments {
  name_to_remove, position_named, property_named, read_sheet, source_from, statement_from,
}
import ./collection { Collection, Conjecture, is_removal }
import ./news
import ./report
import ./round { Effort }
import ./rows { is_addition, is_correction, starts_no_column }
import ./sheet { Sheet }
import ./spelling { in_line, normalized }
import ./store

pub type Command =
  | add(file: cli.FileOrDash, Search)      // add a CSV file's rows and labels, and search
  | correct(file: cli.FileOrDash, Search)  // replace saved values (? erases one), and search
  | remove(name: cli.AnyText)              // take one example out, with all of its values
  | search(Search)                         // search without new rows
  | state(text: cli.AnyText)               // enter a statement, such as "depth >= dim if cm"
  | proved(id: Text, source: Text)         // mark a standing conjecture as a theorem
  | reopen(id: Text)                       // make a theorem an ordinary conjecture again
  | list(Listing)                          // list the standing conjectures
  | theorems                               // list the theorems, with their sources
  | refuted(Listing)                       // list the refuted ones, with their counterexamples
  | show(id: Text)                         // show one by its number, with all its equality cases
  | export                                 // print the saved examples as CSV

pub data Search {
  budget: Size = 20_000,  // try at most this many formulas
  without: List<Text>,    // leave this property out of the search
}

pub data Listing {
  stated: Bool,  // only those that were entered with `state`
}

pub Search is cli.Cli { without as "--without PROPERTY" }

pub fn run(path: Path, command: Command) -> Text {
  // What's saved is what was loaded, with just the change that the command asks for.
  claim before store.to_file(now) {
    last store.from_file returned was and match command {
      :add(_, _) => last sheet.parse returned given
        and is_addition(now.examples, was.examples, given.rows)
        and now.remembers(was, _ => false)
      :correct(_, _) => last sheet.parse returned given
        and is_correction(now.examples, was.examples, given.rows)
        and starts_no_column(now.examples, was.examples)
        and now.remembers(was, name => given.rows.has(name))
      :remove(typed) => now.conjectures == was.conjectures
        and if was.examples.has(typed.text()) {
          is_removal(now.examples, was.examples, typed.text())
        } else {
          is_removal(now.examples, was.examples, normalized(typed.text()))
        }
      else => identical(now.examples, was.examples) and now.remembers(was, _ => false)
    }
  }

  // Only the conjecture that a command names is marked, and only `reopen` takes a mark off.
  claim before store.to_file(now) {
    last store.from_file returned was and match command {
      :proved(_, _) => last position_named returned at
        and last source_from returned source
        and now.conjectures
          == was.conjectures.with_item_at(at, Conjecture { ..was.conjectures[at], source })
      :reopen(_) => last position_named returned at
        and now.conjectures
          == was.conjectures.with_item_at(at, Conjecture { ..was.conjectures[at], source: none })
      :state(_) => last round.state returned at and now.keeps_marks(was, stated: at)
      else => now.keeps_marks(was, stated: none)
    }
  }

  // Whatever else a command does, it can't turn a theorem into a guess.
  claim before store.to_file(now) {
    last store.from_file returned was and every at, one in was.conjectures {
      if one.is_theorem() and command is not :reopen(_) {
        now.conjectures.get(at) is some(kept)
          and kept.is_theorem()
          and kept.statement == one.statement
      }
    }
  }

  // Only `add` saves a collection where it found no file.
  claim before store.to_file(_) {
    last store.from_file(contents) returned _ and (contents is not none or command is :add(_, _))
  }

  // No command starts an example called `name`, which is how a row of headings begins.
  claim before store.to_file(now) {
    last store.from_file returned was and (was.examples.has("name") or not now.examples.has("name"))
  }

  // A change is only reported once it's saved, and the other commands save nothing.
  claim if command is :add(_, _)
      | :correct(_, _)
      | :remove(_)
      | :search(_)
      | :state(_)
      | :proved(_, _)
      | :reopen(_) {
    fails or store.update(path: path) returned _
  } else {
    store.update never called
  }

  // The report of `correct`, and of no other command, goes by its file.
  claim if command is :correct(_, _) { news.describe never called }
  claim before news.describe_correction(sheet: reported) {
    command is :correct(_, _) and last sheet.parse returned given and identical(reported, given)
  }

  // The search gets the budget that was asked for.
  claim before round.conjecture(budget: allowed) {
    command is :add(_, asked) | :correct(_, asked) | :search(asked) and allowed == asked.budget
  }

  // A conjecture has just fallen only if it stood in the collection that was loaded.
  claim before round.conjecture(before: earlier) {
    last store.from_file returned was and earlier.conjectures == was.conjectures
  }

  match command {
    :add(file, options) => add(path, read_sheet(file), options)
    :correct(file, options) => correct(path, read_sheet(file), options)
    :remove(typed) => remove(path, typed.text())
    :search(options) => search(path, options)
    :state(text) => state(path, text.text())
    :proved(id, source) =>
      mark(path, id, (edit collection, at) => { collection.mark_proved(at, source_from(source)) })
    :reopen(id) => mark(path, id, (edit collection, at) => collection.reopen(at))
    :list(listing) => report.standing(store.load(path), only_stated: listing.stated)
    :theorems => report.theorems(store.load(path))
    :refuted(listing) => report.refuted(store.load(path), only_stated: listing.stated)
    :show(id) => {
      collection = store.load(path)
      report.in_full(collection, position_named(id, collection))
    }
    :export => sheet.write(store.load(path).examples)
  }
}

fn add(path: Path, given: Sheet, options: Search) -> Text {
  store.update(path, may_start: true, (edit collection) => {
    before = collection
    collection.add(given.rows)
    effort = rescue_and_search(edit collection, before, options)
    news.describe(before, collection, effort)
  })
}

fn correct(path: Path, given: Sheet, options: Search) -> Text {
  store.update(path, (edit collection) => {
    before = collection
    collection.correct(given.rows)
    effort = rescue_and_search(edit collection, before, options)
    news.describe_correction(given, before, collection, effort)
  })
}

fn search(path: Path, options: Search) -> Text {
  store.update(path, (edit collection) => {
    before = collection
    effort = rescue_and_search(edit collection, before, options)
    news.describe(before, collection, effort)
  })
}

fn rescue_and_search(edit collection: Collection, before: Collection, options: Search) -> Effort {
  without = options.without.map(typed => property_named(typed, collection))
  round.conjecture(edit collection, before, options.budget, without)
}

fn remove(path: Path, typed: Str) -> Text {
  store.update(path, (edit collection) => {
    name = name_to_remove(typed, collection)
    collection.remove(name)
    left = collection.examples.size
    "Removed {in_line(name)}.\n{left.with_noun("example", "examples")} saved.\n"
  })
}

// Enters a statement, and shows it and any new rescue.
fn state(path: Path, typed: Str) -> Text {
  store.update(path, (edit collection) => {
    known = collection.conjectures.size
    at = round.state(edit collection, statement_from(typed, collection))
    shown = collection.positions_where(other => other == at or other >= known)
    shown.map(position => report.in_full(collection, position)).join("")
  })
}

// Changes how one conjecture is marked, and shows it.
fn mark<E>(path: Path, id: Str, change: readonly fn(edit Collection, Int) fails E) -> Text {
  store.update(path, (edit collection) => {
    at = position_named(id, collection)
    change(edit collection, at)
    report.in_full(collection, at)
  })
}
