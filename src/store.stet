// The file that holds a collection.
import bytes { Bytes }
import io
import ./collection { Collection, Conjecture }
import ./example { Examples }

data Saved { examples: Examples, conjectures: List<Conjecture> }

Saved is Bytes { is_saved = true }

pub data Damaged {}

pub fn load(path: Path) -> Collection { decode(io.read(path)) }

// Changes the saved collection, or starts one, while other runs wait. Returns the change's report
// once it's saved. A change that fails saves nothing.
pub fn update<E>(path: Path, change: readonly fn(edit Collection) -> Text fails E) -> Text {
  var report = ""
  io.update(path, contents => {
    var collection = if contents is some(saved) { decode(saved) } else { Collection.new() }
    report = change(edit collection)
    encode(Saved { examples: collection.examples, conjectures: collection.conjectures })
  })

  report
}

fn encode(saved: Saved) -> List<u8> {
  var contents = List<u8>()
  bytes.encode_deep_to(saved, edit contents) catch TooDeep(_) {
    panic("a formula is short, or was read from this format")
  }

  contents
}

fn decode(contents: [u8]) -> Collection {
  saved = bytes.try_decode<Saved>(contents) else fail Damaged {}
  Collection.restore(saved.examples, saved.conjectures) else fail Damaged {}
}
