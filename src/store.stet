// The file that holds a collection.
import bytes { Bytes }
import io
import ./collection { Collection, Conjecture }
import ./example { Examples }

data Saved { examples: Examples, conjectures: List<Conjecture> }

Saved is Bytes { is_saved = true }

pub data Damaged {}

pub fn load(path: Path) -> Collection { decode(io.read(path)) }

pub data Revision { before: Collection, after: Collection }

// Changes the saved collection, or starts one, while other runs wait. A failure saves nothing.
pub fn update<E>(path: Path, change: readonly fn(edit Collection) fails E) -> Revision {
  var before = Collection.new(), after = Collection.new()
  io.update(path, contents => {
    before = if contents is some(saved) { decode(saved) } else { Collection.new() }
    after = before
    change(edit after)
    encode(Saved { examples: after.examples, conjectures: after.conjectures })
  })

  Revision { before, after }
}

fn encode(saved: Saved) -> List<u8> {
  var contents = List<u8>()
  bytes.encode_deep_to(saved, edit contents) catch TooDeep(_) {
    panic("a formula is short, or was read from this format")
  }

  contents
}

fn decode(contents: [u8]) -> Collection {
  saved = bytes.try_decode<Saved>(contents) else fail Damaged {}
  Collection.restore(saved.examples, saved.conjectures) else fail Damaged {}
}
