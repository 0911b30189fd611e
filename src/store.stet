// The file that holds a collection.
import bytes { Bytes }
import io
import ./checksum
import ./collection { Collection, Conjecture }
import ./example { Examples }

data Saved { examples: Examples, conjectures: List<Conjecture> }

Saved is Bytes { is_saved = true }

pub data Damaged {}

pub fn Damaged.text_for(self, path: Path) -> Text { "{path} is damaged, or isn't a collection" }

pub fn load(path: Path) -> Collection { decode(io.read(path)) }

// Changes the saved collection while other runs wait, or starts one if that's allowed. Returns the
// change's report once it's saved. A change that fails saves nothing.
pub fn update<E>(
  path: Path,
  may_start: Bool = false,
  change: readonly fn(edit Collection) -> Text fails E,
) -> Text {
  // The file is only written by one `io.update`, which is whole or nothing, and takes turns.
  claim never uses files except [files.read, io.update]
  claim io.update.calls.size <= 1
  claim if succeeds { io.update(path: path) returned _ }

  // Where no file could be made, `io.update` would report that, and not that it's missing.
  if not may_start and io.stat(path) is none { fail io.error(path, :missing) }

  var report = ""
  io.update(path, contents => {
    claim if succeeds { last to_file returned saved and result == saved }
    claim before from_file(read) { read == contents }

    // The file may be moved at any time, and then this is called again.
    if not may_start and contents is none { fail io.error(path, :missing) }
    var collection = from_file(contents)
    report = change(edit collection)
    to_file(collection)
  })

  report
}

fn from_file(contents: [u8]?) -> Collection {
  if contents is some(saved) { decode(saved) } else { Collection.new() }
}

fn to_file(collection: Collection) -> List<u8> {
  // The next run finds what this one saved.
  claim from_file(result) == collection

  body = encode(Saved { examples: collection.examples, conjectures: collection.conjectures })
  spec read_back = bytes.try_decode<Saved>(body)?.examples else collection.examples
  prove every one in collection.conjectures { one.agrees_with(read_back) } by {
    one.agrees_with_equal(collection.examples, read_back)
  }

  checksum.with_header(body)
}

// No change to one byte of a saved file lets it be read, as this collection or any other.
pub proof fn changed_byte_is_refused(collection: Collection, at: Int, byte: u8) {
  spec contents = to_file(collection)
  claim if 0 <= at < contents.size and byte != contents[at] {
    decode(contents.with_item_at(at, byte)) fails Damaged
  } by {
    checksum.shows_change(contents, at, byte)
  }
}

pub proof fn short_file_is_refused(collection: Collection, size: Int) {
  spec contents = to_file(collection)
  claim if 0 <= size < contents.size { decode(contents[..size]) fails Damaged }
}

fn encode(saved: Saved) -> List<u8> {
  claim bytes.try_decode<Saved>(result) == saved

  var contents = List<u8>()
  bytes.encode_deep_to(saved, edit contents) catch TooDeep(_) {
    panic("a formula is short, or was read from this format")
  }

  contents
}

fn decode(contents: [u8]) -> Collection {
  body = body_of(contents) else fail Damaged {}
  saved = bytes.try_decode<Saved>(body) else fail Damaged {}
  Collection.restore(saved.examples, saved.conjectures) else fail Damaged {}
}

// Earlier versions saved a body with no header. Each of those files starts with these bytes, which
// name the fields of Saved, and no one damaged byte can make a header look like them.
const start_without_header: [u8] = [0x82, 0xce, 0xc4, 0xe2, 0xe2]

fn body_of(contents: [u8]) -> [u8]? {
  if contents.starts_with(start_without_header) { contents } else { checksum.intact_body(contents) }
}
