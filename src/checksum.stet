// A header that shows whether a file is as it was written. It has a signature, the size of the body
// that follows, and the body's CRC-32.
import crc

const header_size = 16

pub fn with_header(body: [u8]) -> List<u8> {
  claim intact_body(result) == body

  header_for(body) + body
}

// Returns none if the header doesn't match the rest of the file.
pub fn intact_body(contents: [u8]) -> [u8]? {
  if contents.size < header_size { return none }
  body = contents[header_size..]
  if contents[..header_size] == header_for(body) { body } else { none }
}

// A changed header no longer matches the body, and a changed body has another CRC.
pub proof fn shows_change(contents: [u8], at: Int, byte: u8) {
  require intact_body(contents) is not none, 0 <= at < contents.size, byte != contents[at]
  claim intact_body(contents.with_item_at(at, byte)) is none

  body = contents[header_size..]
  if at >= header_size { crc.crc32_shows_change(0, body, at - header_size, byte) }
}

fn header_for(body: [u8]) -> List<u8> {
  claim result.size == header_size and result.le32(12) == crc.crc32_of(0, body)

  var header = copy "CONJ".bytes
  header.put_le64(u64(body.size))
  header.put_le32(crc.crc32(0, body))
  header
}
