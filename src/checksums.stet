// Everything on disk is a line of JSON that follows its CRC-32C, so that damage is noticed.
import crc

const prefix_size = 9

fn prefix(payload: [u8]) -> Text { "{crc.crc32c(0, payload).hex(8)} " }

pub fn to_line(payload: Str) -> Text { "{prefix(payload)}{payload}\n" }

// Returns what a line holds, or none if it's damaged. It needn't have its line feed.
pub fn payload_of(line: [u8]) -> [u8]? {
  body = line.strip_suffix("\n") else line
  payload = try body.slice(prefix_size, body.size)
  if body.starts_with(prefix(payload)) { payload } else { none }
}

// Returns whether the bytes begin as a line with a JSON object does. A crash may have cut that
// short, or left zeros in place of the rest.
pub fn may_begin_line(bytes: [u8]) -> Bool {
  (written, _) = bytes.first_items(prefix_size + 1).cut(0)
  checksum = written.first_items(prefix_size - 1)
  checksum.all(byte => byte is '0'..='9' | 'a'..='f')
    and " \{".bytes.starts_with(written[checksum.size..])
}

expect to_line("123456789") == "e3069283 123456789\n"

test "a line reads back, but not once a byte has changed" (payload: Text, position: u16, byte: u8) {
  line = to_line(payload)
  expect payload_of(line) == payload.bytes
  var damaged = copy line.bytes
  damaged[Int(position) % line.size] = byte
  expect damaged == line.bytes or payload_of(damaged) is none
}
