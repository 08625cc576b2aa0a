// Each file in a vault is one value in Stet's own encoding, and then its SHA-256, so that damage
// isn't restored, or taken for a backup that holds nobody.
import bytes { Bytes }
import sha256

const digest_size = 32

pub fn encode<T: Bytes<bytes.Anywhere>>(value: T) -> List<u8> { wrap(bytes.encode(value)) }

// Returns none if the file is damaged.
pub fn decode<T: Bytes<bytes.Anywhere>>(file: [u8]) -> T? { bytes.try_decode<T>(try unwrap(file)) }

fn wrap(take contents: List<u8>) -> List<u8> {
  digest = sha256.sha256(contents)
  contents.extend(digest)
  contents
}

fn unwrap(file: [u8]) -> [u8]? {
  size = try Size.of(file.size - digest_size)
  if file.ends_with(sha256.sha256(file[..size])) { file[..size] } else { none }
}

test "a file reads back, unless it was changed or cut" (contents: List<u8>, position: u16) {
  var file = wrap(contents)
  expect unwrap(file) == contents[..]

  at = Int(position) % file.size
  expect unwrap(file[..at]) is none
  file[at] ^= 1
  expect unwrap(file) is none
}
