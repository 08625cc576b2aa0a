// Each file in a vault ends with its SHA-256, so that damage isn't restored, or taken for a backup
// that holds nobody.
import sha256

const digest_size = 32

pub fn wrap(take contents: List<u8>) -> List<u8> {
  digest = sha256.sha256(contents)
  contents.extend(digest)
  contents
}

pub fn unwrap(file: [u8]) -> [u8]? {
  size = try Size.of(file.size - digest_size)
  if file.ends_with(sha256.sha256(file[..size])) { file[..size] } else { none }
}

test "a file reads back, unless it was changed or cut" (contents: List<u8>, position: u16) {
  var file = wrap(contents)
  expect unwrap(file) == contents[..]

  at = Int(position) % file.size
  expect unwrap(file[..at]) is none
  file[at] ^= 1
  expect unwrap(file) is none
}
