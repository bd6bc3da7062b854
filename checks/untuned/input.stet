// A position in packed bytes that nothing has checked yet, and the ways that reading them fails.

import hush
import leb128

pub type UnpackError = hush.UnpackError

pub type Input { pub readonly rest: [u8] }

pub fn Input.new(bytes: [u8]) -> Input { Input { rest: bytes } }

pub fn Input.is_empty(self) -> Bool { @rest.is_empty() }

pub fn Input.bytes(edit self, count: Size) -> [u8] {
  if count > @rest.size { fail UnpackError.truncated }
  taken = @rest[..count]
  @rest = @rest[count..]
  taken
}

// Reads a varint.
pub fn Input.number(edit self) -> Size {
  var at = 0
  number = leb128.read(@rest, edit at) else {
    fail if @rest.size < leb128.max_size { UnpackError.truncated } else { UnpackError.corrupt }
  }

  @rest = @rest[at..]
  Size.of(number) else fail UnpackError.corrupt
}
