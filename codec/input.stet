// A position in packed bytes that nothing has checked yet, and the ways that reading them fails.

import leb128
import ./proofs/format

pub type UnpackError = truncated | corrupt | unknown_version(u8) | too_large

pub UnpackError is Shown {
  fn text(self) -> Text {
    match self {
      :truncated => "the packed page is cut short"
      :corrupt => "the packed page is corrupt"
      :unknown_version(version) => "the packed page has an unknown format version, {version}"
      :too_large => "the page is larger than max_size"
    }
  }
}

pub type Input { pub readonly rest: [u8] }

pub fn Input.new(bytes: [u8]) -> Input { Input { rest: bytes } }

pub fn Input.is_empty(self) -> Bool { @rest.is_empty() }

pub inline fn Input.bytes(edit self, count: Size) -> [u8] {
  claim if succeeds { result.size == count }

  if count > @rest.size { fail UnpackError.truncated }
  taken = @rest[..count]
  @rest = @rest[count..]
  taken
}

// Reads a varint.
pub inline fn Input.number(edit self) -> Size {
  claim if succeeds { @rest.size < old @rest.size }
  claim if format.read_number(old @rest) is some(number) {
    succeeds and result == number.value and @rest == number.rest
  } else {
    fails
  }

  proof unfold format.read_number(@rest)

  // Nearly every number has one byte or two, and which is hard to predict, so those are read with
  // no branch between them. This is only for speed: `long_number` would give the same answer.
  if @rest.size >= 2 {
    (low, high) = (Int(@rest[0]), Int(@rest[1]))

    // A byte's top bit says that another follows, so the number ends here unless both have it.
    if low & high < 0x80 {
      // `-is_long` is all ones if the second byte is part of the number, and otherwise 0.
      is_long = low >> 7
      @rest = @rest[1 + is_long..]
      return (low & 0x7f) | ((high << 7) & -is_long)
    }
  }

  (number, size) = long_number(@rest)
  @rest = @rest[size..]
  number
}

// Returns a varint and its size.
fn long_number(bytes: [u8]) -> (Size, Size) {
  var at = 0
  number = leb128.read(bytes, edit at) else {
    fail if bytes.size < leb128.max_size { UnpackError.truncated } else { UnpackError.corrupt }
  }

  (Size.of(number) else fail UnpackError.corrupt, at)
}
