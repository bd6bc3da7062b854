// A position in packed bytes that nothing has checked yet, and the ways that reading them fails.

import leb128

pub type UnpackError = truncated | corrupt | unknown_version(u8) | too_large

pub UnpackError is Shown {
  fn text(self) -> Text {
    match self {
      :truncated => "the packed page is cut short"
      :corrupt => "the packed page is corrupt"
      :unknown_version(version) => "the packed page has an unknown format version, {version}"
      :too_large => "the page is larger than max_size"
    }
  }
}

pub type Input { pub readonly rest: [u8] }

pub fn Input.new(bytes: [u8]) -> Input { Input { rest: bytes } }

pub fn Input.is_empty(self) -> Bool { @rest.is_empty() }

pub fn Input.bytes(edit self, count: Size) -> [u8] {
  claim if succeeds { result.size == count }

  if count > @rest.size { fail UnpackError.truncated }
  taken = @rest[..count]
  @rest = @rest[count..]
  taken
}

// Reads a varint.
pub fn Input.number(edit self) -> Size {
  var at = 0
  number = leb128.read(@rest, edit at) else {
    fail if @rest.size < leb128.max_size { UnpackError.truncated } else { UnpackError.corrupt }
  }

  @rest = @rest[at..]
  Size.of(number) else fail UnpackError.corrupt
}
