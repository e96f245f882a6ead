// Wraps a run's bytes in one line of ASCII, which says what it is and shows any damage:
//
//     knobs-save:VERSION:BASE64:CHECKSUM
//
// The checksum is the CRC-32 of all that comes before its colon, in eight lowercase hex digits.

import codec
import crc
import unicode

const prefix = "knobs-save:"

// Raise this whenever an earlier release would refuse a save or go on from it differently, so that
// it says that it doesn't know the version. Every version from 1 up still has to be read.
const version = 2

pub type ResumeError =
  | not_a_save
  | unknown_version(Int)
  // It was cut short or changed.
  | damaged
  // Its checksum is right, but no tuner could have saved what it holds.
  | impossible_run

ResumeError is Shown {
  fn text(self) -> Text {
    match self {
      :not_a_save => "the text isn't a saved run"
      :unknown_version(found) => "the save has version {found}, which this release doesn't know"
      :damaged => "the save has been cut short or changed"
      :impossible_run => "the save doesn't describe a possible run"
    }
  }
}

pub fn wrap(contents: [u8]) -> Text {
  claim unwrap(result) == contents

  body = "{prefix}{version}:{codec.base64_with(contents, codec.base64_standard)}"
  "{body}:{checksum(body)}"
}

pub fn unwrap(text: Str) -> List<u8> fails ResumeError {
  line = unicode.trim(text)

  // The version is read first, since another may have a different layout or checksum.
  (digits, _) = (line.strip_prefix(prefix) else fail :not_a_save).cut(':')
  found = digits.to_int() else fail :damaged
  if not (1 <= found <= version) { fail :unknown_version(found) }

  (body, sum) = line.cut_last(':')
  if sum != checksum(body) { fail :damaged }
  (_, encoded) = body.cut_last(':')
  codec.from_base64_exact(encoded else fail :damaged, codec.base64_standard) else fail :damaged
}

fn checksum(body: Str) -> Text { Int(crc.crc32(0, body)).hex(8) }
