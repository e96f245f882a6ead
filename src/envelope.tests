// The checksums are from Python's zlib.crc32.
const hello = "knobs-save:2:aGVsbG8=:4ae03da5"

expect wrap("hello") == hello
expect unwrap("knobs-save:1:aGVsbG8=:a1d786a6") == "hello"

test "any bytes come back, whatever whitespace is around their line" (contents: List<u8>) {
  space = each("", "\n", " \t\r\n", "\u{b}\u{a0}\u{2028}")
  expect unwrap(space + wrap(contents) + space) == contents
}

test "a refusal says what's wrong with the text" {
  expect unwrap(each("", "hello", "1:aGVsbG8=")) fails :not_a_save
  expect unwrap(
    each(hello[..hello.size - 1], hello.replace("aG", "aH"), hello + hello)
  ) fails :damaged

  expect "{ResumeError.not_a_save}" == "the text isn't a saved run"
  expect "{ResumeError.damaged}" == "the save has been cut short or changed"
  expect "{ResumeError.impossible_run}" == "the save doesn't describe a possible run"
}

test "an unknown version is refused as such, whatever follows it" {
  expect unwrap(each(hello.replace(":2:", ":12:"), "knobs-save:12:new")) fails :unknown_version(12)
  expect unwrap(hello.replace(":2:", ":0:")) fails :unknown_version(0)
  expect "{ResumeError.unknown_version(3)}"
    == "the save has version 3, which this release doesn't know"
}
