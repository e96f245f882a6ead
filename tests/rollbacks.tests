// Checks that an earlier release either knows all that a save holds, or can tell by its version
// that it doesn't. A release refuses a field or a case that it doesn't know as a forgery.

import bytes
import codec
import knobs { Setting, Tuner }
import ./helpers { dials }

fn version_of(save: Str) -> Int {
  save.split(':').list()[1].to_int() else panic("it has a version")
}

fn contents_of(save: Str) -> List<u8> {
  codec.from_base64(save.split(':').list()[2]) else panic("a save's third part is base64")
}

test "the release from before multiple_of isn't given one under its own version" {
  settings = each(dials(1), [Setting.whole("block", 4096, 131072, 8192, multiple_of: 4096)])
  save = Tuner.new(settings, :minimize).save()
  has_multiple_of = bytes.may_have_name(contents_of(save), bytes.number_of_name("multiple_of"))
  expect version_of(save) > 1 or not has_multiple_of
}
