test "a value is read by its name and its kind" {
  values = Values {
    entries: [Entry { name: "rate", value: :real(0.5) }, Entry { name: "depth", value: :whole(3) }],
  }

  expect values.real("rate") == 0.5 and values.whole("depth") == 3
  expect "{values}" == "rate=0.5 depth=3"
  expect values.get("width") is none
  expect values.real("width") fails :unknown("width")
  expect values.whole("width") fails :unknown("width")
  expect values.real("depth") fails :not_real("depth")
  expect values.whole("rate") fails :not_whole("rate")
}

test "a name has to match exactly" {
  names = ["rate_2", "Rate", "rate ", "", "rate"]
  values = Values { entries: List.filled_by(5, i => Entry { name: names[i], value: :whole(i) }) }
  for i, name in names { expect values.whole(name) == i }
}
