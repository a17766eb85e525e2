import ./examples { version }

test "versions compare as numbers" {
  texts = ["0", "0.0.1", "1.9", "1.9.999999", "1.10", "9", "10", "999999.999999.999999"]
  at = each(1..texts.size)
  expect version(texts[at - 1]).rank < version(texts[at]).rank
  expect "{version(texts[at])}" == texts[at]
}

expect version(each("10.0", "10.0.0", "010")) == version("10")

expect Version.parse(each("", ".", "1.", "1..2", "-1", "+1", " 1", "v1", "1.2.3.4", "1000000"))
  is none

test "a version reads back from its text" (original: Version) {
  expect Version.parse("{original}") == original
}
