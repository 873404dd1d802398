import ./changes { Line }

test "a line has its fields between tabs, and no tab after the last" {
  lines: List<Line> = [
    Line { group: :grew, bytes: 1_000_000, place: :folder(["a b", "c"], :new) },
    Line { group: :grew, bytes: 9, place: :folder([], none) },
    Line { group: :shrank, bytes: 5, place: :elsewhere },
  ]

  expect text(Changes { lines, has_unknown: true })
    == "grew\t1000000\ta b/c/\tnew\ngrew\t9\t./\nshrank\t5\telsewhere\nunknown\n"
}

test "control characters, backslashes and invalid bytes are escaped, and other text isn't" {
  expect escape("a\tb\nc\r\\n\x1b[2J\x7f\u{85}é漢") == `a\tb\nc\r\\n\x1b[2J\x7f\xc2\x85é漢`
  expect escape(system.decode_file_name(['a', 0xff])) == `a\xff`
}

test "any name is safe to print, and isn't printed as another is" (
  name: List<u8>,
  other: List<u8>,
) {
  escaped = escape(system.decode_file_name(name))
  expect not escaped.chars.any(char => char.is_unsafe_to_print())
  expect (escaped == escape(system.decode_file_name(other))) == (name == other)
}
