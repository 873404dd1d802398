import ./samples { compared, find }

// Returns all that's said about the item named a.
fn described(before: Str, now: Str) -> Text {
  node = find(compared(before, now), "a")
  change = change_text(node, Moment.epoch()).replace(" since 1970-01-01 00:00 UTC", "")
  "{title(node, 20)} | {figures(node).join(" ")} | {details(node)} | {change}"
}

const unknown = "Change unknown: a scan didn't see all of it"

test "what both scans read has its size and its change" {
  expect described("a=5", "a=8") == "▲a | 8 B +3 B | 8 bytes | Grew by 3 B"
  expect described("a/x=9", "a/x=2") == "▼a/ | 2 B -7 B | 2 bytes in 1 file | Shrank by 7 B"
  expect described("a=5", "a=5") == "a | 5 B | 5 bytes | No change in size"
}

test "what can't be read now has a size and a change that are unknown" {
  expect described("a/x=9", "a?") == "?a/ | unknown | size unknown: it couldn't be read | {unknown}"
  partly = "?a/ | ≥2 B | 2 bytes in 1 file, plus what couldn't be read | {unknown}"
  expect described("a/x=9", "a?/x=2") == partly
  expect described("a/x=9 a/y=9", "a/x=2 a/y?") == partly
}

test "what couldn't be read before has an exact size, but not an exact change" {
  expect described("a?", "a/x=2") == "?a/ | 2 B | 2 bytes in 1 file | {unknown}"
  expect described("a?/x=1", "a/x=2")
    == "?▲a/ | 2 B +1 B? | 2 bytes in 1 file | Grew by 1 B, in what both scans saw"
}

test "a file that couldn't be measured has no slash, and its change is unknown" {
  expect described(each("", "a=9", "a=?", "a?", "a/x=9"), "a=?")
    == "?a | unknown | size unknown: it couldn't be read | {unknown}"
  expect described("a=?", "a=2") == "?a | 2 B | 2 bytes | {unknown}"
}
