import ./samples { find, listing_of, tree_of }

fn with_rows(take rows: List<Row>) -> Listing {
  Listing { folder: "/drive", scanned: Moment.epoch(), rows }
}

test "a folder adds up its files, and lists the largest first" {
  top = tree_of("a=1 docs/b=10 docs/old/c=100 empty/ z=50")
  expect top.name == "/drive" and top.bytes == 161 and top.files == 4 and top.is_complete
  expect top.children.map(child => "{child.name}={child.bytes}").join(" ")
    == "docs=110 z=50 a=1 empty=0"
}

test "the folders around an unreadable one are incomplete, and those beside it aren't" {
  top = tree_of("home/ann?/seen=5 home/bob/b=10")
  expect top.bytes == 15 and not top.is_complete and not find(top, "home").is_complete
  expect find(top, "home/ann").kind is :unreadable(_) and find(top, "home/bob").is_complete
}

test "a listing is saved as JSON" {
  expect listing_of("a/b=7 c? d=?").encode()
    == `{"folder":"/drive","scanned":"1970-01-01T00:00:00.000Z","rows":[`
      + `{"depth":1,"name":"a","found":"folder"},{"depth":2,"name":"b","found":{"file":7}},`
      + `{"depth":1,"name":"c","found":"unreadable"},{"depth":1,"name":"d","found":"unmeasured"}]}`
}

test "a skipped folder is saved as a row, but isn't in the tree and leaves it complete" {
  expect listing_of("a!").encode().ends_with(`"rows":[{"depth":1,"name":"a","found":"skipped"}]}`)
  expect tree_of("a! docs/a! docs/b=10 only/a!") == tree_of("docs/b=10 only/")
  expect tree_of("a!").is_complete
}

test "a listing reads back as it was saved" (rows: List<Row>) {
  saved = with_rows(rows)
  expect Listing.decode(saved.encode()) == saved
}

test "a listing that's cut short anywhere is refused" {
  saved = listing_of("a/b=70 c? d=12").encode()
  for end in 0..saved.size { expect Listing.decode(saved.bytes[..end]) fails _ }
}

test "a listing with a byte of its structure missing or changed is refused" {
  saved = listing_of("X/Y=7 Z?").encode().replace("/drive", "/")
  for at, byte in saved.bytes {
    // Another name is still a listing, and nothing can tell that it was changed.
    if "/XYZ".has(byte) { continue }
    expect Listing.decode(concat([saved[..at], "#", saved[at + 1..]])) fails _
    if not byte.is_digit() { expect Listing.decode(saved[..at] + saved[at + 1..]) fails _ }
  }
}

test "a listing without one of its fields, with a wrong depth or with more after it is refused" {
  saved = listing_of("a=7").encode()
  for (sound, damaged) in [
    (`"folder":"/drive",`, ""),
    (`,"rows":[{"depth":1,"name":"a","found":{"file":7}}]`, ""),
    (`,"found":{"file":7}`, ""),
    (`"depth":1`, `"depth":0`),
    (`"depth":1`, `"depth":10001`),
    ("]}", `],"rows":[]}`),
    (saved[..], (saved + saved)[..]),
  ] {
    expect Listing.decode(saved.replace(sound, damaged)) fails _
  }
}

test "a negative size is refused" {
  expect Listing.decode(listing_of("a=7").encode().replace(":7", ":-7")) fails _
}

test "rows that don't make a tree are refused" {
  file = Row { depth: 1, name: "a", found: :file(1) }
  below = Row { depth: 2, name: "b", found: :file(1) }
  expect with_rows([below]).to_tree() fails Damage.outside_any_folder("b")
  expect with_rows([file, below]).to_tree() fails Damage.outside_any_folder("b")
  unmeasured = Row { ..file, found: :unmeasured }
  expect with_rows([unmeasured, below]).to_tree() fails Damage.outside_any_folder("b")
  skipped = Row { ..file, found: :skipped }
  expect with_rows([skipped, below]).to_tree() fails Damage.outside_any_folder("b")
  expect with_rows([skipped, file]).to_tree() fails Damage.listed_twice("a")
  expect with_rows([file, file]).to_tree() fails Damage.listed_twice("a")
}

test "sizes that add up to more than an Int are refused" {
  expect tree_of("a={Int.max_value()} b=0").bytes == Int.max_value()
  expect tree_of("a={Int.max_value()} b=1") fails tree.TooLarge {}
}

test "the deepest listing fits on the stack" {
  rows = List.filled_by(max_levels, index => Row { depth: index + 1, name: "a", found: :folder })
  expect with_rows(rows).to_tree().is_complete
}
