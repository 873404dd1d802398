import random
import ./listing { Listing }
import ./samples { listing_of, other_files, random_sketch }

fn judged(contents: [u8]) -> Beginning {
  var beginning = Beginning.new()
  beginning.add(contents)
  beginning
}

fn verdict_of(contents: [u8]) -> Verdict { judged(contents).verdict() }

test "only a file with no bytes is empty, and a near miss isn't a listing" {
  expect verdict_of("") == :empty
  for contents in other_files { expect verdict_of(contents) == :other }
}

fn space(edit rng: random.Rng) -> Text {
  ["", " ", "\r\n", "\t"][rng.below(4)].repeat(rng.below(3))
}

fn quoted(edit rng: random.Rng, text: Str) -> Text {
  var letters = ""
  for byte in text.bytes {
    letters.add(if rng.chance(0.2) { "\\u{Int(byte).hex(4)}" } else { "{Char(byte)}" })
  }

  "\"{letters}\""
}

// Writes the same JSON with its fields shuffled, spaces added and some letters escaped.
fn respelled(edit rng: random.Rng, node: json.Node) -> Text {
  var parts = List<Text>()
  text = match node.value() {
    :text(letters) => quoted(edit rng, letters)
    :list(items) => {
      for item in items { parts.push(respelled(edit rng, item)) }
      "[{parts.join(",")}{space(edit rng)}]"
    }
    :object(members) => {
      for member in members {
        name = "{space(edit rng)}{quoted(edit rng, member.name)}{space(edit rng)}"
        parts.push("{name}:{respelled(edit rng, member.value)}")
      }

      rng.shuffle(edit parts)
      "\{{parts.join(",")}}"
    }
    else => node.json()
  }

  "{space(edit rng)}{text}{space(edit rng)}"
}

test "a listing that opens is one, however it's spelled and in whatever pieces it comes" (
  seed: u64,
) {
  var rng = random.new(seed), beginning = Beginning.new()
  saved = listing_of(random_sketch(edit rng, 2))
  mark = if rng.chance(0.2) { byte_order_mark } else { "" }
  text = mark + respelled(edit rng, json.parse(saved.encode()).root())
  for piece in text.bytes.chunks(1 + rng.below(20)) { beginning.add(piece) }
  expect Listing.decode(text) == saved and beginning.verdict() == :listing
}

test "any listing that's saved is one" (saved: Listing) {
  expect verdict_of(saved.encode()) == :listing
}

test "a listing that opens is one, however long or odd its beginning is" {
  for (usual, odd) in [
    ("\{", "{" ".repeat(100_000)}\{"),
    ("/drive", `é\"}\\`.repeat(20_000)),
    ("X", "x".repeat(100_000)),
    (".000", ".{"0".repeat(1000)}"),
    (".000Z", "+01:00"),
    (`"1970-01-01T00:00:00.000Z"`, "5"),
    (`"1970-01-01T00:00:00.000Z"`, "-5.5"),
    (":7", ":-0"),
  ] {
    text = listing_of("X=7").encode().replace(usual, odd)
    expect Listing.decode(text) succeeds
    expect verdict_of(text) == :listing
  }
}

test "a listing that's cut anywhere past its first field's name is still one" {
  saved = listing_of(each("", "a=70 b?", "a/b=1")).encode()
  for end in 1..=saved.size {
    expect verdict_of(saved[..end]) == if end < `{"folder"`.size { :other } else { :listing }
  }
}

test "damage counts up to the end of the first row, and no further" {
  saved = listing_of("a=7 b=8").encode()
  first_row_end = listing_of("a=7").encode().trim_suffix("]}").size
  for at in 0..saved.size {
    damaged = concat([saved[..at], "\x00", saved[at + 1..]])
    expect verdict_of(damaged) == if at < first_row_end { :other } else { :listing }
  }
}

test "it doesn't wait for the end of a word or a text that no listing has" {
  for (start, filler) in [
    ("", "\x00"),
    ("", "7"),
    (`"`, "a"),
    (`{"`, "a"),
    (`{"folder":`, "7"),
    (`{"folder":"`, "\x00"),
    (`{"rows":"`, "a"),
  ] {
    expect judged(start + filler.repeat(1000)).next == :nothing(:other)
  }
}
