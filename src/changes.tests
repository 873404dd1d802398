import ./samples { tree_of }

fn changes_of(before: Str, now: Str) -> Changes {
  found = difference.between(Frozen.of(tree_of(now)), Frozen.of(tree_of(before)))
  Changes.of(found.folders, moves.pair(found.gone, found.arrived))
}

// Returns the lines as the ticket writes them.
fn listed(before: Str, now: Str) -> Text {
  changes = changes_of(before, now)
  var lines = changes.lines.map(line => match line.place {
    :elsewhere => "{line.group.name} {line.bytes} elsewhere"
    :folder(names, mark) => {
      path = if names.is_empty() { "." } else { names.join("/") }
      "{line.group.name} {line.bytes} {path}/ {mark.map(it => it.name) else ""}".trim()
    }
  })

  if changes.has_unknown { lines.push("unknown") }
  lines.join(", ")
}

test "three folders that grew alike are all named" {
  expect listed(
    "video/raw/ home/ann/ logs/app.log=1 docs/n.txt=1",
    "video/raw/c.mov=700000000 home/ann/d.iso=650000000 logs/app.log=600000001 docs/n.txt=10000001",
  )
    == "grew 700000000 video/raw/, grew 650000000 home/ann/, grew 600000000 logs/, "
      + "grew 10000000 elsewhere"
}

test "a move doesn't hide the real growth" {
  expect listed(
    "projects/2025/a.bin=4000000000 projects/2025/b.bin=100000000 mail/inbox=1",
    "projects/ archive/2025/a.bin=4000000000 archive/2025/b.bin=100000000 mail/inbox=1900000001",
  ) == "grew 1900000000 mail/, moved 4100000000 archive/ new"
}

test "nor does a clear-out" {
  expect listed("old/x/a=2000000000 old/y/b=1000000000 logs/app.log=1", "logs/app.log=500000001")
    == "grew 500000000 logs/, shrank 3000000000 old/ removed"
}

test "5% is just enough for a line, and small gains add up to it" {
  expect listed(
    "home/ann/f=0 home/bob/f=0 home/cy/f=0 tmp/f=0",
    "home/ann/f=901 home/bob/f=30 home/cy/f=20 tmp/f=49",
  ) == "grew 901 home/ann/, grew 50 home/ rest, grew 49 elsewhere"
  expect listed("a/f=0 b/f=0", "a/f=951 b/f=50") == "grew 951 a/, grew 50 elsewhere"
}

test "a second copy is growth, and a renamed file is no change" {
  expect listed("a/f.dat=500 b/p.txt=70", "a/ b/q.txt=70 c/f.dat=500 d/f.dat=500")
    == "grew 500 d/ new, moved 500 c/ new"
}

test "what couldn't be read hasn't shrunk, been removed or moved" {
  expect listed("hr/pay.xls=800 pub/x.log=300 t.tmp=200", "hr? pub/pay.xls=800")
    == "grew 500 pub/, shrank 200 elsewhere, unknown"
  expect listed("a/b/x=9 a/c?", "") == "shrank 9 elsewhere, unknown"
  expect listed("a/b/x=9 a/c/x=5", "a/b/x=2 a/c?") == "shrank 7 a/b/, unknown"
  expect listed("a?", "a?") == "unknown"
}

test "ties go by path, and the top can have a line" {
  expect listed("b/ a/c/ a-z/", "b/f=5 a/f=5 a/c/f=5 a-z/f=5 f=5")
    == "grew 5 ./ rest, grew 5 a-z/, grew 5 a/ rest, grew 5 a/c/, grew 5 b/"
}

test "no line has 0 bytes" {
  expect listed("a/f=5 gone/ b/empty=0", "a/f=5 new/ c/empty=0 c/another=0") == ""
}

test "the largest sizes don't overflow" {
  most = Int.max_value()
  expect listed("a/f={most}", "b/g={most}") == "grew {most} b/ new, shrank {most} a/ removed"
  expect listed("a/f={most} b/", "a/g={most - 1} b/f=1") == "grew 1 b/, shrank 1 a/"
  expect listed("a/f={most} b/g=0", "b/f={most}") == "moved {most} b/"
}
