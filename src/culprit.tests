import ./samples { compared }

fn blamed(before: Str, now: Str) -> Text? {
  culprit = try find(Frozen.of(compared(before, now)))
  culprit.trail[1..].map(node => copy node.name).join("/")
}

test "it goes as deep as more than half of the growth does" {
  expect blamed("big/x=9000", "big/x=9010 a/b/c/x=51 a/b/x=9 a/x=30") == "a/b/c"
  expect blamed("big/x=9000", "big/x=9010 a/b/c/x=50 a/b/x=10 a/x=30") == "a/b"
}

test "it stops at the folder that holds a file that grew" {
  expect blamed("logs/app.log=1", "logs/app.log=100") == "logs"
}

test "growth that's spread evenly belongs to the folder around it" {
  expect blamed("", "a/x=10 b/x=10") == ""
  expect blamed("", "home/a/x=10 home/b/x=10") == "home"
}

test "nothing is blamed if the total didn't grow" {
  expect blamed("a/x=5", "a/x=5") is none and blamed("a/x=5", "b/x=4") is none
  expect blamed("a?", "a/x=900") is none
}

test "a large removal doesn't put the blame on a small folder" {
  expect blamed("old/x=98", "a/x/f=40 a/y/f=30 a/z/f=30 tiny/in/deep/f=3") == "a"
}

test "backups that replace each other don't take the blame from real growth" {
  expect blamed("backups/monday/x=900", "backups/tuesday/x=900 mail/x=20") == "mail"
}

test "a removal beside the culprit doesn't hide it" {
  expect blamed("a/old/x=50", "a/new/x=80 b/x=35 c/x=35") == "a/new"
}

test "an unreadable folder doesn't hide the culprit" {
  expect blamed("home/ann/x=9000 lost?", "home/ann? home/bob/iso/x=70 lost?") == "home/bob/iso"
}

const folders = ["a", "a/a", "a/a/a", "a/b", "b", "b/a", "c"]

test "when nothing shrinks, it's the deepest folder with more than half" (added: [u8; 7]) {
  total = added.sum(bytes => Int(bytes))
  var deepest: Text? = if total > 0 { "" } else { none }
  for folder in folders {
    var within = 0
    for at, other in folders {
      if "{other}/".starts_with("{folder}/") { within += added[at] }
    }

    if 2 * within > total { deepest = folder }
  }

  now = List.filled_by(7, at => "{folders[at]}/file={added[at]}").join(" ")
  expect blamed("", now) == deepest
}
