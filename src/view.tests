// A Session runs the view with no terminal.
import time
import ./comparison { Snapshot }
import ./samples { many_files, tree_of }
import ./tree

fn app_for(sketch: Str) -> App { App.new(tree_of(sketch)) }

pub fn draw(edit session: ui.Session, edit app: App) -> tui.Frame {
  session.render((edit provider) => with ui.View = edit provider { show(edit app) })
}

fn render(take app: App, keys: Str = "", size: (Int, Int) = (48, 13)) -> tui.Frame {
  var session = ui.Session.new(size)
  session.send_keys(keys, uses_alt: false)
  draw(edit session, edit app)
}

const readme: [u8] = embed "../README.md"

const drive = "docs/a.txt=3000 docs/b.txt=2000 film.mp4=4000 {many_files(9, 100)} locked?"

test "the map shows nested boxes, the gathered block and what's unknown" {
  expect render(app_for(drive)).text().trim_end() == """
    /drive/                                  ≥9.9 kB
    ╔docs/ 5.0 kB═════════╗┌film.mp4─────────┐┌×9──┐
    ║┌a.txt──────┐┌b.txt─┐║│                 ││    │
    ║│           ││      │║│                 ││    │
    ║│           ││      │║│                 ││900B│
    ║│  3.0 kB   ││2.0 kB│║│     4.0 kB      ││    │
    ║│           ││      │║│                 ││    │
    ║│           ││      │║│                 │└────┘
    ║│           ││      │║│                 │┌?lo…┐
    ║└───────────┘└──────┘║│                 ││░░░░│
    ╚═════════════════════╝└─────────────────┘└────┘
    docs/  5,000 bytes in 2 files
    ←↑↓→ move  enter zoom in  esc zoom out  t top  …
    """
}

test "README.md's picture is the top of its example's map" {
  monday = time.parse("2027-01-04T09:00:00Z") else panic("it's a time")
  now = Snapshot { top: tree_of("docs/a.txt=5000 video/clip.mp4=6000"), scanned: monday + 1m }
  older = Snapshot { top: tree_of("docs/a.txt=3000 video/clip.mp4=6000"), scanned: monday }
  app = App.comparing(Comparison.of(now, older))
  expect render(app).text().starts_with("/drive/docs/ ")
  lines = render(app, "t", (76, 12)).text().lines()
  expect readme.contains(lines.map(line => "    {line.trim_end()}\n").join(""))
}

test "a sliver that holds the small files is still labeled" {
  frame = render(app_for("big=1000000 a=1 b=1 c=1"), size: (80, 24))
  last_column = frame.text().lines().map(line => "{line.char_list().get(79) else ' '}")
  expect last_column.join("").contains("3 small items")
}

test "an empty folder is drawn as itself" { expect render(app_for("")).text().contains("0 B") }

test "a name can't send a command to the terminal, or push its neighbor aside" {
  plain = render(app_for("a=5 b=5")).text().lines()
  for name in ["\x1b[2J\x07", "漢".repeat(40)] {
    odd = render(app_for("{name}=5 b=5")).text()
    expect not odd.contains("\x1b") and odd.lines()[2..11] == plain[2..11]
    expect tui.display_width(odd.lines()[1].cut('b').0) == tui.display_width(plain[1].cut('b').0)
  }
}

test "every cell of the map is painted, at any size" (columns: u8, rows: u8) {
  size = (Int(columns % 100), Int(rows % 40))
  lines = render(app_for(drive), size: size).runs()
  for row in 1..size.1 - 2 {
    expect tui.row_width(lines[row]) == size.0
    expect lines[row].all(run => run.style.background is not :usual)
  }
}

const right = "\x1b[C"
const left = "\x1b[D"
const up = "\x1b[A"
const down = "\x1b[B"

// Returns the header's path, and the line about the selection.
fn place_after(keys: Str, sketch: Str = drive) -> Text {
  text = render(app_for(sketch), keys).text()
  "{text.cut_text("  ").0} | {text.lines()[11]}"
}

test "the arrows move the selection, and stop at the edge" {
  expect place_after(right) == "/drive/ | film.mp4  4,000 bytes"
  expect place_after(right.repeat(5)) == "/drive/ | 9 small items  900 bytes in 9 files"
  expect place_after(right + right + down) == "/drive/ | locked/  size unknown: it couldn't be read"
  expect place_after(right + right + down + up + left) == place_after(right)
  expect ui.highlighted_text(render(app_for(drive), right)).trim() == "film.mp4"
}

test "Enter zooms in, and Esc, Backspace and t zoom out" {
  expect place_after("\r") == "/drive/docs/ | a.txt  3,000 bytes"
  expect place_after("\r\r\r\r") == "/drive/docs/a.txt | a.txt  3,000 bytes"
  expect place_after("\r\r\x7f") == place_after("\r")
  expect place_after(right + "\r\x1b") == place_after(right)
  expect place_after("\r\rt\x7f") == place_after("")
}

test "a gathered block opens, and isn't part of its items' paths" {
  expect place_after(right + right + "\r") == "/drive/9 small items | f0  100 bytes"
  expect place_after(right + right + "\r\r") == "/drive/f0 | f0  100 bytes"
}

test "a long path keeps its end" {
  expect place_after("\r\r\r", "the_first_long_name/the_second_long_name/third/a=1")
    == "…/the_second_long_name/third/ | a  1 byte"
}

test "the screen doesn't depend on the size that the terminal had before" (
  earlier: (u8, u8),
  columns: u8,
  rows: u8,
) {
  keys = each("", "\r\r\r")
  size = (Int(columns % 100), 4 + Int(rows % 30))
  var app = app_for("the_first_long_name/the_second_long_name/third/a=1 b=1")
  var session = ui.Session.new((1 + Int(earlier.0 % 100), 4 + Int(earlier.1 % 30)))
  session.send_keys(keys)
  _ = draw(edit session, edit app)
  session.resize(size)
  resized = draw(edit session, edit app)
  expect resized.text() == render(app, size: size).text()
}

fn comparing(before: Str, now: Str) -> App {
  App.comparing(
    Comparison.of(
      Snapshot { top: tree_of(now), scanned: Moment.epoch() + 48h },
      Snapshot { top: tree_of(before), scanned: Moment.epoch() + 90m },
    )
  )
}

fn background_of(frame: tui.Frame, title: Str) -> (u8, u8, u8) {
  for row in frame.runs() {
    for run in row {
      if run.text.contains(title) and run.style.background is :rgb(red, green, blue) {
        return (red, green, blue)
      }
    }
  }

  panic("{title} isn't in {frame.text()}")
}

test "growth is red, more so for what's new, and shrinkage is blue" {
  app = comparing("more=90 less=200 same=100", "more=100 new=100 less=100 same=100")
  frame = render(app, left + up)
  more = background_of(frame, "▲more")
  less = background_of(frame, "▼less")
  same = background_of(frame, "same")
  expect background_of(frame, "▲new").0 > more.0 and more.0 > 2 * Int(more.2)
  expect less.2 > 2 * Int(less.0) and same.0 < 60 and same.2 < 60
  expect ["+10 B", "+100 B", "-100 B"].all(figure => frame.text().contains(figure))
  expect frame.text().contains("Grew by 10 B since 1970-01-01 01:30 UTC")
}

test "nothing on the screen says that an unreadable folder has shrunk" {
  app = comparing("home/ann/x=9000 home/bob/x=500", "home/ann? home/bob/x=500")
  text =
    render(app, each("", "\r", "\r" + right + down, "\r" + right + down + "\r"), (80, 24)).text()
  expect text.contains("?") and not text.contains("▼") and not text.contains("Shrank")
  expect not text.replace("1970-01-01", "").contains("-")
  expect render(app, "t").text().contains("unknown")
}

test "a folder around an unreadable one is drawn as unknown, though the rest of it shrank" {
  app = comparing("home/ann/x=9000 home/bob/x=900", "home/ann? home/bob/x=500")
  frame = render(app, "t", (80, 24))
  expect frame.text().contains("?home/ ≥500 B═") and frame.text().contains("UTC unknown")
  home = background_of(frame, "?home/")
  bob = background_of(frame, "▼bob/")
  expect home.0 > home.1 and home.2 > home.0 and bob.2 > 2 * Int(bob.0)
}

test "growth beside an unreadable folder is shown as partial" {
  text = render(comparing("a/x? a/y=5", "a/x? a/y=25"), "t", (80, 24)).text()
  expect text.contains("?▲a/ ≥25 B +20 B?") and text.contains("in what both scans saw")
}

test "the header is about the folder on the map, and the lines below about the selection" {
  app = comparing("a/lost/x=50 a/y=5 b=900", "a/lost? a/y=25 b=800")
  lines = render(app, "t" + right + "\r" + right + down, (80, 24)).text().lines()
  expect lines[0].words().list() == ["/drive/a/", "≥25", "B", "+20", "B?"]
  expect lines[21] == "lost/  size unknown: it couldn't be read"
  expect lines[22] == "Change since 1970-01-01 01:30 UTC unknown: a scan didn't see all of it"
}

test "a listing that's newer, or of another folder, gets a warning" {
  now = Snapshot { top: tree_of("a/x=1"), scanned: Moment.epoch() }
  newer = Snapshot { ..now, scanned: Moment.epoch() + 1s }
  other = Snapshot { ..now, top: samples.find(now.top, "a") }
  screens = [newer, other, now].map(older => render(App.comparing(Comparison.of(now, older))))
  expect screens[0].text().contains("is the newer of the two")
  expect screens[1].text().contains("The --since listing is of a")
  expect not screens[2].text().contains("--since")
}

test "a long warning wraps, and leaves room for the others and the map" {
  now = Snapshot { top: tree_of("a/x=1"), scanned: Moment.epoch() }
  older = Snapshot {
    top: tree.Node.holding("/new\nline/{"long/".repeat(20)}drive", :folder, []),
    scanned: Moment.epoch() + 1s,
  }

  skipped = List.filled_by(1000, index => "name{index}")
  lines = render(App.comparing(Comparison.of(now, older, skipped)), size: (80, 24)).text().lines()
  expect lines[1] == "The --since listing is the newer of the two"
  expect lines[2] + lines[3] == "The --since listing is of /new\\nline/{"long/".repeat(20)}drive"
  expect lines[4].starts_with("The --since listing skipped name0, ") and lines[6].ends_with("…")
  expect lines[7].starts_with("╔") and lines[23].ends_with("q quit")
}

test "it starts at the folder that explains the growth, and g goes back there" {
  app = comparing("big/x=900000 a/b/old=500", "big/x=900020 a/b/old=500 a/b/new=80 c=0 d=0")
  start = render(app, size: (80, 24))
  expect start.text().starts_with("/drive/a/b/ ") and ui.highlighted_text(start).trim() == "▲new"
  expect start.text().contains("This folder explains 80% of the 100 B of growth")

  top = render(app, "t", (80, 24)).text()
  expect top.starts_with("/drive/ ") and top.contains("3 small items  580 bytes")
  expect top.contains("Grew by 80 B") and not top.contains("explains")
  expect render(app, "t" + left + "\rg", (80, 24)).text() == start.text()
}

test "the jump says so when no one folder is to blame" {
  for (before, now, message) in [
    ("a/x=5", "a/x=4", "No net growth, so there's nothing to jump to"),
    ("a/x=5", "a?", "No net growth seen, so there's nothing to jump to"),
    ("", "a/x=5 b/x=5", "No folder in here explains most of the 10 B of growth"),
    ("b/x=5", "a/x=9", "This folder grew by 9 B, more than the 4 B of growth overall"),
  ] {
    expect render(comparing(before, now), size: (80, 24)).text().contains(message)
  }
}

test "g does nothing without an older listing" { expect place_after("\rg") == place_after("\r") }

test "a figure that's too wide is shortened, or moved to the bottom edge" {
  expect labels.shorten("≥52.0 MB +100.5 kB? 10 B") == "≥52M +100.5k? 10B"
  lines = render(app_for("a_folder_with_a_long_name/x=5000"), size: (24, 10)).text().lines()
  expect lines[1] == "╔a_folder_with_a_long_…╗" and lines[7] == "╚════════════════5.0 kB╝"
}

test "the count of small items is never cut short" {
  block = tree.Node.gathering(tree_of(many_files(120, 1)).children)
  expect [15, 14, 8, 3].map(columns => labels.title(block, columns)).join("|")
    == "120 small items|120 small|×120|…"
}

fn a_real_week() -> App {
  comparing(
    "video/raw/ home/ann/big=900000000 logs/app.log=1 docs/n.txt=1 old/x/a=2000 tmp/f=50 hr?",
    "video/raw/c.mov=700000000 home/ann/big=900000000 home/ann/d.iso=650000000 "
      + "logs/app.log=600000001 docs/n.txt=10000001 tmp/ keep/f=50 hr?",
  )
}

fn shown(app: App, keys: Str) -> Text { render(app, keys, (80, 24)).text() }

fn chosen(app: App, keys: Str, size: (Int, Int) = (80, 24)) -> Text {
  ui.highlighted_text(render(app, keys, size)).words().list().join(" ")
}

test "c shows each group's total, and each line's amount, share, path and mark" {
  expect shown(a_real_week(), "").contains("t top  g growth  c changes  q quit")
  expect render(a_real_week(), "c", (80, 11)).text().lines().map(line => line.trim_end()).join("\n")
    == """
      /drive/                                                        ≥2.9 GB  +2.0 GB?
      grew 2.0 GB   shrank 2.0 kB   moved 50 B
      grew     700.0 MB   36%  video/raw/
      grew     650.0 MB   33%  home/ann/
      grew     600.0 MB   31%  logs/
      grew      10.0 MB    1%  elsewhere
      shrank     2.0 kB  100%  old/  removed
      moved        50 B  100%  keep/  new
      unknown  A scan didn't see everything, so some changes may be missing

      ↑↓ choose  enter show on the map  esc or c back  q quit
      """
}

test "Enter shows a line's folder with what grew most selected, and the list remembers the line" {
  map = shown(a_real_week(), "c{down}\r")
  expect map.starts_with("/drive/home/ann/ ") and map.contains("Grew by 650.0 MB since")
  expect chosen(a_real_week(), "c{down}\r") == "▲d.iso"
  expect chosen(a_real_week(), "c{down}\rc") == "grew 650.0 MB 33% home/ann/"
  expect shown(a_real_week(), "c{down}\r\x7f").starts_with("/drive/home/ ")
}

test "Enter shows the top for elsewhere and unknown, and what held a removed folder" {
  expect shown(a_real_week(), "c\rc{down.repeat(each(3, 4, 6))}\r").starts_with("/drive/ ")
  cleared =
    comparing("old/x/a=2000000000 old/y/b=1000000000 logs/app.log=1", "logs/app.log=500000001")
  expect shown(cleared, "c\rc{down}\r").starts_with("/drive/ ")
  expect shown(comparing("a/b/x=5", each("a/", "a/b=0")), "c\r").starts_with("/drive/a/ ")
}

test "Esc and c return to the map as it was, whatever was typed in the list" {
  app = comparing("b/z=1", "a/x=50 a/y=40 b/z=9")
  keys = each("", right, "t{right}")
  expect shown(app, "{keys}c{down}{left}tg\x7f{each("c", "\x1b")}") == shown(app, keys)
}

test "the list scrolls to the chosen line, and stops at its ends" {
  app = comparing("", List.filled_by(15, index => "d{index}/f={100 - index}").join(" "))
  expect chosen(app, "c{down.repeat(20)}", (80, 8)) == "grew 86 B 6% d14/ new"
  expect chosen(app, "c{down.repeat(12)}\rc", (80, 8)) == "grew 88 B 6% d12/ new"
  expect chosen(app, "c{down.repeat(12)}{up.repeat(20)}", (80, 8)) == "grew 100 B 7% d0/ new"
}

// The last column is kept for the scroll bar.
test "a long path in the list loses its start, and keeps its mark" {
  deep = comparing("the_first_name/second/", "the_first_name/second/third/f=1")
  expect chosen(deep, "c", (49, 8)) == "grew 1 B 100% …ame/second/third/ new"
  wide = comparing("", "{"漢".repeat(40)}\x1b/f=1")
  expect chosen(wide, "c", (49, 8)) == `grew 1 B 100% …漢漢漢漢漢漢\x1b/ new`
}

test "the list can be drawn at any size" (columns: u8, rows: u8) {
  size = (Int(columns % 100), Int(rows % 14))
  expect render(a_real_week(), "c{down}", size).runs().all(row => tui.row_width(row) <= size.0)
}

test "a line with a tiny share doesn't say 0%" {
  expect chosen(comparing("", "a/f=999 g=1"), "c{down}") == "grew 1 B <1% elsewhere"
}

test "an empty list says so, and Enter does nothing there" {
  app = comparing("a/x=5", "a/x=5")
  expect shown(app, "c").contains("No changes") and shown(app, "c{down}\r") == shown(app, "c")
  expect shown(app, "cc") == shown(app, "")
}

test "c does nothing without an older listing" {
  expect shown(app_for(drive), "c{right}") == shown(app_for(drive), right)
  expect not shown(app_for(drive), "").contains("changes")
}

test "the jump still lands where files were moved to, and says how much" {
  app = comparing(
    "projects/2025/a.bin=4000000000 projects/2025/b.bin=100000000 mail/inbox=1",
    "projects/ archive/2025/a.bin=4000000000 archive/2025/b.bin=100000000 mail/inbox=1900000001",
  )

  start = shown(app, each("", "tg", "c\rg"))
  expect start.starts_with("/drive/archive/2025/ ")
  expect start.lines()[22] == "Grew by 4.1 GB, against 1.9 GB overall. 4.1 GB was moved in: press c"
}

test "the jump's line leaves out what only moved within its folder, or elsewhere" {
  app = comparing("a/x/f=5 b/g=7 c/", "a/f=5 a/new=90 b/ c/g=7")
  expect shown(app, "").lines()[22] == "This folder explains 100% of the 90 B of growth"
  partly = comparing("a/x/f=5 b/g=7 c/", "a/f=5 a/g=7 a/new=80 c/new=20")
  expect shown(partly, "").lines()[22]
    == "Explains 87% of the 100 B of growth. 7 B was moved in: press c"
}

test "the jump's line fits 80 columns with the widest figures" {
  moved = each(500_000_000, 999_900_000, 999_949_999, 999_950_000, 999_999_999)
  grown = each(400_000_000, 999_900_000, 999_949_999, 999_950_000, 999_999_998)
  beside = each("a/g={grown} b/", "b/g={grown}")
  app = comparing("b/f={moved} locked?", "a/f={moved} {beside} locked?")
  expect app.trail.size == 2 and shown(app, "").lines()[22].ends_with(" was moved in: press c")
}
