// The words and numbers that describe a node.
import printf
import time
import extra/tui
import ./culprit
import ./growth
import ./tree { Node }

pub fn size_text(bytes: Int) -> Text { printf.format_size(bytes, :decimal) }

// Turns "52.0 MB +3.5 kB" into "52M +3.5k".
pub fn shorten(figures: Str) -> Text {
  var short = figures.replace(" B", "B")
  for prefix in "kMGTPE".chars { short = short.replace(" {prefix}B", "{prefix}") }
  short.replace(".0", "")
}

pub fn name_of(node: Node) -> Text {
  match node.kind {
    :file | :unreadable(false) => node.name
    :folder | :unreadable(true) => if node.name.ends_with("/") { node.name } else { "{node.name}/" }
    :gathered => "{node.children.size.with_commas()} small items"
  }
}

// Returns the path that a trail of zooms leads to. If it's too long, its start is left out.
pub fn path_of(trail: [Frozen<Node>], columns: Size) -> Text {
  var path = ""
  for index, node in reverse trail {
    is_last = index == trail.size - 1
    if node.kind is :gathered and not is_last { continue }
    longer = name_of(node.value) + path
    room = if index == 0 { columns } else { columns - "…/".char_count() }
    if not is_last and tui.display_width(longer) > room { return "…/{path}" }
    path = longer
  }

  path
}

// This scan or the older one didn't see all of it.
spec fn is_in_doubt(node: Node) -> Bool {
  not node.is_complete or (node.growth is some(change) and not change.is_exact)
}

spec fn is_seen_to_grow(node: Node) -> Bool { node.growth is some(change) and change.bytes > 0 }

fn mark_of(node: Node) -> Text {
  // Just what's in doubt is marked unknown, and it's never marked as having shrunk.
  claim if is_in_doubt(node) {
    result == if is_seen_to_grow(node) { "?▲" } else { "?" }
  } else {
    result != "?" and result != "?▲"
  }

  doubt = if node.growth?.is_exact else node.is_complete { "" } else { "?" }
  match growth.trend(node) {
    some(:grew) => "{doubt}▲"
    some(:shrank) => "▼"
    some(:unchanged | :unknown) | none => doubt
  }
}

// Returns the best name that fits. Its mark comes first, so that it's the last thing to be cut off.
pub fn title(node: Node, columns: Size) -> Text {
  mark = mark_of(node)
  if columns <= mark.char_count() {
    return mark.char_list().first_items(columns).map(char => "{char}").join("")
  }

  var names: List<Text> = [name_of(node)]
  if node.kind is :gathered {
    names += ["{node.children.size} small", "×{node.children.size}", "…"]
  }

  name = names.first_where(name => tui.display_width("{mark}{name}") <= columns)
  tui.truncate("{mark}{name else names[names.size - 1]}", columns)
}

// The figures to show beside a title, the most important first.
pub fn figures(node: Node) -> List<Text> {
  // A size that may be too low says so, and what's in doubt has no drop beside its size.
  claim result.size >= 1
  claim if not node.is_complete { result[0] == "unknown" or result[0].starts_with("≥") }
  claim if is_in_doubt(node) {
    every figure in result[1..] { is_seen_to_grow(node) and figure.starts_with("+") }
  }

  size = if node.is_complete {
    size_text(node.bytes)
  } else if node.bytes == 0 {
    "unknown"
  } else {
    "≥{size_text(node.bytes)}"
  }

  change = node.growth else return [size]
  match growth.trend(node) {
    some(:grew) => [size, "+{size_text(change.bytes)}{if change.is_exact { "" } else { "?" }}"]
    some(:shrank) => [size, "-{size_text(-change.bytes)}"]
    some(:unchanged | :unknown) | none => [size]
  }
}

// Everything but the name, for a line of its own.
pub fn details(node: Node) -> Text {
  if node.kind is :unreadable(_) and node.bytes == 0 { return "size unknown: it couldn't be read" }
  var text = node.bytes.with_noun("byte")
  if node.kind is not :file { text.add(" in {node.files.with_noun("file")}") }
  if node.is_complete { text } else { "{text}, plus what couldn't be read" }
}

// Says how the node has changed since the older scan, which was made at `since`.
pub fn change_text(node: Node, since: Moment) -> Text {
  // What's in doubt is never said to have shrunk, or stayed the same.
  claim if is_in_doubt(node) and node.growth is not none {
    if is_seen_to_grow(node) {
      result.starts_with("Grew by ")
    } else {
      result.starts_with("Change ") and result.ends_with(" unknown: a scan didn't see all of it")
    }
  }

  change = node.growth else return ""
  clock = time.time_of_day(since)
  when = "since {time.date(since)} {clock.hour.zero_pad(2)}:{clock.minute.zero_pad(2)} UTC"
  match growth.trend(node) {
    some(:grew) if change.is_exact => "Grew by {size_text(change.bytes)} {when}"
    some(:grew) => "Grew by {size_text(change.bytes)} {when}, in what both scans saw"
    some(:shrank) => "Shrank by {size_text(-change.bytes)} {when}"
    some(:unchanged) => "No change in size {when}"
    some(:unknown) | none => "Change {when} unknown: a scan didn't see all of it"
  }
}

// Says why the jump ended at the last folder of this trail, and how much was moved into that from
// outside it. To leave room for that in 80 columns, the reason is then shorter.
pub fn jump_text(trail: [Frozen<Node>], moved_in: Int) -> Text {
  total = culprit.grown(trail[0].value)
  here = culprit.grown(trail[trail.size - 1].value)
  scope = if trail[0].growth?.is_exact == true { "" } else { " seen" }
  if total <= 0 { return "No net growth{scope}, so there's nothing to jump to" }
  whole = "the {size_text(total)} of growth{scope}"
  if trail.size == 1 { return "No folder in here explains most of {whole}" }
  moved = "{size_text(moved_in)} was moved in: press c"
  if here > total {
    if moved_in > 0 {
      return "Grew by {size_text(here)}, against {size_text(total)}{scope} overall. {moved}"
    }

    return "This folder grew by {size_text(here)}, more than {whole} overall"
  }

  percent = here.mul_div(100, total, :half_even) else panic("it's at most 100")
  if moved_in > 0 { return "Explains {percent}% of {whole}. {moved}" }
  "This folder explains {percent}% of {whole}"
}
