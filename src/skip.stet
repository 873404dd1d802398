// Leaves out the folders that the user names.
import ./listing { Depth, Listing, Row }

// A name as it was typed. A shell adds a final slash when it completes one.
pub type TypedName = Text
  where is_one_name(it.trim_suffix("/")), "takes a folder's name, not a path"

fn is_one_name(name: Str) -> Bool { not name.is_empty() and not name.has('/') }

pub fn names_of(typed: [TypedName]) -> Set<Text> {
  Set.of(typed.map(name => copy name.trim_suffix("/")))
}

// An item that may be a file is never skipped, even if it couldn't be read.
pub fn applies(names: Set<Text>, row: Row) -> Bool {
  row.found is :folder | :unreadable and names.has(row.name)
}

pub fn applies_in(saved: Listing, names: Set<Text>) -> Bool {
  not names.is_empty() and saved.rows.any(row => applies(names, row))
}

// Returns the listing that its scan would have made with these names.
pub fn leave_out(saved: Listing, names: Set<Text>) -> Listing {
  var rows = List<Row>(), skipped_depth: Depth? = none
  for row in saved.rows {
    if skipped_depth is some(depth) and row.depth > depth { continue }
    if applies(names, row) {
      rows.push(Row { ..row, found: :skipped })
      skipped_depth = row.depth
    } else {
      rows.push(row)
      skipped_depth = none
    }
  }

  Listing { folder: saved.folder, scanned: saved.scanned, rows }
}

// The names of the folders that a listing has left out.
pub fn skipped_in(saved: Listing) -> Set<Text> {
  Set.of(saved.rows.filter_map(row => if row.found is :skipped { copy row.name } else { none }))
}

// The names that the older scan skipped, but that the newer has a folder for.
pub fn no_longer_skipped(older: Listing, now: Listing) -> Set<Text> {
  names = skipped_in(older)
  if names.is_empty() { return names }
  Set.of(now.rows.filter_map(row => if applies(names, row) { copy row.name } else { none }))
}

// Turns the skipped folders with these names into ones whose contents are unknown.
pub fn mark_unknown(take saved: Listing, names: Set<Text>) -> Listing {
  for edit row in saved.rows {
    if row.found is :skipped and names.has(row.name) { row.found = :unreadable }
  }

  saved
}
