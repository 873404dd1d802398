// Leaves out the folders that the user names, and reconciles two scans that skipped differently.
import ./listing { Depth, Listing, Row }

// A name as it was typed. A shell adds a final slash when it completes one.
pub type TypedName = Text
  where is_one_name(it.trim_suffix("/")), "takes a folder's name, not a path"

fn is_one_name(name: Str) -> Bool { not name.is_empty() and not name.has('/') }

pub fn names_of(typed: [TypedName]) -> Set<Text> {
  Set.of(typed.map(name => copy name.trim_suffix("/")))
}

// An item that may be a file is never skipped, even if it couldn't be read.
pub fn applies(names: Set<Text>, row: Row) -> Bool {
  row.found is :folder | :unreadable and names.has(row.name)
}

pub fn applies_in(saved: Listing, names: Set<Text>) -> Bool {
  not names.is_empty() and saved.rows.any(row => applies(names, row))
}

spec fn is_named_folder(row: Row, names: Set<Text>) -> Bool {
  names.has(row.name) and row.found is not (:file(_) | :unmeasured | :skipped)
}

// The row at `above` is a named folder's, and those after it, up to `end`, are all in that folder.
spec fn encloses(rows: [Row], names: Set<Text>, above: Int, end: Int) -> Bool {
  folder = rows.get(above) else return false
  is_named_folder(folder, names)
    and every at in 0..rows.size { not (above < at < end) or rows[at].depth > folder.depth }
}

spec fn is_inside(rows: [Row], names: Set<Text>, at: Int) -> Bool {
  any above in 0..at { encloses(rows, names, above, at + 1) }
}

// The rows before `end` that are in no named folder, with each named folder marked as skipped.
spec fn outside(rows: [Row], names: Set<Text>, end: Int) -> [Row] {
  decreases end

  row = rows.get(end - 1) else return []
  earlier = outside(rows, names, end - 1)
  if is_inside(rows, names, end - 1) { return earlier }
  earlier + [if is_named_folder(row, names) { Row { ..row, found: :skipped } } else { row }]
}

// Returns the listing that its scan would have made with these names.
pub fn leave_out(saved: Listing, names: Set<Text>) -> Listing {
  claim result.folder == saved.folder and result.scanned == saved.scanned
  claim result.rows == outside(saved.rows, names, saved.rows.size)

  // No named folder is left, nothing becomes unknown, and without such a folder nothing changes.
  claim every row in result.rows { not is_named_folder(row, names) }
  claim if listing.is_all_read(saved.rows) { listing.is_all_read(result.rows) }
  claim if every row in saved.rows { not is_named_folder(row, names) } { result == saved }

  var rows = List<Row>(), skipped_depth: Depth? = none
  spec var skipped_at = 0
  for at, row in saved.rows {
    invariant rows == outside(saved.rows, names, at)
    invariant if skipped_depth is some(depth) {
      0 <= skipped_at < at
        and saved.rows[skipped_at].depth == depth
        and encloses(saved.rows, names, skipped_at, at)
    }

    invariant every above in 0..at {
      not encloses(saved.rows, names, above, at)
        or (skipped_depth is some(depth) and depth <= saved.rows[above].depth)
    }

    invariant every kept in rows { not is_named_folder(kept, names) }
    invariant if listing.is_all_read(saved.rows) { listing.is_all_read(rows) }

    if skipped_depth is some(depth) and row.depth > depth { continue }
    if applies(names, row) {
      rows.push(Row { ..row, found: :skipped })
      skipped_depth = row.depth
      spec skipped_at = at
    } else {
      rows.push(row)
      skipped_depth = none
    }
  }

  Listing { folder: saved.folder, scanned: saved.scanned, rows }
}

// What's done to an older listing before it's compared. Without it, a folder that only one scan
// skipped would seem to have been removed, or to be new.
pub data Adjustment {
  skipped_now: Set<Text>,        // these folders are left out of the older listing too
  no_longer_skipped: Set<Text>,  // these are shown now, so what they held before is unknown
}

// `names_to_skip` are the ones that `now` was opened with, which needn't match any of its folders.
pub fn Adjustment.between(older: Listing, now: Listing, names_to_skip: Set<Text>) -> Adjustment {
  Adjustment {
    skipped_now: names_to_skip.union(skipped_in(now)),
    no_longer_skipped: with_a_folder_in(now, skipped_in(older)),
  }
}

pub fn Adjustment.changes(self, older: Listing) -> Bool {
  applies_in(older, @skipped_now) or not @no_longer_skipped.is_empty()
}

pub fn Adjustment.apply(self, older: Listing) -> Listing {
  mark_unknown(leave_out(older, @skipped_now), @no_longer_skipped)
}

// The names of the folders that a listing has left out.
fn skipped_in(saved: Listing) -> Set<Text> {
  Set.of(saved.rows.filter_map(row => if row.found is :skipped { copy row.name } else { none }))
}

// Returns those of the names that the listing has a folder for, in the order of its rows.
fn with_a_folder_in(saved: Listing, take names: Set<Text>) -> Set<Text> {
  if names.is_empty() { return names }
  Set.of(saved.rows.filter_map(row => if applies(names, row) { copy row.name } else { none }))
}

// Turns the skipped folders with these names into ones whose contents are unknown.
fn mark_unknown(take saved: Listing, names: Set<Text>) -> Listing {
  for edit row in saved.rows {
    if row.found is :skipped and names.has(row.name) { row.found = :unreadable }
  }

  saved
}
