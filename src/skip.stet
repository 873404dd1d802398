// Leaves out the folders that the user names.
import ./listing { Row }

// A name as it was typed. A shell adds a final slash when it completes one.
pub type TypedName = Text
  where is_one_name(it.trim_suffix("/")), "takes a folder's name, not a path"

fn is_one_name(name: Str) -> Bool { not name.is_empty() and not name.has('/') }

pub fn names_of(typed: [TypedName]) -> Set<Text> {
  Set.of(typed.map(name => copy name.trim_suffix("/")))
}

// An item that may be a file is never skipped, even if it couldn't be read.
pub fn applies(names: Set<Text>, row: Row) -> Bool {
  row.found is :folder | :unreadable and names.has(row.name)
}
