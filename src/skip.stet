// Leaves out the folders that the user names.
import ./listing { Row }

// An item that may be a file is never skipped, even if it couldn't be read.
pub fn applies(names: Set<Text>, row: Row) -> Bool {
  row.found is :folder | :unreadable and names.has(row.name)
}
