// Gets what's to be shown or compared, from a folder or a saved listing.
import io
import ./comparison { Comparison, Snapshot }
import ./failure { Failure }
import ./listing { Listing }
import ./listing_file
import ./scan
import ./skip { Adjustment }
import ./tree

const progress_interval = 200ms

pub fn open(path: Path, names_to_skip: Set<Text>) -> Listing {
  stat = io.stat(path) catch e { fail Failure { message: "can't read {e}" } }
  if stat?.kind is some(:folder) { return scan_folder(path, names_to_skip) }
  saved = listing_file.load(path)
  if not skip.applies_in(saved, names_to_skip) { return saved }
  check_sound(saved)  // Damage in a folder that's left out is still damage.
  skip.leave_out(saved, names_to_skip)
}

// A large drive takes minutes to scan, so a terminal gets a running count.
pub fn scan_folder(path: Path, names_to_skip: Set<Text>) -> Listing {
  shows_count = Terminal.is_terminal(:error)
  var shown_at = Clock.monotonic()
  scanned = scan.scan(path, names_to_skip, count => if shows_count and count % 64 == 0 {
    if Clock.monotonic() - shown_at >= progress_interval {
      shown_at = Clock.monotonic()
      _ = Stderr.write("Scanning: {count.with_commas()} found\r")
    }
  }) catch e {
    fail Failure { message: "can't scan {e}" }
  }

  if shows_count { _ = Stderr.write("\x1b[K") }
  scanned
}

pub fn snapshot_of(opened: Listing) -> Snapshot {
  claim succeeds == listing.is_sound(opened.rows)

  top = opened.to_tree() catch e {
    problem: LogLine = match e {
      listing.Damage(:outside_any_folder(name)) => "is damaged: {name} is in no folder"
      listing.Damage(:listed_twice(name)) => "is damaged: {name} is in one folder twice"
      tree.TooLarge(_) => "adds up to more than 9.2 EB"
    }

    fail Failure { message: "the listing of {opened.folder} {problem}" }
  }

  Snapshot { top, scanned: opened.scanned }
}

// Fails if the listing couldn't be opened. Building its tree is what finds that out.
pub fn check_sound(opened: Listing) {
  claim succeeds == listing.is_sound(opened.rows)

  _ = snapshot_of(opened)
}

pub fn compare(path: Path, names_to_skip: Set<Text>, older_file: Path) -> Comparison {
  // A mistake in the older listing is found before the scan, which may be long.
  checked = CheckedListing.load(older_file)
  opened = open(path, names_to_skip)
  adjustment = Adjustment.between(checked.saved, opened, names_to_skip)
  older = checked.into_snapshot(adjustment)
  now = snapshot_of(opened)
  _ = take opened  // Its rows would otherwise take up memory throughout the comparison.
  Comparison.of(now, older, adjustment.no_longer_skipped.keys())
}

// The check builds the listing's tree. That's kept, since most comparisons can use it as it is.
type CheckedListing { saved: Listing, as_saved: Snapshot }

fn CheckedListing.load(file: Path) -> CheckedListing {
  saved = listing_file.load(file)
  as_saved = snapshot_of(saved)
  CheckedListing { saved, as_saved }
}

fn CheckedListing.into_snapshot(take self, adjustment: Adjustment) -> Snapshot {
  if adjustment.changes(@saved) { snapshot_of(adjustment.apply(@saved)) } else { take @as_saved }
}
