// Gets what's to be shown or compared, from a folder or a saved listing.
import io
import ./comparison { Comparison, Snapshot }
import ./failure { Failure }
import ./listing { Listing }
import ./listing_file
import ./scan
import ./skip
import ./tree

const progress_interval = 200ms

pub fn open(path: Path, names_to_skip: Set<Text>) -> Listing {
  stat = io.stat(path) catch e { fail Failure { message: "can't read {e}" } }
  if stat?.kind is some(:folder) { return scan_folder(path, names_to_skip) }
  saved = listing_file.load(path)
  if not skip.applies_in(saved, names_to_skip) { return saved }
  check_sound(saved)  // Damage in a folder that's left out is still damage.
  skip.leave_out(saved, names_to_skip)
}

// A large drive takes minutes to scan, so a terminal gets a running count.
pub fn scan_folder(path: Path, names_to_skip: Set<Text>) -> Listing {
  shows_count = Terminal.is_terminal(:error)
  var shown_at = Clock.monotonic()
  scanned = scan.scan(path, names_to_skip, count => if shows_count and count % 64 == 0 {
    if Clock.monotonic() - shown_at >= progress_interval {
      shown_at = Clock.monotonic()
      _ = Stderr.write("Scanning: {count.with_commas()} found\r")
    }
  }) catch e {
    fail Failure { message: "can't scan {e}" }
  }

  if shows_count { _ = Stderr.write("\x1b[K") }
  scanned
}

pub fn snapshot_of(opened: Listing) -> Snapshot {
  claim succeeds == listing.is_sound(opened.rows)

  top = opened.to_tree() catch e {
    problem: LogLine = match e {
      listing.Damage(:outside_any_folder(name)) => "is damaged: {name} is in no folder"
      listing.Damage(:listed_twice(name)) => "is damaged: {name} is in one folder twice"
      tree.TooLarge(_) => "adds up to more than 9.2 EB"
    }

    fail Failure { message: "the listing of {opened.folder} {problem}" }
  }

  Snapshot { top, scanned: opened.scanned }
}

// Fails if the listing couldn't be opened. Building its tree is what finds that out.
pub fn check_sound(opened: Listing) {
  claim succeeds == listing.is_sound(opened.rows)

  _ = snapshot_of(opened)
}

pub fn compare(path: Path, names_to_skip: Set<Text>, older_file: Path) -> Comparison {
  (now, older, no_longer_skipped) = open_both(path, names_to_skip, older_file)
  Comparison.of(now, older, no_longer_skipped)
}

fn open_both(
  path: Path,
  names_to_skip: Set<Text>,
  older_file: Path,
) -> (Snapshot, Snapshot, List<Text>) {
  // A mistake in this one is found before the scan, which may be long.
  saved = listing_file.load(older_file)
  var older = snapshot_of(saved)
  now = open(path, names_to_skip)

  // A folder that only one scan skipped would otherwise seem to have been removed, or to be new.
  left_out = names_to_skip.union(skip.skipped_in(now))
  unseen = skip.no_longer_skipped(saved, now)
  if skip.applies_in(saved, left_out) or not unseen.is_empty() {
    older = snapshot_of(skip.mark_unknown(skip.leave_out(saved, left_out), unseen))
  }

  (snapshot_of(now), older, unseen.keys())
}
