// Scans a folder and saves its listing, without ever replacing a file that isn't one.
import io
import ./failure { Failure }
import ./listing { Listing }
import ./listing_file
import ./opening
import ./rehearsal { rehearse_save }

pub fn scan_and_save(folder: Path, names_to_skip: Set<Text>, file: Path) {
  // Nobody waits for a scan that was never going to be able, or allowed, to replace the file.
  claim before opening.scan_folder(_, _) {
    check_replaceable(file) returned _ and check_writable(file) returned _
  }

  claim before rehearse_save(path) { path == file }

  check_replaceable(file)
  check_writable(file)
  scanned = opening.scan_folder(folder, names_to_skip)
  save_listing(scanned, file)
  unreadable = scanned.rows.count(row => row.found.is_unknown())
  if unreadable > 0 {
    io.print_error("treemap: couldn't read {unreadable.with_noun("item")}, saved as unknown")
  }
}

fn save_listing(scanned: Listing, file: Path) {
  claim never uses files except [files.read, io.save]
  claim before io.save(path, _) { path == file }
  claim if succeeds { io.save returned _ }

  // What's written is this listing, and it can be opened again.
  claim before io.save(_, contents) {
    contents == scanned.encode().bytes and listing.is_sound(scanned.rows)
  }

  // It never writes over a file that it hasn't looked at since the scan.
  claim before io.save(path, _) { last check_replaceable(path) returned _ }

  opening.check_sound(scanned)
  encoded = scanned.encode()
  check_replaceable(file)
  io.save(file, encoded) catch e { fail Failure { message: "can't save {e}" } }
}

// Fails if a save to this path could destroy anything but a listing.
fn check_replaceable(file: Path) {
  claim before io.open(path) { path == file }
  claim if succeeds {
    last io.stat(file) returned found
      and (not (found is some(stat) and stat.kind is :file)
        or (last listing_file.judge returned verdict and verdict is :empty | :listing))
  }

  stat = io.stat(file) catch e { fail Failure { message: "can't save {e}" } }
  if not holds_data(stat else return) { return }
  verdict = listing_file.judge(io.open(file), _ => {}) catch e {
    fail Failure { message: "won't replace a file that it can't read: {e}" }
  }

  if verdict is :other {
    fail Failure { message: "won't replace {file.display()} because it isn't a listing" }
  }
}

// A folder, a pipe, a socket or a character device has no contents that a save could replace, and
// reading one may wait forever.
fn holds_data(stat: io.Stat) -> Bool { stat.kind is not (:folder | :pipe | :socket | :char_device) }

// Fails if a save to this path can't succeed. A disk that's full or busy now may not be by then.
fn check_writable(file: Path) {
  rehearse_save(file) catch e {
    if e.reason is not (:full | :busy | :too_many | :other) {
      fail Failure { message: "can't save {e}" }
    }
  }
}
