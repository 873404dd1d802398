// Reads a listing from a file or a pipe, without reading much of anything that isn't one.
import io
import ./beginning { Beginning, Verdict }
import ./failure { Failure }
import ./listing { Listing }

pub fn load(file: Path) -> Listing {
  contents = read_if_listing(io.open(file)) catch e { fail Failure { message: "can't read {e}" } }
  saved = contents
    else fail Failure { message: "{file.display()} isn't a listing, or its beginning is damaged" }

  Listing.decode(saved) catch e {
    var message: LogLine = "{file.display()} isn't a saved listing, or is damaged"

    // A listing can be any size. It's only the search for what's wrong that has a limit.
    if e.cause is not :too_large { message.add(": {e}") }
    fail Failure { message }
  }
}

// Returns none if the file isn't a listing, having read only its beginning.
fn read_if_listing(file: io.File) -> List<u8>? {
  if file.stat().kind is :file {
    return if judge(file, _ => {}) is :listing { file.read_all() } else { none }
  }

  // A pipe can't be read twice.
  var saved = List<u8>()
  if judge(file, piece => saved.extend(piece)) is not :listing { return none }
  while file.read_more(saved.size, edit saved) {}
  saved
}

// Reads no more of the file than it takes to tell whether it's a listing.
pub fn judge(file: io.File, on_read: fn([u8])) -> Verdict {
  var start = Beginning.new(), at: Size = 0
  while not start.is_settled() and file.next_at(edit at) is some(piece) {
    start.add(piece)
    on_read(piece)
  }

  start.verdict()
}
