// Guesses which files have moved, from their names and sizes.
import ./difference { File, Folder }
import ./tree { ByteCount }

// `from` and `to` are places among a difference's folders.
pub data Move { from: Size, to: Size, bytes: ByteCount }

spec fn is_between(move: Move, gone: [File], arrived: [File]) -> Bool {
  any was in gone {
    was.folder == move.from and was.bytes == move.bytes and any file in arrived {
      file.folder == move.to and file.bytes == move.bytes and file.name == was.name
    }
  }
}

// Both lists are in order of path, which the sorts keep among files that match.
pub fn pair(take gone: List<File>, take arrived: List<File>) -> List<Move> {
  // No move is made up, and no more bytes move than arrived.
  claim every move in result { is_between(move, old gone, old arrived) }
  claim result.sum(move => move.bytes) <= (old arrived).sum(file => file.bytes)

  if gone.is_empty() or arrived.is_empty() { return [] }
  gone.sort_by(file => likeness(file))
  arrived.sort_by(file => likeness(file))

  var moves = List<Move>(), next = 0
  for at, file in arrived {
    invariant moves.sum(move => move.bytes) <= arrived[..at].sum(done => done.bytes)

    while next < gone.size and likeness(gone[next]) < likeness(file) { next += 1 }
    if next < gone.size and likeness(gone[next]) == likeness(file) {
      moves.push(Move { from: gone[next].folder, to: file.folder, bytes: file.bytes })
      next += 1
    }
  }

  moves
}

fn likeness(file: File) -> (Int, Str) { (file.bytes, file.name[..]) }

// Returns each folder's gain, or its loss as a negative number, once the moves are left out.
pub fn net_changes(moves: [Move], folders: [Folder]) -> List<Int> {
  // A move neither makes bytes nor loses them.
  claim result.size == folders.size and result.sum() == folders.sum(folder => folder.change)

  var changes = folders.map(folder => folder.change)
  for move in moves {
    changes[move.from] += move.bytes
    changes[move.to] -= move.bytes
  }

  changes
}

// Returns the bytes that moved directly into each folder.
pub fn arrivals(moves: [Move], folder_count: Size) -> List<ByteCount> {
  claim result.size == folder_count and result.sum() == moves.sum(move => move.bytes)

  var bytes = List.filled(folder_count, ByteCount(0))
  for move in moves { bytes[move.to] += move.bytes }
  bytes
}

// Returns the bytes that moved into the folder with these names, at any depth, from outside it.
pub fn bytes_into(moves: [Move], folders: [Folder], names: [Text]) -> Int {
  first = difference.find(folders, names) else return 0
  end = difference.end_of(folders, first)
  moves.sum(move => if first <= move.to < end and not (first <= move.from < end) {
    move.bytes
  } else {
    0
  })
}
