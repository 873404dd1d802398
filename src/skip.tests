import random
import ./samples { listing_of, paths_in, random_names, random_sketch }

fn skipping(sketch: Str, names: [Text]) -> Listing { leave_out(listing_of(sketch), Set.of(names)) }

test "a folder is left out with all that's in it, and what follows it stays" {
  expect skipping("a/it/it/x=1 a/it/y=2 a/z/x=4 it/x=8 z/x=16", ["it"])
    == listing_of("a/it! a/z/x=4 it! z/x=16")
  expect skipping("a/x=1 b/x=2 c/", ["a", "b", "c", "drive", "/drive"]) == listing_of("a! b! c!")
}

test "an unreadable folder is left out, but not a file or what may be one" {
  expect skipping("a/it? b/it?/seen=1 c/it=2 d/it=? e/it! e/z=4", ["it"])
    == listing_of("a/it! b/it! c/it=2 d/it=? e/it! e/z=4")
}

test "just the files with no named folder in their paths are kept, each once" (seed: u64) {
  var rng = random.new(seed)
  whole = listing_of(random_sketch(edit rng, 4))
  names = random_names(edit rng)
  kept = leave_out(whole, names)
  expect paths_in(kept.rows).filter(((_, found)) => found is :file(_))
    == paths_in(whole.rows).filter(((path, found)) => {
      parts = path.split('/').list()
      found is :file(_) and not parts[..parts.size - 1].any(name => names.has(name))
    })

  expect kept.to_tree() succeeds
}
