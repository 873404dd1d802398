# Reviews

## 2027-01-06, at 5bfa478

### What I tried
All with the built program. Nothing panicked, hung or lost a file.
- 20,000 random pairs of listings, with moves, unread items and different skips in each scan and on
  the command line, checked against the drives that they came from. None was wrong.
- 600 terminal sessions of random keys and resizes, from 1 by 1 up. By hand: Ctrl-Z, Ctrl-C, an empty
  folder, wide names and names with escape codes.
- `--skip` with commas, spaces, dashes, newlines and bytes that aren't UTF-8, before and after PATH.
- Listings cut at every byte, joined, piped and reached by links. Saves to links, pipes and devices.
- A million files in one folder (4 s), a listing of 2.3 GB (32 s), and a real tree against a sum of
  its own.
- Scans while files were replaced and folders moved, with few file handles, and with each disk call
  failing in turn. As root, I could only deny a folder by such an injected error.

### Bugs, worst first
**1. A folder that's renamed or moved during a scan is lost or counted twice, with no warning.**
live/ has a/ with 200,000 empty files, which keep the scan busy, and video/film of 5,000,000 bytes.

    treemap live --save mon.json
    (sleep 0.15; mv live/video live/videos) & treemap live --save tue.json
    treemap tue.json --since mon.json --report    # shrank 5000000 video/ removed
    treemap live --since tue.json --report        # grew 5000000 videos/ new

- Right: the film was on the drive throughout, so it's counted once, or else the result is marked
  unknown (NOTES.md, rules 2 and 3). A shared drive is in use during a scan that takes minutes, and
  neither README.md nor NOTES.md gives this as a limit.
- Seen: the save exits with 0 and says nothing. tue.json has neither name and nothing unknown, so two
  nights' reports are false. The other way round, with 0/big of 7,000,000 bytes and an empty z/,
  `mv live/0 live/z/` during the scan counts it twice, and prints just `grew 7000000 z/0/ new`.

**2. A name that was skipped when PATH was saved isn't always skipped in the older listing.**
g/ has keep/a of 100 bytes and cache/x of 900.

    treemap g --save mon.json; rm -r g/cache; treemap g --skip cache --save tue.json
    treemap tue.json --since mon.json --report

- Right: nothing, which is what `treemap g --skip cache --since mon.json --report` prints. README.md
  says that what was skipped "when PATH was saved" "hasn't shrunk or been removed", and NOTES.md that
  the name "is skipped in the older listing".
- Seen: `shrank 900 cache/ removed`. It's mild, since the folder did go. NOTES.md also says that a
  listing keeps nothing for a name that matched none, and the two rules can't both hold here.

**3. The warning doesn't name what the older listing skipped, if the drive's path has changed.**
drive/ is as in TICKET.md.

    treemap drive --skip .snapshot --save mon.json; cp -a drive drive2
    treemap drive2 --since mon.json --report

- Right: a warning that names `.snapshot`, as README.md and NOTES.md say.
- Seen: `unknown`, and only the warning "The --since listing is of …/drive". The map has the same
  one, and says of .snapshot/ that "a scan couldn't read all of it", though nothing was unreadable.

### Gaps that could hurt, for the owner to decide
I saw each of these. README.md or NOTES.md names all but the last two.
- **A sparse file fills the drive unseen.** Writing 50 MB into a sparse 1 GiB disk image gives an
  empty report. A hard link to it, which takes no space, gives `grew 1073741824 bak/ new`.
- **A false move hides growth.** Delete ann/backup.001 and write an unrelated bob/backup.001 of the
  same size, and the report is just `moved 1000000 bob/`.
- **A move into a skipped folder looks like freed space.** With `--skip .Trash`, trashing a file
  gives `shrank 900 docs/`. A folder that's renamed and made unreadable is `removed`, with `unknown`.
- **A rename looks like growth if only the older scan skipped something in it.** Save with
  `--skip cache`, rename proj/ to proj2/, and compare without it. The report has `grew 900 proj2/ new`
  and the jump blames proj2/cache/, which didn't change. There's a warning and `unknown`, but it
  strains rule 14: if both scans or neither skip it, there's only a move.
- **Removals hide growth from the jump.** With 1,000 bytes deleted and 900 added elsewhere, it says
  that there's nothing to jump to.
- **`--save` replaces any listing unasked,** even one of another folder, or with notes added to it.
- **A changed digit in a listing** is reported as growth.
- **README.md's nightly job hides a failed report.** If yesterday.json is cut short, it mails an empty
  report, which reads as "no changes", replaces yesterday.json and exits with 0. The error, like any
  warning, goes to standard error and isn't in that mail.
- **`--save` can't write to a named pipe or to `>(gzip …)`,** and exits with 1. NOTES.md reads as if
  it could, and `--save /dev/stdout | gzip` does work.

## 2027-01-06, a second look, at da7d39d

### What I tried
What the review above didn't. The code is the same, so its bugs stand. Nothing panicked or hung.
- Really denied folders, with modes 000, 111 and 444, by running without root's override of modes.
  Saves to read-only and write-only places. 21 kinds of injected disk error, such as a stale handle.
- Scans while PATH changed, while a deep folder was busy, and while files were rewritten on tmpfs.
- Saves that were interrupted, run two at once or cut off by a size limit. The old listing survived.
- Options in other orders, `..` through a link, names that differ only in encoding, and very long ones.
- The areas and shapes of 20,000 random folders on five sizes of map, by a caller of the layout.
- In a terminal: bursts of keys, other codes for the same keys, signals, a hang-up, and zooming in a
  million equal, empty or unreadable items, where no key took much over a second.

### Bugs, worst first
All three need uncommon conditions.

**1. If PATH is a link that's repointed during a scan, the listing names the wrong folder.**
mon/ has film of 1,000 bytes and a/ with 200,000 empty files. tue/ has film of 5,000.

    ln -s mon latest
    (sleep 0.15; ln -sfn tue latest) & treemap latest --save l.json
    treemap tue --since l.json --report    # grew 4000 ./

- Right: l.json is of mon/, since "a saved listing shows what the scan saw" (NOTES.md, rule 7). So the
  comparison warns that it's of another path.
- Seen: the save exits with 0, and l.json has mon's files under tue's path. tue/ never changed, but
  is said to have grown, with no warning. It's comparing with mon/ that warns.

**2. A readable folder loses files if it holds a very deep branch and gains an item during a scan.**
live/proj/ has video/film of 5,000,000 bytes, and a/d/d/…/d/, with 64 levels of d and 200,000 empty
files in the last.

    treemap live --save mon.json; truncate -s 9000000 live/proj/video/film
    (sleep 0.15; touch live/proj/note) & treemap live --save tue.json
    treemap tue.json --since mon.json --report

- Right: `grew 4000000 proj/video/`, as with 63 levels. The film could be read and stayed where it was
  (rules 2 and 5), and the only limit on depth in NOTES.md is 10,000.
- Seen: tue.json has no video/ and totals 0 bytes. The report is just `unknown`, and so is the next
  night's. It isn't silent: the save says "couldn't read 1 item", and proj/ is marked unknown.

**3. Backspace does nothing on a terminal that sends it as Ctrl-H.**
With `TERM=vt100` and `stty erase ^H`, zoom into a folder and press Backspace, which is the byte 8.

- Right: it zooms out, as README.md says.
- Seen: nothing happens. It's mild, since Esc works, as does the more usual byte 127.

### Gaps that could hurt, for the owner to decide
- **The jump can blame a trifle.** A file in the top folder grows by 50 GB, old/ of 50 GB is deleted,
  and docs/ gains 600 bytes. The map opens in docs/, which "explains 100% of the 600 B of growth".
  That follows the rule, but the 50 GB is nowhere on that screen.
- **An interrupted save can leave a hidden file.** SIGINT or SIGTERM during the write left megabytes
  in `.mon.json.….saving~`. The next save of that name removes it, but one of another name doesn't, so
  with dated names it stays. That strains rule 6.
- **A save that can't succeed still waits for the whole scan,** if FILE is a folder or is in one that
  doesn't exist. The scan is then lost.
- **An empty PATH is saved without a word,** which is how a drive that isn't mounted looks. The report
  has all of it as `shrank`, and README.md's nightly job would then replace the last good listing.
- **Folders can fill the drive unseen.** 50,000 new empty ones took 206 MB, and the report was empty.
- **The end of a long name can't be seen.** In 80 columns, three backups whose names of over 80
  characters differ only in a final date look alike, even when zoomed into.
- **Many folders of about one size show no names.** 120 of 1 GB each are one block of "120 small
  items" on an 80 by 24 screen. It takes two zooms to see a name, and there's no search.
- **Small rectangles can rank wrongly.** In about 1 of 2,000 layouts, an item had over 1.5 times the
  cells of a larger one. At worst, 126 bytes had 25 cells and 133 bytes had 14.
