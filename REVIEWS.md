# Reviews

## 2027-01-06, at 5bfa478

### What I tried
All with the built program. Nothing panicked, hung or lost a file.
- 20,000 random pairs of listings, with moves, unread items and different skips in each scan and on
  the command line, checked against the drives that they came from. None was wrong.
- 600 terminal sessions of random keys and resizes, from 1 by 1 up. By hand: Ctrl-Z, Ctrl-C, an empty
  folder, wide names and names with escape codes.
- `--skip` with commas, spaces, dashes, newlines and bytes that aren't UTF-8, before and after PATH.
- Listings cut at every byte, joined, piped and reached by links. Saves to links, pipes and devices.
- A million files in one folder (4 s), a listing of 2.3 GB (32 s), and a real tree against a sum of
  its own.
- Scans while files were replaced and folders moved, with few file handles, and with each disk call
  failing in turn. As root, I could only deny a folder by such an injected error.

### Bugs, worst first
**1. A folder that's renamed or moved during a scan is lost or counted twice, with no warning.**
live/ has a/ with 200,000 empty files, which keep the scan busy, and video/film of 5,000,000 bytes.

    treemap live --save mon.json
    (sleep 0.15; mv live/video live/videos) & treemap live --save tue.json
    treemap tue.json --since mon.json --report    # shrank 5000000 video/ removed
    treemap live --since tue.json --report        # grew 5000000 videos/ new

- Right: the film was on the drive throughout, so it's counted once, or else the result is marked
  unknown (NOTES.md, rules 2 and 3). A shared drive is in use during a scan that takes minutes, and
  neither README.md nor NOTES.md gives this as a limit.
- Seen: the save exits with 0 and says nothing. tue.json has neither name and nothing unknown, so two
  nights' reports are false. The other way round, with 0/big of 7,000,000 bytes and an empty z/,
  `mv live/0 live/z/` during the scan counts it twice, and prints just `grew 7000000 z/0/ new`.

**2. A name that was skipped when PATH was saved isn't always skipped in the older listing.**
g/ has keep/a of 100 bytes and cache/x of 900.

    treemap g --save mon.json; rm -r g/cache; treemap g --skip cache --save tue.json
    treemap tue.json --since mon.json --report

- Right: nothing, which is what `treemap g --skip cache --since mon.json --report` prints. README.md
  says that what was skipped "when PATH was saved" "hasn't shrunk or been removed", and NOTES.md that
  the name "is skipped in the older listing".
- Seen: `shrank 900 cache/ removed`. It's mild, since the folder did go. NOTES.md also says that a
  listing keeps nothing for a name that matched none, and the two rules can't both hold here.

**3. The warning doesn't name what the older listing skipped, if the drive's path has changed.**
drive/ is as in TICKET.md.

    treemap drive --skip .snapshot --save mon.json; cp -a drive drive2
    treemap drive2 --since mon.json --report

- Right: a warning that names `.snapshot`, as README.md and NOTES.md say.
- Seen: `unknown`, and only the warning "The --since listing is of …/drive". The map has the same
  one, and says of .snapshot/ that "a scan couldn't read all of it", though nothing was unreadable.

### Gaps that could hurt, for the owner to decide
I saw each of these. README.md or NOTES.md names all but the last two.
- **A sparse file fills the drive unseen.** Writing 50 MB into a sparse 1 GiB disk image gives an
  empty report. A hard link to it, which takes no space, gives `grew 1073741824 bak/ new`.
- **A false move hides growth.** Delete ann/backup.001 and write an unrelated bob/backup.001 of the
  same size, and the report is just `moved 1000000 bob/`.
- **A move into a skipped folder looks like freed space.** With `--skip .Trash`, trashing a file
  gives `shrank 900 docs/`. A folder that's renamed and made unreadable is `removed`, with `unknown`.
- **A rename looks like growth if only the older scan skipped something in it.** Save with
  `--skip cache`, rename proj/ to proj2/, and compare without it. The report has `grew 900 proj2/ new`
  and the jump blames proj2/cache/, which didn't change. There's a warning and `unknown`, but it
  strains rule 14: if both scans or neither skip it, there's only a move.
- **Removals hide growth from the jump.** With 1,000 bytes deleted and 900 added elsewhere, it says
  that there's nothing to jump to.
- **`--save` replaces any listing unasked,** even one of another folder, or with notes added to it.
- **A changed digit in a listing** is reported as growth.
- **README.md's nightly job hides a failed report.** If yesterday.json is cut short, it mails an empty
  report, which reads as "no changes", replaces yesterday.json and exits with 0. The error, like any
  warning, goes to standard error and isn't in that mail.
- **`--save` can't write to a named pipe or to `>(gzip …)`,** and exits with 1. NOTES.md reads as if
  it could, and `--save /dev/stdout | gzip` does work.
