# Disk Space Treemap

Shows a folder in the terminal as nested rectangles whose areas follow file sizes. Given an older
listing, it colors what grew and jumps to the deepest folder that explains most of it, and it
can list what grew, shrank and moved.

Build it with `stet build -o treemap`, and then:

    ./treemap src                              # scan a folder and show it
    ./treemap src --save monday.json           # save a listing and exit, with no terminal needed
    ./treemap monday.json                      # show a saved listing
    ./treemap src --since monday.json          # show what has grown since then
    ./treemap src --since monday.json --report # print the list of changes, with no terminal needed
    ./treemap src --skip .snapshot             # leave out every folder with that name

A listing can stand in for the folder with `--since` too. Save one each night, and there's always
something to compare with.

    /drive/                                  ≥9.9 kB
    ╔docs/ 5.0 kB═════════╗┌film.mp4─────────┐┌×9──┐
    ║┌a.txt──────┐┌b.txt─┐║│                 ││    │
    ║│           ││      │║│                 ││    │
    ║│           ││      │║│                 ││900B│
    ║│  3.0 kB   ││2.0 kB│║│     4.0 kB      ││    │
    ║│           ││      │║│                 ││    │
    ║│           ││      │║│                 │└────┘
    ║│           ││      │║│                 │┌?lo…┐
    ║└───────────┘└──────┘║│                 ││░░░░│
    ╚═════════════════════╝└─────────────────┘└────┘
    docs/  5,000 bytes in 2 files

| Key | What it does |
|-|-|
| arrows | move to the neighboring rectangle |
| Enter | zoom in |
| Esc, Backspace | zoom out |
| t | go to the top folder |
| g | jump to the folder that explains the growth |
| c | open the list of changes |
| q | quit |

| Mark | Color | Meaning |
|-|-|-|
| `▲` | amber to red | grew, and the redder, the more of it is new |
| `▼` | blue | shrank |
| `?` | violet | unknown: a scan couldn't read it, or something in it |
| `?▲` | amber to red | grew in the part that both scans could read |
| `×9`, `9 small items` | | files and folders too small to draw. Zoom in to see them |

Without `--since`, colors only tell the outer rectangles apart, and violet is what couldn't be read.

## The list of changes
With `--since`, `c` shows it in place of the map. Up and Down choose a line, Enter shows its folder
on the map, and Esc or `c` goes back.

    grew 2.0 GB   shrank 3.0 GB   moved 4.1 GB
    grew       1.9 GB   97%  mail/
    grew      60.0 MB    3%  elsewhere
    shrank     3.0 GB  100%  old/  removed
    moved      4.1 GB  100%  archive/  new

Leaving out moves, a folder's gain or loss is the net change of the files directly in it. Moves are
counted where the files arrived. From the deepest folder up, one gets a line if what's in and below
it, and not yet on a line, is at least 5% of its group.

| Word | Meaning |
|-|-|
| `new`, `removed` | the folder is known to be new or gone, and its line has all that's in it |
| `rest` | what isn't on the line of a folder inside it |
| `elsewhere` | what's left, including the losses of a folder that a scan couldn't wholly read |
| `unknown` | a scan couldn't read something, or only the older one skipped it, so changes may be missing |

`--report` prints the same lines, with tabs between the group, the exact bytes, the path and any
mark. The top is `./`, and an empty list prints nothing. A name is escaped with `\\`, `\t`, `\n` and
`\r`, and `\xhh` for each byte of any other control character or of what isn't UTF-8. A warning
about the older listing goes to standard error.

**A move is a guess.** A file has moved if it's known to be gone from one path and known to be new
at another, with the same name and size. No contents are compared, so:
- Unrelated files with one name and size look like a move, which hides a real gain and a real loss.
- A file that was moved and also renamed or changed in size is a loss and a gain. Within one folder
  those cancel, so a plain rename isn't listed.
- Where several match, they're paired in order of path, so a copy can be taken for the one that
  moved, and the amount that the jump says was moved in can be off.
- A move from a place that can't be read now, or couldn't be before, looks like growth. A move to
  such a place looks like a loss.

## Skipping folders
`--skip NAME` leaves out every folder with that name, at any depth. Give it once for each name, with
any of the other options. This nightly job ignores the drive's own copies, and a folder that can
never be read:

    treemap /drive --skip .snapshot --skip lost+found --save today.json &&
      treemap today.json --since yesterday.json --report | mail -s "What grew" me &&
      mv today.json yesterday.json

On the first day, save yesterday.json by hand.

- The scan doesn't enter a skipped folder. It has no rectangle, adds to no size or count, and is
  never unknown, even if it couldn't have been read.
- The whole name must match, in case too, and there are no patterns. One final slash is ignored. A
  name that's then empty or has a slash is a wrong command line, but one that matches nothing is
  fine. Write a name that starts with a dash as `--skip=-old`.
- Files, links and PATH itself are never skipped. Nor is an unknown item that may be a file.
- A listing remembers which folders were skipped, so it opens without the names. If PATH is a
  listing, `--skip` leaves folders out of what's shown, and doesn't change the file.

With `--since`, the two scans needn't have skipped the same folders:

| Skipped | What happens |
|-|-|
| by `--skip`, or when PATH was saved | it's left out of both, so it hasn't shrunk or been removed |
| only in the older listing | it's shown, its growth is unknown, and a warning names it |

## What `--save` replaces
It writes an ordinary file only if that doesn't exist yet, is empty or is a listing. Any other, or
one that it can't read, is left as it was, and it exits with 1 before it scans. A link is judged by
what it points to. No flag forces it, so delete the file if you mean to lose it.

**Any listing is replaced without a question,** whichever folder it's of. So typing `--save` for
`--since` loses the older listing.

**The rule:** a file is a listing if it reads as one up to the end of its first row, or of its last
field if it has no rows. Spacing and the order of fields don't matter. A file that's cut short
before that counts too, so long as it has its first field's name.

**Its limit:** a listing that's damaged within that beginning is refused like any other file, so a
nightly job fails until you delete it. A file that does begin that way is replaced whatever comes
after, even notes that you've added.

The file is judged again when the scan ends. What another program puts there after that, while the
listing is being written, is still lost.

## Limits
- **It only opens its own listings,** and not the output of `du`. So you can only compare with a day
  on which you ran `--save`.
- **A file's size is its length.** A sparse file counts in full, and a file with hard links counts
  under each name, so a total can be more than the disk has in use, or than deleting would free.
- **A listing has no checksum.** One that's cut short or isn't a tree won't open, but a changed
  digit or name goes unnoticed, and can show growth that never happened.
- **On the map, growth is net, and matched by path.** Removals hide as much growth, and if the total
  didn't grow, the jump stays at the top. A rename or a move looks like a removal and an addition,
  so the jump can blame the new name. Its line then says how much was moved in, and the list of
  changes keeps these apart.
- **A listing from an earlier version** shows a file that it couldn't measure with a folder's slash.
  `--skip` takes it for a folder too. An earlier version can't open a new listing that has such a
  file, or a skipped folder.
- **A move into or out of a skipped folder** is a loss or a gain, since nothing in there is seen.

## What's proved, and where each proof stops
- **The rectangles** fill the map, and a folder with room has its contents fill the inside of its
  border. No cell is covered twice, left out or outside. Each rectangle, at any depth, is drawn on
  a frame of its size at its corner. What's put in those frames, and their order, is only tested.
- **The totals.** A tree has the bytes and the number of the listing's files, and each folder's are
  the sum of its contents. The rectangles in the map or in a folder add up to its bytes exactly,
  and each of its items is in just one of them, as itself or gathered. Printing the numbers is only
  tested.
- **The growth** of every item, at any depth, is measured against the same path in the older scan.
  If both scans read all of it, that's the difference in size. Otherwise it isn't exact, and is
  what's known to have come less what's known to have gone. A gathered block has its items' sum.
- **Unknown isn't shrunk.** If either scan couldn't read all of an item, its mark starts with `?`,
  and its color isn't the blue. Unless it was seen to grow, it has no `▲` and no change beside its
  size, the line about its change says "unknown", and with `--since` it's the violet. A size that
  may be too low says so. The amounts, lightening those colors, cutting labels to fit and putting
  them on the screen are only tested.
- **The jump,** at the start and on each later one, goes to a folder with more than half the growth
  of each folder around it, the top included, and with no such folder below it. If several branches
  have one, it follows one that grew most. If the total didn't grow, it goes to the top. What's
  selected there, and the line that explains it, are only tested.
- **The list adds up.** Given each folder's change and the moves, the `grew` lines add up to the
  gains, `grew` less `shrank` is the sum of the changes, and the `moved` lines add up to the moves.
  That `grew` less `shrank` is the top's growth is checked on every comparison. Each move is between
  a gone file and a new one of the same name and size. Finding the changes, pairing as many files as
  possible and each just once, taking a move out of the right folders, and which line has which
  bytes are only tested, against a plain model.
- **Unread isn't lost.** The step that compares one path finds no file come, gone or changed there
  if either scan couldn't read it. A folder that's chosen for a line has 5% of its group, isn't
  directly inside a new or removed one, and for `shrank` was noted as wholly read. Noting that,
  telling which paths were unread, and the lines' paths, marks and order are only tested.
- **The arrows'** steps lead from any rectangle of a map to any other, and on a map of 32 cells or
  more, a gathered block opens into at least two. No move, zoom or resize changes the tree. That
  the keys and the selection follow those steps, and so reach every file, is only tested.
- **A listing** reads back as it was saved, and each row but a skipped one is in the tree at its own
  path, with its size or marked unreadable. Rows are refused if one is in no folder, a folder has a
  name twice or the total is over 9.2 EB, and never otherwise. Refusing text that isn't a listing is
  only tested.
- **Skipping.** The step that skips folders in a listing marks each named folder, drops the rows
  inside it, and keeps every other row once and in order. With no such folder, it changes nothing.
  A skipped row adds no bytes or files, and makes no size "at least". A scan tells its walk to stay
  out of each named folder that it finds, and to enter any other that isn't too deep. That the walk
  then looks at nothing inside, the rows that a scan makes, that a skipped row has no rectangle,
  which names these steps are given, and comparing scans that skipped differently are only tested.
- **Nothing is written** without `--save`. With it, there's at most one save, to that file, of a
  finished scan's listing. Its rows are checked on every save, as they are when it's opened. That
  the file then holds that listing, or else the last one whole, is only tested, with kills, power
  cuts and a failure of each disk call.
- **A file is judged before it's replaced.** Before the scan, and again before the save, an ordinary
  file at that path has been opened and judged to be empty or a listing. The judging itself, by the
  rule above, is only tested.

## What else is only tested
- That areas are close to sizes and shapes are close to square, and which items are gathered.
- The scan, including noticing what can't be read, and that just folders get a slash. Denied folders
  and failed calls are on a fake disk.
- That an indented or reordered listing opens, and the memory that it takes to refuse a file.
- That borders and labels can be seen with 16 colors, and that the screen follows a resize.
- The list's screen and keys, the text of `--report`, and how much the jump says was moved in.
- The command line, including which listing is taken as the older, and the exit codes.

## What's checked as it runs
Overflow and indexes are checked as it runs, and the proofs are about the calls that return. The
runtime also denies any file but PATH and those named by `--since` and `--save`, and lets only the
last be changed.

Two listings of a million files each open in about a second, or about four if every file has
moved, in under 600 MB of memory. Skipping folders in them adds about half a second.
A file that isn't a listing by the rule above is refused in under 50 MB, however large it is. One
that's damaged past its beginning is read whole first, and what comes from a pipe is kept until the
rule can tell.
