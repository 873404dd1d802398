# Disk Space Treemap

When a drive is full and nobody knows what grew, this program finds out. It shows a folder in the
terminal as nested rectangles whose areas follow file sizes. Given a listing that you saved earlier,
it colors what grew, jumps to the deepest folder that explains most of it, and can list what grew,
shrank and moved.

## An example
Build it with `stet build -o treemap`. These commands then make a small folder, save a listing of
it, grow one file by 2,000 bytes, and ask what changed:

    mkdir -p drive/docs drive/video
    head -c 3000 /dev/zero > drive/docs/a.txt
    head -c 6000 /dev/zero > drive/video/clip.mp4
    ./treemap drive --save monday.json
    head -c 5000 /dev/zero > drive/docs/a.txt
    ./treemap drive --since monday.json --report

They print one line:

    grew	2000	docs/

To see it on the map, run `./treemap drive --since monday.json`. The map opens in docs/, since that
explains the growth. Press `t` for the top folder, and `q` to quit. The top looks like this, but in
color, and with your folder's full path and your listing's time:

    /drive/                                                     11.0 kB  +2.0 kB
    ┌video/ 6.0 kB──────────────────────────┐╔▲docs/ 5.0 kB +2.0 kB════════════╗
    │┌clip.mp4─────────────────────────────┐│║┌▲a.txt─────────────────────────┐║
    ││                                     ││║│                               │║
    ││               6.0 kB                ││║│            5.0 kB             │║
    ││                                     ││║│            +2.0 kB            │║
    ││                                     ││║│                               │║
    │└─────────────────────────────────────┘│║└───────────────────────────────┘║
    └───────────────────────────────────────┘╚═════════════════════════════════╝
    docs/  5,000 bytes in 1 file
    Grew by 2.0 kB since 2027-01-04 09:00 UTC
    ←↑↓→ move  enter zoom in  esc zoom out  t top  g growth  c changes  q quit

## Commands
    ./treemap drive                              # scan a folder and show it
    ./treemap drive --save monday.json           # save a listing and exit
    ./treemap monday.json                        # show a saved listing
    ./treemap drive --since monday.json          # show what has grown since then
    ./treemap drive --since monday.json --report # print the list of changes and exit
    ./treemap drive --skip .snapshot             # leave out every folder with that name

The first argument is called PATH below. Except with `--save`, it can be a listing in place of a
folder. Save one each night, and there's always something to compare with.

The map needs a terminal as both its input and its output, but `--save` and `--report` need none.
`--report` needs `--since`, and `--save` can't be used with either. The exit code is 0 for success,
whatever a report lists, 1 for a failure, 2 for a wrong command line and 130 after Ctrl-C.

## The map
| Key | What it does |
|-|-|
| arrows | move to the neighboring rectangle |
| Enter | zoom in |
| Esc, Backspace | zoom out |
| t | go to the top folder |
| g | jump to the folder that explains the growth |
| c | open the list of changes |
| q | quit |

| Mark | Color | Meaning |
|-|-|-|
| `▲` | amber to red | grew, and the redder, the more of it is new |
| `▼` | blue | shrank |
| `?` | violet | unknown: a scan didn't see all of it, because something couldn't be read, left during the scan or was skipped by only the older one |
| `?▲` | amber to red | grew in the part that both scans saw |
| `×9`, `9 small items` | | files and folders too small to draw. Zoom in to see them |

Without `--since`, colors only tell the outer rectangles apart, and violet is what couldn't be read.

## The list of changes
With `--since`, `c` shows it in place of the map. Up and Down choose a line, Enter shows its folder
on the map, and Esc or `c` goes back.

    grew 2.0 GB   shrank 3.0 GB   moved 4.1 GB
    grew       1.9 GB   97%  mail/
    grew      60.0 MB    3%  elsewhere
    shrank     3.0 GB  100%  old/  removed
    moved      4.1 GB  100%  archive/  new

Leaving out moves, a folder's gain or loss is the net change of the files directly in it. Moves are
counted where the files arrived. From the deepest folder up, one gets a line if what's in and below
it, and not yet on a line, is at least 5% of its group.

| Word | Meaning |
|-|-|
| `new`, `removed` | the folder is known to be new or gone, and its line has all that's in it |
| `rest` | what isn't on the line of a folder inside it |
| `elsewhere` | what's left, including the losses of a folder that a scan couldn't wholly read |
| `unknown` | a scan couldn't read something, or only the older one skipped it, so changes may be missing |

A file has moved if it's known to be gone from one path and known to be new at another, with the same
name and size. Where several match, as many as possible are paired, in order of path.

`--report` prints the same lines, with tabs between the group, the exact bytes, the path and any
mark. The top is `./`, and an empty list prints nothing. A name is escaped with `\\`, `\t`, `\n` and
`\r`, and `\xhh` for each byte of any other control character or of what isn't UTF-8.

There's a warning if the `--since` listing is the newer of the two, if it's of another path, and if it
skipped a folder that's now shown. Each one that applies is shown above the map and the list, or
goes to standard error with `--report`.

## A nightly job
Save this as a script, put `treemap` on its PATH, and give it your own drive and address. It leaves
out the drive's own copies, and a folder that can never be read.

    #!/bin/sh
    drive=/drive
    listings="$HOME/listings"

    scan_and_report() {
      mkdir -p "$listings" || return
      tonight="$listings/$(date +%F).json"
      treemap "$drive" --skip .snapshot --skip lost+found --save "$tonight" || return

      older=
      for listing in "$listings"/????-??-??.json; do
        [ "$listing" = "$tonight" ] && break
        older=$listing
      done

      if [ -z "$older" ]; then
        echo "This is the first listing, so there's nothing to compare it with."
      else
        treemap "$tonight" --since "$older" --report
      fi
    }

    text=$(exec 2>&1; scan_and_report || { echo "The job failed with exit code $?."; exit 1; })
    status=$?
    { [ -z "$text" ] || printf '%s\n' "$text"; } | mail -s "What grew" me || exit
    exit "$status"

- Each night's listing is kept under its date, and compared with the latest from an earlier date. A
  second run on one date replaces that date's listing. None is ever deleted.
- The mail has every error and warning with the report, so an empty one means that nothing changed.
- The job fails if the scan, the report or `mail` does.

## Skipping folders
`--skip NAME` leaves out every folder with that name, at any depth. Give it once for each name, with
any of the other options.

- The scan doesn't enter a skipped folder. It has no rectangle, adds to no size or count, and is
  never unknown, even if it couldn't have been read.
- The whole name must match, in case too, and there are no patterns. One final slash is ignored. A
  name that's then empty or has a slash is a wrong command line, but one that matches nothing is
  fine. Write a name that starts with a dash as `--skip=-old`.
- Files, links and PATH itself are never skipped. Nor is an unknown item that may be a file.
- A listing remembers which folders were skipped, so it opens without the names. If PATH is a
  listing, `--skip` leaves folders out of what's shown, and doesn't change the file.

With `--since`, the two scans needn't have skipped the same folders:

| Skipped | What happens |
|-|-|
| by `--skip`, or when PATH was saved | it's left out of both, so it hasn't shrunk or been removed |
| only in the older listing | it's shown, its growth is unknown, and a warning names it |

## If the drive changes during a scan
**If a subfolder leaves a folder while the scan is inside that folder, it's unknown** under its old
name, with nothing in it, as a denied folder is. It leaves if it's renamed, moved or deleted, even if
something else takes its name. The scan is inside PATH throughout, and inside any other folder until
it has finished all that's below it. Files that come or go, new folders and skipped folders make
nothing unknown. What the scan can't notice is under "Limits".

## Saving
`--save` replaces its file whole or not at all. It succeeds even if some items couldn't be read, and
says how many it saved as unknown.

It writes an ordinary file only if that doesn't exist yet, is empty or is a listing. Any other, or
one that it can't read, is left as it was, and it exits with 1 before it scans. The file is judged
again when the scan ends. A link is judged by what it points to. No flag forces it, so delete the
file if you mean to lose it.

A file counts as a listing if it reads as one up to the end of its first row, or of its last field
if it has no rows. Spacing and the order of fields don't matter. A file that's cut short before that
counts too, so long as it has its first field's name.

It also exits with 1 before it scans, and says why, if the save couldn't succeed, as when the file is
a folder, or is in one that doesn't exist or that you can't write to. To find that out, it begins a
save and gives it up, which leaves nothing behind.

## Limits
### Sizes
- **A file's size is its length.** A sparse file counts in full, and a file with hard links counts
  under each name, so a total can be more than the disk has in use, or than deleting would free.
- **The space that folders themselves take isn't counted.**
- **A folder 10,000 levels down isn't entered,** and is unknown.
- **A drive that isn't mounted looks empty,** so the nightly job mails all of it as `shrank`. Delete
  that night's listing, or the next mail will have all of it as `grew`.

### Listings
- **It only opens its own listings,** and not the output of `du`. So you can only compare with a day
  on which you ran `--save`.
- **A listing has no checksum.** One that's cut short or isn't a tree won't open, but a changed
  digit or name goes unnoticed, and can show growth that never happened.
- **A listing from an earlier version** shows a file that it couldn't measure with a folder's slash.
  `--skip` takes it for a folder too. An earlier version can't open a new listing that has such a
  file, or a skipped folder.
- **A listing keeps nothing for a `--skip` name that matched no folder.** So if the last folder of
  that name has really gone, comparing two saved listings reports it as removed, unless the older
  one skipped it too or you give `--skip` again.

### Growth and moves
- **On the map, growth is net, and matched by path.** Removals hide as much growth, and if the total
  didn't grow, the jump stays at the top. A rename or a move looks like a removal and an addition,
  so the jump can blame the new name. Its line then says how much was moved in, and the list of
  changes keeps these apart.
- **A move is a guess,** since no contents are compared. Unrelated files with one name and size look
  like a move, which hides a real gain and a real loss. Where several match, a copy can be taken for
  the one that moved, and the amount that the jump says was moved in can be off.
- **A file that was moved and also renamed or changed in size** is a loss and a gain. Within one
  folder those cancel, so a plain rename isn't listed.
- **A move from a place that can't be read** now, or couldn't be before, looks like growth. A move to
  such a place looks like a loss.
- **A move into or out of a skipped folder** is a loss or a gain, since nothing in there is seen.

### Changes during a scan
These go unnoticed:
- **A folder that's moved while the scan isn't inside the folder that held it.** The scan goes in
  order of name. What moves from a place that it has yet to reach to one that it has already listed
  is missed, and looks removed. What moves the other way is counted twice.
- **A file that's renamed or moved** can be missed or counted twice too.
- **What's added to a folder after the scan has listed it** is left for the next scan, as is a
  change to a file that it has measured, and a removal from a folder that it has finished.
- **A subfolder that leaves in the moment that its folder's names are being read,** so that the scan
  never learns its name.
- **A subfolder that leaves and comes back,** if the scan doesn't miss it or meet it elsewhere in
  between. It's counted once, as if it had stayed.
- **A subfolder that's deleted and made again,** if it gets its old inode and the disk doesn't say
  when folders were made. The new one is taken for the old.

On a disk that doesn't keep a folder's inode, or where one is mounted during the scan, a subfolder
can seem to have left when its folder has only gained or lost another item. It's then unknown.

### What `--save` can lose or refuse
- **Any listing is replaced without a question,** whichever folder it's of. So typing `--save` for
  `--since` loses the older listing.
- **Only a file's beginning is judged.** A listing that's damaged there is refused like any other
  file, so a nightly job fails until you delete it. A file that does begin as a listing is replaced
  whatever comes after, even notes that you've added.
- **What another program puts in the file** while the listing is being written is lost.
- **A full disk is only an error at the end,** after the scan.
- **A save that's interrupted can leave a hidden file,** until the next save of that name.
- **It can't write to a named pipe.** `--save /dev/stdout` works.

### The terminal
- **Backspace does nothing** on a terminal that sends it as Ctrl-H. Esc works.

### Time and memory
Two listings of a million files each open in about a second, or about four if every file has moved,
in under 600 MB of memory. Skipping folders in them adds about half a second. A file that doesn't
begin as a listing is refused in under 50 MB, however large it is. One that's damaged past its
beginning is read whole first, and what comes from a pipe is kept until it's clear whether it's a
listing.

## What's proved
The proofs start from the listing that a scan makes, and stop short of what finally appears. They
rely on the scan, the screen, the command line and the other jobs under "What's only tested".

- **The rectangles fill the map.** No cell is covered twice, left out or outside it. The same goes
  for the contents that are drawn inside a folder's border. Every rectangle is drawn at its own place
  and size.
- **The totals are exact.** The top folder has the bytes and the number of the listing's files, and
  each folder has the sum of its contents. A folder's rectangles add up to its bytes, and each of its
  items is in just one of them, as itself or gathered.
- **Growth is measured against the same path** in the older scan, for every item. If both scans read
  all of the item, its growth is the difference in size. Otherwise it's what's known to have come,
  less what's known to have gone, and counts as inexact. A gathered block has its items' sum.
- **What's unknown is never shown as having shrunk.** If either scan couldn't read all of an item, its
  mark starts with `?`, and it isn't given the blue for shrinking. Unless it was seen to grow, it has
  no `▲` and no change beside its size, and with `--since` it's violet and its change is called
  unknown. On its rectangle, a size that may be too low has `≥` or reads "unknown".
- **The jump goes to the deepest folder that explains most of the growth.** That folder grew by more
  than half as much as each folder around it, the top included, and none inside it did. If several
  branches have such a folder, the jump follows one that grew most. If the total didn't grow, it goes
  to the top.
- **The list of changes adds up.** The `grew`, `shrank` and `moved` lines add up to the gains, losses
  and moves that were found. Each move pairs a gone file with a new one of the same name and size.
- **The list doesn't blame what couldn't be read.** Where a path is taken as unread in either scan,
  no file at that path counts as new, gone or changed. Only a folder that's taken as wholly read gets
  a `shrank` line.
- **A folder only gets a line** if it has at least 5% of its group, and isn't directly inside a new or
  removed folder.
- **The arrows can reach every outer rectangle** from any other. On a map of 32 cells or more, a
  gathered block opens into at least two. No move, zoom or resize changes the scan's data.
- **A listing's text reads back as it was saved.** Each item in it that wasn't skipped keeps its path,
  and its size or its mark as unreadable. Its items are refused if one is in no folder, a folder has
  a name twice or the total is over 9.2 EB, and never otherwise.
- **Skipping leaves out the named folders, and nothing else.** When it's applied to a listing, each
  named folder loses its contents, and everything else is kept as it was. A skipped folder adds no
  bytes or files, and makes no size "at least". A scan decides to stay out of each named folder, and
  to enter any other that isn't too deep.
- **Nothing is written without `--save`.** With it, only a finished scan's listing is saved, and only
  to that file. Before the scan, a save of that same file is tried.
- **`--save` looks at a file before replacing it,** both before the scan and after it. It only
  replaces an ordinary file that it took to be empty or a listing.

## What's checked as it runs
- Every comparison checks that `grew` less `shrank` is the top's growth.
- Every save checks the listing's items, as they are checked when it's opened.
- Overflow and indexes are checked, and the proofs are about the calls that return.
- The runtime denies any file but PATH and those named by `--since` and `--save`, and lets only the
  last be changed.

## What's only tested
- **The scan.** Tests check that it finds each file and its size, that it notices what it can't read
  and a subfolder that leaves, and that just folders get a slash. The tests of denied folders and
  failed calls use a fake disk.
- **The command line.** They check which listing is taken as the older, which names are skipped,
  which warnings are given, and the exit codes.
- **The layout.** They check that the map fits the terminal and follows a resize, that areas are
  close to sizes and shapes are close to square, and which items are gathered. They also check that
  a folder is drawn before its contents, so as not to hide them.
- **What finally appears.** They check the labels, numbers and colors, on the screen or in
  `--report`, that the line below the map says when a size may be too low, and that borders and
  labels can be seen with 16 colors.
- **The keys and the jump.** They check that each key does its job, and that you can get to every
  file by the arrows and zooming. For the jump, they check what's selected, the line that explains
  it, and how much it says was moved in.
- **The list of changes.** They check that the changes and moves are found, and that each is counted
  once and in the right folder. They also check which paths are taken as unread, that every folder
  which qualifies gets a line, each line's bytes, path, mark and order, and the final `unknown`.
- **Telling a listing from any other file.** They check that a good one is let in, even if it's
  indented or reordered, that anything else is refused, and the memory that refusing takes. Both
  opening and `--save` rely on this.
- **Skipping.** They check that the scan looks at nothing inside a skipped folder, that it has no
  rectangle, and that skipping is applied to each listing that needs it. They also compare scans
  that skipped different folders.
- **Saving.** They check that the file holds the new listing or the old one, whole, with kills, power
  cuts and a failure of each disk call. They also check that the trial before the scan leaves
  nothing behind, and stops just the saves that couldn't succeed.
- **This page.** Tests take the example and the nightly job from here, and run them.
