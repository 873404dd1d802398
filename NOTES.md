# Notes

## Open questions
None.

## What must always hold
1. The rectangles fill their parent. No cell is covered twice, left out or outside it.
2. No byte outside the skipped folders is lost or counted twice. A folder's total is the sum of its
   files, and the blocks on the screen add up to it, with the files that are too small to draw
   gathered into one. README.md names the changes during a scan that can get past this.
3. What couldn't be read or measured is marked unknown. Neither it nor a folder around it is ever
   reported as having shrunk, and it's never listed as removed or moved.
4. The jump lands on the deepest folder that explains most of the growth.
5. I can get to every file outside the skipped folders with the arrows and by zooming.
6. Looking at my files never changes them. Nothing is written but the listing that I ask for, and
   saving never replaces a file of mine that isn't a listing.
7. A saved listing shows what the scan saw, names the folder that was scanned, and can be opened
   again. One that's cut short or isn't a tree is refused.
8. A listing that an earlier version opened still opens, with the same sizes and growth, even if
   it's been indented or has its fields in another order.
9. The list of changes adds up. Every gain, loss and move is on exactly one line, and `grew` less
   `shrank` is exactly the top's growth, in what both scans could read.
10. The scan looks at nothing inside a skipped folder. A folder never seems to have grown, shrunk,
    come or gone just because only one scan skipped it. Where nothing is skipped, `--skip` changes
    no answer.
11. A subfolder that leaves a folder while the scan is inside that folder is never reported as
    having shrunk or been removed by that scan, and is never counted twice. If the drive doesn't
    change, nothing is taken to have left.
12. README.md's nightly job runs as shown, mails every error and warning, fails if the scan or the
    report does, and never changes an earlier night's listing.

## Other rules
### Scanning
- A scan follows no link but PATH itself, and counts a link's own length. It enters mounted disks.
- A folder that takes a file's place before the scan gets to that name is read like any other.
- On a disk that lists names without their kinds, an item that goes before it's examined is unknown,
  since it may have been a folder.
- If PATH itself can't be read, is deleted during the scan or holds over 9.2 EB, that's an error, and
  `--save` keeps the last listing.
- A listing and the map's title have the path that the scanned folder has when the scan ends, with
  links resolved. On Linux without /proc, it's an error if PATH no longer leads there.

### Listings
- A listing can come from a pipe. A damaged one of 1 GiB or more is refused without saying where.
- The `--since` listing is checked before the scan. Damage inside a skipped folder still counts.
- Before the scan, `--save` is refused for any reason that would refuse it afterward, except a disk
  that's full, busy or failing, too many open files, and a device that won't take the listing. The
  trial puts the listing's hidden draft there, empty, for a moment.
- `--save` doesn't judge /dev/stdout on a pipe, a terminal or /dev/null, which have no contents to
  lose.

### Skipping
- A skipped folder that leaves during a scan keeps its row, as skipped.
- Two scans are reconciled by name. One that's given to `--skip`, or is on a skipped row in PATH, is
  skipped throughout the older listing. If a name that the older listing skipped is on a folder
  that's shown now, all that it skipped by that name counts as unread then. Otherwise those folders
  are left out of both, with no warning.

### The map
- Units are decimal, and times are in UTC. A name ends in a slash just if the scan knew it to be a
  folder.
- What was removed isn't drawn. If a file takes a folder's place, or a folder a file's, one was
  removed and the other is new.
- A folder's contents are drawn inside its border if there are at least 10 by 3 cells there.
- An item whose share is under 16 cells is too small to draw. If there's only one, it's drawn anyway.
  Small items that couldn't all be read get their own rectangles too, up to an eighth of the space.
  Any more are gathered, and that block is marked.
- A rectangle that's drawn though it's too small gets up to 16 cells for its label, and one beside
  a much larger one gets a whole row or column. So it looks larger than it is, but its figures are
  still true.
- If zooming into a gathered block would leave half of its bytes gathered again, it shows up to
  eight batches, in order of size. A map of under 32 cells has no room for that.
- The arrows move among the outermost rectangles, to the one level with the selection's top left.
  Alt and a key act as Esc and that key.
- The jump's line says so if the total didn't grow. What it says was moved in is what came from
  outside its folder, and the line fits in 80 columns.
- What's said of an unknown change is true of a skipped folder too: a scan "didn't see" all of it.

### The list of changes, and warnings
- A group's lines go by size and then by path, and none has 0 bytes. Paths are ordered by their
  bytes, with a folder's final slash, and the top comes first.
- A folder that either scan couldn't wholly read has no `shrank` line even if it was removed. A file
  that was seen in it can still be known to have moved.
- The list's screen gives a total only for a group that has lines. It escapes names as `--report`
  does, and the map's other keys do nothing there.
- `--report` exits with 1 if it can't print the list.
- Warnings come in this order: the newer, another path, skipped names. On the screen, each is
  escaped as in `--report`, and wraps to at most three rows.
