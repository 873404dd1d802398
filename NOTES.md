# Notes

## Open questions
None.

## What must always hold
1. The rectangles fill their parent. No cell is covered twice, left out or outside it.
2. No byte outside the skipped folders is lost or counted twice. A folder's total is the sum of its
   files, and the blocks on the screen add up to it, with the files that are too small to draw
   gathered into one. README.md names the changes during a scan that can get past this.
3. What couldn't be read or measured is marked unknown, and neither it nor a folder around it is
   ever reported as having shrunk.
4. The jump lands on the deepest folder that explains most of the growth.
5. I can get to every file outside the skipped folders with the arrows and by zooming.
6. Looking at my files never changes them. Nothing is written but the listing that I ask for,
   so the list of changes writes no file.
7. A saved listing shows what the scan saw, names the folder that was scanned, and can be opened
   again. One that's cut short or isn't a tree is refused.
8. Saving never replaces a file of mine that isn't a listing.
9. A listing that an earlier version opened still opens, with the same sizes and growth, even if
   it's been indented or has its fields in another order.
10. The list of changes adds up. Every gain, loss and move is on exactly one line, and `grew` less
    `shrank` is exactly the top's growth, in what both scans could read.
11. What couldn't be read is never listed as having shrunk, been removed or moved.
12. The scan looks at nothing inside a skipped folder.
13. Where nothing is skipped, `--skip` changes no answer.
14. A folder never seems to have grown, shrunk, come or gone just because only one scan skipped it.
15. A subfolder that leaves a folder while the scan is inside that folder is never reported as
    having shrunk or been removed by that scan, and is never counted twice.
16. If the drive doesn't change during a scan, nothing is taken to have left.
17. README.md's nightly job runs as shown, mails every error and warning, fails if the scan or the
    report does, and never changes an earlier night's listing.

## Other rules
- A listing is in this program's own format, as `--save` writes it. The output of `du` isn't read.
- A listing has no checksum, so one with a changed digit or name opens as it stands.
- A file's size is its length, so sparse files and hard links count in full.
- On the map, growth is net and items are matched by path. Only the list of changes leaves out moves.
- "Most of the growth" is more than half that of each folder around it, the top included. If several
  branches qualify, the jump follows the one that grew most. If the total didn't grow, it stays at
  the top and says so.
- A scan follows no link but PATH itself, and counts a link's own length. It enters mounted disks.
  A folder has no size of its own. Units are decimal, and times are in UTC.
- A file that can't be measured is unknown. So is a folder 10,000 levels down, which isn't entered.
- A skipped folder that leaves during a scan keeps its row, as skipped.
- A folder that takes a file's place before the scan gets to that name is read like any other.
- On a disk that lists names without their kinds, an item that goes before it's examined is unknown,
  since it may have been a folder.
- `--skip NAME` leaves out every folder below PATH with exactly that name, from a scan or a listing.
  It has no rectangle, size or files, and isn't unknown, even if it couldn't have been read.
- One final slash on NAME is dropped. If what's left is empty or has a slash, the exit code is 2.
- Just what would be shown with a slash is skipped. An unknown item that may be a file stays.
- A listing has a row for each folder that was skipped, and nothing for a name that matched none.
  So if the last folder of that name has really gone, comparing two saved listings reports it as
  removed, unless the older one skipped it too or `--skip` is given again.
- A name that's given to `--skip`, or is on a skipped row in PATH, is skipped in the older listing.
- A folder that only the older listing skipped is still shown, and its growth is unknown.
- If a name that the older listing skipped is on a folder that's shown now, the folders that it
  skipped by that name count as unread then, with a warning. Otherwise they're left out of both.
- A listing that's damaged inside a folder is refused even if that folder is skipped.
- A name ends in a slash just if the scan knew it to be a folder. A listing from an earlier version
  doesn't say which unknown items are files, so they all have one.
- If PATH itself can't be read, is deleted during the scan or holds over 9.2 EB, that's an error, and
  `--save` keeps the last listing.
- A listing and the map's title have the path that the scanned folder has when the scan ends, with
  links resolved. On Linux without /proc, it's an error if PATH no longer leads there.
- A listing can come from a pipe. A damaged one of 1 GiB or more is refused without saying where.
- What the older scan couldn't read is unknown too, and doesn't count as growth.
- What was removed isn't drawn, but counts against its folder's growth.
- If a file takes a folder's place, or a folder a file's, one was removed and the other is new.
- A folder's contents are drawn inside its border if there are at least 10 by 3 cells there.
- An item whose share is under 16 cells is too small to draw. If there's only one, it's drawn anyway.
- Small items that couldn't all be read get their own rectangles, up to an eighth of the space. Any
  more are gathered, and that block is marked.
- A rectangle that's drawn though it's too small gets up to 16 cells for its label, and one beside
  a much larger one gets a whole row or column. So it looks larger than it is, but its figures are
  still true.
- If zooming into a gathered block would leave half of its bytes gathered again, it shows up to
  eight batches, in order of size. A map of under 32 cells has no room for that.
- The arrows move among the outermost rectangles, to the one level with the selection's top left.
- A file has moved if it's known to be gone from one path and known to be new at another, with the
  same name and size. Where several match, as many as possible are paired, in order of path.
- Leaving out moves, the net change of the files directly in a folder is its gain or its loss.
- The list has `grew`, `shrank` and `moved`, which is counted where the files arrived. From the
  deepest folder up, one gets a line if what's in and below it, and not yet on a line, is at least 5%
  of the group. Lines go by size and then by path, and the rest is `elsewhere`. None has 0 bytes.
- A folder that's `new` or `removed` has no lines inside it. Any other with one inside it is `rest`.
- A folder that either scan couldn't wholly read has no `shrank` line, even if it was removed, and
  the list then ends with `unknown`. A file that was seen in it can still be known to have moved.
- Paths are ordered by their bytes, with a folder's final slash, and the top comes first.
- The list's screen gives a total only for a group that has lines. It escapes names as `--report`
  does, and the map's other keys do nothing there.
- If files moved into the jump's folder from outside it, its line says how much, in 80 columns.
- `--report` needs `--since`. It exits with 0 whatever it lists, and with 1 if it can't print it.
- The map needs a terminal as both its input and its output. Alt and a key act as Esc and that key.
- An older listing that's of another path, or is really the newer, is used with a warning.
- Every warning that applies is given, in this order: the newer, another path, skipped names. On the
  screen, each is escaped as in `--report`, and wraps to at most three rows.
- What's said of an unknown change is true of a skipped folder too: a scan "didn't see" all of it.
- `--save` replaces its file whole or not at all, and succeeds even if some items were unreadable.
- Before the scan, `--save` is refused for any reason that would refuse it afterward, except a disk
  that's full, busy or failing, too many open files, and a device that won't take the listing.
  To find out, it begins the save, so the listing's hidden draft is there, empty, for a moment.
- `--save` writes to /dev/stdout, a terminal or /dev/null without judging them, since they have no
  contents to lose. It can't write to a named pipe.
- The exit code is 0 after q, 130 after Ctrl-C, 1 for a failure and 2 for a wrong command line.
