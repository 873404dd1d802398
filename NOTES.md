# Notes

## Open questions
None.

## What must always hold
1. The rectangles fill their parent. No cell is covered twice, left out or outside it.
2. No byte is lost or counted twice. A folder's total is the sum of its files, and the blocks on the
   screen add up to it, with the files that are too small to draw gathered into one.
3. What couldn't be read or measured is marked unknown, and neither it nor a folder around it is
   ever reported as having shrunk.
4. The jump lands on the deepest folder that explains most of the growth.
5. I can get to every file with the arrows and by zooming.
6. Looking at my files never changes them. Nothing is written but the listing that I ask for.
7. A saved listing shows what the scan saw, and can be opened again. One that's cut short or isn't
   a tree is refused.
8. Saving never replaces a file of mine that isn't a listing.
9. A listing that an earlier version opened still opens, with the same sizes and growth, even if
   it's been indented or has its fields in another order.

## Other rules
- A listing is in this program's own format, as `--save` writes it. The output of `du` isn't read.
- A listing has no checksum, so one with a changed digit or name opens as it stands.
- A file's size is its length, so sparse files and hard links count in full.
- Growth is net, and items are matched by path.
- "Most of the growth" is more than half that of each folder around it, the top included. If several
  branches qualify, the jump follows the one that grew most. If the total didn't grow, it stays at
  the top and says so.
- A scan follows no link but PATH itself, and counts a link's own length. It enters mounted disks.
  A folder has no size of its own. Units are decimal, and times are in UTC.
- A file that can't be measured is unknown. So is a folder 10,000 levels down, which isn't entered.
- A name ends in a slash just if the scan knew it to be a folder. A listing from an earlier version
  doesn't say which unknown items are files, so they all have one.
- If PATH itself can't be read, or holds over 9.2 EB, that's an error, and `--save` keeps the last
  listing.
- A listing can come from a pipe. A damaged one of 1 GiB or more is refused without saying where.
- What the older scan couldn't read is unknown too, and doesn't count as growth.
- What was removed isn't drawn, but counts against its folder's growth.
- If a file takes a folder's place, or a folder a file's, one was removed and the other is new.
- A folder's contents are drawn inside its border if there are at least 10 by 3 cells there.
- An item whose share is under 16 cells is too small to draw. If there's only one, it's drawn anyway.
- Small items that couldn't all be read get their own rectangles, up to an eighth of the space. Any
  more are gathered, and that block is marked.
- A rectangle that's drawn though it's too small gets up to 16 cells for its label, and one beside
  a much larger one gets a whole row or column. So it looks larger than it is, but its figures are
  still true.
- If zooming into a gathered block would leave half of its bytes gathered again, it shows up to
  eight batches, in order of size. A map of under 32 cells has no room for that.
- The arrows move among the outermost rectangles, to the one level with the selection's top left.
- The map needs a terminal as both its input and its output. Alt and a key act as Esc and that key.
- An older listing that's of another path, or is really the newer, is used with a warning.
- `--save` replaces its file whole or not at all, and succeeds even if some items were unreadable.
- `--save` doesn't judge a pipe, a terminal or /dev/null, which have no contents to lose.
- The exit code is 0 after q, 130 after Ctrl-C, 1 for a failure and 2 for a wrong command line.
