# Notes

## Open questions
- **What is "a saved listing"?** The spec names no format, so it's this program's own, written by
  `--save`. The output of `du` or `find` isn't read: it can't say that a folder was unreadable.
- **Which size is a file's size?** Its length, as `ls -l` shows it, and not its blocks on the disk.
  So a sparse file counts in full, and a file with several hard links counts under each name. The
  total can be more than the disk has in use.
- **What does "most of the growth" mean when something else shrank?** Growth is net, so a folder
  that swaps old backups for new ones hasn't grown. A rename looks like a removal and an addition.

## What must always hold
1. The rectangles fill their parent. No cell is covered twice, left out or outside it.
2. No byte is lost or counted twice. A folder's total is the sum of its files, and the blocks on the
   screen add up to it, with the files that are too small to draw gathered into one.
3. A folder that couldn't be read is marked unknown, and neither it nor a folder around it is ever
   reported as having shrunk.
4. The jump lands on the deepest folder that explains most of the growth.
5. I can get to every file with the arrows and by zooming.
6. Looking at my files never changes them. Nothing is written but the listing that I ask for.
7. A saved listing shows what the scan saw, and a damaged one is refused.
