# Disk Space Treemap

Shows a folder in the terminal as nested rectangles whose areas follow file sizes. Given an older
listing, it colors what grew and jumps to the deepest folder that explains most of it.

Build it with `stet build -o treemap`, and then:

    ./treemap src                              # scan a folder and show it
    ./treemap src --save monday.json           # save a listing and exit, with no terminal needed
    ./treemap monday.json                      # show a saved listing
    ./treemap src --since monday.json          # show what has grown since then

A listing can stand in for the folder with `--since` too. Save one each night, and there's always
something to compare with.

    /drive/                                  ≥9.9 kB
    ╔docs/ 5.0 kB═════════╗┌film.mp4─────────┐┌×9──┐
    ║┌a.txt──────┐┌b.txt─┐║│                 ││    │
    ║│           ││      │║│                 ││    │
    ║│           ││      │║│                 ││900B│
    ║│  3.0 kB   ││2.0 kB│║│     4.0 kB      ││    │
    ║│           ││      │║│                 ││    │
    ║│           ││      │║│                 │└────┘
    ║│           ││      │║│                 │┌?lo…┐
    ║└───────────┘└──────┘║│                 ││░░░░│
    ╚═════════════════════╝└─────────────────┘└────┘
    docs/  5,000 bytes in 2 files

| Key | What it does |
|-|-|
| arrows | move to the neighboring rectangle |
| Enter | zoom in |
| Esc, Backspace | zoom out |
| t | go to the top folder |
| g | jump to the folder that explains the growth |
| q | quit |

| Mark | Color | Meaning |
|-|-|-|
| `▲` | amber to red | grew, and the redder, the more of it is new |
| `▼` | blue | shrank |
| `?` | violet | unknown: a scan couldn't read it, or something in it |
| `?▲` | amber to red | grew in the part that both scans could read |
| `×9`, `9 small items` | | files and folders too small to draw. Zoom in to see them |

Without `--since`, colors only tell the outer rectangles apart, and violet is what couldn't be read.

## What's proved
- The rectangles fill the map, and nested ones fill the inside of their parent's border. No cell is
  covered twice, left out or outside.
- A tree's total is the sum of the listing's files, and each folder's is the sum of its contents.
  The rectangles in the map or in a folder add up to it exactly, gathered blocks included.
- Anything that holds an unreadable folder is classed as neither shrunk nor unchanged. Where both
  scans read all of an item, its growth is the difference in its size. Otherwise that isn't exact.
- If the total grew, the search for the jump finds a folder that has more than half of the growth,
  with no such folder anywhere below it. NOTES.md says how that's measured when other things shrank.
- The only code that can change a file is the one function that saves a listing.

## What's only tested
- That areas are close to sizes and shapes are close to square.
- The scan, including noticing what can't be read, and saving, loading and refusing listings.
- Matching the two scans' paths, and the amount of growth in a folder that was only partly read.
- The drawing, labels and colors, and the keys, including that they reach every file.

Overflow and indexes are checked as it runs. Two listings of a million files each open in about a
second, in about 600 MB of memory.
