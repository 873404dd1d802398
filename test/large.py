#!/usr/bin/env python3
# Runs the built program, PROGRAM, on listings of a million items and on a very deep real folder.
import json, os, re, subprocess, time
from terminal import PATIENCE, Terminal

PROGRAM = os.environ["PROGRAM"]
MAX_LEVELS = 10_000


def words_in(output):
    """Drops the styles. Spaces may be sent as moves of the cursor, so those count as spaces."""
    text = re.sub(r"\x1b\[[0-9;]*m", "", output.decode(errors="replace"))
    return " ".join(re.sub(r"\x1b\[[0-9;?]*[A-Za-z]", " ", text).split())


def play(arguments, steps):
    """Types each step's keys, waits for its text to be drawn, and then quits."""
    with Terminal([PROGRAM, *arguments]) as terminal:
        for keys, text in steps:
            started, drawn = time.monotonic(), b""
            terminal.type(keys)

            # Only changes are sent, so Ctrl-L asks for the whole screen after a key.
            if keys:
                terminal.type("\x0c")
            while text not in words_in(drawn):
                output = terminal.read()
                assert output, f"no {text!r} in {words_in(drawn)[-300:]!r}"
                drawn += output
            print(f"{time.monotonic() - started:5.2f} s  {text}")

        terminal.type("q")
        assert terminal.finish()[0] == 0


def report(path, since, *options):
    """Returns what --report writes to a file, and how many seconds of processor time it took."""
    started = os.times()
    with open("report.txt", "w") as out:
        command = [PROGRAM, path, "--since", since, "--report", *options]
        subprocess.run(command, stdin=subprocess.DEVNULL, stdout=out, check=True, timeout=PATIENCE)
    ended = os.times()
    print(f"{ended.elapsed - started.elapsed:5.2f} s ", *command[1:])
    with open("report.txt") as printed:
        return printed.read(), sum(ended[2:4]) - sum(started[2:4])


def save(file, scanned, rows):
    with open(file, "w") as out:
        out.write(json.dumps({"folder": "/drive", "scanned": scanned, "rows": rows}))


def save_million(file, scanned, render_bytes):
    rows = [{"depth": 1, "name": "mail", "found": "folder"}]
    rows += [{"depth": 2, "name": f"m{n}", "found": {"file": 4000}} for n in range(500_000)]
    for user in range(500):
        rows.append({"depth": 1, "name": f"user{user}", "found": "folder"})
        rows.append({"depth": 2, "name": "renders", "found": "folder"})
        size = render_bytes if user == 321 else 1000
        rows += [{"depth": 3, "name": f"f{n}", "found": {"file": size}} for n in range(1000)]
    save(file, scanned, rows)


def million_files():
    save_million("old.json", "2027-01-01T00:00:00Z", 1000)
    save_million("new.json", "2027-01-02T00:00:00Z", 101_000)
    play(["new.json", "--since", "old.json"], [
        ("", "/drive/user321/renders/"),
        ("t", "101,000,000 bytes in 1,000 files"),
        ("\x1b[D\x1b[A\x1b[D", "2,000,000,000 bytes in 500,000 files"),
        ("\r", "/drive/mail/"),
        ("\r", "250,000,000 bytes in 62,500 files"),
        ("g", "explains 100% of the 100.0 MB of growth"),
        ("c", "grew 100.0 MB 100% user321/renders/"),
    ])
    assert report("new.json", "old.json")[0] == "grew\t100000000\tuser321/renders/\n"
    assert report("new.json", "new.json")[0] == ""


def renamed_folder():
    """Every file has the same name and size, so each matches all the others."""
    rows = []
    for n in range(500_000):
        rows.append({"depth": 2, "name": f"page{n}", "found": "folder"})
        rows.append({"depth": 3, "name": "index.html", "found": {"file": 100}})
    for name in ["data", "store"]:
        folder = {"depth": 1, "name": name, "found": "folder"}
        save(f"{name}.json", "2027-01-01T00:00:00Z", [folder, *rows])
    printed, seconds = report("store.json", "data.json")
    assert printed == "moved\t50000000\tstore/\tnew\n" and seconds < 10


def skipped_folders():
    play(["--skip", "mail/", "new.json"], [("", "101,000,000 bytes in 1,000 files")])
    assert report("new.json", "old.json", "--skip", "renders")[0] == ""

    # Half a million folders are skipped, each by a name of its own.
    rows = [{"depth": 1, "name": "data", "found": "folder"}]
    rows += [{"depth": 2, "name": f"page{n}", "found": "skipped"} for n in range(500_000)]
    save("skipped.json", "2027-01-01T00:00:00Z", rows)
    printed, seconds = report("skipped.json", "data.json")
    assert printed == "" and seconds < 10


def through_a_pipe():
    os.mkfifo("pipe")
    writer = subprocess.Popen(["sh", "-c", "exec cat old.json > pipe"])
    try:
        play(["new.json", "--since", "pipe"], [("", "explains 100% of the 100.0 MB of growth")])
    finally:
        writer.kill()
        writer.wait()


def write_at_depth(top, sizes):
    """Makes a chain of folders, with a file of the given size at each depth in `sizes`."""
    os.mkdir(top)
    folder = os.open(top, os.O_RDONLY)
    for depth in range(1, max(sizes) + 1):
        if depth in sizes:
            file = os.open("f", os.O_WRONLY | os.O_CREAT, dir_fd=folder)
            os.ftruncate(file, sizes[depth])
            os.close(file)
        os.mkdir("d", dir_fd=folder)
        below = os.open("d", os.O_RDONLY, dir_fd=folder)
        os.close(folder)
        folder = below
    os.close(folder)


def deep_folder():
    os.mkdir("empty")
    subprocess.run([PROGRAM, "empty", "--save", "empty.json"], check=True)
    try:
        write_at_depth("deep", {MAX_LEVELS: 7000, MAX_LEVELS + 5: 1})
        play(["deep", "--since", "empty.json"], [
            ("", "explains 100% of the 7.0 kB of growth seen"),
            ("t", "7,000 bytes in 1 file, plus what couldn't be read"),
        ])
        assert report("deep", "empty.json", "--skip", "d")[0] == ""
    finally:
        subprocess.run(["rm", "-rf", "deep"], check=True)


def deep_line():
    for file, size in [("before.json", 1), ("after.json", 9)]:
        rows = [{"depth": depth, "name": "d", "found": "folder"} for depth in range(1, MAX_LEVELS)]
        rows.append({"depth": MAX_LEVELS, "name": "f", "found": {"file": size}})
        save(file, "2027-01-01T00:00:00Z", rows)
    save("nothing.json", "2027-01-01T00:00:00Z", [])
    assert report("after.json", "nothing.json")[0] == "grew\t9\td/\tnew\n"
    assert report("after.json", "before.json")[0] == f"grew\t8\t{'d/' * (MAX_LEVELS - 1)}\n"
    assert report("after.json", "before.json", "--skip", "f")[0].startswith("grew\t8\t")
    assert report("after.json", "before.json", "--skip", "d")[0] == ""
    play(["after.json", "--since", "before.json"], [
        ("", "explains 100%"),
        ("tc", "grew 8 B 100% …"),
        ("\r", "f 9 bytes"),
    ])


million_files()
renamed_folder()
skipped_folders()
through_a_pipe()
deep_folder()
deep_line()
