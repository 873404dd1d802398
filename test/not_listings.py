#!/usr/bin/env python3
# Checks that the built program, PROGRAM, refuses large files that aren't listings in little memory.
import os
from terminal import Terminal

PROGRAM = os.environ["PROGRAM"]
MAX_MEMORY = 50_000_000  # bytes


def run(command):
    """Runs it on a terminal, and returns its exit code, what it said and its peak memory."""
    with Terminal(command) as terminal:
        code, said, memory = terminal.finish()
    return code, said.decode(), memory


def write(file, start, size):
    """The rest is zeros, which take no room on the disk."""
    with open(file, "wb") as out:
        out.write(start)
        out.truncate(size)


def expect_refused(command, file):
    code, said, memory = run(command)
    assert code == 1 and file in said and "isn't a listing" in said, (command, code, said, memory)
    assert "limit" not in said and memory < MAX_MEMORY, (command, said, memory)


def expect_refused_everywhere(file):
    size = os.path.getsize(file)
    for arguments in [file], ["drive", "--since", file], ["drive", "--save", file]:
        expect_refused([PROGRAM, *arguments], file)
    assert os.path.getsize(file) == size
    os.remove(file)


def disk_image():
    write("big.img", b"", 3_000_000_000)
    expect_refused_everywhere("big.img")


def other_large_files():
    """Each goes wrong at another place, and some could be a listing until their very end."""
    for start, filler, end in [
        (b"", b"a line of a log\n", b""),
        (b"", b"7", b""),
        (b"", b" \n", b""),
        (b"", b"[", b""),
        (b"", b'{"folder":"inbox"}\n', b""),
        (b'{"', b"a", b'":1}'),
        (b'{"folder":"', b"a", b'","messages":[]}'),
        (b'{"rows":[', b'{"id":1},', b'{"id":2}]}'),
    ]:
        with open("big.dat", "wb") as out:
            out.write(start)
            while out.tell() <= MAX_MEMORY:
                out.write(filler * 100_000)
            out.write(end)
        expect_refused_everywhere("big.dat")


def long_pipe():
    expect_refused(["bash", "-c", 'exec "$PROGRAM" <(head -c 200000000 /dev/zero)'], "/dev/fd/")


def damaged_listing():
    """This one is read whole, and its size isn't the trouble with it either."""
    write("big.json", b'{"rows":[{"depth":1,"name":"a","found":"folder"},', (1 << 30) + 1)
    code, said, _ = run([PROGRAM, "big.json"])
    assert code == 1 and "damaged" in said and "limit" not in said, (code, said)


os.mkdir("drive")
disk_image()
other_large_files()
long_pipe()
damaged_listing()
