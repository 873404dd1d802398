#!/usr/bin/env python3
# Changes a real folder while the built program, PROGRAM, scans it. A fake disk can't show which
# inodes and times a real one gives.
import os, shutil, signal, subprocess, time

PROGRAM = os.environ["PROGRAM"]
PATIENCE = 120  # seconds
ONE_UNKNOWN = "treemap: couldn't read 1 item, saved as unknown\n"


def run(*arguments):
    done = subprocess.run([PROGRAM, *arguments], capture_output=True, text=True, timeout=PATIENCE)
    assert done.returncode == 0, done
    return done.stdout, done.stderr


def stop_in(child, folder):
    """Lets it run in short steps. Returns whether it was stopped with that folder open."""
    while True:
        os.kill(child.pid, signal.SIGSTOP)
        state = os.waitid(os.P_PID, child.pid, os.WSTOPPED | os.WEXITED | os.WNOWAIT)
        if state.si_code != os.CLD_STOPPED:
            return False
        handles = f"/proc/{child.pid}/fd"
        if any(os.readlink(f"{handles}/{n}") == folder for n in os.listdir(handles)):
            return True
        os.kill(child.pid, signal.SIGCONT)
        time.sleep(0.002)


def save_despite(change):
    """Makes the change while the scan is in live/a, and returns what the save says."""
    for _ in range(10):  # On a busy machine, the scan may get past in one step.
        command = [PROGRAM, "live", "--save", "tue.json"]
        with subprocess.Popen(command, stderr=subprocess.PIPE, text=True) as child:
            try:
                if stop_in(child, os.path.realpath("live/a")):
                    change()
                    child.send_signal(signal.SIGCONT)
                    said = child.communicate(timeout=PATIENCE)[1]
                    assert child.returncode == 0, said
                    return said
            finally:
                child.kill()
    raise AssertionError("it was never caught in live/a")


def write(file, size):
    os.makedirs(os.path.dirname(file), exist_ok=True)
    with open(file, "w") as out:
        out.truncate(size)


def expect(change, said, report):
    for name in set(os.listdir("live")) - {"a"}:
        shutil.rmtree(f"live/{name}")
    write("live/0/big", 7_000_000)
    write("live/video/film", 5_000_000)
    os.mkdir("live/z")
    run("live", "--save", "mon.json")
    assert save_despite(change) == said
    assert run("tue.json", "--since", "mon.json", "--report") == (report, "")


def make_video_again():
    shutil.rmtree("live/video")
    os.mkdir("live/video")


def add_items():
    for file in ["live/0/note", "live/video/note", "live/new/note"]:
        write(file, 0)
    os.chmod("live/z", 0o700)


if not os.path.isdir("/proc/self/fd"):
    with open(os.environ["SKIP_FILE"], "w") as reason:
        reason.write("it needs /proc to see where the scan is")
    raise SystemExit

for n in range(50_000):
    write(f"live/a/{n}", 0)

expect(lambda: os.rename("live/video", "live/videos"), ONE_UNKNOWN, "unknown\n")
expect(lambda: os.rename("live/0", "live/z/0"), ONE_UNKNOWN, "grew\t7000000\tz/0/\tnew\nunknown\n")
expect(add_items, "", "")

# It may get its old inode, and then only its time of birth tells.
birth = subprocess.run(["stat", "-c", "%W", "live"], capture_output=True, text=True).stdout
if birth.strip().isdigit() and int(birth) > 0:
    expect(make_video_again, ONE_UNKNOWN, "unknown\n")
