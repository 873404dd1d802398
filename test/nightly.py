#!/usr/bin/env python3
# Runs README.md's nightly job with the built program, PROGRAM, and stand-ins for mail and date.
# All that's changed in it is where /drive is.
import os, shutil, subprocess, tempfile
from pathlib import Path
from readme import CODE_BLOCKS

PROGRAM = os.environ["PROGRAM"]
[JOB] = [block for block in CODE_BLOCKS if "| mail" in block]


class Machine:
    """It has a drive, and the job has run once."""

    def __init__(self):
        self.top = Path(tempfile.mkdtemp(dir=".")).resolve()
        self.home, self.drive, self.day = self.top / "my home", self.top / "drive", 8
        for folder in [self.home, self.drive / "docs", self.drive / ".snapshot", self.top / "bin"]:
            folder.mkdir(parents=True)
        self.write("docs/a.txt", 3000)
        self.command("job", JOB.replace("/drive", str(self.drive)))
        self.command("treemap", 'exec "$PROGRAM" "$@"')
        self.command("mail", f'cat > "{self.top}/mailed"')
        assert self.night()[0] == 0

    def command(self, name, text):
        file = self.top / "bin" / name
        file.write_text(text if text.startswith("#!") else f"#!/bin/sh\n{text}\n")
        file.chmod(0o755)

    def write(self, file, size):
        (self.drive / file).write_text("x" * size)

    def listings(self):
        return {file: file.read_bytes() for file in sorted(self.home.rglob("*.json"))}

    def night(self, days_later=1):
        """Returns the job's exit code and its mail, and checks what must hold on every night."""
        self.day += days_later
        date = f"2027-01-{self.day:02}"
        self.command("date", f'[ "$*" = +%F ] && echo {date}')
        mailed = self.top / "mailed"
        mailed.unlink(missing_ok=True)
        earlier = {file: data for file, data in self.listings().items() if date not in file.name}
        settings = {"HOME": str(self.home), "PATH": f"{self.top}/bin:{os.environ['PATH']}"}
        done = subprocess.run(
            [self.top / "bin/job"], cwd=self.home, env=os.environ | settings, capture_output=True,
            timeout=120,
        )
        mail = mailed.read_text()
        assert done.stdout + done.stderr == b"", f"not in the mail: {done.stdout + done.stderr}"
        assert earlier.items() <= self.listings().items(), "an earlier listing was changed"
        return done.returncode, mail


def cut_short():
    machine = Machine()
    [(file, data)] = machine.listings().items()
    file.write_bytes(data[:-9])
    code, mail = machine.night()
    assert code != 0 and "isn't a saved listing, or is damaged" in mail, (code, mail)
    assert machine.night() == (0, "")


def growth():
    machine = Machine()
    machine.write("docs/a.txt", 3600)
    machine.write(".snapshot/a.txt", 3000)
    assert machine.night() == (0, "grew\t600\tdocs/\n")
    assert [file.name for file in machine.listings()] == ["2027-01-09.json", "2027-01-10.json"]


def no_drive():
    machine = Machine()
    shutil.rmtree(machine.drive)
    code, mail = machine.night()
    assert code != 0 and "can't scan" in mail and len(machine.listings()) == 1, (code, mail)
    machine.drive.mkdir()
    assert machine.night() == (0, "shrank\t3000\tdocs/\tremoved\n")


def any_trouble():
    """Whatever either command says is in the mail, and the job fails just if one of them does."""
    for option in ["--save", "--report"]:
        for trouble, is_said, fails in [
            ("echo some trouble >&2", True, False),
            ("echo some trouble >&2; exit 1", True, True),
            ("echo some trouble >&2; exit 2", True, True),
            ("kill -9 $$", False, True),
        ]:
            machine = Machine()
            machine.write("docs/a.txt", 3600)
            machine.command(
                "treemap", f'case "$*" in *{option}*) {trouble};; esac\nexec "$PROGRAM" "$@"'
            )
            code, mail = machine.night()
            assert (code != 0) == fails, (trouble, code)
            assert ("some trouble" in mail) == is_said, (trouble, mail)
            assert "failed" in mail if fails else "grew\t600\tdocs/\n" in mail, (trouble, mail)

    machine = Machine()
    machine.command("mail", f'cat > "{machine.top}/mailed"; exit 1')
    assert machine.night()[0] != 0


def any_nights():
    """Nights are missed, or run twice. Each compares with the last listing of an earlier date."""
    machine = Machine()
    for days_later, size, grew in [(3, 3100, 100), (0, 3200, 200), (1, 3250, 50), (9, 3251, 1)]:
        machine.write("docs/a.txt", size)
        assert machine.night(days_later) == (0, f"grew\t{grew}\tdocs/\n")


any_trouble()
any_nights()
cut_short()
growth()
no_drive()
