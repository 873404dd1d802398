# Runs a command on a terminal of its own, for the scripts beside this file.
import fcntl, os, pty, select, struct, subprocess, termios

PATIENCE = 120  # seconds


class Terminal:
    """Use it in a `with`, which kills the command if it's still running at the end."""

    def __init__(self, command):
        self.ours, theirs = pty.openpty()
        fcntl.ioctl(theirs, termios.TIOCSWINSZ, struct.pack("HHHH", 60, 200, 0, 0))
        self.child = subprocess.Popen(command, stdin=theirs, stdout=theirs, stderr=theirs)
        os.close(theirs)

    def __enter__(self):
        return self

    def __exit__(self, *_):
        self.child.kill()
        os.close(self.ours)

    def type(self, keys):
        os.write(self.ours, keys.encode())

    def read(self):
        """Returns the next output, which is empty once the command has ended."""
        if not select.select([self.ours], [], [], PATIENCE)[0]:
            self.child.kill()  # Its exit code then fails the test.
            return b""
        try:
            return os.read(self.ours, 1 << 16)
        except OSError:  # This is how Linux says that the other end has closed.
            return b""

    def finish(self):
        """Reads to the end, and returns the exit code, that output and the peak memory in bytes."""
        output = b"".join(iter(self.read, b""))
        _, status, usage = os.wait4(self.child.pid, 0)
        self.child.returncode = os.waitstatus_to_exitcode(status)
        return self.child.returncode, output, usage.ru_maxrss * 1024
