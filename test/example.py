#!/usr/bin/env python3
# Runs README.md's first example as it's shown, with the built program, PROGRAM.
import os, subprocess
from readme import CODE_BLOCKS

commands, printed = CODE_BLOCKS[:2]
os.symlink(os.environ["PROGRAM"], "treemap")
done = subprocess.run(["sh", "-ec", commands], capture_output=True, text=True, timeout=120)
assert (done.returncode, done.stdout, done.stderr) == (0, printed, ""), done
