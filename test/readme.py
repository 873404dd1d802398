# README.md's code blocks, for the scripts beside this file.
import re, textwrap
from pathlib import Path

TEXT = (Path(__file__).resolve().parent.parent / "README.md").read_text()
CODE_BLOCKS = list(map(textwrap.dedent, re.findall(r"(?m)^    .*\n(?:\n*    .*\n)*", TEXT)))
