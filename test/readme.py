#!/usr/bin/env python3
# Runs the examples in README.md, in order, and insists on the output that each shows.
import os, re, subprocess, sys
from pathlib import Path

readme = (Path(__file__).parent.parent / "README.md").read_text(encoding="utf-8")

def blocks(language):
    return re.findall(rf"^```{language}\n(.*?)^```$", readme, re.M | re.S)

[node] = blocks("python")
Path("node.py").write_text(node)
os.mkdir("tmp")
os.symlink(os.environ["PROGRAM"], "tmp/leadercheck")

examples = re.split(r"^\$ ", "".join(blocks("console")), flags=re.M)[1:]
assert examples
for example in examples:
    command, shown = example.split("\n", 1)
    printed = subprocess.getoutput(command)
    if printed != shown.rstrip("\n"):
        sys.exit(f"{command} printed:\n{printed}")
