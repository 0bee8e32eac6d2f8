#!/usr/bin/env python3
"""Moves thousands of twins of one name to another file, adds as many again, and then deletes them
all, so that `update --only` and `audit` each have a single huge group to sort out."""
import sys
from pathlib import Path

from program import run

COUNT = int(sys.argv[1]) if len(sys.argv) > 1 else 3000
TWIN = "def f(a, b): return a or b\n"

Path("a.py").write_text(TWIN * COUNT)
run("init --limit 1")
Path("old.json").write_text(Path("complexity-baseline.json").read_text().replace('"limit":1', '"limit":0'))

Path("a.py").unlink()
Path("b.py").write_text(TWIN * 2 * COUNT)
added = ["  added    f in b.py, with an allowance of 1"] * COUNT
waiting = ["Not saved: f in a.py may have moved to f in b.py. Name both files to save it."] * COUNT
assert run("update --only b.py")[1:] == ["Updated the baseline:"] + added + waiting
assert run("update --only b.py")[1:] == ["No allowance changed."] + waiting

Path("b.py").unlink()
unused = ["unused entry: f in b.py is allowed 1, unexplained"] * COUNT
assert run("audit old.json", 1)[:-1] == ["limit raised from 0 to 1"] + unused
