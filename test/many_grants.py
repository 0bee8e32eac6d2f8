#!/usr/bin/env python3
"""Grants a point to every other function of a large project at once. They're all twins, and each
file has only one name, so nothing but their order keeps a grant with its function."""
import shutil
from pathlib import Path

from program import run

FILES, PER_FILE = 100, 100


def places(lines):
    return [line.split(": ")[0] for line in lines if ".py:" in line]


def write_project(result):
    for file in range(FILES):
        Path(f"m{file}.py").write_text(f"def f(a, b): return {result}\n" * PER_FILE)


write_project("a")
run("init")
shutil.copy("complexity-baseline.json", "main.json")

write_project("a or b")
offenders = places(run("check", 1))
assert len(offenders) == FILES * PER_FILE

chosen, others = offenders[1::2], offenders[::2]
options = " ".join(f"--at {place}" for place in reversed(chosen))
assert places(run(f"grant {options} --reason Why")) == chosen
assert places(run("update", 1)) == others
assert run("grants")[-1] == f"{len(chosen):,} points granted to {len(chosen):,} functions."
assert run("audit main.json")[-1] == f"{len(chosen):,} rises, 0 unexplained."
