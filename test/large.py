#!/usr/bin/env python3
"""Runs the built program on the hardest kind of change: every function in a large project is
moved, renamed and edited at once, so that only resemblance can pair them."""
import json
import random
import shutil
import sys
from pathlib import Path

from program import run

COUNT = int(sys.argv[1]) if len(sys.argv) > 1 else 5000
EXPRESSIONS = ["a", "a.b", "g(a)", "a[0]", "a + 1", "a < b", "not a", "a or b", "[a, b]", "a.g(b, k=1)"]
BLOCKS = ["if {}:", "while {}:", "for a in {}:", "with {}:"]
STATEMENTS = ["a = {}", "g({})", "a += {}", "return {}", "raise E({})"]


def body(number):
    rng = random.Random(number)

    def draw(forms):
        return rng.choice(forms).format(rng.choice(EXPRESSIONS))

    return "".join(f"  {draw(BLOCKS)} {draw(STATEMENTS)}\n" for _ in range(10))


def write_project(name, file_count, last_line):
    Path(name).mkdir()
    for file in range(file_count):
        functions = (f"def {name}_{n}(a, b):\n{body(n)}{last_line}" for n in range(file, COUNT, file_count))
        Path(name, f"m{file}.py").write_text("".join(functions))


def allowances_after(command):
    run(command)
    entries = json.loads(Path("complexity-baseline.json").read_text())["functions"]
    return {entry["name"].split("_")[1]: entry["allowance"] for entry in entries}


write_project("old", 100, "  if a: return\n")
before = allowances_after("init --limit 0")
assert len(before) == COUNT

shutil.rmtree("old")
write_project("new", 73, "")

# Naming some of the old files and some of the new saves just the moves that have both ends in those.
shutil.copy("complexity-baseline.json", "main.json")
options = " ".join(f"--only {folder}/m{file}.py" for folder in ["old", "new"] for file in range(10))
assert allowances_after(f"update {options}") == {
    number: allowance - 1 if int(number) % 100 < 10 and int(number) % 73 < 10 else allowance
    for number, allowance in before.items()
}

shutil.copy("main.json", "complexity-baseline.json")
assert allowances_after("update") == {number: allowance - 1 for number, allowance in before.items()}
