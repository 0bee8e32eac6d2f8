#!/usr/bin/env python3
"""Makes a function worse, and hides its file by each mixture of a pyvenv.cfg and a symbolic link.
This needs a real disk, since the program may not follow a link that leaves the project."""
import itertools
import os
import shutil
import subprocess
from pathlib import Path

APP, AWAY, NAME = Path("app"), Path("away"), "p/q/a.py"
SKIPPED = (1, f"now skipped: {NAME}\n1 rise, 1 unexplained.\n")
PASSED = (0, "0 rises, 0 unexplained.\n")


def run(command):
    outcome = subprocess.run([os.environ["PROGRAM"], *command.split()], cwd=APP, stdout=subprocess.PIPE, text=True)
    return outcome.returncode, outcome.stdout


def write_project(score):
    for folder in [APP, AWAY]:
        shutil.rmtree(folder, ignore_errors=True)
    AWAY.mkdir()
    (APP / NAME).parent.mkdir(parents=True)
    (APP / NAME).write_text("def f(x):\n" + "  if x: g(x)\n" * score)


def write_offender():
    write_project(30)
    shutil.copy("old.json", APP / "complexity-baseline.json")


write_project(1)
run("init")
shutil.copy(APP / "complexity-baseline.json", "old.json")

links = itertools.product(["p", "p/q", NAME], [APP / ".moved", AWAY / "moved"], [False, True])
for environment, link in itertools.product([None, "p", "p/q"], [None, *links]):
    write_offender()
    stays_inside = True
    if environment:
        (APP / environment / "pyvenv.cfg").touch()
    if link:
        name, target, is_absolute = link
        path = APP / name
        path.rename(target)
        path.symlink_to(target.resolve() if is_absolute else os.path.relpath(target, path.parent))
        stays_inside = target.parent == APP

    is_missed = run("check")[0] == 0
    assert run("audit ../old.json") == (SKIPPED if is_missed else PASSED), (environment, link)

    # A file that's gone isn't skipped, if the program can see that it's gone.
    (APP / NAME).resolve().unlink()
    assert run("audit ../old.json") == (PASSED if stays_inside else SKIPPED), (environment, link)

# Nor is there a file behind a link that leads to a folder, or to itself.
for target in [".", "a.py"]:
    write_offender()
    (APP / NAME).unlink()
    (APP / NAME).symlink_to(target)
    assert run("audit ../old.json") == PASSED, target
