#!/usr/bin/env python3
"""Runs README.md's first example, and expects each step to print what's shown below it. The step
that builds the program shows no output, and is left out."""
import re
import subprocess
from pathlib import Path

README = (Path(__file__).parent.parent / "README.md").read_text()
steps = re.findall(r"```sh\n([^`]*)```\n```text\n([^`]*)```", README)

exit_codes = []
for commands, shown in steps:
    script = f'ratchet() {{ "$PROGRAM" "$@"; }}\n{commands}'
    outcome = subprocess.run(["sh", "-ec", script], stdout=subprocess.PIPE, text=True)
    assert outcome.stdout == shown, outcome.stdout
    exit_codes.append(outcome.returncode)

assert exit_codes == [0, 1, 0]
