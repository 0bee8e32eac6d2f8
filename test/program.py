"""A helper for the scripts beside it, which runs the built program."""
import os
import subprocess


def run(command, exit_code=0):
    """Checks the command's exit code, and returns the lines that it prints."""
    outcome = subprocess.run([os.environ["PROGRAM"], *command.split()], stdout=subprocess.PIPE, text=True)
    assert outcome.returncode == exit_code
    return outcome.stdout.splitlines()
