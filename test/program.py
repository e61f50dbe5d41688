"""Runs $PROGRAM, the built tool, for the scripts in this folder."""
import os
import subprocess

TIMEOUT = 100


def start(*arguments, **options):
    """Takes the options of subprocess.Popen."""
    return subprocess.Popen([os.environ["PROGRAM"], *arguments], **options)


def run(*arguments, input=b"", exit_codes=(0,), harmless=()):
    """Returns what a command printed. Each line of its errors has to begin with a harmless prefix."""
    done = subprocess.run([os.environ["PROGRAM"], *arguments], input=input, capture_output=True, timeout=TIMEOUT)
    errors = [line for line in done.stderr.splitlines() if not line.startswith(harmless)]
    assert done.returncode in exit_codes and not errors, (arguments, done.returncode, done.stderr)
    return done.stdout
