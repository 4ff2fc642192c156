#!/usr/bin/env python3
"""Runs the built program, $PROGRAM, with the pipes, links and streams that only a real machine has."""
import subprocess
from pathlib import Path

NOTEBOOK = "*entrance 1 0 0 100\n1 2 20 90 0\n"
Path("cave.txt").write_text(NOTEBOOK)


def shell(command):
    return subprocess.run(command, shell=True, capture_output=True, text=True, timeout=60)


def check_refused(command, name):
    result = shell(command)
    assert (result.returncode, result.stdout) == (2, ""), (command, result)
    assert f"a picture would overwrite {name} " in result.stderr, (command, result)
    assert Path("cave.txt").read_text() == NOTEBOOK, command


check_refused('cat cave.txt | "$PROGRAM" /dev/stdin --side cave.txt', "cave.txt")
