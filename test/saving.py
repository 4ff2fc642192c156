#!/usr/bin/env python3
"""Runs the built program, $PROGRAM, with the pipes, links and streams that only a real machine has."""
import subprocess
from pathlib import Path

NOTEBOOK = "*entrance 1 0 0 100\n1 2 20 90 0\n"
Path("cave.txt").write_text(NOTEBOOK)


def shell(command):
    return subprocess.run(command, shell=True, capture_output=True, text=True, timeout=60)


def check_refused(command, name):
    result = shell(command)
    assert (result.returncode, result.stdout) == (2, ""), (command, result)
    assert f"a picture would overwrite {name} " in result.stderr, (command, result)
    assert Path("cave.txt").read_text() == NOTEBOOK, command


check_refused('cat cave.txt | "$PROGRAM" /dev/stdin --side cave.txt', "cave.txt")

# It's lost neither through a link, nor because the output is sent to it.
Path("other.txt").write_text(NOTEBOOK)
Path("link.svg").symlink_to("cave.txt")
check_refused('"$PROGRAM" other.txt --plan link.svg', "link.svg")
check_refused('"$PROGRAM" other.txt --plan cave.txt >> cave.txt', "cave.txt")

report = shell('"$PROGRAM" cave.txt --plan plan.svg').stdout
plan = Path("plan.svg").read_text()
assert report.startswith("Cave survey") and plan.startswith("<svg")

# A stream takes a picture, even if it's sent to a file that has something in it.
Path("out").symlink_to("/dev/stdout")
for ending, added in [
    ("/dev/stdout >> log", plan + report),
    ("/dev/fd/1 >> log", plan + report),
    ("out >> log", plan + report),
    ("/dev/stderr 2>> log", plan),
    ("/dev/stdout | cat >> log", plan + report),
    ("/dev/null >> log", report),
    ("fifo & cat fifo >> log; wait $!", plan),
]:
    Path("log").write_text("earlier\n")
    result = shell(f'rm -f fifo; mkfifo fifo; "$PROGRAM" cave.txt --plan {ending}')
    assert result.returncode == 0, (ending, result)
    assert Path("log").read_text() == "earlier\n" + added, ending
