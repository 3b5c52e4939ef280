#!/usr/bin/env python3
"""Checks the built program's answers to --help and to a wrong number of files."""
import os
import subprocess


def run(*arguments):
    command = [os.environ["PROGRAM"], *arguments]
    return subprocess.run(command, capture_output=True, text=True, timeout=20)


for count in (0, 2, 4):
    refused = run(*["file"] * count)
    assert refused.returncode == 2 and "expected 3" in refused.stderr, refused

helped = run("--help")
assert helped.returncode == 0, helped
assert helped.stdout.splitlines()[0] == "usage: balloon-targets CATALOG TRACK LIMITS", helped
