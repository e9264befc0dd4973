#!/usr/bin/env python3
"""Runs the ways of reading a file in pieces that users will copy, on files that aren't ordinary."""

import os
import pathlib
import subprocess
import tempfile


def run(program, path, stdin=""):
    done = subprocess.run([program, path], input=stdin, capture_output=True, text=True)
    return done.returncode, done.stdout, done.stderr


def check_demo(folder):
    demo = folder / "demo"
    subprocess.run(["stet", "build", "demo/main.stet", "-o", demo], check=True)
    assert run(demo, folder / "empty.csv")[:2] == (0, "0 records\n0 bad rows\n")
    assert run(demo, "/dev/stdin", "a\n1\n")[:2] == (1, "")
    if os.path.exists("/proc/mounts"):
        found = run(demo, "/proc/mounts")
        assert found == (1, "", "error: the file reports a size of 0, but has more bytes than that\n"), found


pathlib.Path("tmp").mkdir(exist_ok=True)
with tempfile.TemporaryDirectory(dir="tmp") as name:
    folder = pathlib.Path(name)
    (folder / "empty.csv").touch()
    check_demo(folder)
