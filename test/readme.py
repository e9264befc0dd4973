#!/usr/bin/env python3
"""Builds the example in README.md, which callers will copy, and checks what it prints."""

import pathlib
import re
import subprocess
import tempfile


def build(folder):
    [example] = re.findall(r"```stet\n(.*?)```", pathlib.Path("README.md").read_text(), re.DOTALL)
    (folder / "main.stet").write_text(example.replace("local/quoted_table", "quoted_table"))
    subprocess.run(["stet", "build", folder / "main.stet", "-o", folder / "main"], check=True)


def add_up(folder, text):
    """Returns the example's exit code, and the last line that it printed."""
    (folder / "parts.csv").write_text(text)
    done = subprocess.run(["./main"], cwd=folder, capture_output=True, text=True)
    return done.returncode, (done.stderr if done.returncode else done.stdout).rstrip().split("\n")[-1]


def parts(*prices):
    return "id,item,price\n" + "".join(f"{k},bolt,{price}\n" for k, price in enumerate(prices))


CASES = [
    (parts(3, 4), 0, "int8 prices, which add up to 7"),
]

pathlib.Path("tmp").mkdir(exist_ok=True)
with tempfile.TemporaryDirectory(dir="tmp") as name:
    folder = pathlib.Path(name)
    build(folder)
    wrong = [(text, found) for text, *wanted in CASES if (found := add_up(folder, text)) != tuple(wanted)]
    assert not wrong, wrong
