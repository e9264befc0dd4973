#!/usr/bin/env python3
"""Runs the ways of reading a file in pieces that users will copy, on files that aren't ordinary."""

import os
import pathlib
import re

from helpers import build, build_code, readme_block, run, temporary_folder

# The last gives nothing to a read of just one byte.
WRONGLY_SIZED = ["/dev/stdin", "/proc/mounts", "/sys/devices/system/cpu/online", "/proc/sys/net/core/rps_default_mask"]


def check_demo(folder):
    demo = build("demo/main.stet", folder)
    assert run(demo)[:3] == (2, "", "usage: demo FILE\n")
    assert run(demo, folder / "empty.csv")[:2] == (0, "0 records\n0 bad rows\n")
    assert run(demo, "/dev/stdin", stdin="a\n1\n")[:2] == (1, "")
    if os.path.exists("/proc/mounts"):
        found = run(demo, "/proc/mounts")[:3]
        assert found == (1, "", "error: the file reports a size of 0, but has more bytes than that\n"), found


AROUND_SAMPLE = """
import cores
import io
import quoted_table

fn main() {
  [path] = Env.args() else panic("usage: sample FILE")
  (file, options) = (io.open("{path}"), quoted_table.Options {})
SAMPLE
  Console.print("{table.size}")
}
"""


def check_sample(folder):
    """The sample is the code in the comment on `load_with`."""
    comment = pathlib.Path("quoted_table.stet").read_text().split("pub fn load_with")[0].split("\n\n")[-1]
    lines = re.findall(r"^//     (.*)", comment, re.MULTILINE)
    types = "".join(f"\n{line}\n" for line in lines if line.startswith("data "))
    body = "\n".join(f"  {line}" for line in lines if not line.startswith("data "))
    sample = build_code(AROUND_SAMPLE.replace("SAMPLE", body) + types, folder)

    assert run(sample, "demo/parts.csv")[:2] == (0, "3\n")
    assert run(sample, folder / "empty.csv")[:2] == (0, "0\n")
    for path in filter(os.path.exists, WRONGLY_SIZED):
        assert run(sample, path, stdin="a\n1\n")[:2] == (1, ""), path


AROUND_RUN_ALL = """
import io
import parallel
import quoted_table { InputChanged, Options }
import tasks

fn main() {
  [path] = Env.args() else panic("usage: grouped FILE")
  are_right = tasks.map([Options { chunk_size: 1 }, Options {}], options => {
    file = io.open("{path}")
    table = quoted_table.load_with(file.size(), options, jobs => run_all(file, jobs))
    table == quoted_table.load(file.read_all(), options)
  })

  Console.print("{are_right}")
}

"""


def check_run_all(folder):
    """It's README.md's way to keep all cores in another task."""
    grouped = build_code(AROUND_RUN_ALL + readme_block("Keeping all cores"), folder)
    assert run(grouped, "demo/parts.csv")[:3] == (0, "[true, true]\n", "")


with temporary_folder() as folder:
    (folder / "empty.csv").touch()
    check_sample(folder)
    check_demo(folder)
    check_run_all(folder)
