#!/usr/bin/env python3
"""Runs the ways of reading a file in pieces that users will copy, on files that aren't ordinary."""

import os
import pathlib
import re
import subprocess
import tempfile

# The last gives nothing to a read of just one byte.
WRONGLY_SIZED = ["/dev/stdin", "/proc/mounts", "/sys/devices/system/cpu/online", "/proc/sys/net/core/rps_default_mask"]


def run(program, path, stdin=""):
    done = subprocess.run([program, path], input=stdin, capture_output=True, text=True)
    return done.returncode, done.stdout, done.stderr


def check_demo(folder):
    demo = folder / "demo"
    subprocess.run(["stet", "build", "demo/main.stet", "-o", demo], check=True)
    done = subprocess.run([demo], capture_output=True, text=True)
    assert (done.returncode, done.stdout, done.stderr) == (2, "", "usage: demo FILE\n"), done
    assert run(demo, folder / "empty.csv")[:2] == (0, "0 records\n0 bad rows\n")
    assert run(demo, "/dev/stdin", "a\n1\n")[:2] == (1, "")
    if os.path.exists("/proc/mounts"):
        found = run(demo, "/proc/mounts")
        assert found == (1, "", "error: the file reports a size of 0, but has more bytes than that\n"), found


AROUND_SAMPLE = """
import cores
import io
import quoted_table

fn main() {
  [path] = Env.args() else panic("usage: sample FILE")
  (file, options) = (io.open("{path}"), quoted_table.Options {})
SAMPLE
  Console.print("{table.size}")
}
"""


def check_sample(folder):
    """The sample is the code in the comment on `load_with`."""
    comment = pathlib.Path("quoted_table.stet").read_text().split("pub fn load_with")[0].split("\n\n")[-1]
    lines = re.findall(r"^//     (.*)", comment, re.MULTILINE)
    types = "".join(f"\n{line}\n" for line in lines if line.startswith("data "))
    body = "\n".join(f"  {line}" for line in lines if not line.startswith("data "))
    source, sample = folder / "main.stet", folder / "sample"
    source.write_text(AROUND_SAMPLE.replace("SAMPLE", body) + types)
    subprocess.run(["stet", "build", source, "-o", sample], check=True)

    assert run(sample, "demo/parts.csv")[:2] == (0, "3\n")
    assert run(sample, folder / "empty.csv")[:2] == (0, "0\n")
    for path in filter(os.path.exists, WRONGLY_SIZED):
        assert run(sample, path, "a\n1\n")[:2] == (1, ""), path


AROUND_RUN_ALL = """
import io
import parallel
import quoted_table { InputChanged, Options }
import tasks

fn main() {
  [path] = Env.args() else panic("usage: grouped FILE")
  are_right = tasks.map([Options { chunk_size: 1 }, Options {}], options => {
    file = io.open("{path}")
    table = quoted_table.load_with(file.size(), options, jobs => run_all(file, jobs))
    table == quoted_table.load(file.read_all(), options)
  })

  Console.print("{are_right}")
}

"""


def check_run_all(folder):
    """It's README.md's way to keep all cores in another task."""
    *_, run_all = re.findall(r"```stet\n(.*?)```", pathlib.Path("README.md").read_text(), re.DOTALL)
    source, grouped = folder / "main.stet", folder / "grouped"
    source.write_text(AROUND_RUN_ALL + run_all)
    subprocess.run(["stet", "build", source, "-o", grouped], check=True)
    assert run(grouped, "demo/parts.csv") == (0, "[true, true]\n", "")


pathlib.Path("tmp").mkdir(exist_ok=True)
with tempfile.TemporaryDirectory(dir="tmp") as name:
    folder = pathlib.Path(name)
    (folder / "empty.csv").touch()
    check_sample(folder)
    check_demo(folder)
    check_run_all(folder)
