#!/usr/bin/env python3
"""Releases each of README.md's examples as a program of its own that imports the package.

Each starts with an empty cache and no saved proofs, as a new user does. It takes several minutes.
Run it from the project's top.
"""

import os
import pathlib
import re
import shutil
import subprocess
import tempfile

PACKAGE = pathlib.Path.cwd()


def release_and_run(example):
    """Returns the lines that the released program logged, and those that it printed."""
    with tempfile.TemporaryDirectory() as folder:
        app = pathlib.Path(folder, "app")

        def stet(*words, cwd=app):
            subprocess.run(["stet", *words], cwd=cwd, env=dict(os.environ, STET_CACHE=f"{folder}/cache"), check=True)

        stet("new", "app", "tool", "empty", cwd=folder)
        for sample in [*app.glob("src/*"), *app.glob("test/*")]:
            sample.unlink()
        stet("add", PACKAGE, "local/quoted_table")
        (app / "src/main.stet").write_text(example)
        stet("needs", "src/main.stet", "--fix")
        stet("release")

        shutil.copy("demo/parts.csv", folder)
        done = subprocess.run([app / "out/main"], cwd=folder, check=True, capture_output=True, text=True)
        return done.stderr.splitlines(), done.stdout.splitlines()


prices, options, _ = re.findall(r"```stet\n(.*?)```", pathlib.Path("README.md").read_text(), re.DOTALL)

found = release_and_run(options)
assert found == ([], ["[int16, text]", "NA", "true", "line 4: field 2 doesn't fit int16"]), found

logged, printed = release_and_run(prices)
assert [line.split(":")[0] for line in logged] == ["line 5", "line 7"], logged
assert printed[-1] == "float prices, which add up to 3.25", printed
print("passed")
