#!/usr/bin/env python3
"""Releases each of README.md's examples as a program of its own that imports the package.

Each starts with an empty cache and no saved proofs, as a new user does. It takes several minutes.
Run it from the project's top.
"""

import os
import sys

sys.path.insert(0, "test")
from helpers import as_importer, readme_block, run, temporary_folder


def release_and_run(heading):
    """Returns the lines that the released example logged, and those that it printed."""
    with temporary_folder() as folder:
        env = dict(os.environ, STET_CACHE=f"{folder}/cache")
        app = as_importer("release", {"main.stet": readme_block(heading)}, folder, env)
        done = run(app / "out/main", cwd="demo")
        assert done.code == 0, done
        return done.err.splitlines(), done.out.splitlines()


found = release_and_run("Missing markers, stated kinds and chosen columns")
assert found == ([], ["[int16, text]", "NA", "true", "line 4: field 2 doesn't fit int16"]), found

logged, printed = release_and_run("quoted_table")
assert [line.split(":")[0] for line in logged] == ["line 5", "line 7"], logged
assert printed[-1] == "float prices, which add up to 3.25", printed
print("passed")
