#!/usr/bin/env python3
"""Releases each of README.md's examples as a program of its own that imports the package.

Each starts with an empty cache and no saved proofs, as a new user does. It takes several minutes.
Run it from the project's top.
"""

import os
import sys

sys.path.insert(0, "test")
from helpers import as_importer, readme_block, run, temporary_folder


def release_and_run(heading):
    """Returns the lines that the released example logged, and those that it printed."""
    with temporary_folder() as folder:
        env = dict(os.environ, STET_CACHE=f"{folder}/cache")
        app = as_importer("release", {"main.stet": readme_block(heading)}, folder, env)
        (folder / "parts.csv").write_text(readme_block("2. Save this as parts.csv", "csv"))
        done = run(app / "out/main", cwd=folder)
        assert done.code == 0, done
        return done.err.splitlines(), done.out.splitlines()


found = release_and_run("Missing markers, stated kinds and chosen columns")
assert found == ([], ["[int16, text]", "NA", "true", "line 4: field 2 doesn't fit int16"]), found

logged, printed = release_and_run("3. Save this as src/main.stet")
assert len(logged) == 2 and logged + printed == readme_block("4. Run it", "text").splitlines(), (logged, printed)
print("passed")
