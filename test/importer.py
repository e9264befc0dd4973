#!/usr/bin/env python3
"""Proves a program of its own that imports the package, as its release would have to.

An importer proves some of the package's claims again, without proofs/found/, and can lose a proof
that only just passes in this project. A release may search longer than this does, but never less.
The program is bench/load.stet, which has both ways of loading and all the lists of options.
"""

import pathlib
import subprocess
import tempfile

with tempfile.TemporaryDirectory() as folder:
    app = pathlib.Path(folder, "app")

    def stet(*words, cwd=app):
        subprocess.run(["stet", *words], cwd=cwd, check=True)

    stet("new", "app", "tool", "empty", cwd=folder)
    stet("add", pathlib.Path.cwd(), "local/quoted_table")
    for source, name in [("bench/load.stet", "main.stet"), ("demo/main.stet", "demo.stet")]:
        code = pathlib.Path(source).read_text().replace("import quoted_table", "import local/quoted_table")
        (app / "src" / name).write_text(code.replace("../demo/main", "./demo"))
    stet("needs", "src/main.stet", "--fix")
    stet("prove")
