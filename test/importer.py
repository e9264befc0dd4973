#!/usr/bin/env python3
"""Proves a program of its own that imports the package, as its release would have to.

An importer proves some of the package's claims again, without proofs/found/, and can lose a proof
that only just passes in this project. A release may search longer than this does, but never less.
The program is bench/load.stet, which has both ways of loading and all the lists of options.
"""

import pathlib

from helpers import as_importer, temporary_folder

sources = {
    "main.stet": pathlib.Path("bench/load.stet").read_text().replace("../demo/main", "./demo"),
    "demo.stet": pathlib.Path("demo/main.stet").read_text(),
}
with temporary_folder() as folder:
    as_importer("prove", sources, folder)
