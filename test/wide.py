#!/usr/bin/env python3
"""Loads very wide files of up to 2 GB on four cores, and checks their tables and peak memory."""

import json
import os
import random

from helpers import build, measure, temporary_folder

GIB = 1 << 30


def write(path, row, count, changes={}):
    """Writes `count` copies of a row's fields. `changes` has others, by their numbers from 1."""
    usual = ",".join(row) + "\n"
    with open(path, "w") as file:
        file.write(",".join(f"c{k}" for k in range(len(row))) + "\n")
        file.writelines(",".join(changes[k]) + "\n" if k in changes else usual for k in range(1, count + 1))


def load(program, path, *chosen):
    """Returns what test/describe printed, and its peak memory in bytes."""
    lines, peak = measure(program, path, *chosen)
    return [json.loads(line) for line in lines], peak


def genotypes(width):
    return ["012"[k % 3] for k in range(width)]


def replaced(items, changes):
    return [changes.get(k, item) for k, item in enumerate(items)]


def check_a_million_columns(program, path):
    write(path, genotypes(1_000_000), 1000)
    assert os.path.getsize(path) == 2_007_888_890
    (size, kinds, bad_rows, *columns), peak = load(program, path)
    assert (size, kinds, bad_rows) == (1000, ["int8"] * 1_000_000, [])
    assert columns == [[digit] * 1000 for digit in "0120"]
    assert peak < 4.5 * GIB, peak / GIB


def check_changed_rows(program, path):
    row = genotypes(500_000)
    write(path, row, 1000, {
        300: replaced(row, {2: "300"}),
        600: replaced(row, {3: '"a\nb"'}),
        700: replaced(row, {1: "1.50"}),
        800: row[:-1],
        900: replaced(row, {1: "x"}),
    })
    (size, kinds, bad_rows, *columns), peak = load(program, path)
    assert (size, kinds) == (999, ["int8", "text", "int16", "text"] + ["int8"] * 499_996)
    assert bad_rows == [[801, "line 802: there are too few fields (499999)"]], bad_rows
    assert columns == [
        ["0"] * 999,
        replaced(["1"] * 999, {699: "1.50", 898: "x"}),
        replaced(["2"] * 999, {299: "300"}),
        replaced(["0"] * 999, {599: "a\nb"}),
    ]
    assert peak < 2.5 * GIB, peak / GIB


def check_working_space(program, path):
    """Whatever a wide file holds, a load needs its table and README's 1.5 GiB, and little more."""
    rng, excesses = random.Random(1), {}
    for field, kind, value_size in [("", "empty", 1 / 8), ("7", "int8", 1), ("0.12345", "float", 8), ("word" * 5, "text", 20)]:
        for way in ["whole", "some columns", "read again"]:
            # Four batches, which take from 0.6 to 0.9 GiB each to parse.
            width, rows = int(rng.uniform(0.6, 0.9) * GIB / 256 / (2 * len(field) + 10)), 1024
            row = [field] * width
            chosen = [f"c{k}" for k in rng.sample(range(width), 10_000)] if way == "some columns" else []
            # A -0 keeps its column from being widened in memory.
            changes = {k: ["x" if k == rows else "-0"] + row[1:] for k in range(128, rows + 1, 128)} if way == "read again" else {}
            write(path, row, rows, changes)
            (size, kinds, bad_rows, *_), peak = load(program, path, *chosen)
            kept = len(chosen) or width
            assert (size, kinds, bad_rows) == (rows, ["text" if changes else kind] + [kind] * (kept - 1), [])
            table = kept * (rows * value_size + 4 * 150)
            excesses[kind, way] = round((peak - table) / GIB, 2)

    assert max(excesses.values()) < 1.7, excesses


with temporary_folder() as folder:
    program, path = build("test/describe/main.stet", folder), folder / "wide.csv"
    check_working_space(program, path)
    check_a_million_columns(program, path)
    check_changed_rows(program, path)
