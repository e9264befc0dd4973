#!/usr/bin/env python3
"""Loads files of up to 1 GB with markers, stated kinds and chosen columns, on real threads."""

import random
import struct

from helpers import build, lines_from, measure, temporary_folder


def check_one_column_of_many_reviews(program, path):
    rows, review = 1_000_000, '"' + 'a ""fine"" bolt,\nI think ' * 40 + '"'
    with open(path, "w") as file:
        file.write("id,review\n")
        file.writelines(f"{k},{review}\n" for k in range(1, rows + 1))

    found, peak = measure(program, "pieces", path, "choose=id")
    assert found == [f"{rows} records, and bad rows on lines adding up to 0", f"id: int32 {rows * (rows + 1) // 2}"], found
    assert peak < 200_000_000, peak


def check_all_three(program, path):
    """The totals come from the values that are written, and not from a parse."""
    rng, rows, copies = random.Random(1), 50_000, 100
    countries = {"NA": "", '"NA"': "NA", "na": "na", "—": "", '"a,""NA"",b"': 'a,"NA",b'}
    levels = {"-999": 0.0, '"-999"': -999.0, "-999.0": -999.0, "\\N": 0.0, "0.25": 0.25}
    block, bad, country_total, level_total = [], [], 0, 0
    for row in range(rows):
        country, level = rng.choice(list(countries)), rng.choice(list(levels))
        # Only some chunks have a typo, and the others aren't parsed a second time.
        if row < 5000 and row % 100 == 0:
            block.append(country + rng.choice([",12x", ",40000", ',"NA"']) + ",oops\n")
            bad.append(row)
            continue
        block.append(country + rng.choice([",NA,", ",7,", ',"300",', ",,"]) + level + rng.choice(["\n", "\r\n"]))
        country_total += len(countries[country]) + sum(countries[country][-1:].encode())
        level_total += int.from_bytes(struct.pack("<d", levels[level]), "little")

    with open(path, "w", encoding="utf-8", newline="") as file:
        file.writelines(["country,qty,level\n"] + ["".join(block)] * copies)

    bad_lines = sum(2 + copy * rows + row for copy in range(copies) for row in bad)
    options = ["missing=NA", "missing=\\N", "missing=-999", "missing=—", "int16=qty", "choose=level", "choose=country"]
    for source in ["pieces", "memory"]:
        found = lines_from(program, source, path, *options)
        assert found == [
            f"{copies * (rows - len(bad))} records, and bad rows on lines adding up to {bad_lines}",
            f"level: float {copies * level_total % 2**64}",
            f"country: text {copies * country_total}",
        ], found


with temporary_folder() as folder:
    program, path = build("bench/load.stet", folder), folder / "large.csv"
    check_one_column_of_many_reviews(program, path)
    check_all_three(program, path)
