#!/usr/bin/env python3
"""Loads a field that's too long for 32-bit offsets. It needs 14 GB of memory and 4.4 GB of disk.

Run it from the project's top.
"""

import sys

sys.path.insert(0, "test")
from helpers import build, lines_from, temporary_folder

PIECE = 'some "words", and\na line\n' * 40_000
COPIES = 4_400

with temporary_folder() as folder:
    path = folder / "huge.csv"
    with open(path, "w") as file:
        file.write('before,text,after,last\n1,a,2,b\n3,"')
        quoted = PIECE.replace('"', '""')
        for _ in range(COPIES):
            file.write(quoted)
        file.write('",4,c\nshort\n5,d,n/a,e\n')

    found = lines_from(build("bench/load.stet", folder), "pieces", path)


def total(*texts):
    """What bench/load.stet adds up for a column of texts."""
    return sum(len(text) + ord(text[-1]) for text in texts)


assert len(PIECE) * COPIES > 1 << 32
assert found == [
    f"3 records, and bad rows on lines adding up to {4 + PIECE.count(chr(10)) * COPIES}",
    "before: int8 9",
    f"text: text {total('a', PIECE, 'd') + len(PIECE) * (COPIES - 1)}",
    f"after: text {total('2', '4', 'n/a')}",
    f"last: text {total('b', 'c', 'e')}",
], found
print("passed")
