#!/usr/bin/env python3
"""Loads a field that's too long for 32-bit offsets. It needs 14 GB of memory and 4.4 GB of disk.

Run it from the project's top.
"""

import os
import subprocess
import tempfile

PIECE = 'some "words", and\na line\n' * 40_000
COPIES = 4_400

with tempfile.TemporaryDirectory() as folder:
    path, program = os.path.join(folder, "huge.csv"), os.path.join(folder, "load")
    with open(path, "w") as file:
        file.write('before,text,after,last\n1,a,2,b\n3,"')
        quoted = PIECE.replace('"', '""')
        for _ in range(COPIES):
            file.write(quoted)
        file.write('",4,c\nshort\n5,d,n/a,e\n')

    subprocess.run(["stet", "build", "bench/load.stet", "-o", program], check=True)
    found = subprocess.run([program, "pieces", path], check=True, stdout=subprocess.PIPE, text=True).stdout


def total(*texts):
    """What bench/load.stet adds up for a column of texts."""
    return sum(len(text) + ord(text[-1]) for text in texts)


assert len(PIECE) * COPIES > 1 << 32
assert found.splitlines() == [
    f"3 records, and bad rows on lines adding up to {4 + PIECE.count(chr(10)) * COPIES}",
    "before: int8 9",
    f"text: text {total('a', PIECE, 'd') + len(PIECE) * (COPIES - 1)}",
    f"after: text {total('2', '4', 'n/a')}",
    f"last: text {total('b', 'c', 'e')}",
], found
print("passed")
