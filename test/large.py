#!/usr/bin/env python3
"""Loads a large file on real threads, and compares every field with Python's csv module.

Stet's own tests run parallel loops in order and vectors a lane at a time, so this is where the
threads and the vector instructions are tested.
"""

import csv
import decimal
import io
import math
import random
import zlib

from helpers import build, lines_from, temporary_folder

COPIES = 40
WORDS = ["café", "a,b", "one\ntwo", '"', "1,2,3\r\n4,5,6", "plain", "", "\n#1"]
COMMENTS = [b"#", b'#,"open', b"#1,2,3,true,x,4,5\r", b'# 5" pipe \xff\rx', b"#" + b'"a",' * 100]


def make_block():
    """Returns some rows, of which every thousandth is too short."""
    rng = random.Random(1)
    out = io.StringIO()
    writer = csv.writer(out)
    for n in range(1, 50_001):
        writer.writerow([n] if n % 1000 == 0 else [
            rng.randrange(-100, 100),
            rng.randrange(10 ** rng.randrange(1, 19)),
            rng.randrange(-10**6, 10**6) / 4,
            rng.choice(["true", "false", ""]),
            "".join(rng.choices(WORDS, k=rng.randrange(6))),
            rng.randrange(1000),
            rng.choice([-1, 1]) * (0.1 + rng.random()) * 10 ** rng.randrange(8),
        ])
    return out.getvalue()


def read_back(text):
    """Returns what Python finds: the fields as test/digest writes them, and the bad rows' lines."""
    fields, bad_lines, line = [], [], 0
    reader = csv.reader(io.StringIO(text, newline="\n"))
    for row in reader:
        if len(row) == 7:
            fields += [field.removesuffix(".0") + "\0" for field in row]
        else:
            bad_lines.append(line)
        line = reader.line_num
    return "".join(fields).encode(), bad_lines


def write_commented(path, block):
    """Writes the rows with comments around them, and returns what test/digest should print."""
    rng, part, bad_lines, line = random.Random(3), [], [], 0
    for k, row in enumerate(csv.reader(io.StringIO(block, newline="\n"))):
        # Some stretches have many comments, and others have none.
        if k % 5000 < 2000 and rng.random() < 0.2:
            part.append(rng.choice(COMMENTS) + b"\n")
            line += 1
        if len(row) != 7:
            bad_lines.append(line)
        out = io.StringIO()
        csv.writer(out).writerow(row)
        part.append(out.getvalue().encode())
        line += part[-1].count(b"\n")

    # The comments before the header fill many chunks, and so does the last one.
    lead = 500_000
    with open(path, "wb") as file:
        file.writelines([b'#,"\n' * lead, b"a,b,c,d,e,f,g\n"] + [b"".join(part)] * COPIES + [b'#,"' * lead])

    checksum = zlib.crc32(read_back(block)[0] * COPIES)
    expected = ["int8 int64 float bool text int16 float", str(checksum)]
    return expected + [str(lead + 2 + copy * line + bad) for copy in range(COPIES) for bad in bad_lines]


def check_comments(digest, path, expected, chunk_size):
    found = lines_from(digest, path, chunk_size, "#")
    assert found == expected, f"comments, in chunks of {chunk_size}: {found[:4]}"


def make_close_calls():
    """Returns decimals of 9 to 24 bytes, each the start of a midpoint between two floats."""
    rng = random.Random(2)
    decimal.getcontext().prec = 100
    decimals = []
    for _ in range(300_000):
        below = rng.choice([-1, 1]) * 10 ** rng.uniform(-3, 7)
        midpoint = decimal.Decimal(below) + decimal.Decimal(math.ulp(below)) / 2
        decimals.append(f"{midpoint:f}"[:rng.choice([rng.randrange(9, 25), 24])])
    return decimals


def check_rounding(digest, path, decimals):
    """The rounding isn't proved, so this compares it with Python's."""
    with open(path, "w") as file:
        file.write("x\n" + "\n".join(decimals))
    printed = "".join(repr(float(text)).removesuffix(".0") + "\0" for text in decimals)
    found = lines_from(digest, path, 1 << 18)
    assert found == ["float", str(zlib.crc32(printed.encode()))], f"close calls: {found}"


def main():
    block = make_block()
    # The last row widens two columns. Its long field is all line breaks, and covers many chunks.
    last = '40000,1,0.5,true,"' + "1,2,3,4,5,6\n" * 300_000 + '",n/a,0.5'
    csv.field_size_limit(len(last))
    fields, bad_lines = read_back(block)
    checksum = 0
    for part in [fields] * COPIES + [read_back(last)[0]]:
        checksum = zlib.crc32(part, checksum)

    lines = block.count("\n")
    expected = ["int32 int64 float bool text text float", str(checksum)]
    expected += [str(2 + copy * lines + line) for copy in range(COPIES) for line in bad_lines]

    close_calls = make_close_calls()
    with temporary_folder() as folder:
        path, decimals_path, commented_path = (folder / f"{name}.csv" for name in ["large", "decimals", "commented"])
        with open(path, "w", encoding="utf-8", newline="") as file:
            file.writelines(["a,b,c,d,e,f,g\n"] + [block] * COPIES + [last])
        commented = write_commented(commented_path, block)

        digest = build("test/digest/main.stet", folder)
        for cores, chunk_size in [(4, 1009), (4, 1 << 19), (3, 1 << 24), (1, 1 << 40)]:
            found = lines_from(digest, path, chunk_size, cores=cores)
            assert found == expected, f"{cores} cores, chunks of {chunk_size}: {found[:4]}"
        check_rounding(digest, decimals_path, close_calls)
        check_comments(digest, commented_path, commented, 1 << 18)
        check_comments(digest, commented_path, commented, 1009)

        digest = build("test/digest/main.stet", folder, "--no-avx512")
        found = lines_from(digest, path, 1 << 18)
        assert found == expected, f"without AVX-512: {found[:4]}"
        check_rounding(digest, decimals_path, close_calls)
        check_comments(digest, commented_path, commented, 1 << 18)

        found = lines_from(build("demo/main.stet", folder), path)
        assert found[0] == f"{COPIES * 49_950 + 1:,} records", found[0]
        assert [line.split()[1] for line in found[1:8]] == expected[0].split(), found[1:8]
        assert found[-6] == f"{len(expected) - 2:,} bad rows", found[-6]
        assert found[-1].startswith(f"  line {expected[6]}: "), found[-1]


main()
