# Reviews

## 2027-01-07, at 3c75d6a
One bug, in using the package. No load gave a wrong table or a wrong report.

### Bug: a program that imports the package can't be released
**Input.** With stet 20270105-b000e3838:

    stet new app tool && cd app && rm src/* test/*
    stet add PATH_TO_THIS_FOLDER local/quoted_table
    # Save README.md's second example, unchanged, as src/main.stet.
    stet release

**Right answer.** The release is built. SPEC.md asks for a package that other programs import, and
README.md says that checking its claims there just takes a minute or two.

**What it did.** After about two and a half minutes, with an empty STET_CACHE, it built nothing:

    release: FAILED: 2 claims aren't proved (deps/local.quoted_table/loader/jobs.stet:200, deps/local.quoted_table/loader/quoting_laws.stet:180).

- The first example fails in the same way, after `stet needs src/main.stet --fix`. So does the
  importer's `stet prove`, with or without `--thorough`. Neither example sets a comment character.
- It's new since the comments ticket. With the package at f9cd8d7, the first example is released.
- `stet build` works in the importer, and the claims are proved inside this project, so the gate
  doesn't see it.

README.md's last paragraph now warns of this. Take that sentence out with the fix.

### For the owner to decide
Each follows the written rules, but can lose or change data with little or no warning.
- **A record or a header that starts with the comment character is dropped.** With `#`, the lines
  `#,name` / `1,Ann` / `2,Bo` give the names `1` and `Ann`, and one record. `#N/A,5` is lost too.
- **A file whose lines end in CR alone loads as empty, if it starts with a comment.**
  `# n\ra,b\r1,2\r` gives no columns, records or bad rows. Without the comment, it's a `BadHeader`.
- **In a file of one column, a blank line isn't a missing value.** `a` / `1` / blank / `3` gives two
  records and no bad row.
- **A quote that's left open takes in good rows, up to the next quote.** `a,b` / `1,"x` / `2,y` /
  `3,"w"` / `4,z` gives one record, and one bad row at line 2 that covers three lines. If the fourth
  line is `3,5"`, the three become one record, and nothing is reported.
- **`load_with` can mix two versions of a file.** With chunks of 4 bytes, `a,b` / `1,2.5` / `3,x`
  became `a,b` / `7,8.5` / `9,y` before the last pass. The first record was (1, "8.5"), which is in
  neither. The demo's `fail_if_changed` is there to prevent that.
- **The demo takes a file that reports a size of 0 for an empty one.** /proc/mounts gives no records,
  and exit code 0. A pipe is refused, as it should be.

### What was tried
- 88,800 loads of generated and damaged files, against a parser written for this review in Python.
  They mixed all the options, with odd separators and comment characters, up to 130 columns, files
  cut short or doubled, and chunk sizes from 1 to 2^63 - 1. They used both ways of loading, with and
  without AVX-512. Every name, kind, value, bad row and failure agreed.
- A million decimals against Python's, bit for bit, including 30,000 at or beside the midpoint of two
  floats, and some with a million digits. All agreed.
- 24 awkward files of up to 315 MB: up to 3 million columns, one column, all blank, all bad, all
  quotes, an unclosed quote, a decimal of 100 MB, and 100 markers. The slowest took 5 s.
- The demo on a link and a pipe, and on a file that was cut short, added to, overwritten or replaced
  during the load. It failed with a message, or loaded the original whole.
- Not tried: a row of over 4 GiB.

## 2027-01-07, second review, at b018f96
One more bug, in the memory that very wide files take. No load gave a wrong table or a wrong report.
The code is the same as in the review above, so its bug is still open, and wasn't tried again.

### Bug: `load_with` needs many times the table's memory for a very wide file
**Input.** A table of genotypes, with a million columns and 1,000 rows of one digit each. It's 2 GB,
and each row is 2 MB. The options are the defaults, on four cores.

    python3 -c '
    print(",".join(f"c{k}" for k in range(1_000_000)))
    row = ",".join("012"[k % 3] for k in range(1_000_000))
    for _ in range(1000): print(row)' > wide.csv
    stet build demo/main.stet -o tmp/demo
    tmp/demo wide.csv

**Right answer.** A peak of about 2 GiB. README.md says that with `load_with`, "only the table has to
fit in memory", and the process holds 1.4 GiB once this table is loaded. The scratch space that it
gives for a row comes to 72 MB here, or 0.3 GB for four cores.

**What it did.** The table is right, but the peak was 12.5 GiB, which is nine times the table and over
six times the whole file. So a table that fits easily in 8 GB of memory needs more than that to load.

| Columns | Rows | File | Held after the load | Peak | Peak on one core |
|-|-|-|-|-|-|
| 10,000 | 100,000 | 2 GB | 1.8 GiB | 1.8 GiB | 1.7 GiB |
| 1,000,000 | 1,000 | 2 GB | 1.4 GiB | 12.5 GiB | 4.1 GiB |
| 500,000 | 1,000 | 1 GB | 0.7 GiB | 6.3 GiB | 2.0 GiB |
| 500,000 | 4,000 | 4 GB | 2.8 GiB | 7.8 GiB | 4.1 GiB |

- A `chunk_size` of 4,096 gives the same peak on the wide files.
- Such a file also stays on one core if it has few rows. Two million columns and 250 rows (1 GB) took
  4.2 s on four cores and 4.3 s on one, with a peak of 6.4 GiB.

### For the owner to decide
- **The demo's way of calling `load_with` uses one core, unless it's in `main`'s own task.** Inside
  `tasks.map`, 500 MB took 0.9 s in place of 0.25 s. That's how `cores.map` works, but README.md says
  only that each core reads its own pieces. `load` did use several cores there.
- **A small `chunk_size` takes far more memory than the table.** With chunks of 1 byte, a file of
  10 MB took 5.6 GiB. With 1,024, one of 500 MB took 1.7 GiB in place of 0.5. README.md doesn't warn.
- **A file that ends in the middle of its last field loads with no report.** `a,b` / `1,1234.5` /
  `2,12`, cut from `2,1234.5`, gives 12. Nothing in the table says that the last line had no ending.
- **Two files that are joined keep the second header as a record,** which makes every column text.
  If the second has a byte order mark, a comment straight after it isn't skipped either: `# a, b`
  became a record.
- **Codes that look like decimals lose their spelling.** `12E3` and `1e5` give 12000 and
  100000, and the version `1.10` gives 1.1. Stating the column as text avoids it.
- **A quote always opens a field, whatever the separator.** Many tab-separated files don't quote.
  In one, the rows `"Weird Al`, `x` and `12"`, each with a second field, became one good record.

### What was tried
- Rows of 4 GiB and more: slow/huge.py, a field at and just past the limit of 32-bit offsets, a field
  that isn't ASCII, a comment, and an unclosed quote. Also files of over 2^32 lines and over 2^32
  records. The counts, kinds, totals and line numbers were right.
- 621 generated and handwritten files, with mixed options, in other builds: `--dev`, `--min`,
  JavaScript and Wasm. All printed just what the plain build did. The ARM, Mac and Windows builds
  couldn't be made here.
- Two or three loads at once, inside `tasks.map`, `cores.map` and `parallel.map`. The tables were equal.
- Time and peak memory for 50 to 2 million columns, chunks of 1 byte to 256 MiB, and 1 to 1,000 markers
  that look like the data. With 1,000, a load of 500 MB took 3.3 s in place of 0.2 s.
- 38,000 decimals at or beside powers of two and ten, against Python's, natively and in Wasm. All agreed.
- 47 odd spellings of values, UTF-16, a `sep=;` line, CR CR LF, a final Ctrl-Z or NULs, and backslash
  escapes. Each followed the written rules.
- `stet release` of the package itself, which passed.
