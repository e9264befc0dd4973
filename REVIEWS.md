# Reviews

## 2027-01-07, at 3c75d6a
One bug, in using the package. No load gave a wrong table or a wrong report.

### Bug: a program that imports the package can't be released
**Input.** With stet 20270105-b000e3838:

    stet new app tool && cd app && rm src/* test/*
    stet add PATH_TO_THIS_FOLDER local/quoted_table
    # Save README.md's second example, unchanged, as src/main.stet.
    stet release

**Right answer.** The release is built. SPEC.md asks for a package that other programs import, and
README.md says that checking its claims there just takes a minute or two.

**What it did.** After about two and a half minutes, with an empty STET_CACHE, it built nothing:

    release: FAILED: 2 claims aren't proved (deps/local.quoted_table/loader/jobs.stet:200, deps/local.quoted_table/loader/quoting_laws.stet:180).

- The first example fails in the same way, after `stet needs src/main.stet --fix`. So does the
  importer's `stet prove`, with or without `--thorough`. Neither example sets a comment character.
- It's new since the comments ticket. With the package at f9cd8d7, the first example is released.
- `stet build` works in the importer, and the claims are proved inside this project, so the gate
  doesn't see it.

README.md's last paragraph now warns of this. Take that sentence out with the fix.

### For the owner to decide
Each follows the written rules, but can lose or change data with little or no warning.
- **A record or a header that starts with the comment character is dropped.** With `#`, the lines
  `#,name` / `1,Ann` / `2,Bo` give the names `1` and `Ann`, and one record. `#N/A,5` is lost too.
- **A file whose lines end in CR alone loads as empty, if it starts with a comment.**
  `# n\ra,b\r1,2\r` gives no columns, records or bad rows. Without the comment, it's a `BadHeader`.
- **In a file of one column, a blank line isn't a missing value.** `a` / `1` / blank / `3` gives two
  records and no bad row.
- **A quote that's left open takes in good rows, up to the next quote.** `a,b` / `1,"x` / `2,y` /
  `3,"w"` / `4,z` gives one record, and one bad row at line 2 that covers three lines. If the fourth
  line is `3,5"`, the three become one record, and nothing is reported.
- **`load_with` can mix two versions of a file.** With chunks of 4 bytes, `a,b` / `1,2.5` / `3,x`
  became `a,b` / `7,8.5` / `9,y` before the last pass. The first record was (1, "8.5"), which is in
  neither. The demo's `fail_if_changed` is there to prevent that.
- **The demo takes a file that reports a size of 0 for an empty one.** /proc/mounts gives no records,
  and exit code 0. A pipe is refused, as it should be.

### What was tried
- 88,800 loads of generated and damaged files, against a parser written for this review in Python.
  They mixed all the options, with odd separators and comment characters, up to 130 columns, files
  cut short or doubled, and chunk sizes from 1 to 2^63 - 1. They used both ways of loading, with and
  without AVX-512. Every name, kind, value, bad row and failure agreed.
- A million decimals against Python's, bit for bit, including 30,000 at or beside the midpoint of two
  floats, and some with a million digits. All agreed.
- 24 awkward files of up to 315 MB: up to 3 million columns, one column, all blank, all bad, all
  quotes, an unclosed quote, a decimal of 100 MB, and 100 markers. The slowest took 5 s.
- The demo on a link and a pipe, and on a file that was cut short, added to, overwritten or replaced
  during the load. It failed with a message, or loaded the original whole.
- Not tried: a row of over 4 GiB.
