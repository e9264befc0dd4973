# quoted_table
A Stet package that loads one large CSV or other delimited file on all cores, even when quoted fields hold separators and line breaks. Each column gets the narrowest type that fits the whole file, unless you state one, and bad rows are set aside with their true line numbers. The records and errors are those of a front-to-back parse, for every chunk size.

Add it to your program with `stet add PATH_TO_THIS_FOLDER local/quoted_table`.

```stet
import io
import local/quoted_table

type BadFile = no_price_column | prices_are_not_numbers

fn main() {
  table = quoted_table.load(io.read("parts.csv"))
  for row in table.bad_rows { Log.line("{row}") }  // line 7: there are too few fields (2)
  for k in 0..table.size { Console.print("{table.record(k)}") }

  // To go through a column quickly, take its typed list from each batch of records. A missing value
  // is stored as 0. The file decides the kind, so cover them all: one "n/a" makes a column text.
  price = table.find_column("price") else fail BadFile.no_price_column
  var total = 0.0
  for batch in table.batches {
    match batch.columns[price].values {
      :empty => {}
      :int8(prices) => for each in prices { total += F64(each) }
      :int16(prices) => for each in prices { total += F64(each) }
      :int32(prices) => for each in prices { total += F64(each) }
      :int64(prices) => for each in prices { total += F64(each) }
      :float(prices) => for each in prices { total += each }
      :bool(_) | :text(_) => fail BadFile.prices_are_not_numbers
    }
  }

  Console.print("{table.kinds[price]} prices, which add up to {total}")
}
```

For a very large file, use `load_with` as demo/main.stet does. Memory then only has to hold the table and some [working space](#memory). Each core reads its own pieces, but [only in `main`'s own task](#keeping-all-cores).

    stet build demo/main.stet -o tmp/demo
    tmp/demo demo/parts.csv

## Missing markers, stated kinds and chosen columns
These three options work together, in both ways of loading. Each is a list that's empty by default.

```stet
import local/quoted_table { Options }

const stock = """
  country,qty,note
  "NA",12,Namibia
  NA,\\N,unknown
  FR,12x,a typo
  """

fn main() {
  table = quoted_table.load(stock, Options {
    missing_markers: ["NA", "\\N"],
    stated_kinds: [("qty", :int16)],
    chosen_columns: ["qty", "country"],
  })

  Console.print("{table.kinds}")  // [int16, text]
  Console.print("{table.value(0, 1)}")  // NA
  Console.print("{table.record(1) == [:missing, :missing]}")  // true
  for row in table.bad_rows { Console.print("{row}") }  // line 4: field 2 doesn't fit int16
}
```

- **`missing_markers`** are spellings that mean "no value". An unquoted field that is exactly a marker is missing, in a column of any kind. Case and spaces count. A quoted field is never a marker, and nor is a name in the header.
- **`stated_kinds`** pairs a column's name with the kind that it has, even if a narrower one fits or there are no records. A field that doesn't fit makes its row bad, with the problem `:wrong_kind(number, kind)`. The number is the column's in the file, from 1.
- **`chosen_columns`** are the names of the table's columns, in your order. An empty list means all. The other fields still decide whether a row is bad, by any stated kind too. But they aren't kept, so `load_with` can take a few columns from a file that's larger than memory.

A name matches exactly, and means the file's first column of that name. If it matches no column, or is in the same list twice, the load fails with `BadName`.

## Comments
With `Options { comment_character: '#' }`, a line that starts with `#` is skipped just as a blank line is, in both ways of loading. By default there's no comment character. It can be any character that could be a separator, which is any in ASCII but a quote, CR or LF. The load's own separator is refused as a `chunk_size` of 0 is: making such an `Options` is a compile error or a panic.

- A comment may come before the header, straight after a byte order mark, between rows or at the end. It counts in line and row numbers.
- It runs to its LF or the end of the file, and may hold any bytes, including quotes, a lone CR and invalid UTF-8.
- Later in a line, even after just a space, the character is ordinary. So it is at the start of a line that's inside a quoted field.

**A line that would have made a good record is still a comment,** and is lost with no report. That includes `#N/A,5`, even if `#N/A` is a missing marker, and a header such as `#,name`. If a first field may start with the character, have it quoted, or choose another character.

## Interface
| Name | What it is |
|-|-|
| `load(bytes, options)` | Loads a file that's in memory. It fails only with `BadHeader` or `BadName`. |
| `load_with(size, options, run_all)` | Loads a file that you read in pieces. It may also fail with your own failure, or with `InputChanged`. That catches only some changes to the file, and others give a wrong table, so use `fail_if_changed` as the demo does. It loads no byte past `size`, and some files have more than they report, such as those in /proc. So check for more, as the demo does too. |
| `Options` | `separator` (a comma), `has_header` (true), `chunk_size` (256 KiB, and [a small one costs memory](#memory)), the three lists above and `comment_character` (none). With no header, the columns are named "1", "2" and so on. |
| `Table` | `names`, `kinds`, `size`, `bad_rows` and `batches`, and the methods `record(k)`, `value(k, column)` and `find_column(name)`, which finds the first of that name. |
| `Batch` | Records `first..first + size`, as `columns`. Only the division into batches depends on the chunk size. |
| `Column` | `values`, which is a list of the column's kind, and the methods `at(row)` and `is_missing(row)`. |
| `Value` | One field: `:missing`, `:bool(b)`, `:int(n)`, `:float(x)` or `:text(s)`. |
| `BadRow` | The `line` on which it starts, its `row` number, its bytes `start..end`, and its `problem`. |
| `BadName` | The `name`, its `problem` (`:no_such_column` or `:listed_twice`) and the `list` that it's in (`:chosen_columns` or `:stated_kinds`). |

## The format
It's RFC 4180, in UTF-8. A row ends at LF, CR LF or the end of the file, unless that's inside quotes, where `""` stands for a quote. Blank lines, any comments and a byte order mark are skipped. An empty field is missing, whether or not it's quoted, and quotes don't affect a field's type, except that they keep it from being a marker.

**A blank line is skipped even in a file of one column.** Some programs write a missing value there as a blank line, and those records are lost with no report. Have them write `""` or a missing marker.

A row is bad if it has the wrong number of fields, invalid UTF-8, a quote in an unquoted field, text after a closing quote, a lone CR outside quotes, or a field that doesn't fit its stated kind. The rows after it are still read. But a quote that's never closed makes the rest of the file one bad row.

Unless it's stated, a column's kind is the first of these that fits every value in its good rows.

| Kind | What fits |
|-|-|
| `empty` | Only missing values, which fit every kind |
| `bool` | `true` and `false`, in any case |
| `int8`, `int16`, `int32`, `int64` | Integers in that range, with no `+` or leading zero |
| `float` | Such integers from -2^53 to 2^53, and decimals such as `-1.5`, `.5` and `2e9`. A decimal is rounded to the nearest F64, and doesn't fit if that's infinite or turns it into 0 |
| `text` | Anything, spelled as it is in the file |

## How it works
loader/passes.stet drives these steps.
1. **Scan,** in parallel. Each chunk is read under all five states that it could start in: at the start of a row, elsewhere that a quote may open, in an unquoted field, inside quotes, or in a comment. After its first LF, only two readings are left (summaries.stet).
2. **Settle.** A prefix pass picks each chunk's right reading, which gives the bytes, line numbers and row numbers of the rows that end in it (spans.stet).
3. **Fill,** in parallel. The quoting is taken off those rows (splits.stet), and they're checked (rows.stet). Each column that's kept or stated has its markers made empty (markers.stet, fields.stet), and is read 16 fields at a time, as its stated kind or the narrowest for that chunk (columns.stet, readers.stet, texts.stet). If a stated kind doesn't fit, the chunk is parsed again, and each row is checked.
4. **Widen,** in parallel. Where the whole file needs a wider type, that chunk's column is converted if it's empty or holds integers, and is otherwise read again. So is one with a `-0`.

In a wide file, steps 3 and 4 take several chunks as one batch (spans.stet), and may run only a few batches at a time (rounds.stet).

## Speed
bench/write.stet makes three files of 4 GB, and bench/load.stet loads one and then goes through its columns on one core. These times are for cached files on four shared cores with AVX-512, whose speed drifts by up to 2x. With only AVX2, a load from memory takes about 1.7 times as long.

| File | `load_with` | `load` | Going through it | Peak memory of `load_with` |
|-|-|-|-|-|
| Orders: 37 million rows of 12 mixed columns | 2.0 s | 1.8 s | 0.8 s | 4.5 GiB |
| Reviews: 4.4 million long quoted texts | 1.2 s | 0.7 s | 0.1 s | 3.9 GiB |
| Measurements: 13 million rows of 20 floats | 1.3 s | 1.0 s | 0.2 s | 2.1 GiB |

Choosing only the id column takes about half of `load_with`'s time, and under 200 MiB. Markers add 10% to 30%. Stated kinds cost nothing where they fit, but a typo in every chunk of the measurements makes a load with all 20 floats stated take 2.5 times as long.

A load with no comment character pays nothing for that option. Setting one adds 2% to 13% on these files, which have no comments. The next table compares `load_with` on a file of 1 GB with the same rows alone. Each comment has 33 bytes, of which four are quotes.

| Rows | A comment every 100 rows | A comment after every row |
|-|-|-|
| Orders | 1.1 times as long | 2.1 times as long |
| Measurements | 1.1 times as long | 1.5 times as long |

Each quote in a comment takes a step of its own, so 1 GB of comments that are all quotes takes 5 s. 1 GB of ordinary ones before the header takes 2 s, on all cores.

## Keeping all cores
The demo reads with `cores.map`, which only starts cores in `main`'s own task. **Anywhere else, the same code silently runs on one core.** That includes an item of `tasks.map` or of another `cores.map`, and even `main` while a server, a pool of workers or a `tasks.isolated` call is running.

So to load several files, use a plain loop in `main`. If you have to load in another task, import `parallel`, call this in place of the demo's `cores.map`, and keep the demo's checks around it. It reads 16 pieces at a time on one core, and parses them on all. Use larger groups if you have more cores than that.

```stet
fn run_all(file: io.File, jobs: [quoted_table.Job]) -> List<quoted_table.Outcome> {
  jobs.chunks(16).list().flat_map(group => {
    pieces = group.map(job => file.read_exact(job.start, job.size) else fail InputChanged {})
    parallel.filled_by(group.size, k => group[k].run(pieces[k]))
  })
}
```

| Loading 1 GB of orders on four cores | In `main`'s own task | In `tasks.map` | In `tasks.isolated` |
|-|-|-|-|
| As the demo does | 0.4 s | 1.4 s | 1.4 s |
| With `run_all` above | 0.9 s | 0.8 s | 1.6 s |
| Reading it all, and then `load` | 0.7 s | 0.7 s | 1.4 s |

None of them keeps the cores in `tasks.isolated`, and Stet has the same rule for a server's requests and background work, and for `tasks.workers`. So load before you start those, or in a program of its own.

## Memory
Besides the table, each core needs working space for the batch that it's parsing. That's twice the batch's bytes in the file, and 8 bytes for each of its fields. A batch is usually one chunk, so this is under 3 MiB. The columns that have to be widened are also held in both kinds until the load ends.

**A small `chunk_size` can exhaust memory,** though every positive one is accepted. Each chunk costs about 600 bytes during the load. One that becomes a batch also costs 150 to 250 bytes for each column, which the table keeps. So for a large file, **use at least 64 KiB,** and keep the default if it has more than a few dozen columns. These are the peaks of `load_with`, and small chunks add about as much to `load`'s.

| `chunk_size` | 10 MB of orders | 500 MB of measurements |
|-|-|-|
| 1 byte | 5.8 GiB | |
| 16 bytes | 0.38 GiB | |
| 1 KiB | | 2.8 GiB |
| 4 KiB | | 0.72 GiB |
| 16 KiB | | 0.41 GiB |
| 64 KiB | | 0.30 GiB |
| 256 KiB, the default | 0.02 GiB | 0.28 GiB |

**A wide table has larger batches,** to spread that cost for each column. One has a row for every 32 columns, up to 256 rows. So from 8,192 columns on, a batch takes about 3 KB of working space for each column of single digits, and 7 KB for each whose fields have 9 bytes.

**In a file of over 16,384 columns, both ways of loading use fewer cores to save memory.** They parse only as many batches at once as fit in 1.5 GiB, or in a quarter of the file's size if that's more. With chosen columns, only their share of the file counts. A batch that needs more is parsed alone, and takes what it needs. These loads are of single digits, with `load_with` on four cores.

| Columns | Rows | File | Table | Peak memory | Batches at once | Time |
|-|-|-|-|-|-|-|
| 10,000 | 100,000 | 2 GB | 1.7 GiB | 1.8 GiB | 4 | 2.5 s |
| 100,000 | 10,000 | 2 GB | 1.5 GiB | 2.5 GiB | 4 | 2.8 s |
| 250,000 | 4,000 | 2 GB | 1.4 GiB | 2.7 GiB | 2 | 5.4 s |
| 500,000 | 1,000 | 1 GB | 0.7 GiB | 2.0 GiB | 1 | 4.4 s |
| 1,000,000 | 1,000 | 2 GB | 1.4 GiB | 4.1 GiB | 1 | 8 s |
| 2,000,000 | 250 | 1 GB | 0.8 GiB | 6.4 GiB | 1 | 4.4 s |

So a file is **parsed on one core** in two cases, though it's still scanned on all of them.
- It has just one batch, as a table of 8,192 columns or more does if it has up to 256 rows. Its working space is then from two to ten times the file's size. To use four cores, such a table needs about 1,000 rows.
- Two batches don't fit in that limit. In a file of up to 6 GiB, that starts at about 260,000 columns of single digits, or 110,000 whose fields have 9 bytes.

One row is always parsed by one core, and a comment counts as a row. That takes scratch space for a copy of the row, about 70 bytes for each of its fields, and 8 or more for each quote in a comment. After a quote that's never closed, the rest of the file is one row, and so is a whole file whose lines end in CR alone. Each bad row takes about 70 bytes, however short it is. A row or a chunk of over 4 TiB panics, as running out of memory does.

## What's proved, and what's tested
Each step of a load is proved against a reader that goes from front to back, a byte at a time (loader/quoting_laws.stet and loader/row_rules.stet). These proofs are about the vector code that really runs. Handing one step's answers to the next is only tested, and so is the rounding of floats.

### Proved
A file is cut into *chunks* of `chunk_size` bytes, and then regrouped into *spans* of whole rows, each of which is parsed by one core. Most of these rules are about one span. They hold for calls that return, and assume std's claims, including those on its vector instructions.
- **Quotes.** A quote opens only at the start of a field, or as the second of a pair. Whatever text is written between quotes, nothing in it ends the field or the row, or counts as a misplaced quote or CR. It can still make the row bad by being invalid UTF-8, or by not fitting a stated kind.
- **Comments.** A row is a comment just if it starts with the comment character. Whatever it holds, it ends at its LF or the end of the file, and what follows is read as the start of a row. It's never taken for the first row. It's never a record or a bad row, and so doesn't affect a kind.\* Until a row starts with the character, fields and rows end just where they would with no comment character.
- **Chunks.** Each byte is in just one chunk, and the scan rightly counts its lines and rows, whichever of the five states it starts in.
- **Spans.** Given the scan's answers, each byte is in just one span. A span starts where a row does, with its true line and row numbers, and ends where a row or the file does. Joining short spans loses no byte and makes no new cut. In a table of 8,192 columns or more, each joined span but the last has at least 256 bytes for each column, which limits the memory that batches cost.
- **The first row.** The search in a span passes over nothing but blank lines and comments, and finds the first row's number of fields and where the next row starts. Given that row's bytes, the names are its fields, or else it's reported with its true problem.
- **Rows.** \* Each row of a span that isn't blank or a comment is listed once, as a record or as a bad row. A bad row has the right problem and bytes, and the line on which it starts in the file. A row's fields and its problem are the same in its span as in the whole file, wherever the spans are cut.
- **Values.** \* Each record's value is what its own field spells: the same text without its quoting, the Bool, the integer, or the float that the plain `parse_float` gives. It's missing just if the field is empty or an unquoted marker, and `Column.at` returns it. A list of Bools or numbers has just one item for each of its column's rows.
- **Kinds.** \* For a column with no stated kind, each span finds just the kinds that fit all of its records. The column's kind is the narrowest that every span found. Which spellings fit `bool` and the integer kinds, and which integers fit `float`, is as in the table of kinds.
- **Stated kinds.** \* A column with a stated kind has it in the table's `kinds`, and each span reads it as that kind. A row with no other problem is bad just if a field doesn't fit, and the leftmost is reported. Neither markers nor stated kinds change the report of any other problem.
- **Chosen columns.** \* A loaded table's `names` are the chosen ones, in order. A span has the same records and bad rows whichever columns are chosen, and each chosen column of it has the same kind and values.
- **Names.** A name finds the first column that has it. A list of names fails just if one matches no column or is repeated, and the failure gives the earliest such entry and its true problem.
- **Widening.** \* When a span's column has to take a wider kind, it gets the values that its fields spell in that kind, whether it's converted in memory or read again.
- **Lookups.** Each record number of a loaded `Table` is in just one batch, and `value` and `record` read that row of that batch. `find_column` finds the first column of a name, if there is one.
- **No crash.** No bytes make the scan of a chunk panic, or the parse of a span, or reading it again. That includes the vector code, which reads and writes past the ends of fields. It leaves out running out of memory, a span of over 4 TiB, and numbering the bad rows of a file of 64 PiB.

\* These rest on one claim that's only tested: that the fast reader of decimals, `quick_floats`, gives what the plain `parse_float` does. It's proved to take only plain decimals, and to find their sign, digits and point. The arithmetic after that isn't proved, since it relies on roundings being exact, which the prover seldom follows. Splitting rows into fields, and reading Bools, integers and text, are proved without that claim. Choosing `bool` or `text` for a column isn't, and nor is the shortcut that checks UTF-8 and stated kinds a column at a time.

### Only tested
- loader/passes.stet, apart from its cutting of chunks, its numbering of batches, and the table's chosen names and stated kinds. It skips the byte order mark, chooses which spans to search for the first row, skips the header, decides which failure comes first, hands the options to the jobs, runs them, chooses which columns to widen, and puts the batches together.
- How a decimal is rounded, and which decimals fit `float`.
- That the search for the first row hands on the right bytes for the names.
- That the separator is refused as the comment character.
- Printing values, problems and failures.
- loader/rounds.stet, which runs a wide file's jobs a few at a time.
- The working space that a load takes, and that columns which are left out aren't kept in memory.
- That no file makes those panic, or the search for the first row, or looking up names, or widening in memory, or reading a value back.

These tests cover those, and the proved steps too.
- tests/agreement.tests compares whole loads with the plain parser in tests/plain.tests, on generated and damaged files, with and without the three lists and comments, and on every file of up to five quotes, commas, LFs, CRs and either digits or comment characters, at every chunk size.
- loader/readers.tests compares the quick floats with the plain ones, on every short spelling and on decimals that are nearly halfway between two floats.
- test/large.py loads two million rows on real threads, and compares every field and line number with Python's csv module, with and without comments among them. It also compares the rounding of 300,000 decimals that are cut from such midpoints with Python's. It does both with and without AVX-512.
- test/options.py loads five million rows with all three lists, on real threads. It also takes one column from a file of 1 GB in under 200 MB.
- test/wide.py loads files of up to a million columns, with fields of several sizes, and checks their peak memory.
- test/readme.py builds and runs both examples above, the first on a column of each kind.
- demo/main.tests gives the demo files that report the wrong size. test/pieces.py does so with real ones, and also builds and runs the sample on `load_with`, and `run_all` above. How many cores they use was measured by hand.
- test/importer.py proves a program of its own that imports the package. slow/release.py releases both examples in that way, each with an empty cache. It takes several minutes, so it's run by hand.
- slow/huge.py loads a field of over 4 GiB. It needs 14 GB of memory, so it's run by hand.

It's checked at run time that `run_all` returns one outcome for each job, in order.

A module's claims are at the top of its functions, and their lemmas are in the files whose names end in `_laws`. proved.stet has the laws that are about a whole file. The first `stet prove` of a program that imports this package checks some of them again, which takes a minute or two.
