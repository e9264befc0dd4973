# quoted_table
A Stet package that loads one large CSV or other delimited file on all cores, even when quoted fields hold separators and line breaks. Each column gets the narrowest type that fits the whole file, and bad rows are set aside with their true line numbers. The records and errors are those of a front-to-back parse, for every chunk size.

Add it to your program with `stet add PATH_TO_THIS_FOLDER local/quoted_table`.

```stet
import io
import local/quoted_table

fn main() {
  table = quoted_table.load(io.read("parts.csv"))
  for row in table.bad_rows { Log.line("{row}") }  // line 7: there are too few fields (2)
  for k in 0..table.size {
    if table.value(k, 0) is :int(id) { Console.print("part {id} is {table.value(k, 1)}") }
  }

  // To go through a column quickly, take its typed list from each batch of records.
  price = table.find_column("price") else return
  var total = 0.0
  for batch in table.batches {
    if batch.columns[price].values is :float(prices) {
      for each in prices { total += each }  // A missing value is stored as 0.
    }
  }

  Console.print("{table.kinds[price]} prices, which add up to {total}")
}
```

For a very large file, use `load_with` as demo/main.stet does. Each core then reads its own pieces, and only the table has to fit in memory.

    stet build demo/main.stet -o tmp/demo
    tmp/demo demo/parts.csv

## Interface
| Name | What it is |
|-|-|
| `load(bytes, options)` | Loads a file that's in memory. It fails only with `BadHeader`. |
| `load_with(size, options, run_all)` | Loads a file that you read in pieces. It may also fail with `InputChanged`, or with your own failure. |
| `Options` | `separator` (a comma), `has_header` (true) and `chunk_size` (256 KiB). With no header, the columns are named "1", "2" and so on. |
| `Table` | `names`, `kinds`, `size`, `bad_rows` and `batches`, and the methods `record(k)`, `value(k, column)` and `find_column(name)`, which finds the first of that name. |
| `Batch` | Records `first..first + size`, as `columns`. Only the division into batches depends on the chunk size. |
| `Column` | `values`, which is a list of the column's kind, and the methods `at(row)` and `is_missing(row)`. |
| `Value` | One field: `:missing`, `:bool(b)`, `:int(n)`, `:float(x)` or `:text(s)`. |
| `BadRow` | The `line` on which it starts, its `row` number, its bytes `start..end`, and its `problem`. |

## The format
It's RFC 4180, in UTF-8. A row ends at LF, CR LF or the end of the file, unless that's inside quotes, where `""` stands for a quote. Blank lines and a byte order mark are skipped. An empty field is missing, whether or not it's quoted, and quotes don't affect a field's type.

A row is bad if it has the wrong number of fields, invalid UTF-8, a quote in an unquoted field, text after a closing quote, or a lone CR outside quotes. The rows after it are still read. But a quote that's never closed makes the rest of the file one bad row.

A column's kind is the first of these that fits every value in its good rows.

| Kind | What fits |
|-|-|
| `empty` | Only missing values, which fit every kind |
| `bool` | `true` and `false`, in any case |
| `int8`, `int16`, `int32`, `int64` | Integers in that range, with no `+` or leading zero |
| `float` | Such integers from -2^53 to 2^53, and decimals such as `-1.5`, `.5` and `2e9`. A decimal is rounded to the nearest F64, and doesn't fit if that's infinite or turns it into 0 |
| `text` | Anything, spelled as it is in the file |

## How it works
loader/passes.stet drives these steps.
1. **Scan,** in parallel. Each chunk is read under all three states that it could start in: inside quotes, in an unquoted field, or where a quote may open (summaries.stet).
2. **Settle.** A prefix pass picks each chunk's right reading, which gives the bytes, line numbers and row numbers of the rows that end in it (spans.stet).
3. **Fill,** in parallel. The quoting is taken off those rows (marks.stet), and they're checked (rows.stet). Each column is then read 16 fields at a time, as the narrowest type for that chunk (columns.stet, readers.stet, texts.stet).
4. **Widen,** in parallel. Where the whole file needs a wider type, that chunk's column is converted if it's empty or holds integers, and is otherwise read again. So is one with a `-0`.

## Speed
bench/write.stet makes three files of 4 GB, and bench/load.stet loads one and then goes through its columns on one core. These times are for cached files on four shared cores with AVX-512, whose speed drifts by up to 2x. With only AVX2, a load from memory takes about 1.7 times as long.

| File | `load_with` | `load` | Going through it | Peak memory of `load_with` |
|-|-|-|-|-|
| Orders: 37 million rows of 12 mixed columns | 2.0 s | 1.8 s | 0.8 s | 4.5 GiB |
| Reviews: 4.4 million long quoted texts | 1.2 s | 0.7 s | 0.1 s | 3.9 GiB |
| Measurements: 13 million rows of 20 floats | 1.3 s | 1.0 s | 0.2 s | 2.1 GiB |

One row is always parsed by one core. That takes scratch space for a copy of the row, and about 70 bytes for each of its fields. After a quote that's never closed, the rest of the file is one row.

## What's proved, and what's tested
Proved, for calls that return:
- In the byte-at-a-time rule, a line break inside quotes never ends a row, one outside always does, and both count as lines.
- However the bytes are cut into chunks, if each chunk's summary is right, the prefix pass finds the quoting state, last row end, row count and line count that this rule gives from front to back.
- The byte-at-a-time version of the scan gives right summaries.
- Given the kinds that fit each part of a column, the chosen kind fits them all, and no narrower one does. The kinds that fit a range of integers are those in the table above.

Everything else is only tested. That includes the vector scan that really runs, where a quote opens, cutting the spans, splitting fields, parsing values, widening columns, reporting bad rows, and that no input causes a panic.
- tests/agreement.tests compares whole loads with the plain parser in tests/plain.tests, on generated and damaged files, and on every file of up to five quotes, commas, LFs, CRs and digits at every chunk size.
- test/large.py loads two million rows on real threads, and compares every field and line number with Python's csv module. It does so with and without AVX-512.
- slow/huge.py loads a field of over 4 GiB. It needs 14 GB of memory, so it's run by hand.

It's checked at run time that `run_all` returns one outcome for each job, in order.
