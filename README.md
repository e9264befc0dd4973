# quoted_table
This Stet package loads one large CSV or other delimited file on all cores, even when quoted fields hold separators and line breaks. Each column gets the narrowest type that fits the whole file, and bad rows are set aside with their true line numbers. You get the records and errors of a front-to-back parse, however the work is divided.

## Loading a file
### 1. Make a program that has the package
```sh
stet new app tool empty
cd app
stet add PATH_TO_THIS_FOLDER local/quoted_table
```

### 2. Save this as parts.csv
```csv
id,item,price,in_stock,zip
1,"Bolt, hex",0.25,true,02134
2,"Washer
(pack of 100)",3,false,94110
3,5" nail,0.1,true,10001
300,"The ""big"" wrench",,true,60614
301,Saw
```

### 3. Save this as src/main.stet
```stet
import io
import local/quoted_table

type BadFile = no_price_column | prices_are_not_numbers

fn main() {
  table = quoted_table.load(io.read("parts.csv"))
  for row in table.bad_rows { Log.line("{row}") }
  for k in 0..table.size { Console.print("{table.record(k)}") }

  // To go through a column quickly, take its typed list from each batch of records. A missing value
  // is stored as 0. The file decides the kind, so cover them all: one "n/a" makes a column text.
  price = table.find_column("price") else fail BadFile.no_price_column
  var total = 0.0
  for batch in table.batches {
    match batch.columns[price].values {
      :empty => {}
      :int8(prices) => for each in prices { total += F64(each) }
      :int16(prices) => for each in prices { total += F64(each) }
      :int32(prices) => for each in prices { total += F64(each) }
      :int64(prices) => for each in prices { total += F64(each) }
      :float(prices) => for each in prices { total += each }
      :bool(_) | :text(_) => fail BadFile.prices_are_not_numbers
    }
  }

  Console.print("{table.kinds[price]} prices, which add up to {total}")
}
```

### 4. Run it
The first command lets the program read parts.csv, and it won't build without that.

```sh
stet needs --fix
stet build
tmp/main
```

It logs the two bad rows, and then prints the three records and the total.

```text
line 5: there's a quote in an unquoted field
line 7: there are too few fields (2)
[1, Bolt, hex, 0.25, true, 02134]
[2, Washer
(pack of 100), 3, false, 94110]
[300, The "big" wrench, , true, 60614]
float prices, which add up to 3.25
```

For a very large file, copy `load_file` from demo/main.stet. It calls `load_with`, which reads the file in pieces, so memory only has to hold the table and some [working space](#memory). To try the demo, run `stet build demo/main.stet -o tmp/demo` and `tmp/demo demo/parts.csv` in this folder.

## What's proved, and what's only tested
Each step of a load is proved against a simple reader that goes from front to back, a byte at a time. The proofs are about the vector code that really runs. **Putting the steps together is only tested, and so is the rounding of floats.**

A load cuts the file into *chunks* of bytes, and regroups those into *spans* of whole rows. One core parses each span into a *batch* of records. These rules are proved for calls that return, assuming the claims of Stet's own library.
- **Quotes.** Nothing between a field's quotes ends the field or the row, or counts as a misplaced quote or CR.
- **Cutting.** Each byte is in just one chunk, whose lines and rows are rightly counted. Given those counts, each byte is in just one span, which has its true line and row numbers. A row has the same fields and problem in its span as in the whole file.
- **Comments.** A row is a comment just if it starts with the comment character, and it ends with its line, whatever it holds.
- **The first row.** The search in a span passes over only blank lines and comments. Given the row's bytes, the names are its fields, or else it's reported with its true problem.
- **Rows.**\* Each row of a span is listed once, as a record or a bad row, unless it's blank or a comment. Those aren't listed. A bad row has its true problem, bytes and line.
- **Values.**\* Each value in a span is what its own field spells, even after its column is widened. It's missing just if the field is empty or an unquoted marker.
- **Kinds.**\* A column with a stated kind has it, and a row with no other problem is bad just if a field doesn't fit. For any other column, each span finds just the kinds that fit its records. Given those, the narrowest that fits them all is picked.
- **Chosen columns.**\* A table has the chosen names, in order. Choosing changes none of a span's records or bad rows, and no chosen column's kind or values.
- **Lookups.** A name finds the first column that has it, and a list of names fails just if one is unknown or repeated. `value` and `record` read the right row of the right batch.
- **No crash.** No bytes make the scan of a chunk or the parse of a span panic. That leaves out running out of memory, a span of over 4 TiB and a file of 64 PiB.

\* These assume that the fast reader of decimals gives what the plain one does, which is only tested.

The rest is only tested, mostly by comparing whole loads with a plain parser and with Python's.
- The driver in loader/passes.stet skips the byte order mark and the header, hands the options to the jobs and runs them, decides which failure comes first, chooses what to widen and puts the batches together.
- Decimals are rightly rounded, and only the right ones fit `float`.
- The header's own bytes are the ones that give the names, and the separator is refused as the comment character.
- Values, problems and failures print as they should.
- A load keeps within its working space, and doesn't keep the columns that are left out.
- No file makes any other step panic, or reading a value back.
- A program that imports the package can be released. Its first `stet prove` checks some of the claims again, which takes a minute or two.

## How data can be lost or changed with no report
Each of these follows the rules, and gives no failure or bad row.
- **A quote at the start of a field runs to the next quote,** whatever the separator. In a tab-separated file that doesn't use quoting, the rows from `"Al` to `12"` can become one good record.
- **A file that's cut short in its last field still loads.** If `1234.5` is cut to `12`, you get 12.
- **Two files that are joined keep the second header as a record,** which usually makes every column text. If the second file has a byte order mark, a comment straight after that can become a record too.
- **Codes that look like decimals lose their spelling.** `12E3` becomes 12000, and `1.10` becomes 1.1. State such a column as text. A decimal with many digits is also rounded.
- **A blank line is skipped, even in a file of one column.** Some programs write a missing value that way, so have them write `""` or a missing marker.
- **A record or a header that starts with the comment character is skipped.** With `#`, that includes `#,name`, and `#N/A,5` even if `#N/A` is a missing marker. Have such a field quoted, or choose another character.
- **A file whose lines end in CR alone loads as empty if it starts with a comment,** since a comment runs to the next LF. Without the comment, the load fails with `BadHeader`.
- **`load_with` can mix two versions of a file that changes during the load.** It only notices some changes, so use `fail_if_changed` as the demo does.
- **`load_with` loads no byte past the size that you give it,** and some files, such as those in /proc, have more than they report. So look past the end, as the demo does.

## The format
The format is RFC 4180, in UTF-8. A row ends at LF, CR LF or the end of the file, unless that's inside quotes, where `""` stands for a quote. Blank lines and a byte order mark are skipped. An empty field is missing, whether or not it's quoted, and quotes don't affect a field's type.

A row is bad if it has the wrong number of fields, invalid UTF-8, a quote in an unquoted field, text after a closing quote, a lone CR outside quotes, or a field that doesn't fit its stated kind. The rows after it are still read. But a quote that's never closed makes the rest of the file one bad row.

Unless it's stated, a column's kind is the first of these that fits every value in its good rows.

| Kind | What fits |
|-|-|
| `empty` | Only missing values, which fit every kind |
| `bool` | `true` and `false`, in any case |
| `int8`, `int16`, `int32`, `int64` | Integers in that range, with no `+` or leading zero |
| `float` | Such integers from -2^53 to 2^53, and decimals such as `-1.5`, `.5` and `2e9`. A decimal is rounded to the nearest F64, and doesn't fit if that's infinite or turns it into 0 |
| `text` | Anything, spelled as it is in the file |

## Options
`Options` has a `separator` (a comma), `has_header` (true) and a `chunk_size` (256 KiB). With no header, the columns are named "1", "2" and so on. The other options are off by default.

### Missing markers, stated kinds and chosen columns
```stet
import local/quoted_table { Options }

const stock = """
  country,qty,note
  "NA",12,Namibia
  NA,\\N,unknown
  FR,12x,a typo
  """

fn main() {
  table = quoted_table.load(stock, Options {
    missing_markers: ["NA", "\\N"],
    stated_kinds: [("qty", :int16)],
    chosen_columns: ["qty", "country"],
  })

  Console.print("{table.kinds}")  // [int16, text]
  Console.print("{table.value(0, 1)}")  // NA
  Console.print("{table.record(1) == [:missing, :missing]}")  // true
  for row in table.bad_rows { Console.print("{row}") }  // line 4: field 2 doesn't fit int16
}
```

- **`missing_markers`** are spellings that mean "no value", in a column of any kind. A field has to match one exactly. A quoted field is never a marker, and nor is a name in the header.
- **`stated_kinds`** gives a column its kind, even if a narrower one fits or there are no records. A field that doesn't fit makes its row bad, with the problem `:wrong_kind(number, kind)`. The number is the column's in the file, from 1.
- **`chosen_columns`** are the names of the table's columns, in your order. The other fields still decide whether a row is bad, by any stated kind too. But they aren't kept, so `load_with` can take a few columns from a file that's larger than memory.

A name has to match exactly, and means the file's first column of that name. If it matches none, or is in the same list twice, the load fails with `BadName`.

### Comments
With `comment_character: '#'`, a line that starts with `#` is skipped as a blank line is, unless it's inside quotes. A comment may come anywhere, even before the header, and may hold any bytes. Later in a line, the character is ordinary.

The separator and the comment character can each be any ASCII character but a quote, CR or LF. Making them the same is a compile error or a panic, and so is a `chunk_size` of 0.

## Interface
| Name | What it does |
|-|-|
| `load(bytes, options)` | It loads a file that's in memory, and fails only with `BadHeader` or `BadName`. |
| `load_with(size, options, run_all)` | It loads a file that you read in pieces, and may also fail with your own failure or `InputChanged`. It panics unless `run_all` returns an outcome for each job, in order. |
| `Table` | It has `names`, `kinds`, `size`, `bad_rows` and `batches`, and the methods `record(k)`, `value(k, column)` and `find_column(name)`. |
| `Batch` | It has the records `first..first + size`, as `columns`. Only the division into batches depends on the chunk size. |
| `Column` | It has `values`, which is a list of its kind, and the methods `at(row)` and `is_missing(row)`. |
| `Value` | It's `:missing`, `:bool(b)`, `:int(n)`, `:float(x)` or `:text(s)`. |
| `BadRow` | It has the `line` on which it starts, its `row` number, its bytes `start..end` and its `problem`. |
| `BadName` | It has the `name`, its `problem` and the `list` that it's in. |

## Speed
bench/write.stet makes these files of 4 GB, and bench/load.stet times them. They were cached, and loaded on four shared cores with AVX-512, whose speed drifts by up to 2x. With only AVX2, `load` takes about 1.7 times as long.

| File | `load_with` | `load` | Peak memory of `load_with` |
|-|-|-|-|
| Orders: 37 million rows of 12 mixed columns | 2.0 s | 1.8 s | 4.5 GiB |
| Reviews: 4.4 million long quoted texts | 1.2 s | 0.7 s | 3.9 GiB |
| Measurements: 13 million rows of 20 floats | 1.3 s | 1.0 s | 2.1 GiB |

**Missing markers cost time.** On 1 GB of each file, one marker adds about 60% to `load_with` for the orders, 10% for the reviews and 15% for the measurements. More add nothing unless they look like the data, by having the first byte and the size of many fields. A hundred of those make the orders or the measurements take nearly 3 times as long as with none, and a thousand take 11 to 14 times as long.

Stated kinds cost nothing where they fit, but a typo in every chunk can make a load take 2.5 times as long. Setting a comment character adds 2% to 13%, and a comment after every row can double the time. Choosing only one column can halve it.

### Keeping all cores
The demo reads with `cores.map`, which only starts cores in `main`'s own task. **Anywhere else, the same code silently runs on one core.** That includes an item of `tasks.map`, and even `main` while a server, a pool of workers or a `tasks.isolated` call is running.

So to load several files, use a plain loop in `main`. If you have to load in another task, import `parallel`, and call this in place of the demo's `cores.map`, inside the same checks. It takes about twice as long as the demo does in `main`. Use larger groups if you have more than 16 cores.

```stet
fn run_all(file: io.File, jobs: [quoted_table.Job]) -> List<quoted_table.Outcome> {
  jobs.chunks(16).list().flat_map(group => {
    pieces = group.map(job => file.read_exact(job.start, job.size) else fail InputChanged {})
    parallel.filled_by(group.size, k => group[k].run(pieces[k]))
  })
}
```

Nothing keeps the cores inside `tasks.isolated`, a server's requests and background work, or `tasks.workers`. So load before you start those.

## Memory
Besides the table, each core needs *working space* for the batch that it's parsing. That's twice the batch's bytes in the file, and 8 bytes for each of its fields, which usually comes to under 3 MiB. Columns that have to be widened are also held in both kinds until the load ends, and each bad row takes about 70 bytes.

**A small `chunk_size` can exhaust memory.** Each chunk costs about 600 bytes, and 150 to 250 more for each column if it becomes a batch. So chunks of 1 byte take 5.8 GiB to load 10 MB. For a large file, use at least 64 KiB, and keep the default if it has more than a few dozen columns.

**A wide table has larger batches,** with a row for every 32 columns, up to 256 rows. A table with just one batch is parsed on one core, in working space of two to ten times the file's size.

**A file of over 16,384 columns may use fewer cores, to save memory.** Only as many batches are parsed at once as fit in 1.5 GiB, or in a quarter of the chosen columns' share of the file if that's more. A batch that needs more is parsed alone, and takes what it needs. For single digits, only one core parses from about 260,000 columns on. A million columns and 1,000 rows take 8 s, and peak at 4.1 GiB for a table of 1.4.

**One row is always parsed by one core.** Its working space is a copy of the row, about 70 bytes for each field, and 8 or more for each quote in a comment. After a quote that's never closed, the rest of the file is one row, and so is a whole file whose lines end in CR alone. A row or a chunk of over 4 TiB panics, as running out of memory does.

## How it works
loader/passes.stet drives four steps, of which all but the second run in parallel.
1. It **scans** each chunk under every state that it could start in, such as inside or outside quotes (summaries.stet).
2. It **settles** which reading of each chunk was right, which gives the spans (spans.stet).
3. It **parses** each span, by splitting it into fields (splits.stet), sorting its good rows from its bad ones (rows.stet) and reading each column (jobs.stet, columns.stet).
4. It **widens** a batch's columns where the whole file needs a wider kind, in memory or by reading the span again.

A function's claims are at its top, and their lemmas are in the files whose names end in `_laws`. proved.stet has the laws about a whole file. The tests are in four places.
- **loader/** and demo/ have each module's own tests beside it, and so does quoted_table.stet.
- **tests/** has the Stet tests of whole loads, and the plain parser that they're compared with. `stet test` runs all of those, with threads and vectors simulated.
- **test/** has Python scripts, which `stet test --scripts` runs. They build real programs, to check threads, vector instructions, memory, importing the package and this page's examples.
- **slow/** has two scripts to run by hand. release.py releases the examples with an empty cache, and huge.py needs 14 GB of memory to load a field of over 4 GiB.
