# Notes

## Open questions
SPEC.md is a short brief, so these were decided here. The owner may want other answers.
- **Which dialect?** RFC 4180, with LF or CR LF, and any ASCII separator. A quote only opens at the
  start of a field. One in the middle, as in `5" disk`, makes its row bad and leaves the next alone.
- **Which types, and what "fits"?** README.md lists them. A type that would lose something doesn't
  fit, so `007`, `+44` and a 20-digit id are text. There are no unsigned types, 32-bit floats or dates.
- **Do bad rows count as "the whole file" for types?** No. Their fields may be in the wrong columns.
- **Is a blank line a record in a file with one column?** No, it's skipped there too. Write `""`.
  Some programs write a missing value there as a blank line, and those records are lost unreported.
- **Should `load_with` notice every change to a file while it loads?** It doesn't, so without
  `fail_if_changed`, one record can mix fields from two versions. A checksum of each read would catch
  that, and would slow every load.
- **Should a load give up after many bad rows?** It lists them all, so a file of very short bad rows
  takes about 35 times its size in memory. The alternative is a `max_bad_rows` option.

## What must always hold
1. I get the records and errors of a front-to-back parse, whatever the chunk size or number of cores.
2. A line break or a separator inside quotes never ends my row or my field.
3. Each column gets the narrowest type that fits all of its values, wherever in the file they are.
4. A bad row is reported with the line on which it really starts.
5. No row goes missing. Each one that isn't blank is the header, a record or a reported bad row.
6. No file crashes the loader, short of the limits on memory and size in README.md.

## Other rules
- A line ends at each LF, even inside quotes. Lines and rows are numbered from 1. Row numbers count
  the header, blank lines and bad rows, as a spreadsheet does.
- A row with several problems is reported once. An unclosed quote comes first, then the earliest
  misplaced quote or CR, then the number of fields, and then UTF-8.
- A CR that is the last byte of the file ends its row, as CR LF would.
- Spaces belong to their field, so ` 5` is text.
- With no header, the first row that isn't blank sets the number of columns, even if it's bad.
- A file with nothing but blank lines gives a table with no columns.
- Column names may be empty or repeated.
