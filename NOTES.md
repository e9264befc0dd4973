# Notes

## What must always hold
1. I get the records and errors of a front-to-back parse, whatever the options, the chunk size or the
   number of cores. Each bad row is reported with the line on which it really starts.
2. A line break or a separator inside quotes never ends my row or my field.
3. No row goes missing, and none is made up. Each one that isn't blank or a comment is the header, a
   record or a reported bad row, and a comment is never any of those.
4. A column with a stated kind always has it. Every other column has the narrowest kind that fits the
   records that I get, wherever in the file they are. So no comment or bad row affects a kind.
5. Choosing columns never changes which rows are records, how a bad row is reported, or a chosen
   column's kind and values.
6. No file crashes the loader, short of the limits on memory and size in README.md. However wide my
   file is, reading it in pieces takes only its table and the working space that README.md gives.
7. I can release a program that imports the package, with the package's claims proved.

## Other rules
- A line ends at each LF, even inside quotes. Lines and rows are numbered from 1. Row numbers count
  the header, blank lines, comments and bad rows, as a spreadsheet does.
- A row with several problems is reported once. An unclosed quote comes first, then the earliest
  misplaced quote or CR, then the number of fields, then UTF-8, and then the leftmost field that
  doesn't fit its stated kind.
- A CR that is the last byte of the file ends its row, as CR LF would.
- Spaces belong to their field, so ` 5` is text.
- The first row that isn't blank or a comment sets the number of columns. With no header, it does so
  even if it's bad. A file with no such row has no columns, so choosing or stating any name fails.
- Column names may be empty or repeated.
- A load with several failures gives a bad header first, then the earliest wrong entry among the
  chosen columns, and then the earliest among the stated kinds. Of a name that's listed twice, the
  second entry is the wrong one.
- Any text is accepted as a missing marker, even twice. One that's empty, or has a quote, a line break
  or the separator in it, matches no value.
- The demo prints no table for a pipe, or for a file that isn't the size that it reports. It fails
  with a message and exit code 1. Unless it's given just one argument, it logs its usage and exits
  with 2.
