# Notes

## Open questions
There are none.

## Rules that must always hold
1. Any time and pressure that I'm given come unchanged from one row, which lists my product, my
   pack, my jar, my altitude and the canner that I named. If I named none, it names none. Nothing is
   estimated, extended or borrowed.
2. If a row lists my case, I get that row, with its place in the table and its source. If none does,
   I'm refused, and told which part didn't match.
3. Tables in which two rows could answer the same question never load, and I'm told both rows. So an
   altitude on a boundary belongs to at most one band, whether I give it in feet or in meters.
4. A table with a cell that's missing or unclear never loads, not even in part, and a question with
   an unclear product or jar never gets a time.
5. An answer for a gauge always has a pressure, and one for boiling water never does.
6. A row with choices answers and conflicts exactly as its combinations would, written one to a row.
7. However the words of a product or a jar are spaced or punctuated, in a question or in a row, I
   get the same row and no conflict is hidden, so long as the name stays clear.
8. Ignoring spaces and punctuation never turns one number in a name into another, within the limits
   that README.md gives.
9. Nobody can take the sample data for tested times.

## Other rules
- Two rows conflict even if they give the same time and pressure, so giving the same file twice is a
  conflict.
- Loading stops at the first fault. Every cell of every table is read before conflicts are sought.
- A band may hold just one altitude. Altitudes may be below sea level, but a band from `0 ft`
  doesn't cover those.
- A cell with a line break or another control character inside it is rejected.
- A row with nothing but white space in its cells is skipped. A table with only its header loads,
  and answers nothing.
- The invisible characters are those that Unicode calls ignorable, such as a zero-width space or a
  soft hyphen. They don't count in a name, and don't hide the word `or`.
- An accent that's typed by itself is part of the letter before it, so a period may follow it. On
  anything but a letter it isn't one, so `≠.5` is unclear however it's typed.
- A choice is empty if it has only invisible characters. A jar is also empty if it has only marks,
  so `pint or -` is rejected.
- A refusal never gives a time or a pressure. It lists each jar as it's first spelled.
- A row is described with all of its choices, in the order written, and its canners follow its jars.
  Packs and canners are printed in lower case.
- A control character in a file's name or a question is never printed as it is, by the command or
  in the library's messages. The fields of a `Row` or a failure keep the text as it was given.
- An option that's given twice is a wrong command line.
