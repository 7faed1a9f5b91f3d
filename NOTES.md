# Notes

## Open questions
- Published tables often give one pressure for a dial gauge and another for a weighted gauge, or
  offer both boiling water and pressure. The spec's question doesn't name the canner, so such rows
  answer the same question and are rejected. For now, keep one table for each kind of canner, or
  put the kind in the product's name. Should the canner be a fifth part of the question?
- Published tables often end with a band such as "above 6,000 ft". We take that as listed, and not
  as extending the table, if the row says `no limit` in so many words. Should every band need a top?
- Some names that a person would call the same are different names here: `İncir` and `incir`, or
  `KIRMIZI` and `kırmızı` (Turkish capitals), `farmer's` with a straight and a curly apostrophe, and
  a name with a blank-looking character that Unicode doesn't call ignorable, such as U+FFFC. Rows
  spelled both ways load with no conflict, and each spelling gets its own row's time. Matching more
  loosely would join different words, such as `ılık` and `ilik`, and could lend one the other's
  time. Should such near twins be rejected on loading instead?
- A file that's cut short at the end of a row, or inside its source, still loads. No time or pressure
  changes, but the later rows are gone, with any conflict that they had, and the last source may be
  incomplete. Should a table have to end with a closing line, which a spreadsheet wouldn't add?
- Bands for one product, pack and jar are compared in pairs, so 100,000 of them take a minute to
  load. Published tables have a handful, so we kept the simple check. Will any have over 10,000?

## Rules that must always hold
1. Any time and pressure that I'm given come unchanged from one row, which lists my product, my
   pack, my jar and my altitude. Nothing is estimated, extended or borrowed.
2. If a row lists my case, I get that row, with its place in the table and its source.
3. If no row lists my case, I'm refused, and told which part didn't match.
4. A table in which two rows could answer the same question never loads, and I'm told both rows.
5. An altitude on a boundary belongs to at most one band, whether I give it in feet or in meters.
6. A table with a cell that's missing or unclear never loads, not even in part.
7. Nobody can take the sample data for tested times.

## Other rules
- Two rows conflict even if they give the same time and pressure, and even if they're in different
  tables. So giving the same file twice is a conflict.
- Loading stops at the first fault. Every cell of every table is read before conflicts are sought.
- A band with no altitude in it is rejected, and a band of one altitude isn't. Altitudes may be
  below sea level, but a band from `0 ft` doesn't cover those.
- A cell with a line break or another control character inside it is rejected.
- A row with nothing but white space in its cells is skipped. Any other line, even a note, has to be
  a whole row. A table with only its header loads, and answers nothing.
- Names also match regardless of how an accent was typed, and of the invisible characters that
  Unicode calls ignorable, such as a zero-width space or a soft hyphen.
- A refusal lists the jars or bands that the tables do have, but never a time or a pressure. A jar
  is listed once, as it's first spelled.
- A control character in a file's name or a question is never printed as it is, by the command or
  in the library's messages. The fields of a `Row` or a failure keep the text as it was given.
- An option that's given twice is a wrong command line.
