# Notes

## Open questions
- The minus sign U+2212 and the full-width hyphen U+FF0D also look like `-`, but the ticket doesn't
  name them, so they still count in a name and can hide a conflict. Should they be marks too?

## Rules that must always hold
1. Any time and pressure that I'm given come unchanged from one row, which lists my product, my
   pack, my jar and my altitude. Nothing is estimated, extended or borrowed.
2. If a row lists my case, I get that row, with its place in the table and its source.
3. If no row lists my case, I'm refused, and told which part didn't match.
4. A table in which two rows could answer the same question never loads, and I'm told both rows.
5. An altitude on a boundary belongs to at most one band, whether I give it in feet or in meters.
6. A table with a cell that's missing or unclear never loads, not even in part.
7. Nobody can take the sample data for tested times.
8. I'm never given a time or a pressure from a row that doesn't list the canner that I named, and
   I'm never given one canner's row when I named none.
9. An answer for a gauge always has a pressure, and one for boiling water never does.
10. A row with choices answers and conflicts exactly as its combinations would, written one to a
    row.
11. However I space or punctuate the words of a product or a jar, so long as it stays clear, I get
    the same row.
12. Nor does doing that in a row ever hide a conflict.
13. Ignoring spaces and punctuation never turns one number in a name into another, within the limits
    that README.md gives.
14. An unclear product or jar never loads, and never gets a time.

## Other rules
- Two rows conflict even if they give the same time and pressure, and even if they're in different
  tables. So giving the same file twice is a conflict.
- Loading stops at the first fault. Every cell of every table is read before conflicts are sought.
- A band with no altitude in it is rejected, and a band of one altitude isn't. Altitudes may be
  below sea level, but a band from `0 ft` doesn't cover those.
- The header decides whether a table has a canner column, and every row has to agree with it.
- A cell with a line break or another control character inside it is rejected.
- A row with nothing but white space in its cells is skipped. Any other line, even a note, has to be
  a whole row. A table with only its header loads, and answers nothing.
- Names also match regardless of how an accent was typed, and of the invisible characters that
  Unicode calls ignorable, such as a zero-width space or a soft hyphen.
- An accent that's typed by itself is part of the letter before it, so a period may follow it. On
  anything but a letter it isn't one, so `≠.5` is unclear however it's typed.
- Invisible characters don't hide the word `or` either. A choice is empty if it has nothing
  else. A jar is also empty if it's only punctuation, and repeated if it matches another as a name
  does, so `pint or -` and `half pint or Half-pint` are rejected.
- The curly apostrophes are `‘` and `’`.
- Punctuation counts in the word `or`, a pack, a canner and a source. So `pint o.r quart` is one
  jar, `dial-gauge` isn't a canner, and `-` is a source.
- `pint, quart` and `pint/quart` each load as one jar.
- Bands that overlap by a few millimeters conflict, even if no question could land in both.
- A refusal lists the jars, canners or bands that the tables do have, but never a time or a
  pressure. A jar is listed singly and once, as it's first spelled.
- A row is described with all of its choices, in the order written, and its canners follow its jars.
  Packs and canners are printed in lower case.
- A control character in a file's name or a question is never printed as it is, by the command or
  in the library's messages. The fields of a `Row` or a failure keep the text as it was given.
- An option that's given twice is a wrong command line. So is a canner that isn't spelled exactly
  `boiling water`, `dial gauge` or `weighted gauge`, though a cell may have any case and spacing.
