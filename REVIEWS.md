# Reviews

## 2027-01-06, at 3a94d60
Two bugs, both in names that hold a number. Nothing else that I tried gave a wrong answer, apart
from the cases under "For the owner to decide".

### What I tried
- 9,000 lookups through the built command on 3,000 generated pairs of tables, against a model of my
  own. They had respelled names, choices, canners, and band edges in both units. All agreed.
- About 70 names and pairs of names by hand: numbers, fractions, blank names, look-alike marks, and
  names that resemble a list.
- Tables with a byte-order mark, odd line endings, stray quotes, a second header or a cut-off cell,
  one file given twice or through a link, and the largest altitudes and times.
- Two million rows (2.7 s), 10,000 bands for one jar (0.3 s, or 3 s with 12 combinations a row), and
  names with a million marks (under 0.1 s).
- README's library example, as written.
- On a second pass, the pairs of names below again, 36 more pairs by hand, and 1,000 generated
  respellings in several scripts. That found more examples, but no new bug.

### Bugs
**1. A space between thousands hides a conflict, so the spelling picks the time.** With this t.csv:

```csv
product,pack,jar,altitude_from,altitude_to,minutes,pressure,source
jam,hot,1 000 mL,0 ft,1000 ft,85,none,MADE UP
jam,hot,1000 mL,0 ft,1000 ft,5,none,MADE UP
```

- Right answer: `check t.csv` exits with 3 and names lines 2 and 3. Spaces don't matter in a jar and
  never hide a conflict (the ticket, and rules 11 and 12 of NOTES.md). README excepts only marks
  that "make another number", and `1 000` is the standard metric way to write 1000.
- What it did: it printed `2 rows, with no conflicts`. Then `lookup t.csv --product jam --pack hot
  --altitude 0ft` gave 85 minutes with `--jar "1 000 mL"`, and 5 minutes with `--jar "1000 mL"`.
- With line 2 alone, `1000 mL` and `1,000 mL` are refused. A no-break space, a narrow one and the
  apostrophe in `1'000 mL` hide the conflict too. `1 000 mL or 1000 mL` loads, though it repeats a
  choice.
- name.tests expects `1 000 mL` to differ, and the last closing note mentions it. But neither
  README.md nor NOTES.md gave it as a rule, and the owner hasn't agreed to it.

**2. Periods between a word and a number can hide a conflict.** This is much less likely to be met.
Use the same table, with the jars `pint 16 oz` and `pint...16 oz`.

- Right answer: a conflict, by the same rules. Nobody would read the second jar as 0.16 oz.
- What it did: both rows loaded, and the two spellings got 85 and 5 minutes. Rows for `No 2` and
  `No..2` load together too, as do `pint (tall). 16 oz` and `pint (tall).16 oz`, and `N° 2` and
  `N°.2` with a degree sign.

### For the owner to decide
Each of these could fairly be wanted, but could also give someone the wrong time.

1. **One size can get another's time.** A question for `jar 5 L` is answered by a row for
   `jar ,5 L`, and `jar (5 L)` by one for `jar (,5 L)`, though `,5 L` by itself isn't `5 L`. NOTES.md
   doesn't mention that. The two cases that it does ask about happen as it says: a row for `jar.5 L`
   answers `jar 5 L`, and one for `1,500 L` answers `1500 L`. Should such names be rejected?
2. **A space after a comma counts between two numbers.** Rows for `No. 2, 20 oz` and `No.2,20oz`
   load together, and each spelling gets its own time. So do `Weck 742, 580 mL` and
   `Weck 742,580 mL`. That follows README's rule for commas, but not the ticket's "must hold".
3. **Other spellings of what may be one jar load together in the same way:** `No. 2` and `No .2`,
   `1000 mL` and `1.000 mL`, `0.5 L` and `.5 L`, and `half-pint` with a plain hyphen and with the
   look-alike U+2010 or U+2011, which text pasted from a PDF may have. Should these, and those in 2,
   conflict even if they don't answer each other's questions?
4. **Punctuating the word `or` hides a conflict.** A row for `pint-or-quart` loads beside one for
   `pint`, where `pint or quart` doesn't. The ticket asks for that. What's new is that the question
   `pint or quart`, which README says is refused, is now answered by a row for `pint,or quart`.
5. **An invisible character between digits joins them.** A row for `1 1/2 pint`, with a soft hyphen
   or U+2064 (invisible plus) in place of its first space, answers `11/2 pint`. With a zero-width
   space there, it loads beside `1 1/2 pint`. Should such a name be rejected?

## 2027-01-06, a second review, at 6ce85b5
I looked where the review above didn't, and found one more bug, which few users could meet. The code
hasn't changed since, so that review's bugs and questions still stand.

### What I tried
- About 100 command lines, with odd, negative and huge altitudes, options that were empty, repeated
  or shortened, and control characters or invalid bytes in questions and file names.
- About 4,000 generated tables with known answers, to check line numbers in answers, rejections and
  conflicts, and every printed time, pressure, band and source. They had blank lines, quotes and
  mixed LF and CRLF. All agreed. A table whose lines end in CR alone is rejected, and says why.
- One table cut at every byte, and with each of eight stray characters put in at every byte. None of
  the 2,115 gave another time or pressure.
- Tables from a pipe, in UTF-16 or Windows-1252, and replaced again and again during 300 lookups.
  Output that was full, closed or slowly read. A 14 MB conflict message still names its second row.
- 3,000 lookups against the build from before the ticket (1f8f9e2), varying lists and the cells that
  aren't names. The output and exit codes were the same.
- Each of 15,316 characters that has another case or a decomposed form, in those spellings. They all
  match, apart from `ı`, as README says, and 68 signs such as `≠` when a period and a digit follow,
  which no real name is likely to have. Also about 60 more pairs of names by hand.
- The library copied into another project, with no tables, tables of the same name or in either
  order, rows built by hand, and 10,000 lookups in 10,000 rows (0.6 s).
- 20,000 files (0.2 s), a million jars in a row (1 s), 200,000 Cyrillic rows (0.8 s), and 400,000
  accents on one letter (0.1 s).

### Bugs
**3. A comma after another script's zero changes the number, and hides a conflict.** With this t.csv,
whose jars have full-width digits and a plain comma or period:

```csv
product,pack,jar,altitude_from,altitude_to,minutes,pressure,source
jam,hot,"０,７５０ L",0 ft,1000 ft,85,none,MADE UP
jam,hot,０.７５０ L,0 ft,1000 ft,5,none,MADE UP
```

- Right answer: `check t.csv` exits with 3 and names lines 2 and 3, as it does for `0,750 L` and
  `0.750 L`. README says that a comma after a lone zero is a decimal point, and these digits count
  as digits elsewhere: `０,７５ L` does conflict with `０.７５ L`. See also rules 12 and 13 of NOTES.md.
- What it did: it printed `2 rows, with no conflicts`. Then `lookup t.csv --product jam --pack hot
  --altitude 0ft` gave 85 minutes with `--jar "０,７５０ L"`, and 5 minutes with `--jar "０.７５０ L"`.
  Line 2 also answers `０７５０ L`, which is a thousand times as large.
- The same two rows load together in Arabic, Persian and Devanagari digits, whose zeros are U+0660,
  U+06F0 and U+0966.

### For the owner to decide
These follow from the tickets, but could give someone the wrong time.

6. **Roman numerals run together.** A row for `peas size I-II` answers a question for
   `peas size III`, and rows for both are rejected as a conflict. `peas size 1-2` doesn't answer
   `peas size 12`. Should rule 13, that no number turns into another, cover Roman numerals, or say
   that it's only about digits?
7. **A row that's commented out with `--` or `'` still answers.** The line
   `-- jam,hot,pint,0 ft,1000 ft,5,none,MADE UP` gives 5 minutes for `jam`. With `#` or `//`, it loads
   as another product and `jam` is refused, so a user could think that tables have comments. Should
   README say that they don't?
8. **A missed space or a bracket beside `or` hides a conflict.** This is case 4, in forms that are
   easier to type by accident. `12 oz.or 16 oz.` loads beside `16 oz`, where `12 oz. or 16 oz.`
   conflicts with it, and `pint (or 500 mL)` is one jar. Should a jar with punctuation against the
   word `or` be rejected as unclear?
