# Canning schedule selector

A library, with a small command, that looks up home canning times in your own tested tables. You
give the product, the pack, the jar size, the altitude and, if your tables name one, the canner. You
get back the time, any pressure, and the row and source that they came from. A case that your tables
don't list is refused. Nothing is estimated between rows, extended beyond them or borrowed from a
similar jar or another canner.

**No real canning data comes with it. samples/made-up.csv is made up: never use it for food.** An
answer is only as good as the table that you typed in.

## The command
Build it with `stet build`, which writes tmp/main. Both subcommands take one table or several.

```console
$ tmp/main check samples/made-up.csv
9 rows, with no conflicts
$ tmp/main lookup samples/made-up.csv --product starroot --pack raw --jar pint --canner "dial gauge" --altitude 500m
Time:     41 minutes
Pressure: 12.5 psi
Canner:   dial gauge
Row:      samples/made-up.csv line 6 (starroot, raw or hot pack, pint, dial gauge, 1001 ft to 3000 ft)
Source:   MADE UP sample data. Never use it for food.
$ tmp/main lookup samples/made-up.csv --product starroot --pack raw --jar pint --altitude 500m
canning: refused: a canner must be named for starroot, raw pack, pint (listed: dial gauge; weighted gauge)
```

`--canner` is exactly `boiling water`, `dial gauge` or `weighted gauge`, and only a row that lists
that canner answers. Without it, only a row that names no canner does, even if your tables list just
one canner.

It exits with 0 for an answer, 1 for a refusal, 2 for a wrong command line or a file that can't be
read as UTF-8 text, 3 for a rejected table, and 101 if the answer can't be written.

## Tables
A table is a CSV file with just these columns, in this order. No cell may be blank. A table may leave
out the whole `canner` column, and then its rows name no canner. Both kinds can be loaded together.

```csv
product,pack,jar,canner,altitude_from,altitude_to,minutes,pressure,source
starroot,raw or hot,pint or quart,dial gauge,0 ft,1000 ft,41,9 psi,MADE UP
starroot,raw or hot,pint or quart,dial gauge,above 1000 ft,3000 ft,41,12.5 psi,MADE UP
starroot,raw or hot,pint or quart,weighted gauge,0 ft,3000 ft,41,14 lb,MADE UP
```

| Column | What it holds |
|-|-|
| product, jar | A name. Case, spacing and some punctuation don't matter, as Names says below. |
| pack | `raw` or `hot`. |
| canner | `boiling water`, `dial gauge` or `weighted gauge`. Case and extra spaces don't matter. |
| altitude_from | `1000 ft`, which includes 1000 ft, `above 1000 ft`, which doesn't, or `no limit`. |
| altitude_to | `3000 ft`, which includes 3000 ft, `below 3000 ft`, which doesn't, or `no limit`. |
| minutes | A whole number above 0. |
| pressure | `none`, or a number with `psi`, `lb`, `kPa` or `bar`. It's never converted. A gauge must have one, and boiling water must have `none`. |
| source | Who tested the row, and where they published it. |

- Altitudes are in `ft` or `m`, which may be mixed. They're compared exactly, so 1000 ft is 304.8 m.
- Altitudes and pressures have no commas and at most two decimal places, so that `1,000` and `1.000`
  can't be misread.
- If two rows could answer the same question, nothing loads, and both rows are named. So `0 ft` to
  `1000 ft` can't be followed by a band from `1000 ft`. Write `above 1000 ft`.
- Gaps are allowed, and an altitude in one is refused. If a band ends at `1000 ft` and the next
  starts at `1001 ft`, then 305 m (1000.66 ft) gets no answer.
- A row that names no canner never conflicts with one that does.

### Names
In a product or a jar, whether in a table or a question, case, marks and how an accent was typed
don't matter. The marks are spaces, hyphens and dashes (`-`, and U+2010 to U+2015), periods, commas
and apostrophes (`'`, `‘` and `’`). So `Half-pint`, `half pint` and `halfpint` are one jar, and so
are `12 oz.` and `12oz`. A name with nothing else in it, such as `-`, is blank. Names print as they
were written.

- **Marks do count where they make another number.** `1.5 L` isn't `15 L`, and `1 1/2 pint`
  is `1-1/2 pint` but not `11/2 pint`.
- A period straight after a letter isn't a decimal point, so `No.2` is `No. 2`.
- A comma inside a number groups thousands if exactly three digits follow it, so `1,000 mL` is
  `1000 mL`. Otherwise, or after a lone `0`, it's a decimal point, so `1,5 L` is `1.5 L`, and
  `0,750 L` is `0.750 L`. That goes for the digits of any script.
- Everything else counts. `pint` isn't `pints`, `1 L` isn't `1000 mL`, `beans, snap` isn't
  `snap beans`, and the Turkish `İ` and `ı` aren't `i` and `I`. Rows with different names never
  conflict, so use the same words in every row.

An unclear name rejects the table, and a question that has one is refused as an unlisted product or
jar is. With its invisible characters passed over, a name is unclear if it has either of these:

- **A period or comma straight before a digit,** unless it comes straight after a digit, or is a
  period straight after a letter. So `.5 L`, `jar ,5 L`, `pint...16 oz`, `No .2` and `no,2` are
  unclear. Write `0.5 L` or `No. 2`.
- **Marks between a digit and a run of exactly three digits,** unless they're a single period or a
  single comma. So `1 000 mL`, `1'000 mL`, `1-500 mL` and `Weck 742, 580 mL` are unclear. Write
  `1000 mL`, `1,000 mL` or `Weck 742 (580 mL)`.

These limits remain, and each could give a name a time that you didn't mean for it:

- `jar.5 L` is read as `jar 5 L`, `1,500 L` as `1500 L`, and `No.2,20oz` as holding the number 2.20.
  `1.000 mL` isn't `1000 mL`, so rows for the two don't conflict.
- The minus sign U+2212 and the full-width hyphen U+FF0D look like `-`, but they count in a name. So
  `half-pint` typed with either is another jar, and rows for the two don't conflict.
- An invisible character between two digits doesn't part them.
- Only digits make a number, so `I-II` is `III`.
- Tables have no comments. A row that begins with `--` still answers.

### Several choices in a cell
A pack, jar or canner cell may list choices parted by the word `or`, in any case, as in `raw or hot`
or `half pint or pint or quart`. The row lists every combination of them, and two rows conflict if
they share even one at some altitude. It's still counted and shown as one row.

- **Each choice stands alone. `12 or 16 oz` lists the jars `12` and `16 oz`, and not `12 oz`.**
  Write `12 oz or 16 oz`, and `dial gauge or weighted gauge`.
- A list rejects the table if a choice is empty or repeated, or if it holds a comma, as
  `4 oz, pint or quart` does. `half pint or half-pint` repeats a choice. The pressure rule applies
  to every canner in a list.
- In a jar cell, the word `or` rejects the table if anything but a space touches it, as in
  `12 oz.or 16 oz.`, `pint (or 500 mL)`, `pint-or-quart` and `8 oz or12 oz`. If a letter or an accent
  touches it, as in `major orb`, it isn't that word. Invisible characters are passed over. This rule
  doesn't apply to a product or a question.
- A product or a source is never split. Nor is a question, so the jar `pint or quart` is refused.

## The library
The library is the folder src/canning, which you can copy into your own project. It takes the
tables as text, and does no input or output.

```stet
import io
import ./canning/canning { Altitude, Canner, Name, Question, TableFile }

fn main() {
  schedule = canning.load([TableFile { name: "sample", text: io.read_text("samples/made-up.csv") }])
  altitude = Altitude { amount: 500, unit: :meters }
  canner = Canner.dial_gauge
  question = Question { product: Name("starroot"), pack: :raw, jar: Name("pint"), canner, altitude }
  row = schedule.look_up(question)
  Console.print("{row.minutes} minutes, from {row.location}: {row.source}")
  if row.pressure is some(pressure) { Console.print("at {pressure}") }
}
```

A `Question` that leaves out `canner` names none. A `Row` has its choices in `packs`, `jars` and
`canners`, and `canners` is empty if it names none. A `Name` that's blank or unclear has an empty
`key`, and building a `Row` with one by hand panics.

`load` fails with an `InvalidTable`, which has a location and a problem, or a `Conflict`, which has
both rows. `look_up` fails with a `Refusal`, whose `mismatch` is `:product`, `:pack`, `:jar`,
`:canner` or `:altitude`. Each prints as a message for a person.

## What's proved, and what's tested
These are proved for every input, from the text of your tables to the answer. The table format that
the proofs go by is written out in src/canning/format.stet.

**Which spellings count as one product or jar is only partly proved.** How the digits, periods and
commas inside a number are read is only tested. A slip there could hide a conflict, or give one jar
another's time.

- Every line of every table, apart from the header and blank lines, becomes one row, in order. Its
  time, pressure, packs, canners and altitudes are those in its cells. A number that's too large to
  hold counts as unclear.
- Tables are rejected as invalid just when one of them isn't CSV, lacks a header, or has a line with
  a missing, extra or unclear cell, an unclear list, an empty band, or a pressure that doesn't suit
  one of its canners. The failure names such a table.
- Otherwise they're rejected as a conflict just when two lines, in one table or in two, share a
  product, a pack, a jar and a canner (or both name none), and their bands overlap. The failure
  holds two such rows.
- So at most one row answers any question, even exactly on a boundary. Feet and meters are compared
  without rounding.
- An answer is written on a line of the table that it names, and that line lists your product, pack,
  jar, canner and altitude. If you named no canner, it names none. If any line lists your case, you
  get its time, pressure and source.
- An answer for a gauge always has a pressure, and one for boiling water never does.
- A row with choices answers a question, or conflicts with another row, just when one of its
  combinations would as a row of its own.
- A product, jar or choice that's unclear by the two rules under Names never loads, and a question
  that has one is refused. Those rules are written out in src/canning/clarity.stet.
- However you space or punctuate the words of one product or one jar, so long as it stays clear, you
  get the same row, and doing so in a row never hides a conflict. That's proved for the marks listed
  under Names, with or without invisible characters. It leaves out the inside of a number, where two
  digits have nothing, a single period or a single comma between them.
- If no line lists your case, you're refused, and the part that's blamed is the first of product,
  pack, jar, canner and altitude that the rows don't list. A refusal of the jar lists each jar for
  your product and pack once. A refusal of the canner lists each canner for your product, pack and
  jar once, and says whether any such row names none. A refusal of the altitude lists just the bands
  for your product, pack, jar and canner.
- `load` and `look_up` always end and never panic, unless memory runs out.
- A name, or a row's file and line, never prints with a control character in it.
- The command gives the library every file that you name, and `lookup` asks it your question. An
  answer prints the row's time, its pressure if it has one, any canner that you named, and its
  source. No line of it holds a control character.

The proofs rely on the claims of Stet's own libraries, such as how CSV is split into cells and how a
decimal is read. They stop at these, which are only tested:
- That case and how an accent was typed don't matter in a name, and how a period or comma inside a
  number is read.
- That different words or numbers, such as `1.5` and `15`, are never taken for the same name.
- Which names and sources are blank, and how extra spaces are dropped from a name, a source or the
  end of a band.
- Where a cell is split into choices, and finding a word `or` that's unclear.
- Line numbers, which fault a rejected table is blamed for, and which pair is named if several
  conflict.
- How a pressure's digits and unit are written, how a row, a count, a refusal or a rejection is
  printed, and that the rest of a failure's message holds no control character.
- Splitting the command line into options, the exit codes, and that the command fails only when the
  command line, a file or the library does.
- The label on the sample data.

For the first four, the claims share `Name.new`, `folded`, `single_spaced`, `choices.split` and
`choices.has_crowded_or` with the code. Times and pressures pass through none of those.

The tests compare the whole library with an independent model on generated tables, try generated
names, lists, times, pressures and blank lines, and run the built command on 200,000 rows, on
rows of 50,000 jars and on names of 200,000 words.

Loading two million rows takes about 3 seconds and 1.3 GB. Bands for the same product, pack, jar
and canner are compared in pairs, so 10,000 of those take 0.3 seconds, and 100,000 take about a
minute.
