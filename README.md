# Canning schedule selector

Home canners heat sealed jars for a tested length of time to make food safe to store. This library
and its small command look up that time in tested tables that you supply. You give the product, the
pack (whether the food goes into the jar raw or hot), the jar size, the altitude and, if your tables
name one, the canner. You get back the time, any pressure, and the row and source that they came
from.

A guessed time could make someone sick, so a case that your tables don't list is refused. Nothing is
estimated between rows, extended beyond them or borrowed from a similar jar or another canner.

**No real canning data comes with it. samples/made-up.csv is made up: never use it for food.** An
answer is only as good as the table that you typed in.

## Looking up a time
From the top of this project, run `stet build`, which writes the command to tmp/main. Then ask the
made-up sample for a time.

```console
$ tmp/main lookup samples/made-up.csv --product starroot --pack raw --jar pint --canner "dial gauge" --altitude 500m
Time:     41 minutes
Pressure: 12.5 psi
Canner:   dial gauge
Row:      samples/made-up.csv line 6 (starroot, raw or hot pack, pint, dial gauge, 1001 ft to 3000 ft)
Source:   MADE UP sample data. Never use it for food.
```

The altitude needs its unit, which is `ft` or `m`. The canner is exactly `boiling water`,
`dial gauge` or `weighted gauge`, and only a row that lists that canner answers. If you leave it
out, only a row that names no canner answers, even if your tables list just one canner. A refusal
says what didn't match.

```console
$ tmp/main lookup samples/made-up.csv --product starroot --pack raw --jar pint --altitude 500m
canning: refused: a canner must be named for starroot, raw pack, pint (listed: dial gauge; weighted gauge)
```

Use `check` to see whether a table loads. Both `lookup` and `check` take one table or several.

```console
$ tmp/main check samples/made-up.csv
9 rows, with no conflicts
```

The command exits with 0 for an answer, 1 for a refusal, 2 for a wrong command line or a file that
can't be read as UTF-8 text, 3 for a rejected table, and 101 if the answer can't be written.

## Writing a table
A table is a CSV file with just these columns, in this order. No cell may be blank. A table may
leave out the whole `canner` column, and then its rows name no canner. Both kinds can be loaded
together.

```csv
product,pack,jar,canner,altitude_from,altitude_to,minutes,pressure,source
starroot,raw or hot,pint or quart,dial gauge,0 ft,1000 ft,41,9 psi,MADE UP
starroot,raw or hot,pint or quart,dial gauge,above 1000 ft,3000 ft,41,12.5 psi,MADE UP
starroot,raw or hot,pint or quart,weighted gauge,0 ft,3000 ft,41,14 lb,MADE UP
```

| Column | What it holds |
|-|-|
| product, jar | Each holds a name. Case, spacing and some punctuation don't matter in it. |
| pack | The pack is `raw` or `hot`. |
| canner | The canner is `boiling water`, `dial gauge` or `weighted gauge`. Case and extra spaces don't matter, but punctuation does. |
| altitude_from | The row's band of altitudes starts at `1000 ft`, which includes 1000 ft, at `above 1000 ft`, which doesn't, or at `no limit`. |
| altitude_to | The band ends at `3000 ft`, which includes 3000 ft, at `below 3000 ft`, which doesn't, or at `no limit`. |
| minutes | The time is a whole number above 0. |
| pressure | The pressure is `none`, or a number with `psi`, `lb`, `kPa` or `bar`. It's never converted. A gauge must have one, and boiling water must have `none`. |
| source | The source says who tested the row, and where they published it. Any visible text will do. |

### Several choices in a cell
A pack, jar or canner cell may list choices parted by the word `or`, in any case, as in `raw or hot`
or `half pint or pint or quart`. The row lists every combination of them, but it's still counted and
shown as one row.

- **Each choice stands alone. `12 or 16 oz` lists the jars `12` and `16 oz`, and not `12 oz`.**
  Write `12 oz or 16 oz`, and `dial gauge or weighted gauge`.
- Nothing else parts choices, so `pint, quart`, `pint/quart` and `pint o.r quart` are each one jar.
- A list rejects the table if a choice is empty or repeated, or if it holds a comma, as
  `4 oz, pint or quart` does. `half pint or half-pint` repeats a choice. The pressure rule applies
  to every canner in a list.
- In a jar cell, the word `or` rejects the table if anything but a space touches it, as in
  `12 oz.or 16 oz.`, `pint (or 500 mL)`, `pint-or-quart` and `8 oz or12 oz`. If a letter or an
  accent touches it, as in `major orb`, it isn't that word. Invisible characters are passed over.
  This rule doesn't apply to a product or a question.
- A product or a source is never split. Nor is a question, so asking for the jar `pint or quart`
  gets the time for neither.

### Altitudes and conflicts
- Altitudes are in `ft` or `m`, which may be mixed. They're compared exactly, so 1000 ft is 304.8 m.
- Altitudes and pressures have no commas and at most two decimal places, so that `1,000` and `1.000`
  can't be misread.
- If two rows could answer the same question, they conflict. Then nothing loads, and both rows are
  named. One shared combination of choices is enough, and so is the thinnest overlap of their bands.
  So `0 ft` to `1000 ft` can't be followed by a band from `1000 ft`. Write `above 1000 ft`.
- A row that names no canner never conflicts with one that does.
- Gaps are allowed, and an altitude in one is refused. If a band ends at `1000 ft` and the next
  starts at `1001 ft`, then 305 m (1000.66 ft) gets no answer.

### How names are matched
In a product or a jar, whether in a table or a question, case, marks and how an accent was typed
don't matter. The marks are spaces, hyphens and dashes (`-`, and U+2010 to U+2015), periods, commas
and apostrophes (`'`, `‘` and `’`). So `Half-pint`, `half pint` and `halfpint` are one jar, and so
are `12 oz.` and `12oz`. A name with nothing else in it, such as `-`, is blank. Names print as they
were written.

- **Marks do count where they make another number.** `1.5 L` isn't `15 L`, and `1 1/2 pint`
  is `1-1/2 pint` but not `11/2 pint`.
- A period straight after a letter isn't a decimal point, so `No.2` is `No. 2`.
- A comma inside a number groups thousands if exactly three digits follow it, so `1,000 mL` is
  `1000 mL`. Otherwise, or after a lone `0`, it's a decimal point, so `1,5 L` is `1.5 L`, and
  `0,750 L` is `0.750 L`. That goes for the digits of any script.
- Everything else counts. `pint` isn't `pints`, `1 L` isn't `1000 mL`, `beans, snap` isn't
  `snap beans`, and the Turkish `İ` and `ı` aren't `i` and `I`. Rows with different names never
  conflict, so use the same words in every row.

Two ways of writing a number make a name unclear, and invisible characters are passed over in both.
An unclear name rejects the table, and a question that has one is refused as an unlisted product or
jar is.

- **A period or comma straight before a digit is unclear,** unless it comes straight after a digit,
  or is a period straight after a letter. So `.5 L`, `jar ,5 L`, `pint...16 oz`, `No .2` and `no,2`
  are unclear. Write `0.5 L` or `No. 2`.
- **Marks between a digit and a run of exactly three digits are unclear,** unless they're a single
  period or a single comma. So `1 000 mL`, `1'000 mL`, `1-500 mL` and `Weck 742, 580 mL` are
  unclear. Write `1000 mL`, `1,000 mL` or `Weck 742 (580 mL)`.

## Limits
Each of these could give a name a time that you didn't mean for it.

- `jar.5 L` is read as `jar 5 L`, `1,500 L` as `1500 L`, and `No.2,20oz` as holding the number 2.20.
  `1.000 mL` isn't `1000 mL`, so rows for the two don't conflict.
- The minus sign U+2212 and the full-width hyphen U+FF0D look like `-`, but they count in a name. So
  `half-pint` typed with either is another jar, and rows for the two don't conflict.
- An invisible character between two digits doesn't part them.
- Only digits make a number, so `I-II` is `III`.
- Tables have no comments. A row that begins with `--` still answers.

Very large tables take time. Loading two million rows takes about 3 seconds and 1.3 GB. Bands for
the same product, pack, jar and canner are compared in pairs, so 10,000 of those take 0.3 seconds,
and 100,000 take about a minute.

## Using the library
The library is the folder src/canning, and you use it through canning.stet. It takes the tables as
text, and does no input or output. These steps try it in a project of your own.

1. Make the project with `stet new DIR tool empty`.
2. Copy the folders src/canning and samples to the same places in it.
3. In its package.stet, add `may read samples/made-up.csv` on an indented line under
   `limits src/main.stet`. The example won't build until it's allowed to read that file.
4. Save the example as src/main.stet, and run `stet run src/main.stet` from the top of the project.

```stet
import io
import ./canning/canning { Altitude, Canner, Name, Question, TableFile }

fn main() {
  schedule = canning.load([TableFile { name: "sample", text: io.read_text("samples/made-up.csv") }])
  altitude = Altitude { amount: 500, unit: :meters }
  canner = Canner.dial_gauge
  question = Question { product: Name("starroot"), pack: :raw, jar: Name("pint"), canner, altitude }
  row = schedule.look_up(question)
  Console.print("{row.minutes} minutes, from {row.location}: {row.source}")
  if row.pressure is some(pressure) { Console.print("at {pressure}") }
}
```

A `Question` that leaves out `canner` names none. A `Row` has its choices in `packs`, `jars` and
`canners`, and `canners` is empty if it names none. A `Name` that's blank or unclear has an empty
`key`, and building a `Row` with one by hand panics.

`load` fails with an `InvalidTable`, which has a location and a problem, or a `Conflict`, which has
both rows. `look_up` fails with a `Refusal`, whose `mismatch` is `:product`, `:pack`, `:jar`,
`:canner` or `:altitude`. Each prints as a message for a person.

## What's proved
`stet prove` proves what follows for every input, from the text of your tables to the answer. It
goes by the table format in src/canning/format.stet and the rules for unclear names in
src/canning/clarity.stet, and relies on Stet's own libraries to split CSV and read decimals.

**An answer comes from your table.** Its time, pressure and source are written on a line of the
table that it names, and that line lists your product, pack, jar, canner and altitude. If you named
no canner, the line names none. If any line lists your case, you get its time, pressure and source.
An answer for a gauge always has a pressure, and one for boiling water never does.

**Any other case is refused.** The refusal blames the first of product, pack, jar, canner and
altitude that the rows don't list. For a jar, a canner or an altitude, it holds just what the rows
do list in that place, with each jar or canner once. A question with an unclear name is always
refused.

**Tables load whole or not at all.** Every line but a header or a blank one becomes one row. Tables
are rejected as invalid just when one of them breaks the format, as an unclear name, an empty band
or a number that's too large to hold does, and the failure names such a table.

**At most one row answers a question,** even exactly on a boundary. Valid tables are rejected just
when two of their rows conflict, and the failure holds two such rows. A row with choices answers and
conflicts exactly as its combinations would.

**Marks don't pick your time.** However you space or punctuate the words of a product or a jar, so
long as it stays clear, you get the same row and hide no conflict. This leaves out the inside of a
number, where two digits have nothing, a single period or a single comma between them.

**The command passes it all on.** It gives the library every file that you name, and asks it your
question. It prints the row's time, any pressure, any canner that you named and the source. No line
of an answer holds a control character, and nor does a name or a row's place when it's printed. The
library's `load` and `look_up` always end and never panic, unless memory runs out.

## What's only tested
**Which spellings count as one product or jar is only partly proved.** The proofs take the following
steps on trust, so a slip in one could hide a conflict, or give one jar another's time. No time or
pressure is read by them.

- The code ignores case and how an accent was typed in a name, and reads the periods and commas
  inside a number. It never takes different words or numbers, such as `1.5` and `15`, for one name.
- It decides which names and sources are blank, and drops extra spaces from a name, a source and the
  end of a band.
- It splits a cell into choices, and finds a word `or` that's unclear.

The details of what you're told are only tested too. They are the line numbers, which fault or pair
of rows is blamed if there are several, how a pressure, a row, a count, a refusal or a rejection is
written, and that the rest of a failure's message holds no control character. So are the reading of
the command line, the exit codes, that the command fails only when its command line, a file or the
library does, and the label on the sample data.

`stet test --scripts` runs the tests. They compare the whole library with an independent model on
generated tables, and try generated names, lists, times, pressures and blank lines. They also run
the built command on 200,000 rows, on rows of 50,000 jars and on names of 200,000 words.
