// These tests run the real main on a simulated machine. Each opens a scene with `with_tool`, and
// the other helpers are for use inside it.
import server/scenarios { CommandResult, run_command, write_file }
import ./canning/table_file { canner_header_line, crowded_or_reason, header_line }

const sample: Str = embed "../samples/made-up.csv"
const plain: Str = embed "../test/plain.csv"  // made-up rows with no canner and no choices

// These have canners and choices, as published tables do.
const published_rows: List<Text> = [
  "starroot,raw or hot,pint or quart,dial gauge,0 ft,2000 ft,41,9 psi,MADE UP",
  "starroot,raw or hot,pint or quart,dial gauge,above 2000 ft,4000 ft,41,12.5 psi,MADE UP",
  "starroot,raw or hot,pint or quart,weighted gauge,0 ft,1000 ft,41,8 lb,MADE UP",
  "starroot,raw or hot,pint or quart,weighted gauge,above 1000 ft,no limit,41,14 lb,MADE UP",
  "moonberry jam,hot,half pint,boiling water,0 ft,1000 ft,7,none,MADE UP",
]

// This lists the same starroot as those, but names no canner.
const old_row = "starroot,Hot OR raw,quart or Pint,0 ft,3000 ft,53,12.5 psi,MADE UP or invented"

// These have canners, and names that are punctuated as they're published.
const punctuated_rows: List<Text> = [
  `"Beans, cloud",raw or hot,Half-pints or Pints,dial gauge,0 ft,2000 ft,41,9 psi,MADE UP`,
  "beans cloud,raw or hot,half pints or pints,dial gauge,above 2000 ft,4000 ft,41,12.5 psi,MADE UP",
  "sweet-and-sour starroot,hot,500 mL,boiling water,0 m,300 m,13,none,MADE UP",
  "farmer's moonberry relish,hot,12 oz.,boiling water,0 ft,1000 ft,7,none,-",
]

const stray_point_reason: Text = "a period or comma straight before a digit is unclear: "
  + `write "0.5" for a decimal, or else put a space after it, as in "No. 2"`

fn with_tool(scene: fn()) {
  scenarios.run(
    main,
    autostart: false,
    files: [("sample.csv", sample), ("plain.csv", plain)],
    scene,
  )
}

fn write_table(file: Str, rows: [Text], header: Str = header_line) {
  write_file(file, header + rows.map(row => "{row}\n").join(""))
}

// A row with no canner, for a raw pack at sea level.
fn row_of(
  product: Str = "starroot",
  jar: Str = "pint",
  minutes: Str = "85",
  pressure: Str = "none",
  source: Str = "made up",
) -> Text {
  "\"{product}\",raw,\"{jar}\",0 ft,1 ft,{minutes},{pressure},{source}"
}

// The options that ask for the case that `row_of` lists.
fn case_of(product: Str = "starroot", jar: Str = "pint") -> Text {
  "--product \"{product}\" --pack raw --jar \"{jar}\" --altitude 0ft"
}

fn look_up(tables: Str, options: Str) -> CommandResult { run_command("lookup {tables} {options}") }

fn failure(exit_code: u8, message: Str) -> CommandResult {
  CommandResult { exit_code, stderr: "canning: {message}\n" }
}

// A question for one jar doesn't get the row for the other.
fn expect_refused(listed: Str, asked: Str) {
  write_table("t.csv", [row_of(jar: listed)])
  expect look_up("t.csv", case_of(jar: asked)) == failure(
    1,
    "refused: the jar \"{asked}\" isn't listed for starroot, raw pack (listed: {listed})",
  )
}

// Rows for the two jars don't load together.
fn expect_conflict(first: Str, second: Str) {
  write_table("t.csv", [row_of(jar: first), row_of(jar: second, minutes: "84")])
  expect run_command("check t.csv") == failure(
    3,
    "table rejected: two rows could answer the same question: "
      + "t.csv line 2 (starroot, raw pack, {first}, 0 ft to 1 ft) and "
      + "t.csv line 3 (starroot, raw pack, {second}, 0 ft to 1 ft)",
  )
}

// The unclear jar doesn't load, alone or beside the clear one, and doesn't get its time.
fn expect_unclear(clear: Str, unclear: Str, reason: Str) {
  complaint = "jar is \"{unclear}\", but {reason}"
  write_table("t.csv", [row_of(jar: unclear)])
  expect look_up("t.csv", case_of(jar: clear))
    == failure(3, "table rejected: t.csv line 2: {complaint}")

  write_table("t.csv", [row_of(jar: clear), row_of(jar: unclear, minutes: "84")])
  expect run_command("check t.csv") == failure(3, "table rejected: t.csv line 3: {complaint}")

  expect_refused(clear, unclear)
}

// The sample

test "every sample row says that it's made up" {
  rows = canning.load([TableFile { name: "sample", text: sample }]).rows
  expect rows.size > 0 and rows.all(row => row.source.starts_with("MADE UP"))
}

test "the sample shows canners and choices, as README.md does" with scenarios {
  with_tool(() => {
    expect run_command("check sample.csv").stdout == "9 rows, with no conflicts\n"

    lookup = "lookup sample.csv --product starroot --pack raw --jar pint --altitude 500m"
    expect run_command("{lookup} --canner 'dial gauge'") == CommandResult {
      stdout: "Time:     41 minutes\n"
        + "Pressure: 12.5 psi\n"
        + "Canner:   dial gauge\n"
        + "Row:      sample.csv line 6 (starroot, raw or hot pack, pint, dial gauge, "
        + "1001 ft to 3000 ft)\n"
        + "Source:   MADE UP sample data. Never use it for food.\n",
    }

    expect run_command(lookup) == failure(
      1,
      "refused: a canner must be named for starroot, raw pack, pint "
        + "(listed: dial gauge; weighted gauge)",
    )
  })
}

// The command line and its files

test "a table has to be given, and has to be there" with scenarios {
  with_tool(() => {
    expect run_command("check").exit_code == 2
    expect run_command("check plain.csv x") == failure(2, `"x": no such file or folder`)
  })
}

test "both commands read every table that they're given" with scenarios {
  with_tool(() => {
    for n in 1..=4 {
      write_table("t{n}.csv", [row_of(product: "food {n}", minutes: "{n}0")])
    }

    tables = "t1.csv t2.csv t3.csv t4.csv"
    expect run_command("check {tables}") == CommandResult { stdout: "4 rows, with no conflicts\n" }
    expect run_command("check {tables} t4.csv").exit_code == 3
    for n in 1..=4 {
      expect look_up(tables, case_of(product: "food {n}")).stdout
        .starts_with("Time:     {n}0 minutes\nPressure: none listed\nRow:      t{n}.csv line 2 (")
    }
  })
}

test "a table with only its header changes no refusal" with scenarios {
  with_tool(() => {
    write_table("empty.csv", [])
    write_table("t.csv", [row_of()])
    expect look_up("empty.csv t.csv", "--product starroot --pack hot --jar pint --altitude 0ft")
      == failure(1, "refused: hot pack isn't listed for starroot")
  })
}

test "a spreadsheet's table answers on both sides of a boundary in mixed units" with scenarios {
  (altitude, minutes, pressure, line, band) = each(
    ("-86m", 29, "0.7 bar", 4, "no limit to below 304.8 m"),
    ("304.8m", 33, "88 kPa", 5, "1000 ft to no limit"),
  )

  text = "\u{feff}{header_line.trim()}\r\n\r\n,,,,,,,\r\n"
    + "cloud beans,hot,500 mL,No Limit,below 304.8 m,29,0.70 BAR,MADE UP\r\n"
    + "cloud beans,hot,500 mL,1000 ft,no limit,33,88 kpa,MADE UP\r\n"
  options = "--product 'cloud beans' --pack hot --jar '500 mL' --altitude {altitude}"
  with_tool(() => {
    write_file("t.csv", text)
    expect look_up("t.csv", options) == CommandResult {
      stdout: "Time:     {minutes} minutes\n"
        + "Pressure: {pressure}\n"
        + "Row:      t.csv line {line} (cloud beans, hot pack, 500 mL, {band})\n"
        + "Source:   MADE UP\n",
    }
  })
}

test "a file that isn't UTF-8 stops them all" with scenarios {
  with_tool(() => {
    write_file("latin.csv", concat([header_line, "pur", [0xe9], "e,raw,pint,0 m,1 m,5,none,x\n"]))
    answer = look_up("plain.csv latin.csv", case_of())
    expect answer.exit_code == 2 and answer.stdout == ""
  })
}

test "a question that's incomplete or unclear gets no answer" with scenarios {
  unclear = each(
    "--pack raw",
    "--altitude 0ft",
    "--pack raw --altitude 500",
    "--pack warm --altitude 0ft",
    "--pack raw --altitude 0ft --altitude 2000ft",
    "--pack 'raw or hot' --altitude 0ft",
    "--pack raw --altitude 0ft --canner ''",
    "--pack raw --altitude 0ft --canner none",
    "--pack raw --altitude 0ft --canner dial",
    "--pack raw --altitude 0ft --canner dial_gauge",
    "--pack raw --altitude 0ft --canner dial-gauge",
    "--pack raw --altitude 0ft --canner 'Dial Gauge'",
    "--pack raw --altitude 0ft --canner 'dial gauge or weighted gauge'",
    "--pack raw --altitude 0ft --canner 'dial gauge' --canner 'dial gauge'",
  )

  with_tool(() => {
    answer = look_up("plain.csv", "--product starroot --jar pint {unclear}")
    expect answer.exit_code == 2 and answer.stdout == ""
  })
}

test "an altitude with no unit is told what it needs" with scenarios {
  with_tool(() => {
    expect look_up("plain.csv", "--product starroot --pack raw --jar pint --altitude 500")
      == failure(
        2,
        "--altitude must be a number with ft or m, no commas and at most two decimal places "
          + "(see --help)",
      )
  })
}

test "an altitude may be below sea level" with scenarios {
  with_tool(() => {
    answer =
      look_up("plain.csv", "--product 'cloud beans' --pack hot --jar '500 ml' --altitude -86m")
    expect answer.stdout.starts_with("Time:     29 minutes\nPressure: 66 kPa\n")
  })
}

// What check prints

test "check counts the rows" with scenarios {
  with_tool(() => {
    expect run_command("check plain.csv") == CommandResult { stdout: "9 rows, with no conflicts\n" }
  })
}

test "check counts a row with choices once" with scenarios {
  with_tool(() => {
    write_table("t.csv", published_rows, canner_header_line)
    write_table("old.csv", [old_row])
    expect run_command("check t.csv old.csv")
      == CommandResult { stdout: "6 rows, with no conflicts\n" }
  })
}

test "check names a bad cell" with scenarios {
  with_tool(() => {
    write_table("bad.csv", ["starroot,warm,pint,0 m,9 m,50,none,made up"])
    expect run_command("check bad.csv")
      == failure(3, `table rejected: bad.csv line 2: pack is "warm", but must be raw or hot`)
  })
}

test "check names the line of a gauge that has no pressure" with scenarios {
  row = "moonberry jam,hot,pint,boiling water or dial gauge,0 ft,1000 ft,7,none,MADE UP"
  with_tool(() => {
    write_table("t.csv", [row], canner_header_line)
    expect run_command("check t.csv")
      == failure(3, "table rejected: t.csv line 2: a row for a dial gauge must have a pressure")
  })
}

// Conflicts

test "check names both rows of a conflict" with scenarios {
  with_tool(() => {
    write_table("more.csv", ["starroot,hot,pint,914.4 m,2000 m,50,15 psi,made up"])
    expect run_command("check plain.csv more.csv") == failure(
      3,
      "table rejected: two rows could answer the same question: "
        + "plain.csv line 8 (starroot, hot pack, pint, 0 ft to 3000 ft) and "
        + "more.csv line 2 (starroot, hot pack, pint, 914.4 m to 2000 m)",
    )
  })
}

test "check finds a conflict in one combination, at one altitude" with scenarios {
  rows: List<Text> = [
    "starroot,raw or hot,half pint or pint,dial gauge,0 ft,1000 ft,41,9 psi,MADE UP",
    "starroot,hot,quart or PINT,weighted gauge or dial gauge,304.8 m,900 m,53,12.5 psi,MADE UP",
  ]

  with_tool(() => {
    write_table("t.csv", rows, canner_header_line)
    expect run_command("check t.csv") == failure(
      3,
      "table rejected: two rows could answer the same question: "
        + "t.csv line 2 (starroot, raw or hot pack, half pint or pint, dial gauge, "
        + "0 ft to 1000 ft) and "
        + "t.csv line 3 (starroot, hot pack, quart or PINT, weighted gauge or dial gauge, "
        + "304.8 m to 900 m)",
    )
  })
}

test "a conflict stops even the lookups that it doesn't touch" with scenarios {
  with_tool(() => {
    write_table("more.csv", ["starroot,hot,pint,0 m,9 m,50,15 psi,made up"])
    answer = look_up("plain.csv more.csv", case_of())
    expect answer.exit_code == 3 and answer.stdout == ""
  })
}

// What lookup prints

test "lookup prints the time, the pressure, the row and the source" with scenarios {
  with_tool(() => {
    expect look_up("plain.csv", "--product Starroot --pack raw --jar pint --altitude 500m")
      == CommandResult {
        stdout: "Time:     41 minutes\n"
          + "Pressure: 12.5 psi\n"
          + "Row:      plain.csv line 6 (starroot, raw pack, pint, 1001 ft to 3000 ft)\n"
          + "Source:   MADE UP sample data. Never use it for food.\n",
      }
  })
}

test "lookup says so if the row lists no pressure" with scenarios {
  with_tool(() => {
    answer = look_up(
      "plain.csv",
      "--product 'moonberry jam' --pack hot --jar 'half pint' --altitude 1000ft",
    )
    expect answer.stdout.starts_with("Time:     7 minutes\nPressure: none listed\n")
  })
}

test "a time and a pressure of any size are printed with the table's digits" with scenarios {
  (minutes, time, pressure) = each(
    ("1", "1 minute", "0.01 bar"),
    ("99", "99 minutes", "10 lb"),
    ("100", "100 minutes", "100 kPa"),
    ("240", "240 minutes", "103.42 kPa"),
    ("1000", "1,000 minutes", "1000.1 kPa"),
    ("9223372036854775807", "9,223,372,036,854,775,807 minutes", "92233720368547758.07 psi"),
  )

  with_tool(() => {
    write_table("t.csv", [row_of(minutes: minutes, pressure: pressure)])
    expect look_up("t.csv", case_of()).stdout
      .starts_with("Time:     {time}\nPressure: {pressure}\n")
  })
}

test "a long source is printed whole" with scenarios {
  source = "made up ".repeat(1000) + "page 2"
  with_tool(() => {
    write_table("t.csv", [row_of(source: source)])
    expect look_up("t.csv", case_of()).stdout.ends_with("Source:   {source}\n")
  })
}

test "a refusal prints no answer" with scenarios {
  with_tool(() => {
    expect look_up("plain.csv", "--product starroot --pack hot --jar quart --altitude 0ft")
      == failure(1, `refused: the jar "quart" isn't listed for starroot, hot pack (listed: pint)`)
  })
}

test "an altitude in the gap between two bands is refused" with scenarios {
  with_tool(() => {
    expect look_up("plain.csv", "--product starroot --pack raw --jar pint --altitude 305m")
      == failure(
        1,
        "refused: the altitude 305 m isn't listed for starroot, raw pack, pint "
          + "(listed: 0 ft to 1000 ft; 1001 ft to 3000 ft)",
      )
  })
}

// Control characters

test "a file's name can't add a line to an answer, or redraw it" with scenarios {
  mark = each("\n", "\r", "\u{1b}", "\u{9b}", "\u{202e}")
  with_tool(() => {
    write_table("a{mark}b.csv", [row_of()])
    expect look_up("'a{mark}b.csv'", case_of()) == CommandResult {
      stdout: "Time:     85 minutes\n"
        + "Pressure: none listed\n"
        + "Row:      a\u{fffd}b.csv line 2 (starroot, raw pack, pint, 0 ft to 1 ft)\n"
        + "Source:   made up\n",
    }
  })
}

test "nor can a file's name or a question do that to a failure" with scenarios {
  mark = each("\n", "\r", "\u{1b}", "\u{9b}", "\u{202e}")
  (exit_code, command) = each(
    (1, "lookup plain.csv --product 'a{mark}b' --pack raw --jar pint --altitude 0ft"),
    (2, "check 'missing{mark}.csv'"),
    (3, "check 'bad{mark}.csv'"),
    (3, "check 'good{mark}.csv' 'good{mark}.csv'"),
  )

  with_tool(() => {
    write_file("bad{mark}.csv", "")
    write_table("good{mark}.csv", [row_of()])
    failed = run_command(command)
    expect Int(failed.exit_code) == exit_code and failed.stdout == ""
    expect failed.stderr.trim_suffix("\n").char_list().all(c => not c.is_unsafe_to_print())
  })
}

// Canners

test "an answer gives the canner after the pressure" with scenarios {
  with_tool(() => {
    write_table("t.csv", published_rows, canner_header_line)
    options = "--product starroot --pack hot --jar quart --canner 'weighted gauge' --altitude 305m"
    expect look_up("t.csv", options) == CommandResult {
      stdout: "Time:     41 minutes\n"
        + "Pressure: 14 lb\n"
        + "Canner:   weighted gauge\n"
        + "Row:      t.csv line 5 (starroot, raw or hot pack, pint or quart, weighted gauge, "
        + "above 1000 ft to no limit)\n"
        + "Source:   MADE UP\n",
    }
  })
}

test "that's the canner that I named, of those that the row lists" with scenarios {
  row = "cloud beans,raw,500 mL or 1 L,Weighted  Gauge or dial gauge,0 m,300 m,29,66 kPa,MADE UP"
  options = "--product 'cloud beans' --pack raw --jar '1 L' --canner 'dial gauge' --altitude 300m"
  with_tool(() => {
    write_table("t.csv", [row], canner_header_line)
    expect look_up("t.csv", options) == CommandResult {
      stdout: "Time:     29 minutes\n"
        + "Pressure: 66 kPa\n"
        + "Canner:   dial gauge\n"
        + "Row:      t.csv line 2 (cloud beans, raw pack, 500 mL or 1 L, "
        + "weighted gauge or dial gauge, 0 m to 300 m)\n"
        + "Source:   MADE UP\n",
    }
  })
}

test "beside a table with canners, one without answers only if I name none" with scenarios {
  lookup = "lookup t.csv old.csv --product starroot --pack raw --jar pint --altitude 500ft"
  with_tool(() => {
    write_table("t.csv", published_rows, canner_header_line)
    write_table("old.csv", [old_row])
    expect run_command(lookup) == CommandResult {
      stdout: "Time:     53 minutes\n"
        + "Pressure: 12.5 psi\n"
        + "Row:      old.csv line 2 (starroot, hot or raw pack, quart or Pint, 0 ft to 3000 ft)\n"
        + "Source:   MADE UP or invented\n",
    }

    expect run_command("{lookup} --canner 'boiling water'") == failure(
      1,
      `refused: the canner "boiling water" isn't listed for starroot, raw pack, pint `
        + "(listed: dial gauge; weighted gauge; rows that name no canner)",
    )
  })
}

test "the only canner that's listed still has to be named" with scenarios {
  lookup = "lookup t.csv --product 'moonberry jam' --pack hot --jar 'half pint' --altitude 0ft"
  with_tool(() => {
    write_table("t.csv", published_rows, canner_header_line)
    expect run_command(lookup) == failure(
      1,
      "refused: a canner must be named for moonberry jam, hot pack, half pint "
        + "(listed: boiling water)",
    )

    expect run_command("{lookup} --canner 'boiling water'").stdout
      .starts_with("Time:     7 minutes\nPressure: none listed\nCanner:   boiling water\n")
  })
}

// Marks in a name

test "a name is found without its comma or hyphen, and prints with them" with scenarios {
  options =
    "--product 'beans cloud' --pack raw --jar halfpints --canner 'dial gauge' --altitude 2000ft"
  with_tool(() => {
    write_table("t.csv", punctuated_rows, canner_header_line)
    expect look_up("t.csv", options) == CommandResult {
      stdout: "Time:     41 minutes\n"
        + "Pressure: 9 psi\n"
        + "Canner:   dial gauge\n"
        + "Row:      t.csv line 2 (Beans, cloud, raw or hot pack, Half-pints or Pints, dial gauge, "
        + "0 ft to 2000 ft)\n"
        + "Source:   MADE UP\n",
    }
  })
}

test "a name is found with its spaces and hyphens in other places" with scenarios {
  options = "--product 'Sweet and sour star-root' --pack hot --jar 500mL --canner 'boiling water' "
    + "--altitude 300m"
  with_tool(() => {
    write_table("t.csv", punctuated_rows, canner_header_line)
    expect look_up("t.csv", options) == CommandResult {
      stdout: "Time:     13 minutes\n"
        + "Pressure: none listed\n"
        + "Canner:   boiling water\n"
        + "Row:      t.csv line 4 (sweet-and-sour starroot, hot pack, 500 mL, boiling water, "
        + "0 m to 300 m)\n"
        + "Source:   MADE UP\n",
    }
  })
}

test "a name is found with a curly apostrophe, or without its period" with scenarios {
  options =
    "--product 'farmer\u{2019}s moonberry relish' --pack hot --jar 12-oz --canner 'boiling water' "
      + "--altitude 0ft"
  with_tool(() => {
    write_table("t.csv", punctuated_rows, canner_header_line)
    expect look_up("t.csv", options) == CommandResult {
      stdout: "Time:     7 minutes\n"
        + "Pressure: none listed\n"
        + "Canner:   boiling water\n"
        + "Row:      t.csv line 5 (farmer's moonberry relish, hot pack, 12 oz., boiling water, "
        + "0 ft to 1000 ft)\n"
        + "Source:   -\n",
    }
  })
}

test "a pasted hyphen or dash finds its row, and hides no conflict" with scenarios {
  with_tool(() => {
    write_table("t.csv", ["moonberry jam,hot,half\u{2011}pint,0 ft,1000 ft,85,none,MADE UP"])
    options = "--product 'moon\u{2013}berry jam' --pack hot --jar half-pint --altitude 0ft"
    expect look_up("t.csv", options) == CommandResult {
      stdout: "Time:     85 minutes\n"
        + "Pressure: none listed\n"
        + "Row:      t.csv line 2 (moonberry jam, hot pack, half\u{2011}pint, 0 ft to 1000 ft)\n"
        + "Source:   MADE UP\n",
    }

    expect_conflict("half-pint", "half\u{2010}pint")
  })
}

test "a minus sign or a full-width hyphen still counts" with scenarios {
  asked = each("half\u{2212}pint", "half\u{ff0d}pint")
  with_tool(() => expect_refused("half-pint", asked))
}

test "a plural and the order of words still count, and a jar is listed once" with scenarios {
  (names, reason) = each(
    (
      "--product 'beans, cloud' --jar half-pint",
      `the jar "half-pint" isn't listed for beans, cloud, hot pack (listed: Half-pints; Pints)`,
    ),
    ("--product 'cloud beans' --jar pints", `the product "cloud beans" isn't listed`),
  )

  options = "{names} --pack hot --canner 'dial gauge' --altitude 0ft"
  with_tool(() => {
    write_table("t.csv", punctuated_rows, canner_header_line)
    expect look_up("t.csv", options) == failure(1, "refused: {reason}")
  })
}

test "punctuation hides no conflict, repeated jar or blank one from check" with scenarios {
  rest = "boiling water,0 ft,1000 ft,7,none,MADE UP"
  (rows, reason): (List<Text>, Text) = each(
    (
      [
        "moonberry jam,hot,half-pints or pints,{rest}",
        "moon-berry jam,hot,half pints,boiling water,0 ft,1000 ft,12,none,MADE UP",
      ],
      "two rows could answer the same question: "
        + "t.csv line 2 (moonberry jam, hot pack, half-pints or pints, boiling water, "
        + "0 ft to 1000 ft) and "
        + "t.csv line 3 (moon-berry jam, hot pack, half pints, boiling water, 0 ft to 1000 ft)",
    ),
    (
      ["moonberry jam,hot,half pint or half-pint,{rest}"],
      `t.csv line 2: jar is "half pint or half-pint", `
        + "but a list can't have a comma, or an empty or repeated choice",
    ),
    (["moonberry jam,hot,-,{rest}"], `t.csv line 2: jar is "-", but must be a name`),
  )

  with_tool(() => {
    write_table("t.csv", rows, canner_header_line)
    expect run_command("check t.csv") == failure(3, "table rejected: {reason}")
  })
}

// Numbers in a name

test "no jar gets the time of another that has the same digits" with scenarios {
  (listed, asked) =
    each(("1.5 L", "15 L"), ("15 L", "1,5 L"), ("0.5 L", "5 L"), ("11/2 pint", "1 1/2 pint"))

  with_tool(() => expect_refused(listed, asked))
}

test "a comma after another script's zero is a decimal point" with scenarios {
  with_tool(() => {
    expect_conflict("０,７５０ L", "０.７５０ L")
    expect_refused("０,７５０ L", "０７５０ L")
  })
}

// Unclear names

test "a period or comma that may be a decimal point never loads or gets a time" with scenarios {
  (clear, unclear) = each(
    ("jar 5 L", "jar ,5 L"),
    ("pint 16 oz", "pint...16 oz"),
    ("0.5 L", ".5 L"),
    ("No.2", "No .2"),
    ("No.2", "no,2"),
  )

  with_tool(() => expect_unclear(clear, unclear, stray_point_reason))
}

test "marks that may group thousands never load or get a time" with scenarios {
  (clear, unclear) = each(
    ("1000 mL", "1 000 mL"),
    ("1,000 mL", "1'000 mL"),
    ("500 mL", "1-500 mL"),
    ("Weck 742 (580 mL)", "Weck 742, 580 mL"),
  )

  reason = "a space or punctuation between a digit and three more is unclear: "
    + `write "1500" or "1,500" for one number, or "1 (500 mL)" for two`
  with_tool(() => expect_unclear(clear, unclear, reason))
}

test "a jar cell with anything but a space against the word or never loads" with scenarios {
  cell =
    each("12 oz.or 16 oz.", "pint (or 500 mL)", "pint-or-quart", "8 oz or12 oz", "pint,or quart")
  with_tool(() => expect_unclear("16 oz", cell, crowded_or_reason))
}

test "an unclear jar is blamed before a repeat, but after a lone jar's word or" with scenarios {
  (cell, reason) =
    each(("pint or pint or .5 L", stray_point_reason), (".5 L (or pint)", crowded_or_reason))
  with_tool(() => expect_unclear("0.5 L", cell, reason))
}

test "names that only look unclear load together" with scenarios {
  jars: List<Str> = [
    "No.2 can", "1,000 mL", "1 1/2 pint", "Weck 742 (580 mL)", "0.5 L or 250 mL", "major orb",
    "12 oz. or 16 oz.",
  ]

  with_tool(() => {
    write_table("t.csv", jars.map(jar => row_of(jar: jar)))
    write_table("more.csv", [row_of(product: "sweet-or-sour starroot", jar: "1,5 L")])
    expect run_command("check t.csv more.csv")
      == CommandResult { stdout: "8 rows, with no conflicts\n" }
  })
}
