// These tests run the real main on a simulated machine.
import server/scenarios { CommandResult, run_command, write_file }
import ./canning/table_file { canner_header_line, crowded_or_reason, header_line }

const sample: Str = embed "../samples/made-up.csv"
const plain: Str = embed "../test/plain.csv"  // made-up rows with no canner and no choices

fn with_tool(scene: fn()) {
  scenarios.run(
    main,
    autostart: false,
    files: [("sample.csv", sample), ("plain.csv", plain)],
    scene,
  )
}

fn failure(exit_code: u8, message: Str) -> CommandResult {
  CommandResult { exit_code, stderr: "canning: {message}\n" }
}

test "every sample row says that it's made up" {
  rows = canning.load([TableFile { name: "sample", text: sample }]).rows
  expect rows.size > 0 and rows.all(row => row.source.starts_with("MADE UP"))
}

test "the sample shows canners and choices, as README.md does" with scenarios {
  with_tool(() => {
    expect run_command("check sample.csv").stdout == "9 rows, with no conflicts\n"

    lookup = "lookup sample.csv --product starroot --pack raw --jar pint --altitude 500m"
    expect run_command("{lookup} --canner 'dial gauge'") == CommandResult {
      stdout: "Time:     41 minutes\n"
        + "Pressure: 12.5 psi\n"
        + "Canner:   dial gauge\n"
        + "Row:      sample.csv line 6 (starroot, raw or hot pack, pint, dial gauge, "
        + "1001 ft to 3000 ft)\n"
        + "Source:   MADE UP sample data. Never use it for food.\n",
    }

    expect run_command(lookup) == failure(
      1,
      "refused: a canner must be named for starroot, raw pack, pint "
        + "(listed: dial gauge; weighted gauge)",
    )
  })
}

test "check counts the rows" with scenarios {
  with_tool(() => {
    expect run_command("check plain.csv") == CommandResult { stdout: "9 rows, with no conflicts\n" }
  })
}

test "check names both rows of a conflict" with scenarios {
  with_tool(() => {
    write_file("more.csv", "{header_line}starroot,hot,pint,914.4 m,2000 m,50,15 psi,made up\n")
    expect run_command("check plain.csv more.csv") == failure(
      3,
      "table rejected: two rows could answer the same question: "
        + "plain.csv line 8 (starroot, hot pack, pint, 0 ft to 3000 ft) and "
        + "more.csv line 2 (starroot, hot pack, pint, 914.4 m to 2000 m)",
    )
  })
}

test "check names a bad cell" with scenarios {
  with_tool(() => {
    write_file("bad.csv", "{header_line}starroot,warm,pint,0 m,9 m,50,none,made up\n")
    expect run_command("check bad.csv")
      == failure(3, `table rejected: bad.csv line 2: pack is "warm", but must be raw or hot`)
  })
}

test "a table has to be given, and has to be there" with scenarios {
  with_tool(() => {
    expect run_command("check").exit_code == 2
    expect run_command("check plain.csv x") == failure(2, `"x": no such file or folder`)
  })
}

fn look_up_plain(options: Str) -> CommandResult { run_command("lookup plain.csv {options}") }

test "lookup prints the time, the pressure, the row and the source" with scenarios {
  with_tool(() => {
    expect look_up_plain("--product Starroot --pack raw --jar pint --altitude 500m")
      == CommandResult {
        stdout: "Time:     41 minutes\n"
          + "Pressure: 12.5 psi\n"
          + "Row:      plain.csv line 6 (starroot, raw pack, pint, 1001 ft to 3000 ft)\n"
          + "Source:   MADE UP sample data. Never use it for food.\n",
      }
  })
}

test "lookup says so if the row lists no pressure" with scenarios {
  with_tool(() => {
    answer =
      look_up_plain("--product 'moonberry jam' --pack hot --jar 'half pint' --altitude 1000ft")
    expect answer.stdout.starts_with("Time:     7 minutes\nPressure: none listed\n")
  })
}

test "an altitude may be below sea level" with scenarios {
  with_tool(() => {
    answer = look_up_plain("--product 'cloud beans' --pack hot --jar '500 ml' --altitude -86m")
    expect answer.stdout.starts_with("Time:     29 minutes\nPressure: 66 kPa\n")
  })
}

test "a refusal prints no answer" with scenarios {
  with_tool(() => {
    expect look_up_plain("--product starroot --pack hot --jar quart --altitude 0ft")
      == failure(1, `refused: the jar "quart" isn't listed for starroot, hot pack (listed: pint)`)
  })
}

test "a conflict stops even the lookups that it doesn't touch" with scenarios {
  with_tool(() => {
    write_file("more.csv", "{header_line}starroot,hot,pint,0 m,9 m,50,15 psi,made up\n")
    answer = look_up_plain("more.csv --product starroot --pack raw --jar pint --altitude 0ft")
    expect answer.exit_code == 3 and answer.stdout == ""
  })
}

test "a question that's incomplete or unclear gets no answer" with scenarios {
  unclear = each(
    "--pack raw",
    "--altitude 0ft",
    "--pack raw --altitude 500",
    "--pack warm --altitude 0ft",
    "--pack raw --altitude 0ft --altitude 2000ft",
    "--pack 'raw or hot' --altitude 0ft",
    "--pack raw --altitude 0ft --canner ''",
    "--pack raw --altitude 0ft --canner none",
    "--pack raw --altitude 0ft --canner dial",
    "--pack raw --altitude 0ft --canner dial_gauge",
    "--pack raw --altitude 0ft --canner dial-gauge",
    "--pack raw --altitude 0ft --canner 'Dial Gauge'",
    "--pack raw --altitude 0ft --canner 'dial gauge or weighted gauge'",
    "--pack raw --altitude 0ft --canner 'dial gauge' --canner 'dial gauge'",
  )

  with_tool(() => {
    answer = look_up_plain("--product starroot --jar pint {unclear}")
    expect answer.exit_code == 2 and answer.stdout == ""
  })
}

const pint_at_sea_level = "--product starroot --pack raw --jar pint --altitude 0ft"

fn one_row_table(minutes: Str, pressure: Str) -> Text {
  "{header_line}starroot,raw,pint,0 ft,1 ft,{minutes},{pressure},made up\n"
}

test "a time and a pressure of any size are printed with the table's digits" with scenarios {
  (minutes, time, pressure) = each(
    ("1", "1 minute", "0.01 bar"),
    ("99", "99 minutes", "10 lb"),
    ("100", "100 minutes", "100 kPa"),
    ("240", "240 minutes", "103.42 kPa"),
    ("1000", "1,000 minutes", "1000.1 kPa"),
    ("9223372036854775807", "9,223,372,036,854,775,807 minutes", "92233720368547758.07 psi"),
  )

  with_tool(() => {
    write_file("t.csv", one_row_table(minutes, pressure))
    expect run_command("lookup t.csv {pint_at_sea_level}").stdout
      .starts_with("Time:     {time}\nPressure: {pressure}\n")
  })
}

test "a long source is printed whole" with scenarios {
  source = "made up ".repeat(1000) + "page 2"
  with_tool(() => {
    write_file("t.csv", one_row_table("85", "none").replace("made up", source))
    expect run_command("lookup t.csv {pint_at_sea_level}").stdout.ends_with("Source:   {source}\n")
  })
}

test "a file's name can't add a line to an answer, or redraw it" with scenarios {
  mark = each("\n", "\r", "\u{1b}", "\u{9b}", "\u{202e}")
  with_tool(() => {
    write_file("a{mark}b.csv", one_row_table("85", "none"))
    expect run_command("lookup 'a{mark}b.csv' {pint_at_sea_level}") == CommandResult {
      stdout: "Time:     85 minutes\n"
        + "Pressure: none listed\n"
        + "Row:      a\u{fffd}b.csv line 2 (starroot, raw pack, pint, 0 ft to 1 ft)\n"
        + "Source:   made up\n",
    }
  })
}

test "nor can a file's name or a question do that to a failure" with scenarios {
  mark = each("\n", "\r", "\u{1b}", "\u{9b}", "\u{202e}")
  (exit_code, command) = each(
    (1, "lookup plain.csv --product 'a{mark}b' --pack raw --jar pint --altitude 0ft"),
    (2, "check 'missing{mark}.csv'"),
    (3, "check 'bad{mark}.csv'"),
    (3, "check 'good{mark}.csv' 'good{mark}.csv'"),
  )

  with_tool(() => {
    write_file("bad{mark}.csv", "")
    write_file("good{mark}.csv", one_row_table("85", "none"))
    failed = run_command(command)
    expect Int(failed.exit_code) == exit_code and failed.stdout == ""
    expect failed.stderr.trim_suffix("\n").char_list().all(c => not c.is_unsafe_to_print())
  })
}

test "both commands read every table that they're given" with scenarios {
  with_tool(() => {
    for n in 1..=4 {
      write_file("t{n}.csv", one_row_table("{n}0", "none").replace("starroot", "food {n}"))
    }

    tables = "t1.csv t2.csv t3.csv t4.csv"
    expect run_command("check {tables}") == CommandResult { stdout: "4 rows, with no conflicts\n" }
    expect run_command("check {tables} t4.csv").exit_code == 3
    for n in 1..=4 {
      options = pint_at_sea_level.replace("starroot", "'food {n}'")
      expect run_command("lookup {tables} {options}").stdout
        .starts_with("Time:     {n}0 minutes\nPressure: none listed\nRow:      t{n}.csv line 2 (")
    }
  })
}

test "a file that isn't UTF-8 stops them all" with scenarios {
  with_tool(() => {
    write_file("latin.csv", concat([header_line, "pur", [0xe9], "e,raw,pint,0 m,1 m,5,none,x\n"]))
    answer = look_up_plain("latin.csv {pint_at_sea_level}")
    expect answer.exit_code == 2 and answer.stdout == ""
  })
}

// Gives the scene t.csv, which names canners, and old.csv, which doesn't.
fn with_published_tables(scene: fn()) {
  rows: List<Text> = [
    "starroot,raw or hot,pint or quart,dial gauge,0 ft,2000 ft,41,9 psi,MADE UP",
    "starroot,raw or hot,pint or quart,dial gauge,above 2000 ft,4000 ft,41,12.5 psi,MADE UP",
    "starroot,raw or hot,pint or quart,weighted gauge,0 ft,1000 ft,41,8 lb,MADE UP",
    "starroot,raw or hot,pint or quart,weighted gauge,above 1000 ft,no limit,41,14 lb,MADE UP",
    "moonberry jam,hot,half pint,boiling water,0 ft,1000 ft,7,none,MADE UP",
  ]

  old_row = "starroot,Hot OR raw,quart or Pint,0 ft,3000 ft,53,12.5 psi,MADE UP or invented"
  with_tool(() => {
    write_file("t.csv", "{canner_header_line}{rows.join("\n")}\n")
    write_file("old.csv", "{header_line}{old_row}\n")
    scene()
  })
}

test "an answer gives the canner after the pressure" with scenarios {
  with_published_tables(() => {
    options = "--product starroot --pack hot --jar quart --canner 'weighted gauge' --altitude 305m"
    expect run_command("lookup t.csv {options}") == CommandResult {
      stdout: "Time:     41 minutes\n"
        + "Pressure: 14 lb\n"
        + "Canner:   weighted gauge\n"
        + "Row:      t.csv line 5 (starroot, raw or hot pack, pint or quart, weighted gauge, "
        + "above 1000 ft to no limit)\n"
        + "Source:   MADE UP\n",
    }
  })
}

test "that's the canner that I named, of those that the row lists" with scenarios {
  row = "cloud beans,raw,500 mL or 1 L,Weighted  Gauge or dial gauge,0 m,300 m,29,66 kPa,MADE UP"
  options = "--product 'cloud beans' --pack raw --jar '1 L' --canner 'dial gauge' --altitude 300m"
  with_tool(() => {
    write_file("t.csv", "{canner_header_line}{row}\n")
    expect run_command("lookup t.csv {options}") == CommandResult {
      stdout: "Time:     29 minutes\n"
        + "Pressure: 66 kPa\n"
        + "Canner:   dial gauge\n"
        + "Row:      t.csv line 2 (cloud beans, raw pack, 500 mL or 1 L, "
        + "weighted gauge or dial gauge, 0 m to 300 m)\n"
        + "Source:   MADE UP\n",
    }
  })
}

test "beside a table with canners, one without answers only if I name none" with scenarios {
  lookup = "lookup t.csv old.csv --product starroot --pack raw --jar pint --altitude 500ft"
  with_published_tables(() => {
    expect run_command(lookup) == CommandResult {
      stdout: "Time:     53 minutes\n"
        + "Pressure: 12.5 psi\n"
        + "Row:      old.csv line 2 (starroot, hot or raw pack, quart or Pint, 0 ft to 3000 ft)\n"
        + "Source:   MADE UP or invented\n",
    }

    expect run_command("{lookup} --canner 'boiling water'") == failure(
      1,
      `refused: the canner "boiling water" isn't listed for starroot, raw pack, pint `
        + "(listed: dial gauge; weighted gauge; rows that name no canner)",
    )
  })
}

test "the only canner that's listed still has to be named" with scenarios {
  lookup = "lookup t.csv --product 'moonberry jam' --pack hot --jar 'half pint' --altitude 0ft"
  with_published_tables(() => {
    expect run_command(lookup) == failure(
      1,
      "refused: a canner must be named for moonberry jam, hot pack, half pint "
        + "(listed: boiling water)",
    )

    expect run_command("{lookup} --canner 'boiling water'").stdout
      .starts_with("Time:     7 minutes\nPressure: none listed\nCanner:   boiling water\n")
  })
}

test "check counts a row with choices once" with scenarios {
  with_published_tables(() => {
    expect run_command("check t.csv old.csv")
      == CommandResult { stdout: "6 rows, with no conflicts\n" }
  })
}

test "check finds a conflict in one combination, at one altitude" with scenarios {
  rows = "starroot,raw or hot,half pint or pint,dial gauge,0 ft,1000 ft,41,9 psi,MADE UP\n"
    + "starroot,hot,quart or PINT,weighted gauge or dial gauge,304.8 m,900 m,53,12.5 psi,MADE UP\n"
  with_tool(() => {
    write_file("t.csv", canner_header_line + rows)
    expect run_command("check t.csv") == failure(
      3,
      "table rejected: two rows could answer the same question: "
        + "t.csv line 2 (starroot, raw or hot pack, half pint or pint, dial gauge, "
        + "0 ft to 1000 ft) and "
        + "t.csv line 3 (starroot, hot pack, quart or PINT, weighted gauge or dial gauge, "
        + "304.8 m to 900 m)",
    )
  })
}

test "check names the line of a gauge that has no pressure" with scenarios {
  row = "moonberry jam,hot,pint,boiling water or dial gauge,0 ft,1000 ft,7,none,MADE UP"
  with_tool(() => {
    write_file("t.csv", "{canner_header_line}{row}\n")
    expect run_command("check t.csv")
      == failure(3, "table rejected: t.csv line 2: a row for a dial gauge must have a pressure")
  })
}

// Looks up a case in a table whose names are punctuated as they're published.
fn expect_punctuated_lookup(options: Str, expected: CommandResult) {
  rows: List<Text> = [
    `"Beans, cloud",raw or hot,Half-pints or Pints,dial gauge,0 ft,2000 ft,41,9 psi,MADE UP`,
    "beans cloud,raw or hot,half pints or pints,dial gauge,above 2000 ft,4000 ft,41,12.5 psi,MADE UP",
    "sweet-and-sour starroot,hot,500 mL,boiling water,0 m,300 m,13,none,MADE UP",
    "farmer's moonberry relish,hot,12 oz.,boiling water,0 ft,1000 ft,7,none,-",
  ]

  with_tool(() => {
    write_file("t.csv", "{canner_header_line}{rows.join("\n")}\n")
    expect run_command("lookup t.csv {options}") == expected
  })
}

test "a name is found without its comma or hyphen, and prints with them" with scenarios {
  expect_punctuated_lookup(
    "--product 'beans cloud' --pack raw --jar halfpints --canner 'dial gauge' --altitude 2000ft",
    CommandResult {
      stdout: "Time:     41 minutes\n"
        + "Pressure: 9 psi\n"
        + "Canner:   dial gauge\n"
        + "Row:      t.csv line 2 (Beans, cloud, raw or hot pack, Half-pints or Pints, dial gauge, "
        + "0 ft to 2000 ft)\n"
        + "Source:   MADE UP\n",
    },
  )
}

test "a name is found with its spaces and hyphens in other places" with scenarios {
  expect_punctuated_lookup(
    "--product 'Sweet and sour star-root' --pack hot --jar 500mL --canner 'boiling water' "
      + "--altitude 300m",
    CommandResult {
      stdout: "Time:     13 minutes\n"
        + "Pressure: none listed\n"
        + "Canner:   boiling water\n"
        + "Row:      t.csv line 4 (sweet-and-sour starroot, hot pack, 500 mL, boiling water, "
        + "0 m to 300 m)\n"
        + "Source:   MADE UP\n",
    },
  )
}

test "a name is found with a curly apostrophe, or without its period" with scenarios {
  expect_punctuated_lookup(
    "--product 'farmer\u{2019}s moonberry relish' --pack hot --jar 12-oz --canner 'boiling water' "
      + "--altitude 0ft",
    CommandResult {
      stdout: "Time:     7 minutes\n"
        + "Pressure: none listed\n"
        + "Canner:   boiling water\n"
        + "Row:      t.csv line 5 (farmer's moonberry relish, hot pack, 12 oz., boiling water, "
        + "0 ft to 1000 ft)\n"
        + "Source:   -\n",
    },
  )
}

test "a plural and the order of words still count, and a jar is listed once" with scenarios {
  (names, reason) = each(
    (
      "--product 'beans, cloud' --jar half-pint",
      `the jar "half-pint" isn't listed for beans, cloud, hot pack (listed: Half-pints; Pints)`,
    ),
    ("--product 'cloud beans' --jar pints", `the product "cloud beans" isn't listed`),
  )

  expect_punctuated_lookup(
    "{names} --pack hot --canner 'dial gauge' --altitude 0ft",
    failure(1, "refused: {reason}"),
  )
}

test "punctuation hides no conflict, repeated jar or blank one from check" with scenarios {
  rest = "boiling water,0 ft,1000 ft,7,none,MADE UP\n"
  (rows, reason) = each(
    (
      "moonberry jam,hot,half-pints or pints,{rest}"
        + "moon-berry jam,hot,half pints,{rest.replace(",7,", ",12,")}",
      "two rows could answer the same question: "
        + "t.csv line 2 (moonberry jam, hot pack, half-pints or pints, boiling water, "
        + "0 ft to 1000 ft) and "
        + "t.csv line 3 (moon-berry jam, hot pack, half pints, boiling water, 0 ft to 1000 ft)",
    ),
    (
      "moonberry jam,hot,half pint or half-pint,{rest}",
      `t.csv line 2: jar is "half pint or half-pint", `
        + "but a list can't have a comma, or an empty or repeated choice",
    ),
    ("moonberry jam,hot,-,{rest}", `t.csv line 2: jar is "-", but must be a name`),
  )

  with_tool(() => {
    write_file("t.csv", canner_header_line + rows)
    expect run_command("check t.csv") == failure(3, "table rejected: {reason}")
  })
}

test "no jar gets the time of another that has the same digits" with scenarios {
  (listed, asked) =
    each(("1.5 L", "15 L"), ("15 L", "1,5 L"), ("0.5 L", "5 L"), ("11/2 pint", "1 1/2 pint"))

  with_tool(() => {
    write_file("t.csv", one_row_table("85", "none").replace("pint", listed))
    expect run_command("lookup t.csv {pint_at_sea_level.replace("pint", "'{asked}'")}") == failure(
      1,
      "refused: the jar \"{asked}\" isn't listed for starroot, raw pack (listed: {listed})",
    )
  })
}

// Writes t.csv, with a row for each jar. The rows differ in nothing else but their times.
fn write_jars(jars: [Str]) {
  var text = copy header_line
  for at, jar in jars {
    text += "starroot,raw,\"{jar}\",0 ft,1 ft,{85 - at},none,made up\n"
  }

  write_file("t.csv", text)
}

fn look_up_jar(jar: Str) -> CommandResult {
  run_command("lookup t.csv {pint_at_sea_level.replace("pint", "\"{jar}\"")}")
}

fn unlisted_jar(jar: Str, listed: Str) -> CommandResult {
  failure(1, "refused: the jar \"{jar}\" isn't listed for starroot, raw pack (listed: {listed})")
}

fn unclear_jar(line: Int, cell: Str, reason: Str) -> CommandResult {
  failure(3, "table rejected: t.csv line {line}: jar is \"{cell}\", but {reason}")
}

// The unclear jar doesn't load, alone or beside the clear one, and doesn't get its time.
fn expect_unclear(clear: Str, unclear: Str, reason: Str) {
  with_tool(() => {
    write_jars([unclear])
    expect look_up_jar(clear) == unclear_jar(2, unclear, reason)

    write_jars([clear, unclear])
    expect run_command("check t.csv") == unclear_jar(3, unclear, reason)

    write_jars([clear])
    expect look_up_jar(unclear) == unlisted_jar(unclear, clear)
  })
}

test "a period or comma that may be a decimal point never loads or gets a time" with scenarios {
  (clear, unclear) = each(
    ("jar 5 L", "jar ,5 L"),
    ("pint 16 oz", "pint...16 oz"),
    ("0.5 L", ".5 L"),
    ("No.2", "No .2"),
    ("No.2", "no,2"),
  )

  expect_unclear(
    clear,
    unclear,
    "a period or comma straight before a digit is unclear: "
      + `write "0.5" for a decimal, or else put a space after it, as in "No. 2"`,
  )
}

test "marks that may group thousands never load or get a time" with scenarios {
  (clear, unclear) = each(
    ("1000 mL", "1 000 mL"),
    ("1,000 mL", "1'000 mL"),
    ("500 mL", "1-500 mL"),
    ("Weck 742 (580 mL)", "Weck 742, 580 mL"),
  )

  expect_unclear(
    clear,
    unclear,
    "a space or punctuation between a digit and three more is unclear: "
      + `write "1500" or "1,500" for one number, or "1 (500 mL)" for two`,
  )
}

test "a pasted hyphen or dash finds its row, and hides no conflict" with scenarios {
  with_tool(() => {
    write_file(
      "t.csv",
      "{header_line}moonberry jam,hot,half\u{2011}pint,0 ft,1000 ft,85,none,MADE UP\n",
    )
    options = "--product 'moon\u{2013}berry jam' --pack hot --jar half-pint --altitude 0ft"
    expect run_command("lookup t.csv {options}") == CommandResult {
      stdout: "Time:     85 minutes\n"
        + "Pressure: none listed\n"
        + "Row:      t.csv line 2 (moonberry jam, hot pack, half\u{2011}pint, 0 ft to 1000 ft)\n"
        + "Source:   MADE UP\n",
    }

    expect_conflict("half-pint", "half\u{2010}pint")
  })
}

fn expect_conflict(first: Str, second: Str) {
  write_jars([first, second])
  expect run_command("check t.csv") == failure(
    3,
    "table rejected: two rows could answer the same question: "
      + "t.csv line 2 (starroot, raw pack, {first}, 0 ft to 1 ft) and "
      + "t.csv line 3 (starroot, raw pack, {second}, 0 ft to 1 ft)",
  )
}

test "a jar cell with anything but a space against the word or never loads" with scenarios {
  cell =
    each("12 oz.or 16 oz.", "pint (or 500 mL)", "pint-or-quart", "8 oz or12 oz", "pint,or quart")
  expect_unclear("16 oz", cell, crowded_or_reason)
}

test "names that only look unclear load together" with scenarios {
  jars: List<Str> = [
    "No.2 can", "1,000 mL", "1 1/2 pint", "Weck 742 (580 mL)", "0.5 L or 250 mL", "major orb",
    "12 oz. or 16 oz.",
  ]

  with_tool(() => {
    write_jars(jars)
    write_file(
      "more.csv",
      "{header_line}sweet-or-sour starroot,hot,\"1,5 L\",0 ft,1 ft,17,none,made up\n",
    )
    expect run_command("check t.csv more.csv")
      == CommandResult { stdout: "8 rows, with no conflicts\n" }
  })
}

test "a comma after another script's zero is a decimal point" with scenarios {
  with_tool(() => {
    expect_conflict("０,７５０ L", "０.７５０ L")

    write_jars(["０,７５０ L"])
    expect look_up_jar("０７５０ L") == unlisted_jar("０７５０ L", "０,７５０ L")
  })
}
