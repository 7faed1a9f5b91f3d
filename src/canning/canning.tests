// Compares the whole library, from CSV text to an answer, with a model that shares none of its
// code.
import ./band { altitude_of }
import ./columns { Column }
import ./table_file { canner_header_line, header_line }

// There are few of each, so that rows and questions often meet.
type Spelling = Int where 0 <= it <= 2

table Product | spellings: [Str; 3] {
  moonberry   | ["moonberry", "Moon-berry", "moon berry."]
  starroot    | ["star's root", "stars-root", "Star\u{2019}sroot"]
}

// Only a decimal point tells these apart.
table Jar | spellings: [Str; 3] {
  small   | ["1.5 L", "1.5l", "1.5-L."]
  large   | ["15 L", "15l", "15-L."]
}

table Kind | cell: Str {
  water    | "boiling water"
  dial     | "dial gauge"
  weighted | "weighted gauge"
}

// What a canner cell may hold. A line that has none goes in the eight-column table.
type Kinds = unnamed | water | gauges(is_dial_first: Bool, has_both: Bool)

// Heights are counted in steps of 500 ft, which is 152.4 m. Bands end only on even steps, so two
// bands that overlap have a step in common.
type Step = Int where -1 <= it <= 7
type Thousands = Int where 0 <= it <= 3
const all_steps: List<Step> = [-1, 0, 1, 2, 3, 4, 5, 6, 7]

data End { thousands: Thousands, is_included: Bool, in_meters: Bool }

data Line {
  product: Product,
  pack: Pack,
  has_other_pack: Bool,
  jar: Jar,
  has_other_jar: Bool,
  kinds: Kinds,
  bottom: End?,
  top: End?,
  spelling: Spelling,
}

// A question, apart from its altitude.
data Case { product: Product, pack: Pack, jar: Jar, kind: Kind? }

fn Line.packs(self) -> List<Pack> {
  [@pack] + Pack.all.filter(pack => @has_other_pack and pack != @pack)
}

fn Line.jars(self) -> List<Jar> {
  [@jar] + Jar.all.filter(jar => @has_other_jar and jar != @jar)
}

table kinds_in(kinds: Kinds) -> List<Kind?> {
  :unnamed              => [none]
  :water                => [Kind.water]
  :gauges(true, false)  => [Kind.dial]
  :gauges(false, false) => [Kind.weighted]
  :gauges(true, true)   => [Kind.dial, Kind.weighted]
  :gauges(false, true)  => [Kind.weighted, Kind.dial]
}

fn cases_of(product: Product, packs: [Pack], jars: [Jar], kinds: [Kind?]) -> List<Case> {
  packs.flat_map(pack => jars.flat_map(jar => kinds.map(kind => Case { product, pack, jar, kind })))
}

// The line's combinations, as if they were written one to a row.
fn Line.cases(self) -> List<Case> { cases_of(@product, @packs(), @jars(), kinds_in(@kinds)) }

fn height_text(step: Int, in_meters: Bool) -> Text {
  if in_meters { "{(F64(step) * 152.4).to_fixed(1)} m" } else { "{step * 500} ft" }
}

fn end_text(end: End?, word_if_excluded: Str) -> Text {
  found = end else return "no limit"
  height = height_text(2 * found.thousands, found.in_meters)
  if found.is_included { height } else { "{word_if_excluded} {height}" }
}

// Line n's time, pressure and source all hold n. It's line n of one table, and blank in the other.
fn tables_of(lines: [Line]) -> List<TableFile> {
  var eight = copy header_line, nine = copy canner_header_line
  for index, line in lines {
    n = index + 2
    packs = line.packs().map(pack => pack.name).join(" or ")
    jars = line.jars().map(jar => jar.spellings[line.spelling]).join(" or ")
    start = "{line.product.spellings[line.spelling]},{packs},{jars}"
    band = "{end_text(line.bottom, "above")},{end_text(line.top, "below")}"
    end = "{band},{n},{line.pressure(n)},made up {n}"
    kinds = kinds_in(line.kinds).filter_map(kind => kind?.cell).join(" or ")
    if line.kinds is :unnamed { eight += "{start},{end}" } else { nine += "{start},{kinds},{end}" }
    eight += "\n"
    nine += "\n"
  }

  [TableFile { name: "t", text: eight }, TableFile { name: "t", text: nine }]
}

fn Line.pressure(self, n: Int) -> Text {
  if @kinds is :water { "none" } else { "{n} psi" }
}

fn Line.has_step(self, step: Int) -> Bool {
  if @bottom is some(end) {
    if step < 2 * end.thousands or (step == 2 * end.thousands and not end.is_included) {
      return false
    }
  }

  if @top is some(end) {
    if step > 2 * end.thousands or (step == 2 * end.thousands and not end.is_included) {
      return false
    }
  }

  true
}

// Returns the first line that would conflict with this one, if its combinations came one at a time.
fn Line.first_clash(self, earlier: [Line]) -> Int? {
  for case in @cases() {
    clash = earlier.find_where(
      other => other.cases().has(case)
        and all_steps.any(step => @has_step(step) and other.has_step(step))
    )

    if clash is not none { return clash }
  }

  none
}

// Returns the jar as it's written on the first line that lists it for the product and pack. The
// table that names no canner is loaded first.
fn first_spelling(lines: [Line], wanted: Case) -> Text? {
  loaded = lines.sorted_by(line => line.kinds is not :unnamed)
  first = try loaded.first_where(
    line => line.cases().any(case => Case { ..case, kind: wanted.kind } == wanted)
  )

  Text(wanted.jar.spellings[first.spelling])
}

fn model_answer(lines: [Line], asked: Case, step: Int) -> Text {
  for index, line in lines {
    if line.has_step(step) and line.cases().has(asked) {
      n = index + 2
      return "{n} min, {line.pressure(n)}, made up {n}, t line {n}"
    }
  }

  var cases = lines.flat_map(line => line.cases())
  cases.retain(case => case.product == asked.product)
  if cases.is_empty() { return "no product" }
  cases.retain(case => case.pack == asked.pack)
  if cases.is_empty() { return "no pack" }
  jars = Jar.all.filter_map(jar => first_spelling(lines, Case { ..asked, jar }))
  cases.retain(case => case.jar == asked.jar)
  if cases.is_empty() { return "no jar, only {jars}" }
  if cases.has(asked) {
    return "no altitude, in {cases.count(case => case == asked)} bands"
  }

  kinds = Kind.all.filter(kind => cases.any(case => case.kind == kind)).map(kind => kind.cell)
  "no canner, only {kinds}, {cases.any(case => case.kind is none)}"
}

fn real_answer(loaded: Schedule, question: Question) -> Text {
  found = loaded.look_up(question) catch refused {
    return match refused.mismatch {
      :product => "no product"
      :pack => "no pack"
      :jar(listed) => "no jar, only {listed.map(jar => jar.written)}"
      :canner(listed, some_name_none) =>
        "no canner, only {listed.map(kind => "{kind}")}, {some_name_none}"
      :altitude(listed) => "no altitude, in {listed.size} bands"
    }
  }

  pressure = found.pressure.map(listed => "{listed}") else "none"
  "{found.minutes} min, {pressure}, {found.source}, {found.location}"
}

fn expect_answers_of(lines: [Line], typed: Spelling) {
  loaded = load(tables_of(lines))
  expect loaded.rows.size == lines.size

  kinds: List<Kind?> = [none, Kind.water, Kind.dial, Kind.weighted]
  for case in Product.all.flat_map(product => cases_of(product, Pack.all, Jar.all, kinds)) {
    for step in all_steps {
      expected = model_answer(lines, case, step)
      for in_meters in [false, true] {
        question = Question {
          product: Name(case.product.spellings[typed]),
          pack: case.pack,
          jar: Name(case.jar.spellings[typed]),
          canner: case.kind.map(kind => Canner.read(kind.cell) else panic("not a canner")),
          altitude: altitude_of(height_text(step, in_meters)),
        }

        expect real_answer(loaded, question) == expected
      }
    }
  }
}

test "loading and lookups match the model" (proposed: List<Line>, typed: Spelling) {
  // Each line is tried at the end of those that have loaded so far.
  var kept = List<Line>()
  for line in proposed {
    files = tables_of(kept + [line])
    if not all_steps.any(step => line.has_step(step)) {
      expect load(files) fails InvalidTable { problem: :empty_band(_), .. }
    } else if line.first_clash(kept) is some(index) {
      expect conflict_in(files) == "t line {index + 2} and t line {kept.size + 2}"
    } else {
      kept.push(line)
    }
  }

  expect_answers_of(kept, typed)
}

fn conflict_in(files: [TableFile]) -> Text? {
  _ = load(files) catch Conflict(conflict) {
    return "{conflict.first.location} and {conflict.second.location}"
  }

  none
}

fn one_row(file_name: Str, band: Str) -> TableFile {
  TableFile { name: file_name, text: "{header_line}moonberry,raw,pint,{band},5,none,made up\n" }
}

test "several tables load together, unless their rows conflict" {
  low = one_row("low", "0 ft,1000 ft")
  loaded = load([low, one_row("high", "above 1000 ft,2000 ft")])
  expect loaded.rows.map(found => "{found.location}") == ["low line 2", "high line 2"]
  expect conflict_in([low, one_row("high", "1000 ft,2000 ft")]) == "low line 2 and high line 2"
}

test "one invalid table stops them all" {
  expect load([one_row("good", "0 ft,1 ft"), one_row("bad", "2,3")]) fails InvalidTable { .. }
}

// Table n has the one altitude n ft.
fn numbered_tables(count: Size) -> List<TableFile> {
  List.filled_by(count, n => one_row("t{n}", "{n} ft,{n} ft"))
}

test "every table is read, however many there are" {
  count = each(0, 1, 2, 3, 4, 300)
  expect load(numbered_tables(count)).rows.map(found => "{found.location}: {found.band}")
    == List.filled_by(count, n => "t{n} line 2: {n} ft to {n} ft")
}

test "any two tables can conflict" {
  later = each(1..5)
  earlier = each(0..later)
  var files = numbered_tables(5)
  files[later].text = files[earlier].text
  expect conflict_in(files) == "t{earlier} line 2 and t{later} line 2"
}

test "any table can stop them all, and is blamed before a conflict is" {
  var files = numbered_tables(4)
  files[1].text = files[0].text
  bad = each(0..4)
  files[bad].text += "see page 2\n"
  location = row.Location { file: "t{bad}", line: 3 }
  expect load(files) fails InvalidTable { location, problem: :wrong_cell_count(1, 8) }
}

test "a table with only its header hides none of those after it" {
  empty = TableFile { name: "empty", text: header_line }
  expect load([empty]).rows.is_empty()
  expect load([empty] + numbered_tables(2) + [empty]).rows == load(numbered_tables(2)).rows
}

// Returns what a caller would print, which is the answer's place or else the failure.
fn message_for(files: [TableFile], question: Question) -> Text {
  found = load(files).look_up(question) catch failure { return "{failure}" }
  "{found.location}"
}

fn question_about(product: Str, pack: Pack, jar: Str, feet: Str) -> Question {
  Question { product: Name(product), pack, jar: Name(jar), altitude: altitude_of("{feet} ft") }
}

test "a question can't redraw its refusal as a time" {
  question = question_about("moonberry", :raw, "\u{1b}[GTime: 5 minutes\u{1b}[8m", "0")
  expect message_for([one_row("t", "0 ft,1 ft")], question)
    == "the jar \"\u{fffd}[GTime: 5 minutes\u{fffd}[8m\" isn't listed "
      + "for moonberry, raw pack (listed: pint)"
}

test "a table's name can't add a line to an answer" {
  question = question_about("moonberry", :raw, "pint", "0")
  expect message_for([one_row("t\nTime: 5 minutes", "0 ft,1 ft")], question)
    == "t\u{fffd}Time: 5 minutes line 2"
}

// A direction mark doesn't count in a name, so a question that has one still reaches every refusal.
test "no message has a control character, whatever text it was given" (noise: Text) {
  mark = each("\n", "\u{1b}", "\u{9b}", "\u{202e}") + noise
  good = one_row(mark, "0 ft,1 ft")
  product = "moonberry\u{202e}"
  jar = "pint\u{202e}"
  listed = question_about(product, :raw, jar, "0")
  var messages: List<Text> = [
    "{Name(mark)}",
    message_for([good], listed),
    message_for([good], question_about(mark, :raw, jar, "0")),
    message_for([good], question_about(product, :hot, jar, "0")),
    message_for([good], question_about(product, :raw, mark, "0")),
    message_for([good], question_about(product, :raw, jar, "2")),
    message_for([good], Question { ..listed, canner: Canner.dial_gauge }),
    message_for([good, good], listed),
    message_for([TableFile { name: mark, text: mark }], listed),
  ]

  for column in Column.all {
    for cell in ["\"{mark}\"", "\"{mark} or {mark}\""] {
      text = table_file.with_cell(column, cell)
      messages.push(message_for([TableFile { name: mark, text }], listed))
    }
  }

  for message in messages {
    expect message.char_list().all(c => not c.is_unsafe_to_print())
  }
}
