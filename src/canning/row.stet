// A row of a tested table, and the questions that it answers.
import printf
import ./altitude { Altitude }
import ./amount { Amount }
import ./band { Band }
import ./canner { Canner }
import ./name { Name }

// Whether the food goes into the jar raw or hot.
pub type Pack = raw | hot

pub data Question {
  product: Name,
  pack: Pack,
  jar: Name,
  canner: Canner? = none,
  altitude: Altitude,
}

pub type Minutes = Int where it > 0

pub table PressureUnit | symbol: Str {
  psi                  | "psi"
  pounds               | "lb"
  kilopascals          | "kPa"
  bar                  | "bar"
}

// A pressure is given back in the table's unit, since converting it would mean rounding it.
pub data Pressure { amount: Amount, unit: PressureUnit } where amount > 0

// Where a row is written. Lines count from 1, and the header is one of them.
pub data Location { file: Text, line: Int }

// A row lists every combination of its packs, jars and canners, which are in the order written.
pub data Row {
  product: Name,
  packs: List<Pack>,
  jars: List<Name>,
  canners: List<Canner>,  // empty if the row names no canner
  band: Band,
  minutes: Minutes,
  pressure: Pressure?,
  source: Text,  // who tested it, in the table's words
  location: Location,
}
  where every canner in canners { canner.has_gauge == (pressure is not none) },
    product.key != "",
    every jar in jars { jar.key != "" }

pub spec fn Row.lists_jar(self, jar: Name) -> Bool {
  any listed in @jars { listed.key == jar.key }
}

// Naming no canner is a case of its own, which only a row that names none lists.
pub spec fn Row.lists_canner(self, canner: Canner?) -> Bool {
  if canner is some(named) { @canners.has(named) } else { @canners.size == 0 }
}

// The row lists the question's product, pack, jar and canner, at its altitude.
pub spec fn Row.answers(self, question: Question) -> Bool {
  @product.key == question.product.key
    and @packs.has(question.pack)
    and @lists_jar(question.jar)
    and @lists_canner(question.canner)
    and @band.holds(question.altitude.micrometers())
}

// The rows have a product, a pack, a jar, a canner or the lack of one, and a height in common.
pub spec fn Row.conflicts_with(self, other: Row) -> Bool {
  @product.key == other.product.key
    and (any pack in @packs { other.packs.has(pack) })
    and (any jar in @jars { other.lists_jar(jar) })
    and (any canner: Canner? { @lists_canner(canner) and other.lists_canner(canner) })
    and any height: i128 { @band.holds(height) and other.band.holds(height) }
}

// This row is the other one, with just one of its choices left in each cell.
spec fn Row.is_combination_of(self, row: Row) -> Bool {
  (@product, @band, @minutes, @pressure) == (row.product, row.band, row.minutes, row.pressure)
    and (@packs is [pack] and row.packs.has(pack))
    and (@jars is [jar] and row.jars.has(jar))
    and if @canners is [canner] {
      row.canners.has(canner)
    } else {
      @canners.size == 0 and row.canners.size == 0
    }
}

// A row with choices answers exactly as its combinations would, written one to a row.
pub proof fn answers_as_its_combinations(row: Row, question: Question) {
  claim row.answers(question)
    == any single: Row { single.is_combination_of(row) and single.answers(question) }

  if row.answers(question)
      and row.jars.first_where(jar => jar.key == question.jar.key) is some(jar) {
    single = row.narrowed(question.pack, jar, question.canner)
    prove single.is_combination_of(row) and single.answers(question)
  }
}

// And it conflicts exactly as they would.
pub proof fn conflicts_as_its_combinations(row: Row, other: Row) {
  claim row.conflicts_with(other) == any single: Row {
    single.is_combination_of(row) and single.conflicts_with(other)
  }

  claim row.conflicts_with(other) == other.conflicts_with(row)

  prove every pack in row.packs {
    every jar in row.jars {
      every canner: Canner? {
        if row.lists_canner(canner) { row.narrowed(pack, jar, canner).is_combination_of(row) }
      }
    }
  }
}

spec fn Row.narrowed(self, pack: Pack, jar: Name, canner: Canner?) -> Row {
  require @jars.has(jar), @lists_canner(canner)

  Row {
    ..self,
    packs: [pack],
    jars: [jar],
    canners: if canner is some(named) { [named] } else { [] },
  }
}

internal fn Row.matches_jar(self, jar: Name) -> Bool { @jars.any(listed => listed.key == jar.key) }

internal fn Row.matches_canner(self, canner: Canner?) -> Bool {
  if canner is some(named) { @canners.has(named) } else { @canners.is_empty() }
}

// These tell a refusal how far a question got. Each checks its own part and all of those before it.
pub fn Row.has_product_of(self, question: Question) -> Bool { @product.key == question.product.key }

pub fn Row.has_pack_of(self, question: Question) -> Bool {
  @has_product_of(question) and @packs.has(question.pack)
}

pub fn Row.has_jar_of(self, question: Question) -> Bool {
  @has_pack_of(question) and @matches_jar(question.jar)
}

pub fn Row.has_canner_of(self, question: Question) -> Bool {
  @has_jar_of(question) and @matches_canner(question.canner)
}

pub Pressure is Shown {
  fn text(self) -> Text { amount.with_unit(@amount, @unit.symbol) }
}

// A file's name, unlike a cell, hasn't been checked for control characters.
pub Location is Shown {
  fn text(self) -> Text {
    claim every c in result.chars { not c.is_unsafe_to_print() }

    printf.replace_control_chars("{@file} line {@line}")
  }
}

// Describes the cases that the row lists, without its time.
pub fn Row.coverage(self) -> Text {
  canners: Text = if @canners.is_empty() { "" } else { ", {joined(@canners)}" }
  "{@product}, {joined(@packs)} pack, {joined(@jars)}{canners}, {@band}"
}

fn joined<T: Shown>(choices: [T]) -> Text { choices.map(choice => "{choice}").join(" or ") }
