// A set of rows in which no two can answer the same question.
import ./canner { Canner }
import ./clarity
import ./name { Name }
import ./refusal { Refusal }
import ./respelling { Respelling }
import ./row { Pack, Question, Row }

pub type Schedule { pub readonly rows: List<Row> }
  claim has_no_conflict(@rows)

spec fn has_no_conflict(rows: [Row]) -> Bool {
  every later in 0..rows.size {
    every earlier in 0..later { not rows[earlier].conflicts_with(rows[later]) }
  }
}

// Two rows that could answer the same question, in the order that they were given.
pub data Conflict { first: Row, second: Row }

// Rows conflict even if they give the same time, since an answer has to name one row and source.
pub fn Schedule.new(take rows: List<Row>) -> Schedule fails Conflict {
  claim succeeds == has_no_conflict(old rows)
  claim if succeeds { result.rows == old rows }
  claim if fails Conflict { first, second } {
    first.conflicts_with(second) and any j in 0..(old rows).size {
      (old rows)[j] == second and any i in 0..j { (old rows)[i] == first }
    }
  }

  if find_conflict(rows) is some((earlier, later)) {
    fail Conflict { first: rows[earlier], second: rows[later] }
  }

  Schedule { rows }
}

// Returns the one row that lists the case, or else says which part of the question didn't match.
pub fn Schedule.look_up(self, question: Question) -> Row fails Refusal {
  claim never panics
  claim terminates
  claim succeeds == any row in @rows { row.answers(question) }
  claim if succeeds { @rows.has(result) and result.answers(question) }
  claim if fails Refusal(refusal) { refusal.question == question and refusal.is_true_of(@rows) }

  // Nobody is told less time, or another pressure, than any row asks for their case.
  claim if succeeds {
    every row in @rows {
      if row.answers(question) {
        result.minutes >= row.minutes and result.pressure == row.pressure
      }
    }
  }

  // Nobody gets another canner's row, a gauge with no pressure, or boiling water with one.
  claim if succeeds and question.canner is none { result.canners.size == 0 }
  claim if succeeds and question.canner is some(named) {
    result.canners.has(named) and (result.pressure is none) == (named is :boiling_water)
  }

  @rows.first_where(row => row.has_canner_of(question) and row.band.covers(question.altitude))
    else fail Refusal.explain(question, @rows)
}

// Even on a boundary, an altitude is in at most one band of a product, pack, jar and canner.
pub proof fn at_most_one_row_answers(schedule: Schedule, question: Question, i: Int, j: Int) {
  require 0 <= i < j < schedule.rows.size
  claim not (schedule.rows[i].answers(question) and schedule.rows[j].answers(question))
}

// An unclear product or jar is refused as an unlisted one is, however the rows were made.
pub proof fn an_unclear_name_gets_no_time(schedule: Schedule, asked: Question, text: Str) {
  require not clarity.is_clear(text)
  claim schedule.look_up(Question { ..asked, product: Name(text) }) fails Refusal {
    mismatch: :product,
    ..,
  }

  claim schedule.look_up(Question { ..asked, jar: Name(text) }) fails Refusal {
    mismatch: :product | :pack | :jar(_),
    ..,
  }
}

// However I space or punctuate the words of my product or my jar, I get the same row, or none.
pub proof fn respelling_gets_the_same_row(
  schedule: Schedule,
  asked: Question,
  change: Respelling,
  a: Str,
  b: Str,
) {
  require change.turns(a, b)
  claim get_the_same_row(
    schedule,
    Question { ..asked, product: Name(a) },
    Question { ..asked, product: Name(b) },
  )

  claim get_the_same_row(
    schedule,
    Question { ..asked, jar: Name(a) },
    Question { ..asked, jar: Name(b) },
  )

  respelling.keeps_the_key(change, a, b)
}

spec fn get_the_same_row(schedule: Schedule, first: Question, second: Question) -> Bool {
  if schedule.look_up(first) returns row {
    schedule.look_up(second) returns other and other == row
  } else {
    schedule.look_up(second) fails
  }
}

// Nor does doing that to a row's product, or to one of its jars, hide a conflict.
pub proof fn respelling_hides_no_conflict(
  row: Row,
  other: Row,
  change: Respelling,
  a: Str,
  b: Str,
  at: Int,
) {
  require change.turns(a, b), row.conflicts_with(other)
  claim if row.product == Name(a) { Row { ..row, product: Name(b) }.conflicts_with(other) }
  claim if 0 <= at < row.jars.size and row.jars[at] == Name(a) {
    jars = row.jars[..at] + [Name(b)] + row.jars[at + 1..]
    Row { ..row, jars }.conflicts_with(other)
  }

  respelling.keeps_the_key(change, a, b)
}

// One combination of a row's choices. Only rows that share one need their bands compared.
data Group { product: Text, pack: Pack, jar: Text, canner: Canner? }

spec fn Group.includes(self, row: Row) -> Bool {
  @product == row.product.key
    and row.packs.has(@pack)
    and (any jar in row.jars { jar.key == @jar })
    and row.lists_canner(@canner)
}

fn groups_of(row: Row) -> List<Group> {
  claim every group: Group { result.has(group) == group.includes(row) }

  var groups = List<Group>()
  for pack in row.packs {
    for jar in row.jars {
      if row.canners.is_empty() {
        groups.push(Group { product: row.product.key, pack, jar: jar.key, canner: none })
      }

      for canner in row.canners {
        groups.push(Group { product: row.product.key, pack, jar: jar.key, canner })
      }
    }
  }

  groups
}

proof fn conflicts_share_a_group(a: Row, b: Row) {
  claim if a.conflicts_with(b) {
    any group: Group { group.includes(a) and group.includes(b) }
  }

  prove every pack in a.packs {
    every jar in a.jars {
      every canner: Canner? {
        group = Group { product: a.product.key, pack, jar: jar.key, canner }
        if a.product.key == b.product.key
            and b.packs.has(pack)
            and b.lists_jar(jar)
            and a.lists_canner(canner)
            and b.lists_canner(canner) {
          group.includes(a) and group.includes(b)
        }
      }
    }
  }
}

// The first `count` rows are each listed under all of their groups.
spec fn are_filed(positions: Map<Group, List<Int>>, rows: [Row], count: Int) -> Bool {
  every i, row in rows {
    every group: Group {
      if i < count and group.includes(row) {
        positions.get(group) is some(listed) and listed.has(i)
      }
    }
  }
}

// Returns the positions of two rows that conflict.
fn find_conflict(rows: [Row]) -> (Int, Int)? {
  claim (result is none) == has_no_conflict(rows)
  claim if result is some((i, j)) { 0 <= i < j < rows.size and rows[i].conflicts_with(rows[j]) }

  var positions = Map<Group, List<Int>>()
  for later, row in rows {
    invariant has_no_conflict(rows[..later])
    invariant are_filed(positions, rows, later)
    invariant every group, listed in positions {
      every i in listed { 0 <= i < later and group.includes(rows[i]) }
    }

    prove every i in 0..later {
      if rows[i].conflicts_with(row) {
        any group: Group { group.includes(rows[i]) and group.includes(row) }
      }
    } by {
      conflicts_share_a_group(rows[i], row)
    }

    spec groups = groups_of(row)
    for done, group in take groups_of(row) {
      invariant are_filed(positions, rows, later)
      invariant every other, listed in positions {
        every i in listed { 0 <= i <= later and other.includes(rows[i]) }
      }

      invariant every other in groups[..done] {
        positions.get(other) is some(listed) and listed.has(later)
      }

      invariant every other in groups[..done] {
        every i in 0..later {
          not (other.includes(rows[i]) and rows[i].band.overlaps(row.band))
        }
      }

      edit peers = positions.get_or_insert(group, [])

      // A row that's built by hand may repeat a choice, and so meet itself here.
      if peers.first_where(i => i != later and rows[i].band.overlaps(row.band)) is some(earlier) {
        return (earlier, later)
      }

      peers.push(later)
    }
  }

  none
}

pub Conflict is Shown {
  fn text(self) -> Text {
    first = "{@first.location} ({@first.coverage()})"
    second = "{@second.location} ({@second.coverage()})"
    "two rows could answer the same question: {first} and {second}"
  }
}
