// Proofs of what the spelling of a name can't do to a lookup or a conflict. None of this is built.
import ./clarity
import ./name { Name }
import ./refusal { Refusal }
import ./respelling { Respelling }
import ./row { Question, Row }
import ./schedule { Schedule }

// An unclear product or jar is refused as an unlisted one is, however the rows were made.
pub proof fn an_unclear_name_gets_no_time(schedule: Schedule, asked: Question, text: Str) {
  require not clarity.is_clear(text)
  claim schedule.look_up(Question { ..asked, product: Name(text) }) fails Refusal {
    mismatch: :product,
    ..,
  }

  claim schedule.look_up(Question { ..asked, jar: Name(text) }) fails Refusal {
    mismatch: :product | :pack | :jar(_),
    ..,
  }
}

// However I space or punctuate the words of my product or my jar, I get the same row, or none.
pub proof fn respelling_gets_the_same_row(
  schedule: Schedule,
  asked: Question,
  change: Respelling,
  a: Str,
  b: Str,
) {
  require change.turns(a, b)
  claim get_the_same_row(
    schedule,
    Question { ..asked, product: Name(a) },
    Question { ..asked, product: Name(b) },
  )

  claim get_the_same_row(
    schedule,
    Question { ..asked, jar: Name(a) },
    Question { ..asked, jar: Name(b) },
  )

  respelling.keeps_the_key(change, a, b)
}

spec fn get_the_same_row(schedule: Schedule, first: Question, second: Question) -> Bool {
  if schedule.look_up(first) returns row {
    schedule.look_up(second) returns other and other == row
  } else {
    schedule.look_up(second) fails
  }
}

// Nor does doing that to a row's product, or to one of its jars, hide a conflict.
pub proof fn respelling_hides_no_conflict(
  row: Row,
  other: Row,
  change: Respelling,
  a: Str,
  b: Str,
  at: Int,
) {
  require change.turns(a, b), row.conflicts_with(other)
  claim if row.product == Name(a) { Row { ..row, product: Name(b) }.conflicts_with(other) }
  claim if 0 <= at < row.jars.size and row.jars[at] == Name(a) {
    jars = row.jars[..at] + [Name(b)] + row.jars[at + 1..]
    Row { ..row, jars }.conflicts_with(other)
  }

  respelling.keeps_the_key(change, a, b)
}
