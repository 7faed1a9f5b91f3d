// A set of rows in which no two can answer the same question.
import ./conflicts { find_conflict, has_no_conflict }
import ./refusal { Refusal }
import ./row { Question, Row }

pub type Schedule { pub readonly rows: List<Row> }
  claim has_no_conflict(@rows)

// Two rows that could answer the same question, in the order that they were given.
pub data Conflict { first: Row, second: Row }

// Rows conflict even if they give the same time, since an answer has to name one row and source.
pub fn Schedule.new(take rows: List<Row>) -> Schedule fails Conflict {
  claim succeeds == has_no_conflict(old rows)
  claim if succeeds { result.rows == old rows }
  claim if fails Conflict { first, second } {
    first.conflicts_with(second) and any j in 0..(old rows).size {
      (old rows)[j] == second and any i in 0..j { (old rows)[i] == first }
    }
  }

  if find_conflict(rows) is some((earlier, later)) {
    fail Conflict { first: rows[earlier], second: rows[later] }
  }

  Schedule { rows }
}

// Returns the one row that lists the case, or else says which part of the question didn't match.
pub fn Schedule.look_up(self, question: Question) -> Row fails Refusal {
  claim never panics
  claim terminates
  claim succeeds == any row in @rows { row.answers(question) }
  claim if succeeds { @rows.has(result) and result.answers(question) }
  claim if fails Refusal(refusal) { refusal.question == question and refusal.is_true_of(@rows) }

  // No other row lists the case, so none has another time or pressure for it.
  claim if succeeds {
    every row in @rows {
      if row.answers(question) { result == row }
    }
  }

  // Nobody gets another canner's row, a gauge with no pressure, or boiling water with one.
  claim if succeeds and question.canner is none { result.canners.size == 0 }
  claim if succeeds and question.canner is some(named) {
    result.canners.has(named) and (result.pressure is none) == (named is :boiling_water)
  }

  @rows.first_where(row => {
    row.product.key == question.product.key
      and row.packs.has(question.pack)
      and row.matches_jar(question.jar)
      and row.matches_canner(question.canner)
      and row.band.covers(question.altitude)
  }) else fail Refusal.explain(question, @rows)
}

// Even on a boundary, an altitude is in at most one band of a product, pack, jar and canner.
pub proof fn at_most_one_row_answers(schedule: Schedule, question: Question, i: Int, j: Int) {
  require 0 <= i < j < schedule.rows.size
  claim not (schedule.rows[i].answers(question) and schedule.rows[j].answers(question))
}

pub Conflict is Shown {
  fn text(self) -> Text {
    first = "{@first.location} ({@first.coverage()})"
    second = "{@second.location} ({@second.coverage()})"
    "two rows could answer the same question: {first} and {second}"
  }
}
