// What it means to space or punctuate a name's words another way, and the proof that it's still the
// same name. None of this is built.
import unicode
import ./clarity { is_clear, is_digit_at, is_point_at, is_space_or_punctuation, visible }
import ./marks { Gap, stripped, widened }
import ./name { Name }

// One whole run of spaces and punctuation in a name is changed to another, and either may be empty.
// A name that's changed in several places is respelled several times.
pub spec data Respelling {
  start: List<Char>,
  old_run: List<Char>,
  new_run: List<Char>,
  end: List<Char>,
}

// Both spellings are clear, and either may have invisible characters anywhere.
pub spec fn Respelling.turns(self, a: Str, b: Str) -> Bool {
  visible(a.char_list()) == @start + @old_run + @end
    and visible(b.char_list()) == @start + @new_run + @end
    and is_clear(a)
    and is_clear(b)
    and @allows(@old_run)
    and @allows(@new_run)
}

// Any run will do, except that between two digits it has to part two numbers.
spec fn Respelling.allows(self, run: [Char]) -> Bool {
  is_between_digits = is_digit_at(@start, @start.size - 1) and is_digit_at(@end, 0)
  is_run(run)
    and not (@start.last() is some(last) and is_space_or_punctuation(last))
    and not (@end.first() is some(next) and is_space_or_punctuation(next))
    and not (is_between_digits and joins_digits(run))
}

spec fn is_run(run: [Char]) -> Bool {
  every c in run { is_space_or_punctuation(c) }
}

spec fn joins_digits(run: [Char]) -> Bool {
  run.size == 0 or (run.size == 1 and is_point_at(run, 0))
}

pub proof fn keeps_the_key(change: Respelling, a: Str, b: Str) {
  require change.turns(a, b)
  claim Name(a).key == Name(b).key

  strips_alike(change, false, :empty)
}

proof fn strips_alike(change: Respelling, is_after_number: Bool, gap: Gap) {
  decreases change.start.size
  require change.allows(change.old_run), change.allows(change.new_run)
  require change.start.size > 0 or not is_after_number
  claim stripped(change.start + change.old_run + change.end, is_after_number, gap)
    == stripped(change.start + change.new_run + change.end, is_after_number, gap)

  if change.start.first() is some(c) {
    rest = Respelling { ..change, start: change.start[1..] }
    prove (change.start + change.old_run + change.end)[1..] == rest.start + rest.old_run + rest.end
    prove (change.start + change.new_run + change.end)[1..] == rest.start + rest.new_run + rest.end
    if rest.start.size == 0 {
      run_widens_the_gap(change.old_run, change.end, unicode.is_digit(c), :empty)
      run_widens_the_gap(change.new_run, change.end, unicode.is_digit(c), :empty)
    } else if is_space_or_punctuation(c) {
      strips_alike(rest, is_after_number, widened(gap, c))
    } else {
      strips_alike(rest, unicode.is_digit(c), :empty)
    }
  } else {
    run_widens_the_gap(change.old_run, change.end, is_after_number, gap)
    run_widens_the_gap(change.new_run, change.end, is_after_number, gap)
  }
}

spec fn gap_after(run: [Char], gap: Gap) -> Gap {
  claim if run.size > 0 and not (gap is :empty and joins_digits(run)) { result is :other }

  mark = run.first() else return gap
  gap_after(run[1..], widened(gap, mark))
}

proof fn run_widens_the_gap(run: [Char], end: [Char], is_after_number: Bool, gap: Gap) {
  require is_run(run)
  claim stripped(run + end, is_after_number, gap)
    == stripped(end, is_after_number, gap_after(run, gap))

  if run.first() is some(mark) {
    run_widens_the_gap(run[1..], end, is_after_number, widened(gap, mark))
  }
}
