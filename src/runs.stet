// Groups neighboring editions that give the same answer.

pub data Run<T> { first: Int, last: Int, answer: T }

// There's an answer for each edition, and the first is edition 1's.
pub fn of<T: Equal + Copy + Owned>(answers: [T]) -> List<Run<T>> {
  var runs = List<Run<T>>()
  for at, answer in answers {
    if runs.last() is some(run) and run.answer == answer {
      runs[runs.size - 1].last = at + 1
    } else {
      runs.push(Run { first: at + 1, last: at + 1, answer })
    }
  }

  runs
}

// Returns a text such as "3" or "3-4".
pub fn Run.editions(self) -> Text {
  if @first == @last { "{@first}" } else { "{@first}-{@last}" }
}

expect of([7, 7, 7, 8, 7, 7]).map(run => "{run.editions()}:{run.answer}")
  == ["1-3:7", "4:8", "5-6:7"]

expect of(List<Int>()).is_empty()
