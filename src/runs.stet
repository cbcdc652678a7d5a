// Groups neighboring editions that give the same answer.

pub data Run<T> { first: Int, last: Int, answer: T }

// There's an answer for each edition, and the first is edition 1's.
pub fn of<T: Equal + Copy + Owned>(answers: [T]) -> List<Run<T>> {
  claim cover(result, answers.size) and hold(result, answers)

  // No edition is skipped.
  claim every at, answer in answers {
    any run in result { run.first <= at + 1 <= run.last and run.answer == answer }
  }

  var runs = List<Run<T>>()
  for at, answer in answers {
    // The runs so far are right for the first `at` editions.
    invariant cover(runs, at) and hold(runs, answers)

    if runs.last() is some(run) and run.answer == answer {
      runs[runs.size - 1].last = at + 1
    } else {
      runs.push(Run { first: at + 1, last: at + 1, answer })
    }
  }

  runs
}

// True if the runs have editions 1 to `count`, each once and in order, and no two could be joined.
pub spec fn cover<T: Equal + Copy + Owned>(runs: [Run<T>], count: Int) -> Bool {
  (runs.first()?.first else 1) == 1
    and (runs.last()?.last else 0) == count
    and (every run in runs { 1 <= run.first <= run.last <= count })
    and every i in 1..runs.size {
      runs[i].first == runs[i - 1].last + 1 and runs[i].answer != runs[i - 1].answer
    }
}

// True if each run's answer is that of every edition in it.
spec fn hold<T: Equal + Copy + Owned>(runs: [Run<T>], answers: [T]) -> Bool {
  every run in runs {
    every at, answer in answers {
      if run.first <= at + 1 <= run.last { run.answer == answer }
    }
  }
}

// Returns a text such as "3" or "3-4".
pub fn Run.editions(self) -> Text {
  if @first == @last { "{@first}" } else { "{@first}-{@last}" }
}

expect of([7, 7, 7, 8, 7, 7]).map(run => "{run.editions()}:{run.answer}")
  == ["1-3:7", "4:8", "5-6:7"]

expect of(List<Int>()).is_empty()
