// Asks one question of every published edition. `editions` always has them all, oldest first.
import ./catalog { Catalog }
import ./formula { Formula }
import ./matching
import ./moves
import ./protocol { Question }
import ./quantity { Quantity }
import ./queries
import ./ratio { Scientific }
import ./runs
import ./units { System }

// Returns the lines of a HISTORY.
pub fn history(editions: [Frozen<Catalog>], system: System, question: Question) -> List<Text> {
  // The lines take in every edition, and each has the reply that GET gives in all that it names.
  claim any runs.of<Text>(_) returned found {
    runs.cover(found, editions.size)
      and result == found.map(run => "{run.editions()} {run.answer}")
      and every run in found {
        every at, catalog in editions {
          if run.first <= at + 1 <= run.last {
            run.answer == reply_to_get(catalog.value, system, question)
          }
        }
      }
  }

  replies = editions.map(catalog => reply_to_get(catalog.value, system, question))
  runs.of(replies).map(run => "{run.editions()} {run.answer}")
}

// Returns the line that GET would send, even if that's a refusal.
fn reply_to_get(catalog: Catalog, system: System, question: Question) -> Text {
  claim if queries.answer(catalog, system, :get(question)) returns answered {
    "{result}\n" == answered.encode()
  }

  claim if queries.answer(catalog, system, :get(question)) fails reason {
    "{result}\n" == reason.encode()
  }

  sent = queries.answer(catalog, system, :get(question)).encode() catch reason { reason.encode() }
  sent.trim_suffix("\n")
}

// Returns the line of a CHECK. `own` is the session's draft, or else its edition.
pub fn check(
  own: Catalog,
  editions: [Frozen<Catalog>],
  system: System,
  question: Question,
  number: Scientific,
) -> Text {
  // It's refused as GET would be, and otherwise only for a number that's out of range.
  claim if queries.answer(own, system, :get(question)) fails reason {
    fails refusal and refusal == reason
  }

  claim if queries.answer(own, system, :get(question)) returns _
      and number.to_ratio().is_in_range() {
    succeeds
  }

  // The verdict is on the value that GET gives. Every edition is judged alike, in the same unit.
  claim if succeeds {
    queries.work_out(own, system, question) returns (_, scale)
      and result.starts_with(
        if would_match(own, question.formula, scale.unit, number) {
          "matches ("
        } else {
          "differs ("
        }
      )
      and any list_editions(found) returned listed {
        result.ends_with("; editions {listed}")
          and found.size == editions.size
          and every at, catalog in editions {
            found[at] == would_match(catalog, question.formula, scale.unit, number)
          }
      }
  }

  (quantity, scale) = queries.work_out(own, system, question)
  given = quantity.in_terms_of(scale.unit)
  verdict = if matching.matches(number, given.value) { "matches" } else { "differs" }
  move = moves.describe(given, given.shift_to(Quantity.exact(number.to_ratio())))

  found = editions.map(catalog => matches_in(catalog.value, question.formula, scale.unit, number))
  "{verdict} ({move}); editions {list_editions(found)}"
}

// `unit` is the same for every edition, so one where the formula has another dimension is refused.
fn matches_in(catalog: Catalog, asked: Formula, unit: Quantity, number: Scientific) -> Bool {
  claim result == would_match(catalog, asked, unit, number)

  // A number is never traced to an edition where the formula has another dimension.
  claim if result {
    asked.evaluate(catalog) returns quantity and quantity.dimension == unit.dimension
  }

  given = asked.evaluate(catalog).in_terms_of(unit) catch _ { return false }
  matching.matches(number, given.value)
}

spec fn would_match(catalog: Catalog, asked: Formula, unit: Quantity, number: Scientific) -> Bool {
  asked.evaluate(catalog) returns quantity
    and quantity.in_terms_of(unit) returns given
    and matching.matches(number, given.value)
}

// Returns a text such as "1,3-4".
fn list_editions(found: [Bool]) -> Text {
  listed = runs.of(found).filter(run => run.answer).map(run => run.editions())
  if listed.is_empty() { "none" } else { listed.join(",") }
}

expect list_editions([true, false, true, true]) == "1,3-4"
expect list_editions([false, false]) == "none"
