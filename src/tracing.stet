// Asks one question of every published edition. `editions` always has them all, oldest first.
import ./catalog { Catalog }
import ./formula { Formula }
import ./matching
import ./preview
import ./protocol { Question }
import ./quantity { Quantity }
import ./queries
import ./ratio { Scientific }
import ./reply { Reply }
import ./runs
import ./units { System }

// Returns the lines of a HISTORY.
pub fn history(editions: [Frozen<Catalog>], system: System, question: Question) -> List<Text> {
  replies = editions.map(catalog => reply_to_get(catalog.value, system, question))
  runs.of(replies).map(run => "{run.editions()} {run.answer}")
}

// Returns the line that GET would send, even if that's a refusal.
fn reply_to_get(catalog: Catalog, system: System, question: Question) -> Text {
  given: Reply = queries.answer(catalog, system, :get(question)) catch reason { :refused(reason) }
  given.encode().trim_suffix("\n")
}

// Returns the line of a CHECK. `own` is the session's draft, or else its edition.
pub fn check(
  own: Catalog,
  editions: [Frozen<Catalog>],
  system: System,
  question: Question,
  number: Scientific,
) -> Text {
  (quantity, scale) = queries.work_out(own, system, question)
  given = quantity.in_terms_of(scale.unit)
  verdict = if matching.matches(number, given.value) { "matches" } else { "differs" }
  move = preview.describe_move(given, given.shift_to(Quantity.exact(number.to_ratio())))

  found = editions.map(catalog => matches_in(catalog.value, question.formula, scale.unit, number))
  "{verdict} ({move}); editions {list_editions(found)}"
}

// `unit` is the same for every edition, so one where the formula has another dimension is refused.
fn matches_in(catalog: Catalog, asked: Formula, unit: Quantity, number: Scientific) -> Bool {
  given = asked.evaluate(catalog).in_terms_of(unit) catch _ { return false }
  matching.matches(number, given.value)
}

// Returns a text such as "1,3-4".
fn list_editions(found: [Bool]) -> Text {
  listed = runs.of(found).filter(run => run.answer).map(run => run.editions())
  if listed.is_empty() { "none" } else { listed.join(",") }
}

expect list_editions([true, false, true, true]) == "1,3-4"
expect list_editions([false, false]) == "none"
