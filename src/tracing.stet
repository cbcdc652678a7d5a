// Asks one question of every published edition. `editions` always has them all, oldest first.
import ./catalog { Catalog }
import ./protocol { Question }
import ./queries
import ./reply { Reply }
import ./runs
import ./units { System }

// Returns the lines of a HISTORY.
pub fn history(editions: [Frozen<Catalog>], system: System, question: Question) -> List<Text> {
  replies = editions.map(catalog => reply_to_get(catalog.value, system, question))
  runs.of(replies).map(run => "{run.editions()} {run.answer}")
}

// Returns the line that GET would send, even if that's a refusal.
fn reply_to_get(catalog: Catalog, system: System, question: Question) -> Text {
  given: Reply = queries.answer(catalog, system, :get(question)) catch reason { :refused(reason) }
  given.encode().trim_suffix("\n")
}
