// Carries out one caller's requests.
import ./catalog { Catalog }
import ./protocol { Command, Request }
import ./queries
import ./refusal { Refusal }
import ./reply { Reply }
import ./state { database }
import ./units { System }
import ./work

// What a caller chose with USE. It holds the constants themselves, so a lookup never goes back to
// the store, where a later edition may have arrived.
data Agreement { edition: Int, catalog: Frozen<Catalog>, system: System }

pub type Session { agreement: Agreement? = none }

pub fn Session.new() -> Session { Session {} }

pub fn Session.has_agreed(self) -> Bool { @agreement is not none }

pub fn Session.respond(edit self, request: Request) -> Reply {
  match request {
    :help => :lines(Command.all.map(command => "{command.usage()} - {command.purpose}"))
    :editions => :lines(list_editions())
    :units => :lines(units.describe())
    :use(edition, system) => @use(edition, system)
    :query(query) => {
      agreed = @agreed()
      work.run(() => queries.answer(agreed.catalog.value, agreed.system, query))
    }
    :quit => :goodbye
  }
}

fn Session.agreed(self) -> Agreement { @agreement else fail Refusal.no_edition_chosen }

fn Session.use(edit self, wanted: Int?, system: System) -> Reply {
  saved = database.state()
  number = wanted else saved.latest()
  edition = saved.editions.get(number) else fail Refusal.unknown_edition(number)
  @agreement = Agreement { edition: number, catalog: edition.catalog, system }
  :ok("edition {number} {system.name.upper_ascii()}")
}

fn list_editions() -> List<Text> {
  database.state().editions.all().to_list().map(((number, edition)) => {
    "{number} {edition.published} {edition.curator}: {edition.title}"
  })
}
