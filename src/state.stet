// The published editions, which are all that the server saves.
import server/saved_state
import server/store
import ./catalog { Catalog }
import ./refusal { Refusal }

// Every session that uses an edition shares its catalog.
pub data Edition { title: Text, curator: Text, published: Moment, catalog: Frozen<Catalog> }

// An edition from before quantities were marked as rounded gets its marks as it's read, from
// old_editions.stet. This isn't an `upgrade`, since that may not call code that could panic, as the
// arithmetic does.
//
// So `stet accept` asks you to vouch for any change to the parser, the arithmetic or Refusal.
// The scripts test/open_*.py show whether old editions still read as they did.
pub data SavedEdition {
  title: Text,
  curator: Text,
  published: Moment,
  catalog: Frozen<Catalog>,
  has_marks: Bool = false,
}

pub Edition is StandIn {
  fn stand_in(self) -> SavedEdition {
    SavedEdition {
      title: @title,
      curator: @curator,
      published: @published,
      catalog: @catalog,
      has_marks: true,
    }
  }

  fn from_stand_in(take saved: SavedEdition) -> Edition? {
    SavedEdition { title, curator, published, catalog, has_marks } = take saved
    marked = if has_marks { catalog } else { Frozen.of(catalog.value.with_marks()) }
    Edition { title, curator, published, catalog: marked }
  }
}

// Editions are numbered from 1, with no gaps.
pub type State { pub readonly editions: store.Table<Int, Edition> = store.Table() }

pub State is store.Tables

pub const database = saved_state.Database<State>.new()

// An edition is saved in one piece, and other callers wait while it's encoded.
pub const max_edition_mib = 64
pub const store_options = saved_state.Options { max_change_bytes: max_edition_mib << 20 }

pub State is saved_state.Stored {
  // This runs after every change, and nothing is saved if a rule is broken.
  fn rules(before: State, after: State, edit tx: saved_state.Tx) {
    editions_are_fixed = after.editions.all_old_rows(before.editions, _ => false)
    kept = tx.keeps_rule("a published edition is never changed or removed", editions_are_fixed)
    proved require kept

    // With a gap in the numbers, `latest` would name an older edition, and a draft of that would
    // undo the newer ones.
    numbered_in_order =
      after.editions.all_changes(before.editions, (number, _, _) => number == after.latest())
    kept_in_order = tx.keeps_rule("a new edition takes the next number", numbered_in_order)
    proved require kept_in_order
  }
}

// Returns the number of the latest edition, or 0 in a new store.
pub fn State.latest(self) -> Size { @editions.size() }

// With no number, it's the latest edition's.
pub fn State.catalog_of(self, wanted: Int?) -> Frozen<Catalog> {
  claim if succeeds {
    identical(@editions.get(wanted else @latest())?.catalog, some(result))
  }

  number = wanted else @latest()
  @editions.get(number)?.catalog else fail Refusal.unknown_edition(number)
}

// Returns every edition's catalog, oldest first.
pub fn State.catalogs(self) -> List<Frozen<Catalog>> {
  claim @has_just(result)

  List.filled_by(@latest(), at => {
    @editions.get(at + 1)?.catalog else panic("the editions' numbers have no gaps")
  })
}

pub spec fn State.has_just(self, catalogs: [Frozen<Catalog>]) -> Bool {
  catalogs.size == @editions.size()
    and every at, catalog in catalogs { identical(@editions.get(at + 1)?.catalog, some(catalog)) }
}

pub fn State.check_is_latest(self, number: Int) {
  if number != @latest() { fail Refusal.stale(@latest()) }
}

// Adds an edition, and returns its number. `base` is the one that it revises, or 0 for the first.
pub fn State.publish(edit self, base: Int, take edition: Edition) -> Int {
  // A draft that began before someone else's edition can't go on top of it.
  claim succeeds == (base == old @editions.size())
  claim if succeeds { result == base + 1 and @editions.size() == result }
  claim if succeeds { identical(@editions.get(result), some(old edition)) }

  @check_is_latest(base)
  @editions.insert(base + 1, edition)
  base + 1
}
