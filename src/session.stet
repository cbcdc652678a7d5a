// Carries out one caller's requests.
import error
import server/rules
import server/saved_state
import ./catalog { Catalog }
import ./preview
import ./protocol { Command, Query, Question, Request }
import ./queries
import ./ratio { Ratio, Scientific }
import ./refusal { Refusal }
import ./reply { Reply }
import ./revision { Change, Revision }
import ./state { database, max_edition_mib, State }
import ./tracing
import ./units { System }
import ./work

part session_specs

// What a caller chose with USE. It holds the constants themselves, so a lookup never goes back to
// the store, where a later edition may have arrived.
data Agreement { edition: Int, catalog: Frozen<Catalog>, system: System }

pub type Session {
  agreement: Agreement? = none,
  revision: Revision? = none,

  // How many of the lines that were refused during the draft PUBLISH has yet to warn of.
  pub readonly refused_lines: Size = 0,
}
  claim if @revision is none { @refused_lines == 0 }

  // A draft revises the session's own edition.
  claim if @revision is some(current) {
    @agreement is some(agreed) and identical(current.original, agreed.catalog)
  }

pub fn Session.new() -> Session { Session {} }

pub fn Session.has_agreed(self) -> Bool { @agreement is not none }

pub fn Session.has_draft(self) -> Bool { @revision is not none }

// `identify` returns the name of the curator that a token belongs to.
pub fn Session.carry_out(
  edit self,
  request: Request,
  identify: fn(Str) -> Text fails Refusal,
) -> Reply {
  // A session's edition, constants and units change only when it asks, and not if it's refused.
  claim if fails or request is not :use(_, _) | :publish(_) {
    identical(@agreement, old @agreement)
  }

  // An answer comes from the session's own draft or edition, in its own units, and can't read what
  // others have published.
  claim if succeeds and request is :query(query) { @is_answered_by(query, result) }
  claim before queries.answer(catalog, system, _) {
    request is :history(_) or (old self).reads(catalog, system)
  }

  claim if request is :query(_) { saved_state.Database.state never called }

  // Plain PREVIEW's reply shows every value that the draft moves. Nothing else counts as a review,
  // except a PREVIEW OVER that shows them all too.
  claim if succeeds and request is :preview(none) { @is_previewed_by(result) }
  claim if @is_reviewed() and not @differs_only_in_refused_lines(old self) {
    succeeds and request is :preview(_) and @is_previewed_by(result)
  }

  // PREVIEW OVER's reply leaves out no move that's larger than was asked.
  claim if succeeds and request is :preview(some(sigmas)) { @is_previewed_over(sigmas, result) }

  // A question about editions is answered from those that are published, in the session's units.
  claim if succeeds and request is :check(asked, number) { @is_checked_by(asked, number, result) }
  claim if succeeds and request is :history(asked) { @is_history_given_by(asked, result) }
  claim if succeeds and request is :compare(from, to) { @is_compared_by(from, to, result) }

  // Asking about editions leaves the session's edition, units, draft and preview as they were.
  claim if request is :check(_, _) | :history(_) | :compare(_, _) { identical(self, old self) }

  // A draft stays in its session until PUBLISH.
  claim if request is not :publish(_) { saved_state.Database.change never called }

  // Whatever has been published can be revised, so only a question or a new constant has a limit on
  // its time and memory.
  claim before work.run(_) {
    request is :query(_) | :check(_, _) | :history(_) | :compare(_, _)
      or (old self).would_add_constant(request)
  }

  // A refused request leaves the session as it was.
  claim if fails { identical(self, old self) }

  // Nothing is published while a warning is owed, and no request gets out of one but by ending the
  // draft.
  claim before State.publish(_, _, _) { old @refused_lines == 0 }
  claim if @has_draft() and not (succeeds and result is :warning(_)) {
    @refused_lines == old @refused_lines
  }

  // The warning clears the count, and changes nothing else.
  claim if succeeds and result is :warning(_) {
    @refused_lines == 0 and @differs_only_in_refused_lines(old self)
  }

  // The connection stays open if there's a draft, so the reply mustn't tell whether a token is
  // right.
  claim if request is :revise(_) and (old self).has_draft() { fails :already_revising }

  match request {
    :help => :lines(Command.all.map(command => "{command.usage()} - {command.purpose}"))
    :editions => :lines(list_editions())
    :units => :lines(units.describe())
    :use(edition, system) => :ok(@use(edition, system))
    :query(query) => @answer(query)
    :check(question, number) => :ok(@check(question, number))
    :history(question) => :lines(@history(question))
    :compare(from, to) => :lines(@compare(from, to))
    :revise(token) => {
      if @has_draft() { fail Refusal.already_revising }
      :ok(@revise(identify(token)))
    }
    :change(change) => :ok(@change(change))
    :preview(over) => :lines(@preview(over))
    :publish(title) => @publish(title)
    :discard => :ok(@discard())
    :quit => :goodbye
  }
}

// A refused line may have been meant for the draft, so it's counted until PUBLISH has warned of it.
pub fn Session.count_refused_line(edit self) {
  if @has_draft() { @refused_lines += 1 }
}

fn Session.agreed(self) -> Agreement { @agreement else fail Refusal.no_edition_chosen }

fn Session.revising(self) -> Revision { @revision else fail Refusal.not_revising }

fn Session.use(edit self, wanted: Int?, system: System) -> Text {
  // The session gets the constants that the store has under the number that it asked for.
  claim if succeeds {
    @agreement is some(agreed)
      and agreed.system == system
      and any saved_state.Database<State>.state(_) returned saved {
        agreed.edition == (wanted else saved.latest())
          and identical(saved.editions.get(agreed.edition)?.catalog, some(agreed.catalog))
      }
  }

  claim if fails { identical(self, old self) } else { @revision is none }

  if @revision is not none { fail Refusal.already_revising }
  saved = database.state()
  number = wanted else saved.latest()
  @agreement = Agreement { edition: number, catalog: saved.catalog_of(number), system }
  "edition {number} {system.name.upper_ascii()}"
}

fn Session.answer(self, query: Query) -> Reply {
  claim if succeeds { @is_answered_by(query, result) }
  claim if succeeds { result is :ok(_) | :lines(_) }

  agreed = @agreed()
  catalog = @revision?.draft else agreed.catalog
  work.run(() => queries.answer(catalog.value, agreed.system, query))
}

fn Session.check(self, question: Question, number: Scientific) -> Text {
  claim if succeeds { @is_checked_by(question, number, :ok(result)) }

  agreed = @agreed()
  own = @revision?.draft else agreed.catalog
  editions = database.state().catalogs()
  work.run(() => tracing.check(own.value, editions, agreed.system, question, number))
}

fn Session.history(self, question: Question) -> List<Text> {
  claim if succeeds { @is_history_given_by(question, :lines(result)) }

  system = @agreed().system
  editions = database.state().catalogs()
  work.run(() => tracing.history(editions, system, question))
}

fn Session.compare(self, from: Int?, to: Int?) -> List<Text> {
  claim if succeeds { @is_compared_by(from, to, :lines(result)) }

  system = @agreed().system
  saved = database.state()
  (before, after) = (saved.catalog_of(from), saved.catalog_of(to))
  listing = work.run(() => preview.describe(before.value, after.value, system))
  prove listing.is_whole
  listing.lines
}

fn Session.revise(edit self, curator: Str) -> Text {
  proved require not @has_draft()
  claim identical(@agreement, old @agreement)
  claim if succeeds { @curator() == curator and @refused_lines == 0 }
  claim if fails { identical(self, old self) } else { not @is_reviewed() }

  agreed = @agreed()

  // Publishing checks this again. Here it saves the curator from wasted work.
  database.state().check_is_latest(agreed.edition)
  @revision = Revision.new(curator, agreed.catalog)
  "revising edition {agreed.edition} as {curator}"
}

fn Session.change(edit self, change: Change) -> Text {
  claim identical(@agreement, old @agreement) and @curator() == (old self).curator()
  claim if fails { identical(self, old self) } else { not @is_reviewed() }

  current = @revising()
  @revision = if change is :enter(name, _) and not current.draft.constants.has(name) {
    work.run(() => current.after(change))
  } else {
    work.run_to_end(() => current.after(change))
  }

  "drafted"
}

fn Session.preview(edit self, over: Ratio?) -> List<Text> {
  claim identical(@agreement, old @agreement) and @curator() == (old self).curator()
  claim if fails {
    identical(self, old self)
  } else {
    @is_previewed_by(:lines(result)) or (over is not none and identical(self, old self))
  }

  claim if succeeds and over is some(sigmas) { @is_previewed_over(sigmas, :lines(result)) }

  current = @revising()
  system = @agreed().system
  (lines, reviewed) = work.run_to_end(() => current.preview(system, over))
  prove if over is some(sigmas) {
    preview.shows_every_move_over(lines, current.original, current.draft, system, sigmas)
  }

  @revision = reviewed
  lines
}

fn Session.discard(edit self) -> Text {
  claim identical(@agreement, old @agreement)
  claim if fails { identical(self, old self) } else { @revision is none }

  _ = @revising()
  self = Session { agreement: @agreement }
  "discarded"
}

// Replies once the edition is on disk. If the outcome is unknown it's safe to try again, because a
// draft that was saved is then stale.
fn Session.publish(edit self, title: Str) -> Reply {
  // The store is only given the reviewed draft, and the number of the edition that it began from.
  claim before State.publish(_, base, edition) {
    old @agreement is some(agreed)
      and old @revision is some(current)
      and current.is_reviewed()
      and old @refused_lines == 0
      and base == agreed.edition
      and identical(edition.catalog, current.draft)
      and edition.curator == current.curator
      and (if agreed.catalog.is_up_to_date() { edition.catalog.is_up_to_date() })
  }

  // The session moves to the edition that was saved, and keeps its units.
  claim if succeeds and result is not :warning(_) {
    old @agreement is some(was)
      and @revision is none
      and @agreement is some(now)
      and now.system == was.system
      and any State.publish(_, _, edition) returned number {
        number == now.edition and identical(edition.catalog, now.catalog)
      }
  }

  claim if succeeds and result is :warning(_) {
    @refused_lines == 0 and @differs_only_in_refused_lines(old self)
  }

  claim if fails { identical(self, old self) }

  current = @revising()
  agreed = @agreed()
  current.check_is_reviewed()

  // The count is cleared as it's reported, so sending PUBLISH again goes ahead.
  if @refused_lines > 0 { return :warning(replace(edit @refused_lines, 0)) }

  number = database.change(rules.no_caller(), (state, tx) => {
    state.publish(agreed.edition, current.to_edition(title, tx.now))
  }) catch error.Error(failure) {
    Log.line("can't save an edition: {failure}")

    // The store's rules are proved, so it can only reject an edition for its size.
    if failure.was_rejected() { fail Refusal.too_large_to_save(max_edition_mib) }
    fail if failure.had_no_effect() { Refusal.not_saved } else { Refusal.maybe_saved }
  }

  @agreement = Agreement { ..agreed, edition: number, catalog: current.draft }
  @revision = none
  :ok("published edition {number}")
}

fn list_editions() -> List<Text> {
  database.state().editions.all().to_list().map(((number, edition)) => {
    "{number} {edition.published} {edition.curator}: {edition.title}"
  })
}
