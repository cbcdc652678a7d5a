// A curator's draft of the next edition. It lives in their session, and nobody else sees it.
import ./catalog { Catalog }
import ./definition { Definition }
import ./preview
import ./ratio { Ratio }
import ./refusal { Refusal }
import ./state { Edition }
import ./units { System }

pub type Change = enter(name: Text, definition: Definition) | remove(name: Text)

// What a whole preview of the draft, as it is now, has shown.
type Review = not_done | no_changes | done

pub type Revision {
  pub readonly curator: Text,
  pub readonly original: Frozen<Catalog>,
  pub readonly draft: Frozen<Catalog>,
  review: Review = :not_done,
}
  claim if @original.is_up_to_date() { @draft.is_up_to_date() }

pub spec fn Revision.is_reviewed(self) -> Bool { @review is :done }

pub fn Revision.new(curator: Str, original: Frozen<Catalog>) -> Revision {
  claim result.review is :not_done
    and identical(result.draft, original)
    and identical(result.original, original)

  Revision { curator, original, draft: original }
}

pub fn Revision.after(self, change: Change) -> Revision {
  claim if succeeds {
    result.review is :not_done and identical(result.original, @original)
  }

  draft = match change {
    :enter(name, definition) => @draft.value.with_constant(name, definition)
    :remove(name) => @draft.value.without(name)
  }

  Revision { ..self, draft: Frozen.of(draft), review: :not_done }
}

// Returns the lines to show the curator, and the revision as it is once they've been shown.
pub fn Revision.preview(self, system: System, over: Ratio?) -> (List<Text>, Revision) {
  claim if succeeds {
    identical(result.1.draft, @draft) and identical(result.1.original, @original)
  }

  // Only OVER can leave a move out, and then it doesn't count as a review.
  claim if succeeds {
    preview.shows_every_move(result.0, @original, @draft, system)
      or (over is not none and identical(result.1, self))
  }

  claim if succeeds and over is some(sigmas) {
    preview.shows_every_move_over(result.0, @original, @draft, system, sigmas)
  }

  listing = preview.describe(@original.value, @draft.value, system, over)

  // Nothing is published until its curator has been shown every value that moves.
  if not listing.is_whole { return (listing.lines, self) }
  review: Review = if listing.lines.is_empty() { :no_changes } else { :done }
  (listing.lines, Revision { ..self, review })
}

pub fn Revision.check_is_reviewed(self) {
  claim succeeds == (@review is :done)

  match @review {
    :not_done => fail Refusal.unreviewed
    :no_changes => fail Refusal.nothing_to_publish
    :done => {}
  }
}

pub fn Revision.to_edition(self, title: Str, now: Moment) -> Edition {
  // What's published is the draft that was previewed.
  claim identical(result.catalog, @draft) and result.curator == @curator

  Edition { title, curator: @curator, published: now, catalog: @draft }
}
