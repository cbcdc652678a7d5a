// The terms that the claims in session.stet and talk.stet use. Only claims use these, so keep them
// apart from the code that they check.
part of session

pub spec fn Session.curator(self) -> Text? { @revision?.curator }

pub spec fn Session.is_reviewed(self) -> Bool {
  @revision is some(current) and current.is_reviewed()
}

// True if the two have the same edition, units, draft and preview.
pub spec fn Session.differs_only_in_refused_lines(self, other: Session) -> Bool {
  identical(@agreement, other.agreement) and identical(@revision, other.revision)
}

// True if these are the session's units, and its draft or else its edition.
spec fn Session.reads(self, catalog: Catalog, system: System) -> Bool {
  @agreement is some(agreed)
    and system == agreed.system
    and identical(
      catalog,
      if @revision is some(current) { current.draft.value } else { agreed.catalog.value },
    )
}

spec fn Session.is_answered_by(self, query: Query, reply: Reply) -> Bool {
  any queries.answer(catalog, system, asked) returned given {
    @reads(catalog, system) and identical(asked, query) and identical(given, reply)
  }
}

// True if these are the catalogs of all the editions in the store, in order, and so of no draft.
spec fn are_published(editions: [Frozen<Catalog>]) -> Bool {
  any saved_state.Database<State>.state(_) returned saved { saved.has_just(editions) }
}

// The verdict is on the session's own draft or edition, and the list is of what's published.
spec fn Session.is_checked_by(self, question: Question, number: Scientific, reply: Reply) -> Bool {
  any tracing.check(own, editions, system, asked, written) returned line {
    @reads(own, system)
      and are_published(editions)
      and identical(asked, question)
      and written == number
      and reply == :ok(line)
  }
}

spec fn Session.is_history_given_by(self, question: Question, reply: Reply) -> Bool {
  any tracing.history(editions, system, asked) returned lines {
    are_published(editions)
      and system == @agreement?.system
      and identical(asked, question)
      and reply == :lines(lines)
  }
}

spec fn Session.is_compared_by(self, from: Int?, to: Int?, reply: Reply) -> Bool {
  any saved_state.Database<State>.state(_) returned saved {
    @agreement is some(agreed) and compares_editions(reply, saved, from, to, agreed.system)
  }
}

// True if the reply shows every value that differs between two of the store's editions.
spec fn compares_editions(
  reply: Reply,
  saved: State,
  from: Int?,
  to: Int?,
  system: System,
) -> Bool {
  opaque

  reply is :lines(lines)
    and saved.editions.get(from else saved.latest()) is some(first)
    and saved.editions.get(to else saved.latest()) is some(second)
    and preview.shows_every_move(lines, first.catalog, second.catalog, system)
}

spec fn Session.would_add_constant(self, request: Request) -> Bool {
  request is :change(:enter(name, _))
    and @revision is some(current)
    and not current.draft.constants.has(name)
}

// True if the reply shows every value that differs between the session's edition and its draft.
pub spec fn Session.is_previewed_by(self, reply: Reply) -> Bool {
  opaque

  reply is :lines(lines)
    and @agreement is some(agreed)
    and @revision is some(current)
    and preview.shows_every_move(lines, agreed.catalog, current.draft, agreed.system)
}

pub proof fn Session.previews_ignore_refused_lines(one: Session, other: Session) {
  claim if other.differs_only_in_refused_lines(one) {
    other.is_reviewed() == one.is_reviewed()
      and every reply: Reply { other.is_previewed_by(reply) == one.is_previewed_by(reply) }
  }
}

spec fn Session.is_previewed_over(self, sigmas: Ratio, reply: Reply) -> Bool {
  opaque

  reply is :lines(lines)
    and @agreement is some(agreed)
    and @revision is some(current)
    and preview.shows_every_move_over(lines, agreed.catalog, current.draft, agreed.system, sigmas)
}
