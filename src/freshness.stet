// How fresh a move is, given that the saved data goes on changing after it's planned. Only proofs
// use this. Each request takes the move through three stages:
//
// 1. `agrees_with` holds between requests, whatever is saved meanwhile. `new`, `catch_up` and
//    `advance` each leave a move so.
// 2. `only_lacks_bodies` holds once `can_go_on` has returned true.
// 3. `is_up_to_date` holds once `has_news` has then returned false, or `catch_up` has taken in the
//    news. A new move starts here. promises.stet says what this means to the representative.
part of moves

// ## 1. Between requests

// Nothing that's saved contradicts the move, though the move may have been left behind.
pub spec fn Move.agrees_with(self, saved: State) -> Bool {
  @agrees_with_catalog(saved.catalog) and @agrees_with_batch(saved.tablets, @last_batch, @sent)
}

// The plan is sound, and is still for the right records unless the catalog has noted an edit to
// them or to the territory.
spec fn Move.agrees_with_catalog(self, catalog: Catalog) -> Bool {
  @plan.is_sound()
    and safety.links_lead_down(@plan.wanted)
    and @edition <= catalog.edition
    and if catalog.has_left_alone(@session.rep, @plan.wanted_ids, @edition) {
      @wants_right_records(catalog)
    }
}

// The plan wants just the working set's records, each at the catalog's version unless its body has
// been revised since. The move neither adds nor removes a leaving customer, so the covered ones can
// be told from what the tablet held when the plan began.
spec fn Move.wants_right_records(self, catalog: Catalog) -> Bool {
  leaving = catalog.leaving(@session.rep)
  covered = leaving.filter(id => @plan.held.has(id))
  working_set.spans(catalog.territory(@session.rep) + covered, @plan.wanted)
    and (every id in leaving { @plan.wanted.has(id) == @plan.held.has(id) })
    and every id, version in @plan.wanted {
      catalog.links_of(id) == some(version.links)
        and (catalog.was_revised(id, @edition) or catalog.versions.row(id) == some(version))
    }
}

// The number `batch` stands for what the first `count` steps leave on the tablet, unless the server
// has forgotten that number.
spec fn Move.agrees_with_batch(self, tablets: Tablets, batch: BatchNumber, count: Int) -> Bool {
  rep = @session.rep
  0 <= batch <= tablets.last_offered(rep) and every id: Id {
    if batch == 0 {
      @version_at(count, id) is none
    } else if tablets.knows(rep, batch) {
      @version_at(count, id) == tablets.held_at(rep, batch, id)
    } else {
      true
    }
  }
}

// The version that the tablet has after the first `count` steps.
spec fn Move.version_at(self, count: Int, id: Id) -> Version? {
  after(@plan.held, @plan.steps[..count.clamp(0, @plan.steps.size)], id)
}

pub proof fn agreement_lasts(move: Move, saved: State, later: State) {
  require move.agrees_with(saved) and later.is_valid() and later.follows(saved)
  claim move.agrees_with(later)
}

// Nothing links to a customer, so one that's leaving is wanted only if it's covered.
proof fn wants_only_covers(saved: State, rep: Name, wanted: Versions) {
  require saved.catalog.is_valid() and working_set.is_for(saved.carried(rep), wanted, saved.catalog)
  claim safety.links_lead_down(wanted)
  claim every id in saved.catalog.leaving(rep) { wanted.has(id) == saved.is_covering(rep, id) }

  prove every id in saved.catalog.leaving(rep) { records.kind_of(id) is :customer }
  prove every id in saved.catalog.leaving(rep) { not working_set.is_linked_to(wanted, id) }
}

// ## 2. Able to go on

// The tablet has confirmed the move's last batch. Neither the territory nor any of its records has
// been edited, except to give a record a new body.
pub spec fn Move.only_lacks_bodies(self, saved: State) -> Bool {
  @agrees_with(saved)
    and @last_batch == saved.tablets.confirmed(@session.rep)
    and saved.catalog.has_left_alone(@session.rep, @plan.wanted_ids, @edition)
}

// The news has every new body that the move lacks, and is right about which the tablet holds.
spec fn Move.is_news(self, news: News, saved: State) -> Bool {
  news.edition == saved.catalog.edition and every id: Id {
    if news.revisions.get(id) is some(revision) {
      @plan.wanted_ids.has(id)
        and saved.catalog.versions.row(id) == some(revision.version)
        and revision.is_held == (saved.tablets.held(@session.rep, id) == some(revision.version))
    } else {
      not @plan.wanted_ids.has(id) or not saved.catalog.was_revised(id, @edition)
    }
  }
}

// ## 3. Up to date

// The plan is for the territory and the catalog as they are, and the tablet has confirmed just the
// steps that have been sent. So all that a Plan promises is true of the rest of this move.
pub spec fn Move.is_up_to_date(self, saved: State) -> Bool {
  @plan.is_sound()
    and working_set.is_for(saved.carried(@session.rep), @plan.wanted, saved.catalog)
    and @last_batch == saved.tablets.confirmed(@session.rep)
    and every id: Id {
      saved.tablets.held(@session.rep, id) == @version_at(@sent, id)
    }
}

// A move gets here from the second stage if there's no news.
proof fn is_current_without_news(move: Move, saved: State) {
  require move.only_lacks_bodies(saved)
  require every id in move.plan.wanted_ids { not saved.catalog.was_revised(id, move.edition) }
  claim move.is_up_to_date(saved)

  Plan { steps, held, wanted, ordered, .. } = move.plan
  safety.presence_is_kept(steps, move.sent, held, wanted, ordered)
}

// It also gets here by taking in the news. `before` is the move as it was without that.
proof fn has_caught_up(move: Move, before: Move, news: News, saved: State) {
  require before.only_lacks_bodies(saved) and before.is_news(news, saved)
  require move.session == before.session and move.last_batch == before.last_batch
  require move.sent == 0 and before.sent == 0 and move.edition == news.edition
  require move.plan.is_like(before.plan) and identical(move.plan.held, before.plan.held)
  require plan.is_revised(move.plan.wanted, before.plan.wanted, news.revisions)
  require if before.plan.can_take(news.revisions) { move.plan.is_sound() }
  claim move.is_up_to_date(saved) and move.agrees_with(saved)

  prove before.plan.can_take(news.revisions)
  prove working_set.is_current(move.plan.wanted, saved.catalog)
  prove every id: Id {
    move.plan.wanted.get(id)?.links == before.plan.wanted.get(id)?.links
  }

  prove move.wants_right_records(saved.catalog)
  prove move.agrees_with(saved)

  is_current_without_news(move, saved)
}
