// A tablet's move: a plan, and how much of it has been sent. It's kept between requests, since
// planning each batch afresh would make a large move quadratic.
part promises

import ./batches { MaxSteps }
import ./catalog { Catalog }
import ./plan { Plan, Revision, Revisions, Step }
import ./records { Id, Name, Version, Versions }
import ./safety { after }
import ./state { State }
import ./tablets { BatchNumber, Session }
import ./working_set

pub type Move {
  session: Session,
  max_steps: MaxSteps,
  pub readonly plan: Plan,
  edition: Int,  // The edition of the catalog that it was made from.
  ordered: List<Id>,
  last_batch: BatchNumber,  // The batch that the unsent steps follow.
  sent: Size,               // How many steps have been sent.
  batch_end: Size,          // How many will have been, after the next batch.
}
  claim @sent <= @batch_end <= @plan.steps.size
  claim @sent < @batch_end or @sent == @plan.steps.size
  claim @ordered == @plan.ordered

  // The next batch is within its limits, and doesn't mix removals with puts.
  claim @batch_end - @sent <= @max_steps
  claim batches.is_small_enough(@plan.steps[@sent..@batch_end])
  claim every at in @sent..@batch_end {
    @plan.steps[at].is_removal() == @plan.steps[@sent].is_removal()
  }

// The plan is for the territory and the catalog as they are, and the tablet has confirmed just the
// steps that have been sent. So all that a Plan promises is true of the rest of this move.
pub spec fn Move.is_up_to_date(self, saved: State) -> Bool {
  @plan.is_sound()
    and @has_working_set(saved)
    and @last_batch == saved.tablets.confirmed(@session.rep)
    and every id: Id {
      saved.tablets.held(@session.rep, id) == @version_at(@sent, id)
    }
}

// The move is up to date, apart from what `has_news` would notice.
pub spec fn Move.only_lacks_bodies(self, saved: State) -> Bool {
  @agrees_with(saved)
    and @last_batch == saved.tablets.confirmed(@session.rep)
    and saved.catalog.has_left_alone(@session.rep, @plan.wanted_ids, @edition)
}

// The same, apart from what `can_go_on` would notice too. Unlike being up to date, that stays true
// whatever else is saved.
pub spec fn Move.agrees_with(self, saved: State) -> Bool { @would_agree(saved, @last_batch, @sent) }

spec fn Move.would_agree(self, saved: State, batch: BatchNumber, count: Int) -> Bool {
  rep = @session.rep
  @plan.is_sound()
    and safety.links_lead_down(@plan.wanted)
    and @edition <= saved.catalog.edition
    and (if saved.catalog.has_left_alone(rep, @plan.wanted_ids, @edition) {
      @began_with_working_set(saved.catalog)
    })
    and 0 <= batch <= saved.tablets.last_offered(rep)
    and every id: Id {
      if batch == 0 {
        @version_at(count, id) is none
      } else if saved.tablets.knows(rep, batch) {
        @version_at(count, id) == saved.tablets.held_at(rep, batch, id)
      } else {
        true
      }
    }
}

spec fn Move.has_working_set(self, saved: State) -> Bool {
  working_set.is_for(saved.carried(@session.rep), @plan.wanted, saved.catalog)
}

// The same, but for new bodies, and by what the tablet held when the plan began. The move neither
// adds nor removes a leaving customer, so its own steps don't change which are covered.
spec fn Move.began_with_working_set(self, catalog: Catalog) -> Bool {
  leaving = catalog.leaving(@session.rep)
  covered = leaving.filter(id => @plan.held.has(id))
  working_set.spans(catalog.territory(@session.rep) + covered, @plan.wanted)
    and (every id in leaving { @plan.wanted.has(id) == @plan.held.has(id) })
    and every id, version in @plan.wanted {
      catalog.links_of(id) == some(version.links)
        and (catalog.was_revised(id, @edition) or catalog.versions.row(id) == some(version))
    }
}

// The version that the tablet has after the first `count` steps.
spec fn Move.version_at(self, count: Int, id: Id) -> Version? {
  after(@plan.held, @plan.steps[..count.clamp(0, @plan.steps.size)], id)
}

pub proof fn agreement_lasts(move: Move, saved: State, later: State) {
  require move.agrees_with(saved) and later.is_valid() and later.follows(saved)
  claim move.agrees_with(later)
}

// Plans a move from the tablet's confirmed batch.
pub fn Move.new(saved: State, session: Session, ordered: [Id], max_steps: MaxSteps) -> Move {
  claim succeeds == saved.tablets.is_latest(session)
  claim if succeeds {
    result.session == session and result.plan.ordered == ordered and result.is_up_to_date(saved)
  }

  claim if succeeds { result.max_steps == max_steps }
  claim if succeeds and saved.is_valid() { result.agrees_with(saved) }

  // A newer session may have changed the holdings since this one confirmed its batch.
  saved.tablets.check_is_current(session)
  planned = saved.plan_for(session.rep, ordered)
  proof if saved.is_valid() { wants_only_covers(saved, session.rep, planned.wanted) }
  Move {
    session,
    max_steps,
    edition: saved.catalog.edition,
    ordered,
    last_batch: saved.tablets.confirmed_by(session.rep),
    sent: 0,
    batch_end: batches.next_size(planned.steps, max_steps),
    plan: planned,
  }
}

// Nothing links to a customer, so one that's leaving is wanted only if it's covered.
proof fn wants_only_covers(saved: State, rep: Name, wanted: Versions) {
  require saved.catalog.is_valid() and working_set.is_for(saved.carried(rep), wanted, saved.catalog)
  claim safety.links_lead_down(wanted)
  claim every id in saved.catalog.leaving(rep) { wanted.has(id) == saved.is_covering(rep, id) }

  prove every id in saved.catalog.leaving(rep) { records.kind_of(id) is :customer }
  prove every id in saved.catalog.leaving(rep) { not working_set.is_linked_to(wanted, id) }
}

// Returns false if anything that the plan rests on has changed, other than its records' bodies.
pub fn Move.can_go_on(self, saved: State, ordered: [Id]) -> Bool {
  claim succeeds == saved.tablets.is_latest(@session)
  claim if succeeds and result and @agrees_with(saved) {
    @plan.ordered == ordered and @only_lacks_bodies(saved)
  }

  saved.tablets.check_is_current(@session)
  @last_batch == saved.tablets.confirmed_by(@session.rep)
    and @ordered == ordered
    and not saved.catalog.may_have_changed(@session.rep, @plan.wanted_ids, @edition)
}

// ## New bodies

// Returns whether any of the move's records has been given a new body.
pub fn Move.has_news(self, saved: State) -> Bool {
  claim if @only_lacks_bodies(saved) and not result { @is_up_to_date(saved) }

  revised = saved.catalog.revised_among(@plan.wanted_ids, @edition)
  proof if @only_lacks_bodies(saved) and revised.is_empty() { is_current_without_news(self, saved) }
  not revised.is_empty()
}

proof fn is_current_without_news(move: Move, saved: State) {
  require move.only_lacks_bodies(saved)
  require every id in move.plan.wanted_ids { not saved.catalog.was_revised(id, move.edition) }
  claim move.is_up_to_date(saved)

  Plan { steps, held, wanted, ordered, .. } = move.plan
  safety.presence_is_kept(steps, move.sent, held, wanted, ordered)
}

// The new bodies of a move's records, as of this edition of the catalog.
pub type News { edition: Int, revisions: Revisions }

spec fn Move.is_news(self, news: News, saved: State) -> Bool {
  news.edition == saved.catalog.edition and every id: Id {
    if news.revisions.get(id) is some(revision) {
      @plan.wanted_ids.has(id)
        and saved.catalog.versions.row(id) == some(revision.version)
        and revision.is_held == (saved.tablets.held(@session.rep, id) == some(revision.version))
    } else {
      not @plan.wanted_ids.has(id) or not saved.catalog.was_revised(id, @edition)
    }
  }
}

// Call this only if the move can go on.
pub fn Move.news(self, saved: State) -> News {
  claim if @only_lacks_bodies(saved) { @is_news(result, saved) }

  var revisions = Revisions()
  revised = saved.catalog.revised_among(@plan.wanted_ids, @edition)
  for id in revised {
    invariant every other: Id {
      if revisions.get(other) is some(revision) {
        revised.has(other)
          and saved.catalog.versions.row(other) == some(revision.version)
          and revision.is_held
            == (saved.tablets.held(@session.rep, other) == some(revision.version))
      } else {
        not revised.has(other) or _rest.has(other)
      }
    }

    version = saved.catalog.versions.get(id) else panic("a move can't go on without its records")
    is_held = saved.tablets.holds_version(@session.rep, id, version)
    revisions[id] = Revision { version, is_held }
  }

  News { edition: saved.catalog.edition, revisions }
}

// Takes new bodies into the plan. Making a new plan for each would keep many tablets from ever
// finishing, since the next revision would come before all of those were made.
pub fn Move.catch_up(edit self, news: News) {
  claim @session == old @session and @max_steps == old @max_steps and @ordered == old @ordered
  claim every saved: State {
    if (old self).only_lacks_bodies(saved) and (old self).is_news(news, saved) {
      @is_up_to_date(saved) and @agrees_with(saved)
    }
  }

  @forget_sent_steps()
  spec before = self
  @plan.revise(news.revisions)
  @edition = news.edition
  @batch_end = batches.next_size(@plan.steps, @max_steps)
  prove every saved: State {
    if before.only_lacks_bodies(saved) and before.is_news(news, saved) {
      @is_up_to_date(saved) and @agrees_with(saved)
    }
  } by {
    if before.only_lacks_bodies(saved) and before.is_news(news, saved) {
      has_caught_up(self, before, news, saved)
    }
  }
}

proof fn has_caught_up(move: Move, before: Move, news: News, saved: State) {
  require before.only_lacks_bodies(saved) and before.is_news(news, saved)
  require move.session == before.session and move.last_batch == before.last_batch
  require move.sent == 0 and before.sent == 0 and move.edition == news.edition
  require move.plan.is_like(before.plan) and identical(move.plan.held, before.plan.held)
  require plan.is_revised(move.plan.wanted, before.plan.wanted, news.revisions)
  require if before.plan.can_take(news.revisions) { move.plan.is_sound() }
  claim move.is_up_to_date(saved) and move.agrees_with(saved)

  prove before.plan.can_take(news.revisions)
  prove working_set.is_current(move.plan.wanted, saved.catalog)
  prove every id: Id {
    move.plan.wanted.get(id)?.links == before.plan.wanted.get(id)?.links
  }

  prove move.began_with_working_set(saved.catalog)
  prove move.agrees_with(saved)

  is_current_without_news(move, saved)
}

pub fn Move.forget_sent_steps(edit self) {
  claim @session == old @session and @max_steps == old @max_steps and @ordered == old @ordered
  claim @sent == 0 and @edition == old @edition and @last_batch == old @last_batch
  claim @plan.is_like(old @plan)
  claim every saved: State {
    if (old self).agrees_with(saved) { @agrees_with(saved) }
  }

  proof if @plan.is_sound() {
    safety.presence_is_kept(@plan.steps, @sent, @plan.held, @plan.wanted, @plan.ordered)
  }

  @plan.skip(@sent)
  @batch_end -= @sent
  @sent = 0
}

// ## Sending

// Returns the steps to send next, which are none once the move is done.
pub fn Move.batch(self) -> [Step] { @plan.steps[@sent..@batch_end] }

// Saves the next batch as the tablet's offer, and returns its number. Returns none if it would
// remove a customer that was given back since the plan, as a redraw may be counting on that copy.
pub fn Move.offer(self, edit saved: State) -> BatchNumber? {
  claim succeeds == (old saved).tablets.is_latest(@session)
  claim if succeeds {
    (result is none) == any step in @batch() {
      step is :remove(id) and saved.catalog.entrusts(@session.rep, id)
    }
  }

  claim if succeeds and result is not none {
    saved.tablets.has_offered(@session.rep, @batch())
  } else {
    identical(saved, old saved)
  }

  claim if succeeds
      and result is some(number)
      and (old saved).is_valid()
      and @agrees_with(old saved) {
    @would_agree(saved, number, @batch_end)
      and if (old saved).tablets.are_whole() { saved.tablets.are_whole() }
  }

  // The office may have made an edit since the snapshot, but only this session can confirm a batch.
  saved.tablets.check_is_current(@session)
  if saved.tablets.confirmed_by(@session.rep) != @last_batch {
    panic("an offer has to follow the confirmed batch")
  }

  if @batch().any(step => step is :remove(id) and saved.catalog.is_entrusted_to(@session.rep, id)) {
    return none
  }

  proof safety.steps_add_up(@plan.held, @plan.steps, @sent, @batch_end)
  proof if @plan.is_sound() {
    safety.can_stop_anywhere(@plan.steps, @batch_end, @plan.held, @plan.wanted, @plan.ordered)
  }

  number = saved.tablets.offer(@session, @batch())
  prove if (old saved).is_valid() and @agrees_with(old saved) and (old saved).tablets.are_whole() {
    saved.tablets.are_whole()
  } by {
    prove every id: Id {
      saved.tablets.held_at(@session.rep, number, id) == @version_at(@batch_end, id)
    }

    prove saved.tablets.is_whole_at(@session.rep, number)
    tablets.stay_whole((old saved).tablets, saved.tablets)
  }

  number
}

// Records that the next batch was sent under this number.
pub fn Move.advance(edit self, number: BatchNumber) {
  claim @session == old @session and @max_steps == old @max_steps and @sent == old @batch_end
  claim every saved: State {
    if (old self).would_agree(saved, number, old @batch_end) { @agrees_with(saved) }
  }

  @last_batch = number
  @sent = @batch_end
  @batch_end += batches.next_size(@plan.steps[@sent..], @max_steps)
}

// If the tablet has nothing left to do, this ends the covers of its representative's customers,
// and returns the records that are kept for orders. It plans afresh, so that no redraw or revision
// can come between the plan and the end of a cover.
pub fn finish(edit saved: State, session: Session, ordered: [Id]) -> Set<Id>? {
  claim succeeds == (old saved).tablets.is_latest(session)
  claim identical(saved.tablets, (old saved).tablets)
  claim if succeeds and result is not none {
    saved.catalog.was_handed_over(session.rep, (old saved).catalog)
      and has_arrived(old saved, session.rep)
  } else {
    identical(saved.catalog, (old saved).catalog)
  }

  saved.tablets.check_is_current(session)
  planned = saved.plan_for(session.rep, ordered)
  if not planned.steps.is_empty() { return none }

  prove every id in saved.catalog.territory(session.rep) {
    is_complete(saved, session.rep, id, records.level_count)
  } by {
    wanted_is_complete(saved, session.rep, planned.wanted, id, records.level_count)
  }

  saved.catalog.hand_over_to(session.rep)
  planned.kept
}
