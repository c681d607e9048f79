// A tablet's move: a plan, and how much of it has been sent. It's kept between requests, since
// planning each batch afresh would make a large move quadratic.
//
// A request plans a move (`new`), or finds that the last one `can_go_on` and has it `catch_up` with
// any new bodies. Then it calls `offer` for a batch, and `advance` once that's sent. When no steps
// are left, `finish` ends any covers that were waiting for the move.
//
// freshness.stet defines the terms that the claims use, and says which holds when.
part freshness, promises

import ./batches { MaxSteps }
import ./catalog { Catalog }
import ./plan { Plan, Revision, Revisions, Step }
import ./records { Id, Name, Version, Versions }
import ./safety { after }
import ./state { State }
import ./tablets { BatchNumber, Session, Tablets }
import ./working_set

pub type Move {
  session: Session,
  max_steps: MaxSteps,
  pub readonly plan: Plan,
  edition: Int,  // The edition of the catalog that it was planned from, or last caught up with.
  ordered: List<Id>,
  last_batch: BatchNumber,  // The batch that the unsent steps follow.
  sent: Size,               // How many steps have been sent.
  batch_end: Size,          // How many will have been, after the next batch.
}
  claim @sent <= @batch_end <= @plan.steps.size
  claim @sent < @batch_end or @sent == @plan.steps.size
  claim @ordered == @plan.ordered

  // The next batch is within its limits, and doesn't mix removals with puts.
  claim @batch_end - @sent <= @max_steps
  claim batches.is_small_enough(@plan.steps[@sent..@batch_end])
  claim every at in @sent..@batch_end {
    @plan.steps[at].is_removal() == @plan.steps[@sent].is_removal()
  }

// ## Planning

// Plans a move from the tablet's confirmed batch.
pub fn Move.new(saved: State, session: Session, ordered: [Id], max_steps: MaxSteps) -> Move {
  claim succeeds == saved.tablets.is_latest(session)
  claim if succeeds {
    result.session == session and result.plan.ordered == ordered and result.is_up_to_date(saved)
  }

  claim if succeeds { result.max_steps == max_steps }
  claim if succeeds and saved.is_valid() { result.agrees_with(saved) }

  // A newer session may have changed the holdings since this one confirmed its batch.
  saved.tablets.check_is_current(session)
  planned = saved.plan_for(session.rep, ordered)
  proof if saved.is_valid() { wants_only_covers(saved, session.rep, planned.wanted) }
  Move {
    session,
    max_steps,
    edition: saved.catalog.edition,
    ordered,
    last_batch: saved.tablets.confirmed_by(session.rep),
    sent: 0,
    batch_end: batches.next_size(planned.steps, max_steps),
    plan: planned,
  }
}

// Returns false if anything that the plan rests on has changed, other than its records' bodies.
pub fn Move.can_go_on(self, saved: State, ordered: [Id]) -> Bool {
  claim succeeds == saved.tablets.is_latest(@session)
  claim if succeeds and result and @agrees_with(saved) {
    @plan.ordered == ordered and @only_lacks_bodies(saved)
  }

  saved.tablets.check_is_current(@session)
  @last_batch == saved.tablets.confirmed_by(@session.rep)
    and @ordered == ordered
    and not saved.catalog.may_have_changed(@session.rep, @plan.wanted_ids, @edition)
}

// ## New bodies

// Returns whether any of the move's records has been given a new body.
pub fn Move.has_news(self, saved: State) -> Bool {
  claim if @only_lacks_bodies(saved) and not result { @is_up_to_date(saved) }

  revised = saved.catalog.revised_among(@plan.wanted_ids, @edition)
  proof if @only_lacks_bodies(saved) and revised.is_empty() { is_current_without_news(self, saved) }
  not revised.is_empty()
}

// The new bodies of a move's records, as of this edition of the catalog.
pub type News { edition: Int, revisions: Revisions }

// Looks up the new bodies of a move that can go on.
pub fn Move.news(self, saved: State) -> News {
  claim if @only_lacks_bodies(saved) { @is_news(result, saved) }

  var revisions = Revisions()
  revised = saved.catalog.revised_among(@plan.wanted_ids, @edition)
  for id in revised {
    invariant every other: Id {
      if revisions.get(other) is some(revision) {
        revised.has(other)
          and saved.catalog.versions.row(other) == some(revision.version)
          and revision.is_held
            == (saved.tablets.held(@session.rep, other) == some(revision.version))
      } else {
        not revised.has(other) or _rest.has(other)
      }
    }

    version = saved.catalog.versions.get(id) else panic("a move can't go on without its records")
    is_held = saved.tablets.holds_version(@session.rep, id, version)
    revisions[id] = Revision { version, is_held }
  }

  News { edition: saved.catalog.edition, revisions }
}

// Takes new bodies into the plan. Making a new plan for each would keep many tablets from ever
// finishing, since the next revision would come before all of those were made.
pub fn Move.catch_up(edit self, news: News) {
  claim @session == old @session and @max_steps == old @max_steps and @ordered == old @ordered
  claim every saved: State {
    if (old self).only_lacks_bodies(saved) and (old self).is_news(news, saved) {
      @is_up_to_date(saved) and @agrees_with(saved)
    }
  }

  @forget_sent_steps()
  spec before = self
  @plan.revise(news.revisions)
  @edition = news.edition
  @batch_end = batches.next_size(@plan.steps, @max_steps)
  prove every saved: State {
    if before.only_lacks_bodies(saved) and before.is_news(news, saved) {
      @is_up_to_date(saved) and @agrees_with(saved)
    }
  } by {
    has_caught_up(self, before, news, saved)
  }
}

// Drops the steps that have been sent, so that the plan starts from the last batch.
pub fn Move.forget_sent_steps(edit self) {
  claim @session == old @session and @max_steps == old @max_steps and @ordered == old @ordered
  claim @sent == 0 and @edition == old @edition and @last_batch == old @last_batch
  claim @plan.is_like(old @plan)
  claim every saved: State {
    if (old self).agrees_with(saved) { @agrees_with(saved) }
  }

  proof if @plan.is_sound() {
    safety.presence_is_kept(@plan.steps, @sent, @plan.held, @plan.wanted, @plan.ordered)
  }

  @plan.skip(@sent)
  @batch_end -= @sent
  @sent = 0
}

// ## Sending

// Returns the steps to send next, which are none once the move is done.
pub fn Move.batch(self) -> [Step] { @plan.steps[@sent..@batch_end] }

// Saves the next batch as the tablet's offer, and returns its number. Returns none if it would
// remove a customer that was given back since the plan, as a redraw may be counting on that copy.
pub fn Move.offer(self, edit saved: State) -> BatchNumber? {
  claim succeeds == (old saved).tablets.is_latest(@session)
  claim if succeeds {
    (result is none) == any step in @batch() {
      step is :remove(id) and saved.catalog.entrusts(@session.rep, id)
    }
  }

  claim if succeeds and result is not none {
    saved.tablets.has_offered(@session.rep, @batch())
  } else {
    identical(saved, old saved)
  }

  claim if succeeds
      and result is some(number)
      and (old saved).is_valid()
      and @agrees_with(old saved) {
    @agrees_with_catalog(saved.catalog)
      and @agrees_with_batch(saved.tablets, number, @batch_end)
      and if (old saved).tablets.are_whole() { saved.tablets.are_whole() }
  }

  // The office may have made an edit since the snapshot, but only this session can confirm a batch.
  saved.tablets.check_is_current(@session)
  if saved.tablets.confirmed_by(@session.rep) != @last_batch {
    panic("an offer has to follow the confirmed batch")
  }

  if @batch().any(step => step is :remove(id) and saved.catalog.is_entrusted_to(@session.rep, id)) {
    return none
  }

  proof safety.steps_add_up(@plan.held, @plan.steps, @sent, @batch_end)
  proof if @plan.is_sound() {
    safety.can_stop_anywhere(@plan.steps, @batch_end, @plan.held, @plan.wanted, @plan.ordered)
  }

  number = saved.tablets.offer(@session, @batch())
  prove if (old saved).is_valid() and @agrees_with(old saved) and (old saved).tablets.are_whole() {
    saved.tablets.are_whole()
  } by {
    prove every id: Id {
      saved.tablets.held_at(@session.rep, number, id) == @version_at(@batch_end, id)
    }

    prove saved.tablets.is_whole_at(@session.rep, number)
    tablets.stay_whole((old saved).tablets, saved.tablets)
  }

  number
}

// Records that the next batch was sent under this number.
pub fn Move.advance(edit self, number: BatchNumber) {
  claim @session == old @session and @max_steps == old @max_steps and @sent == old @batch_end
  claim every saved: State {
    if (old self).agrees_with_catalog(saved.catalog)
        and (old self).agrees_with_batch(saved.tablets, number, old @batch_end) {
      @agrees_with(saved)
    }
  }

  @last_batch = number
  @sent = @batch_end
  @batch_end += batches.next_size(@plan.steps[@sent..], @max_steps)
}

// If the tablet has nothing left to do, this ends the covers of its representative's customers,
// and returns the records that are kept for orders. It plans afresh, so that no redraw or revision
// can come between the plan and the end of a cover.
pub fn finish(edit saved: State, session: Session, ordered: [Id]) -> Set<Id>? {
  claim succeeds == (old saved).tablets.is_latest(session)
  claim identical(saved.tablets, (old saved).tablets)
  claim if succeeds and result is not none {
    saved.catalog.was_handed_over(session.rep, (old saved).catalog)
      and holds_own_customers(old saved, session.rep)
  } else {
    identical(saved.catalog, (old saved).catalog)
  }

  saved.tablets.check_is_current(session)
  planned = saved.plan_for(session.rep, ordered)
  if not planned.steps.is_empty() { return none }

  prove every id in saved.catalog.territory(session.rep) {
    is_complete(saved, session.rep, id, records.level_count)
  } by {
    wanted_is_complete(saved, session.rep, planned.wanted, id, records.level_count)
  }

  saved.catalog.hand_over_to(session.rep)
  planned.kept
}
