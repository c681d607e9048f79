// What the server knows of each tablet: the records that it has confirmed, and the batch that it
// may have applied since.
part ledger

import sha256
import server/store
import ./plan { Step }
import ./records { Id, Name, Version, Versions }
import ./rejection { Rejection }
import ./safety { version_after }

// A representative's batches count up from `first_batch`, and 0 stands for an empty tablet.
pub type BatchNumber = Int

// Each name has its own place to start, out of 2^51, so a tablet that has changed hands sends a
// number that the server doesn't know. Handing out places in turn would reveal other tablets.
pub fn first_batch(rep: Name) -> BatchNumber {
  // That's far above any number that was counted from 1, and leaves 2^52 batches below 2^53.
  claim 1 << 51 <= result < 1 << 52

  hash = sha256.sha256(rep).be64(0) else panic("a hash has 32 bytes")
  (1 << 51) + Int(hash >> 13)
}

// Only a tablet's latest sign-in may act for it. Otherwise a request that was delayed on an old
// connection could replace a batch that the tablet has already applied.
pub data Session { rep: Name, number: Int }

data Progress {
  session: Int = 0,
  confirmed: BatchNumber = 0,
  last_offered: BatchNumber = 0,

  // The tablet has asked again without applying the removals on offer. So it won't apply them
  // unless they're sent again.
  has_discarded_removals: Bool = false,

  // Its last request had a batch number that the server doesn't know, so it may hold anything.
  is_refused: Bool = false,
}

// A batch that has been sent and not confirmed. Its number is its tablet's `last_offered`.
data Offer { steps: List<Step> }

pub type Tablets {
  progress: store.Table<Name, Progress> = store.Table(),
  offers: store.Table<Name, Offer> = store.Table(),

  // These have their own links, since the catalog's may have changed since they were sent.
  holdings: store.Table<(Name, Id), Version, store.OnDisk> = store.Table(),
}

pub Tablets is store.Tables

pub fn Tablets.new() -> Tablets { Tablets {} }

pub fn Tablets.sign_in(edit self, rep: Name) -> Session {
  claim @is_latest(result) and not (old self).is_latest(result)
  claim result.rep == rep and @is_fair_change(rep, old self)
  claim every batch: BatchNumber { @knows(rep, batch) == (old self).knows(rep, batch) }
  claim every id: Id {
    @may_have_removed(rep, id) == (old self).may_have_removed(rep, id)
  }

  claim @stands_refused(rep) == (old self).stands_refused(rep)

  var progress = @progress.get(rep) else Progress {}
  progress.session += 1
  @progress.put(rep, progress)
  Session { rep, number: progress.session }
}

fn Tablets.progress_in(self, session: Session) -> Progress {
  progress = @progress.get(session.rep) else fail Rejection.stale_session
  if progress.session != session.number { fail Rejection.stale_session }
  progress
}

// A request that changes nothing doesn't have to wait for the disk.
fn Tablets.set_progress(edit self, rep: Name, progress: Progress) {
  if @progress.get(rep) != some(progress) { @progress.put(rep, progress) }
}

pub fn Tablets.is_current(self, session: Session) -> Bool {
  claim result == @is_latest(session)

  @progress.get(session.rep)?.session == some(session.number)
}

pub fn Tablets.check_is_current(self, session: Session) {
  claim succeeds == @is_latest(session)

  _ = @progress_in(session)
}

pub fn Tablets.confirmed_by(self, rep: Name) -> BatchNumber {
  claim result == @confirmed(rep)

  @progress.get(rep)?.confirmed else 0
}

pub fn Tablets.is_refused(self, rep: Name) -> Bool {
  claim result == @stands_refused(rep)

  @progress.get(rep)?.is_refused == some(true)
}

// Returns whether the tablet held this record after its last confirmed batch.
pub fn Tablets.holds(self, rep: Name, id: Id) -> Bool {
  claim result == (@held(rep, id) is not none)

  @confirmed_by(rep) != 0 and @holdings.has((rep, id))
}

pub fn Tablets.holds_version(self, rep: Name, id: Id, version: Version) -> Bool {
  claim result == (@held(rep, id) == some(version))

  @confirmed_by(rep) != 0 and @holdings.get((rep, id)) == some(version)
}

// Returns what the tablet held after its last confirmed batch.
pub fn Tablets.held_by(self, rep: Name) -> Versions {
  claim every id: Id { result.get(id) == @held(rep, id) }

  var held = Versions()
  if @confirmed_by(rep) == 0 { return held }  // Any rows are left from an unfinished `start_over`.

  for row in @holdings.all().under(rep) {
    invariant every id: Id {
      if _rest.rows_left().has((rep, id)) {
        held.get(id) is none
          and identical(_rest.rows_left().get((rep, id)), @holdings.row((rep, id)))
      } else {
        identical(held.get(id), @holdings.row((rep, id)))
      }
    }

    invariant every key: (Name, Id) {
      if _rest.rows_left().has(key) { key.0 == rep }
    }

    held[row.key().1] = row.value()
  }

  held
}

// Returns the records that the tablet has been told to remove, if it hasn't said whether it did.
pub fn Tablets.unanswered_removals(self, rep: Name) -> Set<Id> {
  claim every id: Id { result.has(id) == @may_have_removed(rep, id) }

  if @progress.get(rep)?.has_discarded_removals == some(true) { return Set() }

  offer = @offers.get(rep) else return Set()
  Set.of(offer.steps.filter_map(step => step.removed_id()))
}

pub type Confirmation = accepted | refused

// Records that `applied` is the last batch that the tablet has applied. It's safe to repeat. If the
// server doesn't know that batch, this only records the refusal.
pub fn Tablets.confirm(edit self, session: Session, applied: BatchNumber) -> Confirmation {
  claim succeeds == (old self).is_latest(session)
  claim if fails { identical(self, old self) }
  claim if succeeds {
    (result is :accepted) == (old self).knows(session.rep, applied)
      and @stands_refused(session.rep) == (result is :refused)
      and if result is :accepted {
        @confirmed(session.rep) == applied
      } else {
        @keeps_place(session.rep, old self)
      }
  }

  claim @is_fair_change(session.rep, old self)

  // That answers any removals that it was sent.
  claim if succeeds and result is :accepted {
    every id: Id { not @may_have_removed(session.rep, id) }
  }

  // The holdings become the old ones, with just the steps that were offered under that number.
  claim if succeeds and result is :accepted and (old self).is_valid() {
    every id: Id {
      @held(session.rep, id) == (old self).held_at(session.rep, applied, id)
    }
  }

  progress = @progress_in(session)
  if applied == progress.confirmed {
    @stay_at_confirmed(session.rep, progress)
    :accepted
  } else if applied == progress.last_offered and @offers.get(session.rep) is some(offer) {
    @apply_steps(session.rep, offer.steps)
    @offers.remove(session.rep)
    @set_progress(session.rep, Progress { ..progress, confirmed: applied, is_refused: false })
    :accepted
  } else {
    @set_progress(session.rep, Progress { ..progress, is_refused: true })
    :refused
  }
}

// The tablet has asked again from its confirmed batch, so it has discarded any removals on offer.
fn Tablets.stay_at_confirmed(edit self, rep: Name, progress: Progress) {
  has_discarded_removals =
    progress.has_discarded_removals or not @unanswered_removals(rep).is_empty()
  @set_progress(rep, Progress { ..progress, has_discarded_removals, is_refused: false })
}

fn Tablets.apply_steps(edit self, rep: Name, steps: [Step]) {
  for done, step in steps {
    invariant every other: Name {
      every id: Id {
        identical(
          @holdings.row((other, id)),
          if other == rep {
            version_after((old @holdings).row((other, id)), steps[..done], id)
          } else {
            (old @holdings).row((other, id))
          },
        )
      }
    }

    match step {
      :put(id, version) => @holdings.put((rep, id), version)
      :remove(id) => @holdings.remove((rep, id))
    }
  }
}

pub type Wipe = finished | unfinished

// Records that the tablet is empty, as it is when it's new or has been wiped. This forgets
// `max_rows` of its records at most, so call it until it's `finished`, before making an offer.
pub fn Tablets.start_over(edit self, session: Session, max_rows: Size = 5_000) -> Wipe {
  claim succeeds == (old self).is_latest(session)
  claim if succeeds {
    @confirmed(session.rep) == 0 and not @stands_refused(session.rep)
  }

  claim if succeeds and result is :finished { not @has_leftovers(session.rep) }
  claim @is_fair_change(session.rep, old self)

  progress = @progress_in(session)
  if progress.confirmed != 0 { @offers.remove(session.rep) }
  @set_progress(session.rep, Progress { ..progress, confirmed: 0, is_refused: false })
  forgotten = @holdings.remove_range(:under(session.rep), max_rows)
  if forgotten.size < max_rows { :finished } else { :unfinished }
}

// Makes these steps the batch that follows the confirmed one, and returns its number. A batch
// that's sent again keeps its number, and a different one never gets a number that was used.
pub fn Tablets.offer(edit self, session: Session, steps: [Step]) -> BatchNumber {
  claim succeeds == (old self).is_latest(session)
  claim @confirmed(session.rep) == (old self).confirmed(session.rep)
  claim @stands_refused(session.rep) == (old self).stands_refused(session.rep)
  claim @is_fair_change(session.rep, old self)
  claim if succeeds {
    @has_offered(session.rep, steps)
      and result == @last_offered(session.rep)
      and (result > (old self).last_offered(session.rep))
        == not (old self).has_offered(session.rep, steps)
  }

  // Its removals are unanswered, even if the tablet has discarded them before.
  claim if succeeds {
    every id: Id { @may_have_removed(session.rep, id) == steps.has(:remove(id)) }
  }

  // A new number is the next of this representative's own, whatever the last one was.
  claim if succeeds and not (old self).has_offered(session.rep, steps) {
    result == max((old self).last_offered(session.rep) + 1, first_batch(session.rep))
  }

  // The number stands for the confirmed holdings, with just these steps.
  claim if succeeds and (old self).is_valid() {
    every id: Id {
      @held_at(session.rep, result, id)
        == version_after((old self).held(session.rep, id), steps, id)
    }
  }

  var progress = @progress_in(session)
  if progress.confirmed == 0 and @holdings.count_under(session.rep) > 0 {
    panic("starting over has to finish before an offer")
  }

  if progress.has_discarded_removals {
    progress.has_discarded_removals = false
    @progress.put(session.rep, progress)
  }

  offer = Offer { steps }
  if @offers.get(session.rep) == some(offer) { return progress.last_offered }

  // Earlier builds counted from 1, so a tablet that they filled also jumps to its own numbers.
  number = max(progress.last_offered + 1, first_batch(session.rep))
  @offers.put(session.rep, offer)
  @progress.put(session.rep, Progress { ..progress, last_offered: number })
  number
}
