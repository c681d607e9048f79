// What the saved rows say about each tablet, and how that may change. Only proofs use this.
part of tablets

spec fn Tablets.progress_of(self, rep: Name) -> Progress { @progress.row(rep) else Progress {} }

pub spec fn Tablets.is_latest(self, session: Session) -> Bool {
  @progress.row(session.rep)?.session == some(session.number)
}

pub spec fn Tablets.confirmed(self, rep: Name) -> BatchNumber { @progress_of(rep).confirmed }

pub spec fn Tablets.last_offered(self, rep: Name) -> BatchNumber { @progress_of(rep).last_offered }

pub spec fn Tablets.has_offered(self, rep: Name, steps: [Step]) -> Bool {
  @offers.row(rep) is some(offer) and offer.steps == steps
}

// The batch is the one that the tablet has confirmed, or the one that it was offered next.
pub spec fn Tablets.knows(self, rep: Name, batch: BatchNumber) -> Bool {
  batch == @confirmed(rep) or (batch == @last_offered(rep) and @offers.row(rep) is not none)
}

// The version of a record that the tablet holds, as of its confirmed batch.
pub spec fn Tablets.held(self, rep: Name, id: Id) -> Version? {
  if @confirmed(rep) == 0 { none } else { @holdings.row((rep, id)) }
}

// The version that it holds once it has applied a batch that the server knows.
pub spec fn Tablets.held_at(self, rep: Name, batch: BatchNumber, id: Id) -> Version? {
  if batch != @confirmed(rep) and @offers.row(rep) is some(offer) {
    version_after(@held(rep, id), offer.steps, id)
  } else {
    @held(rep, id)
  }
}

// The tablet has been told to remove this record, and hasn't said whether it did.
pub spec fn Tablets.may_have_removed(self, rep: Name, id: Id) -> Bool {
  not @progress_of(rep).has_discarded_removals
    and @offers.row(rep) is some(offer)
    and offer.steps.has(:remove(id))
}

// The tablet has sent a batch number that the server didn't know, and no good one since.
pub spec fn Tablets.stands_refused(self, rep: Name) -> Bool { @progress_of(rep).is_refused }

// Nothing has changed but whether the tablet stands refused.
spec fn Tablets.keeps_place(self, rep: Name, before: Tablets) -> Bool {
  identical(@offers, before.offers)
    and identical(@holdings, before.holdings)
    and @progress_of(rep)
      == Progress { ..before.progress_of(rep), is_refused: @stands_refused(rep) }
}

// Every change is proved to keep this true (`State.rules`).
pub spec fn Tablets.is_valid(self) -> Bool {
  every rep: Name {
    0 <= @confirmed(rep) <= @last_offered(rep)
      and if @offers.row(rep) is not none {
        @confirmed(rep) < @last_offered(rep) and not @has_leftovers(rep)
      }
  }
}

// Some rows are left from an unfinished `start_over`.
spec fn Tablets.has_leftovers(self, rep: Name) -> Bool {
  @confirmed(rep) == 0 and any id: Id { @holdings.row((rep, id)) is not none }
}

// A batch's number stands for the same steps and the same holdings for ever, though the server may
// forget it. A session's number isn't used again either.
pub spec fn Tablets.follows(self, earlier: Tablets) -> Bool {
  every rep: Name {
    @progress_of(rep).session >= earlier.progress_of(rep).session
      and @last_offered(rep) >= earlier.last_offered(rep)
      and @keeps_offer(rep, earlier)
      and @keeps_holdings(rep, earlier)
  }
}

spec fn Tablets.keeps_offer(self, rep: Name, earlier: Tablets) -> Bool {
  if @offers.row(rep) is not none and @last_offered(rep) == earlier.last_offered(rep) {
    @offers.row(rep) == earlier.offers.row(rep)
  }
}

spec fn Tablets.keeps_holdings(self, rep: Name, earlier: Tablets) -> Bool {
  every batch: BatchNumber {
    if @knows(rep, batch) and 0 < batch <= earlier.last_offered(rep) {
      earlier.knows(rep, batch)
        and every id: Id { @held_at(rep, batch, id) == earlier.held_at(rep, batch, id) }
    }
  }
}

// After any batch that the server knows, each link leads to a held record of a lower kind.
pub spec fn Tablets.are_whole(self) -> Bool {
  every rep: Name {
    every batch: BatchNumber {
      if @knows(rep, batch) { @is_whole_at(rep, batch) }
    }
  }
}

pub spec fn Tablets.is_whole_at(self, rep: Name, batch: BatchNumber) -> Bool {
  every id: Id {
    if @held_at(rep, batch, id) is some(version) {
      every link in version.links {
        @held_at(rep, batch, link) is not none and records.may_require(id, link)
      }
    }
  }
}

// No change can break a tablet's holdings, except by offering it a new batch that would.
// `Move.offer` proves that its batches don't.
pub proof fn stay_whole(earlier: Tablets, later: Tablets) {
  require earlier.are_whole() and later.is_valid() and later.follows(earlier)
  require every rep: Name {
    every batch: BatchNumber {
      if later.knows(rep, batch) and batch > earlier.last_offered(rep) {
        later.is_whole_at(rep, batch)
      }
    }
  }

  claim later.are_whole()
}

// So the check in `plan.make` passes.
pub proof fn can_be_planned_from(tablets: Tablets, rep: Name, held: Versions) {
  require tablets.are_whole() and every id: Id { held.get(id) == tablets.held(rep, id) }
  claim plan.is_whole(held)

  prove tablets.is_whole_at(rep, tablets.confirmed(rep))
}

// What each method promises: it keeps the rules above, and leaves every other tablet alone.
pub spec fn Tablets.is_fair_change(self, rep: Name, before: Tablets) -> Bool {
  @changes_only(rep, before) and if before.is_valid() { @is_valid() and @follows(before) }
}

spec fn Tablets.changes_only(self, rep: Name, before: Tablets) -> Bool {
  every other: Name {
    if other != rep {
      identical(@progress.row(other), before.progress.row(other))
        and identical(@offers.row(other), before.offers.row(other))
        and every id: Id {
          identical(@holdings.row((other, id)), before.holdings.row((other, id)))
        }
    }
  }
}
