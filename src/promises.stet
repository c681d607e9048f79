// What an up-to-date move means to the representative, in terms of just the saved data. A territory
// here includes the customers that are covered.
part of moves

// `slice` has the territory's customers and all that they require. It may be the least such set.
spec fn spans_territory(slice: Set<Id>, saved: State, rep: Name) -> Bool {
  saved.catalog.is_closed(slice) and every id in saved.carried(rep) { slice.has(id) }
}

// I'm only sent a record from my territory, as the catalog has it, and not if I hold it already.
pub proof fn sends_only_what_is_missing(move: Move, saved: State, slice: Set<Id>, at: Size) {
  require move.is_up_to_date(saved) and spans_territory(slice, saved, move.session.rep)
  require at < move.batch().size
  claim if move.batch()[at] is :put(id, version) {
    slice.has(id)
      and saved.catalog.versions.row(id) == some(version)
      and saved.tablets.held(move.session.rep, id) != some(version)
  }

  Plan { steps, held, wanted, ordered, .. } = move.plan
  working_set.is_least(saved.carried(move.session.rep), wanted, saved.catalog, slice)
  safety.can_stop_anywhere(steps, move.sent + at + 1, held, wanted, ordered)
  safety.nothing_is_undone(steps, move.sent, move.sent + at, held, wanted, ordered)
}

// I'm only told to remove a record that I hold, and that no order of mine names.
pub proof fn removes_only_what_is_held(move: Move, saved: State, at: Size) {
  require move.is_up_to_date(saved) and at < move.batch().size
  claim if move.batch()[at] is :remove(id) {
    saved.tablets.held(move.session.rep, id) is not none
      and not move.ordered.has(id)
      and not saved.carried(move.session.rep).has(id)
  }

  Plan { steps, held, wanted, ordered, .. } = move.plan
  safety.can_stop_anywhere(steps, move.sent + at + 1, held, wanted, ordered)
  safety.nothing_is_undone(steps, move.sent, move.sent + at, held, wanted, ordered)
}

// When I'm told that I'm done, I hold my customers and all that they require, up to date. The
// records that are listed as kept are held too, and I hold nothing else.
pub proof fn ends_with_the_territory(move: Move, saved: State, slice: Set<Id>, id: Id) {
  spec rep = move.session.rep

  require move.is_up_to_date(saved) and move.batch().is_empty()
  require spans_territory(slice, saved, move.session.rep)

  claim if saved.carried(rep).has(id) or move.plan.kept.has(id) {
    saved.tablets.held(rep, id) is not none
  }

  claim if saved.tablets.held(rep, id) is some(version) and not move.plan.kept.has(id) {
    slice.has(id)
      and saved.catalog.versions.row(id) == some(version)
      and every link in version.links {
        saved.tablets.held(rep, link) is not none and not move.plan.kept.has(link)
      }
  }

  working_set.is_least(saved.carried(rep), move.plan.wanted, saved.catalog, slice)
}

// The tablet has confirmed its own customers. Each is up to date, and so is all that it requires.
spec fn holds_own_customers(saved: State, rep: Name) -> Bool {
  every id in saved.catalog.territory(rep) { is_complete(saved, rep, id, records.level_count) }
}

// `depth` bounds a chain of links, which is never longer than the number of kinds.
pub spec fn is_complete(saved: State, rep: Name, id: Id, depth: Int) -> Bool {
  depth <= 0
    or (saved.tablets.held(rep, id) is some(version)
      and saved.catalog.versions.row(id) == some(version)
      and every link in version.links { is_complete(saved, rep, link, depth - 1) })
}

proof fn wanted_is_complete(saved: State, rep: Name, wanted: Versions, id: Id, depth: Int) {
  require working_set.is_for(saved.carried(rep), wanted, saved.catalog) and wanted.has(id)
  require every other, version in wanted { saved.tablets.held(rep, other) == some(version) }
  claim is_complete(saved, rep, id, depth)
  decreases depth

  if depth > 0 and wanted.get(id) is some(version) {
    prove every link in version.links { is_complete(saved, rep, link, depth - 1) } by {
      wanted_is_complete(saved, rep, wanted, link, depth - 1)
    }
  }
}
