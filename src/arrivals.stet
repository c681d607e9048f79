// Makes a redraw, which needn't wait for a customer that has already arrived on a new tablet.
import ./catalog { Redraw }
import ./moves { is_complete }
import ./records { Id, Name }
import ./state { State }

// The tablet has confirmed the customer and all that it needs, up to date, and hasn't let it go.
spec fn already_has(saved: State, rep: Name, id: Id) -> Bool {
  is_complete(saved, rep, id, records.level_count) and not saved.tablets.may_have_removed(rep, id)
}

spec fn works(saved: State, reps_with_tokens: Set<Text>, rep: Name) -> Bool {
  reps_with_tokens.has(rep) and not saved.tablets.stands_refused(rep)
}

// Someone who would list the customer after the redraw already has it, on a tablet that works.
spec fn has_arrived(saved: State, redraw: Redraw, reps_with_tokens: Set<Text>, id: Id) -> Bool {
  any owner: Name {
    saved.catalog.would_list(redraw, owner, id)
      and works(saved, reps_with_tokens, owner)
      and already_has(saved, owner, id)
  }
}

pub fn make_redraw(edit saved: State, redraw: Redraw, reps_with_tokens: Set<Text>) {
  spec before = old saved

  claim identical(saved.tablets, before.tablets)
  claim if fails { identical(saved, before) }

  // A customer that's taken away is leaving unless it has arrived. Earlier covers aren't judged.
  claim if succeeds and before.is_valid() {
    every rep: Name {
      every id: Id {
        saved.catalog.leaving(rep).has(id)
          == if before.catalog.would_take(redraw, rep, id) {
            not has_arrived(before, redraw, reps_with_tokens, id)
          } else {
            before.catalog.leaving(rep).has(id) and not saved.catalog.territory(rep).has(id)
          }
      }
    }
  }

  // Nobody is let off a customer unless someone who now lists it has it on a tablet that works.
  claim if before.is_valid() {
    every rep: Name {
      every id: Id {
        if before.catalog.entrusts(rep, id) and not saved.catalog.entrusts(rep, id) {
          any owner: Name {
            saved.catalog.territory(owner).has(id)
              and reps_with_tokens.has(owner)
              and not before.tablets.stands_refused(owner)
              and already_has(before, owner, id)
          }
        }
      }
    }
  }

  saved.catalog.redraw(redraw, reps_with_tokens, arrived_customers(saved, redraw, reps_with_tokens))
}

// Returns the customers that the redraw takes from someone, and that a new representative has.
fn arrived_customers(saved: State, redraw: Redraw, reps_with_tokens: Set<Text>) -> Set<Id> {
  claim if saved.catalog.is_valid() {
    every id: Id {
      result.has(id)
        == ((any rep: Name { saved.catalog.would_take(redraw, rep, id) })
          and has_arrived(saved, redraw, reps_with_tokens, id))
    }
  }

  taken = saved.catalog.taken_by(redraw)
  var arrived = Set<Id>(), last_gaps = LastGaps()
  owners = saved.catalog.possible_owners(taken, redraw)
    .filter(rep => reps_with_tokens.has(rep) and not saved.tablets.is_refused(rep))
  for rep in owners {
    invariant if saved.catalog.is_valid() {
      every id: Id {
        arrived.has(id)
          == (taken.has(id) and any owner in owners {
            not _rest.has(owner)
              and saved.catalog.would_list(redraw, owner, id)
              and already_has(saved, owner, id)
          })
      }
    }

    own = saved.catalog.customers_after(redraw, rep)
    awaited = own.filter(id => taken.has(id) and not arrived.has(id))
    arrived.extend(on_tablet(saved, rep, awaited, edit last_gaps))
  }

  arrived
}

// Where each record was last found wanting: the position of one of its links, or the one after
// them for the record itself. Tablets that are behind have mostly missed the same latest revision,
// so looking at each from where the last one failed takes about one pass for them all.
type LastGaps = Map<Id, Size>

// Returns those of these customers that the tablet has with all that they need, up to date.
fn on_tablet(saved: State, rep: Name, customers: [Id], edit last_gaps: LastGaps) -> List<Id> {
  proved require if saved.catalog.is_valid() {
    every id in customers { saved.catalog.has(id) }
  }

  claim if saved.catalog.is_valid() {
    every id: Id {
      result.has(id) == (customers.has(id) and already_has(saved, rep, id))
    }
  }

  // It may have applied a removal and not said so yet. A customer is removed before what it needs.
  in_doubt = saved.tablets.unanswered_removals(rep)
  var verdicts = Map<Id, Bool>(), found = List<Id>()
  for done, id in customers {
    invariant if saved.catalog.is_valid() {
      every other: Id {
        found.has(other) == (customers[..done].has(other) and already_has(saved, rep, other))
      }
    }

    if saved.tablets.holds(rep, id)
        and not in_doubt.has(id)
        and holds_completely(saved, rep, id, edit verdicts, edit last_gaps) {
      found.push(id)
    }
  }

  found
}

spec fn are_right(verdicts: Map<Id, Bool>, saved: State, rep: Name) -> Bool {
  if saved.catalog.is_valid() {
    every id, verdict in verdicts { verdict == is_complete(saved, rep, id, records.level_count) }
  }
}

// Returns whether the tablet holds the record with all that it needs, up to date. `verdicts` has
// this tablet's earlier answers, so a record that many customers share is looked up only once.
fn holds_completely(
  saved: State,
  rep: Name,
  id: Id,
  edit verdicts: Map<Id, Bool>,
  edit last_gaps: LastGaps,
) -> Bool {
  proved require if saved.catalog.is_valid() { saved.catalog.has(id) }
  proved require are_right(verdicts, saved, rep)
  claim are_right(verdicts, saved, rep)
  claim if saved.catalog.is_valid() { result == is_complete(saved, rep, id, records.level_count) }

  if verdicts.get(id) is some(verdict) { return verdict }

  proof if saved.catalog.is_valid() { depth_is_enough(saved, rep, id, records.level_count) }
  version = saved.catalog.version_of(id)
  count = version.links.size + 1
  first = (last_gaps.get(id) else 0) % count
  for end in first..first + count {
    invariant if saved.catalog.is_valid() {
      every i, link in version.links {
        if first <= i < end or i + count < end {
          is_complete(saved, rep, link, records.level_count)
        }
      }
    }

    invariant end < count or saved.tablets.held(rep, id) == some(version)

    at = if end < count { end } else { end - count }
    is_there = if version.links.get(at) is some(link) {
      // allow(may-not-terminate): each link leads to a lower kind, and there are four kinds.
      holds_completely(saved, rep, link, edit verdicts, edit last_gaps)
    } else {
      saved.tablets.holds_version(rep, id, version)
    }

    if not is_there {
      last_gaps[id] = at
      verdicts[id] = false
      return false
    }
  }

  verdicts[id] = true
  true
}

// Links lead to lower kinds, so following them any further than this finds nothing more.
proof fn depth_is_enough(saved: State, rep: Name, id: Id, depth: Int) {
  require saved.catalog.is_valid() and depth > records.level_of(id)
  claim is_complete(saved, rep, id, depth) == is_complete(saved, rep, id, depth + 1)
  decreases depth

  if saved.catalog.versions.row(id) is some(version) {
    prove every link in version.links {
      is_complete(saved, rep, link, depth - 1) == is_complete(saved, rep, link, depth)
    } by {
      depth_is_enough(saved, rep, link, depth - 1)
    }
  }
}
