// Plans the steps that take a tablet from what it holds to what it should hold.
import ./records { Id, Version, Versions }
import ./safety { after, is_safe }
import ./working_set { links_come_first }

pub type Step = put(id: Id, version: Version) | remove(id: Id)

pub fn Step.is_removal(self) -> Bool { self is :remove(_) }

pub fn Step.removed_id(self) -> Id? {
  if self is :remove(id) { id } else { none }
}

// A removal has no body.
pub fn Step.body_size(self) -> Int? {
  if self is :put(_, version) { version.body_size } else { none }
}

pub type Plan {
  pub readonly steps: List<Step>,
  pub readonly kept: Set<Id>,  // The records that stay only because an unsent order needs them.
  pub readonly wanted_ids: Set<Id>,  // The records of the working set, held or not.

  // What it was made from.
  pub readonly held: ProofOnly<Versions>,
  pub readonly wanted: ProofOnly<Versions>,
  pub readonly ordered: ProofOnly<List<Id>>,
}
  claim is_safe(@steps, @held, @wanted, @ordered)

  // The tablet ends with exactly its working set, and what its orders need as it was.
  claim every id: Id {
    after(@held, @steps, id) == if @kept.has(id) { @held.get(id) } else { @wanted.get(id) }
  }

  claim is_kept_for(@ordered, @kept, @held, @wanted)
  claim every id: Id { @wanted_ids.has(id) == @wanted.has(id) }

// `wanted` is the working set, and `ordered` is the records that unsent orders refer to.
pub fn make(held: Versions, wanted: Versions, ordered: [Id]) -> Plan {
  require is_whole(held)
  proved require links_come_first(wanted)
  claim identical(result.held, held) and identical(result.wanted, wanted)
  claim result.ordered == ordered

  kept = kept_for_orders(held, wanted, ordered)
  var steps = puts(held, wanted, proof_only(ordered))
  add_removals(edit steps, held, wanted, kept, proof_only(ordered))
  Plan {
    steps,
    kept,
    wanted_ids: Set.of(wanted.keys()),
    held: proof_only(held),
    wanted: proof_only(wanted),
    ordered: proof_only(ordered),
  }
}

// Every link leads to a record that's present, and is of a lower kind.
pub fn is_whole(held: Versions) -> Bool {
  every id, version in held {
    version.links.all(link => held.has(link) and records.may_require(id, link))
  }
}

// ## Additions and revisions

fn puts(held: Versions, wanted: Versions, ordered: ProofOnly<List<Id>>) -> List<Step> {
  proved require is_whole(held) and links_come_first(wanted)
  claim is_safe(result, held, wanted, ordered)
  claim every id: Id {
    after(held, result, id) == (wanted.get(id) else held.get(id))
  }

  var steps = List<Step>()
  for at in 0..wanted.size {
    invariant is_safe(steps, held, wanted, ordered)
    invariant every id: Id {
      after(held, steps, id)
        == if wanted.position(id) is some(done) and done < at {
          wanted.get(id)
        } else {
          held.get(id)
        }
    }

    id = wanted.key_at(at)
    version = wanted.value_at(at)
    if held.get(id) != some(version) { steps.push(:put(id, version)) }
  }

  steps
}

// ## Removals

// Higher kinds go first, so that each record is removed before those that it requires.
fn add_removals(
  edit steps: List<Step>,
  held: Versions,
  wanted: Versions,
  kept: Set<Id>,
  ordered: ProofOnly<List<Id>>,
) {
  proved require is_whole(held) and links_come_first(wanted)
  proved require is_kept_for(ordered, kept, held, wanted)
  proved require is_safe(steps, held, wanted, ordered)
  proved require every id: Id { after(held, steps, id) == (wanted.get(id) else held.get(id)) }
  claim is_safe(steps, held, wanted, ordered)
  claim every id: Id {
    after(held, steps, id) == if kept.has(id) { held.get(id) } else { wanted.get(id) }
  }

  for level in reverse 0..records.level_count {
    invariant is_safe(steps, held, wanted, ordered)
    invariant every id: Id {
      after(held, steps, id) == version_left(id, held, wanted, kept, records.level_of(id) >= level)
    }

    for id, _ in held {
      invariant is_safe(steps, held, wanted, ordered)
      invariant every other: Id {
        after(held, steps, other) == version_left(
          other,
          held,
          wanted,
          kept,
          records.level_of(other) > level
            or (records.level_of(other) == level and not _rest.has(other)),
        )
      }

      if records.level_of(id) == level and not wanted.has(id) and not kept.has(id) {
        prove every other: Id {
          if after(held, steps, other) is some(version) { not version.links.has(id) }
        }

        proof removal_is_safe(id, steps, held, wanted, ordered)
        steps.push(:remove(id))
      }
    }
  }
}

// The version on the tablet once the puts are done, by whether the removals have reached it.
spec fn version_left(
  id: Id,
  held: Versions,
  wanted: Versions,
  kept: Set<Id>,
  is_reached: Bool,
) -> Version? {
  if wanted.has(id) { return wanted.get(id) }
  if is_reached and not kept.has(id) { none } else { held.get(id) }
}

proof fn removal_is_safe(id: Id, steps: [Step], held: Versions, wanted: Versions, ordered: [Id]) {
  require is_whole(held) and is_safe(steps, held, wanted, ordered)
  require safety.is_due(:remove(id), steps, held, wanted) and not ordered.has(id)
  require every other: Id {
    if after(held, steps, other) is some(version) { not version.links.has(id) }
  }

  claim is_safe(steps + [:remove(id)], held, wanted, ordered)

  prove safety.no_link_dangles(steps, held) and safety.no_order_is_broken(steps, held, ordered)
}

// ## Unsent orders

fn kept_for_orders(held: Versions, wanted: Versions, ordered: [Id]) -> Set<Id> {
  claim is_kept_for(ordered, result, held, wanted)

  var kept = Set<Id>()
  for done, id in ordered {
    invariant is_kept_for(ordered[..done], kept, held, wanted)

    keep_with_links(edit kept, held, wanted, id)
  }

  kept
}

// This follows the links of the version on the tablet, since the catalog's may have changed or
// gone. An order can't fetch a record that the tablet doesn't hold.
fn keep_with_links(edit kept: Set<Id>, held: Versions, wanted: Versions, id: Id) {
  proved require keeps_links(kept, held, wanted)
  claim keeps_links(kept, held, wanted) and stays(id, kept, held, wanted)
  claim every other in old kept { kept.has(other) }
  claim every other in kept {
    (old kept).has(other) or other == id or is_required_by(kept, held, other)
  }

  if wanted.has(id) or kept.has(id) { return }

  version = held.get(id) else return
  for done, link in version.links {
    invariant keeps_links(kept, held, wanted)
    invariant every earlier in version.links[..done] { stays(earlier, kept, held, wanted) }
    invariant every other in old kept { kept.has(other) }
    invariant every other in kept {
      (old kept).has(other) or version.links.has(other) or is_required_by(kept, held, other)
    }

    // allow(may-not-terminate): each link leads to a lower kind, and there are four kinds.
    keep_with_links(edit kept, held, wanted, link)
  }

  kept.add(id)
}

// `kept` is all that the orders need from outside the working set, and nothing more.
spec fn is_kept_for(ordered: [Id], kept: Set<Id>, held: Versions, wanted: Versions) -> Bool {
  keeps_links(kept, held, wanted)
    and (every id in ordered { stays(id, kept, held, wanted) })
    and (every id in kept { ordered.has(id) or is_required_by(kept, held, id) })
}

spec fn keeps_links(kept: Set<Id>, held: Versions, wanted: Versions) -> Bool {
  every id in kept {
    not wanted.has(id)
      and held.get(id) is some(version)
      and every link in version.links { stays(link, kept, held, wanted) }
  }
}

spec fn stays(id: Id, kept: Set<Id>, held: Versions, wanted: Versions) -> Bool {
  if held.has(id) { kept.has(id) or wanted.has(id) } else { true }
}

spec fn is_required_by(kept: Set<Id>, held: Versions, id: Id) -> Bool {
  any other in kept { held.get(other) is some(version) and version.links.has(id) }
}
