// Plans the steps that take a tablet from what it holds to what it should hold. soundness.stet
// defines the terms that the claims use, and differences.stet has the reasons why they hold.
part differences, soundness

import ./records { Id, Version, Versions }
import ./safety { after, Held, is_safe }
import ./working_set { links_come_first }

pub type Step = put(id: Id, version: Version) | remove(id: Id)

pub fn Step.id(self) -> read Id {
  match self {
    :put(id, _) | :remove(id) => id
  }
}

pub fn Step.is_removal(self) -> Bool { self is :remove(_) }

pub fn Step.removed_id(self) -> Id? {
  if self is :remove(id) { id } else { none }
}

// A removal has no body.
pub fn Step.body_size(self) -> Int? {
  if self is :put(_, version) { version.body_size } else { none }
}

pub type Plan {
  pub readonly steps: List<Step>,
  pub readonly kept: Set<Id>,  // The records that stay only because an unsent order needs them.
  pub readonly wanted_ids: Set<Id>,  // The records of the working set, held or not, in order.

  // What it starts from, and what it's for. The running program doesn't keep these.
  pub readonly held: ProofOnly<Held>,
  pub readonly wanted: ProofOnly<Versions>,
  pub readonly ordered: ProofOnly<List<Id>>,
}

// `wanted` is the working set, and `ordered` is the records that unsent orders refer to.
pub fn make(held: Versions, wanted: Versions, ordered: [Id]) -> Plan {
  // The code reads holdings from a Map, and the proofs from a `Held`. safety.stet says why.
  spec start = Held.of(held)

  require is_whole(held)
  proved require links_come_first(wanted)
  claim result.is_sound()
  claim identical(result.held, start) and identical(result.wanted, wanted)
  claim result.ordered == ordered

  kept = kept_for_orders(held, wanted, ordered)
  var steps = puts(held, wanted)
  add_removals(edit steps, held, wanted, kept)
  proof difference_is_safe(steps, start, wanted, kept, ordered)
  Plan {
    steps,
    kept,
    wanted_ids: Set.of(wanted.keys()),
    held: proof_only(start),
    wanted: proof_only(wanted),
    ordered: proof_only(ordered),
  }
}

// Drops the first steps, once the tablet has taken them.
pub fn Plan.skip(edit self, count: Size) {
  require count <= @steps.size
  claim @is_like(old self) and identical(@wanted, old @wanted)
  claim @steps == (old @steps)[count..]
  claim every id: Id { @held.get(id) == after(old @held, (old @steps)[..count], id) }
  claim if (old self).is_sound() and safety.links_lead_down(@wanted) { @is_sound() }

  proof if @is_sound() and safety.links_lead_down(@wanted) {
    rest_is_difference(@steps, count, @held, @wanted, @kept, @ordered)
  }

  @held = proof_only(safety.applied(@held, @steps[..count]))
  @steps.remove_range(0, count)
  if @steps.is_empty() { @steps.shrink_to_fit() }
  proof if is_difference(@steps, @held, @wanted, @kept, @ordered) {
    difference_is_safe(@steps, @held, @wanted, @kept, @ordered)
  }
}

// A wanted record's new version, and whether the tablet holds it.
pub data Revision { version: Version, is_held: Bool }

pub type Revisions = Map<Id, Revision>

// Gives the plan the steps that a new one would have, at a small part of the cost.
pub fn Plan.revise(edit self, revisions: Revisions) {
  claim @is_like(old self) and identical(@held, old @held)
  claim is_revised(@wanted, old @wanted, revisions)
  claim if (old self).is_sound() and (old self).can_take(revisions) { @is_sound() }

  spec is_fair = @is_sound() and @can_take(revisions)
  @steps.retain(step => not revisions.has(step.id()))
  spec others = @steps
  for id, revision in revisions {
    invariant @is_like(old self) and identical(@held, old @held) and identical(@wanted, old @wanted)
    invariant if is_fair { @steps.all_distinct(step => step.id()) }
    invariant every step: Step {
      @steps.has(step)
        == if revisions.get(step.id()) is some(made) {
          not _rest.has(step.id()) and not made.is_held and step == :put(step.id(), made.version)
        } else {
          others.has(step)
        }
    }

    if not revision.is_held { @steps.push(:put(id, revision.version)) }
  }

  @steps.sort_by_int(step => turn_among(@wanted_ids, step.id()))
  @wanted = proof_only(revised(@wanted, revisions))
  proof if is_fair { difference_is_safe(@steps, @held, @wanted, @kept, @ordered) }
}

// Returns the key by which steps are sorted. Puts come first, in the working set's order, and then
// removals, from the highest kind down. That's the order in which `make` builds them.
fn turn_among(wanted_ids: Set<Id>, id: Id) -> Int {
  wanted_ids.position(id) else (wanted_ids.size + records.level_count - records.level_of(id))
}

// Every link leads to a record that's present, and is of a lower kind. This is the check that runs,
// and `safety.is_whole` is the rule.
pub fn is_whole(held: Versions) -> Bool {
  every id, version in held {
    version.links.all(link => held.has(link) and records.may_require(id, link))
  }
}

// ## The steps

fn puts(held: Versions, wanted: Versions) -> List<Step> {
  claim is_in_order(result, wanted)
  claim every step: Step {
    result.has(step)
      == (step is :put(id, version)
        and wanted.get(id) == some(version)
        and held.get(id) != some(version))
  }

  var steps = List<Step>()
  for at in 0..wanted.size {
    invariant is_in_order(steps, wanted)
    invariant every step: Step {
      steps.has(step)
        == (step is :put(id, version)
          and wanted.get(id) == some(version)
          and held.get(id) != some(version)
          and turn_of(id, wanted) < at)
    }

    id = wanted.key_at(at)
    version = wanted.value_at(at)
    if held.get(id) != some(version) { steps.push(:put(id, version)) }
  }

  steps
}

// Higher kinds go first, so that each record is removed before those that it requires.
fn add_removals(edit steps: List<Step>, held: Versions, wanted: Versions, kept: Set<Id>) {
  proved require is_in_order(steps, wanted) and every step in steps { wanted.has(step.id()) }
  claim is_in_order(steps, wanted)
  claim every step: Step {
    steps.has(step)
      == ((old steps).has(step)
        or (step is :remove(id) and held.has(id) and not wanted.has(id) and not kept.has(id)))
  }

  for level in reverse 0..records.level_count {
    invariant is_in_order(steps, wanted)
    invariant every step: Step {
      steps.has(step)
        == ((old steps).has(step)
          or (step is :remove(id)
            and held.has(id)
            and not wanted.has(id)
            and not kept.has(id)
            and records.level_of(id) >= level))
    }

    for id, _ in held {
      invariant is_in_order(steps, wanted)
      invariant every step: Step {
        steps.has(step)
          == ((old steps).has(step)
            or (step is :remove(other)
              and held.has(other)
              and not wanted.has(other)
              and not kept.has(other)
              and (records.level_of(other) > level
                or (records.level_of(other) == level and not _rest.has(other)))))
      }

      if records.level_of(id) == level and not wanted.has(id) and not kept.has(id) {
        prove every step in steps {
          step.id() != id and turn_of(step.id(), wanted) <= turn_of(id, wanted)
        }

        steps.push(:remove(id))
      }
    }
  }
}

// ## Unsent orders

fn kept_for_orders(held: Versions, wanted: Versions, ordered: [Id]) -> Set<Id> {
  spec start = Held.of(held)

  claim is_kept_for(ordered, result, start, wanted)

  var kept = Set<Id>()
  for done, id in ordered {
    invariant is_kept_for(ordered[..done], kept, start, wanted)

    keep_with_links(edit kept, held, wanted, id)
  }

  kept
}

// This follows the links of the version on the tablet, since the catalog's may have changed or
// gone. An order can't fetch a record that the tablet doesn't hold.
fn keep_with_links(edit kept: Set<Id>, held: Versions, wanted: Versions, id: Id) {
  spec start = Held.of(held)

  proved require keeps_links(kept, start, wanted)
  claim keeps_links(kept, start, wanted) and stays(id, kept, start, wanted)
  claim every other in old kept { kept.has(other) }
  claim every other in kept {
    (old kept).has(other) or other == id or is_required_by(kept, start, other)
  }

  if wanted.has(id) or kept.has(id) { return }

  version = held.get(id) else return
  for done, link in version.links {
    invariant keeps_links(kept, start, wanted)
    invariant every earlier in version.links[..done] { stays(earlier, kept, start, wanted) }
    invariant every other in old kept { kept.has(other) }
    invariant every other in kept {
      (old kept).has(other) or version.links.has(other) or is_required_by(kept, start, other)
    }

    // allow(may-not-terminate): each link leads to a lower kind, and there are four kinds.
    keep_with_links(edit kept, held, wanted, link)
  }

  kept.add(id)
}
