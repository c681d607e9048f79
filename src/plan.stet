// Plans the steps that take a tablet from what it holds to what it should hold.
import ./records { Id, Version, Versions }

pub type Step = put(id: Id, version: Version) | remove(id: Id)

pub fn Step.is_removal(self) -> Bool { self is :remove(_) }

pub data Plan {
  steps: List<Step>,
  kept: Set<Id>,  // The records that stay only because an unsent order needs them.
}

// `wanted` is the working set, and `ordered` is the records that unsent orders refer to.
pub fn make(held: Versions, wanted: Versions, ordered: [Id]) -> Plan {
  kept = kept_for_orders(held, wanted, ordered)
  var steps = puts(held, wanted)
  add_removals(edit steps, held, wanted, kept)
  Plan { steps, kept }
}

fn puts(held: Versions, wanted: Versions) -> List<Step> {
  var steps = List<Step>()
  for id, version in wanted {
    if held.get(id) != some(version) { steps.push(:put(id, version)) }
  }

  steps
}

// Higher kinds go first, so that each record is removed before those that it requires.
fn add_removals(edit steps: List<Step>, held: Versions, wanted: Versions, kept: Set<Id>) {
  for level in reverse 0..records.level_count {
    for id, _ in held {
      is_leaving = not wanted.has(id) and not kept.has(id)
      if is_leaving and records.level_of(id) == level { steps.push(:remove(id)) }
    }
  }
}

fn kept_for_orders(held: Versions, wanted: Versions, ordered: [Id]) -> Set<Id> {
  var kept = Set<Id>()
  for id in ordered { keep_with_links(edit kept, held, wanted, id) }

  kept
}

// This follows the links of the version on the tablet, since the catalog's may have changed or
// gone. An order can't fetch a record that the tablet doesn't hold.
fn keep_with_links(edit kept: Set<Id>, held: Versions, wanted: Versions, id: Id) {
  if wanted.has(id) or kept.has(id) { return }

  version = held.get(id) else return
  for link in version.links { keep_with_links(edit kept, held, wanted, link) }

  kept.add(id)
}
