// What a plan promises, in the terms that its claims use. Only proofs use this.
part of plan

// A new plan is always sound, and a revised one is if it was told the truth (`can_take`).
pub spec fn Plan.is_sound(self) -> Bool {
  is_safe(@steps, @held, @wanted, @ordered)
    // The tablet ends with exactly its working set, and what its orders need as it was.
    and (every id: Id {
      after(@held, @steps, id) == if @kept.has(id) { @held.get(id) } else { @wanted.get(id) }
    })
    and is_difference(@steps, @held, @wanted, @kept, @ordered)
    and @wanted_ids.size == @wanted.size
    and every id: Id { @wanted_ids.position(id) == @wanted.position(id) }
}

// ## Revisions

// It's for the same records and the same orders.
pub spec fn Plan.is_like(self, before: Plan) -> Bool {
  identical(@wanted_ids, before.wanted_ids)
    and identical(@kept, before.kept)
    and @ordered == before.ordered
}

// Each revision keeps a wanted record's links, and is right about what the tablet holds.
pub spec fn Plan.can_take(self, revisions: Revisions) -> Bool {
  every id, revision in revisions {
    @wanted.get(id) is some(was)
      and was.links == revision.version.links
      and revision.is_held == (@held.get(id) == some(revision.version))
  }
}

// `wanted` has the records of `before` in the same order, with the revisions' versions.
pub spec fn is_revised(wanted: Versions, before: Versions, revisions: Revisions) -> Bool {
  wanted.size == before.size and every id: Id {
    wanted.position(id) == before.position(id)
      and wanted.get(id)
        == if before.has(id) and revisions.get(id) is some(revision) {
          some(revision.version)
        } else {
          before.get(id)
        }
  }
}

// This never runs. It's an ordinary function only because a spec function can't edit a Map.
fn revised(take wanted: Versions, revisions: Revisions) -> Versions {
  claim is_revised(result, old wanted, revisions)
  claim never panics
  claim terminates

  for id, edit version in wanted {
    if revisions.get(id) is some(revision) { version = revision.version }
  }

  wanted
}

// ## Unsent orders

// `kept` is all that the orders need from outside the working set, and nothing more.
spec fn is_kept_for(ordered: [Id], kept: Set<Id>, held: Held, wanted: Versions) -> Bool {
  keeps_links(kept, held, wanted)
    and (every id in ordered { stays(id, kept, held, wanted) })
    and (every id in kept { ordered.has(id) or is_required_by(kept, held, id) })
}

// Each kept record is held and isn't wanted, and all that it requires stays too.
spec fn keeps_links(kept: Set<Id>, held: Held, wanted: Versions) -> Bool {
  every id in kept {
    not wanted.has(id)
      and held.get(id) is some(version)
      and every link in version.links { stays(link, kept, held, wanted) }
  }
}

// The record isn't removed.
spec fn stays(id: Id, kept: Set<Id>, held: Held, wanted: Versions) -> Bool {
  if held.has(id) { kept.has(id) or wanted.has(id) } else { true }
}

spec fn is_required_by(kept: Set<Id>, held: Held, id: Id) -> Bool {
  any other in kept { held.get(other) is some(version) and version.links.has(id) }
}
