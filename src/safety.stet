// What it means for a list of steps to be safe for a tablet. Only proofs use this.
import ./plan { Step }
import ./records { Id, Version, Versions }
import ./working_set

// The records on a tablet, as proofs see them. The code reads them into `Versions`, which is a Map,
// and `Held.of` converts that. Proofs also need the holdings partway through a plan (`applied`),
// which the code never builds, and a spec function can edit a SpecMap but not a Map.
pub type Held = SpecMap<Id, Version>

// The version of a record that the tablet has after these steps, if it began with `held`.
pub spec fn after(held: Held, steps: [Step], id: Id) -> Version? {
  version_after(held.get(id), steps, id)
}

// The same, from the version of just that record.
pub spec fn version_after(start: Version?, steps: [Step], id: Id) -> Version? {
  last = steps.last() else return start
  match last {
    :put(changed, version) if changed == id => some(version)
    :remove(changed) if changed == id => none
    else => version_after(start, steps[..steps.size - 1], id)
  }
}

// All that the tablet holds after these steps.
pub spec fn applied(held: Held, steps: [Step]) -> Held {
  claim every id: Id { result.get(id) == after(held, steps, id) }

  last = steps.last() else return held
  earlier = applied(held, steps[..steps.size - 1])
  match last {
    :put(id, version) => earlier.with_entry(id, version)
    :remove(id) => earlier.without(id)
  }
}

// Every link leads to a record that's present, and is of a lower kind.
pub spec fn is_whole(held: Held) -> Bool {
  every id, version in held {
    every link in version.links { held.has(link) and records.may_require(id, link) }
  }
}

// Each step is due when it's taken, and the move could stop after any of them with no harm done.
pub spec fn is_safe(steps: [Step], held: Held, wanted: Versions, ordered: [Id]) -> Bool {
  last = steps.last() else return true
  earlier = steps[..steps.size - 1]
  is_safe(earlier, held, wanted, ordered)
    and is_due(last, earlier, held, wanted)
    and no_link_dangles(steps, held)
    and no_order_is_broken(steps, held, ordered)
}

pub spec fn is_due(step: Step, earlier: [Step], held: Held, wanted: Versions) -> Bool {
  match step {
    // It's wanted, the tablet doesn't have it yet, and all that precedes it is up to date.
    :put(id, version) => wanted.get(id) == some(version)
      and after(held, earlier, id) != some(version)
      and every other, current in wanted {
        if working_set.comes_before(wanted, other, id) {
          after(held, earlier, other) == some(current)
        }
      }

    // The tablet has it, it isn't wanted, and every addition and revision has arrived.
    :remove(id) => after(held, earlier, id) is not none
      and not wanted.has(id)
      and every other, current in wanted { after(held, earlier, other) == some(current) }
  }
}

pub spec fn no_link_dangles(steps: [Step], held: Held) -> Bool {
  every id: Id {
    if after(held, steps, id) is some(version) {
      every link in version.links { after(held, steps, link) is not none }
    }
  }
}

pub spec fn no_order_is_broken(steps: [Step], held: Held, ordered: [Id]) -> Bool {
  every id in ordered {
    if held.has(id) { after(held, steps, id) is not none }
  }
}

// ## Part of a plan

// Applying a batch to what the earlier steps left is the same as applying them all.
pub proof fn steps_add_up(held: Held, steps: [Step], start: Int, end: Int) {
  require 0 <= start <= end <= steps.size
  claim every id: Id {
    version_after(after(held, steps[..start], id), steps[start..end], id)
      == after(held, steps[..end], id)
  }

  decreases end

  if start < end { steps_add_up(held, steps, start, end - 1) }
}

pub spec fn links_lead_down(versions: Versions) -> Bool {
  every id, version in versions {
    every link in version.links { records.may_require(id, link) }
  }
}

// The first steps of a safe plan are safe too, and leave no version but an old or a wanted one.
pub proof fn can_stop_anywhere(
  steps: [Step],
  count: Int,
  held: Held,
  wanted: Versions,
  ordered: [Id],
) {
  require is_safe(steps, held, wanted, ordered) and 0 <= count <= steps.size
  claim is_safe(steps[..count], held, wanted, ordered)
  claim count == 0 or no_link_dangles(steps[..count], held)
  claim every id: Id {
    if after(held, steps[..count], id) is some(version) {
      held.get(id) == some(version) or wanted.get(id) == some(version)
    }
  }

  if steps.size > 0 {
    can_stop_anywhere(steps[..steps.size - 1], min(count, steps.size - 1), held, wanted, ordered)
  }
}

// A record that has its wanted version keeps it, and one that isn't wanted never arrives.
pub proof fn nothing_is_undone(
  steps: [Step],
  start: Int,
  end: Int,
  held: Held,
  wanted: Versions,
  ordered: [Id],
) {
  require is_safe(steps, held, wanted, ordered) and 0 <= start <= end <= steps.size
  claim every id: Id {
    if after(held, steps[..start], id) == wanted.get(id) {
      after(held, steps[..end], id) == wanted.get(id)
    }
  }

  decreases end

  if start < end {
    nothing_is_undone(steps, start, end - 1, held, wanted, ordered)
    can_stop_anywhere(steps, end, held, wanted, ordered)
  }
}

// A record that's held and wanted is there throughout, and one that's neither never is.
pub proof fn presence_is_kept(
  steps: [Step],
  count: Int,
  held: Held,
  wanted: Versions,
  ordered: [Id],
) {
  require is_safe(steps, held, wanted, ordered) and 0 <= count <= steps.size
  claim every id: Id {
    if held.has(id) == wanted.has(id) {
      (after(held, steps[..count], id) is not none) == held.has(id)
    }
  }

  decreases count

  if count > 0 {
    presence_is_kept(steps, count - 1, held, wanted, ordered)
    can_stop_anywhere(steps, count, held, wanted, ordered)
  }
}
