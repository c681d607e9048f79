// Which steps a plan has, and why any such list is safe. Only proofs use this.
part of plan

// The steps are just those that are needed, in order, between sets of records that are whole.
spec fn is_difference(
  steps: [Step],
  held: Held,
  wanted: Versions,
  kept: Set<Id>,
  ordered: [Id],
) -> Bool {
  (every step: Step { steps.has(step) == is_needed(step, held, wanted, kept) })
    and is_in_order(steps, wanted)
    and safety.is_whole(held)
    and links_come_first(wanted)
    and is_kept_for(ordered, kept, held, wanted)
}

spec fn is_needed(step: Step, held: Held, wanted: Versions, kept: Set<Id>) -> Bool {
  match step {
    :put(id, version) => wanted.get(id) == some(version) and held.get(id) != some(version)
    :remove(id) => held.has(id) and not wanted.has(id) and not kept.has(id)
  }
}

spec fn is_in_order(steps: [Step], wanted: Versions) -> Bool {
  steps.all_distinct(step => step.id())
    and steps.sorted((a, b) => turn_of(a.id(), wanted) < turn_of(b.id(), wanted))
}

// The working set comes first, in its own order, and then the other records from the highest kind.
spec fn turn_of(id: Id, wanted: Versions) -> Int {
  wanted.position(id) else (wanted.size + records.level_count - records.level_of(id))
}

// The version that the tablet should end with.
spec fn goal(id: Id, held: Held, wanted: Versions, kept: Set<Id>) -> Version? {
  if kept.has(id) { held.get(id) } else { wanted.get(id) }
}

spec fn has_step_for(id: Id, steps: [Step], count: Int) -> Bool {
  any at, step in steps { at < count and step.id() == id }
}

proof fn difference_is_safe(
  steps: [Step],
  held: Held,
  wanted: Versions,
  kept: Set<Id>,
  ordered: [Id],
) {
  require is_difference(steps, held, wanted, kept, ordered)
  claim is_safe(steps, held, wanted, ordered)
  claim every id: Id { after(held, steps, id) == goal(id, held, wanted, kept) }

  start_is_safe(steps, steps.size, held, wanted, kept, ordered)
  steps_reach_goals(steps, steps.size, held, wanted, kept, ordered)
}

// A record is as it was until its step, and is then as it should be. With no step, it's both.
proof fn steps_reach_goals(
  steps: [Step],
  count: Int,
  held: Held,
  wanted: Versions,
  kept: Set<Id>,
  ordered: [Id],
) {
  require is_difference(steps, held, wanted, kept, ordered) and 0 <= count <= steps.size
  claim every id: Id {
    after(held, steps[..count], id)
      == if has_step_for(id, steps, count) { goal(id, held, wanted, kept) } else { held.get(id) }
  }

  claim every id: Id {
    has_step_for(id, steps, steps.size) or held.get(id) == goal(id, held, wanted, kept)
  }

  decreases count

  if count > 0 {
    steps_reach_goals(steps, count - 1, held, wanted, kept, ordered)
    prove steps.has(steps[count - 1])
  } else {
    prove every id, version in wanted {
      held.get(id) == some(version) or steps.has(:put(id, version))
    }

    prove every id, _ in held { wanted.has(id) or kept.has(id) or steps.has(:remove(id)) }
  }
}

// When a step is taken, its record is as it was, and those with earlier turns are as they should
// be.
proof fn earlier_turns_are_over(
  steps: [Step],
  at: Int,
  held: Held,
  wanted: Versions,
  kept: Set<Id>,
  ordered: [Id],
) {
  require is_difference(steps, held, wanted, kept, ordered) and 0 <= at < steps.size
  claim is_needed(steps[at], held, wanted, kept)
  claim after(held, steps[..at], steps[at].id()) == held.get(steps[at].id())
  claim every id: Id {
    after(held, steps[..at], id) == goal(id, held, wanted, kept)
      or (after(held, steps[..at], id) == held.get(id)
        and turn_of(id, wanted) >= turn_of(steps[at].id(), wanted))
  }

  steps_reach_goals(steps, at, held, wanted, kept, ordered)
}

proof fn start_is_safe(
  steps: [Step],
  count: Int,
  held: Held,
  wanted: Versions,
  kept: Set<Id>,
  ordered: [Id],
) {
  require is_difference(steps, held, wanted, kept, ordered) and 0 <= count <= steps.size
  claim is_safe(steps[..count], held, wanted, ordered)
  claim safety.no_link_dangles(steps[..count], held)
  claim safety.no_order_is_broken(steps[..count], held, ordered)
  decreases count

  if count > 0 {
    start_is_safe(steps, count - 1, held, wanted, kept, ordered)
    earlier_turns_are_over(steps, count - 1, held, wanted, kept, ordered)
    step_is_safe(steps[count - 1], steps[..count - 1], held, wanted, kept, ordered)
  }
}

proof fn step_is_safe(
  step: Step,
  earlier: [Step],
  held: Held,
  wanted: Versions,
  kept: Set<Id>,
  ordered: [Id],
) {
  require safety.is_whole(held)
    and links_come_first(wanted)
    and is_kept_for(ordered, kept, held, wanted)
  require safety.no_link_dangles(earlier, held)
    and safety.no_order_is_broken(earlier, held, ordered)
  require is_needed(step, held, wanted, kept)
    and after(held, earlier, step.id()) == held.get(step.id())
  require every id: Id {
    after(held, earlier, id) == goal(id, held, wanted, kept)
      or (after(held, earlier, id) == held.get(id)
        and turn_of(id, wanted) >= turn_of(step.id(), wanted))
  }

  claim safety.is_due(step, earlier, held, wanted)
  claim safety.no_link_dangles(earlier + [step], held)
  claim safety.no_order_is_broken(earlier + [step], held, ordered)

  if step is :remove(id) {
    prove every other: Id {
      if after(held, earlier, other) is some(version) { not version.links.has(id) }
    }
  }
}

// What's left of the steps is the difference from what the first ones leave.
proof fn rest_is_difference(
  steps: [Step],
  count: Int,
  held: Held,
  wanted: Versions,
  kept: Set<Id>,
  ordered: [Id],
) {
  spec now_held = safety.applied(held, steps[..count])

  require 0 <= count <= steps.size
  require is_difference(steps, held, wanted, kept, ordered) and safety.links_lead_down(wanted)

  claim is_difference(steps[count..], now_held, wanted, kept, ordered)

  start_is_safe(steps, count, held, wanted, kept, ordered)
  steps_reach_goals(steps, count, held, wanted, kept, ordered)
  prove every step: Step {
    steps[count..].has(step) == is_needed(step, now_held, wanted, kept)
  }

  prove safety.is_whole(now_held)
  prove is_kept_for(ordered, kept, now_held, wanted)
}
