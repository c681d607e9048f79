import random { Rng }
import ./catalog
import ./records { Contents }

fn state_with_cafe() -> State {
  var saved = State {}
  _ = saved.catalog.put("customer/cafe", Contents([], []))
  saved.catalog.set_territory("ann", ["customer/cafe"])
  saved
}

test "a session that has been taken over can't plan a move, or go on with one" {
  var saved = state_with_cafe()
  first = saved.tablets.sign_in("ann")
  move = Move(saved, first, [], 3)
  expect move.can_go_on(saved, [])

  // The first would otherwise be told that it's done, on the strength of the second's batch.
  second = saved.tablets.sign_in("ann")
  number = Move(saved, second, [], 3).offer(edit saved) else panic("the move is up to date")
  expect saved.tablets.confirm(second, number) is :accepted
  expect Move(saved, first, [], 3) fails :stale_session
  expect move.can_go_on(saved, []) fails :stale_session
  expect move.offer(edit saved) fails :stale_session
}

// Each record may link to those before it that are of a lower kind.
const ids: List<Id> = [
  "picture/a",
  "picture/b",
  "product/a",
  "product/b",
  "price_list/a",
  "price_list/b",
  "customer/a",
  "customer/b",
  "customer/c",
]

fn some_of(edit rng: Rng, choices: [Id]) -> List<Id> {
  var chosen = choices.filter(_ => rng.below(2) == 0)
  rng.shuffle(edit chosen)
  chosen
}

fn revise(edit saved: State, edit rng: Rng, id: Id) {
  links = some_of(edit rng, ids.filter(link => records.may_require(id, link)))
  _ = saved.catalog.put(id, Contents(links, List.filled(rng.below(2), u8(0))))
}

fn revise_body(edit saved: State, edit rng: Rng, id: Id) {
  links = saved.catalog.version_of(id).links
  _ = saved.catalog.put(id, Contents(links, List.filled(rng.below(3), u8(0))))
}

test "a plan that's kept has the same steps left, and the same next batch, as a fresh one" (
  seed: u32,
) {
  var saved = State {}, rng = random.new(seed), ordered = List<Id>()
  for id in ids { revise(edit saved, edit rng, id) }
  ann = saved.tablets.sign_in("ann")
  var move = Move(saved, ann, ordered, 2)
  for _ in 0..100 {
    match rng.below(16) {
      0 => revise(edit saved, edit rng, ids[rng.below(ids.size)])
      1..=2 => saved.catalog.set_territory("ann", some_of(edit rng, ids[6..]))
      3 => ordered = some_of(edit rng, some_of(edit rng, ids))
      4 => while saved.tablets.start_over(ann) is :unfinished {}
      5..=8 => for id in some_of(edit rng, ids) { revise_body(edit saved, edit rng, id) }
      9 => move.forget_sent_steps()
      else => {}
    }

    fresh = Move(saved, ann, ordered, 2)
    if move.can_go_on(saved, ordered) { move.catch_up(move.news(saved)) } else { move = copy fresh }
    expect move.plan.steps[move.sent..] == fresh.plan.steps and move.batch() == fresh.batch()
    expect move.plan.kept.keys() == fresh.plan.kept.keys()
    if move.batch().is_empty() { continue }

    number = move.offer(edit saved) else panic("the move is up to date")
    move.advance(number)
    is_lost = rng.below(8) == 0
    if not is_lost { expect saved.tablets.confirm(ann, number) is :accepted }
  }
}

// Ann's customers, and the links of each record that they need.
fn basis(saved: State) -> (List<Id>, List<(Id, List<Id>)>) {
  customers = saved.catalog.customers_of("ann")
  needed = working_set.of(saved.catalog, customers)
  (copy customers, needed.map((id, version) => (copy id, copy version.links)))
}

// Planning takes as long as dozens of batches, so it mustn't be repeated without a reason.
test "a plan is kept through any edits, until one changes the territory or the links in it" (
  seed: u32,
) {
  var saved = State {}, rng = random.new(seed)
  for id in ids { revise(edit saved, edit rng, id) }
  saved.catalog.set_territory("ann", some_of(edit rng, ids[6..]))
  ann = saved.tablets.sign_in("ann")
  var move = Move(saved, ann, [], 2)
  for _ in 0..100 {
    before = basis(saved)
    customers = some_of(edit rng, ids[6..])
    match rng.below(8) {
      0 => if customers != before.0 { saved.catalog.set_territory("ann", customers) }
      1 => saved.catalog.set_territory("bob", customers)
      2 => _ = saved.catalog.put("customer/new", Contents(some_of(edit rng, ids[..6]), []))
      3 => saved.catalog.delete("customer/new") catch :missing(_) {}
      4..=5 => revise_body(edit saved, edit rng, ids[rng.below(ids.size)])
      else => revise(edit saved, edit rng, ids[rng.below(ids.size)])
    }

    is_affected = basis(saved) != before
    expect move.can_go_on(saved, []) == not is_affected
    if is_affected { move = Move(saved, ann, [], 2) }
  }
}

test "an edit still makes a plan void after the catalog has forgotten it" {
  var saved = state_with_cafe()
  ann = saved.tablets.sign_in("ann")
  move = Move(saved, ann, [], 3)
  _ = saved.catalog.put("customer/cafe", Contents([], [1]))
  for _ in 0..catalog.max_recent_edits { saved.catalog.set_territory("bob", []) }
  expect not move.can_go_on(saved, [])
}
