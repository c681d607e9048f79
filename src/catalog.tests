import random
import ./batches
import ./moves { Move }
import ./state { State }

test "after 30,000 revisions, 10,000 edits at most are remembered, and only the last is sent" {
  var saved = State {}
  _ = saved.catalog.put("product/tea", Contents([], []))
  _ = saved.catalog.put("customer/cafe", Contents(["product/tea"], []))
  saved.catalog.set_territory("ann", ["customer/cafe"])
  ann = saved.tablets.sign_in("ann")
  first = Move(saved, ann, [], 3).offer(edit saved) else panic("the move is up to date")
  expect saved.tablets.confirm(ann, first) is :accepted
  finished = Move(saved, ann, [], 3)

  for i in 1..=30_000 {
    _ = saved.catalog.put("product/tea", Contents([], "v{i}".into_bytes()))
    expect saved.catalog.recent_edits.size() <= 10_000
  }

  expect not finished.can_go_on(saved, [])
  move = Move(saved, ann, [], 3)
  number = move.offer(edit saved) else panic("the move is up to date")
  expect batches.encode(saved.catalog, number, move.batch())
    == "BATCH {number} 1\nPUT product/tea 6\nv30000\n"

  expect saved.tablets.confirm(ann, number) is :accepted
  expect Move(saved, ann, [], 3).batch().is_empty()
}

test "there's room for a redraw just when it leaves the limit's worth leaving at most, or no more" (
  seed: u32,
) {
  var catalog = Catalog(), rng = random.new(seed)
  customers: List<Id> = ["customer/a", "customer/bb", "customer/ccc", "customer/dddd"]
  reps: List<Name> = ["ann", "bob", "cy"]
  for id in customers { _ = catalog.put(id, Contents([], [])) }
  catalog.set_territory("hq", customers)

  for _ in 0..20 {
    var redraw = Redraw()
    for rep in reps {
      if rng.below(2) == 0 { redraw[rep] = customers.filter(_ => rng.below(2) == 0) }
    }

    arrived = Set.of(customers.filter(_ => rng.below(4) == 0))
    before = copy catalog
    catalog.redraw(redraw, Set.of(["ann", "bob", "cy"]), arrived)

    size_before = reps.sum(rep => before.customers_leaving(rep).join("").size)
    size = reps.sum(rep => catalog.customers_leaving(rep).join("").size)
    expect before.has_room_for(redraw, arrived, limit: size)
    expect before.has_room_for(redraw, arrived, limit: max(size - 1, 0)) == (size <= size_before)
  }
}
