// Moves that race with each other and with the office, or that meet a failure.
import tasks
import server/scenarios
import ./model { Office, Record, Tablet }
import ./scenes { with_server }
import ./world { World }

with scenarios

// Ann holds customer/a and has an order for its product, and Bob holds customer/b. Both customers
// need picture/a.
fn two_reps() -> World {
  var world = World.empty(seed: 0)
  world.office.put("picture/a", Record { links: [], body: "v1" })
  for i, name in ["a", "b"] {
    world.office.put("product/{name}", Record { links: ["picture/a"], body: "v1" })
    world.office.put("customer/{name}", Record { links: ["product/{name}"], body: "v1" })
    world.office.assign(world.tablets[i].rep, ["customer/{name}"])
    world.tablets[i].connect()
  }

  world.settle()
  world.tablets[0].ordered = ["product/a"]
  world
}

fn swap_territories(edit office: Office) {
  office.assign("ann", ["customer/b"])
  office.assign("bob", ["customer/a"])
}

test "two tablets move at once, while the office revises records and redraws them again" {
  with_server(() => {
    var world = two_reps()
    swap_territories(edit world.office)
    before = copy world.office
    (_, after) = simulate(
      only: [],
      () => tasks.all(
        () => tasks.each(edit world.tablets, (_, tablet) => _ = tablet.sync()),
        () => {
          var office = copy before
          office.put("picture/a", Record { links: [], body: "version 2" })
          office.put("product/b", Record { links: [], body: "version 2" })
          office.assign("bob", ["customer/a", "customer/b"])
          office
        },
      ),
    )

    world.office = after
    world.settle()
  })
}

test "whatever fails during a move, it goes on from the last batch that the tablet applied" {
  with_server(() => {
    var world = two_reps()
    swap_territories(edit world.office)
    simulate(() => _ = world.tablets[0].sync())

    world.reconnect()
    world.settle()
  })
}
