// A small catalog, on which the model's office and tablets act at random.
import random { Rng }
import server/scenarios { close }
import ./model { Office, Record, Tablet, Territories }
import ./scenes { connect_office, send }

// Each record may link to those in the rows above its own.
pub const layers: List<List<Text>> = [
  ["picture/a", "picture/b"],
  ["product/a", "product/b", "product/c"],
  ["price_list/a", "price_list/b"],
  ["customer/a", "customer/b", "customer/c"],
]

pub data World { office: Office, tablets: List<Tablet>, rng: Rng }

// The catalog is empty, and no tablet has signed in.
pub fn World.empty(seed: u32, reps: [Str] = ["ann", "bob"]) -> World {
  World { office: Office(reps), tablets: reps.map(rep => Tablet { rep }), rng: random.new(seed) }
}

// Fills the catalog, and signs the tablets in.
pub fn World.new(seed: u32, reps: [Str] = ["ann", "bob"]) -> World {
  var world = World.empty(seed, reps)
  for level, ids in layers {
    for id in ids { world.office.put(id, random_record(edit world.rng, level)) }
  }

  for edit tablet in world.tablets { tablet.connect() }
  world
}

pub fn some_of(edit rng: Rng, ids: [Text]) -> List<Text> { ids.filter(_ => rng.below(3) == 0) }

pub fn one_of(edit rng: Rng, ids: [Text]) -> Text { ids[rng.below(ids.size)] }

pub fn random_record(edit rng: Rng, level: Size) -> Record {
  links = some_of(edit rng, layers[..level].flat_map(ids => copy ids))
  Record { links: links.sorted(), body: "v{rng.below(2)}" }
}

pub fn World.act_as_office(edit self) {
  level = @rng.below(layers.size)
  id = one_of(edit @rng, layers[level])
  match @rng.below(7) {
    0 => @office.put(id, random_record(edit @rng, level))
    3..=4 => @revise_bodies()
    1 => @office.delete(id)
    2 => @redraw()
    else => {
      customers = some_of(edit @rng, layers[3]).filter(customer => @office.catalog.has(customer))
      @office.assign(@tablets[@rng.below(@tablets.size)].rep, customers)
    }
  }
}

fn World.revise_bodies(edit self) {
  for id in some_of(edit @rng, @office.catalog.keys()) {
    @office.put(id, Record { ..@office.catalog[id], body: "v{@rng.below(3)}" })
  }
}

// Names some of the representatives. Most customers go to one of them, and a few to two or none.
pub fn World.random_redraw(edit self) -> Territories {
  var reps = @tablets.map(tablet => copy tablet.rep)
  @rng.shuffle(edit reps)
  reps.truncate(reps.size - @rng.below(2))

  var territories = Territories.of(reps, rep => (copy rep, List<Text>()))
  for id in layers[3].filter(customer => @office.catalog.has(customer)) {
    for _ in 0..[0, 1, 1, 1, 1, 2][@rng.below(6)] { territories[one_of(edit @rng, reps)].push(id) }
  }

  territories
}

pub fn World.redraw(edit self) { @office.redraw(@random_redraw()) }

pub fn World.act_as_tablet(edit self) {
  edit tablet = @tablets[@rng.below(@tablets.size)]
  match @rng.below(20) {
    0 => tablet.connect()
    1 => tablet = Tablet { rep: tablet.rep, session: tablet.session }  // It's wiped.
    2..=3 => tablet.ordered = some_of(edit @rng, tablet.ordered)  // It sends most of its orders.
    4..=6 => tablet.ordered.append(some_of(edit @rng, tablet.held.keys()))
    7..=9 => _ = @office.serve(tablet)  // The batch is lost, or discarded because of a new order.
    10..=11 => tablet.finish_move(edit @office)
    else => tablet.receive(@office.serve(tablet), @office)
  }
}

pub fn World.reconnect(edit self) {
  close("office")
  connect_office()
  for edit tablet in @tablets { tablet.connect() }
}

// Only the representatives in `tablets` get a token.
pub fn World.restart(edit self) {
  @office.restart_server(@tablets.map(tablet => tablet.rep[..]))
  @reconnect()
}

// Each tablet ends its move, sends its orders, and is then left with exactly its working set.
pub fn World.settle(edit self) {
  for edit tablet in @tablets { tablet.finish_move(edit @office) }
  expect send("office", "COVERS") == "OK 0"

  for edit tablet in @tablets {
    tablet.finish_move(edit @office)
    tablet.ordered.clear()
    tablet.finish_move(edit @office)
    expect tablet.held == @office.working_set(tablet.rep)
  }
}
