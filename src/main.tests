// Starting up, whole moves against the tablet and the office in model.tests, and privacy.
import random { Rng }
import tasks
import server/scenarios { close, power_loss, run_command, set_disk_fault, start, wait }
import ./model { Office, Record, Tablet, Territories }
import ./scenes { connect_office, send, with_server }

with scenarios

// ## Starting up

test "the server doesn't start if a token is shared, or a tablet's name is invalid" {
  (tablet_tokens, reason) = each(
    ("ann:tablet-token-of-ann,bob:{scenes.office_token}", "one of the office's tokens"),
    ("ann:tablet-token-of-ann,bob:tablet-token-of-ann", "no token can be repeated"),
    ("ann:tablet-token-of-ann,b/o:tablet-token-of-bob", "a name in TABLET_TOKENS"),
    ("{"a".repeat(65)}:tablet-token-of-ann", "a name in TABLET_TOKENS"),
  )
  scenarios.run(main, autostart: false, () => {
    run = run_command(
      "OFFICE_TOKENS=office:{scenes.office_token} TABLET_TOKENS={tablet_tokens} --listen=127.0.0.1:8090"
    )
    expect run.exit_code == 2 and run.stdout == ""
    expect run.stderr.contains(reason)
  })
}

// ## Moves

// Each record may link to those in the rows above its own.
const layers: List<List<Text>> = [
  ["picture/a", "picture/b"],
  ["product/a", "product/b", "product/c"],
  ["price_list/a", "price_list/b"],
  ["customer/a", "customer/b", "customer/c"],
]

type World { office: Office, tablets: List<Tablet>, rng: Rng }

// The catalog is empty, and no tablet has signed in.
fn World.empty(seed: u32, reps: [Str] = ["ann", "bob"]) -> World {
  World { office: Office(reps), tablets: reps.map(rep => Tablet { rep }), rng: random.new(seed) }
}

// Fills the catalog, and signs the tablets in.
fn World.new(seed: u32, reps: [Str] = ["ann", "bob"]) -> World {
  var world = World.empty(seed, reps)
  for level, ids in layers {
    for id in ids { world.office.put(id, random_record(edit world.rng, level)) }
  }

  for edit tablet in world.tablets { tablet.connect() }
  world
}

fn some_of(edit rng: Rng, ids: [Text]) -> List<Text> { ids.filter(_ => rng.below(3) == 0) }

fn one_of(edit rng: Rng, ids: [Text]) -> Text { ids[rng.below(ids.size)] }

fn random_record(edit rng: Rng, level: Size) -> Record {
  links = some_of(edit rng, layers[..level].flat_map(ids => copy ids))
  Record { links: links.sorted(), body: "v{rng.below(2)}" }
}

fn World.act_as_office(edit self) {
  level = @rng.below(layers.size)
  id = one_of(edit @rng, layers[level])
  match @rng.below(7) {
    0 => @office.put(id, random_record(edit @rng, level))
    3..=4 => @revise_bodies()
    1 => @office.delete(id)
    2 => @redraw()
    else => {
      customers = some_of(edit @rng, layers[3]).filter(customer => @office.catalog.has(customer))
      @office.assign(@tablets[@rng.below(@tablets.size)].rep, customers)
    }
  }
}

fn World.revise_bodies(edit self) {
  for id in some_of(edit @rng, @office.catalog.keys()) {
    @office.put(id, Record { ..@office.catalog[id], body: "v{@rng.below(3)}" })
  }
}

// Names some of the representatives. Most customers go to one of them, and a few to two or none.
fn World.random_redraw(edit self) -> Territories {
  var reps = @tablets.map(tablet => copy tablet.rep)
  @rng.shuffle(edit reps)
  reps.truncate(reps.size - @rng.below(2))

  var territories = Territories.of(reps, rep => (copy rep, List<Text>()))
  for id in layers[3].filter(customer => @office.catalog.has(customer)) {
    for _ in 0..[0, 1, 1, 1, 1, 2][@rng.below(6)] { territories[one_of(edit @rng, reps)].push(id) }
  }

  territories
}

fn World.redraw(edit self) { @office.redraw(@random_redraw()) }

fn World.act_as_tablet(edit self) {
  edit tablet = @tablets[@rng.below(@tablets.size)]
  match @rng.below(20) {
    0 => tablet.connect()
    1 => tablet = Tablet { rep: tablet.rep, session: tablet.session }  // It's wiped.
    2..=3 => tablet.ordered = some_of(edit @rng, tablet.ordered)  // It sends most of its orders.
    4..=6 => tablet.ordered.append(some_of(edit @rng, tablet.held.keys()))
    7..=9 => _ = @office.serve(tablet)  // The batch is lost, or discarded because of a new order.
    10..=11 => tablet.finish_move(edit @office)
    else => tablet.receive(@office.serve(tablet), @office)
  }
}

fn World.reconnect(edit self) {
  close("office")
  connect_office()
  for edit tablet in @tablets { tablet.connect() }
}

// Each tablet ends its move, sends its orders, and is then left with exactly its working set.
fn World.settle(edit self) {
  for edit tablet in @tablets { tablet.finish_move(edit @office) }
  expect send("office", "COVERS") == "OK 0"

  for edit tablet in @tablets {
    tablet.finish_move(edit @office)
    tablet.ordered.clear()
    tablet.finish_move(edit @office)
    expect tablet.held == @office.working_set(tablet.rep)
  }
}

test "the rules hold through any mix of edits, redraws, orders, lost batches and restarts" (
  seed: u32,
) {
  with_server(() => {
    var world = World(seed)
    for _ in 0..80 {
      match world.rng.below(60) {
        0 => world.restart()
        1..=20 => world.act_as_office()
        else => world.act_as_tablet()
      }
    }

    world.settle()
  })
}

test "among three representatives, covers begin and end just when they should" (seed: u32) {
  reps: List<Str> = ["ann", "bob", "cy"]
  with_server(reps: reps, () => {
    var world = World(seed, reps)
    for _ in 0..60 {
      match world.rng.below(8) {
        0 => world.act_as_office()
        1 => world.redraw()
        else => world.act_as_tablet()
      }

      world.office.check_covers()
    }

    world.settle()
  })
}

// Takes some customers from one representative and gives them to nobody, so it rests on the others.
fn World.shrink_territory(edit self) {
  rep = @tablets[@rng.below(@tablets.size)].rep
  @office.redraw(Map.of_pairs([(copy rep, some_of(edit @rng, @office.own(rep)))]))
  @office.check_covers()
}

// Restarts the server without one tablet's token for a redraw, and then gives the token back.
fn World.redraw_without_one_token(edit self) {
  locked_out = @tablets.remove(@rng.below(@tablets.size))
  @restart()
  @shrink_territory()

  @tablets.push(locked_out)
  @restart()
}

// Only the representatives in `tablets` get a token.
fn World.restart(edit self) {
  @office.restart_server(@tablets.map(tablet => tablet.rep[..]))
  @reconnect()
}

test "whichever tablets are out of action, a redraw counts on just those that work" (seed: u32) {
  reps: List<Str> = ["ann", "bob", "cy"]
  with_server(reps: reps, () => {
    var world = World(seed, reps)
    for _ in 0..3 {
      for rep in reps {
        world.office.assign(rep, layers[3].filter(_ => world.rng.below(4) > 0))
      }

      world.settle()
      for _ in 0..10 {
        match world.rng.below(10) {
          0 => world.redraw_without_one_token()
          1..=2 => world.office.refuse(world.tablets[world.rng.below(3)])
          3..=4 => world.shrink_territory()
          else => world.act_as_tablet()
        }
      }
    }

    world.settle()
  })
}

// Each tablet confirms its last batch, and applies the next or loses it.
fn take_turns(edit tablets: [Tablet], loses_batch: [Bool]) {
  tasks.each(edit tablets, (i, tablet) => {
    _ = if loses_batch[i] { tablet.ask() } else { tablet.take_batch() }
  })
}

// This looks only at what's on the tablets, and not at the model's rule for covers. The disk is
// slow, so each redraw is made in the middle of the tablets' requests, or just before or after.
test "no mix of redraws and unconfirmed batches takes a customer off every tablet" (seed: u32) {
  reps: List<Str> = ["ann", "bob", "cy"]
  with_server(reps: reps, () => {
    var world = World(seed, reps)
    world.office.assign("ann", layers[3])
    world.settle()

    var tablets = copy world.tablets
    set_disk_fault(:slow(100ms))
    for _ in 0..40 {
      words = world.random_redraw().map((rep, customers) => "{rep} {customers.join(" ")}")
      loses_batch = reps.map(_ => world.rng.below(5) == 0)
      delay = Duration.from_ms(world.rng.below(300))
      (_, reply) = tasks.all(
        () => take_turns(edit tablets, loses_batch),
        () => {
          wait(delay)
          send("office", "REDRAW {words.join(" ")}")
        },
      )
      expect reply == "OK" or reply.starts_with("ERR orphan")
      expect layers[3].all(id => tablets.any(tablet => tablet.held.has(id)))
    }

    set_disk_fault(:ok)
  })
}

// One tablet is given the other's token, and then the rightful one signs in again.
fn World.try_changing_hands(edit self, from: Size, to: Size) {
  if @tablets[from].applied == 0 { return }  // It's empty, so anyone may start over with it.

  @office.refuse_in_place_of(@tablets[from], @tablets[to])
  @tablets[to].connect()
}

test "whenever a tablet changes hands, it's refused and the rightful one keeps its place" (
  seed: u32,
) {
  with_server(() => {
    var world = World(seed)
    for _ in 0..30 {
      if world.rng.below(3) == 0 { world.act_as_office() } else { world.act_as_tablet() }
      from = world.rng.below(2)
      world.try_changing_hands(from, 1 - from)
    }

    world.settle()
  })
}

// Ann holds customer/a and has an order for its product, and Bob holds customer/b. Both customers
// need picture/a.
fn two_reps() -> World {
  var world = World.empty(seed: 0)
  world.office.put("picture/a", Record { links: [], body: "v1" })
  for i, name in ["a", "b"] {
    world.office.put("product/{name}", Record { links: ["picture/a"], body: "v1" })
    world.office.put("customer/{name}", Record { links: ["product/{name}"], body: "v1" })
    world.office.assign(world.tablets[i].rep, ["customer/{name}"])
    world.tablets[i].connect()
  }

  world.settle()
  world.tablets[0].ordered = ["product/a"]
  world
}

fn swap_territories(edit office: Office) {
  office.assign("ann", ["customer/b"])
  office.assign("bob", ["customer/a"])
}

// Applies batches until the move ends, or a request gets no batch.
fn apply_batches(edit tablet: Tablet) {
  loop {
    reply = tablet.ask()
    if not reply.starts_with("BATCH ") { return }
    _ = tablet.apply(reply)
  }
}

test "two tablets move at once, while the office revises records and redraws them again" {
  with_server(() => {
    var world = two_reps()
    swap_territories(edit world.office)
    before = copy world.office
    (_, after) = simulate(
      only: [],
      () => tasks.all(
        () => tasks.each(edit world.tablets, (_, tablet) => apply_batches(edit tablet)),
        () => {
          var office = copy before
          office.put("picture/a", Record { links: [], body: "version 2" })
          office.put("product/b", Record { links: [], body: "version 2" })
          office.assign("bob", ["customer/a", "customer/b"])
          office
        },
      ),
    )

    world.office = after
    world.settle()
  })
}

test "whatever fails during a move, it goes on from the last batch that the tablet applied" {
  with_server(() => {
    var world = two_reps()
    swap_territories(edit world.office)
    simulate(() => apply_batches(edit world.tablets[0]))

    world.reconnect()
    world.settle()
  })
}

// ## What a tablet can learn

// Ann's side of this is the same with secrets and without. Returns each reply that she got.
fn replies_to_ann(seed: u32, has_secrets: Bool) -> List<Text> {
  var replies = List<Text>()
  with_server(reps: ["ann", "bob", "cy"], () => {
    var world = World(seed), secrets_rng = random.new(seed +% 1)
    for _ in 0..20 {
      world.change_what_ann_needs()
      open = copy world.office.catalog
      if has_secrets { world.make_secrets(edit secrets_rng) }
      replies.push(world.probe_as_ann())

      // Her territory may take in these records next, so they're put back.
      for id, record in open {
        if world.office.catalog[id] != record { world.office.put(id, record) }
      }
    }

    replies.push(send("ann", "SYNC 1 999"))
    replies.push(send("again", "TABLET {scenes.token_of("ann")}"))
  })

  replies
}

fn World.change_what_ann_needs(edit self) {
  level = @rng.below(layers.size)
  match @rng.below(6) {
    0 => @office.put(one_of(edit @rng, layers[level]), random_record(edit @rng, level))
    1..=2 => @office.assign("ann", some_of(edit @rng, layers[3]))
    3 => @tablets[0].ordered = some_of(edit @rng, @tablets[0].held.keys())
    4 => @redraw_ann(some_of(edit @rng, layers[3]))
    else => {}
  }
}

// Bob first gives up the customers that Ann is to lose, since she may learn when a cover ends.
fn World.redraw_ann(edit self, customers: List<Text>) {
  lost = @office.own("ann").filter(id => not customers.has(id))
  if @office.own("bob").any(id => lost.has(id)) {
    @office.assign("bob", @office.own("bob").filter(id => not lost.has(id)))
  }

  @office.redraw(Map.of_pairs([("ann", customers), ("cy", layers[3])]))
}

// Revises records outside Ann's territory, even those that she still holds. Bob has a customer of
// his own, which may share her records. He has none that's leaving her, since she may learn when a
// cover ends.
fn World.make_secrets(edit self, edit rng: Rng) {
  visible = @office.next_working_set(@tablets[0])
  for level, ids in layers {
    for id in some_of(edit rng, ids) {
      if not visible.has(id) {
        @office.put(id, Record { ..random_record(edit rng, level), body: "a secret" })
      }
    }
  }

  @office.put("customer/secret", random_record(edit rng, 3))
  customers = some_of(edit rng, layers[3]).filter(id => not @office.is_leaving(id, "ann"))
  @office.assign("bob", customers + ["customer/secret"])
  @tablets[1].connect()
  @tablets[1].finish_move(edit @office)
}

// Ann also claims to have orders for records that she doesn't hold.
fn World.probe_as_ann(edit self) -> Text {
  edit ann = @tablets[0]
  guesses = layers.flat_map(ids => some_of(edit @rng, ids)).filter(id => not ann.held.has(id))
  reply = @office.serve(Tablet { ..ann, ordered: ann.ordered + guesses + ["customer/secret"] })
  if reply.starts_with("BATCH ") and @rng.below(5) > 0 { _ = ann.apply(reply) }
  reply
}

test "a tablet's replies are the same whatever lies outside its territory, or other tablets do" (
  seed: u32,
) {
  expect replies_to_ann(seed, has_secrets: true) == replies_to_ann(seed, has_secrets: false)
}
