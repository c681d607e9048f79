// A tablet that's given another representative's token without being wiped.
import server/scenarios { kill, start }
import ./model { Tablet }
import ./samples { put_cafe_inn_and_pub }
import ./scenes { connect_tablet, put, send, set_territory, with_server }
import ./world { World }

with scenarios

// Ann has the cafe and Bob the inn. Each tablet has applied its one batch, and not confirmed it.
fn ann_and_bob() -> (Tablet, Tablet) {
  put_cafe_inn_and_pub()
  (tablet_with("ann", "customer/cafe"), tablet_with("bob", "customer/inn"))
}

fn tablet_with(rep: Str, customer: Str) -> Tablet {
  set_territory(rep, customer)
  var tablet = Tablet { rep }
  tablet.connect()
  expect tablet.apply(tablet.ask()).size == 2
  tablet
}

test "a tablet that has changed hands is refused, and can start over on the same connection" {
  with_server(() => {
    (ann, bob) = ann_and_bob()
    expect ann.ask() == "DONE" and bob.ask() == "DONE"

    unwiped = ann.in_place_of(bob)
    expect unwiped.ask() == "ERR unknown-batch"
    expect send("office", "STATUS bob") == "OK {bob.applied} 0 0"

    var wiped = Tablet { rep: "bob", session: unwiped.session }
    expect wiped.apply(wiped.ask()).keys() == ["product/ale", "customer/inn"]
    expect wiped.applied > bob.applied and wiped.ask() == "DONE"
  })
}

test "someone else's number doesn't confirm the batch on offer, or cost its tablet that batch" {
  with_server(() => {
    var (ann, bob) = ann_and_bob()
    expect ann.ask() == "DONE"

    expect ann.in_place_of(bob).ask() == "ERR unknown-batch"
    expect send("office", "STATUS bob") == "OK 0 2 0"

    bob.connect()
    expect bob.ask() == "DONE"
  })
}

test "after a restart, a number is still good only for its own representative" {
  with_server(() => {
    var (ann, bob) = ann_and_bob()
    expect ann.ask() == "DONE" and bob.ask() == "DONE"

    kill()
    start([])
    expect ann.in_place_of(bob).ask() == "ERR unknown-batch"

    ann.connect()
    expect ann.ask() == "DONE"
  })
}

test "representatives with similar names and the same territory can't use each other's numbers" {
  reps: List<Str> = ["ann", "Ann", "ann1", "rep12", "rep21"]
  with_server(reps: reps, batch_size: 1, () => {
    put_cafe_inn_and_pub()
    var tablets = reps.map(rep => Tablet { rep }), sent = List<(Text, Int)>()
    for edit tablet in tablets {
      set_territory(tablet.rep, "customer/cafe customer/inn")
      tablet.connect()
      for _ in 0..4 {
        _ = tablet.apply(tablet.ask())
        sent.push((tablet.rep, tablet.applied))
      }

      expect tablet.ask() == "DONE"
    }

    for tablet in tablets {
      for (owner, applied) in sent {
        if owner != tablet.rep {
          expect Tablet { ..tablet, applied }.ask() == "ERR unknown-batch"
        }
      }
    }

    for tablet in tablets { expect tablet.ask() == "DONE" }
  })
}

// One tablet is given the other's token, and then the rightful one signs in again.
fn World.try_changing_hands(edit self, from: Size, to: Size) {
  if @tablets[from].applied == 0 { return }  // It's empty, so anyone may start over with it.

  @office.refuse_in_place_of(@tablets[from], @tablets[to])
  @tablets[to].connect()
}

test "whenever a tablet changes hands, it's refused and the rightful one keeps its place" (
  seed: u32,
) {
  with_server(() => {
    var world = World(seed)
    for _ in 0..30 {
      if world.rng.below(3) == 0 { world.act_as_office() } else { world.act_as_tablet() }
      from = world.rng.below(2)
      world.try_changing_hands(from, 1 - from)
    }

    world.settle()
  })
}

// ## Numbers from earlier builds

// A build that counted from 1 saved these, after the steps of `ann_and_bob` and Ann's confirming.
// Every body in them is "v1".
const old_files = embed "counted_from_1/"

// Both tablets are in session 2. Ann has confirmed batch 1, and Bob's batch 1 is still on offer.
fn with_old_data(scene: fn()) {
  paths = old_files.map(file => "data/{file.0}")
  var files = List<(Str, [u8])>()
  for i, path in paths { files.push((path, old_files[i].1)) }
  with_server(files: files, () => {
    expect connect_tablet("ann") == 2 and connect_tablet("bob") == 2
    scene()
  })
}

fn number_of(batch: Str) -> Text { batch.words().get(1) else panic("not a batch: {batch}") }

test "tablets go on from an earlier build's numbers, and their next ones are protected" {
  with_old_data(() => {
    expect send("ann", "SYNC 2 1") == "DONE" and send("bob", "SYNC 2 1") == "DONE"

    set_territory("ann", "customer/cafe customer/pub")
    set_territory("bob", "customer/inn customer/pub")
    (to_ann, to_bob) = (send("ann", "SYNC 2 1"), send("bob", "SYNC 2 1"))
    (anns, bobs) = (number_of(to_ann), number_of(to_bob))
    expect to_ann == "BATCH {anns} 2\nPUT product/ale 2\nv1\nPUT customer/pub 2 product/ale\nv1"
    expect to_bob == "BATCH {bobs} 1\nPUT customer/pub 2 product/ale\nv1"

    for _ in 0..2 {  // The batches are on offer the first time, and confirmed the second.
      expect send("ann", "SYNC 2 {bobs}") == "ERR unknown-batch"
      expect send("bob", "SYNC 2 {anns}") == "ERR unknown-batch"
      expect send("ann", "SYNC 2 {anns}") == "DONE" and send("bob", "SYNC 2 {bobs}") == "DONE"
    }
  })
}

test "an earlier build's batch keeps its number if it's sent again, and not if it's replanned" {
  with_old_data(() => {
    expect number_of(send("bob", "SYNC 2 0")) == "1"

    set_territory("bob", "customer/pub")
    (anns, bobs) = (number_of(send("ann", "SYNC 2 0")), number_of(send("bob", "SYNC 2 0")))
    expect send("ann", "SYNC 2 {bobs}") == "ERR unknown-batch"
    expect send("bob", "SYNC 2 {anns}") == "ERR unknown-batch"
  })
}
