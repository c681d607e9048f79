// What a tablet can learn from its replies.
import random { Rng }
import server/scenarios
import ./model { Record, Tablet }
import ./scenes { send, with_server }
import ./world { layers, one_of, random_record, some_of, World }

with scenarios

// Ann's side of this is the same with secrets and without. Returns each reply that she got.
fn replies_to_ann(seed: u32, has_secrets: Bool) -> List<Text> {
  var replies = List<Text>()
  with_server(reps: ["ann", "bob", "cy"], () => {
    var world = World(seed), secrets_rng = random.new(seed +% 1)
    for _ in 0..20 {
      world.change_what_ann_needs()
      open = copy world.office.catalog
      if has_secrets { world.make_secrets(edit secrets_rng) }
      replies.push(world.probe_as_ann())

      // Her territory may take in these records next, so they're put back.
      for id, record in open {
        if world.office.catalog[id] != record { world.office.put(id, record) }
      }
    }

    replies.push(send("ann", "SYNC 1 999"))
    replies.push(send("again", "TABLET {scenes.token_of("ann")}"))
  })

  replies
}

fn World.change_what_ann_needs(edit self) {
  level = @rng.below(layers.size)
  match @rng.below(6) {
    0 => @office.put(one_of(edit @rng, layers[level]), random_record(edit @rng, level))
    1..=2 => @office.assign("ann", some_of(edit @rng, layers[3]))
    3 => @tablets[0].ordered = some_of(edit @rng, @tablets[0].held.keys())
    4 => @redraw_ann(some_of(edit @rng, layers[3]))
    else => {}
  }
}

// Bob first gives up the customers that Ann is to lose, since she may learn when a cover ends.
fn World.redraw_ann(edit self, customers: List<Text>) {
  lost = @office.own("ann").filter(id => not customers.has(id))
  if @office.own("bob").any(id => lost.has(id)) {
    @office.assign("bob", @office.own("bob").filter(id => not lost.has(id)))
  }

  @office.redraw(Map.of_pairs([("ann", customers), ("cy", layers[3])]))
}

// Revises records outside Ann's territory, even those that she still holds. Bob has a customer of
// his own, which may share her records. He has none that's leaving her, since she may learn when a
// cover ends.
fn World.make_secrets(edit self, edit rng: Rng) {
  visible = @office.next_working_set(@tablets[0])
  for level, ids in layers {
    for id in some_of(edit rng, ids) {
      if not visible.has(id) {
        @office.put(id, Record { ..random_record(edit rng, level), body: "a secret" })
      }
    }
  }

  @office.put("customer/secret", random_record(edit rng, 3))
  customers = some_of(edit rng, layers[3]).filter(id => not @office.is_leaving(id, "ann"))
  @office.assign("bob", customers + ["customer/secret"])
  @tablets[1].connect()
  @tablets[1].finish_move(edit @office)
}

// Ann also claims to have orders for records that she doesn't hold.
fn World.probe_as_ann(edit self) -> Text {
  edit ann = @tablets[0]
  guesses = layers.flat_map(ids => some_of(edit @rng, ids)).filter(id => not ann.held.has(id))
  reply = @office.serve(Tablet { ..ann, ordered: ann.ordered + guesses + ["customer/secret"] })
  if reply.starts_with("BATCH ") and @rng.below(5) > 0 { _ = ann.apply(reply) }
  reply
}

test "a tablet's replies are the same whatever lies outside its territory, or other tablets do" (
  seed: u32,
) {
  expect replies_to_ann(seed, has_secrets: true) == replies_to_ann(seed, has_secrets: false)
}
