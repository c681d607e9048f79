// However requests overlap or fail, a redraw never leaves a customer on no tablet.
import random
import tasks
import server/scenarios { power_loss, set_disk_fault, start, wait, write_bytes, write_bytes_until }
import ./model { Tablet }
import ./scenes { connect_office, put, send, set_territory, with_server }
import ./three_reps { office, Reps, with_three_reps }
import ./world { layers, World }

with scenarios

// Cy confirms Ann's cafe. The disk is slow, so the office's request is made after Cy's has begun
// and before its reply, which is returned.
fn confirm_cafe_during(request: Str, edit reps: Reps) -> Text {
  expect office("REDRAW ann cy customer/cafe") == "OK"
  expect reps.cy.take_batch() == "+product/tea +customer/cafe"

  set_disk_fault(:slow(2s))
  (reply, _) = tasks.all(
    () => reps.cy.take_batch(),
    () => {
      wait(1s)
      expect office(request).starts_with("OK")
    },
  )
  set_disk_fault(:ok)
  reply
}

test "a tablet that's given more just as it finishes isn't done, and ends no cover" {
  with_three_reps(reps => {
    (request, steps) = each(
      ("REDRAW bob customer/inn cy customer/cafe customer/pub", "+product/ale +customer/pub"),
      ("PUT customer/cafe 0 product/ale\n", "+product/ale +customer/cafe"),
      ("PUT product/tea 0\n", "+product/tea"),
    )
    expect confirm_cafe_during(request, edit reps) == steps
    expect office("COVERS").contains("\ncustomer/cafe ann cy")
    expect reps.bob.sync() == "DONE"
  })
}

test "a tablet that loses a customer just as it finishes doesn't end that customer's cover" {
  with_three_reps(reps => {
    request = "REDRAW cy bob customer/inn customer/pub customer/cafe"
    expect confirm_cafe_during(request, edit reps) == "DONE"
    expect office("COVERS") == "OK 2\ncustomer/cafe ann bob\ncustomer/cafe cy bob"
  })
}

// The disk is slow, so the office's request is made after Bob's has begun, and his plan to remove
// the inn is made before it's saved.
test "a removal isn't sent if the customer was given back while it was being planned" {
  with_three_reps(reps => {
    expect put("customer/pub", "product/ale") == "OK revised"
    set_territory("ann", "customer/cafe customer/inn")
    set_territory("bob", "customer/pub")
    expect reps.ann.sync() == "+product/ale +customer/inn, DONE"
    expect reps.bob.take_batch() == "+customer/pub"

    // He keeps it even if it's passed on again, since he then covers it.
    next = each("STATUS bob", "REDRAW bob customer/pub cy customer/inn")
    connect_office("branch")
    set_disk_fault(:slow(2s))
    (reply, _, _) = tasks.all(
      () => reps.bob.take_batch(),
      () => {
        wait(1s)
        expect office("REDRAW ann customer/cafe bob customer/inn customer/pub") == "OK"
      },
      () => {
        wait(1.5s)
        expect send("branch", next).starts_with("OK")
      },
    )
    set_disk_fault(:ok)
    expect reply == "DONE"
  })
}

test "a tablet is told DONE even though the office keeps repeating its redraw" {
  with_three_reps(reps => {
    expect office("REDRAW ann cy customer/cafe") == "OK"
    expect reps.cy.take_batch() == "+product/tea +customer/cafe"

    set_disk_fault(:slow(100ms))
    _ = write_bytes("office", "REDRAW ann cy customer/cafe\n".repeat(500), 0s)
    expect reps.cy.ask() == "DONE"
    set_disk_fault(:ok)
  })
}

fn has_every_customer(tablets: [Tablet]) -> Bool {
  ["cafe", "inn", "pub"].all(name => tablets.any(tablet => tablet.held.has("customer/{name}")))
}

test "three tablets sync at once, while the office passes their customers around" {
  with_three_reps(reps => {
    var tablets: List<Tablet> = [reps.ann, reps.bob, reps.cy]
    simulate(only: [], () => {
      for words in [
        "ann customer/pub bob customer/inn cy customer/cafe",
        "ann customer/inn bob customer/cafe cy customer/pub",
        "ann customer/cafe bob customer/pub cy customer/inn",
      ] {
        _ = tasks.all(
          () => tasks.each(edit tablets, (_, tablet) => _ = tablet.sync()),
          () => expect office("REDRAW {words}") == "OK",
        )
        expect has_every_customer(tablets)
      }
    })

    for edit tablet in tablets { expect tablet.sync().ends_with("DONE") }
    expect office("COVERS") == "OK 0" and has_every_customer(tablets)
  })
}

test "whatever fails, a cover only ends once the new tablet has the customer, and does by its DONE" {
  with_three_reps(reps => {
    expect office("REDRAW ann cy customer/cafe") == "OK"
    replies = simulate(() => reps.cy.sync())

    reps.restart_after_power_loss()
    _ = reps.ann.sync()
    expect has_every_customer([reps.ann, reps.bob, reps.cy])
    if replies.ends_with("DONE") { expect reps.ann.held.is_empty() }
  })
}

// Each tablet confirms its last batch, and applies the next or loses it.
fn take_turns(edit tablets: [Tablet], loses_batch: [Bool]) {
  tasks.each(edit tablets, (i, tablet) => {
    _ = if loses_batch[i] { tablet.ask() } else { tablet.take_batch() }
  })
}

// This looks only at what's on the tablets, and not at the model's rule for covers. The disk is
// slow, so each redraw is made in the middle of the tablets' requests, or just before or after.
test "no mix of redraws and unconfirmed batches takes a customer off every tablet" (seed: u32) {
  reps: List<Str> = ["ann", "bob", "cy"]
  with_server(reps: reps, () => {
    var world = World(seed, reps)
    world.office.assign("ann", layers[3])
    world.settle()

    var tablets = copy world.tablets
    set_disk_fault(:slow(100ms))
    for _ in 0..40 {
      words = world.random_redraw().map((rep, customers) => "{rep} {customers.join(" ")}")
      loses_batch = reps.map(_ => world.rng.below(5) == 0)
      delay = Duration.from_ms(world.rng.below(300))
      (_, reply) = tasks.all(
        () => take_turns(edit tablets, loses_batch),
        () => {
          wait(delay)
          send("office", "REDRAW {words.join(" ")}")
        },
      )
      expect reply == "OK" or reply.starts_with("ERR orphan")
      expect layers[3].all(id => tablets.any(tablet => tablet.held.has(id)))
    }

    set_disk_fault(:ok)
  })
}

// ## Twenty territories in a ring

// The 200 customers from `first` on. Each needs one of 400 products, which ten of them share.
fn customers_from(first: Int) -> List<Text> {
  List.filled_by(200, i => "customer/{(first + i) % 4_000}")
}

fn product_of(customer: Str) -> Text {
  "product/{model.to_number(customer.trim_prefix("customer/")) / 10}"
}

fn fill_ring_catalog() {
  for first in 0..4_000 by 200 {
    customers = customers_from(first)
    puts = Set.of(customers.map(id => product_of(id))).keys().map(id => "PUT {id} 0\n\n")
      + customers.map(id => "PUT {id} 0 {product_of(id)}\n\n")
    expected = "OK added\n".repeat(puts.size)
    replies = write_bytes_until("office", puts.join(""), 10s, so_far => so_far.bytes() == expected)
    expect replies.bytes() == expected
  }
}

test "twenty representatives each pass on 70 customers, and none is ever off every tablet" {
  set_time_limit(120s)
  names = List.filled_by(20, i => "representative-{i}")
  with_server(reps: names.map(name => name[..]), batch_size: 50, () => {
    fill_ring_catalog()
    var tablets = names.map(rep => Tablet { rep }), words = ""
    for i, edit tablet in tablets {
      set_territory(tablet.rep, customers_from(200 * i).join(" "))
      tablet.connect()
      expect tablet.sync().ends_with("DONE")
      words.add(" {tablet.rep} {customers_from(200 * i + 4_000 - 70).join(" ")}")
    }

    expect office("REDRAW{words}") == "OK" and office("COVERS").starts_with("OK 1400\n")

    var rng = random.new(each(1, 2)), unfinished = List.filled_by(20, i => i)
    while not unfinished.is_empty() {
      at = rng.below(unfinished.size)
      if tablets[unfinished[at]].take_batch() == "DONE" { unfinished.remove(at) }
      held = Set.of(tablets.flat_map(tablet => tablet.held.keys()))
      expect held.count(id => id.starts_with("customer/")) == 4_000
    }

    for i, edit tablet in tablets {
      expect tablet.sync().ends_with("DONE")
      own = customers_from(200 * i + 4_000 - 70)
      expect Set.of(tablet.held.keys()) == Set.of(own + own.map(id => product_of(id)))
    }

    expect office("COVERS") == "OK 0"
  })
}
