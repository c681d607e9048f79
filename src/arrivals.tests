// A redraw doesn't wait for a tablet that already has the customer.
import server/scenarios
import ./model { Tablet }
import ./scenes { put, set_territory }
import ./three_reps { office, Reps, with_three_reps }

with scenarios

const drops_inn = "-customer/inn -product/ale, DONE"

// Ann has the cafe and the inn, and Bob has the inn and the pub. Each has been told DONE.
fn with_inn_shared(scene: fn(edit Reps)) {
  with_three_reps(reps => {
    set_territory("ann", "customer/cafe customer/inn")
    expect reps.ann.sync() == "+product/ale +customer/inn, DONE"
    scene(edit reps)
  })
}

test "a shared customer isn't covered, though the other representative never calls in" {
  with_inn_shared(reps => {
    expect office("REDRAW ann customer/cafe") == "OK"
    expect office("COVERS") == "OK 0"
    expect office("STATUS ann") == "OK {reps.ann.applied} 0 2"

    reps.restart()
    expect reps.ann.sync() == drops_inn
  })
}

test "each customer is judged on its own, and one tablet is enough, whatever else it's missing" {
  with_inn_shared(reps => {
    expect put("customer/pub", "product/ale", "White Lion") == "OK revised"
    expect office("REDRAW ann cy customer/cafe customer/inn") == "OK"
    expect office("COVERS") == "OK 1\ncustomer/cafe ann cy"
    expect reps.ann.sync() == drops_inn
  })
}

test "a customer is covered if something that it needs is out of date on the new tablet" {
  with_inn_shared(reps => {
    expect put("product/ale", body: "Bitter") == "OK revised"
    expect office("REDRAW ann customer/cafe") == "OK"
    expect office("COVERS") == "OK 1\ncustomer/inn ann bob"
    expect reps.ann.sync() == "+product/ale, DONE"
    expect reps.bob.sync() == "+product/ale, DONE"
    expect reps.ann.sync() == drops_inn
  })
}

test "a preview leaves out a customer that wouldn't be covered, and an order still keeps it" {
  with_inn_shared(reps => {
    expect put("product/ale", body: "Bitter") == "OK revised"
    expect office("PREVIEW ann customer/cafe") == "OK ann 1 6"
    expect reps.bob.sync() == "+product/ale, DONE"
    expect office("PREVIEW ann customer/cafe") == "OK ann 0 0"
    expect office("STATUS ann") == "OK {reps.ann.applied} 1 0"

    expect office("REDRAW ann customer/cafe") == "OK"
    reps.ann.ordered = ["customer/inn"]
    expect reps.ann.sync() == "DONE product/ale customer/inn"
  })
}

test "two representatives who both lose a customer don't count as having it for each other" {
  with_inn_shared(reps => {
    expect office("REDRAW ann customer/cafe bob customer/pub cy customer/inn") == "OK"
    expect office("COVERS") == "OK 2\ncustomer/inn ann cy\ncustomer/inn bob cy"
    expect reps.ann.sync() == "DONE" and reps.bob.sync() == "DONE"
  })
}

test "a batch that isn't confirmed doesn't count as held" {
  with_inn_shared(reps => {
    set_territory("cy", "customer/cafe")
    expect reps.cy.take_batch() == "+product/tea +customer/cafe"
    expect office("REDRAW ann customer/inn") == "OK"
    expect office("COVERS") == "OK 1\ncustomer/cafe ann cy"
    expect reps.cy.ask() == "DONE"
    expect office("COVERS") == "OK 0"
  })
}

test "a customer that's given back to the one who covers it isn't leaving the other" {
  with_inn_shared(reps => {
    expect office("REDRAW ann customer/inn cy customer/cafe") == "OK"
    expect reps.cy.take_batch() == "+product/tea +customer/cafe"
    expect office("REDRAW cy ann customer/cafe customer/inn") == "OK"
    expect reps.cy.sync() == "-customer/cafe -product/tea, DONE"
    expect reps.ann.sync() == "DONE"
  })
}

test "a batch that's confirmed after the redraw starts a cover, if nobody new has the customer" {
  with_inn_shared(reps => {
    expect office("REDRAW ann customer/inn cy customer/cafe") == "OK"
    expect reps.cy.take_batch() == "+product/tea +customer/cafe"
    expect office("REDRAW cy bob customer/inn customer/pub customer/cafe") == "OK"
    expect reps.cy.ask() == "DONE"
    expect office("COVERS") == "OK 2\ncustomer/cafe ann bob\ncustomer/cafe cy bob"
  })
}

test "a cover from an earlier redraw stays, when a later one finds that the customer has arrived" {
  with_inn_shared(reps => {
    expect office("REDRAW ann customer/inn cy customer/cafe") == "OK"
    set_territory("bob", "customer/cafe customer/inn")
    expect reps.bob.take_batch() == "+product/tea +customer/cafe"
    expect reps.bob.take_batch() == "-customer/pub"

    expect office("REDRAW cy ann customer/inn") == "OK"
    expect office("COVERS") == "OK 1\ncustomer/cafe ann bob"
    expect reps.cy.sync() == "DONE"
  })
}

test "a customer that's held only for an order has arrived, unless it's been revised since" {
  with_inn_shared(reps => {
    reps.bob.ordered = ["customer/inn"]
    set_territory("bob", "")
    expect reps.bob.sync() == "-customer/pub, DONE product/ale customer/inn"

    (links, covers) = each(("product/ale", "OK 0"), ("", "OK 1\ncustomer/inn ann bob"))
    expect put("customer/inn", links, "Old Inn").starts_with("OK")
    expect office("REDRAW ann customer/cafe bob customer/inn") == "OK"
    expect office("COVERS") == covers
  })
}

// ## Removals that haven't been answered

const back_to_bob = "ann customer/cafe bob customer/inn customer/pub"

// Bob has lost the inn and been sent its removal, which he hasn't applied yet.
fn with_removal_sent(scene: fn(edit Reps, Str)) {
  with_inn_shared(reps => {
    set_territory("bob", "customer/pub")
    batch = reps.bob.ask()
    expect batch.ends_with(" 1\nREMOVE customer/inn")
    scene(edit reps, batch)
  })
}

test "a tablet that may have removed the customer is waited for, so it's never on no tablet" {
  with_removal_sent((reps, batch) => {
    if each(false, true) { expect reps.bob.ask() == batch }  // He discards it, and gets it again.
    _ = reps.bob.apply(batch)
    if each(false, true) { reps.restart() }

    expect office("REDRAW {back_to_bob}") == "OK"
    expect office("COVERS") == "OK 1\ncustomer/inn ann bob"
    expect reps.ann.sync() == "DONE"
    expect reps.bob.sync() == "+customer/inn, DONE"
    expect reps.ann.sync() == drops_inn
  })
}

test "a tablet that has discarded the customer's removal isn't waited for" {
  with_removal_sent((reps, _) => {
    reps.bob.ordered = ["customer/inn"]
    expect reps.bob.ask() == "DONE customer/inn"
    if each(false, true) { reps.restart() }

    expect office("REDRAW {back_to_bob}") == "OK"
    expect office("COVERS") == "OK 0"
    expect reps.ann.sync() == drops_inn
  })
}

test "a tablet isn't waited for because of any other step that it hasn't confirmed" {
  with_inn_shared(reps => {
    if each(true, false) {
      set_territory("bob", "customer/inn")
      expect reps.bob.take_batch() == "-customer/pub"
    } else {
      expect put("product/ale", body: "Bitter") == "OK revised"
      expect reps.bob.take_batch() == "+product/ale"
      expect put("product/ale", body: "Mild") == "OK revised"
    }

    expect office("REDRAW ann customer/cafe") == "OK"
    expect office("COVERS") == "OK 0"
  })
}

// ## Tablets that can't be counted on

test "a customer is covered if the only other tablet that has it has no token" {
  with_inn_shared(reps => {
    reps.restart_without_token_of("bob")
    expect office("REDRAW ann customer/cafe") == "OK"
    expect office("COVERS") == "OK 1\ncustomer/inn ann bob"
    expect office("STATUS ann") == "OK {reps.ann.applied} 0 0"
    expect reps.ann.sync() == "DONE"

    reps.restart()
    expect reps.bob.sync() == "DONE"
    expect office("COVERS") == "OK 0"
    expect reps.ann.sync() == drops_inn
  })
}

test "a preview doesn't count on a tablet that has no token, but does on another beside it" {
  with_inn_shared(reps => {
    expect put("product/ale", body: "Bitter") == "OK revised"
    expect reps.bob.sync() == "+product/ale, DONE"
    reps.restart_without_token_of("bob")
    expect office("PREVIEW ann customer/cafe") == "OK ann 1 6"

    set_territory("cy", "customer/inn")
    expect reps.cy.sync() == "+product/ale +customer/inn, DONE"
    expect office("PREVIEW ann customer/cafe") == "OK ann 0 0"
  })
}

test "a customer is covered if the only other tablet that had it was refused, even after a restart" {
  with_inn_shared(reps => {
    set_territory("bob", "customer/pub")
    expect reps.bob.sync() == "-customer/inn, DONE"
    backup = copy reps.bob
    set_territory("bob", "customer/inn customer/pub")
    expect reps.bob.sync() == "+customer/inn, DONE"
    reps.bob = backup
    expect reps.bob.ask() == "ERR unknown-batch"

    reps.restart()
    expect office("REDRAW ann customer/cafe") == "OK"
    expect office("COVERS") == "OK 1\ncustomer/inn ann bob"
    expect reps.ann.sync() == "DONE"

    reps.bob = Tablet { rep: "bob", session: reps.bob.session }
    expect reps.bob.sync() == "+product/ale +customer/inn +customer/pub, DONE"
    expect reps.ann.sync() == drops_inn
  })
}

test "a refused tablet counts again once one of its requests is accepted" {
  with_inn_shared(reps => {
    expect put("product/ale", body: "Bitter") == "OK revised"
    expect reps.bob.take_batch() == "+product/ale"
    if each(true, false) { expect reps.bob.ask() == "DONE" }

    expect Tablet { ..reps.bob, applied: 5 }.ask() == "ERR unknown-batch"
    expect office("PREVIEW ann customer/cafe") == "OK ann 1 6"
    expect reps.bob.ask() == "DONE"
    expect office("REDRAW ann customer/cafe") == "OK"
    expect office("COVERS") == "OK 0"
  })
}
