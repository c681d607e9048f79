// A customer that a redraw takes away stays on the old tablet until a new one has it.
import server/scenarios
import ./model { Tablet }
import ./scenes { put, set_territory }
import ./three_reps { office, Reps, with_three_reps }

with scenarios

const gets_cafe = "+product/tea +customer/cafe, DONE"
const drops_cafe = "-customer/cafe -product/tea, DONE"

// Ann's cafe has just been passed to Cy.
fn with_cafe_leaving(scene: fn(edit Reps)) {
  with_three_reps(reps => {
    expect office("REDRAW ann cy customer/cafe") == "OK"
    scene(edit reps)
  })
}

test "two representatives swap customers, and each keeps theirs until the other is done" {
  with_three_reps(reps => {
    swap = "ann customer/inn bob customer/cafe customer/pub"
    expect office("PREVIEW {swap}") == "OK ann 2 11 bob 2 16"
    expect office("STATUS ann") == "OK {reps.ann.applied} 0 0"
    expect office("REDRAW {swap}") == "OK"
    expect office("STATUS ann") == "OK {reps.ann.applied} 2 0"
    expect office("COVERS") == "OK 2\ncustomer/cafe ann bob\ncustomer/inn bob ann"

    expect reps.ann.sync() == "+product/ale +customer/inn, DONE"
    expect office("COVERS") == "OK 1\ncustomer/cafe ann bob"
    expect reps.bob.sync() == "+product/tea +customer/cafe, -customer/inn, DONE"
    expect office("COVERS") == "OK 0"
    expect reps.ann.sync() == drops_cafe
  })
}

test "a covered customer gets revisions, through restarts, until the new tablet has confirmed it" {
  with_cafe_leaving(reps => {
    expect put("customer/cafe", "product/ale", "Corner Cafe") == "OK revised"
    reps.restart()
    expect reps.ann.sync() == "+product/ale +customer/cafe, -product/tea, DONE"

    expect reps.cy.take_batch() == "+product/ale +customer/cafe"
    expect reps.ann.sync() == "DONE"
    expect reps.cy.ask() == "DONE"

    reps.restart()
    expect reps.ann.sync() == "-customer/cafe -product/ale, DONE"
  })
}

test "a cover lasts when the customer is passed on again, and an order outlasts the cover" {
  with_cafe_leaving(reps => {
    expect office("REDRAW cy bob customer/inn customer/pub customer/cafe") == "OK"
    expect office("COVERS") == "OK 1\ncustomer/cafe ann bob"
    expect reps.cy.sync() == "DONE"
    reps.ann.ordered = ["customer/cafe"]
    expect reps.ann.sync() == "DONE"

    expect reps.bob.sync() == gets_cafe
    expect reps.ann.sync() == "DONE product/tea customer/cafe"
    reps.ann.ordered = []
    expect reps.ann.sync() == drops_cafe
  })
}

test "a batch that's confirmed after the redraw starts a cover, and giving back ends one" {
  with_cafe_leaving(reps => {
    expect put("product/tea") == "OK revised"  // So Ann's copy isn't enough.
    expect reps.cy.take_batch() == "+product/tea +customer/cafe"
    expect office("REDRAW cy ann customer/cafe") == "OK"
    expect office("COVERS") == "OK 0"
    expect reps.cy.ask() == "DONE"
    expect office("COVERS") == "OK 1\ncustomer/cafe cy ann"

    expect reps.ann.sync() == "+product/tea, DONE"
    expect reps.cy.sync() == drops_cafe
  })
}

test "TERRITORY ends all of the covers of the representative that it names" {
  with_cafe_leaving(reps => {
    expect reps.ann.sync() == "DONE"
    set_territory("ann", "")
    expect office("COVERS") == "OK 0"
    expect reps.ann.sync() == drops_cafe
  })
}

test "TERRITORY ends a cover if it leaves the customer in nobody's territory" {
  with_cafe_leaving(reps => {
    expect office("DELETE customer/cafe") == "ERR in-use customer/cafe"
    set_territory("cy", "")
    expect office("COVERS") == "OK 0"
    expect office("DELETE customer/cafe") == "OK"
    expect reps.ann.sync() == drops_cafe
  })
}

test "a cover outlasts a TERRITORY that's refused, or that leaves the customer with someone" {
  with_cafe_leaving(reps => {
    expect office("TERRITORY ann customer/none") == "ERR missing customer/none"
    set_territory("bob", "customer/inn customer/pub customer/cafe")
    set_territory("cy", "")
    expect reps.cy.sync() == "DONE" and reps.ann.sync() == "DONE"

    expect reps.bob.sync() == gets_cafe
    expect reps.ann.sync() == drops_cafe
  })
}

test "a wiped tablet isn't sent the customers that it covered" {
  with_cafe_leaving(reps => {
    reps.ann = Tablet { rep: "ann", session: reps.ann.session }
    expect reps.ann.sync() == "DONE"
    expect office("COVERS") == "OK 0"
  })
}

test "a tablet that stands refused still covers its customers, and keeps its place" {
  with_cafe_leaving(reps => {
    expect Tablet { ..reps.ann, applied: 5 }.ask() == "ERR unknown-batch"
    expect office("COVERS") == "OK 1\ncustomer/cafe ann cy"

    expect reps.cy.sync() == gets_cafe
    expect office("COVERS") == "OK 0"
    expect reps.ann.sync() == drops_cafe
  })
}

test "a representative with no token still covers a customer, but can't be given it back" {
  with_cafe_leaving(reps => {
    reps.restart_without_token_of("ann")
    expect office("COVERS") == "OK 1\ncustomer/cafe ann cy"
    expect office("REDRAW cy ann customer/cafe") == "ERR unknown-rep ann"
    expect reps.cy.sync() == gets_cafe
    expect office("COVERS") == "OK 0"

    reps.restart()
    expect reps.ann.sync() == drops_cafe
  })
}

test "a cover for a mistyped name lasts until the office passes the customer on" {
  with_three_reps(reps => {
    set_territory("bbo", "customer/cafe")
    expect office("REDRAW ann") == "OK"
    expect office("COVERS") == "OK 1\ncustomer/cafe ann bbo"

    expect office("REDRAW bbo bob customer/inn customer/pub customer/cafe") == "OK"
    expect office("COVERS") == "OK 1\ncustomer/cafe ann bob"
    expect reps.bob.sync() == gets_cafe
    expect reps.ann.sync() == drops_cafe
  })
}

test "a tablet that is only up to date after the redraw ends the cover by asking for news" {
  with_three_reps(reps => {
    set_territory("cy", "customer/cafe")
    expect reps.cy.sync() == gets_cafe and reps.cy.sync() == "DONE"
    expect put("product/tea", body: "Darjeeling") == "OK revised"
    expect office("REDRAW ann") == "OK"
    expect put("product/tea", body: "Assam") == "OK revised"
    expect reps.ann.sync() == "DONE"

    expect reps.cy.sync() == "DONE"
    expect reps.ann.sync() == drops_cafe
  })
}

test "covered customers are sent after a representative's own, by id" {
  with_three_reps(reps => {
    expect put("customer/zoo") == "OK added"
    set_territory("bob", "customer/pub customer/inn customer/cafe")
    expect reps.bob.sync() == gets_cafe
    expect put("product/tea") == "OK revised"  // So Ann's copy of the cafe isn't enough.
    expect office("REDRAW bob customer/inn cy customer/pub") == "OK"
    expect office("REDRAW bob customer/zoo cy customer/pub customer/inn") == "OK"

    for name in ["pub", "inn", "cafe"] { expect put("customer/{name}") == "OK revised" }
    expect reps.bob.take_batch() == "+customer/zoo +customer/cafe +customer/inn +customer/pub"
  })
}

test "COVERS sorts customers, those who cover them and those who list them, by bytes" {
  with_three_reps(reps => {
    expect put("customer/Zoo") == "OK added" and put("customer/cafe-2") == "OK added"
    set_territory("bob", "customer/cafe-2 customer/cafe customer/Zoo")
    expect reps.bob.sync().ends_with("DONE")
    for rep in ["zed", "Zed", "cy-2"] { set_territory(rep, "customer/cafe") }

    expect office("REDRAW cy customer/cafe customer/cafe-2 bob ann customer/Zoo") == "OK"
    expect office("COVERS").lines() == [
      "OK 4",
      "customer/Zoo bob ann",
      "customer/cafe ann Zed cy cy-2 zed",
      "customer/cafe bob Zed cy cy-2 zed",
      "customer/cafe-2 bob cy",
    ]
    expect office("COVERS ann") == "ERR malformed"
  })
}
