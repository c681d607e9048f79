// The scene that the tests of redraws begin with.
import server/scenarios { close, kill, start }
import ./model { Tablet }
import ./scenes { connect_office, put, send, set_territory, tokens_for, with_server }

pub data Reps { ann: Tablet, bob: Tablet, cy: Tablet }

// Ann has the cafe, Bob has the inn and the pub, and Cy has nothing. Each has been told DONE.
pub fn with_three_reps(scene: fn(edit Reps)) {
  with_server(reps: ["ann", "bob", "cy"], batch_size: 500, () => {
    for (id, links, body) in [
      ("product/tea", "", "Assam"),
      ("product/ale", "", "Mild"),
      ("customer/cafe", "product/tea", "Corner Cafe"),
      ("customer/inn", "product/ale", "Old Inn"),
      ("customer/pub", "product/ale", "Red Lion"),
    ] {
      expect put(id, links, body) == "OK added"
    }

    set_territory("ann", "customer/cafe")
    set_territory("bob", "customer/inn customer/pub")
    var reps = Reps { ann: synced("ann"), bob: synced("bob"), cy: synced("cy") }
    scene(edit reps)
  })
}

fn synced(rep: Str) -> Tablet {
  var tablet = Tablet { rep }
  tablet.connect()
  expect tablet.sync().ends_with("DONE")
  tablet
}

pub fn Reps.reconnect(edit self, bob_has_token: Bool = true) {
  close("office")
  connect_office()
  @ann.connect()
  if bob_has_token { @bob.connect() }
  @cy.connect()
}

pub fn Reps.restart(edit self, bob_has_token: Bool = true) {
  kill()
  start([if bob_has_token { tokens_for(["ann", "bob", "cy"]) } else { tokens_for(["ann", "cy"]) }])
  @reconnect(bob_has_token)
}

pub fn office(line: Str) -> Text { send("office", line) }
