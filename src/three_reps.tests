// The scene that the tests of redraws begin with.
import server/scenarios { close, kill, power_loss, start }
import ./model { Tablet }
import ./samples { put_cafe_inn_and_pub }
import ./scenes { connect_office, put, send, set_territory, tokens_for, with_server }

const everyone: List<Str> = ["ann", "bob", "cy"]

pub data Reps { ann: Tablet, bob: Tablet, cy: Tablet }

// Ann has the cafe, Bob has the inn and the pub, and Cy has nothing. Each has been told DONE.
pub fn with_three_reps(scene: fn(edit Reps)) {
  with_server(reps: everyone, batch_size: 500, () => {
    put_cafe_inn_and_pub()
    set_territory("ann", "customer/cafe")
    set_territory("bob", "customer/inn customer/pub")
    var reps = Reps { ann: synced("ann"), bob: synced("bob"), cy: synced("cy") }
    scene(edit reps)
  })
}

fn synced(rep: Str) -> Tablet {
  var tablet = Tablet { rep }
  tablet.connect()
  expect tablet.sync().ends_with("DONE")
  tablet
}

pub fn Reps.restart(edit self) {
  kill()
  @start_with(everyone)
}

pub fn Reps.restart_without_token_of(edit self, rep: Str) {
  kill()
  @start_with(everyone.filter(other => other != rep))
}

pub fn Reps.restart_after_power_loss(edit self) {
  power_loss()
  @start_with(everyone)
}

// Starts the server with just these representatives' tokens, and signs them and the office in.
fn Reps.start_with(edit self, reps: [Str]) {
  start([tokens_for(reps)])
  close("office")
  connect_office()
  if reps.has("ann") { @ann.connect() }
  if reps.has("bob") { @bob.connect() }
  if reps.has("cy") { @cy.connect() }
}

pub fn office(line: Str) -> Text { send("office", line) }
