// Twenty representatives each give up the same 50,000 customers. Whichever of those redraws the
// server accepts, it has to be able to end their covers.
import net
import settings
import tasks
import ./clients { Client, connect_office }
import ./fleet { Tablet }

// Returns false if the redraw was refused, and then connects again.
fn try_redraw(port: net.Port, edit office: Client, words: Str) -> Bool {
  reply = office.ask("REDRAW {words}")
  if reply == "OK" { return true }
  if reply != "ERR unavailable" { panic("a redraw got {reply}") }

  office = connect_office(port)
  false
}

fn expect_covers(edit office: Client, count: Size) {
  office.expect_reply("COVERS", "OK {count}")
  for _ in 0..count { _ = office.read_line() }
}

fn expect_sync(port: net.Port, rep: Str, step_count: Size) {
  var tablet = Tablet.sign_in(port, rep)
  if tablet.sync().size != step_count { panic("{rep} wasn't sent {step_count} records") }
}

fn main() {
  port = settings.port("PORT") else panic("PORT isn't set")
  reps = fleet.rep_names(20)
  server = clients.start_server(port, reps + ["hq", "bob"], "2G")
  count = 50_000
  customers = List.filled_by(count, i => "customer/{i.zero_pad(64)}")
  _ = tasks.map_index(25, first => {
    var branch = connect_office(port)
    for i in first..count by 25 { branch.put(customers[i], [], 0) }
  })

  var office = connect_office(port)
  for rep in reps + ["hq"] { office.expect_ok("TERRITORY {rep} {customers.join(" ")}") }
  expect_sync(port, "r0", count)

  office.expect_ok("REDRAW r0")
  for rep in reps[1..] {
    is_accepted = try_redraw(port, edit office, rep)
    office.expect_reply("STATUS {rep}", "OK 0 {if is_accepted { 0 } else { count }} 0")
  }

  office.expect_ok("REDRAW bob {customers[0]}")
  expect_sync(port, "bob", 1)
  expect_covers(edit office, count - 1)
  office.expect_ok("TERRITORY hq {customers[..count - 1].join(" ")}")
  clients.stop_server(server)
}
