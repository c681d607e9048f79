// Twenty representatives each give up the same customers. Whichever of those redraws the server
// accepts, it has to be able to end their covers. The scripts named many_covers choose the sizes.
import exec
import net
import ./clients { Client, connect_office }
import ./fleet
import ./tablets { Tablet }

// Returns false if the redraw was refused, and then connects again.
fn try_redraw(port: net.Port, edit office: Client, words: Str) -> Bool {
  reply = office.ask("REDRAW {words}")
  if reply == "OK" { return true }
  if reply != "ERR unavailable" { panic("a redraw got {reply}") }

  office = connect_office(port)
  false
}

fn expect_covers(edit office: Client, count: Size) {
  office.expect_reply("COVERS", "OK {count}")
  for _ in 0..count { _ = office.read_line() }
}

fn expect_sync(port: net.Port, rep: Str, step_count: Size) {
  var tablet = Tablet.sign_in(port, rep)
  if tablet.sync().size != step_count { panic("{rep} wasn't sent {step_count} records") }
}

// Each redraw after the first names `group_size` representatives, and the server is empty.
pub fn check(port: net.Port, name_size: Size, count: Size, group_size: Size) {
  require count >= 3 and group_size > 0

  customers = clients.add_bare_customers(port, count, name_size, body_size: 0)
  var office = connect_office(port)
  reps = fleet.rep_names(20)
  for rep in reps + ["hq"] { office.expect_ok("TERRITORY {rep} {customers.join(" ")}") }
  expect_sync(port, "r0", count)

  office.expect_ok("REDRAW r0")
  for group in reps[1..].chunks(group_size) {
    puts = if try_redraw(port, edit office, group.join(" ")) { 0 } else { count }
    for rep in group { office.expect_reply("STATUS {rep}", "OK 0 {puts} 0") }
  }

  // Every way for covers to end is tried, with as many lists to rewrite as it can have.
  office.expect_ok("REDRAW bob {customers[0]}")
  expect_sync(port, "bob", 1)
  expect_covers(edit office, count - 1)

  // A refused redraw's representatives would save the last customer from being an orphan.
  office.expect_ok("TERRITORY hq {customers[..count - 1].join(" ")}")
  for rep in reps[1..] {
    if office.ask("STATUS {rep}") != "OK 0 0 0" { office.expect_ok("TERRITORY {rep}") }
  }

  expect_covers(edit office, count - 2)
  office.expect_ok("REDRAW r0 {customers[1]}")
  expect_covers(edit office, count - 3)
  expect_sync(port, "hq", count - 1)
  office = connect_office(port)
  expect_covers(edit office, 0)
}

pub fn start_server(port: net.Port) -> exec.Child {
  clients.start_server(port, fleet.rep_names(20) + ["hq", "bob"], "4G")
}
