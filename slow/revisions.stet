// Dozens of tablets of 90,000 records have to finish while the office revises a product every
// second, and none may get an error.
import net
import settings
import tasks
import /test/clients { Client, connect_office, time_of }
import /test/fleet { picture, product }
import /test/tablets { Tablet }

const product_count = 45_000
const revised = 100

fn revise(edit office: Client, nth_time: Size) {
  office.put(product(revised), [picture(revised)], 1 + nth_time)
}

// The revisions keep to the clock, however long each one waits.
fn keep_revising(port: net.Port, limit: Duration) {
  var office = connect_office(port)
  start = Clock.monotonic()
  for second in 1..=limit.seconds() {
    if tasks.sleep(start + 1s * second - Clock.monotonic()) is not :woke { return }
    revise(edit office, 1 + second)
  }

  panic("the tablets didn't finish in time")
}

// Has the tablets sync at once, and checks how many different records each is sent.
fn sync_together(edit tablets: [Tablet], record_count: Size) -> Duration {
  time = time_of(() => tasks.each(edit tablets, (_, tablet) => {
    ids = tablet.sync()
    if ids.size != record_count or not ids.has(product(revised)) {
      panic("{tablet.rep} was sent {ids.size} records")
    }
  }))

  Console.print("{tablets.size} tablets were each sent {record_count} records in {time}")
  time
}

fn sync_under_revisions(
  port: net.Port,
  edit tablets: [Tablet],
  record_count: Size,
  limit: Duration,
) {
  var office = connect_office(port)
  revise(edit office, 1)
  tasks.cancel_when(
    () => _ = sync_together(edit tablets, record_count),
    () => keep_revising(port, limit) catch e {
      if not tasks.is_canceled() { panic("a revision failed: {e}") }
    },
  )
}

fn main() {
  port = settings.port("PORT") else panic("PORT isn't set")
  reps = fleet.rep_names(40)
  customers = List.filled_by(10 * reps.size, i => "customer/{i}")
  server = clients.start_server(port, reps, "8G")
  fleet.fill_catalog(port, product_count, customers)
  var office = connect_office(port)
  for i, rep in reps {
    office.expect_ok("TERRITORY {rep} {customers[10 * i..10 * (i + 1)].join(" ")}")
  }

  full_size = 2 * product_count + 11
  var tablets = reps[..20].map(rep => Tablet.sign_in(port, rep))
  quiet_time = sync_together(edit tablets, full_size)

  var empty = reps[20..].map(rep => Tablet.sign_in(port, rep))
  sync_under_revisions(port, edit empty, full_size, limit: quiet_time * 3)

  // Thirty of them catch up, and then sign in afresh, so the server has no plan for any.
  tablets.append(empty)
  tablets.truncate(30)
  for edit tablet in tablets {
    tablet.sign_in_again(port)
    _ = tablet.sync()
    tablet.sign_in_again(port)
  }

  sync_under_revisions(port, edit tablets, 1, limit: 15s)
  clients.stop_server(server)
}
