// The office revises some record's body before every request. Whatever the tablet is doing, most
// replies have to come much sooner than its move could be planned.
import settings
import server/listener
import ./clients { Client, connect_office, time_of }
import ./fleet { picture, product }
import ./speed { SpeedCheck }
import ./tablets { Tablet }

const product_count = 30_000

// Gives a random product or picture a body of this size, and returns its id.
fn revise_any(edit office: Client, body_size: Size) -> Text {
  nth = Random.below(product_count)
  (id, links): (Text, List<Text>) = if Random.below(2) == 0 {
    (product(nth), [picture(nth)])
  } else {
    (picture(nth), [])
  }

  office.put(id, links, body_size)
  id
}

// Times `request` after each of twenty revisions, whose sizes start at `first_size`.
fn check_under_revisions(
  edit office: Client,
  doing: Str,
  first_size: Size,
  request: fn(Str) fails listener.EndReason,
) {
  var check = SpeedCheck(edit office, doing, saves: 2)
  for body_size in first_size..first_size + 20 {
    var id = ""
    edit_time = time_of(() => id = revise_any(edit office, body_size))
    check.add(edit_time, time_of(() => request(id)))
  }

  check.expect_quick()
}

fn main() {
  port = settings.port("PORT") else panic("PORT isn't set")
  server = clients.start_server(port, ["ann"], "1G")
  fleet.fill_catalog(port, product_count, ["customer/key"])
  var office = connect_office(port), ann = Tablet.sign_in(port, "ann")

  office.expect_ok("TERRITORY ann customer/key")
  check_under_revisions(edit office, "a batch of a move", 2, _ => _ = ann.take_batch())

  _ = ann.sync()
  check_under_revisions(edit office, "asking for news", 100, id => {
    if ann.sync().keys() != [copy id] { panic("the news wasn't just {id}") }
  })

  clients.stop_server(server)
}
