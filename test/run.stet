// Moves a tablet across a large catalog on the built server, with the largest body and a very long
// line among its records, and kills the server partway. Then it makes a redraw that fills a line.
// It also checks what a scene can't see, such as the limit on connections and how long a reply
// takes.
import exec
import net
import settings
import ./clients { Client, connect_office, max_size, time_of }
import ./speed { SpeedCheck }
import ./tablets { Step, Tablet }

// Each region has 2,000 products with a picture each, a price list and 400 customers. Its price
// list has the next region's products too, so neighboring territories share records.
const regions = 25
const products_per_region = 2_000
const customers_per_region = 400

// The names are as long as they may be.
fn product(nth: Int) -> Text { "product/{nth.zero_pad(64)}" }

fn products_in(region: Int) -> List<Text> {
  List.filled_by(products_per_region, i => product(region * products_per_region + i))
}

fn customers_in(region: Int) -> List<Text> {
  List.filled_by(customers_per_region, i => "customer/{region}-{i}")
}

fn add_products(port: net.Port) {
  clients.load(port, regions * products_per_region, (office, nth) => {
    picture = product(nth).replace("product", "picture")
    office.put(picture, [], 500)
    office.put(product(nth), [picture], 50)
  })
}

fn add_customers(edit office: Client) {
  var all_products = List<Text>()
  for region in 0..regions {
    all_products.append(products_in(region))
    listed = products_in(region) + products_in(min(region + 1, regions - 1))
    office.put("price_list/{region}", listed, 10_000)
    for customer in customers_in(region) { office.put(customer, ["price_list/{region}"], 50) }
  }

  office.put("picture/largest", [], max_size)
  office.put("price_list/everything", all_products, max_size)
  office.put("customer/chain", ["price_list/everything", "picture/largest"], 0)
}

fn assign_regions(edit office: Client, first: Int, end: Int) {
  var customers = List<Text>()
  for region in first..end { customers.append(customers_in(region)) }
  office.expect_ok("TERRITORY ann {customers.join(" ")}")
}

// A tablet, and the records that it holds.
type Holder { tablet: Tablet, held: Set<Text> = Set(), largest_batch: Size = 0 }

fn Holder.new(port: net.Port, rep: Str) -> Holder { Holder { tablet: Tablet.sign_in(port, rep) } }

// Signs in again, and applies batches until the move is done or `max_batches` have come.
fn Holder.sync(edit self, port: net.Port, max_batches: Int = Int.max_value()) {
  @tablet.sign_in_again(port)
  for _ in 0..max_batches {
    steps = @tablet.take_batch() else return
    @apply(steps)
  }
}

// Moves and then asks for news, while the office revises a record that the tablet doesn't need.
fn Holder.sync_beside_edits(edit self, port: net.Port, edit office: Client) {
  var moving = SpeedCheck(edit office, "a batch", saves: 2)
  var idle = SpeedCheck(edit office, "DONE", saves: 0)
  @tablet.sign_in_again(port)
  while idle.waits.size < 20 {
    edit_time = time_of(() => office.put("picture/unused", [], moving.waits.size + idle.waits.size))
    var batch: List<Step>? = none
    request_time = time_of(() => batch = @tablet.take_batch())
    if batch is some(steps) {
      moving.add(edit_time, request_time)
      @apply(steps)
    } else {
      idle.add(edit_time, request_time)
    }
  }

  moving.expect_quick()
  idle.expect_quick()
}

fn Holder.apply(edit self, steps: [Step]) {
  @largest_batch = max(@largest_batch, steps.size)
  for step in steps {
    match step {
      :put(id, links) => {
        if not links.all(link => @held.has(link)) { panic("{id} came before its links") }
        if not @held.add(id) { panic("{id} was sent again") }
      }
      :remove(id) => if not @held.swap_remove(id) { panic("{id} wasn't held") }
    }
  }
}

fn Holder.expect_size(self, expected: Int) {
  if @held.size != expected {
    panic("the tablet holds {@held.size} records, not {expected}")
  }
}

// That much memory has room for 64 connections.
fn start_server(port: net.Port) -> exec.Child { clients.start_server(port, ["ann", "bob"], "1G") }

// A tablet on a bad line signs in again and again, and the server never sees it hang up.
fn check_abandoned_connections(port: net.Port) {
  var abandoned = List<Client>()
  for _ in 0..150 {
    var client = Client.connect(port)
    client.expect_ok("TABLET {clients.token_of("ann")}")
    abandoned.push(client)
  }

  _ = connect_office(port)
}

// Passes as many of the longest ids as fit in a line from Ann to Bob. Then they share them, and Bob
// gives them up, which needs no cover.
fn check_largest_redraw(port: net.Port, edit office: Client, edit ann: Holder) {
  count = 56_650
  customers = clients.add_bare_customers(port, count, name_size: 64, body_size: 2)
  office.expect_ok("TERRITORY ann {customers.join(" ")}")
  ann.sync(port)

  words = "ann bob {customers.join(" ")}"
  office.expect_reply("PREVIEW {words}", "OK ann 0 0 bob {count} {2 * count}")
  office.expect_reply("REDRAW {words}", "OK")
  office.expect_reply("COVERS", "OK {count}")
  for id in customers {
    if office.read_line() != "{id} ann bob" { panic("COVERS has the wrong line for {id}") }
  }

  var bob = Holder(port, "bob")
  bob.sync(port, max_batches: 100)
  ann.sync(port)
  ann.expect_size(count)

  bob.sync(port)
  ann.sync(port)
  bob.expect_size(count)
  ann.expect_size(0)

  office.expect_ok("TERRITORY ann {customers.join(" ")}")
  ann.sync(port)
  office.expect_reply("PREVIEW bob ann {customers.join(" ")}", "OK bob 0 0 ann 0 0")
  office.expect_reply("REDRAW bob ann {customers.join(" ")}", "OK")
  office.expect_reply("COVERS", "OK 0")
  bob.sync(port)
  bob.expect_size(0)
}

fn main() {
  port = settings.port("PORT") else panic("PORT isn't set")
  ten_regions = 10 * (customers_per_region + 1) + 11 * 2 * products_per_region

  first_run = start_server(port)
  check_abandoned_connections(port)
  add_products(port)
  var office = connect_office(port), ann = Holder(port, "ann")
  add_customers(edit office)
  assign_regions(edit office, 0, 10)
  ann.sync(port)
  ann.expect_size(ten_regions)
  if ann.largest_batch != 500 { panic("a full batch had {ann.largest_batch} records") }

  assign_regions(edit office, 5, 15)
  ann.sync(port, max_batches: 20)
  _ = exec.stop(first_run, :kill, 10s)

  second_run = start_server(port)
  office = connect_office(port)
  assign_regions(edit office, 8, 18)
  ann.sync(port)
  ann.expect_size(ten_regions)

  office.expect_ok("TERRITORY ann customer/chain")
  ann.sync_beside_edits(port, edit office)
  ann.expect_size(3 + regions * 2 * products_per_region)

  ann = Holder(port, "ann")  // It's wiped.
  assign_regions(edit office, 0, 10)
  ann.sync(port)
  ann.expect_size(ten_regions)

  check_largest_redraw(port, edit office, edit ann)

  clients.stop_server(second_run)
}
