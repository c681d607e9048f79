// Many tablets on one catalog, in which every customer needs every product and its picture.
import net
import tasks
import ./clients { connect_office }
import ./tablets { Tablet }

pub const price_list = "price_list/all"

pub fn product(nth: Int) -> Text { "product/{nth.zero_pad(5)}" }

pub fn picture(nth: Int) -> Text { "picture/{nth.zero_pad(5)}" }

pub fn rep_names(count: Size) -> List<Text> { List.filled_by(count, i => "r{i}") }

// Every body has one byte.
pub fn fill_catalog(port: net.Port, product_count: Size, customers: [Text]) {
  clients.load(port, product_count, (office, nth) => {
    office.put(picture(nth), [], 1)
    office.put(product(nth), [picture(nth)], 1)
  })

  var office = connect_office(port)
  office.put(price_list, List.filled_by(product_count, i => product(i)), 1)
  for customer in customers { office.put(customer, [price_list], 1) }
}

// Gives each representative just this customer, and fills their tablets.
pub fn share_customer(port: net.Port, reps: [Text], customer: Str) -> List<Tablet> {
  tasks.map(reps, max_tasks: 4, rep => {
    var office = connect_office(port), tablet = Tablet.sign_in(port, rep)
    office.expect_ok("TERRITORY {rep} {customer}")
    _ = tablet.sync()
    tablet
  })
}
