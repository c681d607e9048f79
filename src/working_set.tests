import ./records { Contents }
import ./samples { ids }

fn sample_catalog() -> Catalog {
  var sample = Catalog()
  for line in [
    "picture/tea",
    "picture/jam",
    "product/tea picture/tea",
    "product/jam picture/jam",
    "price_list/basic product/tea",
    "price_list/full product/jam product/tea",
    "customer/cafe price_list/basic",
    "customer/inn price_list/full",
  ] {
    words = ids(line)
    _ = sample.put(words[0], Contents(words[1..], []))
  }

  sample
}

fn working_set_of(customers: Str) -> Text { of(sample_catalog(), ids(customers)).keys().join(" ") }

expect working_set_of("") == ""
expect working_set_of("customer/cafe") == "picture/tea product/tea price_list/basic customer/cafe"

test "a shared record comes once, and each customer follows its own records" {
  expect working_set_of("customer/cafe customer/inn")
    == working_set_of("customer/cafe") + " picture/jam product/jam price_list/full customer/inn"
}
