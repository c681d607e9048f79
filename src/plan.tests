import ./samples { ids }

// Each line is a record's id and then its links.
fn versions(lines: [Str]) -> Versions {
  Map.of(lines, line => {
    words = ids(line)
    (copy words[0], Version(words[1..], ""))
  })
}

fn moves(held: [Str], wanted: [Str], ordered: Str = "") -> Text {
  make(versions(held), versions(wanted), ids(ordered)).steps.map(step => describe(step)).join(" ")
}

fn describe(step: Step) -> Text {
  match step {
    :put(id, _) => "+{id}"
    :remove(id) => "-{id}"
  }
}

const cafe: List<Str> = [
  "picture/tea",
  "product/tea picture/tea",
  "price_list/basic product/tea",
  "customer/cafe price_list/basic",
]

const inn: List<Str> = ["picture/tea", "product/tea picture/tea", "customer/inn product/tea"]

test "what's already held isn't sent" {
  expect moves([], []) == ""
  expect moves(cafe, cafe) == ""
}

test "additions come from the bottom up, and then removals from the top down" {
  expect moves([], inn) == "+picture/tea +product/tea +customer/inn"
  expect moves(inn, []) == "-customer/inn -product/tea -picture/tea"
  expect moves(cafe, inn) == "+customer/inn -customer/cafe -price_list/basic"
}

test "a record that loses a link is revised before the linked record is removed" {
  expect moves(inn, ["product/tea", "customer/inn product/tea"]) == "+product/tea -picture/tea"
}

test "an order keeps its records and all that they require, but no more" {
  expect moves(cafe, [], "customer/cafe") == ""
  expect moves(cafe, [], "product/tea") == "-customer/cafe -price_list/basic"
  expect make(versions(cafe), versions(inn), ids("customer/cafe product/tea")).kept
    == Set.of(ids("customer/cafe price_list/basic"))
}

test "an order can't fetch a record that isn't held" {
  expect moves(inn, inn, "customer/cafe") == ""
}
