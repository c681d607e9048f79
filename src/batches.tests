import ./records { BodySize, Version }

fn picture(body_size: BodySize) -> Step {
  :put("picture/a", Version { links: [], body_size, body_hash: [0; 32] })
}

const removal: Step = :remove("picture/a")

test "a batch ends at its limit, or where the removals begin" {
  expect next_size([], 2) == 0
  expect next_size([picture(1), picture(1), picture(1)], 2) == 2
  expect next_size([picture(1), removal, removal], 9) == 1
  expect next_size([removal, removal], 9) == 2
}

test "a batch has a megabyte at most, unless it's a single record" {
  expect next_size([picture(500_000), picture(500_000), picture(500_000)], 9) == 2
  expect next_size([picture(records.max_body_size), picture(0)], 9) == 1
  expect next_size([picture(0), picture(records.max_body_size)], 9) == 1
}
