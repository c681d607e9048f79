import ./records { BodySize, Contents, Id, Version }

fn picture(body_size: BodySize) -> Step {
  :put("picture/a", Version { links: [], body_size, body_hash: [0; 32] })
}

const removal: Step = :remove("picture/a")

test "a batch ends at its limit, or where the removals begin" {
  expect next_size([], 2) == 0
  expect next_size([picture(1), picture(1), picture(1)], 2) == 2
  expect next_size([picture(1), removal, removal], 9) == 1
  expect next_size([removal, removal], 9) == 2
}

test "a batch has a megabyte at most, unless it's a single record" {
  expect next_size([picture(500_000), picture(500_000), picture(500_000)], 9) == 2
  expect next_size([picture(records.max_body_size), picture(0)], 9) == 1
  expect next_size([picture(0), picture(records.max_body_size)], 9) == 1
}

// Returns the first batch of two records, as it's sent under the longest number.
fn first_batch(body_size: Size) -> List<u8> {
  var sample = Catalog(), steps = List<Step>()
  records_to_send: List<(Id, List<Id>, Size)> = [
    ("picture/a", [], body_size),
    ("product/a", ["picture/a"], 0),
  ]
  for (id, links, size) in records_to_send {
    contents = Contents(links, List.filled(size, u8(0)))
    _ = sample.put(id, contents)
    steps.push(:put(id, contents.version))
  }

  encode(sample, Int.max_value(), steps[..next_size(steps, 9)])
}

test "the megabyte covers every byte that's sent" {
  megabyte = 1_024 * 1_024
  for spare in [0, 1, 48, 49, 60, 76, 77, 78, 79, 80, 81] {
    batch = first_batch(megabyte - spare)
    expect batch.size <= megabyte or not batch.contains("PUT product/a")
  }

  expect first_batch(megabyte - 100).contains("PUT product/a")
}
