import sim
import tasks
import ./scenes { anns_batch }

const tea: Id = "product/tea"
const jam: Id = "product/jam"

fn adding(id: Id) -> List<Step> { [:put(id, Version([], ""))] }

test "a batch counts as held once it's confirmed, however often that is" {
  var tablets = Tablets()
  ann = tablets.sign_in("ann")
  expect tablets.offer(ann, adding(tea)) == anns_batch(1)
  expect tablets.held_by("ann").is_empty()

  for _ in 0..2 { expect tablets.confirm(ann, anns_batch(1)) is :accepted }
  expect tablets.held_by("ann").keys() == [tea]
  expect tablets.held_by("an").is_empty()

  expect tablets.offer(ann, [:remove(tea)]) == anns_batch(2)
  expect tablets.confirm(ann, anns_batch(2)) is :accepted
  expect tablets.held_by("ann").is_empty()
}

test "a repeated batch keeps its number, and a replaced one can't be confirmed" {
  var tablets = Tablets()
  ann = tablets.sign_in("ann")
  expect tablets.offer(ann, adding(tea)) == anns_batch(1)
  expect tablets.offer(ann, adding(tea)) == anns_batch(1)
  expect tablets.offer(ann, adding(jam)) == anns_batch(2)
  expect tablets.confirm(ann, anns_batch(1)) is :refused
  expect tablets.confirm(ann, anns_batch(3)) is :refused

  expect tablets.confirm(ann, anns_batch(2)) is :accepted
  expect tablets.held_by("ann").keys() == [jam]
}

test "a removal is unanswered from each time that it's sent until the tablet's next request" {
  var tablets = Tablets(), ann = tablets.sign_in("ann")
  expect tablets.offer(ann, adding(tea) + adding(jam)) == anns_batch(1)
  expect tablets.unanswered_removals("ann").is_empty()
  expect tablets.confirm(ann, anns_batch(1)) is :accepted

  for _ in 0..2 {
    expect tablets.offer(ann, [:remove(tea)]) == anns_batch(2)
    ann = tablets.sign_in("ann")
    expect tablets.unanswered_removals("ann").keys() == [tea]

    expect tablets.confirm(ann, anns_batch(1)) is :accepted
    expect tablets.unanswered_removals("ann").is_empty()
  }

  expect tablets.offer(ann, [:remove(jam)]) == anns_batch(3)
  expect tablets.unanswered_removals("ann").keys() == [jam]
  expect tablets.confirm(ann, anns_batch(3)) is :accepted
  expect tablets.unanswered_removals("ann").is_empty()
}

test "a refusal stands through sign-ins, until a number is accepted or the tablet starts over" {
  var tablets = Tablets(), ann = tablets.sign_in("ann")
  expect tablets.confirm(ann, tablets.offer(ann, adding(tea))) is :accepted
  expect tablets.offer(ann, [:remove(tea)]) == anns_batch(2)
  expect not tablets.is_refused("ann") and tablets.confirm(ann, 5) is :refused

  ann = tablets.sign_in("ann")
  expect tablets.is_refused("ann") and not tablets.is_refused("bob")
  expect tablets.held_by("ann").keys() == [tea] and tablets.unanswered_removals("ann").has(tea)

  nth = each(0, 1, 2)
  if nth == 0 {
    expect tablets.start_over(ann) is :finished
  } else {
    expect tablets.confirm(ann, anns_batch(nth)) is :accepted
  }

  expect not tablets.is_refused("ann")
}

test "a new sign-in takes over from the old one, and can confirm its batch" {
  var tablets = Tablets()
  first = tablets.sign_in("ann")
  expect tablets.offer(first, adding(tea)) == anns_batch(1)

  second = tablets.sign_in("ann")
  expect tablets.offer(first, adding(jam)) fails :stale_session
  expect tablets.confirm(first, anns_batch(1)) fails :stale_session
  expect tablets.confirm(second, anns_batch(1)) is :accepted
  expect tablets.held_by("ann").keys() == [tea]
}

test "a tablet is empty from the first step of starting over, and its old batches are void" {
  var tablets = Tablets()
  (ann, bob) = (tablets.sign_in("ann"), tablets.sign_in("bob"))
  for session in [copy ann, bob] {
    expect tablets.confirm(session, tablets.offer(session, adding(tea) + adding(jam))) is :accepted
  }

  expect tablets.offer(ann, [:remove(tea)]) == anns_batch(2)

  expect tablets.start_over(ann, max_rows: 1) is :unfinished
  expect tablets.held_by("ann").is_empty()
  expect tablets.confirm(ann, anns_batch(each(1, 2))) is :refused

  while tablets.start_over(ann, max_rows: 1) is :unfinished {}
  expect tablets.confirm(ann, tablets.offer(ann, adding(jam))) is :accepted
  expect tablets.held_by("ann").keys() == [jam]
  expect tablets.held_by("bob").size == 2
}

test "no batch can be offered while rows are left from before starting over" {
  var tablets = Tablets()
  ann = tablets.sign_in("ann")
  expect tablets.confirm(ann, tablets.offer(ann, adding(tea) + adding(jam))) is :accepted

  expect tablets.start_over(ann, max_rows: 1) is :unfinished
  sim.allow_panics(1)
  expect tasks.isolated(() => {
    var draft = copy tablets
    draft.offer(ann, adding(jam))
  }) fails tasks.StopReport { .. }
}

// These make 200 million pairs, and either of a pair may be up to 10,000 batches ahead. If a tablet
// that changed hands matched one time in a billion, thousands of these would.
test "among 20,000 representatives, no two have numbers that are close" {
  var tablets = Tablets(), numbers = List<BatchNumber>()
  for i in 0..4_000 {
    for name in ["{i}", "rep{i}", "Rep{i}", i.zero_pad(64), "{i}".pad_end(64, 'x')] {
      session = tablets.sign_in(name)
      numbers.push(tablets.offer(session, []))
    }
  }

  numbers.sort()
  expect numbers.all(number => 0 < number < 1 << 53)
  for i in 1..numbers.size { expect numbers[i] - numbers[i - 1] > 10_000 }
}
