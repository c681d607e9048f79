// Cuts a plan into batches, and writes one as the tablet reads it.
import ./catalog { Catalog }
import ./plan { Step }
import ./tablets { BatchNumber }

pub type MaxSteps = Int where 1 <= it <= 5_000  // One change to the store saves them all.

const max_bytes = 1 << 20  // A larger record gets a batch to itself.
const max_header_size = "BATCH {Int.max_value()} 5000\n".size

pub spec fn is_small_enough(batch: [Step]) -> Bool {
  batch.size <= 1 or max_header_size + batch.sum(step => encoded_size(step)) <= 1 << 20
}

// Returns how many of these steps go in the next batch. Removals never share one with puts, so
// none is sent until the tablet has confirmed every addition and revision.
pub fn next_size(steps: [Step], max_steps: MaxSteps) -> Size {
  claim result <= min(steps.size, max_steps) and (result > 0 or steps.is_empty())
  claim every step in steps[..result] { step.is_removal() == steps[0].is_removal() }
  claim is_small_enough(steps[..result])

  var total: Int = max_header_size
  for count, step in steps {
    invariant total == max_header_size + steps[..count].sum(earlier => encoded_size(earlier))
    invariant count <= 1 or total <= max_bytes  // Only a single record may be over the limit.

    total += encoded_size(step)
    is_full = count == max_steps or (count > 0 and total > max_bytes)
    if is_full or step.is_removal() != steps[0].is_removal() { return count }
  }

  steps.size
}

pub fn encoded_size(step: Step) -> Int {
  match step {
    :put(_, version) => first_line(step).size + version.body_size + 1
    :remove(_) => first_line(step).size
  }
}

fn first_line(step: Step) -> Text {
  match step {
    :put(id, version) => {
      var line = "PUT {id} {version.body_size}"
      for link in version.links { line.add(" {link}") }
      line + "\n"
    }
    :remove(id) => "REMOVE {id}\n"
  }
}

// The catalog has to be as it was when the steps were planned.
pub fn encode(catalog: Catalog, number: BatchNumber, steps: [Step]) -> List<u8> {
  var bytes = copy "BATCH {number} {steps.size}\n".bytes
  for step in steps {
    bytes.extend(first_line(step))
    if step is :put(id, version) {
      bytes.append(catalog.body_of(id, version))
      bytes.push('\n')
    }
  }

  bytes
}
