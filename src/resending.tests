// What a tablet is sent again, and what it isn't, when the office undoes or repeats an edit.
import server/scenarios
import ./scenes { put, set_territory }
import ./three_reps { office, with_three_reps }

with scenarios

test "a record that's deleted and made again as it was isn't resent" {
  with_three_reps(reps => {
    set_territory("ann", "")
    expect office("DELETE customer/cafe") == "OK" and office("DELETE product/tea") == "OK"
    expect put("product/tea", body: "Assam") == "OK added"
    expect put("customer/cafe", "product/tea", "Corner Cafe") == "OK added"
    set_territory("ann", "customer/cafe")
    expect reps.ann.sync() == "DONE"
  })
}

test "a record that's kept only for an order gets no revision until it's back in the territory" {
  with_three_reps(reps => {
    reps.ann.ordered = ["customer/cafe"]
    set_territory("ann", "")
    expect reps.ann.sync() == "DONE product/tea customer/cafe"
    expect put("product/tea", body: "Darjeeling") == "OK revised"
    expect reps.ann.sync() == "DONE product/tea customer/cafe"

    set_territory("ann", "customer/cafe")
    expect reps.ann.sync() == "+product/tea, DONE"
  })
}

test "a lost batch that's needed again keeps its number, even after a DONE" {
  with_three_reps(reps => {
    expect put("product/tea", body: "Darjeeling") == "OK revised"
    lost = reps.ann.ask()
    expect lost == "BATCH {reps.ann.applied + 1} 1\nPUT product/tea 10\nDarjeeling"

    expect put("product/tea", body: "Assam") == "OK revised"
    expect reps.ann.ask() == "DONE"
    expect put("product/tea", body: "Darjeeling") == "OK revised"
    expect reps.ann.ask() == lost
  })
}
