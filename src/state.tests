import system { FakeDisk }
import server/saved_state_disk
import ./records { Contents }

with Fs, Disk, FileInfo, FileControl = FakeDisk.new()

// The catalog's claims allow an edit to be made and then refused.
test "a change that's refused partway saves none of its edits" {
  with saved_state.Store = saved_state_disk.open_in(database, "data") {
    expect change(draft => {
      _ = draft.catalog.put("customer/cafe", Contents([], []))
      draft.catalog.set_territory("ann", ["customer/inn"])
    }) fails Rejection.missing("customer/inn")

    expect not database.state().catalog.versions.has("customer/cafe")
  }
}

// A simulated store never drops a snapshot, so this fails as a read of one would.
test "work whose snapshot was dropped is done again on a newer one" {
  with saved_state.Store = saved_state_disk.open_in(database, "data") {
    has_tea = with_snapshot(snapshot => {
      if change(draft => draft.catalog.put("product/tea", Contents([], []))) is :added {
        fail error.unavailable()
      }

      snapshot.catalog.versions.has("product/tea")
    })

    expect has_tea
  }
}

test "work is given up on if the store stays unavailable, and at once if it fails otherwise" {
  with saved_state.Store = saved_state_disk.open_in(database, "data") {
    (failure, expected_tries) = each((error.unavailable(), 4), (error.conflict("no"), 1))
    var tries = 0
    expect with_snapshot(_ => {
      tries += 1
      if tries < 100 { fail failure }
    }) fails error.Error { .. }

    expect tries == expected_tries
  }
}
