import system { FakeDisk }
import server/saved_state_disk
import ./records { Contents }

with Fs, Disk, FileInfo, FileControl = FakeDisk.new()

// The catalog's claims allow an edit to be made and then refused.
test "a change that's refused partway saves none of its edits" {
  with saved_state.Store = saved_state_disk.open_in(database, "data") {
    expect change(draft => {
      _ = draft.catalog.put("customer/cafe", Contents([], []))
      draft.catalog.set_territory("ann", ["customer/inn"])
    }) fails Rejection.missing("customer/inn")

    expect not database.state().catalog.versions.has("customer/cafe")
  }
}
