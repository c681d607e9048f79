// REDRAW, PREVIEW and their refusals.
import server/scenarios { power_loss, set_disk_fault, start, write_bytes }
import ./scenes { put, send, set_territory }
import ./three_reps { office, with_three_reps }

with scenarios

test "a redraw replaces the territories that it names, and reads each list as TERRITORY does" {
  with_three_reps(reps => {
    expect office("REDRAW cy customer/pub customer/inn customer/pub ann customer/cafe") == "OK"
    expect reps.cy.sync() == "+product/ale +customer/pub +customer/inn, DONE"
    expect reps.ann.sync() == "DONE" and reps.bob.sync() == "DONE"
  })
}

test "a bad name or id, or an orphan, changes nothing, and a malformed line closes the connection" {
  with_three_reps(reps => {
    command = each("REDRAW", "PREVIEW")
    for (words, reply) in [
      ("ann bobb customer/cafe", "ERR unknown-rep bobb"),
      ("ann customer/inn bob customer/pub", "ERR orphan customer/cafe"),
      ("ann customer/inn bob customer/cafe customer/none", "ERR missing customer/none"),
      ("ann product/tea", "ERR bad-link product/tea"),
    ] {
      expect office("{command} {words}") == reply
    }

    expect office("PREVIEW gone") == "OK gone 0 0" and office("REDRAW gone") == "OK"
    last = write_bytes("office", "{command} ann ann\n", 1s)
    expect last.bytes() == "ERR malformed\n" and last.is_closed()
    expect reps.ann.sync() == "DONE" and reps.bob.sync() == "DONE"
  })
}

test "the leftmost faulty word decides, and the first orphan by id comes last" {
  with_three_reps(_ => {
    expect put("customer/Zoo") == "OK added"
    set_territory("cy", "customer/Zoo")
    for (words, reply) in [
      ("bobb customer/none", "ERR unknown-rep bobb"),
      ("cy customer/none bobb customer/cafe", "ERR missing customer/none"),
      ("cy product/none customer/none", "ERR bad-link product/none"),
      ("cy customer/none product/tea", "ERR missing customer/none"),
      ("bob ann", "ERR orphan customer/cafe"),
      ("bob ann cy", "ERR orphan customer/Zoo"),
    ] {
      expect office("REDRAW {words}") == reply and office("PREVIEW {words}") == reply
    }
  })
}

test "a line is malformed if it names nobody or someone twice, or has an invalid word anywhere" {
  with_three_reps(_ => {
    words = each(
      "",
      "customer/cafe",
      "customer/cafe ann",
      "ann customer/cafe bob customer/inn customer/pub ann customer/cafe",
      "ann drink/tea",
      "ann customer/cafe b?b",
      "bobb customer/none ann customer/",
    )
    reply = write_bytes("office", "{each("REDRAW", "PREVIEW")} {words}\n", 1s)
    expect reply.bytes() == "ERR malformed\n" and reply.is_closed()
  })
}

test "a customer isn't an orphan while someone who isn't named lists it, even with no token" {
  with_three_reps(_ => {
    set_territory("gone", "customer/cafe")
    expect office("REDRAW ann gone") == "ERR orphan customer/cafe"
    expect office("REDRAW ann") == "OK"
    expect office("REDRAW gone") == "ERR orphan customer/cafe"
  })
}

test "whatever fails, a redraw is saved for everyone or nobody, and always if it was acknowledged" {
  with_three_reps(reps => {
    reply = simulate(() => send("office", "REDRAW ann customer/inn bob customer/cafe customer/pub"))

    reps.restart_after_power_loss()
    replies = (reps.ann.sync(), reps.bob.sync(), reps.ann.sync())
    if reply == "OK" or replies != ("DONE", "DONE", "DONE") {
      expect replies.0 == "+product/ale +customer/inn, DONE"
      expect replies.1 == "+product/tea +customer/cafe, -customer/inn, DONE"
      expect replies.2 == "-customer/cafe -product/tea, DONE"
    }
  })
}

test "a preview counts the revisions of customers that would be covered, and needs no disk space" {
  with_three_reps(reps => {
    expect put("product/tea", body: "Darjeeling") == "OK revised"
    set_disk_fault(:full)
    expect office("PREVIEW cy customer/cafe customer/cafe ann") == "OK cy 2 21 ann 1 10"
    set_disk_fault(:ok)

    expect office("COVERS") == "OK 0" and reps.cy.sync() == "DONE"
    expect office("REDRAW cy customer/cafe customer/cafe ann") == "OK"
    expect office("STATUS ann") == "OK {reps.ann.applied} 1 0"
  })
}
