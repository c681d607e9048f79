import tasks
import server/scenarios { write_bytes }
import ./model { summarize, Tablet, to_number }
import ./scenes { anns_batch, connect_tablet, put, send, set_territory, with_server }

with scenarios

// The cafe and the inn share the tea. A batch has three steps at most.
fn with_catalog(scene: fn()) {
  with_server(() => {
    for (id, links) in [
      ("picture/tea", ""),
      ("product/tea", "picture/tea"),
      ("product/jam", ""),
      ("price_list/basic", "product/tea"),
      ("price_list/full", "product/jam product/tea"),
      ("customer/cafe", "price_list/basic"),
      ("customer/inn", "price_list/full"),
    ] {
      expect put(id, links) == "OK added"
    }

    scene()
  })
}

// Ann is in session 1, and has confirmed batch 2, which completed the cafe.
fn with_ann_at_cafe(scene: fn()) {
  with_catalog(() => {
    set_territory("ann", "customer/cafe")
    expect connect_tablet("ann") == 1
    expect sync("1 0") == "BATCH 1: +picture/tea +product/tea +price_list/basic"
    expect sync("1 1") == "BATCH 2: +customer/cafe"
    expect sync("1 2") == "DONE"
    scene()
  })
}

// Sends Ann's request, and puts the reply on one line. In both, her batches are counted from 1.
fn sync(arguments: Str) -> Text {
  var words: List<Text> = arguments.words().map(word => copy word)
  if words[1] != "0" { words[1] = "{anns_batch(to_number(words[1]))}" }

  reply = send("ann", "SYNC {words.join(" ")}")
  ["BATCH", number, ..] = reply.words().list()[..] else return reply
  "BATCH {to_number(number) - anns_batch(1) + 1}: {summarize(reply)}"
}

test "a batch has each record's links and exact bytes" {
  with_server(() => {
    picture: List<u8> = [0, 255, '\r', '\n', '\r']
    expect write_bytes("office", concat(["PUT picture/a 5\n", picture, "\n"]), 1s).bytes()
      == "OK added\n"
    expect put("customer/cafe", "picture/a", body: "") == "OK added"
    set_territory("ann", "customer/cafe")

    expect connect_tablet("ann") == 1
    expect write_bytes("ann", "SYNC 1 0\n", 1s).bytes() == concat([
      "BATCH {anns_batch(1)} 2\nPUT picture/a 5\n",
      picture,
      "\nPUT customer/cafe 0 picture/a\n\n",
    ])
  })
}

test "a move keeps shared records, and sends its removals last" {
  with_ann_at_cafe(() => {
    set_territory("ann", "customer/inn")
    expect sync("1 2") == "BATCH 3: +product/jam +price_list/full +customer/inn"
    expect sync("1 3") == "BATCH 4: -customer/cafe -price_list/basic"
    expect sync("1 4") == "DONE"
  })
}

test "customers come in the order that the office listed them, and a repeat keeps the first place" {
  with_server(() => {
    for name in ["a", "b", "c"] { expect put("customer/{name}") == "OK added" }
    set_territory("ann", "customer/c customer/a customer/c customer/b")
    expect connect_tablet("ann") == 1
    expect sync("1 0") == "BATCH 1: +customer/c +customer/a +customer/b"

    set_territory("ann", "customer/b customer/c customer/a")
    expect sync("1 0") == "BATCH 2: +customer/b +customer/c +customer/a"
  })
}

test "only what has changed is sent again" {
  with_ann_at_cafe(() => {
    expect put("picture/tea", body: "v2") == "OK revised"
    expect put("product/jam", body: "v2") == "OK revised"
    expect put("product/tea", "picture/tea", body: "v2") == "OK revised"
    expect put("product/tea", "picture/tea", body: "v1") == "OK revised"
    expect sync("1 2") == "BATCH 3: +picture/tea"
    expect sync("1 3") == "DONE"
  })
}

test "if the territory changes again, the move is replanned from the batch that was applied" {
  with_ann_at_cafe(() => {
    set_territory("ann", "customer/inn")
    expect sync("1 2") == "BATCH 3: +product/jam +price_list/full +customer/inn"

    set_territory("ann", "customer/cafe")
    if each(true, false) {
      expect sync("1 2") == "DONE"
    } else {
      expect sync("1 3") == "BATCH 4: -customer/inn -price_list/full -product/jam"
      expect sync("1 4") == "DONE"
    }
  })
}

test "an unsent order keeps its records as they were, even once the catalog has dropped them" {
  with_ann_at_cafe(() => {
    set_territory("ann", "")
    expect send("office", "DELETE customer/cafe") == "OK"
    expect put("price_list/basic", "product/jam") == "OK revised"
    expect sync("1 2 customer/cafe")
      == "DONE picture/tea product/tea price_list/basic customer/cafe"

    expect sync("1 2 product/tea") == "BATCH 3: -customer/cafe -price_list/basic"
    expect sync("1 3") == "BATCH 4: -product/tea -picture/tea"
    expect sync("1 4") == "DONE"
  })
}

test "an order that's taken while removals are on their way replaces them" {
  with_ann_at_cafe(() => {
    set_territory("ann", "")
    expect sync("1 2") == "BATCH 3: -customer/cafe -price_list/basic -product/tea"
    expect sync("1 2 product/tea") == "BATCH 4: -customer/cafe -price_list/basic"
    expect sync("1 3 product/tea") == "ERR unknown-batch"
    expect sync("1 4 product/tea") == "DONE picture/tea product/tea"
  })
}

test "a request from an old connection, or one that was sent before signing in, is refused" {
  with_ann_at_cafe(() => {
    delayed =
      write_bytes("delayed", "TABLET {scenes.token_of("ann")}\nSYNC 1 {anns_batch(2)}\n", 1s)
    expect delayed.bytes() == "OK 2\nERR stale-session\n" and delayed.is_closed()
    expect sync("1 2") == "ERR stale-session"
  })
}

test "a tablet that's restored from a backup is refused, and one that's empty starts over" {
  with_ann_at_cafe(() => {
    expect sync("1 1") == "ERR unknown-batch"
    for _ in 0..2 {
      expect sync("1 0") == "BATCH 3: +picture/tea +product/tea +price_list/basic"
    }

    expect sync("1 3") == "BATCH 4: +customer/cafe"
  })
}

test "the office can see the last confirmed batch, and what's left to send and to remove" {
  with_ann_at_cafe(() => {
    expect send("office", "STATUS bob") == "OK 0 0 0"
    expect send("office", "STATUS ann") == "OK {anns_batch(2)} 0 0"

    set_territory("ann", "customer/inn")
    expect sync("1 2").starts_with("BATCH 3:")
    expect send("office", "STATUS ann") == "OK {anns_batch(2)} 3 2"
    expect sync("1 3").starts_with("BATCH 4:")
    expect send("office", "STATUS ann") == "OK {anns_batch(3)} 0 2"
  })
}

test "a request that races with a new sign-in can't replace the batch that the new one is sent" {
  with_ann_at_cafe(() => {
    set_territory("ann", "")
    (_, batch) = simulate(
      only: [],
      () => tasks.all(
        () => sync("1 2 product/tea"),
        () => {
          expect send("new", "TABLET {scenes.token_of("ann")}") == "OK 2"
          send("new", "SYNC 2 {anns_batch(2)}")
        },
      ),
    )

    ["BATCH", number, "3", ..] = batch.words().list()[..] else panic("not the batch: {batch}")
    expect send("new", "SYNC 2 {number}").ends_with(" 1\nREMOVE picture/tea")
  })
}

test "a move that's under way takes in a record that's revised, or an order that's taken" {
  with_catalog(() => {
    set_territory("ann", "customer/cafe")
    expect connect_tablet("ann") == 1
    expect sync("1 0") == "BATCH 1: +picture/tea +product/tea +price_list/basic"
    expect put("picture/tea", body: "v2") == "OK revised"
    expect sync("1 1") == "BATCH 2: +picture/tea +customer/cafe"

    set_territory("ann", "")
    expect sync("1 2") == "BATCH 3: -customer/cafe -price_list/basic -product/tea"
    expect sync("1 3 picture/tea") == "DONE picture/tea"
  })
}

test "a new body goes before the customer and the removals, unless the tablet holds it already" {
  with_ann_at_cafe(() => {
    expect put("picture/tea", body: "v2") == "OK revised"
    expect put("product/tea", "picture/tea", body: "v2") == "OK revised"
    set_territory("ann", "customer/inn")
    expect sync("1 2") == "BATCH 3: +product/jam +picture/tea +product/tea"

    expect put("customer/inn", "price_list/full", body: "v2") == "OK revised"
    expect put("product/tea", "picture/tea", body: "v1") == "OK revised"
    for body in ["v3", "v2"] { expect put("picture/tea", body: body) == "OK revised" }
    expect sync("1 3") == "BATCH 4: +product/tea +price_list/full +customer/inn"

    expect put("product/jam", body: "v2") == "OK revised"
    expect sync("1 4") == "BATCH 5: +product/jam"
    expect sync("1 5") == "BATCH 6: -customer/cafe -price_list/basic"
    expect sync("1 6") == "DONE"
  })
}

test "long lists of links and of ordered records are kept whole" {
  with_server(() => {
    products = List.filled_by(60, i => "product/{i.zero_pad(2)}")
    for id in products { expect put(id) == "OK added" }
    expect put("customer/chain", products.join(" ")) == "OK added"
    set_territory("ann", "customer/chain")

    var ann = Tablet { rep: "ann" }
    ann.connect()
    for _ in 0..=20 { _ = ann.apply(ann.ask()) }
    expect ann.held["customer/chain"].links == products

    set_territory("ann", "")
    ann.ordered = copy products
    expect ann.ask() == "BATCH {anns_batch(22)} 1\nREMOVE customer/chain"
    expect sync("1 22 {products.join(" ")}") == "DONE {products.join(" ")}"
  })
}
