# territory

Each of a wholesaler's sales representatives carries a tablet. It holds only the customers in their territory, with the price lists, products and pictures that those customers need. That slice of the catalog is the tablet's *working set*. This TCP server keeps every tablet's working set right while the office edits the catalog and changes the territories.

- A **move** brings one tablet up to date. The server sends the difference in numbered batches, with additions and revisions first and removals last. Shared records stay where they are, and so does whatever an unsent order needs.
- A **redraw** hands customers over from one representative to another. The old tablet keeps, or *covers*, each customer until a new tablet has it.

## Run it

    stet build
    export OFFICE_TOKENS=office:an-example-office-token
    export TABLET_TOKENS=ann:an-example-tablet-token,bob:another-example-tablet-token
    tmp/main --listen 127.0.0.1:7400

Each variable is a comma-separated list of `name:token`, and a tablet's name is its representative's. Use random tokens on a real server. `--data` names the folder for saved data, which is `data` by default. `--batch-size` is the most records in a batch, which is 500 by default.

## Try it

Start the server with no saved data. Then run `nc 127.0.0.1 7400` in three terminals, for the office, Ann and Bob, opening each as you first need it. Type what follows a name and `>` in that terminal, and you'll get the other lines as replies. The server closes a connection that's silent for a minute. If that happens, sign in again, and put a tablet's new session number straight after `SYNC`.

### A move

The office adds a product and two customers who need it, and gives Ann the cafe:

    office> OFFICE an-example-office-token
    OK
    office> PUT product/tea 5
    office> Assam
    OK added
    office> PUT customer/cafe 11 product/tea
    office> Corner Cafe
    OK added
    office> PUT customer/inn 7 product/tea
    office> Old Inn
    OK added
    office> TERRITORY ann customer/cafe
    OK

Ann signs in and gets session 1. Each `SYNC` gives the last batch that she applied, which is 0 at first. Her batch numbers come from her name, so you'll get these same ones:

    ann> TABLET an-example-tablet-token
    OK 1
    ann> SYNC 1 0
    BATCH 2898909389908570 2
    PUT product/tea 5
    Assam
    PUT customer/cafe 11 product/tea
    Corner Cafe
    ann> SYNC 1 2898909389908570
    DONE

The office gives her the inn in place of the cafe:

    office> TERRITORY ann customer/inn
    OK

The tea isn't sent again. Ann has an unsent order for the cafe, so the cafe stays until she stops naming it:

    ann> SYNC 1 2898909389908570 customer/cafe
    BATCH 2898909389908571 1
    PUT customer/inn 7 product/tea
    Old Inn
    ann> SYNC 1 2898909389908571 customer/cafe
    DONE customer/cafe
    ann> SYNC 1 2898909389908571
    BATCH 2898909389908572 1
    REMOVE customer/cafe
    ann> SYNC 1 2898909389908572
    DONE

### A redraw

`TERRITORY` doesn't wait for anyone else to have a customer, but `REDRAW` does. The office passes the inn from Ann to Bob, after a preview shows that he'd be sent 2 records with 12 bytes in their bodies:

    office> PREVIEW ann bob customer/inn
    OK ann 0 0 bob 2 12
    office> REDRAW ann bob customer/inn
    OK
    office> COVERS
    OK 1
    customer/inn ann bob

Ann covers the inn, so she isn't told to remove it:

    ann> SYNC 1 2898909389908572
    DONE

Bob fetches the inn, and his `DONE` ends the cover:

    bob> TABLET another-example-tablet-token
    OK 1
    bob> SYNC 1 0
    BATCH 3392756781672086 2
    PUT product/tea 5
    Assam
    PUT customer/inn 7 product/tea
    Old Inn
    bob> SYNC 1 3392756781672086
    DONE

Now Ann's tablet lets it go:

    ann> SYNC 1 2898909389908572
    BATCH 2898909389908573 2
    REMOVE customer/inn
    REMOVE product/tea
    ann> SYNC 1 2898909389908573
    DONE

## The protocol

A request is a line of words. Whatever a reply acknowledges is already on disk. Sizes and timeouts are under [Limits](#limits), and NOTES.md has a few finer rules.

A record has an id, links to the records that it requires, and a body that the server doesn't read. An id is `KIND/NAME`, and a name is 1 to 64 of `A-Z a-z 0-9 - _ .`. The kinds are `customer`, `price_list`, `product` and `picture`, and a record can link to any kind that comes later in that list. A customer can be in several territories.

### The office

| Request | Reply | What it does |
|-|-|-|
| `OFFICE token` | `OK` | Signs in. |
| `PUT id size link…`, then `size` bytes and a newline | `OK added`, `OK revised` or `OK unchanged` | Saves a record. Its links have to exist. |
| `DELETE id` | `OK` | Deletes a record that no record or territory requires. |
| `TERRITORY rep customer…` | `OK` | Replaces a representative's whole territory, with no handover. |
| `REDRAW rep customer… rep customer…` | `OK` | Replaces the whole territory of each representative named, all or nothing, and hands customers over. |
| `PREVIEW rep customer… rep customer…` | `OK rep puts bytes rep puts bytes…` | Changes nothing. Gives the `puts` that `STATUS` would straight after that redraw, and the total size of their bodies. |
| `COVERS` | `OK count`, and that many lines of `customer rep owner…` | Lists each covered customer, who covers it, and everyone whose own territory lists it, all sorted by bytes. |
| `STATUS rep` | `OK batch puts removals` | Gives the last confirmed batch, and how many steps are left. The removals include those that orders are holding up. |

The office may send requests without waiting, but it has to read the replies as it goes.

In `REDRAW` and `PREVIEW`, a word with no slash begins the next representative, and a list may be empty. The line is malformed if it names nobody, names someone twice, begins with an id or has an invalid word anywhere. Otherwise the leftmost faulty word decides the error. Orphans are checked next, and the limit on leaving customers last.

### A tablet

| Request | Reply | What it does |
|-|-|-|
| `TABLET token` | `OK session` | Signs in, and ends any older connection of that tablet. |
| `SYNC session batch id…` | `BATCH number count` and that many steps, or `DONE id…` | Confirms `batch`, the last that the tablet applied, and asks for the next. The ids are the records that its unsent orders refer to. |

A step is a `PUT`, written as the office writes it, or `REMOVE id`. `DONE` lists the records that are kept only for orders. The orders themselves go to some other system. The server doesn't push, so a tablet sends `SYNC` until it gets `DONE`, and again whenever it wants news.

A batch number has 16 digits and stays below 2^53, so it needs a 64-bit integer or a double. It's good only for the representative to whom it was sent. After `ERR unknown-batch`, a representative *stands refused* until one of their `SYNC`s is accepted, even through sign-ins and restarts. Nothing else changes, so the rightful tablet can still go on.

The server's promises depend on the tablet's keeping these rules:

1. Apply a batch and save its number in one transaction. After any failure, sign in again and send the saved number. Numbers go up, but may skip.
2. In every `SYNC`, name each record that an unsent order refers to: its customer, its products and the price list that priced it. The server follows their links, and knows of no other orders.
3. If an order was begun or changed since the `SYNC`, discard a batch of removals and ask again. Take no order between that check and applying the batch.
4. Wait for each reply before sending the next request. Once a batch is discarded, don't apply it unless it's sent again.
5. Send batch 0 only if the tablet is empty. That's how a new or wiped one starts over.
6. Before the tablet changes hands, send its orders and wipe it. Until then, the server refuses its batch number.

### Covers

When a `REDRAW` takes a customer from Ann's own list, the customer is *leaving* her, unless a new representative already has it. That's judged once for each customer, when the redraw is made, and earlier covers aren't judged again. It takes one representative, named in the redraw or not, of whom all of these are true:

- Their own territory lists the customer once the redraw is made.
- They have a token, and don't stand refused.
- As of their confirmed batch, their tablet holds the customer and all that it needs, up to date. It doesn't matter why, or what else the tablet is missing.
- The reply to their latest `SYNC` wasn't a batch that removes the customer.

If someone does have it, Ann's tablet removes it as usual, once no unsent order needs it.

Ann *covers* a customer while it's leaving her and her tablet holds it, as of her confirmed batch. It then counts as part of her territory, so it stays and gets revisions, and `DONE` doesn't list it. A leaving customer that she doesn't hold is never sent to her. A customer stops leaving her in only three ways:

- A representative whose own territory lists it is told `DONE`. Covers never hold that up.
- A `REDRAW` gives it back to her.
- `TERRITORY` names her, or leaves the customer in nobody's territory.

So if the new representative never calls in, the cover lasts until the office passes the customer on, or overrides the cover by `TERRITORY`.

### Errors

| Reply | Meaning | Closes the connection |
|-|-|-|
| `ERR missing id` | The catalog has no such record. | |
| `ERR bad-link id` | A record of that kind can't be required here. | |
| `ERR in-use id` | A record or a territory still requires it. | |
| `ERR unknown-rep name` | A redraw gives customers to a name that has no tablet token. | |
| `ERR orphan id` | A redraw would leave a customer on nobody's own list, and this is the first by id. A list counts even if its representative has no token, but a cover doesn't. | |
| `ERR unknown-batch` | It's neither this representative's confirmed batch nor the latest one sent to them, as when a tablet has changed hands or was restored from a backup. Send the orders, wipe the tablet and start over. | |
| `ERR malformed`, `ERR too-large`, `ERR denied` | The request is invalid or over a limit, or the token is wrong. | yes |
| `ERR stale-session` | The session isn't this connection's, or the tablet has signed in again since. In that case it's sent without waiting for a request, unless a reply was cut off. | yes |
| `ERR unavailable` | The server is full, its disk failed, or a redraw is over the limit on leaving customers. The request may have been saved, and is safe to repeat. | yes |

## Limits

### Sizes and timeouts

- A request's line may have 4 MiB, and so may a body.
- `--batch-size` may be up to 5,000. A batch has 1 MiB at most, unless it's a single record.
- A connection is closed if it's silent for a minute, or its replies back up for that long.
- The ids of leaving customers may total 64 MiB, or about 919,000 of the longest. Each counts once for every representative whom it's leaving, whether or not they hold it. A redraw that would take the total over that gets `ERR unavailable` and changes nothing, and so does its `PREVIEW`. One that doesn't add to the total is never refused for it, and covers can be ended at any total.

### What to watch for

- The protocol isn't encrypted, so put a TLS proxy in front of a server that's reached from outside.
- The server can't know that a tablet was wiped or restored from a backup until it calls in. A redraw counts on what it last confirmed, so have it send a `SYNC` first.
- Wiping a tablet that covers a customer can leave that customer on no tablet until its new representative calls in, and `COVERS` no longer lists it.
- `TERRITORY` accepts a mistyped name, whose list then saves a customer from being an orphan.
- Batch numbers are the same on every data folder, so a tablet that was filled from another folder has to be wiped.
- A tablet that changes hands unwiped has a number that matches by chance about one time in 10^15.
- Tablets can take every connection (64 with `STET_MEMORY=1G`), and the office then can't sign in.
- A journal that's cut short after a kill can open without its last changes, with only a line in the log.

### Memory and speed

Bodies and tablets' holdings are on disk, and the catalog's ids and links are in memory. These times were measured on loopback.

- **A move** of 90,000 records, from a catalog of 220,000, takes about a second and under 200 MB. Allow about 45 MB for each tablet that makes one at the same time. Moves aren't queued, so when memory runs short, tablets are cut off and have to try again.
- **Planning** such a move takes about 0.1 s. It's done again when the tablet signs in, loses a batch or changes its orders, when its territory or the links in it change, when a customer stops leaving it, and at most once in 10,000 other edits.
- **A revision** that keeps a record's links costs a move only a few milliseconds. One that changes links costs a new plan for every tablet that needs the record. So a steady stream of those, such as new products on a shared price list, can keep a few dozen tablets from `DONE` until it pauses.
- **A redraw** of 56,000 customers takes about 0.4 s, and other changes wait meanwhile. Its preview takes about 0.7 s. Redrawing a customer that 200 large tablets share takes under a second, if there's one revision that they've all missed. If each is wrong in a different record, it can take 0.2 s for each.
- **Ending covers** also makes other changes wait. At the limit on leaving customers, ending one takes about 1 s and 200 MB more, and ending them all takes 4 s.

## Earlier builds

This build opens the data that earlier ones saved, and their tablets go on with no wipe. Their covers can be ended even if they're over today's limit.

The first builds counted everyone's batches from 1, and equal numbers can't be told apart. An unconfirmed batch that's sent again keeps such a number. A tablet is protected only once it has applied a batch with a new number, so take care to wipe one that changes hands before then.

Going back to an earlier build doesn't always work:

- A build from before `REDRAW` won't open the data while a customer is leaving anyone.
- A build whose redraws always wait for `DONE` may refuse the data once any tablet has discarded a batch of removals, even after that tablet has moved on.
- A build that doesn't save refusals may refuse the data once any tablet has been refused.

## What's proved

The proofs assume that the store works and saves each change, and that two bodies are the same if their SHA-256 hashes are. They hold from an empty store onward, and nothing checks them of data that an earlier build saved. They know a tablet only by the server's list of what it held at its confirmed batch. A territory here includes the customers that its representative covers.

- **The catalog stays whole,** through every change, including any that's added later. No link dangles or leads the wrong way, a territory has only customers that exist, and every record has its own body. A customer that's leaving someone is on another's own list. At most 10,000 edits are remembered (src/state.stet).
- **`PUT`, `DELETE` and `TERRITORY`** are accepted exactly when the protocol says, and leave the other records and everyone else's own lists alone (src/catalog.stet).
- **A redraw** is accepted exactly when its names and customers are good, it leaves no orphan, and it's found to be within the limit. It then gives everyone named just their new list, and changes nothing for anyone else. A refused one changes nothing at all (src/redraws.stet).
- **A customer that a redraw takes away** is leaving exactly when no new representative already has it, as Covers defines that (src/arrivals.stet).
- **A tablet ends covers** only of its own customers, and only if it then holds them all with all that they need, up to date (src/moves.stet). `REDRAW` and `TERRITORY` end just those that Covers lists, and `PUT` and `DELETE` end none.
- **A move** ends with exactly the working set, plus the held records that the named orders need. Wherever it stops, no record lacks one that it requires, and no order has lost a record that it names. It sends a customer only when all that it needs is there and up to date. It sends nothing from outside the working set and no version that's already held, and its removals come last. A plan is reused only while it's still right (src/plan.stet and src/promises.stet).
- **A batch** is within its limit of records, and of bytes as the server counts them. It isn't empty while steps remain, and doesn't mix removals with puts. However old its plan is, it's never offered if it removes a customer that's then the representative's own or is leaving them (src/moves.stet).
- **A batch's number** stands for the same steps and holdings for ever. A new one is one more than the last, or else the representative's starting number, which is from 2^51 up to 2^52. Confirming a batch adds exactly its steps to the server's list, and an unknown number only marks the tablet as refused. Only a tablet's latest session can plan a move, be offered a batch, confirm one or start over, and none of that changes another tablet's list (src/tablets.stet).
- **Signing in** takes a token. Only a client with one of the office's can edit records or territories, and a tablet is signed in as its token's owner (src/talk.stet and src/main.stet).
- **Parsing** drops no id from the line of a `PUT`, a `TERRITORY` or a `SYNC` (src/protocol.stet).

One `SYNC` makes several calls to the store, and no proof follows it from one to the next. So what's proved of a move supposes that it makes those calls in order, and that each sees a state no older than the last did. Any other changes may come in between.

Three rules are checked on every call, and a failure ends that connection. A tablet's list has to have no dangling link when a plan is made. A batch has to follow the confirmed one, and any start-over has to have finished. A body is sent only for the catalog's version.

## What's only tested

- Each request calls the proved functions with the right data, and the server's list matches what's on the tablet. A model tablet and office check the rules after each step (src/model.tests).
- Every `DONE` ends the covers that it should, and lists the right records when it does. No customer is ever off every tablet through races, crashes and unconfirmed batches, and the covers of every accepted redraw can be ended.
- The sum behind the limit on leaving customers is right, and so is the count of a batch's bytes.
- Different names start at numbers that are far apart, so a tablet that has changed hands is refused. Tablets go on from an earlier build's data.
- A record whose links were only reordered or repeated isn't resent, and customers come in the right order.
- A plan is kept through new bodies and unrelated edits, and has the same steps as a fresh one. Tablets finish under steady revisions, and a redraw doesn't search every tablet that's behind.
- A tablet's replies don't depend on records outside its territory or on other tablets, beyond the end of a cover. How long they take isn't compared.
- The rest of the protocol is as described, including the bytes on the wire, a redraw's line, the choice of error, the office's replies and the example above. So are starting, stopping, and recovery from crashes and disk faults.

## Working on it

Start reading at src/sync.stet for a move, and at src/office.stet for a redraw. `stet prove` proves the claims, and `stet test --scripts` runs the tests and the scripts in test/.

The scripts in slow/ take minutes, so that leaves them out. To run one, build it with `stet build slow/NAME.stet --dev -o tmp/NAME`. Start that in an empty folder, with the server's full path in `PROGRAM` and a free port in `PORT`.
