# territory

A TCP server that moves a sales tablet from one slice of a large catalog to another. The office edits the catalog and draws the territories. The server follows the links from each territory's customers, and sends its tablet the difference in numbered batches: additions and revisions first, and removals last. Shared records stay where they are, and so does whatever an unsent order needs. A redraw leaves each customer on the old tablet until a new one has it.

## Run it

    stet build
    export OFFICE_TOKENS=office:an-example-office-token
    export TABLET_TOKENS=ann:an-example-tablet-token,bob:another-example-tablet-token
    tmp/main --listen 127.0.0.1:7400

Each variable is a comma-separated list of `name:token`, and a tablet's name is its representative's. Use random tokens. The protocol isn't encrypted, so put a TLS proxy in front of a server that's reached from outside. `--data` names the folder for saved data (`data`), and `--batch-size` is the most records in a batch (500, and up to 5,000).

Moves aren't queued for memory. When the server runs short, tablets are cut off and have to try again, so allow for all that may move at once (see Size).

To try it, paste the lines marked `>` into `nc 127.0.0.1 7400`, without the mark. First be the office:

    > OFFICE an-example-office-token
    OK
    > PUT product/tea 5
    > Assam
    OK added
    > PUT customer/cafe 11 product/tea
    > Corner Cafe
    OK added
    > PUT customer/inn 7 product/tea
    > Old Inn
    OK added
    > TERRITORY ann customer/cafe
    OK

On a second connection, be Ann's tablet. Her batch numbers come from her name, so you'll get these same ones:

    > TABLET an-example-tablet-token
    OK 1
    > SYNC 1 0
    BATCH 2898909389908570 2
    PUT product/tea 5
    Assam
    PUT customer/cafe 11 product/tea
    Corner Cafe
    > SYNC 1 2898909389908570
    DONE

Now the office replaces her territory:

    > TERRITORY ann customer/inn
    OK

Ann has an unsent order for the cafe. The tea isn't sent again, and the cafe stays until she stops naming it:

    > SYNC 1 2898909389908570 customer/cafe
    BATCH 2898909389908571 1
    PUT customer/inn 7 product/tea
    Old Inn
    > SYNC 1 2898909389908571 customer/cafe
    DONE customer/cafe
    > SYNC 1 2898909389908571
    BATCH 2898909389908572 1
    REMOVE customer/cafe
    > SYNC 1 2898909389908572
    DONE

### A handover

`TERRITORY` doesn't wait for anyone else to have a customer, but `REDRAW` does. The office passes the inn from Ann to Bob, after a look at what that would send:

    > PREVIEW ann bob customer/inn
    OK ann 0 0 bob 2 12
    > REDRAW ann bob customer/inn
    OK
    > COVERS
    OK 1
    customer/inn ann bob

Ann covers the inn, so she isn't told to remove it:

    > SYNC 1 2898909389908572
    DONE

On a third connection, be Bob's tablet. His `DONE` ends the cover:

    bob> TABLET another-example-tablet-token
    OK 1
    bob> SYNC 1 0
    BATCH 3392756781672086 2
    PUT product/tea 5
    Assam
    PUT customer/inn 7 product/tea
    Old Inn
    bob> SYNC 1 3392756781672086
    DONE

Now Ann's tablet lets it go:

    > SYNC 1 2898909389908572
    BATCH 2898909389908573 2
    REMOVE customer/inn
    REMOVE product/tea

## The protocol

A request is a line of words, of up to 4 MiB. A connection that's silent for a minute is closed. Whatever a reply acknowledges is already on disk.

A record has an id, links to the records that it requires, and a body of up to 4 MiB that the server doesn't read. An id is `KIND/NAME`, and a name is 1 to 64 of `A-Z a-z 0-9 - _ .`. The kinds are `customer`, `price_list`, `product` and `picture`, and a record can only link to kinds that come later in that list.

### The office

| Request | Reply | What it does |
|-|-|-|
| `OFFICE token` | `OK` | Signs in. |
| `PUT id size link…`, then `size` bytes and a newline | `OK added`, `OK revised` or `OK unchanged` | Saves a record. Its links have to exist. |
| `DELETE id` | `OK` | Deletes a record that no record or territory requires. |
| `TERRITORY rep customer…` | `OK` | Replaces a representative's whole territory, with no handover. |
| `REDRAW rep customer… rep customer…` | `OK` | Replaces the whole territory of each representative named, all or nothing, and hands customers over (see Covering). |
| `PREVIEW rep customer… rep customer…` | `OK rep puts bytes rep puts bytes…` | Changes nothing. Gives the `puts` that `STATUS` would straight after that redraw, and the total size of their bodies. |
| `COVERS` | `OK count`, and that many lines of `customer rep owner…` | Lists each covered customer, who covers it, and everyone whose own territory lists it, all sorted by bytes. |
| `STATUS rep` | `OK batch puts removals` | Gives the last confirmed batch, and how many steps are left. The removals include those that orders are holding up. |

In `REDRAW` and `PREVIEW`, a word with no slash begins the next representative, and a list may be empty. Naming nobody, naming someone twice or beginning with an id is malformed. Of the other refusals, the leftmost faulty word decides, then orphans are checked, and last the limit on leaving customers.

The office may send requests without waiting, but it has to read the replies as it goes. A connection whose replies back up for a minute is closed.

### Covering

A customer that a `REDRAW` takes from Ann's own list is *leaving* her, unless a new representative already has it. That takes one representative, named in the redraw or not, of whom all of these are true:

- Their own territory lists the customer once the redraw is made.
- They have a token. The list of someone who has none still saves a customer from being an orphan.
- They don't *stand refused*, as they do from an `ERR unknown-batch` until one of their `SYNC`s is accepted, even through sign-ins and restarts.
- As of their confirmed batch, their tablet holds it and all that it needs, up to date. It doesn't matter why, or what else the tablet is missing.
- The reply to their latest `SYNC` wasn't a batch that removes it. The tablet may have applied that, and the customer would then be on no tablet.

This is judged once, when the redraw is made, for each customer on its own. One that a new representative has is removed from Ann's tablet by the ordinary rules, so an unsent order still keeps it. Covers from earlier redraws aren't judged again.

**The server can't know that a tablet was restored from a backup until it calls in.** Until then a redraw counts on what it last confirmed, so have a restored or wiped tablet send a `SYNC` before you redraw.

Ann *covers* a customer while it's leaving her and her tablet holds it, as of her confirmed batch. It then counts as part of her territory, so it stays and gets revisions, and `DONE` doesn't list it. A leaving customer that she doesn't hold is never sent to her. It stops leaving her only when:

- a representative whose own territory lists it is told `DONE`, which covers never hold up
- a `REDRAW` gives it back to her
- `TERRITORY` names her, or leaves the customer in nobody's territory.

So once a cover has begun, if the new representative never calls in, it lasts until the office passes the customer on, or overrides it by `TERRITORY`.

**The ids of leaving customers may total 64 MiB,** counted once for each representative whom they're leaving, whether or not that one holds them. That's about 919,000 of the longest ids. A redraw that would take the total over that gets `ERR unavailable` and changes nothing, and so does its `PREVIEW`. One that doesn't add to the total is never refused for it. Covers can be ended at any total, even one that an earlier build let grow further.

A build from before `REDRAW` won't open the data while a customer is leaving anyone. Once any tablet has asked again without applying a batch of removals, a build that always waits for `DONE` may refuse the data too, even after that tablet has moved on. So may a build that doesn't save refusals, once any tablet has been refused.

### A tablet

| Request | Reply | What it does |
|-|-|-|
| `TABLET token` | `OK session` | Signs in, and ends any older connection of that tablet. |
| `SYNC session batch id…` | `BATCH number count` and that many steps, or `DONE id…` | Confirms `batch`, the last that the tablet applied, and asks for the next. The ids are the records that its unsent orders refer to. |

A step is a `PUT`, written as the office writes it, or `REMOVE id`. `DONE` lists the records that are kept only for orders. The server doesn't push, so a tablet sends `SYNC` until it gets `DONE`, and again whenever it wants news.

A batch number is good only for the representative to whom it was sent. From anyone else it gets `ERR unknown-batch`. The representative then stands refused (see Covering), but nothing else changes, so the rightful tablet can still go on. Each representative's numbers start from a hash of their name, and a tablet that changes hands matches by chance about one time in 10^15. They have 16 digits and stay below 2^53, so a tablet needs a 64-bit integer or a double for them.

**Numbers from earlier builds aren't protected from each other.** Those builds counted everyone's batches from 1, and equal numbers can't be told apart. A tablet goes on from such a number with no wipe, and an unconfirmed batch that's sent again keeps it. It's protected once it has applied a batch with a new number, so take care to wipe one that changes hands before then.

The server's promises depend on the tablet's keeping these rules:

1. Apply a batch and save its number in one transaction. After any failure, sign in again and send the saved number. Numbers go up, but may skip.
2. In every `SYNC`, name each record that an unsent order refers to: its customer, its products and the price list that priced it. The server follows their links.
3. If an order was begun or changed since the `SYNC`, discard a batch of removals and ask again. Take no order between that check and applying the batch.
4. Wait for each reply before sending the next request. Once a batch is discarded, don't apply it unless it's sent again.
5. Send batch 0 only if the tablet is empty. That's how a new or wiped one starts over.
6. Before it's used for another representative, send its orders and wipe it. Until then, the server refuses its batch number.

### Errors

| Reply | Meaning | Closes the connection |
|-|-|-|
| `ERR missing id` | The catalog has no such record. | |
| `ERR bad-link id` | A record of that kind can't be required here. | |
| `ERR in-use id` | A record or a territory still requires it. | |
| `ERR unknown-rep name` | A redraw gives customers to a name that has no tablet token. | |
| `ERR orphan id` | A redraw would leave a customer in no territory. This is the first one by id. | |
| `ERR unknown-batch` | It's neither this representative's confirmed batch nor the latest one sent to them, as when a tablet has changed hands or was restored from a backup. Send the orders, wipe the tablet and start over. | |
| `ERR malformed`, `ERR too-large`, `ERR denied` | The request is invalid or over a limit, or the token is wrong. | yes |
| `ERR stale-session` | The session isn't this connection's, or the tablet has signed in again since. In that case it's sent without waiting for a request, unless a reply was cut off. | yes |
| `ERR unavailable` | The server is full or its disk failed. The request may have been saved, and is safe to repeat. A redraw that's over the limit on leaving customers gets this too. | yes |

## What's proved

The proofs assume that two bodies are the same if their SHA-256 hashes are, and that the store works and saves each change. It has no limit on a change's size, but still needs the memory and the disk for it (see Size).

The proofs know a tablet only by its *saved holdings*: the server's list of what it held at its confirmed batch. So one that has since been lost, wiped or restored from a backup still counts as holding all of that, until it starts over, though a redraw stops counting on it once it's refused. In what they say of a move or a tablet, a territory includes the customers that its representative covers.

**For every change to the saved data,** including any that's added later (`State.rules` in src/state.stet):

- No link in the catalog dangles, and each leads to a lower kind. A territory has only customers that exist. Every record has the body that its version describes. So the two panics in src/catalog.stet can't be reached.
- A customer that's leaving someone is in another's own territory, and not in theirs. So it can't be deleted, and there's someone whose `DONE` would end its cover, though they may have no token.
- Any change to a record, a territory or the customers leaving it is noted as an edit, so a plan that rests on it is revised or dropped. One that's noted as just a new body has left the record's links alone.
- The catalog remembers its last 10,000 edits at most.
- A batch's number stands for the same steps and the same holdings for ever (src/ledger.stet).

These hold from an empty store onward. Nothing checks them of data that an earlier build saved.

**For the functions that decide:**

- **The office's edits** are accepted exactly when the protocol says, and leave the other records and territories alone (src/catalog.stet).
- **A redraw** is accepted exactly when its names and customers are good, it leaves no orphan, and it's found to be within the limit on leaving customers. The sum that decides that is only tested. Then everyone named has just their new list, and a customer that was already leaving them still is, unless that list gives it back. It changes nothing for anyone else, and a refused one changes nothing at all (src/redraws.stet).
- **A customer that a redraw takes away** is leaving exactly when no new representative already has it, by the saved holdings and the conditions under Covering (src/arrivals.stet). A tablet that's sent a customer's removal doesn't count as having it until it next confirms a batch, even if it signs in again (src/tablets.stet).
- **A tablet ends covers** only if, at that moment, it holds all of its representative's own customers and all that they require, up to date. Just those customers then stop leaving, for everyone (`finish` in src/moves.stet). `TERRITORY` ends just those that are listed under Covering, and `PUT` and `DELETE` end none.
- **The working set** of a list of customers is those customers and all that they require, at the catalog's versions, and nothing else. Each record comes after those that it requires (src/working_set.stet).
- **A new plan** (src/plan.stet, in the terms of src/safety.stet):
  - ends with exactly the working set, plus the held records outside it that the named orders need
  - never leaves a record without one that it requires, or an order without a held record that it names, at whichever step it stops
  - sends a customer only when all that it requires is there and up to date
  - sends nothing from outside the working set, and no version that's already held
  - removes nothing until every addition and revision has been made.
- **A batch** is within its limit of records, isn't empty while steps remain, and doesn't mix removals with puts. One with several records is at most 1 MiB as `encoded_size` counts it, and that count is only tested. It's never offered if it removes a customer that's then in the representative's territory or leaving them, however old its plan is (`Move.offer`).
- **Confirming a batch** makes the saved holdings the old ones plus exactly the steps that were offered under that number. It succeeds exactly when the session is the latest, and the batch is the confirmed one or the one on offer. Any other number from the latest session only marks the tablet as refused. Signing in doesn't clear that, and confirming a batch or starting over does. Only the latest session can plan a move, be offered a batch or start over. None of these changes another representative's rows (src/tablets.stet).
- **A new batch's number** is one more than its representative's last, or their starting number if that's higher. Each starting number is from 2^51 up to 2^52, so it would take 2^52 batches to reach 2^53. That different names start far apart is only tested.
- **A move** is planned from the saved holdings and territory. Its plan is reused for the next batch only while it's still right for them, and a plan that has taken in new bodies is right for them again. So the whole move keeps a new plan's promises (src/moves.stet).
- **A tablet is told** only of records that its territory needs, or that it holds. When its move is done, its saved holdings are the working set and the records that `DONE` lists (src/promises.stet). The list in a `DONE` that ends covers is only tested.
- **The saved holdings stay whole:** each link leads to a held record of a lower kind. Only a new batch could break that, and a move's batches don't.
- **Signing in.** The office's requests are only answered after one of its tokens was verified, and no other code calls the catalog's four edits. A tablet is signed in as its token's owner (src/talk.stet and src/main.stet).
- **Parsing** drops no link, customer or ordered id from the line of a `PUT`, a `TERRITORY` or a `SYNC`.

**Where the proofs stop.** One `SYNC` makes several calls to the store, and no proof follows `Syncer.answer` from one to the next. So the claims about a move, what a tablet is told and whole holdings suppose that it makes those calls in order, and that each sees a state no older than the last one did. They do allow for any other changes in between. Three things need none of that, since each is about a single change: what a redraw does, when a cover ends, and that a representative's own or leaving customer is never offered for removal.

**Checked at run time:** that the holdings are whole each time that a plan is made, that an offer follows the confirmed batch and a finished start-over, and that a body is sent only for the catalog's version. A failure there ends that connection.

**Only tested:**

- That each request calls those functions with the right data, and that the saved holdings match the tablet's. Most of that is tested against a model tablet (src/model.tests), which checks the rules after each step.
- That every `DONE` ends the covers that it should, and that no customer is ever off every tablet through races, crashes, unconfirmed batches and a ring of twenty territories (src/covers.tests, src/arrivals.tests, src/gaps.tests and src/main.tests).
- That the covers of every accepted redraw can be ended (test/many_covers.stet and slow/many_covers.stet).
- That tablets finish under steady revisions, and that a redraw doesn't look through every tablet that's behind (the other scripts in test/ and slow/).
- How a redraw's line is read, which refusal a request gets, and the replies to `PUT`, `STATUS`, `PREVIEW` and `COVERS`.
- That a record whose links were only reordered or repeated counts as unchanged, and so isn't resent.
- That a tablet which has changed hands is refused, and that tablets go on from an earlier build's data (src/changed_hands.tests and src/main.tests).
- That a plan is kept through new bodies and through edits that don't affect it, that it has the very same steps as a fresh one, and that customers come in the territory's order, with covered ones last.
- That a tablet's replies, with their counts, numbers and order, don't depend on records outside its territory or on other tablets, beyond the end of a cover. A test compares them with and without such records. It doesn't compare how long they take.
- The bytes on the wire, which errors close the connection, that signing in ends the older one, the checks of tokens at startup, that stopping doesn't wait for idle clients, the example above, and recovery from crashes and disk faults.

## Size

Bodies and tablets' holdings are on disk, and the catalog's ids and links are in memory. With a catalog of 220,000 records, a move of 90,000 took about a second on loopback, in under 200 MB. Allow about 45 MB for each tablet that makes such a move at the same time. A move is planned again, which takes about 0.1 s at that size, when the tablet signs in, loses a batch or changes its orders, when its territory or the links of a record in it are edited, when a customer stops leaving it, and at most once in 10,000 other edits. test/run.stet moves a tablet across 110,000 records.

A revision that keeps a record's links doesn't need a new plan, and costs a move a few milliseconds. With one every second, thirty up-to-date tablets of 90,000 records that called in together were all done in 3 s, and twenty empty ones filled in 13 s, against 11 s on a quiet catalog (slow/revisions.stet). **A revision that changes links costs a new plan for every tablet that needs the record.** So a steady stream of those, such as new products on a shared price list, can keep a few dozen tablets from `DONE` until it pauses.

A redraw of 56,000 customers with the longest ids, which fills a line, takes about 0.4 s, and its preview about 0.7 s. That includes looking for them on each new representative's tablet. Other changes wait meanwhile.

Tablets that are behind take about one look through a customer's records between them, as long as there's some revision that they've all missed. With 200 tablets of 90,000 records that share a customer, its redraw took up to 0.3 s and its preview 0.6 s after one product was revised (slow/key_account.stet), and each took under a second after the price list was. If each is wrong in a different record, as when edits that only one of them saw were put back, each can still take 0.2 s.

A `DONE` that ends covers makes one more plan, and other changes wait for it. Ending a cover rewrites each list of leaving customers that has it. At the limit (see Covering) that takes about 1 s and 200 MB more with the longest ids, and ending them all takes 4 s.

The scripts in slow/ take minutes, so `stet test --scripts` leaves them out. To run one, build it with `stet build slow/NAME.stet --dev -o tmp/NAME`, and start that in an empty folder, with the server's full path in `PROGRAM` and a free port in `PORT`.
