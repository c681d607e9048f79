# Reviews

## 2027-01-09, of dd4e791
One bug, which takes about a million leaving customers to reach. I found no wrong batch at any size.

### What I tried
All of it was over TCP, on the built server.

- 48,000 random steps against a model written from README.md: edits, redraws, previews, orders, lost batches, wipes and kills. Every batch, `DONE`, `PREVIEW`, `COVERS` and count in `STATUS` agreed.
- Six tablets racing two offices through about 10,000 redraws, with the server killed or stopped every 3 s. No customer was ever off every tablet, and no cover was left at the end.
- Lines and bodies at and over 4 MiB, requests cut short, odd numbers and spaces, bodies that look like replies, 500,000 names in a redraw, and a 4 MiB picture read at 15 KB/s.
- Wrong and shared tokens, two servers on one folder, a folder reached through a link, and data files cut short or missing.
- 200 tablets that each hold 90,000 records.

### Bug: redraws that were accepted can stop a tablet from getting `DONE`
Input:

1. `r0` to `r19`, `hq` and `bob` have tokens. The catalog has 50,000 customers with 64-character names and no links.
2. `TERRITORY` gives all 50,000 to `hq` and to each of `r0` to `r19`. Only `r0` syncs.
3. Send twenty separate redraws, `REDRAW r0` to `REDRAW r19`. Then `REDRAW bob` with the first customer. Each gets `OK`.
4. Bob syncs. He's sent that customer, and confirms it.

Right answer: `DONE`, which ends `r0`'s cover of that customer. `STATUS bob` ends in `0 0`, and README.md says that covers never hold up a `DONE`. The only such limit that it gives is on a single redraw, which is refused.

What it did: `ERR unavailable`, and closed the connection, on each of three tries and again after a restart. The cover stayed. The office's override failed too: `TERRITORY hq` with all but the last customer got `ERR unavailable`. Memory and disk were ample. Bob got `DONE` once `hq`'s tablet had synced.

### For the owner to decide
README.md or NOTES.md allows the first four, but each could hurt a user.

1. **Should a redraw of one customer be able to stop every tablet for half a minute?** 200 representatives shared one key account, whose price list has 45,000 products with a picture each. Taking it from one of them took 0.2 s. After one product was revised, the same `REDRAW` took 30 s, and its `PREVIEW` 40 s. A `SYNC` and a sign-in each waited 29 s behind the redraw. README.md gives such a cost only for a redraw of 56,000 customers.
2. **Should a representative with no token count as having a customer?** Ann and Bob shared the inn, and Bob's token was withdrawn. After `REDRAW ann`, `COVERS` gave `OK 0` and Ann removed the inn. It was then on no tablet that can sign in, and nothing told the office.
3. **Should a tablet that has just been refused count?** Bob's was restored from a backup that lacked the inn, and got `ERR unknown-batch`. Before it started over, `REDRAW ann` began no cover and Ann removed the inn, so it was on no tablet. That follows the ticket ("as of their confirmed batch"), but not rule 10 of NOTES.md.
4. **Should a mistyped name save a customer from being an orphan?** `TERRITORY bbo customer/inn` gets `OK`, and so then does `REDRAW ann`. Ann covers the inn for someone who can't sign in. `COVERS` does show that.
5. **Is the store's check of its files enough?** I killed the server and cut its journal in half, as a bad copy might. It started with no warning, and an acknowledged territory was gone. After a clean stop, it refuses such a journal.

## 2027-01-09, of a8169b0
One more bug, which takes a few dozen tablets and a steady trickle of revisions. I found no wrong batch and no lost write. The code hasn't changed since the review above, so its bug and questions still stand.

### What I tried
All of it was over TCP, on the built server.

- Up to 200 tablets of 90,000 records calling in at once, with and without revisions, and up to 50 with too little memory for them.
- 200 `STATUS` requests sent without waiting, and a `PREVIEW` of 200 territories. That took 23 to 67 s. Once, while tablets and the office were busy, it got `ERR unavailable`, and a repeat worked.
- 400 customers who each have their own price list of 20,000 products. Their move took 7 s and about 800 MB more, since memory goes by links as well as records.
- Eleven million edits, through which memory leveled off at about 80 MB, and a restart after the catalog had filled the memory.
- Writes that the disk refused, and one flipped bit in each data file. No acknowledged record was lost to a refused write, and no damaged body was sent.
- 320 restarts in the middle of moves and covers, most of them to or from one of three earlier builds. Some earlier builds refused the data, as README.md warns, and every tablet ended right.
- Strangers who take every connection and stay silent or send a byte at a time, and a tablet that reads slowly while its picture is replaced.

### Bug: one revision a second keeps thirty tablets from getting `DONE`
Input:

1. The catalog has 45,000 products with a picture each, one price list of them all, and 2,000 customers who link to it. Each of 200 representatives has ten customers, and every tablet is up to date.
2. The office revises one product's body, and does so again every second.
3. Thirty tablets sign in at the same time, and each syncs until `DONE`. One that's cut off signs in again a second later.

Right answer: each is sent that product and gets `DONE` within seconds. NOTES.md lets `DONE` wait until the revisions pause, but these do pause. One tablet alone gets `DONE` in 0.2 s under the same revisions, and all thirty do in 8 s if there's only the first revision.

What it did: 27 of the 30 got no `DONE` until I stopped the revisions, after 400 s. They were sent 3,790 batches of that one product between them. They also got `ERR unavailable` 19 times, though the server wasn't full and its disk hadn't failed. A removal or the end of a cover would have to wait just as long.

A second run was the same, for the 180 s that it lasted. With 60 tablets, a revision every two seconds held up 55 of them until it stopped. Twenty empty tablets that all got `DONE` in 21 s on a quiet catalog had none among them after 450 s of one revision a second. It didn't happen with 30 tablets and a revision every five seconds, or with 20 that called in a second apart.

### For the owner to decide
1. **Should a tablet that starts over get its covered customers back?** The inn was redrawn from Ann to Bob, who hadn't called in. Ann's tablet was wiped, as it has to be after `ERR unknown-batch`, and she synced. The inn was then on no tablet, and `COVERS` went from listing it to `OK 0`, as it does after a finished handover. README.md allows this, but the office is likely to misread it.
2. **Should a batch number be good on another data folder?** Ann synced the inn. The server was then run on a new folder, where her territory was the cafe, so she was refused, wiped and synced again. Back on the first folder, she got `DONE` with the cafe and no inn, and `STATUS ann` ended in `0 0`. It takes both folders reaching the same number, as after one batch each. Simply restoring an older backup got `ERR unknown-batch`, as it should.
3. **Should the office have a connection kept for it?** With `STET_MEMORY=1G`, the server takes 64 connections. Once up-to-date tablets that stayed connected had filled those, a new sign-in by the office got `ERR unavailable`, with half of the memory free. README.md doesn't give that limit.
