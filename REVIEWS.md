# Reviews

## 2027-01-09, of dd4e791
One bug, which takes about a million leaving customers to reach. I found no wrong batch at any size.

### What I tried
All of it was over TCP, on the built server.

- 48,000 random steps against a model written from README.md: edits, redraws, previews, orders, lost batches, wipes and kills. Every batch, `DONE`, `PREVIEW`, `COVERS` and count in `STATUS` agreed.
- Six tablets racing two offices through about 10,000 redraws, with the server killed or stopped every 3 s. No customer was ever off every tablet, and no cover was left at the end.
- Lines and bodies at and over 4 MiB, requests cut short, odd numbers and spaces, bodies that look like replies, 500,000 names in a redraw, and a 4 MiB picture read at 15 KB/s.
- Wrong and shared tokens, two servers on one folder, a folder reached through a link, and data files cut short or missing.
- 200 tablets that each hold 90,000 records.

### Bug: redraws that were accepted can stop a tablet from getting `DONE`
Input:

1. `r0` to `r19`, `hq` and `bob` have tokens. The catalog has 50,000 customers with 64-character names and no links.
2. `TERRITORY` gives all 50,000 to `hq` and to each of `r0` to `r19`. Only `r0` syncs.
3. Send twenty separate redraws, `REDRAW r0` to `REDRAW r19`. Then `REDRAW bob` with the first customer. Each gets `OK`.
4. Bob syncs. He's sent that customer, and confirms it.

Right answer: `DONE`, which ends `r0`'s cover of that customer. `STATUS bob` ends in `0 0`, and README.md says that covers never hold up a `DONE`. The only such limit that it gives is on a single redraw, which is refused.

What it did: `ERR unavailable`, and closed the connection, on each of three tries and again after a restart. The cover stayed. The office's override failed too: `TERRITORY hq` with all but the last customer got `ERR unavailable`. Memory and disk were ample. Bob got `DONE` once `hq`'s tablet had synced.

### For the owner to decide
README.md or NOTES.md allows the first four, but each could hurt a user.

1. **Should a redraw of one customer be able to stop every tablet for half a minute?** 200 representatives shared one key account, whose price list has 45,000 products with a picture each. Taking it from one of them took 0.2 s. After one product was revised, the same `REDRAW` took 30 s, and its `PREVIEW` 40 s. A `SYNC` and a sign-in each waited 29 s behind the redraw. README.md gives such a cost only for a redraw of 56,000 customers.
2. **Should a representative with no token count as having a customer?** Ann and Bob shared the inn, and Bob's token was withdrawn. After `REDRAW ann`, `COVERS` gave `OK 0` and Ann removed the inn. It was then on no tablet that can sign in, and nothing told the office.
3. **Should a tablet that has just been refused count?** Bob's was restored from a backup that lacked the inn, and got `ERR unknown-batch`. Before it started over, `REDRAW ann` began no cover and Ann removed the inn, so it was on no tablet. That follows the ticket ("as of their confirmed batch"), but not rule 10 of NOTES.md.
4. **Should a mistyped name save a customer from being an orphan?** `TERRITORY bbo customer/inn` gets `OK`, and so then does `REDRAW ann`. Ann covers the inn for someone who can't sign in. `COVERS` does show that.
5. **Is the store's check of its files enough?** I killed the server and cut its journal in half, as a bad copy might. It started with no warning, and an acknowledged territory was gone. After a clean stop, it refuses such a journal.
