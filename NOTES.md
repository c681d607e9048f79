# Notes

## Open questions about the spec
None.

## Rules that must always hold
A customer that I cover counts as part of my territory in all of these.

1. When a move ends, my tablet has exactly my territory's customers and what they need, all up to date, plus whatever my unsent orders still need.
2. Nothing that a customer on my tablet needs is ever removed.
3. Nothing that one of my unsent orders needs is ever removed.
4. I never see a customer before everything that it requires has arrived.
5. I'm never sent a record that I already hold unchanged.
6. Whenever a move is interrupted, or my territory changes again, it goes on from the last batch that I confirmed.
7. I'm never sent a record from outside my territory, and only the office can change the catalog or a territory.
8. My tablet is never told that it's done, or sent a batch, on the strength of a number that was sent to someone else. The exceptions are equal numbers from builds that counted from 1, and a chance match, which has to be rarer than one in a billion tablets that change hands.
9. A refused number never costs the rightful tablet its place.
10. A redraw never takes a customer off every tablet. However requests overlap, I'm not told to remove it until a new representative's tablet has it with all that it needs, unless the office overrides that by `TERRITORY`. A tablet that has no token, or stands refused, doesn't count.
11. A redraw takes effect for everyone at once or for nobody, even through a crash.
12. Once every representative has been told `DONE` since the territories last changed, nobody covers anything.
13. Beyond the end of a cover, my tablet's replies reveal nothing of other tablets.
14. If the server accepted a redraw, its covers can be ended.

## Other rules that a user would notice
- A record is unchanged if its body and its set of links are. One that's edited and put back, or deleted and made again, isn't resent.
- Customers are sent in the order that the territory lists them, each right after the records that it needs. Covered ones come after those, by id.
- A batch has 1 MiB at most, unless it's a single record.
- A batch that's sent again with the same steps keeps its number. A replanned one gets a new number.
- A revision doesn't wait for a move to end, so a new customer never arrives with old prices. Its removals and `DONE` come as soon as a tablet gets through one batch with none of its records being revised.
- A move is replanned from the last confirmed batch, and an older number is refused. So a tablet that's restored from a backup has to start again from empty.
- The server only learns of unsent orders from the records that the tablet names in every request. The orders themselves go to some other system.
- A record that an order names still gets revisions while it's in the territory. One that's kept only for an order doesn't, so it stays as the order saw it.
- An order can't fetch a record. An id that the tablet doesn't hold is ignored.
- A record that an order keeps stays on the tablet even if the office deletes it.
- A link goes from a customer to a price list to a product to a picture, and may skip steps. So there are no cycles, and no price list is based on another.
- A customer can be in two territories.
- A tablet that has discarded a customer's removal counts as having the customer again from its next `SYNC`, unless it's sent that removal again. Other unconfirmed steps make no difference to a redraw.
- A removal that was planned just before the office gave the customer back isn't sent.
- A cover doesn't save a customer from being an orphan. Only a representative's own list does, even if they have no token.
- A `REDRAW` or `PREVIEW` line that's malformed anywhere gets `ERR malformed`, whatever other faults come before that.
- A refusal is saved before its `ERR unknown-batch` is sent. If the disk won't take it, the reply is `ERR unavailable`.
- A cover's end is saved before the `DONE` that ends it is sent, so it stands even if that reply is lost.
- A representative has one tablet. Their territory can be set before they have a token, and cleared after they've lost it.
- A tablet can change hands. It still has to be wiped, but the server notices when it wasn't.
- The server's memory doesn't grow with the number of edits that it has seen.
- A server that's told to stop doesn't wait for clients that are between requests.
- The server doesn't start if a tablet shares a token with the office or another tablet, or if a tablet's name isn't a valid name.
