# Notes

## Open questions about the spec
None.

## Rules that must always hold
These are in a representative's words. A customer that I cover counts as part of my territory in all of them.

1. When a move ends, my tablet has exactly my territory's customers and what they need, all up to date, plus whatever my unsent orders still need.
2. Nothing is ever removed while a customer on my tablet or one of my unsent orders needs it.
3. I never see a customer before everything that it requires has arrived.
4. I'm never sent a record that I already hold unchanged.
5. Whenever a move is interrupted, or my territory changes again, it goes on from the last batch that I confirmed.
6. I'm never sent a record from outside my territory. Beyond the end of a cover, my tablet's replies reveal nothing of other tablets.
7. Only the office can change the catalog or a territory.
8. My tablet never gets a batch or a `DONE` for a number that was sent to someone else, and a refused number never costs the rightful tablet its place. Two kinds of number may be accepted wrongly: equal ones from builds that counted from 1, and a chance match, which has to be rarer than one in a billion tablets that change hands.
9. A redraw never takes a customer off every tablet. However requests overlap, I'm not told to remove it until a new representative's tablet has it with all that it needs, unless the office overrides that by `TERRITORY`. Theirs doesn't count if it has no token or stands refused.
10. A redraw takes effect for everyone at once or for nobody, even through a crash.
11. The covers of every accepted redraw can be ended, and none is left once every representative has been told `DONE` since the territories last changed.

## Other rules that a user would notice
- A record is unchanged if its body and its set of links are. One that's edited and put back, or deleted and made again, isn't resent.
- Customers are sent in the order that the territory lists them, each right after the records that it needs. Covered ones come after those, by id.
- A batch that's sent again with the same steps keeps its number. A replanned one gets a new number.
- A revision doesn't wait for a move to end, so a new customer never arrives with old prices. The move's removals and `DONE` come as soon as a tablet gets through one batch with none of its records being revised.
- A record that an order names gets revisions while it's in the territory. One that's kept only for an order stays as the order saw it, even if the office revises or deletes it.
- An order can't fetch a record. An id that the tablet doesn't hold is ignored.
- A refusal is saved before its `ERR unknown-batch` is sent, and a cover's end before the `DONE` that ends it, so each stands even if that reply is lost. If the disk won't take it, the reply is `ERR unavailable`.
- A representative has one tablet. Their territory can be set before they have a token, and cleared after they've lost it.
- The server's memory doesn't grow with the number of edits that it has seen.
- A server that's told to stop doesn't wait for clients that are between requests.
- The server doesn't start if a tablet shares a token with the office or another tablet, or if a tablet's name isn't a valid name.
