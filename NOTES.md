# Notes

## Open questions about the spec
- **Is a tablet ever handed to another representative?** We say that it has to be wiped first, but the server can't check that. Each representative's batches count from 1, so if the two have reached the same number, the tablet is told that it's done while it holds the wrong customers. Starting each representative at a random number would catch that, but tablets would have to store large numbers.
- **May a revision wait until the move under way has ended?** We say no, so each batch is from the latest catalog. If the office revises something in the territory before every batch, each one needs a new plan, and a 3 s move of 97,000 records took 72 s. The tablet also gets no removals and no `DONE` until those revisions pause. Letting them wait would cure both, but a new customer could arrive with prices that have since changed.
- **How many tablets move at once, and with how much memory?** We don't queue them. When plans fill the memory, some connections are reset and have to try again. Twenty moves of 97,000 records in 512 MB all finished, after 106 retries. A queue would avoid that, but slow tablets would hold up the rest.
- **Does "replan from any confirmed batch" include going back to an older one?** We read it as: whichever batch the tablet confirmed last, the move can be replanned from there. A tablet that's restored from an older backup is refused, and has to start again from empty. Going back would mean keeping every tablet's history for ever.
- **How does the server learn of an order that hasn't been sent?** The tablet names the records that its unsent orders need, in every request. The orders themselves go to some other system.
- **Does a record that's kept only for an order still get revisions?** We say no. It has left the representative's territory, so it stays as the order saw it.
- **Can links form chains or cycles, such as a price list that's based on another?** We say no. A link goes from a customer to a price list to a product to a picture, and may skip steps.
- **Can a customer be in two territories?** We allow it, as for a shared account or a handover.

## Rules that must always hold
1. When a move ends, my tablet has exactly my territory's customers and what they need, all up to date, plus whatever my unsent orders still need.
2. Nothing that a customer on my tablet needs is ever removed.
3. Nothing that one of my unsent orders needs is ever removed.
4. I never see a customer before everything that it requires has arrived.
5. I'm never sent a record that I already hold unchanged.
6. Whenever a move is interrupted, or my territory changes again, it goes on from the last batch that I confirmed.
7. I'm never sent a record from outside my territory, and only the office can change the catalog or a territory.

## Other rules that a user would notice
- A record is unchanged if its body and its set of links are. One that's edited and put back, or deleted and made again, isn't resent.
- Customers are sent in the order that the territory lists them, each right after the records that it needs.
- A batch has 1 MiB at most, unless it's a single record.
- A batch that's sent again with the same steps keeps its number. A replanned one gets a new number.
- A record that an order names still gets revisions while it's in the territory.
- An order can't fetch a record. An id that the tablet doesn't hold is ignored.
- A record that an order keeps stays on the tablet even if the office deletes it.
- A representative has one tablet. Their territory can be set before they have a token, and cleared after they've lost it.
- The server doesn't start if a tablet shares a token with the office or another tablet, or if a tablet's name isn't a valid name.
