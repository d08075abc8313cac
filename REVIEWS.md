# Reviews

## 2027-01-09, at 4ee8209

Two bugs were found. No fee, quote or track order was wrong, and no saved data was lost.

### Bugs, worst first

**1. A later arrival makes a customer's list, log and canceled request name another's car.**

1. Track 1 holds Grain's boxcar GR 7. Oil's tank car OIL 8 arrives in front of it, and is recorded by mistake as Grain's tank car GR 8.
2. Grain asks for GR 8 and cancels. It then asks for GR 7, and that's finished for $75.
3. The yardmaster corrects GR 8 to Oil's OIL 8. Grain's list of moved cars, its log and its canceled request now say "Recorded by mistake", which is right.
4. Grain's real GR 8, a boxcar, arrives on Track 2.

*The right answer:* those lines still say "Recorded by mistake". The ticket says that later arrivals don't alter a list. NOTES.md says that a customer sees no type of another's car, in their log, old requests or lists, and that a car is named only if it's theirs now or left as theirs. The car that was moved is Oil's.

*What it did:* Grain's list changed to "GR 8, Tank car" under Track 1. That gives away the type of Oil's car, and shows Grain as charged for moving a car of its own that hadn't yet arrived. The log shows GR 8 as a tank car that arrived on Track 1 and was struck out, and the canceled request names GR 8 again. All three stay that way after the real GR 8 departs.

**2. A search doesn't find a car by the mark that it was recorded with.**

Record an arrival as `TILX-004021`. On the Yard screen, type `TILX-004021`, `TILX 004021` or `TILX-4021` in "Find a mark, type or customer".

*The right answer:* "1 car found". NOTES.md says that capitals, spaces, hyphens and leading zeros make no difference to a mark.

*What it did:* "0 cars found", with the car in the yard. `TILX 4021` and `tilx4021` find it. The search boxes on a customer's Cars and Log screens miss all three spellings, and `tilx4021` too.

### For the owner to decide
Each was seen, and could hurt someone. All but the fourth and the last follow from NOTES.md.

- **Mending a typo takes a car's name off the customer's bill.** Grain's GR 81 is moved for a charge, and is then corrected to GR 18, still Grain's. That line now reads "Recorded by mistake", though the car was really moved and the $75 stands.
- **A customer can't check a charge for other people's cars.** Each such line reads "Someone else's car". This is the open question in NOTES.md.
- **A finish by mistake can't be undone.** "Start work", "Finish request" and "Finish" charged $150 with no move ticked. Nothing can cancel or credit that charge, even if the crew never went out.
- **The arrival form drops a repeated mark without a warning.** Entering `EE 1, EE 2, EE 1, EE 3` records three cars, though the server refuses a mark that it's sent twice. If the second EE 1 was a slip for EE 11, a car is missed, and the cars in front have to be struck out to put it in. The form's marks and its "Recorded 3 boxcars" are the only signs.
- **Very long lists of moves are slow in Chromium.** One request of 14,950 moves took 8 s to open and about 2 s for each tick. The same moves in a pull took 1 s and 0.1 s. Saving that pull as a PDF, of 658 pages, took 74 s.

### What was tried
All of it was on the built server, and the page was in Chromium.

- **Fees and lists:** 4,000 random steps against a separate model, with 368 requests finished alone or in pulls, at changing rates. Arrivals, departures, starts, stops and finishes were each sent three times at once, twice with the same key. The server was killed eight times between steps. The first restart was an upgrade from the build before lists, with a request and a pull under way. Tracks, charges and both kinds of list agreed.
- **Strangers:** a visitor and another customer asking for a list, and a customer asking for the yard's. A person moved to another company with a list open, and one disabled with the page open. Invitations, a password reset and a link used twice.
- **Stale screens:** a departure, a striking out, a correction, a quote, a cancel, a finish and a pull's choice, each changed by someone else meanwhile. A reload while ordering, and a list opened offline.
- **Odd input:** names, fees, months, page cursors, request numbers, and marks pasted with tabs or line breaks.
- **Size:** a pull of 9,950 requests, which finished in 1.7 s, an order of 1,000 cars, and printouts of long lists, which had every line. "How many" came into view with eight types at 1280 by 800.
