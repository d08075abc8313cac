# Reviews

The five bugs below have been fixed. Of the points for the owner, those that remain are among README.md's limits.

## 2027-01-09, at 4ee8209

Two bugs were found. No fee, quote or track order was wrong, and no saved data was lost.

### Bugs, worst first

**1. A later arrival makes a customer's list, log and canceled request name another's car.**

1. Track 1 holds Grain's boxcar GR 7. Oil's tank car OIL 8 arrives in front of it, and is recorded by mistake as Grain's tank car GR 8.
2. Grain asks for GR 8 and cancels. It then asks for GR 7, and that's finished for $75.
3. The yardmaster corrects GR 8 to Oil's OIL 8. Grain's list of moved cars, its log and its canceled request now say "Recorded by mistake", which is right.
4. Grain's real GR 8, a boxcar, arrives on Track 2.

*The right answer:* those lines still say "Recorded by mistake". The ticket says that later arrivals don't alter a list. NOTES.md says that a customer sees no type of another's car, in their log, old requests or lists, and that a car is named only if it's theirs now or left as theirs. The car that was moved is Oil's.

*What it did:* Grain's list changed to "GR 8, Tank car" under Track 1. That gives away the type of Oil's car, and shows Grain as charged for moving a car of its own that hadn't yet arrived. The log shows GR 8 as a tank car that arrived on Track 1 and was struck out, and the canceled request names GR 8 again. All three stay that way after the real GR 8 departs.

**2. A search doesn't find a car by the mark that it was recorded with.**

Record an arrival as `TILX-004021`. On the Yard screen, type `TILX-004021`, `TILX 004021` or `TILX-4021` in "Find a mark, type or customer".

*The right answer:* "1 car found". NOTES.md says that capitals, spaces, hyphens and leading zeros make no difference to a mark.

*What it did:* "0 cars found", with the car in the yard. `TILX 4021` and `tilx4021` find it. The search boxes on a customer's Cars and Log screens miss all three spellings, and `tilx4021` too.

### For the owner to decide
Each was seen, and could hurt someone. All but the fourth and the last follow from NOTES.md.

- **Mending a typo takes a car's name off the customer's bill.** Grain's GR 81 is moved for a charge, and is then corrected to GR 18, still Grain's. That line now reads "Recorded by mistake", though the car was really moved and the $75 stands.
- **A customer can't check a charge for other people's cars.** Each such line reads "Someone else's car". This is the open question in NOTES.md.
- **A finish by mistake can't be undone.** "Start work", "Finish request" and "Finish" charged $150 with no move ticked. Nothing can cancel or credit that charge, even if the crew never went out.
- **The arrival form drops a repeated mark without a warning.** Entering `EE 1, EE 2, EE 1, EE 3` records three cars, though the server refuses a mark that it's sent twice. If the second EE 1 was a slip for EE 11, a car is missed, and the cars in front have to be struck out to put it in. The form's marks and its "Recorded 3 boxcars" are the only signs.
- **Very long lists of moves are slow in Chromium.** One request of 14,950 moves took 8 s to open and about 2 s for each tick. The same moves in a pull took 1 s and 0.1 s. Saving that pull as a PDF, of 658 pages, took 74 s.

### What was tried
All of it was on the built server, and the page was in Chromium.

- **Fees and lists:** 4,000 random steps against a separate model, with 368 requests finished alone or in pulls, at changing rates. Arrivals, departures, starts, stops and finishes were each sent three times at once, twice with the same key. The server was killed eight times between steps. The first restart was an upgrade from the build before lists, with a request and a pull under way. Tracks, charges and both kinds of list agreed.
- **Strangers:** a visitor and another customer asking for a list, and a customer asking for the yard's. A person moved to another company with a list open, and one disabled with the page open. Invitations, a password reset and a link used twice.
- **Stale screens:** a departure, a striking out, a correction, a quote, a cancel, a finish and a pull's choice, each changed by someone else meanwhile. A reload while ordering, and a list opened offline.
- **Odd input:** names, fees, months, page cursors, request numbers, and marks pasted with tabs or line breaks.
- **Size:** a pull of 9,950 requests, which finished in 1.7 s, an order of 1,000 cars, and printouts of long lists, which had every line. "How many" came into view with eight types at 1280 by 800.

## 2027-01-09, a second look, at 1bd518c

Three more bugs were found. The code hasn't changed since the review above, so its two still stand.

### Bugs, worst first

**1. Putting in a missed comma records an arrival in the wrong order.**

1. On a track's screen, type `EE 1, EE 2 EE 3, EE 4` in "Reporting marks", and press "Record arrival". It's refused, since "EE 2 EE 3" isn't a mark.
2. Click that entry to mend it, type a comma after `EE 2`, and press "Record arrival" again.

*The right answer:* from the open end, EE 4, EE 3, EE 2, EE 1. That's the order in which they were written, and the form says "The last one ends up in front".

*What it did:* it recorded EE 3, EE 4, EE 2, EE 1, with no warning. The only sign is that EE 3 jumps to the end of the field. Two cars then have the wrong depth, which fees and lists of moves go by. Retyping the entry as `EE 2, EE 3`, or pasting that over it, does the same.

**2. A long link in one customer's note cuts another's note off a pull's printed sheet.**

1. Grain's request has the note `Waybill: https://portal.example.com/waybills/view?token=`, followed by `7f3c9a1e5b2d4c6f` twelve times. That's within the 300 characters.
2. Oil's has "Please have this car on the interchange track by 6 am on Tuesday, and call dispatch before the crew goes out. It is loaded and its top valve is leaking, so do not couple it at speed."
3. Start the two as a pull, and print it on Letter paper.

*The right answer:* the crew's sheet has Oil's whole note, and each request's cars and fee, as it does when Grain's note is plain words.

*What it did:* Oil's note runs off the paper after "so do not couple", and the four columns of cars and fees are missing. The moves are all there. In the queue, at 1280 wide, the link also runs across "Open request".

**3. Two customers, or two tracks, can have names that differ only in a space.**

With a customer called `Prairie Grain`, add another, and paste that name with a no-break space (U+00A0), as text from a mail or a web page may have. With a `Track 1`, add a track by that name with a no-break space or a tab.

*The right answer:* each is refused, as `Prairie  grain` is. NOTES.md says that two tracks, or two customers, can't have names that differ only in capitals or spaces.

*What it did:* it took them all. Customers listed "Prairie Grain" twice, and the yard had "Track 1" three times. A car that was put down to the second Prairie Grain was hidden from the first one's people, and a customer can't be removed.

**The first review's bug 1 needs no later arrival.** Grain's real GR 8 is already in the yard, mistyped as GR 88. Once the mistaken tank car has been corrected to Oil's, correcting GR 88 to GR 8 also turns "Recorded by mistake" in Grain's list back into GR 8, a tank car.

### For the owner to decide
Each was seen, and could hurt someone.

- **A charge for a car that was never there stands.** GR 50 is recorded by mistake in front of OIL 1, and Oil pays $75 to have it moved. GR 50 is then struck out. Oil's charge stays, its list still has "Someone else's car", and nothing tells Oil or the yardmaster that the bill is wrong.
- **A car can't be corrected once it has left.** Oil's tank car OIL 7 is put down to Grain, and departs before anyone notices. Grain's log names it and its type for good, and Oil's has nothing.
- **The yard's search doesn't say where a car is.** It says "1 car found" for one that's far down a long track, but every car in view is faded, and it neither names the track nor scrolls there. `boxcars` finds none.
- **An invitation that can't be delivered fails quietly.** The invitation is accepted, and when the relay then refuses the address, that's written only to the server's log.

### What was tried
All of it was on the built server, and the page was in Chromium. Fees weren't checked against a model again.

- **A bad connection:** slow and lost replies to a request, slow ticks and one made offline, and a departure or a striking out that's confirmed while one's own last change is still being saved. Nothing was saved twice, and no wrong car left.
- **Forms:** mending marks before they're recorded, swapping two cars' marks, Back, reloads and signing out with typing in hand, and fees typed in German and French browsers.
- **Screens:** sorting, paging and filtering with odd names, a phone's width, printing in dark mode, and a reader a day behind the yard's clock. Scrolling showed all 60 requests and 884 moves of a pull. With 9,900 cars of one customer, choosing a type took under half a second.
- **Accounts and mail:** a demotion with the yard open, a yardmaster inviting or withdrawing an admin, a changed password, and a restart with invitations unsent and the relay down. An invited person signed in and asked for a car over plain HTTP.
- **Saved data:** an upgrade straight from 4eb8331, the first finished build, with work under way, which kept its requests, fees and log. A second server on the same folder was refused, and so was a journal that was emptied or altered. One that was cut short was refused after a clean stop, and after a kill it started with a warning.
