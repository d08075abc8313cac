# The Easiest Car to Reach

A portal for a rail storage yard. Cars stand on dead-end tracks, so one can leave only after those in front of it are moved.

- **Customers** see their own cars among unnamed spaces, with each one's depth and fee. They pick cars, or ask for any cars of up to three types, and the app names the set that's cheapest as a whole.
- **Yardmasters** record arrivals and departures in track order. Each request gives them a list of moves to tick off or print, and finishing it charges the customer. They can work several requests as one **pull**, which digs each track only once.
- A done request lists the **cars that were moved** for it, from its card or its line in Charges. A customer's list has other people's cars as unnamed lines.
- Both have monthly charges and a log, and every screen follows changes as they happen.

NOTES.md has the rules, and any question that's still open. REVIEWS.md has what the reviews found.

## Limits
- An order can pick any number of cars by hand. On top of those, it can ask for 1 to 200 of one type, or for 30 in all of two or three types. It can't give a type twice.
- For a larger order, the customer keeps the cars named so far and goes on. Those then count as picks and aren't chosen again, so this can cost more.
- A pull can have any number of requests. With 200 in a yard of 10,000 cars, finishing it takes the server 0.2 to 0.3 s, and no step stalls the page for much more than half a second. Printing is the exception: 15,000 moves take about five seconds to lay out, and saving them as a PDF over a minute.
- A single request with a very long list of moves is slow in Chromium. One of 15,000 took 8 s to open, and about 2 s for each tick.
- A list of moved cars can be any length, and one of 9,950 opens in about half a second. The records are kept for good, in memory like the log.
- Nobody can tell whether a later car with the same mark is the same car. So once a car is struck out, or corrected to another mark or customer, what its customer was shown of it until then reads "Recorded by mistake" for good. That holds even if it was their own and is recorded again, so mending a typo in a mark takes the car's name off a list that they were charged for. The yardmasters' own screens still name it.
- A request that was canceled under an earlier release is matched to its cars by time. So it could show a mistaken car, if the server's clock is set back to before that cancellation.
- A customer can't check which of other people's cars they paid to have moved, since each reads "Someone else's car".
- A charge can't be canceled or credited. It stands even if the request was finished by mistake, or a car that it was for is later struck out as never there, and nobody is told of that.
- A car can't be corrected once it has left. If it was put down to the wrong customer, their log names it for good, and its owner's has nothing.
- The arrival form drops a mark that's entered twice, with no warning.
- The yard's search counts the cars that it finds and fades the rest, but doesn't name their tracks or scroll to them. It finds a type by its singular, so `boxcars` finds none.
- An invitation that the mail relay refuses is reported only in the server's log.
- There's no limit on a customer's requests, and canceled ones are kept for good. The yardmaster chooses who gets in, and can shut out anyone who abuses that.

## Starting it
It needs Stet, and Node 22.15 or later.

    ADMIN_EMAIL=you@example.com ADMIN_PASSWORD=a-long-password stet run --watch

Open http://127.0.0.1:8081 and sign in as that admin. Add a track and a customer, and record some arrivals on the track's screen. Opening a customer shows the yard as they see it. To let their people in, go to Customers and then People. `stet run` prints the mail that it would send.

    stet prove              # proves the claims
    stet test --scripts     # runs the tests, and then tries the built server
    stet accept             # records the saved types, after they change

## What's proved
The proofs are about calls that return, and take Stet's libraries on trust, including the store and its indexes. None is about the page, or about signing in and giving out roles.

**Quotes,** for every yard and order:
- A quote counts each car that's in the way once, and never counts one that's being fetched.
- It names each car that was picked, as many more of each type as were asked for, and no others. They're all the customer's own, and in no open request.
- No other choice of the customer's available cars that fills the order would move fewer, given the cars that they picked. Which one wins a tie is only tested.
- The same types in another order get the same cars and fee.
- An order gets a quote unless it's empty, gives a type twice, is past the limits or asks for cars that aren't available. The reason that's given is only tested, and so is that the server then accepts the request.
- A request is saved with the quote that the customer agreed to, and that's the cheapest for the tracks as they stand. That the quote looks at each track only once is only tested.

**The list of moves.** On each of a request's or a pull's tracks, a crew can make every move. That takes out just its cars, sets no car aside twice, and leaves the rest in their original order. Ticking a move never unticks another, and an untick goes through only if the person saw the ticks as they're saved. Putting the list and its ticks on the crew's sheet, and the order of its tracks, are only tested.

**A pull's fees:**
- Finishing a pull gives each of its requests a count, from the tracks as the crew found them. A car that stays counts for each customer's oldest request with a car behind it. The charge is the quoted rate times that count or the quoted one, whichever is less.
- By that rule, only a car that's set aside counts, and never twice for one customer.
- No request costs more than if the same requests were worked one by one, in any order, with no other car coming or going meanwhile.

That the fees shown beforehand are the ones that are charged is only tested, and so is the figure "If worked one by one".

**The cars that were moved:**
- Finishing a request or a pull saves a record of the cars that count for each request, as many as its cars moved. They go by track and from the front, under the name that the track has then.
- Each of those stood in the crew's way and wasn't fetched. None is recorded twice for one customer in a request or a pull, given that no mark is in the yard twice.
- Only a done request has a list, with as many lines as were recorded for it. It says that the cars weren't recorded only if some were moved and there's no record.
- A customer's list is given only to a yardmaster, an admin or one of its own people. It names only cars that were put down to that customer on the day, rightly or not.

The rest of showing a list is only tested: that it opens at all, and that each line has the right car, under the right track and in the right order.

**Saved data,** for every change that the server makes:
- Only a yardmaster or an admin changes the tracks, the customers, who works for them or the rate, or works a request or a pull.
- Only they and a customer's own people make or cancel that customer's requests.
- A request's cars and price never change, it can't be canceled while it's being worked, and once it has ended it stays as it is.
- A request is saved with the user who made it and the time, and likewise when it's canceled. A charge has the time at which its request was finished. Showing those names and times is only tested.
- On a track that no crew is working, cars come and go only at the front, or one car is corrected where it stands.
- A crew takes the tracks that its request's or its pull's cars are on, and no others, and holds them until it stops or finishes.
- A worked track stays as it is until the request or the pull is finished. It then loses just the cars that those asked for, and the rest keep their order.
- A pull starts with two or more waiting requests, and none joins or leaves it until it ends. They're then all waiting or all done.
- A request that's worked alone counts each other car that stood in front of its cars, once. The charge is the quoted rate times that count or the quoted one, whichever is less. Listing the charges by month is only tested.
- No charge, in a pull or not, is for more than its quote.
- A track isn't removed while it holds cars, a customer isn't removed, and neither the log nor a record of moved cars is ever edited.

A server that refused everything would keep those rules too. That valid arrivals, corrections and work are accepted, and do what was asked, is only tested.

**Privacy:**
- A customer's view of the yard is given to a yardmaster, an admin or one of its own people, and to nobody else.
- It has the tracks that the customer has a car on, with each of their cars in its place, and a space for every other car.
- Giving another's car a different mark, type or owner changes none of the tracks in that view, nor a refusal of it.

Those leave out the order of the view's tracks, that none is listed twice, and how long a reply takes. It's only tested that a customer's requests, charges and log are kept from other customers, that they learn nothing of the others in a pull, and that no other reply gives a secret away.

Hiding a car that was put down to a customer by mistake is only tested.

The compiler checks that only src/access.stet and the rules can look inside a customer's rows, but that doesn't cover the indexes, which hold copies of marks and customers' names.

## What's checked as it runs
These aren't proved. They're checked at every save, which is refused if one is broken:
- No mark is in the yard twice. That's what makes "the tracks that its cars are on" above mean all of them.
- No track is over its capacity or has two crews, and each car's customer exists.
- A requested car is its customer's, stays in the yard and is in one open request. Once that's finished, the car is nowhere in the yard.
- A new quote's count of cars in the way agrees with a second count from the tracks, and is at the yard's rate.
- A pull's charges agree with a second count from the tracks.
- Each request that's finished has a new record, whose cars agree with a second look at the tracks. It has as many lines there as its cars moved, and no customer has a car twice.
- No customer or track is given a name that another has.
- No yardmaster or admin is given a company, or keeps one when they're promoted.
- The log names each car that comes or goes, with its customer and track. Whether it says departed, fetched or struck out is only tested.

The proofs don't cover rows that another release saved. A new release checks those for repeated marks, unknown customers and missing requested cars, and won't start if it finds one.

## What's only tested
Everything else, including all that the page shows.
- Generated days are played against a yard that's kept on paper, which tries every choice of cars. They have arrivals, departures, corrections, requests by mark and for one or several types, and their work, alone and in pulls. Marks are used again after their cars have left or been corrected. After each step, the two have to agree on the tracks, the log, and each customer's view, requests, charges and lists of moved cars.
- Scenes are played twice, and a customer has to get the same replies in both. They differ in another's car, which arrives, is moved aside, is corrected, is struck out or was put down to them by mistake and asked for, or in another's request, which waits or is worked, finished or canceled on a shared track, or is in their pull. These don't try the password reset, and for some yardmasters' routes it's only tested that a customer is refused.
- Generated runs of the arrival form have to record each mark that's entered, in order, even on a slow connection, and however its entries are mended.
- Generated spellings of a mark have to find the same cars as the usual one, in each search box that lists cars.
- The longest notes, reasons and names have to fit the screens and dialogs that show them, at three widths and with the styles for paper.
- Each rule about saved data is broken on purpose, to see that it refuses.
- The server is started on src/upgrade.journal, which the last build without lists of moved cars saved, with work done and under way. It's also started on src/upgrade_mistakes.journal, which has a mistaken car whose mark was used again, and twin names.
- Other tests try stale screens, races, lost replies, crashes and a yard of 10,000 cars, with a pull of 200 requests, for 4 customers and for 200. The page's speed at that size was measured by hand.

## Finding your way
- share/ has the calculations, which the page and the server both run. Start at quotes.stet.
- src/ is the server. state.stet has the data and its rules, access.stet says who may see what, privacy.stet proves that a view keeps secrets, and moves.stet makes the list of moves. pulls.stet works several requests together, and fee_counts.stet says who pays for what. records.stet records the cars that were moved, and moved_cars.stet lists them. mistakes.stet says which cars a customer is no longer shown.
- site/ is the page, which starts in site/src/app.stet.

The page uses Stet's look, data tables, dialogs, toasts, tooltips and MultiSelect. It leaves out extra/sortable, since cars mustn't be reordered, and an arrival's order is the order of typing. It leaves out extra/zoomable too, since the yard's drawing has to keep the tracks' names in view as it scrolls. A list of moved cars is a plain numbered list and not a data table, since it has one column and its order is the record.

## Putting it online
Stet's pages are experimental, and `stet doc KNOWN.pages` lists their known bugs.

For a hosting service, run `stet release --verify --target x86_64-linux-gnu` and then `stet deploy docker`, which adds a Dockerfile and out/backup. Ship everything in out/, and give it these settings. `stet doc DEPLOY BACKUPS` has the rest.
- HOST=0.0.0.0 serves other machines, and PORT is 8080 by default. HOSTS lists the names that people call it by, separated by commas, such as notes.example.com or a router's nas.lan or nas.fritz.box. The server refuses any other, apart from an address or a local name such as localhost.
- STET_BEHIND_PROXY=https says that a proxy in front of it handles TLS. With no proxy, as on a local network, set it to `none`. Passwords and cookies then travel unencrypted.
- DATA is the folder that it saves in, which has to be on a disk that lasts. After the first start, set DATA_THERE=1, so that it won't start empty if that disk is missing. Back it up with `out/backup --from FOLDER --to NEW_FOLDER`, and never with cp. Take a backup before each upgrade, since an earlier release may not start on this one's data.
- ADMIN_EMAIL and ADMIN_PASSWORD add an admin. Use an address that's yours, since its mail can reset the password. If no admin can sign in, a new address adds another. Admins give roles, and can demote or disable each other.
- TZ is the yard's time zone, such as America/Chicago. It decides which day and month a charge or a log entry falls in.
- SMTP is the mail relay's HOST:PORT, and SMTP_LOGIN is user:password@HOST if it needs a login. MAIL_FROM is the sender's address, and SITE_URL is where a mail's links lead.
