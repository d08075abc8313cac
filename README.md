# The Easiest Car to Reach

This is a web portal for a yard that stores customers' freight cars on dead-end tracks. A car can leave only after those in front of it are moved aside, and its customer pays for each one that's moved.

A **customer** sees their own cars among unnamed spaces. They pick cars, or ask for any cars of a type, and the app names the cheapest to reach. A **yardmaster** records arrivals and departures, and gets each request's moves to tick off or print. Any number of requests can be worked as one **pull**, which digs each track only once. Both have monthly charges and a log, and every screen follows changes as they happen. NOTES.md has the yard's rules.

## Running it
You need Stet, and Node 22.15 or later.

    ADMIN_EMAIL=you@example.com ADMIN_PASSWORD=a-long-password stet run --watch

Open http://127.0.0.1:8081, and sign in with that address and password. The yard starts empty, with a fee of $75 for each car moved.

## A first request
1. On **Yard**, press **Add a track**, and add `Track 1` with room for `10` cars. Add `Track 2` in the same way.
2. On **Customers**, press **Add a customer**, and add `Grain` and then `Oil`.
3. On **Yard**, open each track, and record these arrivals in order with **Record arrival**. The last car in ends up at the front.

   | Track | Whose cars | Type of car | Reporting marks |
   |-|-|-|-|
   | Track 1 | Grain | Covered hopper | `GR 1` |
   | Track 1 | Oil | Tank car | `OIL 1, OIL 2, OIL 3` |
   | Track 2 | Grain | Covered hopper | `GR 2` |
   | Track 2 | Oil | Tank car | `OIL 4, OIL 5` |

4. On **Customers**, open **Grain** to see the yard as they do. GR 2 is behind 2 cars and costs $150.00, and GR 1 is behind 3 and costs $225.00.
5. Under "Fetch cars", press **Covered hopper**. The quote names GR 2, and reads "2 cars moved × $75.00" and $150.00. Press **Request 1 car**, and then **Send request**.
6. On **Requests**, press **Open request**. It has five moves: set aside OIL 5, set aside OIL 4, pull out GR 2, put back OIL 4 and put back OIL 5.
7. Press **Start work**, and tick the moves. Then press **Finish request** and **Finish**. The page says "Grain was charged $150.00."
8. **Charges** now has a total of $150.00. Press the 2 under "Moved" to see that OIL 5 and OIL 4 were the cars moved.

To let a customer's own people in, go to **Customers** and then **People**. `stet run` prints the mail that it would send.

## What's proved
`stet prove` proves these for every input. The proofs are about calls that return, and take Stet's libraries on trust. None is about the page, signing in or giving out roles.

- **A quote** fills the order from the customer's own available cars, and counts each car in the way once. No other choice would move fewer, given the cars that were picked, and the order of the types makes no difference. Every order that's within the limits and can be met gets one, and a request is saved with the quote that the customer agreed to.
- **The moves** on each track can all be made. They take out just the requested cars, and leave the rest in their order. A tick never undoes another, and an untick takes away only ticks that the person saw.
- **A charge** is the quoted rate times the cars that count for the request, or the quote if that's less. Only a car that was set aside counts, and only once for each customer in a request or a pull. No request costs more in a pull than if the same requests were worked one by one from the same tracks.
- **The record of moved cars** has just the cars that count for each request. A customer's list names only cars that were put down to them on the day.
- **A customer's view of the yard** goes only to their own people, yardmasters and admins. It has a space for each other car, and its tracks don't depend on that car's mark, type or owner. That leaves out the order of the tracks, and how long a reply takes. Only src/access.stet and the rules can look inside a customer's rows, though the indexes hold copies of marks and names.
- **Every saved change** keeps the rules that src/rules.stet marks as proved. For instance, only a yardmaster or an admin changes the yard or works a request, cars come and go in track order, a request's price never changes, a pull finishes whole, and the log is never edited.

The other rules in src/rules.stet aren't proved, but are checked at every save, which is refused if one is broken. They include that no mark is in the yard twice, which some proofs take for granted, that no track has two crews, and that quotes, pulls' charges and records agree with a second count. Data that another release saved is checked only for repeated marks, unknown customers and missing requested cars.

## What's only tested
`stet test --scripts` tests everything else, including all that the page shows and the example above. These matter most:

- Valid arrivals, corrections, requests and work are accepted, and do what was asked. A server that refused everything would keep the rules about saved changes too.
- The right choice wins a tie, a quote looks at each track only once, and a crew's sheet has the right moves and the fees that will be charged.
- A list of moved cars shows the right cars in the right order, and each charge is listed in the right month.
- A customer's requests, charges and log are kept from other customers, they learn nothing of the others in a pull, and a car that was put down to them by mistake is hidden. The password reset isn't tested for leaks.
- The few lookups that the rules share with the server's code are right, such as whether a track is being worked or two names are the same.

The tests compare the server with a yard that's kept on paper, over generated days. They also try stale screens, races, crashes, older releases' data and a yard of 10,000 cars.

## Limits
- Besides any cars that are picked, an order can ask for 1 to 200 of one type, or 30 in all of two or three different types. For more, the customer keeps those as picks and goes on, which can cost more.
- A charge can't be canceled or credited, even if it was a mistake. A customer can't check which of other people's cars they paid to have moved.
- Mending a typo in a mark makes the car read "Recorded by mistake" in its customer's past. A car that has left can't be corrected, so the wrong customer's log may name it for good.
- A request that was canceled under an early release could show a mistaken car, if the server's clock is set back to before then.
- The arrival form drops a mark that's entered twice, with no warning.
- The yard's search doesn't say which track a car is on, and finds a type only by its singular.
- An invitation that the mail relay refuses is reported only in the server's log.
- There's no limit on a customer's requests. They're kept in memory for good, as are the log and the records.
- Very long lists of moves are slow in Chromium. One request of 15,000 took 8 s to open and 2 s for each tick, and saving a pull that long as a PDF took over a minute.

## Finding your way
AGENTS.md says how to work on the code.

- share/ has the calculations that the page and the server both run. Start at quotes.stet.
- src/ is the server. state.stet has the data, rules.stet has its rules, and access.stet says who may see what. work.stet works a request alone, pulls.stet works several, and crews.stet has what they share.
- site/ is the page, which starts in site/src/app.stet.

The page uses Stet's own parts, with three exceptions. It leaves out extra/sortable, since cars mustn't be reordered, and extra/zoomable, since the tracks' names have to stay in view. A list of moved cars isn't a data table, since it has one column in a fixed order.

## Putting it online
Stet's pages are experimental. For a hosting service, run `stet release --verify --target x86_64-linux-gnu` and then `stet deploy docker`, which adds a Dockerfile and out/backup. Ship everything in out/, and give it these settings.
- HOST=0.0.0.0 serves other machines, and PORT is 8080 by default. HOSTS lists the names that people call it by, separated by commas, such as notes.example.com or a router's nas.lan or nas.fritz.box. The server refuses any other, apart from an address or a local name such as localhost.
- STET_BEHIND_PROXY=https says that a proxy in front of it handles TLS. With no proxy, as on a local network, set it to `none`. Passwords and cookies then travel unencrypted.
- DATA is the folder that it saves in, which has to be on a disk that lasts. After the first start, set DATA_THERE=1, so that it won't start empty if that disk is missing. Back it up with `out/backup --from FOLDER --to NEW_FOLDER`, and never with cp. Take a backup before each upgrade, since an earlier release may not start on this one's data.
- ADMIN_EMAIL and ADMIN_PASSWORD add an admin. Use an address that's yours, since its mail can reset the password. If no admin can sign in, a new address adds another. Admins give roles, and can demote or disable each other.
- TZ is the yard's time zone, such as America/Chicago. It decides which day and month a charge or a log entry falls in.
- SMTP is the mail relay's HOST:PORT, and SMTP_LOGIN is user:password@HOST if it needs a login. MAIL_FROM is the sender's address, and SITE_URL is where a mail's links lead.
