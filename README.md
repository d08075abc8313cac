# The Easiest Car to Reach

A portal for a rail storage yard. Cars stand on dead-end tracks, so one can leave only after those in front of it are moved.

- **Customers** see their own cars among unnamed spaces, with each one's depth and fee. They pick cars, or ask for any number of a type, and the app names the set that's cheapest to reach.
- **Yardmasters** record arrivals and departures in track order. Each request gives them a list of moves to tick off or print, and finishing it charges the customer.
- Both have monthly charges and a log, and every screen follows changes as they happen.

NOTES.md has the rules, and the questions that the brief leaves open.

## Starting it
It needs Stet, and Node 22.15 or later.

    ADMIN_EMAIL=you@example.com ADMIN_PASSWORD=a-long-password stet run --watch

Open http://127.0.0.1:8081 and sign in as that admin. Add a track and a customer, and record some arrivals on the track's screen. Opening a customer shows the yard as they see it. To let their people in, go to Customers and then People. `stet run` prints the mail that it would send.

    stet prove              # proves the claims
    stet test --scripts     # runs the tests, and then tries the built server
    stet accept             # records the saved types, after they change

## What's proved
About the calculations, for every yard:
- A quote counts each car that's in the way once, and never counts one that's being fetched.
- When a customer asks for any cars of a type, no other choice of their available cars would move fewer, given the cars that they also picked.
- On each track, a crew can make every move in the list. That takes out just the wanted cars, and leaves the rest in their original order.
- The charge is the quoted rate times the cars quoted or the cars moved, whichever is fewer.

Those proofs speak of positions on a track. The code around them is only tested: finding the customer's tracks, accepting a valid order, turning positions into marks, passing a request's cars to the list of moves, and saving the right charge.

About saved data, for every mutation:
- Only a yardmaster or an admin changes the tracks, the customers, who works for them or the rate, or works a request.
- Only they and a customer's own people make or cancel that customer's requests.
- A request's cars and price never change, it can't be canceled while it's being worked, and once it has ended it stays as it is.
- No charge is more than its quote, or than the rate times the number of moved cars that's saved with it. That this number is right is only tested.
- A track isn't removed while it holds cars, and the log is never edited.

About privacy: on a customer's tracks, another's car always becomes a space, and only a yardmaster, an admin or one of a customer's own people gets a view of that customer. The compiler checks that only src/access.stet and the rules can look inside a customer's rows. That doesn't cover the indexes, which hold copies of marks and customers' names.

## What's checked as it runs, and what's only tested
These are checked at every save, which is refused if one is broken: cars come and go in track order, a worked track loses only the fetched cars, no track is over its capacity or has two crews, no mark is in the yard twice, and a requested car is its customer's, stays in the yard and is in one open request.

Everything else is only tested, including all that the page shows. The tests compare quotes with a search of every set of cars, and the server with a yard that's kept on paper. They check that no reply to a customer depends on another's marks, types or requests. They also try stale screens, races, lost replies, crashes and a yard of 10,000 cars.

## Finding your way
- share/ has the calculations, which the page and the server both run. Start at quotes.stet.
- src/ is the server. state.stet has the data and its rules, access.stet says who may see what, and moves.stet makes the list of moves.
- site/ is the page, which starts in site/src/app.stet.

The page uses Stet's look, data tables, dialogs, toasts, tooltips and MultiSelect. It leaves out extra/sortable, since cars mustn't be reordered, and an arrival's order is the order of typing. It leaves out extra/zoomable too, since the yard's drawing has to keep the tracks' names in view as it scrolls.

## Putting it online
Stet's pages are experimental, and `stet doc KNOWN.pages` lists their known bugs.

For a hosting service, run `stet release --verify --target x86_64-linux-gnu` and then `stet deploy docker`, which adds a Dockerfile and out/backup. Ship everything in out/, and give it these settings. `stet doc DEPLOY BACKUPS` has the rest.
- HOST=0.0.0.0 serves other machines, and PORT is 8080 by default. HOSTS lists the names that people call it by, separated by commas, such as notes.example.com or a router's nas.lan or nas.fritz.box. The server refuses any other, apart from an address or a local name such as localhost.
- STET_BEHIND_PROXY=https says that a proxy in front of it handles TLS. With no proxy, as on a local network, set it to `none`. Passwords and cookies then travel unencrypted.
- DATA is the folder that it saves in, which has to be on a disk that lasts. After the first start, set DATA_THERE=1, so that it won't start empty if that disk is missing. Back it up with `out/backup --from FOLDER --to NEW_FOLDER`, and never with cp.
- ADMIN_EMAIL and ADMIN_PASSWORD add an admin. Use an address that's yours, since its mail can reset the password. If no admin can sign in, a new address adds another. Admins give roles, and can demote or disable each other.
- TZ is the yard's time zone, such as America/Chicago. It decides which day and month a charge or a log entry falls in.
- SMTP is the mail relay's HOST:PORT, and SMTP_LOGIN is user:password@HOST if it needs a login. MAIL_FROM is the sender's address, and SITE_URL is where a mail's links lead.
