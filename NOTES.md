# Notes

## Open questions
The brief leaves these open. Each says what the app does today.

1. **Does "also being fetched" reach across requests?** It's read as "in the same request". If a
   customer's car blocks one request and is wanted by another, it's charged only if it's still there
   and has to be moved. To be sure of not paying, they ask for both cars together.
2. **What if the yard changes between the quote and the work?** The customer pays for the cars that
   were really moved, and never more than they were quoted. So the yard bears the cost of burying a
   car that has been asked for.
3. **Is there a fee for the fetched car itself?** No. The brief charges only for blocking cars, so a
   car at the front is free. There's no storage fee either.
4. **Is "any car of a type" chosen again if a cheaper one arrives?** No. The cars that the app named
   are the ones that are fetched, since the customer may have paperwork for them.
5. **Is there always room to set cars aside?** The app assumes that the lead can hold all the cars of
   one track. Tracks are worked one at a time, and each is put back before the next.

## Who may see and do what
| Person | Sees | Does |
|-|-|-|
| A visitor | The sign-in form | Joins |
| Someone who has joined | Their own account | Waits for a yardmaster to say which customer they work for |
| A customer's people | That customer's cars, requests, charges and log, and the tracks that its cars are on | Ask for cars, and cancel a request until work on it starts |
| A yardmaster | Everything | Keeps the tracks and the customers, records arrivals and departures, works requests, sets the fee, invites people, and does anything that a customer can on their behalf |
| An admin | Everything | All that a yardmaster does, and gives out roles |

## Rules that always hold
**Tracks**
- Cars arrive at the open end of a track, in front of those that are there.
- A car leaves only from the front, or by a request that moves the cars in front of it.
- Cars that are moved aside go back in their original order.
- A track never holds more cars than it has room for, and isn't removed while it holds any.
- No two cars in the yard have the same reporting mark.
- While a crew works a track, nothing else changes it, and no other crew works it.

**Fees**
- A blocking car is charged once per request, and never if it's also being fetched.
- When I ask for any cars of a type, no other choice of my cars would cost less.
- I never pay more than the fee that I saw when I asked, or for a car that wasn't moved.
- A request is charged once, when it's done. One that's canceled costs nothing.
- A request's cars and price never change, and nor does a request that has ended.

**Customers**
- I see other people's cars only as unnamed spaces: no mark, no type and no owner.
- Only my own people and the yardmasters can ask for my cars, or see or cancel my requests.
- A car is in at most one open request, and stays in the yard, as mine, until that ends.
- Only a yardmaster changes the tracks, the customers or the fee, or starts or finishes work.
- The log is never edited.
