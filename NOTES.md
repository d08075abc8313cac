# Notes

## Open questions
None.

## Who may see and do what
| Person | Sees | Does |
|-|-|-|
| A visitor | The sign-in form | Joins |
| Someone who has joined | Their own account | Waits for a yardmaster to say which customer they work for |
| A customer's people | That customer's cars, requests, charges and log, and the tracks that its cars are on | Ask for cars, and cancel a request until work on it starts |
| A yardmaster | Everything | Keeps the tracks and the customers, records arrivals, departures and corrections, works requests alone or in pulls, sets the fee, invites people, and does anything that a customer can on their behalf |
| An admin | Everything | All that a yardmaster does, and gives out roles |

## Rules that always hold
**Tracks**
- Cars arrive at the open end of a track, in front of those that are there.
- An arrival's cars stand in the order in which I wrote them, however I mended them before recording.
- A car leaves only from the front, or by a request that moves the cars in front of it. A
  correction changes one car's record, and leaves it in its place.
- Cars that are moved aside go back in their original order.
- A track never holds more cars than it has room for, and isn't removed while it holds any.
- No two cars in the yard have the same reporting mark.
- I can find a car by any spelling of its mark that an arrival accepts.
- While a crew works a track, nothing else changes it, and no other crew works it.
- A crew holds just the tracks that its request's cars are on, or its pull's. When it's done, those
  cars have left.

**Pulls**
- A pull is two or more requests, of any customers, that one crew works together.
- It starts, stops and finishes whole or not at all. Once it has started, no request joins it, and
  none is canceled, stopped or finished alone.
- It takes out just its requests' cars, sets no car aside twice, and leaves the rest in their
  original order.
- Nobody pays for a car that the pull fetches. One that's set aside counts once for each customer
  with a fetched car behind it, on the oldest of their requests that has one.
- A request pays its own quoted rate times its count or its quoted count, whichever is less. What's
  over the quote doesn't pass to another request.
- No request costs more in a pull than if the same requests were worked one by one, in any order,
  from the same tracks. Within a pull, I never pay twice for one car.

**Fees**
- A blocking car is charged once per request, and never if it's also being fetched in that request.
- No other choice of my available cars that fills my order would cost less, given the cars that I
  picked.
- The cars and fee that I'm quoted don't depend on the order in which I chose the types.
- I never pay more than the fee that I saw when I asked, or for a car that wasn't moved.
- A request is charged once, when it's done. One that's canceled costs nothing.
- A request's cars and price never change, and nor does a request that has ended.
- A charge belongs to the month in which its request was finished.
- A request names the person who made it, even a yardmaster who did so on a customer's behalf, and
  the one who canceled it. It has the times at which it was made and ended.

**The cars that were moved**
- A recorded list has just as many lines as its request's cars moved.
- Each line is for a car that the crew really set aside, and no car is listed twice for me in one
  request or one pull.
- Finishing a request records its list, and that record is never edited. A request that isn't done
  has none.

**Customers**
- I see other people's cars only as unnamed spaces: no mark, no type and no owner. That goes for my
  log, my old requests and their lists of moved cars too.
- My list of moved cars never names another's car. Its line reads "Someone else's car".
- Once a line reads "Recorded by mistake" to me, nothing that happens later shows me that car's mark
  or type in it.
- I never see anyone else's requests, even when we share a pull. Beyond my own fee and the spaces
  that are gone, I learn nothing of them, not even how many there were.
- Only my own people and the yardmasters can ask for my cars, or see or cancel my requests.
- A car is in at most one open request, and stays in the yard, as mine, until that ends.
- Only a yardmaster changes the tracks, the customers or the fee, or starts or finishes work.
- No yardmaster or admin works for a customer, so one who is demoted sees nobody's cars.
- The log names each car that comes or goes, and is never edited.

## Other rules that a user would notice
- The fee starts at $75 for each car moved aside, and can be from $0 to $10,000. It's in US dollars.
  A request keeps the rate that it was quoted at.
- There's no fee for the fetched car itself, so one at the front is free. Storage is free too.
- A customer's own car is charged like any other if it's in the way and isn't in the request, even
  if another request asks for it, unless the two are in one pull. So the bill for two requests can
  depend on how they're worked, and to be sure of not paying, a customer asks for both cars together.
- If the yard changes between the quote and the work, the customer pays for the cars that were
  really moved, up to the quote. So the yard bears the cost of burying a car that has been asked for.
- The cars that the app named are the ones that are fetched, even if a cheaper one arrives.
- If two choices for one type cost the same, the one that takes fewer from the later tracks wins,
  and then the cars that are nearest the front. Tracks go in the order of their names, with Track 2
  before Track 10.
- If two sets for several types cost the same, the last track decides, then the one before it, and
  so on. On a track, and leaving picks aside, it's best to take nothing, and otherwise to have the
  deepest car nearest the front. After that, the set that takes more there wins, and then the cars
  that are nearest the front.
- There's no quote while any "How many" holds anything but 1 to 200. If several types are short, the
  panel names the first in its list.
- Choosing a type brings its "How many" into view.
- A request shows its types in the order that they were chosen. Cars that were kept count as picks.
- A request is refused if its cars or fee have changed since the customer saw them.
- Requests are listed oldest first, but a yardmaster may work them in any order.
- The queue shows which waiting requests share a track. A request names up to five of its shared
  tracks, with five others on each, and counts the rest. Taking it with those that are linked to it
  adds them all to the choice. A request that's being worked links nothing.
- A choice is kept only in its tab, until a reload. A chosen request that stops waiting drops out
  in the queue. On the new pull's screen it's named, and has to be left out before a start.
- Choosing requests for a pull holds nothing. Its moves and fees follow the yard until it starts,
  and so does the count of cars that working them one by one, oldest first, would set aside.
- A start is refused, and says why, if a request isn't waiting or is listed twice, or a crew holds
  one of the tracks.
- A request's cars moved, in a pull, are its own count. A car can count for several customers, so
  the whole yard's sum for a month is called "Cars counted for fees", and can be more than the crews
  moved. A customer's own sum is "Cars moved aside".
- A done request's list of moved cars opens from its card and from its line in Charges, and is closed
  until then. It goes by track, in the order that the crew set the cars aside, and leaves out a track
  on which it has none.
- The list has the cars that were really moved, whatever was quoted, and in a pull, those that count
  for that request. Each car and track is as it was recorded on that day.
- So a customer's list shows which of the spaces in front of their cars were gone by the finish,
  but not whether those left in their pull or before it.
- If no car was moved, the list says so. If some were, for a request that was finished before lists
  were kept, it says that they weren't recorded.
- In a customer's list, a car that was another's on that day is "Someone else's car", even if it's
  theirs now. Their own are named as in their log, so a later correction or striking out can turn one
  into "Recorded by mistake". It keeps its line.
- A done request names its customer's own other requests in that pull.
- The lead is taken to have room for all the cars of one track. A request's or a pull's tracks are
  worked one at a time, and each is put back before the next.
- Ticking a move ticks all those before it, and never unticks one. Unticking a move unticks those
  after it, and is refused if the ticks have changed since they were shown.
- A request or a pull can be finished with no move ticked. Stopping work clears the ticks and puts
  each request back in its place in the queue. A late tick or finish from an earlier try is refused.
- Marks that replace an arrival's entry go in its place. After a comma, so does the next one, and the
  field says which entry it will go before. Enter, leaving the field, or a paste of several that
  doesn't end in a comma ends the mend, and later marks go at the end.
- The page asks before it leaves an arrival whose marks haven't been recorded.
- A front car that departs without a request costs nothing.
- Only the front car can be struck out, and a missed car can't be slipped in. The cars in front have
  to be struck out and recorded again.
- A car can't be corrected while it's requested or its track is being worked. Nor can a track's name
  or capacity be edited while it's worked.
- A reporting mark is 2 to 4 letters and up to 6 digits. Capitals, spaces, hyphens and leading zeros
  make no difference.
- A search finds what has each of its words. If the whole search is a mark, it also finds all that
  the mark's usual spelling would, so `TILX-004021` finds TILX 40210 too.
- There are eight types of car. A track holds 1 to 200 cars, whatever their lengths.
- A track or a customer can't be given a name that differs from another's only in capitals or spaces.
  Tabs, line breaks and no-break or zero-width spaces all count as spaces. Twins that an older release
  let in keep their names and work as usual, and either can be renamed.
- A customer can be renamed but not removed. A person works for one customer at most, and for
  none after a change of role.
- A customer sees only the tracks that its cars are on, but all the spaces on them, including those
  behind its cars. It also sees the name of the yardmaster who recorded each of its cars.
- Once a car is struck out, or corrected to another mark or customer, what its customer was shown of
  it until then reads "Recorded by mistake" for good, even if it's recorded again. That goes for
  their log, their canceled requests and their lists of moved cars. Correcting only its type hides
  nothing, and an earlier stay that ended in its leaving is still named. A request shows such cars
  after its named ones.
- "Any 1 tank car" would give such a car's type away. So a canceled request leaves out a type and
  its number once the cars that are still named don't make up that number. A note or a reason for
  canceling is shown as it was typed, even if it has the mark in it.
- The yardmasters' log, the yard's Charges and their own screen for a request name every car. A
  yardmaster who opens a customer's requests or Charges sees what the customer does.
- A note, a reason for canceling or a name wraps, even inside a long word, so that it covers nothing
  and pushes nothing off the screen or the paper. Only the top bar and a closed list of choices cut a
  name short.
- The charges and the log go by the yard's clock, and the times on a request go by the reader's.
