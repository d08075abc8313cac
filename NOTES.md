# Notes

## Rules that always hold
**Who may see and do what**

| Person | Sees | Does |
|-|-|-|
| A visitor | The sign-in form | Joins |
| Someone who has joined | Their own account | Waits for a yardmaster to say which customer they work for |
| A customer's people | That customer's cars, requests, charges and log, and the tracks that its cars are on | Ask for its cars, and cancel a request until work on it starts |
| A yardmaster | Everything | Keeps the tracks and the customers, records arrivals, departures and corrections, works requests alone or in pulls, sets the fee, invites people, and does anything that a customer can on their behalf |
| An admin | Everything | All that a yardmaster does, and gives out roles |

- Nobody sees or does more than the table says. No yardmaster or admin works for a customer, so one
  who is demoted sees nobody's cars.
- A customer never sees the mark, type or owner of another's car. That goes for their log, their old
  requests and their lists of moved cars too, where its line reads "Someone else's car".
- Once a car is struck out, or corrected to another mark or customer, what its customer was shown of
  it until then reads "Recorded by mistake", in their log, canceled requests and lists of moved cars.
  Nothing that happens later shows them its mark or type there, even if it's recorded again.
- A customer never sees another's requests, even in a shared pull. Beyond their own fee and the
  spaces that are gone, they learn nothing of them, not even how many there were.

**Tracks**
- Cars arrive at the open end of a track, in the order in which they were written, however they were
  mended before recording.
- A car leaves only from the front, or by a request that moves the cars in front of it. A correction
  changes one car's record, and leaves it in its place.
- A track never holds more cars than it has room for, and isn't removed while it holds any.
- No two cars in the yard have the same reporting mark, and a search finds a car by any spelling of
  its mark that an arrival accepts.
- The log names each car that comes or goes, and is never edited.

**Requests and their work**
- A request's cars and price never change, even if a cheaper car arrives, and nor does a request
  that has ended.
- A car is in at most one open request, and stays in the yard, as that customer's, until that ends.
- A request names the person who made it, even a yardmaster who did so on a customer's behalf, and
  the one who canceled it. It has the times at which it was made and ended.
- A crew works one request, or a pull of two or more, of any customers. It holds just the tracks that
  their cars are on, and nothing else changes or works those meanwhile.
- A crew takes out just its requests' cars, sets no car aside twice, and leaves the rest in their
  original order.
- A pull starts, stops and finishes whole or not at all. Once it has started, no request joins it,
  and none is canceled, stopped or finished alone.

**Fees**
- No other choice of a customer's available cars that fills their order would cost less, given the
  cars that they picked. The order in which they chose the types makes no difference.
- A customer pays only for cars that the crew set aside, and for each at most once in a request or a
  pull. Such a car counts for the oldest of their requests there that has a car behind it.
- A request pays its own quoted rate times its count or its quoted count, whichever is less. So it
  never costs more than the customer saw, and what's over the quote doesn't pass to another request.
- No request costs more in a pull than if the same requests were worked one by one, in any order,
  from the same tracks.
- A request is charged once, in the month in which it's finished. One that's canceled costs nothing.
- Finishing a request records the cars that count for it, which are just as many as its cars moved,
  and that list is never edited. A request that isn't done has none.

## Other rules that a user would notice
**Tracks and cars**
- A reporting mark is 2 to 4 letters and up to 6 digits. Capitals, spaces and hyphens make no
  difference. `UP 000001` is UP 1, but leading zeros count toward the six digits, so `UP 0000001` is
  refused.
- A search finds what has each of its words. If the whole search is a mark, it also finds all that
  the mark's usual spelling would, so `TILX-004021` finds TILX 40210 too.
- There are eight types of car. A track holds 1 to 200 cars, whatever their lengths.
- Marks that replace an arrival's entry go in its place. After a comma, so does the next one, and the
  field says which entry it will go before. Enter, leaving the field, or a paste of several that
  doesn't end in a comma ends the mend, and later marks go at the end.
- The page asks before it leaves an arrival whose marks haven't been recorded.
- Only the front car can be struck out, and a missed car can't be slipped in. The cars in front have
  to be struck out and recorded again.
- A car can't be corrected while it's requested.

**Names and people**
- A track or a customer can't be given a name that differs from another's only in capitals or spaces.
  Tabs, line breaks and no-break or zero-width spaces all count as spaces. Twins that an older release
  let in can keep their names, and either can be renamed.
- A customer can be renamed but not removed. A person works for one customer at most, and for none
  after a change of role.

**Quotes and fees**
- The fee for each car moved aside is in US dollars, and can be from $0 to $10,000. Storage is free,
  and so is a front car, whether it's fetched or departs without a request.
- A customer's own car is charged like any other if it's in the way, even if another request asks
  for it, unless the two are in one pull. To be sure of not paying, they ask for both cars together.
- If two choices for one type cost the same, the one that takes fewer from the later tracks wins,
  and then the cars that are nearest the front. Tracks go in the order of their names, with Track 2
  before Track 10.
- If two sets for several types cost the same, the last track decides, then the one before it, and
  so on. On a track, and leaving picks aside, it's best to take nothing, and otherwise to have the
  deepest car nearest the front. After that, the set that takes more there wins, and then the cars
  that are nearest the front.
- Choosing a type brings its "How many" into view, and there's no quote while any of those holds
  anything but 1 to 200. If several types are short, the panel names the first in its list.
- A request is refused if its cars or fee have changed since the customer saw them. It shows its
  types in the order that they were chosen.

**The queue and the work**
- Requests are listed oldest first, but a yardmaster may work them in any order.
- The queue shows which waiting requests share a track. A request names up to five of its shared
  tracks, with five others on each, and counts the rest. Taking it with those that are linked to it
  adds them all to the choice. A request that's being worked links nothing.
- A choice for a pull holds nothing, and is kept only in its tab, until a reload. Its moves and fees
  follow the yard until it starts, and so does the count of cars that working its requests one by
  one, oldest first, would set aside.
- A chosen request that stops waiting drops out in the queue. On the new pull's screen it's named,
  and has to be left out before a start.
- A start is refused, and says why, if a request isn't waiting or is listed twice, or a crew holds
  one of the tracks.
- The lead is taken to have room for all the cars of one track. A crew works its tracks one at a
  time, and puts each back before the next.
- Ticking a move ticks all those before it, and never unticks one. Unticking a move unticks those
  after it, and is refused if the ticks have changed since they were shown.
- Work can be finished with no move ticked. Stopping it clears the ticks and puts each request back
  in its place in the queue. A late tick or finish from an earlier try is refused.

**Charges and the cars that were moved**
- In a pull, a car can count for several customers. So the whole yard's sum for a month is called
  "Cars counted for fees", and can be more than the crews moved. A customer's is "Cars moved aside".
- A done request names its customer's own other requests in that pull.
- Its list of moved cars opens from its card and from its line in Charges, and is closed until then.
  It goes by track, in the order that the crew set the cars aside, and leaves out a track on which it
  has none.
- Each car and track in a list is as it was recorded on that day, so a car that was another's then is
  "Someone else's car" even if it's the customer's now.
- If no car was moved, the list says so. If some were, for a request that was finished before lists
  were kept, it says that they weren't recorded.

**What's shown**
- A customer sees all the spaces on the tracks that its cars are on, including those behind its cars,
  and the name of the yardmaster who recorded each of its cars. Its lists show which spaces were gone
  by the finish, but not whether those left in its pull or before.
- A car that's "Recorded by mistake" keeps its line, and comes after a request's named cars.
  Correcting only a car's type hides nothing, and an earlier stay that ended in its leaving is still
  named.
- "Any 1 tank car" would give such a car's type away. So a canceled request leaves out a type and
  its number once the cars that are still named don't make up that number. A note or a reason for
  canceling is shown as it was typed, even if it has the mark in it.
- The yardmasters' log, the yard's Charges and their own screen for a request name every car. A
  yardmaster who opens a customer's requests or Charges sees what the customer does.
- A note, a reason for canceling or a name wraps, even inside a long word, so that it covers nothing
  and pushes nothing off the screen or the paper. Only the top bar and a closed list of choices cut a
  name short.
- The charges and the log go by the yard's clock, and the times on a request go by the reader's.
