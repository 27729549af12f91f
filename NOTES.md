# Notes

## Rules that must always hold
1. Every site gets one complete, compatible set, of the model that its region is on that day. A part that may stand in for another is never taken to work the other way round, or through a third part.
2. For each old part, stock plus all that's bought, spare pieces included, equals planned use plus leftovers, exactly, and no piece is promised twice.
3. A final purchase is recommended only if it saves more than its whole cost, spare pieces included. The saving is measured from the best plan that was found without one, with no margin. That plan keeps the earliest changeovers. If none can without buying, it sets aside just those that add to the shortage.
4. Every recommended order can be placed as written: it's no later than its last order day, it's whole packs, and each bought part reaches its minimum. No order is wholly spare.
5. No piece is counted on before it can arrive.
6. Unless a region has switched, no plan gives one of its sites a new set before its earliest changeover.
7. A region that has switched stays so until a planner says that it hasn't.
8. Recorded stock never goes below zero, and a shipment or an installation moves its pieces exactly once.
9. A warehouse or a contractor can't see or change another's stock, only planners change what plans are made from, and only `admin` can get a token for an account.

## Other rules
### Dates and regions
- Days are in UTC. An order can still be placed on its last order day, and pieces that arrive on a site's day are in time.
- An earliest changeover has no effect once its day has come, or on a region that has switched. So an overdue site needs an old set only if that date is tomorrow or later.
- A region that's put without `has_switched` keeps what's stored, which starts as false. Null gets 400.
- An installation records what really happened, so it ignores both `has_switched` and the earliest changeover. It takes new parts from stock too.
- Within a region, any holder's stock can serve any site, at no cost and with no delay. A central warehouse is a holder in a region that has no sites.
- A transfer's cost ignores distance.

### Plans
- A region with no waiting sites isn't listed.
- A shipment that's on its way counts as its receiver's stock.
- A saving counts only old stock that's no longer stranded, net of transfers, stand-ins and spare pieces. The new equipment that a site doesn't need isn't counted.
- An order goes straight to the region that needs it. A plan never sends bought pieces onward, though it may send the stock that they free.
- Packs that are bought only to reach a minimum all go on one of that part's orders.
- Among plans that cost the same, one that buys fewer pieces is preferred, counting spare ones. Next is one that moves or substitutes fewer, then one that uses fewer bought pieces, and last one whose sites use more pieces of old stock.
- Nearby dates leave out those before the earliest changeover, and those whose sites couldn't be equipped. Their totals allow for a purchase if the plan has one, or if any part has terms and the search wasn't cut short. Each is that of a workable plan within the terms, and in an `exhaustive` plan it's the cheapest at those dates.
- A part is wasteful if the plan without terms would buy less than its minimum, or so little that its orders would be mostly spare. If any is, a `local` search spends a few seconds leaving parts out in all regions, singly and together, while their stand-ins and the rest of each set may be bought. The plan costs no more than the cheapest of those trials, rounded up. It can miss a stand-in that pays only with fewer packs, or only after several regions have moved their dates.
- A date adds to a shortage if, with nothing bought, lifting it alone would leave fewer pieces missing. That includes a region that isn't short itself, if its sites take stock that a short one could use.
- The number in a `not_enough_old_parts` reply leaves out pieces that a final purchase could bring. Where regions or stand-ins share stock, a later refusal may name the same part again.

### What can be entered
- A part that both models use is entered as new, and a part's kind and model can't be changed. Only an old part can have a last order day or terms, and it may have terms even if it can't be ordered.
- A set lists parts that exist, each once. It needs a radio of its own model and none of the other, and a new set can't list an old part.
- A substitution is one piece for one, between two parts of the same kind, and applies in every set that lists the part. A radio can only stand in for one of its own model.
- An installed site can't be changed or removed until its installation is undone. Regions, parts, types of site and accounts can't be removed.
- Asking for `admin`'s own token gets 409. To replace it, change `ADMIN_TOKEN` and restart every copy of the server.
- Money has two decimal places and one currency, and a price is at most 1,000,000. A holder has at most 1,000,000 of a part, and a set has at most 20 lines of up to 1,000 pieces.
- There's room for 100 regions, 500 accounts, 100 parts, 100 types of site, 200 substitutions, 20,000 sites, 2,000 open shipments and 200 saved plans. One more gets 409 `over_quota`.
- A sender is refused once it has as many open shipments as there's room left for. So one alone can have 1,000, and then the next 500. All orders count as one sender's.
