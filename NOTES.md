# Notes

## Rules that must always hold
1. Every site gets one complete, compatible set, of the model that its region is on that day. A part that may stand in for another is never taken to work the other way round, or through a third part.
2. For each old part, stock plus all that's bought, spare pieces included, equals planned use plus leftovers, exactly, and no piece is promised twice.
3. A final purchase is recommended only if it saves more than its whole cost, spare pieces included. The saving is measured from the best plan that was found without one, with no margin. That plan keeps the earliest changeovers. If none can without buying, it sets aside just those that add to the shortage.
4. Every recommended order can be placed as written: it's no later than its last order day, it's whole packs, and each bought part reaches its minimum. No order is wholly spare.
5. No piece is counted on before it can arrive.
6. Unless a region has switched, no plan gives one of its sites a new set before its earliest changeover.
7. A region that has switched stays so until a planner says that it hasn't.
8. Recorded stock never goes below zero, and a shipment or an installation moves its pieces exactly once.
9. A warehouse or a contractor can't see or change another's stock, only planners change what plans are made from, and only `admin` can get a token for an account.

## Other rules
- Days are in UTC. An order can still be placed on its last order day, and pieces that arrive on a site's day are in time.
- A site or a shipment that's overdue counts as due today. So an overdue site needs an old set only if its region's earliest changeover is tomorrow or later.
- Sites on the changeover date get the new model, so all of a region's sites on one day get the same one. A region's `new_from` is null if all its waiting sites get old sets, and a region with no waiting sites isn't listed.
- Installing a new set doesn't mark a region as switched. Only a planner's `has_switched` does, and it doesn't stop an old installation from being recorded.
- Within a region, any holder's stock can serve any site, at no cost and with no delay. A central warehouse is a holder in a region that has no sites.
- A transfer's cost ignores distance, and each region has one number of days for a transfer to reach it.
- New parts are assumed to be in time. A plan lists them, but doesn't check their stock or lead times.
- A saving counts only old stock that's no longer stranded, net of transfers, stand-ins and spare pieces. The new equipment that a site doesn't need isn't counted.
- A final purchase is delivered straight to the region that needs it.
- Packs that are bought only to reach a minimum all go on one of that part's orders.
- An old part that can't be ordered may still be given terms.
- A plan's old stock includes shipments that are on their way. A plan reserves nothing and never changes.
- A region's `nearby_dates` are up to three working days on either side of its changeover. They allow for a purchase if the plan has one, or if any part has terms and the search wasn't cut short. A date whose sites couldn't be equipped is left out.
- Among plans that cost the same, one that buys fewer pieces is preferred, counting spare ones. Next is one that moves or substitutes fewer, then one that uses fewer bought pieces, and last one whose sites use more pieces of old stock.
- A part that both models use is entered as new. A part's kind and model can't be changed.
- A set needs a radio of its own model and none of the other, and a new set can't list an old part.
- A substitution is one piece for one, of the same kind, and applies in every set that lists the part. A radio can only stand in for one of its own model.
- An installed site can't be changed or removed until its installation is undone. An installation takes new parts from stock too.
- Regions, parts, types of site and accounts can't be removed. To replace `admin`'s token, change `ADMIN_TOKEN` and restart every copy of the server.
- Money has two decimal places and one currency, and a price is at most 1,000,000. A holder has at most 1,000,000 of a part, and a set has at most 20 lines of up to 1,000 pieces.
- There's room for 100 regions, 500 accounts, 100 parts, 100 types of site, 200 substitutions, 20,000 sites, 2,000 open shipments and 200 saved plans. One more gets 409 `over_quota`.
- A sender is refused once it has as many open shipments as there's room left for. So one alone can have 1,000, and then the next 500. All orders count as one sender's.
