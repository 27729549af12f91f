# Notes

## Open questions
SPEC.md is a short brief. These are the choices that its owner is most likely to want changed.
- **Should a plan recommend a purchase whose saving can't be confirmed?** It does, if the purchase beats the best plan that was found without one. A `local` search may miss a better one, and five regions with a month of dates each are enough to need such a search. So rule 4 can fail there. On made-up rollouts of 20 regions and 400 sites, a longer search showed 2 of 34 purchases to be needless, and about half of the savings to be overstated. Both purchases gained under 1% of the plan's total. One other choice is to require a gain of 5% in a `local` plan, which would have dropped those two and nine others. The only sure one is to recommend none there. Either leaves planners with a dearer plan than one that's known.
- **Should a shipment's due date be trusted?** It is. A holder may say that a transfer is due sooner than its region's `transfer_days`, a planner may record an order after its last order day, and a shipment that's long overdue counts as arriving today. A plan then counts on those pieces. The other choice is to refuse such dates, and to leave out overdue shipments until they're given new ones.
- **Can the new model always be had in time?** A plan assumes so. It lists how many current parts each region needs and from when, but doesn't check their stock or lead times.
- **What does a purchase save?** Only the value of old stock that's no longer stranded, net of transfers and stand-ins. The new equipment that a site doesn't need isn't counted, or a plan would buy whole old sets whenever they were cheaper than new ones.
- **Are there pack sizes or minimum orders?** None are assumed, so a plan buys exactly the pieces that it uses.
- **Does a transfer's cost depend on the distance?** Here it doesn't. Each part has one cost for each piece that changes region, and each region has one number of days for a transfer to reach it.

## Rules that must always hold
1. Every site gets one complete, compatible set, of the model that its region is on that day.
2. A part that may stand in for another is never taken to work the other way round, or through a third part.
3. For each old part, stock plus the final purchase equals planned use plus leftovers, exactly, and no piece is promised twice.
4. A final purchase is recommended only if it saves more than it costs.
5. Nothing is ordered after its last order day, or counted on before it can arrive.
6. Recorded stock never goes below zero, and a shipment or an installation moves its pieces exactly once.
7. A warehouse or a contractor can't see or change another's stock, and only planners change what plans are made from.

## Other rules
- Days are in UTC. An order can still be placed on its last order day, and pieces that arrive on a site's day are in time.
- A site or a shipment that's overdue counts as due today.
- Sites on the changeover date get the new model, so all of a region's sites on one day get the same one. A region's `new_from` is null if all its waiting sites get old sets, and a region with no waiting sites isn't listed.
- Installing a new set doesn't mark a region as switched. Only a planner's `has_switched` does, and it doesn't stop an old installation from being recorded.
- Within a region, any holder's stock can serve any site, at no cost and with no delay. A central warehouse is a holder in a region that has no sites.
- A final purchase is delivered straight to the region that needs it.
- A plan's old stock includes shipments that are on their way. A plan reserves nothing and never changes.
- A region's `nearby_dates` are up to three working days on either side of its changeover. They allow for a purchase only if the plan has one, and a date whose sites couldn't be equipped is left out.
- Among plans that cost the same, one that buys fewer pieces is preferred, and then one that moves or substitutes fewer.
- A part that both models use is entered as new. A part's kind and model can't be changed.
- A set needs a radio of its own model and none of the other, and a new set can't list an old part.
- A substitution is one piece for one, of the same kind, and applies in every set that lists the part. A radio can only stand in for one of its own model.
- An installed site can't be changed or removed until its installation is undone. An installation takes new parts from stock too.
- Regions, parts, types of site and accounts can't be removed. To lock someone out, replace their token. For `admin`, that means changing `ADMIN_TOKEN` and restarting every copy of the server.
- Money has two decimal places and one currency, and a price is at most 1,000,000. A holder has at most 1,000,000 of a part, and a set has at most 20 lines of up to 1,000 pieces.
- There's room for 100 regions, 500 accounts, 100 parts, 100 types of site, 200 substitutions, 20,000 sites, 2,000 open shipments and 200 saved plans. One more gets 409 `over_quota`.
- A sender is refused once it has as many open shipments as there's room left for. So one alone can have 1,000, and then the next 500. All orders count as one sender's.
