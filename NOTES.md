# Notes

## Open questions
SPEC.md is a short brief. These are the choices that its owner is most likely to want changed.
- **Can the new model always be had in time?** A plan assumes so. It lists how many current parts each region needs and from when, but doesn't check their stock or lead times.
- **What does a purchase save?** Only the value of old stock that's no longer stranded, net of transfers and stand-ins. The new equipment that a site doesn't need isn't counted, or a plan would buy whole old sets whenever they were cheaper than new ones.
- **Are there pack sizes or minimum orders?** None are assumed, so a plan buys exactly the pieces that it uses.
- **Does a transfer's cost depend on the distance?** Here it doesn't. Each part has one cost for each piece that changes region, and each region has one number of days for a transfer to reach it.

## Rules that must always hold
1. Every site gets one complete, compatible set, of the model that its region is on that day.
2. A part that may stand in for another is never taken to work the other way round, or through a third part.
3. For each old part, stock plus the final purchase equals planned use plus leftovers, exactly, and no piece is promised twice.
4. A final purchase is recommended only if it saves more than it costs.
5. Nothing is ordered after its last order day, or counted on before it can arrive.
6. Recorded stock never goes below zero, and a shipment or an installation moves its pieces exactly once.
7. A warehouse or a contractor can't see or change another's stock, and only planners change what plans are made from.
