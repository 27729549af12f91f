# Reviews

## 2027-01-08, at 485e72e
**No bug found.** Several gaps that README.md and NOTES.md name could hurt a user, and are listed below.

### What was tried
All of it went through the built program, on Postgres.
- 1,609 small rollouts, with terms, stand-ins, shipments, overdue sites and earliest changeovers, against a separate planner that tries everything. Every total, saving, nearby date and refusal code agreed.
- 201 rollouts of up to 20 regions and 1,000 sites, each planned again with its own dates as earliest changeovers. None was refused or cost more.
- Over 110 of other shapes, up to 100 regions or 20,000 sites: a central warehouse, free transfers, up to 1,000 shipments, large packs and minimums. None was cut short or panicked, and the slowest took 47 s. slow/largest.sh wasn't run.
- Odd dates, prices, fields and page cursors, 40-character codes, a stranger, a holder on planners' routes and on another's records, and reused idempotency keys.
- 2,000 racing transfers, arrivals, cancellations, installations and undos, after which every piece was there once. Eight plans at once. A kill during a plan, and a restart.

### For the owner to decide
Each was seen, and the worst is first. Each starts from README.md's example, with only the changes given.

1. **A `local` plan can cost six times what it needs to.** README.md says that a better plan may exist, but the gap that it reports is a tenth.
   - Input: in place of north, 20 regions with 3 transfer days. Each holds just 10 of R1, and has a rooftop site on each of 2040-04-01 to 2040-04-10. The old set also takes 1 of an old cable C1 (60, `minimum_order` 200). B1 has `minimum_order` 5,000. An old bracket B0 (45, `minimum_order` 400) may stand in for B1. B0 and C1 have B1's lead time and last order day.
   - The plan buys nothing and strands all 200 radios, for a total of 180,000. Buying 400 of B0 and 200 of C1 uses them all, for 30,000. The program finds that if B1 can't be ordered at all.
2. **Two earliest changeovers that each get a plan can together get none,** though their regions share no old parts (NOTES.md's second question).
   - Input: add an old radio R0 (900, transfer cost 25), and a type of site whose sets are 1 of R0 or 1 of R2. South and east each have 33 such sites on 2040-04-01, and east holds 33 of R0.
   - With 2040-04-02 for south, the total is 905. North changes over on 2040-04-04, and buys brackets for 80 that save 900. Now give north that very date as its earliest. The reply is 409 `purchase_does_not_pay`, because south's 825 of transfers is counted against the brackets.
3. **An order that saves nothing is recommended if another order covers it,** since only the whole purchase has to pay. Add south, with 2040-04-02 and one site the day before. Its old set is one radio that nobody holds, and that can be ordered for 800. The plan buys that and north's brackets, for 880, and `saves` 900. All of the saving is the brackets'.
4. **One short site stops every region's plan** (NOTES.md's first question). Add south, with no stock, an overdue rooftop site and crews that are ready tomorrow. The reply is 409 `not_enough_old_parts`, and north gets no plan either.
5. **`purchase_does_not_pay` can name a part that can't be ordered, and never says which purchase it turned down.**
   - Input: B1 costs 450. The depot has just 2 of R1 and 2 of B0, an old bracket (30, transfer cost 5) that can't be ordered and may stand in for B1. The only sites are N1 and, in south on the same day, S1, whose old set has B0 in place of B1. Both regions have 2040-04-02.
   - The reply names `S1.B0`. The order that can be placed, and that leads to a plan, is 2 of B1 for north.
6. **A region that has changed over can be sent back to the old model.** After a `new` installation at N1, the next plan gives N2 to N4 old sets, unless a planner sets `has_switched`. And putting the region with just `transfer_days` and an earliest changeover, as README.md shows, clears `has_switched` without warning.
7. **A plan counts on pieces that won't be there.** An order for 2 of B1 that was due in 2020 counts as arriving today, so the plan buys none. And if B2 may stand in for B1 and the sites start tomorrow, the plan asks for B2 in three days, even with a lead time of 365.
8. **Planning again between two orders buys too much.** Remove N4, give B1 a minimum of 4, and add south, with 1 of R1 and two rooftop sites. The plan orders 2 for each region. Once north's order is recorded, the next plan buys 4 more, and strands 2.
