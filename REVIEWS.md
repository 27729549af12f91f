# Reviews

## 2027-01-08, at 485e72e
**No bug found.** Several gaps that README.md and NOTES.md name could hurt a user, and are listed below.

### What was tried
All of it went through the built program, on Postgres.
- 1,609 small rollouts, with terms, stand-ins, shipments, overdue sites and earliest changeovers, against a separate planner that tries everything. Every total, saving, nearby date and refusal code agreed.
- 201 rollouts of up to 20 regions and 1,000 sites, each planned again with its own dates as earliest changeovers. None was refused or cost more.
- Over 110 of other shapes, up to 100 regions or 20,000 sites: a central warehouse, free transfers, up to 1,000 shipments, large packs and minimums. None was cut short or panicked, and the slowest took 47 s. slow/largest.sh wasn't run.
- Odd dates, prices, fields and page cursors, 40-character codes, a stranger, a holder on planners' routes and on another's records, and reused idempotency keys.
- 2,000 racing transfers, arrivals, cancellations, installations and undos, after which every piece was there once. Eight plans at once. A kill during a plan, and a restart.

### For the owner to decide
Each was seen, and the worst is first. Each starts from README.md's example, with only the changes given.

1. **A `local` plan can cost six times what it needs to.** README.md says that a better plan may exist, but the gap that it reports is a tenth.
   - Input: in place of north, 20 regions with 3 transfer days. Each holds just 10 of R1, and has a rooftop site on each of 2040-04-01 to 2040-04-10. The old set also takes 1 of an old cable C1 (60, `minimum_order` 200). B1 has `minimum_order` 5,000. An old bracket B0 (45, `minimum_order` 400) may stand in for B1. B0 and C1 have B1's lead time and last order day.
   - The plan buys nothing and strands all 200 radios, for a total of 180,000. Buying 400 of B0 and 200 of C1 uses them all, for 30,000. The program finds that if B1 can't be ordered at all.
2. **Two earliest changeovers that each get a plan can together get none,** though their regions share no old parts (NOTES.md's second question).
   - Input: add an old radio R0 (900, transfer cost 25), and a type of site whose sets are 1 of R0 or 1 of R2. South and east each have 33 such sites on 2040-04-01, and east holds 33 of R0.
   - With 2040-04-02 for south, the total is 905. North changes over on 2040-04-04, and buys brackets for 80 that save 900. Now give north that very date as its earliest. The reply is 409 `purchase_does_not_pay`, because south's 825 of transfers is counted against the brackets.
3. **An order that saves nothing is recommended if another order covers it,** since only the whole purchase has to pay. Add south, with 2040-04-02 and one site the day before. Its old set is one radio that nobody holds, and that can be ordered for 800. The plan buys that and north's brackets, for 880, and `saves` 900. All of the saving is the brackets'.
4. **One short site stops every region's plan** (NOTES.md's first question). Add south, with no stock, an overdue rooftop site and crews that are ready tomorrow. The reply is 409 `not_enough_old_parts`, and north gets no plan either.
5. **`purchase_does_not_pay` can name a part that can't be ordered, and never says which purchase it turned down.**
   - Input: B1 costs 450. The depot has just 2 of R1 and 2 of B0, an old bracket (30, transfer cost 5) that can't be ordered and may stand in for B1. The only sites are N1 and, in south on the same day, S1, whose old set has B0 in place of B1. Both regions have 2040-04-02.
   - The reply names `S1.B0`. The order that can be placed, and that leads to a plan, is 2 of B1 for north.
6. **A region that has changed over can be sent back to the old model.** After a `new` installation at N1, the next plan gives N2 to N4 old sets, unless a planner sets `has_switched`. And putting the region with just `transfer_days` and an earliest changeover, as README.md shows, clears `has_switched` without warning.
7. **A plan counts on pieces that won't be there.** An order for 2 of B1 that was due in 2020 counts as arriving today, so the plan buys none. And if B2 may stand in for B1 and the sites start tomorrow, the plan asks for B2 in three days, even with a lead time of 365.
8. **Planning again between two orders buys too much.** Remove N4, give B1 a minimum of 4, and add south, with 1 of R1 and two rooftop sites. The plan orders 2 for each region. Once north's order is recorded, the next plan buys 4 more, and strands 2.

## 2027-01-08, at a70008e
**No bug found.** This review looked where the one above didn't, and adds five gaps to its list.

### What was tried
All of it went through the built program, on Postgres.
- 483 plans for up to 14 regions, 309 of them `local`, with free parts, stranded values from nothing to twice the price, and up to 990 pieces on a line. A separate program priced each again, and then with each other date for one region, and with one pack more or fewer. Every total agreed, and nothing did better.
- 94 rollouts of up to 30 regions, whose stock was built to fit known dates. Each got a total of 0, with no purchase.
- 80 plans carried out through the routes, from their orders and transfers to the last installation. The stock that remained was just the plan's leftovers. Planning again once all the shipments were recorded never bought more or cost more.
- An upgrade from the build before earliest changeovers (fd76208), with both builds on one database. Its saved plan read the same. 84 rollouts got the same plans, in the same time overall, and the same again with dates that should have no effect.
- Two copies of the server: ten batches of 2,000 sites at once, races for the last room for sites and plans, a site moved or removed as it's installed, one idempotency key at both, and a replaced token. Of 30 plans for 20,000 sites at once, 18 got 503 because their saves conflicted, and left nothing behind. Twelve at once were all saved.
- Database connections cut during a plan, and a caller that hangs up. Both plans were saved.
- 141 rollouts of up to 50 regions and about 5,000 sites, with the odd prices above. None was cut short or panicked. A plan of 10 MB, with every holder at the highest stock and price, was saved and read back.
- slow/largest.sh passes. On a busy machine its plans took 4, 12 and 13 minutes, and the route's time limit is 15.

### For the owner to decide
Each was seen, and the worst is first. Each starts from README.md's example, with only the changes given, unless it says otherwise.

9. **A planner who's locked out can keep a planner's access.** NOTES.md says to replace their token, but any planner can get a token for another account.
   - Input: add the planners `pat` and `sam`. Pat calls `POST /accounts/sam/token`, and then the admin replaces Pat's token.
   - Pat's own token gets 401, but the other still works, and Pat's next plan is `made_by` Sam. No route shows who asked for a token.
10. **One overdue site can strand all of a region's stock, and the plan doesn't say why.** With no B1 at the depot, the plan buys 6 and uses all three radios, for a total of 240. Now move N1 to 2020-01-01. It counts as due today, which is too soon for an order, so north changes over today and the total is 2,700. No nearby date is listed, so nothing shows that a new date for N1 would save 2,460.
11. **Stock that's been written off can go unused, even in complete sets,** since the new equipment that it would save isn't counted. Give R1 and B1 a `stranded_value` of 0. The plan gives all four sites new sets, for a total of 0. The depot's two complete old sets would have saved 2,620 of new parts.
12. **A plan can break an earliest changeover that was set before its `made_at`.** That's when it was saved, and nothing gives the time at which its rollout was read.
    - Input: a rollout of 20 regions whose plan takes several seconds. A second after `POST /plans`, a region was given 2027-08-06, and got 204.
    - The plan's `made_at` was six seconds after that, and the region's `new_from` was 2027-07-27. On the largest rollouts the search takes minutes.
13. **Terms on parts that no set lists can make a small plan slow.**
    - Input: in place of north, 100 regions with 3 transfer days. Each holds just 1 of R1, and has rooftop sites on 2040-04-01 and 2040-04-02. B1 has `pack_size` 5, and its last order day has passed.
    - That takes 4 s. With 96 more old cables (10, `pack_size` 10, last order day 2040-01-31) that nobody holds or needs, it takes 54 s, for the same total.
