# Using Up the Old Model

An HTTP service that chooses when each rollout region should switch to new equipment, so that little old stock is stranded. It keeps its data in Postgres.

Planners enter regions, parts, compatible sets, substitutions and site dates. Warehouses and contractors ("holders") record what they hold, send and install. A plan gives each region a changeover date, with the transfers and the final purchase that go with it. It looks for the lowest total of four costs: the value of old stock left over, transfers, new parts that stand in for old ones, and the purchase. NOTES.md has the assumptions.

## Running it
Postgres 14 or later has to be installed.

    stet build
    export ADMIN_TOKEN=$(openssl rand -hex 16)
    kit/bin/with-database tmp/main &

That serves http://127.0.0.1:8080 from a development database. For a real one, set `DATABASE_URL` and run the program by itself. `HOST` and `PORT` say where it listens, and `HOSTS` lists the names that it answers to. `ADMIN_TOKEN` signs in the first planner, `admin`.

Here three old radios have brackets for only two sites:

    call() { curl -sS -X "$2" "127.0.0.1:8080$3" -H "Authorization: Bearer $1" ${4:+--json} ${4:+"$4"}; }
    plan() { call "$ADMIN_TOKEN" "$@"; }
    plan PUT /regions/north '{"transfer_days": 3}'
    plan PUT /parts/R1 '{"kind": "radio", "model": "old", "price": 900, "transfer_cost": 25}'
    plan PUT /parts/B1 '{"kind": "bracket", "model": "old", "price": 40, "lead_days": 14, "last_order_day": "2040-01-31"}'
    plan PUT /parts/R2 '{"kind": "radio", "model": "new", "price": 1200}'
    plan PUT /parts/B2 '{"kind": "bracket", "model": "new", "price": 55}'
    plan PUT /site-types/rooftop '{
      "old_set": [{"part": "R1", "quantity": 1}, {"part": "B1", "quantity": 2}],
      "new_set": [{"part": "R2", "quantity": 1}, {"part": "B2", "quantity": 2}]}'
    for n in 1 2 3 4; do
      plan POST /sites '{"sites": [{"code": "N'$n'", "region": "north", "site_type": "rooftop", "planned_on": "2040-04-0'$n'"}]}'
    done
    plan POST /accounts '{"name": "depot", "role": "warehouse", "region": "north"}'
    depot=$(plan POST /accounts/depot/token | cut -d'"' -f4)
    call "$depot" PUT /stock/R1 '{"quantity": 3}'
    call "$depot" PUT /stock/B1 '{"quantity": 4}'
    plan POST /plans

The plan changes over on 2040-04-04, and buys two brackets for 80.00, which saves 900.00.

## The supplier's terms
An old part may have two terms, and every order that a plan recommends can be placed as written.
- `pack_size`, from 1 to 10,000 (else 1). Each region's order is whole packs. It goes straight to that region, and a plan never sends bought pieces onward, though it may send the stock that they free.
- `minimum_order`, from 0 to 100,000 (else 0). A plan buys none of the part, or at least that many pieces over all regions together. Recorded orders don't count toward it.

An order's `spare` is how many of its `quantity` no site uses, which is never all of them. A spare piece counts twice: it's paid for, and it's a leftover at its stranded value, in `balances`, `costs` and `saves`. In `leftovers` it has its order's `region`, and its `holder` is null. So with `"pack_size": 5` for B1, the plan above orders five brackets for 200.00, three are spare, and it saves 780.00.

Dates, transfers, stand-ins and packs are chosen together. A plan may round down, skip a part, buy in one region and send its stock to another, or change over later to finish a pack.

**A part that isn't worth ordering doesn't keep a plan from buying its stand-in.** Call a part wasteful if the plan without terms would buy less than its minimum, or so little that its orders would be mostly spare. If any is, a `local` search also tries leaving parts out in all regions at once, singly and together, while their stand-ins and the rest of each set may be bought. It tries that at the dates of the plan without terms, and then moves the dates, in case a few sites can't take the stand-in. The plan costs no more than the cheapest of those trials, with its orders rounded up.

It can still miss:
- A stand-in that pays only with fewer packs, or only after several regions have moved their dates together. Trials are compared with their orders rounded up, and dates move one region at a time.
- A better choice of parts where none is wasteful, as when a stand-in's packs would just fit better.
- The trials that it has no effort left for. They get a few seconds, which may not be enough for a large rollout with many parts that have terms. The plan is still `local`.

So making a part impossible to order can still sometimes lead to a cheaper `local` plan.

## Written-off stock
Among plans that are otherwise equal, the one whose sites use more pieces of old stock is preferred. So stock with a `stranded_value` of 0 is used as far as a region's own complete sets cover its sites, a whole day at a time. That's the last tie-break (NOTES.md has the others), and no cost is counted differently, so using written-off stock isn't by itself worth a transfer, a substitution or a purchase, even a free one. To have it moved or completed, give it a stranded value, such as the new equipment that it saves.

## When crews are ready
A region's `earliest_changeover` is the first day that its crews can install the new model. A plan's `new_from` for it is on or after that date, or null, so its sites before then get old sets. Dates, transfers, stand-ins and packs are still chosen together, so another region may change over sooner and send its stock.

    plan PUT /regions/north '{"transfer_days": 3, "earliest_changeover": "2040-04-03"}'

Left out or null, there's none, so putting a region without it clears it. `has_switched` is different: left out, it keeps what's stored, only `false` clears it, and null gets 400. A date that's today or past has no effect, and nor does one on a region that `has_switched`. An installation records what really happened, so it ignores the date.

**A date can leave no plan to give.** `POST /plans` then gets 409 and saves nothing, with one of these codes:
- `not_enough_old_parts`: the sites before the dates can't all get old sets in time, whatever is sent or bought. Above, 2040-04-05 would need a fourth old radio.
- `purchase_does_not_pay`: they can only with a purchase, and none was found that saves more than it costs, or the search was cut short. No plan keeps the dates without buying, so `saves` is measured from the best plan that buys nothing and sets aside just the dates that add to the shortage. Above, 2040-04-04 needs the two brackets, which still save 900.00, so it's refused only if they cost 450 or more each.

A date adds to the shortage if, with nothing bought, lifting it alone would leave fewer pieces missing. Every other date is kept, so what it costs isn't held against the purchase. **The purchase still has to make up for all that the dates which are set aside cost,** such as the transfers that they force. That includes a region that isn't short itself, if its sites take stock that a short one could use.

The reply's `field` names the first site and part that are short, as in `N4.R1`, and its message says how many that site's region lacks. For `not_enough_old_parts`, that leaves out any that a final purchase could bring. There may be other shortages after it, and where regions or stand-ins share stock, the same part may be named again. Move the sites or the date, or get the pieces and record them by `POST /orders`, and plan again.

## Routes
| Route | Who | What it takes or does |
|-|-|-|
| `POST /accounts` | planner | `name`, `role` (`planner`, `warehouse` or `contractor`), and a holder's `region` |
| `POST /accounts/:name/token` | `admin` | Returns a new token, and ends the last. Anyone else gets 403, even for their own name. `admin`'s own gets 409, since its only token is `ADMIN_TOKEN` |
| `PUT /regions/:code` | planner | `transfer_days` to reach it, `has_switched` once it takes no more old sets (else as it was, or false for a new region), and its `earliest_changeover` if it has one |
| `PUT /parts/:code` | planner | `kind` (`radio`, `bracket`, `cable` or `other`), `model` (`old` or `new`) and `price`. An old part may have a `stranded_value` (else its price), a `transfer_cost` and `lead_days` (else 0), a `last_order_day` (else it can't be ordered), and a `pack_size` and a `minimum_order` |
| `PUT /site-types/:code` | planner | `old_set` and `new_set`, the compatible combination for each model |
| `PUT`, `DELETE /substitutions/:part/for/:other` | planner | Lets one part stand in for another, in that direction |
| `POST /sites`, `DELETE /sites/:code` | planner | Adds or replaces up to 2,000 `sites`, or removes one |
| `PUT /stock/:part` | holder | The `quantity` that they've counted |
| `POST /transfers` | holder | Sends their own stock: `receiver`, `part`, `quantity`, `due_on` |
| `POST /orders` | planner | Records an order placed with the supplier, with the same fields. It ignores the part's terms |
| `POST /shipments/:id/arrival` | its receiver | Adds a transfer or an order to their stock |
| `DELETE /shipments/:id` | its sender, or a planner | Cancels it. A transfer goes back to its sender |
| `POST /sites/:code/installation` | a holder in its region | `model`, and `pieces` (`part`, `quantity`, `in_place_of`) if there were stand-ins. Takes them from stock |
| `DELETE /sites/:code/installation` | its installer, or a planner | Undoes a mistaken record |
| `POST /plans`, `DELETE /plans/:id` | planner | Makes and saves a plan, or removes one |
| `GET /plans`, `/plans/:id`, `/plans/:id/sites?region=`, `/parts` | planner | `/plans/:id/sites` has each site's set, and where each piece comes from |
| `GET /stock`, `/shipments`, `/installations` | any account | A holder sees only their own |
| `GET /regions`, `/accounts`, `/site-types`, `/substitutions`, `/sites?region=&is_installed=` | any account | |

**To lock someone out, `admin` replaces their token.** That ends only that account's. Earlier versions let any planner get a token for any account, and those tokens keep working, so replace every one that's in doubt.

Long lists come in pages: pass a reply's `next` as `?after=`. A write that's retried with the same `Idempotency-Key` header is done once, except that making a plan or a token always makes another.

A plan has `changeovers` (with the total cost at nearby dates), `transfers`, `final_purchase`, `new_parts`, `balances`, `leftovers` and `costs`. Its `search` says how good it is, among the dates that are allowed:
- `exhaustive`: no combination of dates, and no purchase within the terms, costs less. That's usual up to 200,000 combinations of dates, though with terms it can take too long to confirm, and the plan is then `local`.
- `local`: no one region has a better date. With terms, that's with the same orders, and also no one pack more or fewer does better at the same dates, and the plan never costs more than the one without terms would, rounded up to meet them. A better combination may exist. On made-up rollouts of 10 to 100 regions, a far longer search found totals up to a tenth lower. It searches harder without a purchase before it recommends one, but take the saving as an estimate. If a purchase gains only a few percent of the plan's total, dates that it missed may do as well without buying. At 20 regions and 400 sites, a longer search showed 2 of 34 purchases to be needless, and about half of the savings to be overstated.
- `cut_short`: the search ran out of effort. The plan is still workable, but it recommends no purchase.

Nearby dates leave out those before the region's earliest changeover. Each total at a nearby date is that of a workable plan within the terms, and in an `exhaustive` plan it's the cheapest at those dates. If no part has terms and the plan buys nothing, those totals leave out a purchase too.

**Cancel a shipment that won't come.** Plans trust due dates, and count an overdue shipment as arriving today, so one that's left open can hide a purchase that's needed.

A plan for 20 regions and 5,000 sites takes about 10 seconds, or 15 with terms on four parts. If every set has 20 lines, it's 30 and 40. The largest that the quotas allow takes about three minutes and 450 MB, or seven minutes and 550 MB with terms on 57 parts. With an earliest changeover in every region too, those are four and ten minutes, so allow for that in any proxy.

## What's proved, and what's tested
The checks and proofs of a plan start from the rollout as it was read from the database, and end before the plan is written as JSON. They take two things on trust:
- Every open shipment arrives when it's due, or today if it's overdue. It counts as its receiver's stock.
- New parts can be had whenever they're needed, even as stand-ins. Their stock and lead times aren't looked at.

**Checked on every plan,** by a check that's proved to enforce these. A plan that failed it would get a 500, and wouldn't be saved.
- Every site that isn't installed yet gets exactly one complete set, of its region's model on that day. Each stand-in was allowed for that very part, in that direction. Installations go through the same check of their set.
- Unless a region has switched, its `new_from` isn't before its earliest changeover, and none of its sites gets a new set before then.
- No more is taken from a holder's stock or a shipment than it has.
- Each old piece can reach its site in time, and nothing is bought once its last order day has passed.
- Each order is whole packs, each bought part's orders together reach its minimum, and no order is wholly spare.

**Proved** of every plan that passes that check:
- For each old part, stock plus purchases equals use plus leftovers, with each figure counted from the pieces themselves. Spare pieces are in both the purchases and the leftovers.
- The costs of leftovers, transfers, stand-ins and the purchase are each the sum for their pieces, spare ones included.
- A final purchase is recommended only if it saves more than it costs. That's all its orders together, so one of them may not pay by itself.
- `saves` is how much less goes on leftovers, transfers and stand-ins than in another plan, which buys nothing and equips every site in time. That other plan isn't proved to be a good one, or to keep the earliest changeovers.
- The orders and transfers bring each region just the pieces that its sites take from them, plus each order's `spare`. They're in time even if each is left to its deadline. No deadline is before the plan's day, and no order's is after its last order day.
- `new_parts` lists just the new pieces that each region's sites take, with a date no later than they're first needed.
- The leftovers are what each holder has, less what the sites take from it, and each region's spare pieces. The orders, transfers and leftovers add up to their lines in `costs`, and the orders and leftovers to the `balances`.
- Every region with a site to install has a changeover, whose date and counts agree with its sites' models. Each site's set shows its day, and each piece's source and holder.

**Proved** of the checks on what planners enter:
- A set passes exactly when its parts exist, none is listed twice, it has a radio of its own model and none of the other, and it lists no old part if it's a new set.
- A substitution passes exactly when it's between two parts of one kind, which for radios are of one model too.
- If those have passed, a complete set has a radio and none of the other model, and each stand-in is of the kind that it replaces.

**Enforced by the compiler:** the code that makes a token can't be called until its caller has passed the check for `admin`. That check itself is only tested.

**Only tested:**
- That the search finds the cheapest plan. So it's only tested that a purchase is recommended when it does pay, and that no plan without one would do as well. Small rollouts, with and without terms and earliest changeovers, are compared with a plain planner that tries everything, after both exhaustive and local searches. For a `local` plan neither is certain. Needless purchases have been seen, and so have missed ones.
- What `local` promises about one region's date, one pack and the rounded-up plan, the order of ties, and that a search that runs out of effort keeps the best combination that it reached.
- That a wasteful part's stand-in is bought. On made-up rollouts where regions hold only radios, a `local` plan is compared with the cheapest choice of one part for each line of the set.
- Which nearby dates are listed, and their totals, against the same planner.
- With earliest changeovers, that a plan is refused only for the two reasons under "When crews are ready", and that a saving is measured from a plan that keeps the dates whenever there's one without a purchase, and otherwise from one that sets aside just those that add to the shortage. Both are against the same planner. A date in a region that shares no old parts is tested to change no purchase, saving or refusal. A local search may miss a purchase that pays, and so refuse needlessly. It's also tested that recording an order for what each refusal names leads to a plan, though the supplier may no longer sell that part.
- That a holder has enough on the day for all that it's asked to send, by following generated plans day by day.
- Reading a rollout from the database, and saving and showing its plan. Generated rollouts are entered through the routes, and have to get the plan that they get without a database.
- That a region stays switched until a planner puts `has_switched` as false, with generated puts and racing ones.
- That the routes save only sets and substitutions that pass their checks, and that a part's kind and model don't change afterward.
- That pieces are neither made nor lost between stock, shipments and installations. Generated actions are compared with a plain ledger, one at a time and racing, and each kind of move is retried through crashes and lost replies. The database also refuses negative stock.
- That one sender can't take all the room for shipments, and that a plan there's no room for is refused before its search.
- Who may see and change what, that only an account's latest token works, that someone who's locked out has no other, and that no reply to one holder depends on another's stock count.

test/large_rollout.py checks a plan for 20,000 sites through the built program. test/rollout_with_terms.sh does that for 5,000 sites with terms, test/rollout_with_earliest_changeovers.sh with earliest changeovers, and slow/largest.sh at the largest size, with neither, with terms and with both.
