# Using Up the Old Model

This HTTP service helps a telecom replace one radio model with another partway through a rollout, so that little old stock is stranded. Planners enter regions, parts, site dates and the set of parts that a site takes for each model. Warehouses and contractors, who are called holders, record what they hold, send and install.

A plan gives each region a date to change over to the new model, with the transfers and the final purchase of old parts that go with it. It looks for the lowest total of four costs: old stock that's left over, transfers, new parts that stand in for old ones, and the purchase. NOTES.md has the finer rules and the quotas.

## Making a plan
You need Stet, curl and Postgres 14 or later. These commands start the service on a development database, and wait until it answers.

    stet build
    export ADMIN_TOKEN=$(openssl rand -hex 16)
    kit/bin/with-database tmp/main 2> server.log &
    curl -s --retry 60 --retry-delay 1 --retry-connrefused 127.0.0.1:8080/healthz

`ADMIN_TOKEN` signs in the first planner, `admin`. For a real database, set `DATABASE_URL` and run the program by itself. `HOST` and `PORT` say where it listens, and `HOSTS` lists the names that it answers to.

In this example, four sites are waiting, and a depot has three old radios but brackets for only two of them.

    call() { curl -sS -X "$2" "127.0.0.1:8080$3" -H "Authorization: Bearer $1" ${4:+--json} ${4:+"$4"}; }
    admin() { call "$ADMIN_TOKEN" "$@"; }
    admin PUT /regions/north '{"transfer_days": 3}'
    admin PUT /parts/R1 '{"kind": "radio", "model": "old", "price": 900, "transfer_cost": 25}'
    admin PUT /parts/B1 '{"kind": "bracket", "model": "old", "price": 40, "lead_days": 14, "last_order_day": "2040-01-31"}'
    admin PUT /parts/R2 '{"kind": "radio", "model": "new", "price": 1200}'
    admin PUT /parts/B2 '{"kind": "bracket", "model": "new", "price": 55}'
    admin PUT /site-types/rooftop '{
      "old_set": [{"part": "R1", "quantity": 1}, {"part": "B1", "quantity": 2}],
      "new_set": [{"part": "R2", "quantity": 1}, {"part": "B2", "quantity": 2}]}'
    for n in 1 2 3 4; do
      admin POST /sites '{"sites": [{"code": "N'$n'", "region": "north", "site_type": "rooftop", "planned_on": "2040-04-0'$n'"}]}'
    done
    admin POST /accounts '{"name": "depot", "role": "warehouse", "region": "north"}'
    depot=$(admin POST /accounts/depot/token | cut -d'"' -f4)
    call "$depot" PUT /stock/R1 '{"quantity": 3}'
    call "$depot" PUT /stock/B1 '{"quantity": 4}'
    admin POST /plans

The plan changes over on 2040-04-04, and buys two brackets for 80.00, which saves 900.00.

## Reading and acting on a plan
A plan is saved as it was made, and it reserves nothing. Its fields tell you what to do.

- `changeovers` gives each region's `new_from`. Sites get new sets from that day, or all get old sets if it's null. The region's `nearby_dates` show the total if it changed over up to three working days sooner or later. Once a region takes no more old sets, put it with `has_switched` true, since installing a new set doesn't do that.
- `final_purchase` is null, or has the `orders` to place, with their `cost` and what they save on the other three costs, as `saves`. Place each by its `order_by`, and record it with `POST /orders`. Only the whole purchase has to pay, so one order may not pay by itself.
- `transfers` says what each holder should send to another region by `send_by`. The holder records that with `POST /transfers`.
- `new_parts` lists the new pieces that each region needs, and from when. Getting them is up to you, since a plan doesn't check their stock or lead times.
- `balances`, `leftovers` and `costs` show where the old stock ends up, and `search` says how good the plan is.

`GET /plans/:id/sites` shows each site's set, and where each piece comes from. As holders record arrivals and installations, plan again. Three things can mislead the next plan.

- **Give an overdue site a real date before planning.** It counts as due today, and so can force its whole region to change over today.
- **Record all of a plan's orders before planning again.** Recorded orders don't count toward a minimum, so a plan that's made halfway can buy the whole minimum again.
- **Cancel a shipment that won't come.** A plan trusts due dates, and counts an overdue shipment as arriving today, so it can hide a purchase that's needed.

## Routes
| Route | Who may call it | What it takes or does |
|-|-|-|
| `POST /accounts` | A planner | It takes a `name`, a `role` (`planner`, `warehouse` or `contractor`) and a holder's `region`. |
| `POST /accounts/:name/token` | `admin` | It returns a new token and ends that account's last one, which is how to lock someone out. |
| `PUT /regions/:code` | A planner | It takes the `transfer_days` to reach the region, and optionally `has_switched` and `earliest_changeover`. |
| `PUT /parts/:code` | A planner | It takes a `kind` (`radio`, `bracket`, `cable` or `other`), a `model` (`old` or `new`) and a `price`. The next section has an old part's other fields. |
| `PUT /site-types/:code` | A planner | It takes an `old_set` and a `new_set`. |
| `PUT`, `DELETE /substitutions/:part/for/:other` | A planner | It lets one part stand in for another, in that direction, or stops that. |
| `POST /sites`, `DELETE /sites/:code` | A planner | It adds or replaces up to 2,000 `sites`, or removes one. |
| `PUT /stock/:part` | A holder | It takes the `quantity` that they've counted. |
| `POST /transfers` | A holder | It sends their own stock, and takes a `receiver`, `part`, `quantity` and `due_on`. |
| `POST /orders` | A planner | It records an order with the same fields, whatever the part's terms are. |
| `POST /shipments/:id/arrival` | Its receiver | It adds a transfer or an order to their stock. |
| `DELETE /shipments/:id` | Its sender, or a planner | It cancels the shipment, and a transfer goes back to its sender. |
| `POST /sites/:code/installation` | A holder in its region | It takes a `model`, and `pieces` (`part`, `quantity`, `in_place_of`) if there were stand-ins. The set leaves their stock. |
| `DELETE /sites/:code/installation` | Its installer, or a planner | It undoes a mistaken record. |
| `POST /plans`, `DELETE /plans/:id` | A planner | It makes and saves a plan, or removes one. |
| `GET /plans`, `/plans/:id`, `/plans/:id/sites?region=`, `/parts` | A planner | They show plans and parts. |
| `GET /stock`, `/shipments`, `/installations` | Any account | A holder sees only their own. |
| `GET /regions`, `/accounts`, `/site-types`, `/substitutions`, `/sites?region=&is_installed=` | Any account | They list what planners entered. |

Long lists come in pages, so pass a reply's `next` as `?after=`. A write that's retried with the same `Idempotency-Key` header is done once, except that asking for a plan or a token always makes another. Earlier versions let any planner get any account's token, and those tokens still work, so replace each that's in doubt.

## Old parts and the supplier's terms
An old part may have a `transfer_cost` and `lead_days`, which are otherwise 0. It can be ordered only if it has a `last_order_day`. Its `stranded_value` is what's lost on each piece that's left over, and is otherwise its price. Stock with a value of 0 is used where a region's own complete sets cover a whole day's sites, but isn't by itself worth a transfer, a substitution or a purchase, even a free one. To have it moved or completed, give it a value.

It may also have two terms. With a `pack_size`, from 1 to 10,000, each region's order is whole packs. With a `minimum_order`, up to 100,000, a plan buys none of the part, or at least that many pieces over all regions together.

An order's `spare` is how many of its pieces no site uses. Each is paid for, and also counts as a leftover with a null `holder`. So with a pack size of 5 for B1, the example orders five brackets for 200.00, three are spare, and it saves 780.00.

## When crews aren't ready
A region's `earliest_changeover` is the first day that its crews can install the new model, so its sites before then get old sets. Putting the region without that date clears it. If no plan can keep the dates, `POST /plans` gets 409 and saves nothing for any region.

- `not_enough_old_parts` means that those sites can't all get old sets in time, whatever is sent or bought. In the example, 2040-04-05 would need a fourth old radio.
- `purchase_does_not_pay` means that they need a purchase, and none was found that saves more than it costs, or the search was cut short. The saving is measured with the dates that add to the shortage set aside, so the purchase has to make up for all that they cost, such as the transfers that they force.

The reply's `field` names the first site and part that are short, as in `N4.R1`, and its message says how many the region lacks. Move the sites or the date, or get the pieces and record them with `POST /orders`, and plan again. There may be other shortages after it.

## How good a plan is, and how long it takes
A plan's `search` is one of three words.

- `exhaustive` means that no allowed combination of dates, and no purchase within the terms, costs less. That's usual up to 200,000 combinations, though terms can make it too slow to confirm.
- `local` means that no one region has a better date. With terms, that's with the same orders, and no one pack more or fewer does better, nor does rounding up the plan without terms.
- `cut_short` means that the search ran out of effort. The plan is workable, but it recommends no purchase.

Take a `local` plan's saving as an estimate. On made-up rollouts, a far longer search found totals up to a tenth lower. At 20 regions and 400 sites, it showed that 2 of 34 purchases were needless, and that about half of the savings were overstated. So doubt a purchase that gains only a few percent of the total. A `local` plan can also miss a purchase that pays, such as a stand-in whose packs would fit better, so making a part impossible to order sometimes gives a cheaper plan.

**`POST /plans` has a limit of 15 minutes,** so allow that long in any proxy. These times were measured on a machine with four cores, and the largest plans took up to 550 MB.

| Rollout | Without terms | With terms | With terms and earliest changeovers |
|-|-|-|-|
| 20 regions and 5,000 sites, with 4 lines in a set and terms on 4 parts | 19 seconds | 27 seconds | 26 seconds |
| The largest: 100 regions and 20,000 sites, with 20 lines in a set and terms on 57 parts | 3.3 minutes | 9 minutes | 13.3 minutes |

The last of those is near the limit, and could pass it on a slower or busier machine.

## What's proved, and what's only tested
The proofs start from the rollout as it was read from the database, and end before the plan is written as JSON. They take shipments' due dates and the supply of new parts on trust.

**These rules are checked on every plan,** by a check that's proved to enforce them. A plan that failed it would get a 500, and wouldn't be saved.
- Every waiting site gets exactly one complete set, of its region's model on that day. Each stand-in was allowed for that very part, in that direction. An installation's set gets the same check.
- Unless a region has switched, none of its sites gets a new set before its earliest changeover.
- No more is taken from a holder's stock or a shipment than it has, and each old piece can reach its site in time.
- Nothing is bought after its last order day. Each order is whole packs, none is wholly spare, and each bought part reaches its minimum.

**These are proved** of every plan that passes that check.
- For each old part, stock plus purchases equals use plus leftovers, and each of the four costs is the sum for its pieces.
- A final purchase is recommended only if it saves more than it costs. The saving is how much less goes on the other three costs than in another plan, which buys nothing and equips every site in time. That plan isn't proved to be a good one, or to keep the earliest changeovers.
- The orders and transfers bring each region just what its sites take from them, plus the spare pieces. They're in time even if each is left to its deadline, and no deadline is before the plan's day.
- The changeovers, new parts and leftovers agree with the sites' sets. The orders, transfers and leftovers add up to their costs, and the orders and leftovers to the balances.

The checks on sets and substitutions are proved to accept just those whose parts go together as NOTES.md says. If they've passed, a complete set has a radio and none of the other model, and each stand-in is of the kind that it replaces. The compiler ensures that a token is made only after the check for `admin`.

**The rest is only tested.**
- Small rollouts are compared with a plain planner that tries everything. That tests whether the search finds the cheapest plan, and so whether a purchase is missed or needless. It also tests ties, stand-ins, nearby dates, refusals, which plan a saving is measured from, and what `local` promises.
- Generated plans are followed day by day, to test that each holder has what it's asked to send.
- Generated rollouts are entered through the routes, to test reading them from the database, and saving and showing their plans.
- Generated stock movements are compared with a plain ledger, singly and racing, and each kind is retried through crashes and lost replies.
- Other tests cover who may see and change what, including the check for `admin`, as well as tokens, quotas, `has_switched`, and that the routes save only the sets and substitutions that pass their checks.

To run the checks, use `stet prove --thorough` and `stet test --thorough --scripts`. The scripts in test/ check plans of up to 20,000 sites through the built program, and slow/largest.sh, which is run by hand, checks the largest.
