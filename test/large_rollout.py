#!/usr/bin/env python3
"""Gives the built program a large rollout, asks for a plan, and checks that plan from outside.

Its sets are short, so that it's quick. The options give it another size, as in slow/largest.sh.
"""
import argparse, collections, datetime, decimal, http.client, json, math, os, random, subprocess, time

parser = argparse.ArgumentParser(description=__doc__)
parser.add_argument("--regions", type=int, default=100)
parser.add_argument("--sites", type=int, default=20_000)
parser.add_argument("--set-lines", type=int, default=4, help="the lines in each set")
parser.add_argument("--days", type=int, default=730, help="how far off the last site may be")
parser.add_argument("--parts-with-terms", type=int, default=0, help="plan again, with terms on this many parts")
parser.add_argument("--dated-regions", type=int, default=0, help="plan again, with this many earliest changeovers")
options = parser.parse_args()

HOLDERS = min(499, options.regions * 5)
ADMIN = "a token that is only for this test"
rng = random.Random(1)
today = datetime.datetime.now(datetime.timezone.utc).date()


def day(offset):
    return str(today + datetime.timedelta(offset))


def call(method, path, body=None, token=ADMIN, refusal=None):
    connection = http.client.HTTPConnection("127.0.0.1", int(os.environ["PORT"]), timeout=900)
    headers = {"Authorization": f"Bearer {token}", "Content-Type": "application/json"}
    connection.request(method, path, None if body is None else json.dumps(body, default=float), headers)
    reply = connection.getresponse()
    text = reply.read()
    connection.close()
    assert reply.status == refusal if refusal else reply.status < 300, (method, path, reply.status, text)
    return json.loads(text, parse_float=decimal.Decimal) if text else None


def every_item(path):
    page = call("GET", path)
    yield from page["items"]
    while page.get("next"):
        page = call("GET", f"{path}?after={page['next']}")
        yield from page["items"]


def wait_for_server():
    for _ in range(600):
        try:
            return call("GET", "/regions")
        except (OSError, AssertionError):
            time.sleep(0.1)
    raise SystemExit("the server didn't start")


def enter_catalog():
    """Each line of a set has its own family of five parts, of which the first three are old."""
    families = [[f"P{line}-{i}" for i in range(5)] for line in range(options.set_lines)]
    substitutions = set()
    for line, family in enumerate(families):
        for i, part in enumerate(family):
            price = rng.randint(2000, 4000) if line == 0 else rng.randint(10, 120)
            details = {"kind": "cable" if line else "radio", "model": "new", "price": price}
            if i < 3:
                details.update(model="old", transfer_cost=price // 20, lead_days=rng.randint(7, 60))
                details.update(last_order_day=day(30 if line else -1))
            call("PUT", f"/parts/{part}", details)

        peers = family if line else family[:3]
        pairs = [(a, b) for a in peers for b in peers if a != b]
        substitutions.update(rng.sample(pairs, 10 if line else 6))

    for part, listed in sorted(substitutions):
        call("PUT", f"/substitutions/{part}/for/{listed}")

    def any_set(choices):
        return [{"part": family[rng.choice(choices)], "quantity": rng.randint(1, 3)} for family in families]

    site_types = {}
    for number in range(options.regions):
        site_types[f"T{number}"] = {"old_set": any_set([0, 1, 2]), "new_set": any_set([3, 4])}
        call("PUT", f"/site-types/T{number}", site_types[f"T{number}"])

    return [part for family in families for part in family[:3]], site_types, substitutions


def enter_stock(old_parts):
    """There's enough for about half of the sites."""
    stock, senders = collections.Counter(), []
    for number in range(HOLDERS):
        name = f"H{number}"
        call("POST", "/accounts", {"name": name, "role": "warehouse", "region": f"R{number % options.regions}"})
        token = call("POST", f"/accounts/{name}/token")["token"]
        for part in rng.sample(old_parts, min(15, len(old_parts))):
            stock[name, part] = rng.randint(1, max(2, options.sites * len(old_parts) // HOLDERS // 22))
            call("PUT", f"/stock/{part}", {"quantity": stock[name, part]}, token)
            senders.append((name, token, part))

    for _ in range(options.regions * 10):
        name, part = f"H{rng.randrange(HOLDERS)}", rng.choice(old_parts)
        call("POST", "/orders", {"receiver": name, "part": part, "quantity": 5, "due_on": day(rng.randrange(90))})
        stock[name, part] += 5

    if options.regions == 100:
        call("POST", "/orders", {"receiver": name, "part": part, "quantity": 5, "due_on": day(1)}, refusal=409)

    # With 100 regions, these take nearly all the room that the orders have left.
    for name, token, part in rng.sample(senders, min(990, options.regions * 10)):
        receiver = rng.choice([f"H{number}" for number in range(HOLDERS) if f"H{number}" != name])
        transfer = {"receiver": receiver, "part": part, "quantity": 1, "due_on": day(rng.randrange(90))}
        call("POST", "/transfers", transfer, token)
        stock[name, part] -= 1
        stock[receiver, part] += 1

    return stock


def enter_sites(site_types):
    sites = [
        {
            "code": f"S{number}",
            "region": f"R{rng.randrange(options.regions)}",
            "site_type": rng.choice(site_types),
            "planned_on": day(rng.randint(10, options.days)),
        }
        for number in range(options.sites)
    ]
    for start in range(0, options.sites, 2000):
        call("POST", "/sites", {"sites": sites[start : start + 2000]})
    if options.sites == 20_000:
        call("POST", "/sites", {"sites": [{**sites[0], "code": "one-too-many"}]}, refusal=409)
    return {site["code"]: site for site in sites}


def orders_of(plan):
    return plan["final_purchase"]["orders"] if plan["final_purchase"] else []


def enter_terms(plan):
    """Gives terms to the parts that the plan buys most of. Returns its total, rounded up to them."""
    parts = {part.pop("code"): part for part in call("GET", "/parts")}
    on_sale = [each for each in plan["balances"] if parts[each["part"]]["kind"] == "cable"]
    total = plan["costs"]["total"]
    for balance in sorted(on_sale, key=lambda each: -each["purchased"])[:options.parts_with_terms]:
        code, used = balance["part"], balance["purchased"]
        size, minimum = rng.choice([6, 25, 100]), rng.choice([0, used // 2, used * 5 // 4 + 50])
        call("PUT", f"/parts/{code}", {**parts[code], "pack_size": size, "minimum_order": minimum})

        packs = sum(math.ceil(each["quantity"] / size) for each in orders_of(plan) if each["part"] == code)
        if packs:
            spare = max(packs, math.ceil(minimum / size)) * size - used
            total += spare * (parts[code]["price"] + parts[code]["stranded_value"])

    return total


def enter_earliest(choose_day):
    earliest = {}
    for region in call("GET", "/regions")[:options.dated_regions]:
        code = region.pop("code")
        earliest[code] = day(choose_day())
        call("PUT", f"/regions/{code}", {**region, "earliest_changeover": earliest[code]})
    return earliest


def too_soon(plan, earliest):
    """Returns the changeovers and the nearby dates that aren't allowed."""
    return [
        dated
        for each in plan["changeovers"]
        for dated in [each, *each["nearby_dates"]]
        if (dated["new_from"] or "never") < earliest.get(each["region"], "")
    ]


def check_orders(plan, bought):
    parts = {part["code"]: part for part in call("GET", "/parts")}
    orders = {(each["region"], each["part"]): each for each in orders_of(plan)}
    assert {key: each["quantity"] - each["spare"] for key, each in orders.items()} == bought

    spares = {(each["region"], each["part"]): each["quantity"] for each in plan["leftovers"] if not each["holder"]}
    assert {key: each["spare"] for key, each in orders.items() if each["spare"]} == spares
    for (_, part), order in orders.items():
        assert order["quantity"] % parts[part]["pack_size"] == 0
        assert sum(each["quantity"] for each in orders.values() if each["part"] == part) >= parts[part]["minimum_order"]


def check(saved, sites, site_types, substitutions, stock):
    plan, sites, bought = saved["plan"], dict(sites), collections.Counter()
    new_from = {each["region"]: each["new_from"] or "never" for each in plan["changeovers"]}
    left, used = collections.Counter(stock), collections.Counter()
    for shown in every_item(f"/plans/{saved['id']}/sites"):
        site = sites.pop(shown["site"])
        model = "old" if site["planned_on"] < new_from[site["region"]] else "new"
        filled = collections.Counter()
        for pieces in shown["pieces"]:
            listed = pieces.get("in_place_of", pieces["part"])
            assert listed == pieces["part"] or (pieces["part"], listed) in substitutions
            filled[listed] += pieces["quantity"]
            used[pieces["part"]] += pieces["quantity"]
            if pieces["source"] == "stock":
                left[pieces["holder"], pieces["part"]] -= pieces["quantity"]
            if pieces["source"] == "final_purchase":
                bought[site["region"], pieces["part"]] += pieces["quantity"]

        assert filled == {line["part"]: line["quantity"] for line in site_types[site["site_type"]][f"{model}_set"]}

    assert not sites, "a site has no set"
    assert min(left.values()) >= 0, "a piece is promised twice"
    assert +left == {(each["holder"], each["part"]): each["quantity"] for each in plan["leftovers"] if each["holder"]}
    check_orders(plan, bought)
    for each in plan["balances"]:
        assert each["used"] == used[each["part"]]
        assert each["stock"] + each["purchased"] == each["used"] + each["leftover"]

    purchase = plan["final_purchase"]
    assert purchase is None or purchase["saves"] > purchase["cost"]


def timed(work):
    started = time.monotonic()
    return work(), time.monotonic() - started


def main():
    wait_for_server()
    empty_plans = [call("POST", "/plans")["id"] for _ in range(200)]
    for number in range(options.regions):
        call("PUT", f"/regions/R{number}", {"transfer_days": rng.randint(1, 10)})
    old_parts, site_types, substitutions = enter_catalog()
    stock = enter_stock(old_parts)
    sites = enter_sites(list(site_types))

    _, refused_in = timed(lambda: call("POST", "/plans", refusal=409))
    call("DELETE", f"/plans/{empty_plans[0]}")

    saved, planned_in = timed(lambda: call("POST", "/plans"))
    plan = saved["plan"]
    print(f"planned in {planned_in:.1f} s, search {plan['search']}, total {plan['costs']['total']}")
    assert refused_in < planned_in / 4, f"a plan that there's no room for took {refused_in:.1f} s to refuse"
    assert plan["search"] != "cut_short"
    check(saved, sites, site_types, substitutions, stock)
    call("DELETE", f"/plans/{saved['id']}")

    if options.parts_with_terms:
        rounded_up = enter_terms(plan)
        saved, planned_in = timed(lambda: call("POST", "/plans"))
        plan = saved["plan"]
        print(f"with terms in {planned_in:.1f} s, search {plan['search']}, total {plan['costs']['total']}, against {rounded_up}")
        assert plan["search"] != "cut_short" and orders_of(plan)
        assert plan["costs"]["total"] <= rounded_up
        check(saved, sites, site_types, substitutions, stock)

    if options.dated_regions:
        call("DELETE", f"/plans/{empty_plans[1]}")
        enter_earliest(lambda: options.days + 1)
        refusal, refused_in = timed(lambda: call("POST", "/plans", refusal=409))
        print(f"refused in {refused_in:.1f} s: {refusal['error']}")
        assert refusal["code"] == "not_enough_old_parts"

        earliest = enter_earliest(lambda: rng.randint(0, options.days // 2))
        assert too_soon(plan, earliest), "the dates don't ask for anything new"
        saved, planned_in = timed(lambda: call("POST", "/plans"))
        plan = saved["plan"]
        print(f"with earliest changeovers in {planned_in:.1f} s, search {plan['search']}, total {plan['costs']['total']}")
        assert plan["search"] != "cut_short" and not too_soon(plan, earliest)
        check(saved, sites, site_types, substitutions, stock)


with open("server.log", "w") as log:
    server = subprocess.Popen([os.environ["PROGRAM"]], env={**os.environ, "ADMIN_TOKEN": ADMIN}, stderr=log, stdout=log)
    try:
        main()
    finally:
        server.terminate()
        server.wait()
