// Finds the best plan with a final purchase and the best without, and chooses between them.
import /src/units { Code, Money }
import ./allocation { Allocation, Shortage }
import ./books { Books }
import ./nearby { Alternative }
import ./proposal { Proposal }
import ./purchasing
import ./rollout { Rollout }
import ./search { Limits, Thoroughness }
import ./supplies { Options }

pub data Audited { proposed: Proposal, accounts: Books }

pub data Advice {
  chosen: Audited,
  without_purchase: Audited,  // It sets aside the earliest changeovers that add to a shortage.
  thoroughness: Thoroughness,
  alternatives: List<Alternative>,
}

// Why there's no plan that gives old sets to all the sites that need them.
pub type Refusal =
  | cannot_be_equipped(Shortage)     // They're short whatever is bought.
  | purchase_does_not_pay(Shortage)  // They're short without a purchase, and none was found to pay.

// How much less is lost to leftovers, transfers and stand-ins than without the final purchase.
pub spec fn saving(advised: Advice) -> Int {
  books.losses(advised.without_purchase.accounts.costs)
    - books.losses(advised.chosen.accounts.costs)
}

pub fn Advice.purchase_saves(self) -> Money {
  claim result.units == saving(self)

  (before, after) = (@without_purchase.accounts.costs, @chosen.accounts.costs)
  (before.leftovers + before.transfers + before.stand_ins)
    - (after.leftovers + after.transfers + after.stand_ins)
}

pub spec fn keeps_the_rules(plan: Audited, rollout: Rollout) -> Bool {
  proposal.equips_every_site(rollout, plan.proposed)
    and proposal.has_everything_in_time(rollout, plan.proposed)
    and books.are_right(plan.accounts, rollout, plan.proposed)
}

pub fn advise(rollout: Rollout, limits: Limits = Limits {}) -> Advice {
  claim if succeeds { keeps_the_rules(result.chosen, rollout) }
  claim if succeeds {
    proposal.waits_for_every_crew(rollout, result.chosen.proposed)
  }

  claim if succeeds { keeps_the_rules(result.without_purchase, rollout) }
  claim if succeeds { not result.without_purchase.proposed.buys_anything() }
  claim if succeeds and result.chosen.proposed.buys_anything() {
    saving(result) > result.chosen.accounts.costs.purchase.units
  }

  // A search that was cut short may have missed a plan that does as well without buying.
  claim if succeeds and result.thoroughness is :cut_short {
    not result.chosen.proposed.buys_anything()
  }

  // However the saving is worked out, nobody who follows the advice ends up paying more for it.
  claim if succeeds {
    result.chosen.accounts.costs.total <= result.without_purchase.accounts.costs.total
  }

  claim if succeeds and result.chosen.proposed.buys_anything() {
    result.chosen.accounts.costs.total < result.without_purchase.accounts.costs.total
  }

  claim succeeds or rollout.sites.any(site => rollout.needs_old_set(site))

  short_of_stock = allocation.first_shortage(rollout, may_buy: false)
  must_buy = short_of_stock is not none
  if must_buy and allocation.first_shortage(rollout, may_buy: true) is some(shortage) {
    fail Refusal.cannot_be_equipped(shortage)
  }

  set_aside = short_of_stock?.added_to_by else []
  found = search_within_terms(rollout, set_aside, limits)
  without_purchase = audited(rollout, found.frugal.proposal(rollout))
  if without_purchase.proposed.buys_anything() { panic("a search that may not buy buys nothing") }

  with_purchase = audited(rollout, found.buying.proposal(rollout))
  pays = with_purchase.accounts.costs.total < without_purchase.accounts.costs.total
  buys = pays and found.thoroughness() is not :cut_short
  if not buys and short_of_stock is some(shortage) { fail Refusal.purchase_does_not_pay(shortage) }

  chosen = if buys { with_purchase } else { without_purchase }
  if chosen.proposed.is_too_soon(rollout) {
    panic("the search proposes only dates that are allowed")
  }

  stock = without_purchase.accounts.costs.total - Money.units(found.frugal.cost().cents)
  (alternatives, thoroughness) = found.nearby_dates(buys, stock, limits)
  Advice { chosen, without_purchase, thoroughness, alternatives }
}

fn audited(rollout: Rollout, take proposed: Proposal) -> Audited {
  claim keeps_the_rules(result, rollout)

  Audited { accounts: books.audit(rollout, proposed), proposed }
}

type Found {
  frugal: Allocation,
  frugal_search: Thoroughness,
  buying: Allocation,
  other_searches: Thoroughness,  // The weakest of those for `buying`, and of those from its dates.
  must_buy: Bool,  // If so, `frugal` sets aside some dates, and only measures the saving.
  has_tried_harder: Bool = false,
}

fn Found.thoroughness(self) -> Thoroughness { search.weaker(@frugal_search, @other_searches) }

// It starts from the plan that it would make without terms, rounded up, so it never does worse.
fn search_within_terms(rollout: Rollout, set_aside: [Code], limits: Limits) -> Found {
  if not rollout.has_terms() { return search_both_ways(rollout, set_aside, limits) }

  var found = search_both_ways(rollout.without_terms(), set_aside, limits)
  var rounded = Allocation(rollout, Options { may_transfer: true, may_buy: true })
  rounded.place(rounded.packs_for(found.buying.proposal(rollout)))
  rounded.move_all(found.buying.positions)
  found.buying = rounded
  if found.thoroughness() is :cut_short { return found }

  found.other_searches = purchasing.improve(edit found.buying, limits)
  found.take_turns(limits)
  found
}

// Each search starts from the dates of the one before. Those that buy nothing ignore the earliest
// changeovers of the regions in `set_aside`.
fn search_both_ways(rollout: Rollout, set_aside: [Code], limits: Limits) -> Found {
  from_stock = rollout.with_crews_ready(set_aside)

  // Without this start, the first region to be tried would take every other's stock.
  var isolated = Allocation(from_stock, Options { may_transfer: false, may_buy: false })
  search.descend(edit isolated, deadline: isolated.effort() + limits.effort)

  var frugal = Allocation(from_stock, Options { may_transfer: true, may_buy: false })
  frugal.move_all(isolated.positions)
  frugal_search = search.find_workable(edit frugal, limits)

  var buying = Allocation(rollout, Options { may_transfer: true, may_buy: true })
  buying.follow(frugal)
  other_searches = search.find_workable(edit buying, limits)

  must_buy = not set_aside.is_empty()
  var found = Found { frugal, frugal_search, buying, other_searches, must_buy }
  found.take_turns(limits)
  found
}

// Gives each search the other's dates. Each further round lowers a cost, so this ends.
fn Found.take_turns(edit self, limits: Limits) {
  var is_first_round = true
  loop {
    // The purchase mustn't get the credit for better dates that would have worked without it.
    if @frugal_search is not :exhaustive and (@must_buy or @buying.positions != @frugal.positions) {
      @retry_frugal(limits, is_first_round)
    }

    // Nor for dates that the steps missed, so more are tried before one is recommended.
    if @frugal_search is :local and is_cheaper(@buying, @frugal) and not @has_tried_harder {
      search.try_harder(edit @frugal, limits)
      @has_tried_harder = true
    }

    if @must_buy or @other_searches is not :local or is_cheaper(@buying, @frugal) { break }
    if @buying.positions == @frugal.positions and @buying.cost() == @frugal.cost() { break }

    // The best dates were found without a purchase, and one may pay there.
    @other_searches = @resume_buying(limits)
    if @buying.cost() == @frugal.cost() { break }

    is_first_round = false
  }
}

fn Found.retry_frugal(edit self, limits: Limits, is_first_round: Bool) {
  var retried = copy @frugal
  retried.follow(@buying)

  // It has already searched from the dates that were best without terms, which are much the same.
  if @has_terms() and retried.cost() >= @frugal.cost() { return }

  retried_search = if is_first_round {
    search.improve(edit retried, limits)
  } else {
    search.resume(edit retried, limits)
  }

  @other_searches = search.weaker(@other_searches, retried_search)
  if retried.cost() < @frugal.cost() { (@frugal, @frugal_search) = (retried, retried_search) }
}

fn Found.has_terms(self) -> Bool { not @buying.suppliers().is_empty() }

// Gives `buying` the other's dates, and no packs.
fn Found.reset_buying(edit self) {
  @buying.move_all(@frugal.positions)
  @buying.place(@buying.suppliers().map(_ => List.filled(@buying.positions.size, 0)))
}

fn Found.resume_buying(edit self, limits: Limits) -> Thoroughness {
  @reset_buying()
  if @has_terms() {
    purchasing.resume(edit @buying, limits)
  } else {
    search.resume(edit @buying, limits)
  }
}

// Also returns how thorough the plan is, since it's only exhaustive if these are the cheapest too.
fn Found.nearby_dates(
  take self,
  buys: Bool,
  stock: Money,
  limits: Limits,
) -> (List<Alternative>, Thoroughness) {
  claim (result.1 is :cut_short) == ((old self).thoroughness() is :cut_short)

  thoroughness = @thoroughness()
  if not @has_terms() or thoroughness is :cut_short {
    return (nearby.without_packs(if buys { @buying } else { @frugal }, stock), thoroughness)
  }

  if not buys { @reset_buying() }
  if thoroughness is :exhaustive and nearby.cheapest(@buying, stock, limits) is some(alternatives) {
    return (alternatives, :exhaustive)
  }

  (nearby.workable(@buying, stock, limits), :local)
}

fn is_cheaper(a: Allocation, b: Allocation) -> Bool { a.cost().cents < b.cost().cents }
