// Chooses between the best plan that was found with a final purchase and the best without one.
import /src/units { Code, Money }
import ./books { Books }
import ./contest
import ./nearby { Alternative }
import ./proposal { Proposal }
import ./rollout { Rollout }
import ./search { Limits, Thoroughness }
import ./shortages { Shortage }

pub data Audited { proposed: Proposal, accounts: Books }

pub data Advice {
  chosen: Audited,
  without_purchase: Audited,  // It sets aside the earliest changeovers that add to a shortage.
  thoroughness: Thoroughness,
  alternatives: List<Alternative>,
}

// Why there's no plan that gives old sets to all the sites that need them.
pub type Refusal =
  | cannot_be_equipped(Shortage)     // They're short whatever is bought.
  | purchase_does_not_pay(Shortage)  // They're short without a purchase, and none was found to pay.

// How much less is lost to leftovers, transfers and stand-ins than without the final purchase.
pub spec fn saving(advised: Advice) -> Int {
  books.losses(advised.without_purchase.accounts.costs)
    - books.losses(advised.chosen.accounts.costs)
}

pub fn Advice.purchase_saves(self) -> Money {
  claim result.units == saving(self)

  (before, after) = (@without_purchase.accounts.costs, @chosen.accounts.costs)
  (before.leftovers + before.transfers + before.stand_ins)
    - (after.leftovers + after.transfers + after.stand_ins)
}

pub spec fn keeps_the_rules(plan: Audited, rollout: Rollout) -> Bool {
  proposal.equips_every_site(rollout, plan.proposed)
    and proposal.has_everything_in_time(rollout, plan.proposed)
    and books.are_right(plan.accounts, rollout, plan.proposed)
}

pub fn advise(rollout: Rollout, limits: Limits = Limits {}) -> Advice {
  claim if succeeds { keeps_the_rules(result.chosen, rollout) }
  claim if succeeds {
    proposal.waits_for_every_crew(rollout, result.chosen.proposed)
  }

  claim if succeeds { keeps_the_rules(result.without_purchase, rollout) }
  claim if succeeds { not result.without_purchase.proposed.buys_anything() }
  claim if succeeds and result.chosen.proposed.buys_anything() {
    saving(result) > result.chosen.accounts.costs.purchase.units
  }

  // A search that was cut short may have missed a plan that does as well without buying.
  claim if succeeds and result.thoroughness is :cut_short {
    not result.chosen.proposed.buys_anything()
  }

  // However the saving is worked out, nobody who follows the advice ends up paying more for it.
  claim if succeeds {
    result.chosen.accounts.costs.total <= result.without_purchase.accounts.costs.total
  }

  claim if succeeds and result.chosen.proposed.buys_anything() {
    result.chosen.accounts.costs.total < result.without_purchase.accounts.costs.total
  }

  claim succeeds or rollout.sites.any(site => rollout.needs_old_set(site))

  short_of_stock = shortages.find(rollout, may_buy: false)
  if short_of_stock is not none and shortages.find(rollout, may_buy: true) is some(short) {
    fail Refusal.cannot_be_equipped(short.first)
  }

  found = contest.run(rollout, set_aside: short_of_stock?.added_to_by else [], limits)
  without_purchase = audited(rollout, found.frugal.allocation.proposal(rollout))
  if without_purchase.proposed.buys_anything() { panic("a search that may not buy buys nothing") }

  with_purchase = audited(rollout, found.buying.allocation.proposal(rollout))
  pays = with_purchase.accounts.costs.total < without_purchase.accounts.costs.total
  buys = pays and found.thoroughness() is not :cut_short
  if not buys and short_of_stock is some(short) { fail Refusal.purchase_does_not_pay(short.first) }

  chosen = if buys { with_purchase } else { without_purchase }
  if chosen.proposed.is_too_soon(rollout) {
    panic("the search proposes only dates that are allowed")
  }

  stock = without_purchase.accounts.costs.total - Money.units(found.frugal.allocation.cost().cents)
  (alternatives, thoroughness) = nearby.dates(found, buys, stock, limits)
  Advice { chosen, without_purchase, thoroughness, alternatives }
}

fn audited(rollout: Rollout, take proposed: Proposal) -> Audited {
  claim keeps_the_rules(result, rollout)

  Audited { accounts: books.audit(rollout, proposed), proposed }
}
