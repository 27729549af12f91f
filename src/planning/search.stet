// Looks for the changeover dates that cost least.
//
// Regions compete for the same stock, and a day's sites all get the same model, so this is a kind
// of knapsack problem. Every combination of dates is tried where there are few enough. Otherwise
// the dates are improved step by step. The same rollout always gets the same answer.
import json { Json }
import random { Rng }
import ./allocation { Allocation }
import ./flow { Cost }
import ./rollout { Rollout }

// From the weakest to the strongest.
pub type Thoroughness =
  | cut_short   // It ran out of effort, and a better date may be near.
  | local       // No one region has a better date, and no one pack more or fewer does better.
  | exhaustive  // No combination of dates and packs is better.

pub Thoroughness is Json

pub data Limits {
  combinations: Int = 200_000,  // The most that are tried one by one.

  // As `Allocation.effort` counts it. A search may spend this much on finding good dates, and as
  // much again on making sure that no region has a better one.
  effort: Int = 100_000_000,

  // With terms, making sure that no date or pack is better may take this many times `effort`.
  polishing: Int = 1,
}

// A larger rollout is allowed more effort. The smallest get a few seconds' worth.
pub fn Limits.suited_to(rollout: Rollout) -> Limits {
  lines = rollout.sites.sum(site => rollout.site_types[site.site_type].old_set.size)

  // Where sites need old sets, being cut short can leave no plan. The largest have needed three.
  polishing = if rollout.sites.any(site => rollout.needs_old_set(site)) { 4 } else { 1 }
  Limits { effort: 100_000_000 + 2000 * lines, polishing }
}

pub fn weaker(a: Thoroughness, b: Thoroughness) -> Thoroughness {
  if Int(a) < Int(b) { a } else { b }
}

// Leaves the allocation at the best dates that it finds, which are no worse than it began with.
pub fn improve(edit allocation: Allocation, limits: Limits) -> Thoroughness {
  improve_until(edit allocation, limits, deadline: allocation.effort() + limits.effort)
}

// The same, from dates that may use up stock which the sites that need old sets can't do without.
// If effort runs out before that's mended, every region changes over as soon as it may.
pub fn find_workable(edit allocation: Allocation, limits: Limits) -> Thoroughness {
  thoroughness = improve(edit allocation, limits)
  if thoroughness is :cut_short and allocation.cost().missing > 0 {
    allocation.move_all(List.filled(allocation.positions.size, 0))
  }

  thoroughness
}

// Always takes a better date for one region, if there is one. It looks further only while all the
// effort that the allocation has had is under the limit.
pub fn resume(edit allocation: Allocation, limits: Limits) -> Thoroughness {
  if not sweep(edit allocation, allocation.effort() + limits.effort) { return :cut_short }
  if allocation.effort() >= limits.effort { return :local }
  improve_until(edit allocation, limits, deadline: limits.effort)
}

fn improve_until(edit allocation: Allocation, limits: Limits, deadline: Int) -> Thoroughness {
  if has_few_combinations(allocation, limits.combinations) {
    if try_all(edit allocation, share_of(allocation, deadline, 50)) { return :exhaustive }
  }

  descend(edit allocation, share_of(allocation, deadline, 70))
  exchange(edit allocation, share_of(allocation, deadline, 70))
  shake_dates(edit allocation, deadline)
  if sweep(edit allocation, deadline + limits.effort) { :local } else { :cut_short }
}

// Tries every combination of up to fifty times as many as `improve` does, if the effort lasts. With
// more than that, it starts afresh from other dates.
pub fn try_harder(edit allocation: Allocation, limits: Limits) {
  if not has_few_combinations(allocation, 50 * limits.combinations) {
    return restart(edit allocation, limits)
  }

  if not try_all(edit allocation, deadline: allocation.effort() + limits.effort) {
    // It stopped partway, perhaps a step from better dates.
    _ = sweep(edit allocation, deadline: allocation.effort() + limits.effort)
  }
}

const most_restarts = 10

// Steps can settle far from the best dates. This spends the effort that they left on random starts,
// and keeps the best outcome.
fn restart(edit allocation: Allocation, limits: Limits) {
  var rng = random.new(2), best = copy allocation.positions, lowest = allocation.cost()
  for _ in 0..most_restarts {
    if allocation.effort() >= limits.effort { break }

    allocation.move_all(
      List.filled_by(best.size, region => rng.between(0, allocation.last_position(region)))
    )
    _ = improve_until(edit allocation, limits, deadline: limits.effort)
    if allocation.cost() < lowest {
      (best, lowest) = (copy allocation.positions, allocation.cost())
    }
  }

  allocation.move_all(best)
}

// Returns an earlier deadline, so that a step leaves some effort for those after it.
fn share_of(allocation: Allocation, deadline: Int, percent: Int) -> Int {
  allocation.effort() + (deadline - allocation.effort()) * percent / 100
}

fn movable_regions(allocation: Allocation) -> List<Int> {
  allocation.regions().filter(region => allocation.last_position(region) > 0)
}

// Steps are counted in working days. They start at this size, and are halved when none helps.
fn first_step(allocation: Allocation) -> Int {
  longest = movable_regions(allocation).map(region => allocation.last_position(region)).max()
  (longest else 0).ceil_div(8)
}

// A step that would pass an end of the region's calendar stops there.
fn position_after(allocation: Allocation, region: Int, step: Int) -> Int {
  (allocation.positions[region] + step).clamp(0, allocation.last_position(region))
}

// ## One region at a time

// The regions take turns to make one step, so that none grabs all the stock.
pub fn descend(edit allocation: Allocation, deadline: Int) {
  var step = first_step(allocation)
  while step > 0 {
    before = allocation.cost()
    for region in movable_regions(allocation) {
      if allocation.effort() >= deadline { return }
      _ = try_either_way(edit allocation, region, step)
    }

    if allocation.cost() == before { step /= 2 }
  }
}

fn try_either_way(edit allocation: Allocation, region: Int, step: Int) -> Bool {
  cost = allocation.cost()
  try_step(edit allocation, region, step, cost) or try_step(edit allocation, region, -step, cost)
}

// Takes the step only if the cost then is below `to_beat`.
fn try_step(edit allocation: Allocation, region: Int, step: Int, to_beat: Cost) -> Bool {
  (from, to) = (allocation.positions[region], position_after(allocation, region, step))
  least_change = allocation.least_change(region, from, to)
  if allocation.cost().plus(least_change) >= to_beat { return false }

  allocation.move(region, to)
  if allocation.cost() < to_beat { return true }

  allocation.move(region, from)
  false
}

// Considers every date of each region, until none moves. Returns false if effort runs out first.
pub fn sweep(edit allocation: Allocation, deadline: Int) -> Bool {
  loop {
    before = allocation.cost()
    for region in movable_regions(allocation) {
      if not sweep_region(edit allocation, region, deadline) { return false }
    }

    if allocation.cost() == before { return true }
  }
}

fn sweep_region(edit allocation: Allocation, region: Int, deadline: Int) -> Bool {
  from = allocation.positions[region]
  var best = from, lowest = allocation.cost()
  for direction in [-1, 1] {
    allocation.move(region, from)
    while next_hope(edit allocation, region, direction, lowest) is some(position) {
      if allocation.effort() >= deadline {
        allocation.move(region, best)
        return false
      }

      allocation.move(region, position)
      if allocation.cost() < lowest { (best, lowest) = (position, allocation.cost()) }
    }
  }

  allocation.move(region, best)
  true
}

// Returns the nearest position in that direction that might cost less than `to_beat`.
pub fn next_hope(edit allocation: Allocation, region: Int, direction: Int, to_beat: Cost) -> Int? {
  var position = allocation.positions[region], least = allocation.cost()
  while 0 <= position + direction <= allocation.last_position(region) {
    least = least.plus(allocation.least_change(region, position, position + direction))
    position += direction
    if least < to_beat { return position }
  }

  none
}

// ## Several regions at once

// Once the stock is all spoken for, one region has to give some up before another can gain.
fn exchange(edit allocation: Allocation, deadline: Int) {
  var step = first_step(allocation)
  while step > 0 {
    before = allocation.cost()
    for giver in movable_regions(allocation) {
      if allocation.effort() >= deadline { return }
      try_exchange(edit allocation, giver, step, deadline)
    }

    if allocation.cost() == before { step /= 2 }
  }
}

fn try_exchange(edit allocation: Allocation, giver: Int, step: Int, deadline: Int) {
  (from, before) = (allocation.positions[giver], allocation.cost())
  allocation.move(giver, position_after(allocation, giver, -step))

  // The taker's days may have more sites than the giver's, or fewer.
  for size in [step, step * 3 / 4, step + step.ceil_div(2)] {
    for taker in movable_regions(allocation) {
      if allocation.effort() >= deadline { break }
      if taker != giver and try_step(edit allocation, taker, size, before) { return }
    }
  }

  if allocation.cost() >= before { allocation.move(giver, from) }
}

// Pushes a few regions' dates at random, lets them settle, and keeps the outcome unless it's worse.
// This finds the awkward fits that take three or four regions.
fn shake_dates(edit allocation: Allocation, deadline: Int) {
  shake(edit allocation, movable_regions(allocation), seed: 1, deadline, try_shake)
}

// Gives `attempt` two to four of the regions at a time, until that has stopped lowering the cost.
pub fn shake(
  edit allocation: Allocation,
  regions: [Int],
  seed: u64,
  deadline: Int,
  attempt: fn(edit Allocation, [Int], edit Rng),
) {
  if regions.size < 2 { return }

  // It gives up after this many fruitless attempts in a row. That grows as the number of pairs of
  // regions does, so that each pair has had many tries together, however many there are.
  patience = 500 + 20 * regions.size * regions.size
  var rng = random.new(seed), fruitless = 0
  while fruitless < patience and allocation.effort() < deadline {
    before = allocation.cost()
    attempt(edit allocation, rng.sample(regions, min(regions.size, rng.between(2, 4))), edit rng)
    fruitless = if allocation.cost() < before { 0 } else { fruitless + 1 }
  }
}

fn try_shake(edit allocation: Allocation, regions: [Int], edit rng: Rng) {
  (from, before) = (copy allocation.positions, allocation.cost())
  reach = push(edit allocation, regions, edit rng)
  settle(edit allocation, regions, reach)
  if before < allocation.cost() { allocation.move_all(from) }
}

// Moves each of the regions' dates at random. Returns how far they might have gone.
pub fn push(edit allocation: Allocation, regions: [Int], edit rng: Rng) -> Int {
  // Short pushes are the cheapest and the likeliest to help, so they're the commonest.
  var reach = 2
  while reach < allocation.last_position(regions[0]) and rng.chance(0.5) { reach *= 2 }

  for region in regions {
    allocation.move(region, position_after(allocation, region, rng.between(-reach, reach)))
  }

  reach
}

pub fn settle(edit allocation: Allocation, regions: [Int], reach: Int) {
  for region in regions {
    var step = reach
    while step > 0 {
      if not try_either_way(edit allocation, region, step) { step /= 2 }
    }
  }
}

// ## Every combination

pub fn has_few_combinations(allocation: Allocation, most: Int) -> Bool {
  var combinations = 1
  for region in 0..allocation.positions.size {
    combinations *= allocation.last_position(region) + 1
    if combinations > most { return false }
  }

  true
}

// Leaves the allocation at the best dates that it reaches. Returns false if effort runs out first.
fn try_all(edit allocation: Allocation, deadline: Int) -> Bool {
  var best = copy allocation.positions, lowest = allocation.cost()

  allocation.move_all(List.filled(best.size, 0))
  loop {
    if allocation.cost() < lowest {
      (best, lowest) = (copy allocation.positions, allocation.cost())
    }

    if not next_combination(edit allocation) { break }
    if allocation.effort() >= deadline {
      allocation.move_all(best)
      return false
    }
  }

  allocation.move_all(best)
  true
}

// Counts up as an odometer does, but carries early once a region's sites can't all be equipped.
pub fn next_combination(edit allocation: Allocation) -> Bool {
  for region in 0..allocation.positions.size {
    if allocation.positions[region] < allocation.last_position(region) {
      allocation.move(region, allocation.positions[region] + 1)
      if allocation.cost().missing == 0 { return true }
    }

    allocation.move(region, 0)
  }

  false
}
