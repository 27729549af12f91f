// Looks for the changeover dates that cost least.
//
// Regions compete for the same stock, and a day's sites all get the same model, so this is a kind
// of knapsack problem. Every combination of dates is tried where there are few enough. Otherwise
// the dates are improved step by step. The same rollout always gets the same answer.
import json { Json }
import random { Rng }
import ./allocation { Allocation }

// From the weakest to the strongest.
pub type Thoroughness =
  | cut_short   // It ran out of effort, and a better date may be near.
  | local       // No one region has a better date.
  | exhaustive  // No combination of dates is better.

pub Thoroughness is Json

pub data Limits {
  combinations: Int = 200_000,  // The most that are tried one by one.
  effort: Int = 100_000_000,    // For one search, as `Allocation.effort` counts it.
}

// Leaves the allocation at the best dates that it finds, which are no worse than it began with.
pub fn improve(edit allocation: Allocation, limits: Limits) -> Thoroughness {
  start = allocation.effort()
  deadline = start + limits.effort

  settle_each(edit allocation, limits)

  // Each step leaves some effort for those after it.
  if has_few_combinations(allocation, limits) {
    if try_all(edit allocation, deadline: start + limits.effort / 2) { return :exhaustive }
  }

  trade(edit allocation, deadline: (allocation.effort() + deadline) / 2)
  if sweep_until_stable(edit allocation, deadline) { :local } else { :cut_short }
}

// ## One region at a time

// A quick first pass.
pub fn settle_each(edit allocation: Allocation, limits: Limits) {
  deadline = allocation.effort() + limits.effort / 4
  for region in 0..allocation.positions.size {
    if allocation.effort() >= deadline { return }
    settle(edit allocation, region, allocation.last_position(region))
  }
}

// Moves a region's date for as long as that helps, in steps that shrink from `reach` days to one.
fn settle(edit allocation: Allocation, region: Int, reach: Int) {
  var step = reach
  while step > 0 {
    if not try_step(edit allocation, region, step)
        and not try_step(edit allocation, region, -step) {
      step /= 2
    }
  }
}

fn try_step(edit allocation: Allocation, region: Int, step: Int) -> Bool {
  (from, before) = (allocation.positions[region], allocation.cost())
  shift(edit allocation, region, step)
  if allocation.cost() < before { return true }

  allocation.move(region, from)
  false
}

// A step that would pass an end of the region's calendar stops there.
fn shift(edit allocation: Allocation, region: Int, step: Int) {
  allocation.move(
    region,
    (allocation.positions[region] + step).clamp(0, allocation.last_position(region)),
  )
}

// Tries every date of each region in turn, until none moves. Returns false if effort runs out
// first.
fn sweep_until_stable(edit allocation: Allocation, deadline: Int) -> Bool {
  loop {
    before = allocation.cost()
    for region in 0..allocation.positions.size {
      if not sweep(edit allocation, region, deadline) { return false }
    }

    if allocation.cost() == before { return true }
  }
}

fn sweep(edit allocation: Allocation, region: Int, deadline: Int) -> Bool {
  var best = allocation.positions[region], lowest = allocation.cost()
  for position in 0..=allocation.last_position(region) {
    if allocation.effort() >= deadline { break }

    allocation.move(region, position)
    if allocation.cost() < lowest { (best, lowest) = (position, allocation.cost()) }

    // More old sites can only lack more.
    if allocation.cost().missing > lowest.missing { break }
  }

  is_done = allocation.effort() < deadline
  allocation.move(region, best)
  is_done
}

// ## Several regions at once

// One region often has to give up stock before another can gain from it. So this pushes a few
// regions' dates at random, lets them settle, and keeps the outcome unless it's worse.
fn trade(edit allocation: Allocation, deadline: Int) {
  movable = List
    .filled_by(allocation.positions.size, region => region)
    .filter(region => allocation.last_position(region) > 0)
  if movable.size < 2 { return }

  patience = 500 + 20 * movable.size * movable.size
  var rng = random.new(1), fruitless = 0
  while fruitless < patience and allocation.effort() < deadline {
    before = allocation.cost()
    try_trade(edit allocation, rng.sample(movable, min(movable.size, rng.between(2, 4))), edit rng)
    fruitless = if allocation.cost() < before { 0 } else { fruitless + 1 }
  }
}

fn try_trade(edit allocation: Allocation, regions: [Int], edit rng: Rng) {
  (from, before) = (copy allocation.positions, allocation.cost())

  // Short pushes are the cheapest and the likeliest to help, so they're the commonest.
  var reach = 2
  while reach < allocation.last_position(regions[0]) and rng.chance(0.5) { reach *= 2 }

  for region in regions { shift(edit allocation, region, rng.between(-reach, reach)) }
  for region in regions { settle(edit allocation, region, reach) }

  if before < allocation.cost() { allocation.move_all(from) }
}

// ## Every combination

fn has_few_combinations(allocation: Allocation, limits: Limits) -> Bool {
  var combinations = 1
  for region in 0..allocation.positions.size {
    combinations *= allocation.last_position(region) + 1
    if combinations > limits.combinations { return false }
  }

  true
}

// If effort runs out first, this returns false and leaves the dates as they were.
fn try_all(edit allocation: Allocation, deadline: Int) -> Bool {
  from = copy allocation.positions
  var best = copy from, lowest = allocation.cost()

  allocation.move_all(List.filled(from.size, 0))
  loop {
    if allocation.cost() < lowest {
      (best, lowest) = (copy allocation.positions, allocation.cost())
    }

    if not next_combination(edit allocation) { break }
    if allocation.effort() >= deadline {
      allocation.move_all(from)
      return false
    }
  }

  allocation.move_all(best)
  true
}

// Counts up as an odometer does, but carries early once a region's sites can't all be equipped.
fn next_combination(edit allocation: Allocation) -> Bool {
  for region in 0..allocation.positions.size {
    if allocation.positions[region] < allocation.last_position(region) {
      allocation.move(region, allocation.positions[region] + 1)
      if allocation.cost().missing == 0 { return true }
    }

    allocation.move(region, 0)
  }

  false
}
