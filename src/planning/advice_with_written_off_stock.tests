// Advice where old stock has no stranded value, so that many plans tie.
import random
import ./advice { advise }
import ./judging { score_of }
import ./model
import ./rollout { Rollout }
import ./samples { add_stock }
import ./search { Limits }

// Writes off most of the old parts, and makes some free to buy or send, so that many plans tie.
fn written_off(seed: u64, take world: Rollout) -> Rollout {
  var rng = random.new(seed +% 3)
  for code in world.parts.keys() {
    edit part = world.parts[code]
    if rng.chance(0.8) { part.stranded_value = 0 }
    if rng.chance(0.5) { part.transfer_cost = 0 }
    if rng.chance(0.3) { part.price = 0 }
  }

  world
}

test "with written-off stock, a small rollout gets the plain model's best plan, down to its ties" (
  seed: u64,
) {
  plain = samples.generated(seed, region_count: 2, site_count: 4, day_count: 6)
  world =
    written_off(seed, if each(false, true) { samples.with_terms_added(seed, plain) } else { plain })
  advice = advise(world)
  expect score_of(world, advice.without_purchase) == model.best_score(world, false)
  expect score_of(world, advice.chosen) == model.best_score(world, true)
}

test "a local plan uses every complete set of written-off stock that's where it's needed" (
  sets: [u8; 12],
) {
  var world = samples.numbered_regions(sets.size, days: 9)
  for code in ["R1", "B1"] { world.parts[code].stranded_value = 0 }
  world.parts["B1"].pack_size = each(1, 5)
  for number, drawn in sets {
    add_stock(edit world, "r{number}", "R1", drawn % 10)
    add_stock(edit world, "r{number}", "B1", drawn % 10 * 2)
  }

  advice = advise(world, Limits { effort: 100_000 })
  expect advice.thoroughness == :local and score_of(world, advice.chosen) == model.Score {}
}
