// Steers two searches: one that may make a final purchase, and a frugal one that may not.
//
// Either may miss its best dates, and a purchase would then get the credit or the blame for that.
// So they take turns, each starting from the other's dates. That's done by the piece, as if no part
// had terms, and then again within the terms if there are any.
import /src/units { Code }
import ./allocation { Allocation }
import ./ordering
import ./purchasing
import ./rollout { Rollout }
import ./search { Limits, Thoroughness }
import ./supplies { Options }

// The best that one of the searches has found, and how sure that is.
pub data Entry { allocation: Allocation, thoroughness: Thoroughness }

pub type Contest {
  pub readonly frugal: Entry,
  pub readonly buying: Entry,

  // If so, `frugal` only measures the saving, and its dates may not be allowed.
  has_dates_set_aside: Bool,

  may_try_harder: Bool = true,  // That's slow, so `frugal` gets to do it once.
}

pub fn Contest.thoroughness(self) -> Thoroughness {
  search.weaker(@frugal.thoroughness, @buying.thoroughness)
}

// The frugal search ignores the earliest changeovers of the regions in `set_aside`.
pub fn run(rollout: Rollout, set_aside: [Code], limits: Limits) -> Contest {
  if not rollout.has_terms() { return run_by_the_piece(rollout, set_aside, limits) }

  var contest = run_by_the_piece(rollout.without_terms(), set_aside, limits)
  contest.bring_within_terms(rollout, limits)
  contest
}

// ## The two stages

type Search = fn(edit Allocation, Limits) -> Thoroughness

// All that differs between the stages' turns.
type Stage {
  resume_buying: Search,
  retries_from_any_dates: Bool,  // If not, `frugal` only retries from dates that beat its own.
}

const by_the_piece = Stage { resume_buying: search.resume, retries_from_any_dates: true }

// By now `frugal` has searched from the dates that were best by the piece, which are much the same.
const within_terms = Stage { resume_buying: purchasing.resume, retries_from_any_dates: false }

fn run_by_the_piece(rollout: Rollout, set_aside: [Code], limits: Limits) -> Contest {
  frugal = first_frugal(rollout.with_dates_set_aside(set_aside), limits)

  var allocation = Allocation(rollout, Options { may_transfer: true, may_buy: true })
  allocation.follow(frugal.allocation)
  thoroughness = search.find_workable(edit allocation, limits)

  buying = Entry { allocation, thoroughness }
  var contest = Contest { frugal, buying, has_dates_set_aside: not set_aside.is_empty() }
  contest.take_turns(by_the_piece, limits)
  contest
}

fn first_frugal(rollout: Rollout, limits: Limits) -> Entry {
  // Without this start, the first region to be tried would take every other's stock.
  var isolated = Allocation(rollout, Options { may_transfer: false, may_buy: false })
  search.descend(edit isolated, deadline: isolated.effort() + limits.effort)

  var allocation = Allocation(rollout, Options { may_transfer: true, may_buy: false })
  allocation.move_all(isolated.positions)
  thoroughness = search.find_workable(edit allocation, limits)
  Entry { allocation, thoroughness }
}

// It starts from the plan that was found by the piece, rounded up, so it never does worse.
fn Contest.bring_within_terms(edit self, rollout: Rollout, limits: Limits) {
  var rounded = Allocation(rollout, Options { may_transfer: true, may_buy: true })
  ordering.place(edit rounded, ordering.packs_for(rounded, @buying.allocation.proposal(rollout)))
  rounded.move_all(@buying.allocation.positions)
  @buying.allocation = rounded
  if @thoroughness() is :cut_short { return }

  @buying.thoroughness = purchasing.improve(edit @buying.allocation, limits)
  @take_turns(within_terms, limits)
}

// ## Taking turns

// `frugal` gets a whole search for its first turn, and after that only resumes. Each further round
// lowers a cost, so this ends.
fn Contest.take_turns(edit self, stage: Stage, limits: Limits) {
  @challenge_purchase(search.improve, stage, limits)
  while @should_buying_catch_up() {
    @reset_buying()
    @buying.thoroughness = stage.resume_buying(edit @buying.allocation, limits)
    if @is_tied() { return }  // No purchase helps, so there's none to challenge.

    @challenge_purchase(search.resume, stage, limits)
  }
}

// A purchase mustn't get the credit for dates that would have worked without it, whether they're
// its own or ones that the frugal search missed.
fn Contest.challenge_purchase(edit self, retry: Search, stage: Stage, limits: Limits) {
  if @frugal.thoroughness is :exhaustive { return }
  if not @has_same_dates() { @retry_frugal(retry, stage, limits) }

  if @may_try_harder and @frugal.thoroughness is :local and @is_buying_cheaper() {
    search.try_harder(edit @frugal.allocation, limits)
    @may_try_harder = false
  }
}

// Searches without a purchase from the dates of `buying`, which is then no surer than that search.
fn Contest.retry_frugal(edit self, retry: Search, stage: Stage, limits: Limits) {
  to_beat = @frugal.allocation.cost()
  var allocation = copy @frugal.allocation
  allocation.follow(@buying.allocation)
  if allocation.cost() >= to_beat and not stage.retries_from_any_dates { return }

  thoroughness = retry(edit allocation, limits)
  @buying.thoroughness = search.weaker(@buying.thoroughness, thoroughness)
  if allocation.cost() < to_beat { @frugal = Entry { allocation, thoroughness } }
}

// Whether the best dates so far are `frugal`'s, and a purchase has yet to be tried at them.
fn Contest.should_buying_catch_up(self) -> Bool {
  not @has_dates_set_aside
    and @buying.thoroughness is :local
    and not @is_buying_cheaper()
    and not (@has_same_dates() and @is_tied())
}

// Gives `buying` the dates of `frugal`, and no packs.
pub fn Contest.reset_buying(edit self) {
  edit allocation = @buying.allocation
  allocation.move_all(@frugal.allocation.positions)
  ordering.allow_only(edit allocation, allocation.suppliers().map(_ => false))
}

// With dates set aside, the two have different calendars, so their positions can't be compared.
fn Contest.has_same_dates(self) -> Bool {
  not @has_dates_set_aside and @buying.allocation.positions == @frugal.allocation.positions
}

fn Contest.is_tied(self) -> Bool { @buying.allocation.cost() == @frugal.allocation.cost() }

fn Contest.is_buying_cheaper(self) -> Bool {
  @buying.allocation.cost().cents < @frugal.allocation.cost().cents
}
