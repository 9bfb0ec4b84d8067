// Sharing out room is a packing problem, which can take exponential time. So each of the three
// searches counts its work, and stops at a limit. The plan still fits then, but it may be out of
// order, or lack a delivery. Changing a limit, or what's counted, changes crowded lists.
part of planner

// A try is one attempt to move a car, or to turn one back, while reclaiming room. A look is a
// glance at one car or siding. Trades and rearrangements count theirs apart.
type Effort { tries: Size = 0, trade_looks: Size = 0, rearranging_looks: Int = 0 }

// A hurried search tries just one choice of cars to turn back, of those that fit where they stand.
const tries_before_hurrying = 100_000

// After this, no more cars are turned back, even for a trade.
const max_tries = 500_000

// This is about one look for each pair of the most cars that a layout can have.
const max_trade_looks = 100_000_000

// So that one hard delivery can't use up the looks, each gets this many at first.
const first_looks_per_delivery = 2_000

// Those that need more are tried again, but only until the list has taken this many.
const max_looks_for_retries = 1_000_000

// After this, no delivery is tried at all.
const max_rearranging_looks = 3_000_000

fn Effort.is_hurried(self) -> Bool { @tries > tries_before_hurrying }
fn Effort.is_out_of_tries(self) -> Bool { @tries >= max_tries }
fn Effort.is_out_of_trade_looks(self) -> Bool { @trade_looks >= max_trade_looks }

// One round of rearranging gives each delivery its `share` of looks, until the list has taken the
// `total`.
type Round { share: Int = first_looks_per_delivery, total: Int = max_rearranging_looks }

// A retry starts from nothing, so the share has to grow fast. At four times the last, all the
// earlier rounds have wasted under a third of it.
fn Round.retry(self) -> Round { Round { share: 4 * @share, total: max_looks_for_retries } }

fn Effort.has_looks_for(self, round: Round) -> Bool { @rearranging_looks < round.total }

// The count at which the search for the next delivery has to stop.
fn Effort.last_look_in(self, round: Round) -> Int {
  min(@rearranging_looks + round.share, round.total)
}

// A rearranged plan is settled again, which would leave cars out of order if it had no tries left.
// So it gets them all back. Each that was used is charged as a look, so that this can't go on for
// ever.
fn Effort.renew_tries(edit self) {
  if @rearranging_looks >= max_rearranging_looks { return }
  @rearranging_looks += replace(edit @tries, 0)
}
