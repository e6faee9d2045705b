// Shares a line's flow among its legs.
//
// It's as if the flow were dealt a portion at a time, each to the leg that would then lose least.
// There may be billions of portions, so this searches for the loss at which they would run out.
import big
import ./amounts { Amount, NonNegative, Positive }
import ./layout { Leg }

pub fn shares(legs: [Leg], flow: Positive, portion: Positive) -> List<NonNegative> {
  require legs.size > 0

  resistances = legs.map(resistance)
  counts = deal_whole(resistances, portion.units, flow.units / portion.units)
  var units = counts.map(count => count * portion.units)
  remainder = flow.units % portion.units
  taker = next_taker(resistances, units, remainder)
  units[taker] += remainder
  units.map(share => Amount.units(share))
}

// The sum of coefficient times length, over the leg's hoses.
fn resistance(leg: Leg) -> big.Integer {
  var total = big.Integer.from_int(0)
  for hose in leg {
    total = total.add(big.Integer.from_int(hose.size.coefficient.units).mul_int(hose.length.units))
  }

  total
}

// A leg's unrounded loss, but for a factor that all legs have.
fn loss(resistance: big.Integer, share: Int) -> big.Integer {
  resistance.mul_int(share).mul_int(share)
}

// The first of the legs that would lose least with `extra` on top of its share.
fn next_taker(resistances: [big.Integer], units: [Int], extra: Int) -> Size {
  var taker = 0, least = loss(resistances[0], units[0] + extra)
  for at in 1..units.size {
    own = loss(resistances[at], units[at] + extra)
    if own.compare(least) < 0 {
      taker = at
      least = own
    }
  }

  taker
}

// A limit on any leg's loss, and how many portions each leg could take within it.
data Level { limit: big.Integer, counts: List<Int> }

// How many of `total` whole portions each leg gets.
fn deal_whole(resistances: [big.Integer], portion: Int, total: Int) -> List<Int> {
  // The legs can't take more than all the portions at `low`, and can take them all at `high`.
  var low = Level { limit: big.Integer.from_int(-1), counts: List.filled(resistances.size, 0) }
  enough = loss(resistances[0], total * portion)
  var high =
    level_at(enough, resistances, portion, low.counts, List.filled(resistances.size, total))
  while low.limit.add_int(1).compare(high.limit) < 0 {
    middle =
      level_at(low.limit.add(high.limit).shr(1), resistances, portion, low.counts, high.counts)
    if middle.counts.sum(count => i128(count)) < total { low = middle } else { high = middle }
  }

  // The portions between the two levels all tie, so they go to the first legs.
  var counts = List<Int>(), left = total - low.counts.sum()
  for at, count in low.counts {
    extra = min(left, high.counts[at] - count)
    counts.push(count + extra)
    left -= extra
  }

  counts
}

// Each leg's count is known to be from its `fewest` to its `most`.
fn level_at(
  limit: big.Integer,
  resistances: [big.Integer],
  portion: Int,
  fewest: [Int],
  most: [Int],
) -> Level {
  var counts = List<Int>()
  for at, own in resistances {
    counts.push(count_within(limit, own, portion, fewest[at], most[at]))
  }

  Level { limit, counts }
}

fn count_within(
  limit: big.Integer,
  resistance: big.Integer,
  portion: Int,
  fewest: Int,
  most: Int,
) -> Int {
  var low = fewest, high = most
  while low < high {
    middle = high - (high - low) / 2
    if loss(resistance, middle * portion).compare(limit) <= 0 {
      low = middle
    } else {
      high = middle - 1
    }
  }

  low
}
