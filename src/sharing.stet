// Shares a line's flow among its legs.
//
// It's as if the flow were dealt a portion at a time, as ./dealing defines. There may be billions
// of portions, so this searches for the loss at which they would run out.
import big
import ./amounts { Amount, NonNegative, Positive }
import ./dealing { exact_loss, is_in_order, is_taker, resistance_of }
import ./layout { Leg }

pub fn shares(legs: [Leg], flow: Positive, portion: Positive) -> List<NonNegative> {
  require legs.size > 0
  claim result.size == legs.size
  claim result.map(share => share.units)
    == dealing.dealt(legs.map(leg => resistance_of(leg)), flow.units, portion.units)

  // The shares add up to exactly the flow.
  claim result.sum(share => share.units) == flow.units

  // No other way to deal the portions makes the greatest unrounded loss smaller.
  claim every other: dealing.Deal {
    if dealing.is_deal(other, legs.size, flow.units, portion.units) {
      dealing.is_no_worse(
        legs.map(leg => resistance_of(leg)),
        result.map(share => share.units),
        dealing.shares_in(other, flow.units, portion.units),
      )
    }
  } by {
    dealing.no_deal_is_better(legs.map(leg => resistance_of(leg)), flow.units, portion.units, other)
  }

  resistances = legs.map(leg => resistance(leg))
  prove values(resistances) == legs.map(leg => resistance_of(leg))
  total = flow.units / portion.units
  counts = deal_whole(resistances, portion.units, total)
  proof dealing.order_settles_counts(values(resistances), counts, portion.units, total)
  var units = counts.map(count => count * portion.units)
  remainder = flow.units % portion.units
  taker = next_taker(resistances, units, remainder)
  prove taker == dealing.taker(values(resistances), units, remainder)
  units[taker] += remainder
  proof dealing.all_is_dealt(values(resistances), flow.units, portion.units)
  units.map(share => Amount.units(share))
}

spec fn values(numbers: [big.Integer]) -> [Int] { numbers.map(number => number.value()) }

fn resistance(leg: Leg) -> big.Integer {
  claim result.value() == resistance_of(leg)

  var total = big.Integer.from_int(0)
  for hose in leg {
    total = total.add(big.Integer.from_int(hose.size.coefficient.units).mul_int(hose.length.units))
  }

  total
}

fn loss(resistance: big.Integer, share: Int) -> big.Integer {
  claim result.value() == exact_loss(resistance.value(), share)

  resistance.mul_int(share).mul_int(share)
}

// The first of the legs that would lose least with `extra` on top of its share.
fn next_taker(resistances: [big.Integer], units: [Int], extra: Int) -> Size {
  proved require resistances.size == units.size and units.size > 0
  claim is_taker(result, values(resistances), units, extra)

  var taker = 0, least = loss(resistances[0], units[0] + extra)
  for at in 1..units.size {
    // The taker is one of the legs that have been tried.
    invariant 0 <= taker < at
    invariant least.value() == exact_loss(resistances[taker].value(), units[taker] + extra)

    own = loss(resistances[at], units[at] + extra)
    if own.compare(least) < 0 {
      taker = at
      least = own
    }
  }

  taker
}

// A limit on any leg's loss, and how many portions each leg could take within it.
data Level { limit: big.Integer, counts: List<Int> }

// How many of `total` whole portions each leg gets.
fn deal_whole(resistances: [big.Integer], portion: Int, total: Int) -> List<Int> {
  proved require resistances.size > 0 and portion > 0 and total >= 0
  proved require every each in resistances { each.value() >= 0 }
  claim result.sum() == total and is_in_order(values(resistances), result, portion)

  // No portion fits below a loss of 0, and they all fit at the loss of one leg that takes them all.
  var low = Level { limit: big.Integer.from_int(-1), counts: List.filled(resistances.size, 0) }
  enough = loss(resistances[0], total * portion)
  everything = List.filled(resistances.size, total)
  var high = level_at(enough, resistances, portion, total, low.counts, everything)
  prove high.counts[0] == total by {
    if high.counts[0] < total {
      dealing.more_portions_lose_more(resistances[0].value(), portion, high.counts[0] + 1, total)
    }
  }

  while low.limit.add_int(1).compare(high.limit) < 0 {
    // The portions run out between the two levels.
    invariant low.counts.sum() <= total <= high.counts.sum()

    // The levels close in, but never meet.
    invariant low.limit.value() < high.limit.value()
    invariant low.counts.size == high.counts.size
      and every i in 0..low.counts.size { low.counts[i] <= high.counts[i] }
    invariant are_counts(low.counts, low.limit.value(), values(resistances), portion, total)
    invariant are_counts(high.counts, high.limit.value(), values(resistances), portion, total)

    limit = low.limit.add(high.limit).shr(1)
    middle = level_at(limit, resistances, portion, total, low.counts, high.counts)
    if middle.counts.sum(count => i128(count)) < total { low = middle } else { high = middle }
  }

  // The portions between the two levels all tie, so they go to the first legs.
  counts = fill_in_order(low.counts, high.counts, total)
  proof ties_keep_order(
    counts,
    low.counts,
    high.counts,
    low.limit.value(),
    values(resistances),
    portion,
    total,
  )
  counts
}

// Raises each count from `fewest` to `most`, one leg after another, until they add up to `total`.
fn fill_in_order(fewest: [Int], most: [Int], total: Int) -> List<Int> {
  proved require fewest.size == most.size and every i in 0..most.size { fewest[i] <= most[i] }
  proved require fewest.sum() <= total <= most.sum()
  claim result.size == most.size and result.sum() == total and is_filled(result, fewest, most)

  var counts = List<Int>(), left = total - fewest.sum()
  for at, count in fewest {
    invariant counts.size == at and left >= 0
    invariant counts.sum() + fewest[at..].sum() + left == total
    invariant left == 0
      or (counts.sum() == most[..at].sum() and every i in 0..at { counts[i] == most[i] })

    extra = min(left, most[at] - count)
    counts.push(count + extra)
    left -= extra
  }

  counts
}

spec fn is_filled(counts: [Int], fewest: [Int], most: [Int]) -> Bool {
  counts.size <= fewest.size and counts.size <= most.size and every i in 0..counts.size {
    fewest[i] <= counts[i] <= most[i]
      and every j in 0..i { counts[i] == fewest[i] or counts[j] == most[j] }
  }
}

// Each leg's count is known to be from its `fewest` to its `most`.
fn level_at(
  limit: big.Integer,
  resistances: [big.Integer],
  portion: Int,
  total: Int,
  fewest: [Int],
  most: [Int],
) -> Level {
  proved require fewest.size == resistances.size and most.size == resistances.size
  proved require every i, own in resistances {
    are_bounds(fewest[i], most[i], limit.value(), own.value(), portion, total)
  }

  claim result.limit == limit
  claim result.counts.size == most.size
    and every i, count in result.counts { fewest[i] <= count <= most[i] }
  claim are_counts(result.counts, limit.value(), values(resistances), portion, total)

  var counts = List<Int>()
  for at, own in resistances {
    counts.push(count_within(limit, own, portion, total, fewest[at], most[at]))
  }

  Level { limit, counts }
}

fn count_within(
  limit: big.Integer,
  resistance: big.Integer,
  portion: Int,
  total: Int,
  fewest: Int,
  most: Int,
) -> Int {
  proved require are_bounds(fewest, most, limit.value(), resistance.value(), portion, total)
  claim fewest <= result <= most
  claim are_bounds(result, result, limit.value(), resistance.value(), portion, total)

  var low = fewest, high = most
  while low < high {
    invariant are_bounds(low, high, limit.value(), resistance.value(), portion, total)

    middle = high - (high - low) / 2
    if loss(resistance, middle * portion).compare(limit) <= 0 {
      low = middle
    } else {
      high = middle - 1
    }
  }

  low
}

// Whether a leg can take `fewest` of the `total` portions within the limit, and no more than
// `most`.
spec fn are_bounds(
  fewest: Int,
  most: Int,
  limit: Int,
  resistance: Int,
  portion: Int,
  total: Int,
) -> Bool {
  0 <= fewest <= most <= total
    and (fewest == 0 or exact_loss(resistance, fewest * portion) <= limit)
    and (most == total or exact_loss(resistance, (most + 1) * portion) > limit)
}

// Whether each count is just how many portions its leg can take within the limit.
spec fn are_counts(
  counts: [Int],
  limit: Int,
  resistances: [Int],
  portion: Int,
  total: Int,
) -> Bool {
  counts.size == resistances.size and every i in 0..counts.size {
    are_bounds(counts[i], counts[i], limit, resistances[i], portion, total)
  }
}

proof fn ties_keep_order(
  counts: [Int],
  fewest: [Int],
  most: [Int],
  limit: Int,
  resistances: [Int],
  portion: Int,
  total: Int,
) {
  require portion > 0, every each in resistances { each >= 0 }
  require are_counts(fewest, limit, resistances, portion, total)
  require are_counts(most, limit + 1, resistances, portion, total)
  require counts.size == most.size, counts.sum() == total, is_filled(counts, fewest, most)
  claim is_in_order(resistances, counts, portion)

  prove every i in 0..counts.size {
    every j in 0..counts.size {
      if counts[i] > 0 {
        dealing.is_ahead(resistances, i, counts[i] * portion, j, (counts[j] + 1) * portion)
      }
    }
  } by {
    dealing.more_portions_lose_more(resistances[i], portion, counts[i], most[i])
    dealing.more_portions_lose_more(resistances[j], portion, fewest[j] + 1, counts[j] + 1)

    // Leg i has a portion, so no other leg has them all.
    if i != j {
      prove counts.with_item_at(i, 0)[j] <= counts.with_item_at(i, 0).sum()
    }
  }
}
