// The rule for sharing a flow among legs, and why no other way of dealing does better.
//
// This is all for proofs. Flows are in an Amount's smallest units, and legs are known by their
// resistances.
import ./layout { Hose }

pub spec fn resistance_of(leg: [Hose]) -> Int {
  claim result >= 0

  leg.sum(hose => hose.size.coefficient.units * hose.length.units)
}

// A leg's unrounded friction loss, but for a divisor that all legs have.
pub spec fn exact_loss(resistance: Int, share: Int) -> Int { resistance * share * share }

// Any way to deal: how many whole portions each leg gets, and which leg gets the remainder.
pub spec data Deal { counts: List<Int>, last: Int }

pub spec fn shares_in(deal: Deal, flow: Int, portion: Int) -> [Int] {
  if portion <= 0 { return [] }
  plus(deal.counts.map(count => count * portion), deal.last, flow % portion)
}

// Each leg's share, when the flow is dealt a portion at a time, with any remainder last.
pub spec fn dealt(resistances: [Int], flow: Int, portion: Int) -> [Int] {
  if portion <= 0 { return [] }
  whole = whole_portions(resistances, portion, flow / portion).map(count => count * portion)
  plus(whole, taker(resistances, whole, flow % portion), flow % portion)
}

// How many of the first `total` portions each leg gets.
pub spec fn whole_portions(resistances: [Int], portion: Int, total: Int) -> [Int] {
  claim result.size == resistances.size

  if total <= 0 { return resistances.map(_ => 0) }
  counts = whole_portions(resistances, portion, total - 1)
  plus(counts, taker(resistances, counts.map(count => count * portion), portion), 1)
}

pub spec fn plus(numbers: [Int], at: Int, extra: Int) -> [Int] {
  if 0 <= at < numbers.size { numbers.with_item_at(at, numbers[at] + extra) } else { numbers }
}

// The leg whose loss would be least after taking `extra`, or the first such leg on a tie.
pub spec fn taker(resistances: [Int], shares: [Int], extra: Int) -> Int {
  claim if 0 < shares.size <= resistances.size { is_taker(result, resistances, shares, extra) }

  if not 1 < shares.size <= resistances.size { return 0 }
  last = shares.size - 1
  earlier = taker(resistances, shares[..last], extra)
  if is_ahead(resistances, earlier, shares[earlier] + extra, last, shares[last] + extra) {
    earlier
  } else {
    last
  }
}

pub spec fn is_taker(at: Int, resistances: [Int], shares: [Int], extra: Int) -> Bool {
  0 <= at < shares.size and every i in 0..shares.size {
    is_ahead(resistances, at, shares[at] + extra, i, shares[i] + extra)
  }
}

// Whether leg `i` would be brought up to `share` no later than leg `j` to `other`.
pub spec fn is_ahead(resistances: [Int], i: Int, share: Int, j: Int, other: Int) -> Bool {
  if not (0 <= i < resistances.size and 0 <= j < resistances.size) { return false }
  own_loss = exact_loss(resistances[i], share)
  other_loss = exact_loss(resistances[j], other)
  own_loss < other_loss or (own_loss == other_loss and i <= j)
}

// Whether each leg's last portion is ahead of every leg's next one.
pub spec fn is_in_order(resistances: [Int], counts: [Int], portion: Int) -> Bool {
  counts.size == resistances.size and every i in 0..counts.size {
    counts[i] >= 0 and every j in 0..counts.size {
      counts[i] == 0 or is_ahead(resistances, i, counts[i] * portion, j, (counts[j] + 1) * portion)
    }
  }
}

pub proof fn more_loses_more(resistance: Int, less: Int, more: Int) {
  require resistance >= 0, 0 <= less <= more
  claim 0 <= exact_loss(resistance, less) <= exact_loss(resistance, more)
}

pub proof fn more_portions_lose_more(resistance: Int, portion: Int, fewer: Int, more: Int) {
  require resistance >= 0, portion > 0, 0 <= fewer <= more
  claim 0 <= exact_loss(resistance, fewer * portion) <= exact_loss(resistance, more * portion)
}

proof fn one_more_keeps_order(resistances: [Int], counts: [Int], portion: Int, at: Int) {
  require portion > 0, every each in resistances { each >= 0 }
  require is_in_order(resistances, counts, portion)
  require is_taker(at, resistances, counts.map(count => count * portion), portion)
  claim is_in_order(resistances, plus(counts, at, 1), portion)
}

proof fn dealing_keeps_order(resistances: [Int], portion: Int, total: Int) {
  require resistances.size > 0, portion > 0, total >= 0, every each in resistances { each >= 0 }
  claim whole_portions(resistances, portion, total).sum() == total
  claim is_in_order(resistances, whole_portions(resistances, portion, total), portion)

  if total > 0 {
    dealing_keeps_order(resistances, portion, total - 1)
    counts = whole_portions(resistances, portion, total - 1)
    at = taker(resistances, counts.map(count => count * portion), portion)
    one_more_keeps_order(resistances, counts, portion, at)
  }
}

// If two lists have the same sum and differ, the first has more somewhere.
proof fn more_somewhere(a: [Int], b: [Int]) {
  require a.size == b.size, a.sum() >= b.sum()
  claim a == b or any i in 0..a.size { a[i] > b[i] }

  if a.size > 0 and a[a.size - 1] <= b[a.size - 1] {
    more_somewhere(a[..a.size - 1], b[..a.size - 1])
  }
}

proof fn orders_never_cross(resistances: [Int], a: [Int], b: [Int], portion: Int, i: Int, j: Int) {
  require portion > 0, every each in resistances { each >= 0 }
  require is_in_order(resistances, a, portion), is_in_order(resistances, b, portion)
  require 0 <= i < a.size, 0 <= j < a.size
  claim a[i] <= b[i] or b[j] <= a[j]

  if a[i] > b[i] and b[j] > a[j] {
    more_portions_lose_more(resistances[i], portion, b[i] + 1, a[i])
    more_portions_lose_more(resistances[j], portion, a[j] + 1, b[j])

    // Then leg i would be ahead of leg j.
    prove is_ahead(resistances, i, a[i] * portion, j, (a[j] + 1) * portion)

    // But leg j would be ahead of leg i too.
    prove is_ahead(resistances, j, b[j] * portion, i, (b[i] + 1) * portion)
  }
}

// Dealing is the only way to keep the portions in order.
pub proof fn order_settles_counts(resistances: [Int], counts: [Int], portion: Int, total: Int) {
  require resistances.size > 0, portion > 0, every each in resistances { each >= 0 }
  require is_in_order(resistances, counts, portion), counts.sum() == total
  claim counts == whole_portions(resistances, portion, total)

  dealing_keeps_order(resistances, portion, total)
  whole = whole_portions(resistances, portion, total)
  prove every i in 0..counts.size {
    every j in 0..counts.size { counts[i] <= whole[i] or whole[j] <= counts[j] }
  } by {
    orders_never_cross(resistances, counts, whole, portion, i, j)
  }
}

// No flow is lost or made up.
pub proof fn all_is_dealt(resistances: [Int], flow: Int, portion: Int) {
  require resistances.size > 0, flow >= 0, portion > 0, every each in resistances { each >= 0 }
  claim dealt(resistances, flow, portion).sum() == flow

  dealing_keeps_order(resistances, portion, flow / portion)
}

// Whether `deal` is a way to give out all of the flow's portions to this many legs.
pub spec fn is_deal(deal: Deal, legs: Int, flow: Int, portion: Int) -> Bool {
  portion > 0
    and deal.counts.size == legs
    and (every count in deal.counts { count >= 0 })
    and deal.counts.sum() == flow / portion
    and 0 <= deal.last < legs
}

// Whether some leg would lose at least as much with the `others` as any leg does with the `shares`.
pub spec fn is_no_worse(resistances: [Int], shares: [Int], others: [Int]) -> Bool {
  shares.size == resistances.size
    and others.size == resistances.size
    and every i in 0..shares.size {
      any j in 0..others.size {
        exact_loss(resistances[j], others[j]) >= exact_loss(resistances[i], shares[i])
      }
    }
}

pub proof fn no_deal_is_better(resistances: [Int], flow: Int, portion: Int, other: Deal) {
  require flow >= 0, every each in resistances { each >= 0 }
  require is_deal(other, resistances.size, flow, portion)
  claim is_no_worse(resistances, dealt(resistances, flow, portion), shares_in(other, flow, portion))

  dealing_keeps_order(resistances, portion, flow / portion)
  counts = whole_portions(resistances, portion, flow / portion)
  remainder = flow % portion
  last = taker(resistances, counts.map(count => count * portion), remainder)
  shares = dealt(resistances, flow, portion)
  others = shares_in(other, flow, portion)
  prove every i in 0..counts.size {
    others[i] == other.counts[i] * portion + if i == other.last { remainder } else { 0 }
  }

  more_somewhere(other.counts, counts)
  if range_list(0, counts.size).first_where(i => other.counts[i] > counts[i]) is some(j) {
    // This leg has a portion more, which was dealt no sooner than any that was, or the remainder.
    mul_monotonic(counts[j] + 1, other.counts[j], portion)
    more_loses_more(resistances[j], (counts[j] + 1) * portion, others[j])
    more_loses_more(resistances[j], counts[j] * portion + remainder, others[j])
    prove every i in 0..counts.size {
      exact_loss(resistances[j], others[j]) >= exact_loss(resistances[i], shares[i])
    } by {
      prove counts[i] == 0
        or is_ahead(resistances, i, counts[i] * portion, j, (counts[j] + 1) * portion)
    }
  } else {
    // Only the remainder has moved, and it was where it cost least.
    prove other.counts == counts
    prove is_ahead(resistances, last, shares[last], other.last, others[other.last])

    // Every other leg has at least its own share.
    prove every i in 0..counts.size {
      if i != last {
        exact_loss(resistances[i], others[i]) >= exact_loss(resistances[i], shares[i])
      }
    }
  }
}
