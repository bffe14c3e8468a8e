// A holding is a list of lots, oldest first, so that each share remembers how long it's been held.
import json { Json }
import time
import ./dates { Day }

// No company has issued this many, and it keeps every split clear of overflow.
pub const max_shares = 999_999_999_999

pub type Shares = Int where 0 <= it <= max_shares
pub type SplitTerm = Int where 1 <= it <= 10_000, "Enter a whole number from 1 to 10,000."

// Every `old_shares` become `new_shares`.
pub data Ratio is Json { new_shares: SplitTerm, old_shares: SplitTerm }

pub data Lot { held_since: Day, shares: Shares }

pub fn shares_in(lot: Lot) -> Int { lot.shares }

pub fn Lot.days_held(self, on: Day) -> Int { time.days_between(@held_since, on) }

pub spec fn is_oldest_first(lots: [Lot]) -> Bool {
  every later in 0..lots.size {
    every earlier in 0..later { lots[earlier].held_since <= lots[later].held_since }
  }
}

// The shares that have been held since `cutoff`, which is a day's number, or for longer.
pub spec fn aged_shares(lots: [Lot], cutoff: Int) -> Int {
  lots.sum(lot => if lot.held_since.day_number() <= cutoff { lot.shares } else { 0 })
}

// A lot's age runs from its settlement, so it can be older than one that was bought before it.
pub fn after_purchase(take lots: List<Lot>, bought: Lot) -> List<Lot> {
  claim is_permutation(result, old lots + [bought])
  claim if is_oldest_first(old lots) { is_oldest_first(result) }

  at = lots.find_where(lot => lot.held_since > bought.held_since) else lots.size
  lots.insert(at, bought)
  lots
}

// Takes the oldest shares first. A lot that's sold out stays in the list, with no shares.
pub fn after_sale(lots: [Lot], sold: Shares) -> List<Lot> {
  require sold <= lots.sum(shares_in)
  claim result.sum(shares_in) == lots.sum(shares_in) - sold
  claim result.size == lots.size
  claim every i in 0..lots.size {
    result[i].held_since == lots[i].held_since and result[i].shares <= lots[i].shares
  }

  // A lot is only touched once every older one has gone.
  claim every i in 0..lots.size {
    every older in 0..i { result[i] == lots[i] or result[older].shares == 0 }
  }

  claim if is_oldest_first(lots) {
    every cutoff: Int {
      aged_shares(result, cutoff) == max(aged_shares(lots, cutoff) - sold, 0)
    }
  }

  var kept = List<Lot>(), to_sell = sold
  for at, lot in lots {
    invariant to_sell == max(0, sold - lots[..at].sum(shares_in))
    invariant kept.sum(shares_in) == lots[..at].sum(shares_in) - (sold - to_sell)

    taken = min(lot.shares, to_sell)
    kept.push(Lot { ..lot, shares: lot.shares - taken })
    to_sell -= taken
  }

  kept
}

pub fn Ratio.apply(self, shares: Int) -> Int { shares * @new_shares / @old_shares }

// A fraction of a share passes on to the next lot, and the last one is paid out in cash. So
// rounding can't make a share older than it is.
pub fn after_split(lots: [Lot], ratio: Ratio) -> List<Lot> {
  require ratio.apply(lots.sum(shares_in)) <= max_shares
  claim result.sum(shares_in) == lots.sum(shares_in) * ratio.new_shares / ratio.old_shares

  // No holding period restarts: each lot keeps its date, and its part of the holding to within
  // less than a share.
  claim result.size == lots.size
  claim every i in 0..lots.size { result[i].held_since == lots[i].held_since }
  claim every i in 0..lots.size {
    -ratio.old_shares
      < result[i].shares * ratio.old_shares - lots[i].shares * ratio.new_shares
      < ratio.old_shares
  }

  // The shares of any age split by the same ratio, and rounding never adds to them.
  claim if is_oldest_first(lots) {
    every cutoff: Int {
      aged_shares(result, cutoff) == aged_shares(lots, cutoff) * ratio.new_shares / ratio.old_shares
    }
  }

  var split = List<Lot>(), carry = 0
  for at, lot in lots {
    invariant 0 <= carry < ratio.old_shares
    invariant split.sum(shares_in) * ratio.old_shares + carry
      == lots[..at].sum(shares_in) * ratio.new_shares

    parts = lot.shares * ratio.new_shares + carry
    split.push(Lot { ..lot, shares: parts / ratio.old_shares })
    carry = parts % ratio.old_shares
  }

  split
}
