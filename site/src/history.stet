// Rebuilds the holding in one company, on any day, from its purchases, sales and splits.
import json { Json }
import ./dates { Day }
import ./lots { Lot, Ratio, after_purchase, after_sale, after_split, max_shares, shares_in }

pub type Quantity = Int
  where 1 <= it <= max_shares, "Enter a whole number from 1 to 999,999,999,999."

pub data Trade is Json { shares: Quantity, settles_on: Day }

pub type Change = purchase(Trade) | sale(Trade) | split(Ratio)
pub Change is Json

// A trade is counted in the shares of the day on which it was made.
pub data Event is Json { key id: Int, company: Int, date: Day, change: Change }

// A history stops making sense at a sale of shares that aren't there, or at a count over the limit.
pub type Holding = known(List<Lot>) | broken_at(Event)

// The day on which the company's register shows the change.
pub fn Event.settles_on(self) -> Day {
  match @change {
    :purchase(trade) | :sale(trade) => trade.settles_on
    :split(_) => @date
  }
}

// A split takes effect before its day's trading, and shares can be sold on the day they're bought.
table order_in_day(change: Change) -> Int {
  :split(_)    => 0
  :purchase(_) => 1
  :sale(_)     => 2
}

// Events go by the day of the trade and not of its settlement, so that a split also applies to a
// trade that's still waiting to settle.
pub fn history_of(events: [Event], company: Int) -> List<Event> {
  claim is_permutation(result, events.filter(event => event.company == company))
  claim every i in 1..result.size {
    result[i - 1].date.day_number() <= result[i].date.day_number()
  }

  var history = events.filter(event => event.company == company)
  history.sort_by(event => (event.date.day_number(), order_in_day(event.change)))
  history
}

// What the settled holding means, as a plain count with no lots.
pub spec fn settled_count(history: [Event], day: Day) -> Int {
  last = history.last() else return 0
  before = settled_count(history[..history.size - 1], day)
  match last.change {
    :purchase(trade) if trade.settles_on <= day => before + trade.shares
    :sale(trade) if trade.settles_on <= day => before - trade.shares
    :split(ratio) if last.date <= day => before * ratio.new_shares / ratio.old_shares
    else => before
  }
}

// The lots that have settled by the end of `day`.
pub fn holding_on(history: [Event], day: Day) -> Holding {
  claim if result is :known(held) { held.sum(shares_in) == settled_count(history, day) }

  // Only a purchase starts a holding period.
  claim if result is :known(held) {
    every lot in held {
      any event in history {
        event.change is :purchase(_) and event.settles_on() == lot.held_since
      }
    }
  }

  var held = List<Lot>()
  for at, event in history {
    invariant held.sum(shares_in) == settled_count(history[..at], day)

    if event.settles_on() > day { continue }
    held = after(held, event.change) else return :broken_at(event)
  }

  :known(held)
}

fn after(take held: List<Lot>, change: Change) -> List<Lot>? {
  count = held.sum(shares_in)
  match change {
    :purchase(trade) if count + trade.shares <= max_shares =>
      after_purchase(held, Lot { held_since: trade.settles_on, shares: trade.shares })
    :sale(trade) if trade.shares <= count => after_sale(held, trade.shares)
    :split(ratio) if ratio.apply(count) <= max_shares => after_split(held, ratio)
    else => none
  }
}

// The number of shares after each event, as far as the history makes sense.
pub fn balances(history: [Event]) -> List<Int> {
  var held = List<Lot>(), counts = List<Int>()
  for event in history {
    held = after(held, event.change) else break
    counts.push(held.sum(shares_in))
  }

  counts
}
