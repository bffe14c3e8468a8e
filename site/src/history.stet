// Rebuilds the holding in one company, on any day, from its purchases, sales and splits.
import json { Json }
import ./dates { Day }
import ./lots {
  Lot, Ratio, after_purchase, after_sale, after_split, aged_shares, is_oldest_first, max_shares,
  shares_in,
}

pub type Quantity = Int
  where 1 <= it <= max_shares, "Enter a whole number from 1 to 999,999,999,999."

pub data Trade is Json { shares: Quantity, settles_on: Day }

pub type Change = purchase(Trade) | sale(Trade) | split(Ratio)
pub Change is Json

// A trade is counted in the shares of the day on which it was made.
pub data Event is Json { key id: Int, company: Int, date: Day, change: Change }

// A history stops making sense at a sale of shares that aren't there, or at a count over the limit.
pub type Holding = known(List<Lot>) | broken_at(Event)

// The day on which the company's register shows the change.
pub fn Event.settles_on(self) -> Day {
  match @change {
    :purchase(trade) | :sale(trade) => trade.settles_on
    :split(_) => @date
  }
}

// A split takes effect before its day's trading, and shares can be sold on the day they're bought.
table order_in_day(change: Change) -> Int {
  :split(_)    => 0
  :purchase(_) => 1
  :sale(_)     => 2
}

// Events go by the day of the trade and not of its settlement, so that a split also applies to a
// trade that's still waiting to settle.
pub fn history_of(events: [Event], company: Int) -> List<Event> {
  claim is_permutation(result, events.filter(event => event.company == company))
  claim every i in 1..result.size {
    result[i - 1].date.day_number() <= result[i].date.day_number()
  }

  // On one day, splits come first and sales last.
  claim every later in 0..result.size {
    every earlier in 0..later {
      if result[earlier].date == result[later].date {
        (result[later].change is not :split(_) or result[earlier].change is :split(_))
          and (result[earlier].change is not :sale(_) or result[later].change is :sale(_))
      }
    }
  }

  var history = events.filter(event => event.company == company)
  history.sort_by(event => (event.date.day_number(), order_in_day(event.change)))
  history
}

// What the settled holding means, as a plain count with no lots.
pub spec fn settled_count(history: [Event], day: Day) -> Int {
  last = history.last() else return 0
  before = settled_count(history[..history.size - 1], day)
  match last.change {
    :purchase(trade) if trade.settles_on <= day => before + trade.shares
    :sale(trade) if trade.settles_on <= day => before - trade.shares
    :split(ratio) if last.date <= day => before * ratio.new_shares / ratio.old_shares
    else => before
  }
}

// How many of those are aged, which means held since `cutoff`, a day's number, or for longer. A
// later purchase adds nothing, a sale takes these first, and a split only multiplies them.
pub spec fn aged_count(history: [Event], day: Day, cutoff: Int) -> Int {
  last = history.last() else return 0
  before = aged_count(history[..history.size - 1], day, cutoff)
  match last.change {
    :purchase(trade) if trade.settles_on <= day and trade.settles_on.day_number() <= cutoff =>
      before + trade.shares
    :sale(trade) if trade.settles_on <= day => max(before - trade.shares, 0)
    :split(ratio) if last.date <= day => before * ratio.new_shares / ratio.old_shares
    else => before
  }
}

// No settled sale is for shares that weren't there, and the count never passes the limit.
pub spec fn adds_up(history: [Event], day: Day) -> Bool {
  history.is_empty()
    or (adds_up(history[..history.size - 1], day)
      and 0 <= settled_count(history, day) <= max_shares)
}

// The history adds up on `day`, and on each earlier one back to `cutoff`, which is a day's number.
pub spec fn adds_up_since(history: [Event], day: Day, cutoff: Int) -> Bool {
  adds_up(history, day) and every between: Day {
    if cutoff <= between.day_number() and between <= day { adds_up(history, between) }
  }
}

proof fn only_settlement_changes_counts(history: [Event], one: Day, other: Day) {
  require every event in history { (event.settles_on() <= one) == (event.settles_on() <= other) }
  claim settled_count(history, one) == settled_count(history, other)
  claim adds_up(history, one) == adds_up(history, other)

  if not history.is_empty() {
    only_settlement_changes_counts(history[..history.size - 1], one, other)
  }
}

// If every purchase is aged then so is every share, whatever splits came afterward.
pub proof fn splits_restart_nothing(history: [Event], day: Day, cutoff: Int) {
  require adds_up(history, day)
  require every event in history {
    if event.change is :purchase(trade) and trade.settles_on <= day {
      trade.settles_on.day_number() <= cutoff
    }
  }

  claim aged_count(history, day, cutoff) == settled_count(history, day)
}

pub spec fn has_no_split(history: [Event], after: Day, through: Day) -> Bool {
  every event in history {
    event.change is not :split(_) or not after < event.date <= through
  }
}

// Shares that count as held since `cutoff` were really there on each day in between. Counts can't
// be compared across a split, or on a day when the history doesn't add up.
pub proof fn aged_shares_never_left(history: [Event], day: Day, cutoff: Int, between: Day) {
  require cutoff <= between.day_number() and between <= day and adds_up(history, between)
  require has_no_split(history, between, day)
  claim aged_count(history, day, cutoff) <= settled_count(history, between)
}

// The lots that have settled by the end of `day`.
pub fn holding_on(history: [Event], day: Day) -> Holding {
  claim (result is :known(_)) == adds_up(history, day)
  claim if result is :known(held) { held.sum(shares_in) == settled_count(history, day) }

  // Each share is as old as the trades make it.
  claim if result is :known(held) {
    every cutoff: Int {
      aged_shares(held, cutoff) == aged_count(history, day, cutoff)
    }
  }

  // Only a purchase starts a holding period.
  claim if result is :known(held) {
    every lot in held {
      any event in history {
        event.change is :purchase(_) and event.settles_on() == lot.held_since
      }
    }
  }

  var held = List<Lot>()
  for at, event in history {
    invariant held.sum(shares_in) == settled_count(history[..at], day)
    invariant is_oldest_first(held) and adds_up(history[..at], day)
    invariant every cutoff: Int {
      aged_shares(held, cutoff) == aged_count(history[..at], day, cutoff)
    }

    if event.settles_on() > day { continue }
    held = after(held, event.change) else return :broken_at(event)
  }

  :known(held)
}

pub type Tally = counted(held: Int, aged: Int) | broken_at(Event)

// The counts that `holding_on` would give, in one pass and without its lots. Use this unless the
// lots are shown, since a statement can bring thousands of one company's trades.
pub fn tally_on(history: [Event], day: Day, cutoff: Int) -> Tally {
  claim (result is :counted(_, _)) == adds_up(history, day)
  claim if result is :counted(held, aged) {
    held == settled_count(history, day) and aged == aged_count(history, day, cutoff)
  }

  var held = 0, aged = 0
  for at, event in history {
    invariant adds_up(history[..at], day) and held == settled_count(history[..at], day)

    if event.settles_on() > day { continue }
    match event.change {
      :purchase(trade) => {
        held += trade.shares
        if trade.settles_on.day_number() <= cutoff { aged += trade.shares }
      }
      :sale(trade) => (held, aged) = (held - trade.shares, max(aged - trade.shares, 0))
      :split(ratio) => (held, aged) = (ratio.apply(held), ratio.apply(aged))
    }

    if not 0 <= held <= max_shares { return :broken_at(event) }
  }

  :counted(held, aged)
}

// Finds an event that breaks the history on `day`, or on any of the `days` before it. A sale that
// settles ahead of its purchase only breaks it until that purchase settles.
pub fn fault_within(history: [Event], day: Day, days: Size) -> Event? {
  claim (result is none) == adds_up_since(history, day, day.day_number() - days)

  if fault_on(history, day) is some(event) { return event }
  var checked = day
  for back in 1..=days {
    // Every later day of the period adds up.
    invariant adds_up_since(history, day, day.day_number() - back + 1)
    invariant adds_up(history, checked) and checked.day_number() > day.day_number() - back

    date = day.plus_days(-back) else continue
    earlier = Day.of(date) else continue
    if history.any(event => earlier < event.settles_on() <= checked) {
      if fault_on(history, earlier) is some(event) { return event }
      checked = earlier
    } else {
      proof only_settlement_changes_counts(history, earlier, checked)
    }
  }

  none
}

// The cutoff only decides which shares are aged, and not whether they add up, so any will do.
fn fault_on(history: [Event], day: Day) -> Event? {
  if tally_on(history, day, 0) is :broken_at(event) { event } else { none }
}

fn after(take held: List<Lot>, change: Change) -> List<Lot>? {
  count = held.sum(shares_in)
  match change {
    :purchase(trade) if count + trade.shares <= max_shares =>
      after_purchase(held, Lot { held_since: trade.settles_on, shares: trade.shares })
    :sale(trade) if trade.shares <= count => after_sale(held, trade.shares)
    :split(ratio) if ratio.apply(count) <= max_shares => after_split(held, ratio)
    else => none
  }
}

// The number of shares after each event, as far as the history makes sense.
pub fn balances(history: [Event]) -> List<Int> {
  var held = List<Lot>(), counts = List<Int>()
  for event in history {
    held = after(held, event.change) else break
    counts.push(held.sum(shares_in))
  }

  counts
}
