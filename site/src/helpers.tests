import time
import ./dates { Day }
import ./history { Event, Quantity, Trade }
import ./lots { Ratio, SplitTerm }

pub fn day(text: Str) -> Day { time.Date.parse(text) else panic("that isn't a date") }

pub fn buy(shares: Quantity, on: Str, settles: Str) -> Event {
  Event { id: 0, company: 1, date: day(on), change: :purchase(trade(shares, settles)) }
}

pub fn sell(shares: Quantity, on: Str, settles: Str) -> Event {
  Event { id: 0, company: 1, date: day(on), change: :sale(trade(shares, settles)) }
}

pub fn split(new_shares: SplitTerm, old_shares: SplitTerm, on: Str) -> Event {
  Event { id: 0, company: 1, date: day(on), change: :split(Ratio { new_shares, old_shares }) }
}

fn trade(shares: Quantity, settles: Str) -> Trade { Trade { shares, settles_on: day(settles) } }
