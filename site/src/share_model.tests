// A slow model of a holding, which follows every share by itself, a day at a time.
import ./dates { Day }
import ./helpers { day }
import ./history { Event, Trade }
import ./lots { Ratio }

pub type Few = Int where 1 <= it <= 4
pub type Lag = Int where 0 <= it <= 2

// A tick is 15 days, so each holding period is a whole number of them, and Aldmark's is three.
pub type Tick = Int where 0 <= it <= 7
pub type Step = buy(Tick, Lag, Few) | sell(Tick, Lag, Few) | split(Tick, Few, Few)

pub fn date_of(tick: Int) -> Day {
  day("2025-01-01").plus_days(15 * tick) else panic("that's a date")
}

pub fn event_for(step: Step) -> Event {
  match step {
    :buy(tick, lag, shares) =>
      event_at(tick, :purchase(Trade { shares, settles_on: date_of(tick + lag) }))
    :sell(tick, lag, shares) =>
      event_at(tick, :sale(Trade { shares, settles_on: date_of(tick + lag) }))
    :split(tick, new_shares, old_shares) => event_at(tick, :split(Ratio { new_shares, old_shares }))
  }
}

fn event_at(tick: Tick, change: history.Change) -> Event {
  Event { id: 0, company: 1, date: date_of(tick), change }
}

// Gives the shares at `last`, unless a sale had too few then or in the `ticks` before.
pub fn shares_after_period(steps: [Step], last: Tick, ticks: Int) -> List<Int>? {
  for tick in max(last - ticks, 0)..last { _ = try shares_at(steps, tick) }
  shares_at(steps, last)
}

// Gives the tick at which each share settled, or none if a sale had too few.
fn shares_at(steps: [Step], last: Tick) -> List<Int>? {
  var shares = List<Int>()
  for now in 0..=last {
    for step in steps {
      if step is :split(tick, after, before) and tick == now {
        // A new share is as old as the last of the old shares that went into it.
        shares = List.filled_by(
          shares.size * after / before,
          at => shares[((at + 1) * before - 1) / after],
        )
      }
    }

    for step in steps {
      if step is :buy(tick, lag, count) and tick == now and tick + lag <= last {
        shares.grow_by(count, tick + lag)
      }
    }

    shares.sort()
    for step in steps {
      if step is :sell(tick, lag, count) and tick == now and tick + lag <= last {
        if count > shares.size { return none }
        shares.remove_range(0, count)
      }
    }
  }

  shares
}
