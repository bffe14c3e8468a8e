// Works out the refund that one slip would earn, from the holding and the treaty.
import json { Json }
import ./dates { Day }
import ./history {
  Event, adds_up_since, aged_count, aged_shares_never_left, fault_within, has_no_split,
  settled_count, tally_on,
}
import ./residence { Residence, residence_on }
import ./slips { Money, Slip }
import ./treaties { Country, Percent, treaty_rate }

// One line of a claim's schedule. `held` is the holding on the qualifying day, and `taken` is how
// many of those shares other accounts' slips had claimed. Every filed line is saved, so it has
// nothing that grows with the trades.
pub type Line {
  pub readonly slip: Slip,
  pub readonly residence: Country,
  pub readonly rate: Percent,
  pub readonly held: Int,
  pub readonly taken: Int = 0,
  pub readonly eligible: Int,
  pub readonly refund: Money,
}
  claim 0 <= @refund <= @slip.withheld
  claim 0 <= @eligible <= @held and @eligible <= @slip.shares
  claim 0 <= @taken and (@eligible == 0 or @eligible <= @held - @taken)

// Earlier versions saved each line's lots too. Naming them here lets those records open, without
// them.
pub Line is Json { removed = ["lots"] }

pub type Obstacle = no_residence | domestic | no_treaty(Country) | broken_history(Event)
pub type Assessment = worked_out(Line) | blocked(Obstacle)

// Rounding goes the tax office's way, both here and in the refund.
pub fn treaty_tax(slip: Slip, rate: Percent) -> Money {
  slip.gross.mul_div(rate, 100, :up) else never
}

pub fn excess_tax(slip: Slip, rate: Percent) -> Money {
  max(slip.withheld - treaty_tax(slip, rate), 0)
}

pub spec fn refund_cents(slip: Slip, rate: Percent, shares: Int) -> Int {
  kept_cents = (slip.gross.units * rate + 99) / 100
  max(slip.withheld.units - kept_cents, 0) * shares / slip.shares
}

// A refund never leaves the country with less than the treaty gives it.
pub spec fn leaves_treaty_tax(slip: Slip, rate: Percent, refund: Money) -> Bool {
  refund == 0 or (slip.withheld.units - refund.units) * 100 >= slip.gross.units * rate
}

// The part of the excess tax that falls on some of the slip's shares.
pub fn excess_on(slip: Slip, rate: Percent, shares: Int) -> Money {
  require 0 <= shares <= slip.shares
  claim result.units == refund_cents(slip, rate, shares)
  claim leaves_treaty_tax(slip, rate, result)

  excess_tax(slip, rate).mul_div(shares, slip.shares, :down) else never
}

// The slip's shares that the trades show were held for the country's whole holding period, once
// other accounts' slips have had theirs.
pub spec fn eligible_count(slip: Slip, source: Country, history: [Event], taken: Int) -> Int {
  day = slip.qualifying_day
  min(slip.shares, max(aged_count(history, day, day.day_number() - source.holding_days) - taken, 0))
}

// The trades add up on the slip's qualifying day, and throughout the holding period before it.
pub spec fn period_adds_up(slip: Slip, source: Country, history: [Event]) -> Bool {
  day = slip.qualifying_day
  adds_up_since(history, day, day.day_number() - source.holding_days)
}

// The line's eligible shares were in the settled holding on each day of the holding period. Counts
// can't be compared across a split.
spec fn stayed_settled(line: Line, source: Country, history: [Event]) -> Bool {
  day = line.slip.qualifying_day
  every between: Day {
    if day.day_number() - source.holding_days <= between.day_number()
        and between <= day
        and has_no_split(history, between, day) {
      line.eligible <= max(settled_count(history, between), 0)
    }
  }
}

// The line's counts are those that the trades give.
pub spec fn has_true_holding(line: Line, source: Country, history: [Event]) -> Bool {
  day = line.slip.qualifying_day
  period_adds_up(line.slip, source, history)
    and line.held == settled_count(history, day)
    and line.eligible == eligible_count(line.slip, source, history, line.taken)
    and stayed_settled(line, source, history)
}

// The line has the treaty rate of the residence on the day of payment, and the refund at that rate.
pub spec fn has_true_refund(line: Line, source: Country, residences: [Residence]) -> Bool {
  residence_on(residences, line.slip.paid_on)?.country == line.residence
    and treaty_rate(source, line.residence) == line.rate
    and line.refund.units == refund_cents(line.slip, line.rate, line.eligible)
    and leaves_treaty_tax(line.slip, line.rate, line.refund)
}

pub spec fn is_real_obstacle(
  obstacle: Obstacle,
  slip: Slip,
  source: Country,
  history: [Event],
  residences: [Residence],
) -> Bool {
  home = residence_on(residences, slip.paid_on)?.country
  match obstacle {
    :no_residence => home is none
    :domestic => home == source
    :no_treaty(country) => home == country and treaty_rate(source, country) is none
    :broken_history(_) => not period_adds_up(slip, source, history)
  }
}

pub fn assess(
  slip: Slip,
  source: Country,
  history: [Event],
  residences: [Residence],
  taken: Int = 0,
) -> Assessment {
  require taken >= 0
  claim if result is :worked_out(line) {
    line.slip == slip and line.taken == taken and has_true_holding(line, source, history)
  }

  claim if result is :worked_out(line) { has_true_refund(line, source, residences) }
  claim if result is :blocked(obstacle) {
    is_real_obstacle(obstacle, slip, source, history, residences)
  }

  home = residence_on(residences, slip.paid_on) else return :blocked(:no_residence)
  if home.country == source { return :blocked(:domestic) }
  rate = treaty_rate(source, home.country) else return :blocked(:no_treaty(home.country))

  day = slip.qualifying_day
  if fault_within(history, day, source.holding_days) is some(event) {
    return :blocked(:broken_history(event))
  }

  cutoff = day.day_number() - source.holding_days
  prove every between: Day {
    if cutoff <= between.day_number() and between <= day and has_no_split(history, between, day) {
      aged_count(history, day, cutoff) <= settled_count(history, between)
    }
  } by {
    aged_shares_never_left(history, day, cutoff, between)
  }

  :counted(held, aged) = tally_on(history, day, cutoff) else never
  eligible = min(slip.shares, max(aged - taken, 0))
  :worked_out(Line {
    slip,
    residence: home.country,
    rate,
    held,
    taken,
    eligible,
    refund: excess_on(slip, rate, eligible),
  })
}

// The shares that are left for this slip. A corrected holding may be less than what's been filed.
pub fn Line.available(self) -> Int { max(@held - @taken, 0) }

// Each of a slip's shares is eligible, or too recent, or not held.
pub fn Line.too_recent(self) -> Int { min(@slip.shares, @available()) - @eligible }
pub fn Line.not_held(self) -> Int { max(@slip.shares - @available(), 0) }
