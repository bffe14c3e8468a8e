import time
import ./claims { draft_claims }
import ./dates { Day }
import ./filing { file_claim }
import ./history { Event, Quantity, Trade }
import ./lots { Lot, Ratio, SplitTerm }
import ./records { Claimant, Company, Records }
import ./residence { Residence }
import ./slip_numbers { SlipNumber }
import ./slips { Slip }
import ./treaties { Country }

pub fn day(text: Str) -> Day { time.Date.parse(text) else panic("that isn't a date") }

pub fn buy(shares: Quantity, on: Str, settles: Str) -> Event {
  Event { id: 0, company: 1, date: day(on), change: :purchase(trade(shares, settles)) }
}

pub fn sell(shares: Quantity, on: Str, settles: Str) -> Event {
  Event { id: 0, company: 1, date: day(on), change: :sale(trade(shares, settles)) }
}

pub fn split(new_shares: SplitTerm, old_shares: SplitTerm, on: Str) -> Event {
  Event { id: 0, company: 1, date: day(on), change: :split(Ratio { new_shares, old_shares }) }
}

fn trade(shares: Quantity, settles: Str) -> Trade { Trade { shares, settles_on: day(settles) } }

// Counts the shares that have been held for at least `days` by the given day.
pub fn held_for(lots: [Lot], days: Int, on: Day) -> Int {
  lots.sum(lot => if lot.days_held(on) >= days { lot.shares } else { 0 })
}

pub fn home(country: Country, since: Str) -> Residence {
  Residence { id: 0, country, since: day(since) }
}

// An Aldmark company pays 10.00 on each of 100 shares, and withholds its usual 35%.
pub fn june_slip() -> Slip {
  Slip {
    id: 10,
    company: 1,
    number: SlipNumber("A-1"),
    qualifying_day: day("2025-06-02"),
    paid_on: day("2025-06-10"),
    shares: 100,
    gross: 1000,
    withheld: 350,
  }
}

pub fn later_slip() -> Slip {
  Slip {
    ..june_slip(),
    id: 11,
    number: SlipNumber("A-2"),
    qualifying_day: day("2025-12-01"),
    paid_on: day("2026-01-09"),
  }
}

// A resident of Brevia has long held 100 shares each of an Aldmark and a Corvane company.
pub fn records_with(slips: List<Slip>) -> Records {
  purchase = buy(100, "2020-01-06", "2020-01-08")
  Records {
    claimant: Claimant { name: "Ada Quill", tax_number: "77-1", account: "BV12 3456" },
    residences: [Residence { ..home(:brevia, "2020-01-01"), id: 3 }],
    companies: [
      Company { id: 1, name: "Alder", country: :aldmark },
      Company { id: 2, name: "Corbel", country: :corvane },
    ],
    events: [Event { ..purchase, id: 4 }, Event { ..purchase, id: 5, company: 2 }],
    slips,
  }
}

pub fn file_first_draft(edit records: Records, today: time.Date) {
  draft = draft_claims(records, today)[0]
  _ = file_claim(edit records, draft, today)
}

// Each of these shows as a gap or as nothing, and pasted text often has them.
pub table Unseen  | text: Str {
  space           | " "
  tab             | "\t"
  no_break        | "\u{a0}"
  narrow          | "\u{202f}"
  ideographic     | "\u{3000}"
  soft_hyphen     | "\u{ad}"
  zero_width      | "\u{200b}"
  left_to_right   | "\u{200e}"
  byte_order_mark | "\u{feff}"
}

pub fn unseen_text(marks: [Unseen]) -> Text { marks.map(mark => mark.text).join("") }
