// The countries, their rules and the treaties between them. All of it is invented.
import json { Json }
import time
import ./dates { Day }

pub type Percent = Int where 0 <= it <= 100

pub type TimeLimit = months_after_payment(u8) | years_after_year_end(u8)

// `usual_rate` is what a country withholds from foreigners. `worth` is its currency's value in a
// common unit, and is only used for estimates across countries.
pub table Country | label: Str | currency: Str | worth: Int | usual_rate: Percent
    | settlement_days: u8 | holding_days: Int {
  aldmark  | "Aldmark"  | "ALK" | 110 | 35 | 2 | 45
  brevia   | "Brevia"   | "BRV" | 100 | 26 | 2 | 30
  corvane  | "Corvane"  | "CVN" | 80  | 30 | 1 | 60
  dunmoor  | "Dunmoor"  | "DMP" | 125 | 25 | 2 | 15
  esteria  | "Esteria"  | "ESL" | 40  | 27 | 3 | 90
  fjellund | "Fjellund" | "FJK" | 50  | 28 | 2 | 30
}

pub Country is Json

pub table time_limit(source: Country) -> TimeLimit {
  :aldmark  => :years_after_year_end(3)
  :brevia   => :years_after_year_end(4)
  :corvane  => :months_after_payment(24)
  :dunmoor  => :months_after_payment(18)
  :esteria  => :months_after_payment(36)
  :fjellund => :years_after_year_end(5)
}

pub table tax_office(source: Country) -> Str {
  :aldmark  => "Federal Tax Chamber"
  :brevia   => "Central Revenue Office"
  :corvane  => "Directorate for Non-Residents"
  :dunmoor  => "Commissioners of Revenue"
  :esteria  => "State Fiscal Agency"
  :fjellund => "Royal Tax Board"
}

// The share of a dividend that `source` may keep from someone who lives in `residence`. It's none
// where the two have no treaty, and no country has one with itself.
pub table treaty_rate(source: Country, residence: Country) -> Percent? {
  :aldmark  | :brevia or :corvane or :fjellund => 15
  :aldmark  | :dunmoor                         => 10
  :aldmark  | :esteria                         => 20
  :brevia   | :aldmark or :dunmoor or :esteria => 15
  :brevia   | :corvane                         => 10
  :brevia   | :fjellund                        => 5
  :corvane  | :aldmark or :fjellund            => 15
  :corvane  | :brevia                          => 10
  :corvane  | :esteria                         => 20
  :dunmoor  | :aldmark or :esteria             => 10
  :dunmoor  | :brevia                          => 15
  :dunmoor  | :fjellund                        => 0
  :esteria  | :aldmark or :corvane             => 20
  :esteria  | :brevia                          => 12
  :esteria  | :dunmoor                         => 10
  :fjellund | :aldmark or :corvane             => 15
  :fjellund | :brevia                          => 5
  :fjellund | :dunmoor                         => 0
  _         | _                                => none
}

// A treaty binds both of its countries, and always lowers the rate.
claim every source: Country {
  every residence: Country {
    match treaty_rate(source, residence) {
      some(rate) => source != residence and rate < source.usual_rate
      none => treaty_rate(residence, source) is none
    }
  }
}

// The last day on which `source` takes a claim for a payment.
pub fn deadline(source: Country, paid_on: Day) -> time.Date {
  claim result > paid_on
  claim match time_limit(source) {
    :years_after_year_end(years) =>
      result.year == paid_on.year + years and result.month == 12 and result.day == 31
    :months_after_payment(months) => result.year * 12 + result.month
        == paid_on.year * 12 + paid_on.month + months
      and result.day == min(paid_on.day, time.month_length(result.year, result.month))
  }

  last_day = match time_limit(source) {
    :months_after_payment(months) => paid_on.plus_months(months)
    :years_after_year_end(years) => time.Date.of(paid_on.year + years, 12, 31)
  }

  last_day else panic("a Day is far from the calendar's end")
}

pub fn usual_settlement(market: Country, traded_on: Day) -> time.Date {
  dates.business_days_after(traded_on, market.settlement_days)
}
