// How figures and problems are put into words, wherever they're shown.
import locale
import ./history { Event }
import ./register { Filing }
import ./slips { Money }
import ./treaties { Country }

pub fn figure(amount: Money) -> Text { locale.number(amount, decimals: 2) }

pub fn money(amount: Money, country: Country) -> Text { "{figure(amount)} {country.currency}" }

pub fn shares(count: Int) -> Text {
  if count == 1 { "1 share" } else { "{locale.number(count)} shares" }
}

pub fn references(filings: [Filing]) -> Text {
  noun = if filings.size == 1 { "claim" } else { "claims" }
  "{noun} {filings.map(filing => filing.reference()).join(", ")}"
}

pub fn describe_new_filings(filings: [Filing]) -> Text {
  "You've just filed {references(filings)}, so nothing was changed."
}

pub fn describe_fault(fault: Event) -> Text {
  date = locale.date(fault.date)
  if fault.change is :sale(_) {
    "The sale of {date} is for more shares than you held. "
      + "Is a purchase or a split missing, or does a purchase settle after the sale?"
  } else {
    "The entry of {date} gives you more shares than any company has."
  }
}
