// Accounts for all the tax that was withheld: what comes back, and why the rest doesn't.
import ./assessment { Line, excess_on, excess_tax }
import ./register { Register }
import ./review { Finding }
import ./slips { Money }
import ./treaties { Country }

pub table Fate   | label: Str {
  reclaimable    | "Ready to claim"
  filed          | "Already claimed"
  agreed         | "Kept at the treaty rate"
  outside_treaty | "No treaty applies"
  too_recent     | "Held too briefly"
  unsupported    | "Not backed by your records"
  expired        | "Expired"
}

pub data Portion { key fate: Fate, amount: Money }

// `refund_fate` is what became of the part that could be reclaimed.
fn portions_of_line(line: Line, refund_fate: Fate) -> List<Portion> {
  claim result.sum(portion => portion.amount) == line.slip.withheld

  excess = excess_tax(line.slip, line.rate)
  on_held = excess_on(line.slip, line.rate, line.eligible + line.too_recent())
  [
    Portion { fate: refund_fate, amount: line.refund },
    Portion { fate: :too_recent, amount: on_held - line.refund },
    Portion { fate: :unsupported, amount: excess - on_held },
    Portion { fate: :agreed, amount: line.slip.withheld - excess },
  ]
}

// A repeated or unpaid slip has had no tax withheld, and a filed one is counted from its filing.
fn portions_of(finding: Finding) -> List<Portion> {
  refund_fate: Fate = match finding.standing {
    :open => :reclaimable
    :expired => :expired
    :days_differ(_) => :unsupported
    :filed(_) | :repeats(_) | :not_yet_paid => return []
  }

  amount = finding.slip.withheld
  match finding.assessment {
    :worked_out(line) => portions_of_line(line, refund_fate)
    :blocked(:domestic | :no_treaty(_)) => [Portion { fate: :outside_treaty, amount }]
    :blocked(:no_residence | :broken_history(_)) => [Portion { fate: :unsupported, amount }]
  }
}

// Each country's total is converted once, so that the figures agree with the claims' own.
pub fn breakdown(findings: [Finding], register: Register, home: Country) -> List<Portion> {
  by_country = Country.all.map(country => (country, portions_in(country, findings, register)))
  Fate.all.map(fate => {
    amount =
      by_country.sum(((country, portions)) => estimate(amount_of(portions, fate), country, home))
    Portion { fate, amount }
  })
}

fn portions_in(country: Country, findings: [Finding], register: Register) -> List<Portion> {
  var portions =
    findings.filter(finding => finding.company.country == country).flat_map(portions_of)
  for filing in register.filings {
    if filing.sent.country != country { continue }
    for line in filing.sent.lines { portions += portions_of_line(line, :filed) }
  }

  portions
}

pub fn amount_of(portions: [Portion], fate: Fate) -> Money {
  portions.filter(portion => portion.fate == fate).sum(portion => portion.amount)
}

pub fn estimate(amount: Money, from: Country, to: Country) -> Money {
  amount.mul_div(from.worth, to.worth, :half_up)
    else panic("a slip's amounts are far below Money's limit")
}
