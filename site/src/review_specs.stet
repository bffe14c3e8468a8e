// The terms of the claims about `review`. They stay separate from the code in review.stet, even
// where the two look alike, so that one mistake can't change both.
import time
import ./assessment {
  Line, eligible_count, has_true_holding, has_true_refund, period_adds_up, refund_cents,
}
import ./history { history_of, settled_count }
import ./older_spellings
import ./records { Records }
import ./register { Register }
import ./residence { residence_on }
import ./review { Finding }
import ./slips { Slip, is_same_payment }
import ./treaties { Country, deadline, treaty_rate }

// The slip's company is in `source`, and each of the line's figures follows from the records.
pub spec fn is_backed_by(records: Records, source: Country, line: Line) -> Bool {
  history = history_of(records.events, line.slip.company)
  records.company(line.slip.company)?.country == source
    and line.eligible <= settled_count(history, line.slip.qualifying_day)
    and has_true_holding(line, source, history)
    and has_true_refund(line, source, records.residences)
}

pub spec fn was_sent(records: Records, line: Line) -> Bool {
  any filing in records.register.filings { filing.sent.lines.has(line) }
}

pub spec fn is_unfiled(records: Records, slip: Slip) -> Bool {
  every filing in records.register.filings {
    every line in filing.sent.lines { not is_same_payment(line.slip, slip) }
  }
}

// The other slip is filed, or was entered before the one at `at`.
pub spec fn comes_first(records: Records, at: Int, other: Slip) -> Bool {
  require 0 <= at < records.slips.size

  records.slips[..at].has(other) or any filing in records.register.filings {
    any line in filing.sent.lines { line.slip == other }
  }
}

pub spec fn days_differ(other: Slip, slip: Slip) -> Bool {
  if other.company == slip.company and other.paid_on == slip.paid_on {
    other.qualifying_day != slip.qualifying_day
  } else {
    false
  }
}

// Each filed or earlier slip of its company and payment date has its qualifying day too.
pub spec fn no_days_differ(records: Records, at: Int) -> Bool {
  require 0 <= at < records.slips.size

  slip = records.slips[at]
  (every earlier in 0..at { not days_differ(records.slips[earlier], slip) })
    and every filing in records.register.filings {
      every line in filing.sent.lines { not days_differ(line.slip, slip) }
    }
}

// The slip at `at` is the first for a payment that hasn't been filed, and is in time today, and
// no qualifying days differ.
pub spec fn is_open(records: Records, at: Int, today: time.Date) -> Bool {
  require 0 <= at < records.slips.size

  slip = records.slips[at]
  company = records.company(slip.company) else return false
  slip.paid_on <= today <= deadline(company.country, slip.paid_on)
    and is_unfiled(records, slip)
    and no_days_differ(records, at)
    and every earlier in 0..at { not is_same_payment(records.slips[earlier], slip) }
}

// What the records say can be reclaimed on a slip, if it's open.
pub spec fn cents_due(records: Records, slip: Slip, taken: Int) -> Int {
  company = records.company(slip.company) else return 0
  home = residence_on(records.residences, slip.paid_on) else return 0
  rate = treaty_rate(company.country, home.country) else return 0
  history = history_of(records.events, slip.company)
  if not period_adds_up(slip, company.country, history) { return 0 }
  refund_cents(slip, rate, eligible_count(slip, company.country, history, taken))
}

// If a slip is set aside, the reason that's given is true.
pub spec fn has_true_standing(
  records: Records,
  at: Int,
  finding: Finding,
  today: time.Date,
) -> Bool {
  require 0 <= at < records.slips.size

  slip = finding.slip
  match finding.standing {
    :open => true
    :not_yet_paid => today < slip.paid_on
    :expired => today > deadline(finding.company.country, slip.paid_on)
    :days_differ(other) => finding.days_differ_from == other
    :repeats(other) => is_same_payment(other, slip)
      and (records.slips[..at].has(other)
        or (other.id != slip.id and not is_unfiled(records, slip)))
    :filed(sent) =>
      sent.slip.id == slip.id and is_same_payment(sent.slip, slip) and was_sent(records, sent)
  }
}

pub spec fn each_payment_is_open_once(findings: [Finding]) -> Bool {
  every later in 0..findings.size {
    every earlier in 0..later {
      findings[later].standing is not :open
        or not is_same_payment(findings[earlier].slip, findings[later].slip)
    }
  }
}

// The eligible shares of the other payments that have this slip's company and qualifying day, if
// they're filed or are drafted before it.
pub spec fn claimed_before(slip: Slip, register: Register, earlier: [Finding]) -> Int {
  filed = register.filings.sum(filing => filing.sent.lines.sum(line => {
    is_repeat = if register.has_slip(slip.id) {
      older_spellings.is_same_payment(line.slip, slip)
    } else {
      is_same_payment(line.slip, slip)
    }

    if is_on_its_day(line.slip, slip) and not is_repeat { line.eligible } else { 0 }
  }))

  drafted = earlier.sum(finding => {
    is_repeat = is_same_payment(finding.slip, slip)
    eligible = finding.claimable()?.eligible else 0
    if is_on_its_day(finding.slip, slip) and not is_repeat { eligible } else { 0 }
  })

  filed + drafted
}

spec fn is_on_its_day(other: Slip, slip: Slip) -> Bool {
  other.company == slip.company and other.qualifying_day == slip.qualifying_day
}
