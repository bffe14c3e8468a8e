// Decides, for every slip, whether it can be claimed today.
import time
import ./assessment {
  Assessment, Line, assess, eligible_count, has_true_holding, has_true_refund, is_real_obstacle,
  period_adds_up, refund_cents,
}
import ./history { history_of, settled_count }
import ./older_spellings
import ./records { Company, Records }
import ./register { Filing, Register }
import ./residence { residence_on }
import ./slips { Slip, are_at_odds, is_same_payment, share_a_holding }
import ./treaties { Country, deadline, treaty_rate }

pub type Standing =
  | open
  | filed(number: Int)
  | repeats(Slip)
  | not_yet_paid
  | expired
  | day_in_doubt

// `at_odds_with` is a filed or earlier slip that has this one's payment date, but not its
// qualifying day.
pub data Finding {
  slip: Slip,
  company: Company,
  standing: Standing,
  at_odds_with: Slip?,
  assessment: Assessment,
}

// The line that this slip adds to its country's claim.
pub fn Finding.claimable(self) -> Line? {
  if @standing is :open and @assessment is :worked_out(line) and line.refund > 0 {
    line
  } else {
    none
  }
}

fn first_at_odds(records: Records, at: Int) -> Slip? {
  slip = records.slips[at]
  if records.register.find_slip(other => are_at_odds(other, slip)) is some((_, filed)) {
    return filed
  }

  records.slips[..at].first_where(earlier => are_at_odds(earlier, slip))
}

// The slip that counts for a payment is the one that was filed, or else the first that was entered.
fn standing_of(
  records: Records,
  at: Int,
  company: Company,
  is_at_odds: Bool,
  today: time.Date,
) -> Standing {
  slip = records.slips[at]
  if records.register.find_payment(slip) is some((number, filed)) {
    return if filed.id == slip.id { :filed(number) } else { :repeats(filed) }
  }

  if records.slips[..at].first_where(earlier => is_same_payment(earlier, slip)) is some(first) {
    return :repeats(first)
  }

  if today < slip.paid_on { return :not_yet_paid }
  if today > deadline(company.country, slip.paid_on) { return :expired }
  if is_at_odds { :day_in_doubt } else { :open }
}

// The eligible shares of the other payments that have this slip's company and qualifying day, if
// they're filed or are drafted before it.
pub spec fn claimed_before(slip: Slip, register: Register, earlier: [Finding]) -> Int {
  filed = register.filings.sum(filing => filing.sent.lines.sum(line => {
    is_repeat = if register.has_slip(slip.id) {
      older_spellings.is_same_payment(line.slip, slip)
    } else {
      is_same_payment(line.slip, slip)
    }

    if is_on_its_day(line.slip, slip) and not is_repeat { line.eligible } else { 0 }
  }))

  drafted = earlier.sum(finding => {
    is_repeat = is_same_payment(finding.slip, slip)
    eligible = finding.claimable()?.eligible else 0
    if is_on_its_day(finding.slip, slip) and not is_repeat { eligible } else { 0 }
  })

  filed + drafted
}

spec fn is_on_its_day(other: Slip, slip: Slip) -> Bool {
  other.company == slip.company and other.qualifying_day == slip.qualifying_day
}

// Other accounts' slips that are filed, or are drafted and were entered earlier, have first call on
// the holding. Otherwise each slip could claim all of it.
fn shares_taken(slip: Slip, register: Register, earlier: [Finding]) -> Int {
  claim result == claimed_before(slip, register, earlier)

  if slip.account is none { return 0 }
  filed = if register.has_slip(slip.id) {
    filed_shares(register, other => older_spellings.share_a_holding(other, slip))
  } else {
    filed_shares(register, other => share_a_holding(other, slip))
  }

  drafted = earlier.sum(finding => if share_a_holding(finding.slip, slip) {
    finding.claimable()?.eligible else 0
  } else {
    0
  })

  filed + drafted
}

fn filed_shares(register: Register, counts: pure fn(Slip) -> Bool) -> Int {
  register.filings.sum(filing => filing.sent.lines.sum(line => if counts(line.slip) {
    line.eligible
  } else {
    0
  }))
}

// The slip's company is in `source`, and each of the line's figures follows from the records.
pub spec fn is_backed_by(records: Records, source: Country, line: Line) -> Bool {
  history = history_of(records.events, line.slip.company)
  records.company(line.slip.company)?.country == source
    and line.eligible <= settled_count(history, line.slip.qualifying_day)
    and has_true_holding(line, source, history)
    and has_true_refund(line, source, records.residences)
}

spec fn is_unfiled(records: Records, slip: Slip) -> Bool {
  every filing in records.register.filings {
    every line in filing.sent.lines { not is_same_payment(line.slip, slip) }
  }
}

// The other slip is filed, or was entered before the one at `at`.
spec fn comes_first(records: Records, at: Int, other: Slip) -> Bool {
  require 0 <= at < records.slips.size

  records.slips[..at].has(other) or any filing in records.register.filings {
    any line in filing.sent.lines { line.slip == other }
  }
}

spec fn agrees_on_the_day(other: Slip, slip: Slip) -> Bool {
  if other.company == slip.company and other.paid_on == slip.paid_on {
    other.qualifying_day == slip.qualifying_day
  } else {
    true
  }
}

// Each filed or earlier slip of its company and payment date has its qualifying day too.
spec fn has_agreed_day(records: Records, at: Int) -> Bool {
  require 0 <= at < records.slips.size

  slip = records.slips[at]
  (every earlier in 0..at { agrees_on_the_day(records.slips[earlier], slip) })
    and every filing in records.register.filings {
      every line in filing.sent.lines { agrees_on_the_day(line.slip, slip) }
    }
}

// The slip at `at` is the first for a payment that hasn't been filed, is in time today, and has a
// qualifying day that's not in doubt.
pub spec fn is_open(records: Records, at: Int, today: time.Date) -> Bool {
  require 0 <= at < records.slips.size

  slip = records.slips[at]
  company = records.company(slip.company) else return false
  slip.paid_on <= today <= deadline(company.country, slip.paid_on)
    and is_unfiled(records, slip)
    and has_agreed_day(records, at)
    and every earlier in 0..at { not is_same_payment(records.slips[earlier], slip) }
}

// What the records say can be reclaimed on a slip, if it's open.
pub spec fn cents_due(records: Records, slip: Slip, taken: Int) -> Int {
  company = records.company(slip.company) else return 0
  home = residence_on(records.residences, slip.paid_on) else return 0
  rate = treaty_rate(company.country, home.country) else return 0
  history = history_of(records.events, slip.company)
  if not period_adds_up(slip, company.country, history) { return 0 }
  refund_cents(slip, rate, eligible_count(slip, company.country, history, taken))
}

// If a slip is set aside, the reason that's given is true.
spec fn has_true_standing(records: Records, at: Int, finding: Finding, today: time.Date) -> Bool {
  require 0 <= at < records.slips.size

  slip = finding.slip
  match finding.standing {
    :open => true
    :not_yet_paid => today < slip.paid_on
    :expired => today > deadline(finding.company.country, slip.paid_on)
    :day_in_doubt => finding.at_odds_with is not none
    :repeats(other) => is_same_payment(other, slip)
      and (records.slips[..at].has(other)
        or (other.id != slip.id and not is_unfiled(records, slip)))
    :filed(number) => any filing in records.register.filings {
      filing.number == number and any line in filing.sent.lines { line.slip.id == slip.id }
    }
  }
}

pub spec fn each_payment_is_open_once(findings: [Finding]) -> Bool {
  every later in 0..findings.size {
    every earlier in 0..later {
      findings[later].standing is not :open
        or not is_same_payment(findings[earlier].slip, findings[later].slip)
    }
  }
}

pub fn review(records: Records, today: time.Date) -> List<Finding> {
  claim result.size == records.slips.size
  claim every i in 0..result.size { result[i].slip == records.slips[i] }
  claim each_payment_is_open_once(result)
  claim every finding in result { records.company(finding.slip.company) == finding.company }
  claim every finding in result {
    if finding.assessment is :worked_out(line) {
      line.slip == finding.slip and is_backed_by(records, finding.company.country, line)
    }
  }

  claim every finding in result {
    if finding.standing is :open {
      finding.slip.paid_on <= today <= deadline(finding.company.country, finding.slip.paid_on)
        and is_unfiled(records, finding.slip)
    }
  }

  claim every finding in result {
    if finding.slip.account is none and finding.assessment is :worked_out(line) { line.taken == 0 }
  }

  // No slip is turned down that should pass, and none for a reason that's false.
  claim every i in 0..result.size { (result[i].standing is :open) == is_open(records, i, today) }
  claim every i, finding in result { has_true_standing(records, i, finding, today) }
  claim every i, finding in result {
    match finding.at_odds_with {
      some(other) => not agrees_on_the_day(other, finding.slip) and comes_first(records, i, other)
      none => has_agreed_day(records, i)
    }
  }

  claim every i, finding in result {
    taken = claimed_before(finding.slip, records.register, result[..i])
    match finding.assessment {
      :worked_out(line) =>
        line.taken == taken and line.refund.units == cents_due(records, finding.slip, taken)
      :blocked(obstacle) => cents_due(records, finding.slip, taken) == 0
        and is_real_obstacle(
          obstacle,
          finding.slip,
          finding.company.country,
          history_of(records.events, finding.slip.company),
          records.residences,
        )
    }
  }

  var findings = List<Finding>()
  for at, slip in records.slips {
    invariant findings.size == at and every i in 0..at { findings[i].slip == records.slips[i] }

    company = records.company(slip.company) else panic("every slip has a company")
    history = history_of(records.events, slip.company)
    taken = shares_taken(slip, records.register, findings)
    at_odds_with = first_at_odds(records, at)
    findings.push(Finding {
      slip,
      company,
      standing: standing_of(records, at, company, at_odds_with is not none, today),
      at_odds_with,
      assessment: assess(slip, company.country, history, records.residences, taken: taken),
    })
  }

  findings
}

// Trades and residences can be corrected after a filing, which may then no longer match them.
pub fn still_agrees(filing: Filing, findings: [Finding]) -> Bool {
  filing.sent.lines.all(sent => {
    finding = findings.first_where(it => it.slip.id == sent.slip.id) else return false
    finding.assessment is :worked_out(now)
      and (now.residence, now.eligible, now.refund) == (sent.residence, sent.eligible, sent.refund)
  })
}
