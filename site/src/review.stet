// Decides, for every slip, whether it can be claimed today. The claims' terms are in
// review_specs.stet.
import time
import ./assessment { Assessment, Line, assess, is_real_obstacle }
import ./history { history_of }
import ./older_spellings
import ./records { Company, Records }
import ./register { Filing, Register }
import ./review_specs {
  cents_due, claimed_before, comes_first, each_payment_is_open_once, has_true_standing,
  is_backed_by, is_open, is_unfiled, no_days_differ, was_sent,
}
import ./slips { Slip, days_differ, is_same_payment, share_a_holding }
import ./treaties { deadline }

pub type Standing =
  | open
  | filed(sent: Line)
  | repeats(Slip)
  | not_yet_paid
  | expired
  | days_differ(Slip)

// `days_differ_from` is a filed or earlier slip that has this one's payment date, but not its
// qualifying day. A slip that's set aside for some other reason is told of it too.
pub data Finding {
  slip: Slip,
  company: Company,
  standing: Standing,
  days_differ_from: Slip?,
  assessment: Assessment,
}

// A filed slip is shown with the working that was sent, whatever has been corrected since.
pub fn Finding.shown_assessment(self) -> Assessment {
  if @standing is :filed(sent) { :worked_out(sent) } else { @assessment }
}

pub fn Finding.filed_or_claimable(self) -> Line? {
  if @standing is :filed(sent) { sent } else { @claimable() }
}

// The line that this slip adds to its country's draft.
pub fn Finding.claimable(self) -> Line? {
  if @standing is :open and @assessment is :worked_out(line) and line.refund > 0 {
    line
  } else {
    none
  }
}

// The slip that counts for a payment is the one that was filed, or else the first that was entered.
fn standing_of(records: Records, at: Int, company: Company, today: time.Date) -> Standing {
  slip = records.slips[at]
  if filed_line_for(slip, records) is some(line) {
    return if line.slip.id == slip.id { :filed(line) } else { :repeats(line.slip) }
  }

  if records.slips[..at].first_where(earlier => is_same_payment(earlier, slip)) is some(first) {
    return :repeats(first)
  }

  if today < slip.paid_on { return :not_yet_paid }
  if today > deadline(company.country, slip.paid_on) { return :expired }
  if first_whose_days_differ(records, at) is some(other) { return :days_differ(other) }
  :open
}

// Older records may have filed one payment by two slips, and each of those then finds its own line.
fn filed_line_for(slip: Slip, records: Records) -> Line? {
  claim (result is none) == is_unfiled(records, slip)
  claim if result is some(line) { is_same_payment(line.slip, slip) and was_sent(records, line) }

  register = records.register
  own = register.find_line(filed => filed.id == slip.id and is_same_payment(filed, slip))
  (own else register.find_line(filed => is_same_payment(filed, slip)))?.line
}

fn first_whose_days_differ(records: Records, at: Int) -> Slip? {
  slip = records.slips[at]
  if records.register.find_line(other => days_differ(other, slip)) is some(filed) {
    return filed.line.slip
  }

  records.slips[..at].first_where(earlier => days_differ(earlier, slip))
}

pub fn review(records: Records, today: time.Date) -> List<Finding> {
  claim result.size == records.slips.size
  claim every i in 0..result.size { result[i].slip == records.slips[i] }
  claim each_payment_is_open_once(result)
  claim every finding in result { records.company(finding.slip.company) == finding.company }
  claim every finding in result {
    if finding.assessment is :worked_out(line) {
      line.slip == finding.slip and is_backed_by(records, finding.company.country, line)
    }
  }

  claim every finding in result {
    if finding.slip.account is none and finding.assessment is :worked_out(line) { line.taken == 0 }
  }

  // No slip is turned down that should pass, and none for a reason that's false.
  claim every i in 0..result.size { (result[i].standing is :open) == is_open(records, i, today) }
  claim every i, finding in result { has_true_standing(records, i, finding, today) }

  // A slip that's in a filing stands as filed, even if another filed slip repeats it.
  claim every finding in result {
    every filing in records.register.filings {
      every line in filing.sent.lines { line.slip != finding.slip or finding.standing is :filed(_) }
    }
  }

  claim every i, finding in result {
    match finding.days_differ_from {
      some(other) =>
        review_specs.days_differ(other, finding.slip) and comes_first(records, i, other)
      none => no_days_differ(records, i)
    }
  }

  claim every i, finding in result {
    taken = claimed_before(finding.slip, records.register, result[..i])
    match finding.assessment {
      :worked_out(line) =>
        line.taken == taken and line.refund.units == cents_due(records, finding.slip, taken)
      :blocked(obstacle) => cents_due(records, finding.slip, taken) == 0
        and is_real_obstacle(
          obstacle,
          finding.slip,
          finding.company.country,
          history_of(records.events, finding.slip.company),
          records.residences,
        )
    }
  }

  var findings = List<Finding>()
  for at, slip in records.slips {
    invariant findings.size == at and every i in 0..at { findings[i].slip == records.slips[i] }

    company = records.company(slip.company) else panic("every slip has a company")
    history = history_of(records.events, slip.company)
    taken = shares_taken(slip, records.register, findings)
    standing = standing_of(records, at, company, today)
    days_differ_from: Slip? = match standing {
      :open => none
      :days_differ(other) => other
      else => first_whose_days_differ(records, at)
    }

    findings.push(Finding {
      slip,
      company,
      standing,
      days_differ_from,
      assessment: assess(slip, company.country, history, records.residences, taken: taken),
    })
  }

  findings
}

// Other accounts' slips that are filed, or are drafted and were entered earlier, have first call on
// the holding. Otherwise each slip could claim all of it.
fn shares_taken(slip: Slip, register: Register, earlier: [Finding]) -> Int {
  claim result == claimed_before(slip, register, earlier)

  if slip.account is none { return 0 }
  filed = if register.has_slip(slip.id) {
    filed_shares(register, other => older_spellings.share_a_holding(other, slip))
  } else {
    filed_shares(register, other => share_a_holding(other, slip))
  }

  drafted = earlier.sum(finding => if share_a_holding(finding.slip, slip) {
    finding.claimable()?.eligible else 0
  } else {
    0
  })

  filed + drafted
}

fn filed_shares(register: Register, counts: pure fn(Slip) -> Bool) -> Int {
  register.filings.sum(filing => filing.sent.lines.sum(line => if counts(line.slip) {
    line.eligible
  } else {
    0
  }))
}

// Trades and residences can be corrected after a filing, which may then no longer match them.
pub fn still_agrees(filing: Filing, findings: [Finding]) -> Bool {
  filing.sent.lines.all(sent => {
    finding = findings.first_where(it => it.slip.id == sent.slip.id) else return false
    finding.assessment is :worked_out(now)
      and (now.residence, now.eligible, now.refund) == (sent.residence, sent.eligible, sent.refund)
  })
}
