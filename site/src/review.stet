// Decides, for every slip, whether it can be claimed today.
import time
import ./assessment { Assessment, Line, assess, has_true_holding, has_true_refund }
import ./history { history_of, settled_count }
import ./records { Company, Records }
import ./register { Filing }
import ./slips { Slip, is_same_payment }
import ./treaties { Country, deadline }

pub type Standing = open | filed(number: Int) | repeats(Slip) | not_yet_paid | expired

pub data Finding { slip: Slip, company: Company, standing: Standing, assessment: Assessment }

// The line that this slip adds to its country's claim.
pub fn Finding.claimable(self) -> Line? {
  if @standing is :open and @assessment is :worked_out(line) and line.refund > 0 {
    line
  } else {
    none
  }
}

// The slip that counts for a payment is the one that was filed, or else the first that was entered.
fn standing_of(records: Records, at: Int, company: Company, today: time.Date) -> Standing {
  slip = records.slips[at]
  if records.register.find_payment(slip) is some((number, filed)) {
    return if filed.id == slip.id { :filed(number) } else { :repeats(filed) }
  }

  if records.slips[..at].first_where(earlier => is_same_payment(earlier, slip)) is some(first) {
    return :repeats(first)
  }

  if today < slip.paid_on { return :not_yet_paid }
  if today > deadline(company.country, slip.paid_on) { return :expired }
  :open
}

// The slip's company is in `source`, and each of the line's figures follows from the records.
pub spec fn is_backed_by(records: Records, source: Country, line: Line) -> Bool {
  history = history_of(records.events, line.slip.company)
  records.company(line.slip.company)?.country == source
    and line.eligible <= settled_count(history, line.slip.qualifying_day)
    and has_true_holding(line, source, history)
    and has_true_refund(line, source, records.residences)
}

spec fn is_unfiled(records: Records, slip: Slip) -> Bool {
  every filing in records.register.filings {
    every line in filing.sent.lines { not is_same_payment(line.slip, slip) }
  }
}

pub spec fn each_payment_is_open_once(findings: [Finding]) -> Bool {
  every later in 0..findings.size {
    every earlier in 0..later {
      findings[later].standing is not :open
        or not is_same_payment(findings[earlier].slip, findings[later].slip)
    }
  }
}

pub fn review(records: Records, today: time.Date) -> List<Finding> {
  claim result.size == records.slips.size
  claim every i in 0..result.size { result[i].slip == records.slips[i] }
  claim each_payment_is_open_once(result)
  claim every finding in result { records.company(finding.slip.company) == finding.company }
  claim every finding in result {
    if finding.assessment is :worked_out(line) {
      line.slip == finding.slip and is_backed_by(records, finding.company.country, line)
    }
  }

  claim every finding in result {
    if finding.standing is :open {
      finding.slip.paid_on <= today <= deadline(finding.company.country, finding.slip.paid_on)
        and is_unfiled(records, finding.slip)
    }
  }

  var findings = List<Finding>()
  for at, slip in records.slips {
    invariant findings.size == at and every i in 0..at { findings[i].slip == records.slips[i] }

    company = records.company(slip.company) else panic("every slip has a company")
    history = history_of(records.events, slip.company)
    findings.push(Finding {
      slip,
      company,
      standing: standing_of(records, at, company, today),
      assessment: assess(slip, company.country, history, records.residences),
    })
  }

  findings
}

// Trades and residences can be corrected after a filing, which may then no longer match them.
pub fn still_agrees(filing: Filing, findings: [Finding]) -> Bool {
  filing.sent.lines.all(sent => {
    finding = findings.first_where(it => it.slip.id == sent.slip.id) else return false
    finding.assessment is :worked_out(now)
      and (now.residence, now.eligible, now.refund) == (sent.residence, sent.eligible, sent.refund)
  })
}
