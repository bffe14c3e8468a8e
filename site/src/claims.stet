// Gathers the slips that can be claimed into one claim for each country.
import json { Json }
import time
import ./assessment { Line }
import ./dates { Day }
import ./records { Records }
import ./review { Finding, review }
import ./review_specs {
  cents_due, claimed_before, each_payment_is_open_once, is_backed_by, is_open,
}
import ./shared_holding {
  claimable_on, eligible_on, fit_the_holding, fit_the_holding_by_payment_date,
  stays_within_it_by_payment_date, stays_within_the_holding,
}
import ./slips { Money, Slip, is_same_payment }
import ./treaties { Country, deadline }

pub data Claim is Json { key country: Country, lines: List<Line> } where not lines.is_empty()

pub spec fn has_no_repeats(lines: [Line]) -> Bool {
  every later in 0..lines.size {
    every earlier in 0..later { not is_same_payment(lines[earlier].slip, lines[later].slip) }
  }
}

pub spec fn are_apart(a: Claim, b: Claim) -> Bool {
  every one in a.lines {
    every other in b.lines { not is_same_payment(one.slip, other.slip) }
  }
}

spec fn is_gathered(finding: Finding, drafts: [Claim]) -> Bool {
  line = finding.claimable() else return true
  any draft in drafts {
    draft.country == finding.company.country and draft.lines.has(line)
  }
}

spec fn is_claimed(slip: Slip, drafts: [Claim]) -> Bool {
  any draft in drafts {
    any line in draft.lines { line.slip == slip }
  }
}

pub fn draft_claims(records: Records, today: time.Date) -> List<Claim> {
  // No payment is claimed twice, and no country gets two claims.
  claim every draft in result { has_no_repeats(draft.lines) }
  claim every draft in result {
    every filing in records.register.filings { are_apart(filing.sent, draft) }
  }

  claim every later in 0..result.size {
    every earlier in 0..later {
      result[earlier].country != result[later].country and are_apart(result[earlier], result[later])
    }
  }

  claim every draft in result {
    every line in draft.lines {
      0 < line.refund <= line.slip.withheld
        and is_backed_by(records, draft.country, line)
        and line.slip.paid_on <= today <= deadline(draft.country, line.slip.paid_on)
    }
  }

  // However many accounts' slips there are, drafted or filed, no share is claimed twice for a day.
  claim every draft in result { fit_the_holding(records, draft.country, draft.lines) }
  claim every draft in result { fit_the_holding_by_payment_date(records, draft.lines) }

  // A slip with no account has the whole holding to itself.
  claim every draft in result {
    every line in draft.lines { line.slip.account is not none or line.taken == 0 }
  }

  // Nothing that can be claimed is left out.
  claim every finding in review(records, today) { is_gathered(finding, result) }
  claim every at in 0..records.slips.size {
    taken = claimed_before(records.slips[at], records.register, review(records, today)[..at])
    if is_open(records, at, today) and cents_due(records, records.slips[at], taken) > 0 {
      is_claimed(records.slips[at], result)
    }
  }

  // Nothing else is put in.
  claim every draft in result {
    every line in draft.lines {
      any at in 0..records.slips.size {
        records.slips[at] == line.slip and is_open(records, at, today)
      }
    }
  }

  findings = review(records, today)
  var drafts = List<Claim>()
  for at, country in Country.all {
    invariant every draft in drafts { Int(draft.country) < at }
    invariant every draft in drafts {
      every line in draft.lines { comes_from(findings, draft.country, line) }
    }

    invariant every finding in findings {
      if Int(finding.company.country) < at { is_gathered(finding, drafts) }
    }

    lines = lines_for(findings, country)
    proof stays_within_the_holding(records, today, findings, country, lines)
    proof stays_within_it_by_payment_date(records, today, findings, country, lines)
    if not lines.is_empty() { drafts.push(Claim { country, lines }) }
  }

  drafts
}

spec fn comes_from(findings: [Finding], country: Country, line: Line) -> Bool {
  any finding in findings {
    finding.company.country == country and finding.claimable() == line
  }
}

fn lines_for(findings: [Finding], country: Country) -> List<Line> {
  proved require each_payment_is_open_once(findings)
  proved require every finding in findings {
    if finding.assessment is :worked_out(line) { line.slip == finding.slip }
  }

  claim has_no_repeats(result)
  claim every company: Int {
    every day: Day {
      eligible_on(result, company, day) <= claimable_on(findings, company, day)
    }
  }

  claim every line in result { comes_from(findings, country, line) }
  claim every finding in findings {
    if finding.company.country == country and finding.claimable() is some(line) { result.has(line) }
  }

  var lines = List<Line>()
  for at, finding in findings {
    invariant every line in lines { comes_from(findings[..at], country, line) }
    invariant every company: Int {
      every day: Day {
        eligible_on(lines, company, day) <= claimable_on(findings[..at], company, day)
      }
    }

    if finding.company.country == country and finding.claimable() is some(line) { lines.push(line) }
  }

  lines
}

pub fn Claim.has_slip(self, id: Int) -> Bool { @lines.any(line => line.slip.id == id) }

pub fn Claim.refund(self) -> Money {
  claim 0 <= result <= @lines.sum(line => line.slip.withheld)

  @lines.sum(line => line.refund)
}

// The last day on which the whole claim is still in time.
pub fn Claim.file_by(self) -> time.Date {
  claim every line in @lines { result <= deadline(@country, line.slip.paid_on) }
  claim any line in @lines { result == deadline(@country, line.slip.paid_on) }

  @lines.map(line => deadline(@country, line.slip.paid_on)).min() else panic("a claim has lines")
}

// How many of the payments are past their deadline.
pub fn Claim.expired_count(self, today: time.Date) -> Int {
  claim (result == 0) == (today <= @file_by())

  @lines.count(line => today > deadline(@country, line.slip.paid_on))
}
