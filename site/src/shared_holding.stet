// Proves that several accounts' slips never claim more shares between them than were held.
import time
import ./assessment { Line }
import ./dates { Day }
import ./history { aged_count, aged_shares_never_left, history_of, settled_count }
import ./records { Records }
import ./review { Finding, review }
import ./review_specs { claimed_before }
import ./slips { Slip, days_differ, is_same_payment }
import ./treaties { Country }

// The eligible shares of one company on one qualifying day, in all accounts.
pub spec fn eligible_on(lines: [Line], company: Int, day: Day) -> Int {
  lines.sum(line => if line.slip.company == company and line.slip.qualifying_day == day {
    line.eligible
  } else {
    0
  })
}

spec fn filed_on(records: Records, company: Int, day: Day) -> Int {
  records.register.filings.sum(filing => eligible_on(filing.sent.lines, company, day))
}

pub spec fn claimable_on(findings: [Finding], company: Int, day: Day) -> Int {
  findings.sum(
    finding => if finding.slip.company == company and finding.slip.qualifying_day == day {
      finding.claimable()?.eligible else 0
    } else {
      0
    }
  )
}

spec fn aged_on(records: Records, country: Country, company: Int, day: Day) -> Int {
  aged_count(history_of(records.events, company), day, day.day_number() - country.holding_days)
}

// With those that are filed, the lines claim no more shares for any day than were there.
pub spec fn fit_the_holding(records: Records, country: Country, lines: [Line]) -> Bool {
  opaque

  every line in lines {
    (company, day) = (line.slip.company, line.slip.qualifying_day)
    claimed = eligible_on(lines, company, day) + filed_on(records, company, day)
    claimed <= aged_on(records, country, company, day)
      and claimed <= settled_count(history_of(records.events, company), day)
  }
}

// The eligible shares of one company that were paid on one day, whatever their qualifying days.
spec fn eligible_paid_on(lines: [Line], company: Int, day: Day) -> Int {
  lines.sum(line => if line.slip.company == company and line.slip.paid_on == day {
    line.eligible
  } else {
    0
  })
}

// Each line and all that were paid with it, drafted or filed, claim no more shares than were held.
pub spec fn fit_the_holding_by_payment_date(records: Records, lines: [Line]) -> Bool {
  opaque

  every line in lines {
    (company, day) = (line.slip.company, line.slip.paid_on)
    filed =
      records.register.filings.sum(filing => eligible_paid_on(filing.sent.lines, company, day))
    eligible_paid_on(lines, company, day) + filed
      <= settled_count(history_of(records.events, company), line.slip.qualifying_day)
  }
}

// An open slip is no other's payment, so it yields to all that's claimed for its day before it.
proof fn counts_all_before(records: Records, slip: Slip, earlier: [Finding]) {
  require every finding in earlier { not is_same_payment(finding.slip, slip) }
  require every filing in records.register.filings {
    every line in filing.sent.lines { not is_same_payment(line.slip, slip) }
  }

  claim claimed_before(slip, records.register, earlier)
    == filed_on(records, slip.company, slip.qualifying_day)
      + claimable_on(earlier, slip.company, slip.qualifying_day)
}

// The line that's drafted last for a day has taken no more than was left by all before it.
proof fn leaves_no_shortfall(
  records: Records,
  today: time.Date,
  findings: [Finding],
  at: Int,
  count: Int,
) {
  require findings == review(records, today) and 0 <= at < count <= findings.size
  require findings[at].claimable() is not none

  spec (company, day) = (findings[at].slip.company, findings[at].slip.qualifying_day)
  claim claimable_on(findings[..count], company, day) + filed_on(records, company, day)
    <= aged_on(records, findings[at].company.country, company, day)

  last = findings[count - 1]
  if last.slip.company == company
      and last.slip.qualifying_day == day
      and last.claimable() is some(line) {
    counts_all_before(records, last.slip, findings[..count - 1])
    prove last.company == findings[at].company
    prove line.taken
      == filed_on(records, company, day) + claimable_on(findings[..count - 1], company, day)
    prove line.eligible > 0
    prove line.eligible + line.taken <= aged_on(records, last.company.country, company, day)
    prove claimable_on(findings[..count], company, day)
      == claimable_on(findings[..count - 1], company, day) + line.eligible
  } else {
    leaves_no_shortfall(records, today, findings, at, count - 1)
  }
}

pub proof fn stays_within_the_holding(
  records: Records,
  today: time.Date,
  findings: [Finding],
  country: Country,
  lines: [Line],
) {
  require findings == review(records, today)
  require every line in lines {
    any finding in findings {
      finding.company.country == country and finding.claimable() == line
    }
  }

  require every company: Int {
    every day: Day {
      eligible_on(lines, company, day) <= claimable_on(findings, company, day)
    }
  }

  claim fit_the_holding(records, country, lines)

  prove every line in lines {
    (company, day) = (line.slip.company, line.slip.qualifying_day)
    aged_on(records, country, company, day)
      <= settled_count(history_of(records.events, company), day)
  } by {
    aged_shares_never_left(
      history_of(records.events, line.slip.company),
      line.slip.qualifying_day,
      line.slip.qualifying_day.day_number() - country.holding_days,
      line.slip.qualifying_day,
    )
  }

  prove every at, finding in findings {
    (company, day) = (finding.slip.company, finding.slip.qualifying_day)
    finding.claimable() is none
      or claimable_on(findings, company, day) + filed_on(records, company, day)
        <= aged_on(records, finding.company.country, company, day)
  } by {
    if finding.claimable() is not none {
      leaves_no_shortfall(records, today, findings, at, findings.size)
    }
  }
}

// No days differ for a drafted slip, so its qualifying day's bound covers its payment date too.
pub proof fn stays_within_it_by_payment_date(
  records: Records,
  today: time.Date,
  findings: [Finding],
  country: Country,
  lines: [Line],
) {
  require findings == review(records, today) and fit_the_holding(records, country, lines)
  require every line in lines {
    any finding in findings { finding.claimable() == line }
  }

  claim fit_the_holding_by_payment_date(records, lines)

  prove every line in lines {
    every other in lines { not days_differ(other.slip, line.slip) }
  }

  prove every line in lines {
    every filing in records.register.filings {
      every other in filing.sent.lines { not days_differ(other.slip, line.slip) }
    }
  }

  prove every line in lines {
    eligible_paid_on(lines, line.slip.company, line.slip.paid_on)
      <= eligible_on(lines, line.slip.company, line.slip.qualifying_day)
  }

  prove every line in lines {
    records.register.filings.sum(
      filing => eligible_paid_on(filing.sent.lines, line.slip.company, line.slip.paid_on)
    ) <= filed_on(records, line.slip.company, line.slip.qualifying_day)
  }
}
