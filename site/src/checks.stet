// Explains a finding to the customer, one check at a time.
import locale
import ./assessment { Line, Obstacle, excess_tax }
import ./review { Finding }
import ./slips { Slip, share_a_holding }
import ./treaties { Country, deadline }
import ./wording { describe_fault, shares }

pub type Outcome = passed | caution | failed

pub data Check { key title: Text, outcome: Outcome, detail: Text, is_printed: Bool = true }

fn Check.new(title: Str, outcome: Outcome, detail: Str) -> Check {
  Check { title, outcome, detail }
}

// The overview leaves out `is_warned`, since it has its own list of the warnings.
pub fn checks_of(finding: Finding, findings: [Finding], is_warned: Bool = false) -> List<Check> {
  source = finding.company.country
  rest: List<Check> = match finding.shown_assessment() {
    :blocked(obstacle) => [obstacle_check(obstacle, source)]
    :worked_out(line) => [
      treaty_check(line, source),
      holding_check(line, findings),
      period_check(line, source),
      tax_check(line, source),
    ]
  }

  only_once = repeat_check(finding, findings, is_warned)

  // A duplicate is set aside before its time limit is looked at.
  if finding.standing is :repeats(_) { return [only_once] + day_checks(finding) + rest }
  [only_once, time_check(finding)] + day_checks(finding) + rest
}

// A filed slip has been claimed, and can't be corrected.
fn day_checks(finding: Finding) -> List<Check> {
  if finding.standing is :filed(_) { return [] }
  other = finding.days_differ_from else return []
  (its_day, own_day) = (locale.date(other.qualifying_day), locale.date(finding.slip.qualifying_day))
  detail = "Slip {other.number} was paid on the same day, but its qualifying day is {its_day}, and "
    + "this one's is {own_day}. Correct the one that's wrong."
  [Check("Qualifying day", :failed, detail)]
}

fn repeat_check(finding: Finding, findings: [Finding], is_warned: Bool) -> Check {
  title = "Claimed only once"
  match finding.standing {
    :filed(_) => Check(title, :passed, "It's in a filed claim, and can't go in another.")
    :repeats(first) => Check(
      title,
      :failed,
      "It shares a number or a date with slip {first.number}, which {fate_of(first, findings)}",
    )
    _ if is_warned => Check {
      title,
      outcome: :caution,
      detail: "It may repeat another slip that's being claimed, or has been.",
      is_printed: false,  // No printout has the warning.
    }
    else => Check(title, :passed, "No earlier slip or filed claim has this payment.")
  }
}

fn fate_of(first: Slip, findings: [Finding]) -> Str {
  if findings.any(it => it.slip.id == first.id and it.filed_or_claimable() is not none) {
    "counts in its place."
  } else {
    "isn't being claimed either. If they're different payments, correct the one that's wrong."
  }
}

fn time_check(finding: Finding) -> Check {
  title = "Time limit"
  last_day = locale.date(deadline(finding.company.country, finding.slip.paid_on))
  match finding.standing {
    :expired => Check(title, :failed, "The last day to claim it was {last_day}.")
    :not_yet_paid => Check(
      title,
      :failed,
      "It can't be claimed until it's paid, on {locale.date(finding.slip.paid_on)}.",
    )
    else => Check(title, :passed, "The last day to claim it is {last_day}.")
  }
}

fn obstacle_check(obstacle: Obstacle, source: Country) -> Check {
  match obstacle {
    :no_residence => Check("Treaty", :failed, "You haven't said where you lived when it was paid.")
    :domestic =>
      Check("Treaty", :failed, "You lived in {source.label}, so this wasn't foreign tax.")
    :no_treaty(home) => Check(
      "Treaty",
      :failed,
      "You lived in {home.label}, which has no treaty with {source.label}.",
    )
    :broken_history(fault) => Check("Settled holding", :failed, describe_fault(fault))
  }
}

fn treaty_check(line: Line, source: Country) -> Check {
  Check(
    "Treaty",
    :passed,
    "You lived in {line.residence.label}, so {source.label} may keep {line.rate}%.",
  )
}

fn holding_check(line: Line, findings: [Finding]) -> Check {
  title = "Settled holding"
  held = "You held {shares(line.held)} on the qualifying day"
  on_slip = locale.number(line.slip.shares)
  outcome: Outcome = if line.available() == 0 { :failed } else { :caution }
  if line.taken > 0 and line.not_held() > 0 {
    return Check(
      title,
      outcome,
      "{held}, but other accounts' slips claim {locale.number(line.taken)}, and this one says {on_slip}.",
    )
  }

  if line.held == line.slip.shares { return Check(title, :passed, "{held}, as the slip says.") }
  if line.slip.account is not none and line.held == shares_in_all_accounts(line.slip, findings) {
    return Check(title, :passed, "{held}, as your accounts' slips say between them.")
  }

  Check(title, outcome, "{held}, but the slip says {on_slip}.")
}

fn shares_in_all_accounts(slip: Slip, findings: [Finding]) -> Int {
  slip.shares
    + findings.sum(it => if share_a_holding(it.slip, slip) and it.standing is not :repeats(_) {
      Int(it.slip.shares)
    } else {
      0
    })
}

fn period_check(line: Line, source: Country) -> Check {
  title = "Holding period"
  period = "{source.label}'s {source.holding_days} days"
  if line.held == 0 {
    return Check(title, :failed, "No shares had been held for {period}.")
  }

  if line.available() == 0 {
    return Check(title, :failed, "No shares are left for this slip.")
  }

  if line.too_recent() == 0 {
    return Check(title, :passed, "{shares(line.eligible)} had been held for {period}.")
  }

  outcome: Outcome = if line.eligible == 0 { :failed } else { :caution }
  older = if line.taken > 0 {
    " Other accounts' slips claim {shares(line.taken)} ahead of this one."
  } else {
    ""
  }

  Check(title, outcome, "{shares(line.too_recent())} had been held for less than {period}.{older}")
}

fn tax_check(line: Line, source: Country) -> Check {
  title = "Tax withheld"
  if excess_tax(line.slip, line.rate) == 0 {
    Check(title, :failed, "No more than the treaty's {line.rate}% was withheld.")
  } else if excess_tax(line.slip, source.usual_rate) > 0 {
    Check(
      title,
      :caution,
      "More than {source.label}'s usual {source.usual_rate}% was withheld. Check the amounts.",
    )
  } else {
    Check(title, :passed, "More than the treaty's {line.rate}% was withheld.")
  }
}
