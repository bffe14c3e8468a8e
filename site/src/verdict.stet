// Sums up a finding in a word or two.
import ./assessment { Line, excess_tax, refund_cents }
import ./review { Finding }

pub table Verdict | label: Str               | tone: Literal {
  ready           | "Ready"                  | "success"
  in_part         | "Ready in part"          | "warning"
  filed           | "Filed"                  | "hue-1"
  too_recent      | "Held too briefly"       | "warning"
  not_held        | "Shares not held"        | "danger"
  broken_history  | "Trades don't add up"    | "danger"
  no_residence    | "Residence missing"      | "danger"
  duplicate       | "Duplicate"              | "danger"
  days_differ     | "Qualifying days differ" | "danger"
  expired         | "Expired"                | "danger"
  not_yet_paid    | "Not yet paid"           | "muted"
  no_treaty       | "No treaty"              | "muted"
  domestic        | "Not foreign"            | "muted"
  no_excess       | "No excess tax"          | "muted"
}

pub fn verdict_of(finding: Finding) -> Verdict {
  match finding.standing {
    :filed(_) => :filed
    :repeats(_) => :duplicate
    :not_yet_paid => :not_yet_paid
    :expired => :expired
    :days_differ(_) => :days_differ
    :open => match finding.assessment {
      :blocked(:no_residence) => :no_residence
      :blocked(:domestic) => :domestic
      :blocked(:no_treaty(_)) => :no_treaty
      :blocked(:broken_history(_)) => :broken_history
      :worked_out(line) => verdict_on_line(line)
    }
  }
}

fn verdict_on_line(line: Line) -> Verdict {
  // A slip is ready exactly when it earns something, and any other verdict gives a true reason.
  spec is_exact = line.refund.units == refund_cents(line.slip, line.rate, line.eligible)
  claim if is_exact { (result is :ready | :in_part) == (line.refund > 0) }
  claim not is_exact or match result {
    :ready => line.eligible == line.slip.shares
    :in_part => line.eligible < line.slip.shares
    :no_excess => excess_tax(line.slip, line.rate) == 0
    :too_recent => line.eligible < min(line.available(), line.slip.shares)
    :not_held => line.available() < line.slip.shares
    else => false
  }

  if line.available() == 0 { return :not_held }
  if line.eligible == 0 { return :too_recent }
  if excess_tax(line.slip, line.rate) == 0 { return :no_excess }

  // There's an excess, but the eligible shares' part of it is less than a cent.
  if line.refund == 0 {
    return if line.too_recent() > 0 { :too_recent } else { :not_held }
  }

  if line.eligible < line.slip.shares { :in_part } else { :ready }
}
