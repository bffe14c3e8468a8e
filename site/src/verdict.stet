// Sums up a finding in a word or two.
import ./assessment { Line }
import ./review { Finding }

pub table Verdict | label: Str            | tone: Literal {
  ready           | "Ready"               | "success"
  in_part         | "Ready in part"       | "warning"
  filed           | "Filed"               | "hue-1"
  too_recent      | "Held too briefly"    | "warning"
  not_held        | "Shares not held"     | "danger"
  broken_history  | "Trades don't add up" | "danger"
  no_residence    | "Residence missing"   | "danger"
  duplicate       | "Duplicate"           | "danger"
  expired         | "Expired"             | "danger"
  not_yet_paid    | "Not yet paid"        | "muted"
  no_treaty       | "No treaty"           | "muted"
  domestic        | "Not foreign"         | "muted"
  no_excess       | "No excess tax"       | "muted"
}

pub fn verdict_of(finding: Finding) -> Verdict {
  match finding.standing {
    :filed(_) => :filed
    :repeats(_) => :duplicate
    :not_yet_paid => :not_yet_paid
    :expired => :expired
    :open => match finding.assessment {
      :blocked(:no_residence) => :no_residence
      :blocked(:domestic) => :domestic
      :blocked(:no_treaty(_)) => :no_treaty
      :blocked(:broken_history(_)) => :broken_history
      :worked_out(line) => verdict_on_line(line)
    }
  }
}

fn verdict_on_line(line: Line) -> Verdict {
  if line.held == 0 { return :not_held }
  if line.eligible == 0 { return :too_recent }
  if line.refund == 0 { return :no_excess }
  if line.eligible < line.slip.shares { :in_part } else { :ready }
}
