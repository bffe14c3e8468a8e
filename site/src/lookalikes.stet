// Finds the drafted slips that may repeat another payment. The page can't know, so it only warns.
import time
import ./claims { Claim }
import ./records { Records }
import ./slips { Slip }

pub const max_days_apart = 7

pub data Warning { slip: Slip, other: Slip }

spec fn may_repeat(slip: Slip, other: Slip, draft: Claim, records: Records) -> Bool {
  is_drafted = any line in draft.lines { line.slip.id == other.id }
  is_filed = any filing in records.register.filings {
    filing.sent.country == draft.country
      and any line in filing.sent.lines { line.slip.id == other.id }
  }

  other.id != slip.id
    and (is_drafted or is_filed)
    and other.gross == slip.gross
    and other.withheld == slip.withheld
    and -7 <= time.days_between(slip.paid_on, other.paid_on) <= 7
}

// A country has only one draft, so this one has every slip that's drafted to it.
pub fn warnings_for(draft: Claim, records: Records) -> List<Warning> {
  claim every line in draft.lines {
    (any warning in result { warning.slip == line.slip })
      == any other in records.slips { may_repeat(line.slip, other, draft, records) }
  }

  // Only a drafted slip is warned of, and it's told of the first entered that it may repeat.
  claim every warning in result {
    (any line in draft.lines { line.slip == warning.slip })
      and records.slips.first_where(other => may_repeat(warning.slip, other, draft, records))
        == warning.other
  }

  var warnings = List<Warning>()
  for line in draft.lines {
    if first_lookalike(line.slip, draft, records) is some(other) {
      warnings.push(Warning { slip: line.slip, other })
    }
  }

  warnings
}

fn first_lookalike(slip: Slip, draft: Claim, records: Records) -> Slip? {
  claim result == records.slips.first_where(other => may_repeat(slip, other, draft, records))

  records.slips.first_where(other => looks_alike(slip, other) and is_claimed(other, draft, records))
}

fn is_claimed(slip: Slip, draft: Claim, records: Records) -> Bool {
  draft.has_slip(slip.id)
    or records.register.find_line(filed => filed.id == slip.id, sent_to: draft.country) is not none
}

fn looks_alike(a: Slip, b: Slip) -> Bool {
  a.id != b.id
    and a.gross == b.gross
    and a.withheld == b.withheld
    and time.days_between(a.paid_on, b.paid_on).abs() <= max_days_apart
}
