// A claim's supporting schedule, which the printed form and the spreadsheet both draw on.
import csv
import fields
import time
import ./assessment { Line }
import ./claims { Claim }
import ./records { Records }
import ./slips { Money }
import ./treaties { Country }

pub data ScheduleRow {
  slip: Text,
  company: Text,
  qualifying_day: time.Date,
  paid_on: time.Date,
  residence: Text,
  treaty_rate: Int,
  shares_on_slip: Int,
  shares_held: Int,
  held_too_briefly: Int,
  eligible_shares: Int,
  currency: Text,
  gross: Money,
  withheld: Money,
  refund: Money,
  account: Text,
  claimed_on_other_slips: Int,
}

pub ScheduleRow is csv.Csv, fields.Fields

spec fn shows(row: ScheduleRow, line: Line, country: Country) -> Bool {
  slip = line.slip
  (row.slip, row.qualifying_day, row.paid_on)
      == (slip.number.spelling, slip.qualifying_day, slip.paid_on)
    and row.account == (slip.account?.name else "")
    and row.residence == line.residence.label
    and row.treaty_rate == line.rate
    and (row.shares_on_slip, row.shares_held, row.eligible_shares)
      == (slip.shares, line.held, line.eligible)
    and row.held_too_briefly + line.eligible == min(slip.shares, max(line.held - line.taken, 0))
    and row.claimed_on_other_slips == (if line.eligible == slip.shares { 0 } else { line.taken })
    and row.currency == country.currency
    and (row.gross, row.withheld, row.refund) == (slip.gross, slip.withheld, line.refund)
}

pub fn schedule_of(sent: Claim, records: Records) -> List<ScheduleRow> {
  claim result.size == sent.lines.size
  claim result.sum(row => row.refund) == sent.lines.sum(line => line.refund)
  claim result.sum(row => row.refund) == sent.refund()
  claim every line in sent.lines {
    any row in result { shows(row, line, sent.country) }
  }

  claim every row in result {
    any line in sent.lines { shows(row, line, sent.country) }
  }

  var rows = sent.lines.map(line => row_for(line, sent, records))
  rows.sort_by(row => row.paid_on)
  rows
}

fn row_for(line: Line, sent: Claim, records: Records) -> ScheduleRow {
  ScheduleRow {
    slip: line.slip.number.spelling,
    company: records.company(line.slip.company)?.name else "Unknown company",
    qualifying_day: line.slip.qualifying_day,
    paid_on: line.slip.paid_on,
    residence: line.residence.label,
    treaty_rate: line.rate,
    shares_on_slip: line.slip.shares,
    shares_held: line.held,
    held_too_briefly: line.too_recent(),
    eligible_shares: line.eligible,
    currency: sent.country.currency,
    gross: line.slip.gross,
    withheld: line.slip.withheld,
    refund: line.refund,
    account: line.slip.account?.name else "",
    claimed_on_other_slips: if line.eligible < line.slip.shares { line.taken } else { 0 },
  }
}

pub fn schedule_csv(rows: [ScheduleRow]) -> Text {
  var sheet = csv.Writer.for_people(',')
  sheet.write_header<ScheduleRow>()
  for row in rows { sheet.write_record(row) }

  // Without this byte-order mark, Excel garbles any letter that isn't ASCII.
  "\u{feff}" + sheet.take_text()
}
