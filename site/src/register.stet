// The claims that have been sent. They're kept as they were sent, whatever is edited afterward.
import json { Json }
import time
import ./assessment { Line }
import ./claims { Claim, are_apart, has_no_repeats }
import ./older_spellings
import ./records { Claimant }
import ./slips { Slip }
import ./treaties { Country }

pub data Filing is Json { key number: Int, filed_on: time.Date, claimant: Claimant, sent: Claim }

pub type Register { pub readonly filings: List<Filing> = [], last_number: Int = 0 }
  // No payment is in a filing twice, or in two filings. `add` asks more of each new filing.
  claim every filing in @filings { older_spellings.has_no_repeats(filing.sent.lines) }
  // allow(slow-guard): one customer files some hundreds of payments at most.
  claim every later in 0..@filings.size {
    every earlier in 0..later {
      older_spellings.are_apart(@filings[earlier].sent, @filings[later].sent)
    }
  }
  // A filing is found and withdrawn by its number, so no two share one.
  claim every filing in @filings { filing.number <= @last_number }
  // allow(slow-guard): there are fewer filings than payments.
  claim every later in 0..@filings.size {
    every earlier in 0..later { @filings[earlier].number < @filings[later].number }
  }

pub Register is Json

pub fn Register.new() -> Register { Register {} }

pub fn Register.add(edit self, sent: Claim, claimant: Claimant, filed_on: time.Date) -> Int {
  proved require has_no_repeats(sent.lines)
  proved require every filing in @filings { are_apart(filing.sent, sent) }
  claim @filings == old @filings + [Filing { number: result, filed_on, claimant, sent }]

  @last_number += 1
  @filings.push(Filing { number: @last_number, filed_on, claimant, sent })
  @last_number
}

// The filing's payments can be claimed again, but its number is never reused.
pub fn Register.withdraw(edit self, number: Int) {
  claim every filing in old @filings { filing.number == number or @filings.has(filing) }
  claim every filing in @filings { filing.number != number and (old @filings).has(filing) }
  claim @last_number == old @last_number

  at = @filings.find_where(filing => filing.number == number) else return
  _ = @filings.remove(at)
}

pub fn Register.filing(self, number: Int) -> Filing? {
  @filings.first_where(filing => filing.number == number)
}

pub data FiledLine { filing: read Filing, line: read Line }

// Finds the first filed line whose slip matches, in any filing or in those `sent_to` one country.
pub fn Register.find_line(
  self,
  matches: pure fn(Slip) -> Bool,
  sent_to: Country? = none,
) -> FiledLine? {
  claim (result is none) == every filing in @filings {
    (sent_to is some(country) and filing.sent.country != country)
      or every line in filing.sent.lines { not matches(line.slip) }
  }

  claim if result is some(found) {
    matches(found.line.slip)
      and @filings.has(found.filing)
      and found.filing.sent.lines.has(found.line)
      and (sent_to is none or sent_to == found.filing.sent.country)
  }

  for at, filing in @filings {
    invariant every earlier in @filings[..at] {
      (sent_to is some(country) and earlier.sent.country != country)
        or every line in earlier.sent.lines { not matches(line.slip) }
    }

    if sent_to is some(country) and filing.sent.country != country { continue }
    for line in filing.sent.lines {
      if matches(line.slip) { return FiledLine { filing, line } }
    }
  }

  none
}

pub fn Register.has_slip(self, id: Int) -> Bool {
  claim result == any filing in @filings {
    any line in filing.sent.lines { line.slip.id == id }
  }

  @find_line(slip => slip.id == id) is not none
}

pub fn Register.has_company(self, id: Int) -> Bool {
  @find_line(slip => slip.company == id) is not none
}

pub fn Filing.reference(self) -> Text {
  "{@sent.country.label.first_bytes(3).upper_ascii()}-{@filed_on.year}-{@number.zero_pad(3)}"
}
