// The claims that have been sent. They're kept as they were sent, whatever is edited afterward.
import json { Json }
import time
import ./assessment { Line }
import ./claims { Claim, are_apart, has_no_repeats }
import ./older_spellings
import ./records { Claimant }
import ./slips { Slip, is_same_payment }

pub data Filing is Json { key number: Int, filed_on: time.Date, claimant: Claimant, sent: Claim }

pub type Register { pub readonly filings: List<Filing> = [], last_number: Int = 0 }
  // No payment is in a filing twice, or in two filings. `add` asks more of each new filing.
  claim every filing in @filings { older_spellings.has_no_repeats(filing.sent.lines) }
  // allow(slow-guard): one customer files some hundreds of payments at most.
  claim every later in 0..@filings.size {
    every earlier in 0..later {
      older_spellings.are_apart(@filings[earlier].sent, @filings[later].sent)
    }
  }
  // A filing is found and withdrawn by its number, so no two share one.
  claim every filing in @filings { filing.number <= @last_number }
  // allow(slow-guard): there are fewer filings than payments.
  claim every later in 0..@filings.size {
    every earlier in 0..later { @filings[earlier].number < @filings[later].number }
  }

pub Register is Json

pub fn Register.new() -> Register { Register {} }

pub fn Register.add(edit self, sent: Claim, claimant: Claimant, filed_on: time.Date) -> Int {
  proved require has_no_repeats(sent.lines)
  proved require every filing in @filings { are_apart(filing.sent, sent) }
  claim @filings == old @filings + [Filing { number: result, filed_on, claimant, sent }]

  @last_number += 1
  @filings.push(Filing { number: @last_number, filed_on, claimant, sent })
  @last_number
}

// The filing's payments can be claimed again, but its number is never reused.
pub fn Register.withdraw(edit self, number: Int) {
  claim every filing in old @filings { filing.number == number or @filings.has(filing) }
  claim every filing in @filings { filing.number != number and (old @filings).has(filing) }
  claim @last_number == old @last_number

  at = @filings.find_where(filing => filing.number == number) else return
  _ = @filings.remove(at)
}

pub fn Register.filing(self, number: Int) -> Filing? {
  @filings.first_where(filing => filing.number == number)
}

pub fn Register.line_for(self, slip_id: Int) -> Line? {
  for filing in @filings {
    if filing.sent.lines.first_where(line => line.slip.id == slip_id) is some(line) { return line }
  }

  none
}

pub fn Register.has_slip(self, id: Int) -> Bool {
  claim result == any filing in @filings {
    any line in filing.sent.lines { line.slip.id == id }
  }

  @line_for(id) is not none
}

pub fn Register.has_company(self, id: Int) -> Bool {
  @filings.any(filing => filing.sent.lines.any(line => line.slip.company == id))
}

pub spec fn Register.was_sent_in(self, number: Int, slip: Slip) -> Bool {
  any filing in @filings {
    filing.number == number and any line in filing.sent.lines { line.slip == slip }
  }
}

// Finds the filing that has claimed this slip's payment, and the slip by which it did. Older
// records may have filed it by two, and each of those then finds itself.
pub fn Register.find_payment(self, slip: Slip) -> (Int, Slip)? {
  claim (result is none) == every filing in @filings {
    every line in filing.sent.lines { not is_same_payment(line.slip, slip) }
  }

  claim if result is some((number, filed)) {
    is_same_payment(filed, slip) and @was_sent_in(number, filed)
  }

  claim every filing in @filings {
    every line in filing.sent.lines {
      line.slip != slip or (result is some((_, filed)) and filed.id == slip.id)
    }
  }

  @find_slip(filed => filed.id == slip.id and is_same_payment(filed, slip))
    else @find_slip(filed => is_same_payment(filed, slip))
}

// Finds the first filed slip that matches, and its filing's number.
pub fn Register.find_slip(self, matches: pure fn(Slip) -> Bool) -> (Int, Slip)? {
  claim (result is none) == every filing in @filings {
    every line in filing.sent.lines { not matches(line.slip) }
  }

  claim if result is some((number, filed)) { matches(filed) and @was_sent_in(number, filed) }

  for filing in @filings {
    for line in filing.sent.lines {
      if matches(line.slip) { return (filing.number, line.slip) }
    }
  }

  none
}

pub fn Filing.reference(self) -> Text {
  "{@sent.country.label.first_bytes(3).upper_ascii()}-{@filed_on.year}-{@number.zero_pad(3)}"
}
