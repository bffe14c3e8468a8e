import json { Json }
import unicode
import ./accounts { Account, is_same_account }
import ./dates { Day }
import ./history { Quantity }
import ./names
import ./slip_numbers { SlipNumber }

pub type Money = Decimal(2)

pub type Amount = Money
  where 0 <= it <= 999_999_999_999, "Enter an amount from 0 to 999,999,999,999."

// A bank's advice of one dividend payment. Its amounts are in the currency of the company's
// country.
pub data Slip is Json {
  key id: Int,
  company: Int,
  number: SlipNumber,
  qualifying_day: Day,
  paid_on: Day,
  shares: Quantity,
  gross: Amount,
  withheld: Amount,
  account: Account? = none,
}

// Any one match is enough, so neither a reissued slip nor a mistyped date makes a second payment.
// But each account is paid on the same dates, so those don't join the slips of two accounts.
pub fn is_same_payment(a: Slip, b: Slip) -> Bool {
  a.company == b.company
    and (a.number.key == b.number.key
      or ((a.qualifying_day == b.qualifying_day or a.paid_on == b.paid_on)
        and not name_two_accounts(a, b)))
}

fn name_two_accounts(a: Slip, b: Slip) -> Bool {
  a.account is some(one) and b.account is some(other) and not is_same_account(one, other)
}

// Trades have no account, so the payments of one qualifying day all rest on the same shares.
pub fn share_a_holding(a: Slip, b: Slip) -> Bool {
  a.company == b.company and a.qualifying_day == b.qualifying_day and not is_same_payment(a, b)
}

// A dividend has one qualifying day, so one of these slips is wrong. The page can't tell which.
pub fn days_differ(a: Slip, b: Slip) -> Bool {
  a.company == b.company and a.paid_on == b.paid_on and a.qualifying_day != b.qualifying_day
}

// The claims about duplicates all call `is_same_payment`, so this says what they can rely on.
pub proof fn knows_a_payment(a: Slip, b: Slip) {
  claim is_same_payment(a, b) == is_same_payment(b, a)

  spec has_one_number = names.key_of(a.number.spelling) == names.key_of(b.number.spelling)

  // A repeat is noticed whatever its amounts are.
  spec may_be_one_account = match (a.account, b.account) {
    (some(one), some(other)) =>
      names.key_of(unicode.upper(one.name)) == names.key_of(unicode.upper(other.name))
    else => true
  }

  claim if may_be_one_account and a.company == b.company and a.qualifying_day == b.qualifying_day {
    is_same_payment(a, b)
  }

  claim if may_be_one_account and a.company == b.company and a.paid_on == b.paid_on {
    is_same_payment(a, b)
  }

  claim if a.company == b.company and has_one_number { is_same_payment(a, b) }

  // Another company's dividend, another account's or the next one isn't taken for a repeat.
  claim if not may_be_one_account and not has_one_number { not is_same_payment(a, b) }
  claim if a.company != b.company { not is_same_payment(a, b) }
  claim if a.qualifying_day != b.qualifying_day and a.paid_on != b.paid_on and not has_one_number {
    not is_same_payment(a, b)
  }
}
