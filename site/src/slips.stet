import json { Json }
import ./accounts { Account }
import ./dates { Day }
import ./history { Quantity }

pub type Money = Decimal(2)

pub type Amount = Money
  where 0 <= it <= 999_999_999_999, "Enter an amount from 0 to 999,999,999,999."

// A bank's advice of one dividend payment. Its amounts are in the currency of the company's
// country.
pub data Slip is Json {
  key id: Int,
  company: Int,
  number: Text,
  qualifying_day: Day,
  paid_on: Day,
  shares: Quantity,
  gross: Amount,
  withheld: Amount,
  account: Account? = none,
}

// Any one match is enough, so neither a reissued slip nor a mistyped date makes a second payment.
pub fn is_same_payment(a: Slip, b: Slip) -> Bool {
  a.company == b.company
    and (a.qualifying_day == b.qualifying_day or a.paid_on == b.paid_on or a.number == b.number)
}

// The claims about duplicates all call `is_same_payment`, so this says what they can rely on.
pub proof fn knows_a_payment(a: Slip, b: Slip) {
  claim is_same_payment(a, b) == is_same_payment(b, a)

  // A repeat is noticed whatever its amounts are.
  claim if a.company == b.company and a.qualifying_day == b.qualifying_day { is_same_payment(a, b) }
  claim if a.company == b.company and a.paid_on == b.paid_on { is_same_payment(a, b) }
  claim if a.company == b.company and a.number == b.number { is_same_payment(a, b) }

  // Neither another company's dividend nor the next one is taken for a repeat.
  claim if a.company != b.company { not is_same_payment(a, b) }
  claim if a.qualifying_day != b.qualifying_day
      and a.paid_on != b.paid_on
      and a.number != b.number {
    not is_same_payment(a, b)
  }
}
