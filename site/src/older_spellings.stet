// Earlier versions of the page told more spellings apart than today's does. They compared slip
// numbers letter for letter, and didn't take i, ı and İ for one letter in an account or a company's
// name. So saved records may have two filed slips, or two companies, that today's rule would join.
//
// Those records have to open and mean what they did, so the older rule decides just three things:
// - Whether saved filings repeat a payment, by `has_no_repeats` and `are_apart`. Under today's
//   rule, records with such a pair couldn't be read.
// - Which filed slips share a filed slip's holding, by `share_a_holding`. Under today's rule, such
//   a pair would be worked out afresh as one payment, and its filing would be flagged.
// - Which of two such companies a statement's row belongs to, by `company_meant`. Under today's
//   rule, the second company's dividends would be added to the first, and claimed twice.
//
// Everything else goes by today's rule, which is `names.key_of`. That includes every comparison
// with a slip that isn't filed, so no new filing can have such a pair.
import unicode
import ./assessment { Line }
import ./claims { Claim }
import ./names
import ./records { Company }
import ./slips { Slip }

// What was one payment then is still one today.
pub fn is_same_payment(a: Slip, b: Slip) -> Bool {
  claim if result { slips.is_same_payment(a, b) }

  a.company == b.company
    and (a.number.spelling == b.number.spelling
      or ((a.qualifying_day == b.qualifying_day or a.paid_on == b.paid_on)
        and not name_two_accounts(a, b)))
}

fn name_two_accounts(a: Slip, b: Slip) -> Bool {
  a.account is some(one) and b.account is some(other) and one.older_key != other.older_key
}

// An account carries this. Saved filings are checked as they're read, where nothing may panic, and
// working out a key isn't proved not to.
pub fn account_key(name: Str) -> Text { key_of(unicode.upper(name)) }

fn key_of(name: Str) -> Text { names.key_with_each_i(name) }

pub spec fn has_no_repeats(lines: [Line]) -> Bool {
  every later in 0..lines.size {
    every earlier in 0..later { not is_same_payment(lines[earlier].slip, lines[later].slip) }
  }
}

pub spec fn are_apart(a: Claim, b: Claim) -> Bool {
  every one in a.lines {
    every other in b.lines { not is_same_payment(one.slip, other.slip) }
  }
}

pub fn share_a_holding(a: Slip, b: Slip) -> Bool {
  a.company == b.company and a.qualifying_day == b.qualifying_day and not is_same_payment(a, b)
}

// Today's rule gives each of the `namesakes` this name. It means the first that the older rule
// gives it too, or else the first of all.
pub fn company_meant(name: Str, namesakes: [Company]) -> Company {
  require not namesakes.is_empty()

  if namesakes.size == 1 { return namesakes[0] }
  key = key_of(name)
  namesakes.first_where(company => key_of(company.name) == key) else namesakes[0]
}
