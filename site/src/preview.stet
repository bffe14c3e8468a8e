// Works out what importing a statement would add, and what would follow from that.
import fields
import time
import ./claims { Claim, draft_claims }
import ./history { balances, history_of }
import ./importing { Additions, with_additions }
import ./matching { Difference, match_rows }
import ./records { Company, Records }
import ./register { Filing }
import ./review { Finding, review, still_agrees }
import ./sheet { Heading, Unusable }
import ./slips { Money }
import ./statement { Entry, read_statement }
import ./treaties { Country }

pub data Plan {
  before: Records,
  added: Additions,
  already_here: Int,
  differences: List<Difference>,
  ignored: List<Heading>,
}

pub fn plan_import(text: Str, before: Records, first_id: Int) -> Plan fails Unusable {
  statement = read_statement(text, before, first_id)
  here = before.events.map(event => Entry.event(event)) + before.slips.map(slip => Entry.slip(slip))
  matches = match_rows(statement.rows, here)
  var added = Additions { companies: statement.new_companies, events: [], slips: [] }
  for entry in matches.added {
    match entry {
      :event(event) => added.events.push(event)
      :slip(slip) => added.slips.push(slip)
    }
  }

  Plan {
    before,
    added,
    already_here: matches.already_here,
    differences: matches.differences,
    ignored: statement.ignored,
  }
}

pub fn Plan.after(self) -> Records { with_additions(@before, @added) }

// A new company's first row is always new.
pub fn Plan.adds_nothing(self) -> Bool { @added.events.is_empty() and @added.slips.is_empty() }

// An amount is none if the country has no draft.
pub data DraftChange { country: Country, before: Money?, after: Money? }
pub DraftChange is fields.Fields

pub data Outlook { drafts: List<DraftChange>, broken: List<Company>, disagreeing: List<Filing> }

pub fn Plan.outlook(self, today: time.Date) -> Outlook {
  after = @after()
  findings = review(after, today)
  (old_drafts, new_drafts) = (draft_claims(@before, today), draft_claims(after, today))
  drafts = Country.all.map(country => DraftChange {
    country,
    before: refund_from(old_drafts, country),
    after: refund_from(new_drafts, country),
  })

  Outlook {
    drafts: drafts.filter(draft => draft.before is not none or draft.after is not none),
    broken: after.companies.filter(company => not trades_add_up(company, after, findings)),
    disagreeing: after.register.filings.filter(filing => not still_agrees(filing, findings)),
  }
}

fn refund_from(drafts: [Claim], country: Country) -> Money? {
  drafts.first_where(draft => draft.country == country)?.refund()
}

// A sale that merely settles before its purchase leaves the balances whole, but can hold up a slip.
fn trades_add_up(company: Company, records: Records, findings: [Finding]) -> Bool {
  history = history_of(records.events, company.id)
  balances(history).size == history.size
    and not findings.any(
      finding => finding.company.id == company.id
        and finding.assessment is :blocked(:broken_history(_))
    )
}
