// Reads a statement's rows as the entries that the forms would make of them.
import time
import ./accounts { account_named }
import ./changes { Refusal }
import ./dates { Day }
import ./edits
import ./history { Change, Event, Quantity, Trade }
import ./lots { Ratio, SplitTerm }
import ./names
import ./older_spellings
import ./records { Company, Records }
import ./sheet { BadRow, Column, Content, Heading, Unusable, read_sheet }
import ./slips { Amount, Money, Slip }
import ./treaties { Country, usual_settlement }

pub type Entry = event(Event) | slip(Slip)
pub data Row { number: Int, entry: Entry }
pub data Statement { new_companies: List<Company>, rows: List<Row>, ignored: List<Heading> }

type Kind = purchase | sale | split | dividend
type Cells { texts: Map<Column, Text> }
type Fault { reason: Text }

// Each new company and each row gets an id of its own, from `first_id` up.
pub fn read_statement(text: Str, records: Records, first_id: Int) -> Statement fails Unusable {
  sheet = read_sheet(text)
  var ids = Ids(records, first_id), companies = Companies(records.companies)
  var rows = List<Row>(), bad = List<BadRow>()
  for row in sheet.rows {
    entry = read_entry(row.content, edit companies, edit ids) catch fault {
      bad.push(BadRow { number: row.number, reason: fault.reason })
      continue
    }

    rows.push(Row { number: row.number, entry })
  }

  if not bad.is_empty() { fail Unusable.bad_rows(bad) }
  Statement { new_companies: companies.added, rows, ignored: sheet.ignored }
}

fn read_entry(content: Content, edit companies: Companies, edit ids: Ids) -> Entry fails Fault {
  cells = match content {
    :cells(texts) => Cells { texts }
    :unreadable(reason) => fail Fault { reason }
  }

  (name, country) = (cells.filled(:company), cells.country())
  company = companies.find_or_add(name, country, edit ids)
  if company.country != country {
    fail Fault { reason: "{company.name} is in {company.country.label}, not {country.label}." }
  }

  cells.entry(ids.draw(), company) catch Refusal(refusal) { fail Fault { reason: refusal.message } }
}

// Gives out ids that no entry has.
type Ids { next: Int, used: Set<Int> }

fn Ids.new(records: Records, first: Int) -> Ids {
  used = records.companies.map(it => it.id)
    + records.events.map(it => it.id)
    + records.slips.map(it => it.id)
  Ids { next: first, used: Set.of(used) }
}

fn Ids.draw(edit self) -> Int {
  while @used.has(@next) { @next += 1 }
  @next += 1
  @next - 1
}

// The records' companies and those that the statement has added, by the keys of their names. Only
// older records have several under one key.
type Companies { by_key: Map<Text, List<Company>> = Map(), added: List<Company> = [] }

fn Companies.new(saved: [Company]) -> Companies {
  var companies = Companies {}
  for company in saved {
    companies.by_key.get_or_insert(names.key_of(company.name), []).push(company)
  }

  companies
}

fn Companies.find_or_add(edit self, name: Str, country: Country, edit ids: Ids) -> Company {
  edit namesakes = @by_key.get_or_insert(names.key_of(name), [])
  if namesakes.is_empty() {
    company = Company { id: ids.draw(), name, country }
    namesakes.push(company)
    @added.push(company)
  }

  older_spellings.company_meant(name, namesakes)
}

fn Cells.entry(self, id: Int, company: Company) -> Entry {
  kind = Kind.from_name(@filled(:type).lower_ascii())
    else fail @fault(:type, "purchase, sale, split or dividend")
  date = @day(:date)
  change: Change = match kind {
    :purchase => :purchase(@trade(date, company.country))
    :sale => :sale(@trade(date, company.country))
    :split => :split(@ratio())
    :dividend => return :slip(@slip(id, company, date))
  }

  event = Event { id, company: company.id, date, change }
  edits.check_event(event)
  :event(event)
}

fn Cells.trade(self, date: Day, market: Country) -> Trade {
  shares = @shares()
  usual = if @texts.has(:settled) { none } else { Day.of(usual_settlement(market, date)) }
  Trade { shares, settles_on: usual else @day(:settled) }
}

fn Cells.slip(self, id: Int, company: Company, qualifying_day: Day) -> Slip {
  slip = Slip {
    id,
    company: company.id,
    number: edits.tidy_number(@filled(:slip)),
    qualifying_day,
    shares: @shares(),
    paid_on: @day(:paid),
    gross: @amount(:gross),
    withheld: @amount(:withheld),
    account: account_named(@texts.get(:account) else ""),
  }

  edits.check_slip(slip)
  slip
}

fn Cells.filled(self, column: Column) -> Text {
  if @texts.get(column) is some(text) and not names.looks_blank(text) { return text }
  fail Fault { reason: "It has nothing under “{column.name}”." }
}

fn Cells.fault(self, column: Column, wanted: Str) -> Fault {
  Fault { reason: "“{@texts.get(column) else ""}” under “{column.name}” has to be {wanted}." }
}

fn Cells.country(self) -> Country {
  Country.from_name(@filled(:country).lower_ascii())
    else fail @fault(:country, "one of {Country.all.map(country => country.label).join(", ")}")
}

fn Cells.day(self, column: Column) -> Day {
  date = time.Date.parse(@filled(column)) else fail @fault(column, "a date such as 2027-02-01")
  Day.of(date) else fail @fault(column, "in a year from 1900 to 2199")
}

fn Cells.shares(self) -> Quantity {
  parse_shares(@filled(:shares))
    else fail @fault(:shares, "a whole number from 1 to 999999999999, in plain digits")
}

fn Cells.ratio(self) -> Ratio {
  parse_ratio(@filled(:ratio))
    else fail @fault(:ratio, "like 3 for 2, with whole numbers from 1 to 10000")
}

fn Cells.amount(self, column: Column) -> Amount {
  parse_amount(@filled(column))
    else fail @fault(column, "an amount such as 1008 or 1008.50, from 0 to 999999999999")
}

fn parse_shares(text: Str) -> Quantity? { Quantity.of(try text.parse_digits(10)) }

fn parse_ratio(text: Str) -> Ratio? {
  (new_shares, some(old_shares)) = text.cut_text(" for ") else return none
  Ratio {
    new_shares: try SplitTerm.of(try new_shares.parse_digits(10)),
    old_shares: try SplitTerm.of(try old_shares.parse_digits(10)),
  }
}

// `Money.read` alone would also take a sign, an exponent, or 1.000 that may mean a thousand.
fn parse_amount(text: Str) -> Amount? {
  (whole, decimals) = text.cut('.')
  if whole.parse_digits(10) is none { return none }
  if decimals is some(digits) and (digits.size > 2 or digits.parse_digits(10) is none) {
    return none
  }

  Amount.of(try Money.read(text))
}
