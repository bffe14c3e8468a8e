// Imports generated statements, beside a plain model that compares rows and types in the new ones.
import json
import ./accounts { account_named }
import ./backup { read_records }
import ./claims { draft_claims }
import ./dates { Day }
import ./edits
import ./helpers { day, records_with }
import ./history { Change, Event, Trade }
import ./importing
import ./lots { Ratio }
import ./preview { plan_import }
import ./records { Company, Records }
import ./slip_numbers { SlipNumber }
import ./slips { Money, Slip }
import ./statement_cases { file_of, heading }
import ./treaties { Country }

// With so few values, rows often match.
type Bit = Int where 0 <= it <= 1
type AccountId = Int where 0 <= it <= 2
type Kind = purchase | sale | split | dividend

// `size` is a trade's shares or a slip's number, and `detail` stands for the row's other values.
// `is_shouted` changes only the spelling. Every row has an `account`, where 0 is none.
data Line {
  kind: Kind,
  company: Bit,
  month: Bit,
  size: Bit,
  detail: Bit,
  account: AccountId,
  is_shouted: Bool,
}

// The records begin with the first of these, and without the second.
const companies: List<(Text, Country)> = [("Alder", :aldmark), ("Norn, Ltd", :brevia)]

// The 3rd is a Monday in both months.
fn Line.date(self, days_later: Int) -> Day { day("2025-0{2 + @month}-0{3 + days_later}") }

fn Line.name(self) -> Text { @spell(companies[@company].0) }
fn Line.number(self) -> Text { @spell("n{@size}") }
fn Line.account_name(self) -> Text { @spell(["", "North", "South"][@account]) }

fn Line.spell(self, word: Str) -> Text {
  if @is_shouted { "{word.upper_ascii()}\u{200b}" } else { word }
}

fn Line.text(self) -> Text {
  rest = match @kind {
    :purchase | :sale => "{10 + @size},{if @detail == 0 { "" } else { "{@date(3)}" }}"
    :split => ",,{2 + @detail} for 1"
    :dividend => "10,,,{@number()},{@date(1)},100,{30 + @detail}"
  }

  "{@account_name()},{@kind.name},\"{@name()}\",{companies[@company].1.label},{@date(0)},{rest}"
}

fn Line.matches(self, other: Line) -> Bool {
  @kind == other.kind and @company == other.company and match @kind {
    :purchase | :sale => @month == other.month and @size == other.size
    :split => @month == other.month
    :dividend => @size == other.size
  }
}

fn Line.equals(self, other: Line) -> Bool {
  if @kind == :dividend and @account != 0 and @account != other.account { return false }
  @matches(other) and @month == other.month and @detail == other.detail
}

type Fate = new | already_here | differs

// The nth of some identical trades is already here if there are n of them. The trades that are left
// over go to the other rows in turn.
fn fate_of(file: [Line], at: Int, here: [Line]) -> Fate {
  line = file[at]
  if line.kind is :split | :dividend {
    first = (here + file[..at]).first_where(other => line.matches(other)) else return :new
    return if line.equals(first) { :already_here } else { :differs }
  }

  if is_exact(file, at, here) { return :already_here }
  rivals = List
    .filled_by(file.size, i => i)
    .count(i => line.matches(file[i]) and (i < at or is_exact(file, i, here)))
  if rivals < here.count(other => line.matches(other)) { :differs } else { :new }
}

fn is_exact(file: [Line], at: Int, here: [Line]) -> Bool {
  file[..at].count(other => file[at].equals(other)) < here.count(other => file[at].equals(other))
}

// Does what the forms do.
fn type_in(edit records: Records, line: Line) {
  id = 100 + records.events.size + records.slips.size
  country = companies[line.company].1
  company = records.companies.first_where(it => it.country == country)?.id else id
  if company == id {
    edits.save_company(edit records, Company { id, name: line.name(), country })
  }

  trade = Trade { shares: 10 + line.size, settles_on: line.date(2 + line.detail) }
  change: Change = match line.kind {
    :purchase => :purchase(trade)
    :sale => :sale(trade)
    :split => :split(Ratio { new_shares: 2 + line.detail, old_shares: 1 })
    :dividend => {
      edits.save_slip(edit records, Slip {
        id,
        company,
        number: SlipNumber(line.number()),
        qualifying_day: line.date(0),
        paid_on: line.date(1),
        shares: 10,
        gross: 100,
        withheld: Money.units(3000 + 100 * line.detail),
        account: account_named(line.account_name()),
      })

      return
    }
  }

  edits.save_event(edit records, Event { id, company, date: line.date(0), change })
}

// Ids are arbitrary, so each is replaced by its entry's place.
fn renumbered(take records: Records) -> Records {
  ids = records.companies.map(company => company.id)
  for at, edit company in records.companies { company.id = at }
  for at, edit event in records.events {
    (event.id, event.company) = (at, ids.find(event.company) else panic("it has a company"))
  }

  for at, edit slip in records.slips {
    (slip.id, slip.company) = (at, ids.find(slip.company) else panic("it has a company"))
  }

  records
}

test "an import is the same as typing in its new rows, and a second one adds nothing" (
  files: [[Line; 12]; 3],
  first_id: u8,
) {
  today = day("2027-03-01")
  var imported = records_with([]), typed = records_with([]), here = List<Line>()
  for file in files {
    text = "account,{heading}\n{file.map(line => line.text()).join("\n")}"
    fates = List.filled_by(file.size, at => fate_of(file, at, here))
    for at, line in file {
      if fates[at] != :new { continue }
      type_in(edit typed, line)
      here.push(line)
    }

    plan = plan_import(text, imported, first_id)
    expect plan.already_here == fates.count(fate => fate == :already_here)
    expect plan.differences.map(difference => difference.row.number)
      == List.filled_by(file.size, at => at + 2).filter(number => fates[number - 2] == :differs)
    expect plan.adds_nothing() == not fates.has(:new)

    importing.import_entries(edit imported, plan.before, plan.added)
    expect renumbered(imported) == renumbered(typed)
    expect draft_claims(renumbered(imported), today) == draft_claims(renumbered(typed), today)
    expect read_records(json.encode(imported)) == imported
    expect plan_import(text, imported, first_id).after() == imported
  }
}

test "whatever names and numbers an import accepts can be read back, and aren't added again" (
  cells: [(Text, Text); 3],
) {
  quoted = cells.map(((name, number)) => (name.replace(`"`, `""`), number.replace(`"`, `""`)))
  text = file_of(
    quoted.map(
      ((name, number)) => "dividend,\"{name}\",Aldmark,2026-01-05,1,,,\"{number}\",2026-01-05,1,1"
    )
  )
  after = plan_import(text, records_with([]), 0).after() catch _ { return }
  expect read_records(json.encode(after)) == after
  expect plan_import(text, after, 0).after() == after
}

test "a number whose capitals are other letters isn't added again" {
  text =
    file_of(["dividend,Alder,Aldmark,2026-01-05,1,,,{each("ı-1", "ß-1", "ǰ-1")},2026-01-05,1,1"])
  after = plan_import(text, records_with([]), 0).after()
  expect after.slips.size == 1 and plan_import(text, after, 0).already_here == 1
}
