// No payment is claimed twice because its slip number, account or company was spelled another way.
import json
import test_tabs { BrowserTab, css, open_tab }
import ./accounts { account_named }
import ./backup { read_records }
import ./claims { draft_claims }
import ./edits
import ./helpers { Unseen, day, file_first_draft, june_slip, later_slip, records_with }
import ./preview { plan_import }
import ./records { Company, Records }
import ./history { Event }
import ./slip_numbers { SlipNumber }
import ./slips { Slip }
import ./page_helpers {
  add_slip_for, choose_statement, draft_of, file_claim_to, import_statement, outcomes_of,
}
import ./statement_cases { statement_of }

test "a filed number with a dotless i is a duplicate in another spelling" with test_tabs {
  tab = open_tab("/slips")
  add_slip_for(tab, "sıra 1", 900, qualifying_day: "2026-12-01", paid_on: "2026-12-10")
  file_claim_to(tab, "aldmark")
  tab.click("Slips")
  number = each("sıra1", "SİRA1")
  add_slip_for(tab, number, 900, qualifying_day: "2026-12-15", paid_on: "2026-12-24")
  expect tab.texts(css("tbody .badge"))[1..3] == ["Duplicate", "Filed"]
  expect draft_of(tab, "aldmark") == []
}

test "a number that's typed another way takes the spelling of the slip that it repeats"
    with test_tabs {
  tab = open_tab("/slips")
  add_slip_for(tab, "dv -105", 900)
  expect outcomes_of(tab, ["DV-105"]) == ["Duplicate, –", "Ready, 576.00 ALK"]
  expect draft_of(tab, "aldmark") == ["1,272.00 ALK", "3 payments"]
}

test "a statement adds nothing when its company comes again in capitals" with test_tabs {
  tab = open_tab("/slips")
  import_statement(tab, statement_of("Yapı Bank"))
  expect draft_of(tab, "aldmark") == ["1,292.00 ALK", "4 payments"]
  tab.click("Slips")
  choose_statement(tab, statement_of("YAPI BANK"))
  expect tab.count(css(".new-companies li")) == 0
  expect tab.texts(css(".counts dd")) == ["0", "0", "0", "2"] and not tab.is_visible("Yes, import")
}

test "two spellings in one statement make one company, which has one country" with test_tabs {
  statement = """
    type,company,country,date,shares
    purchase,Yapı Bank,Aldmark,2026-01-05,100
    purchase,YAPI BANK,Aldmark,2026-02-02,50
    """
  tab = open_tab("/shares")
  choose_statement(tab, statement)
  expect tab.texts(css(".new-companies li")) == ["Yapı Bank (Aldmark)"]
  expect tab.texts(css(".counts dd")) == ["2", "0", "0", "0"]
  tab.click("Cancel")

  choose_statement(tab, statement.replace("BANK,Aldmark", "BANK,Brevia"))
  expect tab.texts(css(".bad-rows li")) == ["Row 3: Yapı Bank is in Aldmark, not Brevia."]
  expect not tab.is_visible("Yes, import")
}

type Letter = i | accented_i | e | dotted_e | double_s | sigma | one

table ways_to_write(letter: Letter) -> [Str; 4] {
  :i          => ["i", "ı", "I", "İ"]
  :accented_i => ["í", "Í", "ı\u{301}", "İ\u{301}"]
  :e          => ["e", "E", "ｅ", "Ｅ"]
  :dotted_e   => ["ė", "Ė", "e\u{307}", "E\u{307}"]
  :double_s   => ["ss", "SS", "ß", "ẞ"]
  :sigma      => ["σ", "ς", "Σ", "Ϲ"]
  :one        => ["1", "１", "¹", "₁"]
}

type Way = Int where 0 <= it <= 3
data Style { way: Way, gap: Unseen? }

fn spell(letters: [Letter], styles: [Style]) -> Text {
  var text = ""
  for at, letter in letters {
    text.add(ways_to_write(letter)[styles[at].way])
    if styles[at].gap is some(gap) { text.add(gap.text) }
  }

  text
}

type Field = number | account | company
type Door = form | statement | older_records

// Enters the first or the second of two slips. Only `field` can show that they're one payment.
fn enter(edit records: Records, door: Door, field: Field, text: Str, at: Int) {
  slip = match field {
    :number => Slip { ..[june_slip(), later_slip()][at], number: SlipNumber(text) }
    :account => Slip {
      ..june_slip(),
      id: 10 + at,
      number: SlipNumber("N{at}"),
      shares: 50,
      account: account_named(text),
    }
    :company => Slip { ..june_slip(), id: 10 + at, company: 20 + at }
  }

  if door == :statement {
    company: Str = if field == :company { text } else { "Alder" }
    account = slip.account?.name else ""
    statement = """
      type,company,country,date,shares,slip,paid,gross,withheld,account
      purchase,{company},Aldmark,2020-01-06,100
      dividend,{company},Aldmark,{slip.qualifying_day},{slip.shares},{slip.number},{slip.paid_on},1000,350,{account}
      """
    records = plan_import(statement, records, 100).after()
    return
  }

  if field == :company {
    company = Company { id: slip.company, name: text, country: :aldmark }
    edits.save_company(edit records, company) catch :name_taken { return }
    records.events.push(Event { ..records.events[0], id: 30 + at, company: company.id })
  }

  if door == :form { return edits.save_slip(edit records, slip) }
  edits.save_slip_as_spelled(edit records, slip)
  records = read_records(json.encode(records)) else panic("they weren't read")
}

test "a second spelling is claimed exactly when it has other letters" (
  letters: [Letter; 3],
  replacement: Letter?,
  styles: [[Style; 3]; 2],
  field: Field,
  doors: [Door; 2],
  files_the_first: Bool,
) {
  (today, others) = (day("2026-03-01"), [letters[0], replacement else letters[1], letters[2]])
  var records = records_with([])
  enter(edit records, doors[0], field, spell(letters, styles[0]), 0)
  if files_the_first { file_first_draft(edit records, today) }

  enter(edit records, doors[1], field, spell(others, styles[1]), 1)
  claimed = draft_claims(records, today) + records.register.filings.map(filing => filing.sent)
  expect claimed.sum(sent => sent.lines.size) == if letters == others { 1 } else { 2 }
}
