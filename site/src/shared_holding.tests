// Several accounts' slips of one qualifying day can't claim more shares than were held.
import json
import test_tabs { BrowserTab, css, open_tab }
import ./accounts { account_named }
import ./claims { draft_claims }
import ./edits
import ./filing { withdraw_claim }
import ./helpers { buy, day, file_first_draft, june_slip, records_with }
import ./history { Event, Quantity }
import ./page_helpers {
  add_slip, add_slip_for, file_claim_to, file_shown_claim, import_statement, schedule_sheet,
}
import ./records { Records }
import ./review { review, still_agrees }
import ./share_model { Few }
import ./slip_numbers { SlipNumber }
import ./slips { Slip }
import ./verdict { Verdict, verdict_of }

const today = day("2026-03-01")

// The holding is 100 shares.
fn slip_in(account: Int, shares: Quantity) -> Slip {
  Slip {
    ..june_slip(),
    id: account,
    number: SlipNumber("N-{account}"),
    shares,
    account: account_named("Account {account}"),
  }
}

fn drafted_shares(records: Records) -> List<Int> {
  draft_claims(records, today).flat_map(draft => draft.lines.map(line => line.eligible))
}

fn agreeing(records: Records) -> List<Bool> {
  records.register.filings.map(filing => still_agrees(filing, review(records, today)))
}

test "the slips take the holding in the order that they were entered" {
  records = records_with([slip_in(1, 60), slip_in(2, 60), slip_in(3, 1)])
  expect drafted_shares(records) == [60, 40]
  expect review(records, today).map(verdict_of)
    == [Verdict.ready, Verdict.in_part, Verdict.not_held]
}

test "shares that were held too briefly aren't made up for by claiming the older ones twice" {
  var records = records_with([slip_in(1, 50), slip_in(2, 30), slip_in(3, 20)])
  records.events = [buy(70, "2020-01-06", "2020-01-08"), buy(30, "2025-05-26", "2025-05-28")]
  expect drafted_shares(records) == [50, 20]
  expect review(records, today).map(verdict_of)
    == [Verdict.ready, Verdict.in_part, Verdict.too_recent]
}

test "a slip that isn't claimed takes no shares" {
  idle = each(
    Slip { ..slip_in(2, 60), withheld: 150 },
    Slip { ..slip_in(2, 60), paid_on: day("2026-03-02") },
    Slip { ..slip_in(2, 60), number: SlipNumber("N-1") },
  )
  expect drafted_shares(records_with([slip_in(1, 10), idle, slip_in(3, 90)])) == [10, 90]
}

test "a slip of another qualifying day has that day's whole holding, unless they were paid together" {
  other = Slip { ..slip_in(2, 100), qualifying_day: day("2025-06-03") }
  expect drafted_shares(records_with([slip_in(1, 100), other])) == [100]
  paid_later = Slip { ..other, paid_on: day("2025-06-11") }
  expect drafted_shares(records_with([slip_in(1, 100), paid_later])) == [100, 100]
}

test "a filed slip holds up one that was entered before it and is corrected to its payment date" {
  other_day = Slip { ..slip_in(1, 60), qualifying_day: day("2025-06-03") }
  var records = records_with([Slip { ..other_day, paid_on: day("2026-03-02") }, slip_in(2, 60)])
  file_first_draft(edit records, today)
  edits.save_slip(edit records, other_day)
  expect review(records, today).map(verdict_of) == [Verdict.days_differ, Verdict.filed]
  expect drafted_shares(records) == [] and agreeing(records) == [true]
}

test "a filed slip keeps its shares, even from one that was entered before it" {
  var records = records_with([Slip { ..slip_in(1, 60), withheld: 150 }, slip_in(2, 60)])
  file_first_draft(edit records, today)
  edits.save_slip(edit records, slip_in(1, 60))
  expect drafted_shares(records) == [40] and agreeing(records) == [true]
}

test "filings that share a holding agree, until a correction leaves too few shares for both" {
  var records = records_with([slip_in(1, 60)])
  file_first_draft(edit records, today)
  edits.save_slip(edit records, slip_in(2, 60))
  file_first_draft(edit records, today)
  expect agreeing(records) == [true, true]

  if each("withdraw", "correct") == "withdraw" {
    first = copy records.register.filings[0]
    withdraw_claim(edit records, first)
    expect drafted_shares(records) == [60] and agreeing(records) == [true]
  } else {
    records.events = [buy(99, "2020-01-06", "2020-01-08")]
    edits.save_slip(edit records, slip_in(3, 1))
    expect drafted_shares(records) == [] and agreeing(records) == [false, false]
  }
}

const problems = css(".check-caution p, .check-failed p")

test "slips that add up to the holding raise no concern" with test_tabs {
  tab = open_tab("/slips")
  add_slip_for(tab, "N-1", 600, account: "North 1")
  tab.click("N-1")
  expect tab.texts(problems)
    == ["You held 900 shares on the qualifying day, but the slip says 600."]
  tab.back()
  add_slip_for(tab, "S-1", 300, account: "South 2")
  tab.click(each("N-1", "S-1"))
  expect tab.count(problems) == 0
  expect tab.is_visible(
    "You held 900 shares on the qualifying day, as your accounts' slips say between them."
  )
}

test "a slip that's cut short says why, and so does its schedule" with test_tabs {
  tab = open_tab("/slips")
  add_slip_for(tab, "N-1", 700, account: "North 1")
  add_slip_for(tab, "S-1", 300, account: "South 2")
  tab.click("S-1")
  expect tab.texts(css(".verdict")) == ["Ready in part"]
  expect tab.texts(problems) == [
    "You held 900 shares on the qualifying day, but other accounts' slips claim 700, and this one says 300.",
  ]

  tab.visit("/claims/aldmark")
  if each(false, true) { file_shown_claim(tab) }
  expect tab.texts(css("tbody tr > :nth-child(3)"))[3..]
    == ["700 of 700 900 held", "200 of 300 900 held 700 claimed on other slips"]
  expect tab.texts(css(".claimed dd")) == ["1,452.00 ALK"]
}

const eligible_cells = css("tbody tr > :nth-child(3)")

fn last_column(sheet: [Text]) -> List<Text> { sheet.map(line => line.cut_last(',').1 else "") }

test "a schedule gives all that the other slips claimed, with recent shares or without"
    with test_tabs {
  (purchase, held) = each(
    ("", "900 held"),
    ("purchase,Halden Alpine Rail,Aldmark,2027-01-12,300", "1,200 held, 300 too briefly"),
  )
  tab = open_tab("/slips")
  import_statement(tab, """
    type,company,country,date,shares,slip,paid,gross,withheld,Custody account
    dividend,Halden Alpine Rail,Aldmark,2027-02-01,700,N-1,2027-02-10,700,245,North 1
    dividend,Halden Alpine Rail,Aldmark,2027-02-01,500,S-1,2027-02-10,500,175,South 2
    {purchase}
    """)
  tab.visit("/claims/aldmark")
  expect tab.texts(css(".claimed dd")) == ["1,452.00 ALK"]
  expect tab.texts(eligible_cells)[4] == "200 of 500 {held} 700 claimed on other slips"
  expect last_column(schedule_sheet(tab)) == ["claimed_on_other_slips", "0", "0", "0", "0", "700"]
}

test "what a line says of the other slips is the sum of the lines ahead of it" (
  on_slips: [Few; 4],
  aged: Few,
  recent: Few?,
) with test_tabs {
  var records = records_with(List.filled_by(4, at => slip_in(at, on_slips[at])))
  records.events = [buy(3 * aged, "2020-01-06", "2020-01-08")]
  if recent is some(count) {
    records.events.push(Event { ..buy(count, "2025-05-26", "2025-05-28"), id: 1 })
  }

  tab = open_tab("/claims/aldmark")
  tab.store(:unsent, "records", json.encode(records))

  var ahead = 0, in_spreadsheet: List<Text> = ["claimed_on_other_slips"]
  for at, cell in tab.texts(eligible_cells) {
    eligible = cell.cut(' ').0.to_int() else panic("the cell begins with the eligible shares")
    stated = if eligible < on_slips[at] { ahead } else { 0 }
    expect if stated > 0 {
      cell.ends_with(" {stated} claimed on other slips")
    } else {
      not cell.contains("other slips")
    }

    in_spreadsheet.push("{stated}")
    ahead += eligible
  }

  expect last_column(schedule_sheet(tab)) == in_spreadsheet
}

test "a whole dividend that's entered again under another account earns nothing" with test_tabs {
  tab = open_tab("/slips")
  add_slip(tab, number: "N-1", account: "North 1")
  if each(false, true) {
    file_claim_to(tab, "aldmark")
    tab.click("Slips")
  }

  add_slip(tab, number: "S-1", account: "South 2")
  tab.click("S-1")
  expect tab.texts(css(".verdict")) == ["Shares not held"]
  expect tab.texts(problems) == [
    "You held 900 shares on the qualifying day, but other accounts' slips claim 900, and this one says 900.",
    "No shares are left for this slip.",
  ]
}

test "a slip that's left the recent shares is told who has the older ones" with test_tabs {
  // On this day, 400 of the 600 shares had been held long enough.
  tab = open_tab("/slips")
  for (number, account) in [("N-1", "North 1"), ("S-1", "South 2")] {
    add_slip(
      tab,
      number: number,
      qualifying_day: "2025-07-01",
      paid_on: "2025-07-10",
      shares: "300",
      account: account,
    )
  }

  tab.click("S-1")
  expect tab.texts(css(".working dd"))[3..] == ["100 of 300", "66.66 ALK"]
  expect tab.texts(problems) == [
    "It may repeat another slip that's being claimed, or has been.",
    "200 shares had been held for less than Aldmark's 45 days. Other accounts' slips claim 300 shares ahead of this one.",
  ]
}
