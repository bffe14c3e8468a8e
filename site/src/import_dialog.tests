import json
import test_tabs { BrowserTab, css, open_tab, role, wait }
import ./example { example_records }
import ./helpers { day }
import ./page_helpers { add_slip, choose_statement, draft_of, file_shown_claim, import_statement }
import ./statement_cases { faulty_rows, file_of, heading, overlapping_file, overlapping_rows }

with test_tabs

// New trades, new splits, new slips, and rows that are already here.
const counts = css(".counts dd")
const new_companies = css(".new-companies li")
const drafts = css("dialog tbody tr")
const cautions = css(".cautions li")

test "a preview shows what a statement would add, and cancelling changes nothing" {
  tab = open_tab(each("/shares", "/slips"))
  choose_statement(tab, overlapping_file)
  expect tab.texts(new_companies) == ["Norn Mills, Ltd (Brevia)"]
  expect tab.texts(css(".counts div"))
    == ["New trades 3", "New splits 1", "New slips 2", "Already here 3"]
  expect tab.texts(drafts)[..3] == [
    "Aldmark 1,272.00 ALK 1,472.00 ALK",
    "Brevia Nothing 126.00 BRV",
    "Corvane 492.00 CVN 492.00 CVN",
  ]
  expect tab.count(css(".differences")) == 0 and tab.count(cautions) == 0
  tab.click("Cancel")
  expect tab.stored(:unsent, "records") is none and tab.count(css("dialog")) == 0
}

test "a yes adds what the preview showed" {
  tab = open_tab("/shares")
  import_statement(tab, overlapping_file)
  tab.click(role(:tab, "Norn Mills, Ltd"))
  expect tab.texts(css("tbody tr > :nth-child(3)"))
    == ["Sep 8, 2026", "Sep 8, 2026", "Dec 22, 2026", "Jan 4, 2027"]
  tab.click("Slips")
  tab.click("N-1")
  expect tab.texts(css(".working dd")).has("300 of 375")
  expect draft_of(tab, "aldmark") == ["1,472.00 ALK", "4 payments"]
  expect draft_of(tab, "brevia") == ["126.00 BRV", "1 payment"]
}

test "a statement adds nothing the second time, but a third copy of a purchase is new" {
  tab = open_tab("/shares")
  import_statement(tab, overlapping_file)
  tab.reload()
  choose_statement(tab, overlapping_file)
  expect tab.texts(counts) == ["0", "0", "0", "9"] and tab.count(new_companies) == 0
  expect tab.is_visible("Nothing in this statement is new.") and not tab.is_visible("Yes, import")
  tab.click("Close")

  choose_statement(tab, file_of(overlapping_rows + [overlapping_rows[5]]))
  expect tab.texts(counts) == ["1", "0", "0", "9"] and tab.is_visible("Yes, import")
  expect tab.texts(drafts).has("Brevia 126.00 BRV 157.50 BRV")
}

test "rows that differ are listed with both values, and change nothing" {
  tab = open_tab("/shares")
  choose_statement(tab, file_of([
    "sale,Halden Alpine Rail,Aldmark,2026-10-12,300,2026-10-15,,,,,",
    "split,Halden Alpine Rail,Aldmark,2026-06-01,,,3 for 1,,,,",
    "dividend,Halden Alpine Rail,Aldmark,2026-06-22,1200,,,DV-105,2026-07-01,2880,1000",
    "dividend,Halden Alpine Rail,Aldmark,2026-06-22,1200,,,A-9,2026-07-01,2880,1008",
    "dividend,Halden Alpine Rail,Aldmark,2026-06-22,1200,,,A-9,2026-07-01,2880,1008",
    "purchase,Halden Alpine Rail,Aldmark,2025-05-26,200,2025-05-30,,,,,",
    "purchase,Halden Alpine Rail,Aldmark,2025-05-26,200,,,,,,",
  ]))
  expect tab.texts(counts) == ["1", "0", "1", "2"]
  expect tab.texts(css(".differences li")) == [
    "Row 2: Halden Alpine Rail, sale of 300 shares on Oct 12, 2026. "
      + "Settled: Oct 15, 2026 in this row, but Oct 14, 2026 is kept.",
    "Row 3: Halden Alpine Rail, split of Jun 1, 2026. Ratio: 3 for 1 in this row, but 2 for 1 is kept.",
    "Row 4: Halden Alpine Rail, slip DV-105. Withheld: 1,000.00 in this row, but 1,008.00 is kept.",
  ]

  tab.click("Yes, import")
  expect tab.texts(css("tbody tr > :nth-child(3)"))[1..]
    == ["May 28, 2025", "May 30, 2025", "Jun 1, 2026", "Oct 14, 2026"]
  expect tab.texts(css("tbody tr > :nth-child(4)")) == ["+400", "+200", "+200", "2 for 1", "−300"]
  tab.click("Slips")
  expect tab.has_text(css("tbody tr:has([href='/slips/105'])"), "1,008.00 ALK")
  entered = tab.texts(css("tbody tr")).filter(row => row.contains("A-9"))
  expect entered.size == 1 and entered[0].contains("Duplicate")
  expect draft_of(tab, "aldmark") == ["1,272.00 ALK", "3 payments"]
}

test "a row that differs from an earlier row gives each value that differs" {
  tab = open_tab("/slips")
  choose_statement(tab, file_of([
    "dividend,Norn,Brevia,2027-01-11,375,,,N-1,2027-01-20,750,195",
    "dividend,Norn,Brevia,2027-01-12,376,,,n-1,2027-01-21,751,195",
  ]))
  expect tab.texts(css(".differences li")) == [
    "Row 3: Norn, slip N-1. Qualifying day: Jan 12, 2027 in this row, but Jan 11, 2027 is kept. "
      + "Shares: 376 in this row, but 375 is kept. "
      + "Paid: Jan 21, 2027 in this row, but Jan 20, 2027 is kept. "
      + "Gross: 751.00 in this row, but 750.00 is kept.",
  ]
}

test "one bad row refuses the whole file, and every bad row is listed" {
  tab = open_tab("/shares")
  choose_statement(tab, file_of(faulty_rows))
  expect tab.is_visible("Nothing was imported. Correct 6 rows, and choose the file again.")
  expect tab.texts(css(".bad-rows b"))
    == ["Row 3:", "Row 5:", "Row 6:", "Row 7:", "Row 8:", "Row 9:"]
  expect tab.texts(css(".bad-rows li"))[0] == "Row 3: Corbel Marine is in Corvane, not Brevia."
  expect not tab.is_visible("Yes, import") and tab.stored(:unsent, "records") is none

  // The corrected file has the same name.
  tab.add_file("statement.csv", "text/csv", file_of(faulty_rows[..1]))
  tab.type(css("input[type=file]"), "statement.csv")
  expect tab.texts(counts) == ["1", "0", "0", "0"]
}

test "a file that's empty, too long, not UTF-8 or repeats a column is refused" {
  (content, reason): (List<u8>, Text) = match each(0..4) {
    0 => ([], "This file is empty, or has only a heading.")
    1 => (
      file_of(List.filled(5001, overlapping_rows[0])).into_bytes(),
      "This file has more than 5,000 rows.",
    )
    2 => (concat([overlapping_file, [0xe9]]), "This file couldn't be read as UTF-8 text.")
    else => (concat(["Gross,", overlapping_file]), "Row 1: The heading has “gross” more than once.")
  }

  tab = open_tab("/slips")
  choose_statement(tab, content)
  expect tab.has_text(css("dialog"), reason) and not tab.is_visible("Yes, import")
}

test "a filing that wouldn't agree and trades that wouldn't add up are named, and block nothing" {
  tab = open_tab("/claims/aldmark")
  file_shown_claim(tab)
  tab.click("Slips")
  import_statement(tab, overlapping_file)
  choose_statement(
    tab,
    "\u{feff}Shares,Date,Note,Country,Company,Type\r\n"
      + "100,2026-06-08,by phone,Aldmark,Halden Alpine Rail,sale\r\n"
      + "700,2026-09-01,,Corvane,Corbel Marine,sale\r\n",
  )
  expect tab.texts(cautions) == [
    "Your filed claim ALD-2027-001 wouldn't agree with your records.",
    "Corbel Marine's trades wouldn't add up.",
  ]
  expect tab.texts(drafts)[..3] == [
    "Aldmark 200.00 ALK 177.77 ALK",
    "Brevia 126.00 BRV 126.00 BRV",
    "Corvane 492.00 CVN 366.00 CVN",
  ]

  tab.click("Yes, import")
  tab.click("Claims")
  expect tab.texts(css(".filings li")) == [
    "ALD-2027-001 Sent to Aldmark on Mar 1, 2027 No longer agrees with your records 1,272.00 ALK",
  ]
}

test "the sample can be imported, even into empty records" {
  tab = open_tab("/")
  tab.click("Start my own")
  tab.click("Replace everything")
  tab.click("Slips")
  tab.click("Import a statement")
  tab.click("Download a sample")
  tab.click("Cancel")
  choose_statement(tab, tab.downloads()[0].body)
  expect tab.downloads()[0].text().starts_with("{heading.replace("slip", "slip,account")}\n")
  expect tab.texts(counts) == ["3", "1", "1", "0"] and tab.count(cautions) == 0
  expect tab.is_visible("There's no draft claim, before or after.")
  tab.click("Yes, import")
  expect tab.is_visible("S-1") and tab.texts(css(".account")) == ["Main 1"]
}

const north_row = "dividend,Halden Alpine Rail,Aldmark,2027-02-01,600,N-1,2027-02-10,600,210"
const south_row = "dividend,Halden Alpine Rail,Aldmark,2027-02-01,300,S-1,2027-02-10,300,105"
const dividend_heading = "type,company,country,date,shares,slip,paid,gross,withheld"
const without_accounts = "{dividend_heading}\n{north_row}\n{south_row}\n"

const two_accounts = "{dividend_heading},Account\n{north_row},North 1\n{south_row},South 2\n"

test "two accounts' rows are imported once, and are already here without their accounts too" {
  tab = open_tab("/slips")
  choose_statement(tab, two_accounts)
  expect tab.texts(counts) == ["0", "0", "2", "0"]
  expect tab.texts(drafts)[0] == "Aldmark 1,272.00 ALK 1,452.00 ALK"
  tab.click("Yes, import")
  expect tab.texts(css(".account")) == ["North 1", "South 2"]

  choose_statement(
    tab,
    each(two_accounts, without_accounts, two_accounts.replace("South 2", "SOUTH2")),
  )
  expect tab.texts(counts) == ["0", "0", "0", "2"] and tab.count(css(".differences")) == 0
}

test "a row differs if it names an account that its slip lacks, and only then gives the accounts" {
  (first, second, difference) = each(
    (
      two_accounts,
      two_accounts.replace("South 2", "West 3"),
      "Account: West 3 in this row, but South 2 is kept.",
    ),
    (
      two_accounts.replace("South 2", ""),
      two_accounts,
      "Account: South 2 in this row, but none is kept.",
    ),
    (
      two_accounts,
      without_accounts.replace(",105", ",104"),
      "Withheld: 104.00 in this row, but 105.00 is kept.",
    ),
    (
      two_accounts,
      two_accounts.replace("105,South 2", "104,south2"),
      "Withheld: 104.00 in this row, but 105.00 is kept.",
    ),
  )
  tab = open_tab("/slips")
  import_statement(tab, first)
  choose_statement(tab, second)
  expect tab.texts(css(".differences li")) == ["Row 3: Halden Alpine Rail, slip S-1. {difference}"]
  expect tab.texts(counts) == ["0", "0", "0", "1"] and not tab.is_visible("Yes, import")
}

const stale = "Your records have changed since the preview, so nothing was imported. "
  + "The statement has been checked again."

test "a yes to a preview of other records imports nothing, and shows a fresh one" {
  // A tab that's frozen in the background misses the other tab's save.
  is_heard = each(true, false)
  (tab, other) = (open_tab("/slips"), open_tab("/slips", browser: "phone"))
  choose_statement(tab, overlapping_file)
  add_slip(other, number: "A-1")
  typed = other.stored(:unsent, "records")
  tab.store(:unsent, "records", typed, is_heard: is_heard)
  expect tab.texts(counts) == ["3", "1", "2", "3"]

  tab.click("Yes, import")
  expect tab.stored(:unsent, "records") == typed and tab.is_visible(stale)
  expect tab.texts(counts) == ["3", "1", "1", "4"]
  tab.click("Yes, import")
  expect tab.count(css(".row-link", text: "A-1")) == 1 and tab.is_visible("N-1")
}

test "the rest of a double click doesn't answer a fresh preview" {
  (tab, other) = (open_tab("/slips"), open_tab("/slips"))
  choose_statement(tab, overlapping_file)

  // The second time, the fresh preview has the same layout as the one before it.
  for number in ["X-1", "X-2"] {
    add_slip(other, number: number)
    tab.double_click("Yes, import")
    expect tab.is_visible(stale) and not other.is_visible("N-1")
  }
}

test "two tabs that preview one statement import it once" {
  (tab, other) = (open_tab("/slips"), open_tab("/shares"))
  choose_statement(tab, overlapping_file)
  import_statement(other, overlapping_file)
  once = other.stored(:unsent, "records")
  tab.click("Yes, import")
  expect tab.stored(:unsent, "records") == once and tab.texts(counts) == ["0", "0", "0", "9"]
}

test "Undo takes back the whole import" {
  tab = open_tab("/shares")
  import_statement(tab, overlapping_file)
  expect tab.is_visible("Norn Mills, Ltd")
  tab.click("Undo")
  expect tab.stored(:unsent, "records") == json.encode(example_records(day("2027-03-01")))
  expect not tab.is_visible("Norn Mills, Ltd")
}

test "Undo is refused once another tab has filed an imported slip" {
  (tab, other) = (open_tab("/slips"), open_tab("/slips"))
  choose_statement(tab, overlapping_file)
  add_slip(other, number: "A-1")
  tab.click("Yes, import")
  expect tab.texts(counts) == ["3", "1", "1", "4"]
  tab.click("Yes, import")
  expect tab.count(css(".row-link", text: "A-1")) == 1

  other.visit("/claims/brevia")
  wait(1m)
  file_shown_claim(other)
  filed = other.stored(:unsent, "records")
  tab.click("Undo")
  expect tab.is_visible("Your records have changed since the import, so it wasn't undone.")
  expect tab.stored(:unsent, "records") == filed and tab.is_visible("N-1")
  tab.click("Claims")
  expect tab.texts(css(".filings a")) == ["BRE-2027-001"]
}

test "Undo erases no change that this tab hasn't heard of" {
  tab = open_tab("/slips")
  import_statement(tab, overlapping_file)
  changed = tab.stored(:unsent, "records").map(text => text.replace("Marit", "Ada"))
  tab.store(:unsent, "records", changed, is_heard: false)
  tab.click("Undo")
  expect tab.stored(:unsent, "records") == changed
}

test "only the latest change can be undone" {
  tab = open_tab("/slips")
  tab.click("Remove slip DV-403")
  import_statement(tab, overlapping_file)
  expect tab.count(css("button", text: "Undo")) == 1 and tab.is_visible("Statement imported.")
  tab.click("You")
  if each(true, false) {
    tab.type("Full name", "Ada")
  } else {
    tab.click("Start over")
    tab.click("Replace everything")
  }

  expect not tab.is_visible("Statement imported.")
}

test "an import that the browser has no room for leaves what was saved, and says so" {
  tab = open_tab("/slips")
  add_slip(tab)
  before = tab.stored(:unsent, "records")
  tab.set_storage_full(true)
  import_statement(tab, overlapping_file)
  expect tab.has_text(css(".unsaved"), "A reload will lose your latest changes")
  expect tab.stored(:unsent, "records") == before
  tab.reload()
  expect tab.is_visible("NEW-1") and not tab.is_visible("N-1")
}

test "the offer to undo isn't printed on a claim" {
  tab = open_tab("/slips")
  import_statement(tab, overlapping_file)
  tab.click("Claims")
  tab.click(css(".draft[href='/claims/brevia']"))
  expect tab.is_visible("Statement imported.")
  tab.set_printing(true)
  expect not tab.is_visible("Statement imported.")
}
