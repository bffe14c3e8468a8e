import json
import test_tabs { css, open_tab }
import ./backup { read_records }
import ./helpers { records_with }
import ./page_helpers {
  add_slip_for, draft_of, file_claim_to, open_backup, outcomes_of, withdraw_shown_claim,
}
import ./preview { plan_import }
import ./statement_cases { statement_of }

// The page saved these when it took each pair for two payments, so don't bring them up to date. The
// slips are numbered "N 1" and "N1" in one, and have the accounts "İş 1" and "Iş 1" in the other.
const two_numbers: Str = embed "samples/filed_two_numbers.json"
const two_accounts: Str = embed "samples/filed_two_accounts.json"

test "older records' slips are duplicates if their numbers differ only in spacing" with test_tabs {
  var unfiled = json.parse(two_numbers).tree()
  _ = unfiled.remove("register")
  tab = open_tab("/slips/901")
  tab.store(:unsent, "records", unfiled.json())
  expect tab.texts(css("h1, .verdict")) == ["Slip N1", "Duplicate"]
  expect draft_of(tab, "aldmark") == ["1,452.00 ALK", "4 payments"]
}

test "older records that filed two spellings still open, with their filing as it was"
    with test_tabs {
  (text, amount) = each((two_numbers, "1,632.00"), (two_accounts, "1,452.00"))
  tab = open_tab("/")
  if each("backup", "saved") == "backup" {
    open_backup(tab, text)
  } else {
    tab.store(:unsent, "records", text)
  }

  tab.reload()
  expect draft_of(tab, "aldmark") == []
  expect tab.texts(css(".filings li"))
    == ["ALD-2027-001 Sent to Aldmark on Mar 1, 2027 {amount} ALK"]
  tab.click("Slips")
  expect tab.texts(css("tbody .badge")).count(verdict => verdict == "Filed") == 5
}

test "a filed pair of one account's spellings keeps its shares, until it's withdrawn"
    with test_tabs {
  tab = open_tab("/")
  open_backup(tab, two_accounts)
  tab.click("Slips")
  add_slip_for(tab, "W-1", 100, account: "West 3")
  tab.click("W-1")
  expect tab.texts(css(".verdict")) == ["Shares not held"]
  expect tab.screen().contains("other accounts' slips claim 900,")
  expect draft_of(tab, "aldmark") == []
  expect tab.texts(css(".filings li"))
    == ["ALD-2027-001 Sent to Aldmark on Mar 1, 2027 1,452.00 ALK"]

  tab.click("ALD-2027-001")
  withdraw_shown_claim(tab)
  expect outcomes_of(tab, ["N-1", "S-1", "W-1"])
    == ["Ready, 140.00 ALK", "Duplicate, –", "Ready, 20.00 ALK"]
  expect draft_of(tab, "aldmark") == ["1,432.00 ALK", "5 payments"]
}

test "a withdrawn pair of one number's spellings is filed again as one payment" with test_tabs {
  tab = open_tab("/")
  open_backup(tab, two_numbers)
  tab.visit("/claims/filed/1")
  expect tab.texts(css(".claimed dd")) == ["1,632.00 ALK"]
  withdraw_shown_claim(tab)
  expect outcomes_of(tab, ["N 1"]) == ["Ready, 180.00 ALK"]
  expect outcomes_of(tab, ["N1"]) == ["Duplicate, –"]
  expect draft_of(tab, "aldmark") == ["1,452.00 ALK", "4 payments"]

  file_claim_to(tab, "aldmark")
  tab.reload()
  tab.click("Claims")
  expect tab.texts(css(".filings li"))
    == ["ALD-2027-002 Sent to Aldmark on Mar 1, 2027 1,452.00 ALK"]
  expect outcomes_of(tab, ["N1"]) == ["Duplicate, –"]
}

test "older records' companies stay separate, and each keeps its own rows" {
  var records = plan_import(statement_of("Yapı Bank"), records_with([]), 100).after()
  records = plan_import(statement_of("Other").replace(",100,", ",70,"), records, 200).after()
  older =
    read_records(json.encode(records).replace("Other", "YAPI BANK")) else panic("they weren't read")
  expect older.companies[2..].map(company => company.name) == ["Yapı Bank", "YAPI BANK"]
  expect plan_import(statement_of(each("yapı bank", "YAPİ BANK")), older, 300).adds_nothing()
  expect plan_import(statement_of("Yapi Bank").replace(",100,", ",70,"), older, 300).adds_nothing()
}
