// No payment is claimed twice because its slip number, account or company was spelled another way.
import json
import test_tabs { BrowserTab, css, open_tab }
import ./page_helpers {
  add_slip, aldmark_draft, choose_statement, file_aldmark, import_statement, open_backup,
}

fn add_december_slip(tab: BrowserTab, number: Str, qualifying_day: Str, paid_on: Str) {
  tab.click("Slips")
  add_slip(
    tab,
    number: number,
    qualifying_day: qualifying_day,
    paid_on: paid_on,
    gross: "900",
    withheld: "315",
  )
}

test "a filed number with a dotless i is a duplicate in another spelling" with test_tabs {
  tab = open_tab("/")
  add_december_slip(tab, "sıra 1", "2026-12-01", "2026-12-10")
  file_aldmark(tab)
  add_december_slip(tab, each("sıra1", "SİRA1"), "2026-12-15", "2026-12-24")
  expect tab.texts(css("tbody .badge"))[1..3] == ["Duplicate", "Filed"]
  expect aldmark_draft(tab) == []
}

// The page saved these when it took each pair for two payments, so don't bring them up to date. The
// slips are numbered "N 1" and "N1" in one, and have the accounts "İş 1" and "Iş 1" in the other.
const two_numbers: Str = embed "samples/filed_two_numbers.json"
const two_accounts: Str = embed "samples/filed_two_accounts.json"

test "older records' slips are duplicates if their numbers differ only in spacing" with test_tabs {
  var unfiled = json.parse(two_numbers).tree()
  _ = unfiled.remove("register")
  tab = open_tab("/slips/901")
  tab.store(:unsent, "records", unfiled.json())
  expect tab.texts(css("h1, .verdict")) == ["Slip N1", "Duplicate"]
  expect aldmark_draft(tab) == ["1,452.00 ALK", "4 payments"]
}

test "older records that filed two spellings still open, with their filing as it was"
    with test_tabs {
  (text, amount) = each((two_numbers, "1,632.00"), (two_accounts, "1,452.00"))
  tab = open_tab("/")
  if each("backup", "saved") == "backup" {
    open_backup(tab, text)
  } else {
    tab.store(:unsent, "records", text)
  }

  tab.reload()
  expect aldmark_draft(tab) == []
  expect tab.texts(css(".filings li"))
    == ["ALD-2027-001 Sent to Aldmark on Mar 1, 2027 {amount} ALK"]
  tab.click("Slips")
  expect tab.texts(css("tbody .badge")).count(verdict => verdict == "Filed") == 5
}

fn statement_of(company: Str) -> Text {
  """
    type,company,country,date,shares,slip,paid,gross,withheld
    purchase,{company},Aldmark,2026-01-05,100,,,,
    dividend,{company},Aldmark,2026-12-01,100,Y-1,2026-12-10,100,35
    """
}

test "a statement adds nothing when its company comes again in capitals" with test_tabs {
  tab = open_tab("/slips")
  import_statement(tab, statement_of("Yapı Bank"))
  expect aldmark_draft(tab) == ["1,292.00 ALK", "4 payments"]
  tab.click("Slips")
  choose_statement(tab, statement_of("YAPI BANK"))
  expect tab.count(css(".new-companies li")) == 0
  expect tab.texts(css(".counts dd")) == ["0", "0", "0", "2"] and not tab.is_visible("Yes, import")
}
