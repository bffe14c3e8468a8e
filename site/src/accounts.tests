import test_tabs { BrowserTab, css, open_tab }
import ./page_helpers { add_slip }

with test_tabs

fn add_north(tab: BrowserTab, account: Str = "North 1") {
  add_slip(tab, number: "N-1", shares: "600", gross: "600", withheld: "210", account: account)
}

fn change_slip(tab: BrowserTab, number: Str, field: Str, entry: Str) {
  tab.click("Edit slip {number}")
  tab.type(field, entry)
  tab.click("Save")
}

test "a slip's account is on its page and under Slips, and outlasts a correction and a reload" {
  tab = open_tab("/slips")
  add_north(tab, account: " North 1 ")
  change_slip(tab, "N-1", "Tax withheld", "200")
  tab.reload()
  expect tab.texts(css("tbody tr > :first-child"))[..2] == ["N-1 North 1", "DV-403"]
  tab.type(css("input[type=search]"), "north")
  expect tab.texts(css(".row-link")) == ["N-1"]
  tab.click("N-1")
  expect tab.has_text(css("main"), "Custody account: North 1")
  tab.visit("/slips/101")
  expect not tab.screen().contains("Custody account")
}

test "an account that looks blank is none" {
  tab = open_tab("/slips")
  add_north(tab)
  change_slip(tab, "N-1", "Custody account", each("", "  ", "\u{200b}\u{a0}"))
  tab.reload()
  expect tab.texts(css("tbody tr > :first-child"))[0] == "N-1" and tab.count(css(".account")) == 0
}

fn schedule_sheet(tab: BrowserTab) -> List<Text> {
  tab.click("Schedule as CSV")
  file = tab.downloads().last() else panic("nothing was downloaded")
  file.text().lines().map(line => "{line}")
}

test "an account is in the schedule, and in its spreadsheet's last column as plain text" {
  (account, cell) = each(("North 1", "North 1"), (`A, "B"`, `"A, ""B"""`), ("=1+1", `"'=1+1"`))
  tab = open_tab("/slips")
  add_north(tab, account: account)
  tab.visit("/claims/aldmark")
  expect tab.texts(css("tbody tr > :first-child"))[2..]
    == ["Halden Alpine Rail Slip DV-105", "Halden Alpine Rail Slip N-1 Account {account}"]
  sheet = schedule_sheet(tab)
  expect sheet[0].ends_with(",refund,account") and sheet[1].ends_with(",336.00,")
  expect sheet[4].ends_with(",{cell}")
}
