import test_tabs { BrowserTab, css, open_tab }
import ./page_helpers {
  add_slip, add_slip_for, change_slip, draft_of, file_claim_to, open_backup, outcomes_of,
  save_backup, schedule_sheet, withdraw_shown_claim,
}

with test_tabs

fn with_both() -> BrowserTab {
  tab = open_tab("/slips")
  add_slip_for(tab, "N-1", 600, account: "North 1")
  add_slip_for(tab, "S-1", 300, account: "South 2")
  tab
}

test "a slip's account is on its page and under Slips, and outlasts a correction and a reload" {
  tab = open_tab("/slips")
  add_slip_for(tab, "N-1", 600, account: " North 1 ")
  change_slip(tab, "N-1", "Tax withheld", "200")
  tab.reload()
  expect tab.texts(css("tbody tr > :first-child"))[..2] == ["N-1 North 1", "DV-403"]
  tab.type(css("input[type=search]"), "north")
  expect tab.texts(css(".row-link")) == ["N-1"]
  tab.click("N-1")
  expect tab.has_text(css("main"), "Custody account: North 1")
  tab.visit("/slips/101")
  expect not tab.screen().contains("Custody account")
}

test "an account that looks blank is none" {
  tab = open_tab("/slips")
  add_slip_for(tab, "N-1", 600, account: "North 1")
  change_slip(tab, "N-1", "Custody account", each("", "  ", "\u{200b}\u{a0}"))
  tab.reload()
  expect tab.texts(css("tbody tr > :first-child"))[0] == "N-1" and tab.count(css(".account")) == 0
}

test "an account is in the schedule, and in its spreadsheet as plain text" {
  (account, last_cells) =
    each(("North 1", "North 1,0"), (`A, "B"`, `"A, ""B""",0`), ("=1+1", `"'=1+1","0"`))
  tab = open_tab("/slips")
  add_slip_for(tab, "N-1", 600, account: account)
  tab.visit("/claims/aldmark")
  expect tab.texts(css("tbody tr > :first-child"))[2..]
    == ["Halden Alpine Rail Slip DV-105", "Halden Alpine Rail Slip N-1 Account {account}"]
  sheet = schedule_sheet(tab)
  expect sheet[0].ends_with(",refund,account,claimed_on_other_slips")
    and sheet[1].ends_with(",336.00,,0")
  expect sheet[4].ends_with(",{last_cells}")
}

test "two accounts' slips for one dividend are both claimed, each on its own line" {
  set_time_limit(120s)
  tab = with_both()
  if each(false, true) { tab.reload() }
  expect outcomes_of(tab, ["N-1", "S-1"]) == ["Ready, 120.00 ALK", "Ready, 60.00 ALK"]
  expect tab.texts(css("tbody tr > :first-child"))[..2] == ["N-1 North 1", "S-1 South 2"]
  for (number, account) in [("N-1", "North 1"), ("S-1", "South 2")] {
    tab.click(number)
    expect tab.has_text(css("main"), "Custody account: {account}")
    tab.back()
  }

  expect draft_of(tab, "aldmark") == ["1,452.00 ALK", "5 payments"]
  tab.visit("/claims/aldmark")
  expect tab.texts(css("tbody strong")) == ["336.00", "360.00", "576.00", "120.00", "60.00"]
  sheet = schedule_sheet(tab)
  expect sheet[1].starts_with("DV-101,") and sheet[1].ends_with(",336.00,,0")
  expect sheet[4..] == [
    "N-1,Halden Alpine Rail,2027-02-01,2027-02-10,Fjellund,15,600,900,0,600,ALK,600.00,210.00,120.00,North 1,0",
    "S-1,Halden Alpine Rail,2027-02-01,2027-02-10,Fjellund,15,300,900,0,300,ALK,300.00,105.00,60.00,South 2,0",
  ]

  tab.set_printing(true)
  expect tab.is_visible("Account North 1") and tab.is_visible("Account South 2")
}

test "they're one payment if they have one account or one number, or if either has no account" {
  (number, field, entry) = each(
    ("S-1", "Custody account", " north1"),
    ("S-1", "Custody account", "   "),
    ("N-1", "Custody account", ""),
    ("S-1", "Slip number", "n-1"),
  )
  tab = with_both()
  change_slip(tab, number, field, entry)
  expect outcomes_of(tab, ["N-1", "S-1"]) == ["Ready, 120.00 ALK", "Duplicate, –"]
  expect draft_of(tab, "aldmark") == ["1,392.00 ALK", "4 payments"]
}

test "accounts are the same just when slip numbers would be" {
  (one, other, is_same) = each(
    ("North 1", "north\u{a0}1\u{200b}", true),
    ("North 1", "ＮORTH1", true),
    ("Yapı 1", "YAPI 1", true),
    ("ᾳ\u{301}", "ΑΙ\u{301}", true),
    ("North 1", "North 01", false),
    ("North 1", "North-1", false),
    ("North 1", "Nörth 1", false),
  )
  (some(a), some(b)) = (account_named(one), account_named(other)) else panic("neither is blank")
  expect is_same_account(a, b) == is_same
}

test "another account's slip is claimed after the first is filed, whose account is then locked" {
  tab = open_tab("/slips")
  add_slip_for(tab, "N-1", 600, account: "North 1")
  file_claim_to(tab, "aldmark")
  tab.click("Slips")
  add_slip_for(tab, "S-1", 300, account: "South 2")
  expect not tab.is_visible("Edit slip N-1")
  tab.click("N-1")
  expect not tab.is_visible("Edit")
  expect draft_of(tab, "aldmark") == ["60.00 ALK", "1 payment"]
  expect tab.texts(css(".filings li"))
    == ["ALD-2027-001 Sent to Aldmark on Mar 1, 2027 1,392.00 ALK"]

  tab.click("ALD-2027-001")
  expect tab.is_visible("Account North 1") and tab.count(css(".alert.warning")) == 0
  withdraw_shown_claim(tab)
  expect draft_of(tab, "aldmark") == ["1,452.00 ALK", "5 payments"]
}

test "a filed slip with no account leaves nothing for an account's slip" {
  tab = open_tab("/slips")
  add_slip_for(tab, "N-1", 600)
  file_claim_to(tab, "aldmark")
  tab.click("Slips")
  add_slip_for(tab, "S-1", 300, account: "South 2")
  expect outcomes_of(tab, ["N-1", "S-1"]) == ["Filed, 120.00 ALK", "Duplicate, –"]
    and draft_of(tab, "aldmark") == []
}

test "an account can't be changed in a form that was open when another tab filed its slip" {
  (tab, other) = (with_both(), open_tab("/"))
  tab.click("Edit slip N-1")
  tab.type("Custody account", "West 3")
  file_claim_to(other, "aldmark")
  filed = other.stored(:unsent, "records")
  tab.click("Save")
  expect tab.is_visible("This slip is in a filed claim, so it can't be changed.")
  expect tab.stored(:unsent, "records") == filed
}

const before_accounts: [u8] = embed "samples/before_accounts.json"

test "records from before there were accounts open, and a new backup keeps the accounts" {
  tab = open_tab("/")
  if each("backup", "saved") == "backup" {
    open_backup(tab, before_accounts)
  } else {
    tab.store(:unsent, "records", before_accounts.utf8_lossy())
  }

  expect draft_of(tab, "aldmark") == []
  expect tab.texts(css(".filings li"))
    == ["ALD-2027-001 Sent to Aldmark on Mar 1, 2027 1,272.00 ALK"]
  tab.click("Slips")
  add_slip_for(tab, "N-1", 600, account: "North 1")
  add_slip_for(tab, "S-1", 300, account: "South 2")
  backup = save_backup(tab)
  tab.click("Start over")
  tab.click("Replace everything")

  open_backup(tab, backup)
  expect draft_of(tab, "aldmark") == ["180.00 ALK", "2 payments"]
  tab.click("Slips")
  expect tab.texts(css(".account")) == ["North 1", "South 2"]
}

test "a long account fits a phone, wherever it's shown" {
  set_time_limit(120s)
  tab = open_tab("/slips")
  for number in ["N-1", "S-1"] {
    add_slip(tab, number: number, shares: "450", account: "{"0".repeat(80)}{number}")
  }

  tab.resize(375, 800)
  tab.click("N-1")
  expect not tab.overflows_horizontally(css("html"))
  for address in ["/", "/slips", "/claims/aldmark"] {
    tab.visit(address)
    expect not tab.overflows_horizontally(css("html"))
  }
}
