// Slips that were paid on one day can't each have the holding of a different qualifying day.
import test_tabs { BrowserTab, css, open_tab, wait }
import ./page_helpers {
  add_slip_for, change_slip, draft_of, file_claim_to, open_backup, outcomes_of,
  withdraw_shown_claim,
}

with test_tabs

const two_days = "Slip N-1 was paid on the same day, but its qualifying day is Feb 1, 2027, and "
  + "this one's is Feb 2, 2027. Correct the one that's wrong."

fn add_south_a_day_late(tab: BrowserTab, account: Str = "South 2") {
  add_slip_for(tab, "S-1", 500, account: account, qualifying_day: "2027-02-02")
}

test "a slip that was paid with one of another qualifying day waits until that's corrected" {
  tab = open_tab("/slips")
  add_slip_for(tab, "N-1", 700, account: "North 1")
  add_south_a_day_late(tab)
  expect draft_of(tab, "aldmark") == ["1,412.00 ALK", "4 payments"]
  tab.click("Overview")
  tab.click("Show all concerns")
  expect tab.texts(css(".concerns li")).last()
    == "Halden Alpine Rail, slip S-1 {two_days} Qualifying days differ"
  tab.click("Halden Alpine Rail, slip S-1")
  expect tab.texts(css(".check-failed p")) == [two_days]
  expect tab.texts(css(".result dt")) == ["Refund, if it could be claimed"]

  tab.click("Slips")
  change_slip(tab, "S-1", "Qualifying day (record date)", "2027-02-01")
  tab.click("S-1")
  expect tab.texts(css(".working dd"))[3..] == ["200 of 500", "40.00 ALK"]
  expect draft_of(tab, "aldmark") == ["1,452.00 ALK", "5 payments"]
}

test "it waits for a filed slip too" {
  tab = open_tab("/slips")
  add_slip_for(tab, "N-1", 700, account: "North 1")
  file_claim_to(tab, "aldmark")
  tab.click("Slips")
  add_south_a_day_late(tab)
  expect draft_of(tab, "aldmark") == []
  tab.click("Slips")
  tab.click("S-1")
  expect tab.texts(css(".check-failed p")) == [two_days]
}

test "in the same account it's still a duplicate, and is told of both days" {
  tab = open_tab("/slips")
  add_slip_for(tab, "N-1", 700, account: "North 1")
  add_south_a_day_late(tab, account: each("North 1", ""))
  tab.click("S-1")
  expect tab.texts(css(".verdict")) == ["Duplicate"]
  expect tab.texts(css(".check-failed p"))[1..] == [two_days]
}

test "an unpaid slip is told of both days, and then waits until the other is removed" {
  tab = open_tab("/slips")
  add_slip_for(tab, "N-1", 700, account: "North 1", paid_on: "2027-03-02")
  add_slip_for(
    tab,
    "S-1",
    500,
    account: "South 2",
    qualifying_day: "2027-02-02",
    paid_on: "2027-03-02",
  )
  expect outcomes_of(tab, ["N-1", "S-1"]) == ["Not yet paid, –", "Not yet paid, –"]
  tab.click("S-1")
  expect tab.texts(css(".check-failed p"))[1..] == [two_days]

  wait(15h + 2m)
  expect outcomes_of(tab, ["N-1", "S-1"]) == ["Ready, 140.00 ALK", "Qualifying days differ, –"]
  expect draft_of(tab, "aldmark") == ["1,412.00 ALK", "4 payments"]

  tab.click("Slips")
  tab.click("Remove slip N-1")
  expect outcomes_of(tab, ["N-1", "S-1"]) == ["Ready, 100.00 ALK"]
  expect draft_of(tab, "aldmark") == ["1,372.00 ALK", "4 payments"]
}

// The page saved this when it still claimed both slips, so don't bring it up to date.
const filed_both: [u8] = embed "samples/filed_two_days.json"

test "a backup that filed both still opens, with its filing as it was" {
  tab = open_tab("/")
  open_backup(tab, filed_both)
  tab.reload()
  expect draft_of(tab, "aldmark") == []
  expect tab.texts(css(".filings li"))
    == ["ALD-2027-001 Sent to Aldmark on Mar 1, 2027 1,512.00 ALK"]
  tab.visit("/slips/{each(900, 901)}")
  expect tab.texts(css(".verdict")) == ["Filed"] and tab.count(css(".check-failed")) == 0
}

test "once that filing is withdrawn, only the first slip is claimed" {
  tab = open_tab("/")
  open_backup(tab, filed_both)
  tab.visit("/claims/filed/1")
  expect tab.texts(css(".claimed dd")) == ["1,512.00 ALK"]
  withdraw_shown_claim(tab)
  expect outcomes_of(tab, ["N-1", "S-1"]) == ["Ready, 140.00 ALK", "Qualifying days differ, –"]
  expect draft_of(tab, "aldmark") == ["1,412.00 ALK", "4 payments"]
}
