import test_tabs { css, open_tab }
import ./page_helpers { file_claim_to, file_shown_claim }

with test_tabs

// In FJK, an ALK is worth 2.2, a CVN 1.6, a DMP 2.5 and an ESL 0.8.
const withheld = "Your dividends had 9,574.15 FJK of tax withheld. "
  + "That's in Fjellund's currency, at the bank's guide rates."

test "the overview accounts for all the tax, and counts a duplicate's only once" {
  tab = open_tab("/")
  expect tab.texts(css("h1")) == ["You can reclaim about 4,664.35 FJK"] and tab.is_visible(withheld)
  expect tab.texts(css(".legend div")) == [
    "Ready to claim 4,664.35",
    "Kept at the treaty rate 3,396.60",
    "No treaty applies 680.40",
    "Held too briefly 396.00",
    "Not backed by your records 120.00",
    "Expired 316.80",
  ]
  expect tab.texts(css(".concerns .badge"))
    == ["Ready in part", "Expired", "Ready in part", "Duplicate", "No treaty"]
}

test "the bar is drawn to scale" {
  tab = open_tab("/")
  share =
    tab.bounding_box(css(".bar .fate-reclaimable")).width / tab.bounding_box(css(".bar")).width
  expect 0.475 < share < 0.488  // It's 48.7%, less its part of the gaps.
}

test "filing moves a claim's refund, and leaves the total as it was" {
  tab = open_tab("/claims/aldmark")
  file_shown_claim(tab)
  tab.click("Overview")
  expect tab.texts(css(".legend div"))[..2]
    == ["Ready to claim 1,865.95", "Already claimed 2,798.40"]
  expect tab.is_visible(withheld)
}

test "a filing that no longer agrees is flagged on the overview and under Claims, until it does again" {
  tab = open_tab("/claims/aldmark")
  file_shown_claim(tab)
  tab.click("Shares")
  tab.click("Remove split of Jun 1, 2026")
  tab.click("Overview")
  expect tab.texts(css(".disagreement"))
    == ["Your records no longer agree with claim ALD-2027-001, which you filed for 1,272.00 ALK."]
  tab.click("ALD-2027-001")
  expect tab.address() == "/claims/filed/1"
  tab.click("Claims")
  expect tab.texts(css(".filings li")) == [
    "ALD-2027-001 Sent to Aldmark on Mar 1, 2027 No longer agrees with your records 1,272.00 ALK",
  ]

  tab.click("Shares")
  tab.click("Add a split")
  tab.type("First day of trading after the split", "2026-06-01")
  tab.click("Save")
  tab.click("Overview")
  expect tab.count(css(".disagreement")) == 0
  tab.click("Claims")
  expect tab.texts(css(".filings li"))
    == ["ALD-2027-001 Sent to Aldmark on Mar 1, 2027 1,272.00 ALK"]
}

test "every screen flags just the filings that a correction has changed" {
  (address, entry, changed) = each(
    ("/shares?company=1", "sale of Oct 12, 2026", ""),
    ("/shares?company=1", "purchase of Jan 1, 2024", "ALD-2027-001"),
    ("/shares?company=2", "sale of Aug 18, 2025", "COR-2027-002"),
    ("/you", "residence from Jan 5, 2026", "ALD-2027-001 COR-2027-002"),
    ("/you", "residence from Feb 11, 2019", "ALD-2027-001 COR-2027-002"),
  )
  tab = open_tab("/claims/aldmark")
  file_shown_claim(tab)
  file_claim_to(tab, "corvane")
  tab.visit(address)
  tab.click("Remove {entry}")

  tab.click("Overview")
  expect tab.texts(css(".disagreement a")).join(" ") == changed
  tab.click("Claims")
  expect tab.texts(css(".filings li:has(.badge) a")).sorted().join(" ") == changed
  for reference in ["ALD-2027-001", "COR-2027-002"] {
    tab.click(reference)
    expect tab.is_visible(css(".alert.warning")) == changed.contains(reference)
    tab.back()
  }
}
