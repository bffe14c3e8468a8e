import test_tabs { css, open_tab }
import ./page_helpers {
  add_slip, add_slip_for, file_claim_to, file_shown_claim, outcomes_of, withdraw_shown_claim,
}

with test_tabs

const problems = css(".check-caution p, .check-failed p")

test "a slip with recent shares shows its working and its lots" {
  tab = open_tab("/slips")
  tab.click("DV-103")
  expect tab.texts(css(".working dd"))
    == ["945.00 ALK", "405.00 ALK", "540.00 ALK", "400 of 600", "360.00 ALK"]
  expect tab.texts(css(".lots .badge")) == ["537 days", "26 of 45 days"]
  expect tab.texts(problems) == ["200 shares had been held for less than Aldmark's 45 days."]
}

test "a filed slip sums up the holding that it was filed on, whatever is corrected since" {
  tab = open_tab("/claims/aldmark")
  file_shown_claim(tab)
  tab.click("Shares")
  tab.click("Remove purchase of May 26, 2025")
  tab.visit("/slips/103")
  expect tab.texts(css(".filed-holding, .lots")) == ["600 shares in all, as your claim says."]
  expect tab.texts(css(".working dd"))[3..] == ["400 of 600", "360.00 ALK"]
  expect tab.texts(problems) == ["200 shares had been held for less than Aldmark's 45 days."]
}

test "a filed slip is shown as it was sent, even once its residence has gone" {
  tab = open_tab("/claims/aldmark")
  file_shown_claim(tab)
  tab.click("You")
  tab.click("Remove residence from Feb 11, 2019")
  expect outcomes_of(tab, ["DV-101"]) == ["Filed, 336.00 ALK"]
  tab.click("DV-101")
  expect tab.texts(css(".verdict")) == ["Filed"]
  expect tab.is_visible("You lived in Brevia, so Aldmark may keep 15%.")
  expect tab.texts(css(".working dd"))[3..] == ["400 of 400", "336.00 ALK"]

  tab.click("Overview")
  expect tab.texts(css(".disagreement a")) == ["ALD-2027-001"]
  expect tab.texts(css(".legend div")).has("Already claimed 2,798.40")
  tab.click("Show all concerns")
  expect not tab.texts(css(".concerns a")).any(concern => concern.contains("Halden"))
}

test "a slip's lots give way to their total while it's filed, and its working stays" {
  tab = open_tab("/shares")
  tab.click("Add a purchase")
  tab.type("Number of shares", "300")
  tab.type("Trade date", "2027-01-12")
  tab.click("Save")
  tab.click("Slips")
  add_slip_for(tab, "L-1", 1200)
  tab.click("L-1")
  (address, holding) = (tab.address(), css(".filed-holding, .lots li"))
  working: List<Text> = ["420.00 ALK", "180.00 ALK", "240.00 ALK", "900 of 1,200", "180.00 ALK"]
  lots: List<Text> = [
    "500 shares since Jan 3, 2024 1,125 days",
    "400 shares since May 28, 2025 614 days",
    "300 shares since Jan 14, 2027 18 of 45 days",
  ]
  expect tab.texts(css(".verdict")) == ["Ready in part"]
  expect tab.texts(css(".working dd")) == working and tab.texts(holding) == lots

  file_claim_to(tab, "aldmark")
  tab.visit(address)
  expect tab.texts(css(".working dd")) == working
  expect tab.texts(holding) == ["1,200 shares in all, as your claim says."]

  tab.visit("/claims/filed/1")
  withdraw_shown_claim(tab)
  tab.visit(address)
  expect tab.texts(holding) == lots
}

test "shares that split three weeks before a dividend keep their dates" {
  tab = open_tab("/slips/105")
  expect tab.texts(css(".lots div"))
    == ["800 shares since Jan 3, 2024", "400 shares since May 28, 2025"]
  expect tab.texts(css(".check-passed p")) == [
    "No earlier slip or filed claim has this payment.",
    "The last day to claim it is Dec 31, 2029.",
    "You lived in Fjellund, so Aldmark may keep 15%.",
    "You held 1,200 shares on the qualifying day, as the slip says.",
    "1,200 shares had been held for Aldmark's 45 days.",
    "More than the treaty's 15% was withheld.",
  ]
}

test "each of the example's problems is explained" {
  (id, problem) = each(
    (201, "The last day to claim it was Oct 9, 2026."),
    (204, "You held 600 shares on the qualifying day, but the slip says 900."),
    (206, "It shares a number or a date with slip DV-205, which counts in its place."),
    (302, "You lived in Fjellund, which has no treaty with Esteria."),
  )
  expect open_tab("/slips/{id}").texts(problems) == [problem]
}

test "a slip for no shares, or with a suspect tax, can be corrected where it's shown" {
  tab = open_tab("/slips")
  add_slip(tab, qualifying_day: "2024-01-02", paid_on: "2024-01-10", withheld: "530")
  tab.click("NEW-1")
  expect tab.texts(css(".verdict")) == ["Shares not held"]
  expect tab.texts(problems).has("More than Aldmark's usual 35% was withheld. Check the amounts.")
  tab.click("Edit")
  tab.type("Qualifying day (record date)", "2024-01-03")
  tab.click("Save")
  expect tab.texts(css(".verdict")) == ["Held too briefly"]
}

test "a lot is shown as old enough on the day that it becomes so" {
  tab = open_tab("/slips")
  add_slip(tab, qualifying_day: "2025-07-12", paid_on: "2025-07-21", shares: "600")
  tab.click("NEW-1")
  expect tab.texts(css(".lots .success")) == ["556 days", "45 days"]
}

test "an expired slip's refund isn't shown as due" {
  expect open_tab("/slips/201").texts(css(".result dt")) == ["Refund, if it could be claimed"]
  expect open_tab("/slips/202").texts(css(".result dt")) == ["Refund"]
}

test "a slip's verdict follows a corrected residence" {
  (field, entry, verdict) = each(
    ("Country", "Aldmark", "Not foreign"),
    ("Resident since", "2025-01-01", "Residence missing"),
  )
  tab = open_tab("/you")
  tab.click("Edit residence from Feb 11, 2019")
  tab.type(field, entry)
  tab.click("Save")
  tab.visit("/slips/101")
  expect tab.texts(css(".verdict")) == [verdict] and tab.count(css(".working")) == 0
}

test "a slip that matches only a duplicate isn't told that the duplicate counts" {
  tab = open_tab("/slips/206")
  tab.click("Edit")
  tab.type("Slip number", "NEW-1")
  tab.click("Save")
  tab.click("Slips")
  add_slip(tab, company: "Corbel Marine (CVN)", shares: "600", withheld: "300")
  tab.click(css("tbody tr:first-of-type a"))
  expect tab.texts(problems) == [
    "It shares a number or a date with slip NEW-1, which isn't being claimed either. "
      + "If they're different payments, correct the one that's wrong.",
  ]
}
