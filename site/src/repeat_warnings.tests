import test_tabs { BrowserTab, css, open_tab }
import ./page_helpers { add_slip, add_slip_for, file_claim_to, file_shown_claim }

with test_tabs

const warnings = css(".repeat-warnings li")
const a_1 = "slip A-1 of Halden Alpine Rail"
const a_2 = "slip A-2 of Halden Alpine Rail"

fn with_reissue(
  paid_on: Str = "2027-02-17",
  withheld: Str = "350",
  shares: Str = "900",
) -> BrowserTab {
  tab = open_tab("/slips")
  add_slip(tab, number: "A-1")
  add_slip(
    tab,
    number: "A-2",
    qualifying_day: "2027-02-02",
    paid_on: paid_on,
    shares: shares,
    withheld: withheld,
  )
  tab
}

const of_a_1 = "Slip A-1 of Halden Alpine Rail may repeat {a_2}."
const of_a_2 = "Slip A-2 of Halden Alpine Rail may repeat {a_1}."

test "two slips with the same figures a week apart warn of each other, and are both claimed" {
  tab = with_reissue()
  for (number, warning) in [("A-1", of_a_1), ("A-2", of_a_2)] {
    tab.click("Slips")
    tab.click(number)
    expect tab.texts(warnings) == [warning] and tab.texts(css(".verdict")) == ["Ready"]
  }

  tab.click("Overview")
  expect tab.texts(warnings) == [of_a_1, of_a_2]
  tab.visit("/claims/corvane")
  expect tab.count(warnings) == 0
  tab.visit("/claims/aldmark")
  expect tab.texts(warnings) == [of_a_1, of_a_2]
  expect tab.texts(css(".claimed dd")) == ["1,672.00 ALK"]

  file_shown_claim(tab)
  expect tab.texts(css(".claimed dd")) == ["1,672.00 ALK"] and tab.count(css(".stamp")) == 1
  tab.click("Overview")
  expect tab.count(warnings) == 0
}

test "an eighth day or another cent ends the warning, and the example has none" {
  tab = match each("day", "cent", "example") {
    "day" => with_reissue(paid_on: "2027-02-18")
    "cent" => with_reissue(withheld: "350.01")
    else => open_tab("/slips")
  }

  tab.click("Overview")
  expect tab.count(css(".repeat-warnings")) == 0
}

test "the overview warns of a slip that has another concern too" {
  tab = with_reissue(shares: "1000")
  tab.click("Overview")
  expect tab.texts(warnings) == [of_a_1, of_a_2]
  tab.click("Show all concerns")
  expect tab.texts(css(".concerns small")).last()
    == "You held 900 shares on the qualifying day, but the slip says 1,000."
}

test "no printout has the warning" {
  set_time_limit(120s)
  tab = with_reissue()
  match each("slip", "overview", "claim") {
    "slip" => tab.click("A-2")
    "overview" => tab.click("Overview")
    else => tab.visit("/claims/aldmark")
  }

  expect tab.screen().contains("may repeat")
  tab.set_printing(true)
  expect not tab.screen().contains("may repeat") and not tab.is_visible(css(".repeat-warnings"))
}

test "a slip under another company's name is warned of if the filed one went to its country" {
  (country, currency, expected) = each(
    (
      "Aldmark",
      "ALK",
      "Slip B-1 of Halden Alpine Rail AG may repeat {a_1}, filed in ALD-2027-001.",
    ),
    ("Brevia", "BRV", ""),
  )
  tab = open_tab("/slips")
  add_slip(tab, number: "A-1")
  file_claim_to(tab, "aldmark")
  expect tab.texts(css(".claimed dd")) == ["1,472.00 ALK"]

  tab.click("Shares")
  tab.click("Add a company")
  tab.type("Company name", "Halden Alpine Rail AG")
  tab.type("Based in", country)
  tab.click("Save")
  tab.click("Add a purchase")
  tab.type("Number of shares", "900")
  tab.type("Trade date", "2026-10-01")
  tab.click("Save")
  tab.click("Slips")
  add_slip(tab, company: "Halden Alpine Rail AG ({currency})", number: "B-1")

  tab.click("B-1")
  expect tab.texts(warnings).join("") == expected and tab.texts(css(".verdict")) == ["Ready"]
  tab.visit("/claims/{country.lower_ascii()}")
  expect tab.texts(warnings).join("") == expected
  expect tab.texts(css(".claimed dd"))
    == [if country == "Aldmark" { "200.00 ALK" } else { "300.00 BRV" }]
}

test "a warning goes when another tab removes its slip or its company" {
  (tab, other) = (with_reissue(), open_tab("/"))
  expect other.count(warnings) == 2
  (screen, entry) = each(("Slips", "slip A-1"), ("Shares", "Halden Alpine Rail"))
  tab.click(screen)
  tab.click("Remove {entry}")
  expect other.count(css(".repeat-warnings")) == 0 and other.is_visible("What the checks found")
}

test "a warned slip's page has a caution in place of a pass, and keeps its verdict" {
  (paid_on, outcome) = each(("2027-02-17", "caution"), ("2027-02-18", "passed"))
  tab = with_reissue(paid_on: paid_on)
  tab.click("A-2")
  expect tab.texts(css(".check-{outcome} strong")).has("Claimed only once")
  expect tab.count(css(".check-caution")) == tab.count(warnings)
  expect tab.texts(css(".verdict")) == ["Ready"]

  // The overview's concerns are still just the example's.
  tab.click("Overview")
  expect tab.count(css(".concerns li")) == 5 and not tab.is_visible("Show all concerns")
}

test "like slips of two accounts are both claimed, and their warnings name the accounts" {
  tab = open_tab("/slips")
  for (number, account) in [("N-1", "North 1"), ("S-1", "South 2")] {
    add_slip_for(tab, number, 450, account: account)
  }

  north = "N-1 of Halden Alpine Rail (account North 1)"
  south = "S-1 of Halden Alpine Rail (account South 2)"
  both = ["Slip {north} may repeat slip {south}.", "Slip {south} may repeat slip {north}."]
  for at, number in ["N-1", "S-1"] {
    tab.click(number)
    expect tab.texts(warnings) == [both[at]] and tab.texts(css(".verdict")) == ["Ready"]
    expect tab.texts(css(".result dd")) == ["90.00 ALK"]
    tab.back()
  }

  tab.click("Overview")
  expect tab.texts(warnings) == both
  tab.visit("/claims/aldmark")
  expect tab.texts(warnings) == both and tab.texts(css(".claimed dd")) == ["1,452.00 ALK"]
  expect tab.screen().contains("keep both")
}

test "a warning names the one account that there is" {
  tab = with_reissue()
  tab.click("Edit slip A-2")
  tab.type("Custody account", "South 2")
  tab.click("Save")
  tab.click("A-1")
  expect tab.texts(warnings)
    == ["Slip A-1 of Halden Alpine Rail may repeat {a_2} (account South 2)."]
  expect not tab.screen().contains("keep both")
}
