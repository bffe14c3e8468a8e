import json
import test_tabs { css, open_tab, wait }
import ./helpers { buy, day, file_first_draft, june_slip, records_with, split }
import ./history { Event }
import ./page_helpers { add_slip, file_claim_to, file_shown_claim, withdraw_shown_claim }
import ./records { Records }
import ./slip_numbers { SlipNumber }
import ./slips { Slip }
import ./treaties { Country }

with test_tabs

test "the claims are listed with the most urgent first" {
  tab = open_tab("/claims")
  expect tab.texts(css(".amount")) == ["492.00 CVN", "287.50 DMP", "1,272.00 ALK", "450.00 ESL"]
  expect tab.texts(css(".payments")) == ["3 payments", "2 payments", "3 payments", "1 payment"]
  expect tab.texts(css(".due")) == [
    "32 days left to send",
    "Send by Sep 25, 2027",
    "Send by Dec 31, 2027",
    "Send by May 7, 2028",
  ]
}

test "a claim has the claimant, the totals and a row for each payment" {
  tab = open_tab("/claims/aldmark")
  expect tab.texts(css(".boxes dd")) == [
    "Marit Osgood",
    "FJ 4471 0923",
    "FJ62 0400 1187 5530",
    "7,260.00 ALK",
    "2,541.00 ALK",
    "1,272.00 ALK",
  ]
  expect tab.texts(css("tbody strong")) == ["336.00", "360.00", "576.00"]
  expect tab.texts(css("tbody tr:nth-of-type(2) > *")) == [
    "Halden Alpine Rail Slip DV-103",
    "Jun 23, 2025 Paid Jul 2, 2025",
    "400 of 600 600 held, 200 too briefly",
    "15% Brevia",
    "2,700.00",
    "945.00",
    "360.00",
  ]
}

test "the spreadsheet has the schedule, without the expired slip or the duplicate" {
  tab = open_tab("/claims/corvane")
  tab.click("Schedule as CSV")
  expect tab.downloads()[0].text().lines()[1..] == [
    "DV-202,Corbel Marine,2025-03-24,2025-04-02,Brevia,10,900,900,0,900,CVN,1080.00,324.00,216.00,,0",
    "DV-204,Corbel Marine,2025-09-29,2025-10-08,Brevia,10,900,600,0,600,CVN,1125.00,337.50,150.00,,0",
    "DV-205,Corbel Marine,2026-09-28,2026-10-07,Fjellund,15,600,600,0,600,CVN,840.00,252.00,126.00,,0",
  ]
}

test "a long schedule is shown whole" {
  many = List.filled_by(120, at => {
    date = day("2025-01-01").plus_days(at) else panic("that's a date")
    Slip {
      ..june_slip(),
      id: 100 + at,
      number: SlipNumber("{at}"),
      qualifying_day: date,
      paid_on: date,
    }
  })

  tab = open_tab("/claims/aldmark")
  tab.store(:unsent, "records", json.encode(records_with(many)))
  expect tab.count(css("tbody strong")) == 120
    and tab.texts(css(".claimed dd")) == ["24,000.00 ALK"]
}

test "filing locks a claim's slips, and the next claim has only the new ones" {
  tab = open_tab("/claims/aldmark")
  file_shown_claim(tab)
  expect tab.texts(css(".stamp span")) == ["Mar 1, 2027", "ALD-2027-001"]
  tab.click("Slips")
  expect tab.texts(css("tr:has(.locked) > :nth-child(6)"))
    == ["576.00 ALK", "360.00 ALK", "336.00 ALK"]
  add_slip(tab)
  tab.click("Claims")
  expect tab.texts(css(".amount")).last() == "200.00 ALK"
  expect tab.texts(css(".filings li"))
    == ["ALD-2027-001 Sent to Aldmark on Mar 1, 2027 1,272.00 ALK"]
}

test "two tabs that file one claim at once file it only once" {
  (tab, other) = (open_tab("/claims/aldmark"), open_tab("/claims/aldmark"))
  tab.click("Mark as filed")
  file_shown_claim(other)
  tab.click("Yes, it's sent")
  expect tab.screen().contains("This claim has changed, or has been filed already.")
  other.click("Claims")
  expect other.count(css(".filings li")) == 1
}

test "a filed claim stays as it was sent, warns of later corrections, and can be withdrawn" {
  tab = open_tab("/claims/aldmark")
  file_shown_claim(tab)
  expect tab.count(css(".alert.warning")) == 0
  tab.click("Shares")
  tab.click("Remove split of Jun 1, 2026")
  tab.click("You")
  tab.type("Full name", "Marit Quill")
  tab.visit("/claims/filed/1")
  expect tab.texts(css(".boxes dd"))[0] == "Marit Osgood"
  expect tab.texts(css(".claimed dd")) == ["1,272.00 ALK"] and tab.count(css(".alert.warning")) == 1
  withdraw_shown_claim(tab)
  expect tab.texts(css(".amount")).has("984.00 ALK") and tab.count(css(".filings li")) == 0
}

test "nothing is filed if the question is declined, or a detail is missing" {
  tab = open_tab("/claims/aldmark")
  tab.click("Mark as filed")
  tab.press("escape")
  tab.click("You")
  tab.type("Tax number", "")
  tab.back()
  expect tab.is_disabled("Mark as filed") and tab.is_visible("Fill in your details")
}

test "a printout has the form and nothing else" {
  tab = open_tab("/claims/aldmark")
  extras = [
    "Start my own",
    "Mark as filed",
    "Overview",
    "Dividend Tax Reclaim",
    "Mark this claim as filed on the day that you send it.",
  ]
  expect extras.all(extra => tab.is_visible(extra))
  tab.set_printing(true)
  expect tab.is_visible("Signature") and not extras.any(extra => tab.is_visible(extra))
}

test "the last days of a claim are counted down" {
  (paid_on, warning) = each(
    ("2025-03-02", "1 day left to send"),
    ("2025-03-01", "Send it today"),
    ("2025-02-28", "32 days left to send"),
  )
  tab = open_tab("/slips")
  add_slip(tab, company: "Corbel Marine (CVN)", qualifying_day: "2025-02-20", paid_on: paid_on)
  tab.click("Claims")
  expect tab.texts(css(".due"))[0] == warning
}

test "a claim isn't filed if one of its payments expires while the question is open" {
  tab = open_tab("/slips")
  add_slip(tab, company: "Corbel Marine (CVN)", qualifying_day: "2025-02-20", paid_on: "2025-03-01")
  tab.visit("/claims/corvane")
  expect tab.texts(css(".claimed dd")) == ["742.00 CVN"]
  tab.click("Mark as filed")
  wait(15h + 2m)
  tab.click("Yes, it's sent")
  expect tab.screen().contains("This claim has changed, or has been filed already.")
  expect tab.texts(css(".claimed dd")) == ["492.00 CVN"] and tab.count(css(".stamp")) == 0
}

test "Undo can't take back a filing that's made in this tab or another" {
  (tab, other) = (open_tab("/slips"), open_tab("/claims/aldmark"))
  tab.click("Remove slip DV-403")
  if each(true, false) {
    tab.click("Claims")
    tab.click(css(".draft[href='/claims/aldmark']"))
    expect tab.is_visible("Undo")
    file_shown_claim(tab)
  } else {
    expect tab.is_visible("Undo")
    file_shown_claim(other)
  }

  expect not tab.is_visible("Undo")
}

test "a withdrawal frees only its own claim, and only once it's confirmed" {
  tab = open_tab("/claims/aldmark")
  file_shown_claim(tab)
  file_claim_to(tab, "dunmoor")
  tab.click("Withdraw")
  tab.press("escape")
  expect tab.texts(css(".stamp span")) == ["Mar 1, 2027", "DUN-2027-002"]
  withdraw_shown_claim(tab)
  expect tab.texts(css(".filings a")) == ["ALD-2027-001"]
  expect tab.texts(css(".amount")) == ["492.00 CVN", "287.50 DMP", "450.00 ESL"]
}

// The page runs as JavaScript, whose own numbers would lose digits in these products.
test "the largest counts and amounts are exact to the share and the cent" {
  most = 999_999_999_999
  var records = records_with([
    Slip { ..june_slip(), shares: most, gross: 999_999_999_999, withheld: 999_999_999_998.99 },
  ])
  records.events = [
    buy(most, "2020-01-06", "2020-01-08"),
    Event { ..split(9_999, 10_000, "2025-06-02"), id: 1 },
  ]

  tab = open_tab("/claims/aldmark")
  tab.store(:unsent, "records", json.encode(records))
  expect tab.is_visible("999,899,999,999 held")
  expect tab.texts(css(".claimed dd")) == ["849,914,999,999.14 ALK"]
}

test "a withdrawal doesn't free another claim that has taken its number" {
  (tab, other) = (open_tab("/claims/aldmark"), open_tab("/you"))
  file_shown_claim(tab)
  tab.click("Withdraw")
  other.click("Load the example")
  other.click("Replace everything")
  file_claim_to(other, "dunmoor")

  expect tab.is_visible("Withdraw claim ALD-2027-001?")
  tab.click("Withdraw it")
  other.click("Claims")
  expect other.texts(css(".filings a")) == ["DUN-2027-001"]
  expect tab.screen().contains("That claim is no longer in your records.")
}

// Two payments were made on consecutive days, and filed at once.
fn filed_long_ago(country: Country, first_paid_on: Str) -> Records {
  slips = List.filled_by(2, at => {
    date = day(first_paid_on).plus_days(at) else panic("that's a date")
    Slip { ..june_slip(), id: at, number: SlipNumber("{at}"), qualifying_day: date, paid_on: date }
  })

  var records = records_with(slips)
  records.companies[0].country = country
  file_first_draft(edit records, slips[1].paid_on)
  records
}

test "the customer isn't told to file again what the tax office has, or what has expired" {
  tab = open_tab("/claims/filed/1")
  corrected = Records { ..filed_long_ago(:corvane, "2025-01-15"), events: [] }
  tab.store(:unsent, "records", json.encode(corrected))
  expect tab.texts(css(".alert.warning")) == [
    "Your records have changed since you filed this, and now give other figures. "
      + "If the tax office has it, ask them how to correct it. "
      + "Sending a new claim as well would claim its payments twice.",
  ]

  tab.click("Withdraw")
  expect tab.has_text(css("dialog"), "The deadline has passed for 2 payments, which can't be")
}

// Each of these days is the last one that's too early for some country.
test "the question says how many payments won't come back from a withdrawal" {
  country: Country = each(:aldmark, :corvane, :dunmoor, :esteria, :fjellund)
  paid_on = each("2021-12-31", "2023-12-31", "2024-02-29", "2025-02-28", "2025-08-31")
  tab = open_tab("/claims/filed/1")
  tab.store(:unsent, "records", json.encode(filed_long_ago(country, paid_on)))
  tab.click("Withdraw")
  question = tab.texts(css("dialog"))[0]
  tab.click("Withdraw it")
  tab.visit("/claims/{country.name}")

  lost = 2 - tab.count(css("tbody strong"))
  expect question.contains("Its payments can then be claimed again.") == (lost == 0)
  expect question.contains("has passed for {lost.with_noun("payment", "payments")},") == (lost > 0)
}

test "the spreadsheet is marked as UTF-8, without which Excel garbles accented names" {
  var records = records_with([june_slip()])
  records.companies[0].name = "Société Müller"
  tab = open_tab("/claims/aldmark")
  tab.store(:unsent, "records", json.encode(records))
  tab.click("Schedule as CSV")
  sheet = tab.downloads()[0].body
  expect sheet.starts_with("\u{feff}slip,company,") and sheet.contains("A-1,Société Müller,")
}

test "the declaration gives the country's holding period, in a draft and in the filed copy" {
  (country, days) = each(("aldmark", 45), ("corvane", 60), ("dunmoor", 15), ("esteria", 90))
  tab = open_tab("/claims/{country}")
  if each(false, true) { file_shown_claim(tab) }
  expect tab.texts(css(".form-sheet > p")) == [
    "On each qualifying day, the eligible shares had been settled in my name for at least {days} days. "
      + "On each day of payment, I lived in the country shown. "
      + "I have made no other claim for these payments.",
  ]
}
