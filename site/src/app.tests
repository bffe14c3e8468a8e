import json
import test_tabs { css, open_tab }
import ./helpers { home, june_slip, records_with }
import ./history { Event }
import ./page_helpers { add_slip, draft_of, file_shown_claim }
import ./records { Company }
import ./slips { Slip }

with test_tabs

test "an unknown address says so" {
  expect open_tab("/nowhere").texts(css("h1")) == ["Nothing here"]
}

test "a new customer goes from empty screens to a claim" {
  tab = open_tab("/")
  tab.click("Start my own")
  tab.click("Replace everything")
  for screen in ["Claims", "Slips", "Shares", "You"] {
    tab.click(screen)
    expect tab.count(css(".empty")) == 1
  }

  tab.click("Add a residence")
  tab.type("Country", "Dunmoor")
  tab.type("Resident since", "2020-01-01")
  tab.click("Save")
  tab.click("Shares")
  tab.click("Add a company")
  tab.type("Company name", "Alder")
  tab.type("Based in", "Aldmark")
  tab.click("Save")
  tab.click("Add a purchase")
  tab.type("Number of shares", "80")
  tab.type("Trade date", "2026-06-01")
  tab.double_click("Save")
  tab.click("Slips")
  add_slip(tab, company: "Alder (ALK)", shares: "100")
  tab.reload()

  // Of the 350 withheld, 250 is beyond the treaty's 10%, and 80 of the 100 shares were held.
  tab.click("Overview")
  expect tab.texts(css(".amount")) == ["200.00 ALK"]
  expect tab.texts(css("h1")) == ["You can reclaim about 176.00 DMP"]
}

test "the README's first claim comes out as it says" {
  tab = open_tab("/")
  tab.click("Start my own")
  tab.click("Replace everything")
  tab.click("You")
  tab.click("Add a residence")
  tab.type("Country", "Brevia")
  tab.type("Resident since", "2020-01-01")
  tab.click("Save")

  tab.click("Shares")
  tab.click("Add a company")
  tab.type("Company name", "Alder")
  tab.type("Based in", "Aldmark")
  tab.click("Save")
  tab.click("Add a purchase")
  tab.type("Number of shares", "100")
  tab.type("Trade date", "2026-01-05")
  tab.click("Save")

  tab.click("Slips")
  add_slip(
    tab,
    company: "Alder (ALK)",
    number: "A-1",
    qualifying_day: "2026-06-01",
    paid_on: "2026-06-10",
    shares: "100",
    gross: "1000",
    withheld: "350",
  )
  expect draft_of(tab, "aldmark") == ["200.00 ALK", "1 payment"]
  expect tab.texts(css(".due")) == ["Send by Dec 31, 2029"]
}

test "removing an entry removes no other, however alike they are" {
  var records = records_with([june_slip(), Slip { ..june_slip(), id: 11 }])
  records.residences.push(home(:brevia, "2021-01-01"))
  records.companies.push(Company { id: 3, name: "Elder", country: :aldmark })
  records.events.push(Event { ..records.events[0], id: 6 })
  tab = open_tab("/")
  tab.store(:unsent, "records", json.encode(records))

  first_row = css("tbody tr:first-of-type [aria-label^=Remove]")
  match each("residence", "company", "trade", "slip") {
    "residence" => {
      tab.click("You")
      tab.click("Remove residence from Jan 1, 2020")
      _ = records.residences.remove(0)
    }
    "company" => {
      tab.visit("/shares?company=3")
      tab.click("Remove Elder")
      _ = records.companies.remove(2)
    }
    "trade" => {
      tab.click("Shares")
      tab.click(first_row)
      _ = records.events.remove(0)
    }
    else => {
      tab.click("Slips")
      tab.click(first_row)
      _ = records.slips.remove(0)
    }
  }

  expect tab.stored(:unsent, "records") == json.encode(records)
}

test "every screen fits a phone" {
  set_time_limit(120s)
  tab = open_tab("/")
  tab.resize(375, 800)
  for address in ["/", "/you", "/shares", "/slips", "/slips/103", "/claims/aldmark", "/treaties"] {
    tab.visit(address)
    expect not tab.overflows_horizontally(css("html"))
  }
}

test "no screen tells something only to a mouse" {
  tab = open_tab("/claims/aldmark")
  file_shown_claim(tab)
  tab.visit(
    each("/", "/you", "/shares", "/slips", "/slips/103", "/claims", "/claims/filed/1", "/treaties")
  )

  // The browser shows a title only on hover, and the page shows a tip on focus too.
  expect tab.count(css("[title]:not(.bar > *, .block)")) == 0
  expect tab.count(css("[data-tip]:not(a[href], button, [tabindex='0'])")) == 0

  // The two charts keep their titles, and repeat each one as text.
  expect tab.count(css(".legend dt")) == tab.count(css(".bar > *"))
  if tab.count(css(".block")) > 0 { tab.click("The chart in figures") }
  expect tab.count(css(".stretches li")) == tab.count(css(".block"))
}

test "random use doesn't break the page" {
  set_time_limit(120s)
  open_tab(each("/you", "/shares", "/slips", "/claims/aldmark")).run_random_steps(80)
}
