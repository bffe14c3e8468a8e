import test_tabs { BrowserTab, css, open_tab, role }
import ./helpers { day }
import ./page_helpers { choose_statement, import_statement }
import ./statement_cases { file_of, five_years_of }

with test_tabs

fn new_customer() -> BrowserTab {
  tab = open_tab("/you")
  tab.click("Start over")
  tab.click("Replace everything")
  tab.click("You")
  tab.click("Add a residence")
  tab.type("Country", "Brevia")
  tab.type("Resident since", "2010-01-01")
  tab.click("Save")
  tab.click("Shares")
  tab
}

test "five years of 30 companies are imported, and every screen stays usable" {
  set_time_limit(120s)
  tab = new_customer()
  choose_statement(tab, file_of(five_years_of(30)))
  expect tab.count(css(".new-companies li")) == 30 and tab.is_visible("30 new companies")
  expect tab.texts(css(".counts dd")) == ["1,800", "0", "600", "0"]
  expect tab.texts(css("dialog tbody tr")) == ["Aldmark Nothing 29,880.00 ALK"]
  tab.click("Yes, import")

  tab.click("Overview")
  expect tab.texts(css(".draft .amount, .draft .payments")) == ["29,880.00 ALK", "360 payments"]
  for (nouns, items, total) in [
    ("warnings", ".repeat-warnings li", 360),
    ("concerns", ".concerns li", 600),
  ] {
    shown = css(items)
    expect tab.count(shown) == 5 and tab.is_visible("Showing 5 of {total} {nouns}")
    tab.click("Show all {nouns}")
    expect tab.count(shown) == total
  }

  tab.click("C1, slip 2026-12")
  expect tab.texts(css(".verdict")) == ["Ready in part"]
  expect tab.texts(css(".check-caution strong")) == ["Claimed only once", "Holding period"]

  tab.click("Shares")
  tab.click("Find a company")
  tab.click(role(:option, "C30"))
  expect tab.texts(css("h2")) == ["C30"]
}

test "a file of 5,001 good rows is refused, and one of 5,000 is imported" {
  set_time_limit(120s)
  (tab, rows) = (new_customer(), five_years_of(63))
  choose_statement(tab, file_of(rows[..5001]))
  expect tab.is_visible("Nothing was imported. This file has more than 5,000 rows.")
  tab.click("Cancel")
  import_statement(tab, file_of(rows[..5000]))
  tab.reload()
  choose_statement(tab, file_of(rows[..5000]))
  expect tab.texts(css(".counts dd")) == ["0", "0", "0", "5,000"]
}

test "5,000 rows of one company's daily trades don't freeze its chart" {
  set_time_limit(120s)
  rows = List.filled_by(5000, at => {
    date = day("2013-01-01").plus_days(at) else panic("that's a date")
    match at % 250 {
      249 => "dividend,C1,Aldmark,{date},10,,,N-{at},{date},100,35"
      else => if at % 2 == 0 { "purchase,C1,Aldmark,{date},10" } else { "sale,C1,Aldmark,{date},5" }
    }
  })

  tab = new_customer()
  import_statement(tab, file_of(rows))
  expect tab.texts(css("h2")) == ["C1"] and tab.count(css(".pin")) == 20

  // There are 2,500 purchases and 2,480 sales.
  tab.click("The chart in figures")
  expect tab.has_text(css(".stretches li:last-of-type"), ": 12,600 shares, 12,600 held long enough")
}

test "5,000 rows with two accounts' slips for each dividend are imported" {
  set_time_limit(120s)
  var rows = List<Text>()
  for company in 1..=200 {
    rows.push("purchase,C{company},Aldmark,2025-01-06,100")
    for month in 1..=12 {
      date = "2026-{month.zero_pad(2)}-15"
      rows.push("dividend,C{company},Aldmark,{date},70,N-{month},{date},70,24.50,North 1")
      rows.push("dividend,C{company},Aldmark,{date},40,S-{month},{date},40,14,South 2")
    }
  }

  // Each dividend is claimed for 70 shares and 30, at 0.20 a share.
  tab = new_customer()
  heading = "type,company,country,date,shares,slip,paid,gross,withheld,account"
  import_statement(tab, "{heading}\n{rows.join("\n")}")
  tab.click("Overview")
  expect tab.texts(css(".draft .amount")) == ["48,000.00 ALK"]
}
