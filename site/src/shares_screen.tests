import test_tabs { css, open_tab, role }

with test_tabs

const settled = css("tbody tr > :nth-child(3)")
const changed = css("tbody tr > :nth-child(4)")
const balance = css("tbody tr > :nth-child(5)")

test "each company's events are listed with a running balance" {
  tab = open_tab("/shares")
  expect tab.texts(changed) == ["+400", "+200", "2 for 1", "−300"]
  expect tab.texts(balance) == ["400", "600", "1,200", "900"]
  tab.click(role(:tab, "Corbel Marine"))
  expect tab.texts(balance) == ["900", "600"]
}

test "a new company takes a purchase, a reverse split and a sale" {
  tab = open_tab("/shares")
  tab.click("Add a company")
  tab.type("Company name", "corbel marine")
  tab.type("Based in", "Brevia")
  tab.click("Save")
  expect tab.texts(css(".field-error")) == ["You already have a company of that name."]
  tab.type("Company name", "Brill Optics")
  tab.click("Save")

  tab.click("Add a sale")
  tab.type("Number of shares", "4")
  tab.type("Trade date", "2026-03-02")
  tab.type("Settlement date (optional)", "2026-03-09")
  tab.click("Save")
  expect tab.has_text(css(".alert.danger"), "The sale of Mar 2, 2026 is for more shares")

  tab.click("Add a purchase")
  tab.type("Number of shares", "105")
  tab.type("Trade date", "2026-01-08")
  expect tab.is_visible("With no settlement date, it settles on Jan 12, 2026.")
  tab.click("Save")
  tab.click("Add a split")
  tab.type("First day of trading after the split", "2026-02-02")
  tab.type("Every (old shares)", "10")
  tab.type("Became (new shares)", "1")
  tab.click("Save")
  expect tab.texts(balance) == ["105", "10", "6"] and tab.count(css(".alert.danger")) == 0
  expect tab.texts(settled) == ["Jan 12, 2026", "Feb 2, 2026", "Mar 9, 2026"]
}

test "the usual settlement follows a corrected trade date, and one that was entered stays" {
  tab = open_tab("/shares?company=3")
  tab.click("Edit purchase of Nov 11, 2024")
  tab.type("Trade date", "2024-10-07")
  tab.click("Save")
  expect tab.texts(settled) == ["Oct 10, 2024"]
  tab.click("Edit purchase of Oct 7, 2024")
  tab.type("Settlement date (optional)", "2024-10-21")
  tab.click("Save")
  tab.click("Edit purchase of Oct 7, 2024")
  tab.click("Save")
  expect tab.texts(settled) == ["Oct 21, 2024"] and tab.texts(balance) == ["1,500"]
}

test "an event or a whole company can be removed" {
  tab = open_tab("/shares")
  tab.click("Remove split of Jun 1, 2026")
  expect tab.texts(balance) == ["400", "600", "300"]
  tab.click("Remove Halden Alpine Rail")
  expect tab.texts(css("h2")) == ["Corbel Marine"]
  tab.click("Undo")
  expect tab.texts(balance) == ["400", "600", "300"]
}

test "the usual settlement follows a corrected country" {
  tab = open_tab("/shares?company=2")
  expect tab.texts(settled) == ["Apr 16, 2024", "Aug 19, 2025"]
  tab.click("Edit Corbel Marine")
  tab.type("Based in", "Esteria")
  tab.click("Save")
  expect tab.texts(settled) == ["Apr 18, 2024", "Aug 21, 2025"]
}

test "a company can't be added again under a name that looks the same" {
  tab = open_tab("/shares")
  tab.click("Add a company")
  tab.type("Company name", each("Corbel  Marine", "Corbel\u{a0}Marine", "Corbel Marine\u{200b}"))
  tab.type("Based in", "Corvane")
  tab.click("Save")
  expect tab.texts(css(".field-error")) == ["You already have a company of that name."]
}

test "removing a trade leaves another company's trade of that day" {
  tab = open_tab("/shares?company=2")
  tab.click("Add a purchase")
  tab.type("Number of shares", "50")
  tab.type("Trade date", "2026-10-12")
  tab.click("Save")
  tab.click("Remove purchase of Oct 12, 2026")
  expect tab.texts(balance) == ["900", "600"]
  tab.click(role(:tab, "Halden Alpine Rail"))
  expect tab.texts(balance) == ["400", "600", "1,200", "900"]
}
