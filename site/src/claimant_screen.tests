import test_tabs { css, open_tab }
import ./page_helpers { file_shown_claim }

with test_tabs

const periods = css(".residences small")

test "details are kept through a reload" {
  tab = open_tab("/you")
  tab.type("Full name", "Ada Quill")
  tab.type("Tax number", "77-1")
  tab.type("Account for refunds", "BV12")
  tab.reload()
  expect tab.value("Full name") == "Ada Quill" and tab.value("Tax number") == "77-1"
  expect tab.value("Account for refunds") == "BV12"
}

test "a new residence ends the one before it" {
  tab = open_tab("/you")
  tab.click("Add a residence")
  tab.type("Country", "Dunmoor")
  tab.type("Resident since", "2022-05-01")
  tab.click("Save")
  expect tab.texts(css(".residences .flagged")) == ["Brevia", "Dunmoor", "Fjellund"]
  expect tab.texts(periods)
    == ["Feb 11, 2019 to Apr 30, 2022", "May 1, 2022 to Jan 4, 2026", "From Jan 5, 2026"]
}

test "a mistake is explained at its field, and Cancel changes nothing" {
  tab = open_tab("/you")
  tab.click("Edit residence from Feb 11, 2019")
  tab.type("Resident since", "2026-01-05")
  tab.click("Save")
  expect tab.texts(css(".field-error")) == ["Another residence begins on that day."]
  tab.type("Resident since", "0019-02-11")
  tab.click("Save")
  expect tab.texts(css(".field-error")) == ["Enter the year in full."]
  tab.type("Resident since", "1019-02-11")
  tab.click("Save")
  expect tab.texts(css(".field-error")) == ["Enter a year from 1900 to 2199."]
  tab.click("Cancel")
  expect tab.texts(periods) == ["Feb 11, 2019 to Jan 4, 2026", "From Jan 5, 2026"]
}

test "a removal can be undone" {
  tab = open_tab("/you")
  tab.click("Remove residence from Jan 5, 2026")
  expect tab.texts(periods) == ["From Feb 11, 2019"]
  tab.click("Undo")
  expect tab.count(periods) == 2
}

test "Undo is taken away once it would erase newer work, from this tab or another" {
  (tab, other) = (open_tab("/you"), open_tab("/you"))
  tab.click("Remove residence from Jan 5, 2026")
  expect tab.is_visible("Undo")
  if each(true, false) { tab.type("Full name", "Ada") } else { other.type("Full name", "Ada") }
  expect tab.value("Full name") == "Ada" and not tab.is_visible("Undo")
}

test "a filing outlasts the residence that it was made under" {
  tab = open_tab("/claims/aldmark")
  file_shown_claim(tab)
  tab.click("You")
  tab.click("Remove residence from Jan 5, 2026")
  expect tab.texts(periods) == ["From Feb 11, 2019"]
  tab.click("Claims")
  expect tab.texts(css(".filings a")) == ["ALD-2027-001"]
  expect tab.texts(css(".draft strong")) == ["Corvane", "Dunmoor", "Esteria"]
}
