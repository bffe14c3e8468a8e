import test_tabs { css, open_tab }
import ./page_helpers { file_shown_claim }

with test_tabs

test "a backup brings the records and their filings to another browser" {
  tab = open_tab("/claims/aldmark")
  file_shown_claim(tab)
  tab.click("You")
  tab.click("Save a backup")

  other = open_tab("/you", browser: "phone")
  other.add_file("backup.json", "application/json", tab.downloads()[0].text().bytes)
  other.click("Open a backup")
  other.type(css("input[type=file]"), "backup.json")
  other.click("Replace everything")
  expect other.texts(css("h1")) == ["You can reclaim about 1,865.95 FJK"]
}

test "a file that isn't a backup is refused" {
  tab = open_tab("/you")
  tab.add_file("other.json", "application/json", each("hello", `{"name":"other"}`).bytes)
  tab.type(css("input[type=file]"), "other.json")
  expect tab.is_visible("That file isn't a backup from this page, or it's damaged.")
}

test "starting over can be undone" {
  tab = open_tab("/you")
  tab.click("Start over")
  tab.click("Replace everything")
  expect tab.count(css(".step")) == 3 and not tab.is_visible("Start my own")
  tab.click("Undo")
  expect tab.count(css(".draft")) == 4 and tab.is_visible("Start my own")
}

test "the customer is told if what was saved can't be read" {
  tab = open_tab("/")
  tab.store(:unsent, "records", "damaged")
  expect tab.has_text(css(".alert.danger"), "Your saved records couldn't be read.")
}
