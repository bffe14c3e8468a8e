import test_tabs { BrowserTab, css, open_tab }
import ./page_helpers { import_statement }
import ./statement_cases { file_of }

with test_tabs

const warnings = css(".repeat-warnings li")
const concerns = css(".concerns a")

// Each company's slip looks like the others of its country. The example has five concerns already,
// and a slip for 11 shares adds one.
fn company_rows(name: Str, country: Str, shares: Int) -> List<Text> {
  [
    "purchase,{name},{country},2026-01-05,10",
    "dividend,{name},{country},2027-01-11,{shares},,,N-1,2027-01-20,100,25",
  ]
}

fn with_lookalikes(in_aldmark: Int, in_brevia: Int, shares: Int = 10) -> BrowserTab {
  tab = open_tab("/slips")
  rows = List.filled_by(in_aldmark, at => company_rows("A{at + 1}", "Aldmark", shares))
    + List.filled_by(in_brevia, at => company_rows("B{at + 1}", "Brevia", shares))
  import_statement(tab, file_of(rows.flat_map(it => it)))
  tab.click("Overview")
  tab
}

test "five warnings and five concerns are shown whole" {
  tab = with_lookalikes(3, 2)
  expect tab.count(warnings) == 5 and tab.count(concerns) == 5 and tab.count(css(".rest")) == 0
}

test "the overview and a draft show their first five warnings, and the rest on request" {
  tab = with_lookalikes(2, 6)
  (address, companies) =
    each(("/", "A1 A2 B1 B2 B3 B4 B5 B6"), ("/claims/brevia", "B1 B2 B3 B4 B5 B6"))
  all = companies.words().list().map(name => "Slip N-1 of {name}")
  links = css(".repeat-warnings li a:first-child")
  tab.visit(address)
  expect tab.texts(links) == all[..5] and tab.is_visible("Showing 5 of {all.size} warnings")
  tab.click("Show all warnings")
  expect tab.texts(links) == all and tab.is_visible("Showing {all.size} of {all.size} warnings")
  tab.click("Show fewer warnings")
  expect tab.texts(links) == all[..5]
}

test "the overview shows its first five concerns, and the rest on request" {
  tab = with_lookalikes(1, 0, shares: 11)
  first = tab.texts(concerns)
  expect first.size == 5 and tab.is_visible("Showing 5 of 6 concerns")
  tab.click("Show all concerns")
  expect tab.texts(concerns) == first + ["A1, slip N-1"]
}
