// An import never drops a column's values without saying so.
import test_tabs { BrowserTab, css, open_tab }
import ./page_helpers { choose_statement, draft_of, import_statement }

with test_tabs

const ignored = css(".ignored-columns li")

const nova = """
  type,company,country,date,shares,Settlement date,slip,paid,gross,withheld,Notes,Fee
  purchase,Nova,Aldmark,2026-10-13,100,2026-10-20,,,,,late,
  dividend,Nova,Aldmark,2026-12-01,100,,V-1,2026-12-10,1000,350,,
  """

fn preview_of(text: Str) -> BrowserTab {
  tab = open_tab("/slips")
  choose_statement(tab, text)
  tab
}

test "a settlement date is read under the form's own words" {
  tab = preview_of(nova.replace("Settlement date", each("Settlement date", " SETTLEMENT DATE ")))
  expect tab.texts(css("dialog tbody tr"))[0] == "Aldmark 1,272.00 ALK 1,272.00 ALK"
  expect tab.texts(ignored) == ["“Notes”"]
}

test "no other heading is guessed at, but the preview names it" {
  tab = preview_of(nova.replace("Settlement date", "Value date"))
  expect tab.texts(css("dialog tbody tr"))[0] == "Aldmark 1,272.00 ALK 1,472.00 ALK"
  expect tab.texts(ignored) == ["“Value date”", "“Notes”"]
}

test "a heading with both names for one column is refused" {
  (text, reason) = each(
    (nova.replace("Fee", "settled"), "“settled” more than once, since “settlement date”"),
    (
      nova.replace("Notes,Fee", "Account,Custody account"),
      "“account” more than once, since “custody account”",
    ),
  )
  tab = preview_of(text)
  expect tab.texts(css(".bad-rows li")) == ["Row 1: The heading has {reason} is the same column."]
  expect not tab.is_visible("Yes, import")
}

test "two accounts' slips are told apart under the form's own words" {
  tab = open_tab("/slips")
  import_statement(tab, """
    type,company,country,date,shares,slip,paid,gross,withheld,Custody account
    dividend,Halden Alpine Rail,Aldmark,2027-02-01,700,N-1,2027-02-10,700,245,North 1
    dividend,Halden Alpine Rail,Aldmark,2027-02-01,500,S-1,2027-02-10,500,175,South 2
    """)
  expect draft_of(tab, "aldmark") == ["1,452.00 ALK", "5 payments"]
}

// Some of these come close to a column that's read.
table Extra    | heading: Str {
  notes        | "Notes"
  settlement   | "Settlement"
  run_together | "settlementdate"
  custody      | "Custody"
  trade_date   | "Trade date"
  blank        | " "
}

// The last row has nothing in the columns that are read.
const rows = ["purchase,Nova,Aldmark,2026-10-13,100", "sale,Nova,Aldmark,2026-10-14,1", ",,,,"]

test "the preview names each column that isn't read, exactly when it has a value" (
  extras: [(Extra, [Bool; 3]); 3],
) {
  var text = "", expected = List<Text>()
  for at, (extra, has_values) in extras {
    text.add("{extra.heading},")
    if not has_values.has(true) { continue }
    expected.push(
      if extra == :blank { "Column {at + 1}, which has no heading" } else { "“{extra.heading}”" }
    )
  }

  text.add("type,company,country,date,shares")
  for at, row in rows {
    cells = extras.map(((_, has_values)) => if has_values[at] { "2026-10-20," } else { " ," })
    text.add("\n{cells.join("")}{row}")
  }

  tab = preview_of(text)
  expect tab.texts(ignored) == expected and tab.is_visible("Yes, import")
}

test "an ignored column is named even if nothing is new" {
  tab = open_tab("/slips")
  import_statement(tab, nova)
  choose_statement(tab, nova)
  expect tab.is_visible("Nothing in this statement is new.") and tab.texts(ignored) == ["“Notes”"]
}
