import test_tabs { BrowserTab, css, open_tab, role }
import ./page_helpers { import_statement }
import ./statement_cases { file_of }

with test_tabs

const options = css("[role=option]")

// The example has four companies of its own.
fn with_more_companies(count: Int) -> BrowserTab {
  tab = open_tab("/shares")
  import_statement(
    tab,
    file_of(List.filled_by(count, at => "purchase,C{count - at},Aldmark,2026-01-05,{count - at}")),
  )
  tab
}

test "five companies have tabs, and six have a finder" {
  more = each(1, 2)
  tab = with_more_companies(more)
  expect tab.count(role(:tab)) == if more == 1 { 5 } else { 0 }
  expect tab.is_visible("Find a company") == (more == 2)
}

test "the finder lists every company by name, and narrows them as one is typed" {
  tab = with_more_companies(30)
  tab.click("Find a company")
  expect tab.texts(options)
    == List.filled_by(30, at => "C{at + 1}")
      + ["Corbel Marine", "Halden Alpine Rail", "Solano Orchards", "Thistle & Crane"]
  tab.type("Find a company", "c3 ")
  expect tab.texts(options) == ["C3", "C30"]
  tab.click(role(:option, "C30"))
  expect tab.texts(css("h2")) == ["C30"] and tab.texts(css("tbody tr > :nth-child(4)")) == ["+30"]

  tab.type("Find a company", "marine")
  tab.press("enter")
  tab.reload()
  expect tab.texts(css("h2")) == ["Corbel Marine"]
}

test "every company is in reach on a phone" {
  set_time_limit(120s)
  more = each(1, 30)
  tab = with_more_companies(more)
  tab.resize(375, 800)
  if more == 30 { tab.click("Find a company") }
  target = role(if more == 1 { :tab } else { :option }, "C{more}")
  box = tab.bounding_box(target)
  expect box.x + box.width <= 375.0 and not tab.overflows_horizontally(css("html"))
  tab.click(target)
  expect tab.texts(css("h2")) == ["C{more}"] and not tab.is_visible(options)
}
