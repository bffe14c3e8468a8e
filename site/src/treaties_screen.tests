import test_tabs { css, open_tab }

test "a country's row has its rates and its conditions" with test_tabs {
  tab = open_tab("/treaties")
  expect tab.texts(css(".rates tbody tr:nth-of-type(3) > *"))
    == ["Corvane", "15%", "10%", "–", "No treaty", "20%", "15%"]
  expect tab.texts(css(".conditions tbody tr:nth-of-type(3) > *"))
    == ["Corvane", "30%", "60 days", "1 business day", "24 months of payment", "1 CVN = 0.80 BRV"]
  expect tab.texts(css(".mine")) == ["15%", "5%", "15%", "0%", "No treaty", "–"]
}
