import test_tabs { css, open_tab }

with test_tabs

test "an unknown address says so" {
  expect open_tab("/nowhere").texts(css("h1")) == ["Nothing here"]
}
