import test_tabs { BrowserTab, css, open_tab }

with test_tabs

// Reads a percentage out of an element's style, to the nearest whole one.
fn drawn(tab: BrowserTab, selector: Str, property: Str) -> Text {
  style = tab.attribute(css(selector), "style") else panic("it has no style")
  rest = style.cut_text("{property}:").1 else panic("it has no such property")
  (rest.cut('%').0.trim().to_float() else panic("that isn't a number")).to_fixed(0)
}

test "the chart draws the holding and its recent part to scale" {
  tab = open_tab("/shares")
  expect tab.texts(css(".level")) == ["0", "500", "1K", "1.5K"] and tab.count(css(".block")) == 6
  expect tab.texts(css(".tick")) == ["2024", "2025", "2026", "2027"]

  // The chart is 1,223 days wide from November 29, 2023, and this is its days 546 to 591.
  block = `[title="From May 28, 2025: 600 shares, 400 held long enough"]`
  expect drawn(tab, block, "left") == "45" and drawn(tab, block, "right") == "52"
  expect drawn(tab, block, "height") == "40" and drawn(tab, "{block} .old-enough", "height") == "67"
  expect drawn(tab, ".pin-warning", "left") == "47" and drawn(tab, ".split-line", "left") == "75"
}

test "a pin stands at its slip's shares, even above the holding, and opens the slip" {
  tab = open_tab("/shares?company=2")
  expect tab.count(css(".pin")) == 4 and drawn(tab, ".pin-warning", "height") == "90"
  tab.click("DV-204, 900 shares: Ready in part")
  expect tab.texts(css("h1")) == ["Slip DV-204"] and tab.count(css(".current.pin-warning")) == 1
}

test "the chart's figures can be read with only a keyboard" {
  tab = open_tab("/shares?company=4")
  tab.press_in("The chart in figures", "enter")
  expect tab.texts(css(".stretches li")) == [
    "From Oct 29, 2025: 250 shares, 0 held long enough",
    "From Nov 13, 2025: 250 shares, 250 held long enough",
    "From Aug 5, 2026: 350 shares, 250 held long enough",
    "From Aug 20, 2026: 350 shares, 350 held long enough",
  ]
}
