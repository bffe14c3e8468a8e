import test_tabs { css, open_tab, wait }
import ./page_helpers { add_slip }

with test_tabs

const first_row = css("tbody tr:first-of-type > :nth-child(-n+6)")
const refunds = css("tbody tr > :nth-child(6)")

test "each slip shows its verdict and refund, newest first" {
  tab = open_tab("/slips")
  expect tab.texts(css("tbody .badge")) == [
    "Ready", "Ready", "Duplicate", "Ready", "No treaty", "Ready", "Ready in part", "Ready in part",
    "Ready", "Ready", "Expired", "Ready",
  ]
  expect tab.texts(refunds) == [
    "175.00 DMP", "126.00 CVN", "–", "576.00 ALK", "–", "112.50 DMP", "150.00 CVN", "360.00 ALK",
    "450.00 ESL", "216.00 CVN", "–", "336.00 ALK",
  ]
}

test "a slip can be added, corrected and removed" {
  tab = open_tab("/slips")
  add_slip(tab)
  expect tab.texts(first_row)
    == ["NEW-1", "Halden Alpine Rail", "Feb 10, 2027", "Ready", "350.00 ALK", "200.00 ALK"]
  tab.click("Edit slip NEW-1")
  tab.type("Tax withheld", "150")
  tab.click("Save")
  expect tab.texts(first_row)[3..] == ["No excess tax", "150.00 ALK", "–"]
    and tab.count(refunds) == 13
  tab.click("Remove slip NEW-1")
  expect tab.count(refunds) == 12
}

test "a form that's blank or wrong saves nothing" {
  tab = open_tab("/slips")
  tab.click("Add a slip")
  tab.click("Save")
  expect tab.count(css(".field-error")) == 7
  tab.press("escape")
  add_slip(tab, withheld: "1000.01")
  expect tab.texts(css(".field-error")) == ["The tax can't be more than the gross dividend."]
  tab.click("Cancel")
  expect tab.count(refunds) == 12
}

test "a slip becomes ready on its day of payment, while the page is open" {
  tab = open_tab("/slips")
  add_slip(tab, paid_on: "2027-03-02")
  expect tab.texts(first_row)[3] == "Not yet paid"
  wait(15h + 2m)
  expect tab.texts(first_row)[3] == "Ready"
}

test "two tabs that correct one slip at once both keep their change" {
  (tab, other) = (open_tab("/slips"), open_tab("/slips"))
  tab.click("Edit slip DV-403")
  tab.type("Slip number", "DV-999")
  other.click("Edit slip DV-403")
  other.type("Tax withheld", "170")
  other.click("Save")
  tab.click("Save")
  expect other.texts(first_row)
    == ["DV-999", "Thistle & Crane", "Dec 30, 2026", "Ready", "170.00 DMP", "170.00 DMP"]
}

// Neither date matches, so only the number shows that it's a repeat.
test "a slip is a duplicate if its number looks like another's" {
  (number, status) = each(
    ("NEW-1\u{200b}", "Duplicate"),
    ("NEW\u{ad}-1", "Duplicate"),
    ("new -\u{a0}1", "Duplicate"),
    ("ＮＥＷ-1", "Duplicate"),
    ("NEW-11", "Ready"),
  )
  tab = open_tab("/slips")
  add_slip(tab)
  add_slip(tab, number: number, qualifying_day: "2027-02-02", paid_on: "2027-02-11")
  expect tab.texts(first_row)[2..4] == ["Feb 11, 2027", status]
}
