import test_tabs { BrowserTab, css }

// Enters a slip for the example's Halden Alpine Rail, unless another company is named. That holding
// has been 900 shares since October 2026.
pub fn add_slip(
  tab: BrowserTab,
  company: Str = "Halden Alpine Rail (ALK)",
  number: Str = "new-1",
  qualifying_day: Str = "2027-02-01",
  paid_on: Str = "2027-02-10",
  shares: Str = "900",
  gross: Str = "1000",
  withheld: Str = "350",
  account: Str = "",
) {
  tab.click("Add a slip")
  tab.type("Paid by", company)
  tab.type("Slip number", number)
  tab.type("Shares on the slip", shares)
  tab.type("Qualifying day (record date)", qualifying_day)
  tab.type("Payment date", paid_on)
  tab.type("Gross dividend", gross)
  tab.type("Tax withheld", withheld)
  if not account.is_empty() { tab.type("Custody account", account) }
  tab.click("Save")
}

pub fn file_shown_claim(tab: BrowserTab) {
  tab.click("Mark as filed")
  tab.click("Yes, it's sent")
}

// The tab has to be under Shares or Slips.
pub fn choose_statement(tab: BrowserTab, content: [u8]) {
  tab.add_file("statement.csv", "text/csv", content)
  tab.click("Import a statement")
  tab.click("Choose a file")
  tab.type(css("input[type=file]"), "statement.csv")
}

pub fn import_statement(tab: BrowserTab, content: [u8]) {
  choose_statement(tab, content)
  tab.click("Yes, import")
}

pub fn open_backup(tab: BrowserTab, content: [u8]) {
  tab.add_file("backup.json", "application/json", content)
  tab.click("You")
  tab.click("Open a backup")
  tab.type(css("input[type=file]"), "backup.json")
  tab.click("Replace everything")
}

pub fn aldmark_draft(tab: BrowserTab) -> List<Text> {
  tab.click("Claims")
  tab.texts(css(".draft[href='/claims/aldmark'] :is(.amount, .payments)"))
}

pub fn file_aldmark(tab: BrowserTab) {
  tab.visit("/claims/aldmark")
  file_shown_claim(tab)
}

pub fn change_slip(tab: BrowserTab, number: Str, field: Str, entry: Str) {
  tab.click("Edit slip {number}")
  tab.type(field, entry)
  tab.click("Save")
}
