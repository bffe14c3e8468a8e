import test_tabs { BrowserTab, css }
import ./slips { Money }

// Enters a slip for the example's Halden Alpine Rail, unless another company is named. That holding
// has been 900 shares since October 2026.
pub fn add_slip(
  tab: BrowserTab,
  company: Str = "Halden Alpine Rail (ALK)",
  number: Str = "new-1",
  qualifying_day: Str = "2027-02-01",
  paid_on: Str = "2027-02-10",
  shares: Str = "900",
  gross: Str = "1000",
  withheld: Str = "350",
  account: Str = "",
) {
  tab.click("Add a slip")
  tab.type("Paid by", company)
  tab.type("Slip number", number)
  tab.type("Shares on the slip", shares)
  tab.type("Qualifying day (record date)", qualifying_day)
  tab.type("Payment date", paid_on)
  tab.type("Gross dividend", gross)
  tab.type("Tax withheld", withheld)
  if not account.is_empty() { tab.type("Custody account", account) }
  tab.click("Save")
}

// Enters a slip of Halden's that pays 1.00 on each of its shares, with 35% withheld.
pub fn add_slip_for(
  tab: BrowserTab,
  number: Str,
  shares: Int,
  account: Str = "",
  qualifying_day: Str = "2027-02-01",
  paid_on: Str = "2027-02-10",
) {
  add_slip(
    tab,
    number: number,
    qualifying_day: qualifying_day,
    paid_on: paid_on,
    shares: "{shares}",
    gross: "{shares}",
    withheld: "{Money.units(35 * shares)}",
    account: account,
  )
}

pub fn change_slip(tab: BrowserTab, number: Str, field: Str, entry: Str) {
  tab.click("Edit slip {number}")
  tab.type(field, entry)
  tab.click("Save")
}

// The verdict and the refund of each slip that has one of the numbers, in the order of Slips.
pub fn outcomes_of(tab: BrowserTab, numbers: [Str]) -> List<Text> {
  tab.click("Slips")
  cells = tab.texts(css("tbody :is(.row-link, tr > :nth-child(4), tr > :nth-child(6))"))
  cells.chunks(3).list().filter(row => numbers.has(row[0])).map(row => "{row[1]}, {row[2]}")
}

// The amount and the number of payments, or nothing if the country has no draft.
pub fn draft_of(tab: BrowserTab, country: Str) -> List<Text> {
  tab.click("Claims")
  tab.texts(css(".draft[href='/claims/{country}'] :is(.amount, .payments)"))
}

pub fn file_shown_claim(tab: BrowserTab) {
  tab.click("Mark as filed")
  tab.click("Yes, it's sent")
}

pub fn file_claim_to(tab: BrowserTab, country: Str) {
  tab.visit("/claims/{country}")
  file_shown_claim(tab)
}

pub fn withdraw_shown_claim(tab: BrowserTab) {
  tab.click("Withdraw")
  tab.click("Withdraw it")
}

// The lines of the shown claim's spreadsheet, with its heading.
pub fn schedule_sheet(tab: BrowserTab) -> List<Text> {
  tab.click("Schedule as CSV")
  last_download(tab).lines().map(line => "{line}")
}

pub fn last_download(tab: BrowserTab) -> Text {
  tab.downloads().last()?.text() else panic("nothing was downloaded")
}

// The tab has to be under Shares or Slips.
pub fn choose_statement(tab: BrowserTab, content: [u8]) {
  tab.add_file("statement.csv", "text/csv", content)
  tab.click("Import a statement")
  tab.click("Choose a file")
  tab.type(css("input[type=file]"), "statement.csv")
}

pub fn import_statement(tab: BrowserTab, content: [u8]) {
  choose_statement(tab, content)
  tab.click("Yes, import")
}

pub fn save_backup(tab: BrowserTab) -> Text {
  tab.click("You")
  tab.click("Save a backup")
  last_download(tab)
}

// This stops at the page's question or its refusal.
pub fn choose_backup(tab: BrowserTab, content: [u8]) {
  tab.add_file("backup.json", "application/json", content)
  tab.click("You")
  tab.click("Open a backup")
  tab.type(css("input[type=file]"), "backup.json")
}

pub fn open_backup(tab: BrowserTab, content: [u8]) {
  choose_backup(tab, content)
  tab.click("Replace everything")
}
