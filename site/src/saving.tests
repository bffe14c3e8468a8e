// A filing has to outlast a reload, or else its payments are offered again.
import json { Json }
import test_tabs { BrowserTab, css, open_tab, wait }
import ./backup { read_records }
import ./claims { draft_claims }
import ./dates { Day }
import ./helpers { day, home, records_with }
import ./history { history_of }
import ./page_helpers {
  add_slip, change_slip, file_claim_to, file_shown_claim, import_statement, last_download,
  open_backup, save_backup, withdraw_shown_claim,
}
import ./preview { plan_import }
import ./records { Records }
import ./statement_cases { file_of }

with test_tabs

const today = day("2027-03-01")

fn new_saver() -> Records {
  Records { claimant: records_with([]).claimant, residences: [home(:brevia, "2000-01-01")] }
}

// Six companies are bought every week for ten years, and pay monthly for the last five.
fn savers_statement() -> Text {
  var rows = List<Text>()
  for company in 1..=6 {
    for week in 0..520 {
      date = day("2017-01-02").plus_days(7 * week) else panic("that's a date")
      rows.push("purchase,C{company},Fjellund,{date},1")
    }

    for at in 0..60 {
      month = "{2022 + at / 12}-{(at % 12 + 1).zero_pad(2)}"
      amounts = "{100 * company},{28 * company}"
      rows.push("dividend,C{company},Fjellund,{month}-15,200,,,{month},{month}-20,{amounts}")
    }
  }

  file_of(rows)
}

data SavedLot is Json { held_since: Day, shares: Int }

// What an earlier version saved once the saver's claim was filed, with every purchase on each line.
fn older_backup_of(records: Records) -> Text {
  lines = draft_claims(records, today)[0].lines.map(line => {
    held = history_of(records.events, line.slip.company)
      .filter(event => event.settles_on() <= line.slip.qualifying_day)
      .map(event => SavedLot { held_since: event.settles_on(), shares: 1 })
    json.fill(
      `{"slip":?,"residence":"brevia","rate":5,"lots":?,"held":?,"taken":0,"eligible":200,"refund":?}`,
      line.slip,
      held,
      held.size,
      line.refund,
    )
  })

  sent = `{"country":"fjellund","lines":[` + lines.join(",") + "]}"
  filing = `{"number":1,"filed_on":"2027-03-01","claimant":`
    + json.encode(records.claimant)
    + `,"sent":`
    + sent
    + "}"
  json.encode(records)
    .replace(`"filings":[],"last_number":0`, `"filings":[` + filing + `],"last_number":1`)
}

fn expect_the_savers_filing(tab: BrowserTab) {
  tab.click("Claims")
  expect tab.texts(css(".filings li"))
    == ["FJE-2027-001 Sent to Fjellund on Mar 1, 2027 28,980.00 FJK"]
  expect tab.count(css(".draft")) == 0
}

test "a claim on ten years of weekly purchases stays filed, and later changes are saved" {
  set_time_limit(120s)
  tab = open_tab("/slips")
  tab.store(:unsent, "records", json.encode(new_saver()))
  import_statement(tab, savers_statement())
  imported = read_records(tab.stored(:unsent, "records") else "") else panic("it wasn't saved")
  file_claim_to(tab, "fjellund")
  tab.click("You")
  tab.paste("Full name", "B")
  name = tab.value("Full name")
  tab.reload()
  expect tab.value("Full name") == name and name != "Ada Quill"
  expect_the_savers_filing(tab)

  // The older backup has this filing, as it was sent.
  open_backup(tab, older_backup_of(imported))
  expect tab.is_visible("Your records were replaced.")
}

test "an earlier version's 6 MB backup of that filing opens, and outlasts a reload" {
  set_time_limit(120s)
  tab = open_tab("/")
  backup = older_backup_of(plan_import(savers_statement(), new_saver(), 1).after())
  expect backup.size > 5_800_000
  open_backup(tab, backup)
  tab.reload()
  expect_the_savers_filing(tab)
}

const notice = css(".unsaved")

const notice_text = "Your records couldn't be saved in this browser. "
  + "A reload will lose your latest changes, filings included. Download a backup"

fn offered_backup(tab: BrowserTab) -> Text {
  tab.click("Download a backup")
  last_download(tab)
}

test "every screen says that a filing isn't saved, until it is" {
  tab = open_tab("/claims/aldmark")
  tab.set_storage_full(true)
  file_shown_claim(tab)
  expect tab.texts(notice) == [notice_text] and not tab.is_visible("Dismiss")
  for screen in ["Overview", "Slips", "DV-103", "Shares", "Claims", "Treaties", "You"] {
    tab.click(screen)
    expect tab.texts(notice) == [notice_text]
  }

  backup = read_records(offered_backup(tab)) else panic("the backup can't be read")
  expect backup.register.filings.map(filing => filing.reference()) == ["ALD-2027-001"]
  tab.press("escape")
  wait(1h)
  expect tab.texts(notice) == [notice_text]

  tab.set_storage_full(false)
  tab.type("Full name", "Marit Quill")
  expect tab.count(notice) == 0
  tab.reload()
  tab.click("Claims")
  expect tab.texts(css(".filings a")) == ["ALD-2027-001"]
}

test "a filing is still said to be unsaved after anything that doesn't save it" {
  (tab, other) = (open_tab("/claims/aldmark"), open_tab("/you"))
  tab.set_storage_full(true)
  file_shown_claim(tab)
  tab.click("Slips")
  match each("no change", "a refused change", "another tab's save") {
    "no change" => change_slip(tab, "DV-403", "Slip number", "DV-403")
    "a refused change" => {
      change_slip(tab, "DV-403", "Tax withheld", "9999")
      tab.click("Cancel")
    }
    else => {
      // Neither tab's work is erased, so this one can't save even though there's room.
      tab.set_storage_full(false)
      other.type("Full name", "Ada")
      change_slip(tab, "DV-403", "Tax withheld", "170")
    }
  }

  tab.click("Claims")
  expect tab.texts(css(".filings a")) == ["ALD-2027-001"] and tab.texts(notice) == [notice_text]
}

test "a printout doesn't say that a filing isn't saved" {
  tab = open_tab("/claims/aldmark")
  tab.set_storage_full(true)
  file_shown_claim(tab)
  expect tab.screen().contains("couldn't be saved")
  tab.set_printing(true)
  expect tab.is_visible("ALD-2027-001") and not tab.screen().contains("couldn't be saved")
}

type Deed =
  | type_a_name
  | enter_a_slip
  | import_a_trade
  | file
  | withdraw
  | undo_a_removal
  | start_over

// Returns false if there was nothing to do it to.
fn attempt(tab: BrowserTab, deed: Deed, at: Int) -> Bool {
  match deed {
    :type_a_name => tab.type("Full name", "{at}")
    :enter_a_slip => {
      tab.click("Slips")
      if tab.count(css("tbody tr")) < 12 { return false }
      add_slip(tab, number: "N-{at}")
    }
    :import_a_trade => {
      tab.click("Slips")
      import_statement(tab, file_of(["purchase,Norn,Brevia,2026-01-05,{at + 1}"]))
    }
    :file => {
      tab.click("Claims")
      if tab.count(css(".draft")) == 0 { return false }
      tab.click(css(".draft:first-of-type"))
      file_shown_claim(tab)
    }
    :withdraw => {
      tab.click("Claims")
      if tab.count(css(".filings a")) == 0 { return false }
      tab.click(css(".filings li:first-of-type a"))
      withdraw_shown_claim(tab)
    }
    :undo_a_removal => {
      if not tab.is_visible("Remove residence from Jan 5, 2026") { return false }
      tab.click("Remove residence from Jan 5, 2026")
      tab.click("Undo")
    }
    :start_over => {
      tab.click("Start over")
      tab.click("Replace everything")
    }
  }

  true
}

test "the page never has records that a reload would lose without saying so, and offering them" (
  deeds: [(Deed, Bool); 4],
) {
  set_time_limit(120s)
  tab = open_tab("/you")
  tab.type("Full name", "A")
  for at, (deed, is_full) in deeds {
    tab.set_storage_full(is_full)
    has_changed = attempt(tab, deed, at)
    is_told = tab.count(notice) == 1
    if has_changed and not is_full { expect not is_told }

    wait(1s)  // A browser drops any downloads beyond ten in a second.
    shown = save_backup(tab)
    if shown != tab.stored(:unsent, "records") { expect is_told and offered_backup(tab) == shown }
  }
}
