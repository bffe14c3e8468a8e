import test_tabs { BrowserTab, css, open_tab, wait }
import ./page_helpers {
  add_slip, choose_backup, draft_of, file_claim_to, file_shown_claim, open_backup, save_backup,
}

with test_tabs

test "a backup brings the records and their filings to another browser" {
  tab = open_tab("/claims/aldmark")
  file_shown_claim(tab)
  other = open_tab("/you", browser: "phone")
  open_backup(other, save_backup(tab))
  expect other.texts(css("h1")) == ["You can reclaim about 1,865.95 FJK"]
  other.click("Undo")
  expect other.texts(css("h1")) == ["You can reclaim about 4,664.35 FJK"]
}

test "a file that isn't a backup is refused" {
  tab = open_tab("/you")
  choose_backup(tab, each("hello", `{"name":"other"}`))
  expect tab.is_visible("That file isn't a backup from this page, or it's damaged.")
}

test "starting over can be undone" {
  tab = open_tab("/you")
  tab.click("Start over")
  tab.click("Replace everything")
  expect tab.count(css(".step")) == 3 and not tab.is_visible("Start my own")
  tab.click("Undo")
  expect tab.count(css(".draft")) == 4 and tab.is_visible("Start my own")
}

test "the customer is told if what was saved can't be read" {
  tab = open_tab("/")
  tab.store(:unsent, "records", "damaged")
  expect tab.has_text(css(".alert.danger"), "Your saved records couldn't be read.")
}

fn is_refused_for(tab: BrowserTab, claims: Str) -> Bool {
  tab.is_visible(
    "This backup lacks your filed {claims}, so it wasn't opened. To open it anyway, start over first."
  )
}

test "a backup from before a filing only opens after starting over" {
  tab = open_tab("/")
  first = save_backup(tab)
  file_claim_to(tab, "aldmark")
  second = save_backup(tab)
  filed = tab.stored(:unsent, "records")

  choose_backup(tab, first)
  expect is_refused_for(tab, "claim ALD-2027-001") and tab.count(css("dialog")) == 0
  expect tab.stored(:unsent, "records") == filed
  tab.click("Claims")
  expect not tab.texts(css(".draft strong")).has("Aldmark")

  open_backup(tab, second)
  expect tab.is_visible("Your records were replaced.") and tab.stored(:unsent, "records") == filed

  tab.click("You")
  tab.click("Start over")
  expect tab.has_text(css("dialog"), "ALD-2027-001 for 1,272.00 ALK")
  tab.click("Replace everything")
  open_backup(tab, first)
  expect draft_of(tab, "aldmark") == ["1,272.00 ALK", "3 payments"]
}

test "a backup is refused if another tab files a claim while the question is open" {
  (tab, other) = (open_tab("/"), open_tab("/"))
  choose_backup(tab, save_backup(tab))
  file_claim_to(other, "corvane")
  tab.click("Replace everything")
  expect is_refused_for(tab, "claim COR-2027-001")
  tab.click("Claims")
  expect tab.texts(css(".filings a")) == ["COR-2027-001"]
}

test "a backup is refused for each filing that it lacks or has in another form" {
  (tab, phone) = (open_tab("/"), open_tab("/you", browser: "phone"))
  for country in ["aldmark", "corvane", "dunmoor"] { file_claim_to(tab, country) }

  // The phone files ALD-2027-001 too, but its copy isn't the one that was sent.
  phone.visit("/shares")
  match each("refund", "company's name") {
    "refund" => phone.click("Remove split of Jun 1, 2026")
    else => {
      phone.click("Edit Halden Alpine Rail")
      phone.type("Company name", "Halden Rail")
      phone.click("Save")
    }
  }

  for country in ["aldmark", "corvane"] { file_claim_to(phone, country) }
  choose_backup(tab, save_backup(phone))
  expect is_refused_for(tab, "claims ALD-2027-001, DUN-2027-003")
}

const fresh_starts = ["Start over", "Load the example", "Start my own"]

test "a fresh start names each filing that it forgets, with its amount" {
  tab = open_tab("/")
  for country in ["aldmark", "corvane"] { file_claim_to(tab, country) }
  tab.click("You")
  tab.click(each(fresh_starts))
  expect tab.has_text(css("dialog"), "ALD-2027-001 for 1,272.00 ALK, COR-2027-002 for 492.00 CVN")
  tab.click("Replace everything")
  tab.click("Claims")
  expect tab.count(css(".filings li")) == 0
}

test "a fresh start doesn't forget a filing that its question didn't name" {
  (tab, other) = (open_tab("/you"), open_tab("/"))
  tab.click(each(fresh_starts))
  file_claim_to(other, "corvane")
  tab.click("Replace everything")
  expect tab.is_visible("You've just filed claim COR-2027-001, so nothing was changed.")
  tab.click("Claims")
  expect tab.texts(css(".filings a")) == ["COR-2027-001"]
}

// A tab that's frozen in the background misses the other tabs' saves.
test "nothing forgets a filing that this tab hasn't heard of" {
  (tab, elsewhere) = (open_tab("/"), open_tab("/", browser: "phone"))
  file_claim_to(elsewhere, "corvane")
  filed = elsewhere.stored(:unsent, "records")
  backup = save_backup(tab)

  way = each("backup", "fresh start", "undo")
  match way {
    "backup" => choose_backup(tab, backup)
    "fresh start" => tab.click("Start over")
    else => tab.click("Remove residence from Jan 5, 2026")
  }

  tab.store(:unsent, "records", filed, is_heard: false)
  tab.click(if way == "undo" { "Undo" } else { "Replace everything" })
  expect tab.stored(:unsent, "records") == filed and tab.screen().contains("claim COR-2027-001")
}

// Presses every button that offers records which couldn't be read.
fn offered_texts(tab: BrowserTab) -> List<Text> {
  wait(1s)  // A browser drops any downloads beyond ten in a second.
  earlier = tab.downloads().size
  for label in tab.texts(css(".unread button")) { tab.click(label) }
  tab.downloads()[earlier..].map(file => file.text())
}

test "records that can't be read are offered as they were, even after a change and a reload" {
  tab = open_tab("/you")
  tab.type("Full name", "Ada")
  tab.reload()
  expect tab.count(css(".unread")) == 0

  tab.store(:unsent, "records", "damaged")
  tab.visit("/slips")
  expect tab.texts(css(".alert.danger")) == [
    "Your saved records couldn't be read. You can download their text under You, even after "
      + "you make changes. If you have a backup, open it there.",
  ]
  add_slip(tab, number: "A-1")
  tab.reload()
  tab.click("You")
  expect offered_texts(tab) == ["damaged"]
}

type Mishap = damage | type_a_name | start_over | load_the_example | reload | fill_storage

fn expect_each_text_on_offer(mishaps: [Mishap]) {
  tab = open_tab("/you")
  var texts = List<Text>(), overwritten = List<Text>()
  for at, mishap in mishaps {
    tab.set_storage_full(mishap == :fill_storage)
    match mishap {
      :damage => {
        if tab.stored(:unsent, "records") is some(last) { overwritten.push(last) }
        text = "\u{feff} \{\"name\":\"Müller {at}\r\n"
        tab.store(:unsent, "records", text)
        texts.push(text)
      }
      :type_a_name | :fill_storage => tab.type("Full name", "{at}")
      :start_over | :load_the_example => {
        tab.click(if mishap == :start_over { "Start over" } else { "Load the example" })
        tab.click("Replace everything")
      }
      :reload => tab.reload()
    }

    if mishap == :fill_storage { tab.click("Overview") }
    if tab.address() != "/you" { tab.click("You") }

    // The browser may lose a text only if other damage overwrites it before a save has succeeded.
    kept = tab.stored_keys(:unsent).filter_map(name => tab.stored(:unsent, name))
    expect offered_texts(tab) == texts.filter(text => kept.has(text) or not overwritten.has(text))
  }
}

test "every text that couldn't be read stays on offer, whatever happens next" (
  mishaps: [Mishap; 6],
) {
  set_time_limit(120s)
  expect_each_text_on_offer(mishaps)
}

test "a text stays on offer if it's damaged again after a save has failed" {
  last: Mishap = each(:load_the_example, :type_a_name)
  expect_each_text_on_offer([:damage, :type_a_name, :damage, :fill_storage, :damage, last])
}
