// The page's state: the saved records, today's date, and what follows from the two.
import calls
import locale
import storage
import time
import widgets/toasts
import ./backup { read_records }
import ./changes { Refusal }
import ./claims { Claim, draft_claims }
import ./example { example_records }
import ./filing
import ./importing
import ./lookalikes { warnings_for }
import ./preview { Plan }
import ./records { Records }
import ./register { Filing }
import ./replacing
import ./residence { residence_on }
import ./review { review, still_agrees }
import ./wording { describe_new_filings }

pub var today = local_today()

live saved = storage.slot(
  "records",
  example_records(@today),
  from_text: read_records,
  area: :unsent,
  shows_notice: false,  // The layout has one that can't be dismissed.
  on.outside_change: offer_undo.stop(),
)

pub live records = @saved.value
pub live is_unreadable = @saved.is_unreadable
pub live is_unsaved = @saved.has_failed
pub live findings = review(@records, @today)
pub live drafts = draft_claims(@records, @today)
pub live warnings = @drafts.flat_map(draft => warnings_for(draft, @records))

pub live disagreeing =
  @records.register.filings.filter(filing => not still_agrees(filing, @findings))

pub live home = residence_on(@records.residences, @today)?.country

fn local_today() -> time.Date {
  now = Clock.now()
  locale.local_date(now) else time.date(now)
}

// A claim can expire while the page is open.
task follow_the_date {
  loop {
    await sleep(1m)
    @today = local_today()
  }
}

// Text that can't be read stays under the slot's key until a save succeeds. The slot then keeps it
// as "records.unread", and any later ones as "records.unread.2" and so on.
pub fn unread_texts() -> List<Text> {
  var texts = Storage.keys(:unsent)
    .filter(name => name.starts_with("records.unread"))
    .filter_map(name => Storage.get(:unsent, name))
  may_be_unread = @saved.is_unreadable or @saved.has_failed
  if may_be_unread
      and Storage.get(:unsent, "records") is some(text)
      and read_records(text) is none {
    texts.push(text)
  }

  texts
}

// A refusal is shown at its field, or else in the page's notice.
fn save<R: Owned>(make_change: pure fn(edit Records) -> R fails Refusal) -> R {
  outcome = @saved.change(make_change) catch refusal {
    fail calls.invalid(refusal.message, field: refusal.field)
  }

  // Undo puts back all the records, so it mustn't outlive the next change.
  offer_undo.stop()
  offer_to_undo_import.stop()
  outcome
}

pub fn change(make_change: pure fn(edit Records) fails Refusal) {
  save(it => changes.change_entries(edit it, make_change))
}

pub fn file(seen: Claim) -> Int {
  filed_on = @today
  save(it => filing.file_claim(edit it, seen, filed_on))
}

pub fn withdraw(seen: Filing) { save(it => filing.withdraw_claim(edit it, seen)) }

pub fn change_with_undo(news: Str, make_change: pure fn(edit Records) fails Refusal) {
  before = copy @records
  change(make_change)
  offer_undo(news, before, [])
}

// Returns false if the newest saved records aren't the plan's, and `records` is then up to date.
pub fn import_plan(plan: Plan) -> Bool {
  change(it => importing.import_entries(edit it, plan.before, plan.added)) catch _ {
    @saved.read_again()
    return false
  }

  offer_to_undo_import(plan)
  true
}

// An import takes a while to look over, so this offer has no time limit. It outlasts another tab's
// change, and then says why it's refused.
action offer_to_undo_import(plan: Plan) {
  restart if running

  if not await toasts.show_with_button("Statement imported.", "Undo", duration: 0s) { return }
  @saved.change(it => importing.undo_import(edit it, plan.before, plan.added)) catch refusal {
    fail calls.invalid(refusal.message)
  }
}

// This is judged on the newest saved records, which may have a filing that this tab hasn't seen.
pub fn replace_all(replacement: Records, given_up: [Filing]) {
  before = @saved.change(it => {
    newest = copy it
    replacing.replace_records(edit it, replacement, given_up)
    newest
  })

  offer_to_undo_import.stop()
  offer_undo("Your records were replaced.", before, replacement.register.filings)
}

// Undo forgets no filings but those that came with the change, as a backup's do.
action offer_undo(news: Text, before: Records, brought: List<Filing>) {
  restart if running

  if not await toasts.show_with_button(news, "Undo") { return }
  @saved.change(it => replacing.replace_records(edit it, before, brought)) catch refusal {
    fail calls.invalid(describe_new_filings(refusal.filings))
  }
}
