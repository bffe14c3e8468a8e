// What can be done to the records as a whole: back them up, restore them or start over.
import browser
import calls { CallError }
import icons { Icon }
import json
import router
import storage
import uploads
import widgets/dialog
import widgets/toasts
import ./backup { read_records }
import ./example { example_records }
import ./records { Records }
import ./register { Filing }
import ./replacing
import ./state
import ./wording { describe_new_filings, money, references }

pub view RecordsCard() {
  <article class="card stack">
    <hgroup>
      <h2>"Your records"</h2>
      <p>"Keep a backup, since it's also your record of what you've already claimed."</p>
    </hgroup>
    <div class="row">
      <button on.click={download_backup()}><Icon name={icons.download}/>"Save a backup"</button>
      <uploads.FileButton
        accept=".json"
        multiple={false}
        on.files={for file in value { restore(file) }}
      >
        <Icon name={icons.upload}/>"Open a backup"
      </uploads.FileButton>
      <button
        class="ghost end"
        on.click={await start_afresh(example_records(state.today), "Load the example?")}
      >
        "Load the example"
      </button>
      <button class="ghost danger" on.click={await start_afresh(Records.empty(), "Start over?")}>
        "Start over"
      </button>
    </div>
    <UnreadRecords/>
  </article>
}

fn download_backup() {
  Files.download(File([json.encode(state.records)], "reclaim-{state.today}.json"))
}

view UnreadRecords() {
  var texts = List<Text>()
  live other_tabs = storage.watch("records", on.outside_change: @texts = state.unread_texts())

  task follow_the_saves {
    restart on state.records, state.is_unreadable

    @texts = state.unread_texts()
  }

  if @texts.is_empty() { return }
  <div class="unread stack">
    <p class="muted">
      "This browser has records that couldn't be read. Their text may show what you've already claimed."
    </p>
    <div class="row">
      for at, text in @texts key at {
        number = if @texts.size == 1 { "" } else { " {at + 1}" }
        <button on.click={Files.download(File([text], "reclaim-unreadable{number}.txt"))}>
          <Icon name={icons.download}/>"Download unreadable records{number}"
        </button>
      }
    </div>
  </div>
}

pub view RecordsNotice() {
  if state.is_unsaved {
    <div class="alert danger screen-only unsaved" role="alert">
      <p>
        <strong>"Your records couldn't be saved in this browser."</strong>
        " A reload will lose your latest changes, filings included."
      </p>
      <button class="small" on.click={download_backup()}>
        <Icon name={icons.download}/>"Download a backup"
      </button>
    </div>
  }
  if state.is_unreadable {
    <p class="alert danger screen-only">
      "Your saved records couldn't be read. You can download their text under You, even after you make changes. If you have a backup, open it there."
    </p>
  }
  if state.records.is_example {
    <aside class="example-notice">
      <span>"You're looking at an example. Change anything to see what happens."</span>
      <button class="small" on.click={await start_afresh(Records.empty(), "Clear the example?")}>
        "Start my own"
      </button>
    </aside>
  }
}

action restore(file: File) {
  skip if running

  if await Files.read_text(file) is some(text) and read_records(text) is some(found) {
    await replace_with_backup(found)
  } else {
    toasts.show("That file isn't a backup from this page, or it's damaged.", kind: :error)
  }
}

fn replace_with_backup(backup: Records) {
  lost = replacing.filings_lost(state.records, backup)
  if not lost.is_empty() { fail backup_lacks(lost) }
  if not await may_replace("Open this backup?", []) { return }
  state.replace_all(backup, []) catch refusal { fail backup_lacks(refusal.filings) }
  router.push("/")
}

fn backup_lacks(filings: [Filing]) -> CallError {
  calls.invalid(
    "This backup lacks your filed {references(filings)}, so it wasn't opened. To open it anyway, start over first."
  )
}

fn start_afresh(fresh: Records, question: Str) {
  forgotten = copy state.records.register.filings
  if not await may_replace(question, forgotten) { return }
  state.replace_all(fresh, forgotten) catch refusal {
    fail calls.invalid(describe_new_filings(refusal.filings))
  }

  router.push("/")
}

fn may_replace(question: Str, forgotten: [Filing]) -> Bool {
  var detail = "This replaces everything that's here now."
  if not forgotten.is_empty() {
    named = forgotten.map(
      filing => "{filing.reference()} for {money(filing.sent.refund(), filing.sent.country)}"
    )
    detail.add(
      " It forgets that you filed {named.join(", ")}, so those payments could be claimed twice."
    )
  }

  await dialog.confirm(question, detail, accept: "Replace everything", is_destructive: true)
}
