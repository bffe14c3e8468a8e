// What can be done to the records as a whole: back them up, restore them or start over.
import browser
import icons { Icon }
import json
import router
import uploads
import widgets/dialog
import widgets/toasts
import ./backup { read_records }
import ./example { example_records }
import ./records { Records }
import ./state

pub view RecordsCard() {
  <article class="card stack">
    <hgroup>
      <h2>"Your records"</h2>
      <p>"Keep a backup, since it's also your record of what you've already claimed."</p>
    </hgroup>
    <div class="row">
      <button
        on.click={Files.download(File([json.encode(state.records)], "reclaim-{state.today}.json"))}
      >
        <Icon name={icons.download}/>"Save a backup"
      </button>
      <uploads.FileButton
        accept=".json"
        multiple={false}
        on.files={for file in value { restore(file) }}
      >
        <Icon name={icons.upload}/>"Open a backup"
      </uploads.FileButton>
      <button
        class="ghost end"
        on.click={await replace_with(example_records(state.today), "Load the example?")}
      >
        "Load the example"
      </button>
      <button class="ghost danger" on.click={await replace_with(Records.empty(), "Start over?")}>
        "Start over"
      </button>
    </div>
  </article>
}

pub view RecordsNotice() {
  if state.is_unreadable {
    <p class="alert danger screen-only">
      "Your saved records couldn't be read. If you have a backup, open it under You."
    </p>
  }
  if state.records.is_example {
    <aside class="example-notice">
      <span>"You're looking at an example. Change anything to see what happens."</span>
      <button class="small" on.click={await replace_with(Records.empty(), "Clear the example?")}>
        "Start my own"
      </button>
    </aside>
  }
}

action restore(file: File) {
  skip if running

  if await Files.read_text(file) is some(text) and read_records(text) is some(found) {
    await replace_with(found, "Open this backup?")
  } else {
    toasts.show("That file isn't a backup from this page, or it's damaged.", kind: :error)
  }
}

fn replace_with(replacement: Records, question: Str) {
  detail = "This replaces everything that's here now, including the record of any claims that you've filed."
  if not await dialog.confirm(
    question,
    detail,
    accept: "Replace everything",
    is_destructive: true,
  ) {
    return
  }

  state.replace_all(replacement)
  router.push("/")
}
